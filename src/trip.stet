// Everything that the operator collected: the roster, and each device's dives.
import ./alignment { Pair }
import ./dives { Dive }
import ./recording { Stretch }
import ./roster { Guest, Roster }
import ./units { Seconds }

// The dives that one device recorded between two resets. It's this that gets a clock offset.
pub type Series {
  pub readonly device: Text,
  pub readonly guest: Guest,
  pub readonly resets_before: Size,
  pub readonly dives: List<Dive>,
  pub readonly checked_offset: Seconds?,
  pub readonly left_out: Size = 0,      // How many dives came before these, and before the trip.
  pub readonly named: List<Pair> = [],  // The dives whose outings the operator gave.
}
  claim dives.are_in_order(@dives)
  claim alignment.are_consistent(@named) and every pair in @named { pair.dive < @dives.size }

// A device's series are next to each other, in the order they were recorded.
pub data Trip { roster: Roster, series: List<Series> = [] }

spec fn are_as_recorded(series: [Series]) -> Bool {
  every later in 0..series.size {
    every earlier in 0..later {
      (a, b) = (series[earlier], series[later])
      if a.device == b.device { a.guest == b.guest and a.resets_before < b.resets_before }
    }
  }
}

pub table DeviceError | message: Str {
  unknown_guest       | "no guest on the roster has this file's name"
  repeated            | "another recording has the same name"
}

pub fn Trip.add_device(edit self, device: Str, stretches: [Stretch], surfacing: Seconds) {
  // Each stretch becomes one series of the device's owner, with all its dives and its boat time.
  claim if succeeds {
    @series.size == (old @series).size + stretches.size and every at, stretch in stretches {
      any series in @series {
        series.device == device
          and series.guest == @roster.find_owner(device)
          and series.resets_before == at
          and series.dives == dives.cut(stretch, surfacing)
          and series.checked_offset == stretch.checked_offset
      }
    }
  }

  // Other devices' series are kept.
  claim every series in old @series { @series.has(series) }
  claim if are_as_recorded(old @series) { are_as_recorded(@series) }

  guest = @roster.find_owner(device) else fail DeviceError.unknown_guest
  if @series.any(series => series.device == device) { fail DeviceError.repeated }

  for resets_before, stretch in stretches {
    @series.push(Series {
      device,
      guest,
      resets_before,
      dives: dives.cut(stretch, surfacing),
      checked_offset: stretch.checked_offset,
    })
  }

  // The order of the files on the command line mustn't change the log.
  @series.sort_by(series => (series.guest, series.device[..]))
}

// The ways that a correction can contradict what's known already.
pub table Clash | message: Str {
  left_out      | "a dive can't be both on an outing and before the trip"
  sat_out       | "a guest can't both dive on an outing and sit it out"
  two_outings   | "an earlier row gives this dive another outing"
  two_dives     | "an earlier row gives this outing another dive, with no reset between them"
  out_of_order  | "with an earlier row, this puts a later dive on an earlier outing"
  leeway        | "no one offset keeps both this dive and an earlier row's within the leeway"
  boat_time     | "by its recording's boat time, this dive isn't within that outing's leeway"
  across_reset  | "this can't hold with the order of the computer's dives across a reset"
}

// The position counts any dives that were left out.
pub spec fn Series.names(self, position: Int, outing: Int) -> Bool {
  any pair in @named { @left_out + pair.dive == position and pair.outing == outing }
}

// The series has lost only its first dives, has counted them, and has forgotten no named one.
pub spec fn Series.is_rest_of(self, before: Series) -> Bool {
  lost = @left_out - before.left_out
  @device == before.device
    and @guest == before.guest
    and @checked_offset == before.checked_offset
    and lost >= 0
    and lost + @dives.size == before.dives.size
    and (every at, dive in @dives { dive == before.dives[lost + at] })
    and every pair in before.named { @names(before.left_out + pair.dive, pair.outing) }
}

pub spec fn Trip.is_rest_of(self, before: Trip) -> Bool {
  @series.size == before.series.size
    and every at, series in @series { series.is_rest_of(before.series[at]) }
}

// The dive's position counts any that were left out.
pub fn Series.name_dive(edit self, position: Size, outing: Size) {
  require position < @left_out + @dives.size
  claim @is_rest_of(old self) and @left_out == old @left_out
  claim if succeeds { @names(position, outing) }

  pair = Pair { dive: Size.of(position - @left_out) else fail Clash.left_out, outing }
  if @named.has(pair) { return }
  if @named.any(other => other.dive == pair.dive) { fail Clash.two_outings }
  if @named.any(other => other.outing == outing) { fail Clash.two_dives }
  if not @named.all(other => other.is_in_order_with(pair)) { fail Clash.out_of_order }
  @named.push(pair)
}

pub fn Series.is_named(self) -> Bool { @named.size > 0 }

// Says whether the operator tied the series to the boat's clock or to the roster.
pub fn Series.is_vouched_for(self) -> Bool { @checked_offset is not none or @is_named() }

pub fn Trip.sit_out(edit self, guest: Guest, outing: Size) {
  for series in @series {
    if series.guest == guest and series.named.any(pair => pair.outing == outing) {
      fail Clash.sat_out
    }
  }

  @roster.outings[outing].sit_out(guest)
}

// Leaves out the first `count` dives that a series recorded, and its device's earlier series.
pub fn Trip.leave_out(edit self, at: Size, count: Size) {
  require at < @series.size
  claim @is_rest_of(old self) and @roster == old @roster
  claim if succeeds {
    every other, series in @series {
      before = (old @series)[other]
      if other < at and series.device == @series[at].device {
        series.dives.is_empty()
      } else {
        series.left_out == max(before.left_out, if other == at { count } else { 0 })
      }
    }
  }

  device = @series[at].device
  for edit earlier in @series[..at] {
    if earlier.device == device { earlier.leave_out(earlier.left_out + earlier.dives.size) }
  }

  @series[at].leave_out(count)
}

fn Series.leave_out(edit self, count: Size) {
  claim @is_rest_of(old self)
  claim if succeeds { @left_out == max(old @left_out, count) }

  if count <= @left_out { return }
  more = count - @left_out
  if @named.any(pair => pair.dive < more) { fail Clash.left_out }
  @dives.remove_range(0, more)
  @named = @named.map(pair => Pair { ..pair, dive: pair.dive - more })
  @left_out = count
}

pub fn Trip.has_dives(self, guest: Guest) -> Bool {
  @series.any(series => series.guest == guest and series.dives.size > 0)
}

// The positions of the other series that the same device recorded.
pub fn Trip.siblings(self, at: Size) -> List<Size> {
  require at < @series.size
  claim every other, series in @series {
    result.has(other) == (other != at and series.device == @series[at].device)
  }

  var found = List<Size>()
  for other, series in @series {
    if other != at and series.device == @series[at].device { found.push(other) }
  }

  found
}

pub fn Series.name(self) -> Text {
  if @resets_before == 0 { @device } else { "{@device}, after reset {@resets_before}" }
}
