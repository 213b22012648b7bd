// The boat's dive log: the trip's dives, matched to the roster and put on the boat's clock.
import ./clocks
import ./dives { Coverage, Dive }
import ./matching { Outcome, Standing }
import ./roster { Guest }
import ./schedule { is_due }
import ./trip { Trip }
import ./units { Centimeters, Seconds, Time }
import ./vetting

// Recordings that are further apart than this on average are plainly of different dives.
const different_dives = 300

// There's an outcome and an offset for each of the trip's series. An unmatched one has no offset.
pub type BoatLog {
  pub readonly trip: Trip,
  pub readonly outcomes: List<Outcome>,
  pub readonly offsets: List<Seconds?>,
  pub readonly leeway: Seconds,
}
  claim @outcomes.size == @trip.series.size and @offsets.size == @trip.series.size
  claim every at, outcome in @outcomes { (outcome is :matched(_)) == (@offsets[at] is not none) }

  // Profiles never take a watch more than 5 minutes from its boat time.
  claim every at, found in @offsets {
    if found is some(offset) { clocks.is_near_boat_time(@trip, at, offset, 300) }
  }

// A dive whose time on the boat's clock is known, though it may not be on the roster.
pub data DatedDive {
  dive: read Dive,
  series: Size,
  offset: Seconds,
  outing: Size?,
  is_resumed: Bool = false,    // It may have begun before a reset, in a dive that's unmatched.
  is_continued: Bool = false,  // It may have gone on after a reset, likewise.
}

// If a watch's own times have every dive due on an outing, as a right watch's do on a true roster,
// no dive is on any other outing. Only the operator's word can say otherwise.
pub spec fn BoatLog.shifts_no_dive(self, at: Int) -> Bool {
  series = @trip.series.get(at) else return false
  :matched(chosen) = @outcomes[at] else return true
  outings = @trip.roster.outings
  looks_right = every dive in series.dives {
    any outing in 0..outings.size { is_due(outings, series.guest, @leeway, outing, dive.start()) }
  }

  @has_operators_word(at) or not looks_right or every pair in chosen.pairs {
    series.dives.get(pair.dive) is some(dive)
      and is_due(outings, series.guest, @leeway, pair.outing, dive.start())
  }
}

// The time is on the roster's first day, its last or one in between.
spec fn is_during_trip(trip: Trip, time: Int) -> Bool {
  date = time.floor_div(86_400)
  trip.roster.outings.first() is some(first)
    and trip.roster.outings.last() is some(last)
    and first.start.floor_div(86_400) <= date <= last.start.floor_div(86_400)
}

// A dive that its watch dates during the trip is on an outing, or is still dated during the trip.
// Here too, only the operator's word can say otherwise.
pub spec fn BoatLog.evicts_no_dive(self, at: Int) -> Bool {
  series = @trip.series.get(at) else return false
  :matched(chosen) = @outcomes[at] else return true
  offset = @offsets[at] else return false
  @has_operators_word(at) or every position, dive in series.dives {
    if is_during_trip(@trip, dive.start()) and not is_during_trip(@trip, dive.start() - offset) {
      any pair in chosen.pairs { pair.dive == position }
    }
  }
}

// A guest is never at two depths at once, unless the operator vouched for one of the computers.
pub spec fn BoatLog.has_nobody_at_two_depths(self) -> Bool {
  every guest in 0..@trip.roster.guests.size {
    every a in @dated_dives(guest) {
      every b in @dated_dives(guest) {
        if @may_not_differ(a, b) { not a.differs_from(b) }
      }
    }
  }
}

// The dives are from two computers, neither of which has a boat time or a named dive.
pub spec fn BoatLog.may_not_differ(self, a: DatedDive, b: DatedDive) -> Bool {
  a.series < b.series
    and @are_two_devices(a.series, b.series)
    and not @has_operators_word(a.series)
    and not @has_operators_word(b.series)
}

pub spec fn BoatLog.has_operators_word(self, at: Int) -> Bool {
  @trip.series.get(at) is some(series)
    and (series.checked_offset is not none or series.named.size > 0)
}

// Others' matches may rest on one that vetting stops, so the trip is then matched again without it.
// That comes to an end, since a series that was stopped, or unmatched at first, isn't tried again.
pub fn BoatLog.new(take trip: Trip, leeway: Seconds) -> BoatLog {
  claim result.trip == old trip
  claim matching.are_sound(result.trip, leeway, result.outcomes)
  claim matching.are_in_order(result.trip, result.outcomes)
  claim every at in 0..result.trip.series.size { result.shifts_no_dive(at) }
  claim every at in 0..result.trip.series.size { result.evicts_no_dive(at) }
  claim result.has_nobody_at_two_depths()

  all_open = List.filled(trip.series.size, Standing.open)
  var made = draft(trip, leeway, all_open)
  var standings = made.outcomes.map(outcome => outcome.standing())
  loop {
    objections = vetting.objections(made)
    if objections.is_empty() { return made }
    for (at, objection) in objections { standings[at] = :stopped(objection) }
    made = draft(take made.trip, leeway, standings)
  }
}

fn draft(take trip: Trip, leeway: Seconds, standings: [Standing]) -> BoatLog {
  proved require matching.are_sound_standings(trip, leeway, standings)
  claim result.trip == old trip and result.leeway == leeway
  claim matching.are_sound(result.trip, leeway, result.outcomes)
  claim matching.are_in_order(result.trip, result.outcomes)

  outcomes = matching.match_trip(trip, leeway, standings)
  offsets = clocks.offsets(trip, outcomes.map(outcome => outcome.alignment()))
  BoatLog { trip, outcomes, offsets, leeway }
}

// The dive is this series's, with the series's one offset, and on the outing that it was matched
// to.
pub spec fn BoatLog.is_dive_at(self, dated: DatedDive, position: Int) -> Bool {
  series = @trip.series.get(dated.series) else return false
  :matched(chosen) = @outcomes[dated.series] else return false
  0 <= position < series.dives.size
    and series.dives[position] == dated.dive
    and @offsets[dated.series] == dated.offset
    and match dated.outing {
      some(outing) => any pair in chosen.pairs { pair.dive == position and pair.outing == outing }
      none => every pair in chosen.pairs { pair.dive != position }
    }
}

pub spec fn BoatLog.is_dive_of(self, guest: Int, dated: DatedDive) -> Bool {
  @trip.series.get(dated.series) is some(series)
    and series.guest == guest
    and any position in 0..series.dives.size { @is_dive_at(dated, position) }
}

// These are all of the guest's dives that have an offset, and no others.
pub spec fn BoatLog.are_dated_dives(self, guest: Int, dives: [DatedDive]) -> Bool {
  are_own = every dated in dives { @is_dive_of(guest, dated) }

  are_own and every at, series in @trip.series {
    if series.guest == guest and @offsets[at] is not none {
      every position in 0..series.dives.size {
        any dated in dives { dated.series == at and @is_dive_at(dated, position) }
      }
    }
  }
}

// Lists the dives from all of the guest's devices, so a dive with two computers is here twice.
pub fn BoatLog.dated_dives(self, guest: Guest) -> List<DatedDive> {
  claim @are_dated_dives(guest, result)

  var found = List<DatedDive>()
  for at, series in @trip.series {
    if series.guest != guest { continue }
    :matched(chosen) = @outcomes[at] else continue
    offset = @offsets[at] else panic("a matched series has an offset")
    for position, dive in series.dives {
      is_resumed = position == 0 and @follows_undated_part(at)
      is_continued =
        position == series.dives.size - 1 and dive.may_go_on(@leeway) and @precedes_undated(at)
      outing = chosen.outing_of(position)
      found.push(DatedDive { dive, series: at, offset, outing, is_resumed, is_continued })
    }
  }

  found
}

// Says whether the device's last dive before this series is unmatched, and may have gone on.
fn BoatLog.follows_undated_part(self, at: Size) -> Bool {
  previous = @siblings_with_dives(at).filter(other => other < at).max() else return false
  @offsets[previous] is none
    and @trip.series[previous].dives.last() is some(last)
    and last.may_go_on(@leeway)
}

// Says whether the device's first dive after this series is unmatched.
fn BoatLog.precedes_undated(self, at: Size) -> Bool {
  next = @siblings_with_dives(at).filter(other => other > at).min() else return false
  @offsets[next] is none
}

fn BoatLog.siblings_with_dives(self, at: Size) -> List<Size> {
  @trip.siblings(at).filter(other => @trip.series[other].dives.size > 0)
}

// Lists the guest's series whose dives have only the watch's times.
pub fn BoatLog.undated_series(self, guest: Guest) -> List<Size> {
  claim every at in result { at < @trip.series.size }
  claim every at, series in @trip.series {
    result.has(at) == (series.guest == guest and @offsets[at] is none and series.dives.size > 0)
  }

  var found = List<Size>()
  for at, series in @trip.series {
    if series.guest == guest and @offsets[at] is none and series.dives.size > 0 { found.push(at) }
  }

  found
}

pub spec fn BoatLog.was_named(self, dated: DatedDive) -> Bool {
  @trip.series.get(dated.series) is some(series)
    and any pair in series.named { dated.outing == pair.outing }
}

// Says whether the operator gave this dive its outing. A series has just one dive on each.
pub fn BoatLog.is_named(self, dated: DatedDive) -> Bool {
  claim result == @was_named(dated)

  @trip.series[dated.series].named.any(pair => dated.outing == pair.outing)
}

pub fn BoatLog.is_same_device(self, first: Size, second: Size) -> Bool {
  @trip.series[first].device == @trip.series[second].device
}

pub spec fn BoatLog.are_two_devices(self, first: Int, second: Int) -> Bool {
  @trip.series.get(first) is some(a)
    and @trip.series.get(second) is some(b)
    and a.device != b.device
}

pub fn DatedDive.start(self) -> Time { @dive.start() - @offset }
pub fn DatedDive.end(self) -> Time { @dive.end() - @offset }

pub fn DatedDive.depth_at(self, time: Time) -> Centimeters { @dive.depth_at(time + @offset) }

pub fn DatedDive.coverage_after(self, time: Time) -> Coverage? {
  @dive.coverage_after(time + @offset)
}

pub fn DatedDive.overlaps(self, other: DatedDive) -> Bool {
  @start() <= other.end() and other.start() <= @end()
}

// The average difference in depth while both were recording, rounded up, if they ever both were.
pub fn DatedDive.distance_from(self, other: DatedDive) -> Centimeters? {
  var total = 0, seconds = 0
  for time in max(@start(), other.start())..=min(@end(), other.end()) {
    own = @dive.recorded_depth(time + @offset) else continue
    theirs = other.dive.recorded_depth(time + other.offset) else continue
    total += (own - theirs).abs()
    seconds += 1
  }

  if seconds == 0 { none } else { total.ceil_div(seconds) }
}

pub fn DatedDive.differs_from(self, other: DatedDive) -> Bool {
  @distance_from(other) is some(distance) and distance > different_dives
}

pub fn DatedDive.recorded_until(self, time: Time) -> Time? {
  (try @dive.recorded_until(time + @offset)) - @offset
}

pub fn DatedDive.has_unknown_end(self) -> Bool { @is_continued or @dive.is_cut_short() }

pub fn DatedDive.is_incomplete(self) -> Bool {
  @is_resumed or @dive.starts_at_depth() or @has_unknown_end() or @dive.has_hole
}
