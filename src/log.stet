// The boat's dive log: the trip's dives, matched to the roster and put on the boat's clock.
import ./clocks
import ./dives { Dive }
import ./matching { Outcome }
import ./roster { Guest }
import ./trip { Trip }
import ./units { Seconds, Time }

// There's an outcome and an offset for each of the trip's series. An unmatched one has no offset.
pub type BoatLog {
  pub readonly trip: Trip,
  pub readonly outcomes: List<Outcome>,
  pub readonly offsets: List<Seconds?>,
}
  claim @outcomes.size == @trip.series.size and @offsets.size == @trip.series.size
  claim every at, outcome in @outcomes { (outcome is :matched(_)) == (@offsets[at] is not none) }

  // Profiles never take a watch more than 5 minutes from its boat time.
  claim every at, found in @offsets {
    if found is some(offset) { clocks.is_near_boat_time(@trip, at, offset, 300) }
  }

// A dive whose time on the boat's clock is known, though it may not be on the roster.
pub data DatedDive { dive: read Dive, series: Size, offset: Seconds, outing: Size? }

pub fn BoatLog.new(take trip: Trip, leeway: Seconds) -> BoatLog {
  claim result.trip == old trip
  claim matching.are_sound(result.trip, leeway, result.outcomes)
  claim matching.are_in_order(result.trip, result.outcomes)

  outcomes = matching.match_trip(trip, leeway)
  offsets = clocks.offsets(trip, outcomes.map(outcome => outcome.alignment()))
  BoatLog { trip, outcomes, offsets }
}

// Lists the dives from all of the guest's devices, so a dive with two computers is here twice.
pub fn BoatLog.dated_dives(self, guest: Guest) -> List<DatedDive> {
  var found = List<DatedDive>()
  for at, series in @trip.series {
    if series.guest != guest { continue }
    :matched(chosen) = @outcomes[at] else continue
    offset = @offsets[at] else panic("a matched series has an offset")
    for position, dive in series.dives {
      found.push(DatedDive { dive, series: at, offset, outing: chosen.outing_of(position) })
    }
  }

  found
}

// Lists the guest's series whose dives have only the watch's times.
pub fn BoatLog.undated_series(self, guest: Guest) -> List<Size> {
  var found = List<Size>()
  for at, series in @trip.series {
    if series.guest == guest and @offsets[at] is none and series.dives.size > 0 { found.push(at) }
  }

  found
}

pub fn BoatLog.is_same_device(self, first: Size, second: Size) -> Bool {
  @trip.series[first].device == @trip.series[second].device
}

pub fn DatedDive.start(self) -> Time { @dive.start() - @offset }
pub fn DatedDive.end(self) -> Time { @dive.end() - @offset }

pub fn DatedDive.overlaps(self, other: DatedDive) -> Bool {
  @start() <= other.end() and other.start() <= @end()
}
