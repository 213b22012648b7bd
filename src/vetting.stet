// Looks for matches that fit the roster best, but may well be wrong. What a watch shows is never
// enough to settle a match, but it can stop one.
import ./alignment { Alignment }
import ./disputes
import ./log { BoatLog }
import ./matching
import ./schedule { Schedule, is_due }

pub type Objection =
  | evicts_a_dive               // The match pushes a dive from the trip's days out of them.
  | own_times(List<Alignment>)  // The watch's own times tell another story. This has both.
  | disagrees                   // Its guest's other computer has different dives at those times.

// Lists matched series that have to be stopped. Two computers are only compared with each other
// once every match stands up by itself.
pub fn objections(boat_log: BoatLog) -> List<(Size, Objection)> {
  proved require matching.are_sound(boat_log.trip, boat_log.leeway, boat_log.outcomes)
  claim if result.is_empty() {
    every at in 0..boat_log.trip.series.size {
      boat_log.evicts_no_dive(at) and boat_log.shifts_no_dive(at)
    }
  }

  claim if result.is_empty() { boat_log.has_nobody_at_two_depths() }

  var found = List<(Size, Objection)>()
  for at, series in boat_log.trip.series {
    :matched(chosen) = boat_log.outcomes[at] else continue
    if series.is_vouched_for() { continue }
    if evicts_a_dive(boat_log, at, chosen) {
      found.push((at, :evicts_a_dive))
    } else if rival_by_own_times(boat_log, at, chosen) is some(rival) {
      found.push((at, :own_times([rival, chosen])))
    }
  }

  if found.size > 0 { return found }
  disputes.losers(boat_log).map(at => (at, Objection.disagrees))
}

// Says whether a dive that the watch dates during the trip is left off the roster, on another date.
fn evicts_a_dive(boat_log: BoatLog, at: Size, chosen: Alignment) -> Bool {
  claim if not result and boat_log.outcomes[at] == :matched(chosen) { boat_log.evicts_no_dive(at) }

  offset = boat_log.offsets[at] else panic("a matched series has an offset")
  roster = boat_log.trip.roster
  for position, dive in boat_log.trip.series[at].dives {
    if chosen.outing_of(position) is not none { continue }
    if roster.spans(dive.start()) and not roster.spans(dive.start() - offset) { return true }
  }

  false
}

// Returns the alignment that the watch's times give as they stand, if it puts a matched dive on
// another outing and fits the roster as well.
fn rival_by_own_times(boat_log: BoatLog, at: Size, chosen: Alignment) -> Alignment? {
  proved require matching.is_fit(boat_log.trip, boat_log.leeway, at, chosen)
  claim if result is none and boat_log.outcomes[at] == :matched(chosen) {
    boat_log.shifts_no_dive(at)
  }

  series = boat_log.trip.series[at]
  (outings, leeway) = (boat_log.trip.roster.outings, boat_log.leeway)
  schedule = Schedule(outings, series.guest, leeway)
  due = series.dives.map(dive => schedule.outing_at(dive.start()))
  prove every position, dive in series.dives {
    every outing in 0..outings.size {
      if is_due(outings, series.guest, leeway, outing, dive.start()) { due[position] == outing }
    }
  }

  if chosen.pairs.all(pair => (due[pair.dive] else pair.outing) == pair.outing) { return none }

  // A false start can be passed off as one more outing, so a right watch may fill fewer.
  rival = alignment.at_offset(series.dives, schedule, 0)
  if rival.pairs.size >= chosen.pairs.size or not due.has(none) { rival } else { none }
}
