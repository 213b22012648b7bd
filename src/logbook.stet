// One guest's logbook: their dives and the outings that they have no dive for, in order of time.
import ./log { BoatLog, DatedDive, same_dive }
import ./roster { Guest }
import ./row { Row, Summary }
import ./units { Seconds, Time, minute }

// A row can do without this much of another computer's recording.
const most_time_lost = 2 * minute

// The time at the surface before a dive.
pub type Break = first_dive | lasted(Seconds) | unknown

pub type Entry = dived(Row, Break) | missed(outing: Size) | sat_out(outing: Size)

spec fn row_in(entry: Entry) -> Row? {
  if entry is :dived(logged, _) { logged } else { none }
}

spec fn are_own(boat_log: BoatLog, guest: Int, parts: [DatedDive]) -> Bool {
  every part in parts { boat_log.is_dive_of(guest, part) }
}

// The part is this recording, or another computer's that overlaps it and isn't plainly different.
spec fn stands_for(boat_log: BoatLog, part: DatedDive, dated: DatedDive) -> Bool {
  part == dated
    or (boat_log.are_two_devices(part.series, dated.series)
      and part.dive.start() - part.offset <= dated.dive.end() - dated.offset
      and dated.dive.start() - dated.offset <= part.dive.end() - part.offset
      and not part.differs_from(dated))
}

spec fn is_about_as_deep(part: DatedDive, dated: DatedDive) -> Bool {
  any deepest in part.dive.samples {
    every sample in dated.dive.samples { sample.depth <= deepest.depth + 150 }
  }
}

// A row of these parts stands for the recording, shows its depth to within 1.5 m, isn't logged from
// a plainly different one, and is on its outing if that was named.
spec fn accounts_for(boat_log: BoatLog, parts: [DatedDive], dated: DatedDive) -> Bool {
  (any part in parts { stands_for(boat_log, part, dated) })
    and (any part in parts { is_about_as_deep(part, dated) })
    and (parts[0] == dated or not parts[0].differs_from(dated))
    and (parts[0].outing == dated.outing or not boat_log.was_named(dated))
}

pub fn entries(boat_log: BoatLog, guest: Guest) -> List<Entry> {
  // No dive is lost, and nor is its depth. Those with no offset are left to `undated_series`.
  claim every dated in boat_log.dated_dives(guest) {
    any entry in result {
      entry is :dived(logged, _) and accounts_for(boat_log, logged.parts, dated)
    }
  }

  // The logbook has no other dives.
  claim every entry in result {
    if entry is :dived(logged, _) { are_own(boat_log, guest, logged.parts) }
  }

  dives = rows(boat_log, guest)
  var all = dives.map(dive => Entry.dived(dive, :first_dive))
  for at, outing in boat_log.trip.roster.outings {
    if outing.has(guest) and not dives.any(dive => dive.outing() == at) { all.push(:missed(at)) }
    if outing.is_sat_out_by(guest) { all.push(:sat_out(at)) }
  }

  all.sort_by(entry => start_of(boat_log, entry))
  set_breaks(edit all, boat_log.undated_series(guest).size > 0)
  all
}

fn start_of(boat_log: BoatLog, entry: Entry) -> Time {
  match entry {
    :dived(dive, _) => dive.summary.start
    :missed(outing) | :sat_out(outing) => boat_log.trip.roster.outings[outing].start
  }
}

// Where two computers recorded the same dive, logs the one that's on an outing, or else the longer.
// Its row also covers any other that adds to it.
pub fn rows(boat_log: BoatLog, guest: Guest) -> List<Row> {
  claim every logged in result { are_own(boat_log, guest, logged.parts) }
  claim every dated in boat_log.dated_dives(guest) {
    any logged in result { accounts_for(boat_log, logged.parts, dated) }
  }

  var left = boat_log.dated_dives(guest)
  named = left.filter(dated => boat_log.is_named(dated))
  left.sort_by(dated => {
    (not named.any(given => dated.retraces(given)), dated.outing is none, -dated.dive.length())
  })

  var found = List<Row>()
  spec recorded = left
  while left.size > 0 {
    invariant every dated in left { recorded.has(dated) }
    invariant every dated in recorded {
      left.has(dated) or any logged in found { accounts_for(boat_log, logged.parts, dated) }
    }

    found.push(Row(take_one_dive(boat_log, edit left)))
  }

  found
}

// Removes the first recording and all that are of the same dive, and returns those that its row
// needs.
fn take_one_dive(boat_log: BoatLog, edit left: List<DatedDive>) -> List<DatedDive> {
  claim result.size > 0 and every part in result { (old left).has(part) }
  claim every dated in left { (old left).has(dated) }
  claim every dated in old left { left.has(dated) or accounts_for(boat_log, result, dated) }

  var parts: List<DatedDive> = [left.remove(0)]
  prove accounts_for(boat_log, parts, parts[0])
  while left.find_where(dated => is_same_dive(boat_log, parts, dated)) is some(at) {
    invariant parts.size > 0 and every part in parts { (old left).has(part) }
    invariant every dated in left { (old left).has(dated) }
    invariant every dated in old left { left.has(dated) or accounts_for(boat_log, parts, dated) }

    other = left.remove(at)
    if adds_to(boat_log, parts[0], other) { parts.push(other) }
    proof depths_compare(parts[0], other)
    proof depths_compare(other, other)
    prove accounts_for(boat_log, parts, other)
  }

  parts
}

proof fn depths_compare(part: DatedDive, dated: DatedDive) {
  claim if dated.dive.max_depth() <= part.dive.max_depth() + 150 { is_about_as_deep(part, dated) }
}

// A recording that only another part overlaps keeps its own row, if it's on another outing.
fn is_same_dive(boat_log: BoatLog, parts: [DatedDive], dated: DatedDive) -> Bool {
  at = parts.find_where(
    part => part.overlaps(dated) and not boat_log.is_same_device(part.series, dated.series)
  ) else return false
  (at == 0 or dated.outing is none or dated.outing == parts[0].outing)
    and may_stand_in(boat_log, parts[0], dated)
    and not parts.any(part => part.differs_from(dated))
}

fn adds_to(boat_log: BoatLog, logged: DatedDive, other: DatedDive) -> Bool {
  other.dive.max_depth() > logged.dive.max_depth() + same_dive
    or (row.time_added(logged, other) > most_time_lost
      and not joins_named_dive(boat_log, logged, other))
}

// Says whether the other recording runs from a whole, named dive into another of that computer's.
// To cover it would hand the outing to a dive that the operator passed over.
fn joins_named_dive(boat_log: BoatLog, logged: DatedDive, other: DatedDive) -> Bool {
  boat_log.is_named(logged)
    and not logged.is_incomplete()
    and boat_log.trip.series[logged.series].dives.count(dive => other.overlaps(DatedDive {
      ..logged,
      dive,
    })) > 1
}

// The other computer may be wrongly matched, so a named dive gives way only to a recording that
// retraces it, or that's named for the same outing.
fn may_stand_in(boat_log: BoatLog, other: DatedDive, dive: DatedDive) -> Bool {
  not boat_log.is_named(dive)
    or other.retraces(dive)
    or (boat_log.is_named(other) and other.outing == dive.outing)
}

// A break that's shown as longer than it was could mislead a diver, so it's unknown if one of the
// guest's undated dives may have come in between.
fn set_breaks(edit all: List<Entry>, has_undated: Bool) {
  claim all.size == (old all).size
    and every at, entry in all { row_in(entry) == row_in((old all)[at]) }

  var previous: Row? = none, has_missed = false
  for at in 0..all.size {
    :dived(dive, _) = copy all[at] else {
      if all[at] is :missed(_) { has_missed = true }
      continue
    }

    if previous is some(last) {
      may_hide_dive = has_undated and (has_missed or last.series() != dive.series())
      all[at] = :dived(
        dive,
        if may_hide_dive { :unknown } else { break_between(last.summary, dive.summary) },
      )
    } else if (has_undated and has_missed) or dive.is_resumed() {
      all[at] = :dived(dive, :unknown)
    }

    previous = dive
    has_missed = false
  }
}

// It's also unknown if either of its ends wasn't recorded, or if two clocks put the next dive
// before the last.
pub fn break_between(last: Summary, next: Summary) -> Break {
  length = next.start - last.end
  if last.is_cut_short or next.starts_at_depth or length < 0 { :unknown } else { :lasted(length) }
}
