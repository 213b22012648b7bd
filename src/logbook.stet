// One guest's logbook: their dives and the outings that they have no dive for, in order of time.
import ./log { BoatLog }
import ./merging
import ./roster { Guest }
import ./row { Row, Summary }
import ./units { Seconds, Time }

// The time at the surface before a dive.
pub type Break = first_dive | lasted(Seconds) | unknown

pub type Entry = dived(Row, Break) | missed(outing: Size) | sat_out(outing: Size)

spec fn row_in(entry: Entry) -> Row? {
  if entry is :dived(dive, _) { dive } else { none }
}

pub fn entries(boat_log: BoatLog, guest: Guest) -> List<Entry> {
  // No dive is lost, and nor is its depth. Those with no offset are left to `undated_series`.
  claim every dated in boat_log.dated_dives(guest) {
    any entry in result {
      entry is :dived(dive, _) and dive.merged.accounts_for(boat_log, dated)
    }
  }

  // The logbook has no other dives.
  claim every entry in result {
    if entry is :dived(dive, _) { dive.merged.is_own(boat_log, guest) }
  }

  dives = rows(boat_log, guest)
  var all = dives.map(dive => Entry.dived(dive, :first_dive))
  for at, outing in boat_log.trip.roster.outings {
    if outing.has(guest) and not dives.any(dive => dive.outing() == at) { all.push(:missed(at)) }
    if outing.is_sat_out_by(guest) { all.push(:sat_out(at)) }
  }

  all.sort_by(entry => start_of(boat_log, entry))
  set_breaks(edit all, boat_log.undated_series(guest).size > 0)
  all
}

fn start_of(boat_log: BoatLog, entry: Entry) -> Time {
  match entry {
    :dived(dive, _) => dive.summary.start
    :missed(outing) | :sat_out(outing) => boat_log.trip.roster.outings[outing].start
  }
}

// Each of the guest's dated dives gets one row, however many computers recorded it.
pub fn rows(boat_log: BoatLog, guest: Guest) -> List<Row> {
  claim every dive in result { dive.merged.is_own(boat_log, guest) }
  claim every dated in boat_log.dated_dives(guest) {
    any dive in result { dive.merged.accounts_for(boat_log, dated) }
  }

  merging.merged_dives(boat_log, guest).map(merged => Row(merged))
}

// A break that's shown as longer than it was could mislead a diver, so it's unknown if one of the
// guest's undated dives may have come in between.
fn set_breaks(edit all: List<Entry>, has_undated: Bool) {
  claim all.size == (old all).size
    and every at, entry in all { row_in(entry) == row_in((old all)[at]) }

  var previous: Row? = none, has_missed = false
  for at in 0..all.size {
    :dived(dive, _) = copy all[at] else {
      if all[at] is :missed(_) { has_missed = true }
      continue
    }

    if previous is some(last) {
      may_hide_dive = has_undated and (has_missed or last.series() != dive.series())
      all[at] = :dived(
        dive,
        if may_hide_dive { :unknown } else { break_between(last.summary, dive.summary) },
      )
    } else if (has_undated and has_missed) or dive.is_resumed() {
      all[at] = :dived(dive, :unknown)
    }

    previous = dive
    has_missed = false
  }
}

// It's also unknown if either of its ends wasn't recorded, or if two clocks put the next dive
// before the last.
pub fn break_between(last: Summary, next: Summary) -> Break {
  length = next.start - last.end
  if last.is_cut_short or next.starts_at_depth or length < 0 { :unknown } else { :lasted(length) }
}
