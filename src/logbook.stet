// One guest's logbook: their dives and the outings that they have no dive for, in order of time.
import ./dives { Dive }
import ./log { BoatLog, DatedDive }
import ./roster { Guest }
import ./units { Seconds, Time }

// The time at the surface before a dive.
pub type Break = first_dive | lasted(Seconds) | unknown

pub type Entry = dived(DatedDive, Break) | missed(outing: Size) | sat_out(outing: Size)

spec fn dive_in(entry: Entry) -> DatedDive? {
  if entry is :dived(dated, _) { dated } else { none }
}

// What's logged is this dive of this series, or another computer's recording that overlaps it.
spec fn stands_for(
  boat_log: BoatLog,
  logged: DatedDive,
  series: Int,
  dive: Dive,
  offset: Int,
) -> Bool {
  if logged.series == series { return logged.dive == dive }
  boat_log.are_two_devices(logged.series, series)
    and logged.dive.start() - logged.offset <= dive.end() - offset
    and dive.start() - offset <= logged.dive.end() - logged.offset
}

spec fn shows_depth_of(logged: DatedDive, dated: DatedDive) -> Bool {
  logged.dive.start() - logged.offset <= dated.dive.end() - dated.offset
    and dated.dive.start() - dated.offset <= logged.dive.end() - logged.offset
    and every sample in dated.dive.samples { sample.depth <= logged.dive.max_depth() + 150 }
}

pub fn entries(boat_log: BoatLog, guest: Guest) -> List<Entry> {
  // No dive is lost. Those with no offset are left to `undated_series`.
  claim every at, series in boat_log.trip.series {
    if series.guest == guest and boat_log.offsets[at] is some(offset) {
      every dive in series.dives {
        any entry in result {
          entry is :dived(logged, _) and stands_for(boat_log, logged, at, dive, offset)
        }
      }
    }
  }

  // No recording is over 1.5 m deeper than a row that's shown for its time.
  claim every dated in boat_log.dated_dives(guest) {
    any entry in result {
      entry is :dived(logged, _) and shows_depth_of(logged, dated)
    }
  }

  // The logbook has no other dives.
  claim every entry in result {
    if entry is :dived(logged, _) { boat_log.is_dive_of(guest, logged) }
  }

  dives = logged_dives(boat_log, guest)
  var all = dives.map(dive => Entry.dived(dive, :first_dive))
  for at, outing in boat_log.trip.roster.outings {
    if outing.has(guest) and not dives.any(dive => dive.outing == at) { all.push(:missed(at)) }
    if outing.is_sat_out_by(guest) { all.push(:sat_out(at)) }
  }

  all.sort_by(entry => start_of(boat_log, entry))
  set_breaks(edit all, boat_log.undated_series(guest).size > 0)
  all
}

fn start_of(boat_log: BoatLog, entry: Entry) -> Time {
  match entry {
    :dived(dive, _) => dive.start()
    :missed(outing) | :sat_out(outing) => boat_log.trip.roster.outings[outing].start
  }
}

// Where two computers recorded the same dive, keeps the one that's on an outing, or else the
// longer. The other computer may be wrongly matched, so a named dive gives way only to a recording
// that retraces it, or that's named for the same outing.
pub fn logged_dives(boat_log: BoatLog, guest: Guest) -> List<DatedDive> {
  claim every logged in result { boat_log.is_dive_of(guest, logged) }
  claim every at, series in boat_log.trip.series {
    if series.guest == guest and boat_log.offsets[at] is some(offset) {
      every dive in series.dives {
        any logged in result { stands_for(boat_log, logged, at, dive, offset) }
      }
    }
  }

  // No other computer's recording takes a named dive off its outing.
  claim every dated in boat_log.dated_dives(guest) {
    if boat_log.is_named(dated) {
      any logged in result { logged.outing == dated.outing }
    }
  }

  var dives = boat_log.dated_dives(guest)
  named = dives.filter(dated => boat_log.is_named(dated))
  dives.sort_by(dated => {
    (not named.any(given => dated.retraces(given)), dated.outing is none, -dated.dive.length())
  })

  var kept = List<DatedDive>()
  prove boat_log.are_dated_dives(guest, dives)
  for at, dive in dives {
    invariant every done in dives[..at] {
      any logged in kept {
        stands_for(boat_log, logged, done.series, done.dive, done.offset)
      }
    }

    invariant every done in dives[..at] {
      if boat_log.is_named(done) {
        any logged in kept { logged.outing == done.outing }
      }
    }

    is_copy = kept.any(other => {
      other.overlaps(dive)
        and not boat_log.is_same_device(other.series, dive.series)
        and may_stand_in(boat_log, other, dive)
    })

    if not is_copy { kept.push(dive) }
  }

  kept
}

fn may_stand_in(boat_log: BoatLog, other: DatedDive, dive: DatedDive) -> Bool {
  not boat_log.is_named(dive)
    or other.retraces(dive)
    or (boat_log.is_named(other) and other.outing == dive.outing)
}

// A break that's shown as longer than it was could mislead a diver, so it's unknown if one of the
// guest's undated dives may have come in between.
fn set_breaks(edit all: List<Entry>, has_undated: Bool) {
  claim all.size == (old all).size
    and every at, entry in all { dive_in(entry) == dive_in((old all)[at]) }

  var previous: DatedDive? = none, has_missed = false
  for at in 0..all.size {
    :dived(dive, _) = copy all[at] else {
      if all[at] is :missed(_) { has_missed = true }
      continue
    }

    if previous is some(last) {
      may_hide_dive = has_undated and (has_missed or last.series != dive.series)
      length = dive.start() - last.end()
      all[at] = :dived(
        dive,
        if may_hide_dive { :unknown } else { break_between(last.dive, dive.dive, length) },
      )
    } else if (has_undated and has_missed) or dive.is_resumed {
      all[at] = :dived(dive, :unknown)
    }

    previous = dive
    has_missed = false
  }
}

// It's also unknown if either of its ends wasn't recorded, or if two clocks put the next dive
// before the last.
pub fn break_between(last: Dive, next: Dive, length: Seconds) -> Break {
  if last.is_cut_short() or next.starts_at_depth() or length < 0 {
    :unknown
  } else {
    :lasted(length)
  }
}
