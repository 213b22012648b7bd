// What the guides should look at.
import ./ascents { Ascent }
import ./dives { Dive }
import ./drift { Drift }
import ./log { BoatLog, DatedDive }
import ./logbook
import ./roster { Guest }
import ./row { Row }
import ./units { Centimeters, Seconds, Time, day }

// Partners have drifted if their depths differ by more than `apart` for `apart_for` or longer.
pub data Limits { ascent_rate: Centimeters, apart: Centimeters, apart_for: Seconds }

// With no offset, the ascent is known only by the watch's time.
pub data AscentNote { series: Size, offset: Seconds?, outing: Size?, ascent: Ascent }

// The note is of the ascent in this series, or of one that another computer recorded at that time,
// which is at least as fast and less than 3 m shorter.
spec fn AscentNote.stands_for(self, boat_log: BoatLog, series: Int, ascent: Ascent) -> Bool {
  if @series == series { return @ascent == ascent }
  boat_log.are_two_devices(@series, series)
    and @offset is some(own)
    and boat_log.offsets[series] is some(theirs)
    and @ascent.from.time - own <= ascent.to.time - theirs
    and ascent.from.time - theirs <= @ascent.to.time - own
    and @ascent.peak_rate >= ascent.peak_rate
    and (ascent.from.depth - ascent.to.depth) - (@ascent.from.depth - @ascent.to.depth) < 300
}

// The note is of a real ascent of the guest's, and is timed by its series's one offset.
spec fn AscentNote.is_true(self, boat_log: BoatLog, guest: Int, limit: Int) -> Bool {
  boat_log.trip.series.get(@series) is some(series)
    and series.guest == guest
    and @offset == boat_log.offsets[@series]
    and any dive in series.dives { @ascent.is_real(dive, limit) }
}

// Wherever the diver rose too fast, between any two samples, there's a note from this series.
spec fn are_rises_noted(dive: Dive, series: Int, limit: Int, notes: [AscentNote]) -> Bool {
  every to in 0..dive.samples.size {
    every from in 0..to {
      if ascents.is_too_fast(dive.samples[from], dive.samples[to], limit) {
        any note in notes {
          note.series == series
            and note.ascent.overlaps(dive.samples[from].time, dive.samples[to].time)
        }
      }
    }
  }
}

// Looks at every dive, matched or not. An ascent that two computers recorded is noted from the
// faster reading, and from both if the other saw much more of it.
pub fn fast_ascents(boat_log: BoatLog, guest: Guest, limits: Limits) -> List<AscentNote> {
  claim every found in recorded_ascents(boat_log, guest, limits.ascent_rate) {
    any note in result { note.stands_for(boat_log, found.series, found.ascent) }
  }

  claim every note in result { note.is_true(boat_log, guest, limits.ascent_rate) }

  var recorded = recorded_ascents(boat_log, guest, limits.ascent_rate)
  recorded.sort_by(found => (-found.ascent.peak_rate, -found.ascent.height()))
  var notes = List<AscentNote>()
  for found in recorded {
    if not notes.any(note => says_as_much(boat_log, note, found)) { notes.push(found) }
  }

  // Those with only the watch's times come last, in the order they were recorded.
  notes.sort_by(note => if note.offset is some(offset) {
    (false, 0, note.ascent.from.time - offset)
  } else {
    (true, note.series, note.ascent.from.time)
  })

  notes
}

fn recorded_ascents(boat_log: BoatLog, guest: Guest, limit: Centimeters) -> List<AscentNote> {
  claim every at, series in boat_log.trip.series {
    if series.guest == guest {
      every dive in series.dives { are_rises_noted(dive, at, limit, result) }
    }
  }

  claim every note in result { note.is_true(boat_log, guest, limit) }

  var notes = List<AscentNote>()
  for at, series in boat_log.trip.series {
    if series.guest == guest { notes.append(ascents_in_series(boat_log, at, limit)) }
  }

  notes
}

fn ascents_in_series(boat_log: BoatLog, at: Size, limit: Centimeters) -> List<AscentNote> {
  require at < boat_log.trip.series.size
  claim every dive in boat_log.trip.series[at].dives { are_rises_noted(dive, at, limit, result) }
  claim every note in result {
    note.is_true(boat_log, boat_log.trip.series[at].guest, limit)
  }

  (offset, chosen) = (boat_log.offsets[at], boat_log.outcomes[at].alignment())
  dives = boat_log.trip.series[at].dives
  var notes = List<AscentNote>()
  for position, dive in dives {
    outing = chosen?.outing_of(position)
    found =
      ascents.find(dive, limit).map(ascent => AscentNote { series: at, offset, outing, ascent })
    notes.append(found)
  }

  notes
}

fn says_as_much(boat_log: BoatLog, note: AscentNote, other: AscentNote) -> Bool {
  is_same_ascent(boat_log, note, other) and note.ascent.is_as_bad_as(other.ascent)
}

// One computer never records an ascent twice, though rough clocks can make two seem to overlap.
fn is_same_ascent(boat_log: BoatLog, first: AscentNote, second: AscentNote) -> Bool {
  if boat_log.is_same_device(first.series, second.series) { return false }
  shift = (first.offset else return false) - (second.offset else return false)
  first.ascent.from.time <= second.ascent.to.time + shift
    and second.ascent.from.time + shift <= first.ascent.to.time
}

pub data DriftNote { guests: (Guest, Guest), drift: Drift }

// Compares each two partners on the outing, for as long as either of them was diving.
pub fn drifts(boat_log: BoatLog, outing: Size, limits: Limits) -> List<DriftNote> {
  require outing < boat_log.trip.roster.outings.size

  // Each drift between two partners is noted.
  claim every a: Guest {
    every b: Guest {
      if a < b and boat_log.trip.roster.outings[outing].are_partners(a, b) {
        every found in drifts_between(boat_log, outing, (a, b), limits) {
          result.has(DriftNote { guests: (a, b), drift: found })
        }
      }
    }
  }

  // Nothing else is.
  claim every note in result {
    boat_log.trip.roster.outings[outing].partners().has(note.guests)
      and drifts_between(boat_log, outing, note.guests, limits).has(note.drift)
  }

  var notes = List<DriftNote>()
  pairs = boat_log.trip.roster.outings[outing].partners()
  for at, guests in pairs {
    invariant every done in pairs[..at] {
      every found in drifts_between(boat_log, outing, done, limits) {
        notes.has(DriftNote { guests: done, drift: found })
      }
    }

    between = drifts_between(boat_log, outing, guests, limits)
    notes.append(between.map(found => DriftNote { guests, drift: found }))
  }

  notes.sort_by(note => note.drift.start)
  notes
}

fn drifts_between(
  boat_log: BoatLog,
  outing: Size,
  guests: (Guest, Guest),
  limits: Limits,
) -> List<Drift> {
  claim {
    (first, second) = (boat_log.dated_dives(guests.0), boat_log.dated_dives(guests.1))
    match time_compared(first, second, outing) {
      some((from, to)) =>
        result == drift.find(first, second, outing, from, to, limits.apart, limits.apart_for)
      none => result.is_empty()
    }
  }

  (first, second) = (boat_log.dated_dives(guests.0), boat_log.dated_dives(guests.1))
  (from, to) = time_compared(first, second, outing) else return []
  drift.find(first, second, outing, from, to, limits.apart, limits.apart_for)
}

spec fn is_on(dives: [DatedDive], outing: Size) -> Bool {
  any dated in dives { dated.outing == outing }
}

spec fn are_within(dives: [DatedDive], outing: Size, from: Int, to: Int) -> Bool {
  every dated in dives {
    if dated.outing == outing {
      from <= dated.dive.start() - dated.offset and dated.dive.end() - dated.offset <= to
    }
  }
}

// Runs from when the first of two divers went down on the outing until the last came up.
fn time_compared(first: [DatedDive], second: [DatedDive], outing: Size) -> (Time, Time)? {
  claim (result is not none) == (is_on(first, outing) and is_on(second, outing))
  claim if result is some((from, to)) {
    are_within(first, outing, from, to) and are_within(second, outing, from, to)
  }

  (own_start, own_end) = try time_on(first, outing)
  (their_start, their_end) = try time_on(second, outing)
  (min(own_start, their_start), max(own_end, their_end))
}

fn time_on(dives: [DatedDive], outing: Size) -> (Time, Time)? {
  matched = dives.filter(dated => dated.outing == outing)
  (try matched.map(dated => dated.start()).min(), try matched.map(dated => dated.end()).max())
}

// Why a guest wasn't compared on an outing. Only the first that applies is given. With no partner,
// it doesn't matter what the recording lacks, and a missing dive hides more than a part of one.
// An interruption outranks a start at depth, so that the latter means that only a start is missing.
pub type Gap =
  | no_partner       // All their partners sat out.
  | no_dive          // None of their dives is matched to the outing.
  | interrupted      // The recording ends or pauses at depth, or a reset hides part of the dive.
  | starts_at_depth  // The recording began after they went down.

// A gap on one outing, or the lack of a dive on each of several.
pub type GapNote = one_outing(outing: Size, Gap) | every_outing(outings: List<Size>)

pub fn GapNote.outings(self) -> List<Size> {
  match self {
    :one_outing(outing, _) => [outing]
    :every_outing(outings) => outings
  }
}

// A guest with no dated dive, such as a guide with no computer, would get the same note for each
// outing, so several are made one. That no partner dived is still noted by itself.
pub fn gap_notes(boat_log: BoatLog, guest: Guest) -> List<GapNote> {
  claim every outing in 0..boat_log.trip.roster.outings.size {
    if gap(boat_log, outing, guest) is not none {
      any note in result { note.outings().has(outing) }
    }
  }

  var notes = List<GapNote>()
  for outing in 0..boat_log.trip.roster.outings.size {
    if gap(boat_log, outing, guest) is some(found) { notes.push(:one_outing(outing, found)) }
  }

  missed =
    notes.filter_map(note => if note is :one_outing(outing, :no_dive) { outing } else { none })
  if missed.size > 1 and boat_log.dated_dives(guest).is_empty() {
    notes.retain(note => note is not :one_outing(_, :no_dive))
    notes.insert(0, :every_outing(missed))
  }

  notes
}

// Without a gap, the guides would take the lack of a drift to mean that all was well.
pub fn gap(boat_log: BoatLog, outing: Size, guest: Guest) -> Gap? {
  require outing < boat_log.trip.roster.outings.size

  // If a partner dived and there's no gap, the guest's depth is known for all of their dives.
  claim every partner: Guest {
    (own, theirs) = (boat_log.dated_dives(guest), boat_log.dated_dives(partner))
    if result is none
        and boat_log.trip.roster.outings[outing].are_partners(guest, partner)
        and is_on(theirs, outing) {
      time_compared(own, theirs, outing) is some((from, to))
        and drift.is_recorded(own, outing, from, to)
    }
  }

  // A partner whose dives are unmatched may have dived too.
  claim every partner: Guest {
    if result is none
        and boat_log.trip.roster.outings[outing].are_partners(guest, partner)
        and boat_log.undated_series(partner).size > 0 {
      is_on(boat_log.dated_dives(guest), outing)
    }
  }

  // Partners are passed over only if one of them has a recording to show that they sat it out.
  claim every partner: Guest {
    if result is none and boat_log.trip.roster.outings[outing].are_partners(guest, partner) {
      any series in boat_log.trip.series {
        (series.guest == guest or series.guest == partner) and series.dives.size > 0
      }
    }
  }

  // One who dived with none of their partners is never passed over.
  claim if boat_log.trip.roster.outings[outing].is_left_alone(guest)
      and (is_on(boat_log.dated_dives(guest), outing) or boat_log.undated_series(guest).size > 0) {
    result == :no_partner
  }

  if dived_alone(boat_log, outing, guest) { return :no_partner }
  if is_comparison_due(boat_log, outing, guest) {
    gap_in_recording(boat_log, outing, guest)
  } else {
    none
  }
}

fn dived_alone(boat_log: BoatLog, outing: Size, guest: Guest) -> Bool {
  boat_log.trip.roster.outings[outing].is_left_alone(guest)
    and may_have_dived(boat_log, outing, guest)
}

// An outing on which no partner may have dived is taken to be skipped. That needs a recording from
// one of the two, though, or there's nothing to show it.
fn is_comparison_due(boat_log: BoatLog, outing: Size, guest: Guest) -> Bool {
  trip = boat_log.trip
  trip.roster.outings[outing].partners_of(guest).any(partner => {
    may_have_dived(boat_log, outing, partner)
      or not (trip.has_dives(guest) or trip.has_dives(partner))
  })
}

// Says what the guest's own recordings lack. A dive that stops or starts at depth is a gap even if
// the partner's recording lacks the same time, since the two were under water for it.
fn gap_in_recording(boat_log: BoatLog, outing: Size, guest: Guest) -> Gap? {
  own = boat_log.dated_dives(guest)
  matched = own.filter(dated => dated.outing == outing)
  last = matched.max_by(dated => dated.end()) else return :no_dive
  if last.dive.is_cut_short() { return :interrupted }

  // The times compared with each partner, where the guest's depth isn't always known.
  incomplete = boat_log.trip.roster.outings[outing].partners_of(guest)
    .filter_map(partner => time_compared(own, boat_log.dated_dives(partner), outing))
    .filter(((from, to)) => not drift.is_recorded(own, outing, from, to))
  if incomplete.any(((from, to)) => drift.is_interrupted(own, outing, from, to)) {
    :interrupted
  } else if incomplete.size > 0 or matched.any(dated => is_start_missed(boat_log, dated, own)) {
    :starts_at_depth
  } else {
    none
  }
}

// Says whether the dive starts at depth, at a time that no other computer of the guest's recorded.
fn is_start_missed(boat_log: BoatLog, dated: DatedDive, own: [DatedDive]) -> Bool {
  dated.dive.starts_at_depth() and not own.any(other => {
    not boat_log.is_same_device(other.series, dated.series)
      and other.recorded_until(dated.start()) == dated.start()
  })
}

fn may_have_dived(boat_log: BoatLog, outing: Size, guest: Guest) -> Bool {
  time_on(boat_log.dated_dives(guest), outing) is not none
    or boat_log.undated_series(guest).size > 0
}

// Lists the guest's dives that aren't on the roster, and so have no partners to be compared with,
// such as a false start or an outing that ran very late. Those of another trip are left out.
pub fn unlisted_dives(boat_log: BoatLog, guest: Guest) -> List<Row> {
  claim every logged in logbook.rows(boat_log, guest) {
    every outing in boat_log.trip.roster.outings {
      if logged.outing() is none
          and (logged.summary.start - outing.start).abs() <= 86_400
          and any partner: Guest { outing.are_partners(guest, partner) } {
        result.has(logged)
      }
    }
  }

  shared = boat_log.trip.roster.outings.filter(outing => outing.partners_of(guest).size > 0)
  logbook.rows(boat_log, guest)
    .filter(logged => {
      logged.outing() is none
        and shared.any(outing => (logged.summary.start - outing.start).abs() <= day)
    })
    .sorted_by(logged => logged.summary.start)
}
