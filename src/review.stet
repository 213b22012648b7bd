// What the guides should look at.
import ./ascents { Ascent }
import ./drift { Drift }
import ./log { BoatLog, DatedDive }
import ./logbook
import ./roster { Guest }
import ./units { Centimeters, Seconds, Time, day }

// Partners have drifted if their depths differ by more than `apart` for `apart_for` or longer.
pub data Limits { ascent_rate: Centimeters, apart: Centimeters, apart_for: Seconds }

// With no offset, the ascent is known only by the watch's time.
pub data AscentNote { series: Size, offset: Seconds?, outing: Size?, ascent: Ascent }

// Looks at every dive, matched or not. An ascent that two computers recorded is noted once.
pub fn fast_ascents(boat_log: BoatLog, guest: Guest, limits: Limits) -> List<AscentNote> {
  var notes = List<AscentNote>()
  for dated in boat_log.dated_dives(guest) {
    for ascent in ascents.find(dated.dive, limits.ascent_rate) {
      if notes.any(note => is_same_ascent(boat_log, note, dated, ascent)) { continue }
      notes.push(AscentNote {
        series: dated.series,
        offset: dated.offset,
        outing: dated.outing,
        ascent,
      })
    }
  }

  notes.sort_by(note => note.ascent.from.time - (note.offset else panic("these are all dated")))
  for series in boat_log.undated_series(guest) {
    for dive in boat_log.trip.series[series].dives {
      for ascent in ascents.find(dive, limits.ascent_rate) {
        notes.push(AscentNote { series, offset: none, outing: none, ascent })
      }
    }
  }

  notes
}

// One computer never records an ascent twice, though rough clocks can make two seem to overlap.
fn is_same_ascent(boat_log: BoatLog, note: AscentNote, dated: DatedDive, ascent: Ascent) -> Bool {
  if boat_log.is_same_device(note.series, dated.series) { return false }
  shift = (note.offset else return false) - dated.offset
  note.ascent.from.time <= ascent.to.time + shift
    and ascent.from.time + shift <= note.ascent.to.time
}

pub data DriftNote { guests: (Guest, Guest), drift: Drift }

// Compares each two partners on the outing, for as long as either of them was diving.
pub fn drifts(boat_log: BoatLog, outing: Size, limits: Limits) -> List<DriftNote> {
  var notes = List<DriftNote>()
  for guests in boat_log.trip.roster.outings[outing].partners() {
    (first, second) = (boat_log.dated_dives(guests.0), boat_log.dated_dives(guests.1))
    (from, to) = time_compared(first, second, outing) else continue
    for found in drift.find(first, second, from, to, limits.apart, limits.apart_for) {
      notes.push(DriftNote { guests, drift: found })
    }
  }

  notes.sort_by(note => note.drift.start)
  notes
}

// Runs from when the first of two divers went down on the outing until the last came up.
fn time_compared(first: [DatedDive], second: [DatedDive], outing: Size) -> (Time, Time)? {
  (own_start, own_end) = try time_on(first, outing)
  (their_start, their_end) = try time_on(second, outing)
  (min(own_start, their_start), max(own_end, their_end))
}

fn time_on(dives: [DatedDive], outing: Size) -> (Time, Time)? {
  matched = dives.filter(dated => dated.outing == outing)
  (try matched.map(dated => dated.start()).min(), try matched.map(dated => dated.end()).max())
}

// Why a guest couldn't be compared with a partner who dived, or may have.
pub type Gap = no_dive | cut_short

// Without these, the guides would take the lack of a drift to mean that all was well.
pub fn gap(boat_log: BoatLog, outing: Size, guest: Guest) -> Gap? {
  partners = boat_log.trip.roster.outings[outing].partners_of(guest)
  if not partners.any(partner => may_have_dived(boat_log, outing, partner)) { return none }

  own = boat_log.dated_dives(guest)
  matched = own.filter(dated => dated.outing == outing)
  last = matched.max_by(dated => dated.end()) else return :no_dive
  if last.dive.is_cut_short() { return :cut_short }

  // A recording may also stop at depth and start again.
  for partner in partners {
    (from, to) = time_compared(own, boat_log.dated_dives(partner), outing) else continue
    if not drift.is_recorded(own, from, to) { return :cut_short }
  }

  none
}

fn may_have_dived(boat_log: BoatLog, outing: Size, guest: Guest) -> Bool {
  time_on(boat_log.dated_dives(guest), outing) is not none
    or boat_log.undated_series(guest).size > 0
}

// Lists the guest's dives that aren't on the roster, and so have no partners to be compared with,
// such as a false start or an outing that ran very late. Those of another trip are left out.
pub fn unlisted_dives(boat_log: BoatLog, guest: Guest) -> List<DatedDive> {
  shared = boat_log.trip.roster.outings.filter(outing => outing.partners_of(guest).size > 0)
  logbook.logged_dives(boat_log, guest)
    .filter(dated => {
      dated.outing is none and shared.any(outing => (dated.start() - outing.start).abs() <= day)
    })
    .sorted_by(dated => dated.start())
}
