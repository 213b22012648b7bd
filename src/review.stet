// What the guides should look at.
import ./ascents { Ascent }
import ./log { BoatLog, DatedDive }
import ./roster { Guest }
import ./units { Centimeters, Seconds }

pub data Limits { ascent_rate: Centimeters }

// With no offset, the ascent is known only by the watch's time.
pub data AscentNote { series: Size, offset: Seconds?, outing: Size?, ascent: Ascent }

// Looks at every dive, matched or not. An ascent that two computers recorded is noted once.
pub fn fast_ascents(boat_log: BoatLog, guest: Guest, limits: Limits) -> List<AscentNote> {
  var notes = List<AscentNote>()
  for dated in boat_log.dated_dives(guest) {
    for ascent in ascents.find(dated.dive, limits.ascent_rate) {
      if notes.any(note => is_same_ascent(note, dated, ascent)) { continue }
      notes.push(AscentNote {
        series: dated.series,
        offset: dated.offset,
        outing: dated.outing,
        ascent,
      })
    }
  }

  notes.sort_by(note => note.ascent.from.time - (note.offset else panic("these are all dated")))
  for series in boat_log.undated_series(guest) {
    for dive in boat_log.trip.series[series].dives {
      for ascent in ascents.find(dive, limits.ascent_rate) {
        notes.push(AscentNote { series, offset: none, outing: none, ascent })
      }
    }
  }

  notes
}

fn is_same_ascent(note: AscentNote, dated: DatedDive, ascent: Ascent) -> Bool {
  shift = (note.offset else return false) - dated.offset
  note.ascent.from.time <= ascent.to.time + shift
    and ascent.from.time + shift <= note.ascent.to.time
}
