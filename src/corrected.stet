// Makes a log in which every correction is true, or else refuses the first that can't be.
import ./corrections { Correction, Corrections }
import ./log { BoatLog }
import ./sheet { Mistake }
import ./trip { Trip }
import ./units { Seconds }

pub fn boat_log(take trip: Trip, file: Corrections, leeway: Seconds) -> BoatLog {
  for row in file.rows {
    apply(edit trip, row.correction) catch clash {
      fail Mistake { line: row.line, message: clash.message }
    }
  }

  if file.mistake is some(mistake) { fail mistake }

  BoatLog(trip, leeway)
}

fn apply(edit trip: Trip, correction: Correction) {
  match correction {
    :sat_out(guest, outing) => trip.sit_out(guest, outing)
    :before_trip(place) => trip.leave_out(place.series, place.dive + 1)
  }
}
