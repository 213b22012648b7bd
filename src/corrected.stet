// Makes a log in which every correction is true, or else refuses the first that can't be.
import ./corrections { Correction, Corrections, Place, Row }
import ./log { BoatLog }
import ./named
import ./roster { Guest }
import ./sheet { Mistake }
import ./trip { Clash, Trip }
import ./units { Seconds }

pub fn boat_log(take trip: Trip, file: Corrections, leeway: Seconds) -> BoatLog {
  apply_all(edit trip, file, leeway)
  made = BoatLog(trip, leeway)

  // Any row may settle a doubt, so this has to wait for all of them.
  for row in file.rows {
    if row.correction is :dived(place, _) and made.outcomes[place.series] is :unmatched(_) {
      fail row.mistake(
        "it's still in doubt which outing another dive from {made.trip.series[place.series].name()} was; "
          + "add a row for that dive"
      )
    }
  }

  made
}

fn apply_all(edit trip: Trip, file: Corrections, leeway: Seconds) {
  // The row since which each device has been out of order across a reset, earliest first. It isn't
  // refused at once, since a later row may leave out the dives that are in the way.
  var disordered = Map<Text, Mistake>()
  for row in file.rows {
    apply(edit trip, row.correction, leeway) catch clash {
      fail disordered.values().first() else row.mistake(clash.message)
    }

    guest = guest_of(trip, row.correction)
    for at, series in trip.series {
      if series.guest != guest or not series.is_named() { continue }
      if named.stories(trip, at, leeway).size > 0 {
        disordered.retain((device, _) => device != series.device)
      } else if not disordered.has(series.device) {
        disordered[series.device] = row.mistake(Clash.across_reset.message)
      }
    }
  }

  if (disordered.values().first() else file.mistake) is some(first) { fail first }
}

fn guest_of(trip: Trip, correction: Correction) -> Guest {
  match correction {
    :sat_out(guest, _) => guest
    :dived(place, _) | :before_trip(place) => trip.series[place.series].guest
  }
}

fn apply(edit trip: Trip, correction: Correction, leeway: Seconds) {
  match correction {
    :dived(place, outing) => name_dive(edit trip, place, outing, leeway)
    :sat_out(guest, outing) => trip.sit_out(guest, outing)
    :before_trip(place) => trip.leave_out(place.series, place.dive + 1)
  }
}

fn name_dive(edit trip: Trip, place: Place, outing: Size, leeway: Seconds) {
  if not trip.roster.outings[outing].has(trip.series[place.series].guest) { fail Clash.sat_out }
  trip.series[place.series].name_dive(place.dive, outing)

  allowed = named.within_leeway(trip, place.series, leeway) else panic("a dive was just named")
  if allowed.low > allowed.high { fail Clash.leeway }
  if trip.series[place.series].checked_offset is some(offset)
      and not allowed.low <= offset <= allowed.high {
    fail Clash.boat_time
  }
}
