// Makes a log in which every correction is true, or else refuses the first that can't be.
import ./corrections { Correction, Corrections, Place, Row }
import ./log { BoatLog }
import ./matching
import ./named
import ./roster { Guest }
import ./sheet { Mistake }
import ./trip { Clash, Trip }
import ./units { Seconds }

spec fn is_applied(trip: Trip, correction: Correction) -> Bool {
  match correction {
    :dived(place, outing) =>
      trip.series.get(place.series) is some(series) and series.names(place.dive, outing)
    :sat_out(guest, at) => trip.roster.outings.get(at) is some(outing)
      and outing.is_sat_out_by(guest)
      and not outing.has(guest)
    :before_trip(place) => trip.series.get(place.series) is some(series)
      and series.left_out > place.dive
      and every at, earlier in trip.series {
        if at < place.series and earlier.device == series.device { earlier.dives.is_empty() }
      }
  }
}

// The correction says that all that's left out of this series was before the trip.
spec fn accounts_for(trip: Trip, at: Int, correction: Correction) -> Bool {
  correction is :before_trip(place)
    and trip.series.get(at) is some(series)
    and trip.series.get(place.series) is some(given)
    and series.device == given.device
    and (at < place.series or (at == place.series and series.left_out == place.dive + 1))
}

spec fn loses_only_as_told(trip: Trip, before: Trip, rows: [Row]) -> Bool {
  trip.is_rest_of(before) and every at, series in trip.series {
    series.left_out == before.series[at].left_out
      or any row in rows { accounts_for(trip, at, row.correction) }
  }
}

pub fn boat_log(take trip: Trip, file: Corrections, leeway: Seconds) -> BoatLog {
  // No row is dropped, or undone by another.
  claim if succeeds {
    file.mistake is none and every row in file.rows { is_applied(result.trip, row.correction) }
  }

  // Each named dive is matched to its outing.
  claim if succeeds {
    every row in file.rows {
      if row.correction is :dived(place, outing) {
        result.outcomes.get(place.series) is some(:matched(chosen)) and any pair in chosen.pairs {
          result.trip.series[place.series].left_out + pair.dive == place.dive
            and pair.outing == outing
        }
      }
    }
  }

  claim if succeeds { loses_only_as_told(result.trip, old trip, file.rows) }

  // No correction gets around the rules of matching.
  claim if succeeds {
    matching.are_sound(result.trip, leeway, result.outcomes)
      and matching.are_in_order(result.trip, result.outcomes)
  }

  apply_all(edit trip, file, leeway)
  made = BoatLog(trip, leeway)

  // Any row may settle a doubt, so this has to wait for all of them.
  for row in file.rows {
    if row.correction is :dived(place, _) and made.outcomes[place.series] is :unmatched(_) {
      fail row.mistake(doubt_text(made, place.series, leeway))
    }
  }

  made
}

fn doubt_text(made: BoatLog, at: Size, leeway: Seconds) -> Text {
  stories = match made.outcomes[at] {
    :unmatched(:ambiguous(contenders)) if contenders.size > 1 => copy contenders
    else => named.stories(made.trip, at, leeway)
  }

  [first, second, ..] = stories else panic("a named series with one story is matched")
  moved = first.pairs.first_where(
    pair => (second.outing_of(pair.dive) else pair.outing) != pair.outing
  ) else panic("stories that share a named dive differ on another")
  start = units.time_text(made.trip.series[at].dives[moved.dive].start())
  "it's still in doubt which outing this watch's dive at {start} was; add another row for it"
}

fn apply_all(edit trip: Trip, file: Corrections, leeway: Seconds) {
  claim if succeeds {
    file.mistake is none and every row in file.rows { is_applied(trip, row.correction) }
  }

  claim if succeeds { loses_only_as_told(trip, old trip, file.rows) }

  // The row since which each device has been out of order across a reset, earliest first. It isn't
  // refused at once, since a later row may leave out the dives that are in the way.
  var disordered = Map<Text, Mistake>()
  for row in file.rows {
    apply(edit trip, row.correction, leeway) catch clash {
      fail disordered.values().first() else row.mistake(clash.message)
    }

    check_order(edit disordered, trip, row, leeway)
  }

  if (disordered.values().first() else file.mistake) is some(first) { fail first }
}

fn check_order(edit disordered: Map<Text, Mistake>, trip: Trip, row: Row, leeway: Seconds) {
  guest = guest_of(trip, row.correction)
  var checked = Set<Text>()
  for at, series in trip.series {
    // Either all of a device's named series have a story, or none has.
    if series.guest != guest or not series.is_named() or checked.has(series.device) { continue }
    checked.add(series.device)
    if named.stories(trip, at, leeway).size > 0 {
      disordered.retain((device, _) => device != series.device)
    } else if not disordered.has(series.device) {
      disordered[series.device] = row.mistake(Clash.across_reset.message)
    }
  }
}

fn guest_of(trip: Trip, correction: Correction) -> Guest {
  match correction {
    :sat_out(guest, _) => guest
    :dived(place, _) | :before_trip(place) => trip.series[place.series].guest
  }
}

fn apply(edit trip: Trip, correction: Correction, leeway: Seconds) {
  claim if succeeds { is_applied(trip, correction) }
  claim if succeeds {
    every other: Correction {
      if is_applied(old trip, other) { is_applied(trip, other) }
    }
  }

  claim if succeeds {
    trip.is_rest_of(old trip) and every at, series in trip.series {
      series.left_out == (old trip).series[at].left_out or accounts_for(trip, at, correction)
    }
  }

  match correction {
    :dived(place, outing) => name_dive(edit trip, place, outing, leeway)
    :sat_out(guest, outing) => trip.sit_out(guest, outing)
    :before_trip(place) => trip.leave_out(place.series, place.dive + 1)
  }
}

fn name_dive(edit trip: Trip, place: Place, outing: Size, leeway: Seconds) {
  if not trip.roster.outings[outing].has(trip.series[place.series].guest) { fail Clash.sat_out }
  trip.series[place.series].name_dive(place.dive, outing)

  allowed = named.within_leeway(trip, place.series, leeway) else panic("a dive was just named")
  if allowed.low > allowed.high { fail Clash.leeway }
  if trip.series[place.series].checked_offset is some(offset)
      and not allowed.low <= offset <= allowed.high {
    fail Clash.boat_time
  }
}
