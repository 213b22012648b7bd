import ./fixtures {
  Plunge, Timetable, at_hours, checked_stretch_with, record, stretch_of, stretch_with,
  trip_with_outings,
}
import ./trip { Trip }
import ./units { day, hour, minute }

const daily = Timetable { hours: [8, 11, 15, 20] }

// Describes each entry of Ann's logbook by its start, its length and the break before it.
fn describe(trip: Trip) -> List<Text> {
  boat_log = BoatLog(trip, 30 * minute)
  entries(boat_log, 0).map(entry => match entry {
    :missed(outing) => "missed {outing}"
    :sat_out(outing) => "sat out {outing}"
    :dived(logged, before) => {
      rest = match before {
        :first_dive => "-"
        :lasted(length) => "{length / minute}"
        :unknown => "?"
      }

      "{units.time_of_day_text(logged.summary.start)} {logged.summary.length() / minute} {rest}"
    }
  })
}

test "a break runs from one recorded dive to the next, even one that isn't on the roster" {
  var trip = daily.trip(days: 1)
  record(edit trip, "Ann", [stretch_with(at_hours([8, 15, 17, 20]), 5 * day + 77)])
  expect describe(trip) == ["08:00 45 -", "missed 1", "15:00 45 375", "17:00 45 75", "20:00 45 135"]
}

test "a break across a reset is by the boat's clock" {
  var trip = daily.trip(days: 1)
  record(edit trip, "Ann", [stretch_with(at_hours([8, 11]), day), stretch_with(at_hours([15, 20]))])
  expect describe(trip) == ["08:00 45 -", "11:00 45 135", "15:00 45 195", "20:00 45 255"]
}

test "a dive with two computers is listed once, from the longer recording" {
  var trip = daily.trip(days: 1)
  record(edit trip, "Ann", [stretch_with(at_hours([8, 11, 15]), hour)])
  longer = Plunge { start: 11 * hour, minutes: 50 }
  record(edit trip, "Ann (backup)", [stretch_with([longer] + at_hours([15, 20]), -day)])
  expect describe(trip) == ["08:00 45 -", "11:00 50 135", "15:00 45 190", "20:00 45 255"]
}

test "a break is unknown if an undated dive may be inside it" {
  var trip = daily.trip(days: 1)
  record(edit trip, "Ann", [stretch_with(at_hours([8, 15, 20]))])
  record(edit trip, "Ann (rental)", [stretch_with([Plunge { start: 0, depth: 700 }])])
  expect describe(trip) == ["08:00 45 -", "missed 1", "15:00 45 ?", "20:00 45 255"]
}

test "a break is unknown after a recording that stops at depth" {
  var trip = trip_with_outings([8 * hour, 11 * hour])
  points = [(0, 1800), (600, 1800), (3 * hour, 1800), (3 * hour + 60, 0)]
  record(edit trip, "Ann", [stretch_of(points)])
  expect describe(trip) == ["08:00 10 -", "11:00 1 ?"]
}

test "of two recordings of a dive, one that's on an outing is logged before a longer one" {
  var trip = trip_with_outings([8 * hour])
  early = Plunge { start: 7 * hour + 20 * minute, minutes: 85 }
  record(edit trip, "Ann", [checked_stretch_with([early], 0)])
  record(edit trip, "Ann (backup)", [checked_stretch_with(at_hours([8]), 0)])
  expect describe(trip) == ["07:20 85 -"]
  expect rows(BoatLog(trip, 30 * minute), 0).map(logged => (logged.series(), logged.outing()))
    == [(1, 0)]
}

test "a dive isn't shown as the first if an undated one may have come before it" {
  var trip = daily.trip(days: 1)
  record(edit trip, "Ann", [
    stretch_with(at_hours([11])),
    checked_stretch_with(at_hours([15, 20]), 0),
  ])
  expect describe(trip) == ["missed 0", "missed 1", "15:00 45 ?", "20:00 45 255"]
}

type Computer = neither | own | rental

test "whichever dives are undated, each break is the true one or is unknown" (worn: [Computer; 4]) {
  var own = List<Int>(), rental = List<Int>(), truths = List<Text>(), previous: Int? = none
  for at, start in [8, 11, 15, 20] {
    match worn[at] {
      :neither => continue
      :own => own.push(start)
      :rental => rental.push(start)
    }

    rest = if previous is some(last) { "{(start - last) * 60 - 45}" } else { "-" }
    truths.push("{start.zero_pad(2)}:00 45 {rest}")
    previous = start
  }

  var trip = daily.trip(days: 1)
  record(edit trip, "Ann", [checked_stretch_with(at_hours(own), day)])
  record(edit trip, "Ann (rental)", [stretch_with(at_hours(rental))])
  for entry in describe(trip).filter(entry => not entry.starts_with("missed")) {
    expect truths.has(entry) or (entry.ends_with("?") and rental.size > 0)
  }
}

test "a break runs from the end of a whole row, to the start of one" {
  var trip = daily.trip(days: 1)
  record(edit trip, "Ann", [checked_stretch_with(at_hours([8, 11]), 0)])
  ends = [
    Plunge { start: 8 * hour + 25 * minute, minutes: 30 },
    Plunge { start: 11 * hour - 10 * minute, minutes: 30 },
  ]
  record(edit trip, "Ann (backup)", [checked_stretch_with(ends, 0)])
  expect describe(trip)[..2] == ["08:00 55 -", "10:50 55 115"]
}
