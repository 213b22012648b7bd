import ./fixtures { Plunge, record, stretch_with, trip_with_outings }
import ./units { day, hour, minute }

const limits = Limits { ascent_rate: 1000 }

// A plunge comes up in one minute, so it's too fast from any deeper than 10 m.
test "a fast ascent is noted once, whether its dive is matched, unlisted or undated" {
  var trip = trip_with_outings([8 * hour, 11 * hour])
  plunges = [
    Plunge { start: 8 * hour },
    Plunge { start: 11 * hour, depth: 1000 },
    Plunge { start: 20 * hour },
  ]
  record(edit trip, "Ann", [stretch_with(plunges, hour)])
  record(edit trip, "Ann (backup)", [stretch_with(plunges, -day)])
  record(edit trip, "Bo", [stretch_with([Plunge { start: 0, depth: 3000 }])])
  boat_log = BoatLog(trip, 30 * minute)
  expect fast_ascents(boat_log, 0, limits).map(note => (note.offset, note.outing))
    == [(hour, 0), (hour, none)]
  expect fast_ascents(boat_log, 1, limits).map(note => note.offset) == [none]
}
