import ./fixtures { Plunge, record, stretch_with, trip_with_outings }
import ./logbook
import ./trip { Trip }
import ./units { day, hour, minute }

// Ann, Bo and Cy have two outings. Each computer is given by its depth on each, in meters, and
// those of a backup are dated a week earlier.
fn trip_of(computers: [(Str, [Int; 2])]) -> Trip {
  var trip = trip_with_outings([8 * hour, 12 * hour])
  for (device, depths) in computers {
    plunges =
      List.filled_by(2, at => Plunge { start: (8 + 4 * at) * hour, depth: 100 * depths[at] })
    record(edit trip, device, [stretch_with(plunges, if device.has('(') { -7 * day } else { 0 })])
  }

  trip
}

fn stopped(trip: Trip) -> List<Text> {
  boat_log = BoatLog(trip, 30 * minute)
  var devices = List<Text>()
  for at, outcome in boat_log.outcomes {
    if outcome is :matched(_) { continue }
    if outcome is not :unmatched(:stopped(:disagrees)) {
      panic("it's unmatched for another reason")
    }

    devices.push(trip.series[at].device)
  }

  devices
}

test "the computer that's less like a partner's is stopped, or else both are" {
  (bo, expected) = each((12, "Ann (backup)"), (14, "Ann, Ann (backup)"), (15, "Ann"))
  trip = trip_of([("Ann", [12, 30]), ("Ann (backup)", [16, 30]), ("Bo", [bo, 30])])
  expect stopped(trip).join(", ") == expected
}

test "computers that are 3 m apart agree" {
  expect stopped(trip_of([("Ann", [12, 30]), ("Ann (backup)", [15, 27])])).is_empty()
}

test "only an assigned partner settles a dispute, by the other dives if need be" {
  var trip = trip_of([("Ann", [12, 30]), ("Ann (backup)", [16, 28]), ("Bo", [16, 30])])
  expect stopped(trip) == ["Ann"]

  trip.roster.outings[0].teams = [[0], [1, 2]]
  expect stopped(trip) == ["Ann (backup)"]

  trip.roster.outings[1].teams = [[0], [1, 2]]
  expect stopped(trip) == ["Ann", "Ann (backup)"]
}

test "partners' old dives don't vouch for each other" {
  computers: List<(Str, [Int; 2])> = [
    ("Ann", [12, 30]),
    ("Ann (backup)", [18, 36]),
    ("Bo", [13, 31]),
    ("Bo (backup)", [18, 36]),
  ]
  expect stopped(trip_of(computers)).size == 4
  expect stopped(trip_of(computers + [("Cy", [12, 30])])) == ["Ann (backup)", "Bo (backup)"]
}

test "partners whose backups hold different dives settle each other's" {
  trip = trip_of([
    ("Ann", [12, 30]),
    ("Ann (backup)", [18, 36]),
    ("Bo", [12, 30]),
    ("Bo (backup)", [6, 24]),
  ])
  expect stopped(trip) == ["Ann (backup)", "Bo (backup)"]
}

test "a named dive keeps its computer's match, and if both keep theirs, both dives are logged" {
  (bo, named, expected) =
    each((12, "0", "Ann (backup)"), (14, "0", "Ann (backup)"), (14, "0 1", ""), (16, "0", ""))
  var trip = trip_of([("Ann", [12, 30]), ("Ann (backup)", [16, 30]), ("Bo", [bo, 30])])
  for at in 0..named.words().count() { trip.series[at].name_dive(1, 1) }
  expect stopped(trip).join(", ") == expected
  expect logbook.rows(BoatLog(trip, 30 * minute), 0).size == if expected.is_empty() { 3 } else { 2 }
}

test "a boat time keeps its computer's match" {
  var trip = trip_of([("Ann", [12, 30])])
  record(edit trip, "Ann (backup)", [
    fixtures.checked_stretch_with([Plunge { start: 8 * hour }], day),
  ])
  expect stopped(trip) == ["Ann"]
}
