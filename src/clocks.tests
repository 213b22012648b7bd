import ./fixtures { Plunge, checked_stretch_with, record, stretch_with, trip_with_outings }
import ./log { BoatLog }
import ./units { day, hour, minute }

expect median([7, -100, 5]) == 5 and median([4, 0, 2, 90]) == 3

fn one_day() -> Trip {
  trip_with_outings([6 * hour, 9 * hour, 14 * hour, 21 * hour])
}

// Each dive is given by its hour on the roster, and how many minutes late it starts.
fn dives_at(starts: [(Int, Int)]) -> List<Plunge> {
  starts.map(((start, late)) => Plunge { start: start * hour + late * minute })
}

test "partners' clocks agree, though the roster alone would set them minutes apart" {
  var trip = one_day()
  record(edit trip, "Ann", [stretch_with(dives_at([(6, 0), (9, 0), (14, 0), (21, 20)]), 1000)])
  record(edit trip, "Bo", [stretch_with(dives_at([(6, 0), (21, 20)]), -day)])
  expect BoatLog(trip, 30 * minute).offsets == [1000, -day]
}

test "going down late once doesn't move a clock" {
  var trip = one_day()
  record(edit trip, "Ann", [stretch_with(dives_at([(6, 0), (9, 0), (14, 0)]))])
  record(edit trip, "Bo", [stretch_with(dives_at([(6, 0), (9, 12), (14, 0)]), 77)])
  expect BoatLog(trip, 30 * minute).offsets == [0, 77]
}

test "a partner ties the two sides of a reset together, and an unmatched series gets no offset" {
  var trip = one_day()
  record(edit trip, "Ann", [stretch_with(dives_at([(6, 0), (9, 0), (14, 0), (21, 10)]))])
  morning = stretch_with(dives_at([(6, 0), (9, 0)]), hour)
  record(edit trip, "Bo", [morning, stretch_with(dives_at([(14, 0), (21, 10)]), -9000 * day)])
  record(edit trip, "Cy", [stretch_with(dives_at([(6, 0)]))])
  expect BoatLog(trip, 30 * minute).offsets == [0, hour, -9000 * day, none]
}

test "a checked watch sets its partners' times, and needs no outing of its own" {
  var trip = one_day()
  record(edit trip, "Ann", [stretch_with(dives_at([(6, 9), (9, 9), (14, 9)]), day)])
  record(edit trip, "Bo", [checked_stretch_with(dives_at([(9, 9)]), hour)])
  record(edit trip, "Cy", [checked_stretch_with(dives_at([(18, 0)]), 5)])
  expect BoatLog(trip, 30 * minute).offsets == [day, hour, 5]
}
