import ./fixtures {
  Plunge, Timetable, checked_stretch_with, dive_of, record, stretch_of, stretch_with,
  trip_with_outings,
}
import ./log { BoatLog }
import ./units { day, hour, minute }

expect median([7, -100, 5]) == 5 and median([4, 0, 2, 90]) == 3

const daily = Timetable { hours: [6, 9, 14, 21] }

// Each dive is given by its hour on the roster, and how many minutes late it starts.
fn dives_at(starts: [(Int, Int)]) -> List<Plunge> {
  starts.map(((start, late)) => Plunge { start: start * hour + late * minute })
}

test "partners' clocks agree, though the roster alone would set them minutes apart" {
  var trip = daily.trip(days: 1)
  record(edit trip, "Ann", [stretch_with(dives_at([(6, 0), (9, 0), (14, 0), (21, 20)]), 1000)])
  record(edit trip, "Bo", [stretch_with(dives_at([(6, 0), (21, 20)]), -day)])
  expect BoatLog(trip, 30 * minute).offsets == [1000, -day]
}

test "going down late once doesn't move a clock" {
  var trip = daily.trip(days: 1)
  record(edit trip, "Ann", [stretch_with(dives_at([(6, 0), (9, 0), (14, 0)]))])
  record(edit trip, "Bo", [stretch_with(dives_at([(6, 0), (9, 12), (14, 0)]), 77)])
  expect BoatLog(trip, 30 * minute).offsets == [0, 77]
}

test "a partner ties the two sides of a reset together, and an unmatched series gets no offset" {
  var trip = daily.trip(days: 1)
  record(edit trip, "Ann", [stretch_with(dives_at([(6, 0), (9, 0), (14, 0), (21, 10)]))])
  morning = stretch_with(dives_at([(6, 0), (9, 0)]), hour)
  record(edit trip, "Bo", [morning, stretch_with(dives_at([(14, 0), (21, 10)]), -9000 * day)])
  record(edit trip, "Cy", [stretch_with(dives_at([(6, 0)]))])
  expect BoatLog(trip, 30 * minute).offsets == [0, hour, -9000 * day, none]
}

test "a checked watch sets its partners' times, and needs no outing of its own" {
  var trip = daily.trip(days: 1)
  record(edit trip, "Ann", [stretch_with(dives_at([(6, 9), (9, 9), (14, 9)]), day)])
  record(edit trip, "Bo", [checked_stretch_with(dives_at([(9, 9)]), hour)])
  record(edit trip, "Cy", [checked_stretch_with(dives_at([(18, 0)]), 5)])
  expect BoatLog(trip, 30 * minute).offsets == [day, hour, 5]
}

// Each diver is given by their dives, and by how many seconds their boat time is out, if they wrote
// one down. Every watch is really on time.
fn offsets_of(divers: [(List<(Int, Int)>, Int?)]) -> List<Seconds?> {
  var trip = daily.trip(days: 1)
  for guest, (starts, error) in divers {
    var stretch = stretch_with(dives_at(starts))
    stretch.checked_offset = error
    record(edit trip, ["Ann", "Bo", "Cy"][guest], [stretch])
  }

  BoatLog(trip, 30 * minute).offsets
}

test "going down late doesn't move a checked watch" {
  expect offsets_of([([(6, 0)], 0), ([(6, each(-20, -2, 2, 4, 9, 20))], 0)]) == [0, 0]
  expect offsets_of([([(6, 0), (9, 0)], 0), ([(6, 5), (9, 0)], 0)]) == [0, 0]
}

test "boat times that were written to the minute are fine-tuned, so that partners agree" {
  expect offsets_of([([(6, 0)], 59), ([(6, 0)], -59)]) == [-59, -59]

  // Bo's late start doesn't undo that for the others.
  expect offsets_of([([(6, 0)], 0), ([(6, 20)], 0), ([(6, 0)], 50)]) == [0, 0, 0]
}

test "a boat time that two outings show to be misread is corrected, by up to 5 minutes" {
  both: List<(Int, Int)> = [(6, 0), (9, 0)]
  expect offsets_of([(both, 0), (both, 300)]) == [0, 0]
  expect offsets_of([(both, 0), (both, 301)]) == [0, 301]
}

test "a watch that wasn't checked follows the checked one that it dived with most" {
  with_bo: List<(Int, Int)> = [(6, 20), (9, 0), (14, 0)]
  expect offsets_of([([(6, 0)], 0), (with_bo, 0), (with_bo, none)]) == [0, 0, 0]
}

// The samples of a dive of 50 minutes on three levels. The diver is on that course from one minute
// to the other, and takes two minutes to get there from the surface, or back. Later dives are
// deeper.
fn multilevel(start: Int, joins: Int = 0, leaves: Int = 50) -> List<(Int, Int)> {
  corners = [
    (0, 150),
    (2, 2800),
    (14, 2800),
    (17, 1900),
    (28, 1900),
    (31, 1200),
    (42, 1200),
    (45, 500),
    (48, 500),
    (50, 0),
  ]
  course = dive_of(corners.map(((at, depth)) => (at * minute, depth * start / (8 * hour))))
  List.filled_by(301, at => {
    time = at * 10
    away = max(joins * minute - time, time - leaves * minute).clamp(0, 120)
    (start + time, course.depth_at(time) * (120 - away) / 120)
  })
}

// Ann makes every dive in full. Returns how far Bo's watch is found to be ahead of hers.
fn lead_on_ann(points: [(Int, Int)], starts: [Int]) -> Int {
  var trip = trip_with_outings(starts)
  record(edit trip, "Ann", [stretch_of(starts.flat_map(start => multilevel(start)))])
  record(edit trip, "Bo", [stretch_of(points)])
  [some(ann), some(bo)] = BoatLog(trip, 30 * minute).offsets else panic("both are matched")
  bo - ann
}

test "catching up with a partner on one of two dives doesn't move a clock for the other" {
  points = multilevel(8 * hour, joins: 10) + multilevel(11 * hour)
  expect lead_on_ann(points, [8 * hour, 11 * hour]) == 0
}

type Minute = Int where 3 <= it <= 28
type Mishap = joins_late | leaves_early | records_late | stops_recording

test "a watch is set right by any part of a dive that partners made together" (
  mishap: Mishap,
  at: Minute,
  lead: i16,
  has_second_dive: Bool,
) {
  whole = multilevel(8 * hour)
  var points: List<(Int, Int)> = match mishap {
    :joins_late => multilevel(8 * hour, joins: at)
    :leaves_early => multilevel(8 * hour, leaves: at)
    :records_late => copy whole[at * 6..]
    :stops_recording => copy whole[..at * 6]
  }

  var starts: List<Int> = [8 * hour]
  if has_second_dive {
    starts.push(11 * hour)
    points.append(multilevel(11 * hour))
  }

  found = lead_on_ann(points.map(((time, depth)) => (time + lead, depth)), starts)

  // A start that's up to 2 minutes late fits as well by its way down as by the rest of the dive.
  slack = if mishap is :joins_late and at <= 4 { (at - 2) * minute } else { 0 }
  expect lead <= found <= lead + slack
}

test "a dive that partners shared in full outweighs one that they didn't" {
  var trip = trip_with_outings([6 * hour, 9 * hour])
  alone = Plunge { start: 6 * hour + 10 * minute, minutes: 42 }
  record(edit trip, "Ann", [stretch_with(dives_at([(6, 0), (9, 0)]))])
  record(edit trip, "Bo", [stretch_with([alone] + dives_at([(9, 0)]), hour)])
  expect BoatLog(trip, 30 * minute).offsets == [0, hour]
}

type Bottom = Int where 8 <= it <= 40
type Slope = Int where 0 <= it <= 4
type Steady = Int where -2 <= it <= 2
type Early = Int where 3 <= it <= 30
data Habit { is_slow: Bool, has_deep_stop: Bool, has_safety_stop: Bool }

// The samples of a dive that leaves the bottom after some minutes. The bottom rises by `slope`
// meters in 40 minutes.
fn bottom_dive(
  start: Int,
  meters: Int,
  slope: Int,
  minutes: Int,
  habit: Habit,
) -> List<(Int, Int)> {
  left_at = 100 * meters - 100 * slope * (minutes - 2) / 40
  var corners: List<(Int, Int)> = [
    (0, 150),
    (2 * minute, 100 * meters),
    (minutes * minute, left_at),
  ]
  var stops = List<(Int, Seconds)>()
  if habit.has_deep_stop { stops.push((left_at * 2 / 3, 2 * minute)) }
  if habit.has_safety_stop { stops.push((min(500, left_at / 2), 3 * minute)) }
  rate = if habit.is_slow { 300 } else { 900 }
  for (depth, length) in stops + [(0, 10)] {
    (time, from) = corners[corners.size - 1]
    arrives = time + (from - depth) * minute / rate + 1
    corners.extend([(arrives, depth), (arrives + length, depth)])
  }

  fixtures.samples_along(corners, 10).map(((time, depth)) => (start + time, depth))
}

const by_the_book = Habit { is_slow: false, has_deep_stop: false, has_safety_stop: true }

test "partners who go down together are lined up by that, whenever and however one comes up" (
  dives: [(Bottom, Slope, Steady, Early, Habit); 2],
  lead: i16,
) {
  var trip = trip_with_outings([8 * hour, 11 * hour])
  var ann = List<(Int, Int)>(), bo = List<(Int, Int)>()
  for at, (meters, slope, steady, early, habit) in dives {
    start = trip.roster.outings[at].start
    ann.append(bottom_dive(start, meters, slope, 40, habit))
    bo.append(bottom_dive(start + lead, meters + steady, slope, 39 - early, habit))
  }

  record(edit trip, "Ann", [stretch_of(ann)])
  record(edit trip, "Bo", [stretch_of(bo)])

  // Profiles this different may leave the outings in doubt. A named dive doesn't set a clock.
  for edit series in trip.series { series.name_dive(0, 0) }
  expect BoatLog(trip, 30 * minute).offsets == [0, Int(lead)]
}

// Ann stays down for 40 minutes on two level dives. Both watches are right, and both have a boat
// time. Bo's is out by `error`.
fn checked_offsets(late: Int, minutes: Int, error: Seconds) -> List<Seconds?> {
  starts: List<Int> = [8 * hour, 11 * hour]
  var trip = trip_with_outings(starts)
  for (name, delay, length, offset) in [("Ann", 0, 40, 0), ("Bo", late, minutes, error)] {
    var stretch = stretch_of(
      starts.flat_map(start => bottom_dive(start + delay * minute, 20, 0, length, by_the_book))
    )
    stretch.checked_offset = offset
    record(edit trip, name, [stretch])
  }

  BoatLog(trip, 30 * minute).offsets
}

test "boat times tell a late start from an early end, and are fine-tuned by either" {
  (missed, error) = (each(3, 4, 5, 20), each(0, 50))
  expect checked_offsets(each(0, missed), 40 - missed, error) == [0, 0]
}

test "boat times show that a partner who came up early also went down late" {
  expect checked_offsets(each(3, 4, 10), 20, 0) == [0, 0]
}

test "a dive that's split between two computers doesn't undo partners' going down together" {
  whole = each(multilevel(8 * hour), bottom_dive(8 * hour, 18, 0, 40, by_the_book))
  var trip = trip_with_outings([8 * hour])
  record(edit trip, "Ann", [stretch_of(whole[..20 * 6])])
  record(edit trip, "Ann (backup)", [stretch_of(whole[17 * 6..])])
  record(edit trip, "Bo", [stretch_of(whole)])
  expect BoatLog(trip, 30 * minute).offsets == [0, 0, 0]
}

test "going down together outweighs another dive that partners didn't share in full" {
  var trip = trip_with_outings([8 * hour, 11 * hour])
  ann = [8, 11].flat_map(start => bottom_dive(start * hour, 30, 0, 40, by_the_book))
  bo = bottom_dive(8 * hour, 30, 0, 20, by_the_book)
    + bottom_dive(11 * hour + 10 * minute, 12, 0, 15, by_the_book)
  record(edit trip, "Ann", [stretch_of(ann)])
  record(edit trip, "Bo", [stretch_of(bo)])
  for edit series in trip.series { series.name_dive(0, 0) }
  expect BoatLog(trip, 30 * minute).offsets == [0, 0]
}
