import ./fixtures {
  Plunge, checked_stretch_with, limits, record, stretch_of, stretch_with, trip_with_outings,
}
import ./recording { Stretch }
import ./units { day, hour, minute }

// A plunge comes up in one minute, so it's too fast from any deeper than 10 m.
test "a fast ascent is noted once, whether its dive is matched, unlisted or undated" {
  var trip = trip_with_outings([8 * hour, 11 * hour])
  plunges = [
    Plunge { start: 8 * hour },
    Plunge { start: 11 * hour, depth: 1000 },
    Plunge { start: 20 * hour },
  ]
  record(edit trip, "Ann", [stretch_with(plunges, hour)])
  record(edit trip, "Ann (backup)", [stretch_with(plunges, -day)])
  record(edit trip, "Bo", [stretch_with([Plunge { start: 0, depth: 3000 }])])
  boat_log = BoatLog(trip, 30 * minute)
  expect fast_ascents(boat_log, 0, limits).map(note => (note.offset, note.outing))
    == [(hour, 0), (hour, none)]
  expect fast_ascents(boat_log, 1, limits).map(note => note.offset) == [none]
}

test "only assigned partners are compared, and each pair of them is" {
  var trip = trip_with_outings([8 * hour])
  for name, depth in Map.of_pairs([("Ann", 1000), ("Bo", 1400), ("Cy", 1800)]) {
    record(edit trip, name, [stretch_with([Plunge { start: depth * day, depth }])])
  }

  expect drifts(BoatLog(trip, 30 * minute), 0, limits).map(note => note.guests) == [(0, 2)]
  trip.roster.outings[0].teams = [[0, 1], [2]]
  expect drifts(BoatLog(trip, 30 * minute), 0, limits).is_empty()
}

test "a partner with no dive, or with half of one, is a gap and not a drift" {
  var trip = trip_with_outings([8 * hour])
  expect gap(BoatLog(trip, 30 * minute), 0, 1) == :no_dive

  record(edit trip, "Ann", [stretch_with([Plunge { start: 0 }])])
  record(edit trip, "Cy", [stretch_of([(0, 1800), (600, 1800)])])
  boat_log = BoatLog(trip, 30 * minute)
  expect drifts(boat_log, 0, limits).is_empty()
  expect gap(boat_log, 0, 0) is none
  expect gap(boat_log, 0, 1) == :no_dive and gap(boat_log, 0, 2) == :interrupted
}

test "partners who are both unmatched are a gap too" {
  var trip = trip_with_outings([8 * hour, 11 * hour])
  for name in ["Ann", "Bo"] {
    record(edit trip, name, [stretch_with([Plunge { start: 0 }])])
  }

  boat_log = BoatLog(trip, 30 * minute)
  expect gap(boat_log, each(0, 1), each(0, 1)) == :no_dive
}

test "two ascents by one computer are both noted, even if a reset puts them at the same time" {
  var trip = trip_with_outings([8 * hour])
  record(edit trip, "Ann", [
    checked_stretch_with([Plunge { start: 8 * hour, minutes: 4 }], 0),
    checked_stretch_with([Plunge { start: 8 * hour + minute, depth: 3000, minutes: 4 }], -day),
  ])
  notes = fast_ascents(BoatLog(trip, 30 * minute), 0, limits)
  expect notes.map(note => note.ascent.from.depth) == [1800, 3000]
}

test "a recording that stops at depth and starts again leaves a gap, unless a backup covers it" {
  var trip = trip_with_outings([8 * hour])
  whole = checked_stretch_with([Plunge { start: 8 * hour }], 0)
  points = List.filled_by(46, at => (at * minute, if at < 45 { 1800 } else { 0 }))
  var broken = stretch_of(points[..5] + points[20..])
  broken.checked_offset = -8 * hour
  record(edit trip, "Ann", [whole])
  record(edit trip, "Bo", [broken])
  expect gap(BoatLog(trip, 30 * minute), 0, 1) == :interrupted

  record(edit trip, "Bo (backup)", [whole])
  expect gap(BoatLog(trip, 30 * minute), 0, 1) is none
}

test "a false start and a very late dive are listed as not compared, but last month's dive isn't" {
  var trip = trip_with_outings([8 * hour, 11 * hour])
  plunges = [
    Plunge { start: -30 * day },
    Plunge { start: 8 * hour, minutes: 10 },
    Plunge { start: 8 * hour + 22 * minute },
    Plunge { start: 12 * hour },
  ]
  for device in ["Ann", "Ann (backup)"] {
    record(edit trip, device, [checked_stretch_with(plunges, hour)])
  }

  expect unlisted_dives(BoatLog(trip, 30 * minute), 0).map(logged => logged.summary.start)
    == [8 * hour, 12 * hour]

  for edit outing in trip.roster.outings { outing.teams = [[0], [1, 2]] }
  expect unlisted_dives(BoatLog(trip, 30 * minute), 0).is_empty()
}

test "a dive that one partner makes later isn't a drift on the outing before" {
  var trip = trip_with_outings([8 * hour])
  together = Plunge { start: 8 * hour }
  record(edit trip, "Ann", [checked_stretch_with([together, Plunge { start: 9 * hour }], 0)])
  record(edit trip, "Bo", [checked_stretch_with([together], 0)])
  expect drifts(BoatLog(trip, 30 * minute), 0, limits).is_empty()
}

test "partners whose recordings stop at depth together are both gaps" {
  var trip = trip_with_outings([8 * hour])
  for name in ["Ann", "Bo"] {
    record(edit trip, name, [stretch_of([(0, 1800), (600, 1800)])])
  }

  expect gap(BoatLog(trip, 30 * minute), 0, each(0, 1)) == :interrupted
}

test "a guest's ascents are in order of time, whichever computer recorded them" {
  var trip = trip_with_outings([8 * hour, 11 * hour])
  record(edit trip, "Ann", [checked_stretch_with([Plunge { start: 11 * hour }], -day)])
  record(edit trip, "Ann (backup)", [checked_stretch_with([Plunge { start: 8 * hour }], 0)])
  expect fast_ascents(BoatLog(trip, 30 * minute), 0, limits).map(note => note.outing) == [0, 1]
}

test "the unmatched half of a dive, before a reset, isn't taken for time at the surface" {
  var trip = trip_with_outings([8 * hour])
  first_half = stretch_of([(0, 1800), (10 * minute, 1800), (19 * minute, 1800)])
  second_half = checked_stretch_with([Plunge { start: 8 * hour + 20 * minute, minutes: 25 }], -day)
  record(edit trip, "Ann", [first_half, second_half])
  record(edit trip, "Bo", [checked_stretch_with([Plunge { start: 8 * hour }], 0)])
  boat_log = BoatLog(trip, 30 * minute)
  expect boat_log.offsets == [none, -day, 0]
  expect drifts(boat_log, 0, limits).is_empty() and gap(boat_log, 0, 0) == :interrupted
}

// A checked watch's samples along these corners, which are in minutes from 08:00. It has none in
// the minutes that are `lost`.
fn sampled(corners: [(Int, Int)], lost: (Int, Int) = (0, 0)) -> Stretch {
  course = fixtures.dive_of(corners.map(((at, depth)) => (at * minute, depth)))
  points = List.filled_by(course.end() / 10 + 1, at => (at * 10, course.depth_at(at * 10)))
  var stretch = stretch_of(points.filter(point => not lost.0 * minute <= point.0 < lost.1 * minute))
  stretch.checked_offset = -8 * hour
  stretch
}

fn log_of(ann: [Stretch], bo: [Stretch]) -> BoatLog {
  var trip = trip_with_outings([8 * hour])
  record(edit trip, "Ann", ann)
  record(edit trip, "Bo", bo)
  BoatLog(trip, 30 * minute)
}

const level: List<(Int, Int)> = [(0, 150), (2, 2000), (25, 2000), (30, 0)]

test "minutes that are missing from a recording aren't passed off as compared" {
  dip = level[..2] + [(10, 2000), (12, 3000), (16, 3000), (18, 2000)] + level[2..]
  expect gap(log_of([sampled(level)], [sampled(dip, lost: (10, 18))]), 0, 1) is not none
}

test "a dive that's unmatched after a change of battery isn't taken for time at the surface" {
  both: List<(Int, Int)> = [(0, 150), (1, 800), (3, 0), (8, 0), (10, 2000), (40, 2000), (45, 0)]
  var after_reset = sampled(both, lost: (0, 5))
  after_reset.checked_offset = none
  boat_log = log_of([sampled(both)], [sampled(both, lost: (5, 46)), after_reset])
  expect drifts(boat_log, 0, limits).is_empty() and gap(boat_log, 0, 1) is not none
}

type Level = Int where 7 <= it <= 40
type Minute = Int where 2 <= it <= 14
type Loss = samples | clock_before | clock_after

test "whatever part of a dive is lost, the guides hear of that, and not of a drift" (
  levels: [Level; 8],
  from: Minute,
  length: Minute,
  loss: Loss,
) {
  middle = List.filled_by(8, at => (1 + 4 * at, 100 * levels[at]))
  corners = level[..1] + middle + [(34, 0)]
  var before = sampled(corners, lost: (from, 36)), after = sampled(corners, lost: (0, from))
  if loss is :clock_before { before.checked_offset = none } else { after.checked_offset = none }
  bo: List<Stretch> = if loss is :samples {
    [sampled(corners, lost: (from, from + length))]
  } else {
    [before, after]
  }

  boat_log = log_of([sampled(corners)], bo)
  expect drifts(boat_log, 0, limits).is_empty()
  expect gap(boat_log, 0, 0) is none and gap(boat_log, 0, 1) == :interrupted
}

test "partners who surface together aren't apart, if one's computer sleeps meanwhile" (
  length: Minute,
) {
  corners = level + [(30 + length, 0), (31 + length, 3000), (50, 3000), (55, 0)]
  boat_log = log_of([sampled(corners)], [sampled(corners, lost: (30, 31 + length))])
  expect drifts(boat_log, 0, limits).is_empty()

  // After over 10 minutes it's another dive, whose recording starts at 30 m.
  expect gap(boat_log, 0, 1) == if length < 9 { none } else { :starts_at_depth }
}

test "a computer that stops during an ascent doesn't hide the rest of it from the backup" {
  var trip = trip_with_outings([8 * hour])
  bolt: List<(Int, Int)> = [(0, 150), (2, 4200), (10, 4200), (11, 3000), (12, 0)]
  record(edit trip, "Ann", [sampled(bolt, lost: (11, 13))])
  record(edit trip, "Ann (backup)", [sampled(bolt)])
  notes = fast_ascents(BoatLog(trip, 30 * minute), 0, limits)
  expect notes.map(note => (note.ascent.to.depth, note.ascent.peak_rate)) == [(0, 3000)]
}

test "an outing that a guest skipped is no gap of theirs, even if a partner has no recording" {
  var trip = trip_with_outings([8 * hour, 11 * hour])
  record(edit trip, "Ann", [sampled(level)])
  expect gap(BoatLog(trip, 30 * minute), 1, 0) is none
}

type Step = Int where 1 <= it <= 60
type Decimeters = Int where 11 <= it <= 70

// Samples at these depths, from `start` seconds after 08:00.
fn stepped(depths: [Int], step: Step, start: Int = 0) -> List<(Int, Int)> {
  List.filled_by(depths.size, at => (start + at * step, depths[at]))
}

fn checked(points: [(Int, Int)]) -> Stretch {
  var stretch = stretch_of(points)
  stretch.checked_offset = -8 * hour
  stretch
}

test "a recording that ends or pauses means a surfacing only if the surface was within reach" (
  step: Step,
  decimeters: Decimeters,
  is_pause: Bool,
) {
  ann = stepped([150] + List.filled(20 * minute / step, 10 * decimeters) + [0], step)
  bo = ann.filter(point => point.0 < 10 * minute or (is_pause and point.0 >= 15 * minute))
  boat_log = log_of([checked(ann)], [checked(bo)])
  is_at_depth = decimeters > 60 or (decimeters > 30 and 5 * decimeters > 10 * step)
  expect (gap(boat_log, 0, 1) == :interrupted) == is_at_depth
  expect drifts(boat_log, 0, Limits { ..limits, apart: 100 }).is_empty() == is_at_depth
  expect boat_log.trip.series[1].dives[0].surfacings() == Int(is_pause and not is_at_depth)
}

type Meters = Int where 2 <= it <= 35

test "the time before a recording is at the surface only if its first depth was within reach" (
  step: Step,
  meters: Meters,
  is_deeper: Bool,
) {
  depth = 100 * meters + Int(is_deeper)
  ann = stepped([150] + List.filled(20 * minute / step, depth) + [0], step)
  boat_log = log_of([checked(ann)], [checked(ann.filter(point => point.0 >= 10 * minute))])
  is_at_depth = depth > 600 and 2 * depth > 100 * step
  expect gap(boat_log, 0, 0) is none and (gap(boat_log, 0, 1) is not none) == is_at_depth
  expect drifts(boat_log, 0, Limits { ..limits, apart: 100 }).is_empty() == is_at_depth
}

// Each of Bo's computers may wake in the first half of a shared dive, and may die in the second.
test "whenever two computers wake and die, the guides hear just of what neither recorded" (
  levels: [Level; 8],
  wakes: [Minute?; 2],
  dies: [Minute?; 2],
) {
  corners = level[..1] + List.filled_by(8, at => (1 + 4 * at, 100 * levels[at])) + [(34, 0)]
  whole = sampled(corners)
  spans = List.filled_by(2, at => (wakes[at] else 0, 15 + (dies[at] else 20)))
  var trip = trip_with_outings([8 * hour])
  record(edit trip, "Ann", [whole])
  for at, (from, to) in spans {
    points = whole.samples.map(sample => (sample.time, Int(sample.depth)))
    kept = points.filter(point => from * minute <= point.0 <= to * minute)
    record(edit trip, ["Bo", "Bo (backup)"][at], [checked(kept)])
  }

  boat_log = BoatLog(trip, 30 * minute)
  expect drifts(boat_log, 0, limits).is_empty()
  expect (gap(boat_log, 0, 1) is none) == (wakes.has(none) and dies.has(none))
}

test "a backup that has neither end of a dive isn't moved from its boat time" {
  corners = level[..1] + [(1, 800), (5, 700), (25, 700), (29, 3200), (34, 0)]
  points = sampled(corners).samples.map(sample => (sample.time, Int(sample.depth)))
  var trip = trip_with_outings([8 * hour])
  record(edit trip, "Ann", [checked(points)])
  record(edit trip, "Bo", [checked(points[..=17 * 6])])
  record(edit trip, "Bo (backup)", [checked(points[2 * 6..=28 * 6])])
  expect BoatLog(trip, 30 * minute).offsets == [-8 * hour, -8 * hour, -8 * hour]
}

test "a start at depth is a gap even if the partner has the same, unless a backup recorded it" {
  late = sampled(level, lost: (0, 5))
  var trip = trip_with_outings([8 * hour])
  for device in ["Ann", "Bo", "Bo (backup)", "Cy"] { record(edit trip, device, [late]) }
  expect gap(BoatLog(trip, 30 * minute), 0, each(0, 1)) == :starts_at_depth

  record(edit trip, "Bo (rental)", [sampled(level)])
  expect gap(BoatLog(trip, 30 * minute), 0, 1) is none
}

test "a backup that was asleep didn't record a start at depth" {
  var trip = trip_with_outings([8 * hour])
  corners = level[..1] + [(1, 200)] + level[1..]
  record(edit trip, "Ann", [sampled(corners)])
  record(edit trip, "Bo", [sampled(corners, lost: (0, 5))])
  record(edit trip, "Bo (backup)", [sampled(corners, lost: (1, 8))])
  boat_log = BoatLog(trip, 30 * minute)
  expect drifts(boat_log, 0, limits).is_empty() and gap(boat_log, 0, 1) == :starts_at_depth
}

test "a stop at depth is the reason given, if the recording also starts at depth" {
  late = sampled(level, lost: (0, 5)).samples.map(sample => (sample.time, Int(sample.depth)))
  bo = checked(each(copy late[..60], late[..60] + late[90..]))
  expect gap(log_of([sampled(level)], [bo]), 0, 1) == :interrupted
}

test "a late start reaches back to the previous dive only if it's on no outing, and no further" {
  var trip = trip_with_outings([8 * hour, 11 * hour, 14 * hour])
  dives_of = [20, 10].map(minutes => [0, 3, 6].flat_map(start => {
    stepped([150] + List.filled(6 * minutes, 2000) + [0], 10, start * hour)
  }))

  // Bo comes up early each time, and his computer misses the start of the last dive.
  record(edit trip, "Ann", [checked(dives_of[0])])
  record(edit trip, "Bo", [checked(dives_of[1].filter(point => point.0 != 6 * hour))])
  boat_log = BoatLog(trip, 30 * minute)
  expect [0, 1, 2].map(outing => drifts(boat_log, outing, limits).size) == [1, 1, 1]
  expect [0, 1, 2].map(outing => gap(boat_log, outing, 1)) == [none, none, :starts_at_depth]

  trip.roster.outings.truncate(2)
  unlisted = BoatLog(trip, 30 * minute)
  expect [0, 1].map(outing => drifts(unlisted, outing, limits).size) == [1, 0]
  expect [0, 1].map(outing => gap(unlisted, outing, 1)) == [none, :starts_at_depth]
}

test "a stop at depth on a false start isn't time at the surface, though one on an outing ends" {
  var trip = trip_with_outings([8 * hour, 11 * hour])
  dive = [150] + List.filled(180, 2000) + [0]
  ann = stepped(dive, 10) + stepped(dive, 10, 3 * hour)

  // Bo goes down 15 minutes after Ann each time, and his first two recordings stop at depth.
  bo = stepped([150, 900, 900], 10, -5 * minute)
    + stepped(dive[..30], 10, 15 * minute)
    + stepped(dive, 10, 3 * hour + 15 * minute)
  record(edit trip, "Ann", [checked(ann)])
  record(edit trip, "Bo", [checked(bo)])
  boat_log = BoatLog(trip, 30 * minute)
  expect drifts(boat_log, 0, limits).is_empty()
  expect drifts(boat_log, 1, limits).size == 2 and gap(boat_log, 1, 1) is none
}

test "after a false start that stops at depth, the reason is the way that the dive itself starts" {
  (first_depth, reason) = each((150, Gap.interrupted), (2000, Gap.starts_at_depth))
  dive = [first_depth] + List.filled(90, 2000) + [0]
  bo = stepped([150, 900, 900], 10, -5 * minute) + stepped(dive, 10, 15 * minute)
  expect gap(log_of([sampled(level)], [checked(bo)]), 0, 1) == reason
}
