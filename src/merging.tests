import ./fixtures { record, stretch_of, trip_with_outings }
import ./logbook
import ./row { Summary }

// Both computers have a boat time. Returns the summaries of Ann's rows.
fn summaries(main: [(Int, Int)], backup: [(Int, Int)]) -> List<Summary> {
  var trip = trip_with_outings([0])
  for (device, points) in [("Ann", main), ("Ann (backup)", backup)] {
    var stretch = stretch_of(points)
    stretch.checked_offset = 0
    record(edit trip, device, [stretch])
  }

  logbook.rows(BoatLog(trip, 30 * minute), 0).map(logged => logged.summary)
}

// Samples at one depth, from one time in seconds to another. Boat times aren't fine-tuned by these.
fn level(from: Int, to: Int, depth: Int, step: Int = 1) -> List<(Int, Int)> {
  fixtures.samples_along([(from, depth), (to, depth)], step)
}

test "a row covers a second recording that has over 2 minutes more, in a pause and after it" {
  (more, end, has_hole) = each((20, 1800, true), (21, 1821, false))
  main = level(0, 600, 2000) + level(700, 1800, 2000)
  [only] = summaries(main, level(500, 1800 + more, 2000)) else panic("it's one dive")
  expect (only.end, only.has_hole) == (end, has_hole)
}

test "a row covers a second recording that's over 1.5 m deeper, and keeps its own average" {
  (depth, deepest, end) = each((2150, 2000, 1800), (2151, 2151, 1801))
  [only] = summaries(level(0, 1800, 2000), level(600, 1801, depth)) else panic("it's one dive")
  expect (only.max_depth, only.end, only.average_depth) == (deepest, end, 2000)
}

test "recordings that are over 3 m apart are two rows, whatever one does while the other pauses" {
  (depth, count) = each((2300, 1), (2301, 2))
  main = level(0, 600, 2000) + level(1100, 1800, 2000)
  backup = level(100, 600, depth) + level(601, 1099, 4000) + level(1100, 1700, depth)
  expect summaries(main, backup).size == count
}

test "each part of a row is judged by its own step" {
  sparse = level(-600, 120, 2000, step: 120)
  [only] = summaries(level(0, 1800, 2000) + [(1801, 0)], sparse) else panic("it's one dive")
  expect only.start == -600 and not (only.starts_at_depth or only.has_hole or only.is_cut_short)
}

test "a row counts a surfacing that either computer saw, but not one's ending first" {
  main = level(0, 1800, 900) + [(1801, 0)]
  early = level(-500, -400, 900) + level(-399, -200, 0) + level(-199, 100, 900)
  expect summaries(main, early).map(whole => whole.surfacings) == [1]
  expect summaries(main, level(600, 1810, 1100)).map(whole => whole.surfacings) == [0]
}
