import ./fixtures { dive_of, stretch_of }

fn times(points: [(Time, Int)]) -> List<(Time, Time)> {
  cut(stretch_of(points), 10 * minute).map(dive => (dive.start(), dive.end()))
}

test "a dive runs from the first sample under water to the top of its last rise" {
  expect times([(0, 0), (10, 100), (20, 101), (300, 900), (600, 50), (610, 0)]) == [(20, 600)]
  expect times([(0, 900), (10, 90), (20, 20), (30, 20), (31, 0)]) == [(0, 20)]
  expect times([]).is_empty() and times([(0, 0), (600, 100)]).is_empty()
}

test "a surfacing up to the limit is joined, and a longer one isn't" {
  expect times([(0, 900), (60, 0), (600, 900), (660, 0)]) == [(0, 660)]
  expect times([(0, 900), (60, 0), (601, 900), (660, 0)]) == [(0, 60), (601, 660)]
  expect dive_of([(0, 900), (60, 0), (70, 0), (600, 900), (660, 0)]).surfacings() == 1
}

test "a computer that records nothing at the surface still gives separate dives" {
  expect times([(0, 900), (300, 150), (9000, 900), (9300, 150)]) == [(0, 300), (9000, 9300)]
}

test "a surface sample long after the battery died doesn't stretch the dive" {
  dive = dive_of([(0, 900), (300, 1800), (9000, 0)])
  expect dive.end() == 300 and dive.is_cut_short()
  expect not dive_of([(0, 900), (300, 500)]).is_cut_short()
}

test "only a dip that's both shallow and short is left out" {
  expect times([(0, 299), (179, 0)]).is_empty()
  expect times([(0, 300), (10, 0)]) == [(0, 10)]
  expect times([(0, 200), (180, 0)]) == [(0, 180)]
}

test "depths are weighted by time, and read between samples" {
  dive = dive_of([(0, 1000), (10, 2000), (90, 2000), (100, 0)])
  expect dive.max_depth() == 2000 and dive.average_depth() == 1850
  expect [-1, 0, 5, 90, 95, 101].map(time => dive.depth_at(time)) == [0, 1000, 1500, 2000, 1000, 0]
  expect dive_of([(0, 900)]).average_depth() == 900
}

type Wait = Int where 1 <= it <= 5

test "each deep sample is in one dive, with no long surfacing inside it" (steps: [(Wait, Bool)]) {
  var points = List<(Time, Int)>(), now = 0
  for (wait, is_deep) in steps {
    now += wait * 150
    points.push((now, if is_deep { 900 } else { 0 }))
  }

  deep_times = cut(stretch_of(points), 600).map(dive => {
    dive.samples.filter(sample => sample.depth == 900).map(sample => sample.time)
  })

  var expected = List<List<Time>>(), previous = -1000
  for (time, depth) in points {
    if depth == 0 { continue }
    if time - previous > 600 { expected.push([]) }
    expected[expected.size - 1].push(time)
    previous = time
  }

  expect deep_times == expected
}

test "a surfacing counts even if the computer records nothing during it" {
  dive = dive_of([(0, 500), (60, 500), (120, 500), (600, 500), (660, 500), (720, 500)])
  expect dive.surfacings() == 1 and dive.depth_at(300) == 0 and dive.average_depth() == 166
}

test "a pause leaves out the time between its two samples, but not the samples" {
  (depth, pause) = each((300, Coverage.surfaced), (301, Coverage.hole))
  dive = dive_of([0, 10, 71, 81].map(time => (time, depth)))
  moments = [-1, 0, 10, 11, 70, 71, 81, 82]
  expect moments.map(time => dive.recorded_depth(time))
    == [none, depth, depth, none, none, depth, depth, none]
  expect moments.map(time => dive.recorded_until(time)) == [none, 0, 10, 10, 10, 10, 81, 81]
  expect moments.filter(time => dive.coverage_after(time) == pause) == [10, 11, 70]
  for time in moments {
    expect dive.has_hole_at(time) == (pause is :hole and 10 < time < 71)
  }
}

test stops_at_depth {
  Sample { time: 0, depth: 300 }, 0  => false
  Sample { time: 0, depth: 301 }, 15 => true
  Sample { time: 0, depth: 440 }, 22 => false
  Sample { time: 0, depth: 441 }, 22 => true
  Sample { time: 0, depth: 600 }, 30 => false
  Sample { time: 0, depth: 601 }, 60 => true
}

expect dive_of([(0, 301)]).is_cut_short() and not dive_of([(0, 300)]).is_cut_short()

test "a dive starts at depth below both 6 m and 1 m for every 2 seconds of its step" {
  (step, deepest) = each((1, 600), (12, 600), (13, 650), (60, 3000))
  expect not dive_of([(0, deepest), (step, 0)]).starts_at_depth()
  expect dive_of([(0, deepest + 1), (step, 0)]).starts_at_depth()
}

expect dive_of([(0, 601)]).starts_at_depth() and not dive_of([(0, 600)]).starts_at_depth()
