// Builds recordings and dives for the tests.
import ./dives { Dive }
import ./recording { Sample, Stretch }
import ./units { Depth, Time, minute }

// Each point is a time in seconds and a depth in centimeters.
pub fn stretch_of(points: [(Time, Int)]) -> Stretch {
  var stretch = Stretch()
  for (time, depth) in points {
    is_added = stretch.add(Sample { time, depth: Depth.of(depth) else panic("not a depth") })
    if not is_added { panic("the points are out of order") }
  }

  stretch
}

pub fn dive_of(points: [(Time, Int)]) -> Dive {
  [dive] = dives.cut(stretch_of(points), 60 * minute) else panic("the points aren't one dive")
  dive
}
