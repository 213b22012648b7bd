// Builds recordings and dives for the tests.
import ./dives { Dive }
import ./recording { Sample, Stretch }
import ./roster { Outing, Roster }
import ./trip { Trip }
import ./units { Depth, Time, minute }

// Each point is a time in seconds and a depth in centimeters.
pub fn stretch_of(points: [(Time, Int)]) -> Stretch {
  var stretch = Stretch()
  for (time, depth) in points {
    is_added = stretch.add(Sample { time, depth: Depth.of(depth) else panic("not a depth") })
    if not is_added { panic("the points are out of order") }
  }

  stretch
}

pub fn dive_of(points: [(Time, Int)]) -> Dive {
  [dive] = dives.cut(stretch_of(points), 60 * minute) else panic("the points aren't one dive")
  dive
}

// A sample every `step` seconds, on the straight lines between these corners.
pub fn samples_along(corners: [(Time, Int)], step: Int) -> List<(Time, Int)> {
  var points = List<(Time, Int)>(), time = corners[0].0
  for at in 1..corners.size {
    ((start, from), (end, to)) = (corners[at - 1], corners[at])
    while time <= end {
      points.push((time, from + (to - from) * (time - start) / (end - start)))
      time += step
    }
  }

  points
}

// A dive that stays at one depth for this many minutes.
pub data Plunge { start: Time, depth: Int = 1800, minutes: Int = 45 }

pub fn stretch_with(plunges: [Plunge], offset: Int = 0) -> Stretch {
  var points = List<(Time, Int)>()
  for plunge in plunges {
    for at in 0..=plunge.minutes {
      depth = if at == plunge.minutes { 0 } else { plunge.depth }
      points.push((plunge.start + offset + at * minute, depth))
    }
  }

  stretch_of(points)
}

// The same, from a watch that was checked against the boat's clock.
pub fn checked_stretch_with(plunges: [Plunge], offset: Int) -> Stretch {
  var stretch = stretch_with(plunges, offset)
  stretch.checked_offset = offset
  stretch
}

// A trip on which Ann, Bo and Cy are one team on every outing. It has no recordings yet.
pub fn trip_with_outings(starts: [Time]) -> Trip {
  outings = starts.map(start => Outing { start, site: "Reef", teams: [[0, 1, 2]] })
  Trip { roster: Roster { guests: ["Ann", "Bo", "Cy"], outings } }
}

pub fn record(edit trip: Trip, device: Str, stretches: [Stretch]) {
  trip.add_device(device, stretches, 10 * minute) catch _ { panic("the device was refused") }
}
