// What the tests share: ways to build recordings, dives and trips, and to read a report.
import ./dives { Dive }
import ./recording { Sample, Stretch }
import ./review { Limits }
import ./roster { Outing, Roster }
import ./trip { Trip }
import ./units { Depth, Time, day, hour, minute }

// These are the command's defaults.
pub const limits = Limits { ascent_rate: 1000, apart: 500, apart_for: 2 * minute }

// Each point is a time in seconds and a depth in centimeters.
pub fn stretch_of(points: [(Time, Int)]) -> Stretch {
  var stretch = Stretch()
  for (time, depth) in points {
    is_added = stretch.add(Sample { time, depth: Depth.of(depth) else panic("not a depth") })
    if not is_added { panic("the points are out of order") }
  }

  stretch
}

pub fn dive_of(points: [(Time, Int)]) -> Dive {
  [dive] = dives.cut(stretch_of(points), 60 * minute) else panic("the points aren't one dive")
  dive
}

// A sample every `step` seconds, on the straight lines between these corners.
pub fn samples_along(corners: [(Time, Int)], step: Int) -> List<(Time, Int)> {
  var points = List<(Time, Int)>(), time = corners[0].0
  for at in 1..corners.size {
    ((start, from), (end, to)) = (corners[at - 1], corners[at])
    while time <= end {
      points.push((time, from + (to - from) * (time - start) / (end - start)))
      time += step
    }
  }

  points
}

// A dive that stays at one depth for this many minutes.
pub data Plunge { start: Time, depth: Int = 1800, minutes: Int = 45 }

pub fn at_hours(hours: [Int]) -> List<Plunge> { hours.map(start => Plunge { start: start * hour }) }

pub fn stretch_with(plunges: [Plunge], offset: Int = 0) -> Stretch {
  var points = List<(Time, Int)>()
  for plunge in plunges {
    for at in 0..=plunge.minutes {
      depth = if at == plunge.minutes { 0 } else { plunge.depth }
      points.push((plunge.start + offset + at * minute, depth))
    }
  }

  stretch_of(points)
}

// The same, from a watch that was checked against the boat's clock.
pub fn checked_stretch_with(plunges: [Plunge], offset: Int) -> Stretch {
  var stretch = stretch_with(plunges, offset)
  stretch.checked_offset = offset
  stretch
}

// A trip on which Ann, Bo and Cy are one team on every outing. It has no recordings yet.
pub fn trip_with_outings(starts: [Time]) -> Trip {
  outings = starts.map(start => Outing { start, site: "Reef", teams: [[0, 1, 2]] })
  Trip { roster: Roster { guests: ["Ann", "Bo", "Cy"], outings } }
}

// The hours at which a boat has its outings, which are the same every day.
pub data Timetable { hours: List<Int> }

// Outings are counted from the trip's first, so a negative one is before the trip.
pub fn Timetable.start_of(self, outing: Int) -> Time {
  outing.floor_div(@hours.size) * day + @hours[outing.floor_mod(@hours.size)] * hour
}

pub fn Timetable.trip(self, days: Size) -> Trip {
  trip_with_outings(List.filled_by(days * @hours.size, outing => @start_of(outing)))
}

pub fn record(edit trip: Trip, device: Str, stretches: [Stretch]) {
  trip.add_device(device, stretches, 10 * minute) catch _ { panic("the device was refused") }
}

// Returns the part of a report that starts with this text, up to the next blank line.
pub fn section_of(page: Str, heading: Str) -> Text {
  page.split_text("\n\n").first_where(part => part.starts_with(heading))
    else panic("there's no such heading")
}

// Returns the lines below that heading, without their indentation.
pub fn lines_under(page: Str, heading: Str) -> List<Text> {
  section = section_of(page, heading)
  section.lines()[1..].map(line => "{line.trim()}")
}

pub fn not_compared(page: Str) -> List<Text> { lines_under(page, "Not compared") }
