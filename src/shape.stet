// Compares dives by their profiles, whatever their clocks say.
import ./dives { Dive }
import ./units { Centimeters, Seconds, minute }

const step_seconds = 30

// Clocks are compared more finely, and partners are taken to go down, or else to come up, this
// close together.
const fine_step_seconds = 5  // This has to divide step_seconds.
const most_lag = 5 * minute

// A diver who goes down late has caught up after this long.
const descent_length = 3 * minute

// One partner may keep this far below the other all through a dive.
const most_steady = 300

// On average, a part of a dive surely fits another if they're this close, and can't if they're
// further apart than this.
const close_fit = 50
const loose_fit = 150

// A dive is plainly more like one end of a longer dive if it's over this many times as close to it.
const plainly_closer = 2

// No safety stop is deeper than this.
const deepest_stop = 700

// However shallow a dive is, a depth this near its deepest is the bottom, and not a stop.
const bottom_margin = 100

// A diver is on a level, and not on the way up, if they've risen no more than this in this long.
const level_rise = 200
const level_length = 4 * minute

// A dive's depth at even steps from its start.
pub type Shape { depths: List<Centimeters> }

pub fn Shape.new(dive: Dive) -> Shape {
  count = dive.length() / step_seconds + 1
  Shape { depths: List.filled_by(count, at => dive.depth_at(dive.start() + at * step_seconds)) }
}

// The average difference in depth, until both dives are over.
pub fn Shape.mismatch(self, other: Shape) -> Centimeters {
  shared = min(@depths.size, other.depths.size)
  var total = @depths[shared..].sum() + other.depths[shared..].sum()
  for at in 0..shared { total += (@depths[at] - other.depths[at]).abs() }
  total / max(@depths.size, other.depths.size)
}

// Says whether both recordings have the way down, or both have the way up. If not, lining them up
// is too rough to improve on boat times.
pub fn share_an_end(first: Dive, second: Dive) -> Bool {
  not (first.starts_at_depth() or second.starts_at_depth())
    or not (first.is_cut_short() or second.is_cut_short())
}

// Given two recordings of one dive, returns how far the first's watch is ahead of the second's.
// This lines up their changes of depth and not the depths. Otherwise, a partner who stays a little
// deeper through a slow ascent would seem to be doing the same thing minutes later.
pub fn clock_lead(first: Dive, second: Dive) -> Seconds {
  if first.length() > second.length() { return -clock_lead(second, first) }

  // The shorter may be plainly the end of the longer, after a late start or a reset. Its way down
  // is then its own, and is left out. A mere bounce would look like the end of any dive.
  spare = second.length() - first.length()
  is_late = first.length() > descent_length
    and is_plainly_the_end(
      at_start: unlikeness(first, second, 0, 0, first.length()),
      at_end: unlikeness(first, second, spare, 0, first.length()),
    )
  (delay, from) = if is_late {
    (spare, way_down_in(first.length()))
  } else if first.starts_at_depth() {
    (0, 0)  // The diver wasn't at the surface before it.
  } else {
    (0, -most_lag)
  }

  // A recording that stops at depth doesn't end with an ascent.
  until = if first.is_cut_short() {
    first.length() - step_seconds
  } else {
    second.length() + most_lag
  }

  fine_lead(first, second, delay, from, until)
}

// Returns the lead that has two divers going down together, if the shorter dive has its way down
// and fits the start of the longer until its last ascent. That ascent is left out, since a diver
// who leaves early comes up just as the other will.
pub fn lead_by_descent(first: Dive, second: Dive) -> Seconds? {
  if first.length() > second.length() { return -(try lead_by_descent(second, first)) }
  if first.starts_at_depth() { return none }

  // A level dive fits both ends of the longer, but a loose fit has to hold against the other end.
  until = time_until_last_ascent(first)
  from = way_down_in(until)
  count = (until - from) / step_seconds + 1
  at_start = unlikeness(first, second, 0, from, until)
  at_end = unlikeness(first, second, second.length() - first.length(), from, until)
  fits = at_start <= close_fit * count
    or (at_start <= loose_fit * count and not is_plainly_the_end(at_start, at_end))
  if fits { fine_lead(first, second, 0, -most_lag, until - step_seconds) } else { none }
}

// Takes how unlike a dive is to each end of a longer one.
fn is_plainly_the_end(at_start: Centimeters, at_end: Centimeters) -> Bool {
  plainly_closer * at_end < at_start
}

// How much of this long a start is left out as the way down. At least half is kept to compare.
fn way_down_in(length: Seconds) -> Seconds { min(descent_length, length / 2) }

// Returns how long after its start a dive leaves its last level. A stop on the way up is no level.
fn time_until_last_ascent(dive: Dive) -> Seconds {
  depths = Shape(dive).depths
  deepest = depths.max() else panic("a shape has a depth")
  shallowest_level = min(deepest_stop, deepest - bottom_margin)
  for at, depth in reverse depths {
    recent = depths[..=at].last_items(level_length / step_seconds + 1)
    if depth > shallowest_level and recent.all(before => before - depth <= level_rise) {
      return at * step_seconds
    }
  }

  panic("a dive's deepest point is on a level")
}

// Given that the first dive began about `delay` after the second, lines up the part of it between
// two times from its start.
fn fine_lead(first: Dive, second: Dive, delay: Seconds, from: Seconds, until: Seconds) -> Seconds {
  reach = most_lag / fine_step_seconds
  last_shift = 2 * reach  // The shifts run from `reach` steps early to as many late.
  count = if until > from { (until - from) / fine_step_seconds } else { 0 }
  fixed = depth_changes(first, from, count)
  sliding = depth_changes(second, delay + from - most_lag, count + last_shift)

  shifts = List.filled_by(last_shift + 1, at => at)
  best = shifts.min_by(shift => {
    var total = 0
    for at, change in fixed { total += (change - sliding[at + shift]).abs() }
    (total, (shift - reach).abs())
  }) else panic("there's always a shift to try")

  first.start() - second.start() - delay - (best - reach) * fine_step_seconds
}

// Adds up how far a part of a dive is from a longer one that began `delay` earlier, apart from a
// small, steady difference in depth.
fn unlikeness(
  shorter: Dive,
  longer: Dive,
  delay: Seconds,
  from: Seconds,
  until: Seconds,
) -> Centimeters {
  differences = List.filled_by((until - from) / step_seconds + 1, at => {
    time = from + at * step_seconds
    shorter.depth_at(shorter.start() + time) - longer.depth_at(longer.start() + delay + time)
  })

  steady = differences.sorted()[differences.size / 2].clamp(-most_steady, most_steady)
  differences.sum(difference => (difference - steady).abs())
}

// Each change is over a whole step, so that it stands out from the sensor's noise.
fn depth_changes(dive: Dive, from: Seconds, count: Size) -> List<Centimeters> {
  span = step_seconds / fine_step_seconds
  depths =
    List.filled_by(count + span, at => dive.depth_at(dive.start() + from + at * fine_step_seconds))
  List.filled_by(count, at => depths[at + span] - depths[at])
}
