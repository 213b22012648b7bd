// Finds where a diver came up too fast.
import ./dives { Dive }
import ./recording { Sample }
import ./units { Centimeters, minute }

// Swell and breathing move a diver quickly too, but not this far.
const shortest_rise = 300

// Rates are in centimeters a minute. The peak is that of the fastest 3 m or more.
pub data Ascent { from: Sample, to: Sample, peak_rate: Centimeters }

// Two positions in a dive's samples.
data Rise { from: Size, to: Size }

// Returns the dive's fast ascents in order. Fast rises that touch are one ascent.
pub fn find(dive: Dive, limit: Centimeters) -> List<Ascent> {
  samples = dive.samples
  var found = List<Ascent>()
  for rise in fast_rises(dive, limit) {
    peak_rate = rate(samples[rise.from], samples[rise.to])
    whole = widened(samples, rise, limit)
    if edit found.last() is some(last) and samples[whole.from].time <= last.to.time {
      last.to = samples[whole.to]
      last.peak_rate = max(last.peak_rate, peak_rate)
    } else {
      found.push(Ascent { from: samples[whole.from], to: samples[whole.to], peak_rate })
    }
  }

  found
}

spec fn is_too_fast(from: Sample, to: Sample, limit: Int) -> Bool {
  from.depth - to.depth >= 300 and (from.depth - to.depth) * 60 > limit * (to.time - from.time)
}

// Returns the shortest rises that are too fast, so that the slow water around one doesn't dilute
// it.
fn fast_rises(dive: Dive, limit: Centimeters) -> List<Rise> {
  require limit > 0

  // There are no false alarms.
  claim every rise in result {
    rise.from < rise.to < dive.samples.size
      and is_too_fast(dive.samples[rise.from], dive.samples[rise.to], limit)
  }

  // Wherever the diver rose too fast, between any two samples, a rise is found there.
  claim every to in 0..dive.samples.size {
    every from in 0..to {
      if is_too_fast(dive.samples[from], dive.samples[to], limit) {
        any rise in result { from <= rise.from and rise.to <= to }
      }
    }
  }

  var rises = List<Rise>(), earliest = 0
  deepest = dive.max_depth()
  for to in 0..dive.samples.size {
    invariant earliest == 0 or any rise in rises { rise.from == earliest - 1 and rise.to < to }

    from = latest_fast_start(dive, earliest, to, deepest, limit) else continue
    rises.push(Rise { from, to })
    earliest = from + 1
  }

  rises
}

fn latest_fast_start(
  dive: Dive,
  earliest: Size,
  to: Size,
  deepest: Centimeters,
  limit: Centimeters,
) -> Size? {
  require limit > 0, earliest <= to < dive.samples.size
  proved require every sample in dive.samples { sample.depth <= deepest }
  claim if result is some(from) {
    earliest <= from < to and is_too_fast(dive.samples[from], dive.samples[to], limit)
  }

  claim every from in earliest..to {
    if is_too_fast(dive.samples[from], dive.samples[to], limit) {
      result is some(found) and from <= found
    }
  }

  end = dive.samples[to]
  for from in reverse earliest..to {
    start = dive.samples[from]
    allowed = limit * (end.time - start.time)

    // Not even a rise from the bottom would be too fast over this long.
    if (deepest - end.depth) * minute <= allowed { return none }

    height = start.depth - end.depth
    if height >= shortest_rise and height * minute > allowed { return from }
  }

  none
}

// This rounds up, so that a rate that's over the limit never looks as if it met it.
fn rate(from: Sample, to: Sample) -> Centimeters {
  ((from.depth - to.depth) * minute).ceil_div(to.time - from.time)
}

// Takes in the fast steps on each side, which are too short to count by themselves.
fn widened(samples: [Sample], rise: Rise, limit: Centimeters) -> Rise {
  var from = rise.from, to = rise.to
  while from > 0 and rate(samples[from - 1], samples[from]) > limit { from -= 1 }
  while to + 1 < samples.size and rate(samples[to], samples[to + 1]) > limit { to += 1 }
  Rise { from, to }
}
