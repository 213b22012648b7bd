// Finds where a diver came up too fast.
import ./dives { Dive }
import ./recording { Sample }
import ./units { Centimeters, minute }

// Swell and breathing move a diver quickly too, but not this far.
const shortest_rise = 300

// Rates are in centimeters a minute. The peak is that of the fastest 3 m or more.
pub data Ascent { from: Sample, to: Sample, peak_rate: Centimeters }

// Two positions in a dive's samples.
data Rise { from: Size, to: Size }

// Returns the dive's fast ascents in order. Fast rises that touch are one ascent.
pub fn find(dive: Dive, limit: Centimeters) -> List<Ascent> {
  require limit > 0

  // Wherever the diver rose too fast, between any two samples, an ascent is found.
  claim every to in 0..dive.samples.size {
    every from in 0..to {
      if is_too_fast(dive.samples[from], dive.samples[to], limit) {
        any ascent in result {
          ascent.overlaps(dive.samples[from].time, dive.samples[to].time)
        }
      }
    }
  }

  // Each ascent has a rise in it that's too fast, and no slow water outside such a rise.
  claim every ascent in result { ascent.is_real(dive, limit) }

  samples = dive.samples
  var found = List<Ascent>()
  rises = fast_rises(dive, limit)
  for at, rise in rises {
    invariant every done in rises[..at] {
      any ascent in found {
        ascent.from.time <= samples[done.from].time and samples[done.to].time <= ascent.to.time
      }
    }

    invariant at == rises.size
      or every ascent in found { ascent.from.time <= samples[rises[at].from].time }

    peak_rate = rate(samples[rise.from], samples[rise.to])
    whole = widened(samples, rise, limit)
    if edit found.last() is some(last) and samples[whole.from].time <= last.to.time {
      last.to = samples[whole.to]
      last.peak_rate = max(last.peak_rate, peak_rate)
    } else {
      found.push(Ascent { from: samples[whole.from], to: samples[whole.to], peak_rate })
    }
  }

  found
}

pub fn Ascent.height(self) -> Centimeters { @from.depth - @to.depth }

// Two computers never agree exactly, so a difference in height that's too small to note is let go.
pub fn Ascent.is_as_bad_as(self, other: Ascent) -> Bool {
  @peak_rate >= other.peak_rate and other.height() - @height() < shortest_rise
}

pub spec fn Ascent.overlaps(self, from: Int, to: Int) -> Bool {
  @from.time < to and from < @to.time
}

pub spec fn Ascent.is_real(self, dive: Dive, limit: Int) -> Bool {
  samples = dive.samples
  has_rise = any to in 0..samples.size {
    any from in 0..to {
      @from.time <= samples[from].time
        and samples[to].time <= @to.time
        and is_too_fast(samples[from], samples[to], limit)
    }
  }

  has_rise and @peak_rate > limit and every at in 1..samples.size {
    if @from.time < samples[at].time <= @to.time { is_fast_step(dive, at, limit) }
  }
}

// The step up to this sample is faster than the limit, or is part of a rise that's too fast.
spec fn is_fast_step(dive: Dive, at: Int, limit: Int) -> Bool {
  samples = dive.samples
  0 < at < samples.size
    and (is_over_limit(samples[at - 1], samples[at], limit) or any to in at..samples.size {
      any from in 0..at { is_too_fast(samples[from], samples[to], limit) }
    })
}

spec fn is_over_limit(from: Sample, to: Sample, limit: Int) -> Bool {
  (from.depth - to.depth) * 60 > limit * (to.time - from.time)
}

pub spec fn is_too_fast(from: Sample, to: Sample, limit: Int) -> Bool {
  from.depth - to.depth >= 300 and is_over_limit(from, to, limit)
}

// Returns the shortest rises that are too fast, so that the slow water around one doesn't dilute
// it.
fn fast_rises(dive: Dive, limit: Centimeters) -> List<Rise> {
  require limit > 0

  // There are no false alarms.
  claim every rise in result {
    rise.from < rise.to < dive.samples.size
      and is_too_fast(dive.samples[rise.from], dive.samples[rise.to], limit)
  }

  claim every later in 0..result.size {
    every earlier in 0..later {
      result[earlier].from < result[later].from and result[earlier].to < result[later].to
    }
  }

  // Wherever the diver rose too fast, between any two samples, a rise is found there.
  claim every to in 0..dive.samples.size {
    every from in 0..to {
      if is_too_fast(dive.samples[from], dive.samples[to], limit) {
        any rise in result { from <= rise.from and rise.to <= to }
      }
    }
  }

  var rises = List<Rise>(), earliest = 0
  deepest = dive.max_depth()
  for to in 0..dive.samples.size {
    invariant every rise in rises { rise.from < earliest and rise.to < to }
    invariant earliest == 0 or any rise in rises { rise.from == earliest - 1 and rise.to < to }

    from = latest_fast_start(dive, earliest, to, deepest, limit) else continue
    rises.push(Rise { from, to })
    earliest = from + 1
  }

  rises
}

fn latest_fast_start(
  dive: Dive,
  earliest: Size,
  to: Size,
  deepest: Centimeters,
  limit: Centimeters,
) -> Size? {
  require limit > 0, earliest <= to < dive.samples.size
  proved require every sample in dive.samples { sample.depth <= deepest }
  claim if result is some(from) {
    earliest <= from < to and is_too_fast(dive.samples[from], dive.samples[to], limit)
  }

  claim every from in earliest..to {
    if is_too_fast(dive.samples[from], dive.samples[to], limit) {
      result is some(found) and from <= found
    }
  }

  end = dive.samples[to]
  for from in reverse earliest..to {
    start = dive.samples[from]
    allowed = limit * (end.time - start.time)

    // Not even a rise from the bottom would be too fast over this long.
    if (deepest - end.depth) * minute <= allowed { return none }

    height = start.depth - end.depth
    if height >= shortest_rise and height * minute > allowed { return from }
  }

  none
}

// This rounds up, so that a rate that's over the limit never looks as if it met it.
fn rate(from: Sample, to: Sample) -> Centimeters {
  require from.time < to.time
  claim every limit: Int { (result > limit) == is_over_limit(from, to, limit) }

  ((from.depth - to.depth) * minute).ceil_div(to.time - from.time)
}

// Takes in the fast steps on each side, which are too short to count by themselves.
fn widened(samples: [Sample], rise: Rise, limit: Centimeters) -> Rise {
  require rise.from < rise.to < samples.size
  claim result.from <= rise.from and rise.to <= result.to < samples.size
  claim every at in 1..samples.size {
    if result.from < at <= rise.from or rise.to < at <= result.to {
      is_over_limit(samples[at - 1], samples[at], limit)
    }
  }

  var from = rise.from, to = rise.to
  while from > 0 and rate(samples[from - 1], samples[from]) > limit { from -= 1 }
  while to + 1 < samples.size and rate(samples[to], samples[to + 1]) > limit { to += 1 }
  Rise { from, to }
}
