// Cuts a recording into dives, and joins those with only a brief surfacing between them.
import ./recording { Sample, Stretch }
import ./units { Centimeters, Depth, Seconds, Time, minute }

// Waves move a computer that's at the surface by about this much.
pub const surface_depth = 100

// A dip that's both shallower and shorter than this, such as a look at the mooring, isn't a dive.
const dip_depth = 300
const dip_length = 3 * minute

// A surface sample that comes later than this doesn't say when the diver came up.
const longest_last_step = 5 * minute

// A diver who is coming up reaches the surface this soon after their last sample under water.
const last_meter_length = 30

// The samples from the first one under water to the top of the last rise, if that was recorded.
// Their times are by the watch.
pub type Dive {
  pub readonly samples: List<Sample>,
  step: Seconds,  // The usual time between two samples.
  pub readonly has_hole: Bool,
} where samples.size > 0
  claim every later in 0..@samples.size {
    every earlier in 0..later { @samples[earlier].time < @samples[later].time }
  }

// What a recording shows of the time between two samples, from the most to the least.
pub type Coverage =
  | recorded
  | surfaced  // It pauses in shallow water, so the diver is taken to have come up.
  | hole      // It pauses at depth, and nothing is known until it goes on.

// The time from one of a dive's samples to the next, and the usual step that it's judged by.
data Interval { from: Sample, to: Sample, step: Seconds }

// The positions of a dive's first and last samples under water.
data Span { first: Size, last: Size }

fn is_under_water(sample: Sample) -> Bool {
  claim result == (sample.depth > 100)

  sample.depth > surface_depth
}

// Each dive is over before the next begins.
pub spec fn are_in_order(dives: [Dive]) -> Bool {
  every later in 0..dives.size {
    every earlier in 0..later { dives[earlier].end() < dives[later].start() }
  }
}

spec fn covers(dive: Dive, sample: Sample) -> Bool { dive.start() <= sample.time <= dive.end() }

// From one position to the other, the diver is never long out of the water.
spec fn is_unbroken(samples: [Sample], first: Int, last: Int, surfacing: Int) -> Bool {
  every at, sample in samples {
    if first < at <= last and is_under_water(sample) {
      any before in 0..at {
        first <= before
          and is_under_water(samples[before])
          and sample.time - samples[before].time <= surfacing
      }
    }
  }
}

// The dive is the span's samples as they were recorded, and perhaps a few more, at the surface.
spec fn is_copy_of(dive: Dive, samples: [Sample], span: Span) -> Bool {
  span.first <= span.last < samples.size
    and span.last < span.first + dive.samples.size <= samples.size
    and every at, sample in dive.samples {
      sample == samples[span.first + at]
        and (span.first + at <= span.last or not is_under_water(sample))
        and (span.first + at <= span.last + 1 or sample.time - samples[span.last].time <= 30)
    }
}

// A dive ends when its diver isn't seen under water for longer than `surfacing`. Many computers
// record nothing at the surface, so a gap in the recording counts too.
pub fn cut(stretch: Stretch, surfacing: Seconds) -> List<Dive> {
  claim are_in_order(result)

  // Each dive is a part of the recording that begins under water and has no long surfacing in it.
  claim every dive in result {
    is_under_water(dive.samples[0]) and any span: Span {
      is_copy_of(dive, stretch.samples, span)
        and is_unbroken(stretch.samples, span.first, span.last, surfacing)
    }
  }

  // A brief surfacing never ends a dive, or begins one.
  claim every dive in result {
    every a in stretch.samples {
      every b in stretch.samples {
        if is_under_water(a) and is_under_water(b) and 0 < b.time - a.time <= surfacing {
          covers(dive, a) == covers(dive, b)
        }
      }
    }
  }

  // Whatever reaches 3 m, or lasts for 3 minutes, is in a dive.
  claim every sample in stretch.samples {
    if sample.depth >= 300 {
      any dive in result { covers(dive, sample) }
    }
  }

  claim every first, a in stretch.samples {
    every last, b in stretch.samples {
      if is_under_water(a)
          and is_under_water(b)
          and b.time - a.time >= 180
          and is_unbroken(stretch.samples, first, last, surfacing) {
        any dive in result { covers(dive, a) and covers(dive, b) }
      }
    }
  }

  dives = find_spans(stretch.samples, surfacing).map(span => dive_in(stretch, span))
  dives.filter(dive => dive.max_depth() >= dip_depth or dive.length() >= dip_length)
}

fn find_spans(samples: [Sample], surfacing: Seconds) -> List<Span> {
  proved require every later in 0..samples.size {
    every earlier in 0..later { samples[earlier].time < samples[later].time }
  }

  // Each span begins and ends under water.
  claim every span in result {
    span.first <= span.last < samples.size
      and is_under_water(samples[span.first])
      and is_under_water(samples[span.last])
  }

  // No time under water is left out.
  claim every at, sample in samples {
    if is_under_water(sample) {
      any span in result { span.first <= at <= span.last }
    }
  }

  // Spans don't overlap, and a brief surfacing never splits one.
  claim every later in 0..result.size {
    every earlier in 0..later {
      result[earlier].last < result[later].first
        and samples[result[later].first].time - samples[result[earlier].last].time > surfacing
    }
  }

  // A long surfacing always does.
  claim every span in result { is_unbroken(samples, span.first, span.last, surfacing) }

  var spans = List<Span>()
  for at, sample in samples {
    if not is_under_water(sample) { continue }
    if spans.last() is some(latest) and sample.time - samples[latest.last].time <= surfacing {
      spans[spans.size - 1].last = at
    } else {
      spans.push(Span { first: at, last: at })
    }
  }

  spans
}

fn dive_in(stretch: Stretch, span: Span) -> Dive {
  require span.first <= span.last < stretch.samples.size
  claim is_copy_of(result, stretch.samples, span)
  claim every at, sample in stretch.samples {
    if is_under_water(sample) { covers(result, sample) == (span.first <= at <= span.last) }
  }

  kept = copy stretch.samples[span.first..top_of_rise(stretch, span.last) + 1]
  step = usual_step(kept)
  has_hole = contains_hole(kept, step)
  Dive { samples: kept, step, has_hole }
}

// Given a dive's last sample under water, finds where it ends. The last meter has to be kept, as it
// may be what makes an ascent long enough to note.
fn top_of_rise(stretch: Stretch, last: Size) -> Size {
  require last < stretch.samples.size
  claim last <= result < stretch.samples.size
  claim every at, sample in stretch.samples {
    if last < at <= result {
      not is_under_water(sample)
        and (at == last + 1 or sample.time - stretch.samples[last].time <= 30)
    }
  }

  samples = stretch.samples
  var top = last
  for at in last + 1..samples.size {
    longest = if at == last + 1 { longest_last_step } else { last_meter_length }
    if is_under_water(samples[at]) or samples[at].time - samples[last].time > longest { break }
    if samples[at].depth < samples[top].depth { top = at }
  }

  top
}

fn usual_step(samples: [Sample]) -> Seconds {
  if samples.size < 2 { return 0 }
  steps = List.filled_by(samples.size - 1, at => samples[at + 1].time - samples[at].time)
  steps.sorted()[steps.size / 2]
}

fn Interval.length(self) -> Seconds { @to.time - @from.time }

// This alone decides what's a pause, and of which kind.
fn Interval.coverage(self) -> Coverage {
  is_pause = @length() > max(2 * @step, minute)
  if not is_pause { return :recorded }
  if stops_at_depth(@from, @step) { :hole } else { :surfaced }
}

// The sample that ends a pause was itself recorded.
fn Interval.coverage_at(self, time: Time) -> Coverage {
  if time == @to.time { :recorded } else { @coverage() }
}

// Draws a straight line between the samples, unless the diver surfaced in between.
fn Interval.depth_at(self, time: Time) -> Centimeters {
  if time == @to.time { return @to.depth }
  if @coverage() is :surfaced { return 0 }
  @from.depth + (@to.depth - @from.depth) * (time - @from.time) / @length()
}

// Says whether a recording that ends or pauses after this sample leaves the diver too deep to have
// just come up. That's below 1 m for every 5 seconds of the step, but 3 m at least and 6 m at most.
fn stops_at_depth(last: Sample, step: Seconds) -> Bool {
  claim result == not is_within_reach(last.depth, step)

  last.depth > 20 * step.clamp(15, 30)
}

fn contains_hole(samples: [Sample], step: Seconds) -> Bool {
  for at in 1..samples.size {
    interval = Interval { from: samples[at - 1], to: samples[at], step }
    if interval.coverage() is :hole { return true }
  }

  false
}

fn Dive.interval_before(self, at: Size) -> Interval {
  Interval { from: @samples[at - 1], to: @samples[at], step: @step }
}

// Returns the interval that begins before this time, and ends at it or after it.
fn Dive.interval_reaching(self, time: Time) -> Interval? {
  if not @start() < time <= @end() { return none }
  @interval_before(@samples.partition_point(sample => sample.time < time))
}

pub fn Dive.has_hole_at(self, time: Time) -> Bool {
  @has_hole and @interval_reaching(time)?.coverage_at(time) == :hole
}

// The depth at this time, unless it's outside the dive or in a pause.
pub fn Dive.recorded_depth(self, time: Time) -> Centimeters? {
  if time == @start() { return @samples[0].depth }
  interval = try @interval_reaching(time)
  if interval.coverage_at(time) is :recorded { interval.depth_at(time) } else { none }
}

// Says what's known of the second that begins at this time, if that's during the dive.
pub fn Dive.coverage_after(self, time: Time) -> Coverage? {
  @interval_reaching(time + 1)?.coverage()
}

pub fn Dive.start(self) -> Time { @samples[0].time }
pub fn Dive.end(self) -> Time { @samples[@samples.size - 1].time }
pub fn Dive.length(self) -> Seconds { @end() - @start() }

pub fn Dive.max_depth(self) -> Depth {
  claim every sample in @samples { sample.depth <= result }
  claim any sample in @samples { sample.depth == result }

  @samples.map(sample => sample.depth).max() else panic("a dive has a sample")
}

// The average is over time, since samples needn't be evenly spaced.
pub fn Dive.average_depth(self) -> Centimeters {
  if @length() == 0 { return @samples[0].depth }
  var twice_area = 0
  for at in 1..@samples.size {
    interval = @interval_before(at)
    if interval.coverage() is :surfaced { continue }
    twice_area += (interval.from.depth + interval.to.depth) * interval.length()
  }

  twice_area / (2 * @length())
}

// Counts the times that the diver came up and went down again.
pub fn Dive.surfacings(self) -> Int {
  var count = 0
  for at in 1..@samples.size {
    interval = @interval_before(at)
    was_up = not is_under_water(interval.from) or interval.coverage() is :surfaced
    if was_up and is_under_water(interval.to) { count += 1 }
  }

  count
}

// Says whether the recording stops well below the surface, as when a battery dies.
pub fn Dive.is_cut_short(self) -> Bool { stops_at_depth(@samples[@samples.size - 1], @step) }

// Says whether the first sample is too deep for a diver who just went down, as when a computer
// wakes late. That's below both 6 m and 1 m for every 2 seconds of the step.
pub fn Dive.starts_at_depth(self) -> Bool { @samples[0].depth > max(600, 50 * @step) }

// Says how far the recording follows the diver on the way to this time. That's the time itself if
// the computer was running as it came, and otherwise that of the last sample before it.
pub fn Dive.recorded_until(self, time: Time) -> Time? {
  claim (result is none) == (time < @start() or (time == @start() and @starts_at_depth()))
  claim if result is some(until) { until <= min(time, @end()) }

  if time == @start() and not @starts_at_depth() { return time }
  if time > @end() { return @end() }
  interval = try @interval_reaching(time)
  if interval.coverage() is :recorded { time } else { interval.from.time }
}

// Says whether a reset after this dive may have come during its outing: under water, or with time
// left to go down again.
pub fn Dive.may_go_on(self, leeway: Seconds) -> Bool {
  is_under_water(@samples[@samples.size - 1]) or @length() <= leeway
}

spec fn is_within_reach(depth: Int, step: Int) -> Bool {
  depth <= 300 or (depth <= 600 and 5 * depth <= 100 * step)
}

// The depth is a sample's at that time, or else is on the line between the samples around it. In a
// pause that begins within reach of the surface, it's the surface.
pub spec fn Dive.reads(self, time: Int, depth: Int) -> Bool {
  any at, to in @samples {
    if to.time == time {
      depth == to.depth
    } else {
      @samples.get(at - 1) is some(from)
        and from.time < time < to.time
        and depth
          == if to.time - from.time > max(2 * @step, 60) and is_within_reach(from.depth, @step) {
            0
          } else {
            from.depth + (to.depth - from.depth) * (time - from.time) / (to.time - from.time)
          }
    }
  }
}

// Draws a straight line between samples. Outside the dive, and in a surfacing that wasn't recorded,
// the depth is zero.
pub fn Dive.depth_at(self, time: Time) -> Centimeters {
  claim if @start() <= time <= @end() { @reads(time, result) } else { result == 0 }

  if time == @start() { return @samples[0].depth }
  interval = @interval_reaching(time) else return 0
  interval.depth_at(time)
}
