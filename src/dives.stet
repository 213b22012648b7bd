// Cuts a recording into dives, and joins those with only a brief surfacing between them.
import ./recording { Sample, Stretch }
import ./units { Centimeters, Depth, Seconds, Time, minute }

// Waves move a computer that's at the surface by about this much.
const surface_depth = 100

// A dip that's both shallower and shorter than this, such as a look at the mooring, isn't a dive.
const dip_depth = 300
const dip_length = 3 * minute

// A sound recording's last sample is no deeper than this, even if samples are a minute apart.
const safety_stop_depth = 600

// A surface sample that comes later than this doesn't say when the diver came up.
const longest_last_step = 5 * minute

// The samples from the first one under water to the first one back at the surface, if there is one.
// Their times are by the watch.
pub type Dive { pub readonly samples: List<Sample> } where samples.size > 0
  claim every at in 1..@samples.size { @samples[at - 1].time < @samples[at].time }

// The positions of a dive's first and last samples under water.
data Span { first: Size, last: Size }

fn is_under_water(sample: Sample) -> Bool { sample.depth > surface_depth }

// A dive ends when its diver isn't seen under water for longer than `surfacing`. Many computers
// record nothing at the surface, so a gap in the recording counts too.
pub fn cut(stretch: Stretch, surfacing: Seconds) -> List<Dive> {
  dives = find_spans(stretch.samples, surfacing).map(span => dive_in(stretch, span))
  dives.filter(dive => dive.max_depth() >= dip_depth or dive.length() >= dip_length)
}

fn find_spans(samples: [Sample], surfacing: Seconds) -> List<Span> {
  // Each span begins and ends under water.
  claim every span in result {
    span.first <= span.last < samples.size
      and is_under_water(samples[span.first])
      and is_under_water(samples[span.last])
  }

  // No time under water is left out.
  claim every at, sample in samples {
    if is_under_water(sample) {
      any span in result { span.first <= at <= span.last }
    }
  }

  // Spans don't overlap, and a brief surfacing never splits one.
  claim every at in 1..result.size {
    result[at - 1].last < result[at].first
      and samples[result[at].first].time - samples[result[at - 1].last].time > surfacing
  }

  var spans = List<Span>()
  for at, sample in samples {
    if not is_under_water(sample) { continue }
    if spans.last() is some(latest) and sample.time - samples[latest.last].time <= surfacing {
      spans[spans.size - 1].last = at
    } else {
      spans.push(Span { first: at, last: at })
    }
  }

  spans
}

fn dive_in(stretch: Stretch, span: Span) -> Dive {
  samples = stretch.samples
  var kept = copy samples[span.first..span.last + 1]
  if samples.get(span.last + 1) is some(next)
      and not is_under_water(next)
      and next.time - samples[span.last].time <= longest_last_step {
    kept.push(next)
  }

  Dive { samples: kept }
}

pub fn Dive.start(self) -> Time { @samples[0].time }
pub fn Dive.end(self) -> Time { @samples[@samples.size - 1].time }
pub fn Dive.length(self) -> Seconds { @end() - @start() }

pub fn Dive.max_depth(self) -> Depth {
  @samples.map(sample => sample.depth).max() else panic("a dive has a sample")
}

// The average is over time, since samples needn't be evenly spaced.
pub fn Dive.average_depth(self) -> Centimeters {
  if @length() == 0 { return @samples[0].depth }
  var twice_area = 0
  for at in 1..@samples.size {
    (from, to) = (@samples[at - 1], @samples[at])
    twice_area += (from.depth + to.depth) * (to.time - from.time)
  }

  twice_area / (2 * @length())
}

// Counts the times that the diver came up and went down again.
pub fn Dive.surfacings(self) -> Int {
  var count = 0
  for at in 1..@samples.size {
    if is_under_water(@samples[at]) and not is_under_water(@samples[at - 1]) { count += 1 }
  }

  count
}

// Says whether the recording stops well below the surface, as when a battery dies.
pub fn Dive.is_cut_short(self) -> Bool { @samples[@samples.size - 1].depth > safety_stop_depth }

// Draws a straight line between samples. Before and after the dive, the depth is zero.
pub fn Dive.depth_at(self, time: Time) -> Centimeters {
  if not @start() <= time <= @end() { return 0 }
  at = @samples.partition_point(sample => sample.time < time)
  to = @samples[at]
  if to.time == time { return to.depth }
  from = @samples[at - 1]
  from.depth + (to.depth - from.depth) * (time - from.time) / (to.time - from.time)
}
