// What a logbook says of one dive, which may be pieced together from several computers.
import ./dives { Dive, surface_depth }
import ./log { DatedDive }
import ./merging { Leg, MergedDive }
import ./units { Centimeters, Seconds, Time }

pub data Summary {
  start: Time,
  end: Time,
  max_depth: Centimeters,
  average_depth: Centimeters,
  surfacings: Int,
  starts_at_depth: Bool,
  is_cut_short: Bool,
  has_hole: Bool,
}

pub type Row { pub readonly merged: MergedDive, pub readonly summary: Summary }
  claim every part in @merged.parts() { @summary.covers(part) }

spec fn Summary.covers(self, part: DatedDive) -> Bool {
  @start <= part.dive.start() - part.offset
    and part.dive.end() - part.offset <= @end
    and every sample in part.dive.samples { sample.depth <= @max_depth }
}

// The times are the watch's, less the offset.
pub fn Summary.new(dive: Dive, offset: Seconds = 0) -> Summary {
  Summary {
    start: dive.start() - offset,
    end: dive.end() - offset,
    max_depth: dive.max_depth(),
    average_depth: dive.average_depth(),
    surfacings: dive.surfacings(),
    starts_at_depth: dive.starts_at_depth(),
    is_cut_short: dive.is_cut_short(),
    has_hole: dive.has_hole,
  }
}

pub fn Summary.length(self) -> Seconds { @end - @start }

pub fn Row.new(take merged: MergedDive) -> Row {
  claim result.merged == old merged

  summary = if merged.supplements.is_empty() {
    Summary(merged.logged.dive, merged.logged.offset)
  } else {
    join(merged)
  }

  Row { merged, summary }
}

pub fn Row.outing(self) -> Size? { @merged.logged.outing }
pub fn Row.series(self) -> Size { @merged.logged.series }

// Says whether the dive may have begun before a reset, in a dive that's unmatched.
pub fn Row.is_resumed(self) -> Bool {
  @merged.recordings().all(part => part.start() > @summary.start or part.is_resumed)
}

fn join(merged: MergedDive) -> Summary {
  claim every part in merged.parts() { result.covers(part) }

  parts = merged.recordings()
  start = parts.map(part => part.start()).min() else panic("a row has a part")
  end = parts.map(part => part.end()).max() else panic("a row has a part")
  max_depth = parts.map(part => part.dive.max_depth()).max() else panic("a row has a part")
  legs = merged.legs()
  twice_area = legs.sum(leg => {
    if leg.coverage is :surfaced { return 0 }
    part = merged.recording_of(leg)
    (part.depth_at(leg.from) + part.depth_at(leg.to)) * (leg.to - leg.from)
  })

  Summary {
    start,
    end,
    max_depth,
    average_depth: if start == end { max_depth } else { twice_area / (2 * (end - start)) },
    surfacings: count_surfacings(merged, legs),
    starts_at_depth: parts.all(part => part.start() > start or part.dive.starts_at_depth()),
    is_cut_short: parts.all(part => part.end() < end or part.dive.is_cut_short()),
    has_hole: legs.any(leg => leg.coverage is :hole),
  }
}

// One part may show the diver coming up, and another going down again. It's no surfacing, though,
// if one just ends a little before another.
fn count_surfacings(merged: MergedDive, legs: [Leg]) -> Int {
  var count = 0, was_up = false
  for leg in legs {
    part = merged.recording_of(leg)
    is_up = was_up or leg.coverage is :surfaced or part.depth_at(leg.from) <= surface_depth
    ends_under_water = part.depth_at(leg.to) > surface_depth
    if is_up and ends_under_water { count += 1 }
    was_up = not ends_under_water and leg.to < part.end()
  }

  count
}
