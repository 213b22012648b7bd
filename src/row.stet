// What a logbook says of one dive, which may be pieced together from several computers.
import ./dives { Coverage, Dive, surface_depth }
import ./log { DatedDive }
import ./units { Centimeters, Seconds, Time }

pub data Summary {
  start: Time,
  end: Time,
  max_depth: Centimeters,
  average_depth: Centimeters,
  surfacings: Int,
  starts_at_depth: Bool,
  is_cut_short: Bool,
  has_hole: Bool,
}

// The first part is the recording that's logged. The others are used where it has no depth.
pub type Row { pub readonly parts: List<DatedDive>, pub readonly summary: Summary }
  where parts.size > 0
  claim every part in @parts { @summary.covers(part) }

spec fn Summary.covers(self, part: DatedDive) -> Bool {
  @start <= part.dive.start() - part.offset
    and part.dive.end() - part.offset <= @end
    and every sample in part.dive.samples { sample.depth <= @max_depth }
}

// The time from one sample to the next, whichever parts they're in, and the part that knows most
// about it.
data Leg { from: Time, to: Time, part: Size, coverage: Coverage }

// The times are the watch's, less the offset.
pub fn Summary.new(dive: Dive, offset: Seconds = 0) -> Summary {
  Summary {
    start: dive.start() - offset,
    end: dive.end() - offset,
    max_depth: dive.max_depth(),
    average_depth: dive.average_depth(),
    surfacings: dive.surfacings(),
    starts_at_depth: dive.starts_at_depth(),
    is_cut_short: dive.is_cut_short(),
    has_hole: dive.has_hole(),
  }
}

pub fn Summary.length(self) -> Seconds { @end - @start }

// Each part has to overlap an earlier one.
pub fn Row.new(take parts: List<DatedDive>) -> Row {
  claim result.parts == old parts

  summary = if parts is [only] { Summary(only.dive, only.offset) } else { join(parts) }
  Row { parts, summary }
}

pub fn Row.outing(self) -> Size? { @parts[0].outing }
pub fn Row.series(self) -> Size { @parts[0].series }

// Says whether the dive may have begun before a reset, in a dive that's unmatched.
pub fn Row.is_resumed(self) -> Bool {
  @parts.all(part => part.start() > @summary.start or part.is_resumed)
}

// Returns how much time another computer recorded that the logged recording lacks.
pub fn time_added(logged: DatedDive, other: DatedDive) -> Seconds {
  added = legs_of([logged, other]).filter(leg => leg.part == 1 and leg.coverage is :recorded)
  added.sum(leg => leg.to - leg.from)
}

fn join(parts: [DatedDive]) -> Summary {
  claim every part in parts { result.covers(part) }

  start = parts.map(part => part.start()).min() else panic("a row has a part")
  end = parts.map(part => part.end()).max() else panic("a row has a part")
  max_depth = parts.map(part => part.dive.max_depth()).max() else panic("a row has a part")
  legs = legs_of(parts)
  twice_area = legs.sum(leg => {
    if leg.coverage is :surfaced { return 0 }
    (parts[leg.part].depth_at(leg.from) + parts[leg.part].depth_at(leg.to)) * (leg.to - leg.from)
  })

  Summary {
    start,
    end,
    max_depth,
    average_depth: if start == end { max_depth } else { twice_area / (2 * (end - start)) },
    surfacings: count_surfacings(parts, legs),
    starts_at_depth: parts.all(part => part.start() > start or part.dive.starts_at_depth()),
    is_cut_short: parts.all(part => part.end() < end or part.dive.is_cut_short()),
    has_hole: legs.any(leg => leg.coverage is :lost),
  }
}

// Leaves out any time between parts that don't overlap.
fn legs_of(parts: [DatedDive]) -> List<Leg> {
  var times = parts.flat_map(part => part.dive.samples.map(sample => sample.time - part.offset))
  times.sort()
  times.dedup()

  var legs = List<Leg>()
  for at in 1..times.size {
    (from, to) = (times[at - 1], times[at])
    var best: Leg? = none
    for part, dated in parts {
      coverage = dated.coverage_after(from) else continue
      if best is some(leg) and Int(leg.coverage) <= Int(coverage) { continue }
      best = Leg { from, to, part, coverage }
    }

    if best is some(leg) { legs.push(leg) }
  }

  legs
}

// One part may show the diver coming up, and another going down again. It's no surfacing, though,
// if one just ends a little before another.
fn count_surfacings(parts: [DatedDive], legs: [Leg]) -> Int {
  var count = 0, was_up = false
  for leg in legs {
    part = parts[leg.part]
    is_up = was_up or leg.coverage is :surfaced or part.depth_at(leg.from) <= surface_depth
    ends_under_water = part.depth_at(leg.to) > surface_depth
    if is_up and ends_under_water { count += 1 }
    was_up = not ends_under_water and leg.to < part.end()
  }

  count
}
