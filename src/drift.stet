// Finds where two divers stayed far apart in depth.
import ./log { DatedDive }
import ./units { Centimeters, Seconds, Time }

// Partners who come within the limit for no longer than this haven't found each other again.
const longest_reunion = 30

// The depths are the two divers' when they were furthest apart.
pub data Drift { start: Time, length: Seconds, depths: (Centimeters, Centimeters) }

// The first and last seconds of a spell apart.
data Spell { first: Size, last: Size }

// A diver's depth at one time, or why it isn't known.
type Reading = known(Centimeters) | stopped | not_started

// One of the diver's computers has this depth at this time by the boat's clock, or none has a dive
// then and it's the surface.
spec fn is_at(dives: [DatedDive], time: Int, depth: Int) -> Bool {
  (any dated in dives { dated.dive.reads(time + dated.offset, depth) })
    or (depth == 0 and every dated in dives {
      not dated.dive.start() <= time + dated.offset <= dated.dive.end()
    })
}

// Two divers are far apart at this time by some two of their computers.
spec fn may_be_apart(first: [DatedDive], second: [DatedDive], time: Int, apart: Int) -> Bool {
  any a: Int {
    any b: Int {
      is_at(first, time, a) and is_at(second, time, b) and (a - b).abs() > apart
    }
  }
}

// They're far apart all this time, whichever of their computers is read.
spec fn stay_apart(
  first: [DatedDive],
  second: [DatedDive],
  start: Int,
  end: Int,
  apart: Int,
) -> Bool {
  every time in start..end + 1 {
    every a: Int {
      every b: Int {
        if is_at(first, time, a) and is_at(second, time, b) { (a - b).abs() > apart }
      }
    }
  }
}

// The divers are apart at the drift's start, and at some point in any 31 seconds up to its end.
spec fn Drift.is_real(self, first: [DatedDive], second: [DatedDive], apart: Int) -> Bool {
  may_be_apart(first, second, @start, apart) and every time in @start..@start + @length {
    is_soon_apart(first, second, time, min(time + 30, @start + @length - 1), apart)
  }
}

spec fn is_soon_apart(
  first: [DatedDive],
  second: [DatedDive],
  start: Int,
  end: Int,
  apart: Int,
) -> Bool {
  any time in start..end + 1 { may_be_apart(first, second, time, apart) }
}

// Compares two divers on an outing, from `from` to `to`, by the boat's clock.
pub fn find(
  first: [DatedDive],
  second: [DatedDive],
  outing: Size,
  from: Time,
  to: Time,
  apart: Centimeters,
  shortest: Seconds,
) -> List<Drift> {
  require from <= to, apart >= 0

  // No long time apart is missed, or reported in part, unless a depth isn't known.
  claim if is_recorded(first, outing, from, to) and is_recorded(second, outing, from, to) {
    every end in from..to + 1 {
      every start in from..end + 1 {
        if end + 1 - start >= shortest and stay_apart(first, second, start, end, apart) {
          any drift in result { drift.start <= start and end < drift.start + drift.length }
        }
      }
    }
  }

  claim every drift in result {
    drift.length >= shortest and drift.is_real(first, second, apart)
  }

  (own, theirs) = (track(first, outing, from, to), track(second, outing, from, to))
  differences = List.filled_by(own.size, at => {
    if own[at] is :known(a) and theirs[at] is :known(b) { (a - b).abs() } else { 0 }
  })

  spells = long_spells(differences, apart, shortest)
  drifts = spells.map(spell => {
    peak = differences[spell.first..spell.last + 1].find_max_by(difference => difference)
      else panic("a spell lasts at least a second")
    (:known(a), :known(b)) = (own[spell.first + peak], theirs[spell.first + peak])
      else panic("depths that differ are both known")
    Drift { start: from + spell.first, length: spell.last + 1 - spell.first, depths: (a, b) }
  })

  prove every at, drift in drifts { drift.is_real(first, second, apart) } by {
    spell_is_real(first, second, from, apart, differences, spells[at], drift)
  }

  prove every end in from..to + 1 {
    every start in from..end + 1 {
      if are_known(own)
          and are_known(theirs)
          and end + 1 - start >= shortest
          and stay_apart(first, second, start, end, apart) {
        any drift in drifts { drift.start <= start and end < drift.start + drift.length }
      }
    }
  } by {
    prove every at, difference in differences {
      if start - from <= at <= end - from { difference > apart }
    }

    prove is_apart(differences, start - from, end - from, apart)
  }

  drifts
}

spec fn are_known(readings: [Reading]) -> Bool {
  every reading in readings { reading is :known(_) }
}

// Says whether the diver's depth is known at every second from `from` to `to`.
pub fn is_recorded(dives: [DatedDive], outing: Size, from: Time, to: Time) -> Bool {
  require from <= to
  claim result == are_known(track(dives, outing, from, to))

  not dives.any(dated => dated.is_incomplete())
    or track(dives, outing, from, to).all(reading => reading is :known(_))
}

// Says whether a stop at depth, or a reset, leaves some of that time unknown.
pub fn is_interrupted(dives: [DatedDive], outing: Size, from: Time, to: Time) -> Bool {
  track(dives, outing, from, to).has(:stopped)
}

// A recording stopped at depth before this time, and none has run since. A dive on an outing is
// taken to be over, though, if it stopped before the dives that are compared began, at `from`.
spec fn follows_stop(dives: [DatedDive], from: Int, time: Int) -> Bool {
  any stop in dives {
    end = stop.dive.end() - stop.offset
    stop.dive.is_cut_short()
      and end < time
      and (stop.outing is none or from <= end)
      and every other in dives {
        other == stop
          or other.dive.end() - other.offset < end
          or time < other.dive.start() - other.offset
      }
  }
}

// No recording runs from this time until one starts at depth, which isn't on a later outing.
spec fn precedes_late_start(dives: [DatedDive], outing: Size, time: Int) -> Bool {
  any late in dives {
    start = late.dive.start() - late.offset
    time < start and (late.outing else outing) <= outing and every other in dives {
      other.dive.end() - other.offset < time
        or start < other.dive.start() - other.offset
        or (start == other.dive.start() - other.offset and other.dive.starts_at_depth())
    }
  }
}

// A diver's depth at each second. Outside a dive they're at the surface, but once a recording stops
// at depth, nothing is known until the next one starts. Nor is it in a hole, or where an
// unmatched part of the dive may be, or from whatever was last recorded until a start at depth.
fn track(dives: [DatedDive], outing: Size, from: Time, to: Time) -> List<Reading> {
  claim result.size == to + 1 - from
  claim every at, reading in result {
    match reading {
      :known(depth) => is_at(dives, from + at, depth)
      :stopped | :not_started => any dated in dives { dated.is_incomplete() }
    }
  }

  // The time that a stop or a start at depth leaves out is never given a depth, even the surface.
  claim every at, reading in result {
    if follows_stop(dives, from, from + at) { reading is not :known(_) }
  }

  claim every at, reading in result {
    if precedes_late_start(dives, outing, from + at) { reading is not :known(_) }
  }

  nearby = dives.filter(dated => dated.start() <= to and dated.end() >= from)
  is_left_open = follows_open_dive(dives, from)
  missed = missed_starts(dives, outing)
  List.filled_by(to + 1 - from, at => {
    time = from + at
    depth = depth_at(nearby, time) else return :stopped
    is_missed = missed.any(start => (start.last_recorded else time - 1) < time < start.time)
    if is_missed { return :not_started }
    if is_left_open and nearby.all(dated => time < dated.start()) { return :stopped }
    :known(depth)
  })
}

// Says whether the last dive before this time stops at depth and is on no outing. It may then be a
// false start that's still going on.
fn follows_open_dive(dives: [DatedDive], time: Time) -> Bool {
  last = dives.filter(dated => dated.end() < time).max_by(dated => dated.end()) else return false
  last.outing is none and last.dive.is_cut_short()
}

// This takes each dive to begin with its recording, unless a reset may have split it.
fn depth_at(dives: [DatedDive], time: Time) -> Centimeters? {
  recorded = dives.first_where(dated => {
    dated.start() <= time <= dated.end() and not dated.dive.has_hole_at(time + dated.offset)
  })

  if recorded is some(dated) { return dated.dive.depth_at(time + dated.offset) }
  if dives.any(dated => dated.start() <= time <= dated.end()) { return none }
  if dives.any(dated => dated.is_resumed and time < dated.start()) { return none }
  latest = dives.filter(dated => dated.end() < time).max_by(dated => dated.end()) else return 0
  if latest.has_unknown_end() { none } else { 0 }
}

// When a recording starts at depth, and how far any of the diver's computers had followed them.
data MissedStart { time: Time, last_recorded: Time? }

// A dive on a later outing is taken not to have begun during this one.
fn missed_starts(dives: [DatedDive], outing: Size) -> List<MissedStart> {
  claim every time: Int {
    if precedes_late_start(dives, outing, time) {
      any start in result { (start.last_recorded else time - 1) < time < start.time }
    }
  }

  claim result.is_empty() or any dated in dives { dated.dive.starts_at_depth() }

  so_far = dives.filter(dated => (dated.outing else outing) <= outing)
  so_far.filter(dated => dated.dive.starts_at_depth()).map(late => MissedStart {
    time: late.start(),
    last_recorded: dives.filter_map(dated => dated.recorded_until(late.start())).max(),
  })
}

spec fn is_apart(differences: [Centimeters], first: Int, last: Int, apart: Int) -> Bool {
  every at, difference in differences {
    if first <= at <= last { difference > apart }
  }
}

// The divers are apart at some point in any 31 seconds of the spell.
spec fn has_no_reunion(differences: [Centimeters], spell: Spell, apart: Int) -> Bool {
  every from in spell.first..spell.last + 1 {
    is_ever_apart(differences, from, min(from + 30, spell.last), apart)
  }
}

spec fn is_ever_apart(differences: [Centimeters], first: Int, last: Int, apart: Int) -> Bool {
  any at, difference in differences { first <= at <= last and difference > apart }
}

// There's a difference for each second.
fn long_spells(differences: [Centimeters], apart: Centimeters, shortest: Seconds) -> List<Spell> {
  // Each spell is long, and begins and ends with the divers apart.
  claim every spell in result {
    spell.first <= spell.last < differences.size
      and spell.last + 1 - spell.first >= shortest
      and differences[spell.first] > apart
      and differences[spell.last] > apart
  }

  // No spell runs across a long time together.
  claim every spell in result { has_no_reunion(differences, spell, apart) }

  // No long time apart is missed, or reported in part.
  claim every last in 0..differences.size {
    every first in 0..last + 1 {
      if last + 1 - first >= shortest and is_apart(differences, first, last, apart) {
        any spell in result { spell.first <= first and last <= spell.last }
      }
    }
  }

  var spells = List<Spell>()
  for at, difference in differences {
    invariant every spell in spells {
      spell.first <= spell.last < at
        and differences[spell.first] > apart
        and differences[spell.last] > apart
    }

    invariant every spell in spells { has_no_reunion(differences, spell, apart) }

    invariant every first in 0..at {
      if is_apart(differences, first, at - 1, apart) {
        spells.last() is some(latest) and latest.first <= first and latest.last == at - 1
      }
    }

    if difference <= apart { continue }
    if spells.last() is some(latest) and at - latest.last - 1 <= longest_reunion {
      spells[spells.size - 1].last = at
    } else {
      spells.push(Spell { first: at, last: at })
    }
  }

  spells.filter(spell => spell.last + 1 - spell.first >= shortest)
}

proof fn spell_is_real(
  first: [DatedDive],
  second: [DatedDive],
  from: Int,
  apart: Int,
  differences: [Centimeters],
  spell: Spell,
  drift: Drift,
) {
  require every at, difference in differences {
    if difference > apart { may_be_apart(first, second, from + at, apart) }
  }

  require spell.first < differences.size,
    differences[spell.first] > apart,
    has_no_reunion(differences, spell, apart)
  require drift.start == from + spell.first, drift.length == spell.last + 1 - spell.first
  claim drift.is_real(first, second, apart)

  prove every time in drift.start..drift.start + drift.length {
    is_soon_apart(first, second, time, min(time + 30, drift.start + drift.length - 1), apart)
  } by {
    prove is_ever_apart(differences, time - from, min(time - from + 30, spell.last), apart)
  }
}
