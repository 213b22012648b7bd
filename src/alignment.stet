// The ways of laying a series of dives over a guest's schedule. Each comes from one clock offset,
// and not from counting dives off against outings, so a skipped outing leaves a gap.
import ./dives { Dive, are_in_order }
import ./roster { Outing }
import ./schedule { Schedule, is_due, is_listed }
import ./units { Seconds, day }

// A position in the series's dives, and one in the roster's outings.
pub data Pair { dive: Size, outing: Size }

// Says whether these are two dives on two outings, with the later dive on the later outing.
pub fn Pair.is_in_order_with(self, other: Pair) -> Bool {
  (@dive < other.dive and @outing < other.outing) or (@dive > other.dive and @outing > other.outing)
}

pub spec fn are_consistent(named: [Pair]) -> Bool {
  every a in named {
    every b in named { a == b or a.is_in_order_with(b) }
  }
}

// No named pair has this dive or this outing, or lies between the two.
spec fn is_free(named: [Pair], dive: Int, outing: Int) -> Bool {
  every pair in named {
    (dive < pair.dive and outing < pair.outing) or (dive > pair.dive and outing > pair.outing)
  }
}

// The offset is how far the watch is ahead of the boat's clock. Nearby ones may give the same
// pairs.
pub type Alignment { pub readonly offset: Seconds, pub readonly pairs: List<Pair> }
  // No dive has two outings, no outing has two dives, and later dives are on later outings.
  claim every later in 0..@pairs.size {
    every earlier in 0..later {
      @pairs[earlier].dive < @pairs[later].dive and @pairs[earlier].outing < @pairs[later].outing
    }
  }

spec fn is_filled(pairs: [Pair], outing: Size) -> Bool {
  any pair in pairs { pair.outing == outing }
}

// Says what an alignment of these dives on this schedule has to be, around the pairs that the
// operator named.
pub spec fn Alignment.follows(self, dives: [Dive], named: [Pair], schedule: Schedule) -> Bool {
  has_named = every pair in named { pair.dive >= dives.size or @pairs.has(pair) }

  // The one offset puts every other paired dive in its own outing's window, and in no other's.
  is_inside = every pair in @pairs {
    named.has(pair)
      or (pair.dive < dives.size
        and any window in schedule.windows {
          window.outing == pair.outing and window.holds(dives[pair.dive].start() - @offset)
        }
        and every window in schedule.windows {
          if window.holds(dives[pair.dive].start() - @offset) { window.outing == pair.outing }
        })
  }

  // An outing is left empty only if no dive that's free to take it starts in its window.
  has_named and is_inside and every position, dive in dives {
    every window in schedule.windows {
      if window.holds(dive.start() - @offset) and is_free(named, position, window.outing) {
        is_filled(@pairs, window.outing)
      }
    }
  }
}

pub spec fn are_on_time(
  pairs: [Pair],
  dives: [Dive],
  offset: Int,
  outings: [Outing],
  guest: Int,
  leeway: Int,
) -> Bool {
  every pair in pairs {
    pair.dive < dives.size
      and pair.outing < outings.size
      and is_listed(outings[pair.outing], guest)
      and (dives[pair.dive].start() - offset - outings[pair.outing].start).abs() <= leeway
  }
}

// Says the same as `follows` in the roster's own terms, for one guest's outings.
pub spec fn Alignment.is_layout(
  self,
  dives: [Dive],
  named: [Pair],
  outings: [Outing],
  guest: Int,
  leeway: Int,
) -> Bool {
  is_on_time = are_on_time(@pairs, dives, @offset, outings, guest, leeway)
  has_named = every pair in named { pair.dive >= dives.size or @pairs.has(pair) }

  // An outing that a dive is due on gets a dive, and that dive gets no other outing, unless a named
  // pair rules that out.
  is_on_time and has_named and every position, dive in dives {
    every at in 0..outings.size {
      if is_due(outings, guest, leeway, at, dive.start() - @offset) {
        (is_filled(@pairs, at) or not is_free(named, position, at)) and every pair in @pairs {
          pair.dive != position or pair.outing == at or named.has(pair)
        }
      }
    }
  }
}

pub proof fn following_is_layout(
  chosen: Alignment,
  dives: [Dive],
  named: [Pair],
  schedule: Schedule,
  outings: [Outing],
  guest: Int,
  leeway: Int,
) {
  require chosen.follows(dives, named, schedule), schedule.is_for(outings, guest, leeway)
  require are_on_time(named, dives, chosen.offset, outings, guest, leeway)
  claim chosen.is_layout(dives, named, outings, guest, leeway)
}

// Pairs each dive with the outing whose window it starts in. If several start in one window, as
// after a false start, the longest gets it. The named pairs are kept, and any that would clash with
// one isn't made.
pub fn at_offset(
  dives: [Dive],
  schedule: Schedule,
  offset: Seconds,
  named: [Pair] = [],
) -> Alignment {
  proved require are_in_order(dives) and are_consistent(named)
  claim result.offset == offset and result.follows(dives, named, schedule)

  windows = schedule.windows
  var pairs = List<Pair>(), next = 0
  for at, dive in dives {
    invariant every pair in pairs {
      pair.dive < at
        and (named.has(pair) or next == windows.size or pair.outing <= windows[next].outing)
    }

    invariant every pair in pairs { named.has(pair) or is_free(named, pair.dive, pair.outing) }

    invariant if at < dives.size {
      every window in windows[..next] { window.to < dives[at].start() - offset }
    }

    if named.first_where(pair => pair.dive == at) is some(pair) {
      pairs.push(pair)
      continue
    }

    time = dive.start() - offset
    while next < windows.size and windows[next].to < time { next += 1 }
    if next == windows.size or time < windows[next].from { continue }

    outing = windows[next].outing
    if not named.all(pair => pair.is_in_order_with(Pair { dive: at, outing })) { continue }

    if pairs.last() is some(last) and last.outing == outing {
      if dive.length() > dives[last.dive].length() { pairs[pairs.size - 1].dive = at }
    } else {
      pairs.push(Pair { dive: at, outing })
    }
  }

  Alignment { offset, pairs }
}

// Lists every alignment worth considering. Any offset can be lowered until one of its dives is at
// the very end of its window, without losing a pair, so only those offsets are tried.
pub fn candidates(dives: [Dive], schedule: Schedule) -> List<Alignment> {
  proved require are_in_order(dives)
  claim every found in result { found.follows(dives, [], schedule) }

  var offsets = dives.flat_map(dive => schedule.windows.map(window => dive.start() - window.to))
  offsets.sort()
  offsets.dedup()
  offsets.map(offset => at_offset(dives, schedule, offset))
}

// Lists every alignment with an offset from `low` to `high`. The pairs only change where a dive
// enters a window or leaves one.
pub fn between(
  dives: [Dive],
  named: [Pair],
  schedule: Schedule,
  low: Seconds,
  high: Seconds,
) -> List<Alignment> {
  proved require are_in_order(dives) and are_consistent(named)
  claim every found in result {
    low <= found.offset <= high and found.follows(dives, named, schedule)
  }

  var offsets: List<Seconds> = [low]
  for dive in dives {
    for window in schedule.windows {
      offsets.extend([dive.start() - window.to, dive.start() - window.from + 1])
    }
  }

  offsets
    .filter(offset => low <= offset <= high)
    .sorted()
    .map(offset => at_offset(dives, schedule, offset, named))
}

pub fn Alignment.outing_of(self, dive: Size) -> Size? {
  @pairs.first_where(pair => pair.dive == dive)?.outing
}

pub fn Alignment.dive_on(self, outing: Size) -> Size? {
  @pairs.first_where(pair => pair.outing == outing)?.dive
}

pub fn Alignment.may_be_old_trip(self) -> Bool { @offset.abs() > 14 * day }
pub fn Alignment.has_right_date(self) -> Bool { @offset.abs() <= day }

// Two alignments agree if they have a pair in common, and put no dive on different outings. They
// then tell the same story, apart from a dive or two at the edge of a window.
pub fn Alignment.agrees_with(self, other: Alignment) -> Bool {
  @pairs.any(pair => other.pairs.has(pair))
    and @pairs.all(pair => (other.outing_of(pair.dive) else pair.outing) == pair.outing)
}

// Keeps the first of those that agree.
pub fn distinct_stories(alignments: [Alignment]) -> List<Alignment> {
  claim every story in result { alignments.has(story) }

  var stories = List<Alignment>()
  for next in alignments {
    if not stories.any(story => story.agrees_with(next)) { stories.push(next) }
  }

  stories
}
