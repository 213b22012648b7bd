// The ways of laying a series of dives over a guest's schedule. Each comes from one clock offset,
// and not from counting dives off against outings, so a skipped outing leaves a gap.
import ./dives { Dive, are_in_order }
import ./roster { Outing }
import ./schedule { Schedule, is_due, is_listed }
import ./units { Seconds, day }

// A position in the series's dives, and one in the roster's outings.
pub data Pair { dive: Size, outing: Size }

// The offset is how far the watch is ahead of the boat's clock. Nearby ones may give the same
// pairs.
pub type Alignment { pub readonly offset: Seconds, pub readonly pairs: List<Pair> }
  // No dive has two outings, no outing has two dives, and later dives are on later outings.
  claim every later in 0..@pairs.size {
    every earlier in 0..later {
      @pairs[earlier].dive < @pairs[later].dive and @pairs[earlier].outing < @pairs[later].outing
    }
  }

spec fn is_filled(pairs: [Pair], outing: Size) -> Bool {
  any pair in pairs { pair.outing == outing }
}

// Says what an alignment of these dives on this schedule has to be.
pub spec fn Alignment.follows(self, dives: [Dive], schedule: Schedule) -> Bool {
  // The one offset puts every paired dive in its own outing's window, and in no other's.
  is_inside = every pair in @pairs {
    pair.dive < dives.size
      and any window in schedule.windows {
        window.outing == pair.outing and window.holds(dives[pair.dive].start() - @offset)
      }
      and every window in schedule.windows {
        if window.holds(dives[pair.dive].start() - @offset) { window.outing == pair.outing }
      }
  }

  // An outing is left empty only if no dive starts in its window.
  is_inside and every dive in dives {
    every window in schedule.windows {
      if window.holds(dive.start() - @offset) { is_filled(@pairs, window.outing) }
    }
  }
}

// Says the same in the roster's own terms, for one guest's outings.
pub spec fn Alignment.is_layout(
  self,
  dives: [Dive],
  outings: [Outing],
  guest: Int,
  leeway: Int,
) -> Bool {
  is_on_time = every pair in @pairs {
    pair.dive < dives.size
      and pair.outing < outings.size
      and is_listed(outings[pair.outing], guest)
      and (dives[pair.dive].start() - @offset - outings[pair.outing].start).abs() <= leeway
  }

  // An outing that a dive is due on gets a dive, and that dive gets no other outing.
  is_on_time and every position, dive in dives {
    every at in 0..outings.size {
      if is_due(outings, guest, leeway, at, dive.start() - @offset) {
        is_filled(@pairs, at)
          and every pair in @pairs { pair.dive != position or pair.outing == at }
      }
    }
  }
}

pub proof fn following_is_layout(
  chosen: Alignment,
  dives: [Dive],
  schedule: Schedule,
  outings: [Outing],
  guest: Int,
  leeway: Int,
) {
  require chosen.follows(dives, schedule), schedule.is_for(outings, guest, leeway)
  claim chosen.is_layout(dives, outings, guest, leeway)
}

// Pairs each dive with the outing whose window it starts in. If several start in one window, as
// after a false start, the longest gets it.
pub fn at_offset(dives: [Dive], schedule: Schedule, offset: Seconds) -> Alignment {
  proved require are_in_order(dives)
  claim result.offset == offset and result.follows(dives, schedule)

  windows = schedule.windows
  var pairs = List<Pair>(), next = 0
  for at, dive in dives {
    invariant every pair in pairs {
      pair.dive < at and (next == windows.size or pair.outing <= windows[next].outing)
    }

    invariant if at < dives.size {
      every window in windows[..next] { window.to < dives[at].start() - offset }
    }

    time = dive.start() - offset
    while next < windows.size and windows[next].to < time { next += 1 }
    if next == windows.size or time < windows[next].from { continue }

    outing = windows[next].outing
    if pairs.last() is some(last) and last.outing == outing {
      if dive.length() > dives[last.dive].length() { pairs[pairs.size - 1].dive = at }
    } else {
      pairs.push(Pair { dive: at, outing })
    }
  }

  Alignment { offset, pairs }
}

// Lists every alignment worth considering. Any offset can be lowered until one of its dives is at
// the very end of its window, without losing a pair, so only those offsets are tried.
pub fn candidates(dives: [Dive], schedule: Schedule) -> List<Alignment> {
  proved require are_in_order(dives)
  claim every found in result { found.follows(dives, schedule) }

  var offsets = dives.flat_map(dive => schedule.windows.map(window => dive.start() - window.to))
  offsets.sort()
  offsets.dedup()
  offsets.map(offset => at_offset(dives, schedule, offset))
}

pub fn Alignment.outing_of(self, dive: Size) -> Size? {
  @pairs.first_where(pair => pair.dive == dive)?.outing
}

pub fn Alignment.dive_on(self, outing: Size) -> Size? {
  @pairs.first_where(pair => pair.outing == outing)?.dive
}

pub fn Alignment.may_be_old_trip(self) -> Bool { @offset.abs() > 14 * day }
pub fn Alignment.has_right_date(self) -> Bool { @offset.abs() <= day }

// Two alignments agree if they have a pair in common, and put no dive on different outings. They
// then tell the same story, apart from a dive or two at the edge of a window.
pub fn Alignment.agrees_with(self, other: Alignment) -> Bool {
  @pairs.any(pair => other.pairs.has(pair))
    and @pairs.all(pair => (other.outing_of(pair.dive) else pair.outing) == pair.outing)
}

// Keeps the first of those that agree.
pub fn distinct_stories(alignments: [Alignment]) -> List<Alignment> {
  claim every story in result { alignments.has(story) }

  var stories = List<Alignment>()
  for next in alignments {
    if not stories.any(story => story.agrees_with(next)) { stories.push(next) }
  }

  stories
}
