// Finds where two divers stayed far apart in depth.
import ./log { DatedDive }
import ./units { Centimeters, Seconds, Time }

// Partners who come within the limit for no longer than this haven't found each other again.
const longest_reunion = 30

// The depths are the two divers' when they were furthest apart.
pub data Drift { start: Time, length: Seconds, depths: (Centimeters, Centimeters) }

// The first and last seconds of a spell apart.
data Spell { first: Size, last: Size }

// Compares two divers from `from` to `to`, by the boat's clock.
pub fn find(
  first: [DatedDive],
  second: [DatedDive],
  from: Time,
  to: Time,
  apart: Centimeters,
  shortest: Seconds,
) -> List<Drift> {
  (own, theirs) = (track(first, from, to), track(second, from, to))
  differences = List.filled_by(own.size, at => {
    if own[at] is some(a) and theirs[at] is some(b) { (a - b).abs() } else { 0 }
  })

  long_spells(differences, apart, shortest).map(spell => {
    peak = differences[spell.first..spell.last + 1].find_max_by(difference => difference)
      else panic("a spell lasts at least a second")
    (some(a), some(b)) = (own[spell.first + peak], theirs[spell.first + peak])
      else panic("depths that differ are both known")
    Drift { start: from + spell.first, length: spell.last + 1 - spell.first, depths: (a, b) }
  })
}

// Says whether the diver's depth is known at every second from `from` to `to`.
pub fn is_recorded(dives: [DatedDive], from: Time, to: Time) -> Bool {
  not dives.any(dated => dated.dive.is_cut_short()) or not track(dives, from, to).has(none)
}

// A diver's depth at each second. Outside a dive they're at the surface, but once a recording stops
// at depth, nothing is known until the next one starts.
fn track(dives: [DatedDive], from: Time, to: Time) -> List<Centimeters?> {
  nearby = dives.filter(dated => dated.start() <= to and dated.end() >= from)
  List.filled_by(to + 1 - from, at => {
    time = from + at
    if nearby.first_where(dated => dated.start() <= time <= dated.end()) is some(dated) {
      return dated.dive.depth_at(time + dated.offset)
    }

    latest = nearby.filter(dated => dated.end() < time).max_by(dated => dated.end()) else return 0
    if latest.dive.is_cut_short() { none } else { 0 }
  })
}

spec fn is_apart(differences: [Centimeters], first: Int, last: Int, apart: Int) -> Bool {
  every at, difference in differences {
    if first <= at <= last { difference > apart }
  }
}

// The divers are apart at some point in any 31 seconds of the spell.
spec fn has_no_reunion(differences: [Centimeters], spell: Spell, apart: Int) -> Bool {
  every from in spell.first..spell.last + 1 {
    any at, difference in differences {
      from <= at <= min(from + 30, spell.last) and difference > apart
    }
  }
}

// There's a difference for each second.
fn long_spells(differences: [Centimeters], apart: Centimeters, shortest: Seconds) -> List<Spell> {
  // Each spell is long, and begins and ends with the divers apart.
  claim every spell in result {
    spell.first <= spell.last < differences.size
      and spell.last + 1 - spell.first >= shortest
      and differences[spell.first] > apart
      and differences[spell.last] > apart
  }

  // No spell runs across a long time together.
  claim every spell in result { has_no_reunion(differences, spell, apart) }

  // No long time apart is missed, or reported in part.
  claim every last in 0..differences.size {
    every first in 0..last + 1 {
      if last + 1 - first >= shortest and is_apart(differences, first, last, apart) {
        any spell in result { spell.first <= first and last <= spell.last }
      }
    }
  }

  var spells = List<Spell>()
  for at, difference in differences {
    invariant every spell in spells {
      spell.first <= spell.last < at
        and differences[spell.first] > apart
        and differences[spell.last] > apart
    }

    invariant every spell in spells { has_no_reunion(differences, spell, apart) }

    invariant every last in 0..at {
      every first in 0..last + 1 {
        if is_apart(differences, first, last, apart) {
          any spell in spells { spell.first <= first and last <= spell.last }
        }
      }
    }

    invariant every first in 0..at {
      if is_apart(differences, first, at - 1, apart) {
        spells.last() is some(latest) and latest.first <= first and latest.last == at - 1
      }
    }

    if difference <= apart { continue }
    if spells.last() is some(latest) and at - latest.last - 1 <= longest_reunion {
      spells[spells.size - 1].last = at
    } else {
      spells.push(Spell { first: at, last: at })
    }
  }

  spells.filter(spell => spell.last + 1 - spell.first >= shortest)
}
