// The ways that a series can lie on the roster, once the operator has named some of its dives.
import ./alignment { Alignment }
import ./matching { is_fit }
import ./order
import ./recording { reading_error }
import ./schedule { Schedule }
import ./trip { Trip }
import ./units { Seconds }

// Both ends are included.
pub data Offsets { low: Seconds, high: Seconds }

fn Offsets.intersection(self, other: Offsets) -> Offsets {
  Offsets { low: max(@low, other.low), high: min(@high, other.high) }
}

// Each of the offsets keeps the series's named dives within their outings' leeway.
spec fn Offsets.are_on_time(self, trip: Trip, at: Int, leeway: Int) -> Bool {
  series = trip.series.get(at) else return false
  every pair in series.named {
    trip.roster.outings.get(pair.outing) is some(outing)
      and series.dives[pair.dive].start() - @low <= outing.start + leeway
      and series.dives[pair.dive].start() - @high >= outing.start - leeway
  }
}

// The offsets that keep each named dive within its outing's leeway, or none if no dive is named.
pub fn within_leeway(trip: Trip, at: Size, leeway: Seconds) -> Offsets? {
  claim if result is some(found) {
    found.are_on_time(trip, at, leeway)
  } else {
    trip.series[at].named.is_empty()
  }

  series = trip.series[at]
  leads = series.named.map(pair => {
    series.dives[pair.dive].start() - trip.roster.outings[pair.outing].start
  })

  Offsets { low: (try leads.max()) - leeway, high: (try leads.min()) + leeway }
}

// What a series's named dives and boat time allow between them, or none if it has neither.
fn own_offsets(trip: Trip, at: Size, leeway: Seconds) -> Offsets? {
  allowed = within_leeway(trip, at, leeway)
  checked = trip.series[at].checked_offset else return allowed
  exact = Offsets { low: checked, high: checked }
  exact.intersection(allowed else exact)
}

// Narrows those so that no dive starts plainly before one that was recorded before a reset.
fn offsets_in_order(trip: Trip, at: Size, leeway: Seconds) -> Offsets {
  claim result.are_on_time(trip, at, leeway)
  claim if trip.series[at].checked_offset is some(checked) { result.high <= checked <= result.low }

  own = own_offsets(trip, at, leeway) else panic("a dive is named")
  dives = trip.series[at].dives
  var low = own.low, high = own.high
  for other in trip.siblings(at) {
    theirs = own_offsets(trip, other, leeway) else continue
    if other < at {
      earliest = (trip.series[other].dives.last() else continue).start() - theirs.high
      high = min(high, dives[0].start() - earliest + reading_error)
    } else {
      latest = (trip.series[other].dives.first() else continue).start() - theirs.low
      low = max(low, dives[dives.size - 1].start() - latest - reading_error)
    }
  }

  Offsets { low, high }
}

fn alignments(trip: Trip, at: Size, leeway: Seconds) -> List<Alignment> {
  claim every option in result { is_fit(trip, leeway, at, option) }

  series = trip.series[at]
  outings = trip.roster.outings
  if not series.named.all(pair => outings[pair.outing].has(series.guest)) {
    panic("a dive is only named for its guest's outings")
  }

  offsets = offsets_in_order(trip, at, leeway)
  schedule = Schedule(outings, series.guest, leeway)
  found = alignment.between(series.dives, series.named, schedule, offsets.low, offsets.high)
  prove every option in found { is_fit(trip, leeway, at, option) } by {
    alignment.following_is_layout(
      option, series.dives, series.named, schedule, outings, series.guest, leeway,
    )
  }

  checked = trip.siblings(at).filter_map(other => {
    offset = try trip.series[other].checked_offset
    (
      other,
      alignment.at_offset(trip.series[other].dives, schedule, offset, trip.series[other].named),
    )
  })

  found.filter(
    option => checked.all(((other, theirs)) => order.fit_together(at, option, other, theirs))
  )
}

// Lists the different stories that a series with a named dive could tell. Each is in order with the
// boat times and named dives across its device's resets, so there's none if those can't all hold.
pub fn stories(trip: Trip, at: Size, leeway: Seconds) -> List<Alignment> {
  claim every story in result { is_fit(trip, leeway, at, story) }

  chain = (trip.siblings(at) + [at]).filter(member => trip.series[member].is_named()).sorted()
  var options = chain.map(member => alignments(trip, member, leeway))

  // Going backward leaves just the alignments that the later series can follow.
  for next in reverse 1..chain.size {
    invariant options.size == chain.size and every position, member in chain {
      every option in options[position] { is_fit(trip, leeway, member, option) }
    }

    options[next - 1] =
      options[next - 1].filter(own => options[next].any(later => order.is_in_order(own, later)))
  }

  var kept = List<Alignment>()
  for position, member in chain {
    possible = options[position].filter(own => {
      position == 0 or kept.any(earlier => order.is_in_order(earlier, own))
    })

    kept = best_of_each_story(trip, member, possible)
    if member == at { return kept }
  }

  panic("a dive is named")
}

// Of the alignments that agree, keeps the one with most outings, and then most time under water.
fn best_of_each_story(trip: Trip, at: Size, options: [Alignment]) -> List<Alignment> {
  claim every story in result { options.has(story) }

  dives = trip.series[at].dives
  alignment.distinct_stories(options.sorted_by(option => {
    (-option.pairs.size, -option.pairs.sum(pair => dives[pair.dive].length()))
  }))
}
