// Works out one clock offset for each series that was matched. The roster's times are only good to
// some minutes, which is too rough for comparing depths. So partners' watches are first set against
// each other by their profiles, and then each such group is set as a whole against the boat's
// clock, or against the roster if none of its watches was checked. Profiles can't tell a watch
// that's wrong from a diver who went down late, so they may only fine-tune a watch that was
// checked.
import ./alignment { Alignment }
import ./recording { reading_error }
import ./shape
import ./trip { Series, Trip }
import ./units { Seconds, minute }

// Two watches that were each checked to the minute can still disagree by this much.
const rounding_error = 2 * minute - 1

// By the dive that they shared on this outing, a series's watch is this far ahead of the other's.
data Link { other: Size, outing: Size, ahead: Seconds }

// Returns how far each series's watch is ahead of the boat's clock, or none if it isn't matched.
pub fn offsets(trip: Trip, matches: [Alignment?]) -> List<Seconds?> {
  links = List.filled_by(matches.size, at => links_of(trip, matches, at))
  var found: List<Seconds?> = List.filled(matches.size, none)
  for at, chosen in matches {
    if chosen is none or found[at] is not none { continue }
    for member, offset in group_offsets(trip, matches, links, at) { found[member] = offset }
  }

  found
}

// Returns the offsets of the first series and of all that links lead to from it.
fn group_offsets(
  trip: Trip,
  matches: [Alignment?],
  links: [List<Link>],
  first: Size,
) -> Map<Size, Seconds> {
  group = spread(Map.of_pairs([(first, 0)]), links)
  shift = group_offset(trip, matches, group)
  seems_misread = group.any((member, _) => has_misread_check(trip, member, links[member]))
  tolerance = if seems_misread { reading_error } else { rounding_error }

  var offsets = Map<Size, Seconds>(), checked = Map<Size, Seconds>(), is_overruled = false
  for member, ahead in group {
    offsets[member] = shift + ahead
    written = trip.series[member].checked_offset else continue
    is_near = (shift + ahead - written).abs() <= tolerance
    checked[member] = if is_near { shift + ahead } else { written }
    if not is_near { is_overruled = true }
  }

  // The watches that weren't checked follow the ones that were.
  if is_overruled { spread(checked, links) } else { offsets }
}

// Says whether a watch's boat time is a few minutes out from another's by the profiles of several
// outings. On one outing, that may be just a late start.
fn has_misread_check(trip: Trip, at: Size, links: [Link]) -> Bool {
  own = trip.series[at].checked_offset else return false
  outings = links.filter_map(link => {
    error = (link.ahead - (own - (try trip.series[link.other].checked_offset))).abs()
    if rounding_error < error <= reading_error { link.outing } else { none }
  })

  Set.of(outings).size > 1
}

// The offset that has the typical dive starting on time.
pub fn roster_offset(trip: Trip, series: Series, chosen: Alignment) -> Seconds {
  median(leads_on_roster(trip, series, chosen))
}

fn leads_on_roster(trip: Trip, series: Series, chosen: Alignment) -> List<Seconds> {
  chosen.pairs.map(pair => series.dives[pair.dive].start() - trip.roster.outings[pair.outing].start)
}

// Links a series to its guest's partners' devices, and to the guest's own other devices.
fn links_of(trip: Trip, matches: [Alignment?], at: Size) -> List<Link> {
  own = trip.series[at]
  var links = List<Link>()
  for pair in (matches[at] else return []).pairs {
    companions = trip.roster.outings[pair.outing].partners_of(own.guest) + [own.guest]
    for other, series in trip.series {
      if series.device == own.device or not companions.has(series.guest) { continue }
      theirs = (matches[other] else continue).dive_on(pair.outing) else continue
      links.push(Link {
        other,
        outing: pair.outing,
        ahead: shape.clock_lead(own.dives[pair.dive], series.dives[theirs]),
      })
    }
  }

  links
}

// Given how far some watches are ahead of one clock, adds the series that links lead to from them.
// The best linked joins next, and the median keeps one odd dive from moving a clock.
fn spread(take known: Map<Size, Seconds>, links: [List<Link>]) -> Map<Size, Seconds> {
  var group = known
  loop {
    estimates = List.filled_by(links.size, at => {
      links[at].filter_map(link => if group.has(at) {
        none
      } else {
        (try group.get(link.other)) + link.ahead
      })
    })

    next = estimates.find_max_by(values => values.size) else return group
    if estimates[next].is_empty() { return group }
    group[next] = median(estimates[next])
  }
}

// Returns how far the group's first watch is ahead of the boat's clock.
fn group_offset(trip: Trip, matches: [Alignment?], group: Map<Size, Seconds>) -> Seconds {
  checked = group.filter_map((member, ahead) => (try trip.series[member].checked_offset) - ahead)

  // This isn't halfway between two boat times, since that would make both of them wrong.
  if checked.size > 0 { return checked.sorted()[(checked.size - 1) / 2] }

  var leads = List<Seconds>()
  for member, ahead in group {
    chosen = matches[member] else panic("only matched series are linked")
    leads.append(leads_on_roster(trip, trip.series[member], chosen).map(lead => lead - ahead))
  }

  median(leads)
}

fn median(values: [Int]) -> Int {
  require values.size > 0

  sorted = values.sorted()
  (sorted[(sorted.size - 1) / 2] + sorted[sorted.size / 2]).floor_div(2)
}
