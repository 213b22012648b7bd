// Works out one clock offset for each series that was matched. The roster's times are only good to
// some minutes, which is too rough for comparing depths. So partners' watches are first set against
// each other by their profiles, and then each such group is set as a whole against the boat's
// clock, or against the roster if none of its watches was checked. Profiles can't tell a watch
// that's wrong from a diver who went down late, so they may only fine-tune a watch that was
// checked.
import ./alignment { Alignment }
import ./dives { Dive }
import ./recording { reading_error }
import ./shape
import ./trip { Series, Trip }
import ./units { Seconds, minute }

// Two watches that were each checked to the minute can still disagree by this much.
const rounding_error = 2 * minute - 1

// Recordings of a dive that was shared from start to end differ in length by no more than this.
const length_error = 2 * minute

// What two recordings of a dive have in common to be lined up by, from the surest.
type Evidence = whole_dive | descent | one_end | no_end

// By the dive that they shared on this outing, a series's watch is this far ahead of the other's.
data Link { other: Size, outing: Size, ahead: Seconds, evidence: Evidence }

spec fn is_matched(matches: [Alignment?], at: Int) -> Bool {
  0 <= at < matches.size and matches[at] is not none
}

// If the series has a boat time, the offset is within `error` of what that says.
pub spec fn is_near_boat_time(trip: Trip, at: Int, offset: Int, error: Int) -> Bool {
  series = trip.series.get(at) else return false
  (offset - (series.checked_offset else offset)).abs() <= error
}

// Some watch with a boat time is on two outings, which it takes to show that time to be misread.
spec fn may_be_misread(trip: Trip, matches: [Alignment?]) -> Bool {
  any at, series in trip.series {
    series.checked_offset is not none
      and matches.get(at) is some(some(chosen))
      and chosen.pairs.size > 1
  }
}

spec fn most_error(trip: Trip, matches: [Alignment?]) -> Int {
  if may_be_misread(trip, matches) { 300 } else { 119 }
}

// Each link is between two matched series, on an outing of the first's.
spec fn are_own_links(matches: [Alignment?], at: Int, links: [Link]) -> Bool {
  every link in links {
    is_matched(matches, link.other)
      and matches.get(at) is some(some(chosen))
      and any pair in chosen.pairs { pair.outing == link.outing }
  }
}

// Returns how far each series's watch is ahead of the boat's clock, or none if it isn't matched.
pub fn offsets(trip: Trip, matches: [Alignment?]) -> List<Seconds?> {
  require matches.size == trip.series.size
  claim result.size == matches.size
  claim every at, chosen in matches { (result[at] is none) == (chosen is none) }
  claim every at, found in result {
    if found is some(offset) {
      is_near_boat_time(trip, at, offset, most_error(trip, matches))
    }
  }

  links = List.filled_by(matches.size, at => links_of(trip, matches, at))
  var found: List<Seconds?> = List.filled(matches.size, none)
  for at, chosen in matches {
    if chosen is none or found[at] is not none { continue }
    group = group_offsets(trip, matches, links, at)
    for position, (member, offset) in group {
      invariant every done in 0..position { found[group[done].0] is not none }

      found[member] = offset
    }
  }

  found
}

// Returns the offsets of the first series and of all that links lead to from it.
fn group_offsets(
  trip: Trip,
  matches: [Alignment?],
  links: [List<Link>],
  first: Size,
) -> List<(Size, Seconds)> {
  proved require matches.size == trip.series.size
  proved require is_matched(matches, first) and links.size == matches.size
  proved require every at, own in links { are_own_links(matches, at, own) }
  claim any found in result { found.0 == first }
  claim every (member, offset) in result {
    is_matched(matches, member)
      and is_near_boat_time(trip, member, offset, most_error(trip, matches))
  }

  group = spread(Map.of_pairs([(first, 0)]), links)
  shift = shift_to_boat_clock(trip, matches, group)
  tolerance = boat_time_tolerance(trip, links, group)
  prove tolerance <= most_error(trip, matches)
  prove every member, _ in group { is_matched(matches, member) }

  by_profiles = group.map((member, ahead) => (member, shift + ahead))
  held_to_boat_times(trip, links, by_profiles, tolerance)
}

// Returns how far the group's first watch is ahead of the boat's clock, by the group's boat times,
// or by the roster if it has none.
fn shift_to_boat_clock(trip: Trip, matches: [Alignment?], group: Map<Size, Seconds>) -> Seconds {
  checked = group.filter_map((member, ahead) => (try trip.series[member].checked_offset) - ahead)

  // This isn't halfway between two boat times, since that would make both of them wrong.
  if checked.size > 0 { return checked.sorted()[(checked.size - 1) / 2] }

  var leads = List<Seconds>()
  for member, ahead in group {
    chosen = matches[member] else panic("only matched series are linked")
    leads.append(leads_on_roster(trip, trip.series[member], chosen).map(lead => lead - ahead))
  }

  median(leads)
}

// How far profiles may move a watch of this group from its boat time.
fn boat_time_tolerance(trip: Trip, links: [List<Link>], group: Map<Size, Seconds>) -> Seconds {
  seems_misread = group.any((member, _) => has_misread_check(trip, member, links[member]))
  if seems_misread { reading_error } else { rounding_error }
}

// Takes the offsets that profiles give a group. If one is too far from its watch's boat time, that
// time stands, and the watches that weren't checked are set again from the ones that were.
fn held_to_boat_times(
  trip: Trip,
  links: [List<Link>],
  by_profiles: [(Size, Seconds)],
  tolerance: Seconds,
) -> List<(Size, Seconds)> {
  proved require tolerance >= 0
  claim result.size == by_profiles.size and every at, (member, offset) in result {
    member == by_profiles[at].0 and is_near_boat_time(trip, member, offset, tolerance)
  }

  var checked = Map<Size, Seconds>(), is_overruled = false
  for at, (member, offset) in by_profiles {
    invariant every done, kept in checked { is_near_boat_time(trip, done, kept, tolerance) }
    invariant every (done, proposed) in by_profiles[..at] {
      trip.series.get(done) is some(series)
        and (series.checked_offset is none or checked.has(done))
        and (is_overruled or is_near_boat_time(trip, done, proposed, tolerance))
    }

    written = trip.series[member].checked_offset else continue
    is_near = (offset - written).abs() <= tolerance
    checked[member] = if is_near { offset } else { written }
    if not is_near { is_overruled = true }
  }

  if not is_overruled { return by_profiles }

  followed = spread(checked, links)
  by_profiles.map(
    ((member, _)) => (member, followed.get(member) else panic("every link has one that leads back"))
  )
}

// Says whether a watch's boat time is a few minutes out from another's by the profiles of several
// outings. On one outing, that may be just a late start.
fn has_misread_check(trip: Trip, at: Size, links: [Link]) -> Bool {
  claim if result {
    trip.series[at].checked_offset is not none and any a in links {
      any b in links { a.outing != b.outing }
    }
  }

  own = trip.series[at].checked_offset else return false
  outings = links.filter_map(link => {
    error = (link.ahead - (own - (try trip.series[link.other].checked_offset))).abs()
    if rounding_error < error <= reading_error { link.outing } else { none }
  })

  outings.any(outing => outing != outings[0])
}

// The offset that has the typical dive starting on time.
pub fn roster_offset(trip: Trip, series: Series, chosen: Alignment) -> Seconds {
  median(leads_on_roster(trip, series, chosen))
}

fn leads_on_roster(trip: Trip, series: Series, chosen: Alignment) -> List<Seconds> {
  chosen.pairs.map(pair => series.dives[pair.dive].start() - trip.roster.outings[pair.outing].start)
}

// Links a series to its guest's partners' devices, and to the guest's own other devices.
fn links_of(trip: Trip, matches: [Alignment?], at: Size) -> List<Link> {
  claim are_own_links(matches, at, result)

  own = trip.series[at]
  var links = List<Link>()
  for pair in (matches[at] else return []).pairs {
    companions = trip.roster.outings[pair.outing].partners_of(own.guest) + [own.guest]
    for other, series in trip.series {
      if series.device == own.device or not companions.has(series.guest) { continue }
      theirs = (matches[other] else continue).dive_on(pair.outing) else continue
      (dive, their_dive) = (own.dives[pair.dive], series.dives[theirs])
      written = written_lead(own, series)
      if written is not none and not shape.share_an_end(dive, their_dive) { continue }

      (ahead, evidence) = lead_by_dive(dive, their_dive, written)
      links.push(Link { other, outing: pair.outing, ahead, evidence })
    }
  }

  links
}

// How far one watch is ahead of another by their boat times, if both have one.
fn written_lead(own: Series, other: Series) -> Seconds? {
  (try own.checked_offset) - (try other.checked_offset)
}

// On a level dive, coming up early looks just like going down late. The divers are taken to have
// gone down together, unless boat times say otherwise.
fn lead_by_dive(dive: Dive, other: Dive, written: Seconds?) -> (Seconds, Evidence) {
  overall = shape.clock_lead(dive, other)
  if (dive.length() - other.length()).abs() <= length_error { return (overall, :whole_dive) }

  partial: Evidence = if shape.share_an_end(dive, other) { :one_end } else { :no_end }
  together = shape.lead_by_descent(dive, other) else return (overall, partial)
  if not boat_times_allow(together, overall, written) { return (overall, partial) }

  has_both_descents = not (dive.starts_at_depth() or other.starts_at_depth())
  (together, if has_both_descents { :descent } else { partial })
}

// If both watches have a boat time, the lead that has the divers going down together has to agree
// with those, apart from rounding, and at least as well as the lead by the whole profiles does.
fn boat_times_allow(together: Seconds, overall: Seconds, written: Seconds?) -> Bool {
  expected = written else return true
  error = (together - expected).abs()
  error <= rounding_error and error <= (overall - expected).abs()
}

// Given how far some watches are ahead of one clock, adds the series that links lead to from them.
// The best linked joins next, and the median keeps one odd dive from moving a clock. Only the
// surest kind of link is used each time, since a rough one of just two would move the median.
fn spread(take known: Map<Size, Seconds>, links: [List<Link>]) -> Map<Size, Seconds> {
  claim every member, ahead in old known { result.get(member) == ahead }
  claim every member, _ in result {
    (old known).has(member) or (member < links.size and links[member].size > 0)
  }

  var group = known
  loop {
    surest = Evidence.all.first_where(evidence => group.any((member, _) => {
      links[member].any(link => link.evidence == evidence and not group.has(link.other))
    })) else return group

    estimates = List.filled_by(links.size, at => {
      links[at].filter_map(link => if group.has(at) or link.evidence != surest {
        none
      } else {
        (try group.get(link.other)) + link.ahead
      })
    })

    next = estimates.find_max_by(values => values.size) else return group
    if estimates[next].is_empty() { return group }
    group[next] = median(estimates[next])
  }
}

fn median(values: [Int]) -> Int {
  require values.size > 0

  sorted = values.sorted()
  (sorted[(sorted.size - 1) / 2] + sorted[sorted.size / 2]).floor_div(2)
}
