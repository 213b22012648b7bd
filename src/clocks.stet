// Works out one clock offset for each series that was matched. The roster's times are only good to
// some minutes, which is too rough for comparing depths. So partners' watches are first set against
// each other by their profiles, and then each such group is set as a whole against the boat's
// clock, or against the roster if none of its watches was checked.
import ./alignment { Alignment }
import ./shape
import ./trip { Series, Trip }
import ./units { Seconds }

// By one dive that they shared, a series's watch is this far ahead of the other's.
data Link { other: Size, ahead: Seconds }

// Returns how far each series's watch is ahead of the boat's clock, or none if it isn't matched.
pub fn offsets(trip: Trip, matches: [Alignment?]) -> List<Seconds?> {
  links = List.filled_by(matches.size, at => links_of(trip, matches, at))
  var found: List<Seconds?> = List.filled(matches.size, none)
  for at, chosen in matches {
    if chosen is none or found[at] is not none { continue }
    group = group_around(at, links)
    shift = group_offset(trip, matches, group)
    for member, ahead in group { found[member] = shift + ahead }
  }

  found
}

// The offset that has the typical dive starting on time.
pub fn roster_offset(trip: Trip, series: Series, chosen: Alignment) -> Seconds {
  median(leads_on_roster(trip, series, chosen))
}

fn leads_on_roster(trip: Trip, series: Series, chosen: Alignment) -> List<Seconds> {
  chosen.pairs.map(pair => series.dives[pair.dive].start() - trip.roster.outings[pair.outing].start)
}

// Links a series to its guest's partners' devices, and to the guest's own other devices.
fn links_of(trip: Trip, matches: [Alignment?], at: Size) -> List<Link> {
  own = trip.series[at]
  var links = List<Link>()
  for pair in (matches[at] else return []).pairs {
    companions = trip.roster.outings[pair.outing].partners_of(own.guest) + [own.guest]
    for other, series in trip.series {
      if series.device == own.device or not companions.has(series.guest) { continue }
      theirs = (matches[other] else continue).dive_on(pair.outing) else continue
      links.push(Link {
        other,
        ahead: shape.clock_lead(own.dives[pair.dive], series.dives[theirs]),
      })
    }
  }

  links
}

// Returns the series that links lead to from the first, each with how far its watch is ahead of the
// first's. The best linked joins next, and the median keeps one odd dive from moving a clock.
fn group_around(first: Size, links: [List<Link>]) -> Map<Size, Seconds> {
  var group = Map<Size, Seconds>()
  group[first] = 0
  loop {
    estimates = List.filled_by(links.size, at => {
      links[at].filter_map(link => if group.has(at) {
        none
      } else {
        (try group.get(link.other)) + link.ahead
      })
    })

    next = estimates.find_max_by(values => values.size) else return group
    if estimates[next].is_empty() { return group }
    group[next] = median(estimates[next])
  }
}

// Returns how far the group's first watch is ahead of the boat's clock.
fn group_offset(trip: Trip, matches: [Alignment?], group: Map<Size, Seconds>) -> Seconds {
  checked = group.filter_map((member, ahead) => (try trip.series[member].checked_offset) - ahead)
  if checked.size > 0 { return median(checked) }

  var leads = List<Seconds>()
  for member, ahead in group {
    chosen = matches[member] else panic("only matched series are linked")
    leads.append(leads_on_roster(trip, trip.series[member], chosen).map(lead => lead - ahead))
  }

  median(leads)
}

fn median(values: [Int]) -> Int {
  require values.size > 0

  sorted = values.sorted()
  (sorted[(sorted.size - 1) / 2] + sorted[sorted.size / 2]).floor_div(2)
}
