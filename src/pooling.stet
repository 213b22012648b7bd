// Checks the matches of the whole boat at once. Profiles tie the guests to each other and not to
// the roster, so if the first match was a day out, all that followed it are too. But between them,
// the guests skip few outings, so their pooled dives show a shift that one guest's dives can't.
import ./alignment { Alignment }
import ./choice
import ./clocks
import ./schedule { Schedule }
import ./trip { Trip }
import ./units { Seconds, day, minute }

// Dives that are further than this from the roster are another trip's.
const longest_shift = 14 * day

// Shifts that are closer than this to each other aren't worth trying separately.
const shift_step = 5 * minute

// Says whether moving every match by the same time would fill clearly fewer outings.
pub fn is_pinned(
  trip: Trip,
  schedules: [Schedule],
  matches: [Alignment?],
  is_roster_complete: Bool,
) -> Bool {
  var open = Set<Size>()
  for at, chosen in matches {
    if chosen is not none {
      open.extend(schedules[at].windows.map(window => window.outing))
    }
  }

  offsets: List<Seconds?> = List.filled_by(matches.size, at => {
    clocks.roster_offset(trip, trip.series[at], try matches[at])
  })

  held = matches.filter_map(chosen => chosen)
  lead = choice.needed_lead(is_roster_complete, open.size - outings_filled(held))
  shifts(trip, offsets).all(shift => {
    var moved = List<Alignment>()
    for at, offset in offsets {
      moved.push(
        alignment.at_offset(trip.series[at].dives, schedules[at], (offset else continue) + shift)
      )
    }

    is_same_story = List.filled_by(held.size, at => held[at].agrees_with(moved[at])).has(true)

    // A guide's dives from the week before may fill every outing, but nobody else's go with them.
    is_minority = 2 * dives_matched(moved) < dives_matched(held)
    is_same_story or is_minority or outings_filled(held) - outings_filled(moved) >= lead
  })
}

fn outings_filled(matches: [Alignment]) -> Size {
  Set.of(matches.flat_map(chosen => chosen.pairs.map(pair => pair.outing))).size
}

fn dives_matched(matches: [Alignment]) -> Int { matches.sum(chosen => chosen.pairs.size) }

// Each of these moves some dive onto some outing.
fn shifts(trip: Trip, offsets: [Seconds?]) -> List<Seconds> {
  var found = Set<Seconds>()
  for at, known in offsets {
    offset = known else continue
    for dive in trip.series[at].dives {
      for outing in trip.roster.outings {
        shift = dive.start() - offset - outing.start
        if shift.abs() <= longest_shift { found.add(shift.floor_div(shift_step) * shift_step) }
      }
    }
  }

  found.keys()
}
