// Checks the matches of the whole boat at once. Profiles tie the guests to each other and not to
// the roster, so if the first match was a day out, all that followed it are too. But between them,
// the guests skip few outings, so their pooled dives show a shift that one guest's dives can't.
import ./alignment { Alignment }
import ./choice
import ./clocks
import ./schedule { Schedule }
import ./trip { Trip }
import ./units { Seconds }

// Says whether moving every match by the same time would fill clearly fewer outings.
pub fn is_pinned(
  trip: Trip,
  schedules: [Schedule],
  matches: [Alignment?],
  is_roster_complete: Bool,
) -> Bool {
  var open = Set<Size>(), filled = Set<Size>()
  for at, chosen in matches {
    for pair in (chosen else continue).pairs { filled.add(pair.outing) }
    for window in schedules[at].windows { open.add(window.outing) }
  }

  lead = choice.needed_lead(is_roster_complete, open.size - filled.size)
  offsets: List<Seconds?> =
    List.filled_by(matches.size, at => clocks.roster_offset(trip, trip.series[at], try matches[at]))
  shifts(trip).all(shift => {
    var refilled = Set<Size>(), is_same_story = false
    for at, chosen in matches {
      offset = offsets[at] else continue
      moved = alignment.at_offset(trip.series[at].dives, schedules[at], offset + shift)
      for pair in moved.pairs { refilled.add(pair.outing) }
      if chosen is some(held) and held.agrees_with(moved) { is_same_story = true }
    }

    is_same_story or filled.size - refilled.size >= lead
  })
}

// Each of these moves the dives of one outing onto another.
fn shifts(trip: Trip) -> List<Seconds> {
  outings = trip.roster.outings
  Set.of(outings.flat_map(from => outings.map(to => from.start - to.start))).keys()
}
