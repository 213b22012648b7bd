// Works out one clock offset for each series that was matched.
import ./alignment { Alignment }
import ./trip { Series, Trip }
import ./units { Seconds }

// Returns how far each series's watch is ahead of the boat's clock, or none if it isn't matched.
pub fn offsets(trip: Trip, matches: [Alignment?]) -> List<Seconds?> {
  List.filled_by(matches.size, at => roster_offset(trip, trip.series[at], try matches[at]))
}

// The offset that has the typical dive starting on time.
pub fn roster_offset(trip: Trip, series: Series, chosen: Alignment) -> Seconds {
  median(chosen.pairs.map(pair => {
    series.dives[pair.dive].start() - trip.roster.outings[pair.outing].start
  }))
}

fn median(values: [Int]) -> Int {
  require values.size > 0

  sorted = values.sorted()
  (sorted[(sorted.size - 1) / 2] + sorted[sorted.size / 2]).floor_div(2)
}

expect median([7, -100, 5]) == 5 and median([4, 0, 2, 90]) == 3
