// These tests go from recordings to the outings that their dives end up on.
import ./fixtures { Plunge, Timetable, record, stretch_with }
import ./logbook
import ./units { day, hour, minute }

const daily = Timetable { hours: [8, 12] }

// There are few levels, so that a dive is often just like one on another outing.
type Level = Int where 1 <= it <= 4

// Each outing, from the first, has its level, or none if it was skipped.
fn dives_at(levels: [Level?], first: Int = 0) -> List<Plunge> {
  var plunges = List<Plunge>()
  for at, level in levels {
    depth = 700 * (level else continue)
    plunges.push(Plunge { start: daily.start_of(first + at), depth, minutes: 4 })
  }

  plunges
}

// Every way to skip some of four outings, and to dive the others at any level.
fn every_pattern() -> List<List<Level?>> {
  List.filled_by(625, pattern => [1, 5, 25, 125].map(place => Level.of(pattern / place % 5)))
}

// Says whether each matched dive is on the outing at which its watch has it.
fn is_true_to_watches(boat_log: BoatLog) -> Bool {
  for at, series in boat_log.trip.series {
    pairs = boat_log.outcomes[at].alignment()?.pairs else []
    if pairs.any(pair => series.dives[pair.dive].start() != daily.start_of(pair.outing)) {
      return false
    }
  }

  true
}

test "whatever a guest skips and however deep they go, a right watch's dives are never shifted" {
  device = each("Bo", "Ann (spare)")
  for levels in every_pattern() {
    var trip = daily.trip(days: 2)
    record(edit trip, "Cy", [stretch_with(dives_at([1, 2, 3, 4]))])
    record(edit trip, "Ann", [stretch_with(dives_at([1, none, none, 4]))])
    record(edit trip, device, [stretch_with(dives_at(levels))])
    expect is_true_to_watches(BoatLog(trip, 30 * minute))
  }
}

// With no dive on the last day, nothing would be left over to show the shift.
test "whatever came before the trip, partners who dived on its last day get no earlier dives" {
  days_before = each(1, 2, 7, 14)
  has_witness = each(false, true)
  for pattern in 4..16 {
    levels = [1, 2, 3, 4].map(level => if (pattern >> (level - 1)) % 2 == 1 {
      Level.of(level)
    } else {
      none
    })

    earlier = dives_at([4, 3, 2, 1], -2 * days_before).filter(plunge => plunge.start < 0)
    var trip = daily.trip(days: 2)
    for name in ["Ann", "Bo"] {
      record(edit trip, name, [stretch_with(earlier + dives_at(levels))])
    }

    if has_witness {
      record(edit trip, "Cy", [stretch_with(dives_at([1, 2, 3, 4]))])
    }

    expect is_true_to_watches(BoatLog(trip, 30 * minute))
  }
}

test "whatever an unworn backup holds, a guest's logbook has no dive that they didn't make" {
  days_before = each(7, 200)
  for levels in every_pattern().filter(levels => levels.count(level => level is none) < 2) {
    var trip = daily.trip(days: 2)
    for name in ["Ann", "Bo"] {
      record(edit trip, name, [stretch_with(dives_at([1, 2, 3, 4]))])
    }

    record(edit trip, "Ann (backup)", [stretch_with(dives_at(levels, -2 * days_before))])
    logged = logbook.rows(BoatLog(trip, 30 * minute), 0).sorted_by(row => row.summary.start)
    expect logged.map(row => (row.outing(), row.summary.max_depth))
      == [(0, 700), (1, 1400), (2, 2100), (3, 2800)]
  }
}
