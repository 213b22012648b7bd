import ./fixtures { dive_of }
import ./roster { Outing }

fn schedule_of(starts: [Int], leeway: Int) -> Schedule {
  Schedule(starts.map(start => Outing { start, site: "Reef", teams: [[0]] }), 0, leeway)
}

fn dives_at(starts: [Int]) -> List<Dive> {
  starts.map(start => dive_of([(start, 900), (start + 1, 0)]))
}

fn outings(alignment: Alignment, dive_count: Size) -> List<Size?> {
  List.filled_by(dive_count, dive => alignment.outing_of(dive))
}

test "a skipped outing leaves a gap, and an extra dive gets no outing" {
  schedule = schedule_of([0, 300, 700, 1000], 30)
  expect outings(at_offset(dives_at([5030, 5500, 5670, 6031]), schedule, 5000), 4)
    == [0, none, 2, none]
}

test "after a false start, the longer dive gets the outing" {
  dives = [
    dive_of([(0, 900), (5, 0)]),
    dive_of([(20, 900), (70, 0)]),
    dive_of([(80, 900), (90, 0)]),
  ]
  expect at_offset(dives, schedule_of([0], 100), 0).pairs == [Pair { dive: 1, outing: 0 }]
}

test "alignments agree only if they share a pair and move no dive" {
  schedule = schedule_of([0, 300, 321], 10)
  dives = dives_at([0, 310])
  on_time = at_offset(dives, schedule, 0)
  expect on_time.agrees_with(at_offset(dives, schedule, 20))  // This one only loses a dive.
  expect not on_time.agrees_with(at_offset(dives, schedule, -5))
  expect not on_time.agrees_with(at_offset(dives, schedule, 310))
}

type Gap = Int where 2 <= it <= 9
type Gaps = List<Gap> where it.size <= 5

fn running_totals(gaps: [Gap]) -> List<Int> {
  List.filled_by(gaps.size, at => gaps[..at + 1].sum(gap => Int(gap)))
}

test "no offset fills outings that the candidates miss" (dive_gaps: Gaps, outing_gaps: Gaps) {
  (dive_starts, outing_starts) = (running_totals(dive_gaps), running_totals(outing_gaps))
  found = candidates(dives_at(dive_starts), schedule_of(outing_starts, 2))
  for offset in -50..50 {
    // This is the rule in plain words: a dive belongs to the nearest outing within the leeway.
    filled = dive_starts.filter_map(start => {
      nearest = try outing_starts.find_min_by(outing => (start - offset - outing).abs())
      if (start - offset - outing_starts[nearest]).abs() <= 2 { nearest } else { none }
    })

    expect filled.is_empty()
      or found.any(
        each_one => filled.all(outing => each_one.pairs.any(pair => pair.outing == outing))
      )
  }
}

test "a named dive gets its outing, even from a longer one" {
  dives = [dive_of([(0, 900), (5, 0)]), dive_of([(20, 900), (70, 0)])]
  named = [Pair { dive: 0, outing: 0 }]
  expect at_offset(dives, schedule_of([0], 100), 0, named).pairs == named
}

test "a named dive may be nearer to another outing, which only a dive in order with it can take" {
  (dives, schedule) = (dives_at([22, 25, 28]), schedule_of([0, 40], 30))
  expect outings(at_offset(dives, schedule, 0, [Pair { dive: 1, outing: 0 }]), 3) == [none, 0, 1]
}

test "no offset between two gives pairs that aren't listed" (dive_gaps: Gaps, outing_gaps: Gaps) {
  dives = dives_at(running_totals(dive_gaps))
  schedule = schedule_of(running_totals(outing_gaps), 2)
  named = [Pair { dive: 1, outing: 1 }]
  found = between(dives, named, schedule, -9, 9).map(listed => listed.pairs)
  for offset in -9..=9 {
    expect found.has(at_offset(dives, schedule, offset, named).pairs)
  }
}
