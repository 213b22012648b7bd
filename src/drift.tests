import ./fixtures { dive_of }

// Each run is a number of seconds and a difference. Being apart is over 5 m for 2 minutes.
fn spells_in(runs: [(Size, Int)]) -> List<(Int, Int)> {
  differences = runs.flat_map(((seconds, difference)) => List.filled(seconds, difference))
  long_spells(differences, 500, 120).map(spell => (spell.first, spell.last))
}

test "a difference has to be over the limit, for long enough" {
  expect spells_in([(10, 0), (120, 501), (10, 0)]) == [(10, 129)]
  expect spells_in([(119, 2000)]).is_empty() and spells_in([(900, 500)]).is_empty()
}

test "passing each other doesn't end a spell, but staying together does" {
  expect spells_in([(100, 900), (30, 0), (100, 900)]) == [(0, 229)]
  expect spells_in([(100, 900), (31, 0), (100, 900)]).is_empty()
}

// Ann stays at 20 m for 40 minutes. Her partner's watch is 1,000 s ahead.
fn drifts_from_ann(dives: [List<(Int, Int)>]) -> List<Drift> {
  steady = dive_of([(0, 2000), (2400, 2000)])
  others = dives.map(points => dive_of(points.map(((time, depth)) => (time + 1000, depth))))
  ann = DatedDive { dive: steady, series: 0, offset: 0, outing: 0 }
  var partner = List<DatedDive>()
  for dive in others {
    partner.push(DatedDive { dive, series: 1, offset: 1000, outing: 0 })
  }

  find([ann], partner, 0, 0, 2400, 500, 120)
}

test "a drift has its start, its length and the depths at its worst" {
  expect drifts_from_ann([[(0, 2000), (1000, 3000), (2000, 2000), (2400, 2000)]])
    == [Drift { start: 501, length: 999, depths: (2000, 3000) }]
}

test "a partner who has surfaced is apart, until they come back down" {
  expect drifts_from_ann([[(0, 2000), (600, 2000), (601, 0)], [(1800, 2000), (2400, 2000)]])
    == [Drift { start: 601, length: 1199, depths: (2000, 0) }]
}

test "a partner whose recording stops at depth isn't taken to have surfaced" {
  expect drifts_from_ann([[(0, 2000), (600, 2000)]]).is_empty()
}
