import ./fixtures {
  Plunge, Timetable, checked_stretch_with, record, stretch_with, trip_with_outings,
}
import ./log { BoatLog }
import ./recording { Stretch }
import ./units { Time, day, hour, minute }

const daily = Timetable { hours: [8, 11, 15] }

fn dives_on(outings: [Int]) -> List<Plunge> {
  outings.map(outing => Plunge { start: daily.start_of(outing) })
}

// Gives the outing of each series's dives, with a dash for none, or the reason that it has none.
fn outcomes(trip: Trip) -> List<Text> {
  var found = List<Text>()
  for at, outcome in BoatLog(trip, 30 * minute).outcomes {
    found.push(match outcome {
      :matched(chosen) => List
        .filled_by(trip.series[at].dives.size, dive => {
          if chosen.outing_of(dive) is some(outing) { "{outing}" } else { "-" }
        })
        .join(" ")
      :unmatched(:no_dives) => "no dives"
      :unmatched(:no_outings) => "no outings"
      :unmatched(:ambiguous(_)) => "ambiguous"
      :unmatched(:out_of_order) => "out of order"
      :unmatched(:old_and_unlike) => "old and unlike"
      :unmatched(:old_and_unconfirmed) => "old and unconfirmed"
      :unmatched(:adrift) => "adrift"
      :unmatched(:stopped(:evicts_a_dive)) => "evicts a dive"
      :unmatched(:stopped(:disagrees)) => "disagrees"
      :unmatched(:stopped(:own_times(_))) => "own times"
    })
  }

  found
}

test "skipped dives leave gaps, whatever the watch says" {
  offset = each(0, 3 * hour, -4 * hour, day, -9000 * day + 17)
  var trip = daily.trip(days: 2)
  record(edit trip, "Ann", [stretch_with(dives_on([0, 2, 3, 5]), offset)])
  record(edit trip, "Bo", [stretch_with(dives_on([1, 2, 3, 4, 5]), -offset)])
  record(edit trip, "Cy", [stretch_with([])])
  expect outcomes(trip) == ["0 2 3 5", "1 2 3 4 5", "no dives"]
}

test "skipping the first day looks like skipping the last, so neither is guessed" {
  var trip = daily.trip(days: 3)
  record(edit trip, "Ann", [stretch_with(dives_on([3, 4, 5, 6, 7, 8]))])
  expect outcomes(trip) == ["ambiguous"]
}

test "a dive that isn't on the roster doesn't disturb the others" {
  var trip = daily.trip(days: 1)
  record(edit trip, "Ann", [stretch_with(dives_on([0, 1, 2]) + [Plunge { start: 21 * hour }])])
  expect outcomes(trip) == ["0 1 2 -"]
}

test "a false start doesn't take the outing, or cast doubt on the rest" {
  var trip = daily.trip(days: 1)
  false_start = Plunge { start: 8 * hour, minutes: 4 }
  second_try = Plunge { start: 8 * hour + 20 * minute }
  record(edit trip, "Ann", [stretch_with([false_start, second_try] + dives_on([1, 2]))])
  expect outcomes(trip) == ["- 0 1 2"]
}

test "a clock that jumps with no reset recorded still gets one offset" {
  var trip = daily.trip(days: 2)
  after_jump =
    shaped_dives_on([4, 5]).map(plunge => Plunge { ..plunge, start: plunge.start + 90 * minute })
  record(edit trip, "Ann", [stretch_with(shaped_dives_on([0, 1, 2, 3]) + after_jump)])

  // With dives left over, four outings against the next day's three is too close to call.
  expect outcomes(trip) == ["ambiguous"]

  record(edit trip, "Bo", [stretch_with(shaped_dives_on([0, 1, 2, 3, 4, 5]))])
  expect outcomes(trip) == ["0 1 2 3 - -", "0 1 2 3 4 5"]
}

// With no profiles to go by, this is all that the timing of three days can show.
test "whichever dives are skipped, none is matched to the wrong outing" {
  for pattern in 1..512 {
    dived = List.filled_by(9, at => at).filter(outing => (pattern >> outing) % 2 == 1)
    var trip = daily.trip(days: 3)
    record(edit trip, "Ann", [stretch_with(dives_on(dived), 3 * hour)])
    [outcome] = outcomes(trip) else panic("there's one series")
    expect outcome == "ambiguous" or outcome == dived.map(outing => "{outing}").join(" ")
    if dived.has(0) and dived.has(8) { expect outcome != "ambiguous" }
  }
}

test "each side of a reset gets its own offset, and their order settles both" {
  var trip = daily.trip(days: 3)
  record(edit trip, "Ann", [
    stretch_with(dives_on([0, 1, 2]), hour),
    stretch_with([]),
    stretch_with(dives_on([3, 5]), -9000 * day),
    stretch_with(dives_on([6, 7, 8]), -9001 * day),
  ])
  expect outcomes(trip) == ["0 1 2", "no dives", "3 5", "6 7 8"]
}

test "a day skipped beside a reset could be on either side of it, so neither side is guessed" {
  var trip = daily.trip(days: 4)
  before_reset = stretch_with(dives_on([0, 1, 2, 3, 4, 5]))
  record(edit trip, "Ann", [before_reset, stretch_with(dives_on([9, 10, 11]))])
  expect outcomes(trip) == ["ambiguous", "ambiguous"]
}

test "a reset in the water doesn't push the later dives on by a day" {
  var trip = daily.trip(days: 3)
  first_half = Plunge { start: daily.start_of(4), minutes: 20 }
  second_half = Plunge { start: daily.start_of(4) + 21 * minute, minutes: 20 }
  record(edit trip, "Ann", [
    stretch_with(dives_on([0, 1, 2, 3]) + [first_half]),
    stretch_with([second_half] + dives_on([5, 6, 7, 8]), -9000 * day),
  ])
  expect outcomes(trip) == ["0 1 2 3 4", "4 5 6 7 8"]
}

test "dives before a reset aren't matched if the later ones need every outing" {
  var trip = daily.trip(days: 2)
  pool_dive = stretch_with([Plunge { start: -5 * day, depth: 400 }])
  record(edit trip, "Ann", [pool_dive, stretch_with(dives_on([0, 1, 2, 3, 4, 5]))])
  expect outcomes(trip) == ["out of order", "0 1 2 3 4 5"]
}

type Step = skip | dive | reset_and_dive

test "with any skips and resets, no dive is matched to the wrong outing" (steps: [Step; 9]) {
  var dived: List<List<Int>> = [[]]
  for outing, step in steps {
    if step is :reset_and_dive { dived.push([]) }
    if step is not :skip { dived[dived.size - 1].push(outing) }
  }

  // A watch that's whole days slow shows the times of earlier outings, unless they're too early.
  error = each(0, 90 * minute)
  has_rival = List.filled_by(dived.size, at => {
    error == 0 and at > 0 and dived[at].first() is some(first) and first >= 3 * at
  })

  var trip = daily.trip(days: 3)
  record(
    edit trip,
    "Ann",
    List.filled_by(dived.size, at => stretch_with(dives_on(dived[at]), error - at * day)),
  )
  for at, outcome in outcomes(trip) {
    truth = if dived[at].is_empty() {
      "no dives"
    } else if has_rival[at] {
      "own times"
    } else {
      dived[at].map(outing => "{outing}").join(" ")
    }

    expect outcome == truth
      or (outcome == "ambiguous" and (steps.has(:skip) or has_rival.has(true)))
  }
}

// Each outing has its own depth, and the diver stays this far below it.
fn shaped_dives_on(outings: [Int], below: Int = 0) -> List<Plunge> {
  outings.map(outing => Plunge { start: daily.start_of(outing), depth: 800 + 300 * outing + below })
}

// Bo dives every outing of three days, so his timing alone matches him.
fn trip_with_witness() -> Trip {
  var trip = daily.trip(days: 3)
  record(edit trip, "Bo", [stretch_with(shaped_dives_on([0, 1, 2, 3, 4, 5, 6, 7, 8]), -hour)])
  trip
}

test "profiles settle which outings were skipped, unless the watch's own times fill as many" {
  error = each(0, 90 * minute)
  for pattern in 1..512 by 3 {
    dived = List.filled_by(9, at => at).filter(outing => (pattern >> outing) % 2 == 1)
    var trip = trip_with_witness()
    record(edit trip, "Ann", [stretch_with(shaped_dives_on(dived, below: 60), error - day)])
    truth = dived.map(outing => "{outing}").join(" ")
    expect outcomes(trip)[0] == if error == 0 and dived[0] >= 3 { "own times" } else { truth }
  }
}

test "a match by profile is evidence for the next" {
  var trip = daily.trip(days: 3)
  record(edit trip, "Ann", [stretch_with(shaped_dives_on([0, 1, 2, 3, 5, 6, 7, 8]))])
  record(edit trip, "Bo", [stretch_with(shaped_dives_on([3, 4, 5, 6]))])
  record(edit trip, "Cy", [stretch_with(shaped_dives_on([4]))])
  expect outcomes(trip) == ["0 1 2 3 5 6 7 8", "3 4 5 6", "4"]
}

test "profiles settle nothing if they're all the same, or if an outing has nobody to compare with" {
  var same = daily.trip(days: 2)
  record(edit same, "Ann", [stretch_with(dives_on([4]))])
  record(edit same, "Bo", [stretch_with(dives_on([0, 1, 2, 3, 4, 5]))])
  expect outcomes(same)[0] == "ambiguous"

  // Ann was alone on outing 4, and happened to dive just as Bo did on outing 1.
  var alone = daily.trip(days: 2)
  record(edit alone, "Ann", [stretch_with(shaped_dives_on([1]), day)])
  record(edit alone, "Bo", [stretch_with(shaped_dives_on([0, 1, 2, 3, 5]))])
  expect outcomes(alone)[0] == "ambiguous"
}

test "profiles veto a shift that unlisted dives made look best" {
  var trip = trip_with_witness()
  day_before = dives_on([0, 1, 2]).map(plunge => Plunge { start: plunge.start - day })
  record(edit trip, "Ann", [stretch_with(day_before + shaped_dives_on([0, 1, 2, 3, 4, 5]))])

  // It could as well be Bo who dived on a day that the roster lacks, until Cy bears him out.
  expect outcomes(trip) == ["ambiguous", "ambiguous"]

  record(edit trip, "Cy", [stretch_with(shaped_dives_on([0, 1, 2, 3, 4, 5, 6, 7, 8]))])
  expect outcomes(trip) == ["ambiguous", "0 1 2 3 4 5 6 7 8", "0 1 2 3 4 5 6 7 8"]
}

test "last year's trip doesn't take the place of this year's, even on two partners' computers" {
  var trip = trip_with_witness()
  last_year =
    dives_on([0, 1, 2, 3, 4, 5, 6, 7, 8]).map(plunge => Plunge { start: plunge.start - 364 * day })
  for name in ["Ann", "Cy"] {
    record(edit trip, name, [stretch_with(last_year + shaped_dives_on([0, 1, 7, 8]))])
  }

  this_year = "- - - - - - - - - 0 1 7 8"
  expect outcomes(trip) == [this_year, "0 1 2 3 4 5 6 7 8", this_year]
}

test "a recording of only another trip isn't matched" {
  var trip = trip_with_witness()
  record(edit trip, "Ann", [stretch_with(dives_on([0, 1, 2, 3, 4, 5, 6, 7, 8]), -364 * day)])
  expect outcomes(trip) == ["old and unlike", "0 1 2 3 4 5 6 7 8"]
}

test "one checked watch settles its own dives, and its partners' by their profiles" {
  (offset, cy) = each((-2 * day, "3 5"), (-day, "own times"))
  var trip = daily.trip(days: 3)
  record(edit trip, "Ann", [checked_stretch_with(shaped_dives_on([3, 4, 5]), day)])
  record(edit trip, "Bo", [checked_stretch_with(shaped_dives_on([0, 1, 2, 6, 7, 8]), 0)])
  record(edit trip, "Cy", [stretch_with(shaped_dives_on([3, 5]), offset)])
  expect outcomes(trip) == ["3 4 5", "0 1 2 6 7 8", cy]
}

test "a check on one side of a reset narrows the other, and checks can't turn time back" {
  var trip = daily.trip(days: 3)
  last_day = stretch_with(dives_on([6, 7, 8]))
  record(edit trip, "Ann", [checked_stretch_with(dives_on([3, 4, 5]), day), last_day])
  record(edit trip, "Bo", [
    checked_stretch_with(dives_on([4]), 0),
    checked_stretch_with(dives_on([3]), 0),
  ])
  expect outcomes(trip) == ["3 4 5", "6 7 8", "out of order", "out of order"]
}

test "an unlisted dive doesn't shift a guest who skipped the last day" {
  // Outing 3 was left off the roster. A day later, every dive that Ann made would have an outing.
  var trip = trip_with_outings([0, 1, 2, 4, 5, 6, 7, 8].map(outing => daily.start_of(outing)))
  record(edit trip, "Ann", [stretch_with(shaped_dives_on([1, 2, 3, 4, 5]))])
  record(edit trip, "Bo", [stretch_with(shaped_dives_on([0, 1, 2, 3, 4, 5, 6, 7, 8]))])
  expect outcomes(trip) == ["1 2 - 3 4", "0 1 2 - 3 4 5 6 7"]
}

test "guests who skip opposite ends of the trip settle each other" {
  (offset, expected) = each((2 * day, "3 4 5 6 7 8, 0 1 2 3 4 5"), (day, "own times, own times"))
  var trip = daily.trip(days: 3)
  record(edit trip, "Ann", [stretch_with(shaped_dives_on([3, 4, 5, 6, 7, 8]), -offset)])
  record(edit trip, "Bo", [stretch_with(shaped_dives_on([0, 1, 2, 3, 4, 5]), offset)])
  expect outcomes(trip).join(", ") == expected
}

test "guests who skip the same end of the trip don't" {
  var trip = daily.trip(days: 3)
  record(edit trip, "Ann", [stretch_with(shaped_dives_on([3, 4, 5, 6, 7, 8]))])
  record(edit trip, "Bo", [stretch_with(shaped_dives_on([3, 4, 5, 6, 7, 8]))])
  expect outcomes(trip) == ["ambiguous", "ambiguous"]
}

test "nobody is matched if the boat's dives would fill the roster just as well a day later" {
  var trip = daily.trip(days: 2)
  week = shaped_dives_on([0, 1, 2, 3, 4, 5])
  day_before = dives_on([0, 1, 2]).map(plunge => Plunge { start: plunge.start - day, depth: 3500 })
  record(edit trip, "Ann", [stretch_with(week)])
  record(edit trip, "Bo", [stretch_with(day_before + week)])
  expect outcomes(trip) == ["adrift", "adrift"]
}

test "a roster of one day isn't given another day's dives" {
  var trip = daily.trip(days: 1)
  record(edit trip, "Ann", [stretch_with(shaped_dives_on([0, 1, 3, 4, 5]))])
  record(edit trip, "Bo", [stretch_with(shaped_dives_on([0, 1, 2, 3, 4, 5]))])
  expect outcomes(trip) == ["adrift", "adrift"]
}

test "a guide's dives from the week before don't cast doubt on the guests'" {
  var trip = trip_with_witness()
  week = shaped_dives_on([0, 1, 2, 3, 4, 5, 6, 7, 8])
  week_before = week.map(plunge => Plunge { start: plunge.start - 7 * day, depth: 4500 })
  record(edit trip, "Ann", [stretch_with(week)])
  record(edit trip, "Cy", [stretch_with(week_before + week)])
  every_outing = "0 1 2 3 4 5 6 7 8"
  expect outcomes(trip) == [every_outing, every_outing, "- - - - - - - - - {every_outing}"]
}

test "the second half of a dive, after a reset, isn't put on an outing that was skipped" {
  var trip = daily.trip(days: 1)
  first_half = Plunge { start: daily.start_of(1), minutes: 20 }
  second_half = Plunge { start: daily.start_of(1) + 21 * minute, minutes: 20 }
  record(edit trip, "Ann", [
    stretch_with(dives_on([0]) + [first_half]),
    stretch_with([second_half], -9000 * day),
  ])
  expect outcomes(trip)[1] == "ambiguous"
}

// What a guest does on one outing. The last three leave a part of it on each side of a reset.
type Turn = skip | dive | reset_and_dive | reset_at_depth | reset_in_shallows | reset_at_surface

// Each part of a dive has its outing, and the depth of its last sample.
data Part { outing: Int, plunge: Plunge, last_depth: Int = 0 }

// Returns the parts that each series holds.
fn parts_of(turns: [Turn]) -> List<List<Part>> {
  var series: List<List<Part>> = [[]]
  for outing, turn in turns {
    if turn is :skip { continue }
    split: (Int, Int)? = match turn {
      :reset_at_depth => (35, 1800)
      :reset_in_shallows => (40, 500)
      :reset_at_surface => (5, 0)
      else => none
    }

    var plunge = Plunge { start: daily.start_of(outing) }
    if split is some((minutes, last_depth)) {
      series[series.size - 1].push(Part {
        outing,
        plunge: Plunge { ..plunge, minutes },
        last_depth,
      })

      plunge = Plunge { start: plunge.start + (minutes + 1) * minute, minutes: 45 - minutes }
    }

    if turn is not :dive { series.push([]) }
    series[series.size - 1].push(Part { outing, plunge })
  }

  series
}

fn stretch_of_parts(parts: [Part], offset: Int) -> Stretch {
  fixtures.stretch_of(parts.flat_map(part => {
    stretch_with([part.plunge], offset).samples.map(sample => {
      (sample.time, if sample.depth == 0 { part.last_depth } else { Int(sample.depth) })
    })
  }))
}

test "wherever a reset falls in an outing, no dive is matched to the wrong one" (turns: [Turn; 6]) {
  series = parts_of(turns)
  var trip = daily.trip(days: 2)
  record(
    edit trip,
    "Ann",
    List.filled_by(series.size, at => stretch_of_parts(series[at], -at * day)),
  )
  for at, outcome in BoatLog(trip, 30 * minute).outcomes {
    for pair in (outcome.alignment() else continue).pairs {
      expect pair.outing == series[at][pair.dive].outing
    }
  }
}

test "a dive from before the trip doesn't push a guest who skipped the last day on by a day" {
  var trip = daily.trip(days: 2)
  at_home = stretch_with([Plunge { start: -5 * day }])
  record(edit trip, "Ann", [at_home, stretch_with(dives_on([0, 1, 2]))])
  expect outcomes(trip) == ["ambiguous", "ambiguous"]
}

test "last year's trip doesn't take the place of this year's, if the watches were set in between" {
  var trip = daily.trip(days: 2)
  last_year = stretch_with(dives_on([0, 1, 2, 3, 4, 5]), -364 * day)
  for name in ["Ann", "Bo"] {
    record(edit trip, name, [last_year, stretch_with(shaped_dives_on([0, 1, 2, 4, 5]))])
  }

  expect outcomes(trip) == ["out of order", "0 1 2 4 5", "out of order", "0 1 2 4 5"]
}

test "a dive with an old date, before a reset, only fills an outing if its profile belongs there" {
  (below, expected) = each((0, "0"), (-400, "old and unconfirmed"))
  var trip = trip_with_witness()
  record(edit trip, "Ann", [
    stretch_with(shaped_dives_on([0], below), -364 * day),
    stretch_with(shaped_dives_on([1, 2, 3, 4, 5, 6, 7, 8])),
  ])
  expect outcomes(trip)[0] == expected
}

test "partners' old dives don't vouch for each other against dives with the right date" {
  var trip = daily.trip(days: 2)
  last_year = shaped_dives_on([0, 1, 2, 3, 4, 5], below: 2000)
    .map(plunge => Plunge { ..plunge, start: plunge.start - 364 * day })
  for name in ["Ann", "Bo"] {
    record(edit trip, name, [stretch_with(last_year + shaped_dives_on([3, 4, 5]))])
  }

  expect outcomes(trip) == ["ambiguous", "ambiguous"]
}

type OldDives = Int where 1 <= it <= 6

test "whatever two partners' computers still hold, each match is of this trip's own dive" (
  old_count: OldDives,
  is_dived: [Bool; 6],
  is_reset: [Bool; 2],
  has_witness: Bool,
) {
  every_outing = List.filled_by(6, at => at)

  // With no dive on this trip, old dives are just like those of a watch that was never set.
  dived = every_outing.filter(outing => is_dived[outing] or outing == 4)
  last_year = shaped_dives_on(every_outing[..old_count], below: 2000)
    .map(plunge => Plunge { ..plunge, start: plunge.start - 364 * day })

  var trip = daily.trip(days: 2)
  if has_witness {
    record(edit trip, "Cy", [stretch_with(shaped_dives_on(every_outing))])
  }

  for guest, name in ["Ann", "Bo"] {
    parts: List<List<Plunge>> = if is_reset[guest] {
      [last_year, shaped_dives_on(dived)]
    } else {
      [last_year + shaped_dives_on(dived)]
    }

    record(edit trip, name, parts.map(plunges => stretch_with(plunges)))
  }

  for at, outcome in BoatLog(trip, 30 * minute).outcomes {
    dives = trip.series[at].dives
    pairs = outcome.alignment()?.pairs else []
    expect pairs.all(pair => dives[pair.dive].start() == daily.start_of(pair.outing))

    // Dives from the first outing to the last fit only one way, and the witness bears them out.
    if has_witness and dived.has(0) and dived.has(5) {
      expect pairs.size == dives.count(dive => dive.start() > 0)
    }
  }
}

test "a checked watch that's on no outing doesn't let another day's dives onto the roster" {
  var trip = daily.trip(days: 1)
  record(edit trip, "Ann", [stretch_with(shaped_dives_on([0, 1, 3, 4, 5]))])
  record(edit trip, "Bo", [stretch_with(shaped_dives_on([0, 1, 2, 3, 4, 5]))])
  record(edit trip, "Cy", [checked_stretch_with(dives_on([9]), 0)])
  expect outcomes(trip) == ["adrift", "adrift", "-"]
}

test "a checked watch that's on no outing is no evidence for the others" (is_dived: [Bool; 6]) {
  every_outing = List.filled_by(6, at => at)
  var trip = daily.trip(days: 1)
  record(edit trip, "Ann", [stretch_with(shaped_dives_on(every_outing.filter(at => is_dived[at])))])
  record(edit trip, "Bo", [stretch_with(shaped_dives_on(every_outing))])
  without_cy = outcomes(trip)
  record(edit trip, "Cy", [checked_stretch_with(dives_on([9]), 0)])
  expect outcomes(trip) == without_cy + ["-"]
}

test "whichever dives are skipped, naming one puts them all on their outings" {
  for pattern in 1..512 {
    dived = List.filled_by(9, at => at).filter(outing => (pattern >> outing) % 2 == 1)
    var trip = daily.trip(days: 3)
    record(edit trip, "Ann", [stretch_with(dives_on(dived), -9000 * day)])
    trip.series[0].name_dive(pattern % dived.size, dived[pattern % dived.size])
    expect outcomes(trip) == [dived.map(outing => "{outing}").join(" ")]
  }
}

test "a named dive is matched whatever its dates, its profile and the other dives suggest" {
  var trip = trip_with_witness()
  plunges = shaped_dives_on([0, 1, 2, 3], below: 3000)
  record(edit trip, "Ann", [stretch_with(plunges, -300 * day), stretch_with([])])
  trip.series[0].name_dive(0, 6)
  expect outcomes(trip)[0] == "6 7 8 -"
}

test "a named dive settles the dives across a reset, or leaves them no room" {
  var trip = daily.trip(days: 2)
  record(edit trip, "Ann", [stretch_with(dives_on([0])), stretch_with(dives_on([3, 4, 5]))])
  trip.series[0].name_dive(0, 2)
  expect outcomes(trip) == ["2", "3 4 5"]

  record(edit trip, "Bo", [stretch_with(dives_on([0, 1, 2, 3, 4])), stretch_with(dives_on([5]))])
  trip.series[3].name_dive(0, 0)
  expect outcomes(trip)[2..] == ["out of order", "0"]
}

test "dives on both sides of a reset can be named for one outing" {
  var trip = daily.trip(days: 1)
  half = stretch_with([Plunge { start: 0, minutes: 20 }])
  record(edit trip, "Ann", [half, half])
  for edit series in trip.series { series.name_dive(0, 1) }
  expect outcomes(trip) == ["1", "1"]
}

test "others' profiles can settle which outings follow a named dive" {
  var trip = trip_with_outings([8, 11, 12, 14, 15, 17, 18].map(at => at * hour))
  [ann, bo] = [30 * minute, 0].map(late => List.filled_by(4, at => {
    Plunge { start: (8 + 3 * at) * hour + min(at, 1) * late, depth: 1000 + 600 * at }
  })) else panic("there are two")

  record(edit trip, "Ann", [stretch_with(ann)])
  trip.series[0].name_dive(0, 0)
  expect outcomes(trip) == ["ambiguous"]

  record(edit trip, "Bo", [checked_stretch_with(bo, 0)])
  expect outcomes(trip) == ["ambiguous", "0 1 3 5"]

  // It takes a dive to compare with on each of the two outings.
  shallow = [12, 15, 18].map(at => Plunge { start: at * hour, depth: 600 })
  record(edit trip, "Cy", [checked_stretch_with(shallow, 0)])
  expect outcomes(trip) == ["0 1 3 5", "0 1 3 5", "2 4 6"]
}

test "a watch that its own times stop settles no other, and leaves a doubt as it was" {
  var trip = daily.trip(days: 3)
  record(edit trip, "Ann", [checked_stretch_with(shaped_dives_on([0, 1, 2, 3, 4, 6, 7, 8]), 0)])
  (offset, expected) = each((-2 * day, "3 4 5, 5"), (-day, "own times, ambiguous"))
  record(edit trip, "Bo", [stretch_with(shaped_dives_on([3, 4, 5]), offset)])
  record(edit trip, "Cy", [stretch_with(shaped_dives_on([5]), 90 * minute)])
  record(edit trip, "Cy (rental)", [
    stretch_with([Plunge { start: daily.start_of(0), depth: 2150 }]),
  ])
  expect outcomes(trip)[1..].join(", ") == "{expected}, ambiguous"
}

test "a watch's own times don't stop a match that has a boat time or a named dive" {
  var trip = daily.trip(days: 2)
  record(edit trip, "Ann", [checked_stretch_with(dives_on([0, 1]), day)])
  record(edit trip, "Bo", [stretch_with(dives_on([0, 1]), day)])
  trip.series[1].name_dive(0, 0)
  expect outcomes(trip) == ["0 1", "0 1"]
}

test "a false start doesn't push a right watch's dive onto the next outing, which was skipped" {
  var trip = trip_with_outings([8 * hour, 9 * hour + 15 * minute])
  plunges = [Plunge { start: 8 * hour, minutes: 4 }, Plunge { start: 8 * hour + 25 * minute }]
  record(edit trip, "Ann", [stretch_with(plunges)])
  expect outcomes(trip) == ["own times"]
}

// All of last week's outings, and all but one of this week's.
fn two_weeks() -> List<Plunge> {
  last_week = dives_on([0, 1, 2, 3, 4, 5])
    .map(plunge => Plunge { start: plunge.start - 7 * day, depth: 3500 })
  last_week + shaped_dives_on([0, 2, 3, 4, 5])
}

test "watches that hold another trip don't take the match from guests who have only this one" {
  var trip = daily.trip(days: 2)
  for name in ["Ann", "Bo"] { record(edit trip, name, [stretch_with(two_weeks())]) }
  record(edit trip, "Cy", [stretch_with(shaped_dives_on([0, 1, 2, 3, 4, 5]))])
  expect outcomes(trip) == ["evicts a dive", "evicts a dive", "0 1 2 3 4 5"]
}

test "a boat time or a named dive can put a dive from the trip's days outside them" {
  var trip = daily.trip(days: 2)
  record(edit trip, "Ann", [checked_stretch_with(two_weeks(), 0)])
  record(edit trip, "Bo", [stretch_with(two_weeks())])
  trip.series[1].name_dive(0, 0)
  expect outcomes(trip)[1] == "0 1 2 3 4 5 - - - - -"

  var checked = stretch_with(two_weeks())
  checked.checked_offset = -7 * day
  record(edit trip, "Cy", [checked])
  expect outcomes(trip)[2] == "0 1 2 3 4 5 - - - - -"
}

test "a dive that's off the roster stops a match only if it leaves the trip's days" {
  (start, expected) =
    each((23 * hour, "0 1 2 -"), (25 * hour, "evicts a dive"), (27 * hour, "0 1 2 -"))
  var trip = daily.trip(days: 1)
  record(edit trip, "Ann", [stretch_with(dives_on([0, 1, 2]) + [Plunge { start }], -2 * hour)])
  expect outcomes(trip) == [expected]
}

test "a computer that disagrees with its guest's other one settles no partner's" {
  var trip = daily.trip(days: 1)
  old_dives = shaped_dives_on([0, 1, 2], below: 2000)
  record(edit trip, "Ann", [stretch_with(shaped_dives_on([0, 1, 2]))])
  record(edit trip, "Ann (backup)", [stretch_with(old_dives, -7 * day)])
  record(edit trip, "Bo", [stretch_with(shaped_dives_on([0, 1, 2]))])
  record(edit trip, "Cy", [stretch_with(old_dives[1..2], -7 * day)])
  trip.roster.outings[1].teams = [[0, 1], [2]]
  expect outcomes(trip) == ["0 1 2", "disagrees", "0 1 2", "ambiguous"]
}

test "a computer that another rule stops leaves its guest's other one matched" {
  var trip = daily.trip(days: 2)
  record(edit trip, "Ann", [stretch_with(shaped_dives_on([0, 1, 2, 3, 4, 5]))])
  record(edit trip, "Ann (backup)", [stretch_with(two_weeks())])
  record(edit trip, "Bo", [stretch_with(two_weeks())])
  expect outcomes(trip) == ["0 1 2 3 4 5", "evicts a dive", "evicts a dive"]
}
