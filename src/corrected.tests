// These tests go from a file's rows to the printed page.
import ./fixtures {
  Plunge, Timetable, at_hours, checked_stretch_with, limits, not_compared, record, section_of,
  stretch_with, trip_with_outings,
}
import ./report
import ./units { day, hour, minute }

const daily = Timetable { hours: [8, 11, 14, 17] }

// Returns the report with single spaces, or the mistake. In both the rows and the answer, an @
// stands for the first day's date.
fn page(trip: Trip, rows: [Str]) -> Text {
  text = "name,dive,outing,reset\n" + rows.join("\n").replace("@", "1970-01-01 ")
  made = boat_log(trip, corrections.parse(text, trip), 30 * minute) catch e {
    return "{e.line}: {e.message}".replace("1970-01-01 ", "@")
  }

  lines = report.text(made, limits).lines().map(line => line.words().list().join(" "))
  lines.join("\n").replace("1970-01-01 ", "@")
}

test "a guest who sat out needs no recording, and is nobody's partner there" {
  var trip = trip_with_outings([8 * hour])
  for name in ["Ann", "Bo"] { record(edit trip, name, [stretch_with(at_hours([8]))]) }
  expect not_compared(page(trip, [])) == ["@08:00 Reef Cy no dive recorded"]

  rows = ["cy,SAT OUT,@08:00", "Cy,sat out,@08:00"]
  expect not_compared(page(trip, rows)) == ["none"]
  expect page(trip, rows).contains("@08:00 Reef Bo 45 min")
  expect page(trip, rows).count("@- Reef sat out\n") == 1
}

test "no partner dived is said of one who dived, if they had partners and all sat out" {
  var trip = daily.trip(days: 1)
  trip.roster.outings[2].teams = [[0], [1, 2]]
  trip.roster.outings[0].teams = [[0, 1], [0, 2]]
  record(edit trip, "Ann", [checked_stretch_with(at_hours([8, 11, 14]), day)])
  rows = ["08", "11", "14", "17"].map(start => "Bo,sat out,@{start}:00")
    + ["08", "14", "17"].map(start => "Cy,sat out,@{start}:00")
  expect not_compared(page(trip, [rows.join("\n")]))
    == ["@08:00 Reef Ann no partner dived", "@11:00 Reef Cy no dive recorded"]
}

test "no partner dived keeps its own row, for one whose dives are all unmatched" {
  var trip = daily.trip(days: 1)
  for name in ["Ann", "Bo"] { record(edit trip, name, [stretch_with(at_hours([8]))]) }
  expect not_compared(page(trip, ["Bo,sat out,@11:00", "Cy,sat out,@11:00"]))[..2]
    == ["every outing Ann no dive matched", "@11:00 Reef Ann no partner dived"]
}

test "an outing that was sat out can't hide an unmatched dive in a break" {
  var trip = daily.trip(days: 1)
  record(edit trip, "Ann", [checked_stretch_with(at_hours([8, 14]), 0)])
  record(edit trip, "Ann (rental)", [stretch_with([Plunge { start: 0, depth: 700 }])])
  expect page(trip, []).contains("@14:00 Reef Bo, Cy 45 min 18.0 m 17.8 m ?")
  expect page(trip, ["Ann,sat out,@11:00"]).contains("17.8 m 5 h 15 min")
}

test "the dives of a guest who sat out everything are still logged" {
  var trip = trip_with_outings([8 * hour])
  record(edit trip, "Ann", [stretch_with(at_hours([8]))])
  record(edit trip, "Bo", [checked_stretch_with(at_hours([8]), 0)])
  printed = page(trip, ["Ann,sat out,@08:00", "Bo,sat out,@08:00"])
  expect printed.contains("Ann: 0 dives, 0 min, and 1 unmatched")
  expect printed.contains("Ann not matched: its guest sat out every outing")
  expect printed.contains("@08:00 (not on the roster) 45 min")
}

test "a sat out row has to name a guest, and one of their outings" {
  var trip = daily.trip(days: 1)
  trip.roster.outings[0].teams = [[1, 2]]
  expect page(trip, ["Ann (backup),sat out,@11:00"])
    == `2: no guest on the roster is named "Ann (backup)"`
  expect page(trip, ["", "Ann,sat out,@08:00"]) == "3: Ann has no outing at @08:00"
  expect page(trip, ["Ann,sat out,@11:01"]) == "2: Ann has no outing at @11:01"
  expect page(trip, ["Ann,sat out,@11:00,1"]) == "2: a sat out row takes no reset"
  expect page(trip, ["Ann,sat out,before trip"])
    == `2: "before trip" isn't a time like 2027-01-04 08:00`
}

test "before trip leaves out a computer's earlier dives, across resets, and counts them" {
  var trip = daily.trip(days: 1), clean = daily.trip(days: 1)
  (stale, fresh) = (at_hours([8, 11]), at_hours([32, 35, 41]))
  record(edit trip, "Ann", [stretch_with(stale + fresh)])
  record(edit trip, "Ann (backup)", [stretch_with(stale), stretch_with(stale + fresh)])
  record(edit clean, "Ann", [stretch_with(stale[1..] + fresh)])
  record(edit clean, "Ann (backup)", [stretch_with([]), stretch_with(fresh)])
  rows = [
    "ann (BACKUP),@11:00,Before Trip,1",
    "Ann (backup),@08:00,before trip,0",
    "Ann (backup),@08:00,before trip,1",
    "Ann,@08:00,before trip",
  ]
  counted = """
    Left out from Ann: 1 dive before the trip
    Left out from Ann (backup): 4 dives before the trip
    """
  expected = page(clean, []).replace("\n\nBo:", "\n{counted}\n\nBo:")
  expect page(trip, rows) == expected and page(trip, rows.reversed() + rows) == expected
}

test "a dive is named by any time from the minute that it starts until its end" {
  var trip = daily.trip(days: 1)
  record(edit trip, "Ann", [stretch_with(at_hours([8]), 40)])
  expect page(trip, ["Ann,@{each("08:00", "08:45:40")},before trip"]).contains("Left out")
  time = each("07:59:59", "08:45:41")
  expect page(trip, ["Ann,@{time},before trip"]) == "2: Ann has no dive at @{time}"
}

test "a row has to name a recording, and exactly one of its dives" {
  var trip = daily.trip(days: 1)
  record(edit trip, "Ann", [stretch_with(at_hours([8])), stretch_with(at_hours([8]))])
  record(edit trip, "Bo (backup)", [stretch_with(at_hours([8]))])
  expect page(trip, ["Bo,@08:00,before trip"]) == `2: no recording is named "Bo"`
  expect page(trip, ["Ann,first,before trip"]) == `2: "first" isn't a time like 2027-01-04 08:00`
  expect page(trip, ["Ann,@08:00,before trip"])
    == "2: Ann has more than one dive at @08:00; give another time, or a reset column"
  expect page(trip, ["Ann,@08:00,before trip,2"]) == "2: Ann has no dive at @08:00 after 2 resets"
  expect page(trip, ["Ann,@08:00,before trip,-1"]) == `2: "-1" isn't a number of resets`
}

test "of two rows that can't hold together, the second is refused, before any later mistake" {
  var trip = daily.trip(days: 1)
  record(edit trip, "Ann", [stretch_with(at_hours([1, 4])), stretch_with(at_hours([9]))])
  (row, clash) = each(
    ("Ann,@01:00,@14:00", Clash.two_outings),
    ("Ann,@04:00,@11:00", Clash.two_dives),
    ("Ann,@04:00,@08:00", Clash.out_of_order),
    ("Ann,@04:00,@17:00", Clash.leeway),
    ("Ann,sat out,@11:00", Clash.sat_out),
    ("Ann,@01:00,before trip", Clash.left_out),
    ("Ann,@09:00,before trip", Clash.left_out),
    ("Ann,@09:00,@08:00", Clash.across_reset),
    ("Ann,@09:00,@11:00", Clash.across_reset),
  )
  (first, second) = each(("Ann,@01:00,@11:00", row), (row, "Ann,@01:00,@11:00"))
  last = each("", "Zed", "Ann,sat out,@14:00", "Ann,@01:00,@08:00")
  expect page(trip, [first, "Bo,sat out,@08:00", second, last]) == "4: {clash.message}"
}

test "named dives may be up to twice the leeway from each other, and once from a boat time" {
  var trip = daily.trip(days: 1)
  excess = each(0, 1)
  plunges = [
    Plunge { start: 7 * hour + 30 * minute - excess },
    Plunge { start: 11 * hour + 30 * minute },
  ]
  record(edit trip, "Ann", [stretch_with(plunges)])
  record(edit trip, "Bo", [checked_stretch_with(plunges, 0)])
  expect page(trip, ["Ann,@07:30,@08:00", "Ann,@11:30,@11:00"])
    .starts_with(if excess == 0 { "LOGBOOKS" } else { "3: {Clash.leeway.message}" })
  expect page(trip, ["Bo,@07:30,@08:00"])
    .starts_with(if excess == 0 { "LOGBOOKS" } else { "2: {Clash.boat_time.message}" })
}

test "a dive can be named for an outing, though its boat time puts it nearer to another" {
  var trip = trip_with_outings([8 * hour, 8 * hour + 40 * minute])
  trip.roster.outings[0].site = "Wall"
  record(edit trip, "Ann", [checked_stretch_with([Plunge { start: 8 * hour + 25 * minute }], 0)])
  expect page(trip, []).contains("@08:25 Reef Bo")
  expect page(trip, ["Ann,@08:25,@08:00"]).contains("@08:25 Wall Bo")
}

test "a row can't go against a boat time across a reset, unless those dives are left out" {
  var trip = daily.trip(days: 1)
  record(edit trip, "Ann", [checked_stretch_with(at_hours([14]), 0), stretch_with(at_hours([1]))])
  rows = ["Ann,@01:00,@11:00", "Ann,@14:00,before trip"]
  expect page(trip, rows[..1]) == "2: {Clash.across_reset.message}"
  expect page(trip, rows).contains("@11:00 Reef Bo")
    and page(trip, rows) == page(trip, rows.reversed())
}

test "a dive isn't pushed off the roster to keep the order across a reset" {
  var trip = daily.trip(days: 1)
  plunges = [Plunge { start: 8 * hour }, Plunge { start: 14 * hour + 10 * minute }]
  record(edit trip, "Ann", [stretch_with(plunges), stretch_with(at_hours([1]))])
  expect page(trip, ["Ann,@08:00,@08:00", "Ann,@01:00,@11:00"]) == "3: {Clash.across_reset.message}"
}

test "a row that leaves another dive in doubt is refused, until any other row settles that" {
  var trip = trip_with_outings([8 * hour, 11 * hour, 12 * hour])
  record(edit trip, "Ann", [
    stretch_with(at_hours([8]) + [Plunge { start: 11 * hour + 30 * minute }]),
  ])
  expect page(trip, ["Bo,sat out,@08:00", "Ann,@08:00,@08:00"])
    == "3: it's still in doubt which outing this watch's dive at @11:30 was; add another row for it"
  expect page(trip, ["Ann,@08:00,@08:00", each("Ann,@11:30,@12:00", "Ann,sat out,@11:00")])
    .contains("@11:45 Reef Bo")
}

test "a second computer's longer recording stands in for a named dive only on its outing" {
  var trip = trip_with_outings([8 * hour, 8 * hour + 40 * minute])
  trip.roster.outings[0].site = "Wall"
  for (device, minutes) in [("Ann", 45), ("Ann (backup)", 46)] {
    plunge = Plunge { start: 8 * hour + 25 * minute, depth: 150, minutes }
    record(edit trip, device, [checked_stretch_with([plunge], 0)])
  }

  expect page(trip, ["Ann,@08:25,@08:40"]).contains("@08:25 Reef Bo, Cy 46 min")
  moved = page(trip, ["Ann,@08:25,@08:00"])
  expect moved.contains("Ann: 1 dive,") and moved.contains("@08:25 Wall Bo, Cy 45 min")
  both = page(trip, ["Ann,@08:25,@08:00", "Ann (backup),@08:25,@08:40"])
  expect both.contains("Wall Bo, Cy 45 min") and both.contains("Reef Bo, Cy 46 min")
}

test "a second computer doesn't hand a named dive's outing back to the longer dive" {
  var trip = trip_with_outings([8 * hour])
  plunges = [Plunge { start: 8 * hour, minutes: 8 }, Plunge { start: 8 * hour + 20 * minute }]
  for device in ["Ann", "Ann (backup)"] { record(edit trip, device, [stretch_with(plunges)]) }
  expect page(trip, ["Ann,@08:00,@08:00"]).contains("Reef Bo, Cy 8 min")
}

// Each turn is an outing: how late its dive is, if it has one, and whether a reset comes first.
type Delay = Int where -25 <= it <= 25
data Turn { delay: Delay?, is_reset: Bool }
data Computer { turns: [Turn; 4], is_checked: Bool }
type Index = Int where 0 <= it < 4
type Owner = Int where 0 <= it < 3

type Wish =
  | truly(Owner, Index)
  | dived(Owner, Index, Index)
  | sat_out(Owner, Index)
  | before_trip(Owner, Index)

type Wishes = List<Wish> where it.size <= 5

const devices: List<Text> = ["Ann", "Ann (backup)", "Bo"]
const owners: List<Text> = ["Ann", "Ann", "Bo"]

// The last two are close enough for a dive to be in doubt.
const starts: List<Int> = [8 * hour, 11 * hour, 14 * hour, 15 * hour + 10 * minute]

// A dive's depth says which turn it was made on.
fn trip_of(computers: [Computer]) -> Trip {
  var trip = trip_with_outings(starts)
  for at in 0..4 { trip.roster.outings[at].site = "Site{at}" }
  for owner, computer in computers {
    var parts: List<List<Plunge>> = [[]]
    for at, turn in computer.turns {
      if turn.is_reset { parts.push([]) }
      start = starts[at] + (turn.delay else continue) * minute
      parts[parts.size - 1].push(Plunge { start, depth: 1000 + 500 * at, minutes: 7 })
    }

    var stretches = parts.map(plunges => stretch_with(plunges))
    if computer.is_checked { stretches[0].checked_offset = 0 }
    record(edit trip, devices[owner], stretches)
  }

  trip
}

// Returns none if the wish is about a turn that has no dive.
fn row_for(wish: Wish, computers: [Computer]) -> Text? {
  (owner, turn, outing) = match wish {
    :sat_out(who, at) => return "{owners[who]},sat out,{units.time_text(starts[at])}"
    :truly(who, at) => (who, at, units.time_text(starts[at]))
    :dived(who, at, other) => (who, at, units.time_text(starts[other]))
    :before_trip(who, at) => (who, at, "before trip")
  }

  start = starts[turn] + (try computers[owner].turns[turn].delay) * minute
  "{devices[owner]},{units.time_text(start)},{outing}"
}

test "any rows, in either order, are refused or are all true on the page" (
  computers: [Computer; 3],
  wishes: Wishes,
) {
  trip = trip_of(computers)
  rows = wishes.filter_map(wish => row_for(wish, computers))
  (printed, backward) = (page(trip, [rows.join("\n")]), page(trip, [rows.reversed().join("\n")]))
  if not printed.starts_with("LOGBOOKS") and not backward.starts_with("LOGBOOKS") { return }

  expect printed == backward
  var left_out = [0; 3]
  for wish in wishes.filter(each_one => row_for(each_one, computers) is not none) {
    (owner, turn, outing) = match wish {
      :truly(who, at) => (who, at, at)
      :dived(who, at, other) => (who, at, other)
      :sat_out(who, at) => {
        expect section_of(printed, "{owners[who]}:").count("Site{at}") == 1
        expect section_of(printed, "{owners[who]}:").contains("Site{at} sat out")
        continue
      }
      :before_trip(who, at) => {
        count = computers[who].turns[..=at].count(earlier => earlier.delay is not none)
        left_out[who] = max(left_out[who], count)
        continue
      }
    }

    // If both of Ann's computers have a row for an outing, it's one dive, and either may be logged.
    is_twice = owner < 2
      and rows.any(
        row => row.starts_with("{devices[1 - owner]},")
          and row.ends_with(units.time_text(starts[outing]))
      )

    // Her other computer may have the same dive at another time, and the row then covers both.
    may_be_longer = owner < 2 and computers[1 - owner].turns[turn].delay is not none
    length = if may_be_longer { " min" } else { "7 min" }
    expect section_of(printed, "{owners[owner]}:").lines().any(line => {
      line.contains("Site{outing}")
        and line.contains(if is_twice { "{length}" } else { "{length} {10 + 5 * turn}.0 m" })
    })
  }

  for owner, count in left_out {
    expect printed.count("Left out from {devices[owner]}: ") == Int(count > 0)
    expect count == 0 or printed.contains("Left out from {devices[owner]}: {count} dive")
  }
}

test "true rows are refused only for a doubt, and never if every dive is named" (
  computers: [Computer; 3],
  are_given: [[Bool; 4]; 3],
) {
  var all = List<Text>(), given = List<Text>()
  for owner in 0..3 {
    for at in 0..4 {
      has_dived = [0, 1, 2].any(
        own => owners[own] == owners[owner] and computers[own].turns[at].delay is not none
      )
      wish: Wish = if has_dived { :truly(owner, at) } else { :sat_out(owner, at) }
      row = row_for(wish, computers) else continue
      all.push(row)
      if are_given[owner][at] { given.push(row) }
    }
  }

  trip = trip_of(computers)
  expect page(trip, [all.join("\n")]).starts_with("LOGBOOKS")
  printed = page(trip, [given.join("\n")])
  expect printed.starts_with("LOGBOOKS") or printed.contains("still in doubt")
}

test "a deeper recording, which a second computer has on the outing, adds only its maximum" {
  var trip = daily.trip(days: 1)
  record(edit trip, "Ann", [stretch_with(at_hours([8, 17]))])
  record(edit trip, "Ann (backup)", [stretch_with([Plunge { start: hour, depth: 1640 }])])
  expect page(trip, ["Ann (backup),@01:00,@08:00"]).contains("Reef Bo, Cy 45 min 18.0 m 16.2 m")
}
