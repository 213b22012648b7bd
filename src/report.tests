// The proofs stop short of the printed page, and say nothing of a run that panics. These tests go
// from recordings to the page.
import ./fixtures {
  Plunge, limits, lines_under, not_compared, record, section_of, stretch_of, stretch_with,
  trip_with_outings,
}
import ./recording { Stretch }
import ./units { day, hour, minute }

const names: List<Text> = ["Ann", "Bo", "Cy"]

// The last two are close enough for their windows to meet.
const starts: List<Int> = [8 * hour, 11 * hour, 15 * hour, 15 * hour + 50 * minute]

table Watch | offset: Int {
  right     | 0
  slow      | -4 * hour - 7
  day_fast  | day + 61
  never_set | -9000 * day
}

table Check | error: Int? {
  unchecked | none
  exact     | 0
  rounded   | 59
  misread   | -240
}

table Start | delay: Int {
  on_time   | 0
  late      | 9 * minute
  too_late  | 31 * minute
}

data Turn { is_dived: Bool, start: Start, is_deep: Bool, reset: (Watch, Check)? }
data Diver { watch: Watch, check: Check, turns: [Turn; 4] }

// A plunge comes up in one minute, so the deep ones are too fast.
fn stretches_of(diver: Diver) -> List<Stretch> {
  var parts: List<(Watch, Check, List<Plunge>)> = [(diver.watch, diver.check, [])]
  for at, turn in diver.turns {
    if turn.reset is some((watch, check)) { parts.push((watch, check, [])) }
    if not turn.is_dived { continue }
    depth = if turn.is_deep { 2400 } else { 800 }
    parts[parts.size - 1].2.push(Plunge { start: starts[at] + turn.start.delay, depth, minutes: 7 })
  }

  parts.map(((watch, check, plunges)) => {
    var stretch = stretch_with(plunges, watch.offset)
    stretch.checked_offset = check.error.map(error => watch.offset + error)
    stretch
  })
}

test "every dive and every fast ascent is printed once, whatever the clocks say" (
  divers: [Diver; 3],
) {
  var trip = trip_with_outings(starts)
  for guest, diver in divers { record(edit trip, names[guest], stretches_of(diver)) }
  page = text(BoatLog(trip, 30 * minute), limits)

  for guest, diver in divers {
    deep = diver.turns.count(turn => turn.is_dived and turn.is_deep)
    shallow = diver.turns.count(turn => turn.is_dived and not turn.is_deep)
    rows = lines_under(page, "{names[guest]}: ")
    expect rows.count(row => row.contains("7 min  24.0 m")) == deep
    expect rows.count(row => row.contains(" 8.0 m")) == shallow
    expect lines_under(page, "Ascents").count(row => row.contains("  {names[guest]} ")) == deep
  }
}

type Interval = Int where 5 <= it <= 60

// Both go down fast to 30 m, so a clock that's a minute out would show as a drift.
fn steep_dive(start: Int, interval: Interval) -> List<(Int, Int)> {
  course = fixtures.dive_of([(0, 150), (150, 3000), (300, 3000), (480, 500), (540, 500), (600, 0)])
  List.filled_by(600 / interval + 2, at => (start + at * interval, course.depth_at(at * interval)))
}

test "partners who stay together never drift apart, however wrong their watches are" (
  divers: [(i32, Interval, Bool); 2],
) {
  var trip = trip_with_outings(starts[..2])
  for guest, (offset, interval, is_checked) in divers {
    var stretch = stretch_of(starts[..2].flat_map(start => steep_dive(start + offset, interval)))

    // Somebody read the watch to the minute.
    if is_checked {
      stretch.checked_offset = Int(offset).floor_div(minute) * minute
    }

    record(edit trip, names[guest], [stretch])
  }

  page = text(BoatLog(trip, 30 * minute), limits)
  expect section_of(page, "Partners").lines()[1..] == ["  none"]
  expect not_compared(page).all(row => row.contains("Cy"))
}

test "a start at depth is noted between the other notes, and hides the break, matched or not" {
  sound: List<(Int, Int)> = [(0, 150), (10, 900), (20, 0)]
  broken: List<(Int, Int)> = [(0, 900), (10, 0), (20, 900), (30, 900)]
  var stretch = stretch_of(sound + broken.map(((time, depth)) => (time + 3 * hour, depth)))
  stretch.checked_offset = each(-8 * hour, none)
  var trip = trip_with_outings([8 * hour, 11 * hour, 14 * hour])
  record(edit trip, "Ann", [stretch])
  page = text(BoatLog(trip, 30 * minute), limits)
  expect page.contains("Unmatched") == (stretch.checked_offset is none)
  expect page.contains("?  1 surfacing, recording starts at depth, recording stops at depth\n")
}

table Teams | members: Str {
  together  | "Ann Bo Cy"
  cy_alone  | "Ann Bo, Cy"
  ann_alone | "Ann, Bo Cy"
  cy_guides | "Ann Cy, Bo Cy"
}

data Plan { teams: Teams, is_bo_out: Bool }

fn Plan.are_partners(self, a: Str, b: Str) -> Bool {
  if @is_bo_out and (a == "Bo" or b == "Bo") { return false }
  @teams.members.split(',').any(team => team.contains(a) and team.contains(b))
}

fn planned_log(divers: [Diver?; 3], plans: [Plan; 4]) -> BoatLog {
  var trip = trip_with_outings(starts)
  for at, plan in plans {
    edit outing = trip.roster.outings[at]
    outing.teams = plan.teams.members.split(',').map(team => {
      team.words().map(name => names.find_where(listed => listed == name) else panic("not a guest"))
    })

    if plan.is_bo_out { outing.sit_out(1) }
  }

  for guest, diver in divers {
    if diver is some(recorded) { record(edit trip, names[guest], stretches_of(recorded)) }
  }

  BoatLog(trip, 30 * minute)
}

// The lines below a heading, whatever their columns' widths.
fn rows_under(page: Str, heading: Str) -> List<Text> {
  lines_under(page, heading).map(row => row.words().list().join(" "))
}

// Cuts each page out of the full report's text, as the operator did by hand.
test "a guest's page is the part of the full report that concerns them" (
  divers: [Diver?; 3],
  plans: [Plan; 4],
) {
  boat_log = planned_log(divers, plans)
  full = text(boat_log, limits)
  for guest, name in names {
    page = text(boat_log, limits, :guest(guest))
    book = section_of(full, "{name}: ")
    expect page.starts_with("LOGBOOKS\n\n{book}\n\nFOR THE GUIDES\n")

    for heading in ["Ascents", "Partners", "Not compared", "Watches"] {
      var kept = rows_under(full, heading).filter(row => {
        row.replace(",", "").words().has(name)
          or (heading == "Not compared" and is_partners_row(row, name, boat_log, plans))
      })

      if kept.is_empty() { kept.push("none") }
      if kept.any(row => row.contains("not matched")) { kept.push(how_to_settle.trim()) }
      expect rows_under(page, heading) == kept
    }
  }
}

fn is_partners_row(row: Str, name: Str, boat_log: BoatLog, plans: [Plan; 4]) -> Bool {
  other = names.find_where(listed => row.words().has(listed)) else return false
  for at, plan in plans {
    is_on_outing = row.starts_with("{units.time_text(starts[at])} Reef")
      or (row.starts_with("every outing") and review.gap(boat_log, at, other) is not none)
    if is_on_outing and plan.are_partners(name, names[other]) { return true }
  }

  false
}

type Meters = Int where 7 <= it <= 40
type Minute = Int where 4 <= it <= 30

// Ann's logbook, if her computers have these samples. Her second dive is on all of them.
fn logbook_from(recordings: [List<(Int, Int)>]) -> List<Text> {
  var trip = trip_with_outings(starts[..2])
  for at, points in recordings {
    var stretch = stretch_of(
      (points + steep_dive(starts[1], 10)).map(((time, depth)) => (time + at * day, depth))
    )
    stretch.checked_offset = at * day
    record(edit trip, "Ann ({at})", [stretch])
  }

  logbook_text(BoatLog(trip, 30 * minute), 0).lines().map(row => "{row}")
}

// Two or three computers take over from each other, or one fills another's pause.
test "however a dive is split between computers, it's logged as if one had it all" (
  levels: [Meters; 8],
  handovers: [Minute; 2],
) {
  middle = List.filled_by(8, at => (starts[0] + (2 + 5 * at) * minute, 100 * levels[at]))
  whole = fixtures.samples_along([(starts[0], 150)] + middle + [(starts[0] + 45 * minute, 0)], 10)
  (first, second) = (6 * handovers[0], 6 * (handovers[0] + 3 + handovers[1] / 4))
  parts: List<List<(Int, Int)>> = each(
    [copy whole[..=first], copy whole[first - 1..]],
    [copy whole[..=first], copy whole[first - 1..=second], copy whole[second - 1..]],
    [whole[..=first] + whole[second..], copy whole[first - 1..=second + 1]],
  )
  expect logbook_from(parts) == logbook_from([whole])
}
