// The proofs stop short of the printed page, and say nothing of a run that panics. These tests go
// from recordings to the page.
import ./fixtures { Plunge, record, stretch_of, stretch_with, trip_with_outings }
import ./recording { Stretch }
import ./units { day, hour, minute }

const limits = Limits { ascent_rate: 1000, apart: 500, apart_for: 2 * minute }
const names: List<Text> = ["Ann", "Bo", "Cy"]

// The last two are close enough for their windows to meet.
const starts: List<Int> = [8 * hour, 11 * hour, 15 * hour, 15 * hour + 50 * minute]

table Watch | offset: Int {
  right     | 0
  slow      | -4 * hour - 7
  day_fast  | day + 61
  never_set | -9000 * day
}

table Check | error: Int? {
  unchecked | none
  exact     | 0
  rounded   | 59
  misread   | -240
}

table Start | delay: Int {
  on_time   | 0
  late      | 9 * minute
  too_late  | 31 * minute
}

data Turn { is_dived: Bool, start: Start, is_deep: Bool, reset: (Watch, Check)? }
data Diver { watch: Watch, check: Check, turns: [Turn; 4] }

// A plunge comes up in one minute, so the deep ones are too fast.
fn stretches_of(diver: Diver) -> List<Stretch> {
  var parts: List<(Watch, Check, List<Plunge>)> = [(diver.watch, diver.check, [])]
  for at, turn in diver.turns {
    if turn.reset is some((watch, check)) { parts.push((watch, check, [])) }
    if not turn.is_dived { continue }
    depth = if turn.is_deep { 2400 } else { 800 }
    parts[parts.size - 1].2.push(Plunge { start: starts[at] + turn.start.delay, depth, minutes: 7 })
  }

  parts.map(((watch, check, plunges)) => {
    var stretch = stretch_with(plunges, watch.offset)
    stretch.checked_offset = check.error.map(error => watch.offset + error)
    stretch
  })
}

// Returns the lines below the one that starts with this text, up to the next blank line.
fn lines_under(page: Str, heading: Str) -> List<Text> {
  part = page.split_text("\n\n").first_where(part => part.starts_with(heading))
    else panic("there's no such heading")
  part.lines()[1..].map(row => "{row}")
}

test "every dive and every fast ascent is printed once, whatever the clocks say" (
  divers: [Diver; 3],
) {
  var trip = trip_with_outings(starts)
  for guest, diver in divers { record(edit trip, names[guest], stretches_of(diver)) }
  page = text(BoatLog(trip, 30 * minute), limits)

  for guest, diver in divers {
    deep = diver.turns.count(turn => turn.is_dived and turn.is_deep)
    shallow = diver.turns.count(turn => turn.is_dived and not turn.is_deep)
    rows = lines_under(page, "{names[guest]}: ")
    expect rows.count(row => row.contains("7 min  24.0 m")) == deep
    expect rows.count(row => row.contains(" 8.0 m")) == shallow
    expect lines_under(page, "Ascents").count(row => row.contains("  {names[guest]} ")) == deep
  }
}

type Interval = Int where 5 <= it <= 60

// Both go down fast to 30 m, so a clock that's a minute out would show as a drift.
fn steep_dive(start: Int, interval: Interval) -> List<(Int, Int)> {
  course = fixtures.dive_of([(0, 150), (150, 3000), (300, 3000), (480, 500), (540, 500), (600, 0)])
  List.filled_by(600 / interval + 2, at => (start + at * interval, course.depth_at(at * interval)))
}

test "partners who stay together never drift apart, however wrong their watches are" (
  divers: [(i32, Interval, Bool); 2],
) {
  var trip = trip_with_outings(starts[..2])
  for guest, (offset, interval, is_checked) in divers {
    var stretch = stretch_of(starts[..2].flat_map(start => steep_dive(start + offset, interval)))

    // Somebody read the watch to the minute.
    if is_checked {
      stretch.checked_offset = Int(offset).floor_div(minute) * minute
    }

    record(edit trip, names[guest], [stretch])
  }

  page = text(BoatLog(trip, 30 * minute), limits)
  expect lines_under(page, "Partners") == ["  none"]
  expect lines_under(page, "Not compared").all(row => row.contains("Cy"))
}

test "a start at depth is noted between the other notes, and hides the break, matched or not" {
  sound: List<(Int, Int)> = [(0, 150), (10, 900), (20, 0)]
  broken: List<(Int, Int)> = [(0, 900), (10, 0), (20, 900), (30, 900)]
  var stretch = stretch_of(sound + broken.map(((time, depth)) => (time + 3 * hour, depth)))
  stretch.checked_offset = each(-8 * hour, none)
  var trip = trip_with_outings([8 * hour, 11 * hour, 14 * hour])
  record(edit trip, "Ann", [stretch])
  page = text(BoatLog(trip, 30 * minute), limits)
  expect page.contains("Unmatched") == (stretch.checked_offset is none)
  expect page.contains("?  1 surfacing, recording starts at depth, recording stops at depth\n")
}
