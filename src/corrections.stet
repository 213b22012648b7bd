// Reads what the operator knows about the trip, and the recordings don't show.
import ./roster { Guest }
import ./sheet { Mistake, Sheet }
import ./trip { Trip }
import ./units { minute }

// A position in the trip's series, and one in the dives that it had before any were left out.
pub data Place { series: Size, dive: Size }

pub type Correction =
  | dived(Place, outing: Size)
  | sat_out(guest: Guest, outing: Size)
  | before_trip(Place)

pub data Row { line: Int, correction: Correction }

pub fn Row.mistake(self, message: Str) -> Mistake { Mistake { line: @line, message } }

// The rows above the file's first mistake. That's held back, as one of them may be refused first.
pub data Corrections { rows: List<Row> = [], mistake: Mistake? = none }

pub fn parse(text: Str, trip: Trip) -> Corrections {
  var rows = List<Row>()
  add_rows(edit rows, text, trip) catch mistake { return Corrections { rows, mistake } }
  Corrections { rows }
}

fn add_rows(edit found: List<Row>, text: Str, trip: Trip) {
  var rows = Sheet(text)
  for column in ["name", "dive", "outing"] { rows.need_column(column) }
  while rows.next_row() {
    found.push(Row { line: rows.line(), correction: read_row(rows, trip) })
  }
}

fn read_row(rows: Sheet, trip: Trip) -> Correction {
  if rows.cell("dive").equals_no_case_ascii("sat out") { return read_sat_out(rows, trip) }
  place = read_dive(rows, trip)
  if rows.cell("outing").equals_no_case_ascii("before trip") { return :before_trip(place) }
  :dived(place, read_outing(rows, trip, trip.series[place.series].guest))
}

fn read_sat_out(rows: Sheet, trip: Trip) -> Correction {
  guest = trip.roster.find_guest(rows.cell("name"))
    else fail rows.mistake("no guest on the roster is named \"{rows.cell("name")}\"")
  if not rows.cell("reset").is_empty() { fail rows.mistake("a sat out row takes no reset") }
  :sat_out(guest, read_outing(rows, trip, guest))
}

fn read_outing(rows: Sheet, trip: Trip, guest: Guest) -> Size {
  start = rows.time("outing")
  trip.roster.outings.find_where(outing => outing.start == start and outing.has(guest))
    else fail rows.mistake("{trip.roster.guests[guest]} has no outing at {rows.cell("outing")}")
}

fn read_dive(rows: Sheet, trip: Trip) -> Place {
  name = rows.cell("name")
  if not trip.series.any(series => roster.is_same_name(series.device, name)) {
    fail rows.mistake("no recording is named \"{name}\"")
  }

  (time, resets) = (rows.time("dive"), read_resets(rows))
  var places = List<Place>()
  for at, series in trip.series {
    if not roster.is_same_name(series.device, name) { continue }
    if resets is some(count) and count != series.resets_before { continue }
    for position, dive in series.dives {
      // A logbook gives the start to the minute.
      if dive.start().floor_div(minute) * minute <= time <= dive.end() {
        places.push(Place { series: at, dive: position })
      }
    }
  }

  when = rows.cell("dive")
    + if resets is some(count) { " after {count.with_noun("reset", "resets")}" } else { "" }
  place = places.first() else fail rows.mistake("{name} has no dive at {when}")
  if places.size > 1 {
    fail rows.mistake(
      "{name} has more than one dive at {when}; give another time, or a reset column"
    )
  }

  place
}

fn read_resets(rows: Sheet) -> Int? {
  text = rows.cell("reset")
  if text.is_empty() { return none }
  if text.to_int() is some(count) and count >= 0 { return count }
  fail rows.mistake("\"{text}\" isn't a number of resets")
}
