// Reads what the operator knows about the trip, and the recordings don't show.
import ./roster { Guest }
import ./sheet { Mistake, Sheet }
import ./trip { Trip }

pub type Correction = sat_out(guest: Guest, outing: Size)

pub data Row { line: Int, correction: Correction }

// The rows above the file's first mistake. That's held back, as one of them may be refused first.
pub data Corrections { rows: List<Row> = [], mistake: Mistake? = none }

pub fn parse(text: Str, trip: Trip) -> Corrections {
  var rows = List<Row>()
  add_rows(edit rows, text, trip) catch mistake { return Corrections { rows, mistake } }
  Corrections { rows }
}

fn add_rows(edit found: List<Row>, text: Str, trip: Trip) {
  var rows = Sheet(text)
  for column in ["name", "dive", "outing"] { rows.need_column(column) }
  while rows.next_row() {
    found.push(Row { line: rows.line(), correction: read_row(rows, trip) })
  }
}

fn read_row(rows: Sheet, trip: Trip) -> Correction {
  if not rows.cell("dive").equals_no_case_ascii("sat out") {
    fail rows.mistake("\"{rows.cell("dive")}\" isn't sat out")
  }

  guest = trip.roster.find_guest(rows.cell("name"))
    else fail rows.mistake("no guest on the roster is named \"{rows.cell("name")}\"")
  if not rows.cell("reset").is_empty() { fail rows.mistake("a sat out row takes no reset") }
  :sat_out(guest, read_outing(rows, trip, guest))
}

fn read_outing(rows: Sheet, trip: Trip, guest: Guest) -> Size {
  start = rows.time("outing")
  trip.roster.outings.find_where(outing => outing.start == start and outing.has(guest))
    else fail rows.mistake("{trip.roster.guests[guest]} has no outing at {rows.cell("outing")}")
}
