// Reads a CSV file as a spreadsheet or a dive computer's software saves it.
import csv
import unicode
import ./units { Time }

// Something in a file that the operator has to correct.
pub data Mistake { line: Int, message: Text }

pub type Sheet { reader: csv.Reader }

pub fn Sheet.new(text: Str) -> Sheet {
  var reader = csv.named_reader(text, csv.guess_separator(text)) catch e { fail from_csv(e) }
  reader.rename_columns(name => name.trim().lower_ascii()) catch e { fail from_csv(e) }
  Sheet { reader }
}

fn from_csv(error: csv.ParseError) -> Mistake {
  Mistake { line: error.line, message: "{error.kind.message()}" }
}

pub fn Sheet.has_column(self, name: Str) -> Bool {
  @reader.names.any(each_name => each_name == name)
}

pub fn Sheet.need_column(self, name: Str) {
  if not @has_column(name) { fail @mistake("there's no column named {name}") }
}

// Moves to the next row that has something in it, and returns false if there's none.
pub fn Sheet.next_row(edit self) -> Bool {
  loop {
    has_row = @reader.next() catch e { fail from_csv(e) }
    if not has_row { return false }
    if @reader.row.any(cell => not cell.is_blank()) { return true }
  }
}

// The cells of a column that the file leaves out are empty.
pub fn Sheet.cell(self, column: Str) -> Str { unicode.trim(@reader.get(column) else "") }

pub fn Sheet.time(self, column: Str) -> Time {
  text = @cell(column)
  units.parse_time(text) else fail @mistake("\"{text}\" isn't a time like 2027-01-04 08:00")
}

pub fn Sheet.mistake(self, message: Str) -> Mistake { Mistake { line: @reader.line, message } }
