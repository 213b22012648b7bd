// Reads a CSV file as a spreadsheet or a dive computer's software saves it.
import csv
import unicode
import ./units { Time }

// Something in a file that the operator has to correct.
pub data Mistake { line: Int, message: Text }

pub type Sheet { names: List<Text>, reader: csv.Reader }

pub fn Sheet.new(text: Str) -> Sheet {
  separator = separator_of(text)
  var header = csv.named_reader(text, separator) catch e { fail from_csv(e) }
  header.rename_columns(name => name.trim().lower_ascii()) catch e { fail from_csv(e) }

  // A named reader would refuse short rows, so a plain one reads on from the header.
  var reader = csv.reader(text, separator)
  _ = reader.next() catch e { fail from_csv(e) }
  Sheet { names: header.names, reader }
}

// Rows of one cell can mislead a guess from the whole text, to a separator that the header lacks.
fn separator_of(text: Str) -> csv.Separator {
  header = text.trim_start().cut('\n').0
  (by_text, by_header) = (csv.guess_separator(text), csv.guess_separator(header))
  if header.has(by_header) and not header.has(by_text) { by_header } else { by_text }
}

fn from_csv(error: csv.ParseError) -> Mistake {
  Mistake { line: error.line, message: "{error.kind.message()}" }
}

pub fn Sheet.has_column(self, name: Str) -> Bool { @names.any(each_name => each_name == name) }

pub fn Sheet.need_column(self, name: Str) {
  if not @has_column(name) { fail @mistake("there's no column named {name}") }
}

// Moves to the next row that has something in it, and returns false if there's none.
pub fn Sheet.next_row(edit self) -> Bool {
  loop {
    has_row = @reader.next() catch e { fail from_csv(e) }
    if not has_row { return false }
    if @reader.row.size > @names.size { fail @mistake("a row has more cells than the header") }
    if @reader.row.any(cell => not cell.is_blank()) { return true }
  }
}

// A cell is empty if the file leaves out its column, or if the row ends before it.
pub fn Sheet.cell(self, column: Str) -> Str {
  at = @names.find_where(name => name == column) else return ""
  unicode.trim(@reader.row.get(at) else "")
}

pub fn Sheet.time(self, column: Str) -> Time {
  text = @cell(column)
  units.parse_time(text) else fail @mistake("\"{text}\" isn't a time like 2027-01-04 08:00")
}

pub fn Sheet.line(self) -> Int { @reader.line }

pub fn Sheet.mistake(self, message: Str) -> Mistake { Mistake { line: @line(), message } }
