table Separator | text: Str {
  comma         | ","
  semicolon     | ";"
  tab           | "\t"
}

type Width = Int where 2 <= it <= 4
type Cell = empty | word | number

test "a row reads the same without the empty cells at its end" (
  separator: Separator,
  width: Width,
  rows: [([Cell; 4], u8)],
) {
  names = ["a", "b", "c", "d"][..width].map(name => "{name}")
  var text = names.join(separator.text), expected = List<List<Text>>()
  for (kinds, left_off) in rows {
    cells: List<Text> = kinds[..width].map(kind => match kind {
      :empty => ""
      :word => "x"
      :number => if separator is :comma { "1.5" } else { "1,5" }
    })

    filled = (cells.find_last_where(cell => cell != "") else -1) + 1
    text.add("\n" + cells[..max(filled, width - left_off)].join(separator.text))
    if filled > 0 { expected.push(cells) }
  }

  var sheet = Sheet(text), found = List<List<Text>>()
  while sheet.next_row() { found.push(names.map(name => "{sheet.cell(name)}")) }
  expect found == expected
}

test "a row with too many cells is refused by its line, even if they're empty" {
  var sheet = Sheet("a,b\n\n" + each("1,2,3", "1,2,", ",,"))
  expect sheet.next_row() fails Mistake { line: 3, .. }
}

test "a column can't be named twice" {
  expect Sheet(each("a,a\n", "a, A\n")) fails Mistake { line: 1, .. }
}
