import ./sheet { Mistake }
import ./units { day }

fn depths(text: Str) -> List<List<Int>> {
  parse(text).map(stretch => stretch.samples.map(sample => Int(sample.depth)))
}

test "samples are read in meters or feet, however the file was saved" {
  expect parse("time,depth_m\n1970-01-01 00:01:05,12.5\n")[0].samples
    == [Sample { time: 65, depth: 1250 }]
  expect depths("\u{feff}Time; Depth_M;temp\r\n2027-01-04 08:00; 1,5;24\r\n;;\r\n") == [[150]]
  expect depths("depth_ft,time\n10,2027-01-04T08:00:00\n") == [[305]]
  expect depths("time,depth_m\n") == [[]]
}

test "a reset starts a new stretch, on a sample's row or on its own" {
  text = """
    time,depth_m,clock
    2027-01-04 08:00,1,
    2000-01-01 00:00,2,reset
    2000-01-01 00:01,3,
    ,,Reset
    2000-01-01 00:00,4,
    """
  expect depths(text) == [[100], [200, 300], [400]]
}

test "a repeated row counts once" {
  expect depths("time,depth_m\n2027-01-04 08:00,5\n2027-01-04 08:00,5\n") == [[500]]
}

test "a bad row is refused by its line" {
  row = each(
    "2027-01-04 07:59,5,",
    "2027-01-04 08:00,6,",
    "08:01,5,",
    "2027-01-04 08:01,deep,",
    "2027-01-04 08:01,5,rest",
    "2027-01-04 08:01,5,,",
  )
  expect parse("time,depth_m,clock\n2027-01-04 08:00,5,\n{row}\n") fails Mistake { line: 3, .. }
}

test "a missing column is refused" {
  expect parse(each("", "time,depth\n", "when,depth_m\n")) fails Mistake { line: 1, .. }
}

test "a boat time gives its own stretch an offset, and a second one has to agree" {
  text = """
    time,depth_m,clock
    2027-01-04 08:00,1,
    2000-01-01 00:00,2,reset
    2000-01-01 01:00,,2000-01-01 00:00
    2000-01-01 02:00,0,2000-01-01 01:05
    """
  expect parse(text).map(stretch => stretch.checked_offset) == [none, 3600]
  expect parse(text + "\n2000-01-01 03:00,,2000-01-01 02:06") fails Mistake { line: 6, .. }
}

fn written(time: Time) -> Text { "{units.time_text(time)}:{(time % 60).zero_pad(2)}" }

type Row = sample | no_depth | reset
type Lead = Int where -70 <= it <= 70

test "a boat time is refused just if its watch had gone back a minute, with no reset" (
  above: [Row],
  lead: Lead,
  is_day_back: Bool,
) {
  var text = "time,depth_m,clock\n", now = 2 * day, last_sample: Time? = none
  for row in above {
    now += 10
    text.add(
      written(now) + match row {
        :sample => ",9,\n"
        :no_depth => ",,\n"
        :reset => ",,reset\n"
      }
    )
    if row is :sample { last_sample = now } else if row is :reset { last_sample = none }
  }

  watch = now + lead - if is_day_back { day } else { 0 }
  text.add("{written(watch)},,{written(day)}\n")
  if last_sample is some(last) and last - watch >= 60 {
    expect parse(text) fails Mistake { .. }
  } else {
    expect parse(text).last()?.checked_offset == watch - day
  }
}

test "a boat time may be 59 seconds before the last sample, but not a minute" {
  text = "time,depth_m,clock\n2027-01-04 08:01:00,5,\n"
  expect parse(text + "2027-01-04 08:00:01,,2027-01-04 08:00")[0].checked_offset == 1
  expect parse(text + "2027-01-04 08:00:00,,2027-01-04 08:00") fails Mistake { line: 3, .. }
}

test "a row with only a time doesn't make decimal commas pass for separators" {
  expect depths("time;depth_m\n2027-01-04 08:00\n2027-01-04 08:01;1,5\n2027-01-04 08:02;2,5\n")
    == [[150, 250]]
}
