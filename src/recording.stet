// Reads what one dive computer recorded.
import ./sheet { Sheet }
import ./units { Depth, DepthUnit, Time }

pub data Sample { time: Time, depth: Depth }

// The part of a recording between two resets, all of which was timed by the same clock.
pub type Stretch { pub readonly samples: List<Sample> = [] }
  claim every at in 1..@samples.size { @samples[at - 1].time < @samples[at].time }

// Returns false if the sample can't come next. Exports often repeat a row, which does no harm.
pub fn Stretch.add(edit self, sample: Sample) -> Bool {
  if @samples.last() is some(last) and sample.time <= last.time { return sample == last }
  @samples.push(sample)
  true
}

pub fn Stretch.new() -> Stretch { Stretch {} }

// Returns the recording's stretches in order. There's one more of them than there are resets.
pub fn parse(text: Str) -> List<Stretch> {
  var rows = Sheet(text)
  rows.need_column("time")
  (column, unit) = depth_column(rows)

  var stretches = List<Stretch>(), current = Stretch()
  while rows.next_row() {
    clock = rows.cell("clock")
    if clock.equals_no_case_ascii("reset") {
      stretches.push(replace(edit current, Stretch()))
    } else if not clock.is_empty() {
      fail rows.mistake("the clock column has \"{clock}\", but should be empty or say reset")
    }

    if not rows.cell(column).is_empty() { add_sample(edit current, rows, column, unit) }
  }

  stretches.push(current)
  stretches
}

fn depth_column(rows: Sheet) -> (Text, DepthUnit) {
  if rows.has_column("depth_m") { return ("depth_m", :meters) }
  if rows.has_column("depth_ft") { return ("depth_ft", :feet) }
  fail rows.mistake("there's no column named depth_m or depth_ft")
}

fn add_sample(edit stretch: Stretch, rows: Sheet, column: Str, unit: DepthUnit) {
  time = rows.time("time")
  depth = units.parse_depth(rows.cell(column), unit)
    else fail rows.mistake("\"{rows.cell(column)}\" isn't a depth from 0 to 1,000 m")
  if not stretch.add(Sample { time, depth }) {
    fail rows.mistake(
      "the time doesn't move forward; if the clock was changed, write reset in a clock column"
    )
  }
}
