// Reads what one dive computer recorded.
import ./sheet { Sheet }
import ./units { Depth, DepthUnit, Seconds, Time, minute }

// A person who reads two clocks may be out by this much.
pub const reading_error = 5 * minute

pub data Sample { time: Time, depth: Depth }

// The part of a recording between two resets, all of which was timed by the same clock.
pub type Stretch {
  pub readonly samples: List<Sample> = [],
  // How far the watch is ahead of the boat's clock, if somebody compared them.
  pub checked_offset: Seconds? = none,
}
  claim every later in 0..@samples.size {
    every earlier in 0..later { @samples[earlier].time < @samples[later].time }
  }

// Returns false if the sample can't come next. Exports often repeat a row, which does no harm.
pub fn Stretch.add(edit self, sample: Sample) -> Bool {
  if @samples.last() is some(last) and sample.time <= last.time { return sample == last }
  @samples.push(sample)
  true
}

pub fn Stretch.new() -> Stretch { Stretch {} }

// Returns the recording's stretches in order. There's one more of them than there are resets.
pub fn parse(text: Str) -> List<Stretch> {
  var rows = Sheet(text)
  rows.need_column("time")
  (column, unit) = depth_column(rows)

  var stretches = List<Stretch>(), current = Stretch()
  while rows.next_row() {
    clock = rows.cell("clock")
    if clock.equals_no_case_ascii("reset") {
      stretches.push(replace(edit current, Stretch()))
    } else if not clock.is_empty() {
      add_check(edit current, rows)
    }

    if not rows.cell(column).is_empty() { add_sample(edit current, rows, column, unit) }
  }

  stretches.push(current)
  stretches
}

fn depth_column(rows: Sheet) -> (Text, DepthUnit) {
  if rows.has_column("depth_m") { return ("depth_m", :meters) }
  if rows.has_column("depth_ft") { return ("depth_ft", :feet) }
  fail rows.mistake("there's no column named depth_m or depth_ft")
}

fn add_sample(edit stretch: Stretch, rows: Sheet, column: Str, unit: DepthUnit) {
  time = rows.time("time")
  depth = units.parse_depth(rows.cell(column), unit)
    else fail rows.mistake("\"{rows.cell(column)}\" isn't a depth from 0 to 1,000 m")
  if not stretch.add(Sample { time, depth }) {
    fail rows.mistake(
      "the time doesn't move forward; if the clock was changed, write reset in a clock column"
    )
  }
}

// The clock column holds what the boat's clock showed at the row's time.
fn add_check(edit stretch: Stretch, rows: Sheet) {
  boat_time = units.parse_time(rows.cell("clock")) else fail rows.mistake(
    "\"{rows.cell("clock")}\" is neither reset nor a time like 2027-01-04 08:00"
  )
  watch_time = rows.time("time")

  // A watch that's read to the minute may seem to be just behind its last sample.
  if stretch.samples.last() is some(last) and last.time - watch_time >= minute {
    fail rows.mistake(
      "this row's time is before the last sample above it; "
        + "write reset if the clock was changed, or else move the row up"
    )
  }

  offset = watch_time - boat_time
  first = stretch.checked_offset else offset
  if (offset - first).abs() > reading_error {
    fail rows.mistake(
      "this boat time disagrees with an earlier one, and there's no reset between them"
    )
  }

  stretch.checked_offset = first
}
