// Recordings that start, stop or pause at depth.
import server/scenarios { CommandResult, run_command, write_file }
import /src/main { with_tool }
import ./helpers { both_on_time, checked_header, one_day, report_of, rows_from, write_roster }
import ./profiles { slope, to_20_m }

// Ann and Bo make the first dive together. These are their rows of the second.
fn report_on_second_dive(ann: Str, bo: Str) -> CommandResult {
  first = rows_from("2027-01-04 08:00", 10, "0 2 4 6 8 10 12*25 11 10 9 8 7 6 5 4 3 2 1 0")
  write_roster(one_day[..2], ["Ann + Bo"])
  write_file("Ann.csv", checked_header + first + ann)
  write_file("Bo.csv", checked_header + first + bo)
  run_command("roster.csv Ann.csv Bo.csv")
}

const way_down = "0 1.7 3.3 5 6.7 8.3 10 11.7 13.3 15 16.7 18.3"
const to_the_stop = "18.8 17.6 16.4 15.1 13.9 12.7 11.5 10.3 9 7.8 6.6"
const from_the_stop = "4.5 3.6 2.7 1.8 0.9 0"

fn whole_second_dive() -> Text {
  rows_from("2027-01-04 11:00", 10, "{way_down} 20*37 {to_the_stop} 5.4*31 {from_the_stop}")
}

const bo_stops = "2027-01-04 11:00  Jackson Reef  Bo  recording stops at depth or at a reset"

test "a computer that dies at the safety stop isn't taken to have surfaced" with scenarios {
  with_tool(() => {
    bo = rows_from("2027-01-04 11:00", 10, "{way_down} 20*37 {to_the_stop} 5.4*3")
    logbooks = """
      Ann: 2 dives, 23 min
        Date        In     Site          With    Time     Max  Average       Break  Notes
        2027-01-04  08:00  Shark Reef    Bo     7 min  12.0 m    9.6 m           -
        2027-01-04  11:00  Jackson Reef  Bo    16 min  20.0 m   12.3 m  2 h 53 min

      Bo: 2 dives, 17 min
        Date        In     Site          With    Time     Max  Average       Break  Notes
        2027-01-04  08:00  Shark Reef    Ann    7 min  12.0 m    9.6 m           -
        2027-01-04  11:00  Jackson Reef  Ann   10 min  20.0 m   16.4 m  2 h 53 min  recording stops at depth
      """
    expect report_on_second_dive(whole_second_dive(), bo)
      == report_of(logbooks, not_compared: [bo_stops], watches: both_on_time)
  })
}

test "the guides hear of a computer that dies on a shallow dive" with scenarios {
  with_tool(() => {
    ann = rows_from("2027-01-04 11:00", 10, "0 0.8 1.5 2.2 3 3.8 4.5*85 3.8 3 2.2 1.5 0.8 0")
    bo = rows_from("2027-01-04 11:00", 10, "0 0.8 1.5 2.2 3 3.8 4.5*25")
    logbooks = """
      Ann: 2 dives, 23 min
        Date        In     Site          With    Time     Max  Average       Break  Notes
        2027-01-04  08:00  Shark Reef    Bo     7 min  12.0 m    9.6 m           -
        2027-01-04  11:00  Jackson Reef  Bo    16 min   4.5 m    4.3 m  2 h 53 min

      Bo: 2 dives, 12 min
        Date        In     Site          With   Time     Max  Average       Break  Notes
        2027-01-04  08:00  Shark Reef    Ann   7 min  12.0 m    9.6 m           -
        2027-01-04  11:00  Jackson Reef  Ann   5 min   4.5 m    4.3 m  2 h 53 min  recording stops at depth
      """
    expect report_on_second_dive(ann, bo)
      == report_of(logbooks, not_compared: [bo_stops], watches: both_on_time)
  })
}

test "a pause at the safety stop isn't a surfacing" with scenarios {
  with_tool(() => {
    bo = rows_from("2027-01-04 11:00", 10, "{way_down} 20*37 {to_the_stop} 5.4*3")
      + rows_from("2027-01-04 11:14:20", 10, "5.4*5 {from_the_stop}")
    logbooks = """
      Ann: 2 dives, 23 min
        Date        In     Site          With    Time     Max  Average       Break  Notes
        2027-01-04  08:00  Shark Reef    Bo     7 min  12.0 m    9.6 m           -
        2027-01-04  11:00  Jackson Reef  Bo    16 min  20.0 m   12.3 m  2 h 53 min

      Bo: 2 dives, 23 min
        Date        In     Site          With    Time     Max  Average       Break  Notes
        2027-01-04  08:00  Shark Reef    Ann    7 min  12.0 m    9.6 m           -
        2027-01-04  11:00  Jackson Reef  Ann   16 min  20.0 m   12.3 m  2 h 53 min  recording stops at depth
      """
    expect report_on_second_dive(whole_second_dive(), bo)
      == report_of(logbooks, not_compared: [bo_stops], watches: both_on_time)
  })
}

test "how deep a sound recording may end depends on its step" with scenarios {
  with_tool(() => {
    write_roster(one_day[..4], ["Ann"])
    write_file(
      "Ann.csv",
      checked_header
        + rows_from("2027-01-04 08:00", 20, "2 4 6 8*4 6.7 5.3 4")
        + rows_from("2027-01-04 11:00", 20, "2 4 6 8*4 6.7 5.4 4.1")
        + rows_from("2027-01-04 14:00", 10, "2 3 4 5 6 7 8*7 7.2 6.3 5.5 4.7 3.8 3")
        + rows_from("2027-01-04 17:00", 30, "2 5 8*3 7 6"),
    )
    logbooks = """
      Ann: 4 dives, 12 min
        Date        In     Site          With   Time    Max  Average       Break  Notes
        2027-01-04  08:00  Shark Reef          3 min  8.0 m    6.3 m           -
        2027-01-04  11:00  Jackson Reef        3 min  8.0 m    6.4 m  2 h 57 min  recording stops at depth
        2027-01-04  14:00  Thistlegorm         3 min  8.0 m    6.2 m           ?
        2027-01-04  17:00  Dunraven            3 min  8.0 m    6.7 m  2 h 57 min
      """
    expect run_command("roster.csv Ann.csv") == report_of(logbooks, watches: ["Ann  on time"])
  })
}

test "a computer that wakes late isn't taken to have just gone down" with scenarios {
  with_tool(() => {
    bo = rows_from("2027-01-04 11:05", 10, "20*19 {to_the_stop} 5.4*31 {from_the_stop}")
    bo_starts = "2027-01-04 11:00  Jackson Reef  Bo  recording starts at depth"
    logbooks = """
      Ann: 2 dives, 23 min
        Date        In     Site          With    Time     Max  Average       Break  Notes
        2027-01-04  08:00  Shark Reef    Bo     7 min  12.0 m    9.6 m           -
        2027-01-04  11:00  Jackson Reef  Bo    16 min  20.0 m   12.3 m  2 h 53 min

      Bo: 2 dives, 18 min
        Date        In     Site          With    Time     Max  Average  Break  Notes
        2027-01-04  08:00  Shark Reef    Ann    7 min  12.0 m    9.6 m      -
        2027-01-04  11:05  Jackson Reef  Ann   11 min  20.0 m   10.5 m      ?  recording starts at depth
      """
    expect report_on_second_dive(whole_second_dive(), bo)
      == report_of(logbooks, not_compared: [bo_starts], watches: both_on_time)
  })
}

test "how deep a sound recording may start depends on its step" with scenarios {
  with_tool(() => {
    rise = "4.7 4.3 4 3.7 3.3 3 2.7 2.3 2 1.7 1.3 1 0.7 0.3 0"
    deeper_rise = "4.7 4.4 4.1 3.7 3.4 3 2.7 2.4 2 1.7 1.4 1 0.7 0.3 0"
    write_roster(one_day[..4], ["Ann"])
    write_file(
      "Ann.csv",
      checked_header
        + rows_from("2027-01-04 08:00", 10, "6.1*7 5.8 5.4 5.1 {deeper_rise}")
        + rows_from("2027-01-04 11:00", 10, "6*7 5.7 5.3 5 {rise}")
        + rows_from("2027-01-04 14:00", 30, "15*3 12.5 10 7.5 5 2.5 0")
        + rows_from("2027-01-04 17:00", 30, "15.1*3 12.6 10.1 7.6 5 2.5 0"),
    )
    logbooks = """
      Ann: 4 dives, 16 min
        Date        In     Site          With   Time     Max  Average       Break  Notes
        2027-01-04  08:00  Shark Reef          4 min   6.1 m    4.0 m           -  recording starts at depth
        2027-01-04  11:00  Jackson Reef        4 min   6.0 m    3.9 m  2 h 56 min
        2027-01-04  14:00  Thistlegorm         4 min  15.0 m    9.4 m  2 h 56 min
        2027-01-04  17:00  Dunraven            4 min  15.1 m    9.4 m           ?  recording starts at depth
      """
    expect run_command("roster.csv Ann.csv") == report_of(logbooks, watches: ["Ann  on time"])
  })
}

test "a start at depth doesn't hide a drift on the outing before" with scenarios {
  with_tool(() => {
    [long, short] = [47, 17].map(count => {
      rows_from("2027-01-04 08:00", 30, "2 6.5 11 15.5 20*{count} 17.5 15 12.5 10 7.5 5 2.5 0")
    }) else panic("there are two")

    write_roster(one_day[..2], ["Ann + Bo"])
    write_file("Ann.csv", checked_header + long + rows_from("2027-01-04 11:00", 30, to_20_m))
    write_file("Bo.csv", checked_header + short + rows_from("2027-01-04 11:05", 30, slope))
    logbooks = """
      Ann: 2 dives, 43 min
        Date        In     Site          With    Time     Max  Average       Break  Notes
        2027-01-04  08:00  Shark Reef    Bo    29 min  20.0 m   18.0 m           -
        2027-01-04  11:00  Jackson Reef  Bo    14 min  20.0 m   15.7 m  2 h 31 min

      Bo: 2 dives, 23 min
        Date        In     Site          With    Time     Max  Average  Break  Notes
        2027-01-04  08:00  Shark Reef    Ann   14 min  20.0 m   15.9 m      -
        2027-01-04  11:05  Jackson Reef  Ann    9 min  19.3 m   15.4 m      ?  recording starts at depth
      """
    expect run_command("roster.csv Ann.csv Bo.csv") == report_of(
      logbooks,
      apart: [
        "2027-01-04 08:11  Shark Reef  Ann and Bo  16 min 59 s, at worst Ann at 20.0 m and Bo at the surface",
      ],
      not_compared: ["2027-01-04 11:00  Jackson Reef  Bo  recording starts at depth"],
      watches: both_on_time,
    )
  })
}
