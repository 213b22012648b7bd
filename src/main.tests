// These tests run the real main on a simulated machine.
import server/scenarios { CommandResult, run_command, write_file }
import ./fixtures { not_compared }
import ./units

const one_outing = "start,site,divers\n2027-01-04 08:00,Reef,Ann + Bo\n"
const one_dive = "time,depth_m\n2027-01-04 08:00,0\n2027-01-04 08:01,12\n"

fn with_tool(scene: fn()) {
  files: [(Str, [u8])] = [("roster.csv", one_outing), ("Ann.csv", one_dive)]
  scenarios.run(main, autostart: false, files: files, scene)
}

fn refusal(exit_code: u8, message: Str) -> CommandResult {
  CommandResult { exit_code, stderr: "divelog: {message}\n" }
}

// Outings, each with its start and its site. A test takes as many as it needs.
const one_day: List<Text> = [
  "2027-01-04 08:00,Shark Reef",
  "2027-01-04 11:00,Jackson Reef",
  "2027-01-04 14:00,Thistlegorm",
  "2027-01-04 17:00,Dunraven",
  "2027-01-04 20:00,Ras Ghozlani",
]

const two_days: List<Text> = [
  "2027-01-04 08:00,Reef",
  "2027-01-04 12:00,Wall",
  "2027-01-05 08:00,Wreck",
  "2027-01-05 12:00,Bay",
]

// Puts each of the teams on each of the outings.
fn write_roster(outings: [Text], teams: [Text]) {
  rows = outings.flat_map(outing => teams.map(team => "{outing},{team}\n"))
  write_file("roster.csv", "start,site,divers\n" + rows.join(""))
}

const both_on_time: List<Text> = ["Ann  on time", "Bo   on time"]

const advice =
  "To settle one, name a dive's outing with --corrections, or write a boat time in its recording."

// A run that prints these logbooks, and these rows for the guides.
fn report_of(
  logbooks: Str,
  ascents: [Text] = [],
  apart: [Text] = [],
  not_compared: [Text] = [],
  watches: [Text] = [],
) -> CommandResult {
  CommandResult {
    stdout: "LOGBOOKS\n\n{logbooks}\n\n" + guides_part(ascents, apart, not_compared, watches),
  }
}

// The guides' part of a report with the default limits.
fn guides_part(
  ascents: [Text] = [],
  apart: [Text] = [],
  not_compared: [Text] = [],
  watches: [Text] = [],
) -> Text {
  """
    FOR THE GUIDES

    Ascents faster than 10.0 m/min
      {listed(ascents)}

    Partners over 5.0 m apart for 2 min or more
      {listed(apart)}

    Not compared with their partners
      {listed(not_compared)}

    Watches, against the boat's clock
      {listed(watches)}

    """
}

fn listed(rows: [Text]) -> Text {
  if rows.is_empty() { "none" } else { rows.join("\n  ") }
}

test "each guest gets a logbook, whether or not their dives are matched" with scenarios {
  with_tool(() => {
    write_file(
      "roster.csv",
      """
        start,site,divers
        2027-01-04 08:00,Reef,Ann + Bo + Cy
        2027-01-04 11:00,Wall,Ann + Bo
        2027-01-04 15:00,Wreck,Ann
        """,
    )
    write_file(
      "Ann.csv",
      """
        time,depth_m
        2027-01-04 07:00,4
        2027-01-04 07:05,0
        2027-01-04 07:10,20
        2027-01-04 07:20,10
        2027-01-04 07:25,0
        2027-01-04 14:00,12
        2027-01-04 14:10,12
        """,
    )
    write_file("Bo.csv", "time,depth_m\n2027-01-04 08:01,9\n2027-01-04 08:05,0\n")
    expect run_command("roster.csv Bo.csv Ann.csv") == CommandResult {
      stdout: """
        LOGBOOKS

        Ann: 2 dives, 35 min
          Date        In     Site   With      Time     Max  Average       Break  Notes
          2027-01-04  08:00  Reef   Bo, Cy  25 min  20.0 m    9.4 m           -  1 surfacing
          2027-01-04  -      Wall                                                no dive recorded
          2027-01-04  15:00  Wreck          10 min  12.0 m   12.0 m  6 h 35 min  recording stops at depth

        Bo: 0 dives, 0 min, and 1 unmatched
          Date        In  Site  With  Time  Max  Average  Break  Notes
          2027-01-04  -   Reef                                   no dive matched
          2027-01-04  -   Wall                                   no dive matched
          Unmatched dives from Bo, by the watch's own clock:
          Date        In      Time    Max  Average  Break  Notes
          2027-01-04  08:01  4 min  9.0 m    4.5 m      ?

        Cy: no recording
          Date        In  Site  With  Time  Max  Average  Break  Notes
          2027-01-04  -   Reef                                   no dive recorded

        FOR THE GUIDES

        Ascents faster than 10.0 m/min
          none

        Partners over 5.0 m apart for 2 min or more
          none

        Not compared with their partners
          2027-01-04 11:00  Wall  Ann  no dive recorded
          2027-01-04 08:00  Reef  Bo   no dive matched
          2027-01-04 08:00  Reef  Cy   no dive recorded

        Watches, against the boat's clock
          Ann  1 h behind
          Bo   not matched: it could be 1 min ahead or 2 h 59 min behind
          To settle one, name a dive's outing with --corrections, or write a boat time in its recording.

        """,
    }
  })
}

test "a fast ascent is noted, by a limit that can be changed" with scenarios {
  with_tool(() => {
    write_file("Ann.csv", one_dive + "2027-01-04 08:02,0\n")
    expect run_command("roster.csv Ann.csv").stdout
      .contains("\n  2027-01-04 08:00  Reef  Ann  12.0 m to 0.0 m in 1 min, at up to 12.0 m/min\n")
    expect run_command("roster.csv Ann.csv --ascent-rate 12.5").stdout
      .contains("12.5 m/min\n  none\n")
    expect run_command("roster.csv Ann.csv --ascent-rate 0").exit_code == 2
  })
}

test "a drift is noted, by limits that can be changed" with scenarios {
  with_tool(() => {
    write_file("Ann.csv", one_dive + "2027-01-04 08:10,12\n2027-01-04 08:12,0\n")
    write_file("Bo.csv", "time,depth_m\n2000-01-01 00:00,12\n2000-01-01 00:02,0\n")
    expect run_command("roster.csv Ann.csv Bo.csv").stdout.contains(
      "\n  2027-01-04 08:00  Reef  Ann and Bo  9 min 19 s, at worst Ann at 12.0 m and Bo at the surface\n"
    )
    for option in ["--apart 12", "--apart-for 10m"] {
      expect run_command("roster.csv Ann.csv Bo.csv {option}").stdout.contains("or more\n  none\n")
    }
  })
}

test "a partner who goes down late is apart, if boat times show the watches to be right"
    with scenarios {
  with_tool(() => {
    for (name, late) in [("Ann", 0), ("Bo", 20)] {
      var rows = "time,depth_m,clock\n2027-01-04 07:00,,2027-01-04 07:00\n"
      for at in 0..=39 {
        rows.add("2027-01-04 08:{(late + at).zero_pad(2)},{if at < 39 { 20 } else { 0 }},\n")
      }

      write_file("{name}.csv", rows)
    }

    printed = run_command("roster.csv Ann.csv Bo.csv").stdout
    expect printed.contains("08:00  Reef  Bo ") and printed.contains("08:20  Reef  Ann ")
    expect printed.contains("08:00  Reef  Ann and Bo  20 min, at worst Ann at 20.0 m and Bo at the")
    expect printed.ends_with("  Ann  on time\n  Bo   on time\n")
  })
}

test "partners who both dive too late for their outing aren't passed over in silence"
    with scenarios {
  with_tool(() => {
    for (name, depth) in [("Ann", 25), ("Bo", 8)] {
      write_file(
        "{name}.csv",
        """
          time,depth_m,clock
          2027-01-04 09:00,{depth},2027-01-04 09:00
          2027-01-04 09:05,{depth},
          2027-01-04 09:10,0,
          """,
      )
    }

    expect run_command("roster.csv Ann.csv Bo.csv").stdout.contains("""
      Not compared with their partners
        2027-01-04 09:00  (not on the roster)  Ann  a dive of 10 min
        2027-01-04 09:00  (not on the roster)  Bo   a dive of 10 min
      """)
  })
}

test "how brief a surfacing is, and how late a dive may start, can be changed" with scenarios {
  with_tool(() => {
    write_file(
      "Ann.csv",
      """
        time,depth_m,clock
        2027-01-04 08:20,9,2027-01-04 08:20
        2027-01-04 08:22,0,
        2027-01-04 08:28,9,
        2027-01-04 08:30,0,
        """,
    )
    printed = run_command("roster.csv Ann.csv").stdout
    expect printed.contains("Ann: 1 dive,") and printed.contains("08:20  Reef")
    expect run_command("roster.csv Ann.csv --surfacing 7m").stdout.contains("Ann: 2 dives,")
    expect run_command("roster.csv Ann.csv --leeway 19m").stdout.contains("08:20  (not on the")
  })
}

test "a site's name can't control the terminal" with scenarios {
  with_tool(() => {
    write_file("roster.csv", "start,site,divers\n2027-01-04 08:00,R\u{1b}[2J,Ann + B\u{1b}o\n")
    result = run_command("roster.csv Ann.csv")
    expect result.exit_code == 0 and not result.stdout.contains("\u{1b}")
  })
}

test "a mistake in a file exits with 1, and a missing file with 2" with scenarios {
  with_tool(() => {
    expect run_command("roster.csv Bo.csv") == refusal(2, `"Bo.csv": no such file or folder`)
    write_file("Bo.csv", "time,depth_m\n2027-01-04 08:00,deep\n")
    expect run_command("roster.csv Bo.csv")
      == refusal(1, `Bo.csv:2: "deep" isn't a depth from 0 to 1,000 m`)
    expect run_command("Ann.csv Ann.csv") == refusal(1, "Ann.csv:1: there's no column named start")
  })
}

test "each recording has to be a guest's, and be given once" with scenarios {
  with_tool(() => {
    write_file("Zed.csv", one_dive)
    expect run_command("roster.csv Zed.csv")
      == refusal(1, "Zed.csv: no guest on the roster has this file's name")
    expect run_command("roster.csv Ann.csv ./Ann.csv")
      == refusal(1, "./Ann.csv: another recording has the same name")
  })
}

test "the guides hear of partners who both handed in no recording" with scenarios {
  with_tool(() => {
    write_file("roster.csv", one_outing + "2027-01-04 08:00,Reef,Cy + Di\n")
    printed = run_command("roster.csv Ann.csv").stdout
    for name in ["Cy", "Di"] {
      expect printed.contains("08:00  Reef  {name}  no dive recorded")
    }
  })
}

const checked_header = "time,depth_m,clock\n2027-01-04 07:00,,2027-01-04 07:00\n"

// A row for each of the depths, `step` seconds apart. "12*3" stands for "12 12 12".
fn rows_from(start: Str, step: Int, depths: Str) -> Text {
  var rows = "", time = units.parse_time(start) else panic("not a time")
  for word in depths.words() {
    (depth, count) = word.cut('*')
    for _ in 0..((count else "1").to_int() else panic("not a count")) {
      rows.add("{units.time_text(time)}:{(time % 60).zero_pad(2)},{depth},\n")
      time += step
    }
  }

  rows
}

// Ann and Bo make the first dive together. These are their rows of the second.
fn report_on_second_dive(ann: Str, bo: Str) -> CommandResult {
  first = rows_from("2027-01-04 08:00", 10, "0 2 4 6 8 10 12*25 11 10 9 8 7 6 5 4 3 2 1 0")
  write_roster(one_day[..2], ["Ann + Bo"])
  write_file("Ann.csv", checked_header + first + ann)
  write_file("Bo.csv", checked_header + first + bo)
  run_command("roster.csv Ann.csv Bo.csv")
}

const way_down = "0 1.7 3.3 5 6.7 8.3 10 11.7 13.3 15 16.7 18.3"
const to_the_stop = "18.8 17.6 16.4 15.1 13.9 12.7 11.5 10.3 9 7.8 6.6"
const from_the_stop = "4.5 3.6 2.7 1.8 0.9 0"

fn whole_second_dive() -> Text {
  rows_from("2027-01-04 11:00", 10, "{way_down} 20*37 {to_the_stop} 5.4*31 {from_the_stop}")
}

const bo_stops = "2027-01-04 11:00  Jackson Reef  Bo  recording stops at depth or at a reset"

test "a computer that dies at the safety stop isn't taken to have surfaced" with scenarios {
  with_tool(() => {
    bo = rows_from("2027-01-04 11:00", 10, "{way_down} 20*37 {to_the_stop} 5.4*3")
    logbooks = """
      Ann: 2 dives, 23 min
        Date        In     Site          With    Time     Max  Average       Break  Notes
        2027-01-04  08:00  Shark Reef    Bo     7 min  12.0 m    9.6 m           -
        2027-01-04  11:00  Jackson Reef  Bo    16 min  20.0 m   12.3 m  2 h 53 min

      Bo: 2 dives, 17 min
        Date        In     Site          With    Time     Max  Average       Break  Notes
        2027-01-04  08:00  Shark Reef    Ann    7 min  12.0 m    9.6 m           -
        2027-01-04  11:00  Jackson Reef  Ann   10 min  20.0 m   16.4 m  2 h 53 min  recording stops at depth
      """
    expect report_on_second_dive(whole_second_dive(), bo)
      == report_of(logbooks, not_compared: [bo_stops], watches: both_on_time)
  })
}

test "the guides hear of a computer that dies on a shallow dive" with scenarios {
  with_tool(() => {
    ann = rows_from("2027-01-04 11:00", 10, "0 0.8 1.5 2.2 3 3.8 4.5*85 3.8 3 2.2 1.5 0.8 0")
    bo = rows_from("2027-01-04 11:00", 10, "0 0.8 1.5 2.2 3 3.8 4.5*25")
    logbooks = """
      Ann: 2 dives, 23 min
        Date        In     Site          With    Time     Max  Average       Break  Notes
        2027-01-04  08:00  Shark Reef    Bo     7 min  12.0 m    9.6 m           -
        2027-01-04  11:00  Jackson Reef  Bo    16 min   4.5 m    4.3 m  2 h 53 min

      Bo: 2 dives, 12 min
        Date        In     Site          With   Time     Max  Average       Break  Notes
        2027-01-04  08:00  Shark Reef    Ann   7 min  12.0 m    9.6 m           -
        2027-01-04  11:00  Jackson Reef  Ann   5 min   4.5 m    4.3 m  2 h 53 min  recording stops at depth
      """
    expect report_on_second_dive(ann, bo)
      == report_of(logbooks, not_compared: [bo_stops], watches: both_on_time)
  })
}

test "a pause at the safety stop isn't a surfacing" with scenarios {
  with_tool(() => {
    bo = rows_from("2027-01-04 11:00", 10, "{way_down} 20*37 {to_the_stop} 5.4*3")
      + rows_from("2027-01-04 11:14:20", 10, "5.4*5 {from_the_stop}")
    logbooks = """
      Ann: 2 dives, 23 min
        Date        In     Site          With    Time     Max  Average       Break  Notes
        2027-01-04  08:00  Shark Reef    Bo     7 min  12.0 m    9.6 m           -
        2027-01-04  11:00  Jackson Reef  Bo    16 min  20.0 m   12.3 m  2 h 53 min

      Bo: 2 dives, 23 min
        Date        In     Site          With    Time     Max  Average       Break  Notes
        2027-01-04  08:00  Shark Reef    Ann    7 min  12.0 m    9.6 m           -
        2027-01-04  11:00  Jackson Reef  Ann   16 min  20.0 m   12.3 m  2 h 53 min  recording stops at depth
      """
    expect report_on_second_dive(whole_second_dive(), bo)
      == report_of(logbooks, not_compared: [bo_stops], watches: both_on_time)
  })
}

test "how deep a sound recording may end depends on its step" with scenarios {
  with_tool(() => {
    write_roster(one_day[..4], ["Ann"])
    write_file(
      "Ann.csv",
      checked_header
        + rows_from("2027-01-04 08:00", 20, "2 4 6 8*4 6.7 5.3 4")
        + rows_from("2027-01-04 11:00", 20, "2 4 6 8*4 6.7 5.4 4.1")
        + rows_from("2027-01-04 14:00", 10, "2 3 4 5 6 7 8*7 7.2 6.3 5.5 4.7 3.8 3")
        + rows_from("2027-01-04 17:00", 30, "2 5 8*3 7 6"),
    )
    logbooks = """
      Ann: 4 dives, 12 min
        Date        In     Site          With   Time    Max  Average       Break  Notes
        2027-01-04  08:00  Shark Reef          3 min  8.0 m    6.3 m           -
        2027-01-04  11:00  Jackson Reef        3 min  8.0 m    6.4 m  2 h 57 min  recording stops at depth
        2027-01-04  14:00  Thistlegorm         3 min  8.0 m    6.2 m           ?
        2027-01-04  17:00  Dunraven            3 min  8.0 m    6.7 m  2 h 57 min
      """
    expect run_command("roster.csv Ann.csv") == report_of(logbooks, watches: ["Ann  on time"])
  })
}

test "a computer that wakes late isn't taken to have just gone down" with scenarios {
  with_tool(() => {
    bo = rows_from("2027-01-04 11:05", 10, "20*19 {to_the_stop} 5.4*31 {from_the_stop}")
    bo_starts = "2027-01-04 11:00  Jackson Reef  Bo  recording starts at depth"
    logbooks = """
      Ann: 2 dives, 23 min
        Date        In     Site          With    Time     Max  Average       Break  Notes
        2027-01-04  08:00  Shark Reef    Bo     7 min  12.0 m    9.6 m           -
        2027-01-04  11:00  Jackson Reef  Bo    16 min  20.0 m   12.3 m  2 h 53 min

      Bo: 2 dives, 18 min
        Date        In     Site          With    Time     Max  Average  Break  Notes
        2027-01-04  08:00  Shark Reef    Ann    7 min  12.0 m    9.6 m      -
        2027-01-04  11:05  Jackson Reef  Ann   11 min  20.0 m   10.5 m      ?  recording starts at depth
      """
    expect report_on_second_dive(whole_second_dive(), bo)
      == report_of(logbooks, not_compared: [bo_starts], watches: both_on_time)
  })
}

test "how deep a sound recording may start depends on its step" with scenarios {
  with_tool(() => {
    rise = "4.7 4.3 4 3.7 3.3 3 2.7 2.3 2 1.7 1.3 1 0.7 0.3 0"
    deeper_rise = "4.7 4.4 4.1 3.7 3.4 3 2.7 2.4 2 1.7 1.4 1 0.7 0.3 0"
    write_roster(one_day[..4], ["Ann"])
    write_file(
      "Ann.csv",
      checked_header
        + rows_from("2027-01-04 08:00", 10, "6.1*7 5.8 5.4 5.1 {deeper_rise}")
        + rows_from("2027-01-04 11:00", 10, "6*7 5.7 5.3 5 {rise}")
        + rows_from("2027-01-04 14:00", 30, "15*3 12.5 10 7.5 5 2.5 0")
        + rows_from("2027-01-04 17:00", 30, "15.1*3 12.6 10.1 7.6 5 2.5 0"),
    )
    logbooks = """
      Ann: 4 dives, 16 min
        Date        In     Site          With   Time     Max  Average       Break  Notes
        2027-01-04  08:00  Shark Reef          4 min   6.1 m    4.0 m           -  recording starts at depth
        2027-01-04  11:00  Jackson Reef        4 min   6.0 m    3.9 m  2 h 56 min
        2027-01-04  14:00  Thistlegorm         4 min  15.0 m    9.4 m  2 h 56 min
        2027-01-04  17:00  Dunraven            4 min  15.1 m    9.4 m           ?  recording starts at depth
      """
    expect run_command("roster.csv Ann.csv") == report_of(logbooks, watches: ["Ann  on time"])
  })
}

test "a boat time that was read after the watch was set back is refused" with scenarios {
  with_tool(() => {
    write_file(
      "roster.csv",
      """
        start,site,divers
        2027-01-04 08:00,Shark Reef,Bo
        2027-01-05 08:00,Jackson Reef,Bo
        2027-01-06 08:00,Thistlegorm,Bo
        """,
    )
    rows = ["05", "06"].map(day => rows_from("2027-01-{day} 08:00", 60, "0 12*5 6 0")).join("")
    write_file("Bo.csv", "time,depth_m,clock\n{rows}2027-01-05 18:00,,2027-01-05 18:00\n")
    expect run_command("roster.csv Bo.csv") == refusal(
      1,
      "Bo.csv:18: this row's time is before the last sample above it; "
        + "write reset if the clock was changed, or else move the row up",
    )
  })
}

test "a boat time can be added without filling the clock column of the other rows" with scenarios {
  with_tool(() => {
    write_roster(one_day[..1], ["Ann"])
    rows = rows_from("2027-01-04 08:00", 30, "0 6 12*9 9.6 7.2 4.8 2.4 0").replace(",\n", "\n")
    write_file("Ann.csv", "time,depth_m,clock\n{rows}2027-01-04 08:07,,2027-01-04 08:07\n")
    logbooks = """
      Ann: 1 dive, 7 min
        Date        In     Site        With   Time     Max  Average  Break  Notes
        2027-01-04  08:00  Shark Reef        7 min  12.0 m    9.6 m      -
      """
    expect run_command("roster.csv Ann.csv") == report_of(logbooks, watches: ["Ann  on time"])
  })
}

const slope = "19.3 19.2 19.1 19 18.9 18.8 18.7 18.6 18.4 18.3 18.2 18.1 18 15 12 9 6 3 0"
const to_20_m = "2 6.5 11 15.5 20 19.9 19.8 19.7 19.6 19.4 {slope}"

test "a start at depth doesn't hide a drift on the outing before" with scenarios {
  with_tool(() => {
    [long, short] = [47, 17].map(count => {
      rows_from("2027-01-04 08:00", 30, "2 6.5 11 15.5 20*{count} 17.5 15 12.5 10 7.5 5 2.5 0")
    }) else panic("there are two")

    write_roster(one_day[..2], ["Ann + Bo"])
    write_file("Ann.csv", checked_header + long + rows_from("2027-01-04 11:00", 30, to_20_m))
    write_file("Bo.csv", checked_header + short + rows_from("2027-01-04 11:05", 30, slope))
    logbooks = """
      Ann: 2 dives, 43 min
        Date        In     Site          With    Time     Max  Average       Break  Notes
        2027-01-04  08:00  Shark Reef    Bo    29 min  20.0 m   18.0 m           -
        2027-01-04  11:00  Jackson Reef  Bo    14 min  20.0 m   15.7 m  2 h 31 min

      Bo: 2 dives, 23 min
        Date        In     Site          With    Time     Max  Average  Break  Notes
        2027-01-04  08:00  Shark Reef    Ann   14 min  20.0 m   15.9 m      -
        2027-01-04  11:05  Jackson Reef  Ann    9 min  19.3 m   15.4 m      ?  recording starts at depth
      """
    expect run_command("roster.csv Ann.csv Bo.csv") == report_of(
      logbooks,
      apart: [
        "2027-01-04 08:11  Shark Reef  Ann and Bo  16 min 59 s, at worst Ann at 20.0 m and Bo at the surface",
      ],
      not_compared: ["2027-01-04 11:00  Jackson Reef  Bo  recording starts at depth"],
      watches: both_on_time,
    )
  })
}

const to_10_m = "2 6 10*15 7.5 5 2.5 0"
const to_28_m = "2 8.5 15 21.5 28*9 25.1 22.2 19.4 16.5 13.6 10.8 7.9 5*3 2.5 0"

// Each dive is its start and its depths.
fn write_recording(name: Str, dives: [(Str, Str)]) {
  rows = dives.map(((start, depths)) => rows_from(start, 30, depths))
  write_file("{name}.csv", "time,depth_m,clock\n" + rows.join(""))
}

fn run_corrected(recordings: Str, rows: [Str]) -> CommandResult {
  write_file("fixes.csv", "name,dive,outing\n" + rows.join("\n"))
  run_command("--corrections fixes.csv roster.csv {recordings}")
}

test "corrections may have no rows, but have to be readable and have their columns" with scenarios {
  with_tool(() => {
    expect run_corrected("Ann.csv", []) == run_command("roster.csv Ann.csv")
    expect run_command("--corrections none.csv roster.csv Ann.csv")
      == refusal(2, `"none.csv": no such file or folder`)
    expect run_command("--corrections Ann.csv roster.csv Ann.csv")
      == refusal(1, "Ann.csv:1: there's no column named name")
  })
}

test "guests who sat out are matched and compared as if not on the outing" with scenarios {
  with_tool(() => {
    write_roster(one_day[..3], ["Ann + Bo + Cy"])
    write_recording("Ann", [
      ("2027-01-04 08:00", to_28_m),
      ("2027-01-04 11:00", to_10_m),
      ("2027-01-04 14:00", to_20_m),
    ])
    write_recording("Bo", [("2027-01-04 09:00", to_28_m), ("2027-01-04 15:00", to_20_m)])
    write_recording("Cy", [("2027-01-04 11:00", to_20_m)])
    rows = [
      "Cy,sat out,2027-01-04 08:00",
      "Cy,sat out,2027-01-04 11:00",
      "Bo,Sat out,2027-01-04 11:00",
    ]
    logbooks = """
      Ann: 3 dives, 36 min
        Date        In     Site          With      Time     Max  Average       Break  Notes
        2027-01-04  08:00  Shark Reef    Bo      12 min  28.0 m   18.0 m           -
        2027-01-04  11:00  Jackson Reef          10 min  10.0 m    8.6 m  2 h 48 min
        2027-01-04  14:00  Thistlegorm   Bo, Cy  14 min  20.0 m   15.7 m  2 h 50 min

      Bo: 2 dives, 26 min
        Date        In     Site          With       Time     Max  Average       Break  Notes
        2027-01-04  08:00  Shark Reef    Ann      12 min  28.0 m   18.0 m           -
        2027-01-04  -      Jackson Reef                                                sat out
        2027-01-04  14:00  Thistlegorm   Ann, Cy  14 min  20.0 m   15.7 m  5 h 48 min

      Cy: 1 dive, 14 min
        Date        In     Site          With       Time     Max  Average  Break  Notes
        2027-01-04  -      Shark Reef                                             sat out
        2027-01-04  -      Jackson Reef                                           sat out
        2027-01-04  14:00  Thistlegorm   Ann, Bo  14 min  20.0 m   15.7 m      -
      """
    expect run_corrected("Ann.csv Bo.csv Cy.csv", rows)
      == report_of(
        logbooks,
        not_compared: ["2027-01-04 11:00  Jackson Reef  Ann  no partner dived"],
        watches: ["Ann  on time", "Bo   1 h ahead", "Cy   3 h behind"],
      )
  })
}

test "dives from before the trip are left out, and counted" with scenarios {
  with_tool(() => {
    write_roster(one_day[..2], ["Ann"])
    write_recording("Ann", [
      ("2026-03-10 08:00", "2 8.5 15*9 0"),
      ("2026-03-10 11:00", to_10_m),
      ("2027-01-04 11:00", to_20_m),
    ])
    rows = ["Ann,2026-03-10 11:00,before trip", "Ann,sat out,2027-01-04 08:00"]
    logbooks = """
      Ann: 1 dive, 14 min
        Date        In     Site          With    Time     Max  Average  Break  Notes
        2027-01-04  -      Shark Reef                                          sat out
        2027-01-04  11:00  Jackson Reef        14 min  20.0 m   15.7 m      -
        Left out from Ann: 2 dives before the trip
      """
    expect run_corrected("Ann.csv", rows) == report_of(logbooks, watches: ["Ann  on time"])
  })
}

const to_5_m = "2 3.5 5*13 2.5 0"

fn write_two_dives_of_four() {
  write_roster(one_day[..4], ["Ann + Bo"])
  write_recording("Ann", [("2027-01-04 12:00", to_10_m), ("2027-01-04 15:00", to_20_m)])
  write_recording("Bo", [("2027-01-04 08:57", to_10_m), ("2027-01-04 11:57", to_20_m)])
}

test "one named dive settles its watch, and a partner's" with scenarios {
  with_tool(() => {
    write_two_dives_of_four()
    rows = ["Ann,2027-01-04 12:00,2027-01-04 11:00"]
    logbooks = """
      Ann: 2 dives, 24 min
        Date        In     Site          With    Time     Max  Average       Break  Notes
        2027-01-04  -      Shark Reef                                               no dive recorded
        2027-01-04  11:00  Jackson Reef  Bo    10 min  10.0 m    8.6 m           -
        2027-01-04  14:00  Thistlegorm   Bo    14 min  20.0 m   15.7 m  2 h 50 min
        2027-01-04  -      Dunraven                                                 no dive recorded

      Bo: 2 dives, 24 min
        Date        In     Site          With    Time     Max  Average       Break  Notes
        2027-01-04  -      Shark Reef                                               no dive recorded
        2027-01-04  11:00  Jackson Reef  Ann   10 min  10.0 m    8.6 m           -
        2027-01-04  14:00  Thistlegorm   Ann   14 min  20.0 m   15.7 m  2 h 50 min
        2027-01-04  -      Dunraven                                                 no dive recorded
      """
    expect run_corrected("Ann.csv Bo.csv", rows)
      == report_of(logbooks, watches: ["Ann  1 h ahead", "Bo   2 h 3 min behind"])
  })
}

test "rows that need two offsets are refused at the second" with scenarios {
  with_tool(() => {
    write_two_dives_of_four()
    rows = [
      "Ann,2027-01-04 12:00,2027-01-04 11:00",
      "Ann,2027-01-04 15:00,2027-01-04 17:00",
      "Bo,sat out,2027-01-04 08:00",
    ]
    expect run_corrected("Ann.csv Bo.csv", rows) == refusal(
      1,
      "fixes.csv:3: no one offset keeps both this dive and an earlier row's within the leeway",
    )
  })
}

test "a named dive isn't a boat time, and its row may be repeated" with scenarios {
  with_tool(() => {
    write_roster(one_day, ["Ann + Bo"])
    write_recording("Ann", [
      ("2027-01-04 12:20", to_10_m),
      ("2027-01-04 15:00", to_20_m),
      ("2027-01-04 17:50", to_5_m),
    ])
    write_recording("Bo", [
      ("2027-01-05 11:20", to_10_m),
      ("2027-01-05 14:00", to_20_m),
      ("2027-01-05 16:50", to_5_m),
    ])
    rows = [
      "Ann,2027-01-04 12:20,2027-01-04 11:00",
      "bo,2027-01-05 16:55:30,2027-01-04 17:00",
      "Ann,2027-01-04 12:20,2027-01-04 11:00",
    ]
    logbooks = """
      Ann: 3 dives, 32 min
        Date        In     Site          With    Time     Max  Average       Break  Notes
        2027-01-04  -      Shark Reef                                               no dive recorded
        2027-01-04  11:20  Jackson Reef  Bo    10 min  10.0 m    8.6 m           -
        2027-01-04  14:00  Thistlegorm   Bo    14 min  20.0 m   15.7 m  2 h 30 min
        2027-01-04  16:50  Dunraven      Bo     8 min   5.0 m    4.5 m  2 h 36 min
        2027-01-04  -      Ras Ghozlani                                             no dive recorded

      Bo: 3 dives, 32 min
        Date        In     Site          With    Time     Max  Average       Break  Notes
        2027-01-04  -      Shark Reef                                               no dive recorded
        2027-01-04  11:20  Jackson Reef  Ann   10 min  10.0 m    8.6 m           -
        2027-01-04  14:00  Thistlegorm   Ann   14 min  20.0 m   15.7 m  2 h 30 min
        2027-01-04  16:50  Dunraven      Ann    8 min   5.0 m    4.5 m  2 h 36 min
        2027-01-04  -      Ras Ghozlani                                             no dive recorded
      """
    expect run_corrected("Ann.csv Bo.csv", rows)
      == report_of(logbooks, watches: ["Ann  1 h ahead", "Bo   1 d ahead"])
  })
}

test "a named dive takes its outing from a longer one" with scenarios {
  with_tool(() => {
    write_roster(one_day[..2], ["Ann + Bo"])
    write_recording("Ann", [
      ("2027-01-04 08:00", to_5_m),
      ("2027-01-04 08:20", to_28_m),
      ("2027-01-04 11:00", to_10_m),
    ])
    write_recording("Bo", [("2027-01-04 09:00", to_5_m), ("2027-01-04 12:00", to_10_m)])
    rows = ["Ann,2027-01-04 08:00,2027-01-04 08:00"]
    logbooks = """
      Ann: 3 dives, 30 min
        Date        In     Site                 With    Time     Max  Average       Break  Notes
        2027-01-04  08:00  Shark Reef           Bo     8 min   5.0 m    4.5 m           -
        2027-01-04  08:20  (not on the roster)        12 min  28.0 m   18.0 m      12 min
        2027-01-04  11:00  Jackson Reef         Bo    10 min  10.0 m    8.6 m  2 h 28 min

      Bo: 2 dives, 18 min
        Date        In     Site          With    Time     Max  Average       Break  Notes
        2027-01-04  08:00  Shark Reef    Ann    8 min   5.0 m    4.5 m           -
        2027-01-04  11:00  Jackson Reef  Ann   10 min  10.0 m    8.6 m  2 h 52 min
      """
    expect run_corrected("Ann.csv Bo.csv", rows)
      == report_of(
        logbooks,
        not_compared: ["2027-01-04 08:20  (not on the roster)  Ann  a dive of 12 min"],
        watches: ["Ann  on time", "Bo   1 h ahead"],
      )
  })
}

test "the reset column tells apart two dives at the same watch time" with scenarios {
  with_tool(() => {
    write_roster(one_day[..4], ["Bo"])
    dives = [to_28_m, to_20_m].map(depths => rows_from("2000-01-01 00:10", 30, depths))
    write_file("Bo.csv", "time,depth_m,clock\n" + dives.join(",,reset\n"))
    fixes = """
      name,dive,outing,reset
      Bo,2000-01-01 00:10,2027-01-04 14:00,1
      Bo,2000-01-01 00:10,2027-01-04 08:00,0
      """
    write_file("fixes.csv", fixes)
    logbooks = """
      Bo: 2 dives, 26 min
        Date        In     Site          With    Time     Max  Average       Break  Notes
        2027-01-04  08:00  Shark Reef          12 min  28.0 m   18.0 m           -
        2027-01-04  -      Jackson Reef                                             no dive recorded
        2027-01-04  14:00  Thistlegorm         14 min  20.0 m   15.7 m  5 h 48 min
        2027-01-04  -      Dunraven                                                 no dive recorded
      """
    expect run_command("--corrections fixes.csv roster.csv Bo.csv")
      == report_of(logbooks, watches: [
        "Bo                 9865 d 7 h 50 min behind",
        "Bo, after reset 1  9865 d 13 h 50 min behind",
      ])
  })
}

// Each dive is its depths. They're three hours apart from 08:00, by a watch that has a boat time.
fn write_checked(name: Str, dives: [Str]) {
  var rows = copy checked_header
  for at, depths in dives {
    rows.add(rows_from("2027-01-04 {(8 + 3 * at).zero_pad(2)}:00", 30, depths))
  }

  write_file("{name}.csv", rows)
}

const from_20_m = "17.5 15 12.5 10 7.5 5 2.5 0"
const bolt = "2 8.5 15*9 5*7 2.5 0"
const two_pairs = "roster.csv Ann.csv Bo.csv Cy.csv Dee.csv"

// Bo comes up long before Ann. Cy and Dee come up too fast, and Dee has no second dive.
fn write_two_pairs() {
  write_roster(one_day[..2], ["Ann + Bo", "Cy + Dee"])
  write_checked("Ann", ["2 6.5 11 15.5 20*47 {from_20_m}", to_20_m])
  write_checked("Bo", ["2 6.5 11 15.5 20*17 {from_20_m}", to_20_m])
  write_checked("Cy", [bolt, to_10_m])
  write_checked("Dee", [bolt])
}

test "a guest's page has their time apart, and nothing of another team's" with scenarios {
  with_tool(() => {
    write_two_pairs()
    logbooks = """
      Bo: 2 dives, 28 min
        Date        In     Site          With    Time     Max  Average       Break  Notes
        2027-01-04  08:00  Shark Reef    Ann   14 min  20.0 m   15.9 m           -
        2027-01-04  11:00  Jackson Reef  Ann   14 min  20.0 m   15.7 m  2 h 46 min
      """
    expect run_command("--guest Bo {two_pairs}")
      == report_of(
        logbooks,
        apart: [
          "2027-01-04 08:11  Shark Reef  Ann and Bo  16 min 59 s, at worst Ann at 20.0 m and Bo at the surface",
        ],
        watches: ["Bo  on time"],
      )
  })
}

test "a guest's page has their own fast ascent, and not their partner's" with scenarios {
  with_tool(() => {
    write_two_pairs()
    logbooks = """
      Dee: 1 dive, 10 min
        Date        In     Site          With    Time     Max  Average  Break  Notes
        2027-01-04  08:00  Shark Reef    Cy    10 min  15.0 m    9.6 m      -
        2027-01-04  -      Jackson Reef                                        no dive recorded
      """
    expect run_command("--guest dee {two_pairs}")
      == report_of(
        logbooks,
        ascents: [
          "2027-01-04 08:05  Shark Reef  Dee  15.0 m to 5.0 m in 30 s, at up to 20.0 m/min",
        ],
        not_compared: ["2027-01-04 11:00  Jackson Reef  Dee  no dive recorded"],
        watches: ["Dee  on time"],
      )
  })
}

test "a time apart between a guest's two partners isn't on their page" with scenarios {
  with_tool(() => {
    write_roster(one_day[..1], ["Ann + Bo + Cy"])
    write_checked("Ann", ["2 5.5 9 12.5 16*13 14 12 10 8 6 4 2 0"])
    write_checked("Bo", ["2 6.5 11 15.5 20*13 {from_20_m}"])
    write_checked("Cy", ["2 4.5 7 9.5 12*13 10.5 9 7.5 6 4.5 3 1.5 0"])
    files = "roster.csv Ann.csv Bo.csv Cy.csv"
    expect run_command(files).stdout.contains("Bo and Cy")
    logbooks = """
      Ann: 1 dive, 12 min
        Date        In     Site        With      Time     Max  Average  Break  Notes
        2027-01-04  08:00  Shark Reef  Bo, Cy  12 min  16.0 m   12.2 m      -
      """
    expect run_command("--guest Ann {files}") == report_of(logbooks, watches: ["Ann  on time"])
  })
}

const ann_and_anna = "roster.csv Ann.csv 'Ann (backup).csv' Anna.csv"

fn write_ann_and_anna() {
  write_roster(one_day[..2], ["Ann", "Anna"])
  write_recording("Ann", [("2027-01-04 09:00", to_28_m), ("2027-01-04 12:00", to_10_m)])
  write_recording("Ann (backup)", [("2027-01-04 06:00", to_28_m), ("2027-01-04 09:00", to_10_m)])
  write_recording("Anna", [("2027-01-04 09:00", "2 6 10 14 18*37 15 12 9 6 3 0")])
}

test "a guest's page has all their watches, and no advice on another's" with scenarios {
  with_tool(() => {
    write_ann_and_anna()
    logbooks = """
      Ann: 2 dives, 22 min
        Date        In     Site          With    Time     Max  Average       Break  Notes
        2027-01-04  08:00  Shark Reef          12 min  28.0 m   18.0 m           -
        2027-01-04  11:00  Jackson Reef        10 min  10.0 m    8.6 m  2 h 48 min
      """
    expect run_command("--guest Ann {ann_and_anna}")
      == report_of(logbooks, watches: ["Ann           1 h ahead", "Ann (backup)  2 h behind"])
  })
}

test "a guest's page has their unmatched dives, and the advice" with scenarios {
  with_tool(() => {
    write_ann_and_anna()
    logbooks = """
      Anna: 0 dives, 0 min, and 1 unmatched
        Date        In  Site          With  Time  Max  Average  Break  Notes
        2027-01-04  -   Shark Reef                                     no dive matched
        2027-01-04  -   Jackson Reef                                   no dive matched
        Unmatched dives from Anna, by the watch's own clock:
        Date        In       Time     Max  Average  Break  Notes
        2027-01-04  09:00  23 min  18.0 m   16.1 m      ?
      """
    expect run_command("--guest Anna {ann_and_anna}") == report_of(logbooks, watches: [
      "Anna  not matched: it could be 1 h ahead or 2 h behind",
      advice,
    ])
  })
}

test "a partner's correction settles the watch on a guest's page" with scenarios {
  with_tool(() => {
    write_two_dives_of_four()
    rows = ["Ann,2027-01-04 12:00,2027-01-04 11:00"]
    logbooks = """
      Bo: 2 dives, 24 min
        Date        In     Site          With    Time     Max  Average       Break  Notes
        2027-01-04  -      Shark Reef                                               no dive recorded
        2027-01-04  11:00  Jackson Reef  Ann   10 min  10.0 m    8.6 m           -
        2027-01-04  14:00  Thistlegorm   Ann   14 min  20.0 m   15.7 m  2 h 50 min
        2027-01-04  -      Dunraven                                                 no dive recorded
      """
    expect run_corrected("Ann.csv Bo.csv --guest Bo", rows)
      == report_of(logbooks, watches: ["Bo  2 h 3 min behind"])
  })
}

test "only a guest on the roster has a page, and they needn't have a recording" with scenarios {
  with_tool(() => {
    write_ann_and_anna()
    for name in ["Ann (backup)", "An", "Zoë", ""] {
      expect run_command("--guest '{name}' {ann_and_anna}")
        == refusal(2, "no guest on the roster is named \"{name}\"")
    }

    page = run_command("--guest ANNA roster.csv Ann.csv").stdout
    expect page.starts_with("LOGBOOKS\n\nAnna: no recording\n")
    expect page.ends_with(guides_part())
  })
}

test "a mistake in someone else's file leaves a guest with no page" with scenarios {
  with_tool(() => {
    write_two_pairs()
    expect run_corrected("Ann.csv --guest Ann", ["Cy,sat out,2027-01-04 09:00"])
      == refusal(1, "fixes.csv:2: Cy has no outing at 2027-01-04 09:00")
    write_file("Dee.csv", "time,depth_m,clock\n2027-01-04 08:00:00,deep,\n")
    for name in ["Ann", "Zed"] {
      expect run_command("--guest {name} {two_pairs}")
        == refusal(1, `Dee.csv:2: "deep" isn't a depth from 0 to 1,000 m`)
    }
  })
}

test "a guest hears that a partner wasn't compared, only where they were partners" with scenarios {
  with_tool(() => {
    write_file(
      "roster.csv",
      """
        start,site,divers
        2027-01-04 08:00,Reef,Ann + Bo
        2027-01-04 08:00,Reef,Cy
        2027-01-04 11:00,Long Wall,Ann
        2027-01-04 11:00,Long Wall,Bo + Cy
        """,
    )
    for name in ["Ann", "Cy"] { write_checked(name, [to_10_m, to_20_m]) }
    write_checked("Bo", ["2 6 10*5"])
    files = "roster.csv Ann.csv Bo.csv Cy.csv"
    expect not_compared(run_command("--guest Ann {files}").stdout)
      == ["2027-01-04 08:00  Reef  Bo  recording stops at depth or at a reset"]
    expect not_compared(run_command("--guest Cy {files}").stdout)
      == ["2027-01-04 11:00  Long Wall  Bo  no dive recorded"]
  })
}

test "a guide's row for every outing is on the pages of those whom it stands for" with scenarios {
  with_tool(() => {
    write_file(
      "roster.csv",
      """
        start,site,divers
        2027-01-04 08:00,Reef,Ann + Guide
        2027-01-04 08:00,Reef,Bo + Cy
        2027-01-04 11:00,Wall,Bo + Guide
        2027-01-04 14:00,Wreck,Cy + Guide
        """,
    )
    for name in ["Ann", "Cy"] { write_checked(name, [to_10_m]) }
    write_checked("Bo", [to_10_m, to_20_m])
    files = "roster.csv Ann.csv Bo.csv Cy.csv"
    for option in ["", "--guest Ann", "--guest Bo", "--guest Guide"] {
      expect not_compared(run_command("{option} {files}").stdout)
        == ["every outing    Guide  no dive recorded"]
    }

    // Cy skipped their one outing with the guide.
    expect not_compared(run_command("--guest Cy {files}").stdout) == ["none"]
  })
}

test "a guest's page shows their corrections, and no row of an outing that they sat out"
    with scenarios {
  with_tool(() => {
    write_roster(one_day[..1], ["Ann + Bo"])
    write_recording("Bo", [("2026-03-10 11:00", to_10_m)])
    rows = ["Bo,2026-03-10 11:00,before trip", "Bo,sat out,2027-01-04 08:00"]
    ann = run_corrected("Ann.csv Bo.csv --guest Ann", rows)
    expect not_compared(ann.stdout) == ["2027-01-04 08:00  Shark Reef  Ann  no partner dived"]
    expect not ann.stdout.contains("Bo")

    bo = run_corrected("Ann.csv Bo.csv --guest Bo", rows)
    expect bo.stdout.contains("sat out\n  Left out from Bo: 1 dive before the trip\n")
    expect bo.stdout.ends_with(guides_part(watches: ["Bo  no dives"]))
  })
}

test "a dive that isn't on the roster is only on its own diver's page" with scenarios {
  with_tool(() => {
    write_checked("Ann", [to_10_m])
    write_file("Bo.csv", checked_header + rows_from("2027-01-04 09:00", 30, to_10_m))
    expect not_compared(run_command("--guest Ann roster.csv Ann.csv Bo.csv").stdout)
      == ["2027-01-04 08:00  Reef  Bo  no dive recorded"]
    expect not_compared(run_command("--guest Bo roster.csv Ann.csv Bo.csv").stdout) == [
      "2027-01-04 08:00  Reef                 Bo  no dive recorded",
      "2027-01-04 09:00  (not on the roster)  Bo  a dive of 10 min",
    ]
  })
}

// The depths, in meters, of a diver who takes these many steps to reach `to`.
fn ramp(from: Int, to: Int, steps: Size) -> Text {
  depths = List.filled_by(steps, at => {
    tenths = (from * steps + (to - from) * (at + 1)).mul_div(10, steps, :half_even)
      else panic("not a depth")
    "{tenths / 10}.{tenths % 10}"
  })

  depths.join(" ")
}

// The depths of a level dive with a safety stop, for samples that are 30 seconds apart.
fn flat(meters: Int, minutes: Int = 45) -> Text {
  "2 {ramp(2, meters, 4)} {meters}*{2 * minutes - 20} {ramp(meters, 5, 8)} 5*6 2.5 0"
}

test "a dive that's like the skipped one isn't moved there from a right watch's time"
    with scenarios {
  with_tool(() => {
    write_roster(two_days[..2], ["Ann + Bo"])
    write_recording("Ann", [("2027-01-04 08:00", flat(18)), ("2027-01-04 12:00", flat(28))])
    write_recording("Bo", [("2027-01-04 12:00", flat(18))])
    logbooks = """
      Ann: 2 dives, 1 h 30 min
        Date        In     Site  With    Time     Max  Average       Break  Notes
        2027-01-04  08:00  Reef  Bo    45 min  18.0 m   15.9 m           -
        2027-01-04  12:00  Wall  Bo    45 min  28.0 m   24.3 m  3 h 15 min

      Bo: 0 dives, 0 min, and 1 unmatched
        Date        In  Site  With  Time  Max  Average  Break  Notes
        2027-01-04  -   Reef                                   no dive matched
        2027-01-04  -   Wall                                   no dive matched
        Unmatched dives from Bo, by the watch's own clock:
        Date        In       Time     Max  Average  Break  Notes
        2027-01-04  12:00  45 min  18.0 m   15.9 m      ?
      """
    expect run_command("roster.csv Ann.csv Bo.csv")
      == report_of(logbooks, not_compared: ["every outing    Bo  no dive matched"], watches: [
        "Ann  on time",
        "Bo   not matched: it could be on time or 4 h ahead",
        advice,
      ])
  })
}

test "a spare's only dive isn't moved onto the outing before, and lost" with scenarios {
  with_tool(() => {
    write_roster(two_days[..2], ["Ann + Bo"])
    write_recording("Ann", [("2027-01-04 08:00", flat(18))])
    write_recording("Ann (spare)", [("2027-01-04 12:00", flat(19))])
    write_recording("Bo", [
      ("2027-01-04 08:00", flat(18)),
      ("2027-01-04 12:00", flat(19, minutes: 35)),
    ])
    logbooks = """
      Ann: 1 dive, 45 min, and 1 unmatched
        Date        In     Site  With    Time     Max  Average  Break  Notes
        2027-01-04  08:00  Reef  Bo    45 min  18.0 m   15.9 m      -
        2027-01-04  -      Wall                                        no dive matched
        Unmatched dives from Ann (spare), by the watch's own clock:
        Date        In       Time     Max  Average  Break  Notes
        2027-01-04  12:00  45 min  19.0 m   16.7 m      ?

      Bo: 2 dives, 1 h 20 min
        Date        In     Site  With    Time     Max  Average       Break  Notes
        2027-01-04  08:00  Reef  Ann   45 min  18.0 m   15.9 m           -
        2027-01-04  12:00  Wall  Ann   35 min  19.0 m   16.0 m  3 h 15 min
      """
    expect run_command("roster.csv Ann.csv 'Ann (spare).csv' Bo.csv")
      == report_of(
        logbooks,
        not_compared: ["2027-01-04 12:00  Wall  Ann  no dive matched"],
        watches: [
          "Ann          on time",
          "Ann (spare)  not matched: it could be on time or 4 h ahead",
          "Bo           on time",
          advice,
        ],
      )
  })
}

test "wrong watches are still matched, if their own times tell no other story" with scenarios {
  with_tool(() => {
    write_roster(two_days, ["Ann + Bo + Cy"])
    write_recording("Ann", [
      ("2027-01-04 08:00", flat(18)),
      ("2027-01-04 12:00", flat(25)),
      ("2027-01-05 08:00", flat(14)),
      ("2027-01-05 12:00", flat(21)),
    ])
    write_recording("Bo", [
      ("2027-01-05 08:00", flat(18)),
      ("2027-01-06 08:00", flat(14)),
      ("2027-01-06 12:00", flat(21)),
    ])
    write_recording("Cy", [("2027-01-04 13:00", flat(25))])
    logbooks = """
      Ann: 4 dives, 3 h 00 min
        Date        In     Site   With      Time     Max  Average        Break  Notes
        2027-01-04  08:00  Reef   Bo, Cy  45 min  18.0 m   15.9 m            -
        2027-01-04  12:00  Wall   Bo, Cy  45 min  25.0 m   21.8 m   3 h 15 min
        2027-01-05  08:00  Wreck  Bo, Cy  45 min  14.0 m   12.5 m  19 h 15 min
        2027-01-05  12:00  Bay    Bo, Cy  45 min  21.0 m   18.4 m   3 h 15 min

      Bo: 3 dives, 2 h 15 min
        Date        In     Site   With       Time     Max  Average        Break  Notes
        2027-01-04  08:00  Reef   Ann, Cy  45 min  18.0 m   15.9 m            -
        2027-01-04  -      Wall                                                  no dive recorded
        2027-01-05  08:00  Wreck  Ann, Cy  45 min  14.0 m   12.5 m  23 h 15 min
        2027-01-05  12:00  Bay    Ann, Cy  45 min  21.0 m   18.4 m   3 h 15 min

      Cy: 1 dive, 45 min
        Date        In     Site   With       Time     Max  Average  Break  Notes
        2027-01-04  -      Reef                                            no dive recorded
        2027-01-04  12:00  Wall   Ann, Bo  45 min  25.0 m   21.8 m      -
        2027-01-05  -      Wreck                                           no dive recorded
        2027-01-05  -      Bay                                             no dive recorded
      """
    expect run_command("roster.csv Ann.csv Bo.csv Cy.csv")
      == report_of(
        logbooks,
        not_compared: [
          "2027-01-04 12:00  Wall   Bo  no dive recorded",
          "2027-01-04 08:00  Reef   Cy  no dive recorded",
          "2027-01-05 08:00  Wreck  Cy  no dive recorded",
          "2027-01-05 12:00  Bay    Cy  no dive recorded",
        ],
        watches: ["Ann  on time", "Bo   1 d ahead", "Cy   1 h ahead"],
      )
  })
}

test "last week's dives aren't logged as this trip's, though they fill more outings"
    with scenarios {
  with_tool(() => {
    write_roster(two_days, ["Ann + Bo"])
    write_recording("Ann", [
      ("2026-12-28 08:00", flat(35)),
      ("2026-12-28 12:00", flat(35)),
      ("2026-12-29 08:00", flat(35)),
      ("2026-12-29 12:00", flat(35)),
      ("2027-01-04 08:00", flat(18)),
      ("2027-01-05 08:00", flat(14)),
      ("2027-01-05 12:00", flat(21)),
    ])
    write_recording("Bo", [
      ("2026-12-28 09:00", flat(35)),
      ("2026-12-28 13:00", flat(35)),
      ("2026-12-29 09:00", flat(35)),
      ("2026-12-29 13:00", flat(35)),
      ("2027-01-04 09:00", flat(18)),
      ("2027-01-05 09:00", flat(14)),
      ("2027-01-05 13:00", flat(21)),
    ])
    logbooks = """
      Ann: 0 dives, 0 min, and 7 unmatched
        Date        In  Site   With  Time  Max  Average  Break  Notes
        2027-01-04  -   Reef                                    no dive matched
        2027-01-04  -   Wall                                    no dive matched
        2027-01-05  -   Wreck                                   no dive matched
        2027-01-05  -   Bay                                     no dive matched
        Unmatched dives from Ann, by the watch's own clock:
        Date        In       Time     Max  Average         Break  Notes
        2026-12-28  08:00  45 min  35.0 m   30.2 m             ?
        2026-12-28  12:00  45 min  35.0 m   30.2 m    3 h 15 min
        2026-12-29  08:00  45 min  35.0 m   30.2 m   19 h 15 min
        2026-12-29  12:00  45 min  35.0 m   30.2 m    3 h 15 min
        2027-01-04  08:00  45 min  18.0 m   15.9 m  139 h 15 min
        2027-01-05  08:00  45 min  14.0 m   12.5 m   23 h 15 min
        2027-01-05  12:00  45 min  21.0 m   18.4 m    3 h 15 min

      Bo: 0 dives, 0 min, and 7 unmatched
        Date        In  Site   With  Time  Max  Average  Break  Notes
        2027-01-04  -   Reef                                    no dive matched
        2027-01-04  -   Wall                                    no dive matched
        2027-01-05  -   Wreck                                   no dive matched
        2027-01-05  -   Bay                                     no dive matched
        Unmatched dives from Bo, by the watch's own clock:
        Date        In       Time     Max  Average         Break  Notes
        2026-12-28  09:00  45 min  35.0 m   30.2 m             ?
        2026-12-28  13:00  45 min  35.0 m   30.2 m    3 h 15 min
        2026-12-29  09:00  45 min  35.0 m   30.2 m   19 h 15 min
        2026-12-29  13:00  45 min  35.0 m   30.2 m    3 h 15 min
        2027-01-04  09:00  45 min  18.0 m   15.9 m  139 h 15 min
        2027-01-05  09:00  45 min  14.0 m   12.5 m   23 h 15 min
        2027-01-05  13:00  45 min  21.0 m   18.4 m    3 h 15 min
      """
    expect run_command("roster.csv Ann.csv Bo.csv")
      == report_of(
        logbooks,
        not_compared: [
          "every outing    Ann  no dive matched",
          "every outing    Bo   no dive matched",
        ],
        watches: [
          "Ann  not matched: it may hold dives from another trip",
          "Bo   not matched: it may hold dives from another trip",
          advice,
        ],
      )
  })
}

test "the day before's dives aren't logged as this trip's, though they fill more outings"
    with scenarios {
  with_tool(() => {
    write_roster(two_days, ["Ann + Bo"])
    write_recording("Ann", [
      ("2027-01-03 08:00", flat(35)),
      ("2027-01-03 12:00", flat(35)),
      ("2027-01-04 08:00", flat(18)),
      ("2027-01-04 12:00", flat(25)),
      ("2027-01-05 08:00", flat(14)),
    ])
    write_recording("Bo", [
      ("2027-01-03 08:00", flat(35)),
      ("2027-01-03 12:00", flat(35)),
      ("2027-01-04 08:00", flat(18)),
      ("2027-01-04 12:00", flat(25)),
      ("2027-01-05 08:00", flat(14)),
    ])
    logbooks = """
      Ann: 0 dives, 0 min, and 5 unmatched
        Date        In  Site   With  Time  Max  Average  Break  Notes
        2027-01-04  -   Reef                                    no dive matched
        2027-01-04  -   Wall                                    no dive matched
        2027-01-05  -   Wreck                                   no dive matched
        2027-01-05  -   Bay                                     no dive matched
        Unmatched dives from Ann, by the watch's own clock:
        Date        In       Time     Max  Average        Break  Notes
        2027-01-03  08:00  45 min  35.0 m   30.2 m            ?
        2027-01-03  12:00  45 min  35.0 m   30.2 m   3 h 15 min
        2027-01-04  08:00  45 min  18.0 m   15.9 m  19 h 15 min
        2027-01-04  12:00  45 min  25.0 m   21.8 m   3 h 15 min
        2027-01-05  08:00  45 min  14.0 m   12.5 m  19 h 15 min

      Bo: 0 dives, 0 min, and 5 unmatched
        Date        In  Site   With  Time  Max  Average  Break  Notes
        2027-01-04  -   Reef                                    no dive matched
        2027-01-04  -   Wall                                    no dive matched
        2027-01-05  -   Wreck                                   no dive matched
        2027-01-05  -   Bay                                     no dive matched
        Unmatched dives from Bo, by the watch's own clock:
        Date        In       Time     Max  Average        Break  Notes
        2027-01-03  08:00  45 min  35.0 m   30.2 m            ?
        2027-01-03  12:00  45 min  35.0 m   30.2 m   3 h 15 min
        2027-01-04  08:00  45 min  18.0 m   15.9 m  19 h 15 min
        2027-01-04  12:00  45 min  25.0 m   21.8 m   3 h 15 min
        2027-01-05  08:00  45 min  14.0 m   12.5 m  19 h 15 min
      """
    expect run_command("roster.csv Ann.csv Bo.csv")
      == report_of(
        logbooks,
        not_compared: [
          "every outing    Ann  no dive matched",
          "every outing    Bo   no dive matched",
        ],
        watches: [
          "Ann  not matched: it may hold dives from another trip",
          "Bo   not matched: it may hold dives from another trip",
          advice,
        ],
      )
  })
}

test "a partner who comes up early from level dives isn't said to have gone down late"
    with scenarios {
  with_tool(() => {
    write_roster(two_days[..2], ["Ann + Bo"])
    write_recording("Ann", [
      ("2027-01-04 08:00", flat(18, minutes: 55)),
      ("2027-01-04 12:00", flat(25, minutes: 55)),
    ])
    write_recording("Bo", [
      ("2027-01-04 07:00", flat(18, minutes: 35)),
      ("2027-01-04 11:00", flat(25, minutes: 30)),
    ])
    logbooks = """
      Ann: 2 dives, 1 h 50 min
        Date        In     Site  With    Time     Max  Average       Break  Notes
        2027-01-04  08:00  Reef  Bo    55 min  18.0 m   16.2 m           -
        2027-01-04  12:00  Wall  Bo    55 min  25.0 m   22.4 m  3 h 05 min

      Bo: 2 dives, 1 h 05 min
        Date        In     Site  With    Time     Max  Average       Break  Notes
        2027-01-04  08:00  Reef  Ann   35 min  18.0 m   15.2 m           -
        2027-01-04  12:00  Wall  Ann   30 min  25.0 m   20.2 m  3 h 25 min
      """
    expect run_command("roster.csv Ann.csv Bo.csv")
      == report_of(
        logbooks,
        apart: [
          "2027-01-04 08:28  Reef  Ann and Bo  22 min 27 s, at worst Ann at 18.0 m and Bo at the surface",
          "2027-01-04 12:23  Wall  Ann and Bo  27 min 59 s, at worst Ann at 25.0 m and Bo at the surface",
        ],
        watches: ["Ann  on time", "Bo   1 h behind"],
      )
  })
}

const deep_part =
  "2 8.6 15.2 21.8 28.4 35*16 32.9 30.8 28.7 26.6 24.5 22.4 20.3 18.2 16.1 14*2 13.9*2"

const shallow_part = """
  13.8*3 13.7*2 13.6*3 13.5*2 13.4*3 13.3*2 13.2*3 13.1*2 13*3 12.9*2 12.8*3 12.7*2 12.6*3 12.5*2
  12.4*3 12.3*2 12.2*3 12.1*2 12*2 11.3 10.6 9.9 9.2 8.5 7.8 7.1 6.4 5.7 5*9 2.5 0
  """

test "a dive that's split between two computers is logged whole" with scenarios {
  with_tool(() => {
    write_roster(two_days[..2], ["Ann + Bo"])
    write_recording("Ann", [
      ("2027-01-04 08:00", flat(18)),
      ("2027-01-04 12:00", "{deep_part} 13.8*3 13.7*2 13.6*2"),
    ])
    write_recording("Ann (backup)", [
      ("2027-01-04 09:00", flat(18)),
      ("2027-01-04 13:17", shallow_part),
    ])
    write_recording("Bo", [
      ("2027-01-04 08:00", flat(18)),
      ("2027-01-04 12:00", "{deep_part} {shallow_part}"),
    ])
    logbooks = """
      Ann: 2 dives, 1 h 35 min
        Date        In     Site  With    Time     Max  Average       Break  Notes
        2027-01-04  08:00  Reef  Bo    45 min  18.0 m   15.9 m           -
        2027-01-04  12:00  Wall  Bo    50 min  35.0 m   16.4 m  3 h 15 min

      Bo: 2 dives, 1 h 35 min
        Date        In     Site  With    Time     Max  Average       Break  Notes
        2027-01-04  08:00  Reef  Ann   45 min  18.0 m   15.9 m           -
        2027-01-04  12:00  Wall  Ann   50 min  35.0 m   16.4 m  3 h 15 min
      """
    expect run_command("roster.csv Ann.csv 'Ann (backup).csv' Bo.csv")
      == report_of(logbooks, watches: [
        "Ann           on time",
        "Ann (backup)  1 h ahead",
        "Bo            on time",
      ])
  })
}

test "an unworn backup's old dives don't replace a guest's real ones" with scenarios {
  with_tool(() => {
    write_roster(two_days, ["Ann + Bo"])
    write_recording("Ann", [
      ("2027-01-04 08:00", flat(18)),
      ("2027-01-04 12:00", flat(25)),
      ("2027-01-05 08:00", flat(14)),
      ("2027-01-05 12:00", flat(21)),
    ])
    write_recording("Ann (backup)", [
      ("2026-12-28 08:00", flat(8, minutes: 60)),
      ("2026-12-28 12:00", flat(8, minutes: 60)),
      ("2026-12-29 08:00", flat(8, minutes: 60)),
      ("2026-12-29 12:00", flat(8, minutes: 60)),
    ])
    write_recording("Bo", [
      ("2027-01-04 08:00", flat(18)),
      ("2027-01-04 12:00", flat(25)),
      ("2027-01-05 08:00", flat(14)),
      ("2027-01-05 12:00", flat(21)),
    ])
    logbooks = """
      Ann: 4 dives, 3 h 00 min, and 4 unmatched
        Date        In     Site   With    Time     Max  Average        Break  Notes
        2027-01-04  08:00  Reef   Bo    45 min  18.0 m   15.9 m            -
        2027-01-04  12:00  Wall   Bo    45 min  25.0 m   21.8 m   3 h 15 min
        2027-01-05  08:00  Wreck  Bo    45 min  14.0 m   12.5 m  19 h 15 min
        2027-01-05  12:00  Bay    Bo    45 min  21.0 m   18.4 m   3 h 15 min
        Unmatched dives from Ann (backup), by the watch's own clock:
        Date        In           Time    Max  Average        Break  Notes
        2026-12-28  08:00  1 h 00 min  8.0 m    7.6 m            ?
        2026-12-28  12:00  1 h 00 min  8.0 m    7.6 m   3 h 00 min
        2026-12-29  08:00  1 h 00 min  8.0 m    7.6 m  19 h 00 min
        2026-12-29  12:00  1 h 00 min  8.0 m    7.6 m   3 h 00 min

      Bo: 4 dives, 3 h 00 min
        Date        In     Site   With    Time     Max  Average        Break  Notes
        2027-01-04  08:00  Reef   Ann   45 min  18.0 m   15.9 m            -
        2027-01-04  12:00  Wall   Ann   45 min  25.0 m   21.8 m   3 h 15 min
        2027-01-05  08:00  Wreck  Ann   45 min  14.0 m   12.5 m  19 h 15 min
        2027-01-05  12:00  Bay    Ann   45 min  21.0 m   18.4 m   3 h 15 min
      """
    expect run_command("roster.csv Ann.csv 'Ann (backup).csv' Bo.csv")
      == report_of(logbooks, watches: [
        "Ann           on time",
        "Ann (backup)  not matched: it disagrees with its guest's other computer",
        "Bo            on time",
        advice,
      ])
  })
}
