// These tests run the real main on a simulated machine. The ones here are about the report's
// layout, the options and the files, and scenes/ has a file for each other subject.
import server/scenarios { CommandResult, run_command, write_file }
import ./scenes/helpers {
  checked_header, one_day, refusal, report_of, rows_from, two_days, write_recording, write_roster,
}

const one_outing = "start,site,divers\n2027-01-04 08:00,Reef,Ann + Bo\n"
const one_dive = "time,depth_m\n2027-01-04 08:00,0\n2027-01-04 08:01,12\n"

pub fn with_tool(scene: fn()) {
  files: [(Str, [u8])] = [("roster.csv", one_outing), ("Ann.csv", one_dive)]
  scenarios.run(main, autostart: false, files: files, scene)
}

test "each guest gets a logbook, whether or not their dives are matched" with scenarios {
  with_tool(() => {
    write_file(
      "roster.csv",
      """
        start,site,divers
        2027-01-04 08:00,Reef,Ann + Bo + Cy
        2027-01-04 11:00,Wall,Ann + Bo
        2027-01-04 15:00,Wreck,Ann
        """,
    )
    write_file(
      "Ann.csv",
      """
        time,depth_m
        2027-01-04 07:00,4
        2027-01-04 07:05,0
        2027-01-04 07:10,20
        2027-01-04 07:20,10
        2027-01-04 07:25,0
        2027-01-04 14:00,12
        2027-01-04 14:10,12
        """,
    )
    write_file("Bo.csv", "time,depth_m\n2027-01-04 08:01,9\n2027-01-04 08:05,0\n")
    expect run_command("roster.csv Bo.csv Ann.csv") == CommandResult {
      stdout: """
        LOGBOOKS

        Ann: 2 dives, 35 min
          Date        In     Site   With      Time     Max  Average       Break  Notes
          2027-01-04  08:00  Reef   Bo, Cy  25 min  20.0 m    9.4 m           -  1 surfacing
          2027-01-04  -      Wall                                                no dive recorded
          2027-01-04  15:00  Wreck          10 min  12.0 m   12.0 m  6 h 35 min  recording stops at depth

        Bo: 0 dives, 0 min, and 1 unmatched
          Date        In  Site  With  Time  Max  Average  Break  Notes
          2027-01-04  -   Reef                                   no dive matched
          2027-01-04  -   Wall                                   no dive matched
          Unmatched dives from Bo, by the watch's own clock:
          Date        In      Time    Max  Average  Break  Notes
          2027-01-04  08:01  4 min  9.0 m    4.5 m      ?

        Cy: no recording
          Date        In  Site  With  Time  Max  Average  Break  Notes
          2027-01-04  -   Reef                                   no dive recorded

        FOR THE GUIDES

        Ascents faster than 10.0 m/min
          none

        Partners over 5.0 m apart for 2 min or more
          none

        Not compared with their partners
          2027-01-04 11:00  Wall  Ann  no dive recorded
          2027-01-04 08:00  Reef  Bo   no dive matched
          2027-01-04 08:00  Reef  Cy   no dive recorded

        Watches, against the boat's clock
          Ann  1 h behind
          Bo   not matched: it could be 1 min ahead or 2 h 59 min behind
          To settle one, name a dive's outing with --corrections, or write a boat time in its recording.

        """,
    }
  })
}

test "a fast ascent is noted, by a limit that can be changed" with scenarios {
  with_tool(() => {
    write_file("Ann.csv", one_dive + "2027-01-04 08:02,0\n")
    expect run_command("roster.csv Ann.csv").stdout
      .contains("\n  2027-01-04 08:00  Reef  Ann  12.0 m to 0.0 m in 1 min, at up to 12.0 m/min\n")
    expect run_command("roster.csv Ann.csv --ascent-rate 12.5").stdout
      .contains("12.5 m/min\n  none\n")
    expect run_command("roster.csv Ann.csv --ascent-rate 0").exit_code == 2
  })
}

test "a drift is noted, by limits that can be changed" with scenarios {
  with_tool(() => {
    write_file("Ann.csv", one_dive + "2027-01-04 08:10,12\n2027-01-04 08:12,0\n")
    write_file("Bo.csv", "time,depth_m\n2000-01-01 00:00,12\n2000-01-01 00:02,0\n")
    expect run_command("roster.csv Ann.csv Bo.csv").stdout.contains(
      "\n  2027-01-04 08:00  Reef  Ann and Bo  9 min 19 s, at worst Ann at 12.0 m and Bo at the surface\n"
    )
    for option in ["--apart 12", "--apart-for 10m"] {
      expect run_command("roster.csv Ann.csv Bo.csv {option}").stdout.contains("or more\n  none\n")
    }
  })
}

test "how brief a surfacing is, and how late a dive may start, can be changed" with scenarios {
  with_tool(() => {
    write_file(
      "Ann.csv",
      """
        time,depth_m,clock
        2027-01-04 08:20,9,2027-01-04 08:20
        2027-01-04 08:22,0,
        2027-01-04 08:28,9,
        2027-01-04 08:30,0,
        """,
    )
    printed = run_command("roster.csv Ann.csv").stdout
    expect printed.contains("Ann: 1 dive,") and printed.contains("08:20  Reef")
    expect run_command("roster.csv Ann.csv --surfacing 7m").stdout.contains("Ann: 2 dives,")
    expect run_command("roster.csv Ann.csv --leeway 19m").stdout.contains("08:20  (not on the")
  })
}

test "a recording in feet is compared with one in meters, by the limits that are given"
    with scenarios {
  with_tool(() => {
    first = "6.56 14.76 22.97 31.17 39.37*17 33.79 28.54 22.97 17.39 12.14 6.56"
    second = "6.56 13.12 19.69 26.25 32.81*17 26.25 19.69 13.12 6.56 0.00"
    in_feet = rows_from("2027-01-04 09:00", 30, first) + rows_from("2027-01-04 09:18", 30, second)

    // Ann's software writes semicolons and decimal commas, and nothing at the surface.
    write_file(
      "Ann.csv",
      "time;depth_ft\n" + in_feet.replace(",\n", "\n").replace(",", ";").replace(".", ","),
    )
    write_recording("Bo", [
      ("2027-01-04 08:00", "2 4.5 7 9.5 12*6 16*3 12*8 10.3 8.7 7 5.3 3.7 2 0*9"),
      ("2027-01-04 08:18", "2 4 6 8 10*17 8 6 4 2 0"),
    ])
    stdout = """
      LOGBOOKS

      Ann: 1 dive, 31 min
        Date        In     Site  With    Time     Max  Average  Break  Notes
        2027-01-04  08:00  Reef  Bo    31 min  12.0 m    7.7 m      -  1 surfacing

      Bo: 1 dive, 31 min
        Date        In     Site  With    Time     Max  Average  Break  Notes
        2027-01-04  08:00  Reef  Ann   31 min  16.0 m    8.0 m      -  1 surfacing

      FOR THE GUIDES

      Ascents faster than 7.0 m/min
        2027-01-04 08:06  Reef  Bo  16.0 m to 12.0 m in 30 s, at up to 8.0 m/min

      Partners over 3.0 m apart for 1 min or more
        2027-01-04 08:04  Reef  Ann and Bo  1 min 15 s, at worst Ann at 12.0 m and Bo at 16.0 m

      Not compared with their partners
        none

      Watches, against the boat's clock
        Ann  1 h ahead
        Bo   on time

      """
    expect run_command("--ascent-rate 7 --apart 3 --apart-for 1m roster.csv Ann.csv Bo.csv")
      == CommandResult { stdout }
  })
}

test "a dive may start at the very end of the leeway, and a longer surfacing ends it"
    with scenarios {
  with_tool(() => {
    write_roster(two_days[..1], ["Ann"])
    write_recording(
      "Ann",
      [
        ("2027-01-04 08:40", "2 4.5 7 9.5 12*17 10.3 8.7 7 5.3 3.7 2"),
        ("2027-01-04 08:58", "2 4 6 8 10*17 8 6 4 2 0"),
      ],
      checked_header,
    )
    logbooks = """
      Ann: 2 dives, 26 min
        Date        In     Site                 With    Time     Max  Average  Break  Notes
        2027-01-04  08:40  Reef                       13 min  12.0 m   10.1 m      -
        2027-01-04  08:58  (not on the roster)        13 min  10.0 m    8.4 m  5 min
      """
    expect run_command("--surfacing 4m --leeway 40m roster.csv Ann.csv")
      == report_of(logbooks, watches: ["Ann  on time"])
  })
}

test "a site's name can't control the terminal" with scenarios {
  with_tool(() => {
    write_file("roster.csv", "start,site,divers\n2027-01-04 08:00,R\u{1b}[2J,Ann + B\u{1b}o\n")
    result = run_command("roster.csv Ann.csv")
    expect result.exit_code == 0 and not result.stdout.contains("\u{1b}")
  })
}

test "a mistake in a file exits with 1, and a missing file with 2" with scenarios {
  with_tool(() => {
    expect run_command("roster.csv Bo.csv") == refusal(2, `"Bo.csv": no such file or folder`)
    write_file("Bo.csv", "time,depth_m\n2027-01-04 08:00,deep\n")
    expect run_command("roster.csv Bo.csv")
      == refusal(1, `Bo.csv:2: "deep" isn't a depth from 0 to 1,000 m`)
    expect run_command("Ann.csv Ann.csv") == refusal(1, "Ann.csv:1: there's no column named start")
  })
}

test "each recording has to be a guest's, and be given once" with scenarios {
  with_tool(() => {
    write_file("Zed.csv", one_dive)
    expect run_command("roster.csv Zed.csv")
      == refusal(1, "Zed.csv: no guest on the roster has this file's name")
    expect run_command("roster.csv Ann.csv ./Ann.csv")
      == refusal(1, "./Ann.csv: another recording has the same name")
  })
}

test "a boat time that was read after the watch was set back is refused" with scenarios {
  with_tool(() => {
    write_file(
      "roster.csv",
      """
        start,site,divers
        2027-01-04 08:00,Shark Reef,Bo
        2027-01-05 08:00,Jackson Reef,Bo
        2027-01-06 08:00,Thistlegorm,Bo
        """,
    )
    rows = ["05", "06"].map(day => rows_from("2027-01-{day} 08:00", 60, "0 12*5 6 0")).join("")
    write_file("Bo.csv", "time,depth_m,clock\n{rows}2027-01-05 18:00,,2027-01-05 18:00\n")
    expect run_command("roster.csv Bo.csv") == refusal(
      1,
      "Bo.csv:18: this row's time is before the last sample above it; "
        + "write reset if the clock was changed, or else move the row up",
    )
  })
}

test "a boat time can be added without filling the clock column of the other rows" with scenarios {
  with_tool(() => {
    write_roster(one_day[..1], ["Ann"])
    rows = rows_from("2027-01-04 08:00", 30, "0 6 12*9 9.6 7.2 4.8 2.4 0").replace(",\n", "\n")
    write_file("Ann.csv", "time,depth_m,clock\n{rows}2027-01-04 08:07,,2027-01-04 08:07\n")
    logbooks = """
      Ann: 1 dive, 7 min
        Date        In     Site        With   Time     Max  Average  Break  Notes
        2027-01-04  08:00  Shark Reef        7 min  12.0 m    9.6 m      -
      """
    expect run_command("roster.csv Ann.csv") == report_of(logbooks, watches: ["Ann  on time"])
  })
}
