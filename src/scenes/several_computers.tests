// A guest who hands in more than one recording.
import server/scenarios { run_command }
import /src/main { with_tool }
import ./helpers {
  advice, checked_header, header_showing, report_of, two_days, write_recording, write_roster,
}
import ./profiles { flat }

test "a spare's only dive isn't moved onto the outing before, and lost" with scenarios {
  with_tool(() => {
    write_roster(two_days[..2], ["Ann + Bo"])
    write_recording("Ann", [("2027-01-04 08:00", flat(18))])
    write_recording("Ann (spare)", [("2027-01-04 12:00", flat(19))])
    write_recording("Bo", [
      ("2027-01-04 08:00", flat(18)),
      ("2027-01-04 12:00", flat(19, minutes: 35)),
    ])
    logbooks = """
      Ann: 1 dive, 45 min, and 1 unmatched
        Date        In     Site  With    Time     Max  Average  Break  Notes
        2027-01-04  08:00  Reef  Bo    45 min  18.0 m   15.9 m      -
        2027-01-04  -      Wall                                        no dive matched
        Unmatched dives from Ann (spare), by the watch's own clock:
        Date        In       Time     Max  Average  Break  Notes
        2027-01-04  12:00  45 min  19.0 m   16.7 m      ?

      Bo: 2 dives, 1 h 20 min
        Date        In     Site  With    Time     Max  Average       Break  Notes
        2027-01-04  08:00  Reef  Ann   45 min  18.0 m   15.9 m           -
        2027-01-04  12:00  Wall  Ann   35 min  19.0 m   16.0 m  3 h 15 min
      """
    expect run_command("roster.csv Ann.csv 'Ann (spare).csv' Bo.csv")
      == report_of(
        logbooks,
        not_compared: ["2027-01-04 12:00  Wall  Ann  no dive matched"],
        watches: [
          "Ann          on time",
          "Ann (spare)  not matched: it could be on time or 4 h ahead",
          "Bo           on time",
          advice,
        ],
      )
  })
}

const deep_part =
  "2 8.6 15.2 21.8 28.4 35*16 32.9 30.8 28.7 26.6 24.5 22.4 20.3 18.2 16.1 14*2 13.9*2"

const shallow_part = """
  13.8*3 13.7*2 13.6*3 13.5*2 13.4*3 13.3*2 13.2*3 13.1*2 13*3 12.9*2 12.8*3 12.7*2 12.6*3 12.5*2
  12.4*3 12.3*2 12.2*3 12.1*2 12*2 11.3 10.6 9.9 9.2 8.5 7.8 7.1 6.4 5.7 5*9 2.5 0
  """

test "a dive that's split between two computers is logged whole" with scenarios {
  with_tool(() => {
    write_roster(two_days[..2], ["Ann + Bo"])
    write_recording("Ann", [
      ("2027-01-04 08:00", flat(18)),
      ("2027-01-04 12:00", "{deep_part} 13.8*3 13.7*2 13.6*2"),
    ])
    write_recording("Ann (backup)", [
      ("2027-01-04 09:00", flat(18)),
      ("2027-01-04 13:17", shallow_part),
    ])
    write_recording("Bo", [
      ("2027-01-04 08:00", flat(18)),
      ("2027-01-04 12:00", "{deep_part} {shallow_part}"),
    ])
    logbooks = """
      Ann: 2 dives, 1 h 35 min
        Date        In     Site  With    Time     Max  Average       Break  Notes
        2027-01-04  08:00  Reef  Bo    45 min  18.0 m   15.9 m           -
        2027-01-04  12:00  Wall  Bo    50 min  35.0 m   16.4 m  3 h 15 min

      Bo: 2 dives, 1 h 35 min
        Date        In     Site  With    Time     Max  Average       Break  Notes
        2027-01-04  08:00  Reef  Ann   45 min  18.0 m   15.9 m           -
        2027-01-04  12:00  Wall  Ann   50 min  35.0 m   16.4 m  3 h 15 min
      """
    expect run_command("roster.csv Ann.csv 'Ann (backup).csv' Bo.csv")
      == report_of(logbooks, watches: [
        "Ann           on time",
        "Ann (backup)  1 h ahead",
        "Bo            on time",
      ])
  })
}

test "a backup fills a pause in one dive, and gives another its maximum" with scenarios {
  with_tool(() => {
    write_roster(two_days[..2], ["Ann + Bo"])
    write_recording(
      "Ann",
      [
        ("2027-01-04 08:00", "2 6 10 14 18*17"),
        ("2027-01-04 08:15", "18*45 16.4 14.8 13.1 11.5 9.9 8.2 6.6 5*7 2.5 0"),
        ("2027-01-04 12:00", flat(25)),
      ],
      checked_header,
    )
    write_recording(
      "Ann (backup)",
      [
        ("2027-01-04 09:00", "2 6 10 14 18*57"),
        ("2027-01-04 13:00", "2 8.2 14.5 20.8 27*71 24.2 21.5 18.8 16 13.2 10.5"),
      ],
      header_showing("08:00"),
    )
    write_recording("Bo", [("2027-01-04 08:00", flat(18)), ("2027-01-04 12:00", flat(25))])
    logbooks = """
      Ann: 2 dives, 1 h 30 min
        Date        In     Site  With    Time     Max  Average       Break  Notes
        2027-01-04  08:00  Reef  Bo    45 min  18.0 m   15.9 m           -
        2027-01-04  12:00  Wall  Bo    45 min  27.0 m   21.8 m  3 h 15 min

      Bo: 2 dives, 1 h 30 min
        Date        In     Site  With    Time     Max  Average       Break  Notes
        2027-01-04  08:00  Reef  Ann   45 min  18.0 m   15.9 m           -
        2027-01-04  12:00  Wall  Ann   45 min  25.0 m   21.8 m  3 h 15 min
      """
    expect run_command("roster.csv Ann.csv 'Ann (backup).csv' Bo.csv")
      == report_of(logbooks, watches: [
        "Ann           on time",
        "Ann (backup)  1 h ahead",
        "Bo            on time",
      ])
  })
}

test "a third computer is part of a dive, though it overlaps only the second" with scenarios {
  with_tool(() => {
    first = "2 8.6 15.2 21.8 28.4 35*16 32.9 30.8 28.7 26.6 24.5 22.4"
    second =
      "26.6 24.5 22.4 20.3 18.2 16.1 14*2 13.9*2 13.8*3 13.7*2 13.6*3 13.5*2 13.4*3 13.3*2 13.2"
    third = """
      13.4 13.3*2 13.2*3 13.1*2 13*3 12.9*2 12.8*3 12.7*2 12.6*3 12.5*2 12.4*3 12.3*2 12.2*3 12.1*2
      12*2 11.3 10.6 9.9 9.2 8.5 7.8 7.1 6.4 5.7 5*9 2.5 0
      """
    write_roster(two_days[..1], ["Ann"])
    write_recording("Ann", [("2027-01-04 08:00", first)], checked_header)
    write_recording("Ann (backup)", [("2027-01-04 09:12", second)], header_showing("08:00"))
    write_recording("Ann (spare)", [("2027-01-04 07:23", third)], header_showing("06:00"))
    logbooks = """
      Ann: 1 dive, 50 min
        Date        In     Site  With    Time     Max  Average  Break  Notes
        2027-01-04  08:00  Reef        50 min  35.0 m   16.4 m      -
      """
    expect run_command("roster.csv Ann.csv 'Ann (backup).csv' 'Ann (spare).csv'")
      == report_of(logbooks, watches: [
        "Ann           on time",
        "Ann (backup)  1 h ahead",
        "Ann (spare)   1 h behind",
      ])
  })
}

test "an unworn backup's old dives don't replace a guest's real ones" with scenarios {
  with_tool(() => {
    write_roster(two_days, ["Ann + Bo"])
    write_recording("Ann", [
      ("2027-01-04 08:00", flat(18)),
      ("2027-01-04 12:00", flat(25)),
      ("2027-01-05 08:00", flat(14)),
      ("2027-01-05 12:00", flat(21)),
    ])
    write_recording("Ann (backup)", [
      ("2026-12-28 08:00", flat(8, minutes: 60)),
      ("2026-12-28 12:00", flat(8, minutes: 60)),
      ("2026-12-29 08:00", flat(8, minutes: 60)),
      ("2026-12-29 12:00", flat(8, minutes: 60)),
    ])
    write_recording("Bo", [
      ("2027-01-04 08:00", flat(18)),
      ("2027-01-04 12:00", flat(25)),
      ("2027-01-05 08:00", flat(14)),
      ("2027-01-05 12:00", flat(21)),
    ])
    logbooks = """
      Ann: 4 dives, 3 h 00 min, and 4 unmatched
        Date        In     Site   With    Time     Max  Average        Break  Notes
        2027-01-04  08:00  Reef   Bo    45 min  18.0 m   15.9 m            -
        2027-01-04  12:00  Wall   Bo    45 min  25.0 m   21.8 m   3 h 15 min
        2027-01-05  08:00  Wreck  Bo    45 min  14.0 m   12.5 m  19 h 15 min
        2027-01-05  12:00  Bay    Bo    45 min  21.0 m   18.4 m   3 h 15 min
        Unmatched dives from Ann (backup), by the watch's own clock:
        Date        In           Time    Max  Average        Break  Notes
        2026-12-28  08:00  1 h 00 min  8.0 m    7.6 m            ?
        2026-12-28  12:00  1 h 00 min  8.0 m    7.6 m   3 h 00 min
        2026-12-29  08:00  1 h 00 min  8.0 m    7.6 m  19 h 00 min
        2026-12-29  12:00  1 h 00 min  8.0 m    7.6 m   3 h 00 min

      Bo: 4 dives, 3 h 00 min
        Date        In     Site   With    Time     Max  Average        Break  Notes
        2027-01-04  08:00  Reef   Ann   45 min  18.0 m   15.9 m            -
        2027-01-04  12:00  Wall   Ann   45 min  25.0 m   21.8 m   3 h 15 min
        2027-01-05  08:00  Wreck  Ann   45 min  14.0 m   12.5 m  19 h 15 min
        2027-01-05  12:00  Bay    Ann   45 min  21.0 m   18.4 m   3 h 15 min
      """
    expect run_command("roster.csv Ann.csv 'Ann (backup).csv' Bo.csv")
      == report_of(logbooks, watches: [
        "Ann           on time",
        "Ann (backup)  not matched: it disagrees with its guest's other computer",
        "Bo            on time",
        advice,
      ])
  })
}

test "two computers that disagree are both stopped, if there's no partner to settle it"
    with scenarios {
  with_tool(() => {
    write_roster(two_days[..2], ["Ann"])
    write_recording("Ann", [("2027-01-04 08:00", flat(18)), ("2027-01-04 12:00", flat(25))])
    write_recording("Ann (backup)", [
      ("2026-12-28 08:00", flat(12)),
      ("2026-12-28 12:00", flat(31)),
    ])
    logbooks = """
      Ann: 0 dives, 0 min, and 4 unmatched
        Date        In  Site  With  Time  Max  Average  Break  Notes
        2027-01-04  -   Reef                                   no dive matched
        2027-01-04  -   Wall                                   no dive matched
        Unmatched dives from Ann, by the watch's own clock:
        Date        In       Time     Max  Average       Break  Notes
        2027-01-04  08:00  45 min  18.0 m   15.9 m           ?
        2027-01-04  12:00  45 min  25.0 m   21.8 m  3 h 15 min
        Unmatched dives from Ann (backup), by the watch's own clock:
        Date        In       Time     Max  Average       Break  Notes
        2026-12-28  08:00  45 min  12.0 m   10.8 m           ?
        2026-12-28  12:00  45 min  31.0 m   26.8 m  3 h 15 min
      """
    expect run_command("roster.csv Ann.csv 'Ann (backup).csv'") == report_of(logbooks, watches: [
      "Ann           not matched: it disagrees with its guest's other computer",
      "Ann (backup)  not matched: it disagrees with its guest's other computer",
      advice,
    ])
  })
}

test "both dives are logged, if the one that's less like a partner's has a boat time"
    with scenarios {
  with_tool(() => {
    write_roster(two_days[..3], ["Ann + Bo"])
    for name in ["Ann", "Bo"] {
      write_recording(name, [
        ("2027-01-04 08:00", flat(18)),
        ("2027-01-04 12:00", flat(25)),
        ("2027-01-05 08:00", flat(14)),
      ])
    }

    write_recording(
      "Ann (backup)",
      [
        ("2027-01-04 08:01", flat(10)),
        ("2027-01-04 12:00", flat(25)),
        ("2027-01-05 08:00", flat(14)),
      ],
      checked_header,
    )
    logbooks = """
      Ann: 4 dives, 3 h 00 min
        Date        In     Site   With    Time     Max  Average        Break  Notes
        2027-01-04  08:00  Reef   Bo    45 min  18.0 m   15.9 m            -
        2027-01-04  08:01  Reef   Bo    45 min  10.0 m    9.1 m            ?
        2027-01-04  12:00  Wall   Bo    45 min  25.0 m   21.8 m   3 h 14 min
        2027-01-05  08:00  Wreck  Bo    45 min  14.0 m   12.5 m  19 h 15 min

      Bo: 3 dives, 2 h 15 min
        Date        In     Site   With    Time     Max  Average        Break  Notes
        2027-01-04  08:00  Reef   Ann   45 min  18.0 m   15.9 m            -
        2027-01-04  12:00  Wall   Ann   45 min  25.0 m   21.8 m   3 h 15 min
        2027-01-05  08:00  Wreck  Ann   45 min  14.0 m   12.5 m  19 h 15 min
      """
    expect run_command("roster.csv Ann.csv 'Ann (backup).csv' Bo.csv")
      == report_of(logbooks, watches: [
        "Ann           on time",
        "Ann (backup)  on time",
        "Bo            on time",
      ])
  })
}
