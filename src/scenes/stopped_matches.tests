// Matches that a watch's own times and dates stop, and those that they don't.
import server/scenarios { run_command }
import /src/main { with_tool }
import ./helpers { advice, report_of, two_days, write_recording, write_roster }
import ./profiles { flat }

test "a dive that's like the skipped one isn't moved there from a right watch's time"
    with scenarios {
  with_tool(() => {
    write_roster(two_days[..2], ["Ann + Bo"])
    write_recording("Ann", [("2027-01-04 08:00", flat(18)), ("2027-01-04 12:00", flat(28))])
    write_recording("Bo", [("2027-01-04 12:00", flat(18))])
    logbooks = """
      Ann: 2 dives, 1 h 30 min
        Date        In     Site  With    Time     Max  Average       Break  Notes
        2027-01-04  08:00  Reef  Bo    45 min  18.0 m   15.9 m           -
        2027-01-04  12:00  Wall  Bo    45 min  28.0 m   24.3 m  3 h 15 min

      Bo: 0 dives, 0 min, and 1 unmatched
        Date        In  Site  With  Time  Max  Average  Break  Notes
        2027-01-04  -   Reef                                   no dive matched
        2027-01-04  -   Wall                                   no dive matched
        Unmatched dives from Bo, by the watch's own clock:
        Date        In       Time     Max  Average  Break  Notes
        2027-01-04  12:00  45 min  18.0 m   15.9 m      ?
      """
    expect run_command("roster.csv Ann.csv Bo.csv")
      == report_of(logbooks, not_compared: ["every outing    Bo  no dive matched"], watches: [
        "Ann  on time",
        "Bo   not matched: it could be on time or 4 h ahead",
        advice,
      ])
  })
}

test "a false start doesn't push the dive itself onto the next outing" with scenarios {
  with_tool(() => {
    write_roster(["2027-01-04 08:00,Reef", "2027-01-04 09:10,Wall"], ["Ann"])
    write_recording("Ann", [
      ("2027-01-04 08:00", "2 3.5 5*5 2.5 0"),
      ("2027-01-04 08:25", flat(18, minutes: 30)),
    ])
    logbooks = """
      Ann: 0 dives, 0 min, and 2 unmatched
        Date        In  Site  With  Time  Max  Average  Break  Notes
        2027-01-04  -   Reef                                   no dive matched
        2027-01-04  -   Wall                                   no dive matched
        Unmatched dives from Ann, by the watch's own clock:
        Date        In       Time     Max  Average   Break  Notes
        2027-01-04  08:00   4 min   5.0 m    4.0 m       ?
        2027-01-04  08:25  30 min  18.0 m   14.8 m  21 min
      """
    expect run_command("roster.csv Ann.csv") == report_of(logbooks, watches: [
      "Ann  not matched: it could be 22 min 30 s behind or 25 min ahead",
      advice,
    ])
  })
}

test "wrong watches are still matched, if their own times tell no other story" with scenarios {
  with_tool(() => {
    write_roster(two_days, ["Ann + Bo + Cy"])
    write_recording("Ann", [
      ("2027-01-04 08:00", flat(18)),
      ("2027-01-04 12:00", flat(25)),
      ("2027-01-05 08:00", flat(14)),
      ("2027-01-05 12:00", flat(21)),
    ])
    write_recording("Bo", [
      ("2027-01-05 08:00", flat(18)),
      ("2027-01-06 08:00", flat(14)),
      ("2027-01-06 12:00", flat(21)),
    ])
    write_recording("Cy", [("2027-01-04 13:00", flat(25))])
    logbooks = """
      Ann: 4 dives, 3 h 00 min
        Date        In     Site   With      Time     Max  Average        Break  Notes
        2027-01-04  08:00  Reef   Bo, Cy  45 min  18.0 m   15.9 m            -
        2027-01-04  12:00  Wall   Bo, Cy  45 min  25.0 m   21.8 m   3 h 15 min
        2027-01-05  08:00  Wreck  Bo, Cy  45 min  14.0 m   12.5 m  19 h 15 min
        2027-01-05  12:00  Bay    Bo, Cy  45 min  21.0 m   18.4 m   3 h 15 min

      Bo: 3 dives, 2 h 15 min
        Date        In     Site   With       Time     Max  Average        Break  Notes
        2027-01-04  08:00  Reef   Ann, Cy  45 min  18.0 m   15.9 m            -
        2027-01-04  -      Wall                                                  no dive recorded
        2027-01-05  08:00  Wreck  Ann, Cy  45 min  14.0 m   12.5 m  23 h 15 min
        2027-01-05  12:00  Bay    Ann, Cy  45 min  21.0 m   18.4 m   3 h 15 min

      Cy: 1 dive, 45 min
        Date        In     Site   With       Time     Max  Average  Break  Notes
        2027-01-04  -      Reef                                            no dive recorded
        2027-01-04  12:00  Wall   Ann, Bo  45 min  25.0 m   21.8 m      -
        2027-01-05  -      Wreck                                           no dive recorded
        2027-01-05  -      Bay                                             no dive recorded
      """
    expect run_command("roster.csv Ann.csv Bo.csv Cy.csv")
      == report_of(
        logbooks,
        not_compared: [
          "2027-01-04 12:00  Wall   Bo  no dive recorded",
          "2027-01-04 08:00  Reef   Cy  no dive recorded",
          "2027-01-05 08:00  Wreck  Cy  no dive recorded",
          "2027-01-05 12:00  Bay    Cy  no dive recorded",
        ],
        watches: ["Ann  on time", "Bo   1 d ahead", "Cy   1 h ahead"],
      )
  })
}

test "last week's dives aren't logged as this trip's, though they fill more outings"
    with scenarios {
  with_tool(() => {
    write_roster(two_days, ["Ann + Bo"])
    write_recording("Ann", [
      ("2026-12-28 08:00", flat(35)),
      ("2026-12-28 12:00", flat(35)),
      ("2026-12-29 08:00", flat(35)),
      ("2026-12-29 12:00", flat(35)),
      ("2027-01-04 08:00", flat(18)),
      ("2027-01-05 08:00", flat(14)),
      ("2027-01-05 12:00", flat(21)),
    ])
    write_recording("Bo", [
      ("2026-12-28 09:00", flat(35)),
      ("2026-12-28 13:00", flat(35)),
      ("2026-12-29 09:00", flat(35)),
      ("2026-12-29 13:00", flat(35)),
      ("2027-01-04 09:00", flat(18)),
      ("2027-01-05 09:00", flat(14)),
      ("2027-01-05 13:00", flat(21)),
    ])
    logbooks = """
      Ann: 0 dives, 0 min, and 7 unmatched
        Date        In  Site   With  Time  Max  Average  Break  Notes
        2027-01-04  -   Reef                                    no dive matched
        2027-01-04  -   Wall                                    no dive matched
        2027-01-05  -   Wreck                                   no dive matched
        2027-01-05  -   Bay                                     no dive matched
        Unmatched dives from Ann, by the watch's own clock:
        Date        In       Time     Max  Average         Break  Notes
        2026-12-28  08:00  45 min  35.0 m   30.2 m             ?
        2026-12-28  12:00  45 min  35.0 m   30.2 m    3 h 15 min
        2026-12-29  08:00  45 min  35.0 m   30.2 m   19 h 15 min
        2026-12-29  12:00  45 min  35.0 m   30.2 m    3 h 15 min
        2027-01-04  08:00  45 min  18.0 m   15.9 m  139 h 15 min
        2027-01-05  08:00  45 min  14.0 m   12.5 m   23 h 15 min
        2027-01-05  12:00  45 min  21.0 m   18.4 m    3 h 15 min

      Bo: 0 dives, 0 min, and 7 unmatched
        Date        In  Site   With  Time  Max  Average  Break  Notes
        2027-01-04  -   Reef                                    no dive matched
        2027-01-04  -   Wall                                    no dive matched
        2027-01-05  -   Wreck                                   no dive matched
        2027-01-05  -   Bay                                     no dive matched
        Unmatched dives from Bo, by the watch's own clock:
        Date        In       Time     Max  Average         Break  Notes
        2026-12-28  09:00  45 min  35.0 m   30.2 m             ?
        2026-12-28  13:00  45 min  35.0 m   30.2 m    3 h 15 min
        2026-12-29  09:00  45 min  35.0 m   30.2 m   19 h 15 min
        2026-12-29  13:00  45 min  35.0 m   30.2 m    3 h 15 min
        2027-01-04  09:00  45 min  18.0 m   15.9 m  139 h 15 min
        2027-01-05  09:00  45 min  14.0 m   12.5 m   23 h 15 min
        2027-01-05  13:00  45 min  21.0 m   18.4 m    3 h 15 min
      """
    expect run_command("roster.csv Ann.csv Bo.csv")
      == report_of(
        logbooks,
        not_compared: [
          "every outing    Ann  no dive matched",
          "every outing    Bo   no dive matched",
        ],
        watches: [
          "Ann  not matched: it may hold dives from another trip",
          "Bo   not matched: it may hold dives from another trip",
          advice,
        ],
      )
  })
}

test "the day before's dives aren't logged as this trip's, though they fill more outings"
    with scenarios {
  with_tool(() => {
    write_roster(two_days, ["Ann + Bo"])
    write_recording("Ann", [
      ("2027-01-03 08:00", flat(35)),
      ("2027-01-03 12:00", flat(35)),
      ("2027-01-04 08:00", flat(18)),
      ("2027-01-04 12:00", flat(25)),
      ("2027-01-05 08:00", flat(14)),
    ])
    write_recording("Bo", [
      ("2027-01-03 08:00", flat(35)),
      ("2027-01-03 12:00", flat(35)),
      ("2027-01-04 08:00", flat(18)),
      ("2027-01-04 12:00", flat(25)),
      ("2027-01-05 08:00", flat(14)),
    ])
    logbooks = """
      Ann: 0 dives, 0 min, and 5 unmatched
        Date        In  Site   With  Time  Max  Average  Break  Notes
        2027-01-04  -   Reef                                    no dive matched
        2027-01-04  -   Wall                                    no dive matched
        2027-01-05  -   Wreck                                   no dive matched
        2027-01-05  -   Bay                                     no dive matched
        Unmatched dives from Ann, by the watch's own clock:
        Date        In       Time     Max  Average        Break  Notes
        2027-01-03  08:00  45 min  35.0 m   30.2 m            ?
        2027-01-03  12:00  45 min  35.0 m   30.2 m   3 h 15 min
        2027-01-04  08:00  45 min  18.0 m   15.9 m  19 h 15 min
        2027-01-04  12:00  45 min  25.0 m   21.8 m   3 h 15 min
        2027-01-05  08:00  45 min  14.0 m   12.5 m  19 h 15 min

      Bo: 0 dives, 0 min, and 5 unmatched
        Date        In  Site   With  Time  Max  Average  Break  Notes
        2027-01-04  -   Reef                                    no dive matched
        2027-01-04  -   Wall                                    no dive matched
        2027-01-05  -   Wreck                                   no dive matched
        2027-01-05  -   Bay                                     no dive matched
        Unmatched dives from Bo, by the watch's own clock:
        Date        In       Time     Max  Average        Break  Notes
        2027-01-03  08:00  45 min  35.0 m   30.2 m            ?
        2027-01-03  12:00  45 min  35.0 m   30.2 m   3 h 15 min
        2027-01-04  08:00  45 min  18.0 m   15.9 m  19 h 15 min
        2027-01-04  12:00  45 min  25.0 m   21.8 m   3 h 15 min
        2027-01-05  08:00  45 min  14.0 m   12.5 m  19 h 15 min
      """
    expect run_command("roster.csv Ann.csv Bo.csv")
      == report_of(
        logbooks,
        not_compared: [
          "every outing    Ann  no dive matched",
          "every outing    Bo   no dive matched",
        ],
        watches: [
          "Ann  not matched: it may hold dives from another trip",
          "Bo   not matched: it may hold dives from another trip",
          advice,
        ],
      )
  })
}
