// What --corrections does to the report.
import server/scenarios { run_command, write_file }
import /src/main { with_tool }
import ./helpers {
  one_day, refusal, report_of, rows_from, run_corrected, write_recording, write_roster,
  write_two_dives_of_four,
}
import ./profiles { to_10_m, to_20_m, to_28_m, to_5_m }

test "corrections may have no rows, but have to be readable and have their columns" with scenarios {
  with_tool(() => {
    expect run_corrected("Ann.csv", []) == run_command("roster.csv Ann.csv")
    expect run_command("--corrections none.csv roster.csv Ann.csv")
      == refusal(2, `"none.csv": no such file or folder`)
    expect run_command("--corrections Ann.csv roster.csv Ann.csv")
      == refusal(1, "Ann.csv:1: there's no column named name")
  })
}

test "guests who sat out are matched and compared as if not on the outing" with scenarios {
  with_tool(() => {
    write_roster(one_day[..3], ["Ann + Bo + Cy"])
    write_recording("Ann", [
      ("2027-01-04 08:00", to_28_m),
      ("2027-01-04 11:00", to_10_m),
      ("2027-01-04 14:00", to_20_m),
    ])
    write_recording("Bo", [("2027-01-04 09:00", to_28_m), ("2027-01-04 15:00", to_20_m)])
    write_recording("Cy", [("2027-01-04 11:00", to_20_m)])
    rows = [
      "Cy,sat out,2027-01-04 08:00",
      "Cy,sat out,2027-01-04 11:00",
      "Bo,Sat out,2027-01-04 11:00",
    ]
    logbooks = """
      Ann: 3 dives, 36 min
        Date        In     Site          With      Time     Max  Average       Break  Notes
        2027-01-04  08:00  Shark Reef    Bo      12 min  28.0 m   18.0 m           -
        2027-01-04  11:00  Jackson Reef          10 min  10.0 m    8.6 m  2 h 48 min
        2027-01-04  14:00  Thistlegorm   Bo, Cy  14 min  20.0 m   15.7 m  2 h 50 min

      Bo: 2 dives, 26 min
        Date        In     Site          With       Time     Max  Average       Break  Notes
        2027-01-04  08:00  Shark Reef    Ann      12 min  28.0 m   18.0 m           -
        2027-01-04  -      Jackson Reef                                                sat out
        2027-01-04  14:00  Thistlegorm   Ann, Cy  14 min  20.0 m   15.7 m  5 h 48 min

      Cy: 1 dive, 14 min
        Date        In     Site          With       Time     Max  Average  Break  Notes
        2027-01-04  -      Shark Reef                                             sat out
        2027-01-04  -      Jackson Reef                                           sat out
        2027-01-04  14:00  Thistlegorm   Ann, Bo  14 min  20.0 m   15.7 m      -
      """
    expect run_corrected("Ann.csv Bo.csv Cy.csv", rows)
      == report_of(
        logbooks,
        not_compared: ["2027-01-04 11:00  Jackson Reef  Ann  no partner dived"],
        watches: ["Ann  on time", "Bo   1 h ahead", "Cy   3 h behind"],
      )
  })
}

test "dives from before the trip are left out, and counted" with scenarios {
  with_tool(() => {
    write_roster(one_day[..2], ["Ann"])
    write_recording("Ann", [
      ("2026-03-10 08:00", "2 8.5 15*9 0"),
      ("2026-03-10 11:00", to_10_m),
      ("2027-01-04 11:00", to_20_m),
    ])
    rows = ["Ann,2026-03-10 11:00,before trip", "Ann,sat out,2027-01-04 08:00"]
    logbooks = """
      Ann: 1 dive, 14 min
        Date        In     Site          With    Time     Max  Average  Break  Notes
        2027-01-04  -      Shark Reef                                          sat out
        2027-01-04  11:00  Jackson Reef        14 min  20.0 m   15.7 m      -
        Left out from Ann: 2 dives before the trip
      """
    expect run_corrected("Ann.csv", rows) == report_of(logbooks, watches: ["Ann  on time"])
  })
}

test "one named dive settles its watch, and a partner's" with scenarios {
  with_tool(() => {
    write_two_dives_of_four()
    rows = ["Ann,2027-01-04 12:00,2027-01-04 11:00"]
    logbooks = """
      Ann: 2 dives, 24 min
        Date        In     Site          With    Time     Max  Average       Break  Notes
        2027-01-04  -      Shark Reef                                               no dive recorded
        2027-01-04  11:00  Jackson Reef  Bo    10 min  10.0 m    8.6 m           -
        2027-01-04  14:00  Thistlegorm   Bo    14 min  20.0 m   15.7 m  2 h 50 min
        2027-01-04  -      Dunraven                                                 no dive recorded

      Bo: 2 dives, 24 min
        Date        In     Site          With    Time     Max  Average       Break  Notes
        2027-01-04  -      Shark Reef                                               no dive recorded
        2027-01-04  11:00  Jackson Reef  Ann   10 min  10.0 m    8.6 m           -
        2027-01-04  14:00  Thistlegorm   Ann   14 min  20.0 m   15.7 m  2 h 50 min
        2027-01-04  -      Dunraven                                                 no dive recorded
      """
    expect run_corrected("Ann.csv Bo.csv", rows)
      == report_of(logbooks, watches: ["Ann  1 h ahead", "Bo   2 h 3 min behind"])
  })
}

test "rows that need two offsets are refused at the second" with scenarios {
  with_tool(() => {
    write_two_dives_of_four()
    rows = [
      "Ann,2027-01-04 12:00,2027-01-04 11:00",
      "Ann,2027-01-04 15:00,2027-01-04 17:00",
      "Bo,sat out,2027-01-04 08:00",
    ]
    expect run_corrected("Ann.csv Bo.csv", rows) == refusal(
      1,
      "fixes.csv:3: no one offset keeps both this dive and an earlier row's within the leeway",
    )
  })
}

test "a named dive isn't a boat time, and its row may be repeated" with scenarios {
  with_tool(() => {
    write_roster(one_day, ["Ann + Bo"])
    write_recording("Ann", [
      ("2027-01-04 12:20", to_10_m),
      ("2027-01-04 15:00", to_20_m),
      ("2027-01-04 17:50", to_5_m),
    ])
    write_recording("Bo", [
      ("2027-01-05 11:20", to_10_m),
      ("2027-01-05 14:00", to_20_m),
      ("2027-01-05 16:50", to_5_m),
    ])
    rows = [
      "Ann,2027-01-04 12:20,2027-01-04 11:00",
      "bo,2027-01-05 16:55:30,2027-01-04 17:00",
      "Ann,2027-01-04 12:20,2027-01-04 11:00",
    ]
    logbooks = """
      Ann: 3 dives, 32 min
        Date        In     Site          With    Time     Max  Average       Break  Notes
        2027-01-04  -      Shark Reef                                               no dive recorded
        2027-01-04  11:20  Jackson Reef  Bo    10 min  10.0 m    8.6 m           -
        2027-01-04  14:00  Thistlegorm   Bo    14 min  20.0 m   15.7 m  2 h 30 min
        2027-01-04  16:50  Dunraven      Bo     8 min   5.0 m    4.5 m  2 h 36 min
        2027-01-04  -      Ras Ghozlani                                             no dive recorded

      Bo: 3 dives, 32 min
        Date        In     Site          With    Time     Max  Average       Break  Notes
        2027-01-04  -      Shark Reef                                               no dive recorded
        2027-01-04  11:20  Jackson Reef  Ann   10 min  10.0 m    8.6 m           -
        2027-01-04  14:00  Thistlegorm   Ann   14 min  20.0 m   15.7 m  2 h 30 min
        2027-01-04  16:50  Dunraven      Ann    8 min   5.0 m    4.5 m  2 h 36 min
        2027-01-04  -      Ras Ghozlani                                             no dive recorded
      """
    expect run_corrected("Ann.csv Bo.csv", rows)
      == report_of(logbooks, watches: ["Ann  1 h ahead", "Bo   1 d ahead"])
  })
}

test "a named dive takes its outing from a longer one" with scenarios {
  with_tool(() => {
    write_roster(one_day[..2], ["Ann + Bo"])
    write_recording("Ann", [
      ("2027-01-04 08:00", to_5_m),
      ("2027-01-04 08:20", to_28_m),
      ("2027-01-04 11:00", to_10_m),
    ])
    write_recording("Bo", [("2027-01-04 09:00", to_5_m), ("2027-01-04 12:00", to_10_m)])
    rows = ["Ann,2027-01-04 08:00,2027-01-04 08:00"]
    logbooks = """
      Ann: 3 dives, 30 min
        Date        In     Site                 With    Time     Max  Average       Break  Notes
        2027-01-04  08:00  Shark Reef           Bo     8 min   5.0 m    4.5 m           -
        2027-01-04  08:20  (not on the roster)        12 min  28.0 m   18.0 m      12 min
        2027-01-04  11:00  Jackson Reef         Bo    10 min  10.0 m    8.6 m  2 h 28 min

      Bo: 2 dives, 18 min
        Date        In     Site          With    Time     Max  Average       Break  Notes
        2027-01-04  08:00  Shark Reef    Ann    8 min   5.0 m    4.5 m           -
        2027-01-04  11:00  Jackson Reef  Ann   10 min  10.0 m    8.6 m  2 h 52 min
      """
    expect run_corrected("Ann.csv Bo.csv", rows)
      == report_of(
        logbooks,
        not_compared: ["2027-01-04 08:20  (not on the roster)  Ann  a dive of 12 min"],
        watches: ["Ann  on time", "Bo   1 h ahead"],
      )
  })
}

test "the reset column tells apart two dives at the same watch time" with scenarios {
  with_tool(() => {
    write_roster(one_day[..4], ["Bo"])
    dives = [to_28_m, to_20_m].map(depths => rows_from("2000-01-01 00:10", 30, depths))
    write_file("Bo.csv", "time,depth_m,clock\n" + dives.join(",,reset\n"))
    fixes = """
      name,dive,outing,reset
      Bo,2000-01-01 00:10,2027-01-04 14:00,1
      Bo,2000-01-01 00:10,2027-01-04 08:00,0
      """
    write_file("fixes.csv", fixes)
    logbooks = """
      Bo: 2 dives, 26 min
        Date        In     Site          With    Time     Max  Average       Break  Notes
        2027-01-04  08:00  Shark Reef          12 min  28.0 m   18.0 m           -
        2027-01-04  -      Jackson Reef                                             no dive recorded
        2027-01-04  14:00  Thistlegorm         14 min  20.0 m   15.7 m  5 h 48 min
        2027-01-04  -      Dunraven                                                 no dive recorded
      """
    expect run_command("--corrections fixes.csv roster.csv Bo.csv")
      == report_of(logbooks, watches: [
        "Bo                 9865 d 7 h 50 min behind",
        "Bo, after reset 1  9865 d 13 h 50 min behind",
      ])
  })
}
