// Partners who didn't go down or come up together, or who can't be compared.
import server/scenarios { run_command, write_file }
import /src/main { with_tool }
import ./helpers { report_of, two_days, write_recording, write_roster }
import ./profiles { flat }

test "a partner who goes down late is apart, if boat times show the watches to be right"
    with scenarios {
  with_tool(() => {
    for (name, late) in [("Ann", 0), ("Bo", 20)] {
      var rows = "time,depth_m,clock\n2027-01-04 07:00,,2027-01-04 07:00\n"
      for at in 0..=39 {
        rows.add("2027-01-04 08:{(late + at).zero_pad(2)},{if at < 39 { 20 } else { 0 }},\n")
      }

      write_file("{name}.csv", rows)
    }

    printed = run_command("roster.csv Ann.csv Bo.csv").stdout
    expect printed.contains("08:00  Reef  Bo ") and printed.contains("08:20  Reef  Ann ")
    expect printed.contains("08:00  Reef  Ann and Bo  20 min, at worst Ann at 20.0 m and Bo at the")
    expect printed.ends_with("  Ann  on time\n  Bo   on time\n")
  })
}

test "partners who both dive too late for their outing aren't passed over in silence"
    with scenarios {
  with_tool(() => {
    for (name, depth) in [("Ann", 25), ("Bo", 8)] {
      write_file(
        "{name}.csv",
        """
          time,depth_m,clock
          2027-01-04 09:00,{depth},2027-01-04 09:00
          2027-01-04 09:05,{depth},
          2027-01-04 09:10,0,
          """,
      )
    }

    expect run_command("roster.csv Ann.csv Bo.csv").stdout.contains("""
      Not compared with their partners
        2027-01-04 09:00  (not on the roster)  Ann  a dive of 10 min
        2027-01-04 09:00  (not on the roster)  Bo   a dive of 10 min
      """)
  })
}

test "the guides hear of partners who both handed in no recording" with scenarios {
  with_tool(() => {
    write_roster(two_days[..1], ["Ann + Bo", "Cy + Di"])
    printed = run_command("roster.csv Ann.csv").stdout
    for name in ["Cy", "Di"] {
      expect printed.contains("08:00  Reef  {name}  no dive recorded")
    }
  })
}

test "a partner who comes up early from level dives isn't said to have gone down late"
    with scenarios {
  with_tool(() => {
    write_roster(two_days[..2], ["Ann + Bo"])
    write_recording("Ann", [
      ("2027-01-04 08:00", flat(18, minutes: 55)),
      ("2027-01-04 12:00", flat(25, minutes: 55)),
    ])
    write_recording("Bo", [
      ("2027-01-04 07:00", flat(18, minutes: 35)),
      ("2027-01-04 11:00", flat(25, minutes: 30)),
    ])
    logbooks = """
      Ann: 2 dives, 1 h 50 min
        Date        In     Site  With    Time     Max  Average       Break  Notes
        2027-01-04  08:00  Reef  Bo    55 min  18.0 m   16.2 m           -
        2027-01-04  12:00  Wall  Bo    55 min  25.0 m   22.4 m  3 h 05 min

      Bo: 2 dives, 1 h 05 min
        Date        In     Site  With    Time     Max  Average       Break  Notes
        2027-01-04  08:00  Reef  Ann   35 min  18.0 m   15.2 m           -
        2027-01-04  12:00  Wall  Ann   30 min  25.0 m   20.2 m  3 h 25 min
      """
    expect run_command("roster.csv Ann.csv Bo.csv")
      == report_of(
        logbooks,
        apart: [
          "2027-01-04 08:28  Reef  Ann and Bo  22 min 27 s, at worst Ann at 18.0 m and Bo at the surface",
          "2027-01-04 12:23  Wall  Ann and Bo  27 min 59 s, at worst Ann at 25.0 m and Bo at the surface",
        ],
        watches: ["Ann  on time", "Bo   1 h behind"],
      )
  })
}
