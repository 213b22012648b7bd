// What --guest shows, and what it leaves out.
import server/scenarios { run_command, write_file }
import /src/fixtures { not_compared }
import /src/main { with_tool }
import ./helpers {
  advice, checked_header, guides_part, one_day, refusal, report_of, rows_from, run_corrected,
  write_checked, write_recording, write_roster, write_two_dives_of_four,
}
import ./profiles { flat, to_10_m, to_20_m, to_28_m }

const from_20_m = "17.5 15 12.5 10 7.5 5 2.5 0"
const bolt = "2 8.5 15*9 5*7 2.5 0"
const two_pairs = "roster.csv Ann.csv Bo.csv Cy.csv Dee.csv"

// Bo comes up long before Ann. Cy and Dee come up too fast, and Dee has no second dive.
fn write_two_pairs() {
  write_roster(one_day[..2], ["Ann + Bo", "Cy + Dee"])
  write_checked("Ann", ["2 6.5 11 15.5 20*47 {from_20_m}", to_20_m])
  write_checked("Bo", ["2 6.5 11 15.5 20*17 {from_20_m}", to_20_m])
  write_checked("Cy", [bolt, to_10_m])
  write_checked("Dee", [bolt])
}

test "a guest's page has their time apart, and nothing of another team's" with scenarios {
  with_tool(() => {
    write_two_pairs()
    logbooks = """
      Bo: 2 dives, 28 min
        Date        In     Site          With    Time     Max  Average       Break  Notes
        2027-01-04  08:00  Shark Reef    Ann   14 min  20.0 m   15.9 m           -
        2027-01-04  11:00  Jackson Reef  Ann   14 min  20.0 m   15.7 m  2 h 46 min
      """
    expect run_command("--guest Bo {two_pairs}")
      == report_of(
        logbooks,
        apart: [
          "2027-01-04 08:11  Shark Reef  Ann and Bo  16 min 59 s, at worst Ann at 20.0 m and Bo at the surface",
        ],
        watches: ["Bo  on time"],
      )
  })
}

test "a guest's page has their own fast ascent, and not their partner's" with scenarios {
  with_tool(() => {
    write_two_pairs()
    logbooks = """
      Dee: 1 dive, 10 min
        Date        In     Site          With    Time     Max  Average  Break  Notes
        2027-01-04  08:00  Shark Reef    Cy    10 min  15.0 m    9.6 m      -
        2027-01-04  -      Jackson Reef                                        no dive recorded
      """
    expect run_command("--guest dee {two_pairs}")
      == report_of(
        logbooks,
        ascents: [
          "2027-01-04 08:05  Shark Reef  Dee  15.0 m to 5.0 m in 30 s, at up to 20.0 m/min",
        ],
        not_compared: ["2027-01-04 11:00  Jackson Reef  Dee  no dive recorded"],
        watches: ["Dee  on time"],
      )
  })
}

test "a time apart between a guest's two partners isn't on their page" with scenarios {
  with_tool(() => {
    write_roster(one_day[..1], ["Ann + Bo + Cy"])
    write_checked("Ann", ["2 5.5 9 12.5 16*13 14 12 10 8 6 4 2 0"])
    write_checked("Bo", ["2 6.5 11 15.5 20*13 {from_20_m}"])
    write_checked("Cy", ["2 4.5 7 9.5 12*13 10.5 9 7.5 6 4.5 3 1.5 0"])
    files = "roster.csv Ann.csv Bo.csv Cy.csv"
    expect run_command(files).stdout.contains("Bo and Cy")
    logbooks = """
      Ann: 1 dive, 12 min
        Date        In     Site        With      Time     Max  Average  Break  Notes
        2027-01-04  08:00  Shark Reef  Bo, Cy  12 min  16.0 m   12.2 m      -
      """
    expect run_command("--guest Ann {files}") == report_of(logbooks, watches: ["Ann  on time"])
  })
}

const ann_and_anna = "roster.csv Ann.csv 'Ann (backup).csv' Anna.csv"

fn write_ann_and_anna() {
  write_roster(one_day[..2], ["Ann", "Anna"])
  write_recording("Ann", [("2027-01-04 09:00", to_28_m), ("2027-01-04 12:00", to_10_m)])
  write_recording("Ann (backup)", [("2027-01-04 06:00", to_28_m), ("2027-01-04 09:00", to_10_m)])
  write_recording("Anna", [("2027-01-04 09:00", "2 6 10 14 18*37 15 12 9 6 3 0")])
}

test "a guest's page has all their watches, and no advice on another's" with scenarios {
  with_tool(() => {
    write_ann_and_anna()
    logbooks = """
      Ann: 2 dives, 22 min
        Date        In     Site          With    Time     Max  Average       Break  Notes
        2027-01-04  08:00  Shark Reef          12 min  28.0 m   18.0 m           -
        2027-01-04  11:00  Jackson Reef        10 min  10.0 m    8.6 m  2 h 48 min
      """
    expect run_command("--guest Ann {ann_and_anna}")
      == report_of(logbooks, watches: ["Ann           1 h ahead", "Ann (backup)  2 h behind"])
  })
}

test "a guest's page has their unmatched dives, and the advice" with scenarios {
  with_tool(() => {
    write_ann_and_anna()
    logbooks = """
      Anna: 0 dives, 0 min, and 1 unmatched
        Date        In  Site          With  Time  Max  Average  Break  Notes
        2027-01-04  -   Shark Reef                                     no dive matched
        2027-01-04  -   Jackson Reef                                   no dive matched
        Unmatched dives from Anna, by the watch's own clock:
        Date        In       Time     Max  Average  Break  Notes
        2027-01-04  09:00  23 min  18.0 m   16.1 m      ?
      """
    expect run_command("--guest Anna {ann_and_anna}") == report_of(logbooks, watches: [
      "Anna  not matched: it could be 1 h ahead or 2 h behind",
      advice,
    ])
  })
}

test "a partner's correction settles the watch on a guest's page" with scenarios {
  with_tool(() => {
    write_two_dives_of_four()
    rows = ["Ann,2027-01-04 12:00,2027-01-04 11:00"]
    logbooks = """
      Bo: 2 dives, 24 min
        Date        In     Site          With    Time     Max  Average       Break  Notes
        2027-01-04  -      Shark Reef                                               no dive recorded
        2027-01-04  11:00  Jackson Reef  Ann   10 min  10.0 m    8.6 m           -
        2027-01-04  14:00  Thistlegorm   Ann   14 min  20.0 m   15.7 m  2 h 50 min
        2027-01-04  -      Dunraven                                                 no dive recorded
      """
    expect run_corrected("Ann.csv Bo.csv --guest Bo", rows)
      == report_of(logbooks, watches: ["Bo  2 h 3 min behind"])
  })
}

test "only a guest on the roster has a page, and they needn't have a recording" with scenarios {
  with_tool(() => {
    write_ann_and_anna()
    for name in ["Ann (backup)", "An", "Zoë", ""] {
      expect run_command("--guest '{name}' {ann_and_anna}")
        == refusal(2, "no guest on the roster is named \"{name}\"")
    }

    page = run_command("--guest ANNA roster.csv Ann.csv").stdout
    expect page.starts_with("LOGBOOKS\n\nAnna: no recording\n")
    expect page.ends_with(guides_part())
  })
}

test "a mistake in someone else's file leaves a guest with no page" with scenarios {
  with_tool(() => {
    write_two_pairs()
    expect run_corrected("Ann.csv --guest Ann", ["Cy,sat out,2027-01-04 09:00"])
      == refusal(1, "fixes.csv:2: Cy has no outing at 2027-01-04 09:00")
    write_file("Dee.csv", "time,depth_m,clock\n2027-01-04 08:00:00,deep,\n")
    for name in ["Ann", "Zed"] {
      expect run_command("--guest {name} {two_pairs}")
        == refusal(1, `Dee.csv:2: "deep" isn't a depth from 0 to 1,000 m`)
    }
  })
}

test "a guest hears that a partner wasn't compared, only where they were partners" with scenarios {
  with_tool(() => {
    write_file(
      "roster.csv",
      """
        start,site,divers
        2027-01-04 08:00,Reef,Ann + Bo
        2027-01-04 08:00,Reef,Cy
        2027-01-04 11:00,Long Wall,Ann
        2027-01-04 11:00,Long Wall,Bo + Cy
        """,
    )
    for name in ["Ann", "Cy"] { write_checked(name, [to_10_m, to_20_m]) }
    write_checked("Bo", ["2 6 10*5"])
    files = "roster.csv Ann.csv Bo.csv Cy.csv"
    expect not_compared(run_command("--guest Ann {files}").stdout)
      == ["2027-01-04 08:00  Reef  Bo  recording stops at depth or at a reset"]
    expect not_compared(run_command("--guest Cy {files}").stdout)
      == ["2027-01-04 11:00  Long Wall  Bo  no dive recorded"]
  })
}

test "a guide's row for every outing is on the pages of those whom it stands for" with scenarios {
  with_tool(() => {
    write_file(
      "roster.csv",
      """
        start,site,divers
        2027-01-04 08:00,Reef,Ann + Guide
        2027-01-04 08:00,Reef,Bo + Cy
        2027-01-04 11:00,Wall,Bo + Guide
        2027-01-04 14:00,Wreck,Cy + Guide
        """,
    )
    for name in ["Ann", "Cy"] { write_checked(name, [to_10_m]) }
    write_checked("Bo", [to_10_m, to_20_m])
    files = "roster.csv Ann.csv Bo.csv Cy.csv"
    for option in ["", "--guest Ann", "--guest Bo", "--guest Guide"] {
      expect not_compared(run_command("{option} {files}").stdout)
        == ["every outing    Guide  no dive recorded"]
    }

    // Cy skipped their one outing with the guide.
    expect not_compared(run_command("--guest Cy {files}").stdout) == ["none"]
  })
}

test "a guest's page has both a guide's row for every outing and their own dive alone"
    with scenarios {
  with_tool(() => {
    write_file(
      "roster.csv",
      """
        start,site,divers
        2027-01-04 08:00,Reef,Ann + Guide
        2027-01-04 12:00,Wall,Ann + Guide
        2027-01-05 08:00,Wreck,Ann + Bo
        """,
    )
    write_recording("Ann", [
      ("2027-01-04 08:00", flat(18)),
      ("2027-01-04 12:00", flat(25)),
      ("2027-01-05 08:00", flat(14)),
    ])
    logbooks = """
      Ann: 3 dives, 2 h 15 min
        Date        In     Site   With     Time     Max  Average        Break  Notes
        2027-01-04  08:00  Reef   Guide  45 min  18.0 m   15.9 m            -
        2027-01-04  12:00  Wall   Guide  45 min  25.0 m   21.8 m   3 h 15 min
        2027-01-05  08:00  Wreck         45 min  14.0 m   12.5 m  19 h 15 min
      """
    expect run_corrected("Ann.csv --guest Ann", ["Bo,sat out,2027-01-05 08:00"])
      == report_of(
        logbooks,
        not_compared: [
          "2027-01-05 08:00  Wreck  Ann    no partner dived",
          "every outing             Guide  no dive recorded",
        ],
        watches: ["Ann  on time"],
      )
  })
}

test "a guest's page shows their corrections, and no row of an outing that they sat out"
    with scenarios {
  with_tool(() => {
    write_roster(one_day[..1], ["Ann + Bo"])
    write_recording("Bo", [("2026-03-10 11:00", to_10_m)])
    rows = ["Bo,2026-03-10 11:00,before trip", "Bo,sat out,2027-01-04 08:00"]
    ann = run_corrected("Ann.csv Bo.csv --guest Ann", rows)
    expect not_compared(ann.stdout) == ["2027-01-04 08:00  Shark Reef  Ann  no partner dived"]
    expect not ann.stdout.contains("Bo")

    bo = run_corrected("Ann.csv Bo.csv --guest Bo", rows)
    expect bo.stdout.contains("sat out\n  Left out from Bo: 1 dive before the trip\n")
    expect bo.stdout.ends_with(guides_part(watches: ["Bo  no dives"]))
  })
}

test "a dive that isn't on the roster is only on its own diver's page" with scenarios {
  with_tool(() => {
    write_checked("Ann", [to_10_m])
    write_file("Bo.csv", checked_header + rows_from("2027-01-04 09:00", 30, to_10_m))
    expect not_compared(run_command("--guest Ann roster.csv Ann.csv Bo.csv").stdout)
      == ["2027-01-04 08:00  Reef  Bo  no dive recorded"]
    expect not_compared(run_command("--guest Bo roster.csv Ann.csv Bo.csv").stdout) == [
      "2027-01-04 08:00  Reef                 Bo  no dive recorded",
      "2027-01-04 09:00  (not on the roster)  Bo  a dive of 10 min",
    ]
  })
}
