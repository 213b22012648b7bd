// Writes the files that the command is run on, and spells out what it should print.
import server/scenarios { CommandResult, run_command, write_file }
import ./profiles { to_10_m, to_20_m }
import /src/units

// Outings, each with its start and its site. A test takes as many as it needs.
pub const one_day: List<Text> = [
  "2027-01-04 08:00,Shark Reef",
  "2027-01-04 11:00,Jackson Reef",
  "2027-01-04 14:00,Thistlegorm",
  "2027-01-04 17:00,Dunraven",
  "2027-01-04 20:00,Ras Ghozlani",
]

pub const two_days: List<Text> = [
  "2027-01-04 08:00,Reef",
  "2027-01-04 12:00,Wall",
  "2027-01-05 08:00,Wreck",
  "2027-01-05 12:00,Bay",
]

// Puts each of the teams on each of the outings.
pub fn write_roster(outings: [Text], teams: [Text]) {
  rows = outings.flat_map(outing => teams.map(team => "{outing},{team}\n"))
  write_file("roster.csv", "start,site,divers\n" + rows.join(""))
}

// The top of a recording whose watch showed this time when the boat's clock showed 07:00.
pub fn header_showing(time: Str) -> Text {
  "time,depth_m,clock\n2027-01-04 {time},,2027-01-04 07:00\n"
}

// The same, for a watch that's right.
pub const checked_header = header_showing("07:00")

// A row for each of the depths, `step` seconds apart. "12*3" stands for "12 12 12".
pub fn rows_from(start: Str, step: Int, depths: Str) -> Text {
  var rows = "", time = units.parse_time(start) else panic("not a time")
  for word in depths.words() {
    (depth, count) = word.cut('*')
    for _ in 0..((count else "1").to_int() else panic("not a count")) {
      rows.add("{units.time_text(time)}:{(time % 60).zero_pad(2)},{depth},\n")
      time += step
    }
  }

  rows
}

// Each dive is its start and its depths.
pub fn write_recording(name: Str, dives: [(Str, Str)], header: Str = "time,depth_m,clock\n") {
  rows = dives.map(((start, depths)) => rows_from(start, 30, depths))
  write_file("{name}.csv", header + rows.join(""))
}

// Each dive is its depths. They're three hours apart from 08:00, by a watch that has a boat time.
pub fn write_checked(name: Str, dives: [Str]) {
  var rows = copy checked_header
  for at, depths in dives {
    rows.add(rows_from("2027-01-04 {(8 + 3 * at).zero_pad(2)}:00", 30, depths))
  }

  write_file("{name}.csv", rows)
}

// Timing alone can't tell which two outings Ann and Bo were on.
pub fn write_two_dives_of_four() {
  write_roster(one_day[..4], ["Ann + Bo"])
  write_recording("Ann", [("2027-01-04 12:00", to_10_m), ("2027-01-04 15:00", to_20_m)])
  write_recording("Bo", [("2027-01-04 08:57", to_10_m), ("2027-01-04 11:57", to_20_m)])
}

pub fn run_corrected(recordings: Str, rows: [Str]) -> CommandResult {
  write_file("fixes.csv", "name,dive,outing\n" + rows.join("\n"))
  run_command("--corrections fixes.csv roster.csv {recordings}")
}

pub fn refusal(exit_code: u8, message: Str) -> CommandResult {
  CommandResult { exit_code, stderr: "divelog: {message}\n" }
}

pub const both_on_time: List<Text> = ["Ann  on time", "Bo   on time"]

pub const advice =
  "To settle one, name a dive's outing with --corrections, or write a boat time in its recording."

// A run that prints these logbooks, and these rows for the guides.
pub fn report_of(
  logbooks: Str,
  ascents: [Text] = [],
  apart: [Text] = [],
  not_compared: [Text] = [],
  watches: [Text] = [],
) -> CommandResult {
  CommandResult {
    stdout: "LOGBOOKS\n\n{logbooks}\n\n" + guides_part(ascents, apart, not_compared, watches),
  }
}

// The guides' part of a report with the default limits.
pub fn guides_part(
  ascents: [Text] = [],
  apart: [Text] = [],
  not_compared: [Text] = [],
  watches: [Text] = [],
) -> Text {
  """
    FOR THE GUIDES

    Ascents faster than 10.0 m/min
      {listed(ascents)}

    Partners over 5.0 m apart for 2 min or more
      {listed(apart)}

    Not compared with their partners
      {listed(not_compared)}

    Watches, against the boat's clock
      {listed(watches)}

    """
}

fn listed(rows: [Text]) -> Text {
  if rows.is_empty() { "none" } else { rows.join("\n  ") }
}
