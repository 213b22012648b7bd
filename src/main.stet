// The divelog command. Only this module touches files.
import cli
import io
import system
import ./corrected
import ./corrections
import ./log { BoatLog }
import ./recording
import ./report
import ./review { Limits }
import ./roster { Roster }
import ./scope { Scope }
import ./sheet
import ./trip { Trip }

// Turns divers' depth recordings into a boat's dive log.
data Options {
  roster: cli.File,
  recordings: Recordings,
  corrections: cli.File?,      // who dived when, who sat out, and which dives are old
  guest: Text?,                // print only this guest's page
  surfacing: Surfacing = 10m,  // the longest surfacing that doesn't end a dive
  leeway: Length = 30m,        // how early or late a dive may start for its outing
  ascent_rate: Meters = 10,    // the fastest ascent that isn't noted, in meters a minute
  apart: Meters = 5,           // the greatest depth between partners that isn't noted, in meters
  apart_for: Length = 2m,      // how long partners have to be apart for it to be noted
}

type Recordings = List<cli.File> where it.size > 0
type Length = Duration where it >= 1s, "must be at least 1s"
type Surfacing = Duration where it >= 1m, "must be at least 1m"  // Samples can be this far apart.
type Tenths = Decimal(1)
type Meters = Tenths where 0 < it <= 1000, "must be from 0.1 to 1000"

Options is cli.Cli {
  roster as "ROSTER",
  recordings as "RECORDING",
  corrections as "--corrections FILE",
  guest as "--guest NAME"
}

// The ways that a run can fail. Each one holds the message for the user.
type Failure = bad_input(Text) | bad_option(Text) | read_failed(Text) | write_failed(Text)

fn load<T: Owned>(file: cli.File, parse: fn(Str) -> T fails sheet.Mistake) -> T {
  text = io.read_text(file.path()) catch e { fail Failure.read_failed("{e}") }
  parse(text) catch e { fail mistake_in(file, e) }
}

fn mistake_in(file: cli.File, mistake: sheet.Mistake) -> Failure {
  :bad_input("{file.text()}:{mistake.line}: {mistake.message}")
}

// A device is known by its file's name, without the folder and the .csv.
fn device_name(path: Str) -> Text {
  name = path.split('/').last() else path
  if name.lower_ascii().ends_with(".csv") { name[..name.size - ".csv".size] } else { name }
}

fn load_trip(options: Options) -> Trip {
  var loaded = Trip { roster: load(options.roster, text => roster.parse(text)) }
  for file in options.recordings {
    stretches = load(file, text => recording.parse(text))
    loaded.add_device(device_name(file.text()), stretches, options.surfacing.seconds()) catch e {
      fail Failure.bad_input("{file.text()}: {e.message}")
    }
  }

  loaded
}

fn load_log(options: Options) -> BoatLog {
  loaded = load_trip(options)
  leeway = options.leeway.seconds()
  file = options.corrections else return BoatLog(loaded, leeway)
  written = load(file, text => corrections.parse(text, loaded))
  corrected.boat_log(loaded, written, leeway) catch e { fail mistake_in(file, e) }
}

fn find_scope(guest: Text?, listed: Roster) -> Scope {
  name = guest else return :boat
  found = listed.find_guest(name)
    else fail Failure.bad_option("no guest on the roster is named \"{name}\"")
  :guest(found)
}

fn centimeters(length: Meters) -> Int { length.units * 10 }

fn run(options: Options) {
  limits = Limits {
    ascent_rate: centimeters(options.ascent_rate),
    apart: centimeters(options.apart),
    apart_for: options.apart_for.seconds(),
  }

  // Even one guest's page needs the whole log, since others' dives settle their watch.
  boat_log = load_log(options)
  output = report.text(boat_log, limits, find_scope(options.guest, boat_log.trip.roster))
  io.with_stdout(print => print(output)) catch e {
    fail Failure.write_failed("the output is incomplete: {e.text()}")
  }
}

// Prints the message on standard error, with any control characters escaped, and returns the code.
fn report_error(exit_code: u8, message: Str) -> u8 {
  io.report(exit_code, "divelog: {system.unquoted_line(message)}")
}

fn main() -> u8 {
  options = cli.read<Options>("divelog") catch e { return cli.report(e) }
  run(options) catch failure {
    return match failure {
      :bad_input(message) => report_error(1, message)
      :bad_option(message) | :read_failed(message) => report_error(2, message)
      :write_failed(message) => report_error(3, message)
    }
  }

  0
}
