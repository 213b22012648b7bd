// The divelog command. Only this module touches files.
import cli
import io
import system
import ./dives
import ./recording
import ./sheet
import ./units

// Turns divers' depth recordings into a boat's dive log.
data Options {
  recordings: Recordings,
  surfacing: Surfacing = 10m,  // the longest surfacing that doesn't end a dive
}

type Recordings = List<cli.File> where it.size > 0
type Surfacing = Duration where it >= 1m, "must be at least 1m"

Options is cli.Cli { recordings as "RECORDING" }

// The ways that a run can fail. Each one holds the message for the user.
type Failure = bad_input(Text) | read_failed(Text) | write_failed(Text)

fn load<T: Owned>(file: cli.File, parse: fn(Str) -> T fails sheet.Mistake) -> T {
  text = io.read_text(file.path()) catch e { fail Failure.read_failed("{e}") }
  parse(text) catch e {
    fail Failure.bad_input("{file.text()}:{e.line}: {e.message}")
  }
}

fn run(options: Options) {
  var output = ""
  for file in options.recordings {
    for stretch in load(file, text => recording.parse(text)) {
      for dive in dives.cut(stretch, options.surfacing.seconds()) {
        output.add("{units.time_text(dive.start())} {units.depth_text(dive.max_depth())}\n")
      }
    }
  }

  io.with_stdout(print => print(output)) catch e {
    fail Failure.write_failed("the output is incomplete: {e.text()}")
  }
}

// Prints the message on standard error, with any control characters escaped, and returns the code.
fn report_error(exit_code: u8, message: Str) -> u8 {
  io.report(exit_code, "divelog: {system.unquoted_line(message)}")
}

fn main() -> u8 {
  options = cli.read<Options>("divelog") catch e { return cli.report(e) }
  run(options) catch failure {
    return match failure {
      :bad_input(message) => report_error(1, message)
      :read_failed(message) => report_error(2, message)
      :write_failed(message) => report_error(3, message)
    }
  }

  0
}
