// These tests run the real main on a simulated machine.
import server/scenarios { CommandResult, run_command, write_file }

const one_outing = "start,site,divers\n2027-01-04 08:00,Reef,Ann + Bo\n"
const one_dive = "time,depth_m\n2027-01-04 08:00,0\n2027-01-04 08:01,12\n"

fn with_tool(scene: fn()) {
  files: [(Str, [u8])] = [("roster.csv", one_outing), ("Ann.csv", one_dive)]
  scenarios.run(main, autostart: false, files: files, scene)
}

fn refusal(exit_code: u8, message: Str) -> CommandResult {
  CommandResult { exit_code, stderr: "divelog: {message}\n" }
}

test "a recording's dives are matched" with scenarios {
  with_tool(() => {
    expect run_command("roster.csv Ann.csv")
      == CommandResult { stdout: "Ann: 1 matched\nBo: 0 matched\n" }
  })
}

test "a mistake in a file exits with 1, and a missing file with 2" with scenarios {
  with_tool(() => {
    expect run_command("roster.csv Bo.csv") == refusal(2, `"Bo.csv": no such file or folder`)
    write_file("Bo.csv", "time,depth_m\n2027-01-04 08:00,deep\n")
    expect run_command("roster.csv Bo.csv")
      == refusal(1, `Bo.csv:2: "deep" isn't a depth from 0 to 1,000 m`)
    expect run_command("Ann.csv Ann.csv") == refusal(1, "Ann.csv:1: there's no column named start")
  })
}

test "each recording has to be a guest's, and be given once" with scenarios {
  with_tool(() => {
    write_file("Zed.csv", one_dive)
    expect run_command("roster.csv Zed.csv")
      == refusal(1, "Zed.csv: no guest on the roster has this file's name")
    expect run_command("roster.csv Ann.csv ./Ann.csv")
      == refusal(1, "./Ann.csv: another recording has the same name")
  })
}
