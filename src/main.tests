// These tests run the real main on a simulated machine.
import server/scenarios { CommandResult, run_command, write_file }

fn with_tool(scene: fn()) { scenarios.run(main, autostart: false, scene) }

test "a recording's dives are listed" with scenarios {
  with_tool(() => {
    write_file("Ann.csv", "time,depth_m\n2027-01-04 08:00,0\n2027-01-04 08:01,12\n")
    expect run_command("Ann.csv") == CommandResult { stdout: "2027-01-04 08:01 12.0 m\n" }
  })
}

test "a mistake in a file exits with 1, and a missing file with 2" with scenarios {
  with_tool(() => {
    write_file("Ann.csv", "time,depth_m\n2027-01-04 08:00,deep\n")
    expect run_command("Ann.csv") == CommandResult {
      exit_code: 1,
      stderr: "divelog: Ann.csv:2: \"deep\" isn't a depth from 0 to 1,000 m\n",
    }

    expect run_command("Bo.csv")
      == CommandResult { exit_code: 2, stderr: "divelog: \"Bo.csv\": no such file or folder\n" }
  })
}
