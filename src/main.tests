// These tests run the real main on a simulated machine. Each begins on 2027-03-01 at 09:00 UTC.
import server/scenarios { CommandResult, run_command }
import ./samples

with scenarios

fn in_office(scene: fn()) {
  scenarios.run(main, autostart: false, files: [("applications.csv", samples.sheet)], scene)
}

test "check reads the applications" {
  in_office(() => {
    expect run_command("check") == CommandResult { stdout: "3 applications.\n" }
  })
}
