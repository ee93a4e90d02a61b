// These tests run the real main on a simulated machine. Each begins on 2027-03-01 at 09:00 UTC.
import server/scenarios { CommandResult, remove_file, run_command, write_file }
import ./samples

with scenarios

fn in_office(scene: fn()) {
  files: [(Str, [u8])] = [("applications.csv", samples.sheet), ("rules.json", samples.rules_file)]
  scenarios.run(main, autostart: false, files: files, scene)
}

fn refusal(exit_code: Int, message: Str) -> CommandResult {
  CommandResult { exit_code, stderr: "rings: {message}\n" }
}

// ## The office's files

test "check says who is left out, and why" {
  in_office(() => {
    write_file("applications.csv", samples.sheet.replace("1998-09-01,0", "1998-09-01,12.50"))
    expect run_command("check").stdout
      == "berger is left out: its arrears are over the limit.\n2 of 3 could move on 2027-06-01.\n"
  })
}

test "a mistake in a file is reported with its place" {
  in_office(() => {
    write_file("applications.csv", samples.sheet.replace("M2", "M1"))
    expect run_command("check")
      == refusal(2, "applications.csv: line 4: municipal M1 is listed twice")

    write_file("rules.json", samples.rules_file.replace("max_arrears", "max_arears"))
    misspelled = run_command("check")
    expect misspelled.exit_code == 2 and misspelled.stderr.contains("max_arears")

    remove_file("rules.json")
    expect run_command("check") == refusal(2, `"rules.json": no such file or folder`)
  })
}

// ## Proposing

const aigner_move = "  aigner: municipal M1 -> cooperative C1 (district 22, 4 rooms, €820.50)"

const berger_move =
  "  berger: cooperative C1 -> municipal M2 (district 20, 3 rooms, step-free, €610.00)"

const celik_move = "  celik: municipal M2 -> municipal M1 (district 10, 2 rooms, €480.00)"

test "find shows who would move where" {
  in_office(() => {
    expect run_command("find").stdout
      == "A ring of 3 could move on 2027-06-01.\n{aigner_move}\n{berger_move}\n{celik_move}\n"

    write_file("applications.csv", samples.header)
    expect run_command("find") == CommandResult { stdout: "No ring was found.\n" }
  })
}
