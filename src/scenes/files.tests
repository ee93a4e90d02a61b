// The files that staff edit and the record, when they are wrong, missing or out of reach.
import file_details
import io
import server/scenarios { CommandResult, Peers, read_file, remove_file, run_command, write_file }
import /src/fake_registers { FakeRegisters }
import /src/main { in_office }
import /src/samples
import ./helpers/offices {
  in_january, with_chain, with_consents, with_earlier_rings, with_empty_home, write_list,
}
import ./helpers/records { read_record }
import ./helpers/wording { error_exit }

with scenarios
with Peers = FakeRegisters {}

// ## Mistakes

test "a mistake in a file is reported with its place" {
  in_office(() => {
    write_file("applications.csv", samples.sheet.replace("M2", "M1"))
    expect run_command("check")
      == error_exit(2, "applications.csv: line 4: municipal M1 is listed twice")

    write_file("applications.csv", samples.sheet)
    write_file("rules.json", samples.rules_file.replace("60", "3000000"))
    expect run_command("propose")
      == error_exit(2, "rules.json: the moving day would be after the year 9999")

    write_file("rules.json", samples.rules_file.replace("max_arrears", "max_arears"))
    misspelled = run_command("check")
    expect misspelled.exit_code == 2 and misspelled.stderr.contains("max_arears")

    remove_file("rules.json")
    expect run_command("check") == error_exit(2, `"rules.json": no such file or folder`)
  })
}

test "a blank row counts in the line number of a mistake" {
  households = "a1,2025-01-01,2,2015-01-01,0,municipal,M1,1,2,no,500,2,2,no,600,2,\n"
    + ",,,,,,,,,,,,,,,,\n"
    + "b1,2025-01-01,2,2015-01-01,0,municipal,M1,2,2,no,500,2,2,no,600,1,\n"
  in_january(households, "", () => {
    expect run_command("propose")
      == error_exit(2, "applications.csv: line 4: municipal M1 is listed twice")
  })
}

test "a rent of 1.200, as Austrians write twelve hundred, isn't taken for €1.20" {
  in_office(() => {
    write_file("applications.csv", samples.sheet.replace("820.50", "1.200"))  // Aigner can pay 900.
    run = run_command("propose")
    expect run.stdout == "" and run.exit_code == 2
    expect run.stderr.contains("rent") and run.stderr.contains("line 3")
  })
}

test "the limit on arrears is read like any amount, so 1.000 is rejected" {
  in_office(() => {
    write_file("applications.csv", samples.sheet.replace("1998-09-01,0", "1998-09-01,999.50"))
    for (limit, eligible) in [("1000", 3), ("999.5", 3), ("999.49", 2)] {
      write_file("rules.json", samples.rules_file.replace(`arrears": 0`, `arrears": ` + limit))
      expect run_command("check").stdout.contains("{eligible} of 3")
    }

    write_file("rules.json", samples.rules_file.replace(`arrears": 0`, `arrears": 1.000`))
    run = run_command("check")
    expect run.exit_code == 2 and run.stderr.contains("max_arrears")
  })
}

test "outside the office's folder, no command says that there are no rings" {
  line = each("commit", "commit 1", "status", "status 1", "decline 1 celik", "propose")
  stray_record: Text? = each(none, `{"rings":[]}`)
  in_office(() => {
    for name in ["rules.json", "applications.csv"] { remove_file(name) }
    if stray_record is some(text) { write_file("records/rings.json", text) }
    expect run_command(line) == error_exit(2, `"rules.json": no such file or folder`)
    expect read_file("records/rings.json") == stray_record
  })
}

test "a mistake in the list is reported with its place" {
  in_office(() => {
    write_list("municipal,E1,10,4,no,800,2026-12-01\n".repeat(2))
    for line in ["check", "find", "propose"] {
      expect run_command(line)
        == error_exit(2, "empty_homes.csv: line 3: municipal E1 is listed twice")
    }

    expect run_command("status") == CommandResult { stdout: "No ring has been proposed.\n" }
    expect run_command("commit") == CommandResult { stdout: "No ring is ready to commit.\n" }
  })
}

test "a list with a repeated home stops a proposal, but not a withdrawal" {
  homes = "municipal,E1,2,2,no,500,2027-01-01\n"
    + "cooperative,E1,2,2,no,500,2027-01-01\n"
    + "municipal,E1,3,1,no,300,2027-01-01\n"
  with_earlier_rings(homes, () => {
    expect run_command("propose")
      == error_exit(2, "empty_homes.csv: line 4: municipal E1 is listed twice")
    expect run_command("decline 2 b2")
      == CommandResult { stdout: "Ring 2 is dissolved: b2 declined.\n" }
  })
}

test "a damaged record is rejected, and never overwritten" {
  in_office(() => {
    _ = run_command("propose")
    saved = read_record()
    only_ring = saved.trim_prefix(`{"rings":[`).trim_suffix("]\}")
    overlapping = "\{\"rings\":[{only_ring},{only_ring.replace(`"number":1`, `"number":2`)}]\}"
    for damaged in [saved[..40], overlapping[..]] {
      write_file("records/rings.json", damaged)
      expect run_command("propose").exit_code == 2
      expect read_record() == damaged
    }
  })
}

// ## A file that's out of reach

// Leaves a link whose target is away in the place of this file or folder, until the scene ends.
fn out_of_reach(path: Path, scene: fn()) {
  io.rename(path, "elsewhere")
  file_details.make_symlink("unmounted", path)
  scene()
  io.remove(path)
  io.rename("elsewhere", path)
}

test "a record that's out of reach isn't taken for none" {
  with_consents(() => {
    Peers.stalls.add("M2")
    expect run_command("commit").exit_code == 5
    out_of_reach("records", () => {
      for line in ["status", "find"] {
        expect run_command(line) == error_exit(2, `"records": no such file or folder`)
      }
    })
  })
}

test "a list of empty homes that's out of reach isn't taken for none" {
  with_empty_home(() => out_of_reach("empty_homes.csv", () => {
    for line in ["check", "find", "propose"] {
      expect run_command(line) == error_exit(2, `"empty_homes.csv": no such file or folder`)
    }
  }))
}

test "whichever file is out of reach, a command that needs it names it, and any other is unaffected" {
  planners = ["check", "find", "propose"]
  others = [
    "status",
    "status 1",
    "commit",
    "commit 1",
    "consent 1 aigner",
    "decline 1 aigner",
    "cancel 1 damp",
    "postpone 1 2027-07-01",
  ]
  with_chain(() => {
    Peers.stalls.add("M2")
    expect run_command("commit").exit_code == 5
    record = read_record()

    path: Path =
      each("records", "records/rings.json", "applications.csv", "rules.json", "empty_homes.csv")
    for line in planners[..] + others {
      usual = run_command(line)
      out_of_reach(path, () => {
        run = run_command(line)
        if "{path}".starts_with("records") or planners.has(line) {
          expect run.exit_code == 2 and run.stdout == "" and run.stderr.contains("{path}")
        } else {
          expect run == usual
        }
      })
    }

    expect read_record() == record
  })
}
