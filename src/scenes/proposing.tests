// Checking who may take part, finding rings and recording them.
import server/scenarios {
  CommandResult, Peers, check_all_or_nothing, check_concurrent, remove_file, run_command,
  write_file,
}
import /src/fake_registers { FakeRegisters }
import /src/main { in_office }
import /src/samples
import ./helpers/offices { in_january }
import ./helpers/records { SavedRing, write_record }
import ./helpers/wording { aigner_move, berger_move, celik_move, error_exit }

with scenarios
with Peers = FakeRegisters {}

test "check says who is left out, and why" {
  in_office(() => {
    write_file("applications.csv", samples.sheet.replace("1998-09-01,0", "1998-09-01,12.50"))
    expect run_command("check").stdout
      == "berger is left out: its arrears are over the limit.\n2 of 3 could move on 2027-06-01.\n"
  })
}

test "check has a reason for each way that a household can be barred" {
  households = "a1,2025-01-01,2,2015-01-01,0,municipal,M1,1,2,no,500,2,2,no,600,2,\n"
    + "adler,2025-01-01,2,2015-01-01,0,municipal,M2,1,2,no,500,2,2,no,600,2,\n"
    + "berger,2029-01-01,2,2015-01-01,0,municipal,M11,1,2,no,500,2,2,no,600,2,\n"
    + "celik,2025-01-01,2,2026-06-01,0,municipal,M12,1,2,no,500,2,2,no,600,2,\n"
    + "dorn,2025-01-01,2,2015-01-01,0.01,municipal,M13,1,2,no,500,2,2,no,600,2,\n"
    + "eder,2025-01-01,2,2015-01-01,0,municipal,M14,1,2,no,500,2,2,no,600,2,2027-05-02\n"
    + "fuchs,2025-01-01,2,2015-01-01,0,municipal,M15,1,2,no,500,2,2,no,600,2,2027-05-01\n"
    + "b1,2026-10-01,2,2015-01-01,0,municipal,M16,1,2,no,500,2,2,no,600,2,\n"
  rings = [
    SavedRing {
      proposed: "2026-07-01",
      deadline: "2026-07-15",
      moving_day: "2026-10-01",
      stage: `"complete"`,
      standings: ["confirmed", "confirmed"],
    },
    SavedRing {
      proposed: "2027-01-05",
      deadline: "2030-01-22",
      moving_day: "2030-04-01",
      stage: `"consenting"`,
      consents: ["awaited", "awaited"],
      standings: ["unasked", "unasked"],
    },
  ]
  stdout = "a1 is left out: it was granted a move on 2026-10-01.\n"
    + "adler is left out: its home is in ring 2.\n"
    + "berger is left out: its application is dated in the future.\n"
    + "celik is left out: its tenancy is too recent.\n"
    + "dorn is left out: its arrears are over the limit.\n"
    + "eder is left out: it can't move that soon.\n"
    + "2 of 8 could move on 2027-05-01.\n"
  in_january(households, "", () => {
    remove_file("empty_homes.csv")
    write_record(rings)
    expect run_command("check") == CommandResult { stdout }
  })
}

test "find shows who would move where" {
  in_office(() => {
    expect run_command("find").stdout
      == "A ring of 3 could move on 2027-06-01.\n{aigner_move}\n{berger_move}\n{celik_move}\n"

    write_file("applications.csv", samples.header)
    expect run_command("find") == CommandResult { stdout: "No ring was found.\n" }
  })
}

test "a proposed ring is recorded, and its households and homes aren't offered again" {
  in_office(() => {
    expect run_command("status").stdout == "No ring has been proposed.\n"
    proposal = run_command("propose")
    expect proposal.stdout.starts_with(
      "Ring 1 awaits consent by 2027-03-15, to move on 2027-06-01.\n"
    )
    expect run_command("status 1") == proposal
    expect run_command("status 2") == error_exit(1, "there's no ring 2")
    expect run_command("find").stdout == "No ring was found.\n"
    expect run_command("propose").stdout == "No ring was found.\n"

    write_file("applications.csv", samples.sheet.replace("aigner", "adler").replace("C1", "C2"))
    expect run_command("check").stdout.starts_with(
      "adler is left out: its home is in ring 1.\nberger is left out: it's in ring 1.\n"
    )
  })
}

test "whatever fails, a proposal is recorded whole or not at all" {
  in_office(() => check_all_or_nothing("propose", reads: ["status"]))
}

test "two clerks who propose at once make one ring" {
  in_office(() => check_concurrent("propose", "propose", reads: ["status"]))
}
