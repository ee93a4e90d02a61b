// Finding rings, and recording them.
import server/scenarios {
  CommandResult, Peers, check_all_or_nothing, check_concurrent, run_command, write_file,
}
import /src/fake_registers { FakeRegisters }
import /src/main { in_office }
import /src/samples
import ./helpers/wording { aigner_move, berger_move, celik_move, error_exit }

with scenarios
with Peers = FakeRegisters {}

test "find shows who would move where" {
  in_office(() => {
    expect run_command("find").stdout
      == "A ring of 3 could move on 2027-06-01.\n{aigner_move}\n{berger_move}\n{celik_move}\n"

    write_file("applications.csv", samples.header)
    expect run_command("find") == CommandResult { stdout: "No ring was found.\n" }
  })
}

test "a proposed ring is recorded, and its households and homes aren't offered again" {
  in_office(() => {
    expect run_command("status").stdout == "No ring has been proposed.\n"
    proposal = run_command("propose")
    expect proposal.stdout.starts_with(
      "Ring 1 awaits consent by 2027-03-15, to move on 2027-06-01.\n"
    )
    expect run_command("status 1") == proposal
    expect run_command("status 2") == error_exit(1, "there's no ring 2")
    expect run_command("find").stdout == "No ring was found.\n"
    expect run_command("propose").stdout == "No ring was found.\n"

    write_file("applications.csv", samples.sheet.replace("aigner", "adler").replace("C1", "C2"))
    expect run_command("check").stdout.starts_with(
      "adler is left out: its home is in ring 1.\nberger is left out: it's in ring 1.\n"
    )
  })
}

test "whatever fails, a proposal is recorded whole or not at all" {
  in_office(() => check_all_or_nothing("propose", reads: ["status"]))
}

test "two clerks who propose at once make one ring" {
  in_office(() => check_concurrent("propose", "propose", reads: ["status"]))
}
