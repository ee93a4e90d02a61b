// Which empty homes are offered, and the chains that are found for them.
import server/scenarios { CommandResult, Peers, run_command, wait, write_file }
import /src/fake_registers { FakeRegisters }
import /src/main { in_office }
import /src/samples
import ./helpers/offices { in_january, with_consents, with_earlier_rings, write_list }
import ./helpers/records { Move, complete_chain, write_record }

with scenarios
with Peers = FakeRegisters {}

// ## The list

test "check counts the empty homes only if there's a list, even one with no rows" {
  in_office(() => {
    households = "3 of 3 could move on 2027-06-01.\n"
    expect run_command("check").stdout == households
    write_list("")
    expect run_command("check").stdout == households + "0 of 0 empty homes could be offered.\n"
  })
}

test "an empty home is left out for the first reason that applies" {
  with_consents(() => {
    write_list("cooperative,C1,22,4,no,820.50,2027-06-01\n")
    none_offered = "0 of 1 empty homes could be offered.\n"
    expect run_command("check").stdout
      .ends_with("cooperative C1 is left out: it's in ring 1.\n{none_offered}")

    expect run_command("commit").exit_code == 0
    expect run_command("check").stdout
      .ends_with("cooperative C1 is left out: it's berger's home.\n{none_offered}")

    write_file("applications.csv", samples.header)
    write_file("rules.json", samples.rules_file.replace("60", "30"))  // Moves are now on 1 May.
    expect run_command("check").stdout
      .ends_with("cooperative C1 is left out: it was let from 2027-06-01.\n{none_offered}")

    write_list("cooperative,C1,22,4,no,820.50,2027-08-02\n")
    wait(24h * 92)  // It's now 1 June, and moves are on 1 August.
    expect run_command("check").stdout
      .ends_with("cooperative C1 is left out: it was let from 2027-06-01.\n{none_offered}")

    wait(24h)
    expect run_command("check").stdout
      .ends_with("cooperative C1 is left out: it isn't empty until 2027-08-02.\n{none_offered}")

    wait(24h * 30)
    expect run_command("check").stdout.ends_with("\n1 of 1 empty homes could be offered.\n")
  })
}

// ## Choosing chains

test "rings are found first, and an empty home is then passed on up to the limit on size" {
  households = "dvorak,2025-01-01,4,2015-01-01,0,municipal,M3,16,3,no,600,4,4,no,900,10 11,\n"
    + "eder,2025-02-01,2,2015-01-01,0,cooperative,C2,11,4,no,850,3,3,no,650,16,\n"
    + "fuchs,2025-03-01,4,2015-01-01,240,municipal,M4,21,2,no,505,4,4,no,900,10,\n"
    + "aigner,2026-01-10,4,2015-01-01,0,municipal,M1,5,3,no,620,4,5,no,800,10,\n"
    + "berger,2026-02-10,3,2015-01-01,0,cooperative,C1,22,2,no,430.50,3,3,no,700,5,\n"
    + "celik,2026-03-10,2,2015-01-01,0,municipal,M2,20,1,no,300,2,2,no,500,22,\n"
  ring = "A ring of 2 could move on 2027-05-01.\n"
    + "  dvorak: municipal M3 -> cooperative C2 (district 11, 4 rooms, €850.00)\n"
    + "  eder: cooperative C2 -> municipal M3 (district 16, 3 rooms, €600.00)\n"
  first_moves = "  aigner: municipal M1 -> municipal E1 (district 10, 4 rooms, €800.00)\n"
    + "  berger: cooperative C1 -> municipal M1 (district 5, 3 rooms, €620.00)\n"
  in_january(households, "municipal,E1,10,4,no,800,2026-12-01\n", () => {
    expect run_command("find") == CommandResult {
      stdout: "{ring}A chain of 3 could move on 2027-05-01.\n{first_moves}"
        + "  celik: municipal M2 -> cooperative C1 (district 22, 2 rooms, €430.50)\n"
        + "  municipal M2 is left empty\n",
    }

    write_file("rules.json", samples.rules_file.replace("60", "70").replace(": 4", ": 2"))
    expect run_command("find") == CommandResult {
      stdout: "{ring}A chain of 2 could move on 2027-05-01.\n{first_moves}"
        + "  cooperative C1 is left empty\n",
    }
  })
}

test "each step-free home of a chain goes first to those who need one" {
  households = "gruber,2024-01-01,2,2015-01-01,0,municipal,M5,12,1,no,300,2,2,no,600,2 3,\n"
    + "huber,2026-05-01,2,2015-01-01,0,municipal,M6,3,2,yes,450,2,2,yes,600,2,\n"
    + "kral,2026-06-01,1,2015-01-01,0,cooperative,C4,14,2,no,400,1,2,yes,500,3,\n"
    + "jovic,2026-06-01,1,2015-01-01,0,cooperative,C3,15,2,no,410,1,2,yes,500,3,\n"
    + "lang,2023-01-01,5,2015-01-01,0,municipal,M7,17,1,no,280,2,3,no,600,2,\n"
  homes = "municipal,E9,23,1,no,250,2027-01-01\n"
    + "municipal,E2,2,2,yes,520,2027-01-01\n"
    + "cooperative,E1,2,2,no,480,2027-01-01\n"
  in_january(households, homes, () => {
    stdout = "A chain of 2 could move on 2027-05-01.\n"
      + "  huber: municipal M6 -> municipal E2 (district 2, 2 rooms, step-free, €520.00)\n"
      + "  jovic: cooperative C3 -> municipal M6 (district 3, 2 rooms, step-free, €450.00)\n"
      + "  cooperative C3 is left empty\n"
      + "A chain of 1 could move on 2027-05-01.\n"
      + "  gruber: municipal M5 -> cooperative E1 (district 2, 2 rooms, €480.00)\n"
      + "  municipal M5 is left empty\n"
    expect run_command("find") == CommandResult { stdout }
  })
}

test "an empty home that's a cent too dear starts no chain" {
  household = "aigner,2026-01-10,4,2015-01-01,0,municipal,M1,5,3,no,620,4,5,no,800,10,\n"
  in_january(household, "municipal,E1,10,4,no,800.01,2026-12-01\n", () => {
    expect run_command("propose") == CommandResult { stdout: "No ring was found.\n" }
  })
}

test "earlier rings decide which empty homes are offered, and to whom" {
  homes = "cooperative,C2,2,2,no,500,2027-06-01\n"
    + "municipal,M4,2,2,no,505,2027-06-01\n"
    + "municipal,M1,1,2,no,500,2026-10-01\n"
    + "municipal,E1,2,2,no,500,2027-05-02\n"
    + "cooperative,C3,2,2,no,500,2027-05-01\n"
    + "cooperative,C1,2,2,no,500,2026-10-02\n"
  with_earlier_rings(homes, () => {
    checked = "a2 is left out: it's in ring 2.\n"
      + "b2 is left out: it's in ring 2.\n"
      + "fuchs is left out: its arrears are over the limit.\n"
      + "2 of 5 could move on 2027-05-01.\n"
      + "cooperative C2 is left out: it's in ring 2.\n"
      + "municipal M4 is left out: it's fuchs's home.\n"
      + "municipal M1 is left out: it was let from 2026-10-01.\n"
      + "municipal E1 is left out: it isn't empty until 2027-05-02.\n"
      + "2 of 6 empty homes could be offered.\n"
    expect run_command("check") == CommandResult { stdout: checked }

    found = "A chain of 1 could move on 2027-05-01.\n"
      + "  moser: municipal M8 -> cooperative C3 (district 2, 2 rooms, €500.00)\n"
      + "  municipal M8 is left empty\n"
      + "A chain of 1 could move on 2027-05-01.\n"
      + "  a3: municipal M3 -> cooperative C1 (district 2, 2 rooms, €500.00)\n"
      + "  municipal M3 is left empty\n"
    expect run_command("find") == CommandResult { stdout: found }
  })
}

// ## A home that an earlier chain let or left empty

const gruber = "gruber,2025-01-01,2,2015-01-01,0,municipal,M9,9,2,no,500,2,2,no,600,1 2 3,\n"

test "a home isn't empty until the later of its chain's moving day and the list's day" {
  homes = "municipal,M1,1,2,no,500,2027-03-01\n"
    + "municipal,M3,2,2,no,500,2027-03-01\n"
    + "municipal,M2,3,2,no,500,2027-06-15\n"
  in_january(gruber, homes, () => {
    write_record([
      complete_chain(Move { leaves: "M1", takes: "E1" }, "2027-09-01"),
      complete_chain(Move { leaves: "M3", takes: "E2" }, "2027-05-01"),
      complete_chain(Move { leaves: "M2", takes: "E3" }, "2027-06-01"),
    ])
    stdout = "1 of 1 could move on 2027-05-01.\n"
      + "municipal M1 is left out: it isn't empty until 2027-09-01.\n"
      + "municipal M2 is left out: it isn't empty until 2027-06-15.\n"
      + "1 of 3 empty homes could be offered.\n"
    expect run_command("check") == CommandResult { stdout }
    for line in ["find", "propose"] {
      expect run_command(line).stdout.contains("gruber: municipal M9 -> municipal M3")
    }
  })
}

test "whether a home that a chain left empty has been let goes by the list's day" {
  in_january(gruber, "municipal,E1,1,2,no,500,2026-09-01\n", () => {
    write_record([
      complete_chain(Move { leaves: "M1", takes: "E1" }, "2026-10-01"),
      complete_chain(Move { leaves: "E1", takes: "E2" }, "2027-04-01"),
    ])
    expect run_command("check").stdout.contains("E1 is left out: it was let from 2026-10-01.")
  })
}

test "a home isn't offered again before its tenant has moved in, whatever the list says" {
  household = "ilic,2026-09-01,2,2015-01-01,0,municipal,M7,5,2,no,500,2,2,no,600,9,\n"
  homes = "municipal,E1,9,2,no,500,2027-04-20\n"
    + "municipal,E2,9,2,no,500,2026-12-20\n"
    + "municipal,E3,9,2,no,500,2027-06-15\n"
  in_january(household, homes, () => {
    write_record([
      complete_chain(Move { leaves: "M1", takes: "E2" }, "2026-10-01"),
      complete_chain(Move { leaves: "M2", takes: "E3" }, "2027-03-01"),
      complete_chain(Move { leaves: "M3", takes: "E1" }, "2027-04-01"),
    ])
    stdout = "1 of 1 could move on 2027-05-01.\n"
      + "municipal E1 is left out: it was let from 2027-04-01.\n"
      + "municipal E3 is left out: it was let from 2027-03-01.\n"
      + "1 of 3 empty homes could be offered.\n"
    expect run_command("check") == CommandResult { stdout }
    for line in ["find", "propose"] {
      expect run_command(line).stdout.contains("ilic: municipal M7 -> municipal E2")
    }
  })
}
