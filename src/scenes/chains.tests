// Proposing and committing a chain.
import server/scenarios { CommandResult, Peers, check_concurrent, run_command, wait, write_file }
import /src/fake_registers { FakeRegisters }
import /src/samples
import ./helpers/mishaps { Event, act_out, set_service, start_as }
import ./helpers/offices {
  add_ready_pair, chain_homes, chain_sheet, listed_c9, register_of, with_chain, with_empty_home,
  write_list,
}
import ./helpers/tenancies {
  chain_has_moved, chain_is_unchanged, chain_tenants, expect_truthful_chain,
}
import ./helpers/wording { complete, headlines, held_up, ready }

with scenarios
with Peers = FakeRegisters {}

const chain_lines: [Str] = [
  "  aigner: municipal M1 -> cooperative C9 (district 10, 4 rooms, €800.00)",
  "  berger: municipal M2 -> municipal M1 (district 5, 3 rooms, €620.00)",
  "  municipal M2 is left empty",
]

test "a proposed chain is headed as a ring, and its empty home isn't offered again" {
  with_empty_home(() => {
    stdout = "Ring 1 awaits consent by 2027-03-15, to move on 2027-06-01.\n"
      + "{chain_lines[0]}: consent awaited\n{chain_lines[1]}: consent awaited\n{chain_lines[2]}\n"
    expect run_command("propose") == CommandResult { stdout }
    expect run_command("status 1") == CommandResult { stdout }

    write_file("applications.csv", chain_sheet.replace("aigner", "adler").replace("M1", "M3"))
    expect run_command("check").stdout.contains("cooperative C9 is left out: it's in ring 1.")
    expect run_command("propose").stdout == "No ring was found.\n"
  })
}

test "two clerks who propose at once promise an empty home once" {
  with_empty_home(() => check_concurrent("propose", "propose", reads: ["status"]))
}

test "a complete chain has let its empty home, and its last is offered only once it's listed" {
  with_chain(() => {
    stdout =
      "{complete(1)}\n" + chain_lines.map(line => "{line}: confirmed for 2027-06-01\n").join("")
    expect run_command("commit") == CommandResult { stdout }
    expect chain_has_moved() and Peers.moving_days.keys() == chain_homes.map(home => "{home}")

    // Adler would take C9, and Celik M2.
    write_file(
      "applications.csv",
      samples.header
        + "adler,2026-01-10,4,2015-01-01,0,municipal,M3,5,3,no,620,4,5,no,800,10,\n"
        + "celik,2026-03-10,2,2015-01-01,0,municipal,M4,20,1,no,300,2,2,no,500,22,\n",
    )
    expect run_command("propose").stdout == "No ring was found.\n"

    write_list(listed_c9 + "municipal,M2,22,2,no,430.50,2027-06-01\n")
    expect run_command("check").stdout.ends_with(
      "cooperative C9 is left out: it was let from 2027-06-01.\n1 of 2 empty homes could be offered.\n"
    )
    expect run_command("find").stdout.contains("celik: municipal M4 -> municipal M2")
  })
}

test "a chain that lacks only its last change is partly confirmed" {
  with_chain(() => {
    Peers.stalls.add("M2")
    run = run_command("commit")
    expect run.exit_code == 5
      and run.stdout.starts_with("Ring 1 is PARTLY CONFIRMED, with 2 of 3 changes")
      and run.stdout.ends_with("{chain_lines[2]}: unconfirmed\n")

    Peers.stalls.clear()
    expect run_command("commit").exit_code == 0 and chain_has_moved()
  })
}

test "a register's refusal of any change dissolves a chain, and pauses one move" {
  (home, next_find) = each(("C9", "No ring"), ("M1", "A chain of 1"), ("M2", "A chain of 1"))
  with_chain(() => {
    Peers.refuses.add(home)
    stdout =
      "Ring 1 is dissolved: the {register_of(home)} register refused {home} (sealed for repairs).\n"
    expect run_command("commit") == CommandResult { exit_code: 3, stdout }
    expect chain_is_unchanged() and Peers.holds.is_empty() and Peers.released.size == 3
    expect run_command("find").stdout.starts_with(next_find)
  })
}

test "a listed home that has a tenant in its register isn't let" {
  with_chain(() => {
    Peers.tenants["C9"] = "gruber"
    expect run_command("commit").exit_code == 3
    expect chain_tenants() == ["gruber", "aigner", "berger"]
  })
}

test "an outage in the register of its empty home holds a chain up" {
  with_chain(() => {
    add_ready_pair(:cooperative, 2)
    start_as(:decided, :cooperative, 2)

    set_service("cooperative", :no_confirmations)
    run = run_command("commit")
    expect headlines(run)[1] == ready(1) and run.stderr.contains(held_up(1, "cooperative", 2))
    expect not Peers.first_asked.has("M1")
  })
}

test "whatever fails during a chain's commit, everyone has a home and the next run finishes it" {
  set_time_limit(120s)
  with_chain(() => {
    expect_truthful_chain(simulate(() => run_command("commit")))
    wait(1h)
    expect run_command("commit 1").exit_code == 0 and chain_has_moved()
  })
}

test "after any run of bad luck, a chain has moved everyone or changed nothing" (
  events: [Event; 8],
) {
  set_time_limit(120s)
  with_chain(() => {
    for event in events[..] + [Event.repair] { act_out(event, chain_homes, expect_truthful_chain) }
    wait(1m)  // Late calls arrive.

    last = run_command("commit 1")
    expect last.exit_code == if chain_has_moved() { 0 } else { 3 }
    expect_truthful_chain(last)
  })
}
