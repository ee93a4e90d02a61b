// The check of an undecided ring against today's date and files, just before its reservations.
import server/scenarios {
  CommandResult, Peers, remove_file, run_command, set_peer, wait, write_file,
}
import /src/fake_registers { FakeRegisters, nobody }
import /src/main { in_office }
import /src/samples
import ./helpers/offices {
  add_ready_pair, chain_sheet, give_consents, listed_c9, with_chain, with_consents,
  with_earlier_rings, write_list,
}
import ./helpers/records { Move, SavedRing, complete_chain, write_record }
import ./helpers/tenancies { chain_has_moved, chain_is_unchanged, everyone_has_moved }
import ./helpers/wording { complete, headlines, ready }

with scenarios
with Peers = FakeRegisters {}

// ## A ring

test "a ring dissolves after its deadline, and names who didn't answer" {
  in_office(() => {
    _ = run_command("propose")
    give_consents(1, ["berger"])
    wait(24h * 15)
    expect run_command("commit").stdout
      == "Ring 1 is dissolved: no consent came from aigner, celik by its deadline.\n"
    expect run_command("propose").stdout == "No ring was found.\n"
  })
}

test "a ring can be committed on its deadline" {
  with_consents(() => {
    wait(24h * 14)
    expect run_command("commit").exit_code == 0 and everyone_has_moved()
  })
}

test "a ring that the office was too slow to commit can be proposed again" {
  with_consents(() => {
    wait(24h * 15)
    expect run_command("commit").stdout
      == "Ring 1 is dissolved: it wasn't committed by its deadline.\n"
    expect run_command("propose").stdout.starts_with("Ring 2 awaits consent")
  })
}

table Edit  | from: Str      | to: Str         | reason: Str {
  withdrawn | "berger"       | "bauer"         | "its application is no longer listed"
  rent      | "820.50"       | "821"           | "its home's details have changed"
  arrears   | "1998-09-01,0" | "1998-09-01,50" | "its arrears are over the limit"
  needs     | "2 20"         | "2"             | "the new home no longer fits its needs or the rules"
}

test "a ring dissolves if a household's circumstances have changed" {
  change = each(Edit.all)
  with_consents(() => {
    write_file("applications.csv", samples.sheet.replace(change.from, change.to))
    stdout = "Ring 1 is dissolved: berger can't take part, since {change.reason}.\n"
    expect run_command("commit") == CommandResult { exit_code: 3, stdout }
    expect Peers.ever_held.is_empty()
  })
}

test "a ring that already has reservations is reviewed again, by today's rules" {
  with_consents(() => {
    set_peer("cooperative", :down)
    expect run_command("commit").stdout.starts_with("Ring 1 is being reserved")

    set_peer("cooperative", :ok)
    write_file("rules.json", samples.rules_file.replace(`_months": 24`, `_months": 120`))
    stdout = "Ring 1 is dissolved: aigner can't take part, since its tenancy is too recent.\n"
    expect run_command("commit") == CommandResult { exit_code: 3, stdout }
    expect Peers.confirmed.is_empty() and Peers.holds.is_empty()
  })
}

test "an application that was renewed since the proposal doesn't dissolve the ring" {
  with_consents(() => {
    wait(24h * 5)
    write_file("applications.csv", samples.sheet.replace("2026-02-10", "2027-03-04"))
    expect run_command("commit").exit_code == 0 and everyone_has_moved()
  })
}

test "a sheet that can't be read holds up a decision, but not a decided ring" {
  with_consents(() => {
    write_file("applications.csv", "")
    held_up = run_command("commit")
    expect held_up.exit_code == 4 and Peers.ever_held.is_empty()
    expect held_up.stderr.contains("applications.csv: line 1: there's no column household")

    write_file("applications.csv", samples.sheet)
    Peers.stalls.add("M2")
    expect run_command("commit").exit_code == 5

    write_file("applications.csv", "")
    Peers.stalls.clear()
    expect run_command("commit").exit_code == 0 and everyone_has_moved()
  })
}

// ## A chain

const c9_is_withdrawn = "Ring 1 is dissolved: cooperative C9 is no longer on offer.\n"

test "a chain dissolves if its empty home is unlisted, changed or empty too late" {
  (from, to) = each(
    ("cooperative,C9,10,4,no,800,2026-12-01", ""),
    ("cooperative", "municipal"),
    ("C9", "C8"),
    (",10,", ",11,"),
    (",4,", ",5,"),
    ("no", "yes"),
    ("800", "799.99"),
    ("2026-12-01", "2027-06-02"),
  )
  with_chain(() => {
    write_list(listed_c9.replace(from, to))
    expect run_command("commit") == CommandResult { exit_code: 3, stdout: c9_is_withdrawn }
    expect Peers.first_asked.is_empty()

    // Nothing is paused.
    write_list(listed_c9)
    expect run_command("find").stdout.starts_with("A chain of 2")
  })
}

test "a chain whose empty home turns up on the sheet dissolves, and its reservations are released" {
  with_chain(() => {
    Peers.max_hold = 59s
    expect run_command("commit").exit_code == 4

    barred = "fuchs,2025-03-01,2,2015-01-01,240,cooperative,C9,10,4,no,800,2,2,no,900,2,\n"
    write_file("applications.csv", chain_sheet + barred)
    expect run_command("commit") == CommandResult { exit_code: 3, stdout: c9_is_withdrawn }
    expect chain_is_unchanged() and Peers.holds.is_empty()
  })
}

test "a chain dissolves if its empty home is listed again from before it was last let" {
  with_earlier_rings("municipal,M1,2,2,no,500,2026-10-02\n", () => {
    expect run_command("propose").stdout.contains("a3: municipal M3 -> municipal M1")
    write_list("municipal,M1,2,2,no,500,2026-10-01\n")
    expect run_command("commit 4").stdout
      == "Ring 4 is dissolved: municipal M1 is no longer on offer.\n"
  })
}

test "the day that a home is empty from is compared with the chain's own moving day" {
  (empty_from, notice_days, exit_code) = each(("2027-06-01", "0", 0), ("2027-06-02", "200", 3))
  with_chain(() => {
    write_list(listed_c9.replace("2026-12-01", empty_from))
    write_file("rules.json", samples.rules_file.replace("60", notice_days))
    expect run_command("commit").exit_code == exit_code
  })
}

test "the last look dissolves a chain whose household can no longer take its new home" {
  with_chain(() => {
    write_file("applications.csv", chain_sheet.replace("no,800", "no,799"))
    expect run_command("commit").stdout.starts_with("Ring 1 is dissolved: aigner can't take part")
  })
}

fn spoil_list(is_missing: Bool) {
  if is_missing { remove_file("empty_homes.csv") } else { write_list("cooperative,C9\n") }
}

test "a missing or unreadable list holds up an undecided chain, but no ring or decided chain" {
  is_missing = each(true, false)
  with_chain(() => {
    add_ready_pair(:cooperative, 2)

    spoil_list(is_missing)
    run = run_command("commit")
    expect run.exit_code == 4 and headlines(run) == [ready(1), complete(2)]
    expect run.stderr.starts_with("rings: ring 1 is held up: it can't be checked")
      and run.stderr.contains("empty_homes.csv")
    expect not Peers.first_asked.has("C9")

    write_list(listed_c9)
    Peers.stalls.add("C9")
    expect run_command("commit").stdout.starts_with("Ring 1 is decided")

    spoil_list(is_missing)
    Peers.stalls.clear()
    expect run_command("commit").exit_code == 0 and chain_has_moved()
  })
}

// A complete chain moves on `day`, and the list has M5 as empty from `listed`. A second chain is to
// take M5 on 2027-06-01, and gets its last look `later` days after 2027-03-01.
table Earlier | leaves: Str | takes: Str | day: Str     | listed: Str  | later: Int | passes: Bool {
  in_time     | "M5"        | "E1"       | "2027-06-01" | "2027-03-01" | 0          | true
  too_late    | "M5"        | "E1"       | "2027-07-01" | "2027-03-01" | 0          | false
  let_today   | "M1"        | "M5"       | "2027-03-01" | "2027-03-20" | 0          | false
  let_before  | "M1"        | "M5"       | "2027-03-01" | "2027-03-20" | 1          | true
}

test "the last look dissolves a chain whose home another is yet to leave empty or to move into" {
  earlier = each(Earlier.all)
  ready_chain = SavedRing {
    chain: Move { leaves: "M9", takes: "M5" },
    proposed: "2027-03-01",
    deadline: "2027-03-15",
    moving_day: "2027-06-01",
    stage: `"consenting"`,
    consents: ["given"],
    standings: ["unasked", "unasked"],
  }

  in_office(() => {
    Peers.tenants = Map.of_pairs([("M5", nobody), ("M9", "h2")])
    row = "h2,2025-01-01,2,2015-01-01,0,municipal,M9,1,2,no,500,2,2,no,600,1,\n"
    write_file("applications.csv", samples.header + row)
    write_list("municipal,M5,1,2,no,500,{earlier.listed}\n")
    move = Move { leaves: earlier.leaves, takes: earlier.takes }
    write_record([complete_chain(move, earlier.day), ready_chain])

    wait(24h * earlier.later)
    run = run_command("commit")
    expect run.exit_code == if earlier.passes { 0 } else { 3 }
    expect run.stdout.contains("municipal M5 is no longer on offer") != earlier.passes
  })
}
