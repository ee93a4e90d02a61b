// Committing one ring, and several in one run.
import tasks
import server/scenarios {
  CommandResult, Peers, read_file, remove_file, run_command, set_peer, wait, write_file,
}
import /src/fake_registers { FakeRegisters }
import /src/main { in_office }
import /src/samples
import ./helpers/mishaps { held_id, start_as }
import ./helpers/offices {
  give_consents, sample_names, with_consents, with_mixed_pairs, with_recorded_pairs,
}
import ./helpers/records { SavedRing, stopped_by_office }
import ./helpers/tenancies { everyone_has_moved }
import ./helpers/wording {
  aigner_move, berger_move, celik_move, error_exit, headlines, partly_confirmed, sealed_m2, stuck,
}

with scenarios
with Peers = FakeRegisters {}

// ## One ring

test "a ring with every consent is committed once, and its moving dates are printed" {
  with_consents(() => {
    stdout = "Ring 1 is complete. Everyone moves on 2027-06-01.\n"
      + [aigner_move, berger_move, celik_move]
        .map(move => "{move}: confirmed for 2027-06-01\n")
        .join("")
    expect run_command("commit") == CommandResult { stdout }
    expect run_command("commit 1") == CommandResult { stdout }
    expect run_command("commit") == CommandResult { stdout: "No ring is ready to commit.\n" }
    expect everyone_has_moved()
    expect run_command("propose").stdout == "No ring was found.\n"
  })
}

test "nothing is reserved while a consent is missing" {
  in_office(() => {
    _ = run_command("propose")
    give_consents(1, ["aigner", "celik"])
    expect run_command("commit").stdout == "No ring is ready to commit.\n"
    forced = run_command("commit 1")
    expect forced.exit_code == 4
    expect forced.stderr == "rings: ring 1 is held up: not every household has consented\n"
    expect Peers.ever_held.is_empty()
  })
}

test "a register's refusal dissolves the ring, and every reservation is released" {
  with_consents(() => {
    Peers.refuses.add("M2")
    expect run_command("commit")
      == CommandResult { exit_code: 3, stdout: "Ring 1 is dissolved: {sealed_m2}.\n" }
    expect Peers.confirmed.is_empty() and Peers.released.size == 3
    expect run_command("propose").stdout == "No ring was found.\n"
  })
}

test "another office's confirmations are never taken for this ring's" {
  with_consents(() => {
    expect run_command("commit").exit_code == 0

    // An office with the same, now outdated, sheet has a ring 1 of its own.
    remove_file("records/rings.json")
    _ = run_command("propose")
    give_consents(1, sample_names)
    expect run_command("commit").exit_code == 3 and everyone_has_moved()
  })
}

test "a register that's down holds the ring up until it's back" {
  with_consents(() => {
    set_peer("cooperative", :down)
    held_up = run_command("commit")
    expect held_up.exit_code == 4
      and held_up.stdout.starts_with(
        "Ring 1 is being reserved, to move on 2027-06-01. Run commit by 2027-03-15 to finish it."
      )
    expect Peers.ever_held == Set.of(["M1", "M2"])
    expect held_up.stderr.contains("the cooperative register gave no answer")
    expect Peers.confirmed.is_empty()

    set_peer("cooperative", :ok)
    expect run_command("commit").exit_code == 0 and everyone_has_moved()
  })
}

// ## Several rings

// Ring 1 is the sample's, and in ring 2 Dvorak and Eder swap M3 and C2.
fn with_two_rings(scene: fn()) {
  in_office(() => {
    Peers.tenants["M3"] = "dvorak"
    Peers.tenants["C2"] = "eder"
    write_file(
      "applications.csv",
      samples.sheet
        + "dvorak,2026-04-02,1,2004-03-01,0,municipal,M3,16,2,no,450.00,1,2,yes,520,,\n"
        + "eder,2026-05-19,2,2021-07-01,0,cooperative,C2,11,1,yes,390.00,2,2,no,600,16,\n",
    )
    _ = run_command("propose")
    give_consents(1, sample_names)
    give_consents(2, ["dvorak", "eder"])
    scene()
  })
}

table Fate         | exit_code: Int | words: Str {
  complete         | 0              | "is complete"
  dissolved        | 3              | "is dissolved"
  unfinished       | 4              | "is decided"
  partly_confirmed | 5              | "is PARTLY CONFIRMED"
}

// Sets up the registers for a ring whose first two confirmations are of these apartments. They
// always answer, so that one ring's fate can't hold up another.
fn arrange(fate: Fate, first: Str, second: Str) {
  match fate {
    :complete => {}
    :dissolved => Peers.refuses.add(first)
    :unfinished => Peers.lapses.add(first)
    :partly_confirmed => Peers.lapses.add(second)
  }
}

test "commit exits with the worst ring's code, whichever comes first" {
  one = each(Fate.all)
  two = each(Fate.all)
  with_two_rings(() => {
    arrange(one, "C1", "M2")
    arrange(two, "C2", "M3")
    run = run_command("commit")
    expect run.exit_code == max(one.exit_code, two.exit_code)
    expect run.stdout.contains("Ring 1 {one.words}") and run.stdout.contains("Ring 2 {two.words}")

    status = run_command("status").stdout
    expect status.contains("Ring 1 {one.words}") and status.contains("Ring 2 {two.words}")
  })
}

test "a ring that's named is committed alone, and a decided ring goes before the others" {
  with_two_rings(() => {
    Peers.stalls.add("M3")
    expect run_command("commit 2").exit_code == 5
    expect Peers.ever_held == Set.of(["C2", "M3"])

    Peers.stalls.clear()
    run = run_command("commit")
    expect run.exit_code == 0 and run.stdout.starts_with("Ring 2 is complete")
    expect run.stdout.contains("Ring 1 is complete")
  })
}

test "a need that's entered while an earlier ring is being committed still counts" {
  with_two_rings(() => {
    Peers.confirm_time = 5s
    (_, run) = tasks.all(
      () => {
        wait(3s)
        expect Peers.ever_held == Set.of(["C1", "M2", "M1"])  // Ring 2 hasn't begun.
        sheet = read_file("applications.csv") else panic("the office has a sheet")
        write_file("applications.csv", sheet.replace("2,2,no,600", "2,2,yes,600"))
      },
      () => run_command("commit"),
    )

    expect run.stdout.ends_with(
      "Ring 2 is dissolved: eder can't take part, since the new home no longer fits its needs or the rules.\n"
    )
    expect run.exit_code == 3 and Peers.tenants["M3"] == "dvorak"
  })
}

test "whatever fails while two rings are committed, the next run finishes both" {
  set_time_limit(120s)
  with_two_rings(() => {
    Peers.refuses.add("M2")
    expect simulate(() => run_command("commit")).exit_code != 0
    wait(1h)
    _ = run_command("commit")
    expect run_command("status").stdout
      == "Ring 1 is dissolved: {sealed_m2}.\nRing 2 is complete. Everyone moves on 2027-06-01.\n"
    expect Peers.tenants == Map.of_pairs([
      ("M1", "aigner"),
      ("C1", "berger"),
      ("M2", "celik"),
      ("C2", "dvorak"),
      ("M3", "eder"),
    ])
    expect Peers.confirmed.size == 2 and Peers.holds.is_empty()
  })
}

// ## A ring that commit can't finish

test "a stopped ring that commit can never finish says so, and stays open" {
  with_mixed_pairs(1, () => {
    start_as(:reserving, :mixed, 1)
    expect run_command("cancel 1 mistake").exit_code == 0
    Peers.late = held_id("C1")

    canceled = stuck(1, "the office canceled it (mistake)")
    for _ in 0..2 {
      run = run_command("commit")
      expect run.exit_code == 5 and headlines(run) == [canceled]
    }

    expect run_command("status") == CommandResult { stdout: "{canceled}\n" }
    expect run_command("cancel 1 again")
      == error_exit(1, "ring 1 wasn't changed: it has been given up")
    expect run_command("find").stdout == "No ring was found.\n"
  })
}

test "a recorded ring that commit can't finish says so, and keeps its households" {
  stopped = SavedRing { stage: stopped_by_office, standings: ["confirmed", "asked"] }
  with_recorded_pairs([stopped], () => {
    expect run_command("status").stdout == "{stuck(1, "the office canceled it (mistake)")}\n"
    again = run_command("cancel 1 again")
    expect again.exit_code == 1 and again.stdout == "" and again.stderr.contains("given up")
    expect run_command("find").stdout == "No ring was found.\n"
  })
}

test "the full report on a ring that commit can't finish says which change was made" {
  declined = SavedRing {
    stage: `{"releasing": {"declined": "b1"}}`,
    consents: ["given", "refused"],
    standings: ["released", "confirmed"],
  }

  with_recorded_pairs([declined], () => {
    expect run_command("status 1").stdout
      == "{stuck(1, "b1 declined")}\n"
        + "  a1: municipal M1 -> cooperative C1 (district 2, 2 rooms, €500.00): unconfirmed\n"
        + "  b1: cooperative C1 -> municipal M1 (district 1, 2 rooms, €500.00): confirmed for 2027-01-01\n"
  })
}

test "a ring that's only partly confirmed, or only stopped, still says to run commit" {
  pairs = [
    SavedRing { stage: `"decided"`, standings: ["confirmed", "asked"] },
    SavedRing { stage: stopped_by_office, standings: ["asked", "asked"] },
    SavedRing { stage: `{"releasing": {"overdue": []}}`, standings: ["confirmed", "asked"] },
  ]

  with_recorded_pairs(pairs, () => {
    expect headlines(run_command("status")) == [
      partly_confirmed(1),
      "Ring 2 is stopped: the office canceled it (mistake). Run commit to release its reservations.",
      stuck(3, "it wasn't committed by its deadline"),
    ]

    late = run_command("decline 1 b1")
    expect late.exit_code == 1 and late.stdout == "" and late.stderr.contains("decided")
  })
}
