// Finishing or dissolving a ring after crashes, late calls and lapsed reservations.
import tasks
import server/scenarios { CommandResult, Peers, checkpoint, run_command, wait, write_file }
import /src/fake_registers { FakeRegisters }
import /src/samples
import ./helpers/mishaps { Event, act_out, held_id, stall_first_confirmation }
import ./helpers/offices { with_consents }
import ./helpers/tenancies { everyone_has_moved, expect_truthful, expect_truthful_commit }
import ./helpers/wording { aigner_move, berger_move, celik_move, error_exit, sealed_m2 }

with scenarios
with Peers = FakeRegisters {}

test "a partly confirmed ring stays so while a register refuses, and is finished afterward" {
  with_consents(() => {
    Peers.stalls.add("M2")
    expect run_command("commit").exit_code == 5
    Peers.stalls.clear()
    Peers.refuses.add("M2")
    wait(24h * 100)  // Every hold lapses, and the moving day passes.

    expect run_command("commit") == CommandResult {
      exit_code: 5,
      stdout: "Ring 1 is PARTLY CONFIRMED, with 1 of 3 changes known to be made. Run commit to finish it.\n"
        + "{aigner_move}: confirmed for 2027-06-01\n{berger_move}: unconfirmed\n{celik_move}: unconfirmed\n",
      stderr: "rings: ring 1 is held up: {sealed_m2}\n",
    }

    expect run_command("cancel 1 stuck")
      == error_exit(1, "ring 1 wasn't changed: it has already been decided")
    expect run_command("check").stdout.contains("0 of 3")
    expect Peers.confirmed.size == 1 and Peers.released.is_empty()

    Peers.refuses.clear()
    expect run_command("commit").exit_code == 0 and everyone_has_moved()
  })
}

test "a decided ring isn't begun if a lapsed reservation can't be had again" {
  with_consents(() => {
    stall_first_confirmation()
    wait(1h)
    Peers.refuses.add("M2")
    expect run_command("commit").stdout == "Ring 1 is dissolved: {sealed_m2}.\n"
    expect Peers.confirmed.is_empty()
  })
}

test "a decided ring is finished on its moving day, whatever the deadline and the sheet say" {
  with_consents(() => {
    stall_first_confirmation()
    write_file("applications.csv", samples.header)
    wait(24h * 92)
    expect run_command("commit").exit_code == 0 and everyone_has_moved()
  })
}

test "a decided ring isn't begun after its moving day" {
  with_consents(() => {
    stall_first_confirmation()
    wait(24h * 93)
    expect run_command("commit").stdout
      == "Ring 1 is dissolved: its moving day passed before anything was confirmed.\n"
  })
}

test "a confirmation that overtakes the release keeps the ring from dissolving" {
  with_consents(() => {
    stall_first_confirmation()
    Peers.late = held_id("C1")
    Peers.refuses.add("M2")
    expect run_command("commit").exit_code == 5 and Peers.released.is_empty()

    Peers.refuses.clear()
    expect run_command("commit").exit_code == 0 and everyone_has_moved()
  })
}

test "a hold that lapses at its confirmation stops the ones after it" {
  with_consents(() => {
    Peers.lapses.add("C1")
    run = run_command("commit")
    expect run.exit_code == 4 and run.stdout.starts_with("Ring 1 is decided")
    expect Peers.confirmed.is_empty()

    Peers.lapses.clear()
    expect run_command("commit").exit_code == 0 and everyone_has_moved()
  })
}

test "a stopped ring keeps its households until the registers have released it" {
  with_consents(() => {
    Peers.refuses.add("M2")
    Peers.keeps_holds = true
    run = run_command("commit")
    expect run.exit_code == 4 and run.stdout.starts_with("Ring 1 is stopped: {sealed_m2}.")
    expect run.stderr == "rings: ring 1 is held up: a register didn't release its reservation\n"
    expect run_command("check").stdout.ends_with("0 of 3 could move on 2027-06-01.\n")
    expect run_command("propose") == CommandResult { stdout: "No ring was found.\n" }

    Peers.keeps_holds = false
    expect run_command("commit").exit_code == 3 and Peers.holds.is_empty()
    expect run_command("check").stdout == "3 of 3 could move on 2027-06-01.\n"
  })
}

test "a confirmation that a register made by itself doesn't override a withdrawal" {
  with_consents(() => {
    Peers.max_hold = 59s  // The ring gets its holds, but isn't decided.
    expect run_command("commit").exit_code == 4
    expect run_command("decline 1 celik").exit_code == 0

    Peers.max_hold = 15m
    Peers.late = held_id("C1")
    for _ in 0..2 {
      run = run_command("commit")
      expect run.exit_code == 5
        and run.stdout.starts_with("Ring 1 is PARTLY CONFIRMED, with 1 of 3")
      expect Peers.confirmed.size == 1 and Peers.released.is_empty()
    }
  })
}

test "a register's own confirmation overrides neither a cancellation nor a failed last look" {
  is_canceled = each(true, false)
  with_consents(() => {
    Peers.max_hold = 59s
    expect run_command("commit").exit_code == 4
    if is_canceled {
      expect run_command("cancel 1 'fire in M1'").exit_code == 0
    } else {
      write_file("applications.csv", samples.sheet.replace("1,2,no,500", "1,2,yes,500"))
    }

    Peers.max_hold = 15m
    Peers.late = held_id("C1")
    for _ in 0..2 {
      run = run_command("commit")
      expect Peers.confirmed.size == 1 and run.exit_code == 5
      expect run.stderr.contains(if is_canceled { "fire in M1" } else { "no longer fits" })
    }
  })
}

test "a reservation that a register released is placed again under a new id" {
  with_consents(() => {
    stall_first_confirmation()
    id = held_id("M1")
    _ = Peers.holds.swap_remove(id)
    Peers.released.add(id)
    expect run_command("commit").exit_code == 0 and everyone_has_moved()
  })
}

test "a confirmation that overtakes the release is finished in the same run, if it can be" {
  with_consents(() => {
    stall_first_confirmation()
    Peers.late = held_id("M2")
    wait(24h * 93)  // The ring is given up, and C1 is released before M2 turns out to be confirmed.
    expect run_command("commit") is CommandResult { exit_code: 0, stderr: "", .. }
    expect everyone_has_moved() and Peers.released.size == 1
  })
}

test "reservations are asked for 15 minutes" {
  with_consents(() => {
    Peers.max_hold = 24h
    stall_first_confirmation()
    expect Peers.holds.size == 3
    expect Peers.holds.all((_, hold) => 14m < hold.until - Clock.now() <= 15m)
  })
}

test "a confirmation that hangs is given up within the minute that its hold had left" {
  with_consents(() => {
    Peers.hangs.add("C1")
    started = Clock.now()
    expect run_command("commit").exit_code == 4
    expect Clock.now() - started < 60s
  })
}

test "nothing is decided on holds that are about to lapse" {
  with_consents(() => {
    Peers.max_hold = 59s
    run = run_command("commit")
    expect run.exit_code == 4 and run.stdout.starts_with("Ring 1 is being reserved")
    expect Peers.confirmed.is_empty()
  })
}

test "the time that a reply took counts against its hold" {
  with_consents(() => {
    // The first hold has 57 s left once the third reply is in.
    Peers.max_hold = 75s
    Peers.reserve_time = 6s
    expect run_command("commit").stdout.starts_with("Ring 1 is being reserved")
    expect Peers.confirmed.is_empty()
  })
}

test "confirming pauses to renew the holds that have run low" {
  with_consents(() => {
    Peers.max_hold = 65s
    Peers.confirm_time = 6s
    since = checkpoint()
    expect run_command("commit").exit_code == 0 and everyone_has_moved()
    expect since.outgoing_calls("PUT").size == 3 + 2 + 1
  })
}

test "whatever fails during a commit, the reports are true and the next run finishes it" {
  with_consents(() => {
    expect_truthful_commit(simulate(() => run_command("commit")))
    expect_truthful(run_command("status"))

    // The decision reached the disk before any confirmation left.
    if not Peers.confirmed.is_empty() { expect run_command("decline 1 celik").exit_code == 1 }

    wait(1h)
    expect run_command("commit 1").exit_code == 0 and everyone_has_moved()
  })
}

test "whatever fails while a refused ring is released, nobody moves and no hold is left" {
  with_consents(() => {
    Peers.refuses.add("M2")
    expect_truthful_commit(simulate(() => run_command("commit")))
    expect run_command("commit 1").stdout == "Ring 1 is dissolved: {sealed_m2}.\n"
    expect Peers.confirmed.is_empty() and Peers.holds.is_empty()
  })
}

test "whatever fails, a withdrawal that staff were told of holds" {
  with_consents(() => {
    run = simulate(() => run_command("decline 1 celik"))
    was_told = run.exit_code == 0 or run.stdout.contains("celik declined")
    last = run_command("commit 1")
    expect_truthful_commit(last)
    if was_told { expect last.exit_code == 3 and Peers.ever_held.is_empty() }
  })
}

test "of two commits and a withdrawal at once, either the withdrawal or the move wins" {
  with_consents(() => {
    lines = ["commit", "decline 1 celik", "commit"]
    runs = simulate(only: [], () => tasks.map_index(3, at => run_command(lines[at])))
    for run in runs { expect_truthful(run) }
    if runs[1].exit_code == 0 {
      expect Peers.confirmed.is_empty()
    } else {
      expect everyone_has_moved()
    }
  })
}

test "after any run of bad luck, everyone moves or nobody does" (events: [Event; 8]) {
  set_time_limit(120s)
  with_consents(() => {
    for event in events[..] + [Event.repair] {
      act_out(event, ["C1", "M2", "M1"], expect_truthful_commit)
    }

    wait(1m)  // Late calls arrive.

    last = run_command("commit 1")
    expect last.exit_code == if everyone_has_moved() { 0 } else { 3 }
    expect_truthful(last)
  })
}
