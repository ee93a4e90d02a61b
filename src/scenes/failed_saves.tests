// What commit reports when the record can't be saved.
import io
import tasks
import server/scenarios { CommandResult, Peers, main_host, run_command, wait }
import /src/fake_registers { FakeRegisters }
import ./helpers/mishaps { Start, start_as }
import ./helpers/offices { with_mixed_pairs }
import ./helpers/wording { complete, headlines, partly_confirmed }

with scenarios
with Peers = FakeRegisters {}

const disk_is_full = `rings: "records/rings.json": the disk is full` + "\n"

fn fill_disk() {
  main_host().edit_disk(disk => { disk.free_bytes = 0 })
}

// Runs commit, and fills the disk once this many changes have been confirmed in all.
fn commit_until_full(confirmations: Int) -> CommandResult {
  Peers.confirm_time = 1s
  (_, run) = tasks.all(
    () => {
      while Peers.confirmed.size < confirmations { wait(100ms) }
      fill_disk()
    },
    () => run_command("commit"),
  )

  run
}

test "a full disk doesn't hide a partly confirmed ring" {
  with_mixed_pairs(2, () => {
    Peers.stalls.add("M1")
    run = commit_until_full(1)
    expect run.exit_code == 5 and headlines(run) == [partly_confirmed(1)]
    expect run.stderr == disk_is_full and Peers.ever_held == Set.of(["C1", "M1"])
  })
}

test "whichever save fails, commit shows each of its partly confirmed rings and exits with 5" {
  set_time_limit(120s)
  starts = [each(Start.all), each(Start.ready, Start.partly_confirmed)]
  stalls = each(false, true)
  (line, last_ring) = each(("commit", 2), ("commit 1", 1))
  good_syncs = each(0..16)
  with_mixed_pairs(2, () => {
    for at, start in starts { start_as(start, :mixed, at + 1) }
    if stalls { Peers.stalls.add("M1") }

    main_host().edit_disk(disk => { disk.syncs_before_failure = good_syncs })
    run = run_command(line)
    has_failed = main_host().edit_disk(disk => disk.has_met_fault)
    expect run.stderr.contains("records") == has_failed
    if has_failed {
      expect run.exit_code == if run.stdout.contains("PARTLY") { 5 } else { 2 }
    }

    status = run_command("status").stdout
    for ring in 1..=2 {
      is_half_moved = Peers.moving_days.has("C{ring}") != Peers.moving_days.has("M{ring}")
      times_shown = run.stdout.count(partly_confirmed(ring))
      if ring > last_ring {
        expect times_shown == 0
      } else if is_half_moved or status.contains(partly_confirmed(ring)) {
        expect times_shown == 1
      } else {
        // A save that fails may still have replaced the file, though a power cut could undo that.
        expect times_shown == 0 or (has_failed and starts[ring - 1] is :partly_confirmed)
      }
    }
  })
}

test "on a disk that's full from the start, commit exits with 5 only for a partly confirmed ring" {
  with_mixed_pairs(3, () => {
    for ring in [2, 3] { start_as(:partly_confirmed, :mixed, ring) }
    fill_disk()
    run = run_command("commit")
    expect run.exit_code == 5 and headlines(run) == [partly_confirmed(2), partly_confirmed(3)]
    expect run.stderr == disk_is_full
    expect run_command("commit 1") == CommandResult { exit_code: 2, stderr: disk_is_full }
  })
}

test "a ring whose last confirmation can't be saved is shown as the record has it" {
  with_mixed_pairs(1, () => {
    start_as(:partly_confirmed, :mixed, 1)
    run = commit_until_full(2)
    expect run.exit_code == 5 and headlines(run) == [partly_confirmed(1)]
    expect headlines(run_command("status")) == headlines(run)
  })
}

test "a disk that fills while commit gives way doesn't hide a partly confirmed ring" {
  with_mixed_pairs(3, () => {
    start_as(:decided, :mixed, 1)
    start_as(:partly_confirmed, :mixed, 2)
    Peers.confirm_time = 1s
    (_, run) = tasks.all(
      () => {
        // This waits as a clerk would, but fills the disk in its turn.
        wait(1s)
        _waiting = io.lock("records/waiting/", shared: true)
        _turn = io.lock("records/")
        fill_disk()
      },
      () => run_command("commit"),
    )

    expect run.exit_code == 5 and headlines(run) == [complete(1), partly_confirmed(2)]
    expect run.stderr == disk_is_full
  })
}
