// Commands that are entered while a commit is running.
import tasks
import server/scenarios { CommandResult, Peers, checkpoint, run_command, wait }
import /src/fake_registers { FakeRegisters }
import ./helpers/offices { give_consents, list_pair, with_mixed_pairs }
import ./helpers/wording { awaiting, complete, error_exit, headlines }

with scenarios
with Peers = FakeRegisters {}

fn run_after(delay: Duration, line: Str) -> CommandResult {
  wait(delay)
  run_command(line)
}

test "a household that withdraws while an earlier ring is being committed isn't moved" {
  with_mixed_pairs(5, () => {
    Peers.confirm_time = 5s
    since = checkpoint()
    (withdrawal, run) = tasks.all(() => run_after(3s, "decline 5 a5"), () => run_command("commit"))

    expect withdrawal == CommandResult { stdout: "Ring 5 is dissolved: a5 declined.\n" }
    expect run.exit_code == 3
    expect headlines(run) == [1, 2, 3, 4].map(complete) + ["Ring 5 is dissolved: a5 declined."]
    expect run_command("status").stdout.lines().map(line => "{line}") == headlines(run)
    expect Peers.tenants["M5"] == "a5" and since.outgoing_calls("").size == 4 * 4
  })
}

type RingOfFour = Int where 1 <= it <= 4
type Tenths = Int where 0 <= it <= 160  // of a second, up to the end of the fourth ring
type Request = decline | cancel | consent | commit | commit_one | propose

data Entry { delay: Tenths, request: Request, ring: RingOfFour }

fn Entry.line(self) -> Text {
  match @request {
    :decline => "decline {@ring} a{@ring}"
    :cancel => "cancel {@ring} mistake"
    :consent => "consent {@ring} b{@ring}"
    :commit => "commit"
    :commit_one => "commit {@ring}"
    :propose => "propose"
  }
}

test "whatever is entered during a commit, no ring is begun ahead of a waiting clerk" (
  entries: [Entry; 4],
) {
  set_time_limit(120s)
  with_mixed_pairs(4, () => {
    Peers.confirm_time = 2s
    started = Clock.now()
    (ended, _) = tasks.all(
      () => tasks.map(
        entries,
        entry => (run_after(100ms * entry.delay, entry.line()), Clock.now()),
      ),
      () => run_command("commit"),
    )

    status = run_command("status").stdout
    for at, entry in entries {
      if entry.request is not :decline | :cancel | :consent { continue }

      // It takes a moment to start, and a ring is in hand a moment before its first call.
      (run, answered) = ended[at]
      waiting = started + 100ms * entry.delay + 200ms
      expect Peers.first_asked.all((_, asked) => asked < waiting or asked > answered - 200ms)
      if entry.request is :consent { continue }

      is_begun = Peers.first_asked.has("C{entry.ring}")
      expect status.contains("Ring {entry.ring} is dissolved") == not is_begun
      if is_begun {
        expect run.exit_code == 1 and Peers.first_asked["C{entry.ring}"] < waiting
      }
    }

    // Every other ring is carried out.
    for ring in 1..=4 {
      if not entries.any(entry => entry.ring == ring and entry.request is :decline | :cancel) {
        expect status.contains(complete(ring)) and Peers.tenants["M{ring}"] == "b{ring}"
      }
    }
  })
}

test "however commands overlap, none loses what another has recorded" {
  set_time_limit(120s)
  with_mixed_pairs(3, () => {
    // Ring 4 awaits its consents, and two more households could make a ring 5.
    list_pair(:mixed, 4)
    _ = run_command("propose")
    list_pair(:mixed, 5)

    Peers.confirm_time = 1s
    lines = ["commit", "decline 3 a3", "consent 4 a4", "propose", "cancel 2 mistake", "commit"]
    runs = simulate(only: [], () => tasks.map_index(6, at => run_after(200ms * at, lines[at])))

    // No ring here can change again once a command has reported on it.
    status = run_command("status").stdout
    for run in runs { expect headlines(run).all(line => status.contains(line)) }
    expect run_command("status 4").stdout.count("consent given") == 1
    expect status.contains("Ring 5 awaits consent")
    for ring in 1..=3 {
      expect status.contains(complete(ring)) == Peers.ever_held.has("C{ring}")
    }
  })
}

test "however a commit and a withdrawal are scheduled, the withdrawal is kept or was too late" {
  with_mixed_pairs(2, () => {
    lines = ["commit", "decline 2 a2"]
    runs = simulate(only: [], () => tasks.map_index(2, at => run_command(lines[at])))
    is_accepted = runs[1].exit_code == 0
    second = if is_accepted { "Ring 2 is dissolved: a2 declined." } else { complete(2) }
    expect headlines(run_command("status")) == [complete(1), second]
    expect Peers.ever_held.has("C2") != is_accepted
  })
}

test "a postponement waits for the ring that commit has in hand, and goes before its next" {
  with_mixed_pairs(3, () => {
    Peers.confirm_time = 5s
    (requests, run) = tasks.all(
      () => tasks.map([1, 2], ring => run_after(3s, "postpone {ring} 2027-07-01")),
      () => run_command("commit"),
    )

    expect requests[0] == error_exit(1, "ring 1 wasn't changed: it has already been decided")
    expect headlines(requests[1]) == [awaiting(2, "2027-07-01")]
    expect run.exit_code == 4
    expect headlines(run) == [complete(1), awaiting(2, "2027-07-01"), complete(3)]

    give_consents(2, ["a2", "b2"])
    expect headlines(run_command("commit")) == [complete(2).replace("06-01", "07-01")]
    expect Peers.moving_days["C2"] == "2027-07-01" and Peers.moving_days["M2"] == "2027-07-01"
  })
}
