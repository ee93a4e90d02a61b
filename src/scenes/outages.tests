// What one silent register means for the other rings of a run.
import server/scenarios { Peers, read_file, run_command, wait, write_file }
import /src/fake_registers { FakeRegisters }
import ./helpers/mishaps { Service, Start, set_service, start_as }
import ./helpers/offices { Pair, pair_homes, register_of, with_mixed_pairs, with_pairs }
import ./helpers/wording { complete, headlines, held_up, partly_confirmed, ready }

with scenarios
with Peers = FakeRegisters {}

test "an outage leaves one of twenty rings half done, however often commit is run" {
  set_time_limit(120s)
  with_mixed_pairs(20, () => {
    rest = List.filled_by(19, at => at + 2)
    for ring in 1..=20 { Peers.stalls.add("M{ring}") }
    for _ in 0..2 {
      run = run_command("commit")
      expect run.exit_code == 5 and headlines(run) == [partly_confirmed(1)] + rest.map(ready)
      expect run.stderr.lines()[1..].join("\n")
        == rest.map(ring => held_up(ring, "municipal", 1)).join("\n")
      expect Peers.ever_held == Set.of(["C1", "M1"])
    }

    Peers.stalls.clear()
    run = run_command("commit")
    expect run.exit_code == 0 and headlines(run) == [complete(1)] + rest.map(complete)
    expect Peers.confirmed.size == 40
  })
}

fn half_done_rings() -> Set<Int> {
  var rings = Set<Int>()
  for at, line in headlines(run_command("status")) {
    if line.contains("is decided") or line.contains("PARTLY") { rings.add(at + 1) }
  }

  rings
}

test "in any outage, each silent register leaves at most one more ring half done" (
  rings: [(Pair, Start); 4],
) {
  set_time_limit(120s)
  services = Map.of_pairs([("municipal", each(Service.all)), ("cooperative", each(Service.all))])
  with_pairs(rings.map(((pair, _)) => pair), () => {
    for at, (pair, start) in rings { start_as(start, pair, at + 1) }
    for register, service in services { set_service(register, service) }

    before = half_done_rings()
    run = run_command("commit")
    after = half_done_rings()
    expect after.difference(before).size <= services.count((_, service) => service is not :normal)
    for at, (pair, _) in rings {
      if pair_homes(pair, at + 1).all(home => services[register_of(home)] is :normal) {
        expect run.stdout.contains(complete(at + 1))
      }

      // No ring goes unmentioned.
      expect run.stdout.contains(complete(at + 1))
        != run.stderr.contains("ring {at + 1} is held up")
    }

    asked = Peers.first_asked.size
    _ = run_command("commit")
    expect half_done_rings() == after and Peers.first_asked.size == asked

    for register, _ in services { set_service(register, :normal) }
    expect run_command("commit").exit_code == 0 and Peers.confirmed.size == 8
  })
}

test "a ring that an outage holds up can be withdrawn from, dissolved, or committed by name" {
  with_mixed_pairs(4, () => {
    for ring in 1..=4 { Peers.stalls.add("M{ring}") }
    sheet = read_file("applications.csv") else panic("the office has a sheet")
    write_file("applications.csv", sheet.replace("b2,", "c2,"))
    expect headlines(run_command("commit")) == [
      partly_confirmed(1),
      "Ring 2 is dissolved: b2 can't take part, since its application is no longer listed.",
      ready(3),
      ready(4),
    ]

    expect run_command("decline 3 a3").stdout == "Ring 3 is dissolved: a3 declined.\n"
    expect headlines(run_command("commit 4")) == [partly_confirmed(4)]
  })
}

test "in an outage, a stopped ring is still released, and an overdue one dissolves" {
  with_mixed_pairs(4, () => {
    start_as(:partly_confirmed, :mixed, 1)
    for ring in [2, 3] { start_as(:reserving, :mixed, ring) }
    expect run_command("cancel 2 mistake").exit_code == 0

    Peers.stalls.add("M1")
    wait(24h * 15)
    expect headlines(run_command("commit")) == [
      partly_confirmed(1),
      "Ring 2 is dissolved: the office canceled it (mistake).",
      "Ring 3 is dissolved: it wasn't committed by its deadline.",
      "Ring 4 is dissolved: it wasn't committed by its deadline.",
    ]
  })
}

test "a decided ring that both registers leave unanswered holds up the rings of each" {
  with_pairs([:mixed, :municipal, :cooperative], () => {
    start_as(:decided, :mixed, 1)
    for register in ["municipal", "cooperative"] { set_service(register, :down) }
    run = run_command("commit")
    expect run.exit_code == 4 and headlines(run)[1..] == [ready(2), ready(3)]
    expect run.stderr.ends_with("{held_up(2, "municipal", 1)}\n{held_up(3, "cooperative", 1)}\n")

    write_file("applications.csv", "")
    expect run_command("commit").stderr
      .contains("{held_up(2, "municipal", 1)}, and it can't be checked")
  })
}

test "a ring holds up no other unless it's decided and a register gave no answer" {
  with_pairs([:mixed, :cooperative, :mixed], () => {
    set_service("municipal", :down)
    expect headlines(run_command("commit")).count(line => line.contains("is being reserved")) == 2

    set_service("municipal", :normal)
    Peers.lapses.add("M1")
    expect headlines(run_command("commit")) == [partly_confirmed(1), complete(3)]
  })
}
