// Giving a ring a later moving day.
import tasks
import server/scenarios {
  CommandResult, Peers, check_all_or_nothing, check_concurrent, checkpoint, run_command, set_peer,
  wait, write_file,
}
import /src/fake_registers { FakeRegisters }
import /src/main { in_office }
import /src/samples
import ./helpers/mishaps { Event, act_out, held_id, reserve_in_part, stall_first_confirmation }
import ./helpers/offices {
  Member, give_consents, in_january, sample_names, with_chain, with_consents, write_list,
}
import ./helpers/records { read_record }
import ./helpers/tenancies { chain_has_moved, everyone_has_moved }
import ./helpers/wording {
  aigner_move, awaiting, berger_move, celik_move, error_exit, headlines, ready,
}

with scenarios
with Peers = FakeRegisters {}

// ## Granting and rejecting a new day

// Expects this request about this ring to be refused, and the record to stay as it is.
fn expect_unpostponed(ring: Int, day: Str, reason: Str) {
  before = read_record()
  expect run_command("postpone {ring} {day}")
    == error_exit(1, "ring {ring} wasn't changed: {reason}")
  expect read_record() == before
}

// Aigner and Berger can swap, and Celik and Dorn can make a chain from an empty home in district 4.
const ring_and_chain = "celik,2025-01-01,2,2015-01-01,0,municipal,M2,3,2,no,500,2,2,no,600,4,\n"
  + "dorn,2025-01-01,2,2015-01-01,0,cooperative,C2,5,2,no,500,2,2,no,600,3,\n"
  + "aigner,2025-01-01,2,2015-01-01,0,municipal,M1,1,2,no,500,2,2,no,600,2,\n"
  + "berger,2025-01-01,2,2015-01-01,0,cooperative,C1,2,2,no,500,2,2,no,600,1,\n"

test "a ring and a chain are postponed, and printed as status prints them" {
  ring = "Ring 1 awaits consent by 2027-01-22, to move on 2030-06-01.\n"
    + "  aigner: municipal M1 -> cooperative C1 (district 2, 2 rooms, €500.00): consent awaited\n"
    + "  berger: cooperative C1 -> municipal M1 (district 1, 2 rooms, €500.00): consent awaited\n"
  chain = "Ring 2 awaits consent by 2027-01-22, to move on 2030-05-01.\n"
    + "  celik: municipal M2 -> municipal E1 (district 4, 2 rooms, €500.00): consent awaited\n"
    + "  dorn: cooperative C2 -> municipal M2 (district 3, 2 rooms, €500.00): consent awaited\n"
    + "  cooperative C2 is left empty\n"
  in_january(ring_and_chain, "municipal,E1,4,2,no,500,2027-04-20\n", () => {
    _ = run_command("propose")
    expect run_command("postpone 1 2030-06-01") == CommandResult { stdout: ring }
    expect run_command("postpone 2 2030-05-01") == CommandResult { stdout: chain }
    expect run_command("postpone 1 2030-06-01") == CommandResult { stdout: ring }
    expect_unpostponed(1, "2030-05-01", "the day is earlier than 2030-06-01")
    expect_unpostponed(2, "2030-04-15", "the day isn't the first of a month")
    expect run_command("status 1").stdout == ring and run_command("status 2").stdout == chain
    expect run_command("status").stdout == "{ring.lines()[0]}\n{chain.lines()[0]}\n"
  })
}

test "a later day clears the consents, even while a chain is being reserved, and the same day doesn't" {
  aigner = "  aigner: municipal M1 -> cooperative C1 (district 2, 2 rooms, €500.00): consent"
  berger = "  berger: cooperative C1 -> municipal M1 (district 1, 2 rooms, €500.00): consent"
  celik = "  celik: municipal M2 -> municipal E1 (district 4, 2 rooms, €500.00): consent"
  dorn = "  dorn: cooperative C2 -> municipal M2 (district 3, 2 rooms, €500.00): consent"
  in_january(ring_and_chain, "municipal,E1,4,2,no,500,2027-03-01\n", () => {
    _ = run_command("propose")
    give_consents(1, ["aigner", "berger"])
    give_consents(2, ["celik", "dorn"])
    for register in ["municipal", "cooperative"] { set_peer(register, :down) }
    _ = run_command("commit 2")

    ring = "Ring 1 has every consent, to move on 2027-05-01. Commit it by 2027-01-22.\n"
    expect run_command("status").stdout
      == "{ring}Ring 2 is being reserved, to move on 2027-05-01. Run commit by 2027-01-22 to finish it.\n"
    expect run_command("postpone 1 2027-05-01")
      == CommandResult { stdout: "{ring}{aigner} given\n{berger} given\n" }
    expect run_command("postpone 1 2072-06-01").stdout
      == "Ring 1 awaits consent by 2027-01-22, to move on 2072-06-01.\n{aigner} awaited\n{berger} awaited\n"

    chain = "Ring 2 awaits consent by 2027-01-22, to move on 2030-06-01.\n"
    rest = "{dorn} awaited\n  cooperative C2 is left empty\n"
    expect run_command("postpone 2 2030-06-01").stdout == "{chain}{celik} awaited\n{rest}"
    expect run_command("consent 2 celik").stdout == "{chain}{celik} given\n{rest}"
  })
}

test "a ring can be postponed on its deadline, but not after it, even to the day that it has" {
  with_consents(() => {
    wait(24h * 14)
    expect run_command("postpone 1 2027-07-01").exit_code == 0
    wait(24h)
    for day in ["2027-08-01", "2027-07-01", "2027-04-15"] {
      expect_unpostponed(1, day, "its deadline has passed")
    }
  })
}

test "postpone rejects a ring that has ended for that, before any other reason" {
  (line, reason) =
    each(("commit", "it has already been decided"), ("cancel 1 damp", "it has been given up"))
  days_later = each(0, 15)
  with_consents(() => {
    expect run_command(line).exit_code == 0
    wait(24h * days_later)
    for day in ["2027-07-01", "2027-06-01", "2027-04-15"] { expect_unpostponed(1, day, reason) }
  })
}

test "postpone needs a ring and a date" {
  with_consents(() => {
    expect run_command("postpone 2 2027-07-01") == error_exit(1, "there's no ring 2")
    for day in ["", "July", "1.7.2027", "2027-7-1", "2027-13-01", "2028-02-30", "10000-01-01"] {
      expect run_command("postpone 1 {day}") is CommandResult { exit_code: 2, stdout: "", .. }
    }

    expect run_command("postpone 1 9999-12-01").exit_code == 0
    give_consents(1, sample_names)
    expect run_command("commit").exit_code == 0 and everyone_has_moved("9999-12-01")
  })
}

test "consents for one day move nobody on a mistyped one" {
  with_consents(() => {
    stdout = "{awaiting(1, "2072-06-01")}\n"
      + [aigner_move, berger_move, celik_move].map(move => "{move}: consent awaited\n").join("")
    postponement = run_command("postpone 1 2072-06-01")
    _ = run_command("commit")
    expect Peers.ever_held.is_empty()
    expect postponement == CommandResult { stdout }
  })
}

test "with new consents, the last look and the registers go by a postponed ring's new day" {
  with_consents(() => {
    write_file("applications.csv", samples.sheet.replace("2027-04-01", "2027-07-01"))
    expect headlines(run_command("postpone 1 2027-07-01")) == [awaiting(1, "2027-07-01")]
    give_consents(1, sample_names)
    expect headlines(run_command("postpone 1 2027-07-01")) == [ready(1, "2027-07-01")]

    run = run_command("commit")
    expect headlines(run) == ["Ring 1 is complete. Everyone moves on 2027-07-01."]
    expect run.stdout.count("confirmed for 2027-07-01") == 3 and everyone_has_moved("2027-07-01")
    expect run_command("check").stdout.contains("it was granted a move on 2027-07-01")
  })
}

test "a chain can wait for its empty home, and the home that it leaves empty then waits too" {
  with_chain(() => {
    write_list("cooperative,C9,10,4,no,800,2027-06-20\nmunicipal,M2,22,2,no,430.50,2027-06-01\n")
    expect run_command("postpone 1 2027-07-01").exit_code == 0
    give_consents(1, ["aigner", "berger"])
    expect run_command("commit").exit_code == 0 and chain_has_moved()
    expect Peers.moving_days.all((_, day) => day == "2027-07-01")

    write_file("applications.csv", samples.header)
    expect run_command("check").stdout.ends_with(
      "cooperative C9 is left out: it was let from 2027-07-01.\n"
        + "municipal M2 is left out: it isn't empty until 2027-07-01.\n"
        + "0 of 2 empty homes could be offered.\n"
    )
  })
}

test "a ring that may have a confirmation keeps its day, so that all of it moves on one" {
  stalled = each("C1", "M2")
  with_consents(() => {
    Peers.stalls.add(stalled)
    expect run_command("commit").exit_code >= 4
    expect_unpostponed(1, "2027-07-01", "it has already been decided")
    expect_unpostponed(1, "2027-07-02", "the day isn't the first of a month")
    expect_unpostponed(1, "2027-05-01", "the day is earlier than 2027-06-01")
    expect run_command("postpone 1 2027-06-01") == run_command("status 1")

    Peers.stalls.clear()
    expect run_command("commit").exit_code == 0 and everyone_has_moved()
  })
}

test "a stopped ring that a late confirmation would revive keeps its day" {
  with_consents(() => {
    stall_first_confirmation()
    Peers.refuses.add("M2")
    Peers.keeps_holds = true
    expect run_command("commit").stdout.starts_with("Ring 1 is stopped")
    expect_unpostponed(1, "2027-07-01", "it has been given up")

    Peers.late = held_id("C1")
    Peers.refuses.clear()
    expect run_command("commit").exit_code == 0 and everyone_has_moved()
  })
}

test "whatever fails, a postponement is recorded whole or not at all" {
  in_office(() => {
    _ = run_command("propose")
    check_all_or_nothing("postpone 1 2027-07-01", reads: ["status"])
  })
}

test "two postponements at once take turns" {
  in_office(() => {
    _ = run_command("propose")
    check_concurrent("postpone 1 2027-07-01", "postpone 1 2027-08-01", reads: ["status"])
  })
}

test "however two postponements are scheduled, the later day stands" {
  in_office(() => {
    _ = run_command("propose")
    days = ["2027-07-01", "2027-08-01"]
    _ = simulate(only: [], () => tasks.map_index(2, at => run_command("postpone 1 {days[at]}")))
    expect run_command("status").stdout.contains("to move on 2027-08-01")
  })
}

// ## A ring that has reservations

test "reservations for the old day are released, and placed again under new ids" {
  days = each(["2027-08-01"][..], ["2027-07-01", "2027-08-01"][..])
  with_consents(() => {
    reserve_in_part()
    since = checkpoint()
    for day in days {
      expect run_command("postpone 1 {day}") == run_command("status 1")
    }

    give_consents(1, sample_names)
    expect since.outgoing_calls("").is_empty()

    expect run_command("commit").exit_code == 0 and everyone_has_moved("2027-08-01")
    expect Peers.released.size == 3 and Peers.holds.is_empty()
  })
}

test "while a postponed ring lacks a consent, its reservations are released and none is asked for" {
  with_consents(() => {
    reserve_in_part()
    _ = run_command("postpone 1 2027-07-01")
    give_consents(1, ["aigner", "celik"])

    since = checkpoint()
    expect run_command("commit") == CommandResult {
      exit_code: 4,
      stdout: "{awaiting(1, "2027-07-01")}\n"
        + "{aigner_move}: consent given\n{berger_move}: consent awaited\n{celik_move}: consent given\n",
      stderr: "rings: ring 1 is held up: not every household has consented\n",
    }

    expect Peers.released.size == 3 and Peers.holds.is_empty()
    expect run_command("commit") == CommandResult { stdout: "No ring is ready to commit.\n" }
    expect since.outgoing_calls("PUT").is_empty()

    give_consents(1, ["berger"])
    expect run_command("commit").exit_code == 0 and everyone_has_moved("2027-07-01")
  })
}

test "a postponed ring keeps its deadline, and its old reservations don't outlast that" {
  with_consents(() => {
    reserve_in_part()
    _ = run_command("postpone 1 2027-07-01")
    give_consents(1, ["berger"])
    wait(24h * 15)
    expect run_command("consent 1 aigner").exit_code == 1
    expect run_command("commit").stdout
      == "Ring 1 is dissolved: no consent came from aigner, celik by its deadline.\n"
    expect Peers.released.size == 3
  })
}

test "postponing a ring to the day that it has leaves its reservations alone" {
  with_consents(() => {
    reserve_in_part()
    before = read_record()
    expect run_command("postpone 1 2027-06-01").exit_code == 0
    expect read_record() == before
    expect run_command("commit").exit_code == 0 and Peers.released.is_empty()
  })
}

test "nothing is asked for the new day until the old reservations are released" {
  with_chain(() => {
    reserve_in_part()
    expect run_command("postpone 1 2027-07-01").exit_code == 0
    give_consents(1, ["aigner", "berger"])

    Peers.keeps_holds = true
    since = checkpoint()
    run = run_command("commit")
    expect run.exit_code == 4 and headlines(run) == [ready(1, "2027-07-01")]
    expect since.outgoing_calls("PUT").is_empty()

    Peers.keeps_holds = false
    expect run_command("commit").exit_code == 0 and chain_has_moved()
    expect Peers.moving_days.all((_, day) => day == "2027-07-01")
  })
}

test "a ring that's withdrawn from before or after a postponement is released and dissolves" {
  lines = ["postpone 1 2027-07-01", "decline 1 celik"]
  first = each(0, 1)
  with_consents(() => {
    reserve_in_part()
    for at in [first, 1 - first] { expect run_command(lines[at]).exit_code == 0 }
    expect run_command("commit").stdout == "Ring 1 is dissolved: celik declined.\n"
    expect Peers.holds.is_empty() and Peers.confirmed.is_empty()
  })
}

test "a change that a register makes by itself for the old day stops the ring, and is shown so" {
  with_consents(() => {
    reserve_in_part()
    for day in ["2027-07-01", "2027-08-01"] {
      expect run_command("postpone 1 {day}").exit_code == 0
    }

    Peers.late = held_id("M2")
    for _ in 0..2 {
      run = run_command("commit")
      expect run.exit_code == 5 and Peers.confirmed.size == 1
      expect run.stdout.contains("confirmed a change for the day that it was postponed from")
      expect run.stdout.contains("{berger_move}: confirmed for 2027-06-01\n")
    }

    expect_unpostponed(1, "2027-09-01", "it has been given up")
  })
}

test "whatever fails while the reservations are replaced, everyone moves on the new day" {
  set_time_limit(120s)
  with_consents(() => {
    reserve_in_part()
    expect run_command("postpone 1 2027-07-01").exit_code == 0
    give_consents(1, sample_names)
    _ = simulate(() => run_command("commit"))
    expect run_command("commit 1").exit_code == 0 and everyone_has_moved("2027-07-01")
  })
}

test "however a commit is cut short, a ring moves on the new day just if staff were told so" {
  set_time_limit(120s)
  with_consents(() => {
    _ = simulate(() => run_command("commit"))
    day = if run_command("postpone 1 2027-07-01").exit_code == 0 {
      give_consents(1, sample_names)
      "2027-07-01"
    } else {
      "2027-06-01"
    }

    expect run_command("commit 1").exit_code == 0 and everyone_has_moved(day)
  })
}

test "after any run of bad luck and postponements, everyone moves on the last day granted, or nobody does" (
  steps: [(Event, Bool); 6],
) {
  set_time_limit(120s)
  with_consents(() => {
    reserve_in_part()
    var granted = "2027-06-01"
    for at, (event, postpones) in steps {
      day = "2028-0{at + 1}-01"
      if postpones and run_command("postpone 1 {day}").exit_code == 0 {
        granted = day

        // A stopped ring takes the new day, but no consents.
        for name in sample_names { _ = run_command("consent 1 {name}") }
      }

      act_out(event, ["C1", "M2", "M1"], _ => {})
    }

    act_out(:repair, [], _ => {})
    wait(1m)  // Late calls arrive.

    last = run_command("commit 1")
    expect last.exit_code == if everyone_has_moved(granted) { 0 } else { 3 }
    if last.exit_code == 3 { expect Peers.confirmed.is_empty() and Peers.holds.is_empty() }
  })
}

type Step = postpone | postpone_to_same_day | consent(Member) | all_consent | happen(Event)

test "whatever staff enter, a home is reserved only for a day that everyone has consented to" (
  steps: [Step; 8],
) {
  set_time_limit(120s)
  is_reserving = each(false, true)
  with_consents(() => {
    if is_reserving { reserve_in_part() }

    var day = "2027-06-01", agreed = Set.of(sample_names.map(name => "{name} 2027-06-01"))
    for at, step in steps[..] + [Step.happen(:commit)] {
      var consenting = List<Str>()
      match step {
        :postpone => {
          later = "2028-0{at + 1}-01"
          if run_command("postpone 1 {later}").exit_code == 0 { day = later }
        }
        :postpone_to_same_day => _ = run_command("postpone 1 {day}")
        :consent(member) => consenting.push(sample_names[member])
        :all_consent => consenting.extend(sample_names)
        :happen(event) => act_out(event, ["C1", "M2", "M1"], _ => {})
      }

      for name in consenting {
        if run_command("consent 1 {name}").exit_code == 0 { agreed.add("{name} {day}") }
      }

      // The fake confirms only what was reserved, and for that day.
      for _, asked in Peers.days_asked {
        expect sample_names.all(name => agreed.has("{name} {asked}"))
      }
    }
  })
}
