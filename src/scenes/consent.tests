// What households and the office say about a ring: consent, decline and cancel.
import tasks
import server/scenarios { CommandResult, Peers, run_command, wait, write_file }
import /src/fake_registers { FakeRegisters }
import /src/main { in_office }
import /src/samples
import ./helpers/mishaps { reserve_in_part }
import ./helpers/offices {
  Member, give_consents, in_january, sample_names, with_consents, with_recorded_pairs, write_list,
}
import ./helpers/records { SavedRing, read_record, stopped_by_office, write_record }
import ./helpers/wording { aigner_move, berger_move, celik_move, error_exit, ready }

with scenarios
with Peers = FakeRegisters {}

// ## Before the decision

test "consents are collected one by one, and may be repeated" {
  in_office(() => {
    _ = run_command("propose")
    first = run_command("consent 1 berger")
    expect first.stdout
      == "Ring 1 awaits consent by 2027-03-15, to move on 2027-06-01.\n"
        + "{aigner_move}: consent awaited\n{berger_move}: consent given\n{celik_move}: consent awaited\n"
    expect run_command("consent 1 berger") == first
    expect run_command("consent 1 nobody")
      == error_exit(1, "ring 1 wasn't changed: the household isn't in it")
  })
}

test "consents that are entered at the same time are all kept" {
  in_office(() => {
    _ = run_command("propose")
    _ = simulate(only: [], () => tasks.map(sample_names, name => run_command("consent 1 {name}")))
    expect run_command("status").stdout == "{ready(1)}\n"
  })
}

test "the deadline ends at midnight in Vienna" {
  in_office(() => {
    _ = run_command("propose")
    wait(24h * 14 + 13h + 50m)
    expect run_command("consent 1 aigner").exit_code == 0
    wait(20m)
    expect run_command("consent 1 berger")
      == error_exit(1, "ring 1 wasn't changed: its deadline has passed")
  })
}

test "the deadline follows Vienna's summer time" {
  in_office(() => {
    wait(24h * 31)
    expect run_command("propose").stdout.starts_with("Ring 1 awaits consent by 2027-04-15")
    wait(24h * 14 + 12h + 50m)
    expect run_command("consent 1 aigner").exit_code == 0
    expect run_command("commit").stdout == "No ring is ready to commit.\n"
    wait(20m)
    expect run_command("consent 1 berger").exit_code == 1
  })
}

test "a household that withdraws dissolves the ring, and frees the others" {
  in_office(() => {
    _ = run_command("propose")
    give_consents(1, ["berger"])
    expect run_command("decline 1 berger")
      == CommandResult { stdout: "Ring 1 is dissolved: berger declined.\n" }
    expect run_command("consent 1 berger")
      == error_exit(1, "ring 1 wasn't changed: it has been given up")
    expect run_command("check").stdout == "3 of 3 could move on 2027-06-01.\n"
    expect run_command("propose").stdout == "No ring was found.\n"
  })
}

test "the office can cancel a ring, and its reason is kept" {
  in_office(() => {
    _ = run_command("propose")
    _ = run_command("cancel 1 'water damage in M2'")
    expect run_command("status").stdout
      == "Ring 1 is dissolved: the office canceled it (water damage in M2).\n"
    expect run_command("propose").stdout == "No ring was found.\n"
  })
}

test "an overdue ring takes no consent, but can be canceled, which pauses its moves" {
  households = "a1,2025-01-01,2,2015-01-01,0,municipal,M1,1,2,no,500,2,2,no,600,2,\n"
    + "b1,2025-01-01,2,2015-01-01,0,cooperative,C1,2,2,no,500,2,2,no,600,1,\n"
  overdue = SavedRing {
    proposed: "2026-12-01",
    deadline: "2027-01-05",
    moving_day: "2027-04-01",
    stage: `"consenting"`,
    consents: ["given", "awaited"],
    standings: ["unasked", "unasked"],
  }

  in_january(households, "", () => {
    write_record([overdue])
    expect run_command("consent 1 b1")
      == error_exit(1, "ring 1 wasn't changed: its deadline has passed")
    expect run_command("cancel 1 'water damage'")
      == CommandResult { stdout: "Ring 1 is dissolved: the office canceled it (water damage).\n" }
    expect run_command("find") == CommandResult { stdout: "No ring was found.\n" }
  })
}

// ## Declining a ring that has been given up

test "a household that declines after another isn't offered that home again" {
  households = "aigner,2026-01-10,4,2019-05-01,0,municipal,M1,10,2,no,480,4,5,no,900,,\n"
    + "berger,2026-02-10,2,1998-09-01,0,cooperative,C1,22,4,no,820,2,3,yes,700,2 20,\n"
    + "celik,2026-03-10,1,2015-01-01,0,municipal,M2,20,3,yes,610,1,2,no,500,10,\n"
  later = "jung,2026-09-01,4,2019-05-01,0,municipal,M9,10,2,no,480,4,5,no,900,,\n"
    + "kern,2026-10-01,1,2015-01-01,0,municipal,M8,20,3,yes,610,1,2,no,500,10,\n"
  in_january(households, "", () => {
    _ = run_command("propose")
    write_file("applications.csv", samples.header + households + later)
    for name in ["aigner", "berger"] {
      expect run_command("decline 1 {name}")
        == CommandResult { stdout: "Ring 1 is dissolved: aigner declined.\n" }
    }

    expect run_command("find").stdout
      == "A ring of 3 could move on 2027-05-01.\n"
        + "  berger: cooperative C1 -> municipal M8 (district 20, 3 rooms, step-free, €610.00)\n"
        + "  kern: municipal M8 -> municipal M9 (district 10, 2 rooms, €480.00)\n"
        + "  jung: municipal M9 -> cooperative C1 (district 22, 4 rooms, €820.00)\n"
  })
}

// Whether this member of the sample's ring would be offered its move again, were that home empty.
fn is_offered_again(member: Member) -> Bool {
  rows = samples.sheet.lines()[1..]
  home = rows[(member + 1) % 3].split(',').list()[5..11].join(",")
  write_file("applications.csv", "{samples.header}{rows[member]}\n")
  write_list("{home},2027-01-01\n")
  run_command("find").stdout.starts_with("A chain of 1")
}

test "a stopped ring keeps its obstacle and each later decline, even through a postponement" {
  with_consents(() => {
    reserve_in_part()
    _ = run_command("decline 1 aigner")
    stopped = run_command("status 1")
    expect stopped.stdout.starts_with("Ring 1 is stopped: aigner declined.")
    expect run_command("decline 1 berger") == stopped

    record = read_record()
    for name in ["aigner", "berger"] { expect run_command("decline 1 {name}") == stopped }
    expect run_command("decline 1 jung")
      == error_exit(1, "ring 1 wasn't changed: the household isn't in it")
    expect read_record() == record

    expect run_command("postpone 1 2027-07-01").exit_code == 0
    expect run_command("commit").stdout == "Ring 1 is dissolved: aigner declined.\n"
    expect not is_offered_again(0) and not is_offered_again(1) and is_offered_again(2)
  })
}

test "declining a dissolved ring leaves alone a later ring that has the same move" {
  with_consents(() => {
    wait(24h * 15)
    _ = run_command("commit")
    later = run_command("propose")
    expect run_command("decline 1 berger")
      == CommandResult { stdout: "Ring 1 is dissolved: it wasn't committed by its deadline.\n" }
    expect later.stdout.contains(berger_move) and run_command("status 2") == later
  })
}

test "a ring that has a confirmation, or may yet get one, can't be declined" {
  (stage, first, second, reason) = each(
    (`"decided"`, "asked", "asked", "it has already been decided"),
    (`"complete"`, "confirmed", "confirmed", "it has already been decided"),
    (stopped_by_office, "confirmed", "asked", "it has been given up"),
    (`{"releasing": "moving_day_passed"}`, "released", "asked", "it has been given up"),
    (
      `{"releasing": {"refused": [{"register": "municipal", "apartment": "M1"}, "damp"]}}`,
      "released",
      "asked",
      "it has been given up",
    ),
  )
  with_recorded_pairs([SavedRing { stage, standings: [first, second] }], () => {
    expect run_command("decline 1 a1") == error_exit(1, "ring 1 wasn't changed: {reason}")
    expect read_record().count(`"given"`) == 2
  })
}

type Ending = none_yet | cancel | expire | fail_last_look | be_refused

// Has the sample's ring given up. It stays stopped if the registers keep its holds.
fn give_up(ending: Ending, keeps_holds: Bool) {
  match ending {
    :none_yet => return
    :cancel => _ = run_command("cancel 1 damp")
    :expire => wait(24h * 15)
    :fail_last_look => write_file("applications.csv", samples.header)
    :be_refused => Peers.refuses.add("M2")
  }

  Peers.keeps_holds = keeps_holds
  _ = run_command("commit")
  Peers.keeps_holds = false
}

test "however a ring ends and whoever declines it, each such move waits out its pause" (
  ending: Ending,
  declining: [Member; 3],
  is_reserving: Bool,
  keeps_holds: Bool,
) {
  set_time_limit(120s)
  with_consents(() => {
    if is_reserving { reserve_in_part() }

    // Until it's released, a ring that a register has refused may yet have a confirmation.
    give_up(ending, keeps_holds and ending is not :be_refused)
    for member in declining {
      expect run_command("decline 1 {sample_names[member]}") == run_command("status 1")
    }

    _ = run_command("commit")
    wait(24h * if ending is :expire { 179 } else { 194 })  // This is the pause's last day.
    for member in declining { expect not is_offered_again(member) }

    wait(24h)
    for member in declining { expect is_offered_again(member) }
  })
}
