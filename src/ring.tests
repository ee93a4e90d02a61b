import ./history { History }
import ./office { Office }
import ./planning
import ./report
import ./samples { households, rules, schedule }

fn consented() -> Ring {
  files = Office { rules: rules(), applications: households() }
  found = planning.find_swaps(files, History([]), schedule().proposed, schedule().moving_day)
  var ring = Ring(1, "key", found[0], schedule())
  for each in households() { ring.consent(each.household, schedule().proposed) }
  ring
}

fn decided() -> Ring {
  var ring = consented()
  ring.prepare()
  ring.decide()
  ring
}

test "a ring is complete only with its last confirmation" {
  var ring = decided()
  for at in 0..2 {
    ring.note_confirmed(at)
    expect report.headline(ring).starts_with("Ring 1 is PARTLY CONFIRMED, with {at + 1} of 3")
  }

  ring.note_confirmed(2)
  expect report.headline(ring) == "Ring 1 is complete. Everyone moves on 2027-06-01."
}

test "a ring that has asked for reservations dissolves only with its last release" {
  var ring = consented()
  ring.prepare()
  ring.decline("celik")
  for at in 0..3 {
    expect report.headline(ring).starts_with("Ring 1 is stopped: celik declined.")
    ring.note_released(at)
  }

  expect report.headline(ring) == "Ring 1 is dissolved: celik declined."
}

test "nobody can call off a decided ring" {
  var ring = decided()
  expect ring.decline("celik") fails :already_decided
  expect ring.call_off(:canceled("oops")) fails :already_decided
  expect ring.stage is :decided and ring.has_all_consents()
}

test "a confirmation that turns up during the release revives the ring, with new ids" {
  var ring = decided()
  ring.give_up(:moving_day_passed)
  ring.note_released(0)
  ring.note_confirmed(1)
  ring.prepare()
  expect ring.stage is :decided
  expect [0, 1, 2].map(at => ring.reservation_id(at)) == ["key-1-2", "key-2-1", "key-3-1"]
}

test "a household that has moved needs a new application" {
  var ring = decided()
  for at in 0..3 { ring.note_confirmed(at) }
  var aigner = copy households()[0]
  expect History([ring]).bar(aigner) == "it was granted a move on 2027-06-01"
  aigner.applied = schedule().moving_day
  expect History([ring]).bar(aigner) is none
}

test "a saved ring whose stage says more than its reservations do can't be read" {
  saved = json.encode(decided())
  expect json.try_decode<Ring>(saved) == decided()
  expect json.try_decode<Ring>(saved.replace(`"decided"`, `"complete"`)) is none
  expect json.try_decode<Ring>(saved.replace(`"given"`, `"awaited"`)) is none
}

test "a ring that's stopped when everything is already released dissolves at once" {
  var ring = consented()
  ring.prepare()
  for at in 0..3 { ring.note_released(at) }
  if each(false, true) { ring.give_up(:moving_day_passed) } else { ring.decline("celik") }
  expect ring.stage is :dissolved(_)
}

test "a ring follows its earlier states, but not its later ones or another ring" {
  var ring = consented()
  var states: List<Ring> = [ring]
  ring.prepare()
  states.push(ring)
  ring.note_released(0)
  ring.note_confirmed(1)
  states.push(ring)
  ring.prepare()
  states.push(ring)
  for at in [0, 2] { ring.note_confirmed(at) }
  states.push(ring)
  for now, later in states {
    for was, earlier in states { expect later.follows(earlier) == (now >= was) }
  }

  var declined = consented()
  declined.decline("celik")
  expect not consented().follows(declined)
  expect not Ring { ..consented(), key: "other" }.follows(consented())
  expect not Ring {
    ..consented(),
    swap: samples.ring_of(1, [("a", "A"), ("b", "B"), ("c", "C")]).swap,
  }.follows(consented())

  later_move = Schedule { ..schedule(), moving_day: samples.date("2027-07-01") }
  expect Ring { ..consented(), schedule: later_move }.follows(consented())
  expect not consented().follows(Ring { ..consented(), schedule: later_move })
  expect not Ring { ..decided(), schedule: later_move }.follows(decided())

  later_deadline = Schedule { ..schedule(), deadline: samples.date("2027-03-16") }
  expect not Ring { ..consented(), schedule: later_deadline }.follows(consented())
}
