import json
import ./ring { Rejection }
import ./samples { chain_of, date, ring_of, schedule }

fn proposed() -> Ring { ring_of(1, [("a", "A"), ("b", "B"), ("c", "C")]) }

// Each ring that one step can make of this one.
fn next_states(ring: Ring) -> List<Ring> {
  var states = List<Ring>()
  for at, member in ring.swap.members {
    states.push(after(ring, (edit next) => next.consent(member.household, schedule().proposed)))
    states.push(after(ring, (edit next) => next.decline(member.household)))
  }

  for at, reservation in ring.reservations {
    if reservation.standing is :asked {
      states.push(after(ring, (edit next) => next.note_confirmed(at)))
      states.push(after(ring, (edit next) => next.note_released(at)))
    }
  }

  states.push(after(ring, (edit next) => next.call_off(:canceled("damp"))))
  states.push(after(ring, (edit next) => next.postpone(date("2027-07-01"), schedule().proposed)))
  if can_prepare(ring) { states.push(after(ring, (edit next) => next.prepare())) }

  if ring.stage is :reserving | :decided and ring.former_day is none {
    states.push(after(ring, (edit next) => next.decide()))
    if not ring.has_confirmation() {
      states.push(after(ring, (edit next) => next.give_up(:moving_day_passed)))
    }
  }

  states
}

fn can_prepare(ring: Ring) -> Bool {
  ring.has_all_consents()
    and ring.stage is :consenting | :reserving | :decided
    and not ring.has_outdated_reservation()
}

fn after(ring: Ring, step: fn(edit Ring) fails Rejection) -> Ring {
  var next = copy ring
  step(edit next) catch _ { expect next == ring }
  expect next.follows(ring)
  next
}

// Every state that a ring of three or a chain of two can reach with up to two attempts at each
// reservation, and one postponement. Both have three changes.
fn all_states() -> List<Ring> {
  var states: List<Ring> = [proposed(), chain_of(1, "E", [("a", "A"), ("b", "B")])]
  var seen = Set<Text>(), at = 0
  while at < states.size {
    for next in next_states(states[at]) {
      if next.reservations.any(each => each.attempt > 2) { continue }
      if seen.add(json.encode(next)) { states.push(next) }
    }

    at += 1
  }

  states
}

test "in every state, the words agree with the reservations, and the ring can be read back" {
  for ring in all_states() {
    confirmed = ring.reservations.count(each => each.standing is :confirmed)
    text = describe(ring)

    // Confirmations that registers make by themselves don't complete a ring that was called off, or
    // postponed from their day.
    is_outdated = ring.former_day is not none
    is_called_off =
      ring.consents.has(:refused) or ring.stage is :releasing(:canceled(_)) or is_outdated
    is_complete = confirmed == 3 and not is_called_off
    expect text.contains("complete") == is_complete
    expect text.contains("PARTLY CONFIRMED, with {confirmed} of 3")
      == (confirmed > 0 and not is_complete)
    day = if is_outdated { schedule().moving_day } else { ring.schedule.moving_day }
    expect text.count("confirmed for {day}") == confirmed
    if text.contains("dissolved") {
      expect ring.reservations.all(each => each.standing is :unasked | :released)
    }

    expect json.try_decode<Ring>(json.encode(ring)) == ring
  }
}

// Whether commit would end this ring if the registers did all that it asked.
fn can_be_ended(ring: Ring) -> Bool {
  var next = copy ring
  for at in 0..next.reservations.size {
    if next.former_day is not none and next.reservations[at].standing is :asked {
      next.note_released(at)
    }
  }

  if can_prepare(next) { next.prepare() }

  for at in 0..next.reservations.size {
    if next.reservations[at].standing is not :asked { continue }
    if next.stage is :releasing(_) { next.note_released(at) } else { next.note_confirmed(at) }
  }

  not next.is_open()
}

test "in every state, staff are sent to commit only if it can end the ring, and else told why not" {
  for ring in all_states().filter(ring => ring.stage is not :consenting and ring.is_open()) {
    text = headline(ring)
    expect text.contains("Run commit") == can_be_ended(ring)
    expect text.contains("Commit can't finish it") != can_be_ended(ring)
    if ring.stage is :releasing(obstacle) { expect text.contains("stopped: {explain(obstacle)}.") }
  }
}

test "until a ring is decided or stopped, its headline shows its moving day" {
  for ring in all_states().filter(ring => ring.is_undecided() and not ring.has_confirmation()) {
    expect headline(ring).contains("to move on {ring.schedule.moving_day}.")
  }
}

test "a reason can't fake a line of the report" {
  var ring = proposed()
  forged = "damp).\nRing 2 is complete"
  home = copy ring.swap.members[0].home.address
  ring.call_off(each(Obstacle.canceled(forged), Obstacle.refused(home, forged)))
  expect describe(ring).lines().size == 1
}

test "a chain's last line has an ending only once reservations are asked for" {
  var chain = chain_of(1, "E", [("a", "A")])
  chain.consent("a", schedule().proposed)
  expect describe(chain).ends_with(": consent given\n  municipal A is left empty")

  chain.prepare()
  chain.note_confirmed(0)
  expect describe(chain).starts_with("Ring 1 is PARTLY CONFIRMED, with 1 of 2 changes")
  expect describe(chain).ends_with("for 2027-06-01\n  municipal A is left empty: unconfirmed")

  chain.note_confirmed(1)
  expect describe(chain).ends_with("\n  municipal A is left empty: confirmed for 2027-06-01")
}
