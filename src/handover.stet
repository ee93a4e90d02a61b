// Carries a ring through the registers: reserve everything, record the decision, then confirm.
// Every step can be repeated, so finishing after a crash is the same as starting.
import ./ledger { Ledger }
import ./office
import ./registers { Answer, Change, NoAnswer, Registers }
import ./report
import ./ring { Obstacle, Ring }
import ./swap { Member }

// A hold with less than this left might lapse while a confirmation is still being retried.
const safety_margin = 60s

// Enough to release what a postponement has outdated, be refused, find a late confirmation while
// releasing, and reserve and confirm after all.
const max_passes = 4

// Each call that got no answer, since both registers may be silent at once.
pub type Silences = List<NoAnswer> where it.size > 0

// Why a ring can't get any further for now.
pub type Holdup = no_answer(Silences) | blocked(Obstacle) | not_held | not_released | no_consent

// Whether this is the move that the member at this position was asked to consent to. After a
// chain's last member comes the end of that one's tenancy.
spec fn is_move(change: Change, ring: Ring, at: Int) -> Bool {
  members = ring.swap.members
  change.moving_day == ring.schedule.moving_day
    and (if at < members.size {
      change.incoming == members[at].household
    } else {
      change.incoming is none
    })
    and match ring.swap.empty_home {
      none => moves_out(change, members[if at + 1 == members.size { 0 } else { at + 1 }])
      some(empty) if at == 0 => change.outgoing is none and change.address == empty.address
      some(_) => moves_out(change, members[at - 1])
    }
}

spec fn moves_out(change: Change, member: Member) -> Bool {
  change.outgoing == member.household and change.address == member.home.address
}

spec fn is_agreed(change: Change, ring: Ring) -> Bool {
  any at in 0..ring.reservations.size { is_move(change, ring, at) }
}

// Whether this is that member's move, under the id that the ring has for it.
spec fn is_reservation(change: Change, ring: Ring, at: Int) -> Bool {
  0 <= at < ring.reservations.size
    and is_move(change, ring, at)
    and change.id == ring.reservation_id(at)
}

spec fn has_same_ids(ring: Ring, was: Ring) -> Bool {
  every i in 0..ring.reservations.size { ring.reservation_id(i) == was.reservation_id(i) }
}

spec fn names_all(silences: [NoAnswer]) -> Bool {
  every Registers.ask(_, about, _, _) failed _ {
    any silence in silences { silence.register == about.address.register }
  }
}

spec fn accounts_for_silence(holdup: Holdup) -> Bool {
  if holdup is :no_answer(silences) { names_all(silences) } else { Registers.ask never failed }
}

// Takes the ring as far as it will go, and saves it. If it's left open, this says why.
pub fn advance(edit records: Ledger, edit ring: Ring, both: Registers) -> Holdup? {
  // Every call to a register is about one of the ring's moves, on the terms that were consented to.
  claim before Registers.ask(_, sent, _, _) { is_agreed(sent, old ring) }

  // A reservation is recorded as confirmed or released only on its register's word.
  claim before Ring.note_confirmed(noted, at) {
    last Registers.ask(_, about, _, _) returned :confirmed and is_reservation(about, noted, at)
  }

  claim before Ring.note_released(noted, at) {
    last Registers.ask(_, about, _, _) returned :released and is_reservation(about, noted, at)
  }

  // Every register that gave no answer is named.
  claim if succeeds {
    if result is some(:no_answer(silences)) {
      names_all(silences)
    } else {
      Registers.ask never failed
    }
  }

  // What the caller goes on to report has been saved.
  claim if succeeds { last Ledger.update(_, saved) returned _ and saved == ring }

  holdup = run_passes(edit records, edit ring, both)
  records.update(ring)
  holdup
}

fn run_passes(edit records: Ledger, edit ring: Ring, both: Registers) -> Holdup? {
  for _ in 0..max_passes {
    invariant ring.swap == old ring.swap and ring.schedule == old ring.schedule
    invariant Registers.ask never failed

    if not ring.is_open() { return none }

    run_pass(edit records, edit ring, both) catch Holdup(holdup) { return holdup }
  }

  if ring.is_open() { :not_held } else { none }
}

fn run_pass(edit records: Ledger, edit ring: Ring, both: Registers) {
  require ring.is_open()
  claim ring.swap == old ring.swap and ring.schedule == old ring.schedule
  claim if succeeds { Registers.ask never failed }
  claim if fails Holdup(holdup) { accounts_for_silence(holdup) }

  if ring.stage is :releasing(_) or ring.has_outdated_reservation() {
    release_all(edit records, edit ring, both)
  } else {
    reserve_and_confirm(edit records, edit ring, both)
  }
}

pub fn explain(holdup: Holdup) -> Text {
  match holdup {
    :no_answer(silences) => "{silences[silences.size - 1]}"
    :blocked(obstacle) => report.explain(obstacle)
    :not_held => "the registers didn't hold every reservation for long enough"
    :not_released => "a register didn't release its reservation"
    :no_consent => "not every household has consented"
  }
}

// Returns with the ring still open if another pass could help, as when a hold has lapsed.
fn reserve_and_confirm(edit records: Ledger, edit ring: Ring, both: Registers) {
  require ring.stage is :consenting | :reserving | :decided
  proved require not ring.has_outdated_reservation()

  // Nothing is confirmed until the decision has been saved, with every consent.
  claim before Registers.confirm(_, _) {
    last Ledger.update(_, saved) returned _
      and saved.number == old ring.number
      and saved.stage is :decided
      and saved.has_all_consents()
  }

  // Nor until this pass has found every reservation in hand.
  claim before Registers.confirm(_, _) {
    last reserve_all returned found
      and found.size == old ring.swap.change_count()
      and every answer in found { answer is :held(_) | :confirmed }
  }

  // Nor unless, by the clock that was just read, each move is either made or has a minute left.
  claim before Registers.confirm(_, _) {
    last read_clock returned now
      and last reserve_all returned found
      and every i in 0..found.size { is_made_or_held(old ring, i, found[i], now) }
  }

  claim before Registers.confirm(_, _) {
    after Registers.ask(_, _, _, _) returned _ { read_clock called }
  }

  // What's confirmed is the very reservation that was held.
  claim before Registers.confirm(_, sent) {
    any Registers.reserve(_, asked) returned :held(_) { asked == sent }
  }

  // In a chain, nobody's old home is taken until a register has said that their new one is
  // confirmed.
  claim before Registers.confirm(_, sent) {
    last reserve_all returned found and every i, member in (old ring).swap.members {
      if (old ring).swap.is_chain() and sent.outgoing == member.household {
        is_made(old ring, i, found[i])
      }
    }
  }

  // The first setback ends the pass.
  claim before Registers.confirm(_, _) {
    Registers.confirm never failed
      and every Registers.confirm(_, _) returned answer { answer is :confirmed }
  }

  // The ring is given up only if a register refuses, or its moving day has passed.
  claim before Ring.give_up(_, _) {
    Registers.reserve returned :refused(_)
      or (last office.today returned today and today > (old ring).schedule.moving_day)
  }

  // A crash never leaves a reservation that the record doesn't know of, or has for another day.
  claim before Registers.reserve(_, sent) {
    last Ledger.update(_, saved) returned _
      and saved.number == old ring.number
      and saved.has_all_consents()
      and saved.reserved_day() == sent.moving_day
      and any at in 0..saved.reservations.size {
        is_reservation(sent, saved, at) and saved.reservations[at].standing is :asked
      }
  }

  claim if succeeds { Registers.ask never failed }
  claim if fails Holdup(holdup) { accounts_for_silence(holdup) }

  if not ring.has_all_consents() { fail Holdup.no_consent }

  ring.prepare()
  records.update(ring)
  answers = reserve_all(edit ring, both)
  if not ring.is_open() { return }

  if refusal_in(answers, ring) is some(obstacle) {
    if ring.has_confirmation() { fail Holdup.blocked(obstacle) }
    return ring.give_up(obstacle)
  }

  if office.today() > ring.schedule.moving_day and not ring.has_confirmation() {
    return ring.give_up(:moving_day_passed)
  }

  if not are_in_hand(answers, read_clock()) { return }

  ring.decide()
  records.update(ring)
  confirm_all(edit ring, both, answers)
}

spec fn is_made(ring: Ring, at: Int, answer: Answer) -> Bool {
  answer is :confirmed
    or any Registers.confirm(_, made) returned :confirmed { is_move(made, ring, at) }
}

spec fn is_made_or_held(ring: Ring, at: Int, answer: Answer, now: MonotonicTime) -> Bool {
  is_made(ring, at, answer) or (answer is :held(until) and until - now >= 60s)
}

// Returns each reservation's state. If one register is down, the other's holds are still renewed.
fn reserve_all(edit ring: Ring, both: Registers) -> List<Answer> {
  require ring.stage is :reserving | :decided and ring.former_day is none
  claim ring.stage is :reserving | :decided | :complete

  // Each answer is its register's own, unless the change was already known to be confirmed.
  claim if succeeds {
    result.size == ring.reservations.size and every i in 0..result.size {
      ((old ring).reservations[i].standing is :confirmed and result[i] is :confirmed)
        or any Registers.reserve(_, asked) returned answer {
          is_reservation(asked, old ring, i) and answer == result[i]
        }
    }
  }

  // The ring has recorded just the confirmations among those answers, and keeps its ids.
  claim if succeeds {
    every i in 0..result.size {
      (result[i] is :confirmed) == (ring.reservations[i].standing is :confirmed)
    }
  }

  claim has_same_ids(ring, old ring)
  claim if succeeds { Registers.ask never failed }
  claim if fails Holdup(holdup) { accounts_for_silence(holdup) }

  var answers = List<Answer>(), silences = List<NoAnswer>()
  for at in 0..ring.reservations.size {
    invariant ring.swap == old ring.swap and ring.schedule == old ring.schedule
    invariant ring.stage is :reserving | :decided | :complete and ring.former_day is none
    invariant has_same_ids(ring, old ring)
    invariant names_all(silences)
    invariant if silences.is_empty() {
      answers.size == at and every i in 0..at {
        (answers[i] is :confirmed) == (ring.reservations[i].standing is :confirmed)
      }
    }

    invariant every i in at..ring.reservations.size {
      ring.reservations[i] == (old ring).reservations[i]
    }

    invariant if silences.is_empty() {
      answers.size == at and every i in 0..at {
        ((old ring).reservations[i].standing is :confirmed and answers[i] is :confirmed)
          or any Registers.reserve(_, asked) returned answer {
            is_reservation(asked, old ring, i) and answer == answers[i]
          }
      }
    }

    if ring.reservations[at].standing is :confirmed {
      answers.push(:confirmed)
      continue
    }

    answer = both.reserve(change(ring, at)) catch failure {
      spec earlier = silences
      silences.push(failure)
      prove silences[earlier.size].register == change(ring, at).address.register
      prove every i in 0..earlier.size { silences[i] == earlier[i] }
      continue
    }

    note(edit ring, at, answer)
    answers.push(answer)
  }

  if not silences.is_empty() { fail Holdup.no_answer(silences) }
  answers
}

// The first reservation that a register has refused, if there is one.
fn refusal_in(answers: [Answer], ring: Ring) -> Obstacle? {
  claim (result is not none) == any answer in answers { answer is :refused(_) }

  for at, answer in answers {
    if answer is :refused(reason) { return :refused(ring.swap.home(at).address, reason) }
  }

  none
}

// Claims name this, since the HTTP client reads the clock too.
fn read_clock() -> MonotonicTime { Clock.monotonic() }

fn are_in_hand(answers: [Answer], now: MonotonicTime) -> Bool {
  answers.all(
    answer => answer is :confirmed or (answer is :held(until) and until - now >= safety_margin)
  )
}

// Stops at the first setback, since each further confirmation is one more that can't be undone. In
// a chain, that and the order give each household its new home before its old one is taken.
fn confirm_all(edit ring: Ring, both: Registers, answers: [Answer]) {
  for at in 0..ring.reservations.size {
    invariant ring.swap == old ring.swap and ring.schedule == old ring.schedule
    invariant has_same_ids(ring, old ring)
    invariant every i in at..ring.reservations.size {
      ring.reservations[i] == (old ring).reservations[i]
    }

    invariant Registers.ask never failed
    invariant every i in 0..at {
      (old ring).reservations[i].standing is :confirmed
        or any Registers.confirm(_, made) returned :confirmed { is_move(made, old ring, i) }
    }

    if ring.reservations[at].standing is :confirmed { continue }
    if not are_in_hand(answers[at..], read_clock()) { return }

    answer = both.confirm(change(ring, at)) catch failure { fail Holdup.no_answer([failure]) }
    note(edit ring, at, answer)
    if answer is not :confirmed { return }
  }
}

// Stops at any reservation that is or may be confirmed, since the ring would then need the rest.
fn release_all(edit records: Ledger, edit ring: Ring, both: Registers) {
  // Nothing is released until the ring has been saved as stopped or as postponed, with nothing
  // confirmed.
  claim before Registers.release(_, _) {
    last Ledger.update(_, saved) returned _
      and saved == old ring
      and (saved.stage is :releasing(_) or (saved.is_undecided() and saved.former_day is not none))
      and not saved.has_confirmation()
  }

  claim before Registers.release(_, _) {
    Registers.release never failed
      and every Registers.release(_, _) returned answer { answer is :released }
  }

  claim if succeeds { Registers.ask never failed }
  claim if fails Holdup(holdup) { accounts_for_silence(holdup) }

  proved require ring.stage is :releasing(_)
    or (ring.is_undecided() and ring.former_day is not none)

  if ring.stage is :releasing(obstacle) and ring.has_confirmation() {
    fail Holdup.blocked(obstacle)
  }

  records.update(ring)
  for at in 0..ring.reservations.size {
    invariant ring.swap == old ring.swap and ring.schedule == old ring.schedule
    invariant Registers.ask never failed

    if ring.reservations[at].standing is :released { continue }

    answer = both.release(change(ring, at)) catch failure { fail Holdup.no_answer([failure]) }
    note(edit ring, at, answer)
    if answer is :confirmed { return }
    if answer is not :released { fail Holdup.not_released }
  }
}

fn note(edit ring: Ring, at: Size, answer: Answer) {
  claim every i in 0..ring.reservations.size {
    i == at or ring.reservations[i] == (old ring).reservations[i]
  }

  match answer {
    :confirmed => ring.note_confirmed(at)
    :released => ring.note_released(at)
    :held(_) | :expired | :refused(_) => {}
  }
}

// The tenancy change that gives this member its new home, or that leaves a chain's last home empty.
fn change(ring: Ring, at: Size) -> Change {
  claim is_move(result, ring, at)

  Change {
    id: ring.reservation_id(at),
    address: ring.swap.home(at).address,
    outgoing: ring.swap.giver(at)?.household,
    incoming: ring.swap.members.get(at)?.household,
    moving_day: ring.schedule.moving_day,
  }
}
