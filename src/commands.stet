// What each command does.
import io
import time { Date }
import uuid
import ./handover
import ./eligibility { Schedule }
import ./empty_homes { EmptyHome }
import ./history { History }
import ./housing { Address, Id, Register }
import ./ledger { Ledger }
import ./office
import ./planning
import ./registers { Registers }
import ./report { Verdict }
import ./review
import ./ring { Number, Refusal, Ring }

// A request that the rings, as they stand, don't allow.
pub data Refused { reason: Text }

pub Refused is Shown {
  fn text(self) -> Text { @reason }
}

// An error with the record that ended a commit, and whether one of its rings is partly confirmed.
pub data Halted { problem: Text, is_partly_confirmed: Bool }

pub Halted is Shown {
  fn text(self) -> Text { @problem }
}

pub fn check_applications() {
  files = office.load()
  schedule = files.schedule(office.today())
  list = office.load_list_if_any()
  past = History(ledger.read_rings())
  var eligible = 0
  for application in files.applications {
    if planning.why_left_out(application, files.rules, past, schedule) is some(reason) {
      Console.print("{application.household} is left out: {reason}.")
    } else {
      eligible += 1
    }
  }

  Console.print("{eligible} of {files.applications.size} could move on {schedule.moving_day}.")
  if list is some(homes) { check_empty_homes(homes, files.tenants(), past, schedule) }
}

fn check_empty_homes(
  homes: [EmptyHome],
  tenants: Map<Address, Id>,
  past: History,
  schedule: Schedule,
) {
  var offered = 0
  for listed in homes {
    if planning.why_not_offered(listed, tenants, past, schedule) is some(reason) {
      Console.print("{listed.home.address} is left out: {reason}.")
    } else {
      offered += 1
    }
  }

  Console.print("{offered} of {homes.size} empty homes could be offered.")
}

pub fn find() {
  files = office.load()
  schedule = files.schedule(office.today())
  list = office.load_list_if_any() else []
  swaps = planning.find_swaps(files, History(ledger.read_rings()), schedule, list)
  if swaps.is_empty() { Console.print("No ring was found.") }
  for swap in swaps { Console.print(report.possible_ring(swap, schedule)) }
}

pub fn propose() {
  // Nobody is asked to consent to a ring that a crash could lose.
  claim before report.describe(shown) { last Ledger.add(_, saved) returned _ and saved.has(shown) }

  var records = ledger.open()
  files = office.load()
  schedule = files.schedule(office.today())
  list = office.load_list_if_any() else []
  swaps = planning.find_swaps(files, History(records.rings), schedule, list)
  var proposed = List<Ring>()
  for at, swap in swaps {
    key = "{uuid.v4(Random.bytes(16))}"
    proposed.push(Ring(records.rings.size + at + 1, key, swap, schedule))
  }

  if not proposed.is_empty() { records.add(proposed) }
  records.end_turn()

  if proposed.is_empty() { Console.print("No ring was found.") }
  for each in proposed { Console.print(report.describe(each)) }
}

pub fn status(number: Number?) {
  rings = ledger.read_rings()
  if number is some(chosen) {
    return Console.print(report.describe(numbered(rings, chosen)))
  }

  if rings.is_empty() { Console.print("No ring has been proposed.") }
  for each in rings { Console.print(report.headline(each)) }
}

pub fn consent(number: Number, household: Str) {
  claim before Ring.consent(_, given_by, day) {
    given_by == household and last office.today returned day
  }

  change_ring(number, (edit chosen) => chosen.consent(household, office.today()))
}

pub fn decline(number: Number, household: Str) {
  change_ring(number, (edit chosen) => chosen.decline(household))
}

pub fn cancel(number: Number, reason: Str) {
  change_ring(number, (edit chosen) => chosen.call_off(:canceled(reason)))
}

pub fn postpone(number: Number, day: Date) {
  claim before Ring.postpone(_, to, today) { to == day and last office.today returned today }

  change_ring(number, (edit chosen) => chosen.postpone(day, office.today()))
}

fn change_ring(number: Number, change: fn(edit Ring) fails Refusal) {
  // A consent, a withdrawal or a new day is on disk before staff are told of it.
  claim before report.describe(shown) { last Ledger.update(_, saved) returned _ and saved == shown }

  // A refused request changes nothing in the record.
  claim if fails Refused(_) { Ledger.update never called }

  var records = ledger.open_promptly()
  var chosen = numbered(records.rings, number)
  change(edit chosen) catch refusal {
    fail Refused { reason: "ring {number} wasn't changed: {refusal.reason()}" }
  }

  records.update(chosen)
  records.end_turn()
  Console.print(report.describe(chosen))
}

// Commits this ring, or else every ring that's due. Returns the worst of their verdicts.
pub fn commit_rings(number: Number?) -> Verdict {
  // No ring ends up worse than the result says, and the result is some ring's, unless all is well.
  claim if succeeds {
    every review_and_advance(_, ended, _) returned _ {
      report.verdict(ended).exit_code <= result.exit_code
    }
  }

  claim if succeeds and result is not :complete {
    any review_and_advance(_, ended, _) returned _ { report.verdict(ended) == result }
  }

  // Unless one ring is named, none that was interrupted or has every consent is passed over.
  claim if succeeds and number is none {
    any ledger.open returned found {
      every waiting in found.rings {
        if is_ready(waiting) {
          any review_and_advance(_, ended, _) returned _ { ended.number == waiting.number }
        }
      }
    }
  }

  // Whoever is waiting goes before each ring, which is then taken up as the record has it.
  claim before review_and_advance(current, taken, _) {
    Ledger.give_way returned _
      and taken == current.rings[taken.number - 1]
      and after review_and_advance returned _ { Ledger.give_way returned _ }
  }

  // Once a register's silence has left a ring decided, no undecided ring with a home there goes on.
  claim before handover.advance(_, going, _) {
    every handover.advance(_, left, _) returned holdup {
      if going.is_undecided() and left.stage is :decided and holdup is some(:no_answer(silences)) {
        every silence in silences {
          going.swap.empty_home?.address.register != silence.register
            and every member in going.swap.members {
              member.home.address.register != silence.register
            }
        }
      }
    }
  }

  // An error doesn't hide a ring that this run's answers have left partly confirmed.
  claim every review_and_advance(_, ended, _) returned _ {
    if fails Halted(halted) and report.verdict(ended) is :partly_confirmed {
      halted.is_partly_confirmed
    }
  }

  claim every review_and_advance(_, ended, _) failed _ {
    if report.verdict(ended) is :partly_confirmed { fails Halted { is_partly_confirmed: true, .. } }
  }

  both = registers.connect()
  var warned = Set<Number>()  // the rings that have been printed as partly confirmed
  var records = ledger.open() catch e {
    recorded = ledger.read_rings() catch _ { fail e }
    fail halt("{e}", recorded, due_numbers(recorded, number), warned)
  }

  due = due_numbers(records.rings, number)
  if due.is_empty() {
    records.end_turn()
    Console.print("No ring is ready to commit.")
    return :complete
  }

  var worst = Verdict.complete, outages = List<Outage>()
  for at in 0..due.size {
    invariant every i in 0..at {
      any review_and_advance(_, ended, _) returned _ { ended.number == due[i] }
    }

    invariant are_noted(outages)
    invariant every review_and_advance(_, ended, _) returned _ {
      if report.verdict(ended) is :partly_confirmed { not warned.is_empty() }
    }

    records.give_way() catch e {
      records.end_turn()
      fail halt("{e}", records.rings, due, warned)
    }

    var each = numbered(records.rings, due[at])
    holdup = review_and_advance(edit records, edit each, both, edit outages) catch e {
      records.end_turn()

      // It may have confirmations that the record lacks.
      if report.verdict(each) is :partly_confirmed { print_outcome(each, edit warned) }
      fail halt("{e}", records.rings, due, warned)
    }

    records.end_turn()
    if holdup is some(why) {
      io.print_error("rings: ring {each.number} is held up: {why}")
    }

    print_outcome(each, edit warned)
    verdict = report.verdict(each)
    if verdict.exit_code > worst.exit_code { worst = verdict }
  }

  worst
}

fn print_outcome(ring: Ring, edit warned: Set<Number>) {
  claim warned.is_empty()
    == ((old warned).is_empty() and report.verdict(ring) is not :partly_confirmed)

  Console.print(report.describe(ring))
  _ = Stdout.flush()  // If output was lost, the program says so as it exits.
  if report.verdict(ring) is :partly_confirmed { warned.add(ring.number) }
}

// Prints the due rings that the record has as partly confirmed, so that the error can't hide them.
fn halt(take problem: Text, recorded: [Ring], due: [Number], take warned: Set<Number>) -> Halted {
  claim result.is_partly_confirmed
    == (not (old warned).is_empty() or any each in recorded {
      due.has(each.number) and report.verdict(each) is :partly_confirmed
    })

  for each in recorded {
    if report.verdict(each) is :partly_confirmed
        and due.has(each.number)
        and not warned.has(each.number) {
      print_outcome(each, edit warned)
    }
  }

  Halted { problem, is_partly_confirmed: not warned.is_empty() }
}

// The rings that a commit is to take up, in order.
fn due_numbers(rings: [Ring], named: Number?) -> List<Number> {
  claim if named is none {
    every waiting in rings { not is_ready(waiting) or result.has(waiting.number) }
  }

  if named is some(chosen) { return [chosen] }

  // A decided ring's holds are running out, so it goes first.
  var due = rings.filter(is_due)
  prove every waiting in rings { not is_ready(waiting) or due.has(waiting) }
  due.sort_by(each => each.stage is not :decided)
  prove every waiting in rings { not is_ready(waiting) or due.has(waiting) }
  due.map(each => each.number)
}

spec fn is_ready(ring: Ring) -> Bool {
  ring.stage is :reserving | :decided | :releasing(_)
    or (ring.stage is :consenting and (ring.has_all_consents() or ring.has_outdated_reservation()))
}

fn is_due(ring: Ring) -> Bool {
  // A ring that was interrupted, has every consent or has reservations to release is always taken
  // up.
  claim if ring.stage is :reserving | :decided | :releasing(_) { result }
  claim if ring.stage is :consenting and ring.has_all_consents() { result }
  claim if ring.stage is :consenting and ring.has_outdated_reservation() { result }

  if ring.stage is not :consenting { return ring.is_open() }
  ring.has_all_consents()
    or ring.has_outdated_reservation()
    or office.today() > ring.schedule.deadline
}

// A register whose silence has left this ring half done. For the rest of the run, no other ring
// with a home there is begun, since it would likely end up the same.
data Outage { register: Register, ring: Number }

fn Outage.explain(self) -> Text {
  "the {@register.name} register gave no answer for ring {@ring}, which is unfinished"
}

// Whether these have every register whose silence has left a ring decided so far.
spec fn are_noted(outages: [Outage]) -> Bool {
  every handover.advance(_, left, _) returned holdup {
    if left.stage is :decided and holdup is some(:no_answer(silences)) {
      every silence in silences {
        any outage in outages { outage.register == silence.register }
      }
    }
  }
}

// If the ring is left open, this says why.
fn review_and_advance(
  edit records: Ledger,
  edit ring: Ring,
  both: Registers,
  edit outages: List<Outage>,
) -> Text? {
  // A ring that isn't decided yet goes on only if it has just passed its review.
  claim before handover.advance(_, going, _) {
    if going.stage is :consenting | :reserving {
      last review.obstacle(reviewed, _, day, _, _) returned none
        and reviewed == going
        and last office.today returned day
    }
  }

  // An outage that this ring meets is noted, and none is forgotten.
  claim if succeeds {
    are_noted(outages) and every outage in old outages { outages.has(outage) }
  }

  // The files are read for this ring, since the ones before it may have taken a long time.
  claim before review.obstacle(_, against, _, _, _) { last office.load returned against }
  claim before review.obstacle(reviewed, _, _, list, recorded) {
    recorded == old records.rings
      and if reviewed.swap.is_chain() { last office.load_list returned found and found == list }
  }

  // A decided ring doesn't need them, so a mistake in one can't keep it from being finished.
  if ring.is_undecided() {
    outage =
      outages.first_where(each => ring.swap.has_home_in(each.register)).map(each => each.explain())
    (files, list) = (office.load(), list_for(ring)) catch e {
      unchecked = "it can't be checked against the office's files ({e})"
      return if outage is some(why) { "{why}, and {unchecked}" } else { unchecked }
    }

    if review.obstacle(ring, files, office.today(), list, records.rings) is some(obstacle) {
      ring.call_off(obstacle) catch _ { panic("an undecided ring can be called off") }
    } else if outage is not none {
      return outage
    }
  }

  holdup = try handover.advance(edit records, edit ring, both)
  if ring.stage is :decided and holdup is :no_answer(silences) {
    outages.append(silences.map(silence => Outage {
      register: silence.register,
      ring: ring.number,
    }))
  }

  handover.explain(holdup)
}

// Only a chain needs the list, so a missing or unreadable one holds up no other ring.
fn list_for(ring: Ring) -> List<EmptyHome> {
  if ring.swap.is_chain() { office.load_list() } else { [] }
}

fn numbered(rings: [Ring], number: Number) -> Ring {
  claim succeeds == (number <= rings.size)
  claim if succeeds { result == rings[number - 1] }

  rings.get(number - 1) else fail Refused { reason: "there's no ring {number}" }
}
