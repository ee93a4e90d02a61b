// What each command does.
import io
import uuid
import ./commit
import ./history { History }
import ./ledger
import ./office
import ./planning
import ./registers
import ./report { Verdict }
import ./ring { Number, Refusal, Ring }

// A request that the rings, as they stand, don't allow.
pub data Refused { reason: Text }

pub Refused is Shown {
  fn text(self) -> Text { @reason }
}

pub fn check_applications() {
  files = office.load()
  schedule = files.schedule(office.today())
  past = History(ledger.read_rings())
  var eligible = 0
  for application in files.applications {
    if planning.why_left_out(application, files.rules, past, schedule) is some(reason) {
      Console.print("{application.household} is left out: {reason}.")
    } else {
      eligible += 1
    }
  }

  Console.print("{eligible} of {files.applications.size} could move on {schedule.moving_day}.")
}

pub fn find() {
  files = office.load()
  schedule = files.schedule(office.today())
  swaps = planning.find_swaps(files, History(ledger.read_rings()), schedule)
  if swaps.is_empty() { Console.print("No ring was found.") }
  for swap in swaps { Console.print(report.possible_ring(swap, schedule)) }
}

pub fn propose() {
  var records = ledger.open()
  files = office.load()
  schedule = files.schedule(office.today())
  swaps = planning.find_swaps(files, History(records.rings), schedule)
  if swaps.is_empty() { return Console.print("No ring was found.") }

  var proposed = List<Ring>()
  for at, swap in swaps {
    key = "{uuid.v4(Random.bytes(16))}"
    proposed.push(Ring(records.rings.size + at + 1, key, swap, schedule))
  }

  records.add(proposed)
  for each in proposed { Console.print(report.describe(each)) }
}

pub fn status(number: Number?) {
  rings = ledger.read_rings()
  if number is some(chosen) {
    return Console.print(report.describe(numbered(rings, chosen)))
  }

  if rings.is_empty() { Console.print("No ring has been proposed.") }
  for each in rings { Console.print(report.headline(each)) }
}

pub fn consent(number: Number, household: Str) {
  change_ring(number, (edit chosen) => chosen.consent(household, office.today()))
}

pub fn decline(number: Number, household: Str) {
  change_ring(number, (edit chosen) => chosen.decline(household))
}

pub fn cancel(number: Number, reason: Str) {
  change_ring(number, (edit chosen) => chosen.call_off(:canceled(reason)))
}

fn change_ring(number: Number, change: fn(edit Ring) fails Refusal) {
  var records = ledger.open()
  var chosen = numbered(records.rings, number)
  change(edit chosen) catch refusal {
    fail Refused { reason: "ring {number} wasn't changed: {refusal.reason}" }
  }

  records.update(chosen)
  Console.print(report.describe(chosen))
}

// Commits this ring, or else every ring that's due. Returns the worst of their verdicts.
pub fn commit_rings(number: Number?) -> Verdict {
  both = registers.connect()
  var records = ledger.open()
  var due = if number is some(chosen) {
    [numbered(records.rings, chosen)]
  } else {
    records.rings.filter(is_due)
  }

  if due.is_empty() { Console.print("No ring is ready to commit.") }

  // A decided ring's holds are running out, so it goes first.
  due.sort_by(each => each.stage is not :decided)

  var worst = Verdict.complete
  for edit each in due {
    if commit.advance(edit records, edit each, both) is some(holdup) {
      io.print_error("rings: ring {each.number} is held up: {holdup}")
    }

    Console.print(report.describe(each))
    verdict = report.verdict(each)
    if verdict.exit_code > worst.exit_code { worst = verdict }
  }

  worst
}

fn is_due(ring: Ring) -> Bool {
  ring.is_open() and (ring.stage is not :consenting or ring.has_all_consents())
}

fn numbered(rings: [Ring], number: Number) -> Ring {
  rings.get(number - 1) else fail Refused { reason: "there's no ring {number}" }
}
