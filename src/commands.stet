// What each command does, except for `commit`, which has a module of its own.
import time { Date }
import uuid
import ./eligibility { Schedule }
import ./empty_homes { EmptyHome }
import ./history { History }
import ./ledger { Ledger }
import ./office { Office }
import ./planning
import ./record
import ./report
import ./ring { Number, Rejection, Ring }
import ./swap { Swap }

// A request that the rings, as they stand, don't allow.
pub data Rejected { reason: Text }

pub Rejected is Shown {
  fn text(self) -> Text { @reason }
}

// What `check`, `find` and `propose` go by, apart from the record.
data Round {
  files: Office,
  today: Date,
  schedule: Schedule,      // of a ring that's proposed today
  list: List<EmptyHome>?,  // none if the office keeps no list
}

fn load_round() -> Round {
  files = office.load()
  today = office.today()
  Round { files, today, schedule: files.schedule(today), list: office.load_list_if_any() }
}

fn Round.find_swaps(self, recorded: [Ring]) -> List<Swap> {
  planning.find_swaps(@files, History(recorded), @today, @schedule.moving_day, @list else [])
}

pub fn check() {
  round = load_round()
  past = History(record.load())
  check_households(round, past)
  check_empty_homes(round, past)
}

fn check_households(round: Round, past: History) {
  Round { files, today, schedule, .. } = round
  var eligible = 0
  for application in files.applications {
    why = planning.why_left_out(application, files.rules, past, today, schedule.moving_day)
    if why is some(reason) {
      Console.print("{application.household} is left out: {reason}.")
    } else {
      eligible += 1
    }
  }

  Console.print("{eligible} of {files.applications.size} could move on {schedule.moving_day}.")
}

fn check_empty_homes(round: Round, past: History) {
  homes = round.list else return
  tenants = round.files.tenants()
  var offered = 0
  for listed in homes {
    why = planning.why_not_offered(listed, tenants, past, round.today, round.schedule.moving_day)
    if why is some(reason) {
      Console.print("{listed.home.address} is left out: {reason}.")
    } else {
      offered += 1
    }
  }

  Console.print("{offered} of {homes.size} empty homes could be offered.")
}

pub fn find() {
  round = load_round()
  swaps = round.find_swaps(record.load())
  if swaps.is_empty() { Console.print("No ring was found.") }
  for swap in swaps { Console.print(report.possible_ring(swap, round.schedule)) }
}

pub fn propose() {
  // Nobody is asked to consent to a ring that a crash could lose.
  claim before report.describe(shown) { last Ledger.add(_, saved) returned _ and saved.has(shown) }

  var records = ledger.open()
  round = load_round()
  var proposed = List<Ring>()
  for at, swap in round.find_swaps(records.rings) {
    key = "{uuid.v4(Random.bytes(16))}"
    proposed.push(Ring(records.rings.size + at + 1, key, swap, round.schedule))
  }

  if not proposed.is_empty() { records.add(proposed) }
  records.end_turn()

  if proposed.is_empty() { Console.print("No ring was found.") }
  for each in proposed { Console.print(report.describe(each)) }
}

pub fn status(number: Number?) {
  rings = record.load()
  if number is some(chosen) {
    return Console.print(report.describe(numbered(rings, chosen)))
  }

  if rings.is_empty() { Console.print("No ring has been proposed.") }
  for each in rings { Console.print(report.headline(each)) }
}

pub fn consent(number: Number, household: Str) {
  claim before Ring.consent(_, given_by, day) {
    given_by == household and last office.today returned day
  }

  change_ring(number, (edit chosen) => chosen.consent(household, office.today()))
}

pub fn decline(number: Number, household: Str) {
  change_ring(number, (edit chosen) => chosen.decline(household))
}

pub fn cancel(number: Number, reason: Str) {
  change_ring(number, (edit chosen) => chosen.call_off(:canceled(reason)))
}

pub fn postpone(number: Number, day: Date) {
  claim before Ring.postpone(_, to, today) { to == day and last office.today returned today }

  change_ring(number, (edit chosen) => chosen.postpone(day, office.today()))
}

fn change_ring(number: Number, change: fn(edit Ring) fails Rejection) {
  // A consent, a withdrawal or a new day is on disk before staff are told of it.
  claim before report.describe(shown) { last Ledger.update(_, saved) returned _ and saved == shown }

  // A rejected request changes nothing in the record.
  claim if fails Rejected(_) { Ledger.update never called }

  var records = ledger.open_promptly()
  var chosen = numbered(records.rings, number)
  change(edit chosen) catch rejection {
    fail Rejected { reason: "ring {number} wasn't changed: {rejection.reason()}" }
  }

  records.update(chosen)
  records.end_turn()
  Console.print(report.describe(chosen))
}

pub fn numbered(rings: [Ring], number: Number) -> Ring {
  claim succeeds == (number <= rings.size)
  claim if succeeds { result == rings[number - 1] }

  rings.get(number - 1) else fail Rejected { reason: "there's no ring {number}" }
}
