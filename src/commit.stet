// The command `commit`. It takes up each ring that's due, in a turn of its own, and reports on it.
// The checks of the last look are in review.stet, and the calls to the registers in handover.stet.
import io
import ./commands { numbered }
import ./empty_homes { EmptyHome }
import ./handover
import ./housing { Register }
import ./ledger { Ledger }
import ./office
import ./record
import ./registers { Registers }
import ./report { Verdict }
import ./review
import ./ring { Number, Ring }

// An error with the record that ended a commit, and whether one of its rings is partly confirmed.
pub data Halted { problem: Text, is_partly_confirmed: Bool }

pub Halted is Shown {
  fn text(self) -> Text { @problem }
}

// Commits this ring, or else every ring that's due. Returns the worst of their verdicts.
pub fn run(number: Number?) -> Verdict {
  // No ring ends up worse than the result says, and the result is some ring's, unless all is well.
  claim if succeeds {
    every review_and_advance(_, ended, _) returned _ {
      report.verdict(ended).exit_code <= result.exit_code
    }
  }

  claim if succeeds and result is not :complete {
    any review_and_advance(_, ended, _) returned _ { report.verdict(ended) == result }
  }

  // Unless one ring is named, none that was interrupted or has every consent is passed over.
  claim if succeeds and number is none {
    any ledger.open returned found {
      every waiting in found.rings {
        if is_ready(waiting) {
          any review_and_advance(_, ended, _) returned _ { ended.number == waiting.number }
        }
      }
    }
  }

  // Whoever is waiting goes before each ring, which is then taken up as the record has it.
  claim before review_and_advance(current, taken, _) {
    Ledger.give_way returned _
      and taken == current.rings[taken.number - 1]
      and after review_and_advance returned _ { Ledger.give_way returned _ }
  }

  // Once a register's silence has left a ring decided, no undecided ring with a home there goes on.
  claim before handover.advance(_, going, _) {
    every handover.advance(_, left, _) returned holdup {
      if going.is_undecided() and left.stage is :decided and holdup is some(:no_answer(silences)) {
        every silence in silences {
          going.swap.empty_home?.address.register != silence.register
            and every member in going.swap.members {
              member.home.address.register != silence.register
            }
        }
      }
    }
  }

  // An error doesn't hide a ring that this run's answers have left partly confirmed.
  claim every review_and_advance(_, ended, _) returned _ {
    if fails Halted(halted) and report.verdict(ended) is :partly_confirmed {
      halted.is_partly_confirmed
    }
  }

  claim every review_and_advance(_, ended, _) failed _ {
    if report.verdict(ended) is :partly_confirmed { fails Halted { is_partly_confirmed: true, .. } }
  }

  both = registers.connect()
  var records = ledger.open() catch e {
    recorded = record.load() catch _ { fail e }
    fail halt("{e}", recorded, due_numbers(recorded, number), Printed {})
  }

  due = due_numbers(records.rings, number)
  if due.is_empty() {
    records.end_turn()
    Console.print("No ring is ready to commit.")
    return :complete
  }

  var printed = Printed {}, outages = List<Outage>()
  for at in 0..due.size {
    invariant every i in 0..at {
      any review_and_advance(_, ended, _) returned _ { ended.number == due[i] }
    }

    invariant has_every_outage(outages)
    invariant every review_and_advance(_, ended, _) returned _ {
      report.verdict(ended).exit_code <= printed.worst.exit_code
    }

    turn = take_up(edit records, due[at], both, edit outages)
    records.end_turn()
    match turn {
      :taken_up(ring, holdup) => {
        if holdup is some(why) {
          io.print_error("rings: ring {ring.number} is held up: {why}")
        }

        printed.print(ring)
      }
      :cut_short(problem, in_hand) => {
        // It may have confirmations that the record lacks.
        if in_hand is some(ring) and report.verdict(ring) is :partly_confirmed {
          printed.print(ring)
        }

        fail halt(problem, records.rings, due, printed)
      }
    }
  }

  printed.worst
}

// ## Reporting

// The rings that a run has printed so far.
type Printed {
  worst: Verdict = :complete,      // This gives the exit code.
  warned_of: Set<Number> = Set(),  // as partly confirmed, so that `halt` doesn't repeat them
}
  claim @warned_of.is_empty() or @worst is :partly_confirmed

fn Printed.print(edit self, ring: Ring) {
  claim @worst == old @worst or @worst == report.verdict(ring)
  claim @worst.exit_code == max((old @worst).exit_code, report.verdict(ring).exit_code)

  Console.print(report.describe(ring))
  _ = Stdout.flush()  // If output was lost, the program says so as it exits.

  verdict = report.verdict(ring)
  if verdict.exit_code > @worst.exit_code { @worst = verdict }
  if verdict is :partly_confirmed { @warned_of.add(ring.number) }
}

// Prints the due rings that the record has as partly confirmed, so that the error can't hide them.
fn halt(take problem: Text, recorded: [Ring], due: [Number], take printed: Printed) -> Halted {
  claim result.is_partly_confirmed
    == ((old printed).worst is :partly_confirmed or any each in recorded {
      due.has(each.number) and report.verdict(each) is :partly_confirmed
    })

  for each in recorded {
    if report.verdict(each) is :partly_confirmed
        and due.has(each.number)
        and not printed.warned_of.has(each.number) {
      printed.print(each)
    }
  }

  Halted { problem, is_partly_confirmed: printed.worst is :partly_confirmed }
}

// ## Which rings are due

// The rings that a commit is to take up, in order.
fn due_numbers(rings: [Ring], named: Number?) -> List<Number> {
  claim if named is none {
    every waiting in rings { not is_ready(waiting) or result.has(waiting.number) }
  }

  if named is some(chosen) { return [chosen] }

  // A decided ring's holds are running out, so it goes first.
  var due = rings.filter(is_due)
  prove every waiting in rings { not is_ready(waiting) or due.has(waiting) }
  due.sort_by(each => each.stage is not :decided)
  prove every waiting in rings { not is_ready(waiting) or due.has(waiting) }
  due.map(each => each.number)
}

// Whether the ring was interrupted, has every consent or has reservations to release.
spec fn is_ready(ring: Ring) -> Bool {
  ring.stage is :reserving | :decided | :releasing(_)
    or (ring.stage is :consenting and (ring.has_all_consents() or ring.has_outdated_reservation()))
}

// An overdue ring is due too, so that it dissolves.
fn is_due(ring: Ring) -> Bool {
  claim if is_ready(ring) { result }

  if ring.stage is not :consenting { return ring.is_open() }
  ring.has_all_consents()
    or ring.has_outdated_reservation()
    or office.today() > ring.schedule.deadline
}

// ## Outages

// A register whose silence has left this ring half done. For the rest of the run, no other ring
// with a home there is begun, since it would likely end up the same.
data Outage { register: Register, ring: Number }

fn Outage.explain(self) -> Text {
  "the {@register.name} register gave no answer for ring {@ring}, which is unfinished"
}

// Whether these have every register whose silence has left a ring decided so far.
spec fn has_every_outage(outages: [Outage]) -> Bool {
  every handover.advance(_, left, _) returned holdup {
    if left.stage is :decided and holdup is some(:no_answer(silences)) {
      every silence in silences {
        any outage in outages { outage.register == silence.register }
      }
    }
  }
}

// ## One ring

// How a ring's turn ended. It's reported only once the record has been let go.
type Turn =
  | taken_up(ring: Ring, holdup: Text?)
  | cut_short(problem: Text, in_hand: Ring?)  // by an error with the record

// Lets anyone who is waiting go first, and then advances the ring as the record has it.
fn take_up(
  edit records: Ledger,
  number: Number,
  both: Registers,
  edit outages: List<Outage>,
) -> Turn {
  records.give_way() catch e { return :cut_short("{e}", none) }

  var ring = numbered(records.rings, number)
  holdup = review_and_advance(edit records, edit ring, both, edit outages) catch e {
    return :cut_short("{e}", ring)
  }

  :taken_up(ring, holdup)
}

// Gives an undecided ring its last look, and takes the ring as far as it will go. If it's left
// open, this says why.
fn review_and_advance(
  edit records: Ledger,
  edit ring: Ring,
  both: Registers,
  edit outages: List<Outage>,
) -> Text? {
  // A ring that isn't decided yet goes on only if it has just passed its review.
  claim before handover.advance(_, going, _) {
    if going.stage is :consenting | :reserving {
      last review.obstacle(reviewed, _, day, _, _) returned none
        and reviewed == going
        and last office.today returned day
    }
  }

  // An outage that this ring meets is noted, and none is forgotten.
  claim if succeeds {
    has_every_outage(outages) and every outage in old outages { outages.has(outage) }
  }

  // The files are read for this ring, since the ones before it may have taken a long time.
  claim before review.obstacle(_, against, _, _, _) { last office.load returned against }
  claim before review.obstacle(reviewed, _, _, list, recorded) {
    recorded == old records.rings
      and if reviewed.swap.is_chain() { last office.load_list returned found and found == list }
  }

  // A decided ring doesn't need them, so a mistake in one can't keep it from being finished.
  if ring.is_undecided() {
    outage =
      outages.first_where(each => ring.swap.has_home_in(each.register)).map(each => each.explain())
    (files, list) = (office.load(), list_for(ring)) catch e {
      unchecked = "it can't be checked against the office's files ({e})"
      return if outage is some(why) { "{why}, and {unchecked}" } else { unchecked }
    }

    if review.obstacle(ring, files, office.today(), list, records.rings) is some(obstacle) {
      ring.call_off(obstacle) catch _ { panic("an undecided ring can be called off") }
    } else if outage is not none {
      return outage
    }
  }

  holdup = try handover.advance(edit records, edit ring, both)
  if ring.stage is :decided and holdup is :no_answer(silences) {
    outages.append(silences.map(silence => Outage {
      register: silence.register,
      ring: ring.number,
    }))
  }

  handover.explain(holdup)
}

// Only a chain needs the list, so a missing or unreadable one holds up no other ring.
fn list_for(ring: Ring) -> List<EmptyHome> {
  if ring.swap.is_chain() { office.load_list() } else { [] }
}
