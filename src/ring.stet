// A proposed swap, and how far it has got.
import json { Json }
import time { Date }
import ./eligibility { Schedule }
import ./housing { Id }
import ./swap { Swap }

pub type Number = Int where it >= 1
pub type Consent = awaited | given | refused

pub type Obstacle = declined(household: Id) | canceled(reason: Text)

pub type Stage = consenting | dissolved(Obstacle)

// `consents` has an entry for each of the swap's members, in the same order.
pub type Ring {
  pub readonly number: Number,
  pub readonly swap: Swap,
  pub readonly schedule: Schedule,
  pub readonly stage: Stage,
  pub readonly consents: List<Consent>,
}
  claim @consents.size == @swap.members.size
  // The terms that a household consents to never change.
  claim every method { @swap == old @swap and @schedule == old @schedule }

pub Ring is Json

pub table Refusal | reason: Str {
  not_a_member    | "the household isn't in it"
  past_deadline   | "its deadline has passed"
  given_up        | "it has been given up"
}

pub fn Ring.new(number: Number, take swap: Swap, schedule: Schedule) -> Ring {
  claim result.consents.all(consent => consent is :awaited)

  consents = List.filled(swap.members.size, Consent.awaited)
  Ring { number, swap, schedule, stage: :consenting, consents }
}

// An open ring keeps its households and homes out of other rings.
pub fn Ring.is_open(self) -> Bool { @stage is not :dissolved(_) }

pub fn Ring.has_all_consents(self) -> Bool { @consents.all(consent => consent is :given) }

// ## What households and staff say

// Consenting again changes nothing.
pub fn Ring.consent(edit self, household: Str, today: Date) {
  // Nobody consents for another household.
  claim every i in 0..@consents.size {
    if @swap.members[i].household != household { @consents[i] == (old @consents)[i] }
  }

  at = @position(household)
  if @stage is :dissolved(_) { fail Refusal.given_up }
  if @consents[at] is :given { return }
  if today > @schedule.deadline { fail Refusal.past_deadline }
  @consents[at] = :given
}

// Refuses consent, or withdraws it.
pub fn Ring.decline(edit self, household: Str) {
  at = @position(household)
  @call_off(:declined(@swap.members[at].household))
  @consents[at] = :refused
}

pub fn Ring.call_off(edit self, take obstacle: Obstacle) {
  if @stage is :dissolved(_) { fail Refusal.given_up }
  @stage = :dissolved(obstacle)
}

fn Ring.position(self, household: Str) -> Size {
  @swap.members.find_where(member => member.household == household) else fail Refusal.not_a_member
}
