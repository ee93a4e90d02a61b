// A proposed swap, and how far it has got. Once a chain is proposed, it counts as a ring too.
// There are three ways to say no: a household declines a ring, a register refuses a reservation,
// and this program rejects a request.
import json { Json }
import time { Date }
import ./eligibility { Schedule }
import ./housing { Address, Id }
import ./swap { Swap }

pub type Number = Int where it >= 1

// `refused` is the record's word for a household that has declined.
pub type Consent = awaited | given | refused

pub type Obstacle =
  | declined(household: Id)
  | canceled(reason: Text)
  | overdue(silent: List<Id>)  // the households that hadn't answered by the deadline
  | ineligible(household: Id, reason: Text)
  | refused(home: Address, reason: Text)  // by the home's register
  | moving_day_passed
  | not_on_offer(home: Address)  // a chain's empty home
  | confirmed_for_former_day     // by a register itself, in a ring that was postponed

// Only these can stop a ring whose confirmations may already be on their way.
fn Obstacle.can_follow_decision(self) -> Bool { self is :refused(_, _) | :moving_day_passed }

pub type Stage =
  | consenting  // After a postponement, it may still have reservations for its former day.
  | reserving
  | decided  // Confirmations may have been sent, so people can no longer call it off.
  | complete
  | releasing(Obstacle)  // A late confirmation may yet turn up, so it isn't dissolved.
  | dissolved(Obstacle)

// What's known for good about a reservation. Holds expire, so "held" is never saved, and `asked`
// covers everything from a lost request to a confirmation whose reply was lost.
pub type Standing = unasked | asked | confirmed | released

// A released id can't be used again, so each attempt has its own.
pub data Reservation is Json { attempt: Number, standing: Standing }

// `consents` has an entry for each of the swap's members, and `reservations` for each of its
// changes, in the same order. So a member's reservation is on the home that it receives.
pub type Ring {
  pub readonly number: Number,
  key: Id,  // It's random, so that no two offices use the same reservation ids.
  pub readonly swap: Swap,
  pub readonly schedule: Schedule,
  pub readonly stage: Stage,
  pub readonly consents: List<Consent>,
  pub readonly reservations: List<Reservation>,
  // The day that `reservations` were asked for, if the ring has been postponed since.
  pub readonly former_day: Date? = none,
}
  // ## Its terms
  claim @consents.size == @swap.members.size and @reservations.size == @swap.change_count()
  // They never change, but for a later moving day, which only `postpone` gives.
  claim every method {
    @swap == old @swap
      and @schedule.proposed == old @schedule.proposed
      and @schedule.deadline == old @schedule.deadline
      and @schedule.moving_day >= old @schedule.moving_day
      and @number == old @number
      and @key == old @key
  }
  claim every method except [postpone] { @schedule == old @schedule }

  // ## Its stage
  // A decision stands, unless the ring is given up before anything is confirmed.
  claim every method except [give_up] {
    if old @stage is :decided { @stage is :decided | :complete }
  }
  // A ring that a household, the office or the last look has stopped never goes on again.
  claim every method {
    if old @stage is :releasing(why) and why is not :refused(_, _) | :moving_day_passed {
      @stage == :releasing(why) or @stage == :dissolved(why)
    }
  }
  // A ring that has ended stays as it ended.
  claim every method {
    if not (old self).is_open() { @stage == old @stage }
  }

  // ## Its consents
  // A ring goes to the registers only with all of them.
  claim if @stage is :reserving | :decided | :complete {
    every consent in @consents { consent is :given }
  }
  // A consent comes only from `consent`, and none comes once the ring has stopped collecting them.
  claim every method except [consent] {
    every i in 0..@consents.size {
      if @consents[i] is :given { (old @consents)[i] is :given }
    }
  }
  claim every method {
    if old @stage is not :consenting {
      every i in 0..@consents.size {
        if @consents[i] is :given { (old @consents)[i] is :given }
      }
    }
  }
  // It collects them again only if it was postponed while being reserved, and then from the start.
  claim every method {
    if old @stage is not :consenting and @stage is :consenting {
      old @stage is :reserving
        and @former_day is not none
        and every consent in @consents { consent is :awaited }
    }
  }
  // A consent is to the terms that the ring had when it was given, and counts for no others.
  claim every method {
    if @schedule != old @schedule {
      every consent in @consents { consent is not :given }
    }
  }
  // A ring that has been given up never forgets that a household declined.
  claim every method {
    if old @stage is :releasing(_) | :dissolved(_) {
      every i in 0..@consents.size {
        if (old @consents)[i] is :refused { @consents[i] is :refused }
      }
    }
  }

  // ## Its reservations
  // A ring ends only once they're all confirmed, or once no register can be holding one.
  claim if @stage is :complete {
    every each in @reservations { each.standing is :confirmed }
  }
  claim if @stage is :dissolved(_) {
    every each in @reservations { each.standing is :unasked | :released }
  }
  // A confirmation is never forgotten, and nor is a request that the register hasn't settled.
  claim every method {
    every i in 0..@reservations.size { may_become((old @reservations)[i], @reservations[i]) }
  }
  // A reservation is settled only by the two methods that take a register's word for it.
  claim every method except [note_confirmed, note_released] {
    every i in 0..@reservations.size {
      @reservations[i].standing is :asked or @reservations[i] == (old @reservations)[i]
    }
  }

  // ## Its former day
  // While a ring collects consents, any reservations that it has are for a former day.
  claim if @stage is :consenting and @former_day is none {
    every each in @reservations { each.standing is :unasked }
  }
  // A ring is never decided on reservations for another day. `:reserving` is allowed only because
  // an old record has to pass this claim as it's read (see `has_outdated_consents`).
  claim if @former_day is not none {
    @stage is :releasing(_) | :dissolved(_)
      or (@stage is :consenting | :reserving
        and every each in @reservations { each.standing is not :confirmed })
  }
  // An id that has been asked for stands for one day, for good.
  claim every method {
    every i in 0..@reservations.size {
      if (old @reservations)[i].standing is not :unasked
          and @reservations[i].attempt == (old @reservations)[i].attempt {
        @reserved_day() == (old self).reserved_day()
      }
    }
  }

spec fn may_become(was: Reservation, now: Reservation) -> Bool {
  match was.standing {
    :unasked => true
    :asked => now.standing is not :unasked and now.attempt == was.attempt
    :confirmed => now == was
    :released => now == was or now.attempt > was.attempt
  }
}

pub Ring is Json

// Why a ring is left as it was, though staff asked for a change.
pub type Rejection =
  | not_a_member
  | past_deadline
  | given_up
  | already_decided
  | not_first_of_month
  | earlier_than(moving_day: Date)

pub fn Rejection.reason(self) -> Text {
  match self {
    :not_a_member => "the household isn't in it"
    :past_deadline => "its deadline has passed"
    :given_up => "it has been given up"
    :already_decided => "it has already been decided"
    :not_first_of_month => "the day isn't the first of a month"
    :earlier_than(moving_day) => "the day is earlier than {moving_day}"
  }
}

pub fn Ring.new(number: Number, take key: Id, take swap: Swap, schedule: Schedule) -> Ring {
  claim result.consents.all(consent => consent is :awaited)

  consents = List.filled(swap.members.size, Consent.awaited)
  reservations = List.filled(swap.change_count(), Reservation { attempt: 1, standing: :unasked })
  Ring { number, key, swap, schedule, stage: :consenting, consents, reservations }
}

// An open ring keeps its households and homes out of other rings.
pub fn Ring.is_open(self) -> Bool {
  claim result == (@stage is :consenting | :reserving | :decided | :releasing(_))

  @stage is not :complete | :dissolved(_)
}

pub fn Ring.is_undecided(self) -> Bool { @stage is :consenting | :reserving }

pub fn Ring.has_all_consents(self) -> Bool { @consents.all(consent => consent is :given) }

pub fn Ring.has_confirmation(self) -> Bool {
  @reservations.any(each => each.standing is :confirmed)
}

// Whether a register has confirmed a change, or may yet do so for a call that has been sent.
fn Ring.may_have_confirmation(self) -> Bool {
  @has_confirmation()
    or @stage is :decided
    or (@stage is :releasing(obstacle) and obstacle.can_follow_decision())
}

// Whether this could be a later state of that ring: the same terms and ids but for a postponement,
// the same ending if it had one, and no confirmation or request forgotten.
pub fn Ring.follows(self, earlier: Ring) -> Bool {
  @key == earlier.key
    and @swap == earlier.swap
    and @schedule == Schedule { ..earlier.schedule, moving_day: @schedule.moving_day }
    and @schedule.moving_day >= earlier.schedule.moving_day
    and (@schedule == earlier.schedule
      or (earlier.is_open() and not earlier.may_have_confirmation()))
    and (earlier.is_open() or @stage == earlier.stage)
    and every i in 0..@reservations.size {
      was = earlier.reservations[i]
      now = @reservations[i]
      now.attempt >= was.attempt and match was.standing {
        :unasked => true
        :asked | :released => now.standing is not :unasked
        :confirmed => now == was
      }
    }
}

pub fn Ring.reservation_id(self, at: Size) -> Text {
  require at < @reservations.size

  "{@key}-{at + 1}-{@reservations[at].attempt}"
}

// ## What households and staff say

// Consenting again changes nothing.
pub fn Ring.consent(edit self, household: Str, today: Date) {
  // Nobody consents for another household.
  claim every i in 0..@consents.size {
    if @swap.members[i].household != household { @consents[i] == (old @consents)[i] }
  }

  // It counts only if it's on time, and a member's is always taken while the ring is waiting for
  // it.
  claim if fails or today > @schedule.deadline { @consents == old @consents }
  claim every i in 0..@consents.size {
    if @swap.members[i].household == household
        and @stage is :consenting
        and today <= @schedule.deadline {
      succeeds and @consents[i] is :given
    }
  }

  at = @position(household)
  if @stage is :releasing(_) | :dissolved(_) { fail Rejection.given_up }
  if @consents[at] is :given { return }
  if today > @schedule.deadline { fail Rejection.past_deadline }
  @consents[at] = :given
}

// Withholds consent, or withdraws it. Declining again changes nothing.
pub fn Ring.decline(edit self, household: Str) {
  // A member can always stop the ring before the decision.
  claim every i in 0..@consents.size {
    if @swap.members[i].household == household and old @stage is :consenting | :reserving {
      succeeds and @consents[i] is :refused and @stage is :releasing(_) | :dissolved(_)
    }
  }

  // Whatever else has become of the ring, a member's decline is recorded unless it's too late to
  // keep the tenancies as they are.
  claim every i in 0..@consents.size {
    if @swap.members[i].household == household {
      (old self).may_have_confirmation() or (succeeds and @consents[i] is :refused)
    } else {
      @consents[i] == (old @consents)[i]
    }
  }

  // A ring that has been decided or given up keeps its stage, and so its first obstacle.
  claim if not (old self).is_undecided() {
    @stage == old @stage and (fails or not @may_have_confirmation())
  }

  claim if fails { self == old self }

  at = @position(household)
  if @stage is :releasing(_) | :dissolved(_) {
    if @may_have_confirmation() { fail Rejection.given_up }
  } else {
    @call_off(:declined(@swap.members[at].household))
  }

  @consents[at] = :refused
}

pub fn Ring.call_off(edit self, take obstacle: Obstacle) {
  claim succeeds == (old @stage is :consenting | :reserving)
  claim if succeeds {
    @stage == :releasing(old obstacle) or @stage == :dissolved(old obstacle)
  }

  match @stage {
    :consenting | :reserving => @stage = stopped(obstacle, @reservations)
    :decided | :complete => fail Rejection.already_decided
    :releasing(_) | :dissolved(_) => fail Rejection.given_up
  }
}

fn Ring.position(self, household: Str) -> Size {
  @swap.members.find_where(member => member.household == household) else fail Rejection.not_a_member
}

// ## Postponing

// A later day needs new consents. Naming the day that it already has changes nothing.
pub fn Ring.postpone(edit self, day: Date, today: Date) {
  claim if fails or day == old @schedule.moving_day { self == old self }
  claim if succeeds {
    @schedule.moving_day == day and day.day == 1 and today <= @schedule.deadline and @is_open()
  }

  claim @reservations == old @reservations
  claim if @schedule != old @schedule and (old self).is_undecided() {
    @stage is :consenting
  } else {
    @stage == old @stage
  }

  claim every i in 0..@consents.size {
    (@consents[i] is :refused) == ((old @consents)[i] is :refused)
  }

  // No ring is split between two days, and nothing else stands in the way of a good request.
  claim if @has_confirmation()
      or @stage is :decided | :releasing(:refused(_, _) | :moving_day_passed) {
    self == old self
  }

  claim if @is_undecided()
      and not @has_confirmation()
      and today <= @schedule.deadline
      and day.day == 1
      and day >= old @schedule.moving_day {
    succeeds
  }

  if @stage is :complete { fail Rejection.already_decided }
  if @stage is :dissolved(_) { fail Rejection.given_up }
  if today > @schedule.deadline { fail Rejection.past_deadline }
  if day.day != 1 { fail Rejection.not_first_of_month }
  if day < @schedule.moving_day { fail Rejection.earlier_than(@schedule.moving_day) }
  if day == @schedule.moving_day { return }

  // A confirmation is final, so the ring would be split between two days, and a household would
  // have no home from one to the other.
  if @may_have_confirmation() {
    fail if @stage is :releasing(_) { Rejection.given_up } else { Rejection.already_decided }
  }

  // The registers still have its reservations for the day that they were asked for. A ring that's
  // collecting consents has none, or has that day from an earlier postponement.
  if @stage is not :consenting { @former_day = @reserved_day() }

  // The new day needs new consents, so reserving has to wait for them. A stopped ring stays so.
  if @stage is :reserving { @stage = :consenting }
  @consents = @consents.map(consent => if consent is :given { Consent.awaited } else { consent })
  @schedule.moving_day = day
}

// The moving day that the registers have for its reservations.
pub fn Ring.reserved_day(self) -> Date { @former_day else @schedule.moving_day }

// Whether a register may still hold a reservation from before a postponement. It can't be renewed
// for the new day, since a late call could put the old one back, so it has to be released.
pub fn Ring.has_outdated_reservation(self) -> Bool {
  @former_day is not none and @reservations.any(each => each.standing is not :released)
}

// Whether it's still being reserved after a postponement, on consents for its former day. No step
// leads to that now, but an earlier version saved such rings, so the type has to allow for it.
fn Ring.has_outdated_consents(self) -> Bool { @stage is :reserving and @former_day is not none }

// Mends such a ring. Every ring goes through this as the record is read, so no command meets one.
pub fn Ring.drop_outdated_consents(edit self) {
  claim if old @stage is :reserving and old @former_day is not none {
    @stage is :consenting
  } else {
    self == old self
  }

  if @has_outdated_consents() {
    @stage = :consenting
    @consents = List.filled(@consents.size, Consent.awaited)
  }
}

// ## Dealing with the registers

// Marks every reservation as asked for, with a new id for any that was released. Save the ring
// before you ask, or a crash would leave a reservation that nobody knows of.
pub fn Ring.prepare(edit self) {
  proved require @has_all_consents() and @stage is :consenting | :reserving | :decided
  proved require not @has_outdated_reservation()
  claim every each in @reservations { each.standing is :asked | :confirmed }

  @former_day = none
  if @stage is :consenting { @stage = :reserving }
  @reservations = @reservations.map(each => match each.standing {
    :unasked => Reservation { ..each, standing: :asked }
    :released => Reservation { attempt: each.attempt + 1, standing: :asked }
    :asked | :confirmed => each
  })
}

pub fn Ring.decide(edit self) {
  require @stage is :reserving | :decided and @former_day is none

  @stage = :decided
}

// Unlike `call_off`, this may follow the decision, since reservations can lapse before any is
// confirmed.
pub fn Ring.give_up(edit self, take obstacle: Obstacle) {
  proved require @stage is :reserving | :decided and not @has_confirmation()

  @stage = stopped(obstacle, @reservations)
}

// One confirmation commits the whole ring, even one that was being given up, but not one that was
// called off or that has been postponed from that confirmation's day.
pub fn Ring.note_confirmed(edit self, at: Size) {
  require at < @reservations.size and @reservations[at].standing is :asked
  claim settles(old self, self, at, :confirmed)

  @reservations[at].standing = :confirmed
  if @former_day is not none {
    // This covers `:reserving` only because the type allows it (see `has_outdated_consents`).
    if @stage is :consenting | :reserving { @stage = :releasing(:confirmed_for_former_day) }
    return
  }

  if not @has_all_consents() { return }
  if @stage is :releasing(obstacle) and not obstacle.can_follow_decision() { return }
  @stage = if @reservations.all(each => each.standing is :confirmed) { :complete } else { :decided }
}

pub fn Ring.note_released(edit self, at: Size) {
  require at < @reservations.size and @reservations[at].standing is :asked
  claim settles(old self, self, at, :released)

  @reservations[at].standing = :released
  if @stage is :releasing(obstacle) { @stage = stopped(obstacle, @reservations) }
}

// Whether this reservation now has this standing, and the others are as they were.
spec fn settles(was: Ring, now: Ring, at: Int, standing: Standing) -> Bool {
  every i in 0..now.reservations.size {
    if i == at {
      now.reservations[i].standing == standing
    } else {
      now.reservations[i] == was.reservations[i]
    }
  }
}

fn stopped(take obstacle: Obstacle, reservations: [Reservation]) -> Stage {
  if reservations.all(each => each.standing is :unasked | :released) {
    :dissolved(obstacle)
  } else {
    :releasing(obstacle)
  }
}
