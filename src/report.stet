// What staff read about a ring.
import printf
import ./eligibility { Schedule }
import ./ring { Obstacle, Ring }
import ./swap { Swap }

pub fn possible_ring(swap: Swap, schedule: Schedule) -> Text {
  kind = if swap.is_chain() { "chain" } else { "ring" }
  var text = "A {kind} of {swap.members.size} could move on {schedule.moving_day}."
  for at in 0..swap.change_count() { text.add("\n  {move(swap, at)}") }
  text
}

// A higher code needs attention sooner.
pub table Verdict  | exit_code: u8 {
  complete         | 0
  dissolved        | 3
  unfinished       | 4
  partly_confirmed | 5
}

// Only a complete ring exits with 0, and no verdict outranks a partly confirmed one.
claim every each: Verdict {
  (each.exit_code == 0) == (each is :complete)
    and (each is :partly_confirmed or each.exit_code < Verdict.partly_confirmed.exit_code)
}

// The headline and the exit code both come from this.
pub fn verdict(ring: Ring) -> Verdict {
  claim if result is :complete {
    every each in ring.reservations { each.standing is :confirmed }
  }

  claim if result is :dissolved {
    every each in ring.reservations { each.standing is :unasked | :released }
  }

  claim if ring.has_confirmation()
      and ring.reservations.any(each => each.standing is not :confirmed) {
    result is :partly_confirmed
  }

  match ring.stage {
    :complete => :complete
    :dissolved(_) => :dissolved
    else => if ring.has_confirmation() { :partly_confirmed } else { :unfinished }
  }
}

pub fn headline(ring: Ring) -> Text {
  claim if verdict(ring) is :partly_confirmed {
    result.starts_with("Ring {ring.number} is PARTLY CONFIRMED")
  }

  if verdict(ring) is :partly_confirmed {
    confirmed = ring.reservations.count(each => each.standing is :confirmed)
    advice = if ring.stage is :releasing(obstacle) {
      "It was stopped: {explain(obstacle)}. Commit can't finish it, so take it up with the registers"
    } else {
      "Run commit to finish it"
    }

    return "Ring {ring.number} is PARTLY CONFIRMED, with {confirmed} of {ring.reservations.size} changes"
      + " known to be made. {advice}."
  }

  dates = ring.schedule
  state = match ring.stage {
    :consenting if ring.has_all_consents() =>
      "has every consent, to move on {dates.moving_day}. Commit it by {dates.deadline}"
    :consenting => "awaits consent by {dates.deadline}, to move on {dates.moving_day}"
    :reserving => "is being reserved, to move on {dates.moving_day}."
      + " Run commit by {dates.deadline} to finish it"
    :decided => "is decided, and changes may have been made. Run commit to finish it"
    :complete => "is complete. Everyone moves on {dates.moving_day}"
    :releasing(obstacle) =>
      "is stopped: {explain(obstacle)}. Run commit to release its reservations"
    :dissolved(obstacle) => "is dissolved: {explain(obstacle)}"
  }

  "Ring {ring.number} {state}."
}

pub fn describe(ring: Ring) -> Text {
  claim result.starts_with(headline(ring))

  var text = headline(ring)
  if ring.stage is :dissolved(_) { return text }

  for at in 0..ring.swap.change_count() {
    text.add("\n  {move(ring.swap, at)}")
    if progress(ring, at) is some(state) { text.add(": {state}") }
  }

  text
}

// A chain's last change has no consent of its own, so there's nothing to say until it's asked for.
fn progress(ring: Ring, at: Size) -> Text? {
  if ring.stage is :consenting {
    return ring.consents.get(at).map(consent => "consent {consent.name}")
  }

  if ring.reservations[at].standing is not :confirmed { return "unconfirmed" }
  "confirmed for {ring.reserved_day()}"
}

pub fn explain(obstacle: Obstacle) -> Text {
  text = match obstacle {
    :declined(household) => "{household} declined"
    :canceled(reason) => "the office canceled it ({reason})"
    :overdue([]) => "it wasn't committed by its deadline"
    :overdue(silent) => "no consent came from {silent.join(", ")} by its deadline"
    :ineligible(household, reason) => "{household} can't take part, since {reason}"
    :refused(home, reason) =>
      "the {home.register.name} register refused {home.apartment} ({reason})"
    :moving_day_passed => "its moving day passed before anything was confirmed"
    :not_on_offer(home) => "{home} is no longer on offer"
    :confirmed_for_former_day =>
      "a register confirmed a change for the day that it was postponed from"
  }

  // Staff and registers word their own reasons, which mustn't be able to fake a line of output.
  printf.replace_control_chars(text)
}

fn move(swap: Swap, at: Size) -> Text {
  home = swap.home(at)
  member = swap.members.get(at) else return "{home.address} is left empty"
  rooms = home.rooms.with_noun("room", "rooms")
  access = if home.is_step_free { ", step-free" } else { "" }
  "{member.household}: {member.home.address} -> {home.address}"
    + " (district {home.district}, {rooms}{access}, €{home.rent})"
}
