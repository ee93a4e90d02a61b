// What staff read about a ring.
import printf
import ./eligibility { Schedule }
import ./ring { Obstacle, Ring }
import ./swap { Swap }

pub fn possible_ring(swap: Swap, schedule: Schedule) -> Text {
  var text = "A ring of {swap.members.size} could move on {schedule.moving_day}."
  for at in 0..swap.members.size { text.add("\n  {move(swap, at)}") }
  text
}

pub fn headline(ring: Ring) -> Text {
  dates = ring.schedule
  state = match ring.stage {
    :consenting if ring.has_all_consents() => "has every consent. Commit it by {dates.deadline}"
    :consenting => "awaits consent by {dates.deadline}, to move on {dates.moving_day}"
    :dissolved(obstacle) => "is dissolved: {explain(obstacle)}"
  }

  "Ring {ring.number} {state}."
}

pub fn describe(ring: Ring) -> Text {
  var text = headline(ring)
  if not ring.is_open() { return text }

  for at, consent in ring.consents {
    text.add("\n  {move(ring.swap, at)}: consent {consent.name}")
  }

  text
}

fn explain(obstacle: Obstacle) -> Text {
  match obstacle {
    :declined(household) => "{household} declined"
    :canceled(reason) => "the office canceled it ({printf.replace_control_chars(reason)})"
  }
}

fn move(swap: Swap, at: Size) -> Text {
  member = swap.members[at]
  home = swap.giver(at).home
  rooms = home.rooms.with_noun("room", "rooms")
  access = if home.is_step_free { ", step-free" } else { "" }
  "{member.household}: {member.home.address} -> {home.address}"
    + " (district {home.district}, {rooms}{access}, €{home.rent})"
}
