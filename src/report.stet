// What staff read about a ring.
import ./eligibility { Schedule }
import ./ring { Ring }
import ./swap { Swap }

pub fn possible_ring(swap: Swap, schedule: Schedule) -> Text {
  var text = "A ring of {swap.members.size} could move on {schedule.moving_day}."
  for at in 0..swap.members.size { text.add("\n  {move(swap, at)}") }
  text
}

pub fn headline(ring: Ring) -> Text {
  dates = ring.schedule
  "Ring {ring.number} awaits consent by {dates.deadline}, to move on {dates.moving_day}."
}

pub fn describe(ring: Ring) -> Text {
  var text = headline(ring)
  for at in 0..ring.swap.members.size { text.add("\n  {move(ring.swap, at)}") }
  text
}

fn move(swap: Swap, at: Size) -> Text {
  member = swap.members[at]
  home = swap.giver(at).home
  rooms = home.rooms.with_noun("room", "rooms")
  access = if home.is_step_free { ", step-free" } else { "" }
  "{member.household}: {member.home.address} -> {home.address}"
    + " (district {home.district}, {rooms}{access}, €{home.rent})"
}
