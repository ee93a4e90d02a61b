// The last look at a ring before it's decided. Weeks may have passed since it was proposed.
import time { Date }
import ./empty_homes { EmptyHome }
import ./history { History }
import ./housing { Home, Id }
import ./office { Office }
import ./ring { Obstacle, Ring }
import ./vacancy

// Compares the ring with the calendar, the applications and the rules as they stand today, and a
// chain's empty home with the list and the recorded rings.
pub fn obstacle(
  ring: Ring,
  files: Office,
  today: Date,
  list: [EmptyHome],
  rings: [Ring],
) -> Obstacle? {
  claim if result is none {
    today <= ring.schedule.deadline
      and every at in 0..ring.swap.members.size { still_qualifies(ring, at, files, today) }
  }

  claim if result is none and ring.swap.empty_home is some(empty) {
    any listed in list {
      listed.home == empty
        and vacancy.is_empty_by(listed, files, History(rings), today, ring.schedule.moving_day)
    }
  }

  if today > ring.schedule.deadline { return :overdue(silent_households(ring)) }

  for at, member in ring.swap.members {
    if objection(ring, at, files, today) is some(reason) {
      return :ineligible(member.household, reason)
    }
  }

  if ring.swap.empty_home is some(empty)
      and not is_on_offer(empty, today, ring.schedule.moving_day, files, list, rings) {
    return :not_on_offer(empty.address)
  }

  none
}

// The record keeps a chain's empty home out of other open rings, so this needn't look for one.
fn is_on_offer(
  home: Home,
  today: Date,
  moving_day: Date,
  files: Office,
  list: [EmptyHome],
  rings: [Ring],
) -> Bool {
  listed = list.first_where(each => each.home == home) else return false
  vacancy.why_not_empty(listed, files.tenants(), History(rings), today, moving_day) is none
}

// Whether the member is listed with the home that it offered, and the rules allow its move today.
spec fn still_qualifies(ring: Ring, at: Size, files: Office, today: Date) -> Bool {
  member = ring.swap.members[at]
  any listed in files.applications {
    listed.household == member.household
      and listed.home == member.home
      and files.rules.admits(listed, today, ring.schedule.moving_day)
      and files.rules.allows(listed, ring.swap.home(at))
  }
}

fn silent_households(ring: Ring) -> List<Id> {
  var silent = List<Id>()
  for at, member in ring.swap.members {
    if ring.consents[at] is :awaited { silent.push(member.household) }
  }

  silent
}

fn objection(ring: Ring, at: Size, files: Office, today: Date) -> Text? {
  member = ring.swap.members[at]
  application = files.applications.first_where(each => each.household == member.household)
    else return "its application is no longer listed"

  // Another household consented to this home as it was described, rent included.
  if application.home != member.home { return "its home's details have changed" }

  if files.rules.bar(application, today, ring.schedule.moving_day) is some(bar) {
    return "{bar.reason}"
  }

  if not files.rules.allows(application, ring.swap.home(at)) {
    return "the new home no longer fits its needs or the rules"
  }

  none
}
