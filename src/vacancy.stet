// When a listed home counts as empty. The search and a chain's last look both go by this.
import time { Date }
import ./empty_homes { EmptyHome }
import ./history { History }
import ./housing { Address, Id }
import ./office { Office }
import ./ring { Ring }

// Says why this home can't be counted on to be empty on the moving day, though it's listed.
pub fn why_not_empty(
  listed: EmptyHome,
  tenants: Map<Address, Id>,
  past: History,
  today: Date,
  moving_day: Date,
) -> Text? {
  if tenants.get(listed.home.address) is some(household) { return "it's {household}'s home" }

  // The list may still have a home that has been given away. Until its tenant has moved in, no
  // `empty_from` can mean that they've left again.
  if past.let_from(listed.home.address) is some(day)
      and (today <= day or listed.empty_from <= day) {
    return "it was let from {day}"
  }

  // The chain that left it empty may have been postponed since it was listed.
  var empty_from = listed.empty_from
  if past.emptied_on(listed.home.address) is some(day) and day > empty_from { empty_from = day }
  if empty_from > moving_day { return "it isn't empty until {empty_from}" }
  none
}

// Whether nobody on the sheet lives in this home, and it's empty by the moving day, according to
// both the list and the record, and since it was last let, which was before today.
pub spec fn is_empty_by(
  listed: EmptyHome,
  files: Office,
  past: History,
  today: Date,
  moving_day: Date,
) -> Bool {
  listed.empty_from <= moving_day
    and (if past.emptied_on(listed.home.address) is some(day) { day <= moving_day })
    and (if past.let_from(listed.home.address) is some(day) {
      day < listed.empty_from and day < today
    })
    and every each in files.applications { each.home.address != listed.home.address }
}

// Whatever the list says, nobody is to move in before a complete chain's last household moves out.
pub proof fn emptied_homes_wait(
  listed: EmptyHome,
  files: Office,
  rings: [Ring],
  today: Date,
  moving_day: Date,
) {
  claim if is_empty_by(listed, files, History(rings), today, moving_day) {
    every each in rings {
      if each.stage is :complete
          and each.swap.is_chain()
          and each.swap.home(each.swap.members.size).address == listed.home.address {
        each.schedule.moving_day <= moving_day
      }
    }
  }
}

// Whatever the list says, no home is offered while a household is still to move into it.
pub proof fn promised_homes_wait(
  listed: EmptyHome,
  files: Office,
  rings: [Ring],
  today: Date,
  moving_day: Date,
) {
  claim if is_empty_by(listed, files, History(rings), today, moving_day) {
    every each in rings {
      every at in 0..each.swap.members.size {
        if each.stage is :complete and each.swap.home(at).address == listed.home.address {
          each.schedule.moving_day < today
        }
      }
    }
  }
}
