// Chooses the rings and chains to propose.
import bitset { BitSet }
import time { Date }
import ./eligibility { Rules, Schedule }
import ./empty_homes { EmptyHome }
import ./history { History }
import ./housing { Address, Application, Home, Id }
import ./office { Office }
import ./ring { Ring }
import ./search
import ./swap { Member, Swap }

// Says why this household can't be in a new ring, or returns none if it can.
pub fn why_left_out(
  application: Application,
  rules: Rules,
  past: History,
  schedule: Schedule,
) -> Text? {
  if past.bar(application) is some(reason) { return reason }
  bar = try rules.bar(application, schedule)
  "{bar.reason}"
}

// Says why this home can't start a new chain, or returns none if it can.
pub fn why_not_offered(
  listed: EmptyHome,
  tenants: Map<Address, Id>,
  past: History,
  schedule: Schedule,
) -> Text? {
  if past.ring_with(listed.home.address) is some(number) { return "it's in ring {number}" }
  why_not_empty(listed, tenants, past, schedule.proposed, schedule.moving_day)
}

// Says why this home can't be counted on to be empty on the moving day, though it's listed.
pub fn why_not_empty(
  listed: EmptyHome,
  tenants: Map<Address, Id>,
  past: History,
  today: Date,
  moving_day: Date,
) -> Text? {
  if tenants.get(listed.home.address) is some(household) { return "it's {household}'s home" }

  // The list may still have a home that has been given away. Until its tenant has moved in, no
  // `empty_from` can mean that they've left again.
  if past.let_from(listed.home.address) is some(day)
      and (today <= day or listed.empty_from <= day) {
    return "it was let from {day}"
  }

  // The chain that left it empty may have been postponed since it was listed.
  var empty_from = listed.empty_from
  if past.emptied_on(listed.home.address) is some(day) and day > empty_from { empty_from = day }
  if empty_from > moving_day { return "it isn't empty until {empty_from}" }
  none
}

// Whether nobody on the sheet lives in this home, and it's empty by the moving day, according to
// both the list and the record, and since it was last let, which was before today.
pub spec fn is_empty_by(
  listed: EmptyHome,
  files: Office,
  past: History,
  today: Date,
  moving_day: Date,
) -> Bool {
  listed.empty_from <= moving_day
    and (if past.emptied_on(listed.home.address) is some(day) { day <= moving_day })
    and (if past.let_from(listed.home.address) is some(day) {
      day < listed.empty_from and day < today
    })
    and every each in files.applications { each.home.address != listed.home.address }
}

// Whatever the list says, nobody is to move in before a complete chain's last household moves out.
pub proof fn emptied_homes_wait(
  listed: EmptyHome,
  files: Office,
  rings: [Ring],
  today: Date,
  moving_day: Date,
) {
  claim if is_empty_by(listed, files, History(rings), today, moving_day) {
    every each in rings {
      if each.stage is :complete
          and each.swap.is_chain()
          and each.swap.home(each.swap.members.size).address == listed.home.address {
        each.schedule.moving_day <= moving_day
      }
    }
  }
}

// Whatever the list says, no home is offered while a household is still to move into it.
pub proof fn promised_homes_wait(
  listed: EmptyHome,
  files: Office,
  rings: [Ring],
  today: Date,
  moving_day: Date,
) {
  claim if is_empty_by(listed, files, History(rings), today, moving_day) {
    every each in rings {
      every at in 0..each.swap.members.size {
        if each.stage is :complete and each.swap.home(at).address == listed.home.address {
          each.schedule.moving_day < today
        }
      }
    }
  }
}

// Returns rings and then chains, which share no household. Those who have waited longest are served
// first.
pub fn find_swaps(
  files: Office,
  past: History,
  schedule: Schedule,
  empty_homes: [EmptyHome] = [],
) -> List<Swap> {
  // Each member has the home and the needs of its own row, and nothing keeps it out of a ring.
  claim every found in result {
    every each in found.members {
      any listed in files.applications {
        each.household == listed.household
          and each.home == listed.home
          and each.needs == listed.needs
          and past.bar(listed) is none
          and files.rules.admits(listed, schedule.proposed, schedule.moving_day)
      }
    }
  }

  // Each chain starts from a listed home that no ring has a claim on.
  claim every found in result {
    if found.empty_home is some(empty) {
      past.ring_with(empty.address) is none and any listed in empty_homes {
        listed.home == empty
          and is_empty_by(listed, files, past, schedule.proposed, schedule.moving_day)
      }
    }
  }

  var waiting = files.applications.filter(
    application => why_left_out(application, files.rules, past, schedule) is none
  )
  waiting.sort_by(application => (application.applied, application.household[..]))

  paused = waiting.map(
    taker => past.paused_homes(taker.household, schedule.proposed, files.rules.pause_days)
  )
  wants =
    List.filled_by(waiting.size, at => homes_for(waiting[at], waiting, files.rules, paused[at]))

  var swaps = List<Swap>(), free = BitSet.new().complement(waiting.size)
  for cycle in search.disjoint_cycles(wants, files.rules.max_ring_size) {
    invariant every found in swaps { is_drawn_from(found, waiting) }

    for at in cycle { free.remove(at) }
    swaps.push(swap_of(cycle, waiting, none))
  }

  tenants = files.tenants()
  for listed in empty_homes {
    invariant every found in swaps { is_drawn_from(found, waiting) }

    if why_not_offered(listed, tenants, past, schedule) is not none { continue }

    chain = chain_from(listed.home, edit free, waiting, files.rules, paused)
    if not chain.is_empty() { swaps.push(swap_of(chain, waiting, listed.home)) }
  }

  swaps
}

// The positions in `waiting` of the households that move, in order. They're no longer free.
fn chain_from(
  empty: Home,
  edit free: BitSet,
  waiting: [Application],
  rules: Rules,
  paused: [List<Address>],
) -> List<Size> {
  var chain = List<Size>()
  while chain.size < rules.max_ring_size {
    home = if chain.last() is some(leaver) { waiting[leaver].home } else { empty }
    taker = first_in_line(home, free, waiting, rules, paused) else break
    free.remove(taker)
    chain.push(taker)
  }

  chain
}

// A step-free home goes to a household that needs one, however long the others have waited.
fn first_in_line(
  home: Home,
  free: BitSet,
  waiting: [Application],
  rules: Rules,
  paused: [List<Address>],
) -> Size? {
  var longest_waiting: Size? = none
  for at in free.iter() {
    if not may_have(waiting[at], home, rules, paused[at]) { continue }
    if waiting[at].needs.step_free or not home.is_step_free { return at }
    if longest_waiting is none { longest_waiting = at }
  }

  longest_waiting
}

fn may_have(taker: Application, home: Home, rules: Rules, paused: [Address]) -> Bool {
  rules.allows(taker, home) and not paused.has(home.address)
}

// The positions in `waiting` of the homes that this household may be offered.
fn homes_for(
  taker: Application,
  waiting: [Application],
  rules: Rules,
  paused: [Address],
) -> BitSet {
  var homes = BitSet.new()
  for at, giver in waiting {
    if may_have(taker, giver.home, rules, paused) { homes.add(at) }
  }

  homes
}

fn swap_of(movers: [Size], waiting: [Application], empty_home: Home?) -> Swap {
  claim result.empty_home == empty_home and is_drawn_from(result, waiting)

  Swap.of(movers.map(at => member(waiting[at])), empty_home) else panic("allowed moves make a swap")
}

spec fn is_drawn_from(swap: Swap, waiting: [Application]) -> Bool {
  every each in swap.members {
    any listed in waiting {
      each.household == listed.household and each.home == listed.home and each.needs == listed.needs
    }
  }
}

fn member(application: Application) -> Member {
  Member { household: application.household, home: application.home, needs: application.needs }
}
