// Chooses the rings and chains to propose.
import bitset { BitSet }
import time { Date }
import ./eligibility { Rules }
import ./empty_homes { EmptyHome }
import ./history { History }
import ./housing { Address, Application, Home, Id }
import ./office { Office }
import ./search
import ./swap { Member, Swap }
import ./vacancy

// Says why this household can't be in a new ring, or returns none if it can.
pub fn why_left_out(
  application: Application,
  rules: Rules,
  past: History,
  today: Date,
  moving_day: Date,
) -> Text? {
  if past.bar(application) is some(reason) { return reason }
  bar = try rules.bar(application, today, moving_day)
  "{bar.reason}"
}

// Says why this home can't start a new chain, or returns none if it can.
pub fn why_not_offered(
  listed: EmptyHome,
  tenants: Map<Address, Id>,
  past: History,
  today: Date,
  moving_day: Date,
) -> Text? {
  if past.ring_with(listed.home.address) is some(number) { return "it's in ring {number}" }
  vacancy.why_not_empty(listed, tenants, past, today, moving_day)
}

// Returns rings and then chains, which share no household. Those who have waited longest are served
// first.
pub fn find_swaps(
  files: Office,
  past: History,
  today: Date,
  moving_day: Date,
  empty_homes: [EmptyHome] = [],
) -> List<Swap> {
  // Each member has the home and the needs of its own row, and nothing keeps it out of a ring.
  claim every found in result {
    every each in found.members {
      any listed in files.applications {
        each.household == listed.household
          and each.home == listed.home
          and each.needs == listed.needs
          and past.bar(listed) is none
          and files.rules.admits(listed, today, moving_day)
      }
    }
  }

  // Each chain starts from a listed home that no ring has a claim on.
  claim every found in result {
    if found.empty_home is some(empty) {
      past.ring_with(empty.address) is none and any listed in empty_homes {
        listed.home == empty and vacancy.is_empty_by(listed, files, past, today, moving_day)
      }
    }
  }

  var waiting = files.applications.filter(
    application => why_left_out(application, files.rules, past, today, moving_day) is none
  )
  waiting.sort_by(application => (application.applied, application.household[..]))

  paused = waiting.map(taker => past.paused_homes(taker.household, today, files.rules.pause_days))
  wants =
    List.filled_by(waiting.size, at => homes_for(waiting[at], waiting, files.rules, paused[at]))

  var swaps = List<Swap>(), free = BitSet.new().complement(waiting.size)
  for cycle in search.disjoint_cycles(wants, files.rules.max_ring_size) {
    invariant every found in swaps { is_drawn_from(found, waiting) }

    for at in cycle { free.remove(at) }
    swaps.push(swap_of(cycle, waiting, none))
  }

  tenants = files.tenants()
  for listed in empty_homes {
    invariant every found in swaps { is_drawn_from(found, waiting) }

    if why_not_offered(listed, tenants, past, today, moving_day) is not none { continue }

    chain = chain_from(listed.home, edit free, waiting, files.rules, paused)
    if not chain.is_empty() { swaps.push(swap_of(chain, waiting, listed.home)) }
  }

  swaps
}

// The positions in `waiting` of the households that move, in order. They're no longer free.
fn chain_from(
  empty: Home,
  edit free: BitSet,
  waiting: [Application],
  rules: Rules,
  paused: [List<Address>],
) -> List<Size> {
  var chain = List<Size>()
  while chain.size < rules.max_ring_size {
    home = if chain.last() is some(leaver) { waiting[leaver].home } else { empty }
    taker = first_in_line(home, free, waiting, rules, paused) else break
    free.remove(taker)
    chain.push(taker)
  }

  chain
}

// A step-free home goes to a household that needs one, however long the others have waited.
fn first_in_line(
  home: Home,
  free: BitSet,
  waiting: [Application],
  rules: Rules,
  paused: [List<Address>],
) -> Size? {
  var longest_waiting: Size? = none
  for at in free.iter() {
    if not may_have(waiting[at], home, rules, paused[at]) { continue }
    if waiting[at].needs.step_free or not home.is_step_free { return at }
    if longest_waiting is none { longest_waiting = at }
  }

  longest_waiting
}

fn may_have(taker: Application, home: Home, rules: Rules, paused: [Address]) -> Bool {
  rules.allows(taker, home) and not paused.has(home.address)
}

// The positions in `waiting` of the homes that this household may be offered.
fn homes_for(
  taker: Application,
  waiting: [Application],
  rules: Rules,
  paused: [Address],
) -> BitSet {
  var homes = BitSet.new()
  for at, giver in waiting {
    if may_have(taker, giver.home, rules, paused) { homes.add(at) }
  }

  homes
}

fn swap_of(movers: [Size], waiting: [Application], empty_home: Home?) -> Swap {
  claim result.empty_home == empty_home and is_drawn_from(result, waiting)

  Swap.of(movers.map(at => member(waiting[at])), empty_home) else panic("allowed moves make a swap")
}

spec fn is_drawn_from(swap: Swap, waiting: [Application]) -> Bool {
  every each in swap.members {
    any listed in waiting {
      each.household == listed.household and each.home == listed.home and each.needs == listed.needs
    }
  }
}

fn member(application: Application) -> Member {
  Member { household: application.household, home: application.home, needs: application.needs }
}
