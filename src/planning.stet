// Chooses the rings to propose.
import bitset { BitSet }
import time { Date }
import ./eligibility { Rules, Schedule }
import ./empty_homes { EmptyHome }
import ./history { History }
import ./housing { Address, Application, Id }
import ./office { Office }
import ./search
import ./swap { Member, Swap }

// Says why this household can't be in a new ring, or returns none if it can.
pub fn why_left_out(
  application: Application,
  rules: Rules,
  past: History,
  schedule: Schedule,
) -> Text? {
  if past.bar(application) is some(reason) { return reason }
  bar = try rules.bar(application, schedule)
  "{bar.reason}"
}

// Says why this home can't start a new chain, or returns none if it can.
pub fn why_not_offered(
  listed: EmptyHome,
  tenants: Map<Address, Id>,
  past: History,
  moving_day: Date,
) -> Text? {
  if past.ring_with(listed.home.address) is some(number) { return "it's in ring {number}" }
  why_not_empty(listed, tenants, past, moving_day)
}

// Says why this home can't be counted on to be empty on the moving day, though it's listed.
pub fn why_not_empty(
  listed: EmptyHome,
  tenants: Map<Address, Id>,
  past: History,
  moving_day: Date,
) -> Text? {
  if tenants.get(listed.home.address) is some(household) { return "it's {household}'s home" }

  // The list may still have a home that has been given away.
  if past.let_from(listed.home.address) is some(day) and listed.empty_from <= day {
    return "it was let from {day}"
  }

  if listed.empty_from > moving_day { return "it isn't empty until {listed.empty_from}" }
  none
}

// Returns swaps that share no household. Those who have waited longest are served first.
pub fn find_swaps(files: Office, past: History, schedule: Schedule) -> List<Swap> {
  // Each member has the home and the needs of its own row, and nothing keeps it out of a ring.
  claim every found in result {
    every each in found.members {
      any listed in files.applications {
        each.household == listed.household
          and each.home == listed.home
          and each.needs == listed.needs
          and past.bar(listed) is none
          and files.rules.admits(listed, schedule.proposed, schedule.moving_day)
      }
    }
  }

  var waiting = files.applications.filter(
    application => why_left_out(application, files.rules, past, schedule) is none
  )
  waiting.sort_by(application => (application.applied, application.household[..]))

  wants = waiting.map(taker => {
    paused = past.paused_homes(taker.household, schedule.proposed, files.rules.pause_days)
    homes_for(taker, waiting, files.rules, paused)
  })

  search.disjoint_cycles(wants, files.rules.max_ring_size).map(cycle => {
    Swap.of(cycle.map(at => member(waiting[at]))) else panic("a cycle of allowed moves is a swap")
  })
}

// The positions in `waiting` of the homes that this household may be offered.
fn homes_for(
  taker: Application,
  waiting: [Application],
  rules: Rules,
  paused: [Address],
) -> BitSet {
  var homes = BitSet.new()
  for at, giver in waiting {
    if rules.allows(taker, giver.home) and not paused.has(giver.home.address) { homes.add(at) }
  }

  homes
}

fn member(application: Application) -> Member {
  Member { household: application.household, home: application.home, needs: application.needs }
}
