// What earlier rings mean for new ones.
import time { Date }
import ./housing { Address, Application, Id }
import ./ring { Number, Obstacle, Ring }

// A move that fell through: the home that was offered, and the deadline of its ring.
data Setback { home: Address, deadline: Date }

pub type History {
  open_by_household: Map<Id, Number> = Map(),
  open_by_home: Map<Address, Number> = Map(),
  last_moves: Map<Id, Date> = Map(),
  last_lettings: Map<Address, Date> = Map(),
  last_emptied: Map<Address, Date> = Map(),
  setbacks: Map<Id, List<Setback>> = Map(),
}

// Whether any empty home of this ring, its first `count` members and their homes are marked as
// taken if it's open.
spec fn History.keeps_out(self, ring: Ring, count: Int) -> Bool {
  if ring.is_open() {
    (ring.swap.empty_home is none or @open_by_home.has(ring.swap.home(0).address))
      and every member in ring.swap.members[..count] {
        @open_by_household.has(member.household) and @open_by_home.has(member.home.address)
      }
  } else {
    true
  }
}

// Whether the new homes of the first `count` members are marked as let, from this ring's moving day
// or later, if it's complete.
spec fn History.has_lettings(self, ring: Ring, count: Int) -> Bool {
  ring.stage is not :complete or every at in 0..count {
    @last_lettings.get(ring.swap.home(at).address) is some(day) and day >= ring.schedule.moving_day
  }
}

// Whether the last home of this chain is marked as emptied, on its moving day or later, if it's
// complete.
spec fn History.has_emptying(self, ring: Ring) -> Bool {
  if ring.stage is :complete and ring.swap.is_chain() {
    @last_emptied.get(ring.swap.members[ring.swap.members.size - 1].home.address) is some(day)
      and day >= ring.schedule.moving_day
  } else {
    true
  }
}

// Whether each move that one of the first `count` members has declined is marked as a setback, if
// this ring is dissolved.
spec fn History.has_declines(self, ring: Ring, count: Int) -> Bool {
  ring.stage is not :dissolved(_) or every at in 0..count {
    if ring.consents[at] is :refused {
      @setbacks.get(ring.swap.members[at].household) is some(known) and known.has(Setback {
        home: ring.swap.home(at).address,
        deadline: ring.schedule.deadline,
      })
    }
  }
}

pub fn History.new(rings: [Ring]) -> History {
  // No household's decline is forgotten, whatever dissolved its ring.
  claim every each in rings { result.has_declines(each, each.swap.members.size) }

  // A ring keeps its households and homes out of new rings until it's complete or dissolved.
  claim every each in rings { result.keeps_out(each, each.swap.members.size) }

  // No letting is forgotten.
  claim every each in rings { result.has_lettings(each, each.swap.members.size) }

  // Nor is a home that a chain left empty.
  claim every each in rings { result.has_emptying(each) }

  var history = History {}
  for done, each in rings {
    invariant every earlier in rings[..done] { history.has_emptying(earlier) }

    if each.is_open() and each.swap.empty_home is some(empty) {
      history.open_by_home[empty.address] = each.number
    }

    for at in 0..each.swap.members.size {
      invariant every earlier in rings[..done] {
        history.keeps_out(earlier, earlier.swap.members.size)
      }

      invariant every earlier in rings[..done] {
        history.has_lettings(earlier, earlier.swap.members.size)
      }

      invariant every earlier in rings[..done] { history.has_emptying(earlier) }
      invariant every earlier in rings[..done] {
        history.has_declines(earlier, earlier.swap.members.size)
      }

      invariant history.has_declines(each, at)
      invariant history.keeps_out(each, at) and history.has_lettings(each, at)
      invariant at < each.swap.members.size or history.has_emptying(each)

      history.note(each, at)
    }
  }

  history
}

fn History.note(edit self, ring: Ring, at: Size) {
  member = ring.swap.members[at]
  match ring.stage {
    :consenting | :reserving | :decided | :releasing(_) => {
      @open_by_household[member.household] = ring.number
      @open_by_home[member.home.address] = ring.number
    }
    :complete => {
      day = ring.schedule.moving_day
      @last_moves[member.household] = day
      edit latest = @last_lettings.get_or_insert(ring.swap.home(at).address, day)
      if day > latest { latest = day }

      if ring.swap.is_chain() and at + 1 == ring.swap.members.size {
        edit emptied = @last_emptied.get_or_insert(member.home.address, day)
        if day > emptied { emptied = day }
      }
    }
    :dissolved(obstacle) => if ring.consents[at] is :refused or fell_through(obstacle, ring, at) {
      setback = Setback { home: ring.swap.home(at).address, deadline: ring.schedule.deadline }
      @setbacks.get_or_insert(member.household, []).push(setback)
    }
  }
}

// Whether the obstacle lay in this member's move. The other moves may be part of a new ring at
// once.
fn fell_through(obstacle: Obstacle, ring: Ring, at: Size) -> Bool {
  // A register's refusal pauses the move into that home, and not the move out of it, unless
  // nobody moves in.
  claim if obstacle is :refused(home, _) {
    members = ring.swap.members
    result
      == if ring.swap.empty_home is some(empty) {
        home == (if at == 0 { empty.address } else { members[at - 1].home.address })
          or (at == members.size - 1 and home == members[at].home.address)
      } else {
        home == members[(at + 1) % members.size].home.address
      }
  }

  match obstacle {
    :declined(household) => household == ring.swap.members[at].household
    :canceled(_) => true
    :refused(home, _) => {
      ends_chain = ring.swap.is_chain() and at + 1 == ring.swap.members.size
      home == ring.swap.home(at).address or (ends_chain and home == ring.swap.home(at + 1).address)
    }
    :overdue(silent) => silent.has(ring.swap.members[at].household)
    :ineligible(_, _) | :moving_day_passed | :not_on_offer(_) | :confirmed_for_former_day => false
  }
}

// Says why an earlier ring keeps this application out of a new one, if one does.
pub fn History.bar(self, application: Application) -> Text? {
  if @open_by_household.get(application.household) is some(number) {
    return "it's in ring {number}"
  }

  if @open_by_home.get(application.home.address) is some(number) {
    return "its home is in ring {number}"
  }

  // The sheet may still list the home that the household has given up.
  if @last_moves.get(application.household) is some(day) and application.applied < day {
    return "it was granted a move on {day}"
  }

  none
}

// No open ring's household or home gets past `bar`, whatever the sheet now says about it.
pub proof fn open_rings_are_barred(rings: [Ring], application: Application) {
  claim if History(rings).bar(application) is none {
    every each in rings {
      if each.is_open() {
        not each.swap.has_home(application.home.address)
          and every member in each.swap.members { member.household != application.household }
      }
    }
  }
}

// The open ring that has this home, if one does.
pub fn History.ring_with(self, home: Address) -> Number? { @open_by_home.get(home) }

// The latest moving day on which a complete ring gave this home a tenant.
pub fn History.let_from(self, home: Address) -> Date? { @last_lettings.get(home) }

// The latest moving day on which a complete chain left this home empty.
pub fn History.emptied_on(self, home: Address) -> Date? { @last_emptied.get(home) }

// The homes that this household isn't offered today. Without the pause, the next search would
// propose the ring that has just dissolved.
pub fn History.paused_homes(self, household: Id, today: Date, pause_days: Int) -> List<Address> {
  setbacks = @setbacks.get(household) else return []
  setbacks
    .filter(setback => time.days_between(setback.deadline, today) <= pause_days)
    .map(setback => setback.home)
}

// A move that a household declined stays paused, whatever dissolved its ring.
pub proof fn declined_moves_are_paused(rings: [Ring], today: Date, pause_days: Int) {
  claim every each in rings {
    every at, member in each.swap.members {
      if each.stage is :dissolved(_)
          and each.consents[at] is :refused
          and time.days_between(each.schedule.deadline, today) <= pause_days {
        History(rings)
          .paused_homes(member.household, today, pause_days)
          .has(each.swap.home(at).address)
      }
    }
  }
}

// No open ring's home gets past `ring_with`, and none that a complete ring has let gets past
// `let_from`.
pub proof fn promised_homes_are_known(rings: [Ring], home: Address) {
  spec past = History(rings)
  claim if past.ring_with(home) is none {
    every each in rings { not each.is_open() or not each.swap.has_home(home) }
  }

  claim every each in rings {
    every at in 0..each.swap.members.size {
      if each.stage is :complete and each.swap.home(at).address == home {
        past.let_from(home) is some(day) and day >= each.schedule.moving_day
      }
    }
  }
}
