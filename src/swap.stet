// Who moves where in a ring or a chain. A Swap never changes once it's made.
import json { Json }
import ./housing { Address, Home, Id, Needs, Register }

// `home` is the one that the household gives up.
pub data Member is Json { household: Id, home: Home, needs: Needs }

// In a ring, each member takes the home of the next, and the last takes the first one's. In a
// chain, the first takes `empty_home`, each other takes the home of the one before, and the last
// one's is left empty.
pub type Swap { pub readonly members: List<Member>, pub readonly empty_home: Home? = none }
  claim @members.size >= if @empty_home is none { 2 } else { 1 }
  // Nobody gives up or receives two homes, and no home goes to two households.
  // allow(slow-guard): a ring has a handful of members, and is only read from our own file.
  claim every i in 0..@members.size {
    every j in 0..i {
      @members[i].household != @members[j].household
        and @members[i].home.address != @members[j].home.address
    }
  }
  claim if @empty_home is some(empty) {
    every member in @members { member.home.address != empty.address }
  }
  // Everyone receives a home that meets their needs.
  claim if @empty_home is some(empty) {
    empty.meets(@members[0].needs)
      and every i in 1..@members.size { @members[i - 1].home.meets(@members[i].needs) }
  } else {
    every i in 0..@members.size {
      @members[if i + 1 == @members.size { 0 } else { i + 1 }].home.meets(@members[i].needs)
    }
  }

pub Swap is Json

// Returns none unless these members, in this order, make a ring, or a chain from the empty home.
pub fn Swap.of(take members: List<Member>, take empty_home: Home? = none) -> Swap? {
  claim if result is some(made) {
    made.members == old members and made.empty_home == old empty_home
  }

  if members.size < if empty_home is none { 2 } else { 1 } { return none }

  for i in 0..members.size {
    if empty_home is some(empty) {
      offered = if i == 0 { empty } else { members[i - 1].home }
      if not offered.meets(members[i].needs) { return none }
      if members[i].home.address == empty.address { return none }
    } else if not members[after(i, members.size)].home.meets(members[i].needs) {
      return none
    }

    for j in 0..i {
      if members[i].household == members[j].household { return none }
      if members[i].home.address == members[j].home.address { return none }
    }
  }

  Swap { members, empty_home }
}

fn after(at: Size, size: Size) -> Size {
  if at + 1 == size { 0 } else { at + 1 }
}

pub fn Swap.is_chain(self) -> Bool { @empty_home is not none }

// Each home has one tenancy change. A member's position is that of the change that gives it its new
// home, and a chain has one more at the end, which leaves a home empty.
pub fn Swap.change_count(self) -> Int {
  if @is_chain() { @members.size + 1 } else { @members.size }
}

// The member who leaves a home by this change, or none if it's the empty home's.
pub fn Swap.giver(self, at: Size) -> read Member? {
  require at < @change_count()
  claim if not @is_chain() { result == @members[(at + 1) % @members.size] }
  claim if result is some(giver) and at < @members.size {
    giver.household != @members[at].household
  }

  if @is_chain() { @members.get(at - 1) } else { @members[after(at, @members.size)] }
}

// The home that this change is about.
pub fn Swap.home(self, at: Size) -> read Home {
  require at < @change_count()
  claim if @giver(at) is some(giver) { result == giver.home } else { result == @empty_home }
  claim if at < @members.size { result.meets(@members[at].needs) }

  if @giver(at) is some(giver) { return giver.home }
  @empty_home else panic("only a chain's first change has no giver")
}

pub spec fn Swap.has_home(self, address: Address) -> Bool {
  (@empty_home is some(empty) and empty.address == address)
    or any member in @members { member.home.address == address }
}

pub fn Swap.has_home_in(self, register: Register) -> Bool {
  @empty_home?.address.register == register
    or @members.any(member => member.home.address.register == register)
}

// In a ring, every home that's given up goes to one of its households, and to only one.
pub proof fn each_home_is_received_once(swap: Swap, leaver: Size) {
  require not swap.is_chain() and leaver < swap.members.size

  spec home = swap.members[leaver].home.address
  spec taker = if leaver == 0 { swap.members.size - 1 } else { leaver - 1 }
  claim every at in 0..swap.members.size { (swap.home(at).address == home) == (at == taker) }
}

// No two changes are about the same home.
pub proof fn each_home_changes_once(swap: Swap, one: Size, other: Size) {
  require one < other < swap.change_count()
  claim swap.home(one).address != swap.home(other).address
}

// In a chain, each household leaves one home, its own, by the change after the one that gives it
// its new home. Only the first change has nobody leaving.
pub proof fn each_household_leaves_once(swap: Swap, leaver: Size) {
  require swap.is_chain() and leaver < swap.members.size

  spec member = swap.members[leaver]
  claim swap.home(leaver + 1) == member.home
  claim every at in 0..swap.change_count() {
    (swap.giver(at) is none) == (at == 0)
      and (swap.giver(at)?.household == member.household) == (at == leaver + 1)
  }
}
