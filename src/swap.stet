// Who moves where in a ring. A Swap never changes once it's made.
import json { Json }
import ./housing { Home, Id, Needs, Register }

// `home` is the one that the household gives up.
pub data Member is Json { household: Id, home: Home, needs: Needs }

// Each member takes the home of the next, and the last takes the first one's.
pub type Swap { pub readonly members: List<Member> }
  claim @members.size >= 2
  // Nobody gives up or receives two homes, and no home goes to two households.
  // allow(slow-guard): a ring has a handful of members, and is only read from our own file.
  claim every i in 0..@members.size {
    every j in 0..i {
      @members[i].household != @members[j].household
        and @members[i].home.address != @members[j].home.address
    }
  }
  // Everyone receives a home that meets their needs.
  claim every i in 0..@members.size {
    @members[if i + 1 == @members.size { 0 } else { i + 1 }].home.meets(@members[i].needs)
  }

pub Swap is Json

// Returns none unless these members, in this order, make a ring.
pub fn Swap.of(take members: List<Member>) -> Swap? {
  claim if result is some(made) { made.members == old members }

  if members.size < 2 { return none }

  for i in 0..members.size {
    if not members[after(i, members.size)].home.meets(members[i].needs) { return none }

    for j in 0..i {
      if members[i].household == members[j].household { return none }
      if members[i].home.address == members[j].home.address { return none }
    }
  }

  Swap { members }
}

fn after(at: Size, size: Size) -> Size {
  if at + 1 == size { 0 } else { at + 1 }
}

// The member whose home goes to the one at this position.
pub fn Swap.giver(self, at: Size) -> read Member {
  require at < @members.size
  claim result == @members[(at + 1) % @members.size]
  claim result.home.meets(@members[at].needs)
  claim result.household != @members[at].household

  @members[after(at, @members.size)]
}

pub fn Swap.has_home_in(self, register: Register) -> Bool {
  @members.any(member => member.home.address.register == register)
}

// Every home that's given up goes to a household of the ring, and to only one.
pub proof fn each_home_is_received_once(swap: Swap, leaver: Size) {
  require leaver < swap.members.size

  spec home = swap.members[leaver].home.address
  spec taker = if leaver == 0 { swap.members.size - 1 } else { leaver - 1 }
  claim every at in 0..swap.members.size { (swap.giver(at).home.address == home) == (at == taker) }
}
