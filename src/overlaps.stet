// The check that the record passes on every load and save: no two open rings overlap.
import ./housing { Address, Id }
import ./ring { Ring }
import ./swap { Member }

// No household and no home is in two open rings.
pub spec fn are_apart(rings: [Ring]) -> Bool {
  every i in 0..rings.size {
    every j in 0..i {
      if rings[i].is_open() and rings[j].is_open() {
        is_empty_home_outside(rings[i], rings[j])
          and every one in rings[i].swap.members { is_outside(one, rings[j]) }
      }
    }
  }
}

spec fn is_outside(one: Member, ring: Ring) -> Bool {
  not ring.swap.has_home(one.home.address)
    and every other in ring.swap.members { one.household != other.household }
}

spec fn is_empty_home_outside(chain: Ring, ring: Ring) -> Bool {
  if chain.swap.empty_home is some(empty) { not ring.swap.has_home(empty.address) }
}

// Whether these sets have every household and home of the open rings.
spec fn are_covered_by(rings: [Ring], households: Set<Id>, addresses: Set<Address>) -> Bool {
  every each in rings {
    if each.is_open() {
      (if each.swap.empty_home is some(empty) { addresses.has(empty.address) })
        and every one in each.swap.members {
          households.has(one.household) and addresses.has(one.home.address)
        }
    }
  }
}

// Whether the rings are numbered from 1, and no household or home is in two open ones.
pub fn is_consistent(rings: [Ring]) -> Bool {
  claim if result { are_apart(rings) }
  claim if result {
    every at in 0..rings.size { rings[at].number == at + 1 }
  }

  var households = Set<Id>(), addresses = Set<Address>()
  for at, each in rings {
    // The rings so far are apart, and the two sets have all that the open ones hold.
    invariant are_apart(rings[..at])
    invariant are_covered_by(rings[..at], households, addresses)

    if each.number != at + 1 { return false }
    if not each.is_open() { continue }

    for position, member in each.swap.members {
      invariant are_covered_by(rings[..at], households, addresses)
      invariant every one in each.swap.members[..position] {
        households.has(one.household)
          and addresses.has(one.home.address)
          and every earlier in rings[..at] { not earlier.is_open() or is_outside(one, earlier) }
      }

      if not households.add(member.household) { return false }
      if not addresses.add(member.home.address) { return false }
    }

    if each.swap.empty_home is some(empty) and not addresses.add(empty.address) { return false }
  }

  true
}
