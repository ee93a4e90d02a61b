// The record of every ring. It's one file, which each save replaces whole, so that a crash leaves
// either the old record or the new one.
import io
import json { Json }
import ./housing { Address, Id }
import ./office { BadFile }
import ./ring { Ring }

data Saved { rings: List<Ring> }

Saved is Json { is_saved = true }

// The rings, with the right to change them. Other runs wait until it's dropped.
pub type Ledger { lock: io.Lock, pub readonly rings: List<Ring> }

pub fn open() -> Ledger {
  io.make_private_folders("records")
  lock = io.lock("records/")
  rings = read_rings()

  // An earlier run may have died before its save reached the disk, and this one is about to rely on
  // it.
  save(rings)
  Ledger { lock, rings }
}

// For commands that only look, and so needn't wait for the lock.
pub fn read_rings() -> List<Ring> {
  contents = io.read("records/rings.json") catch io.Error { reason: :missing, .. } { return [] }
  saved = json.decode_saved<Saved>(contents) catch e {
    fail BadFile { name: "records/rings.json", problem: "{e}" }
  }

  if not is_consistent(saved.rings) {
    fail BadFile { name: "records/rings.json", problem: "its rings overlap or are out of order" }
  }

  take saved.rings
}

pub fn Ledger.add(edit self, take proposed: List<Ring>) {
  @rings.append(proposed)
  save(@rings)
}

pub fn Ledger.update(edit self, changed: Ring) {
  claim if succeeds {
    @rings[changed.number - 1] == changed and last save(saved) returned _ and saved == @rings
  }

  @rings[changed.number - 1] = changed
  save(@rings)
}

fn save(rings: [Ring]) {
  claim before io.save(_, _, _) { is_consistent(rings) }
  claim if succeeds { io.save returned _ }

  if not is_consistent(rings) {
    panic("only free households and homes are put in a new ring")
  }

  io.save("records/rings.json", json.encode(Saved { rings: copy rings }))
}

// Whether the rings are numbered from 1, and no household or home is in two open ones.
fn is_consistent(rings: [Ring]) -> Bool {
  var households = Set<Id>(), addresses = Set<Address>()
  for at, each in rings {
    if each.number != at + 1 { return false }
    if not each.is_open() { continue }

    for member in each.swap.members {
      if not households.add(member.household) { return false }
      if not addresses.add(member.home.address) { return false }
    }
  }

  true
}
