// What goes wrong in the scenes.
import server/scenarios { CommandResult, Peers, run_command, set_peer, wait }
import /src/fake_registers { FakeRegisters }
import ./offices { Pair, pair_homes, register_of }

with Peers = FakeRegisters {}

// ## A commit that stops partway

// Leaves ring 1 undecided, with its municipal homes held for 15 minutes.
pub fn reserve_in_part() {
  set_peer("cooperative", :down)
  expect run_command("commit").stdout.starts_with("Ring 1 is being reserved")
  set_peer("cooperative", :ok)
}

// Leaves the ring decided, with nothing confirmed.
pub fn stall_first_confirmation() {
  Peers.stalls.add("C1")
  expect run_command("commit").stdout.starts_with("Ring 1 is decided")
  Peers.stalls.clear()
}

pub type Start = ready | reserving | decided | partly_confirmed

// Has an earlier run leave a ring like this.
pub fn start_as(start: Start, pair: Pair, ring: Int) {
  [first, second] = pair_homes(pair, ring)
  match start {
    :ready => return
    :reserving => Peers.max_hold = 59s
    :decided => Peers.stalls.add(first)
    :partly_confirmed => Peers.stalls.add(second)
  }

  expect run_command("commit {ring}").exit_code >= 4
  Peers.max_hold = 15m
  Peers.stalls.clear()
}

// ## The registers' faults

// The id of the reservation that holds this apartment.
pub fn held_id(apartment: Str) -> Text {
  Peers.holds.entry_list().filter(entry => entry.value.apartment == apartment)[0].key
}

pub type Service = normal | no_confirmations | down

pub fn set_service(register: Str, service: Service) {
  set_peer(register, if service is :down { :down } else { :ok }, optional: true)
  for home in Peers.tenants.keys().filter(home => register_of(home) == register) {
    if service is :no_confirmations {
      Peers.stalls.add(home)
    } else {
      _ = Peers.stalls.swap_remove(home)
    }
  }
}

// ## Runs of bad luck

pub type Apartment = Int where 0 <= it < 3

pub type Event =
  | commit
  | flaky_commit
  | refuse(Apartment)
  | stall(Apartment)
  | repair
  | holds_lapse
  | withdraw

pub fn act_out(event: Event, apartments: [Str], check: fn(CommandResult)) {
  match event {
    :commit => check(run_command("commit"))
    :flaky_commit => {
      for name in ["municipal", "cooperative"] { set_peer(name, :flaky(50), optional: true) }
      check(run_command("commit"))
      for name in ["municipal", "cooperative"] { set_peer(name, :ok, optional: true) }
    }
    :refuse(at) => Peers.refuses.add(apartments[at])
    :stall(at) => Peers.stalls.add(apartments[at])
    :repair => {
      Peers.refuses.clear()
      Peers.stalls.clear()
    }
    :holds_lapse => wait(20m)
    :withdraw => check(run_command("decline 1 berger"))
  }
}
