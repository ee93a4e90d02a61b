// What the registers have really done, and whether a run's report agrees with that.
import server/scenarios { CommandResult, Peers }
import /src/fake_registers { FakeRegisters, nobody }
import ./offices { chain_homes }

with Peers = FakeRegisters {}

// ## The sample's ring

pub fn everyone_has_moved(day: Str = "2027-06-01") -> Bool {
  Peers.tenants == Map.of_pairs([("C1", "aigner"), ("M2", "berger"), ("M1", "celik")])
    and Peers.confirmed.size == 3
    and Peers.moving_days.values() == List.filled(3, "{day}")
}

// Checks what a run said against what the registers have really done.
pub fn expect_truthful(run: CommandResult) {
  if run.stdout.contains("is complete") { expect everyone_has_moved() }
  if run.stdout.contains("is dissolved") {
    expect Peers.confirmed.is_empty() and Peers.holds.is_empty()
  }

  if run.stdout.contains("PARTLY") { expect not Peers.confirmed.is_empty() }
}

// A script sees only the exit code, which has to be as true as the words.
pub fn expect_truthful_commit(run: CommandResult) {
  expect_truthful(run)
  if run.exit_code == 0 { expect everyone_has_moved() or Peers.confirmed.is_empty() }
  if run.exit_code == 3 { expect Peers.confirmed.is_empty() and Peers.holds.is_empty() }
  if run.exit_code == 5 { expect not Peers.confirmed.is_empty() }
}

// ## The chain of `with_chain`

pub fn chain_tenants() -> List<Text> { chain_homes.map(home => copy Peers.tenants[home]) }

pub fn chain_has_moved() -> Bool { chain_tenants() == ["aigner", "berger", nobody] }

pub fn chain_is_unchanged() -> Bool { chain_tenants() == [nobody, "aigner", "berger"] }

// Checks a commit against the registers, where nobody may ever be without a home.
pub fn expect_truthful_chain(run: CommandResult) {
  expect chain_tenants().has("aigner") and chain_tenants().has("berger")
  if run.stdout.contains("is complete") { expect chain_has_moved() }
  if run.exit_code == 0 { expect chain_has_moved() or chain_is_unchanged() }
  if run.exit_code == 3 or run.stdout.contains("is dissolved") {
    expect chain_is_unchanged() and Peers.holds.is_empty()
  }

  if run.exit_code == 5 { expect not chain_is_unchanged() }
}
