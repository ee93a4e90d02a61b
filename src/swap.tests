import ./samples

fn members(order: [Size]) -> List<Member> {
  all = samples.households()
  order.map(at => Member { household: all[at].household, home: all[at].home, needs: all[at].needs })
}

test "each home is received once" {
  ring = Swap.of(members([0, 1, 2])) else panic("the sample is a ring")
  expect [0, 1, 2].map(at => ring.giver(at)?.household else "") == ["berger", "celik", "aigner"]
}

test "a ring has to close, in the right direction, with nobody in it twice" {
  expect Swap.of([]) is none
  expect Swap.of(members([0, 1])) is none
  expect Swap.of(members([2, 1, 0])) is none
  expect Swap.of(members([0, 1, 2, 0, 1, 2])) is none
}

test "neither a household nor a home can be in a ring twice, under another name" {
  pair = samples.ring_of(1, [("a", "A"), ("b", "B")])
  one = pair.swap.members[0]
  other = pair.swap.members[1]
  expect Swap.of([one, other]) is not none
  expect Swap.of([one, Member { ..other, household: one.household }]) is none
  expect Swap.of([one, Member { ..other, home: one.home }]) is none
}

test "a saved swap that was edited to miss a need can't be read" {
  saved = json.encode(Swap.of(members([0, 1, 2])) else panic("the sample is a ring"))
  expect json.try_decode<Swap>(saved) is not none
  expect json.try_decode<Swap>(saved.replace("820.50", "900.01")) is none
}

// Berger's home, which suits Aigner, as if it were another one and empty.
fn empty_home() -> Home {
  Home { ..members([1])[0].home, address: Address { register: :cooperative, apartment: "E1" } }
}

test "a chain's changes run from the empty home to the last household's" {
  chain = Swap.of(members([0, 2]), empty_home()) else panic("Celik takes Aigner's home")
  expect chain.change_count() == 3
  expect [0, 1, 2].map(at => copy chain.home(at).address.apartment) == ["E1", "M1", "M2"]
  expect [0, 1, 2].map(at => chain.giver(at)?.household else "") == ["", "aigner", "celik"]
  expect chain.has_home_in(:cooperative)
}

test "a chain needs one household, homes that suit, and an empty home that isn't a member's" {
  expect Swap.of(members([0]), empty_home()) is not none
  expect Swap.of(members([0])) is none
  expect Swap.of([], empty_home()) is none
  expect Swap.of(members([1]), empty_home()) is none
  expect Swap.of(members([0, 1]), empty_home()) is none
  expect Swap.of(members([0, 2, 1]), empty_home()) is not none
  expect Swap.of(members([0, 2, 1]), members([1])[0].home) is none
}

test "a saved chain is read back, unless it was edited to miss a need" {
  chain = Swap.of(members([0, 2]), empty_home()) else panic("Celik takes Aigner's home")
  expect json.try_decode<Swap>(json.encode(chain)) == chain
  expect json.try_decode<Swap>(json.encode(chain).replace("820.50", "900.01")) is none
  expect json.try_decode<Swap>(json.encode(chain).replace("480.00", "500.01")) is none
}
