import ./samples

fn members(order: [Size]) -> List<Member> {
  all = samples.households()
  order.map(at => Member { household: all[at].household, home: all[at].home, needs: all[at].needs })
}

test "each home is received once" {
  ring = Swap.of(members([0, 1, 2])) else panic("the sample is a ring")
  expect [0, 1, 2].map(at => copy ring.giver(at).household) == ["berger", "celik", "aigner"]
}

test "a ring has to close, in the right direction, with nobody in it twice" {
  expect Swap.of([]) is none
  expect Swap.of(members([0, 1])) is none
  expect Swap.of(members([2, 1, 0])) is none
  expect Swap.of(members([0, 1, 2, 0, 1, 2])) is none
}

test "neither a household nor a home can be in a ring twice, under another name" {
  pair = samples.ring_of(1, [("a", "A"), ("b", "B")])
  one = pair.swap.members[0]
  other = pair.swap.members[1]
  expect Swap.of([one, other]) is not none
  expect Swap.of([one, Member { ..other, household: one.household }]) is none
  expect Swap.of([one, Member { ..other, home: one.home }]) is none
}

test "a saved swap that was edited to miss a need can't be read" {
  saved = json.encode(Swap.of(members([0, 1, 2])) else panic("the sample is a ring"))
  expect json.try_decode<Swap>(saved) is not none
  expect json.try_decode<Swap>(saved.replace("820.50", "900.01")) is none
}
