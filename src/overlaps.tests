import ./samples { chain_of, ring_of }

fn first() -> Ring { ring_of(1, [("a", "A"), ("b", "B")]) }

test "two open rings may share neither a household nor a home" {
  expect is_consistent([first(), ring_of(2, [("c", "C"), ("d", "D")])])
  expect not is_consistent([first(), ring_of(2, [("c", "C"), ("b", "D")])])
  expect not is_consistent([first(), ring_of(2, [("c", "C"), ("d", "B")])])
}

test "an open chain's empty home is in no other open ring" {
  chain = chain_of(1, "E", [("a", "A")])
  expect is_consistent([chain, chain_of(2, "F", [("c", "C")])])
  expect not is_consistent([chain, chain_of(2, "E", [("c", "C")])])
  expect not is_consistent([chain, chain_of(2, "A", [("c", "C")])])
  expect not is_consistent([chain, ring_of(2, [("c", "C"), ("d", "E")])])
}

test "a ring's households are free again once it has ended, and not while it's only stopped" {
  var stopped = first()
  for name in ["a", "b"] { stopped.consent(name, samples.schedule().proposed) }
  stopped.prepare()
  stopped.decline("a")
  again = ring_of(2, [("a", "A"), ("b", "B")])
  for at in 0..2 {
    expect not is_consistent([stopped, again])
    stopped.note_released(at)
  }

  expect is_consistent([stopped, again])
}

test "rings are numbered by their place" {
  expect not is_consistent([ring_of(2, [("a", "A"), ("b", "B")])])
}
