import ./eligibility { Schedule }
import ./samples { chain_of, completed_for, date, ring_of, schedule, tenant }

const tenants: [(Str, Str)] = [("a", "A"), ("b", "B"), ("c", "C")]

fn municipal(apartment: Str) -> Address { Address { register: :municipal, apartment } }

// Each household is to get the next one's home: a gets B, b gets C and c gets A.
fn reserving() -> Ring {
  var ring = ring_of(1, tenants)
  for (name, _) in tenants { ring.consent(name, schedule().proposed) }
  ring.prepare()
  ring
}

fn paused_moves(rings: [Ring], today: Str = "2027-03-16") -> Text {
  past = History(rings)
  var moves = List<Text>()
  for (name, _) in tenants {
    for home in past.paused_homes(name, date(today), 10) { moves.push("{name}>{home.apartment}") }
  }

  moves.join(" ")
}

fn paused_by(obstacle: Obstacle) -> Text {
  var ring = ring_of(1, tenants)
  ring.call_off(obstacle)
  paused_moves([ring])
}

test "each obstacle pauses just the moves that it lay in" {
  expect paused_by(:declined("b")) == "b>C"
  expect paused_by(:refused(municipal("B"), "sealed")) == "a>B"
  expect paused_by(:refused(municipal("A"), "sealed")) == "c>A"
  expect paused_by(:refused(Address { register: :cooperative, apartment: "B" }, "sealed")) == ""
  expect paused_by(:overdue(["a", "c"])) == "a>B c>A"
  expect paused_by(:overdue([])) == ""
  expect paused_by(:canceled("damp")) == "a>B b>C c>A"
  expect paused_by(:ineligible("b", "arrears")) == ""
  expect paused_by(:moving_day_passed) == ""
}

test "a household's pauses add up, and end after their last day" {
  var rings: List<Ring> = [ring_of(1, tenants), ring_of(2, [("a", "A"), ("d", "D")])]
  for edit ring in rings { ring.decline("a") }
  expect paused_moves(rings, today: "2027-03-25") == "a>B a>D"
  expect paused_moves(rings, today: "2027-03-26") == ""
}

test "a ring bars its households and homes at each open stage, and no others" {
  var decided = reserving(), stopped = reserving()
  decided.decide()
  stopped.decline("c")
  for ring in [ring_of(1, tenants), reserving(), decided, stopped] {
    past = History([ring])
    for (name, apartment) in tenants {
      expect past.bar(tenant(name, "Z")) == "it's in ring 1"
      expect past.bar(tenant("z", apartment)) == "its home is in ring 1"
    }

    expect past.bar(tenant("z", "Z")) is none
  }
}

test "a later ring that dissolves doesn't hide a household's move" {
  var moved = reserving(), declined = ring_of(2, tenants)
  for at in 0..3 { moved.note_confirmed(at) }
  declined.decline("a")
  for (name, apartment) in tenants {
    stale = Application { ..tenant(name, apartment), applied: date("2027-05-31") }
    expect History([moved, declined]).bar(stale) == "it was granted a move on 2027-06-01"
  }
}

test "a home was let on the latest moving day of the complete rings that have it" {
  var later = reserving()
  expect History([later]).let_from(municipal("A")) is none

  var sooner =
    Ring(2, "key2", later.swap, Schedule { ..schedule(), moving_day: date("2027-05-01") })
  for (name, _) in tenants { sooner.consent(name, schedule().proposed) }
  sooner.prepare()
  for at in 0..3 {
    later.note_confirmed(at)
    sooner.note_confirmed(at)
  }

  for (_, apartment) in tenants {
    expect History([later, sooner]).let_from(municipal(apartment)) == date("2027-06-01")
    expect History([sooner, later]).let_from(municipal(apartment)) == date("2027-06-01")
  }
}

// a gets the empty E, b gets A and c gets B, and C is left empty.
fn chain() -> Ring { chain_of(1, "E", tenants) }

fn paused_in_chain(obstacle: Obstacle) -> Text {
  var ring = chain()
  ring.call_off(obstacle)
  paused_moves([ring])
}

test "in a chain, a refusal of the last change pauses the last household's move" {
  expect paused_in_chain(:refused(municipal("E"), "sealed")) == "a>E"
  expect paused_in_chain(:refused(municipal("A"), "sealed")) == "b>A"
  expect paused_in_chain(:refused(municipal("B"), "sealed")) == "c>B"
  expect paused_in_chain(:refused(municipal("C"), "sealed")) == "c>B"
  expect paused_in_chain(:declined("a")) == "a>E"
  expect paused_in_chain(:canceled("damp")) == "a>E b>A c>B"
  expect paused_in_chain(:not_on_offer(municipal("E"))) == ""
}

test "a chain holds all of its homes while it's open, and in the end has let all but the last" {
  var ring = chain()
  for (name, _) in tenants { ring.consent(name, schedule().proposed) }
  ring.prepare()
  homes = ["E", "A", "B", "C"].map(apartment => municipal(apartment))
  for at in 0..4 {
    expect homes.all(home => History([ring]).ring_with(home) == 1)
    expect History([ring]).bar(tenant("z", "E")) == "its home is in ring 1"
    ring.note_confirmed(at)
  }

  past = History([ring])
  expect homes.all(home => past.ring_with(home) is none)
  expect homes[..3].all(home => past.let_from(home) == date("2027-06-01"))
  expect past.let_from(municipal("C")) is none
}

test "a home was emptied on the latest moving day of the complete chains that end with it" {
  sooner = completed_for("2027-05-01", chain())
  later = completed_for("2027-09-01", chain_of(2, "F", [("z", "C")]))
  for rings in [[sooner, later], [later, sooner]] {
    expect History(rings).emptied_on(municipal("C")) == date("2027-09-01")
    expect ["E", "F", "A", "B"].all(home => History(rings).emptied_on(municipal(home)) is none)
  }

  var declined = chain()
  declined.decline("a")
  for ring in [chain(), declined, completed_for("2027-05-01", ring_of(1, tenants))] {
    expect History([ring]).emptied_on(municipal("C")) is none
  }
}
