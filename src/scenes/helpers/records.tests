// Writes the record that a test begins with. Its text is spelled out here, and not by the program,
// so that each such test also fails if a record like it no longer opens.
import server/scenarios { read_file, write_file }

// In ring k, household ak swaps its municipal Mk for bk's cooperative Ck. If it's a chain, then
// household hk moves alone. Every home has two rooms and stairs, and costs €500.
pub data SavedRing {
  chain: Move? = none,
  proposed: Text = "2026-10-01",
  deadline: Text = "2026-10-15",
  moving_day: Text = "2027-01-01",
  stage: Text,  // as JSON
  consents: List<Text> = ["given", "given"],
  standings: List<Text>,
}

// From one municipal apartment in district 1 to another, which is empty.
pub data Move { leaves: Text, takes: Text }

pub const stopped_by_office = `{"releasing": {"canceled": "mistake"}}`

pub fn complete_chain(take move: Move, moving_day: Str) -> SavedRing {
  SavedRing {
    chain: move,
    moving_day,
    stage: `"complete"`,
    consents: ["given"],
    standings: ["confirmed", "confirmed"],
  }
}

pub fn write_record(rings: [SavedRing]) {
  spelled = List.filled_by(rings.size, at => spell_ring(at + 1, rings[at]))
  write_file("records/rings.json", `{"rings": [` + spelled.join(", ") + `]}`)
}

pub fn read_record() -> Text {
  read_file("records/rings.json") else panic("there's a record")
}

fn spell_ring(number: Int, ring: SavedRing) -> Text {
  consents = ring.consents.map(consent => "\"{consent}\"")
  reservations = ring.standings.map(standing => "\{\"attempt\": 1, \"standing\": \"{standing}\"\}")
  """
    \{"number": {number}, "key": "key{number}", "swap": {spell_swap(number, ring.chain)},
     "schedule": \{"proposed": "{ring.proposed}", "deadline": "{ring.deadline}",
                  "moving_day": "{ring.moving_day}"\},
     "stage": {ring.stage}, "consents": [{consents.join(", ")}],
     "reservations": [{reservations.join(", ")}]\}
    """
}

fn spell_swap(number: Int, chain: Move?) -> Text {
  if chain is some(move) {
    mover = spell_member("h{number}", spell_home("municipal", move.leaves, 1), wish: 1)
    return "\{\"members\": [{mover}], \"empty_home\": {spell_home("municipal", move.takes, 1)}\}"
  }

  a = spell_member("a{number}", spell_home("municipal", "M{number}", 1), wish: 2)
  b = spell_member("b{number}", spell_home("cooperative", "C{number}", 2), wish: 1)
  "\{\"members\": [{a}, {b}]\}"
}

fn spell_member(household: Str, home: Str, wish: Int) -> Text {
  """
    \{"household": "{household}", "home": {home},
     "needs": \{"min_rooms": 2, "max_rooms": 2, "step_free": false, "max_rent": 600,
               "districts": [{wish}]\}\}
    """
}

fn spell_home(register: Str, apartment: Str, district: Int) -> Text {
  """
    \{"address": \{"register": "{register}", "apartment": "{apartment}"\},
     "district": {district}, "rooms": 2, "is_step_free": false, "rent": 500\}
    """
}
