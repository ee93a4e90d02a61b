// The offices that the scenes begin in.
import server/scenarios { Peers, move_clock, read_file, run_command, write_file }
import /src/fake_registers { FakeRegisters, nobody }
import /src/main { in_office }
import /src/samples
import ./records { SavedRing, write_record }

with Peers = FakeRegisters {}

// ## The sample's ring

pub const sample_names: [Str] = ["aigner", "berger", "celik"]

pub type Member = Int where 0 <= it < 3

pub fn give_consents(ring: Int, names: [Str]) {
  for name in names { expect run_command("consent {ring} {name}").exit_code == 0 }
}

// Ring 1 is the sample's, with every consent.
pub fn with_consents(scene: fn()) {
  in_office(() => {
    _ = run_command("propose")
    give_consents(1, sample_names)
    scene()
  })
}

// ## Rings of two

// The two homes of a ring of two, in the order that they're confirmed.
pub table Pair | first: Str | second: Str {
  mixed        | "C"        | "M"
  reversed     | "M"        | "C"
  municipal    | "MA"       | "MB"
  cooperative  | "CA"       | "CB"
}

pub fn pair_homes(pair: Pair, ring: Int) -> [Text; 2] {
  ["{pair.first}{ring}", "{pair.second}{ring}"]
}

pub fn register_of(home: Str) -> Str {
  if home.starts_with("M") { "municipal" } else { "cooperative" }
}

// Adds the households that will make this ring to the sheet. In ring k, they're ak and bk.
pub fn list_pair(pair: Pair, ring: Int) {
  var sheet = read_file("applications.csv") else panic("the office has a sheet")
  [first, second] = pair_homes(pair, ring)
  for (name, home, district, wish) in [("a", second, 1, 2), ("b", first, 2, 1)] {
    Peers.tenants[home] = "{name}{ring}"
    sheet.add("{name}{ring},2026-01-{ring.zero_pad(2)},2,2015-01-01,0,{register_of(home)},")
    sheet.add("{home},{district},2,no,500,2,2,no,600,{wish},\n")
  }

  write_file("applications.csv", sheet)
}

// Proposes this ring, and gives it every consent.
pub fn add_ready_pair(pair: Pair, ring: Int) {
  list_pair(pair, ring)
  _ = run_command("propose")
  give_consents(ring, ["a{ring}", "b{ring}"])
}

// Each ring has every consent.
pub fn with_pairs(pairs: [Pair], scene: fn()) {
  in_office(() => {
    Peers.tenants.clear()
    write_file("applications.csv", samples.header)
    for at, pair in pairs { list_pair(pair, at + 1) }
    _ = run_command("propose")
    for ring in 1..=pairs.size { give_consents(ring, ["a{ring}", "b{ring}"]) }
    scene()
  })
}

// Ring k swaps municipal Mk with cooperative Ck.
pub fn with_mixed_pairs(count: Size, scene: fn()) {
  with_pairs(List.filled(count, Pair.mixed), scene)
}

// The record has these rings of two, and the sheet has their households.
pub fn with_recorded_pairs(rings: [SavedRing], scene: fn()) {
  in_office(() => {
    write_file("applications.csv", samples.header)
    for ring in 1..=rings.size { list_pair(:mixed, ring) }
    write_record(rings)
    scene()
  })
}

// ## Empty homes

pub fn write_list(rows: Str) { write_file("empty_homes.csv", samples.list_header + rows) }

pub const chain_sheet = samples.header
  + "aigner,2026-01-10,4,2015-01-01,0,municipal,M1,5,3,no,620,4,5,no,800,10,\n"
  + "berger,2026-02-10,3,2015-01-01,0,municipal,M2,22,2,no,430.50,3,3,no,700,5,\n"

pub const listed_c9 = "cooperative,C9,10,4,no,800,2026-12-01\n"

// In the order that they're confirmed.
pub const chain_homes: [Str] = ["C9", "M1", "M2"]

// Aigner can take the empty C9, which is the only home in its register, and Berger then Aigner's
// M1.
pub fn with_empty_home(scene: fn()) {
  in_office(() => {
    Peers.tenants = Map.of_pairs([("C9", nobody), ("M1", "aigner"), ("M2", "berger")])
    write_file("applications.csv", chain_sheet)
    write_list(listed_c9)
    scene()
  })
}

// Ring 1 is that chain, with every consent.
pub fn with_chain(scene: fn()) {
  with_empty_home(() => {
    _ = run_command("propose")
    give_consents(1, ["aigner", "berger"])
    scene()
  })
}

// An office with these households and empty homes, on 2027-01-08 and with 70 days' notice.
pub fn in_january(households: Str, homes: Str, scene: fn()) {
  in_office(() => {
    move_clock(24h * -52)
    write_file("rules.json", samples.rules_file.replace("60", "70"))
    write_file("applications.csv", samples.header + households)
    write_list(homes)
    scene()
  })
}

// Ring 1 is complete, ring 2 is open, and in ring 3, a3 declined C3.
pub fn with_earlier_rings(homes: Str, scene: fn()) {
  households = "a2,2026-01-01,2,2015-01-01,0,municipal,M2,1,2,no,500,2,2,no,600,2,\n"
    + "b2,2026-01-01,2,2015-01-01,0,cooperative,C2,2,2,no,500,2,2,no,600,1,\n"
    + "a3,2026-01-02,2,2015-01-01,0,municipal,M3,1,2,no,500,2,2,no,600,2,\n"
    + "moser,2026-03-01,2,2015-01-01,0,municipal,M8,9,1,no,300,2,2,no,600,2,\n"
    + "fuchs,2025-03-01,2,2015-01-01,240,municipal,M4,2,2,no,505,2,2,no,900,2,\n"
  rings = [
    SavedRing {
      proposed: "2026-07-01",
      deadline: "2026-07-15",
      moving_day: "2026-10-01",
      stage: `"complete"`,
      standings: ["confirmed", "confirmed"],
    },
    SavedRing {
      proposed: "2027-01-05",
      deadline: "2027-01-19",
      moving_day: "2027-04-01",
      stage: `"consenting"`,
      consents: ["given", "awaited"],
      standings: ["unasked", "unasked"],
    },
    SavedRing {
      proposed: "2026-12-01",
      deadline: "2026-12-15",
      moving_day: "2027-03-01",
      stage: `{"dissolved": {"declined": "a3"}}`,
      consents: ["refused", "awaited"],
      standings: ["unasked", "unasked"],
    },
  ]
  in_january(households, homes, () => {
    write_record(rings)
    scene()
  })
}
