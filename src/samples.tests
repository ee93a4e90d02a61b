// The office that the tests share. Its three households fit in one ring and in no shorter one:
// Aigner needs Berger's larger home, Berger needs Celik's step-free one, and Celik wants Aigner's.
import json
import time { Date }
import ./applications
import ./eligibility { Rules, Schedule }
import ./housing { Address, Application, Home, Needs }
import ./ring { Number, Ring }
import ./swap { Member, Swap }

pub const header = "household,applied,people,tenant_since,arrears,"
  + "register,apartment,district,rooms,step_free,rent,"
  + "min_rooms,max_rooms,needs_step_free,max_rent,districts,earliest_move\n"

pub const sheet = header
  + "aigner,2026-01-10,4,2019-05-01,0,municipal,M1,10,2,no,480.00,4,5,no,900,,\n"
  + "berger,2026-02-10,2,1998-09-01,0,cooperative,C1,22,4,no,820.50,2,3,yes,700,2 20,\n"
  + "celik,2026-03-10,1,2015-01-01,0,municipal,M2,20,3,yes,610.00,1,2,no,500,10,2027-04-01\n"

pub const list_header = "register,apartment,district,rooms,step_free,rent,empty_from\n"

pub fn date(text: Str) -> Date { Date.parse(text) else panic("the test's date is valid") }

pub fn households() -> List<Application> {
  applications.parse(sheet) catch _ { panic("the sample is valid") }
}

pub const rules_file = """
  \{"max_ring_size": 4, "min_tenancy_months": 24, "max_arrears": 0, "max_people_per_room": 2,
   "max_spare_rooms": 1, "consent_days": 14, "notice_days": 60, "pause_days": 180\}
  """

pub fn rules() -> Rules {
  json.try_decode<Rules>(rules_file) else panic("the sample is valid")
}

// The dates of a ring that's proposed on the day that the scenario tests begin.
pub fn schedule() -> Schedule {
  Schedule {
    proposed: date("2027-03-01"),
    deadline: date("2027-03-15"),
    moving_day: date("2027-06-01"),
  }
}

// A household that would take any municipal apartment like its own.
pub fn tenant(household: Str, apartment: Str) -> Application {
  aigner = households()[0]
  Application {
    ..aigner,
    household,
    people: 2,
    home: Home { ..aigner.home, address: Address { register: :municipal, apartment } },
    needs: Needs { ..aigner.needs, min_rooms: 2 },
  }
}

// A ring that has just been proposed to these households, which live in these apartments.
pub fn ring_of(number: Number, tenants: [(Str, Str)]) -> Ring {
  Ring(number, "key{number}", Swap.of(members(tenants)) else panic("they make a ring"), schedule())
}

// The same for a chain, whose first household is to get this municipal apartment.
pub fn chain_of(number: Number, empty: Str, tenants: [(Str, Str)]) -> Ring {
  chain = Swap.of(members(tenants), tenant("nobody", empty).home) else panic("they make a chain")
  Ring(number, "key{number}", chain, schedule())
}

// The same ring, proposed for this moving day and then carried out.
pub fn completed_for(moving_day: Str, proposal: Ring) -> Ring {
  dates = Schedule { ..schedule(), moving_day: date(moving_day) }
  var ring = Ring(proposal.number, "key{proposal.number}", proposal.swap, dates)
  for member in proposal.swap.members {
    ring.consent(member.household, dates.proposed) catch _ { panic("a member may consent") }
  }

  ring.prepare()
  for at in 0..ring.reservations.size { ring.note_confirmed(at) }
  ring
}

fn members(tenants: [(Str, Str)]) -> List<Member> {
  tenants.map(((household, apartment)) => {
    each = tenant(household, apartment)
    Member { household: each.household, home: each.home, needs: each.needs }
  })
}
