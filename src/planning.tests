import ./housing { Needs }
import ./ring { Ring }
import ./samples { date, households, rules, schedule }

fn names(swaps: [Swap]) -> List<Text> {
  swaps.map(found => found.members.map(each => each.household[..]).join(" "))
}

fn swaps_on(day: Str, files: Office, recorded: [Ring] = [], list: [EmptyHome] = []) -> List<Swap> {
  today = date(day)
  find_swaps(files, History(recorded), today, files.schedule(today).moving_day, list)
}

fn rings_among(applications: [Application], limit: Int = 4) -> List<Text> {
  files = Office { rules: Rules { ..rules(), max_ring_size: limit }, applications }
  names(swaps_on("2027-03-01", files))
}

// Another household like Aigner, which competes for the same place in the ring.
fn rival(applied: Str) -> Application {
  aigner = households()[0]
  home = Home { ..aigner.home, address: Address { register: :cooperative, apartment: "C9" } }
  Application { ..aigner, household: "adler", applied: date(applied), home }
}

test "a ring is only found within the office's limit on its size" {
  expect rings_among(households(), limit: 3) == ["aigner berger celik"]
  expect rings_among(households(), limit: 2).is_empty()
  expect rings_among([]).is_empty()
}

test "a household that's barred is in no ring" (barred: u8) {
  var all = households()
  all[barred % 3].arrears = 1
  expect rings_among(all).is_empty()
}

test "a home that meets a household's needs isn't offered against the office's rules" {
  var all = households()
  all[0].people = each(2, 9)  // Berger's four rooms would be mostly empty, or crowded.
  expect rings_among(all).is_empty()
}

test "the longer wait wins, and then the lower id, wherever the rows are" {
  for (applied, winner) in [
    ("2026-01-09", "adler"),
    ("2026-01-10", "adler"),
    ("2026-01-11", "aigner"),
  ] {
    var all = households()
    all.push(rival(applied))
    expect rings_among(all) == ["{winner} berger celik"]
    expect rings_among(all.reversed()) == ["{winner} berger celik"]
  }
}

test "a declined home is offered again only after the pause, and the others needn't wait" {
  var files = Office { rules: rules(), applications: households() }
  var declined = Ring(1, "key", swaps_on("2027-03-01", files)[0], schedule())
  declined.decline("aigner")

  expect swaps_on("2027-09-11", files, [declined]).is_empty()
  expect names(swaps_on("2027-09-12", files, [declined])) == ["aigner berger celik"]

  files.applications.push(rival("2026-01-11"))
  expect names(swaps_on("2027-03-01", files, [declined])) == ["adler berger celik"]
}

// ## Chains

type Small = Int where 1 <= it <= 3

data Flat { district: Small, is_step_free: Bool }
data Wish { waited: Small, has: Flat, districts: [Small; 2], needs_step_free: Bool, owes: Small }

fn home_at(apartment: Str, flat: Flat) -> Home {
  Home {
    ..samples.tenant("nobody", apartment).home,
    district: flat.district,
    is_step_free: flat.is_step_free,
  }
}

fn applicant(number: Int, wish: Wish) -> Application {
  plain = samples.tenant("h{number}", "A{number}")
  Application {
    ..plain,
    applied: date("2026-01-0{wish.waited}"),
    arrears: if wish.owes == 3 { 1 } else { 0 },
    home: home_at("A{number}", wish.has),
    needs: Needs {
      ..plain.needs,
      step_free: wish.needs_step_free,
      districts: [wish.districts[0], wish.districts[1]],
    },
  }
}

// The rule for chains in NOTES.md, done slowly. Every home here has the right size and rent.
fn plain_chains(take free: List<Application>, empty: [Home], limit: Int) -> List<Text> {
  var chains = List<Text>()
  for first in empty {
    var home = copy first, movers = List<Text>()
    while movers.size < limit {
      var fitting = free.filter(
        each => each.needs.districts.has(home.district)
          and (home.is_step_free or not each.needs.step_free)
      )
      if fitting.any(each => each.needs.step_free) { fitting.retain(each => each.needs.step_free) }
      taker = copy fitting.min_by(each => (each.applied, each.household[..])) else break
      free.retain(each => each.household != taker.household)
      movers.push(taker.household)
      home = taker.home
    }

    if not movers.is_empty() { chains.push("{first.address.apartment}: {movers.join(" ")}") }
  }

  chains
}

test "the rings are as without a list, and the chains are those of the plain rule" (
  wishes: [Wish; 9],
  flats: [Flat; 3],
) {
  limit = each(2, 3, 9)
  applications = List.filled_by(9, at => applicant(9 - at, wishes[at]))
  homes = List.filled_by(3, at => home_at("E{3 - at}", flats[at]))
  list = homes.map(home => EmptyHome { home, empty_from: schedule().moving_day })
  files = Office { rules: Rules { ..rules(), max_ring_size: limit }, applications }

  rings = swaps_on("2027-03-01", files)
  found = swaps_on("2027-03-01", files, list: list)
  expect found[..rings.size] == rings

  free = applications.filter(
    each => each.arrears == 0
      and not rings.any(ring => ring.members.any(member => member.household == each.household))
  )
  expect found[rings.size..].map(chain => "{chain.home(0).address.apartment}: {names([chain])[0]}")
    == plain_chains(free, homes, limit)
}
