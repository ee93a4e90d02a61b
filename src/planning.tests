import ./housing { Home }
import ./ring { Ring }
import ./samples { date, households, rules, schedule }

fn names(swaps: [Swap]) -> List<Text> {
  swaps.map(found => found.members.map(each => each.household[..]).join(" "))
}

fn rings_among(applications: [Application], limit: Int = 4) -> List<Text> {
  files = Office { rules: Rules { ..rules(), max_ring_size: limit }, applications }
  names(find_swaps(files, History([]), schedule()))
}

// Another household like Aigner, which competes for the same place in the ring.
fn rival(applied: Str) -> Application {
  aigner = households()[0]
  home = Home { ..aigner.home, address: Address { register: :cooperative, apartment: "C9" } }
  Application { ..aigner, household: "adler", applied: date(applied), home }
}

test "a ring is only found within the office's limit on its size" {
  expect rings_among(households(), limit: 3) == ["aigner berger celik"]
  expect rings_among(households(), limit: 2).is_empty()
  expect rings_among([]).is_empty()
}

test "a household that's barred is in no ring" (barred: u8) {
  var all = households()
  all[barred % 3].arrears = 1
  expect rings_among(all).is_empty()
}

test "a home that meets a household's needs isn't offered against the office's rules" {
  var all = households()
  all[0].people = each(2, 9)  // Berger's four rooms would be mostly empty, or crowded.
  expect rings_among(all).is_empty()
}

test "the longer wait wins, and then the lower id, wherever the rows are" {
  for (applied, winner) in [
    ("2026-01-09", "adler"),
    ("2026-01-10", "adler"),
    ("2026-01-11", "aigner"),
  ] {
    var all = households()
    all.push(rival(applied))
    expect rings_among(all) == ["{winner} berger celik"]
    expect rings_among(all.reversed()) == ["{winner} berger celik"]
  }
}

test "a declined home is offered again only after the pause, and the others needn't wait" {
  var files = Office { rules: rules(), applications: households() }
  var declined = Ring(1, "key", find_swaps(files, History([]), schedule())[0], schedule())
  declined.decline("aigner")
  past = History([declined])

  expect find_swaps(files, past, files.schedule(date("2027-09-11"))).is_empty()
  expect names(find_swaps(files, past, files.schedule(date("2027-09-12"))))
    == ["aigner berger celik"]

  files.applications.push(rival("2026-01-11"))
  expect names(find_swaps(files, past, schedule())) == ["adler berger celik"]
}
