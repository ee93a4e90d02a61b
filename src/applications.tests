import ./housing { Address, Home }
import ./samples { date, header, sheet }

fn problem_in(text: Str) -> Text {
  _ = parse(text) catch e { return "{e}" }
  ""
}

test "each column reaches its field" {
  expect parse(sheet)[1] == Application {
    household: "berger",
    applied: date("2026-02-10"),
    people: 2,
    tenant_since: date("1998-09-01"),
    arrears: 0,
    earliest_move: none,
    home: Home {
      address: Address { register: :cooperative, apartment: "C1" },
      district: 22,
      rooms: 4,
      is_step_free: false,
      rent: 820.50,
    },
    needs: Needs { min_rooms: 2, max_rooms: 3, step_free: true, max_rent: 700, districts: [2, 20] },
  }

  expect parse(sheet)[2].earliest_move == date("2027-04-01")
}

fn yes_or_no(answer: Bool) -> Str {
  if answer { "yes" } else { "no" }
}

// The columns are in another order than the sample's, as staff may arrange them.
fn sheet_of(application: Application) -> Text {
  home = application.home
  needs = application.needs
  cells: List<(Text, Text)> = [
    ("min_rooms", "{needs.min_rooms}"),
    ("max_rooms", "{needs.max_rooms}"),
    ("needs_step_free", yes_or_no(needs.step_free)),
    ("max_rent", "{needs.max_rent}"),
    ("districts", needs.districts.map(each => "{each}").join(" ")),
    ("register", home.address.register.name),
    ("apartment", home.address.apartment),
    ("district", "{home.district}"),
    ("rooms", "{home.rooms}"),
    ("step_free", yes_or_no(home.is_step_free)),
    ("rent", "{home.rent}"),
    ("household", application.household),
    ("applied", "{application.applied}"),
    ("people", "{application.people}"),
    ("tenant_since", "{application.tenant_since}"),
    ("arrears", "{application.arrears}"),
    ("earliest_move", application.earliest_move.map(day => "{day}") else ""),
  ]
  "{cells.map(cell => cell.0).join(",")}\n{cells.map(cell => cell.1).join(",")}\n"
}

test "any application is read as it was written" (application: Application) {
  if application.needs.min_rooms > application.needs.max_rooms {
    expect problem_in(sheet_of(application)) == "line 2: min_rooms is above max_rooms"
  } else {
    expect parse(sheet_of(application)) == [application]
  }
}

type Group = Int where 0 <= it <= 999
type Cents = Int where 0 <= it <= 99

// Whether the sheet is read with this cell as Berger's arrears, rent or highest rent. If it is, the
// cell has to come to the amount that was meant.
fn is_accepted(cell: Str, meant: housing.Euros) -> Bool {
  (at, from, to) =
    each((0, "1998-09-01,0", "1998-09-01,"), (1, "no,820.50", "no,"), (2, "yes,700", "yes,"))
  listed = parse(sheet.replace(from, "{to}\"{cell}\"")) catch _ { return false }
  expect [listed[1].arrears, listed[1].home.rent, listed[1].needs.max_rent][at] == meant
  true
}

test "however an amount is written, it's read as it was meant or rejected" (
  thousands: Group,
  units: Group,
  cents: Cents?,
) {
  whole = thousands * 1000 + units - units % each(1, 100)
  (separator, point) = each(("", "."), ("", ","), (".", ","), (",", "."), (" ", ","))
  fraction = cents.map(count => "{point}{count.zero_pad(2)}") else ""
  cell = whole.with_commas().replace(",", separator) + fraction
  accepted = is_accepted(cell, housing.Money.units(whole * 100 + (cents else 0)))
  if separator == "" and point == "." { expect accepted }
}

test "a row or a header that could hide a need is rejected" {
  expect problem_in(sheet.replace("2 20,", "2,20,")).contains("different number of cells")
  expect problem_in(sheet.replace("700,2 20,", "700")).contains("different number of cells")
  twice = sheet.replace("\n", ",\n").replace("earliest_move,", "earliest_move,districts")
  expect problem_in(twice).contains("two columns have the same name")
}

test "a sheet may be empty or have blank rows" {
  expect parse(header).is_empty()
  expect parse(sheet + ",".repeat(16) + "\n").size == 3
}

test "a household or a home can only be listed once" {
  expect problem_in(sheet.replace("celik", "aigner")) == "line 4: household aigner is listed twice"
  expect problem_in(sheet.replace("M2", "M1")) == "line 4: municipal M1 is listed twice"
  expect parse(sheet.replace("C1", "M1")).size == 3  // It's in the other register.
}

test "a need that can't be read is rejected, and never taken for no need" {
  expect problem_in(sheet.replace("districts", "areas")) == "line 1: there's no column districts"
  expect problem_in(sheet.replace("2 20", "2 24")).starts_with("line 3: districts must be")
  expect problem_in(sheet.replace("2,3,yes", "3,2,yes")) == "line 3: min_rooms is above max_rooms"
  expect problem_in(sheet.replace("2,3,yes", "2,3,")).contains("needs_step_free")
  expect problem_in(sheet.replace("820.50", "-1")).contains("rent")
  expect problem_in(sheet.replace("berger", "ber ger")).contains("household")
}

test "a damaged sheet never panics" (position: u16, byte: u8) {
  var damaged = copy sheet.bytes
  damaged[Int(position) % damaged.size] = byte
  _ = problem_in(damaged.utf8_lossy())
}
