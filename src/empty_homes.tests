import ./housing { Address }
import ./samples { date, list_header }

const list = list_header
  + "municipal,E1,10,4,no,800,2026-12-01\n"
  + "cooperative,E1,2,3,yes,480.50,2027-05-01\n"

fn problem_in(text: Str) -> Text {
  _ = parse(text) catch e { return "{e}" }
  ""
}

test "each column reaches its field, in any order, and the rows keep theirs" {
  second = EmptyHome {
    home: Home {
      address: Address { register: :cooperative, apartment: "E1" },
      district: 2,
      rooms: 3,
      is_step_free: true,
      rent: 480.50,
    },
    empty_from: date("2027-05-01"),
  }

  expect parse(list).size == 2 and parse(list)[1] == second
  expect parse(
    "empty_from,note,rent,step_free,rooms,district,apartment,register\n"
      + "2027-05-01,painted,480.50,yes,3,2,E1,cooperative\n"
  ) == [second]
}

test "a list may be empty or have blank rows" {
  expect parse(list_header).is_empty()
  expect parse(list + ",,,,,,\n") == parse(list)
}

test "a missing column or a repeated home is rejected, with its line" {
  column = each("register", "apartment", "district", "rooms", "step_free", "rent", "empty_from")
  expect problem_in(list_header.replace(column, "other")) == "line 1: there's no column {column}"
  expect problem_in(list.replace("cooperative", "municipal"))
    == "line 3: municipal E1 is listed twice"
}

test "a bad row is rejected, with its line" {
  (from, to) = each(
    ("cooperative", "private"),
    ("E1,2", "E 1,2"),
    ("E1,2", "E1,24"),
    ("2,3,", "2,0,"),
    ("yes", ""),
    ("480.50", "1.200"),
    ("480.50", "480,50"),
    ("2027-05-01", ""),
    ("2027-05-01", "2027-02-30"),
  )
  expect problem_in(list.replace(from, to)).contains("line 3")
}

test "a row with several mistakes is reported by its leftmost" {
  expect problem_in(list_header + "municipal,E1,10,0,no,800,soon\n").starts_with("rooms:")
}

test "a damaged list never panics" (position: u16, byte: u8) {
  var damaged = copy list.bytes
  damaged[Int(position) % damaged.size] = byte
  _ = problem_in(damaged.utf8_lossy())
}
