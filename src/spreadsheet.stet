// What the office's two spreadsheets share: each row has a home, in the same six columns.
import csv
import ./housing { Address, Amount, Count, District, Home, Id, Register }

pub data BadRow { line: Int, problem: Text }

pub BadRow is Shown {
  fn text(self) -> Text { "line {@line}: {@problem}" }
}

// Each file's row lists these columns itself. A shared record inside it would be read last, and a
// row with several mistakes would then not be reported by its leftmost.
pub fn home(
  register: Register,
  apartment: Id,
  district: District,
  rooms: Count,
  step_free: Bool,
  rent: Amount,
) -> Home {
  address = Address { register, apartment }
  Home { address, district, rooms, is_step_free: step_free, rent: rent.euros }
}

// Converts each row that isn't blank, given its line, and lets no home be listed twice. One bad row
// fails the whole file, since skipping it would quietly drop a household or a home.
pub fn parse<Row: csv.Csv + Owned, Item: Owned>(
  text: Str,
  convert: fn(Row, Int) -> Item fails BadRow,
  address_of: fn(Item) -> Address,
) -> List<Item> {
  var rows = csv.named_reader(text, ',')
  for column in csv.column_names<Row>() {
    if not rows.names.has(column) {
      fail BadRow { line: 1, problem: "there's no column {column}" }
    }
  }

  var items = List<Item>(), addresses = Set<Address>()
  while rows.next() {
    if rows.row.all(cell => cell.is_blank()) { continue }

    item = convert(rows.decode<Row>(), rows.line)
    if not addresses.add(address_of(item)) {
      fail BadRow { line: rows.line, problem: "{address_of(item)} is listed twice" }
    }

    items.push(item)
  }

  items
}
