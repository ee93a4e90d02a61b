// Reads the office's list of empty homes.
import csv
import time { Date }
import ./applications { BadRow }
import ./housing { Address, Amount, Count, District, Home, Id, Register }

pub data EmptyHome { home: Home, empty_from: Date }

data Row {
  register: Register,
  apartment: Id,
  district: District,
  rooms: Count,
  step_free: Bool,
  rent: Amount,
  empty_from: Date,
}

Row is csv.Csv

// Keeps the list's order, which is the order that its homes are offered in.
pub fn parse(list: Str) -> List<EmptyHome> {
  var rows = applications.reader_with_columns(list, csv.column_names<Row>())
  var homes = List<EmptyHome>(), addresses = Set<Address>()
  while rows.next() {
    if rows.row.all(cell => cell.is_blank()) { continue }

    listed = rows.decode<Row>().empty_home()
    if not addresses.add(listed.home.address) {
      fail BadRow { line: rows.line, problem: "{listed.home.address} is listed twice" }
    }

    homes.push(listed)
  }

  homes
}

fn Row.empty_home(self) -> EmptyHome {
  EmptyHome {
    home: Home {
      address: Address { register: @register, apartment: @apartment },
      district: @district,
      rooms: @rooms,
      is_step_free: @step_free,
      rent: @rent.euros,
    },
    empty_from: @empty_from,
  }
}
