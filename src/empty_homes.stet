// Reads the office's list of empty homes.
import csv
import time { Date }
import ./housing { Amount, Count, District, Home, Id, Register }
import ./spreadsheet

pub data EmptyHome { home: Home, empty_from: Date }

data Row {
  register: Register,
  apartment: Id,
  district: District,
  rooms: Count,
  step_free: Bool,
  rent: Amount,
  empty_from: Date,
}

Row is csv.Csv

// Keeps the list's order, which is the order that its homes are offered in.
pub fn parse(text: Str) -> List<EmptyHome> {
  spreadsheet.parse<Row, EmptyHome>(text, (row, _) => row.empty_home(), each => each.home.address)
}

fn Row.empty_home(self) -> EmptyHome {
  home = spreadsheet.home(@register, @apartment, @district, @rooms, @step_free, @rent)
  EmptyHome { home, empty_from: @empty_from }
}
