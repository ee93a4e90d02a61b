// Reads the office's spreadsheet of applications.
import csv
import time { Date }
import ./housing { Address, Amount, Application, Count, District, Home, Id, Needs, Register }

pub data BadRow { line: Int, problem: Text }

pub BadRow is Shown {
  fn text(self) -> Text { "line {@line}: {@problem}" }
}

data Row {
  household: Id,
  applied: Date,
  people: Count,
  tenant_since: Date,
  arrears: Amount,
  register: Register,
  apartment: Id,
  district: District,
  rooms: Count,
  step_free: Bool,
  rent: Amount,
  min_rooms: Count,
  max_rooms: Count,
  needs_step_free: Bool,
  max_rent: Amount,
  districts: Text,
  earliest_move: Date?,
}

Row is csv.Csv

// Rejects the whole sheet for one bad row, since skipping it would quietly drop a household.
pub fn parse(sheet: Str) -> List<Application> {
  var rows = reader_with_columns(sheet, csv.column_names<Row>())
  var applications = List<Application>(), households = Set<Id>(), addresses = Set<Address>()
  while rows.next() {
    if rows.row.all(cell => cell.is_blank()) { continue }

    line = rows.line
    application = rows.decode<Row>().application(line)
    if not households.add(application.household) {
      fail BadRow { line, problem: "household {application.household} is listed twice" }
    }

    if not addresses.add(application.home.address) {
      fail BadRow { line, problem: "{application.home.address} is listed twice" }
    }

    applications.push(application)
  }

  applications
}

pub fn reader_with_columns(sheet: Str, columns: [Text]) -> csv.Reader {
  rows = csv.named_reader(sheet, ',')
  for column in columns {
    if not rows.names.has(column) {
      fail BadRow { line: 1, problem: "there's no column {column}" }
    }
  }

  rows
}

fn Row.application(self, line: Int) -> Application {
  if @min_rooms > @max_rooms {
    fail BadRow { line, problem: "min_rooms is above max_rooms" }
  }

  districts = parse_districts(@districts)
    else fail BadRow { line, problem: "districts must be numbers from 1 to 23, between spaces" }

  Application {
    household: @household,
    applied: @applied,
    people: @people,
    tenant_since: @tenant_since,
    arrears: @arrears.euros,
    earliest_move: @earliest_move,
    home: Home {
      address: Address { register: @register, apartment: @apartment },
      district: @district,
      rooms: @rooms,
      is_step_free: @step_free,
      rent: @rent.euros,
    },
    needs: Needs {
      min_rooms: @min_rooms,
      max_rooms: @max_rooms,
      step_free: @needs_step_free,
      max_rent: @max_rent.euros,
      districts,
    },
  }
}

fn parse_districts(cell: Str) -> List<District>? {
  var districts = List<District>()
  for word in cell.words() { districts.push(try District.of(try word.parse_digits(10))) }
  districts
}
