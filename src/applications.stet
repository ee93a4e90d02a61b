// Reads the office's spreadsheet of applications.
import csv
import time { Date }
import ./housing { Amount, Application, Count, District, Id, Needs, Register }
import ./spreadsheet { BadRow }

data Row {
  household: Id,
  applied: Date,
  people: Count,
  tenant_since: Date,
  arrears: Amount,
  register: Register,
  apartment: Id,
  district: District,
  rooms: Count,
  step_free: Bool,
  rent: Amount,
  min_rooms: Count,
  max_rooms: Count,
  needs_step_free: Bool,
  max_rent: Amount,
  districts: Text,
  earliest_move: Date?,
}

Row is csv.Csv

pub fn parse(text: Str) -> List<Application> {
  var households = Set<Id>()
  spreadsheet.parse<Row, Application>(
    text,
    (row, line) => {
      application = row.application(line)
      if not households.add(application.household) {
        fail BadRow { line, problem: "household {application.household} is listed twice" }
      }

      application
    },
    application => application.home.address,
  )
}

fn Row.application(self, line: Int) -> Application {
  if @min_rooms > @max_rooms {
    fail BadRow { line, problem: "min_rooms is above max_rooms" }
  }

  districts = parse_districts(@districts)
    else fail BadRow { line, problem: "districts must be numbers from 1 to 23, between spaces" }

  Application {
    household: @household,
    applied: @applied,
    people: @people,
    tenant_since: @tenant_since,
    arrears: @arrears.euros,
    earliest_move: @earliest_move,
    home: spreadsheet.home(@register, @apartment, @district, @rooms, @step_free, @rent),
    needs: Needs {
      min_rooms: @min_rooms,
      max_rooms: @max_rooms,
      step_free: @needs_step_free,
      max_rent: @max_rent.euros,
      districts,
    },
  }
}

fn parse_districts(cell: Str) -> List<District>? {
  var districts = List<District>()
  for word in cell.words() { districts.push(try District.of(try word.parse_digits(10))) }
  districts
}
