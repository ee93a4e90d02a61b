// The files that staff edit, and the office's calendar.
import io
import json
import time { Date }
import tzdata
import ./applications
import ./eligibility { Rules, Schedule }
import ./empty_homes { EmptyHome }
import ./housing { Address, Application, Id }

pub data Office { rules: Rules, applications: List<Application> }

pub data BadFile { name: Text, problem: Text }

pub BadFile is Shown {
  fn text(self) -> Text { "{@name}: {@problem}" }
}

pub fn load() -> Office {
  rules_file = io.read("rules.json")
  rules = json.decode_strict<Rules>(rules_file) catch e {
    fail BadFile { name: "rules.json", problem: "{e}" }
  }

  sheet = io.read_text("applications.csv")
  listed = applications.parse(sheet) catch e {
    fail BadFile { name: "applications.csv", problem: "{e}" }
  }

  Office { rules, applications: listed }
}

// This isn't part of `load`, so that a mistake in the list holds up only what needs the list.
pub fn load_list() -> List<EmptyHome> {
  list = io.read_text("empty_homes.csv")
  empty_homes.parse(list) catch e { fail BadFile { name: "empty_homes.csv", problem: "{e}" } }
}

// Returns none if the office keeps no list. A link counts as one, even if its target is away.
pub fn load_list_if_any() -> List<EmptyHome>? {
  // A list that can't be read is never taken for none.
  claim if succeeds { load_list never failed }

  if io.exists("empty_homes.csv") { load_list() } else { none }
}

// Who lives in each home of the sheet, whether or not they may move.
pub fn Office.tenants(self) -> Map<Address, Id> {
  claim every each in @applications { result.has(each.home.address) }

  Map.of(@applications, each => (each.home.address, each.household))
}

// The dates of a ring that's proposed on this day.
pub fn Office.schedule(self, proposed: Date) -> Schedule {
  @rules.schedule(proposed)
    else fail BadFile { name: "rules.json", problem: "the moving day would be after the year 9999" }
}

// The date in Vienna, whatever zone the machine is set to.
pub fn today() -> Date {
  vienna = tzdata.load("Europe/Vienna") else panic("the built-in time zones include Vienna")
  vienna.to_local(Clock.now()).date
}
