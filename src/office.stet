// The files that staff edit, and the office's calendar.
import io
import json
import time { Date }
import tzdata
import ./applications
import ./eligibility { Rules, Schedule }
import ./housing { Application }

pub data Office { rules: Rules, applications: List<Application> }

pub data BadFile { name: Text, problem: Text }

pub BadFile is Shown {
  fn text(self) -> Text { "{@name}: {@problem}" }
}

pub fn load() -> Office {
  rules_file = io.read("rules.json")
  rules = json.decode_strict<Rules>(rules_file) catch e {
    fail BadFile { name: "rules.json", problem: "{e}" }
  }

  sheet = io.read_text("applications.csv")
  listed = applications.parse(sheet) catch e {
    fail BadFile { name: "applications.csv", problem: "{e}" }
  }

  Office { rules, applications: listed }
}

// The dates of a ring that's proposed on this day.
pub fn Office.schedule(self, proposed: Date) -> Schedule {
  @rules.schedule(proposed)
    else fail BadFile { name: "rules.json", problem: "the moving day would be after the year 9999" }
}

// The date in Vienna, whatever zone the machine is set to.
pub fn today() -> Date {
  vienna = tzdata.load("Europe/Vienna") else panic("the built-in time zones include Vienna")
  vienna.to_local(Clock.now()).date
}
