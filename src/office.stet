// The files that staff edit, and the office's calendar.
import io
import json
import time { Date }
import tzdata
import ./applications
import ./eligibility { Rules }
import ./housing { Application }

pub data Office { rules: Rules, applications: List<Application> }

pub data BadFile { name: Text, problem: Text }

pub BadFile is Shown {
  fn text(self) -> Text { "{@name}: {@problem}" }
}

pub fn load() -> Office {
  rules_file = io.read("rules.json")
  rules = json.decode_strict<Rules>(rules_file) catch e {
    fail BadFile { name: "rules.json", problem: "{e}" }
  }

  sheet = io.read_text("applications.csv")
  listed = applications.parse(sheet) catch e {
    fail BadFile { name: "applications.csv", problem: "{e}" }
  }

  Office { rules, applications: listed }
}

// The date in Vienna, whatever zone the machine is set to.
pub fn today() -> Date {
  vienna = tzdata.load("Europe/Vienna") else panic("the built-in time zones include Vienna")
  vienna.to_local(Clock.now()).date
}
