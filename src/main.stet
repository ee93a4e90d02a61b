// Arranges circular apartment swaps across two housing registers. It's run in the office's folder.
import cli
import io
import system
import ./office

// Arranges circular apartment swaps across two housing registers.
type Command =
  | check  // list the households that can't be in a ring today, and why

Command is cli.Cli

fn check_applications() {
  files = office.load()
  schedule = files.rules.schedule(office.today())
    else fail office.BadFile { name: "rules.json", problem: "the moving day is too far ahead" }

  var eligible = 0
  for application in files.applications {
    if files.rules.bar(application, schedule) is some(bar) {
      Console.print("{application.household} is left out: {bar.reason}.")
    } else {
      eligible += 1
    }
  }

  Console.print("{eligible} of {files.applications.size} could move on {schedule.moving_day}.")
}

fn run(command: Command) {
  match command {
    :check => check_applications()
  }
}

fn main() -> u8 {
  command = cli.read<Command>("rings") catch e { return cli.report(e) }
  run(command) catch e { return io.report(2, "rings: {system.unquoted_line("{e}")}") }
  0
}
