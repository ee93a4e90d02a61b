// Arranges circular apartment swaps across two housing registers. It's run in the office's folder.
import cli
import io
import system
import ./office
import ./planning
import ./report

// Arranges circular apartment swaps across two housing registers.
type Command =
  | check  // list the households that can't be in a ring today, and why
  | find   // show the rings that could be proposed, and change nothing

Command is cli.Cli

fn check_applications() {
  files = office.load()
  schedule = files.schedule(office.today())
  var eligible = 0
  for application in files.applications {
    if files.rules.bar(application, schedule) is some(bar) {
      Console.print("{application.household} is left out: {bar.reason}.")
    } else {
      eligible += 1
    }
  }

  Console.print("{eligible} of {files.applications.size} could move on {schedule.moving_day}.")
}

fn find_rings() {
  files = office.load()
  schedule = files.schedule(office.today())
  swaps = planning.find_swaps(files, schedule)
  if swaps.is_empty() { Console.print("No ring was found.") }
  for swap in swaps { Console.print(report.possible_ring(swap, schedule)) }
}

fn run(command: Command) {
  match command {
    :check => check_applications()
    :find => find_rings()
  }
}

fn main() -> u8 {
  command = cli.read<Command>("rings") catch e { return cli.report(e) }
  run(command) catch e { return io.report(2, "rings: {system.unquoted_line("{e}")}") }
  0
}
