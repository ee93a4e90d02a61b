// Arranges circular apartment swaps across two housing registers. It's run in the office's folder.
import cli
import io
import system
import ./commands
import ./ring { Number }

// Arranges circular apartment swaps across two housing registers.
type Command =
  | check  // list the households that can't be in a ring today, and why
  | find  // show the rings that could be proposed, and change nothing
  | propose  // record those rings, and start collecting consents
  | consent(ring: Number, household: Text)  // record a household's consent
  | decline(ring: Number, household: Text)  // record its refusal, which dissolves the ring
  | cancel(ring: Number, reason: Text)  // dissolve a ring on the office's behalf
  | status(ring: Number?)  // show one ring in full, or a line for each

Command is cli.Cli

fn run(command: Command) {
  match command {
    :check => commands.check_applications()
    :find => commands.find()
    :propose => commands.propose()
    :consent(number, household) => commands.consent(number, household)
    :decline(number, household) => commands.decline(number, household)
    :cancel(number, reason) => commands.cancel(number, reason)
    :status(number) => commands.status(number)
  }
}

fn main() -> u8 {
  command = cli.read<Command>("rings") catch e { return cli.report(e) }
  run(command) catch e {
    exit_code: u8 = if e is commands.Refused(_) { 1 } else { 2 }
    return io.report(exit_code, "rings: {system.unquoted_line("{e}")}")
  }

  0
}
