// Arranges circular apartment swaps across two housing registers. It's run in the office's folder.
import cli
import client
import io
import system
import time { Date }
import ./commands
import ./commit
import ./handover
import ./ledger
import ./record
import ./registers { Registers }
import ./report { Verdict }
import ./ring { Number, Ring }

// These leave no way around the claims on the functions that they list.
claim never uses handover.advance except [commit.review_and_advance]
claim never uses Registers.reserve except [handover.reserve_and_confirm]
claim never uses Registers.confirm except [handover.reserve_and_confirm]
claim never uses Registers.release except [handover.release_all]
claim never uses Registers.ask except [handover.advance]
claim never uses Registers.ask except [Registers.reserve, Registers.confirm, Registers.release]
claim never uses Ring.consent except [commands.consent]
claim never uses Ring.postpone except [commands.postpone]
claim never uses Ring.decide except [handover.reserve_and_confirm]
claim never uses Ring.give_up except [handover.reserve_and_confirm]
claim never uses Ring.note_confirmed except [handover.advance]
claim never uses Ring.note_released except [handover.advance]
claim never uses network except [Registers.ask]

claim never uses record.save except [
  ledger.Ledger.take_turn,
  ledger.Ledger.add,
  ledger.Ledger.update,
]

claim never uses files except [
  files.read,
  record.save,
  io.lock,
  io.make_folders,
  io.make_private_folders,
]

// Printing waits for whoever reads it, so no command prints while it has the record. Nor does it
// take the record with output still buffered, which would be written at its next wait.
claim before Console.print(_) { ledger.is_unlocked() }
claim before io.print_error(_) { ledger.is_unlocked() }

claim before ledger.Ledger.take_turn(_) {
  after Console.print(_) returned _ { Stdout.flush called }
}

// Arranges circular apartment swaps across two housing registers.
type Command =
  | check  // list the households that can't be in a ring today, and why
  | find  // show the rings that could be proposed, and change nothing
  | propose  // record those rings, and start collecting consents
  | consent(ring: Number, household: Text)  // record a household's consent
  | decline(ring: Number, household: Text)  // record its refusal, which dissolves the ring
  | cancel(ring: Number, reason: Text)  // dissolve a ring on the office's behalf
  | postpone(ring: Number, day: Date)  // give a ring a later moving day, such as 2027-06-01
  | commit(ring: Number?)  // reserve and confirm every ring that is ready or was interrupted
  | status(ring: Number?)  // show one ring in full, or a line for each

Command is cli.Cli

fn run(command: Command) -> u8 {
  claim if succeeds {
    every commit.run(_) returned worst { result == worst.exit_code }
  }

  match command {
    :check => commands.check()
    :find => commands.find()
    :propose => commands.propose()
    :consent(number, household) => commands.consent(number, household)
    :decline(number, household) => commands.decline(number, household)
    :cancel(number, reason) => commands.cancel(number, reason)
    :postpone(number, day) => commands.postpone(number, day)
    :commit(number) => return commit.run(number).exit_code
    :status(number) => commands.status(number)
  }

  0
}

fn main() -> u8 {
  command = cli.read<Command>("rings") catch e { return cli.report(e) }

  // `commit` reports each failed call itself.
  with Http = client.new_pool(quiet: true) {
    return run(command) catch e {
      exit_code: u8 = match e {
        commands.Rejected(_) => 1
        commit.Halted(halted) if halted.is_partly_confirmed => Verdict.partly_confirmed.exit_code
        else => 2
      }

      io.report(exit_code, "rings: {system.unquoted_line("{e}")}")
    }
  }
}
