// Arranges circular apartment swaps across two housing registers. It's run in the office's folder.
import cli
import io
import system
import ./applications

// Arranges circular apartment swaps across two housing registers.
type Command =
  | check  // read the applications

Command is cli.Cli

fn run(command: Command) {
  match command {
    :check => {
      sheet = applications.parse(io.read_text("applications.csv"))
      Console.print("{sheet.size.with_noun("application", "applications")}.")
    }
  }
}

fn main() -> u8 {
  command = cli.read<Command>("rings") catch e { return cli.report(e) }
  run(command) catch e { return io.report(2, "rings: {system.unquoted_line("{e}")}") }
  0
}
