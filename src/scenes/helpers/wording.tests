// What the scenes expect the program to print.
import server/scenarios { CommandResult }

// ## Headlines

pub fn headlines(run: CommandResult) -> List<Text> {
  run.stdout.lines().filter(line => line.starts_with("Ring ")).map(line => "{line}")
}

pub fn awaiting(ring: Int, day: Str) -> Text {
  "Ring {ring} awaits consent by 2027-03-15, to move on {day}."
}

pub fn ready(ring: Int, day: Str = "2027-06-01") -> Text {
  "Ring {ring} has every consent, to move on {day}. Commit it by 2027-03-15."
}

pub fn complete(ring: Int) -> Text { "Ring {ring} is complete. Everyone moves on 2027-06-01." }

// A ring of two that has its first confirmation.
pub fn partly_confirmed(ring: Int) -> Text {
  "Ring {ring} is PARTLY CONFIRMED, with 1 of 2 changes known to be made. Run commit to finish it."
}

// A stopped ring of two that commit can never finish.
pub fn stuck(ring: Int, obstacle: Str) -> Text {
  "Ring {ring} is PARTLY CONFIRMED, with 1 of 2 changes known to be made. It was stopped: {obstacle}."
    + " Commit can't finish it, so take it up with the registers."
}

// ## The sample's ring

pub const aigner_move = "  aigner: municipal M1 -> cooperative C1 (district 22, 4 rooms, €820.50)"

pub const berger_move =
  "  berger: cooperative C1 -> municipal M2 (district 20, 3 rooms, step-free, €610.00)"

pub const celik_move = "  celik: municipal M2 -> municipal M1 (district 10, 2 rooms, €480.00)"

pub const sealed_m2 = "the municipal register refused M2 (sealed for repairs)"

// ## Standard error

pub fn error_exit(exit_code: Int, message: Str) -> CommandResult {
  CommandResult { exit_code, stderr: "rings: {message}\n" }
}

pub fn held_up(ring: Int, register: Str, half_done: Int) -> Text {
  "rings: ring {ring} is held up: the {register} register gave no answer for ring {half_done},"
    + " which is unfinished"
}
