// A proposed swap, and how far it has got.
import json { Json }
import ./eligibility { Schedule }
import ./swap { Swap }

pub type Number = Int where it >= 1

pub type Ring {
  pub readonly number: Number,
  pub readonly swap: Swap,
  pub readonly schedule: Schedule,
}

pub Ring is Json

pub fn Ring.new(number: Number, take swap: Swap, schedule: Schedule) -> Ring {
  Ring { number, swap, schedule }
}
