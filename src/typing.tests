// What the tests type.
import ./customer { Customer }
import ./hair { Lock }

pub const up = "\x1b[A"
pub const down = "\x1b[B"
pub const right = "\x1b[C"
pub const left = "\x1b[D"
pub const escape = "\x1b"

// Gives a customer who has just come in the haircut that the hints come from.
pub fn keys_for_solution(customer: Customer) -> Text {
  Lock.all.map(lock => "{Int(lock) + 1}" + " ".repeat(customer.solution.snips_of(lock))).join("")
}
