// What the engineer knows about her boards.

// Text that stays on one line, and can't control a terminal or a printer.
pub type Line = Text where is_printable(it), "can't have control characters"
pub type Name = Line where not it.is_blank(), "can't be blank"

fn is_printable(text: Str) -> Bool { text.chars.all(char => not char.is_unsafe_to_print()) }

pub type Number = Decimal(3)
pub type Amount = Number where it > 0, "must be more than 0"

pub fn amount_text(amount: Amount) -> Text { amount.text().without_trailing_zeros() }

pub fn amount_value(amount: Amount) -> F64 { F64(amount.units) / 1000.0 }

// This divides last, so that sums that are equal aren't rounded apart.
pub fn amount_plus(amount: Amount, count: Int) -> F64 {
  (F64(amount.units) + 1000.0 * F64(count)) / 1000.0
}

pub type Outcome = passed | failed

pub data Fault {
  name: Name,
  // How common it is compared with the other faults, as typed. Confirmed boards add to this.
  frequency: Amount,
  fix: Line = "",
  // What each check shows on a board with this fault. A check that's missing has an unknown result.
  results: Map<CheckId, Outcome> = Map(),
}

// How a check relates to powering the board.
pub table Power | label: Str {
  unpowered     | "no power"
  required      | "required to power up"
  powered       | "needs power"
}

// Stays the same when a check is renamed, or when others are deleted.
pub type CheckId = distinct Int

pub data Check { name: Name, minutes: Amount, power: Power = :unpowered, passes_if: Line = "" }
