// Writes a number in any of the ways that a terrain or an option may spell it.
import random

// Any number that a terrain can hold, as a height or to mark a gap.
pub data Numeral { is_negative: Bool, whole: Whole, billionths: Fraction }
pub type Whole = Int where 0 <= it <= 999_999_999_999_999_999
pub type Fraction = Int where 0 <= it <= 999_999_999

pub fn Numeral.value(self) -> i128 {
  size = i128(@whole) * 1_000_000_000 + @billionths
  if @is_negative { -size } else { size }
}

// Writes the number with up to two leading zeros, and sometimes a plus sign. If it may have a
// point, it keeps any number of its trailing zeros, and otherwise none.
pub fn Numeral.spelled(self, edit rng: random.Rng, allows_point: Bool = true) -> Text {
  var text = "{@whole}.{@billionths.zero_pad(9)}"
  for _ in 0..(if allows_point { rng.below(12) } else { 9 }) {
    if text.has('.') and (text.ends_with("0") or text.ends_with(".")) { _ = text.pop() }
  }

  sign = if @is_negative { "-" } else { ["", "+"][rng.below(2)] }
  "{sign}{"0".repeat(rng.below(3))}{text.trim_suffix(".")}"
}
