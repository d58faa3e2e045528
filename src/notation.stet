// How a terrain's numbers are written: which of them mark a gap, and what unit the others are in.
import ./decimal { Number }
import ./geometry { HeightUnit }

pub data Notation {
  no_data: Set<Number> = Set(),  // These are read as ?, even if they wouldn't make a height.
  unit: HeightUnit? = none,      // With any unit, even 1, a number may have a point.
}

// The limit is on the digits before any point. Any 18 digits fit in an Int, so the terrain's reader
// never gives up on a cell that matches.
const max_no_data = 999_999_999_999_999_999

// A number as --no-data gives it. The text is kept because even -9999.0 needs --height-unit.
pub data NoData { written: Text, number: Number } where -max_no_data <= number.whole <= max_no_data

pub NoData is Shown {
  fn text(self) -> Text { @written }
}

pub NoData is FromText {
  misfit =
    "must be a number of up to 18 digits, and with --height-unit, 1 to 9 more after any point"

  fn read(text: Str) -> NoData? {
    number = try decimal.parse(text)
    if not -max_no_data <= number.whole <= max_no_data { return none }
    NoData { written: text, number }
  }
}
