// Exact numbers with a point, as a terrain or --no-data writes them.
import ./geometry { Height, HeightUnit, max_height }
import ./terrain_format

part proofs/decimal

// A number has up to nine places after its point, so its fraction is a count of billionths.
const billionths_in_one = 1_000_000_000

// Both parts have the number's sign, so -1.5 is -1 and -500,000,000 billionths.
pub data Number { whole: Int, billionths: Billionths } where whole.sign() * billionths.sign() >= 0
pub type Billionths = Int where -billionths_in_one < it < billionths_in_one

// Reading a survey in meters takes a tenth longer if this isn't inline.
pub inline fn parse(word: [u8]) -> Number? {
  spec written = terrain_format.billionths_of(word, true)
  claim if result is some(number) { written == number.in_billionths() }

  // Only a number that's far too large is given up on.
  claim if result is none and written is some(n) { n.abs() > Int.max_value() * billionths_in_one }

  (before_point, after_point) = word.cut('.')
  proof if after_point is some(tail) { joined_number(before_point, tail) }
  whole = try before_point.to_int()
  digits = after_point else return Number { whole, billionths: 0 }
  if digits.size > 9 { return none }
  fraction = (try digits.parse_digits(10)) * 10.pow(9 - digits.size)

  // The sign comes from the text, since the whole part of -0.5 has none.
  Number { whole, billionths: if word.starts_with("-") { -fraction } else { fraction } }
}

// Returns none unless the product is exactly a height. Rounding either way could hide a hazard.
pub fn Number.times(self, unit: HeightUnit) -> Height? {
  spec product = @in_billionths() * unit
  claim (result is not none)
    == (product % billionths_in_one == 0
      and -max_height <= product / billionths_in_one <= max_height)
  claim if result is some(height) { height * billionths_in_one == product }

  whole = try Height.of(@whole)  // No unit brings a larger one back into range.
  if @billionths * unit % billionths_in_one != 0 { return none }
  Height.of(whole * unit + @billionths * unit / billionths_in_one)
}
