// Damaged copies of a file, for the tests that read a terrain, a lander or an onboard map.

// Returns the file cut off at a position, without the byte there, and with each possible byte in
// its place and before it.
pub fn copies_damaged_at(file: [u8], position: Int) -> List<List<u8>> {
  (before, after) = (file[..position], file[position + 1..])
  var copies: List<List<u8>> = [copy before, concat([before, after])]
  for byte in 0..256 {
    copies.push(concat([before, [u8(byte)], after]))
    copies.push(concat([before, [u8(byte)], file[position..]]))
  }

  copies
}

test "every kind of damage is there" {
  copies = copies_damaged_at("abc", 1)
  expect copies.size == 514 and copies.has(copy each("a", "ac", "a\rc", "a\rbc").bytes)
}
