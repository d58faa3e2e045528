part of decimal

pub spec fn Number.in_billionths(self) -> Int { @whole * billionths_in_one + @billionths }

spec fn are_digits(text: [u8]) -> Bool {
  every c in text { digit_of(c) < 10 }
}

// This is why a number can be read in two parts, one on each side of its point.
proof fn joined_digits(head: [u8], tail: [u8]) {
  claim value_of_digits(head + tail, 10)
    == value_of_digits(head, 10) * 10.power(tail.size) + value_of_digits(tail, 10)

  if tail.size > 0 { joined_digits(head, tail[..tail.size - 1]) }
}

proof fn below_next_place(digits: [u8]) {
  require are_digits(digits)
  claim value_of_digits(digits, 10) < 10.power(digits.size)

  if digits.size > 0 { below_next_place(digits[..digits.size - 1]) }
}

// Digits that are written after a number take it farther from 0, in the direction of its sign.
proof fn number_then_digits(head: [u8], tail: [u8]) {
  require parsed_int(head) is not none
  claim (parsed_int(head + tail) is not none) == are_digits(tail)
  claim if are_digits(tail) and parsed_int(head) is some(whole) {
    parsed_int(head + tail)
      == whole * 10.power(tail.size)
        + (if head.starts_with("-") { -1 } else { 1 }) * value_of_digits(tail, 10)
  }

  sign_size = Int(head.starts_with("-") or head.starts_with("+"))
  joined_digits(head[sign_size..], tail)
}

// Moving the point nine places gives the whole part's billionths, and less than a billion more.
proof fn joined_number(head: [u8], tail: [u8]) {
  spec fraction = value_of_digits(tail, 10) * 10.power(9 - tail.size)
  claim if parsed_int(head) is some(whole) and 1 <= tail.size <= 9 {
    (parsed_int(head + tail) is not none) == are_digits(tail)
      and if parsed_int(head + tail) is some(joined) {
        0 <= value_of_digits(tail, 10) <= fraction < billionths_in_one
          and joined * 10.power(9 - tail.size)
            == whole * billionths_in_one + if head.starts_with("-") { -fraction } else { fraction }
      }
  }

  if parsed_int(head) is not none and 1 <= tail.size <= 9 {
    number_then_digits(head, tail)
    if are_digits(tail) { below_next_place(tail) }
  }
}
