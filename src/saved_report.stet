// Recognizes the lines that report.stet prints under the usual map, so that a saved report can
// serve as an onboard map.
import ./safety { Verdict }

fn is_number(word: [u8]) -> Bool {
  digits = if word.first() is some('-' | '+') { word[1..] } else { word }
  not digits.is_empty() and digits.all(byte => byte.is_digit())
}

fn is_place(word: [u8]) -> Bool {
  (x, y) = word.cut(',')
  is_number(x) and y is some(row) and is_number(row)
}

// Whether `report.full_text` prints such a line under its map, with any numbers and any padding.
pub fn is_summary_line(line: [u8]) -> Bool {
  words = line.words().list()
  match words {
    ["best", "site:", site] => site == "none".bytes or is_place(site)
    ["nearest", "unsafe", "cell:", cell, "(squared", "distance", last] =>
      is_place(cell) and last.strip_suffix(")") is some(distance) and is_number(distance)
    [[symbol], count, ..] => is_number(count)
      and Verdict.all.any(
        kind => kind.symbol == symbol and kind.meaning.bytes == words[2..].join(" ")
      )
    else => false
  }
}
