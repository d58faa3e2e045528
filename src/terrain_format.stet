// What a terrain file may hold and what it means, for claims.
import ./notation { Notation }
import ./terrain { Cell }

pub spec fn lines_of(source: [u8]) -> [List<u8>] {
  (source.strip_prefix("\u{feff}") else source).parts('\n')
}

// The line's first word is # alone.
pub spec fn is_comment(line: [u8]) -> Bool {
  text = line.trim()
  text.size > 0 and text[0] == '#' and (text.size == 1 or text[1] is ' ' | '\t')
}

pub spec fn is_row(line: [u8]) -> Bool { line.trim().size > 0 and not is_comment(line) }

pub spec fn words_of(line: [u8]) -> [List<u8>] { line.trim().word_list() }

// These repeat the code's constants on purpose, so that a slip in one of those can't be proved
// right.
const billionths_in_one = 1_000_000_000
const height_limit = 1_000_000_000

// The word's number, in billionths. With a point, that's the whole number which is left when the
// point is moved nine places to the right.
pub spec fn billionths_of(word: [u8], allows_point: Bool) -> Int? {
  (before, after) = word.cut('.')
  digits = after else return (try parsed_int(word)) * billionths_in_one
  if not allows_point or parsed_int(before) is none or not 1 <= digits.size <= 9 { return none }
  (try parsed_int(before + digits)) * 10.power(9 - digits.size)
}

// The word's number, in billionths of the terrain's unit.
pub spec fn as_written(word: [u8], notation: Notation) -> Int? {
  billionths_of(word, notation.unit is not none)
}

// The word's number, in billionths of the lander's unit.
pub spec fn as_multiplied(word: [u8], notation: Notation) -> Int? {
  (try as_written(word, notation)) * (notation.unit else 1)
}

// The word is ?, or any way to write one of the no-data numbers.
pub spec fn is_gap(word: [u8], notation: Notation) -> Bool {
  word == "?".bytes
    or any number in notation.no_data { as_written(word, notation) == number.in_billionths() }
}

pub spec fn is_cell(word: [u8], notation: Notation) -> Bool {
  is_gap(word, notation)
    or (as_multiplied(word, notation) is some(n)
      and n % billionths_in_one == 0
      and -height_limit <= n / billionths_in_one <= height_limit)
}

// Besides LF, these are all the characters after which Unicode says that a line has to end.
pub spec fn has_line_break(text: [u8]) -> Bool {
  text.has(11)
    or text.has(12)
    or text.has('\r')
    or text.contains("\u{85}".bytes)
    or text.contains("\u{2028}".bytes)
    or text.contains("\u{2029}".bytes)
}

// Only spaces, or nothing, lie between this position and the line's start or the tab before it.
pub spec fn is_empty_so_far(line: [u8], at: Int) -> Bool {
  0 <= at <= line.size and every i in 0..at {
    line[i] == ' ' or any tab in i..at { line[tab] == '\t' }
  }
}

pub spec fn marks_empty_cell(line: [u8], at: Int) -> Bool {
  line.get(at) == '\t' and is_empty_so_far(line, at)
}

pub spec fn has_empty_cell(line: [u8]) -> Bool {
  any at in 0..line.size { marks_empty_cell(line, at) }
}

// No line break is inside the line, only a comment has an empty cell, and a row has `width` cells.
pub spec fn is_good_line(line: [u8], width: Int, notation: Notation) -> Bool {
  not has_line_break(line.trim())
    and (is_comment(line) or not has_empty_cell(line))
    and if is_row(line) {
      words_of(line).size == width and every word in words_of(line) { is_cell(word, notation) }
    }
}

pub spec fn is_well_formed(source: [u8], notation: Notation) -> Bool {
  any first in lines_of(source) {
    is_row(first)
      and every line in lines_of(source) { is_good_line(line, words_of(first).size, notation) }
  }
}

// A gap is never read as a height, and nothing else is read as unknown ground, and nothing is
// rounded.
pub spec fn spells(word: [u8], cell: Cell, notation: Notation) -> Bool {
  if is_gap(word, notation) {
    cell == terrain.unknown
  } else {
    cell != terrain.unknown and as_multiplied(word, notation) == Int(cell) * billionths_in_one
  }
}

pub spec fn spells_row(words: [List<u8>], row: [Cell], notation: Notation) -> Bool {
  words.size == row.size and every x, cell in row { spells(words[x], cell, notation) }
}

// The rows are the file's, all of them and in order.
pub spec fn spells_rows(lines: [List<u8>], rows: [List<Cell>], notation: Notation) -> Bool {
  written = lines.filter(line => is_row(line))
  written.size == rows.size
    and every y, row in rows { spells_row(words_of(written[y]), row, notation) }
}

// Both words are gaps, or neither is and they come to the same number of the lander's units.
pub spec fn is_same_cell(a: [u8], in_a: Notation, b: [u8], in_b: Notation) -> Bool {
  is_gap(a, in_a) == is_gap(b, in_b)
    and (is_gap(a, in_a) or as_multiplied(a, in_a) == as_multiplied(b, in_b))
}

pub spec fn is_same_row(a: [List<u8>], in_a: Notation, b: [List<u8>], in_b: Notation) -> Bool {
  a.size == b.size and every x, word in a { is_same_cell(word, in_a, b[x], in_b) }
}

pub spec fn is_same_ground(a: [u8], in_a: Notation, b: [u8], in_b: Notation) -> Bool {
  rows_a = lines_of(a).filter(line => is_row(line))
  rows_b = lines_of(b).filter(line => is_row(line))
  rows_a.size == rows_b.size
    and every y, row in rows_a { is_same_row(words_of(row), in_a, words_of(rows_b[y]), in_b) }
}
