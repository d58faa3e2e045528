// What a terrain file may hold and what it means, for claims.
import ./terrain { Cell, Notation }

pub spec fn lines_of(source: [u8]) -> [List<u8>] {
  (source.strip_prefix("\u{feff}") else source).parts('\n')
}

// The line's first word is # alone.
pub spec fn is_comment(line: [u8]) -> Bool {
  text = line.trim()
  text.size > 0 and text[0] == '#' and (text.size == 1 or text[1] is ' ' | '\t')
}

pub spec fn is_row(line: [u8]) -> Bool { line.trim().size > 0 and not is_comment(line) }

pub spec fn words_of(line: [u8]) -> [List<u8>] { line.trim().word_list() }

// The word is ?, or any way to write one of the no-data numbers.
pub spec fn is_gap(word: [u8], notation: Notation) -> Bool {
  word == "?".bytes or any number in notation.no_data { parsed_int(word) == number }
}

pub spec fn is_cell(word: [u8], notation: Notation) -> Bool {
  is_gap(word, notation) or (parsed_int(word) is some(n) and -1_000_000_000 <= n <= 1_000_000_000)
}

// Besides LF, these are all the characters after which Unicode says that a line has to end.
pub spec fn has_line_break(text: [u8]) -> Bool {
  text.has(11)
    or text.has(12)
    or text.has('\r')
    or text.contains("\u{85}".bytes)
    or text.contains("\u{2028}".bytes)
    or text.contains("\u{2029}".bytes)
}

// No line break is inside the line, and if it's a row, it has `width` cells.
pub spec fn is_good_line(line: [u8], width: Int, notation: Notation) -> Bool {
  not has_line_break(line.trim())
    and if is_row(line) {
      words_of(line).size == width and every word in words_of(line) { is_cell(word, notation) }
    }
}

pub spec fn is_well_formed(source: [u8], notation: Notation) -> Bool {
  any first in lines_of(source) {
    is_row(first)
      and every line in lines_of(source) { is_good_line(line, words_of(first).size, notation) }
  }
}

// A gap is never read as a height, and nothing else is read as unknown ground.
pub spec fn spells(word: [u8], cell: Cell, notation: Notation) -> Bool {
  if is_gap(word, notation) {
    cell == terrain.unknown
  } else {
    cell != terrain.unknown and parsed_int(word) == Int(cell)
  }
}

pub spec fn spells_row(words: [List<u8>], row: [Cell], notation: Notation) -> Bool {
  words.size == row.size and every x, cell in row { spells(words[x], cell, notation) }
}

// The rows are the file's, all of them and in order.
pub spec fn spells_rows(lines: [List<u8>], rows: [List<Cell>], notation: Notation) -> Bool {
  written = lines.filter(line => is_row(line))
  written.size == rows.size
    and every y, row in rows { spells_row(words_of(written[y]), row, notation) }
}
