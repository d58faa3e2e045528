// Reads a terrain's file: a line for each row, with a number or ? for each cell.
import ./decimal { Number }
import ./geometry { Height, HeightUnit, max_height }
import ./notation { Notation }
import ./terrain { Cell, Terrain, unknown }
import ./terrain_format

part proofs/terrain_reader

// Lines and a line's values are counted from 1.
pub type ParseError =
  | no_rows
  | stray_line_break(line: Int)
  | stray_hash(line: Int)
  | empty_cell(line: Int, value: Int)
  | bad_height(line: Int, value: Int, unit: HeightUnit?)
  | uneven_row(line: Int, found: Int, expected: Int)

pub ParseError is Shown {
  fn text(self) -> LogLine {
    match self {
      :no_rows => "there are no heights"
      :stray_line_break(line) => "line {line}: has a carriage return or another line break inside it; end each line with LF or CR LF"
      :stray_hash(line) => "line {line}: begins with neither a height nor a comment; write ? for unknown ground, or a space after a comment's #"
      :empty_cell(line, value) =>
        "line {line}, value {value}: is an empty cell; write ? for unknown ground"
      :bad_height(line, value, none) => "line {line}, value {value}: expected ? or a whole number from {-max_height} to {max_height}"
      :bad_height(line, value, some(unit)) => "line {line}, value {value}: expected ? or a number in digits, with 1 to 9 of them after any point, that gives a whole number from {-max_height} to {max_height} when multiplied by {unit}"
      :uneven_row(line, found, expected) =>
        "line {line}: this row's length is {found}, but the first row's is {expected}"
    }
  }
}

// An editor may show these as new lines. Let through, they could join two rows into one, or hide a
// row in a comment.
fn has_line_break(content: [u8]) -> Bool {
  claim result == terrain_format.has_line_break(content)

  content.any(byte => byte is 11..=13)  // A vertical tab, a form feed or a carriage return.
    or content.contains("\u{85}")
    or content.contains("\u{2028}")
    or content.contains("\u{2029}")
}

// A gap is looked for first, since a no-data number needn't make a height.
fn parse_cell(word: [u8], notation: Notation) -> Cell? {
  claim (result is not none) == terrain_format.is_cell(word, notation)
  claim if result is some(cell) { terrain_format.spells(word, cell, notation) }

  if word == "?".bytes { return unknown }
  if notation.unit is some(unit) {
    number = try decimal.parse(word)
    if notation.no_data.has(number) { return unknown }
    return i32(try number.times(unit))
  }

  // These are the same steps, for a number that has no point and needs no multiplying. Sending it
  // through `times` instead makes reading a terrain about a tenth more work.
  whole = try word.to_int()
  if notation.no_data.has(Number { whole, billionths: 0 }) { return unknown }
  i32(try Height.of(whole))
}

// Says why a word that isn't a cell is refused. A first word such as #note may have been meant as a
// comment, so its message covers that too.
fn refusal_for(word: [u8], line: Int, value: Int, notation: Notation) -> ParseError {
  if value == 1 and word.starts_with("#") { return :stray_hash(line: line) }
  :bad_height(line: line, value: value, unit: notation.unit)
}

fn parse_row(content: [u8], line_number: Int, notation: Notation) -> List<Cell> {
  claim succeeds == every word in content.word_list() { terrain_format.is_cell(word, notation) }
  claim if succeeds {
    terrain_format.spells_row(content.word_list(), result, notation)
  }

  var row = List<Cell>()
  for word in content.words() {
    cell =
      parse_cell(word, notation) else fail refusal_for(word, line_number, row.size + 1, notation)
    row.push(cell)
  }

  row
}

// The # has to stand alone, since a row from a spreadsheet may begin with a value such as #N/A.
fn is_comment(content: [u8]) -> Bool {
  content.starts_with("#") and (content.size == 1 or content[1].is_space())
}

// Returns the position of the first tab that marks an empty cell.
fn find_empty_cell(line: [u8]) -> Size? {
  claim (result is not none) == terrain_format.has_empty_cell(line)
  claim if result is some(at) { terrain_format.marks_empty_cell(line, at) }

  // These searches rule out most lines, and are much faster than the loop.
  if not (line.starts_with("\t") or line.contains("\t\t") or line.contains(" \t")) {
    prove every at in 0..line.size { not terrain_format.marks_empty_cell(line, at) } by {
      empty_cell_shows(line, at)
    }

    return none
  }

  var is_empty = true
  for at, byte in line {
    invariant is_empty == terrain_format.is_empty_so_far(line, at)

    if byte == '\t' and is_empty { return at }
    is_empty = byte == '\t' or (byte == ' ' and is_empty)
  }

  none
}

// Comments are skipped, and so are blank lines that have no empty cell.
pub fn parse(source: [u8], notation: Notation = Notation {}) -> Terrain {
  claim succeeds == terrain_format.is_well_formed(source, notation)
  claim if succeeds {
    terrain_format.spells_rows(terrain_format.lines_of(source), result.rows, notation)
  }

  spec lines = terrain_format.lines_of(source)
  var rows = List<List<Cell>>(), width: Size = 0, line_number = 0
  for line in (source.strip_prefix("\u{feff}") else source).split('\n') {
    invariant 0 <= line_number <= lines.size and _rest.remaining() == lines[line_number..]
    invariant terrain_format.spells_rows(lines[..line_number], rows, notation)
    invariant every done in lines[..line_number] {
      terrain_format.is_good_line(done, width, notation)
    }

    line_number += 1
    content = line.trim()
    if has_line_break(content) { fail ParseError.stray_line_break(line: line_number) }
    if is_comment(content) { continue }
    if find_empty_cell(line) is some(tab) {
      // A bad value before the tab is the line's first mistake, so it's reported instead. If
      // there's none, counting the values gives the empty cell's place.
      earlier = parse_row(line[..tab].trim(), line_number, notation)
      fail ParseError.empty_cell(line: line_number, value: earlier.size + 1)
    }

    if content.is_empty() { continue }

    row = parse_row(content, line_number, notation)
    if rows.is_empty() { width = row.size }
    if row.size != width {
      fail ParseError.uneven_row(line: line_number, found: row.size, expected: width)
    }

    rows.push(row)
  }

  if rows.is_empty() { fail ParseError.no_rows }
  Terrain(width, rows)
}

// The harm that must never happen: two surveys of the same ground give the checks different grids,
// because of the units that they're written in.
pub proof fn same_ground_gives_same_grid(a: [u8], in_a: Notation, b: [u8], in_b: Notation) {
  require terrain_format.is_well_formed(a, in_a), terrain_format.is_well_formed(b, in_b)
  require terrain_format.is_same_ground(a, in_a, b, in_b)
  claim parse(a, in_a) == parse(b, in_b)
}
