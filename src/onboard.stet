// The onboard hazard map, and its file: a line for each row, with a character for each cell.
import ./onboard_format
import ./saved_report

// The number of sites along each side of an onboard cell.
pub type Scale = Int where 1 <= it <= 1000

// The width and height are the terrain's, in sites. A cell is true if its sites are accepted.
pub type OnboardMap {
  pub readonly width: Size,
  pub readonly height: Size,
  pub readonly scale: Scale,
  cells: List<List<Bool>>,
}
  claim @cells.size == @height.ceil_div(@scale)
  claim every row in @cells { row.size == @width.ceil_div(@scale) }

// Nowhere off the terrain is accepted, even under a cell that overhangs it.
pub fn OnboardMap.accepts(self, x: Int, y: Int) -> Bool {
  0 <= x < @width and 0 <= y < @height and @cells[y / @scale][x / @scale]
}

// A size in onboard cells.
pub data Extent { width: Int, height: Int }

// Lines and columns are counted from 1.
pub type ParseError =
  | bad_character(line: Int, column: Int)
  | wrong_width(line: Int, found: Int, expected: Extent)
  | wrong_height(found: Int, expected: Extent)
  | stray_line(line: Int)

pub ParseError is Shown {
  fn text(self) -> LogLine {
    match self {
      :bad_character(line, column) => "line {line}, column {column}: expected one of . X T C B ?"
      :wrong_width(line, found, expected) => "expected a map {expected.width} wide and {expected.height} high, but line {line} is {found} wide"
      :wrong_height(found, expected) =>
        "expected a map {expected.width} wide and {expected.height} high, but it's {found} high"
      :stray_line(line) => "line {line}: after the empty line that ends the map, expected only the usual report's legend and best site"
    }
  }
}

fn may_follow_map(line: [u8]) -> Bool { line.is_empty() or saved_report.is_summary_line(line) }

// Reads the map of a terrain that's `width` by `height`. It ends at the first empty line.
pub fn parse(source: [u8], width: Size, height: Size, scale: Scale) -> OnboardMap {
  claim succeeds
    == (onboard_format.is_well_formed(source, width, height, scale)
      and every line in onboard_format.lines_after_map(source) { may_follow_map(line) })

  claim if succeeds {
    result.width == width and result.height == height and result.scale == scale
  }

  claim if succeeds {
    every y in 0..height {
      every x in 0..width {
        result.accepts(x, y) == onboard_format.accepts(source, scale, x, y)
      }
    }
  }

  // The harm that must never happen: a row of another map is passed over.
  claim if succeeds {
    every line in onboard_format.lines_after_map(source) {
      line.size == 0 or not onboard_format.has_only_cells(line)
    }
  }

  lines = source.lines()
  rows = lines[..lines.find_where(line => line.is_empty()) else lines.size]

  // The characters come first, since a row's size in bytes is its width only if they're all ASCII.
  for y, row in rows {
    if row.find_where(byte => byte is not '.' | 'X' | 'T' | 'C' | 'B' | '?') is some(x) {
      fail ParseError.bad_character(line: y + 1, column: x + 1)
    }
  }

  expected = Extent { width: width.ceil_div(scale), height: height.ceil_div(scale) }
  if rows.find_where(row => row.size != expected.width) is some(y) {
    fail ParseError.wrong_width(line: y + 1, found: rows[y].size, expected: expected)
  }

  if rows.size != expected.height {
    fail ParseError.wrong_height(found: rows.size, expected: expected)
  }

  if lines[rows.size..].find_where(line => not may_follow_map(line)) is some(index) {
    fail ParseError.stray_line(line: rows.size + index + 1)
  }

  OnboardMap { width, height, scale, cells: rows.map(row => row.map(byte => byte == '.')) }
}
