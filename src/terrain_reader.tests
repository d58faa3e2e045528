import ./damage

test "comments, blank lines, tabs, CR LF and a byte-order mark change nothing" {
  expect parse("\u{feff}# survey 4\r\n\r\n  1\t+2 \r\n # gap\n3 4") == parse("1 2\n3 4\n")
}

expect parse("#\n#\tnote\n1 2\n") == parse("1 2\n")

test "anything but a whole number in range is refused, with its place" {
  word = each(
    "1.5",
    "x",
    "1,2",
    "??",
    "-",
    "nan",
    "#",
    "1000000001",
    "-1000000001",
    "99999999999999999999",
  )
  expect parse("# note\n1 2\n3 {word}\n") fails ParseError.bad_height(line: 3, value: 2, unit: none)
}

expect parse("1 2\n3\n") fails ParseError.uneven_row(line: 2, found: 1, expected: 2)
expect parse("1 2\n3 4 5\n") fails ParseError.uneven_row(line: 2, found: 3, expected: 2)
expect parse("") fails ParseError.no_rows
expect parse("# only a comment\n\n") fails ParseError.no_rows

test "a carriage return or a form feed doesn't join rows, or hide one in a comment" {
  stray = each("\r", "\u{c}")
  expect parse("1 2 3{stray}4 5 6{stray}") fails ParseError.stray_line_break(line: 1)
  expect parse("1 2\n# note{stray}3 4\n5 6\n") fails ParseError.stray_line_break(line: 2)
}

test "no other line break hides a row in a comment" {
  stray = each("\u{b}", "\u{85}", "\u{2028}", "\u{2029}")
  expect parse("1 2\n# note{stray}3 4\n5 6\n") fails ParseError.stray_line_break(line: 2)
}

test "a comment may hold any character but a line break" {
  for code in 0..0x3000 {
    character = Char.of(u32(code)) else panic("the surrogates come later")
    if character == '\n' { continue }
    is_break = code is 11..=13 | 0x85 | 0x2028 | 0x2029
    expect reading_of("# a{character}b\n7\n")
      == if is_break { :mistake(1) } else { :heights([[7]]) }
  }
}

test "a # is taken for a mistyped comment only at the start of a line's first value" {
  expect parse("1\n  #note\t\t2") fails ParseError.stray_hash(line: 2)
  expect parse("1 #note") fails ParseError.bad_height(line: 1, value: 2, unit: none)
  expect parse("\t#note") fails ParseError.empty_cell(line: 1, value: 1)
}

test "a row that begins with a spreadsheet's #N/A isn't skipped as a comment" {
  expect reading_of("0 0 0\n#N/A 999 0\n0 0 0\n0 0 0\n") == :mistake(2)
  expect reading_of("#N/A\t#N/A\r\n1\t2\r\n") == :mistake(1)
}

// The word is drawn without regard to what a comment is. Only # alone may take a row away.
test "whatever word stands for a height, no row is lost" (rest: List<u8>, x: u8, y: u8) {
  tail = rest.filter(byte => not byte.is_space())
  var cells = List.filled(3, List.filled(3, copy "0".bytes))
  for first in 33..127 {
    if first == '#' and tail.is_empty() { continue }
    cells[y % 3][x % 3] = concat([[u8(first)], tail])
    ground = parse(cells.map(row => row.join(" ")).join("\n")) catch _ { continue }
    expect ground.width == 3 and ground.rows.size == 3
  }
}

// This begins from the sheet, and knows no rule about tabs. Each cell's height gives its place.
test "whichever cells of a spreadsheet are empty, they never get a height, and no other moves" {
  sheet = List.filled_by(3, y => List<Int?>.filled_by(3, x => each(none, some(10 * y + x))))
  (padding, ending) = each(("", "\n"), (" ", "\r\n"), ("", "\t\n"))
  lines = sheet.map(row => row.map(cell => padding + (cell.map(n => "{n}") else "")).join("\t"))
  ground = parse(lines.join(ending) + ending) catch _ {
    expect sheet.any(row => row.has(none))
    return
  }

  for y, row in sheet {
    for x, cell in row {
      expect ground.height_at(x, y).map(height => Int(height)) == cell
    }
  }
}

test "every height reads back" (columns: List<(Height?, Height?)>) {
  if columns.is_empty() { return }
  top = columns.map(column => word_for(column.0)).join(" ")
  bottom = columns.map(column => word_for(column.1)).join(" ")
  ground = parse("{top}\n{bottom}\n")
  for x, column in columns {
    expect (ground.height_at(x, 0), ground.height_at(x, 1)) == column
  }
}

fn word_for(height: Height?) -> Text {
  if height is some(known) { "{known}" } else { "?" }
}

type Reading = heights(List<List<Int?>>) | mistake(line: Int) | nothing

fn reading_of(source: [u8], notation: Notation = Notation {}) -> Reading {
  ground = parse(source, notation) catch e {
    return match e {
      :no_rows => :nothing
      :stray_line_break(line)
        | :stray_hash(line)
        | :empty_cell(line, _)
        | :bad_height(line, _, _)
        | :uneven_row(line, _, _) => :mistake(line)
    }
  }

  :heights(
    List.filled_by(
      ground.rows.size,
      y => List.filled_by(ground.width, x => ground.height_at(x, y).map(height => Int(height))),
    )
  )
}

// Multiplies as on paper: all the digits by the unit, and then the point goes back in.
fn model_size(unsigned: [u8], unit: HeightUnit?) -> Int? {
  parts = unsigned.split_where(byte => byte == '.')
  if parts.size > (if unit is none { 1 } else { 2 }) { return none }
  if parts.any(part => part.is_empty() or not part.all(byte => byte.is_digit())) { return none }
  places = if parts.size == 2 { parts[1].size } else { 0 }
  if places > 9 { return none }

  var product = try (try unsigned.replace(".", "").parse_digits(10)).checked_mul(unit else 1)
  for _ in 0..places {
    if product % 10 != 0 { return none }
    product /= 10
  }

  product
}

// Returns none if a line isn't a row of heights, with only spaces and tabs between them.
fn model_row(line: [u8], unit: HeightUnit?) -> List<Int?>? {
  var row = List<Int?>()
  for word in line.split_where(byte => byte is ' ' | '\t') {
    match word {
      [] => {}
      ['?'] => row.push(none)
      else => {
        size = try model_size(if word[0] is '+' | '-' { word[1..] } else { word }, unit)
        if size > 1_000_000_000 { return none }
        row.push(if word[0] == '-' { -Int(size) } else { Int(size) })
      }
    }
  }

  row
}

// Returns the place of the first cell that a tab ends, and that holds nothing but spaces.
fn model_empty_cell(line: [u8]) -> Int? {
  cells = line.split_where(byte => byte == '\t')
  index = try cells[..cells.size - 1].find_where(cell => cell.all(byte => byte == ' '))
  cells[..index].sum(cell => cell.words().count()) + 1
}

test "an empty cell is refused with the place that its value would have had" {
  line = List<Text>.filled_by(each(0..=6), _ => each("\t", " ", "7")).join("")
  source = each("", "\u{feff}") + line + each("", "\n", "\r\n")
  if model_empty_cell(line) is some(value) {
    expect parse(source) fails ParseError.empty_cell(line: 1, value: value)
  } else {
    expect reading_of(source) == reading_of(line.replace("\t", " "))
  }
}

test "of an empty cell and a bad value, the first is reported" {
  expect parse("1\tx\t\t4") fails ParseError.bad_height(line: 1, value: 2, unit: none)
  expect parse("1\t\tx\t4") fails ParseError.empty_cell(line: 1, value: 2)
  expect parse("1\t2\t3\n4\t\t6") fails ParseError.empty_cell(line: 2, value: 2)
}

// Reads a file as README.md and NOTES.md describe it.
fn model_reading(source: [u8], unit: HeightUnit? = none) -> Reading {
  var rows = List<List<Int?>>()
  for index, whole in source.split_where(byte => byte == '\n') {
    line = whole.trim()
    is_comment = line.split_where(byte => byte is ' ' | '\t').first() == "#".bytes
    if not is_comment and model_empty_cell(whole) is not none { return :mistake(index + 1) }
    if line.is_empty() or (is_comment and not line.any(byte => byte is 11..=13)) { continue }
    row = model_row(line, unit) else return :mistake(index + 1)
    if rows.any(other => other.size != row.size) { return :mistake(index + 1) }
    rows.push(row)
  }

  if rows.is_empty() { :nothing } else { :heights(rows) }
}

// In the first file, joining the two rows leaves no other row to differ from.
const surveys: List<Text> = [
  "12 -3\n? 40\n",
  "# a\r\n7\t+8 9\r\n\r\n# b\n-1000000000 0 ?\n1 2 34",
  "\t# c\n1\t2\t\n \n3 \t4\n",
]

test "a damaged file is read as it stands, or refused at the line of its first mistake" {
  survey = each(surveys)
  for damaged in damage.copies_damaged_at(survey, each(0..survey.size)) {
    expect reading_of(damaged) == model_reading(damaged)
  }
}

// Damage that leaves a well-formed file can't be noticed. A comment may hold any text, so one that
// loses its newline takes in the next row, and a CR at either end of a row is only spacing.
test "a byte that has no place in a terrain never changes the map" {
  survey = each(surveys)
  position = each(0..survey.size)
  (earlier, line) = survey[..position].cut_last('\n')
  if survey[position] == '\n' and (line else earlier).trim().starts_with("#") { return }

  for byte in 0..256 {
    if "0123456789+-?# \t\n".bytes.has(u8(byte)) { continue }
    if u8(byte).is_space() and not survey[position].is_space() { continue }
    var damaged = copy survey.bytes
    damaged[position] = u8(byte)
    expect reading_of(damaged) is :mistake(_) or reading_of(damaged) == reading_of(survey)
  }
}

test "a height is multiplied by its unit, exactly" {
  (word, unit, height) = each(
    ("2", 1000, 2000),
    ("-0.045", 1000, -45),
    ("-0.045000", 1000, -45),
    ("-1.045", 1000, -1045),
    ("+01.0010", 1000, 1001),
    ("1.042000000", 1000, 1042),
    ("-0.000", 1000, 0),
    ("-1.91", 500, -955),
    ("45.0", 1, 45),
    ("0.001953125", 512, 1),
    ("0000000000000000000000001.5", 2, 3),
    ("1000000", 1000, 1_000_000_000),
    ("-1000000000.000000000", 1, -1_000_000_000),
    ("999.999999", 1_000_000, 999_999_999),
  )

  expect reading_of("{word} ?", Notation { unit }) == :heights([[height, none]])
}

test "with a unit, any other spelling is refused, with its place" {
  word = each(
    ".5",
    "-.5",
    "5.",
    ".",
    "4,5",
    "4.5e-2",
    "1e3",
    "1.2.3",
    "1.-5",
    "1.+5",
    "+-1.5",
    "1_000.5",
    "1.0000000000",
    "?.0",
    "nan",
  )

  expect parse("# note\n1 2\n3 {word}\n", Notation { unit: 1000 }) fails ParseError.bad_height(
    line: 3,
    value: 2,
    unit: 1000,
  )
}

// One below the lowest height is how a Cell says that it's unknown.
test "the limit applies after multiplying" {
  (size, unit) = each(
    ("1000000.001", 1000),
    ("1000001", 1000),
    ("1000000001.0", 1),
    ("1000.000001", 1_000_000),
    ("18446744073710", 1_000_000),
    ("9223372036854775807.5", 2),
    ("99999999999999999999.0", 1),
  )

  expect reading_of(each("", "-") + size, Notation { unit }) == :mistake(1)
}

test "a height that doesn't multiply to a whole number is refused, and never rounded" {
  (size, unit) = each(("0.0455", 1000), ("0.5", 1), ("0.333333333", 3), ("0.000000001", 1_000_000))
  expect reading_of(each("", "-") + size, Notation { unit }) == :mistake(1)
}

fn numbers(words: Str) -> Set<Number> {
  Set.of(words.words().map(word => decimal.parse(word) else panic("it isn't a number")))
}

test "a no-data number is compared before multiplying, however large it is" {
  notation = Notation { no_data: numbers("-9999 0 999999999999999999"), unit: 1000 }
  expect reading_of("-9999 -09999.000 -0.0 999999999999999999.000000000", notation)
    == :heights([[none, none, none, none]])
  expect reading_of("-9.999 -9999.5 9999.0 -0.001", notation)
    == :heights([[-9999, -9_999_500, 9_999_000, -1]])
  expect reading_of(each("999999999999999999.5", "-9999.0000000000", "-9999."), notation)
    == :mistake(1)
}

test "a no-data number with a point matches exactly, even if it wouldn't multiply to a whole one" {
  notation = Notation { no_data: numbers("-9999.9 -0.0005"), unit: 1000 }
  expect reading_of("-9999.9 -09999.900 -0.00050 -9999 -9999.99 9999.9", notation)
    == :heights([[none, none, none, -9_999_000, -9_999_990, 9_999_900]])
  expect reading_of(each("0.0005", "-9999.900000001"), notation) == :mistake(1)
}

test "without a unit, even a no-data number can't have a point" {
  expect parse("-9999.0", Notation { no_data: numbers("-9999") }) fails ParseError.bad_height(
    line: 1,
    value: 1,
    unit: none,
  )
}

test "a damaged file with a unit is read as it stands, or refused at its first mistake" {
  survey = "-0.045 +12.5 ?\n999999.875 3 0.125000000\n"
  unit = each(1000, 200)
  for damaged in damage.copies_damaged_at(survey, each(0..survey.size)) {
    expect reading_of(damaged, Notation { unit }) == model_reading(damaged, unit)
  }
}
