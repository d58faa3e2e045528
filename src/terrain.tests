test "x counts columns from the left, and y rows from the top" {
  terrain = parse("1 2 3\n4 ? -6\n")
  expect terrain.width == 3 and terrain.rows.size == 2
  expect terrain.height_at(2, 0) == 3
  expect terrain.height_at(0, 1) == 4
  expect terrain.height_at(2, 1) == -6
  expect terrain.height_at(1, 1) is none
}

test "ground off the map is unknown" {
  (x, y) = each((-1, 0), (0, -1), (2, 0), (0, 2), (-1, 1))
  expect parse("1 2\n3 4").height_at(x, y) is none
}

test "comments, blank lines, tabs, CR LF and a byte-order mark change nothing" {
  expect parse("\u{feff}# survey 4\r\n\r\n  1\t+2 \r\n # gap\n3 4") == parse("1 2\n3 4\n")
}

test "anything but a whole number in range is refused, with its place" {
  word = each(
    "1.5",
    "x",
    "1,2",
    "??",
    "-",
    "nan",
    "#",
    "1000000001",
    "-1000000001",
    "99999999999999999999",
  )
  expect parse("# note\n1 2\n3 {word}\n") fails ParseError.bad_height(line: 3, value: 2)
}

expect parse("1 2\n3\n") fails ParseError.uneven_row(line: 2, found: 1, expected: 2)
expect parse("1 2\n3 4 5\n") fails ParseError.uneven_row(line: 2, found: 3, expected: 2)
expect parse("") fails ParseError.no_rows
expect parse("# only a comment\n\n") fails ParseError.no_rows

test "a carriage return or a form feed doesn't join rows, or hide one in a comment" {
  stray = each("\r", "\u{c}")
  expect parse("1 2 3{stray}4 5 6{stray}") fails ParseError.stray_line_break(line: 1)
  expect parse("1 2\n# note{stray}3 4\n5 6\n") fails ParseError.stray_line_break(line: 2)
}

test "every height reads back" (columns: List<(Height?, Height?)>) {
  if columns.is_empty() { return }
  top = columns.map(column => word_for(column.0)).join(" ")
  bottom = columns.map(column => word_for(column.1)).join(" ")
  terrain = parse("{top}\n{bottom}\n")
  for x, column in columns {
    expect (terrain.height_at(x, 0), terrain.height_at(x, 1)) == column
  }
}

fn word_for(height: Height?) -> Text {
  if height is some(known) { "{known}" } else { "?" }
}
