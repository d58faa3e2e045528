import ./damage

// Draws a dot for each accepted site, and a # for each rejected one.
fn sites_of(map: OnboardMap) -> Text {
  List
    .filled_by(map.height, y => {
      List<Text>.filled_by(map.width, x => if map.accepts(x, y) { "." } else { "#" }).join("")
    })
    .join("\n")
}

fn refusal(source: [u8], width: Size, height: Size, scale: Scale = 1) -> Text {
  _ = parse(source, width, height, scale) catch e { return "{e}" }
  "accepted"
}

expect sites_of(parse(".XT\nCB?\n", 3, 2, 1)) == ".##\n###"

test "a cell covers K by K sites from the top left, and its overhang isn't accepted" {
  map = parse(".X.\nX..\n", 5, 3, 2)
  expect sites_of(map) == "..##.\n..##.\n##..."
  expect not (map.accepts(5, 2) or map.accepts(4, 3) or map.accepts(-1, 0) or map.accepts(0, -1))
  expect sites_of(parse(".", 2, 1, 1000)) == ".."
}

test "lines end in LF or CR LF, and the map ends at the first empty one" {
  ending = each("", "\n", "\r\n", "\n\n", "\r\n\r\n. 2 safe\r\n", "\n\nbest site: 1,1\n")
  expect sites_of(parse(".X{each("\n", "\r\n")}X.{ending}", 2, 2, 1)) == ".#\n#."
}

test "the usual report's other lines may follow, with any numbers, padding and order" {
  summary = """
    nearest unsafe cell: -1,-1 (squared distance 99999999999999999999999999999999999999999)
    ?        12 unknown ground under a foot or the belly

    best site: none
    B 007 too much tilt and too little clearance
    best site: 70,3
    C 0 too little clearance
     T  3  too much tilt
    . 1 safe
    . 2 safe
    """

  expect sites_of(parse(".X\n\n\n{summary}", 2, 1, 1)) == ".#"
}

test "any other line after the map is refused with its number" {
  other = each(
    "..",
    " ",
    "# note",
    ". safe",
    ". x safe",
    ". - safe",
    "T 1 safe",
    ". 1 safe, and accepted",
    "T 1 missed: too much tilt",
    "best site:",
    "best site: 1",
    "best site: 1,2,3",
    "best site: none\r..",
    "nearest unsafe cell: none",
    "nearest unsafe cell: 1,1 (squared distance 4",
    "worst miss: none",
    "chosen site: 1,1 (safe, squared distance 1)",
  )

  expect parse("X.\r\n\r\n. 1 safe\r\n\r\n{other}\r\n..\r\n", 2, 1, 1) fails ParseError.stray_line(
    line: 5
  )
}

expect parse(['.', '\n', '\n', 0xff, 0], 1, 1, 1) fails ParseError.stray_line(line: 3)

test "any other character is refused with its line and column" {
  other = each("x", "F", "-", "0", " ", "\t", "\r", "\r.", "é", "\u{feff}")
  expect refusal("...\n..{other}", 3, 2) == "line 2, column 3: expected one of . X T C B ?"
}

expect refusal("\u{feff}.", 1, 1) == "line 1, column 1: expected one of . X T C B ?"
expect refusal(".\n \n", 1, 1) == "line 2, column 1: expected one of . X T C B ?"
expect refusal("x\n\n.\n", 1, 1) == "line 1, column 1: expected one of . X T C B ?"

test "any other size is refused with the size expected" {
  (source, found) = each(
    ("", "it's 0 high"),
    ("\n...\n...\n", "it's 0 high"),
    ("...\n\n...\n", "it's 1 high"),
    ("...\n...\n...\n", "it's 3 high"),
    ("..\n..\n", "line 1 is 2 wide"),
    ("...\n....\n", "line 2 is 4 wide"),
    ("...\n....\n\n...\n", "line 2 is 4 wide"),
  )

  (width, height) = (each(7, 9), each(4, 6))
  expect refusal(source, width, height, 3) == "expected a map 3 wide and 2 high, but {found}"
}

type Reading = sites(Text) | bad_character(Int, Int) | wrong_size | stray_line(Int)

fn reading_of(source: [u8]) -> Reading {
  map = parse(source, 3, 2, 1) catch e {
    return match e {
      :bad_character(line, column) => :bad_character(line, column)
      :wrong_width(_, _, _) | :wrong_height(_, _) => :wrong_size
      :stray_line(line) => :stray_line(line)
    }
  }

  :sites(sites_of(map))
}

const summary_shapes: List<Text> = [
  ". 0 safe",
  "T 0 too much tilt",
  "C 0 too little clearance",
  "B 0 too much tilt and too little clearance",
  "? 0 unknown ground under a foot or the belly",
  "best site: none",
  "best site: 0,0",
  "nearest unsafe cell: 0,0 (squared distance 0)",
]

// Writes 0 for each number, and one space between words.
fn shape_of(line: [u8]) -> Text {
  var shape = List<u8>()
  for index, byte in line {
    is_before_digit = line.get(index + 1) is some('0'..='9')
    if byte.is_digit() and is_before_digit { continue }
    if byte.is_digit() and shape.last() is some('+' | '-') { _ = shape.pop() }
    shape.push(if byte.is_digit() { '0' } else { byte })
  }

  shape.utf8_lossy().words().list().join(" ")
}

// Reads a 3 by 2 map a byte at a time, as README.md and NOTES.md describe it.
fn model_reading(source: [u8]) -> Reading {
  var rows = List<Text>(), row = ""
  for index, byte in source {
    if byte == '\r' and source.get(index + 1) == '\n' { continue }
    if byte == '\n' {
      if row.is_empty() { break }
      rows.push(replace(edit row, ""))
    } else if ".XTCB?".bytes.has(byte) {
      row.add(if byte == '.' { "." } else { "#" })
    } else {
      return :bad_character(rows.size + 1, row.size + 1)
    }
  }

  if not row.is_empty() { rows.push(row) }
  if rows.map(each => each.size) != [3, 3] { return :wrong_size }
  for index, line in source.replace("\r\n", "\n").split_where(byte => byte == '\n') {
    if index >= 2 and not (line.is_empty() or summary_shapes.has(shape_of(line))) {
      return :stray_line(index + 1)
    }
  }

  :sites(rows.join("\n"))
}

test "a damaged file is read as it stands, or refused" {
  file = each(
    ".XT\nB.?",
    "C..\r\nX.X\r\n\r\n. 3\r\n",
    "...\nXXX\n\nT  12 too much tilt\r\n\nbest site: 0,1\nnearest unsafe cell: -1,1 (squared distance 1)\nbest site: none",
  )
  for damaged in damage.copies_damaged_at(file, each(0..file.size)) {
    expect reading_of(damaged) == model_reading(damaged)
  }
}
