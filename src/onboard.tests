import ./damage

// Draws a dot for each accepted site, and a # for each rejected one.
fn sites_of(map: OnboardMap) -> Text {
  List
    .filled_by(map.height, y => {
      List<Text>.filled_by(map.width, x => if map.accepts(x, y) { "." } else { "#" }).join("")
    })
    .join("\n")
}

fn refusal(source: [u8], width: Size, height: Size, scale: Scale = 1) -> Text {
  _ = parse(source, width, height, scale) catch e { return "{e}" }
  "accepted"
}

expect sites_of(parse(".XT\nCB?\n", 3, 2, 1)) == ".##\n###"

test "a cell covers K by K sites from the top left, and its overhang isn't accepted" {
  map = parse(".X.\nX..\n", 5, 3, 2)
  expect sites_of(map) == "..##.\n..##.\n##..."
  expect not (map.accepts(5, 2) or map.accepts(4, 3) or map.accepts(-1, 0) or map.accepts(0, -1))
  expect sites_of(parse(".", 2, 1, 1000)) == ".."
}

test "lines end in LF or CR LF, and the map ends at the first empty one" {
  ending = each("", "\n", "\r\n", "\n\n", "\r\n\r\n..\r\n", "\n\nbest site: 1,1\n")
  expect sites_of(parse(".X{each("\n", "\r\n")}X.{ending}", 2, 2, 1)) == ".#\n#."
}

test "what follows the map needn't be text" {
  expect sites_of(parse(['.', '\n', '\n', 0xff, 0], 1, 1, 1)) == "."
}

test "any other character is refused with its line and column" {
  other = each("x", "F", "-", "0", " ", "\t", "\r", "\r.", "é", "\u{feff}")
  expect refusal("...\n..{other}", 3, 2) == "line 2, column 3: expected one of . X T C B ?"
}

expect refusal("\u{feff}.", 1, 1) == "line 1, column 1: expected one of . X T C B ?"
expect refusal(".\n \n", 1, 1) == "line 2, column 1: expected one of . X T C B ?"

test "any other size is refused with the size expected" {
  (source, found) = each(
    ("", "it's 0 high"),
    ("\n...\n...\n", "it's 0 high"),
    ("...\n\n...\n", "it's 1 high"),
    ("...\n...\n...\n", "it's 3 high"),
    ("..\n..\n", "line 1 is 2 wide"),
    ("...\n....\n", "line 2 is 4 wide"),
  )

  (width, height) = (each(7, 9), each(4, 6))
  expect refusal(source, width, height, 3) == "expected a map 3 wide and 2 high, but {found}"
}

type Reading = sites(Text) | bad_character(Int, Int) | wrong_size

fn reading_of(source: [u8]) -> Reading {
  map = parse(source, 3, 2, 1) catch e {
    return if e is :bad_character(line, column) {
      :bad_character(line, column)
    } else {
      :wrong_size
    }
  }

  :sites(sites_of(map))
}

// Reads a 3 by 2 map a byte at a time, as README.md and NOTES.md describe it.
fn model_reading(source: [u8]) -> Reading {
  var rows = List<Text>(), row = ""
  for index, byte in source {
    if byte == '\r' and source.get(index + 1) == '\n' { continue }
    if byte == '\n' {
      if row.is_empty() { break }
      rows.push(replace(edit row, ""))
    } else if ".XTCB?".bytes.has(byte) {
      row.add(if byte == '.' { "." } else { "#" })
    } else {
      return :bad_character(rows.size + 1, row.size + 1)
    }
  }

  if not row.is_empty() { rows.push(row) }
  if rows.map(each => each.size) == [3, 3] { :sites(rows.join("\n")) } else { :wrong_size }
}

test "a damaged file is read as it stands, or refused" {
  file = each(".XT\nB.?", "C..\r\nX.X\r\n\r\n. 3\r\n")
  for damaged in damage.copies_damaged_at(file, each(0..file.size)) {
    expect reading_of(damaged) == model_reading(damaged)
  }
}
