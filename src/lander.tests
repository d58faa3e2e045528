import ./damage

const sample = """
  \{
    "cell_size": 100, "max_tilt": \{"rise": 1, "run": 5}, "belly_height": 50, "min_clearance": 20,
    "belly": [[0, 0], [1, 0], [1, 1], [0, 1]],
    "headings": [
      \{"name": "square", "feet": [[-2, -1], [2, -1], [2, 1], [-2, 1]]},
      \{"name": "diamond", "feet": [[0, -3], [3, 0], [0, 3], [-3, 0]],
        "belly": [[-1, 2], [1, 2], [1, 3], [-1, 3]]}
    ]
  }
  """

test "a heading has the common belly, unless it gives its own" {
  lander = parse(sample)
  expect lander.limits == Limits {
    cell_size: 100,
    max_tilt: Slope { rise: 1, run: 5 },
    belly_height: 50,
    min_clearance: 20,
  }

  expect lander.headings.map(heading => heading.name) == ["square", "diamond"]
  expect lander.headings[0].feet.map(foot => (foot.x, foot.y))
    == [(-2, -1), (2, -1), (2, 1), (-2, 1)]
  expect lander.headings[0].belly
    == [Strip { y: 0, first: 0, last: 1 }, Strip { y: 1, first: 0, last: 1 }]
  expect lander.headings[1].belly
    == [Strip { y: 2, first: -1, last: 1 }, Strip { y: 3, first: -1, last: 1 }]
}

// Returns the message for the sample with one part of it changed.
fn refusal(part: Str, replacement: Str) -> Text {
  _ = parse(sample.replace(part, replacement)) catch e { return "{e}" }
  "accepted"
}

test "a mistake is refused, with its place" {
  (part, replacement, message) = each(
    (`"run": 5`, `"run": 0`, `"max_tilt.run": must be 1 to 1000000`),
    (`"run": 5`, `"run": 5, "run": 1`, `"max_tilt.run": appears twice`),
    ("100,", "0.5,", `"cell_size": must be a whole number`),
    ("100,", "100", "must be JSON, but has a syntax error at line 2, column 20"),
    (`, "min_clearance": 20`, "", `"min_clearance": is needed`),
    ("[3, 0]", "[1001, 0]", `"headings[1].feet[1][0]": must be -1000 to 1000`),
    ("[3, 0], ", "", `"headings[1].feet": has the wrong number of items`),
    ("[3, 0]", "[0, 3]", `"headings[1].feet": two feet are on the same cell`),
    (
      "[3, 0], [0, 3], [-3, 0]",
      "[1, -2], [2, -1], [4, 1]",
      `"headings[1].feet": all four feet are in a line`,
    ),
    (
      "[1, 3], [-1, 3]",
      "[-1, 3], [1, 3]",
      `"headings[1].belly": the outline crosses or touches itself; list its corners in order`,
    ),
    (", [1, 1], [0, 1]", "", `"belly": the outline encloses no area`),
    (
      `"belly": [[0, 0], [1, 0], [1, 1], [0, 1]],`,
      "",
      `"headings[0].belly": is needed, here or at the top of the file`,
    ),
  )

  expect refusal(part, replacement) == message
}

// The claims take these ranges from the code's own types, so only this ties them to README.md.
test "each number is accepted to both ends of its range, and no further" {
  (part, pattern, low, high) = each(
    (`"cell_size": 100`, `"cell_size": N`, 1, 1_000_000),
    (`"rise": 1`, `"rise": N`, 0, 1_000_000),
    (`"run": 5`, `"run": N`, 1, 1_000_000),
    (`"belly_height": 50`, `"belly_height": N`, 0, 1_000_000_000),
    (`"min_clearance": 20`, `"min_clearance": N`, 0, 1_000_000_000),
    ("[3, 0]", "[N, 0]", -1000, 1000),
    ("[3, 0]", "[3, N]", -1000, 1000),
  )

  for inside in [low, high] {
    expect refusal(part, pattern.replace("N", "{inside}")) == "accepted"
  }

  for outside in [low - 1, high + 1] {
    expect refusal(part, pattern.replace("N", "{outside}")).ends_with("must be {low} to {high}")
  }
}

test "a misspelled belly doesn't fall back on the common one" {
  expect refusal(`"belly": [[-1`, `"bely": [[-1`).contains("Did you mean belly?")
}

test "a lander with no headings is refused" {
  (limits, _) = sample.cut_text(`"headings"`)
  expect parse(limits + `"headings": []}`) fails Invalid { path: "headings", .. }
}

// Every heading has the same feet. Those marked true have an outline of their own.
fn file_with(top_fields: Str, has_own: [Bool]) -> Text {
  entries = has_own.map(is_own => {
    belly = if is_own { `, "belly": [[0, 0], [2, 0], [0, 2]]` } else { "" }
    `{"name": "h", "feet": [[-2, -1], [2, -1], [2, 1], [-2, 1]]` + belly + "}"
  })

  (top, _) = sample.cut_text(`"headings"`)
  top + top_fields + `"headings": [` + entries.join(", ") + "]}"
}

test "without shared_belly, the second heading that relies on the top outline is refused" {
  has_own = List.filled_by(each(1..=5), _ => each(false, true))
  file = file_with(each("", `"shared_belly": false,`), has_own)
  shared = parse(file_with(`"shared_belly": true,`, has_own))
  relying = List.filled_by(has_own.size, index => index).filter(index => not has_own[index])
  if relying.get(1) is some(second) {
    expect parse(file) fails Invalid { path: "headings[{second}].belly", .. }
  } else {
    expect parse(file) == shared
  }
}

test "shared_belly is only true or false" {
  file = file_with("\"shared_belly\": {each("null", "1", `"true"`)},", [false])
  expect parse(file) fails Invalid { path: "shared_belly", .. }
}

test "a null outline relies on the top one" {
  file = file_with("", [false, true]).replace("[[0, 0], [2, 0], [0, 2]]", "null")
  expect parse(file) fails Invalid { path: "headings[1].belly", .. }
}

test "with no top outline, the first heading that lacks one is refused, shared or not" {
  file = file_with(each("", `"shared_belly": true,`), [true, false, false])
  expect parse(file.replace(`"belly": [[0, 0], [1, 0], [1, 1], [0, 1]],`, "")) fails Invalid {
    path: "headings[1].belly",
    reason: "is needed, here or at the top of the file",
  }
}

// A file's whole numbers, and what's left without them, its spacing and its headings' names.
data Skeleton { numbers: List<Int>, rest: List<u8> }

fn skeleton_of(source: [u8]) -> Skeleton {
  var numbers = List<Int>(), rest = List<u8>()
  for index, piece in source.split_where(byte => byte == '"') {
    if index % 2 == 1 {
      if not rest.ends_with("name:") { rest.extend(piece) }
      continue
    }

    for stretch in piece.chunks_by(byte => byte == '-' or byte.is_digit()) {
      if stretch.to_int() is some(number) {
        numbers.push(number)
      } else {
        rest.append(stretch.filter(byte => byte is not ' ' | '\t' | '\r' | '\n'))
      }
    }
  }

  Skeleton { numbers, rest }
}

fn offsets_in(numbers: [Int]) -> List<Offset> {
  numbers.chunks(2).map(pair => Offset { x: pair[0], y: pair[1] })
}

test "a damaged file is refused, unless it's still a lander, which is then read as it stands" {
  for damaged in damage.copies_damaged_at(sample, each(0..sample.size)) {
    lander = parse(damaged) catch Invalid(_) { continue }
    Skeleton { numbers, rest } = skeleton_of(damaged)
    expect rest == skeleton_of(sample).rest and numbers.size == 37

    Limits { cell_size, max_tilt, belly_height, min_clearance } = lander.limits
    expect numbers[..5] == [cell_size, max_tilt.rise, max_tilt.run, belly_height, min_clearance]
    expect lander.headings.size == 2
    expect lander.headings[0].belly == outline.strips_under(offsets_in(numbers[5..13]))
    expect lander.headings[0].feet[..] == offsets_in(numbers[13..21])
    expect lander.headings[1].feet[..] == offsets_in(numbers[21..29])
    expect lander.headings[1].belly == outline.strips_under(offsets_in(numbers[29..]))
  }
}

// The sample is ASCII, so any byte above 127 is the first that isn't UTF-8.
test "a damaged file's refusal gives a place, which for a bad byte is its line" {
  for damaged in damage.copies_damaged_at(sample, each(0..sample.size)) {
    _ = parse(damaged) catch Invalid(e) {
      message = "{e}"
      if damaged.split('\n').list().find_where(line => not line.is_ascii()) is some(index) {
        expect message.ends_with(" at line {index + 1}")
      } else {
        // The last two can only be about the file's end.
        expect not e.path.is_empty()
          or [" at line ", " at byte ", "ends too soon", "is empty"].any(
            place => message.contains(place)
          )
      }

      continue
    }
  }
}

test "only the first bad byte's line is given, whatever else is wrong" {
  (source, line) = each(
    (concat(["\u{feff}[\"45°\",\r\n\r\n\"", [0xb0], "\",\n", [0xb0]]), 3),
    (concat([sample, "\n", [0xc2]]), 10),
    (concat(["\n", [0xe2, 0x82], "\n"]), 2),
    (concat([[0xff, 0xfe, '{', 0, '\n', 0]]), 1),
  )

  expect parse(source) fails Invalid {
    path: "",
    reason: "must be JSON in UTF-8, but has a bad byte at line {line}",
  }
}
