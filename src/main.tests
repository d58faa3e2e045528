// These tests run the real main on a simulated machine.
import server/scenarios { CommandResult, run_command, start_command }
import ./model
import ./sample_lander { diamond, heading, square, unit_square }

const small_lander = sample_lander.file(:strict, unit_square, [heading("north", square)])

const field = """
  0 0  0 0 0 0 0 0 0 0
  0 0  0 0 0 0 0 0 0 0
  0 0 90 0 0 0 0 0 0 0
  0 0  0 0 0 0 0 0 0 0
  0 0  0 0 0 0 0 0 0 0
  0 0  0 0 0 0 0 0 ? 0
  """

// Level ground, with a rock at 3,3.
pub const rocky_field = "0 0 0 0 0 0 0 0 0 0 0 0 0 0\n".repeat(3)
  + "0 0 0 45 0 0 0 0 0 0 0 0 0 0\n"
  + "0 0 0 0 0 0 0 0 0 0 0 0 0 0\n".repeat(4)

pub fn with_tool(scene: fn()) {
  scenarios.run(main, autostart: false, files: [("field", field), ("lander", small_lander)], scene)
}

pub fn refused(message: Str) -> CommandResult {
  CommandResult { exit_code: 2, stderr: "footpad: {message}\n" }
}

// The lander stands on the corners of its 3 by 3 belly.
pub fn run_on_survey(survey: Str, options: Str) -> CommandResult {
  scenarios.write_file("lander", sample_lander.file(:lenient, square, [heading("0", square)]))
  run_command("- lander {options}", input: survey)
}

pub fn run_onboard(survey: Str, onboard_map: Str, options: Str = "") -> CommandResult {
  scenarios.write_file("onboard.txt", onboard_map)
  run_on_survey(survey, "--onboard onboard.txt {options}")
}

// Level ground, apart from the cells that are listed by column and row.
pub fn survey_of(width: Size, height: Size, level: Str, others: [(Int, Int, Str)]) -> Text {
  var cells = List.filled(height, List<Text>.filled(width, level))
  for (x, y, word) in others { cells[y][x] = word }
  cells.map(row => row.join(" ") + "\n").join("")
}

test "prints the map, its legend and the best site" with scenarios {
  expected = """
    ??????????
    ?TCT.....?
    ?CC......?
    ?T.T.....?
    ?......???
    ??????????

    . 23 safe
    T  4 too much tilt
    C  3 too little clearance
    B  0 too much tilt and too little clearance
    ? 30 unknown ground under a foot or the belly

    best site: 5,2
    nearest unsafe cell: 5,0 (squared distance 4)

    """

  with_tool(() => {
    expect run_command("field lander") == CommandResult { stdout: expected }
    expect run_command("- lander", input: field) == CommandResult { stdout: expected }
  })
}

const readme: [u8] = embed "../README.md"
const example_terrain: [u8] = embed "../examples/crater.txt"
const example_lander: [u8] = embed "../examples/lander.json"
const example_onboard: [u8] = embed "../examples/onboard.txt"

test "README.md shows what its examples print" with scenarios {
  with_tool(() => {
    scenarios.write_file("field", example_terrain)
    scenarios.write_file("lander", example_lander)
    scenarios.write_file("onboard", example_onboard)
    outcome = run_command(
      each(
        "field lander",
        "field lander --site 33,6",
        "field lander --onboard onboard --scale 2 --chosen 24,10",
      )
    )
    indented =
      outcome.stdout.lines().map(line => if line.is_empty() { "\n" } else { "    {line}\n" })
    expect outcome.stderr == "" and readme.contains(indented.join(""))
  })
}

test "the map, its legend and the best site match a slow model's" (seed: u64) with scenarios {
  sample = model.Case.new(seed)
  expected = sample.expected_report()
  with_tool(() => {
    scenarios.write_file("lander", sample.lander_file())
    expect run_command("- lander", input: sample.terrain_file()) == CommandResult {
      stdout: expected,
      exit_code: if expected.ends_with("best site: none\n") { 1 } else { 0 },
    }
  })
}

test "the last of 360 headings counts" with scenarios {
  headings = List.filled(359, heading("level", diamond)) + [heading("north", square)]
  with_tool(() => {
    scenarios.write_file(
      "lander",
      sample_lander.file(:strict, unit_square, headings, shared_belly: true),
    )
    expect run_command("- lander", input: "0 0 0\n0 0 0\n0 0 0\n").stdout.starts_with("???\n?.?\n")
    expect run_command("- lander", input: "21 0 0\n0 0 0\n0 0 0\n").stdout.starts_with("???\n?T?\n")
  })
}

const long_belly = "[[-3, -1], [3, -1], [3, 1], [-3, 1]]"
const feet_at_0 = "[[-4, -2], [4, -2], [4, 2], [-4, 2]]"
const feet_at_90 = "[[2, -4], [2, 4], [-2, 4], [-2, -4]]"
const at_0 = heading("0", feet_at_0)
const at_90 = heading("90", feet_at_90)
const turned_at_90 = heading("90", feet_at_90, own_belly: "[[1, -3], [1, 3], [-1, 3], [-1, -3]]")

// From the middle of this field, the boulder is under the long belly only at heading 90.
fn run_by_boulder(lander_text: Str, options: Str = "--site 4,4") -> CommandResult {
  level = "0 0 0 0 0 0 0 0 0\n"
  scenarios.write_file("lander", lander_text)
  run_command("- lander {options}", input: level + "0 0 0 0 45 0 0 0 0\n" + level.repeat(7))
}

test "one outline doesn't silently stand for two headings" with scenarios {
  with_tool(() => {
    expect run_by_boulder(sample_lander.file(:lenient, long_belly, [at_0, at_90])) == refused(
      `lander: "headings[1].belly": is needed, since an earlier heading relies on the top outline, which is never turned; give each heading its own outline, or set shared_belly to true if the top one covers the belly at every heading that has none`
    )
  })
}

test "the refusal names the second heading that relies on the top outline" with scenarios {
  headings = [turned_at_90, at_0, heading("180", feet_at_0)]
  file = sample_lander.file(:lenient, long_belly, headings, shared_belly: false)
  with_tool(() => {
    outcome = run_by_boulder(file, "")
    expect outcome.exit_code == 2 and outcome.stdout == ""
    expect outcome.stderr.contains("headings[2].belly")
  })
}

test "a heading's own outline finds the boulder, even with shared_belly" with scenarios {
  expected = """
    site 4,4: too little clearance
    heading "0"
      on all four feet: height = 0 dx + 0 dy + 0
        tilt 0.0000, at most 1/5: passes
        clearance 50.0000 over 1,3, at least 10: passes
    heading "90"
      on all four feet: height = 0 dx + 0 dy + 0
        tilt 0.0000, at most 1/5: passes
        clearance 5.0000 over 4,1, at least 10: FAILS

    """

  shared_belly = each(none, some(true))
  file = sample_lander.file(:lenient, long_belly, [at_0, turned_at_90], shared_belly)
  with_tool(() => {
    expect run_by_boulder(file) == CommandResult { exit_code: 1, stdout: expected }
  })
}

test "with shared_belly, one outline serves both headings" with scenarios {
  expected = """
    site 4,4: safe
    heading "0"
      on all four feet: height = 0 dx + 0 dy + 0
        tilt 0.0000, at most 1/5: passes
        clearance 50.0000 over 3,3, at least 10: passes
    heading "90"
      on all four feet: height = 0 dx + 0 dy + 0
        tilt 0.0000, at most 1/5: passes
        clearance 50.0000 over 3,3, at least 10: passes

    """

  file = sample_lander.file(:lenient, square, [at_0, at_90], shared_belly: true)
  with_tool(() => {
    expect run_by_boulder(file) == CommandResult { stdout: expected }
  })
}

test "a missing or malformed --no-data is refused by name" with scenarios {
  value = each(
    "",
    "--site 1,1",
    "-9999.5",
    "1e3",
    "1_000",
    "0x10",
    "1,2",
    "-",
    "+-5",
    "1000000000000000000",
    "-1000000000000000000",
    "99999999999999999999",
  )

  with_tool(() => {
    outcome = run_on_survey("0 0 0\n".repeat(3), "--no-data {value}".trim())
    expect outcome.exit_code == 2 and outcome.stdout == ""
    expect outcome.stderr.starts_with("footpad: --no-data ")
  })
}

test "exits with 1 if no site is safe" with scenarios {
  with_tool(() => {
    outcome = run_command("- lander", input: "0 0\n")
    expect outcome.exit_code == 1 and outcome.stdout.starts_with("??\n\n. 0 safe\n")
    expect outcome.stdout.ends_with("\n\nbest site: none\n")
  })
}

test "--site explains one site, and its exit code is that site's" with scenarios {
  with_tool(() => {
    safe = run_command("field lander --site 8,1")
    expect safe.exit_code == 0 and safe.stdout.starts_with("site 8,1: safe\n")
    tilted = run_command("field lander --site 1,3")
    expect tilted.exit_code == 1 and tilted.stdout.starts_with("site 1,3: too much tilt\n")
    expect run_command("field lander --site 9,5").exit_code == 1
  })
}

test "--site prints the model's working" (seed: u64, column: u8, row: u8) with scenarios {
  sample = model.Case.new(seed)
  (x, y) = (Int(column) % sample.size().0, Int(row) % sample.size().1)
  expected = sample.expected_working(x, y)
  with_tool(() => {
    scenarios.write_file("lander", sample.lander_file())
    expect run_command("- lander --site {x},{y}", input: sample.terrain_file()) == CommandResult {
      stdout: expected,
      exit_code: if expected.contains(": safe\n") { 0 } else { 1 },
    }
  })
}

test "--site has to name a cell of the map" with scenarios {
  with_tool(() => {
    outside = each("10,0", "0,6")
    expect run_command("field lander --site {outside}")
      == refused("--site {outside} is off the map, which ends at 9,5")
    for malformed in ["3", "1,2,3", "1,-2", "a,b"] {
      outcome = run_command("field lander --site {malformed}")
      expect outcome.exit_code == 2 and outcome.stderr.contains("a column and a row")
    }
  })
}

test "bad input prints no map, and names the file and the place" with scenarios {
  with_tool(() => {
    expect run_command("nowhere lander") == refused("nowhere: no such file or folder")
    expect run_command("field nowhere") == refused("nowhere: no such file or folder")
    expect run_command("- lander", input: "1 2\n3\n")
      == refused("-: line 2: this row's length is 1, but the first row's is 2")
    expect run_command("- lander", input: "# note\n") == refused("-: there are no heights")
    expect run_command("- lander", input: "1 2 3\r4 5 6\r") == refused(
      "-: line 1: has a carriage return or another line break inside it; end each line with LF or CR LF"
    )
    expect run_command("- lander", input: "1 2\n#N/A 4\n") == refused(
      "-: line 2: begins with neither a height nor a comment; write ? for unknown ground, or a space after a comment's #"
    )
    expect run_command("lander lander") == refused(
      "lander: line 1, value 1: expected ? or a whole number from -1000000000 to 1000000000"
    )
    scenarios.write_file("steep", small_lander.replace(`"run": 10`, `"run": 0`))
    expect run_command("field steep") == refused(`steep: "max_tilt.run": must be 1 to 1000000`)
    expect run_command("field").exit_code == 2
  })
}

test "the help gives the usage and each option on a line" with scenarios {
  with_tool(() => {
    outcome = run_command(each("--help", "-h"))
    expect outcome.exit_code == 0 and outcome.stderr == ""
    expect outcome.stdout.starts_with("usage: footpad [options] TERRAIN LANDER\n")
    expect outcome.stdout.contains("\n  --site X,Y ")
      and outcome.stdout.contains("\n  --no-data N ")
    for option in ["--height-unit N", "--onboard FILE", "--scale K", "--chosen X,Y"] {
      expect outcome.stdout.contains("\n  {option} ")
    }

    expect outcome.stdout.ends_with("\n  -h, --help\n")
  })
}

test "lost output exits with 3" with scenarios {
  with_tool(() => {
    process = start_command(each("field lander", "field lander --site 1,3", "--help", "-h"))
    process.close_output()
    expect process.wait_for_exit(1m) == 3
  })
}

// Changes one byte of a text, or cuts it off there.
fn damage(text: Str, position: u16, new_byte: u8?) -> List<u8> {
  var bytes = copy text.bytes
  index = Int(position) % bytes.size
  if new_byte is some(byte) { bytes[index] = byte } else { bytes.truncate(index) }
  bytes
}

test "a damaged file is refused or mapped, and never crashes" (
  position: u16,
  new_byte: u8?,
  is_terrain: Bool,
) {
  ground = terrain.parse(
    if is_terrain { damage(field, position, new_byte) } else { copy field.bytes }
  ) catch _ {
    return
  }

  craft = lander.parse(
    if is_terrain { copy small_lander.bytes } else { damage(small_lander, position, new_byte) }
  ) catch _ {
    return
  }

  expect safety.survey(ground, craft).rows.size == ground.rows.size
}

test "a missing or bad --scale is refused by name" with scenarios {
  value = each("", "0", "-1", "1001", "1.5", "two", "99999999999999999999")
  with_tool(() => {
    outcome = run_onboard("0\n", "X\n", "--scale {value}")
    expect outcome.exit_code == 2 and outcome.stdout == ""
    expect outcome.stderr.starts_with("footpad: --scale ")
  })
}

test "--chosen has to name a site of the terrain, and not of the overhang" with scenarios {
  with_tool(() => {
    outside = each("14,0", "0,8")
    expect run_onboard(rocky_field, ".", "--scale 20 --chosen {outside}")
      == refused("--chosen {outside} is off the map, which ends at 13,7")
    for malformed in ["3", "1,2,3", "-1,2", "a,b", "99999999999999999999,0"] {
      outcome = run_onboard(rocky_field, ".", "--scale 20 --chosen {malformed}")
      expect outcome.exit_code == 2 and outcome.stderr.starts_with("footpad: --chosen ")
    }
  })
}

test "a lost comparison exits with 3, whether or not it passes" with scenarios {
  with_tool(() => {
    scenarios.write_file("onboard.txt", each(".", "X"))
    process = start_command("field lander --onboard onboard.txt --scale 10")
    process.close_output()
    expect process.wait_for_exit(1m) == 3
  })
}

test "options that don't go together are refused by name" with scenarios {
  (options, message) = each(
    ("--scale 1", "--scale needs --onboard"),
    ("--scale 2 --site 1,1", "--scale needs --onboard"),
    ("--chosen 1,1", "--chosen needs --onboard"),
    ("--onboard field --site 1,1", "--site can't be used with --onboard"),
  )

  with_tool(() => {
    expect run_command("field lander {options}") == refused("{message} (see --help)")
  })
}

test "a missing or bad --height-unit is refused by name" with scenarios {
  value = each(
    "",
    "--site 0,0",
    "0",
    "-1",
    "1000001",
    "0.5",
    "1000.0",
    "1e3",
    "mm",
    "99999999999999999999",
  )
  with_tool(() => {
    outcome = run_on_survey("0\n", "--height-unit {value}".trim())
    expect outcome.exit_code == 2 and outcome.stdout == ""
    expect outcome.stderr.starts_with("footpad: --height-unit ")
  })
}

const empty_cell = "is an empty cell; write ? for unknown ground"

test "a spreadsheet's empty row or column is refused with its place" with scenarios {
  with_tool(() => {
    expect run_on_survey("0\t0\t0\n\t\t\n0\t0\t0\n0\t0\t0\n", "--site 1,1")
      == refused("-: line 2, value 1: {empty_cell}")
    expect run_on_survey("# survey\n0\t0\t \t0\n0\t0\t\t0\n0\t0\t\t0\n", "")
      == refused("-: line 2, value 3: {empty_cell}")
  })
}

test "tabs in a comment, or one after a row's last value, mark no empty cell" with scenarios {
  expected = """
    ??????
    ?CC.??
    ??????

    .  1 safe
    T  0 too much tilt
    C  2 too little clearance
    B  0 too much tilt and too little clearance
    ? 15 unknown ground under a foot or the belly

    best site: 3,1
    nearest unsafe cell: 2,1 (squared distance 1)

    """

  survey = "\t#\t\tby hand\r\n0\t0\t0\t0\t0\t0\t\r\n  \r\n0 \t 45\t0\t0\t0\t0\r\n\r\n 0\t0 0\t0\t0\t?\t\r\n"
  with_tool(() => {
    expect run_on_survey(survey, "") == CommandResult { stdout: expected }
  })
}

test "a failing site or onboard map isn't hidden by a second one" with scenarios {
  with_tool(() => {
    expect run_on_survey("0 0 0 0\n0 0 0 900\n0 0 0 0\n", "--site 2,1 --site 1,1")
      == refused("--site was given twice (see --help)")

    scenarios.write_file("first.txt", "XXX\nX.X\nXXX\n")
    scenarios.write_file("second.txt", "XXX\nXXX\nXXX\n")
    options = "--onboard {each("first.txt", "nowhere")} --onboard second.txt"
    expect run_on_survey("0 0 0\n0 45 0\n0 0 0\n", options)
      == refused("--onboard was given twice (see --help)")
  })
}

test "a second use of any option but --no-data is refused, even if the values agree"
    with scenarios {
  (name, value, others) = each(
    ("--site", "0,0", ""),
    ("--onboard", "onboard.txt", ""),
    ("--chosen", "0,0", "--onboard onboard.txt"),
    ("--scale", "1", "--onboard onboard.txt"),
    ("--height-unit", "1000", ""),
  )

  with_tool(() => {
    scenarios.write_file("onboard.txt", "X\n")
    once = "{name} {value} --no-data 1 {others} --no-data 1"
    expect run_on_survey("0\n", once).stderr == ""
    expect run_on_survey("0\n", "{once} {name}{each(" ", "=")}{value}")
      == refused("{name} was given twice (see --help)")
  })
}

test "a lander file in Windows-1252 is refused with the line of its first bad byte" with scenarios {
  with_tool(() => {
    scenarios.write_file("lander", small_lander.bytes.replace("north", ['4', '5', 0xb0]))
    expect run_command("field lander")
      == refused("lander: must be JSON in UTF-8, but has a bad byte at line 3")
  })
}
