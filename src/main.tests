// These tests run the real main on a simulated machine.
import server/scenarios { CommandResult, run_command }
import ./model
import ./sample_lander { diamond, heading, square, unit_square }

pub const small_lander = sample_lander.file(:strict, unit_square, [heading("north", square)])

pub const field = """
  0 0  0 0 0 0 0 0 0 0
  0 0  0 0 0 0 0 0 0 0
  0 0 90 0 0 0 0 0 0 0
  0 0  0 0 0 0 0 0 0 0
  0 0  0 0 0 0 0 0 0 0
  0 0  0 0 0 0 0 0 ? 0
  """

// Level ground, with a rock at 3,3.
pub const rocky_field = "0 0 0 0 0 0 0 0 0 0 0 0 0 0\n".repeat(3)
  + "0 0 0 45 0 0 0 0 0 0 0 0 0 0\n"
  + "0 0 0 0 0 0 0 0 0 0 0 0 0 0\n".repeat(4)

pub fn with_tool(scene: fn()) {
  scenarios.run(main, autostart: false, files: [("field", field), ("lander", small_lander)], scene)
}

pub fn refused(message: Str) -> CommandResult {
  CommandResult { exit_code: 2, stderr: "footpad: {message}\n" }
}

// The lander stands on the corners of its 3 by 3 belly.
pub fn run_on_survey(survey: Str, options: Str) -> CommandResult {
  scenarios.write_file("lander", sample_lander.file(:lenient, square, [heading("0", square)]))
  run_command("- lander {options}", input: survey)
}

pub fn run_onboard(survey: Str, onboard_map: Str, options: Str = "") -> CommandResult {
  scenarios.write_file("onboard.txt", onboard_map)
  run_on_survey(survey, "--onboard onboard.txt {options}")
}

// Level ground, apart from the cells that are listed by column and row.
pub fn survey_of(width: Size, height: Size, level: Str, others: [(Int, Int, Str)]) -> Text {
  var cells = List.filled(height, List<Text>.filled(width, level))
  for (x, y, word) in others { cells[y][x] = word }
  cells.map(row => row.join(" ") + "\n").join("")
}

test "prints the map, its legend and the best site" with scenarios {
  expected = """
    ??????????
    ?TCT.....?
    ?CC......?
    ?T.T.....?
    ?......???
    ??????????

    . 23 safe
    T  4 too much tilt
    C  3 too little clearance
    B  0 too much tilt and too little clearance
    ? 30 unknown ground under a foot or the belly

    best site: 5,2
    nearest unsafe cell: 5,0 (squared distance 4)

    """

  with_tool(() => {
    expect run_command("field lander") == CommandResult { stdout: expected }
    expect run_command("- lander", input: field) == CommandResult { stdout: expected }
  })
}

const readme: [u8] = embed "../README.md"
const example_terrain: [u8] = embed "../examples/crater.txt"
const example_lander: [u8] = embed "../examples/lander.json"
const example_onboard: [u8] = embed "../examples/onboard.txt"

test "README.md shows what its examples print" with scenarios {
  with_tool(() => {
    scenarios.write_file("field", example_terrain)
    scenarios.write_file("lander", example_lander)
    scenarios.write_file("onboard", example_onboard)
    outcome = run_command(
      each(
        "field lander",
        "field lander --site 33,6",
        "field lander --onboard onboard --scale 2 --chosen 24,10",
      )
    )
    indented =
      outcome.stdout.lines().map(line => if line.is_empty() { "\n" } else { "    {line}\n" })
    expect outcome.stderr == "" and readme.contains(indented.join(""))
  })
}

test "the map, its legend and the best site match a slow model's" (seed: u64) with scenarios {
  sample = model.Case.new(seed)
  expected = sample.expected_report()
  with_tool(() => {
    scenarios.write_file("lander", sample.lander_file())
    expect run_command("- lander", input: sample.terrain_file()) == CommandResult {
      stdout: expected,
      exit_code: if expected.ends_with("best site: none\n") { 1 } else { 0 },
    }
  })
}

test "the last of 360 headings counts" with scenarios {
  headings = List.filled(359, heading("level", diamond)) + [heading("north", square)]
  with_tool(() => {
    scenarios.write_file(
      "lander",
      sample_lander.file(:strict, unit_square, headings, shared_belly: true),
    )
    expect run_command("- lander", input: "0 0 0\n0 0 0\n0 0 0\n").stdout.starts_with("???\n?.?\n")
    expect run_command("- lander", input: "21 0 0\n0 0 0\n0 0 0\n").stdout.starts_with("???\n?T?\n")
  })
}

const long_belly = "[[-3, -1], [3, -1], [3, 1], [-3, 1]]"
const feet_at_0 = "[[-4, -2], [4, -2], [4, 2], [-4, 2]]"
const feet_at_90 = "[[2, -4], [2, 4], [-2, 4], [-2, -4]]"
const at_0 = heading("0", feet_at_0)
const at_90 = heading("90", feet_at_90)
const turned_at_90 = heading("90", feet_at_90, own_belly: "[[1, -3], [1, 3], [-1, 3], [-1, -3]]")

// From the middle of this field, the boulder is under the long belly only at heading 90.
fn run_by_boulder(lander_text: Str, options: Str = "--site 4,4") -> CommandResult {
  level = "0 0 0 0 0 0 0 0 0\n"
  scenarios.write_file("lander", lander_text)
  run_command("- lander {options}", input: level + "0 0 0 0 45 0 0 0 0\n" + level.repeat(7))
}

test "one outline doesn't silently stand for two headings" with scenarios {
  with_tool(() => {
    expect run_by_boulder(sample_lander.file(:lenient, long_belly, [at_0, at_90])) == refused(
      `lander: "headings[1].belly": is needed, since an earlier heading relies on the top outline, which is never turned; give each heading its own outline, or set shared_belly to true if the top one covers the belly at every heading that has none`
    )
  })
}

test "the refusal names the second heading that relies on the top outline" with scenarios {
  headings = [turned_at_90, at_0, heading("180", feet_at_0)]
  file = sample_lander.file(:lenient, long_belly, headings, shared_belly: false)
  with_tool(() => {
    outcome = run_by_boulder(file, "")
    expect outcome.exit_code == 2 and outcome.stdout == ""
    expect outcome.stderr.contains("headings[2].belly")
  })
}

test "a heading's own outline finds the boulder, even with shared_belly" with scenarios {
  expected = """
    site 4,4: too little clearance
    heading "0"
      on all four feet: height = 0 dx + 0 dy + 0
        tilt 0.0000, at most 1/5: passes
        clearance 50.0000 over 1,3, at least 10: passes
    heading "90"
      on all four feet: height = 0 dx + 0 dy + 0
        tilt 0.0000, at most 1/5: passes
        clearance 5.0000 over 4,1, at least 10: FAILS

    """

  shared_belly = each(none, some(true))
  file = sample_lander.file(:lenient, long_belly, [at_0, turned_at_90], shared_belly)
  with_tool(() => {
    expect run_by_boulder(file) == CommandResult { exit_code: 1, stdout: expected }
  })
}

test "with shared_belly, one outline serves both headings" with scenarios {
  expected = """
    site 4,4: safe
    heading "0"
      on all four feet: height = 0 dx + 0 dy + 0
        tilt 0.0000, at most 1/5: passes
        clearance 50.0000 over 3,3, at least 10: passes
    heading "90"
      on all four feet: height = 0 dx + 0 dy + 0
        tilt 0.0000, at most 1/5: passes
        clearance 50.0000 over 3,3, at least 10: passes

    """

  file = sample_lander.file(:lenient, square, [at_0, at_90], shared_belly: true)
  with_tool(() => {
    expect run_by_boulder(file) == CommandResult { stdout: expected }
  })
}

test "exits with 1 if no site is safe" with scenarios {
  with_tool(() => {
    outcome = run_command("- lander", input: "0 0\n")
    expect outcome.exit_code == 1 and outcome.stdout.starts_with("??\n\n. 0 safe\n")
    expect outcome.stdout.ends_with("\n\nbest site: none\n")
  })
}

test "--site explains one site, and its exit code is that site's" with scenarios {
  with_tool(() => {
    safe = run_command("field lander --site 8,1")
    expect safe.exit_code == 0 and safe.stdout.starts_with("site 8,1: safe\n")
    tilted = run_command("field lander --site 1,3")
    expect tilted.exit_code == 1 and tilted.stdout.starts_with("site 1,3: too much tilt\n")
    expect run_command("field lander --site 9,5").exit_code == 1
  })
}

test "--site prints the model's working" (seed: u64, column: u8, row: u8) with scenarios {
  sample = model.Case.new(seed)
  (x, y) = (Int(column) % sample.size().0, Int(row) % sample.size().1)
  expected = sample.expected_working(x, y)
  with_tool(() => {
    scenarios.write_file("lander", sample.lander_file())
    expect run_command("- lander --site {x},{y}", input: sample.terrain_file()) == CommandResult {
      stdout: expected,
      exit_code: if expected.contains(": safe\n") { 0 } else { 1 },
    }
  })
}
