// Runs the real main on a simulated machine, for the tests in command/.
import server/scenarios { CommandResult, run_command }
import ./sample_lander { heading, square, unit_square }

pub const small_lander = sample_lander.file(:strict, unit_square, [heading("north", square)])

pub const field = """
  0 0  0 0 0 0 0 0 0 0
  0 0  0 0 0 0 0 0 0 0
  0 0 90 0 0 0 0 0 0 0
  0 0  0 0 0 0 0 0 0 0
  0 0  0 0 0 0 0 0 0 0
  0 0  0 0 0 0 0 0 ? 0
  """

// Level ground, with a rock at 3,3.
pub const rocky_field = "0 0 0 0 0 0 0 0 0 0 0 0 0 0\n".repeat(3)
  + "0 0 0 45 0 0 0 0 0 0 0 0 0 0\n"
  + "0 0 0 0 0 0 0 0 0 0 0 0 0 0\n".repeat(4)

// The machine starts with the files `field` and `lander`, which a test may replace.
pub fn with_tool(scene: fn()) {
  scenarios.run(main, autostart: false, files: [("field", field), ("lander", small_lander)], scene)
}

pub fn refused(message: Str) -> CommandResult {
  CommandResult { exit_code: 2, stderr: "footpad: {message}\n" }
}

// The lander stands on the corners of its 3 by 3 belly.
pub fn run_on_survey(survey: Str, options: Str) -> CommandResult {
  scenarios.write_file("lander", sample_lander.file(:lenient, square, [heading("0", square)]))
  run_command("- lander {options}", input: survey)
}

// Scores an onboard map, with the same lander as `run_on_survey`.
pub fn run_onboard(survey: Str, onboard_map: Str, options: Str = "") -> CommandResult {
  scenarios.write_file("onboard.txt", onboard_map)
  run_on_survey(survey, "--onboard onboard.txt {options}")
}

// Level ground, apart from the cells that are listed by column and row.
pub fn survey_of(width: Size, height: Size, level: Str, others: [(Int, Int, Str)]) -> Text {
  var cells = List.filled(height, List<Text>.filled(width, level))
  for (x, y, word) in others { cells[y][x] = word }
  cells.map(row => row.join(" ") + "\n").join("")
}
