// What --site prints, and its exit code.
import server/scenarios { CommandResult, run_command }
import ../main { run_on_survey, survey_of, with_tool }
import ../model
import ../sample_lander { heading, square }

test "--site explains one site, and its exit code is that site's" with scenarios {
  with_tool(() => {
    safe = run_command("field lander --site 8,1")
    expect safe.exit_code == 0 and safe.stdout.starts_with("site 8,1: safe\n")
    tilted = run_command("field lander --site 1,3")
    expect tilted.exit_code == 1 and tilted.stdout.starts_with("site 1,3: too much tilt\n")
    expect run_command("field lander --site 9,5").exit_code == 1
  })
}

test "--site shows both ways to rest beside a pit, though only one fails" with scenarios {
  expected = """
    site 1,1: too much tilt
    heading "0"
      with the foot at 0,0 lifted: height = (-29 dx - 29 dy + 0) / 2
        tilt 0.2051, at most 1/5: FAILS
        clearance 30.0000 over 1,1, at least 10: passes
      with the foot at 2,2 lifted: height = 0 dx + 0 dy + 0
        tilt 0.0000, at most 1/5: passes
        clearance 30.0000 over 1,1, at least 10: passes

    """

  with_tool(() => {
    expect run_on_survey("0 0 0\n0 20 0\n0 0 -29\n", "--site 1,1")
      == CommandResult { exit_code: 1, stdout: expected }
  })
}

test "--site shows one heading's planes, even if another is over unknown ground" with scenarios {
  expected = """
    site 2,2: unknown ground under a foot or the belly
    heading "tripod"
      with the foot at 0,1 lifted: height = (-21 dx - 14 dy + 28) / 4
        tilt 0.0631, at most 1/5: passes
        clearance 48.2500 over 3,3, at least 10: passes
      with the foot at 4,1 lifted: height = (21 dx - 14 dy + 28) / 4
        tilt 0.0631, at most 1/5: passes
        clearance 48.2500 over 1,3, at least 10: passes
      with the foot at 2,4 lifted: height = 0 dx + 7 dy + 7
        tilt 0.0700, at most 1/5: passes
        clearance 50.0000 over 1,1, at least 10: passes
    heading "wide"
      unknown ground under the belly at 4,2

    """

  headings = [
    heading("tripod", "[[-2, -1], [2, -1], [0, 2], [0, 0]]"),
    heading("wide", square, own_belly: "[[-2, 0], [2, 0], [2, 1], [-2, 1]]"),
  ]

  with_tool(() => {
    scenarios.write_file("field", survey_of(5, 5, "0", [(2, 2, "7"), (4, 2, "?"), (0, 3, "?")]))
    scenarios.write_file("lander", sample_lander.file(:lenient, square, headings))
    expect run_command("field lander --site 2,2")
      == CommandResult { exit_code: 1, stdout: expected }
  })
}

test "--site prints the model's working" (seed: u64, column: u8, row: u8) with scenarios {
  sample = model.Case.new(seed)
  (x, y) = (Int(column) % sample.size().0, Int(row) % sample.size().1)
  expected = sample.expected_working(x, y)
  with_tool(() => {
    scenarios.write_file("lander", sample.lander_file())
    expect run_command("- lander --site {x},{y}", input: sample.terrain_file()) == CommandResult {
      stdout: expected,
      exit_code: if expected.contains(": safe\n") { 0 } else { 1 },
    }
  })
}
