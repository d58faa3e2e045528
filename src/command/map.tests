// The usual report, and its exit code.
import server/scenarios { CommandResult, run_command }
import ../main { field, survey_of, with_tool }
import ../model
import ../sample_lander { diamond, heading, square, unit_square }

test "prints the map, its legend and the best site" with scenarios {
  expected = """
    ??????????
    ?TCT.....?
    ?CC......?
    ?T.T.....?
    ?......???
    ??????????

    . 23 safe
    T  4 too much tilt
    C  3 too little clearance
    B  0 too much tilt and too little clearance
    ? 30 unknown ground under a foot or the belly

    best site: 5,2
    nearest unsafe cell: 5,0 (squared distance 4)

    """

  with_tool(() => {
    expect run_command("field lander") == CommandResult { stdout: expected }
    expect run_command("- lander", input: field) == CommandResult { stdout: expected }
  })
}

test "exits with 1 if no site is safe" with scenarios {
  with_tool(() => {
    outcome = run_command("- lander", input: "0 0\n")
    expect outcome.exit_code == 1 and outcome.stdout.starts_with("??\n\n. 0 safe\n")
    expect outcome.stdout.ends_with("\n\nbest site: none\n")
  })
}

const wide_square = "[[-2, -2], [2, -2], [2, 2], [-2, 2]]"

test "the reasons at different headings add up" with scenarios {
  expected = """
    ???????????????
    ???????????????
    ??T.T.T......??
    ??.CCCCC.....??
    ??TCCCBC.....??
    ??.CCCCC.....??
    ??T.T.T......??
    ???????????????
    ???????????????

    .  33 safe
    T   7 too much tilt
    C  14 too little clearance
    B   1 too much tilt and too little clearance
    ?  80 unknown ground under a foot or the belly

    best site: 10,4
    nearest unsafe cell: 7,4 (squared distance 9)

    """

  headings = [heading("0", wide_square), heading("45", "[[0, -2], [2, 0], [0, 2], [-2, 0]]")]
  survey = survey_of(15, 9, "0", [(4, 4, "90"), (6, 4, "45")])
  with_tool(() => {
    scenarios.write_file(
      "lander",
      sample_lander.file(:lenient, square, headings, shared_belly: true),
    )
    expect run_command("- lander", input: survey) == CommandResult { stdout: expected }
  })
}

test "a rock may stand in the notch of a concave outline" with scenarios {
  expected = """
    ???????
    ???????
    ??C.C??
    ??C.C??
    ??C.C??
    ???????
    ???????

    .  3 safe
    T  0 too much tilt
    C  6 too little clearance
    B  0 too much tilt and too little clearance
    ? 40 unknown ground under a foot or the belly

    best site: 3,2
    nearest unsafe cell: 2,2 (squared distance 1)

    """

  notched = "[[-2, -2], [-1, -2], [-1, 1], [1, 1], [1, -2], [2, -2], [2, 2], [-2, 2]]"
  with_tool(() => {
    scenarios.write_file("field", survey_of(7, 7, "0", [(3, 2, "41")]))
    scenarios.write_file("lander", sample_lander.file(:lenient, notched, [
      heading("0", wide_square),
    ]))
    expect run_command("field lander") == CommandResult { stdout: expected }
  })
}

test "the last of 360 headings counts" with scenarios {
  headings = List.filled(359, heading("level", diamond)) + [heading("north", square)]
  with_tool(() => {
    scenarios.write_file(
      "lander",
      sample_lander.file(:strict, unit_square, headings, shared_belly: true),
    )
    expect run_command("- lander", input: "0 0 0\n0 0 0\n0 0 0\n").stdout.starts_with("???\n?.?\n")
    expect run_command("- lander", input: "21 0 0\n0 0 0\n0 0 0\n").stdout.starts_with("???\n?T?\n")
  })
}

test "the map, its legend and the best site match a slow model's" (seed: u64) with scenarios {
  sample = model.Case.new(seed)
  expected = sample.expected_report()
  with_tool(() => {
    scenarios.write_file("lander", sample.lander_file())
    expect run_command("- lander", input: sample.terrain_file()) == CommandResult {
      stdout: expected,
      exit_code: if expected.ends_with("best site: none\n") { 1 } else { 0 },
    }
  })
}
