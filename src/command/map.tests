// The usual report, and its exit code.
import server/scenarios { CommandResult, run_command }
import ../main { field, with_tool }
import ../model
import ../sample_lander { diamond, heading, square, unit_square }

test "prints the map, its legend and the best site" with scenarios {
  expected = """
    ??????????
    ?TCT.....?
    ?CC......?
    ?T.T.....?
    ?......???
    ??????????

    . 23 safe
    T  4 too much tilt
    C  3 too little clearance
    B  0 too much tilt and too little clearance
    ? 30 unknown ground under a foot or the belly

    best site: 5,2
    nearest unsafe cell: 5,0 (squared distance 4)

    """

  with_tool(() => {
    expect run_command("field lander") == CommandResult { stdout: expected }
    expect run_command("- lander", input: field) == CommandResult { stdout: expected }
  })
}

test "exits with 1 if no site is safe" with scenarios {
  with_tool(() => {
    outcome = run_command("- lander", input: "0 0\n")
    expect outcome.exit_code == 1 and outcome.stdout.starts_with("??\n\n. 0 safe\n")
    expect outcome.stdout.ends_with("\n\nbest site: none\n")
  })
}

test "the last of 360 headings counts" with scenarios {
  headings = List.filled(359, heading("level", diamond)) + [heading("north", square)]
  with_tool(() => {
    scenarios.write_file(
      "lander",
      sample_lander.file(:strict, unit_square, headings, shared_belly: true),
    )
    expect run_command("- lander", input: "0 0 0\n0 0 0\n0 0 0\n").stdout.starts_with("???\n?.?\n")
    expect run_command("- lander", input: "21 0 0\n0 0 0\n0 0 0\n").stdout.starts_with("???\n?T?\n")
  })
}

test "the map, its legend and the best site match a slow model's" (seed: u64) with scenarios {
  sample = model.Case.new(seed)
  expected = sample.expected_report()
  with_tool(() => {
    scenarios.write_file("lander", sample.lander_file())
    expect run_command("- lander", input: sample.terrain_file()) == CommandResult {
      stdout: expected,
      exit_code: if expected.ends_with("best site: none\n") { 1 } else { 0 },
    }
  })
}
