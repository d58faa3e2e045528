// Which files serve as an onboard map.
import server/scenarios { CommandResult, run_command }
import ../main { refused, rocky_field, run_on_survey, run_onboard, with_tool }
import ../model
import ../sample_lander { heading, unit_square }

test "a saved report serves as an onboard map, and passes" with scenarios {
  expected = """
    xxxxxxxxxxxxxx
    x............x
    x.xxx........x
    x.xxx........x
    x.xxx........x
    x............x
    x............x
    xxxxxxxxxxxxxx

    .  63 safe, and accepted
    x  49 unsafe, and rejected
    -   0 safe, but rejected with an unsafe site
    F   0 false alarm
    T   0 missed: too much tilt
    C   0 missed: too little clearance
    B   0 missed: too much tilt and too little clearance
    ?   0 missed: unknown ground under a foot or the belly

    best site: 7,3
    nearest unsafe cell: 4,3 (squared distance 9)
    worst miss: none
    chosen site: 8,3 (safe, squared distance 9)

    """

  with_tool(() => {
    saved = run_on_survey(rocky_field, "").stdout
    expect run_onboard(rocky_field, saved, "--chosen 8,3") == CommandResult { stdout: expected }
  })
}

test "a saved report serves even if its nearest unsafe cell is off the map" with scenarios {
  file = sample_lander.file(:lenient, unit_square, [heading("0", unit_square)])
  with_tool(() => {
    scenarios.write_file("lander", file)
    saved = run_command("- lander", input: "0 0\n0 0\n").stdout
    expect saved.contains("nearest unsafe cell: -1,0 ")
    scenarios.write_file("onboard", saved)
    expect run_command("- lander --onboard onboard", input: "0 0\n0 0\n").exit_code == 0
  })
}

test "a saved report serves with CR LF at the end of each line" with scenarios {
  saved = """
    ...?
    ...?
    ...?
    ????

    .  9 safe
    T  0 too much tilt
    C  0 too little clearance
    B  0 too much tilt and too little clearance
    ?  7 unknown ground under a foot or the belly

    best site: 1,1
    nearest unsafe cell: -1,1 (squared distance 4)

    """

  expected = """
    ...x
    ...x
    ...x
    xxxx

    .  9 safe, and accepted
    x  7 unsafe, and rejected
    -  0 safe, but rejected with an unsafe site
    F  0 false alarm
    T  0 missed: too much tilt
    C  0 missed: too little clearance
    B  0 missed: too much tilt and too little clearance
    ?  0 missed: unknown ground under a foot or the belly

    best site: 1,1
    nearest unsafe cell: -1,1 (squared distance 4)
    worst miss: none

    """

  file = sample_lander.file(:lenient, unit_square, [heading("0", unit_square)])
  with_tool(() => {
    scenarios.write_file("field", "0 0 0 0\n".repeat(4))
    scenarios.write_file("lander", file)
    scenarios.write_file("onboard", saved.replace("\n", "\r\n"))
    expect run_command("field lander --onboard onboard") == CommandResult { stdout: expected }
  })
}

test "every saved usual report serves as an onboard map, and no other answer does" (seed: u64)
    with scenarios {
  sample = model.Case.new(seed)
  (width, height) = sample.size()
  with_tool(() => {
    scenarios.write_file("field", sample.terrain_file())
    scenarios.write_file("lander", sample.lander_file())
    usual = run_command("field lander").stdout
    scenarios.write_file("onboard", usual)
    score = run_command("field lander --onboard onboard")
    expect score.exit_code == 0 and score.stderr == ""

    // With every site accepted, the comparison's marks are all characters of an onboard map.
    scenarios.write_file("onboard", (".".repeat(width) + "\n").repeat(height))
    compared = run_command("field lander --onboard onboard").stdout
    explained = run_command("field lander --site 0,0").stdout
    for other in [compared, explained, usual + usual, usual + explained] {
      scenarios.write_file("onboard", other)
      outcome = run_command("field lander --onboard onboard")
      expect outcome.exit_code == 2 and outcome.stdout == ""
    }
  })
}

test "a bad onboard file is refused by name, with the size expected or the place" with scenarios {
  with_tool(() => {
    expect run_onboard(rocky_field, "XXXX\nXX.X\n", "--scale 3")
      == refused("onboard.txt: expected a map 5 wide and 3 high, but line 1 is 4 wide")
    expect run_onboard(rocky_field, "XXXXX\nXX0XX\nXXXXX\n", "--scale 3")
      == refused("onboard.txt: line 2, column 3: expected one of . X T C B ?")
    expect run_command("field lander --onboard nowhere")
      == refused("nowhere: no such file or folder")
  })
}

const not_summary =
  "after the empty line that ends the map, expected only the usual report's legend and best site"

test "a second map in an onboard file isn't passed over" with scenarios {
  survey = "0 0 0\n0 45 0\n0 0 0\n"
  failing = "XXX\nX.X\nXXX\n"
  with_tool(() => {
    expect run_onboard(survey, "XXX\nXXX\nXXX\n\n{failing}")
      == refused("onboard.txt: line 5: {not_summary}")
    saved = run_on_survey(survey, "").stdout
    expect run_onboard(survey, "{saved}\n{failing}")
      == refused("onboard.txt: line 13: {not_summary}")
  })
}

test "a failing comparison doesn't pass as an onboard map" with scenarios {
  survey = "0 0 0\n0 45 0\n0 0 0\n"
  with_tool(() => {
    failed = run_onboard(survey, "...\n...\n...\n")
    expect failed.exit_code == 1 and failed.stdout.starts_with("???\n?C?\n???\n\n")
    expect run_onboard(survey, failed.stdout) == refused("onboard.txt: line 5: {not_summary}")
  })
}
