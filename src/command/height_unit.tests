// Surveys in their own unit, which --height-unit gives.
import random
import server/scenarios { CommandResult, run_command }
import ../main { refused, run_on_survey, run_onboard, survey_of, with_tool }
import ../model
import ./numerals { Numeral }

test "in meters, a rock that's exactly at the limit passes, and a millimeter more fails"
    with scenarios {
  expected = """
    ?????????????
    ?...........?
    ?.......TCT.?
    ?.......CCC.?
    ?.......TCT.?
    ?...........?
    ?????????????

    . 46 safe
    T  4 too much tilt
    C  5 too little clearance
    B  0 too much tilt and too little clearance
    ? 36 unknown ground under a foot or the belly

    best site: 3,3
    nearest unsafe cell: 0,3 (squared distance 9)

    """

  survey = survey_of(13, 7, "1.001", [(0, 0, "+01.0010"), (3, 3, "1.041"), (9, 3, "1.042000000")])
  with_tool(() => {
    expect run_on_survey(survey, "--height-unit 1000") == CommandResult { stdout: expected }
  })
}

test "a unit needn't be a power of ten" with scenarios {
  expected = """
    ?????????
    ?.......?
    ?.TCT...?
    ?.CCC...?
    ?.TCT...?
    ?......??
    ?????????

    . 25 safe
    T  4 too much tilt
    C  5 too little clearance
    B  0 too much tilt and too little clearance
    ? 29 unknown ground under a foot or the belly

    best site: 6,2
    nearest unsafe cell: 4,2 (squared distance 4)

    """

  survey = survey_of(9, 7, "-2", [(8, 0, "-2.0"), (3, 3, "-1.91"), (8, 6, "?")])
  with_tool(() => {
    expect run_on_survey(survey, "--height-unit 500") == CommandResult { stdout: expected }
  })
}

test "--site shows its working in the lander's unit" with scenarios {
  expected = """
    site 1,1: too much tilt
    heading "0"
      on all four feet: height = (45 dx + 20 dy - 25) / 2
        tilt 0.2463, at most 1/5: FAILS
        clearance 22.5000 over 1,1, at least 10: passes

    """

  survey = "-0.045 -0.02 0\n-0.030000 0.015 +0.01\n-0.025 -0.000 0.02\n"
  with_tool(() => {
    expect run_on_survey(survey, "--height-unit 1000 --site 1,1")
      == CommandResult { exit_code: 1, stdout: expected }
  })
}

test "an onboard map is scored against the multiplied heights" with scenarios {
  expected = """
    xxxxxxxxxxxx
    x----------x
    x-xxT.....-x
    x-xxC.....-x
    x-xxT.....-x
    x---......-x
    x----------x
    xxxxxxxxxxxx

    . 21 safe, and accepted
    x 42 unsafe, and rejected
    - 30 safe, but rejected with an unsafe site
    F  0 false alarm
    T  2 missed: too much tilt
    C  1 missed: too little clearance
    B  0 missed: too much tilt and too little clearance
    ?  0 missed: unknown ground under a foot or the belly

    best site: 7,3
    nearest unsafe cell: 4,3 (squared distance 9)
    worst miss: 4,2 (too much tilt, squared distance 1)
    chosen site: 7,3 (safe, squared distance 9)

    """

  survey = survey_of(12, 8, "0.00", [(3, 3, "4.5")])
  options = "--height-unit 10 --scale 2 --chosen 7,3"
  with_tool(() => {
    expect run_onboard(survey, "XXXXXX\nXX...X\nXX...X\nXXXXXX\n", options)
      == CommandResult { exit_code: 1, stdout: expected }
  })
}

test "a bad height in a unit is refused with its place, and what was expected" with scenarios {
  (survey, place) = each(
    ("1000000 -1000000.000 0\n0 0 1000000.001\n0 0 0\n", "line 2, value 3"),
    ("0 0 0\n0 0 0\n0 4.5e-2 0\n", "line 3, value 2"),
    ("0 0 0\n0 0.0404 0\n0 0 0\n", "line 2, value 2"),
  )

  with_tool(() => {
    expect run_on_survey(survey, "--height-unit 1000") == refused(
      "-: {place}: expected ? or a number in digits, with 1 to 9 of them after any point, that gives a whole number from -1000000000 to 1000000000 when multiplied by 1000"
    )
  })
}

test "without --height-unit, a point is refused" with scenarios {
  with_tool(() => {
    expect run_on_survey("0 0 0\n0 45.0 0\n0 0 0\n", "")
      == refused("-: line 2, value 2: expected ? or a whole number from -1000000000 to 1000000000")
  })
}

// Writes a height in a unit that divides a billion.
fn in_unit(height: Int, unit: Int, edit rng: random.Rng) -> Text {
  size = height.abs() * (1_000_000_000 / unit)
  (whole, billionths) = (size / 1_000_000_000, size % 1_000_000_000)
  Numeral { is_negative: height < 0, whole, billionths }.spelled(edit rng)
}

test "the same ground gets the same answer, whichever unit it's written in" (seed: u64)
    with scenarios {
  sample = model.Case.new(seed)
  var rng = random.new(seed), converted = ""
  unit = 2.pow(rng.below(7)) * 5.pow(rng.below(7))
  for line in sample.terrain_file().lines() {
    for word in line.words() {
      converted.add(
        if word.to_int() is some(height) { in_unit(height, unit, edit rng) } else { "?" }
      )
      converted.add(" ")
    }

    converted.add("\n")
  }

  site = "{rng.below(sample.size().0)},{rng.below(sample.size().1)}"
  with_tool(() => {
    scenarios.write_file("lander", sample.lander_file())
    scenarios.write_file("onboard", ".")
    for options in ["", " --site {site}", " --onboard onboard --scale 20 --chosen {site}"] {
      expected = run_command("- lander{options}", input: sample.terrain_file())
      expect expected.stderr == ""
      expect run_command("- lander{options} --height-unit {unit}", input: converted) == expected
    }
  })
}
