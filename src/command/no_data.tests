// Gaps in a survey that --no-data names.
import random
import server/scenarios { CommandResult, run_command }
import ../main { refused, run_on_survey, survey_of, with_tool }
import ../model
import ./numerals { Numeral }

test "a gap in the survey isn't the best site" with scenarios {
  expected = """
    ?????????
    ??????..?
    ??????..?
    ??????..?
    ?????????

    .  6 safe
    T  0 too much tilt
    C  0 too little clearance
    B  0 too much tilt and too little clearance
    ? 39 unknown ground under a foot or the belly

    best site: 6,1
    nearest unsafe cell: 5,1 (squared distance 1)

    """

  survey = "-9999 -9999 -9999 -9999 -9999 0 0 0 0\n".repeat(5)
  with_tool(() => {
    expect run_on_survey(survey, "--no-data -9999") == CommandResult { stdout: expected }
  })
}

test "without --no-data, no number is special" with scenarios {
  row = "{each(-9999, -32768, 0, -1_000_000_000)} ".repeat(3) + "\n"
  with_tool(() => {
    expect run_on_survey(row.repeat(3), "").stdout.starts_with("???\n?.?\n")
  })
}

test "every --no-data counts, however the terrain spells it" with scenarios {
  expected = """
    site 1,1: unknown ground under a foot or the belly
    heading "0"
      unknown ground under the foot at 0,0
      unknown ground under the foot at 2,2

    """

  options = "--no-data -9999 --site 1,1 --no-data -2147483648"
  with_tool(() => {
    expect run_on_survey("-2147483648 0 0\n0 0 0\n0 0 -09999\n", options)
      == CommandResult { exit_code: 1, stdout: expected }
  })
}

test "--no-data lets in no other number that's out of range" with scenarios {
  with_tool(() => {
    expect run_on_survey("0 0 0\n0 -2147483648 -2147483647\n0 0 0\n", "--no-data -2147483648")
      == refused("-: line 2, value 3: expected ? or a whole number from -1000000000 to 1000000000")
  })
}

test "--no-data takes up to 18 digits, with either sign" with scenarios {
  number = each("", "+", "-") + "9".repeat(18)
  with_tool(() => {
    outcome = run_on_survey("0 0 0\n0 {number} 0\n0 0 0\n", "--no-data {number}")
    expect outcome.exit_code == 1 and outcome.stdout.starts_with("???\n???\n")
  })
}

type WholeNoData = Int where -999_999_999_999_999_999 <= it <= 999_999_999_999_999_999

// One no-data number is a height on the map, and each of the map's own gaps takes any of them.
test "--no-data gives exactly the answer for ? in those cells" (
  seed: u64,
  others: List<WholeNoData>,
) with scenarios {
  sample = model.Case.new(seed)
  var rng = random.new(seed), marked = "", by_hand = ""
  heights = sample.terrain_file().words().filter_map(word => word.to_int())
  numbers = [heights[rng.below(heights.size)]] + others.map(number => Int(number))
  for line in sample.terrain_file().lines() {
    for word in line.words() {
      number = word.to_int() else numbers[rng.below(numbers.size)]
      numeral = Numeral { is_negative: number < 0, whole: number.abs(), billionths: 0 }
      marked.add("{numeral.spelled(edit rng, allows_point: false)} ")
      by_hand.add(if numbers.has(number) { "? " } else { "{word} " })
    }

    marked.add("\n")
    by_hand.add("\n")
  }

  options = numbers.map(number => " --no-data {number}").join("")
  site = " --site {rng.below(sample.size().0)},{rng.below(sample.size().1)}"
  with_tool(() => {
    scenarios.write_file("lander", sample.lander_file())
    for command in ["- lander", "- lander{site}"] {
      expected = run_command(command, input: by_hand)
      expect expected.stderr == "" and run_command(command + options, input: marked) == expected
    }
  })
}

test "--no-data matches the value in the file, and not the multiplied one" with scenarios {
  expected = """
    ???????????
    ????.....??
    ????......?
    ????......?
    ?.........?
    ?........??
    ???????????

    . 34 safe
    T  0 too much tilt
    C  0 too little clearance
    B  0 too much tilt and too little clearance
    ? 43 unknown ground under a foot or the belly

    best site: 6,3
    nearest unsafe cell: 3,3 (squared distance 9)

    """

  gaps = [(10, 0, "-2147483648.0"), (2, 2, "-9999.000"), (10, 6, "-9999")]
  options = "--height-unit 1000 --no-data -9999 --no-data -2147483648"
  with_tool(() => {
    expect run_on_survey(survey_of(11, 7, "-9.999", gaps), options)
      == CommandResult { stdout: expected }
  })
}

test "a gap that's marked with a fraction can be named, and isn't the best site" with scenarios {
  expected = """
    ????????????
    ??????.....?
    ??????.....?
    ??????....??
    ????????????

    . 14 safe
    T  0 too much tilt
    C  0 too little clearance
    B  0 too much tilt and too little clearance
    ? 46 unknown ground under a foot or the belly

    best site: 7,2
    nearest unsafe cell: 5,2 (squared distance 4)

    """

  row = "-9999.9 ".repeat(5) + "-9999 ".repeat(6)
  survey = row.replace_first("-9999.9", "-09999.900")
    + "-9999\n"
    + "{row}-9999\n".repeat(3)
    + "{row}-999.9995\n"
  with_tool(() => {
    expect run_on_survey(survey, "--no-data -9999.9 --height-unit 1000 --no-data -999.99950")
      == CommandResult { stdout: expected }
  })
}

test "--no-data takes 18 digits before its point, and nine after" with scenarios {
  number = each("", "+", "-", "-00") + "9".repeat(18) + "." + "9".repeat(9)
  with_tool(() => {
    outcome = run_on_survey("0 0 0\n0 {number} 0\n0 0 0\n", "--no-data {number} --height-unit 1")
    expect outcome.exit_code == 1 and outcome.stdout.starts_with("???\n???\n")
  })
}

test "without --height-unit, a --no-data number can't have a point" with scenarios {
  with_tool(() => {
    expect run_on_survey("0\n", "--no-data 7 --no-data {each("-9999.9", "-9999.0")} --no-data 8")
      == refused("--no-data can have a point only with --height-unit (see --help)")
  })
}

test "with --height-unit, a malformed --no-data is refused with what was expected" with scenarios {
  value = each(
    ".5",
    "-.5",
    "5.",
    "4,5",
    "4.5e-2",
    "1.2.3",
    "1.-5",
    "1.0000000000",
    "1000000000000000000",
    "-1000000000000000000.5",
    "-9223372036854775808.0",
  )

  with_tool(() => {
    expect run_on_survey("0\n", "--height-unit 1000 --no-data {value}") == refused(
      "--no-data must be a number of up to 18 digits, and with --height-unit, 1 to 9 more after any point (see --help)"
    )
  })
}

// A number that isn't the marker has to be read, or refused, just as it is without --no-data.
test "whatever number marks a gap can be named, and matches no other" (
  drawn: Numeral,
  places: u8,
  seed: u64,
) with scenarios {
  var rng = random.new(seed)
  last_place = 10.pow(Int(places) % 10)
  marker = Numeral { ..drawn, billionths: drawn.billionths / last_place * last_place }
  neighbors = [
    marker,
    Numeral { ..marker, is_negative: not marker.is_negative },
    Numeral { ..marker, whole: marker.whole / 10 },
    Numeral { ..marker, billionths: 0 },
    Numeral { ..marker, billionths: marker.billionths / 10 },
    Numeral { ..marker, billionths: (marker.billionths + 1) % 1_000_000_000 },
  ]

  unit = "--height-unit {10.pow(rng.below(7))}"
  named = "--no-data {marker.spelled(edit rng)}"
  options = if rng.below(2) == 0 { "{unit} {named}" } else { "{named} {unit}" }
  with_tool(() => {
    for number in neighbors {
      word = number.spelled(edit rng)
      by_hand = if number.value() == marker.value() { "?" } else { word }
      expect run_on_survey(survey_of(3, 3, "0", [(1, 1, word)]), options)
        == run_on_survey(survey_of(3, 3, "0", [(1, 1, by_hand)]), unit)
    }
  })
}
