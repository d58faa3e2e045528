// What --onboard prints, and its exit code.
import server/scenarios { CommandResult }
import ../comparison_model { Trial }
import ../main { rocky_field, run_on_survey, run_onboard, with_tool }

test "each miss shows its reason, and the onboard map's reasons aren't compared" with scenarios {
  survey = """
    0 0 0 0 0 0 0 0 -9999 0 0 0 0 0
    0 0 0 0 0 0 0 0 0 0 0 0 0 0
    0 0 0 0 0 0 0 0 0 0 0 0 0 0
    0 0 0 45 0 0 0 0 0 0 0 0 0 0
    0 0 0 0 0 0 0 0 0 0 0 0 0 0
    0 0 0 0 0 0 0 0 0 0 200 0 0 0
    0 0 0 0 0 0 0 0 0 0 0 200 0 0
    0 0 0 0 0 0 0 0 0 0 0 0 0 0

    """

  onboard_map =
    "XXXXXXXXXXXXXX\r\nX..........CB?\r\n" + "X............?\r\n".repeat(5) + "TTTTTTTTTTTTTT\r\n"
  expected = """
    xxxxxxxxxxxxxx
    x......???.FFx
    x.TCT........x
    x.CCC........x
    x.TCT....TCT.x
    x........CBCTx
    x........TCBCx
    xxxxxxxxxxxxxx

    .  47 safe, and accepted
    x  40 unsafe, and rejected
    -   0 safe, but rejected with an unsafe site
    F   2 false alarm
    T   8 missed: too much tilt
    C  10 missed: too little clearance
    B   2 missed: too much tilt and too little clearance
    ?   3 missed: unknown ground under a foot or the belly

    best site: 11,2
    nearest unsafe cell: 11,0 (squared distance 4)
    worst miss: 3,3 (too little clearance, squared distance 9)
    chosen site: 4,2 (too much tilt)

    """

  with_tool(() => {
    expect run_onboard(survey, onboard_map, "--chosen 4,2 --no-data -9999")
      == CommandResult { exit_code: 1, stdout: expected }
  })
}

test "a rejected cell is a false alarm only if all of its sites are safe" with scenarios {
  expected = """
    xxxxxxxxxxxxxx
    x------------x
    x-xxx--------x
    x-xxx-...FFF-x
    x-xxx-...FFF-x
    x-----...FFF-x
    x------------x
    xxxxxxxxxxxxxx

    .   9 safe, and accepted
    x  49 unsafe, and rejected
    -  45 safe, but rejected with an unsafe site
    F   9 false alarm
    T   0 missed: too much tilt
    C   0 missed: too little clearance
    B   0 missed: too much tilt and too little clearance
    ?   0 missed: unknown ground under a foot or the belly

    best site: 7,3
    nearest unsafe cell: 4,3 (squared distance 9)
    worst miss: none

    """

  with_tool(() => {
    expect run_onboard(rocky_field, "XXXXX\nXX.XX\nXXXXX", "--scale 3")
      == CommandResult { stdout: expected }
  })
}

test "an unsafe chosen site fails, even with no miss" with scenarios {
  expected = """
    xxxxxxxxxxxxxx
    x------------x
    x-xxx-......-x
    x-xxx-......-x
    x-xxx-......-x
    x-----......-x
    x------------x
    xxxxxxxxxxxxxx

    .  24 safe, and accepted
    x  49 unsafe, and rejected
    -  39 safe, but rejected with an unsafe site
    F   0 false alarm
    T   0 missed: too much tilt
    C   0 missed: too little clearance
    B   0 missed: too much tilt and too little clearance
    ?   0 missed: unknown ground under a foot or the belly

    best site: 7,3
    nearest unsafe cell: 4,3 (squared distance 9)
    worst miss: none
    chosen site: 3,3 (too little clearance)

    """

  with_tool(() => {
    expect run_onboard(
      rocky_field,
      "XXXXXXX\nXXX...X\nXXX...X\nXXXXXXX\n",
      "--scale 2 --chosen 3,3",
    ) == CommandResult { exit_code: 1, stdout: expected }
  })
}

test "a safe chosen site passes, even if the onboard map rejects it" with scenarios {
  with_tool(() => {
    outcome = run_onboard(rocky_field, "X", "--scale 14 --chosen 6,4")
    expect outcome.exit_code == 0
    expect outcome.stdout.ends_with("\nchosen site: 6,4 (safe, squared distance 4)\n")
  })
}

test "accepting unknown ground is a miss, and the overhang counts for nothing" with scenarios {
  expected = """
    ?????????
    ?.......?
    ?.......?
    ?.......?
    x---....?
    xxxx?????

    . 25 safe, and accepted
    x  5 unsafe, and rejected
    -  3 safe, but rejected with an unsafe site
    F  0 false alarm
    T  0 missed: too much tilt
    C  0 missed: too little clearance
    B  0 missed: too much tilt and too little clearance
    ? 21 missed: unknown ground under a foot or the belly

    best site: 2,2
    nearest unsafe cell: 0,2 (squared distance 4)
    worst miss: 0,0 (unknown ground under a foot or the belly, squared distance 1)
    chosen site: 4,2 (safe, squared distance 4)

    """

  with_tool(() => {
    expect run_onboard("0 0 0 0 0 0 0 0 0\n".repeat(6), "...\nX..\n", "--scale 4 --chosen 4,2")
      == CommandResult { exit_code: 1, stdout: expected }
  })
}

test "an onboard map passes if it rejects everything, even when no site is safe" with scenarios {
  expected = """
    xx
    xx

    . 0 safe, and accepted
    x 4 unsafe, and rejected
    - 0 safe, but rejected with an unsafe site
    F 0 false alarm
    T 0 missed: too much tilt
    C 0 missed: too little clearance
    B 0 missed: too much tilt and too little clearance
    ? 0 missed: unknown ground under a foot or the belly

    best site: none
    worst miss: none

    """

  with_tool(() => {
    expect run_onboard("0 0\n0 0\n", "X\n", "--scale 1000") == CommandResult { stdout: expected }
  })
}

fn run_trial(trial: Trial) -> CommandResult {
  chosen = if trial.chosen is some((x, y)) { "--chosen {x},{y}" } else { "" }
  run_onboard(trial.survey, trial.cells.join("\n"), "--scale {trial.scale} {chosen}")
}

test "the comparison and its exit code match a slow model's" (seed: u64) with scenarios {
  trial = Trial.new(seed)
  with_tool(() => {
    (stdout, exit_code) = trial.expected(run_on_survey(trial.survey, "").stdout)
    expect run_trial(trial) == CommandResult { stdout, exit_code }
  })
}

test "the random comparisons reach every symbol, and pass as well as fail" with scenarios {
  with_tool(() => {
    outcomes = List.filled_by(100, seed => run_trial(Trial.new(u64(seed))))
    maps = outcomes.map(outcome => outcome.stdout.cut_text("\n\n").0)
    for symbol in ".x-FTCB?".bytes { expect maps.count(map => map.bytes.has(symbol)) >= 3 }
    expect 10 <= outcomes.count(outcome => outcome.exit_code == 0) <= 90
  })
}
