// Which outline a heading uses, when the lander's belly isn't round.
import server/scenarios { CommandResult, run_command }
import ../main { refused, with_tool }
import ../sample_lander { heading, square }

const long_belly = "[[-3, -1], [3, -1], [3, 1], [-3, 1]]"
const feet_at_0 = "[[-4, -2], [4, -2], [4, 2], [-4, 2]]"
const feet_at_90 = "[[2, -4], [2, 4], [-2, 4], [-2, -4]]"
const at_0 = heading("0", feet_at_0)
const at_90 = heading("90", feet_at_90)
const turned_at_90 = heading("90", feet_at_90, own_belly: "[[1, -3], [1, 3], [-1, 3], [-1, -3]]")

// From the middle of this field, the boulder is under the long belly only at heading 90.
fn run_by_boulder(lander_text: Str, options: Str = "--site 4,4") -> CommandResult {
  level = "0 0 0 0 0 0 0 0 0\n"
  scenarios.write_file("lander", lander_text)
  run_command("- lander {options}", input: level + "0 0 0 0 45 0 0 0 0\n" + level.repeat(7))
}

test "one outline doesn't silently stand for two headings" with scenarios {
  with_tool(() => {
    expect run_by_boulder(sample_lander.file(:lenient, long_belly, [at_0, at_90])) == refused(
      `lander: "headings[1].belly": is needed, since an earlier heading relies on the top outline, which is never turned; give each heading its own outline, or set shared_belly to true if the top one covers the belly at every heading that has none`
    )
  })
}

test "the refusal names the second heading that relies on the top outline" with scenarios {
  headings = [turned_at_90, at_0, heading("180", feet_at_0)]
  file = sample_lander.file(:lenient, long_belly, headings, shared_belly: false)
  with_tool(() => {
    outcome = run_by_boulder(file, "")
    expect outcome.exit_code == 2 and outcome.stdout == ""
    expect outcome.stderr.contains("headings[2].belly")
  })
}

test "a heading's own outline finds the boulder, even with shared_belly" with scenarios {
  expected = """
    site 4,4: too little clearance
    heading "0"
      on all four feet: height = 0 dx + 0 dy + 0
        tilt 0.0000, at most 1/5: passes
        clearance 50.0000 over 1,3, at least 10: passes
    heading "90"
      on all four feet: height = 0 dx + 0 dy + 0
        tilt 0.0000, at most 1/5: passes
        clearance 5.0000 over 4,1, at least 10: FAILS

    """

  shared_belly = each(none, some(true))
  file = sample_lander.file(:lenient, long_belly, [at_0, turned_at_90], shared_belly)
  with_tool(() => {
    expect run_by_boulder(file) == CommandResult { exit_code: 1, stdout: expected }
  })
}

test "with shared_belly, one outline serves both headings" with scenarios {
  expected = """
    site 4,4: safe
    heading "0"
      on all four feet: height = 0 dx + 0 dy + 0
        tilt 0.0000, at most 1/5: passes
        clearance 50.0000 over 3,3, at least 10: passes
    heading "90"
      on all four feet: height = 0 dx + 0 dy + 0
        tilt 0.0000, at most 1/5: passes
        clearance 50.0000 over 3,3, at least 10: passes

    """

  file = sample_lander.file(:lenient, square, [at_0, at_90], shared_belly: true)
  with_tool(() => {
    expect run_by_boulder(file) == CommandResult { stdout: expected }
  })
}
