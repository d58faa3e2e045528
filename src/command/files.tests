// Terrain and lander files that are refused, and output that can't be written.
import server/scenarios { CommandResult, run_command, start_command }
import ../damage
import ../lander
import ../main { field, refused, run_on_survey, small_lander, with_tool }
import ../safety
import ../sample_lander { heading, square }
import ../terrain_reader

test "bad input prints no map, and names the file and the place" with scenarios {
  with_tool(() => {
    expect run_command("nowhere lander") == refused("nowhere: no such file or folder")
    expect run_command("field nowhere") == refused("nowhere: no such file or folder")
    expect run_command("- lander", input: "1 2\n3\n")
      == refused("-: line 2: this row's length is 1, but the first row's is 2")
    expect run_command("- lander", input: "# note\n") == refused("-: there are no heights")
    expect run_command("- lander", input: "1 2 3\r4 5 6\r") == refused(
      "-: line 1: has a carriage return or another line break inside it; end each line with LF or CR LF"
    )
    expect run_command("- lander", input: "1 2\n#N/A 4\n") == refused(
      "-: line 2: begins with neither a height nor a comment; write ? for unknown ground, or a space after a comment's #"
    )
    expect run_command("lander lander") == refused(
      "lander: line 1, value 1: expected ? or a whole number from -1000000000 to 1000000000"
    )
    scenarios.write_file("steep", small_lander.replace(`"run": 10`, `"run": 0`))
    expect run_command("field steep") == refused(`steep: "max_tilt.run": must be 1 to 1000000`)
    expect run_command("field").exit_code == 2
  })
}

const empty_cell = "is an empty cell; write ? for unknown ground"

test "a spreadsheet's empty row or column is refused with its place" with scenarios {
  with_tool(() => {
    expect run_on_survey("0\t0\t0\n\t\t\n0\t0\t0\n0\t0\t0\n", "--site 1,1")
      == refused("-: line 2, value 1: {empty_cell}")
    expect run_on_survey("# survey\n0\t0\t \t0\n0\t0\t\t0\n0\t0\t\t0\n", "")
      == refused("-: line 2, value 3: {empty_cell}")
  })
}

test "a height that would need rounding is reported before a later empty cell" with scenarios {
  with_tool(() => {
    outcome = run_on_survey("0\t0\t0\t0\n0\t0.0455\t\t0\n0\t0\t0\t0\n", "--height-unit 1000")
    expect outcome.exit_code == 2 and outcome.stdout == ""
    expect outcome.stderr.contains("line 2, value 2: expected ? or a number in digits")
  })
}

test "a row that begins with #N/A is refused, at a line that counts the comments" with scenarios {
  with_tool(() => {
    outcome = run_on_survey("# survey\n0 0 0\n#N/A 900 0\n0 0 0\n0 0 0\n", "")
    expect outcome.exit_code == 2 and outcome.stdout == ""
    expect outcome.stderr.contains("line 3: begins with neither a height nor a comment")
  })
}

test "tabs in a comment, or one after a row's last value, mark no empty cell" with scenarios {
  expected = """
    ??????
    ?CC.??
    ??????

    .  1 safe
    T  0 too much tilt
    C  2 too little clearance
    B  0 too much tilt and too little clearance
    ? 15 unknown ground under a foot or the belly

    best site: 3,1
    nearest unsafe cell: 2,1 (squared distance 1)

    """

  survey = "\t#\t\tby hand\r\n0\t0\t0\t0\t0\t0\t\r\n  \r\n0 \t 45\t0\t0\t0\t0\r\n\r\n 0\t0 0\t0\t0\t?\t\r\n"
  with_tool(() => {
    expect run_on_survey(survey, "") == CommandResult { stdout: expected }
  })
}

test "a heading's own outline is refused if it crosses itself" with scenarios {
  crossed = heading("90", square, own_belly: "[[-1, -1], [1, -1], [-1, 1], [1, 1]]")
  with_tool(() => {
    scenarios.write_file("lander", sample_lander.file(:lenient, square, [
      heading("0", square),
      crossed,
    ]))
    expect run_command("- lander", input: "0 0 0\n".repeat(3)) == refused(
      `lander: "headings[1].belly": the outline crosses or touches itself; list its corners in order`
    )
  })
}

test "a lander file in Windows-1252 is refused with the line of its first bad byte" with scenarios {
  with_tool(() => {
    scenarios.write_file("lander", small_lander.bytes.replace("north", ['4', '5', 0xb0]))
    expect run_command("field lander")
      == refused("lander: must be JSON in UTF-8, but has a bad byte at line 3")
  })
}

test "a damaged terrain is refused or mapped, and never crashes" {
  craft = lander.parse(small_lander)
  for damaged in damage.copies_damaged_at(field, each(0..field.size)) {
    ground = terrain_reader.parse(damaged) catch _ { continue }
    expect safety.survey(ground, craft).rows.size == ground.rows.size
  }
}

test "a damaged lander file is refused or mapped, and never crashes" {
  ground = terrain_reader.parse(field)
  for damaged in damage.copies_damaged_at(small_lander, each(0..small_lander.size)) {
    craft = lander.parse(damaged) catch _ { continue }
    expect safety.survey(ground, craft).rows.size == ground.rows.size
  }
}

test "lost output exits with 3" with scenarios {
  with_tool(() => {
    process = start_command(each("field lander", "field lander --site 1,3", "--help", "-h"))
    process.close_output()
    expect process.wait_for_exit(1m) == 3
  })
}

test "a lost comparison exits with 3, whether or not it passes" with scenarios {
  with_tool(() => {
    scenarios.write_file("onboard.txt", each(".", "X"))
    process = start_command("field lander --onboard onboard.txt --scale 10")
    process.close_output()
    expect process.wait_for_exit(1m) == 3
  })
}
