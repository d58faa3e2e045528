// The help, and command lines that are refused.
import server/scenarios { run_command }
import ../main { refused, rocky_field, run_on_survey, run_onboard, with_tool }

test "the help gives the usage and each option on a line" with scenarios {
  with_tool(() => {
    outcome = run_command(each("--help", "-h"))
    expect outcome.exit_code == 0 and outcome.stderr == ""
    expect outcome.stdout.starts_with("usage: footpad [options] TERRAIN LANDER\n")
    expect outcome.stdout.contains("\n  --site X,Y ")
      and outcome.stdout.contains("\n  --no-data N ")
    for option in ["--height-unit N", "--onboard FILE", "--scale K", "--chosen X,Y"] {
      expect outcome.stdout.contains("\n  {option} ")
    }

    expect outcome.stdout.ends_with("\n  -h, --help\n")
  })
}

const too_large = "99999999999999999999"

// "" leaves the value out, and so does another option in its place.
test "a missing or malformed value is refused by its option's name" with scenarios {
  (option, values) = each<(Str, List<Str>)>(
    ("--no-data", ["", "--site 1,1", "-9999.5", "1e3", "1_000", "0x10", "1,2", "-", "+-5"]),
    ("--no-data", ["1000000000000000000", "-1000000000000000000", too_large]),
    (
      "--height-unit",
      ["", "--site 0,0", "0", "-1", "1000001", "0.5", "1000.0", "1e3", "mm", too_large],
    ),
    ("--scale", ["", "0", "-1", "1001", "1.5", "two", too_large]),
    ("--chosen", ["3", "1,2,3", "-1,2", "a,b", "99999999999999999999,0"]),
  )

  with_tool(() => {
    scenarios.write_file("onboard.txt", "X\n")
    needed = if option == "--scale" or option == "--chosen" { "--onboard onboard.txt" } else { "" }
    for value in values {
      outcome = run_on_survey("0\n", "{needed} {option} {value}".trim())
      expect outcome.exit_code == 2 and outcome.stdout == ""
      expect outcome.stderr.starts_with("footpad: {option} ")
    }
  })
}

test "--site has to name a cell of the map" with scenarios {
  with_tool(() => {
    outside = each("10,0", "0,6")
    expect run_command("field lander --site {outside}")
      == refused("--site {outside} is off the map, which ends at 9,5")
    for malformed in ["3", "1,2,3", "1,-2", "a,b"] {
      outcome = run_command("field lander --site {malformed}")
      expect outcome.exit_code == 2 and outcome.stderr.contains("a column and a row")
    }
  })
}

test "--chosen has to name a site of the terrain, and not of the overhang" with scenarios {
  with_tool(() => {
    outside = each("14,0", "0,8")
    expect run_onboard(rocky_field, ".", "--scale 20 --chosen {outside}")
      == refused("--chosen {outside} is off the map, which ends at 13,7")
  })
}

test "options that don't go together are refused by name" with scenarios {
  (options, message) = each(
    ("--scale 1", "--scale needs --onboard"),
    ("--scale 2 --site 1,1", "--scale needs --onboard"),
    ("--chosen 1,1", "--chosen needs --onboard"),
    ("--onboard field --site 1,1", "--site can't be used with --onboard"),
  )

  with_tool(() => {
    expect run_command("field lander {options}") == refused("{message} (see --help)")
  })
}

test "a second use of any option but --no-data is refused, even if the values agree"
    with scenarios {
  (name, value, others) = each(
    ("--site", "0,0", ""),
    ("--onboard", "onboard.txt", ""),
    ("--chosen", "0,0", "--onboard onboard.txt"),
    ("--scale", "1", "--onboard onboard.txt"),
    ("--height-unit", "1000", ""),
  )

  with_tool(() => {
    scenarios.write_file("onboard.txt", "X\n")
    once = "{name} {value} --no-data 1 {others} --no-data 1"
    expect run_on_survey("0\n", once).stderr == ""
    expect run_on_survey("0\n", "{once} {name}{each(" ", "=")}{value}")
      == refused("{name} was given twice (see --help)")
  })
}

test "a failing site or onboard map isn't hidden by a second one" with scenarios {
  with_tool(() => {
    expect run_on_survey("0 0 0 0\n0 0 0 900\n0 0 0 0\n", "--site 2,1 --site 1,1")
      == refused("--site was given twice (see --help)")

    scenarios.write_file("first.txt", "XXX\nX.X\nXXX\n")
    scenarios.write_file("second.txt", "XXX\nXXX\nXXX\n")
    options = "--onboard {each("first.txt", "nowhere")} --onboard second.txt"
    expect run_on_survey("0 0 0\n0 45 0\n0 0 0\n", options)
      == refused("--onboard was given twice (see --help)")
  })
}
