// What --site prints, and its exit code.
import server/scenarios { CommandResult, run_command }
import ../main { with_tool }
import ../model

test "--site explains one site, and its exit code is that site's" with scenarios {
  with_tool(() => {
    safe = run_command("field lander --site 8,1")
    expect safe.exit_code == 0 and safe.stdout.starts_with("site 8,1: safe\n")
    tilted = run_command("field lander --site 1,3")
    expect tilted.exit_code == 1 and tilted.stdout.starts_with("site 1,3: too much tilt\n")
    expect run_command("field lander --site 9,5").exit_code == 1
  })
}

test "--site prints the model's working" (seed: u64, column: u8, row: u8) with scenarios {
  sample = model.Case.new(seed)
  (x, y) = (Int(column) % sample.size().0, Int(row) % sample.size().1)
  expected = sample.expected_working(x, y)
  with_tool(() => {
    scenarios.write_file("lander", sample.lander_file())
    expect run_command("- lander --site {x},{y}", input: sample.terrain_file()) == CommandResult {
      stdout: expected,
      exit_code: if expected.contains(": safe\n") { 0 } else { 1 },
    }
  })
}
