// README.md's examples run as they're shown.
import server/scenarios { run_command }
import ../main { with_tool }

const readme: [u8] = embed "../../README.md"
const example_terrain: [u8] = embed "../../examples/crater.txt"
const example_lander: [u8] = embed "../../examples/lander.json"
const example_onboard: [u8] = embed "../../examples/onboard.txt"

fn indented(text: Str) -> Text {
  text.lines().map(line => if line.is_empty() { "\n" } else { "    {line}\n" }).join("")
}

test "README.md shows its example files as they are" {
  file = each(example_lander, example_onboard)
  expect readme.contains(indented(file.utf8_lossy()))
}

test "README.md shows what its examples print" with scenarios {
  with_tool(() => {
    scenarios.write_file("field", example_terrain)
    scenarios.write_file("lander", example_lander)
    scenarios.write_file("onboard", example_onboard)
    outcome = run_command(
      each(
        "field lander",
        "field lander --site 33,6",
        "field lander --onboard onboard --scale 2 --chosen 24,10",
      )
    )
    expect outcome.stderr == "" and readme.contains(indented(outcome.stdout))
  })
}
