import ./lander
import ./sample_lander
import ./terrain_reader

const corners = "[[-2, -2], [2, -2], [2, 2], [-2, 2]]"
const diamond = "[[0, -2], [2, 0], [0, 2], [-2, 0]]"

// The lander may tilt by 1 in 10, and the ground under its 3 by 3 belly may rise 30 above its feet.
fn lander_with(headings: [Str]) -> Lander {
  entries = headings.map(feet => sample_lander.heading("h", feet))
  lander.parse(sample_lander.file(:strict, sample_lander.square, entries, shared_belly: true))
}

// Judges the middle of a level 5 by 5 map, with some cells changed. They are given as offsets.
fn verdict_with(changes: [(Int, Int, Str)], headings: [Str] = [corners]) -> Verdict {
  var cells = List.filled(5, List<Str>.filled(5, "0"))
  for (x, y, word) in changes { cells[y + 2][x + 2] = word }
  ground = terrain_reader.parse(cells.map(row => row.join(" ")).join("\n"))
  judge(ground, lander_with(headings), Site { x: 2, y: 2 })
}

expect verdict_with([]) == :safe

test "a rock may come exactly as close as the limit, anywhere under the belly" {
  (x, y) = (each(-1, 0, 1), each(-1, 0, 1))
  expect verdict_with([(x, y, "30")]) == :safe
  expect verdict_with([(x, y, "31")]) == :clearance
}

test "one foot on a rock tilts the lander by more than a best-fit plane would show" {
  expect verdict_with([(-2, -2, "40")]) == :safe
  expect verdict_with([(-2, -2, "41")]) == :tilt
}

test "a lander that can stand level is still unsafe if it can rock into a pit" {
  expect verdict_with([(2, 2, "-28")]) == :safe
  expect verdict_with([(2, 2, "-29")]) == :tilt
}

test "rocking into a pit lowers the belly onto a rock that it would clear when level" {
  expect verdict_with([(2, 2, "-20"), (1, 1, "20")]) == :safe
  expect verdict_with([(2, 2, "-20"), (1, 1, "21")]) == :clearance
}

test "a plane that would bury a foot doesn't count" {
  // The level plane through the three low feet would be 35 below this rock.
  expect verdict_with([(-2, -2, "40"), (-1, -1, "35")]) == :safe
}

test "every heading has to pass, and their reasons add up" {
  expect verdict_with([(2, 0, "-90")], [corners]) == :safe
  expect verdict_with([(2, 0, "-90")], [corners, diamond]) == :tilt_and_clearance
  expect verdict_with([(2, 0, "50"), (0, 0, "31")], [diamond]) == :tilt
  expect verdict_with([(2, 0, "50"), (0, 0, "31")], [corners]) == :clearance
  expect verdict_with([(2, 0, "50"), (0, 0, "31")], [diamond, corners]) == :tilt_and_clearance
}

test "unknown ground counts only under a foot or the belly, and outranks other reasons" {
  expect verdict_with([(2, -2, "?")]) == :unknown
  expect verdict_with([(-1, 1, "?")]) == :unknown
  expect verdict_with([(2, 0, "?")]) == :safe
  expect verdict_with([(2, 0, "?"), (0, 0, "99")], [corners, diamond]) == :unknown
}

test "a site whose feet would be off the map is unknown" {
  rows = survey(terrain_reader.parse("0 0 0 0 0 0\n".repeat(5)), lander_with([corners])).rows
  expect rows.map(row => row.map(verdict => "{Char(verdict.symbol)}").join(""))
    == ["??????", "??????", "??..??", "??????", "??????"]
}
