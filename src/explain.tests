import ./lander
import ./model
import ./sample_lander { diamond, heading, square, unit_square }
import ./terrain_reader

const two_headings = sample_lander.file(
  :strict,
  unit_square,
  [heading("square", square), heading("diamond", diamond)],
  shared_belly: true,
)

fn explain_middle(grid: Str) -> Text {
  site_text(terrain_reader.parse(grid), lander.parse(two_headings), Site { x: 1, y: 1 })
}

test "shows each resting plane at each heading" {
  expect explain_middle("21 0 0\n0 35 0\n0 0 0") == """
    site 1,1: too much tilt and too little clearance
    heading "square"
      with the foot at 2,0 lifted: height = (0 dx - 21 dy + 21) / 2
        tilt 0.1050, at most 1/10: FAILS
        clearance 25.5000 over 1,1, at least 20: passes
      with the foot at 0,2 lifted: height = (-21 dx + 0 dy + 21) / 2
        tilt 0.1050, at most 1/10: FAILS
        clearance 25.5000 over 1,1, at least 20: passes
    heading "diamond"
      on all four feet: height = 0 dx + 0 dy + 0
        tilt 0.0000, at most 1/10: passes
        clearance 15.0000 over 1,1, at least 20: FAILS

    """
}

test "says where the ground is unknown" {
  expect explain_middle("? 0 0\n0 0 0\n0 0 ?") == """
    site 1,1: unknown ground under a foot or the belly
    heading "square"
      unknown ground under the foot at 0,0
      unknown ground under the foot at 2,2
    heading "diamond"
      unknown ground under the belly at 2,2

    """
}

test "a heading's name stays on its line, and can't steer the terminal" {
  (written, shown) = each(
    (`45° \"N\"\n\u001b`, `45° \"N\"\n\u001b`),
    (`\u009b2J`, "\u{fffd}2J"),
    (`\u202e09`, "\u{fffd}09"),
    (`a\u2028b\u007f`, "a\u{fffd}b\u{fffd}"),
  )

  craft = lander.parse(two_headings.replace("square", written))
  text = site_text(terrain_reader.parse("0"), craft, Site { x: 0, y: 0 })
  expect text.lines()[1] == "heading \"{shown}\""
}

test "figures are rounded against the lander" {
  expect tilt_text(Plane { per_x: 1, per_y: -1, base: 0, divisor: 1 }, 1) == "1.4143"
  expect tilt_text(Plane { per_x: 3, per_y: 4, base: 0, divisor: 2 }, 10) == "0.2500"

  plane = Plane { per_x: 0, per_y: 0, base: 2, divisor: 3 }
  limits = lander.parse(two_headings).limits
  expect clearance_text(plane, BellyCell { at: Offset { x: 0, y: 0 }, ground: 0 }, limits)
    == "50.6666"
  expect clearance_text(plane, BellyCell { at: Offset { x: 0, y: 0 }, ground: 51 }, limits)
    == "-0.3334"
}

test "any plane's figures can be shown" (stance: Stance, limits: Limits) {
  expect stance_text(stance, limits, Site { x: 0, y: 0 }).lines().size == 3
}

// Also checks, without the model, that the lines below the verdict give the same reasons as it
// does.
fn expect_working_matches(sample: model.Case, sites: [Site]) {
  (ground, craft) =
    (terrain_reader.parse(sample.terrain_file()), lander.parse(sample.lander_file()))
  for site in sites {
    text = site_text(ground, craft, site)
    expect text == sample.expected_working(site.x, site.y)

    lines = text.lines()
    is_unknown = lines.any(line => line.starts_with("  unknown"))
    expect lines[0].contains("unknown") == is_unknown
    for check in ["tilt", "clearance"] {
      has_failed = lines.any(line => line.starts_with("    {check}") and line.ends_with("FAILS"))
      expect lines[0].contains(check) == (has_failed and not is_unknown)
    }
  }
}

test "the working matches a slow model's, at every site" (seed: u64) {
  sample = model.Case.new(seed)
  (width, height) = sample.size()
  expect_working_matches(sample, List.filled_by(width * height, n => Site {
    x: n % width,
    y: n / width,
  }))
}

test "the working matches the model's, with numbers at the ends of their ranges" (
  seed: u64,
  is_tall: Bool,
) {
  (x, y) = if is_tall { (3, 1000) } else { (1000, 3) }
  expect_working_matches(model.Case.extreme(seed, (x, y)), [Site { x, y }])
}

test "the working matches the model's, for lopsided feet of the greatest reach" {
  sample = model.Case.extreme(u64(each(0..8)), (1000, 1000))
  expect_working_matches(sample, [Site { x: 1000, y: 1000 }])
}
