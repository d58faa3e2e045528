// Prints the working behind one site's verdict. The figures are for reading, and decide nothing.
import json
import printf
import ./geometry { CellSize, Offset }
import ./lander { Lander, Limits }
import ./planes { Base, Plane }
import ./safety { Site }
import ./terrain { Terrain }
import ./working { BellyCell, Stance, Working }

// Writes a count of ten-thousandths as a decimal.
fn four_places(count: i128) -> Text {
  sign = if count < 0 { "-" } else { "" }
  "{sign}{(count / 10_000).abs()}.{Int((count % 10_000).abs()).zero_pad(4)}"
}

// Rise over run, rounded up.
fn tilt_text(plane: Plane, cell_size: CellSize) -> Text {
  squared = (i128(plane.per_x) * plane.per_x + i128(plane.per_y) * plane.per_y) * 100_000_000
  root = (1 << 60).partition_point(guess => i128(guess) * guess < squared)
  four_places(root.ceil_div(plane.divisor * cell_size))
}

// The room between the belly and a cell, rounded down.
fn clearance_text(plane: Plane, cell: BellyCell, limits: Limits) -> Text {
  scaled =
    plane.scaled_room(cell.at.x, cell.at.y, cell.ground) + plane.divisor * limits.belly_height
  four_places((i128(scaled) * 10_000).floor_div(plane.divisor))
}

fn term_text(value: Base) -> Text {
  if value < 0 { "- {-value}" } else { "+ {value}" }
}

// The plane in lowest terms, so that one plane always has one text.
fn plane_text(plane: Plane) -> Text {
  common = plane.divisor.gcd(plane.per_x).gcd(plane.per_y).gcd(plane.base)
  sum = "{plane.per_x / common} dx {term_text(plane.per_y / common)} dy {term_text(plane.base / common)}"
  if plane.divisor == common { sum } else { "({sum}) / {plane.divisor / common}" }
}

// This isn't a Site, since a foot or the belly may be off the map.
fn place_text(site: Site, at: Offset) -> Text { geometry.place_text(site.x + at.x, site.y + at.y) }

fn outcome_text(has_failed: Bool) -> Str {
  if has_failed { "FAILS" } else { "passes" }
}

fn stance_text(stance: Stance, limits: Limits, site: Site) -> Text {
  (plane, closest) = (stance.plane, stance.closest)
  feet = if stance.lifted is some(at) {
    "with the foot at {place_text(site, at)} lifted"
  } else {
    "on all four feet"
  }

  tilt = tilt_text(plane, limits.cell_size)
  clearance = "{clearance_text(plane, closest, limits)} over {place_text(site, closest.at)}"
  "  {feet}: height = {plane_text(plane)}\n"
    + "    tilt {tilt}, at most {limits.max_tilt.rise}/{limits.max_tilt.run}: {outcome_text(stance.is_too_steep)}\n"
    + "    clearance {clearance}, at least {limits.min_clearance}: {outcome_text(stance.is_too_close)}\n"
}

fn working_text(found: Working, limits: Limits, site: Site) -> Text {
  match found {
    :unknown_feet(feet) =>
      feet.map(at => "  unknown ground under the foot at {place_text(site, at)}\n").join("")
    :unknown_belly(at) => "  unknown ground under the belly at {place_text(site, at)}\n"
    :stances(stances) => stances.map(stance => stance_text(stance, limits, site)).join("")
  }
}

pub fn site_text(ground: Terrain, craft: Lander, site: Site) -> Text {
  var text = "site {site}: {safety.judge(ground, craft, site).meaning}\n"
  for heading in craft.headings {
    found = working.at_heading(ground, site, heading, craft.limits)
    name = printf.replace_control_chars(json.quote(heading.name))
    text.add("heading {name}\n{working_text(found, craft.limits, site)}")
  }

  text
}
