// Shows the working behind one site's verdict. The figures are for reading, and decide nothing.
import json
import ./geometry { CellSize, Height, Offset }
import ./lander { Heading, Lander, Limits }
import ./planes { Plane }
import ./safety { Site }
import ./terrain { Terrain }

data BellyCell { at: Offset, ground: Height }

// Writes a count of ten-thousandths as a decimal.
fn four_places(count: i128) -> Text {
  sign = if count < 0 { "-" } else { "" }
  "{sign}{count.abs() / 10_000}.{Int(count.abs() % 10_000).zero_pad(4)}"
}

// Rise over run, rounded up.
fn tilt_text(plane: Plane, cell_size: CellSize) -> Text {
  squared = (i128(plane.per_x) * plane.per_x + i128(plane.per_y) * plane.per_y) * 100_000_000
  root = (1 << 60).partition_point(guess => i128(guess) * guess < squared)
  four_places(root.ceil_div(plane.scale * cell_size))
}

// The room between the belly and a cell, rounded down.
fn clearance_text(plane: Plane, cell: BellyCell, limits: Limits) -> Text {
  scaled = plane.scaled_gap(cell.at.x, cell.at.y, cell.ground) + plane.scale * limits.belly_height
  four_places((i128(scaled) * 10_000).floor_div(plane.scale))
}

fn term_text(value: Int) -> Text {
  if value < 0 { "- {-value}" } else { "+ {value}" }
}

// The plane in lowest terms, so that one plane always has one text.
fn plane_text(plane: Plane) -> Text {
  common = plane.scale.gcd(plane.per_x).gcd(plane.per_y).gcd(plane.base)
  sum = "{plane.per_x / common} dx {term_text(plane.per_y / common)} dy {term_text(plane.base / common)}"
  if plane.scale == common { sum } else { "({sum}) / {plane.scale / common}" }
}

fn place_text(site: Site, at: Offset) -> Text { "{site.x + at.x},{site.y + at.y}" }

fn outcome_text(has_failed: Bool) -> Str {
  if has_failed { "FAILS" } else { "passes" }
}

fn checks_text(plane: Plane, belly: [BellyCell], limits: Limits, site: Site) -> Text {
  closest = belly.min_by(cell => plane.scaled_gap(cell.at.x, cell.at.y, cell.ground))
    else panic("an outline covers its own corners")
  tilt = tilt_text(plane, limits.cell_size)
  clearance = "{clearance_text(plane, closest, limits)} over {place_text(site, closest.at)}"
  is_too_steep = plane.is_too_steep(limits.max_tilt, limits.cell_size)
  is_too_close = plane.is_too_close(closest.at.x, closest.at.y, closest.ground, limits.allowance())

  "    tilt {tilt}, at most {limits.max_tilt.rise}/{limits.max_tilt.run}: {outcome_text(is_too_steep)}\n"
    + "    clearance {clearance}, at least {limits.min_clearance}: {outcome_text(is_too_close)}\n"
}

fn heading_text(ground: Terrain, site: Site, heading: Heading, limits: Limits) -> Text {
  feet = safety.feet_at(ground, site, heading) else {
    missing = heading.feet.filter(at => ground.height_at(site.x + at.x, site.y + at.y) is none)
    return missing.map(at => "  unknown ground under the foot at {place_text(site, at)}\n").join("")
  }

  var belly = List<BellyCell>()
  for strip in heading.belly {
    for x in strip.first..=strip.last {
      at = Offset { x, y: strip.y }
      height = ground.height_at(site.x + at.x, site.y + at.y)
        else return "  unknown ground under the belly at {place_text(site, at)}\n"
      belly.push(BellyCell { at, ground: height })
    }
  }

  var text = ""
  for index, found in planes.resting_planes(feet) {
    plane = found else continue
    fourth = feet[index]
    is_touching = plane.scaled_gap(fourth.at.x, fourth.at.y, fourth.ground) == 0
    stance = if is_touching {
      "on all four feet"
    } else {
      "with the foot at {place_text(site, fourth.at)} lifted"
    }

    text.add("  {stance}: height = {plane_text(plane)}\n{checks_text(plane, belly, limits, site)}")
    if is_touching { break }  // The other three planes are this one again.
  }

  text
}

pub fn site_text(ground: Terrain, craft: Lander, site: Site) -> Text {
  var text = "site {site}: {safety.judge(ground, craft, site).meaning}\n"
  for heading in craft.headings {
    text.add(
      "heading {json.quote(heading.name)}\n{heading_text(ground, site, heading, craft.limits)}"
    )
  }

  text
}
