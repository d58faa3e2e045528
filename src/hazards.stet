// What makes a site unsafe, in the spec's words, for claims. The site is the cell (x, y).
import ./geometry { Offset }
import ./lander { Heading, Limits }
import ./outline { Strip }
import ./planes { Foot }
import ./resting { AnyPlane }
import ./terrain { Terrain }

pub spec fn is_known(ground: Terrain, x: Int, y: Int) -> Bool {
  0 <= y < ground.rows.size
    and 0 <= x < ground.rows[y].size
    and ground.rows[y][x] != terrain.unknown
}

pub spec fn are_feet_known(ground: Terrain, x: Int, y: Int, heading: Heading) -> Bool {
  every at in heading.feet { is_known(ground, x + at.x, y + at.y) }
}

pub spec fn is_strip_known(ground: Terrain, x: Int, y: Int, strip: Strip) -> Bool {
  every dx in strip.first..strip.last + 1 { is_known(ground, x + dx, y + strip.y) }
}

// The ground under a foot or the belly is unknown.
pub spec fn has_unknown(ground: Terrain, x: Int, y: Int, heading: Heading) -> Bool {
  not are_feet_known(ground, x, y, heading)
    or any strip in heading.belly { not is_strip_known(ground, x, y, strip) }
}

// What follows is only asked of known ground, so the 0 is never used.
spec fn foot_on(ground: Terrain, x: Int, y: Int, at: Offset) -> Foot {
  Foot {
    at,
    ground: if is_known(ground, x + at.x, y + at.y) {
      Int(ground.rows[y + at.y][x + at.x])
    } else {
      0
    },
  }
}

pub spec fn feet_on(ground: Terrain, x: Int, y: Int, heading: Heading) -> [Foot; 4] {
  [
    foot_on(ground, x, y, heading.feet[0]),
    foot_on(ground, x, y, heading.feet[1]),
    foot_on(ground, x, y, heading.feet[2]),
    foot_on(ground, x, y, heading.feet[3]),
  ]
}

pub spec fn has_rock(
  ground: Terrain,
  x: Int,
  y: Int,
  strip: Strip,
  plane: AnyPlane,
  allowance: Int,
) -> Bool {
  any dx in strip.first..strip.last + 1 {
    is_known(ground, x + dx, y + strip.y)
      and resting.rises_past(plane, dx, strip.y, ground.rows[y + strip.y][x + dx], allowance)
  }
}

// The lander can rest with too much tilt.
pub spec fn can_tilt(ground: Terrain, x: Int, y: Int, heading: Heading, limits: Limits) -> Bool {
  any plane: AnyPlane {
    resting.rests(plane, feet_on(ground, x, y, heading))
      and resting.tilts_past(plane, limits.max_tilt, limits.cell_size)
  }
}

// The lander can rest with too little room under its belly.
pub spec fn can_scrape(ground: Terrain, x: Int, y: Int, heading: Heading, limits: Limits) -> Bool {
  any plane: AnyPlane {
    resting.rests(plane, feet_on(ground, x, y, heading)) and any strip in heading.belly {
      has_rock(ground, x, y, strip, plane, limits.belly_height - limits.min_clearance)
    }
  }
}
