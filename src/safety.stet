// Decides whether a site is safe. A site is the cell under the lander's center.
import parallel
import ./geometry { Height, Offset }
import ./lander { Heading, Lander }
import ./outline { Strip }
import ./planes { Allowance, Foot, Plane }
import ./terrain { Terrain }

// Unknown ground outranks the other reasons, since they can't be settled without it.
pub table Verdict    | symbol: Ascii | meaning: Str {
  safe               | '.'           | "safe"
  tilt               | 'T'           | "too much tilt"
  clearance          | 'C'           | "too little clearance"
  tilt_and_clearance | 'B'           | "too much tilt and too little clearance"
  unknown            | '?'           | "unknown ground under a foot or the belly"
}

table verdict_for(is_too_steep: Bool, is_too_close: Bool) -> Verdict {
  false | false => :safe
  true  | false => :tilt
  false | true  => :clearance
  true  | true  => :tilt_and_clearance
}

pub data Site { x: Size, y: Size }

pub Site is Shown {
  fn text(self) -> Text { "{@x},{@y}" }
}

pub Site is FromText {
  misfit = "must be a column and a row, as in 12,7"

  fn read(text: Str) -> Site? {
    (column, row) = text.cut(',')
    Site { x: try Size.of(try column.to_int()), y: try Size.of(try (try row).to_int()) }
  }
}

fn foot_at(ground: Terrain, site: Site, at: Offset) -> Foot? {
  Foot { at, ground: try ground.height_at(site.x + at.x, site.y + at.y) }
}

// Returns none if the ground under any foot is unknown.
pub fn feet_at(ground: Terrain, site: Site, heading: Heading) -> [Foot; 4]? {
  [a, b, c, d] = heading.feet
  [
    try foot_at(ground, site, a),
    try foot_at(ground, site, b),
    try foot_at(ground, site, c),
    try foot_at(ground, site, d),
  ]
}

fn is_strip_known(ground: Terrain, site: Site, strip: Strip) -> Bool {
  for x in strip.first..strip.last + 1 {
    if ground.height_at(site.x + x, site.y + strip.y) is none { return false }
  }

  true
}

fn is_strip_too_close(
  ground: Terrain,
  site: Site,
  strip: Strip,
  plane: Plane,
  allowance: Allowance,
) -> Bool {
  for x in strip.first..strip.last + 1 {
    height =
      ground.height_at(site.x + x, site.y + strip.y) else panic("the belly's ground is known")
    if plane.is_too_close(x, strip.y, height, allowance) { return true }
  }

  false
}

pub fn judge(ground: Terrain, craft: Lander, site: Site) -> Verdict {
  limits = craft.limits
  var is_too_steep = false, is_too_close = false
  for heading in craft.headings {
    feet = feet_at(ground, site, heading) else return :unknown
    if not heading.belly.all(strip => is_strip_known(ground, site, strip)) { return :unknown }

    for found in planes.resting_planes(feet) {
      plane = found else continue
      is_too_steep = is_too_steep or plane.is_too_steep(limits.max_tilt, limits.cell_size)
      is_too_close = is_too_close
        or heading.belly.any(
          strip => is_strip_too_close(ground, site, strip, plane, limits.allowance())
        )
    }
  }

  verdict_for(is_too_steep, is_too_close)
}

// A verdict for every cell of the terrain, a row at a time from the top.
pub data SafetyMap { width: Size, rows: List<List<Verdict>> }
  where every row in rows { row.size == width }

// Nowhere off the map is safe.
pub fn SafetyMap.is_safe(self, x: Int, y: Int) -> Bool {
  0 <= y < @rows.size and 0 <= x < @width and @rows[y][x] == :safe
}

pub fn survey(ground: Terrain, craft: Lander) -> SafetyMap {
  rows = parallel.filled_by(
    ground.rows.size,
    y => List.filled_by(ground.width, x => judge(ground, craft, Site { x, y })),
  )
  SafetyMap { width: ground.width, rows }
}
