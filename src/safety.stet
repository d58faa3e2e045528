// Decides whether a site is safe. A site is the cell under the lander's center.
import parallel
import ./coverage { Spot }
import ./geometry { Height, Offset }
import ./hazards
import ./lander { Heading, Lander, Limits }
import ./outline { Strip }
import ./planes { Allowance, Foot, Plane }
import ./resting { AnyPlane }
import ./terrain { Terrain }

part proofs/safety

// Unknown ground outranks the other reasons, since they can't be settled without it.
pub table Verdict    | symbol: Ascii | meaning: Str {
  safe               | '.'           | "safe"
  tilt               | 'T'           | "too much tilt"
  clearance          | 'C'           | "too little clearance"
  tilt_and_clearance | 'B'           | "too much tilt and too little clearance"
  unknown            | '?'           | "unknown ground under a foot or the belly"
}

table verdict_for(is_too_steep: Bool, is_too_close: Bool) -> Verdict {
  false | false => :safe
  true  | false => :tilt
  false | true  => :clearance
  true  | true  => :tilt_and_clearance
}

pub data Site { x: Size, y: Size }

pub Site is Shown {
  fn text(self) -> Text { geometry.place_text(@x, @y) }
}

pub Site is FromText {
  misfit = "must be a column and a row, as in 12,7"

  fn read(text: Str) -> Site? {
    (column, row) = text.cut(',')
    Site { x: try Size.of(try column.to_int()), y: try Size.of(try (try row).to_int()) }
  }
}

fn foot_at(ground: Terrain, site: Site, at: Offset) -> Foot? {
  Foot { at, ground: try ground.height_at(site.x + at.x, site.y + at.y) }
}

// Returns none if the ground under any foot is unknown.
pub fn feet_at(ground: Terrain, site: Site, heading: Heading) -> [Foot; 4]? {
  claim (result is not none) == hazards.are_feet_known(ground, site.x, site.y, heading)
  claim if result is some(feet) { feet == hazards.feet_on(ground, site.x, site.y, heading) }

  [a, b, c, d] = heading.feet
  [
    try foot_at(ground, site, a),
    try foot_at(ground, site, b),
    try foot_at(ground, site, c),
    try foot_at(ground, site, d),
  ]
}

fn is_strip_known(ground: Terrain, site: Site, strip: Strip) -> Bool {
  claim result == hazards.is_strip_known(ground, site.x, site.y, strip)

  for x in strip.first..strip.last + 1 {
    if ground.height_at(site.x + x, site.y + strip.y) is none { return false }
  }

  true
}

fn is_strip_too_close(
  ground: Terrain,
  site: Site,
  strip: Strip,
  plane: Plane,
  allowance: Allowance,
) -> Bool {
  proved require hazards.is_strip_known(ground, site.x, site.y, strip)
  claim result == hazards.has_rock(ground, site.x, site.y, strip, plane.exact(), allowance)

  for x in strip.first..strip.last + 1 {
    height =
      ground.height_at(site.x + x, site.y + strip.y) else panic("the belly's ground is known")
    if plane.is_too_close(x, strip.y, height, allowance) { return true }
  }

  false
}

fn can_tilt(resting_planes: [Plane?; 4], limits: Limits) -> Bool {
  claim result == some_plane_tilts(resting_planes, limits)

  resting_planes.any(
    found => found is some(plane) and plane.is_too_steep(limits.max_tilt, limits.cell_size)
  )
}

fn can_scrape(
  ground: Terrain,
  site: Site,
  belly: [Strip],
  resting_planes: [Plane?; 4],
  allowance: Allowance,
) -> Bool {
  proved require every strip in belly { hazards.is_strip_known(ground, site.x, site.y, strip) }
  claim result == some_plane_scrapes(ground, site, belly, resting_planes, allowance)

  resting_planes.any(
    found => found is some(plane)
      and belly.any(strip => is_strip_too_close(ground, site, strip, plane, allowance))
  )
}

// The verdict gives exactly the reasons that hold at one heading or more.
pub spec fn is_right(verdict: Verdict, ground: Terrain, craft: Lander, x: Int, y: Int) -> Bool {
  if any heading in craft.headings { hazards.has_unknown(ground, x, y, heading) } {
    return verdict is :unknown
  }

  verdict is not :unknown
    and (verdict is :tilt | :tilt_and_clearance)
      == (any heading in craft.headings { hazards.can_tilt(ground, x, y, heading, craft.limits) })
    and (verdict is :clearance | :tilt_and_clearance)
      == (any heading in craft.headings { hazards.can_scrape(ground, x, y, heading, craft.limits) })
}

pub fn judge(ground: Terrain, craft: Lander, site: Site) -> Verdict {
  claim is_right(result, ground, craft, site.x, site.y)

  limits = craft.limits
  var is_too_steep = false, is_too_close = false
  for heading in craft.headings {
    feet = feet_at(ground, site, heading) else return :unknown
    if not heading.belly.all(strip => is_strip_known(ground, site, strip)) { return :unknown }

    resting_planes = planes.resting_planes(feet)
    proof these_planes_settle_tilt(ground, site, heading, limits, resting_planes)
    proof these_planes_settle_clearance(ground, site, heading, limits, resting_planes)
    is_too_steep = is_too_steep or can_tilt(resting_planes, limits)
    is_too_close =
      is_too_close or can_scrape(ground, site, heading.belly, resting_planes, limits.allowance())
  }

  verdict_for(is_too_steep, is_too_close)
}

// The harm that must never happen, in terms of the outline and not its strips. Pick a site that
// `judge` or `survey` calls safe, a heading, a point that its outline covers and a way to rest. The
// ground in that point's cell is known and leaves the belly its room, and the lander isn't too
// steep.
pub proof fn safe_site_does_no_harm(
  ground: Terrain,
  craft: Lander,
  site: Site,
  heading: Heading,
  corners: [Offset],
  spot: Spot,
  cell: Offset,
  plane: AnyPlane,
) {
  require craft.headings.has(heading), coverage.are_cells_under(heading.belly, corners)
  require coverage.is_covered(coverage.edges(corners), spot),
    coverage.is_in_cell(spot, cell.x, cell.y)
  require resting.rests(plane, hazards.feet_on(ground, site.x, site.y, heading))
  require is_right(:safe, ground, craft, site.x, site.y)
  claim hazards.are_feet_known(ground, site.x, site.y, heading)
  claim hazards.is_known(ground, site.x + cell.x, site.y + cell.y)
    and plane.a * cell.x + plane.b * cell.y + plane.c + plane.d * craft.limits.belly_height
      >= plane.d * (ground.rows[site.y + cell.y][site.x + cell.x] + craft.limits.min_clearance)
  claim not resting.tilts_past(plane, craft.limits.max_tilt, craft.limits.cell_size)

  belly_clears_cell(ground, site, heading, craft.limits, plane, cell)
}

// A verdict for every cell of the terrain, a row at a time from the top.
pub data SafetyMap { width: Size, rows: List<List<Verdict>> }
  where every row in rows { row.size == width }

// Nowhere off the map is safe.
pub fn SafetyMap.is_safe(self, x: Int, y: Int) -> Bool {
  0 <= y < @rows.size and 0 <= x < @width and @rows[y][x] == :safe
}

pub fn survey(ground: Terrain, craft: Lander) -> SafetyMap {
  claim result.width == ground.width and result.rows.size == ground.rows.size
  claim every y, row in result.rows {
    every x, verdict in row { is_right(verdict, ground, craft, x, y) }
  }

  rows = parallel.filled_by(
    ground.rows.size,
    y => List.filled_by(ground.width, x => judge(ground, craft, Site { x, y })),
  )
  SafetyMap { width: ground.width, rows }
}
