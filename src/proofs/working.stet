part of working

spec fn is_belly_cell(cell: BellyCell, ground: Terrain, site: Site, belly: [Strip]) -> Bool {
  coverage.has_cell(belly, cell.at.x, cell.at.y)
    and hazards.is_known(ground, site.x + cell.at.x, site.y + cell.at.y)
    and cell.ground == ground.rows[site.y + cell.at.y][site.x + cell.at.x]
}

spec fn is_listed(cells: [BellyCell], x: Int, y: Int) -> Bool {
  any cell in cells { cell.at.x == x and cell.at.y == y }
}

// The list has the strip's cells that are left of `end`.
spec fn has_cells(cells: [BellyCell], strip: Strip, end: Int) -> Bool {
  every x in strip.first..end { is_listed(cells, x, strip.y) }
}

spec fn are_belly_cells(cells: [BellyCell], ground: Terrain, site: Site, belly: [Strip]) -> Bool {
  (every cell in cells { is_belly_cell(cell, ground, site, belly) })
    and every strip in belly { has_cells(cells, strip, strip.last + 1) }
}

spec fn hits(plane: Plane, belly: [BellyCell], limits: Limits) -> Bool {
  any cell in belly {
    resting.rises_past(
      plane.exact(),
      cell.at.x,
      cell.at.y,
      cell.ground,
      limits.belly_height - limits.min_clearance,
    )
  }
}

spec fn is_judged(stance: Stance, belly: [BellyCell], limits: Limits) -> Bool {
  stance.is_too_steep == resting.tilts_past(stance.plane.exact(), limits.max_tilt, limits.cell_size)
    and stance.is_too_close == hits(stance.plane, belly, limits)
}

spec fn are_stances_of(
  stances: [Stance],
  found: [Plane?],
  belly: [BellyCell],
  limits: Limits,
) -> Bool {
  (every stance in stances {
    found.has(some(stance.plane)) and is_judged(stance, belly, limits)
  })
    and every entry in found {
      if entry is some(plane) {
        any stance in stances { stance.plane == plane }
      }
    }
}

proof fn hits_is_scrapes(
  plane: Plane,
  cells: [BellyCell],
  ground: Terrain,
  site: Site,
  belly: [Strip],
  limits: Limits,
) {
  require are_belly_cells(cells, ground, site, belly)
  claim hits(plane, cells, limits) == safety.scrapes(
    ground,
    site,
    belly,
    plane.exact(),
    limits.belly_height - limits.min_clearance,
  )
}

proof fn stances_settle_clearance(
  stances: [Stance],
  found: [Plane?; 4],
  cells: [BellyCell],
  ground: Terrain,
  site: Site,
  belly: [Strip],
  limits: Limits,
) {
  require are_belly_cells(cells, ground, site, belly), are_stances_of(stances, found, cells, limits)
  claim (any stance in stances { stance.is_too_close }) == safety.some_plane_scrapes(
    ground,
    site,
    belly,
    found,
    limits.belly_height - limits.min_clearance,
  )

  prove every stance in stances {
    stance.is_too_close == safety.scrapes(
      ground,
      site,
      belly,
      stance.plane.exact(),
      limits.belly_height - limits.min_clearance,
    )
  } by {
    hits_is_scrapes(stance.plane, cells, ground, site, belly, limits)
  }
}
