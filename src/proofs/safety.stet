part of safety

pub spec fn some_plane_tilts(resting_planes: [Plane?; 4], limits: Limits) -> Bool {
  any found in resting_planes {
    found is some(plane) and resting.tilts_past(plane.exact(), limits.max_tilt, limits.cell_size)
  }
}

pub spec fn scrapes(
  ground: Terrain,
  site: Site,
  belly: [Strip],
  plane: AnyPlane,
  allowance: Int,
) -> Bool {
  any strip in belly {
    hazards.has_rock(ground, site.x, site.y, strip, plane, allowance)
  }
}

pub spec fn some_plane_scrapes(
  ground: Terrain,
  site: Site,
  belly: [Strip],
  resting_planes: [Plane?; 4],
  allowance: Int,
) -> Bool {
  any found in resting_planes {
    found is some(plane) and scrapes(ground, site, belly, plane.exact(), allowance)
  }
}

pub proof fn these_planes_settle_tilt(
  ground: Terrain,
  site: Site,
  heading: Heading,
  limits: Limits,
  resting_planes: [Plane?; 4],
) {
  require planes.are_all_that_rest(resting_planes, hazards.feet_on(ground, site.x, site.y, heading))
  claim some_plane_tilts(resting_planes, limits)
    == hazards.can_tilt(ground, site.x, site.y, heading, limits)

  prove every p: AnyPlane {
    every q: AnyPlane {
      if resting.is_same(p, q) {
        resting.tilts_past(p, limits.max_tilt, limits.cell_size)
          == resting.tilts_past(q, limits.max_tilt, limits.cell_size)
      }
    }
  } by {
    planes.same_planes_agree_on_tilt(p, q, limits.max_tilt, limits.cell_size)
  }
}

proof fn same_planes_agree_on_strip(
  ground: Terrain,
  site: Site,
  strip: Strip,
  p: AnyPlane,
  q: AnyPlane,
  allowance: Int,
) {
  require resting.is_same(p, q)
  claim hazards.has_rock(ground, site.x, site.y, strip, p, allowance)
    == hazards.has_rock(ground, site.x, site.y, strip, q, allowance)

  prove every dx in strip.first..strip.last + 1 {
    if hazards.is_known(ground, site.x + dx, site.y + strip.y) {
      resting.rises_past(p, dx, strip.y, ground.rows[site.y + strip.y][site.x + dx], allowance)
        == resting.rises_past(q, dx, strip.y, ground.rows[site.y + strip.y][site.x + dx], allowance)
    }
  } by {
    planes.same_planes_agree_on_ground(
      p,
      q,
      dx,
      strip.y,
      ground.rows[site.y + strip.y][site.x + dx],
      allowance,
    )
  }
}

proof fn same_planes_agree_on_belly(
  ground: Terrain,
  site: Site,
  belly: [Strip],
  p: AnyPlane,
  q: AnyPlane,
  allowance: Int,
) {
  require resting.is_same(p, q)
  claim scrapes(ground, site, belly, p, allowance) == scrapes(ground, site, belly, q, allowance)

  prove every strip in belly {
    hazards.has_rock(ground, site.x, site.y, strip, p, allowance)
      == hazards.has_rock(ground, site.x, site.y, strip, q, allowance)
  } by {
    same_planes_agree_on_strip(ground, site, strip, p, q, allowance)
  }
}

pub proof fn these_planes_settle_clearance(
  ground: Terrain,
  site: Site,
  heading: Heading,
  limits: Limits,
  resting_planes: [Plane?; 4],
) {
  require planes.are_all_that_rest(resting_planes, hazards.feet_on(ground, site.x, site.y, heading))
  claim some_plane_scrapes(
    ground,
    site,
    heading.belly,
    resting_planes,
    limits.belly_height - limits.min_clearance,
  ) == hazards.can_scrape(ground, site.x, site.y, heading, limits)

  spec allowance = limits.belly_height - limits.min_clearance
  prove every p: AnyPlane {
    every q: AnyPlane {
      if resting.is_same(p, q) {
        scrapes(ground, site, heading.belly, p, allowance)
          == scrapes(ground, site, heading.belly, q, allowance)
      }
    }
  } by {
    same_planes_agree_on_belly(ground, site, heading.belly, p, q, allowance)
  }
}

proof fn belly_clears_cell(
  ground: Terrain,
  site: Site,
  heading: Heading,
  limits: Limits,
  plane: AnyPlane,
  cell: Offset,
) {
  require coverage.has_cell(heading.belly, cell.x, cell.y)
  require resting.rests(plane, hazards.feet_on(ground, site.x, site.y, heading))
  require not hazards.has_unknown(ground, site.x, site.y, heading)
  require not hazards.can_scrape(ground, site.x, site.y, heading, limits)
  claim hazards.is_known(ground, site.x + cell.x, site.y + cell.y)
    and not resting.rises_past(
      plane,
      cell.x,
      cell.y,
      ground.rows[site.y + cell.y][site.x + cell.x],
      limits.belly_height - limits.min_clearance,
    )
}
