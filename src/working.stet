// The working behind a site's verdict at one heading, which --site prints.
import ./coverage
import ./geometry { Height, Offset }
import ./hazards
import ./lander { Heading, Limits }
import ./outline { Strip }
import ./planes { Foot, Plane }
import ./resting
import ./safety { Site }
import ./terrain { Terrain }

part proofs/working

pub data BellyCell { at: Offset, ground: Height }

// One way to rest, and how it fares. `lifted` is none if all four feet touch.
pub data Stance {
  plane: Plane,
  lifted: Offset?,
  closest: BellyCell,
  is_too_steep: Bool,
  is_too_close: Bool,
}

pub type Working = unknown_feet(List<Offset>) | unknown_belly(Offset) | stances(List<Stance>)

data UnknownCell { at: Offset }

fn belly_cells(ground: Terrain, site: Site, belly: [Strip]) -> List<BellyCell> {
  claim succeeds == every strip in belly { hazards.is_strip_known(ground, site.x, site.y, strip) }
  claim if succeeds { are_belly_cells(result, ground, site, belly) }

  var cells = List<BellyCell>()
  for index, strip in belly {
    // Every cell of the earlier strips has been listed.
    invariant every done in belly[..index] { has_cells(cells, done, done.last + 1) }

    for x in strip.first..strip.last + 1 {
      at = Offset { x, y: strip.y }
      height = ground.height_at(site.x + at.x, site.y + at.y) else fail UnknownCell { at }
      cells.push(BellyCell { at, ground: height })
    }
  }

  cells
}

fn stance_on(plane: Plane, fourth: Foot, belly: [BellyCell], limits: Limits) -> Stance {
  proved require belly.size > 0
  claim result.plane == plane and is_judged(result, belly, limits)

  closest = belly.min_by(cell => plane.scaled_room(cell.at.x, cell.at.y, cell.ground))
    else panic("a belly has a cell")
  Stance {
    plane,
    lifted: if plane.touches(fourth) { none } else { some(fourth.at) },
    closest,
    is_too_steep: plane.is_too_steep(limits.max_tilt, limits.cell_size),
    is_too_close: plane.is_too_close(
      closest.at.x,
      closest.at.y,
      closest.ground,
      limits.allowance(),
    ),
  }
}

fn stances_on(
  found: [Plane?; 4],
  feet: [Foot; 4],
  belly: [BellyCell],
  limits: Limits,
) -> List<Stance> {
  proved require belly.size > 0
  claim are_stances_of(result, found, belly, limits)

  var stances = List<Stance>()
  for index in 0..4 {
    if found[index] is some(plane) { stances.push(stance_on(plane, feet[index], belly, limits)) }
  }

  stances
}

// The working gives the same reasons that `safety.is_right` asks of the verdict.
pub fn at_heading(ground: Terrain, site: Site, heading: Heading, limits: Limits) -> Working {
  claim (result is not :stances(_)) == hazards.has_unknown(ground, site.x, site.y, heading)
  claim if result is :stances(stances) {
    (any stance in stances { stance.is_too_steep })
      == hazards.can_tilt(ground, site.x, site.y, heading, limits)
  }

  claim if result is :stances(stances) {
    (any stance in stances { stance.is_too_close })
      == hazards.can_scrape(ground, site.x, site.y, heading, limits)
  }

  claim if result is :stances(stances) {
    stances.size > 0 and every stance in stances {
      resting.rests(stance.plane.exact(), hazards.feet_on(ground, site.x, site.y, heading))
    }
  }

  feet = safety.feet_at(ground, site, heading) else return :unknown_feet(
    heading.feet.filter(at => ground.height_at(site.x + at.x, site.y + at.y) is none)
  )

  belly = belly_cells(ground, site, heading.belly) catch unknown {
    return :unknown_belly(unknown.at)
  }

  prove has_cells(belly, heading.belly[0], heading.belly[0].last + 1) and belly.size > 0
  found = planes.distinct_resting_planes(feet)
  stances = stances_on(found, feet, belly, limits)
  proof safety.these_planes_settle_tilt(ground, site, heading, limits, found)
  proof safety.these_planes_settle_clearance(ground, site, heading, limits, found)
  proof stances_settle_clearance(stances, found, belly, ground, site, heading.belly, limits)
  :stances(stances)
}
