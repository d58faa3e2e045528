// The planes that four feet can rest on, and how each measures up to the limits.
import ./geometry { CellSize, Height, Offset, Reach, Slope, turn }
import ./resting { AnyPlane }

part proofs/planes

// A footpad, and the height of the ground under it.
pub data Foot { at: Offset, ground: Height }

// Over the offset (x, y), the plane's height is exactly (per_x * x + per_y * y + base) / divisor.
pub data Plane { per_x: Gradient, per_y: Gradient, base: Base, divisor: Divisor }

// These are the most that three feet can give, so they limit no input.
pub type Gradient = Int where -8_000_000_000_000 <= it <= 8_000_000_000_000
pub type Base = Int where -24_000_000_000_000_000 <= it <= 24_000_000_000_000_000
pub type Divisor = Int where 1 <= it <= 8_000_000

// How far the ground may rise above a plane. It's negative if the ground has to stay below it.
pub type Allowance = Height

pub spec fn Plane.exact(self) -> AnyPlane {
  AnyPlane { a: @per_x, b: @per_y, c: @base, d: @divisor }
}

// Returns how far the plane is above ground of the given height, times the plane's divisor.
pub fn Plane.scaled_room(self, x: Reach, y: Reach, ground: Height) -> Int {
  @per_x * x + @per_y * y + @base - @divisor * ground
}

pub fn Plane.touches(self, foot: Foot) -> Bool {
  claim result == resting.touches(@exact(), foot)

  @scaled_room(foot.at.x, foot.at.y, foot.ground) == 0
}

// Compares the plane's steepest slope with the limit. Both sides are squared to avoid a root.
pub fn Plane.is_too_steep(self, limit: Slope, cell_size: CellSize) -> Bool {
  claim result == resting.tilts_past(@exact(), limit, cell_size)

  rise_squared = i128(@per_x) * @per_x + i128(@per_y) * @per_y
  allowed = i128(limit.rise) * @divisor * cell_size
  rise_squared * (limit.run * limit.run) > allowed * allowed
}

pub fn Plane.is_too_close(self, x: Reach, y: Reach, ground: Height, allowance: Allowance) -> Bool {
  claim result == resting.rises_past(@exact(), x, y, ground, allowance)

  @scaled_room(x, y, ground) + @divisor * allowance < 0
}

// Returns none if the feet are in a line on the map, since they then fix no plane.
fn plane_through(a: Foot, b: Foot, c: Foot) -> Plane? {
  claim (result is none) == resting.in_line(a.at, b.at, c.at)
  claim if result is some(plane) { resting.stands_on(plane.exact(), a, b, c) }

  area = turn(a.at, b.at, c.at)
  if area == 0 { return none }

  per_x = (b.ground - a.ground) * (c.at.y - a.at.y) - (c.ground - a.ground) * (b.at.y - a.at.y)
  per_y = (c.ground - a.ground) * (b.at.x - a.at.x) - (b.ground - a.ground) * (c.at.x - a.at.x)
  base = area * a.ground - per_x * a.at.x - per_y * a.at.y
  if area > 0 { return Plane { per_x, per_y, base, divisor: area } }
  Plane { per_x: -per_x, per_y: -per_y, base: -base, divisor: -area }
}

fn resting_plane(a: Foot, b: Foot, c: Foot, fourth: Foot) -> Plane? {
  claim (result is not none) == can_lift(a, b, c, fourth)
  claim if result is some(plane) {
    resting.stands_on(plane.exact(), a, b, c) and not resting.buries(plane.exact(), fourth)
  }

  claim every other: AnyPlane {
    if resting.stands_on(other, a, b, c) and not resting.buries(other, fourth) {
      result is some(plane) and resting.is_same(other, plane.exact())
    }
  }

  plane = try plane_through(a, b, c)
  prove every other: AnyPlane {
    if resting.stands_on(other, a, b, c) {
      resting.is_same(other, plane.exact())
        and resting.buries(other, fourth) == resting.buries(plane.exact(), fourth)
    }
  } by {
    three_feet_fix_a_plane(other, plane.exact(), a, b, c)
    same_planes_agree_on_ground(other, plane.exact(), fourth.at.x, fourth.at.y, fourth.ground, 0)
  }

  if plane.scaled_room(fourth.at.x, fourth.at.y, fourth.ground) < 0 { return none }
  plane
}

// Each of these planes rests on the feet, and every plane that does is one of them.
pub spec fn are_all_that_rest(planes: [Plane?; 4], feet: [Foot; 4]) -> Bool {
  (every found in planes {
    if found is some(plane) { resting.rests(plane.exact(), feet) }
  })
    and every other: AnyPlane {
      if resting.rests(other, feet) {
        any found in planes {
          found is some(plane) and resting.is_same(other, plane.exact())
        }
      }
    }
}

// Returns, for each foot, the plane that rests on the other three without burying it, if there is
// one. When all four feet touch, these are all the same plane.
pub fn resting_planes(feet: [Foot; 4]) -> [Plane?; 4] {
  claim are_all_that_rest(result, feet)

  // No site passes for want of a plane to check.
  claim resting.all_in_line(feet[0].at, feet[1].at, feet[2].at, feet[3].at)
    or any found in result { found is not none }

  [a, b, c, d] = feet
  proof some_foot_can_lift(a, b, c, d)  // This is why the four are never all none.
  [
    resting_plane(b, c, d, a),
    resting_plane(a, c, d, b),
    resting_plane(a, b, d, c),
    resting_plane(a, b, c, d),
  ]
}

// Like `resting_planes`, but a plane that all four feet touch is given only once.
pub fn distinct_resting_planes(feet: [Foot; 4]) -> [Plane?; 4] {
  claim are_all_that_rest(result, feet)
  claim resting.all_in_line(feet[0].at, feet[1].at, feet[2].at, feet[3].at)
    or any found in result { found is not none }

  planes = resting_planes(feet)
  plane = planes[0] else planes[1] else planes[2] else planes[3] else return planes
  if not feet.all(foot => plane.touches(foot)) { return planes }

  prove every other: AnyPlane {
    if resting.rests(other, feet) { resting.is_same(other, plane.exact()) }
  } by {
    four_feet_leave_one_plane(other, plane.exact(), feet)
  }

  [plane, none, none, none]
}
