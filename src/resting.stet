// What resting, tilt and clearance mean, for claims. These speak of any plane at all, in numbers
// of any size, and call none of the code that they judge.
import ./geometry { Offset, Slope }
import ./planes { Foot }

// The plane whose height over (x, y) is (a * x + b * y + c) / d.
pub spec data AnyPlane { a: Int, b: Int, c: Int, d: Int }

pub spec fn touches(plane: AnyPlane, foot: Foot) -> Bool {
  plane.a * foot.at.x + plane.b * foot.at.y + plane.c == plane.d * foot.ground
}

pub spec fn buries(plane: AnyPlane, foot: Foot) -> Bool {
  plane.a * foot.at.x + plane.b * foot.at.y + plane.c < plane.d * foot.ground
}

pub spec fn in_line(p: Offset, q: Offset, r: Offset) -> Bool {
  p.x * q.y + q.x * r.y + r.x * p.y == p.y * q.x + q.y * r.x + r.y * p.x
}

pub spec fn stands_on(plane: AnyPlane, p: Foot, q: Foot, r: Foot) -> Bool {
  plane.d > 0
    and not in_line(p.at, q.at, r.at)
    and touches(plane, p)
    and touches(plane, q)
    and touches(plane, r)
}

// The plane rests on three feet without burying the fourth.
pub spec fn rests(plane: AnyPlane, feet: [Foot; 4]) -> Bool {
  (stands_on(plane, feet[1], feet[2], feet[3]) and not buries(plane, feet[0]))
    or (stands_on(plane, feet[0], feet[2], feet[3]) and not buries(plane, feet[1]))
    or (stands_on(plane, feet[0], feet[1], feet[3]) and not buries(plane, feet[2]))
    or (stands_on(plane, feet[0], feet[1], feet[2]) and not buries(plane, feet[3]))
}

pub spec fn all_in_line(p: Offset, q: Offset, r: Offset, s: Offset) -> Bool {
  in_line(q, r, s) and in_line(p, r, s) and in_line(p, q, s) and in_line(p, q, r)
}

// Two ways to write one plane.
pub spec fn is_same(p: AnyPlane, q: AnyPlane) -> Bool {
  p.d > 0
    and q.d > 0
    and p.a * q.d == q.a * p.d
    and p.b * q.d == q.b * p.d
    and p.c * q.d == q.c * p.d
}

// The steepest slope, sqrt(a² + b²) / (d * cell_size), is more than rise / run.
pub spec fn tilts_past(plane: AnyPlane, limit: Slope, cell_size: Int) -> Bool {
  (plane.a * plane.a + plane.b * plane.b) * (limit.run * limit.run)
    > (limit.rise * cell_size) * (limit.rise * cell_size) * (plane.d * plane.d)
}

// The ground at (x, y) is more than `allowance` above the plane.
pub spec fn rises_past(plane: AnyPlane, x: Int, y: Int, ground: Int, allowance: Int) -> Bool {
  plane.d * (ground - allowance) > plane.a * x + plane.b * y + plane.c
}
