part of planes

proof fn cancel(n: Int, factor: Int) {
  require factor != 0, n * factor == 0
  claim n == 0
}

// A plane that's zero at three points is zero everywhere, unless they are in a line.
proof fn zero_at_three_points(u: Int, v: Int, w: Int, p: Offset, q: Offset, r: Offset) {
  require not resting.in_line(p, q, r)
  require u * p.x + v * p.y + w == 0, u * q.x + v * q.y + w == 0, u * r.x + v * r.y + w == 0
  claim u == 0 and v == 0 and w == 0

  // Cramer's rule gives each of u and v, times the triangle's area, as 0.
  cancel(u, turn(p, q, r))
  cancel(v, turn(p, q, r))
}

proof fn three_feet_fix_a_plane(p: AnyPlane, q: AnyPlane, a: Foot, b: Foot, c: Foot) {
  require resting.stands_on(p, a, b, c), resting.stands_on(q, a, b, c)
  claim resting.is_same(p, q)

  zero_at_three_points(
    p.a * q.d - q.a * p.d,
    p.b * q.d - q.b * p.d,
    p.c * q.d - q.c * p.d,
    a.at,
    b.at,
    c.at,
  )
}

proof fn four_feet_leave_one_plane(p: AnyPlane, q: AnyPlane, feet: [Foot; 4]) {
  require resting.rests(p, feet), q.d > 0, every foot in feet { resting.touches(q, foot) }
  claim resting.is_same(p, q)

  [a, b, c, d] = feet

  // Whichever three feet p stands on, q stands on them too.
  if resting.stands_on(p, b, c, d) { three_feet_fix_a_plane(p, q, b, c, d) }
  if resting.stands_on(p, a, c, d) { three_feet_fix_a_plane(p, q, a, c, d) }

  // The prover can do without this case too, but a reader needs all four.
  if resting.stands_on(p, a, b, d) { three_feet_fix_a_plane(p, q, a, b, d) }

  // The prover can do without this last case, but it completes the argument.
  if resting.stands_on(p, a, b, c) { three_feet_fix_a_plane(p, q, a, b, c) }
}

proof fn same_sign(m: Int, n: Int, m_factor: Int, n_factor: Int) {
  require m_factor > 0, n_factor > 0, m * m_factor == n * n_factor
  claim (m > 0) == (n > 0)
}

pub proof fn same_planes_agree_on_ground(
  p: AnyPlane,
  q: AnyPlane,
  x: Int,
  y: Int,
  ground: Int,
  allowance: Int,
) {
  require resting.is_same(p, q)
  claim resting.rises_past(p, x, y, ground, allowance)
    == resting.rises_past(q, x, y, ground, allowance)

  same_sign(
    p.d * (ground - allowance) - (p.a * x + p.b * y + p.c),
    q.d * (ground - allowance) - (q.a * x + q.b * y + q.c),
    q.d,
    p.d,
  )
}

pub proof fn same_planes_agree_on_tilt(p: AnyPlane, q: AnyPlane, limit: Slope, cell_size: Int) {
  require resting.is_same(p, q)
  claim resting.tilts_past(p, limit, cell_size) == resting.tilts_past(q, limit, cell_size)

  spec run = limit.run * limit.run
  spec rise = (limit.rise * cell_size) * (limit.rise * cell_size)
  same_sign(
    (p.a * p.a + p.b * p.b) * run - rise * (p.d * p.d),
    (q.a * q.a + q.b * q.b) * run - rise * (q.d * q.d),
    q.d * q.d,
    p.d * p.d,
  )
}

// How far the four feet are from lying in one plane. Swapping two feet changes only its sign.
spec fn twist(a: Foot, b: Foot, c: Foot, d: Foot) -> Int {
  a.ground * turn(b.at, c.at, d.at)
    - b.ground * turn(a.at, c.at, d.at)
    + c.ground * turn(a.at, b.at, d.at)
    - d.ground * turn(a.at, b.at, c.at)
}

spec fn can_lift(a: Foot, b: Foot, c: Foot, fourth: Foot) -> Bool {
  (turn(a.at, b.at, c.at) > 0 and twist(a, b, c, fourth) >= 0)
    or (turn(a.at, b.at, c.at) < 0 and twist(a, b, c, fourth) <= 0)
}

// The four triangles' signed areas add up to zero, so one of them agrees with the twist.
proof fn some_foot_can_lift(a: Foot, b: Foot, c: Foot, d: Foot) {
  claim resting.all_in_line(a.at, b.at, c.at, d.at)
    or can_lift(b, c, d, a)
    or can_lift(a, c, d, b)
    or can_lift(a, b, d, c)
    or can_lift(a, b, c, d)
}
