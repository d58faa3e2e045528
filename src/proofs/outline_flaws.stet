part of outline

spec fn side_of(edge: Edge, point: Offset) -> Int { coverage.lean(edge, center(point.x, point.y)) }

spec fn holds(edge: Edge, point: Offset) -> Bool { coverage.is_on(edge, center(point.x, point.y)) }

// The ends of `other` are on opposite sides of the edge's line.
spec fn straddles(other: Edge, edge: Edge) -> Bool {
  (side_of(edge, other.from) < 0 and side_of(edge, other.to) > 0)
    or (side_of(edge, other.from) > 0 and side_of(edge, other.to) < 0)
}

spec fn is_meeting(a: Edge, b: Edge) -> Bool {
  (straddles(a, b) and straddles(b, a))
    or holds(a, b.from)
    or holds(a, b.to)
    or holds(b, a.from)
    or holds(b, a.to)
}

// The point where an edge crosses the line of another.
spec fn crossing(edge: Edge, other: Edge) -> Spot {
  (near, far) = (side_of(other, edge.from), side_of(other, edge.to))
  if near > far { along(edge, near, near - far) } else { along(edge, -near, far - near) }
}

proof fn crossing_is_shared(a: Edge, b: Edge) {
  require straddles(a, b), straddles(b, a)
  claim coverage.is_on(a, crossing(a, b)) and coverage.is_on(b, crossing(a, b))

  prove side_of(b, a.from) - side_of(b, a.to) == side_of(a, b.to) - side_of(a, b.from)
  prove crossing(a, b) == crossing(b, a)

  // The one point is part of the way along each edge.
  along_is_on(a, side_of(b, a.from).abs(), crossing(a, b).d)
  along_is_on(b, side_of(a, b.from).abs(), crossing(b, a).d)
}

proof fn weighted_signs(p: Int, q: Int, m: Int, n: Int) {
  require (m >= 0 and n >= 0) or (m <= 0 and n <= 0), m + n != 0, p * m + q * n == 0
  claim not (p > 0 and q > 0) and not (p < 0 and q < 0)
  claim if p == 0 and q != 0 { n == 0 }
  claim if q == 0 and p != 0 { m == 0 }
}

proof fn cancel_factor(factor: Int, m: Int, n: Int) {
  require factor != 0, factor * m == factor * n
  claim m == n
}

spec fn is_at(spot: Spot, point: Offset) -> Bool {
  spot.x == point.x * spot.d and spot.y == point.y * spot.d
}

// An edge that reaches a line crosses it there, or ends there, or lies along it.
proof fn reaches_line(edge: Edge, line: Edge, spot: Spot) {
  require edge.from != edge.to, coverage.is_on(edge, spot), coverage.lean(line, spot) == 0
  claim straddles(edge, line)
    or is_at(spot, edge.from)
    or is_at(spot, edge.to)
    or (side_of(line, edge.from) == 0 and side_of(line, edge.to) == 0)

  // The spot's lean, which is 0, is a weighted average of these two.
  spec near = side_of(line, edge.from)
  spec far = side_of(line, edge.to)
  if edge.from.x != edge.to.x {
    weighted_signs(near, far, edge.to.x * spot.d - spot.x, spot.x - edge.from.x * spot.d)
    if spot.x == edge.from.x * spot.d {
      cancel_factor(edge.to.x - edge.from.x, spot.y, edge.from.y * spot.d)
    }

    if spot.x == edge.to.x * spot.d {
      cancel_factor(edge.to.x - edge.from.x, spot.y, edge.to.y * spot.d)
    }
  } else {
    weighted_signs(near, far, edge.to.y * spot.d - spot.y, spot.y - edge.from.y * spot.d)
  }
}

proof fn holds_where_spot_is(edge: Edge, spot: Spot, point: Offset) {
  require coverage.is_on(edge, spot), is_at(spot, point)
  claim holds(edge, point)

  cancel_factor(spot.d, side_of(edge, point), 0)
}

// On an edge's line, one coordinate that changes says whether a point is between the ends.
proof fn one_coordinate_settles(edge: Edge, point: Offset) {
  require side_of(edge, point) == 0
  claim if edge.from.x != edge.to.x and coverage.is_within(point.x, edge.from.x, edge.to.x) {
    holds(edge, point)
  }

  claim if edge.from.y != edge.to.y and coverage.is_within(point.y, edge.from.y, edge.to.y) {
    holds(edge, point)
  }
}

proof fn ranges_overlap(value: Int, d: Int, a: Int, b: Int, p: Int, q: Int) {
  require d > 0, coverage.is_within(value, a * d, b * d), coverage.is_within(value, p * d, q * d)
  claim coverage.is_within(p, a, b) or coverage.is_within(q, a, b) or coverage.is_within(a, p, q)
}

// If one edge lies along the other's line, the other lies along its line, and runs the same way.
proof fn in_one_line(a: Edge, b: Edge) {
  require a.from != a.to, b.from != b.to, side_of(a, b.from) == 0, side_of(a, b.to) == 0
  claim side_of(b, a.from) == 0
  claim (a.from.x == a.to.x) == (b.from.x == b.to.x)

  prove (a.to.x - a.from.x) * (b.to.y - b.from.y) == (a.to.y - a.from.y) * (b.to.x - b.from.x)

  if a.from.x != a.to.x {
    cancel_factor(a.to.x - a.from.x, side_of(b, a.from), 0)
  } else {
    cancel_factor(a.to.y - a.from.y, side_of(b, a.from), 0)
  }
}

proof fn overlap_holds_an_end(a: Edge, b: Edge, spot: Spot) {
  require a.from != a.to, b.from != b.to, side_of(a, b.from) == 0, side_of(a, b.to) == 0
  require coverage.is_on(a, spot), coverage.is_on(b, spot)
  claim holds(a, b.from) or holds(a, b.to) or holds(b, a.from)

  in_one_line(a, b)
  one_coordinate_settles(a, b.from)
  one_coordinate_settles(a, b.to)
  one_coordinate_settles(b, a.from)
  if a.from.x != a.to.x {
    ranges_overlap(spot.x, spot.d, a.from.x, a.to.x, b.from.x, b.to.x)
  } else {
    ranges_overlap(spot.y, spot.d, a.from.y, a.to.y, b.from.y, b.to.y)
  }
}

proof fn straddles_or_holds(a: Edge, b: Edge, spot: Spot) {
  require a.from != a.to, b.from != b.to, coverage.is_on(a, spot), coverage.is_on(b, spot)
  claim straddles(b, a) or holds(a, b.from) or holds(a, b.to) or holds(b, a.from)

  reaches_line(b, a, spot)
  if is_at(spot, b.from) {
    holds_where_spot_is(a, spot, b.from)
  } else if is_at(spot, b.to) {
    // The same goes for the other end.
    holds_where_spot_is(a, spot, b.to)
  } else if not straddles(b, a) {
    overlap_holds_an_end(a, b, spot)
  }
}

proof fn meeting_is_sharing(a: Edge, b: Edge) {
  require a.from != a.to, b.from != b.to
  claim is_meeting(a, b) == coverage.share_a_point(a, b)

  prove every spot: Spot {
    if coverage.is_on(a, spot) and coverage.is_on(b, spot) { is_meeting(a, b) }
  } by {
    // Unless one edge holds an end of the other, each has to straddle the other.
    straddles_or_holds(a, b, spot)
    straddles_or_holds(b, a, spot)
  }

  prove holds(a, a.from) and holds(a, a.to) and holds(b, b.from) and holds(b, b.to)

  if straddles(a, b) and straddles(b, a) { crossing_is_shared(a, b) }
}

// Triangles that fan out from any one point add up to the same area.
proof fn fan_is_area(edges: [Edge], start: Offset, end: Offset) {
  require is_path(edges, start, end)
  claim edges.sum(edge => side_of(edge, start))
    == coverage.doubled_area(edges) + end.x * start.y - start.x * end.y

  if edges.last() is some(last) { fan_is_area(edges[..edges.size - 1], start, last.from) }
}
