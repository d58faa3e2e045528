part of outline

spec fn center(x: Int, y: Int) -> Spot { Spot { x, y, d: 1 } }

spec fn extent_of(edge: Edge) -> Int {
  (edge.to.x - edge.from.x).abs() + (edge.to.y - edge.from.y).abs()
}

// `Edge.touches_cell`, for any cell at all.
spec fn is_near(edge: Edge, x: Int, y: Int) -> Bool {
  coverage.is_within(x, edge.from.x, edge.to.x)
    and coverage.is_within(y, edge.from.y, edge.to.y)
    and 2 * coverage.lean(edge, center(x, y)).abs() <= extent_of(edge)
}

// `covers`, for any cell at all.
spec fn is_found(edges: [Edge], x: Int, y: Int) -> Bool {
  (any edge in edges { is_near(edge, x, y) })
    or edges.count(edge => coverage.is_crossed(edge, center(x, y))) % 2 == 1
}

// A whole number is on the same side of a spot as it is of the center of the spot's cell.
proof fn compares_like_center(n: Int, middle: Int, value: Int, d: Int) {
  require d > 0, -d <= 2 * (value - middle * d) <= d
  claim if n < middle { n * d < value }
  claim if n > middle { n * d > value }
}

proof fn product_is_bounded(factor: Int, value: Int, d: Int) {
  require -d <= 2 * value <= d
  claim -factor.abs() * d <= 2 * factor * value <= factor.abs() * d
}

// Within a cell, `lean` differs from its value at the center by at most half the edge's extent.
proof fn leans_like_center(edge: Edge, spot: Spot, x: Int, y: Int) {
  require coverage.is_in_cell(spot, x, y)
  claim if 2 * coverage.lean(edge, center(x, y)) > extent_of(edge) { coverage.lean(edge, spot) > 0 }
  claim if 2 * coverage.lean(edge, center(x, y)) < -extent_of(edge) {
    coverage.lean(edge, spot) < 0
  }

  product_is_bounded(edge.to.x - edge.from.x, spot.y - y * spot.d, spot.d)
  product_is_bounded(edge.to.y - edge.from.y, spot.x - x * spot.d, spot.d)
  prove -extent_of(edge) * spot.d
    <= 2 * (coverage.lean(edge, spot) - coverage.lean(edge, center(x, y)) * spot.d)
    <= extent_of(edge) * spot.d
}

proof fn touching_is_near(edge: Edge, spot: Spot, x: Int, y: Int) {
  require coverage.is_in_cell(spot, x, y), coverage.is_on(edge, spot)
  claim is_near(edge, x, y)

  leans_like_center(edge, spot, x, y)
}

// Where the edge's line meets the diagonal of a cell that runs across it.
spec fn contact(edge: Edge, x: Int, y: Int) -> Spot {
  (d, lean) = (extent_of(edge), coverage.lean(edge, center(x, y)))
  Spot {
    x: if edge.to.y >= edge.from.y { x * d + lean } else { x * d - lean },
    y: if edge.to.x >= edge.from.x { y * d - lean } else { y * d + lean },
    d,
  }
}

// The point that's `share / d` of the way along an edge.
spec fn along(edge: Edge, share: Int, d: Int) -> Spot {
  Spot {
    x: edge.from.x * d + share * (edge.to.x - edge.from.x),
    y: edge.from.y * d + share * (edge.to.y - edge.from.y),
    d,
  }
}

proof fn along_is_on(edge: Edge, share: Int, d: Int) {
  require 0 <= share <= d, d > 0
  claim coverage.is_on(edge, along(edge, share, d))
}

proof fn near_is_touching(edge: Edge, x: Int, y: Int) {
  require edge.from != edge.to, is_near(edge, x, y)
  claim coverage.is_in_cell(contact(edge, x, y), x, y) and coverage.is_on(edge, contact(edge, x, y))

  spec share = (x - edge.from.x).abs() + (y - edge.from.y).abs()
  along_is_on(edge, share, extent_of(edge))
  prove contact(edge, x, y) == along(edge, share, extent_of(edge))
}

// A corner that the ray from a cell's center meets, and that the ray from the spot passes above.
spec fn is_passed_over(corner: Offset, spot: Spot, x: Int, y: Int) -> Bool {
  corner.y == y and corner.x > x and spot.y < y * spot.d
}

proof fn beside_an_edge(edge: Edge, spot: Spot) {
  require spot.d > 0, edge.from.y != edge.to.y
  require coverage.is_within(spot.y, edge.from.y * spot.d, edge.to.y * spot.d)
  claim if spot.x < edge.from.x * spot.d and spot.x < edge.to.x * spot.d {
    if edge.from.y < edge.to.y {
      coverage.lean(edge, spot) > 0
    } else {
      coverage.lean(edge, spot) < 0
    }
  }

  claim if spot.x > edge.from.x * spot.d and spot.x > edge.to.x * spot.d {
    if edge.from.y < edge.to.y {
      coverage.lean(edge, spot) < 0
    } else {
      coverage.lean(edge, spot) > 0
    }
  }
}

proof fn level_with_an_end(edge: Edge, end: Offset, x: Int) {
  require end == edge.from or end == edge.to
  claim coverage.lean(edge, center(x, end.y)).sign()
    == (edge.to.y - edge.from.y).sign() * (end.x - x).sign()
}

// If an edge misses a cell, the two rays differ only where one of its ends is between them.
proof fn rays_differ_at_corners(edge: Edge, spot: Spot, x: Int, y: Int) {
  require coverage.is_in_cell(spot, x, y), not is_near(edge, x, y)
  claim (coverage.is_crossed(edge, spot) != coverage.is_crossed(edge, center(x, y)))
    == (is_passed_over(edge.from, spot, x, y) != is_passed_over(edge.to, spot, x, y))

  leans_like_center(edge, spot, x, y)
  compares_like_center(edge.from.x, x, spot.x, spot.d)
  compares_like_center(edge.to.x, x, spot.x, spot.d)
  compares_like_center(edge.from.y, y, spot.y, spot.d)
  compares_like_center(edge.to.y, y, spot.y, spot.d)
  level_with_an_end(edge, edge.from, x)
  level_with_an_end(edge, edge.to, x)
  if edge.from.y != edge.to.y and coverage.is_within(y, edge.from.y, edge.to.y) {
    beside_an_edge(edge, center(x, y))
    if coverage.is_within(spot.y, edge.from.y * spot.d, edge.to.y * spot.d) {
      beside_an_edge(edge, spot)
    }
  }
}

// The edges lead from one corner to another, each starting where the one before it ended.
spec fn is_path(edges: [Edge], start: Offset, end: Offset) -> Bool {
  last = edges.last() else return start == end
  last.to == end and is_path(edges[..edges.size - 1], start, last.from)
}

// Each corner ends one edge and starts the next, so what's counted at corners cancels out.
proof fn corners_cancel(
  edges: [Edge],
  start: Offset,
  end: Offset,
  f: fn(Edge) -> Bool,
  g: fn(Edge) -> Bool,
  is_marked: fn(Offset) -> Bool,
) {
  require is_path(edges, start, end)
  require every edge in edges {
    (f(edge) != g(edge)) == (is_marked(edge.from) != is_marked(edge.to))
  }

  claim (edges.count(f) % 2 != edges.count(g) % 2) == (is_marked(start) != is_marked(end))

  if edges.last() is some(last) {
    corners_cancel(edges[..edges.size - 1], start, last.from, f, g, is_marked)
  }
}

proof fn covered_is_found(edges: [Edge], start: Offset, spot: Spot, x: Int, y: Int) {
  require is_path(edges, start, start),
    coverage.is_in_cell(spot, x, y),
    coverage.is_covered(edges, spot)
  claim is_found(edges, x, y)

  if every edge in edges { not is_near(edge, x, y) } {
    prove every edge in edges {
      if coverage.is_on(edge, spot) { is_near(edge, x, y) }
    } by {
      touching_is_near(edge, spot, x, y)
    }

    prove every edge in edges {
      (coverage.is_crossed(edge, spot) != coverage.is_crossed(edge, center(x, y)))
        == (is_passed_over(edge.from, spot, x, y) != is_passed_over(edge.to, spot, x, y))
    } by {
      rays_differ_at_corners(edge, spot, x, y)
    }

    corners_cancel(
      edges,
      start,
      start,
      edge => coverage.is_crossed(edge, spot),
      edge => coverage.is_crossed(edge, center(x, y)),
      corner => is_passed_over(corner, spot, x, y),
    )
  }
}

spec fn is_ring(edges: [Edge], start: Offset) -> Bool {
  is_path(edges, start, start) and every edge in edges { edge.from != edge.to }
}

// Testing a cell's center and its nearness to each edge settles every point of its square.
proof fn found_is_under(edges: [Edge], start: Offset, x: Int, y: Int) {
  require is_ring(edges, start)
  claim is_found(edges, x, y) == coverage.is_under(edges, x, y)

  prove every spot: Spot {
    if coverage.is_in_cell(spot, x, y) and coverage.is_covered(edges, spot) {
      is_found(edges, x, y)
    }
  } by {
    covered_is_found(edges, start, spot, x, y)
  }

  if edges.first_where(edge => is_near(edge, x, y)) is some(edge) { near_is_touching(edge, x, y) }
}

spec fn is_boxed(edges: [Edge], low: Offset, high: Offset) -> Bool {
  every edge in edges {
    low.x <= edge.from.x <= high.x
      and low.y <= edge.from.y <= high.y
      and low.x <= edge.to.x <= high.x
      and low.y <= edge.to.y <= high.y
  }
}

proof fn ray_from_outside(edge: Edge, x: Int, y: Int) {
  claim if x < edge.from.x and x < edge.to.x {
    coverage.is_crossed(edge, center(x, y)) == ((edge.from.y <= y) != (edge.to.y <= y))
  }

  claim if x > edge.from.x and x > edge.to.x { not coverage.is_crossed(edge, center(x, y)) }
}

// A ray from outside the outline's box leaves the outline as often as it enters.
proof fn nothing_outside(edges: [Edge], start: Offset, low: Offset, high: Offset, x: Int, y: Int) {
  require is_path(edges, start, start), is_boxed(edges, low, high)
  require not (low.x <= x <= high.x and low.y <= y <= high.y)
  claim not is_found(edges, x, y)

  prove every edge in edges {
    coverage.is_crossed(edge, center(x, y))
      == (x < low.x and (edge.from.y <= y) != (edge.to.y <= y))
  } by {
    ray_from_outside(edge, x, y)
  }

  corners_cancel(
    edges,
    start,
    start,
    edge => coverage.is_crossed(edge, center(x, y)),
    _ => false,
    corner => x < low.x and corner.y <= y,
  )
}

// The strips hold what's found in the box before (end_x, end_y) in reading order, and nothing else.
spec fn is_scanned(
  strips: [Strip],
  edges: [Edge],
  low: Offset,
  high: Offset,
  end_x: Int,
  end_y: Int,
) -> Bool {
  every x: Int {
    every y: Int {
      coverage.has_cell(strips, x, y)
        == (low.x <= x <= high.x
          and low.y <= y
          and (y < end_y or (y == end_y and x < end_x))
          and is_found(edges, x, y))
    }
  }
}

proof fn box_holds_all(
  strips: [Strip],
  corners: [Offset],
  start: Offset,
  low: Offset,
  high: Offset,
) {
  require is_ring(coverage.edges(corners), start), is_boxed(coverage.edges(corners), low, high)
  require is_scanned(strips, coverage.edges(corners), low, high, low.x, high.y + 1)
  claim coverage.are_cells_under(strips, corners)
  claim coverage.edges(corners).size == 0 or strips.size > 0

  spec edges = coverage.edges(corners)
  prove every x: Int {
    every y: Int {
      coverage.has_cell(strips, x, y) == coverage.is_under(edges, x, y)
    }
  } by {
    found_is_under(edges, start, x, y)
    if not (low.x <= x <= high.x and low.y <= y <= high.y) {
      nothing_outside(edges, start, low, high, x, y)
    }
  }

  if edges.first() is some(edge) { prove is_near(edge, edge.from.x, edge.from.y) }
}
