// Turns the belly's outline into the cells that lie under it.
import ./coverage { Spot }
import ./geometry { Offset, Reach, turn }

part proofs/outline, proofs/outline_flaws

// The cells of one row from `first` to `last`, including both, as offsets from the lander's center.
pub data Strip { y: Reach, first: Reach, last: Reach } where first <= last

// Corners that are listed out of order make an outline that crosses itself and covers too little,
// so such an outline is refused.
pub table Flaw   | message: LogLine {
  crosses_itself | "the outline crosses or touches itself; list its corners in order"
  has_no_area    | "the outline encloses no area"
}

pub data Edge { from: Offset, to: Offset }

fn is_between(value: Int, a: Int, b: Int) -> Bool { min(a, b) <= value <= max(a, b) }

fn Edge.spans(self, point: Offset) -> Bool {
  is_between(point.x, @from.x, @to.x) and is_between(point.y, @from.y, @to.y)
}

// Positive on one side of the edge's line, negative on the other, and 0 on it.
fn Edge.side(self, point: Offset) -> Int {
  claim result == side_of(self, point)

  turn(@from, @to, point)
}

fn Edge.has(self, point: Offset) -> Bool {
  claim result == holds(self, point)

  @spans(point) and @side(point) == 0
}

fn Edge.separates(self, other: Edge) -> Bool {
  claim result == straddles(other, self)

  @side(other.from) * @side(other.to) < 0
}

fn Edge.meets(self, other: Edge) -> Bool {
  proved require @from != @to, other.from != other.to
  claim result == coverage.share_a_point(self, other)

  proof meeting_is_sharing(self, other)
  (@separates(other) and other.separates(self))
    or @has(other.from)
    or @has(other.to)
    or other.has(@from)
    or other.has(@to)
}

// A cell's square reaches half a cell each way. That moves `side` by at most half of `extent`.
fn Edge.touches_cell(self, cell: Offset) -> Bool {
  claim result == is_near(self, cell.x, cell.y)

  extent = (@to.x - @from.x).abs() + (@to.y - @from.y).abs()
  @spans(cell) and 2 * @side(cell).abs() <= extent
}

// An edge counts its upper end and not its lower, so a ray through a corner is counted correctly.
fn Edge.crosses_ray_from(self, point: Offset) -> Bool {
  claim result == coverage.is_crossed(self, center(point.x, point.y))

  (@from.y <= point.y < @to.y and @side(point) > 0)
    or (@to.y <= point.y < @from.y and @side(point) < 0)
}

fn covers(edges: [Edge], cell: Offset) -> Bool {
  claim result == is_found(edges, cell.x, cell.y)

  edges.any(edge => edge.touches_cell(cell))
    or edges.count(edge => edge.crosses_ray_from(cell)) % 2 == 1
}

// A corner that repeats the one before it adds no edge, so an outline may end where it began.
fn edges_of(corners: [Offset]) -> List<Edge> {
  claim result == coverage.edges(corners)
  claim if corners.first() is some(start) { is_ring(result, start) }
  claim every edge in result { corners.has(edge.from) and corners.has(edge.to) }

  var edges = List<Edge>()
  for index, from in corners {
    invariant edges == range_list(0, index)
      .map(i => coverage.edge_from(corners, i))
      .filter(edge => edge.from != edge.to)
    invariant corners.size == 0
      or is_path(edges, corners[0], corners[if index < corners.size { index } else { 0 }])

    to = corners[(index + 1) % corners.size]
    if from != to { edges.push(Edge { from, to }) }
  }

  edges
}

fn crosses_itself(edges: [Edge]) -> Bool {
  proved require every edge in edges { edge.from != edge.to }
  claim result == coverage.touches_itself(edges)

  for later in 2..edges.size {
    // Neighbors share a corner, and the last edge is a neighbor of the first.
    start = if later == edges.size - 1 { 1 } else { 0 }
    if edges[start..later - 1].any(earlier => earlier.meets(edges[later])) { return true }
  }

  false
}

// Returns the cells whose squares the outline covers or touches, from the top row down.
pub fn strips_under(corners: [Offset]) -> List<Strip> {
  claim succeeds == coverage.is_sound(corners)
  claim (fails Flaw.crosses_itself) == coverage.touches_itself(coverage.edges(corners))
  claim if succeeds {
    coverage.are_cells_under(result, corners) and result.size > 0
  }

  start = corners.first() else fail Flaw.has_no_area
  edges = edges_of(corners)
  if crosses_itself(edges) { fail Flaw.crosses_itself }
  proof fan_is_area(edges, start, start)
  if edges.sum(edge => i128(edge.side(start))) == 0 { fail Flaw.has_no_area }

  var low = start, high = start
  for index, corner in corners {
    invariant low.x <= high.x and low.y <= high.y
    invariant every done in corners[..index] {
      low.x <= done.x <= high.x and low.y <= done.y <= high.y
    }

    low = Offset { x: min(low.x, corner.x), y: min(low.y, corner.y) }
    high = Offset { x: max(high.x, corner.x), y: max(high.y, corner.y) }
  }

  strips = scan(edges, low, high)
  proof box_holds_all(strips, corners, start, low, high)
  strips
}

// Returns the covered cells in the box from `low` to `high`.
fn scan(edges: [Edge], low: Offset, high: Offset) -> List<Strip> {
  proved require low.x <= high.x and low.y <= high.y
  claim is_scanned(result, edges, low, high, low.x, high.y + 1)

  var strips = List<Strip>()
  for y in low.y..high.y + 1 {
    in_row = edges.filter(edge => is_between(y, edge.from.y, edge.to.y))
    for x in low.x..high.x + 1 {
      invariant is_scanned(strips, edges, low, high, x, y)

      if covers(in_row, Offset { x, y }) { add_cell(edit strips, x, y) }
    }
  }

  strips
}

fn add_cell(edit strips: List<Strip>, x: Reach, y: Reach) {
  claim every u: Int {
    every v: Int {
      coverage.has_cell(strips, u, v)
        == (coverage.has_cell(old strips, u, v) or (u == x and v == y))
    }
  }

  if edit strips.last() is some(strip) and strip.y == y and strip.last == x - 1 {
    strip.last = x
  } else {
    strips.push(Strip { y, first: x, last: x })
  }
}
