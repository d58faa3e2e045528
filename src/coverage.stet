// What it means for a cell to be under an outline, for claims. These speak of every point of the
// cell's square, in fractions of any size, and call none of the code that they judge.
import ./geometry { Offset }
import ./outline { Edge, Strip }

// The point (x / d, y / d). It's a point only if d is positive.
pub spec data Spot { x: Int, y: Int, d: Int }

pub spec fn edge_from(corners: [Offset], index: Int) -> Edge {
  require 0 <= index < corners.size

  Edge { from: corners[index], to: corners[if index + 1 < corners.size { index + 1 } else { 0 }] }
}

// From each corner to the next, and back to the first. A repeated corner adds no edge.
pub spec fn edges(corners: [Offset]) -> [Edge] {
  range_list(0, corners.size)
    .map(index => edge_from(corners, index))
    .filter(edge => edge.from != edge.to)
}

// A cell's square includes its border.
pub spec fn is_in_cell(spot: Spot, x: Int, y: Int) -> Bool {
  spot.d > 0
    and -spot.d <= 2 * (spot.x - x * spot.d) <= spot.d
    and -spot.d <= 2 * (spot.y - y * spot.d) <= spot.d
}

// This is 0 on the edge's line. If the edge runs down the map, it's positive to the left.
pub spec fn lean(edge: Edge, spot: Spot) -> Int {
  (edge.to.x - edge.from.x) * (spot.y - edge.from.y * spot.d)
    - (edge.to.y - edge.from.y) * (spot.x - edge.from.x * spot.d)
}

pub spec fn is_within(value: Int, a: Int, b: Int) -> Bool { a <= value <= b or b <= value <= a }

pub spec fn is_on(edge: Edge, spot: Spot) -> Bool {
  spot.d > 0
    and lean(edge, spot) == 0
    and is_within(spot.x, edge.from.x * spot.d, edge.to.x * spot.d)
    and is_within(spot.y, edge.from.y * spot.d, edge.to.y * spot.d)
}

// A ray from the spot to the right crosses the edge, at its upper end or between its ends.
pub spec fn is_crossed(edge: Edge, spot: Spot) -> Bool {
  (edge.from.y * spot.d <= spot.y < edge.to.y * spot.d and lean(edge, spot) > 0)
    or (edge.to.y * spot.d <= spot.y < edge.from.y * spot.d and lean(edge, spot) < 0)
}

// The spot is on the outline, or inside it, where a ray crosses an odd number of edges.
pub spec fn is_covered(ring: [Edge], spot: Spot) -> Bool {
  (any edge in ring { is_on(edge, spot) }) or ring.count(edge => is_crossed(edge, spot)) % 2 == 1
}

pub spec fn is_under(ring: [Edge], x: Int, y: Int) -> Bool {
  any spot: Spot { is_in_cell(spot, x, y) and is_covered(ring, spot) }
}

pub spec fn has_cell(strips: [Strip], x: Int, y: Int) -> Bool {
  any strip in strips { strip.y == y and strip.first <= x <= strip.last }
}

// The strips hold every cell that the outline covers or touches, and no other.
pub spec fn are_cells_under(strips: [Strip], corners: [Offset]) -> Bool {
  opaque
  every x: Int {
    every y: Int { has_cell(strips, x, y) == is_under(edges(corners), x, y) }
  }
}

pub spec fn share_a_point(a: Edge, b: Edge) -> Bool {
  any spot: Spot { is_on(a, spot) and is_on(b, spot) }
}

// Two edges share a point, though neither follows the other.
pub spec fn touches_itself(ring: [Edge]) -> Bool {
  any later in 0..ring.size {
    any earlier in 0..later - 1 {
      later - earlier < ring.size - 1 and share_a_point(ring[earlier], ring[later])
    }
  }
}

// Twice the area, by the shoelace formula. Its sign says which way the outline runs.
pub spec fn doubled_area(ring: [Edge]) -> Int {
  ring.sum(edge => edge.from.x * edge.to.y - edge.to.x * edge.from.y)
}

pub spec fn is_sound(corners: [Offset]) -> Bool {
  opaque
  not touches_itself(edges(corners)) and doubled_area(edges(corners)) != 0
}
