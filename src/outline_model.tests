// A slow model of outlines, which solves for where lines meet and shares no code with the program.
import random

pub type Position = (Int, Int)
pub type Shape = simple | tangled | flat

fn minus(a: Position, b: Position) -> Position { (a.0 - b.0, a.1 - b.1) }
fn cross(a: Position, b: Position) -> Int { a.0 * b.1 - a.1 * b.0 }
fn dot(a: Position, b: Position) -> Int { a.0 * b.0 + a.1 * b.1 }

type Overlap = nowhere | point | stretch

// Says how much the segment from a to b shares with the one from c to d.
fn overlap(a: Position, b: Position, c: Position, d: Position) -> Overlap {
  (first, second, apart) = (minus(b, a), minus(d, c), minus(c, a))
  whole = cross(first, second)
  if whole != 0 {
    shares = [cross(apart, second), cross(apart, first)]
    return if shares.all(share => 0 <= share * whole.sign() <= whole.abs()) {
      :point
    } else {
      :nowhere
    }
  }

  if cross(apart, first) != 0 { return :nowhere }
  (start, end) = (dot(apart, first), dot(minus(d, a), first))
  length = min(max(start, end), dot(first, first)) - max(min(start, end), 0)
  if length < 0 { :nowhere } else if length == 0 { :point } else { :stretch }
}

// In a simple outline, neighboring edges share one point, and other edges share none.
pub fn shape_of(corners: [Position]) -> Shape {
  var ring = copy corners
  ring.dedup()
  if ring.size > 1 and ring.first() == ring.last() { _ = ring.pop() }
  count = ring.size
  if count < 3 or (count == 3 and cross(minus(ring[1], ring[0]), minus(ring[2], ring[0])) == 0) {
    return :flat
  }

  for i in 0..count {
    for step in 1..count {
      j = (i + step) % count
      allowed: Overlap = if step == 1 or step == count - 1 { :point } else { :nowhere }
      if overlap(ring[i], ring[(i + 1) % count], ring[j], ring[(j + 1) % count]) != allowed {
        return :tangled
      }
    }
  }

  :simple
}

// Cuts a segment down to a cell's column and then to its row, and sees whether any of it is left.
// Places along it are counted in steps that reach every border between cells.
fn touches(from: Position, to: Position, cell: Position) -> Bool {
  (way, target) = (minus(to, from), minus(cell, from))
  steps = 2 * max(way.0.abs(), 1) * max(way.1.abs(), 1)
  var first = 0, last = steps
  for (length, center) in [(way.0, target.0), (way.1, target.1)] {
    if length == 0 {
      if center != 0 { return false }
    } else {
      (middle, half) = (center * steps / length, steps / (2 * length.abs()))
      (first, last) = (max(first, middle - half), min(last, middle + half))
    }
  }

  first <= last
}

// A point off the outline is inside it if the angles that the edges fill add up to a full turn.
pub fn is_under(corners: [Position], cell: Position) -> Bool {
  var angle = 0.0
  for index, from in corners {
    to = corners[(index + 1) % corners.size]
    if touches(from, to, cell) { return true }
    (a, b) = (minus(from, cell), minus(to, cell))
    angle += F64(cross(a, b)).atan2(F64(dot(a, b)))
  }

  angle.abs() > 3.0
}

// Returns a simple outline, often concave, whose corners are from `low` to `high`.
pub fn random_outline(edit rng: random.Rng, low: Position, high: Position) -> List<Position> {
  var corners = List<Position>()
  while shape_of(corners) != :simple {
    corners = List.filled_by(3, _ => random_position(edit rng, low, high))
  }

  for _ in 0..rng.below(16) {
    var grown = copy corners
    grown.insert(rng.below(corners.size), random_position(edit rng, low, high))
    if shape_of(grown) == :simple { corners = grown }
  }

  corners
}

pub fn random_position(edit rng: random.Rng, low: Position, high: Position) -> Position {
  (low.0 + rng.below(high.0 - low.0 + 1), low.1 + rng.below(high.1 - low.1 + 1))
}
