import random
import ./outline_model { Shape }

fn strips_of(corners: [(Int, Int)]) -> List<Strip> {
  strips_under(corners.map(((x, y)) => Offset { x, y }))
}

fn is_under(strips: [Strip], x: Int, y: Int) -> Bool {
  strips.any(strip => strip.y == y and strip.first <= x <= strip.last)
}

// Draws the cells from (0, 0) to (4, 4), with a space between rows.
fn picture(corners: [(Int, Int)]) -> Text {
  strips = strips_of(corners)
  List
    .filled_by(
      5,
      y => List.filled_by(5, x => if is_under(strips, x, y) { "#" } else { "." }).join(""),
    )
    .join(" ")
}

expect picture([(1, 1), (3, 1), (3, 2), (1, 2)]) == "..... .###. .###. ..... ....."

test "a cell that is touched at one corner is under the belly" {
  expect picture([(0, 0), (3, 0), (0, 3)]) == "####. ####. ###.. ##... ....."
}

test "a sliver covers the cells that it passes through, though it misses their centers" {
  expect picture([(0, 0), (4, 1), (3, 1)]) == "###.. .#### ..... ..... ....."
}

test "a notch is left out" {
  expect picture([(0, 0), (1, 0), (1, 3), (3, 3), (3, 0), (4, 0), (4, 4), (0, 4)])
    == "##.## ##.## ##.## ##### #####"
}

test "an outline may run either way, and may end where it began" {
  expect strips_of([(0, 0), (0, 3), (3, 0), (0, 0)]) == strips_of([(0, 0), (3, 0), (0, 3)])
}

expect strips_of([(0, 0), (4, 0), (0, 2), (3, 2)]) fails Flaw.crosses_itself
expect strips_of([(0, 0), (4, 0), (4, 4), (2, 0), (0, 4)]) fails Flaw.crosses_itself
expect strips_of([(0, 0), (2, 0), (0, 2), (0, 0), (2, 0), (0, 2)]) fails Flaw.crosses_itself
expect strips_of([(0, 0), (1, 1), (3, 3)]) fails Flaw.has_no_area
expect strips_of([(0, 0), (1, 1)]) fails Flaw.has_no_area
expect strips_of([(0, 0)]) fails Flaw.has_no_area
expect strips_of([]) fails Flaw.has_no_area

// Walks the edge in steps so small that it stops on every border between cells that it crosses.
fn walk_touches(from: (Int, Int), to: (Int, Int), x: Int, y: Int) -> Bool {
  (dx, dy) = (to.0 - from.0, to.1 - from.1)
  steps = 2 * max(dx.abs(), 1) * max(dy.abs(), 1)
  (steps + 1).any_below(step => {
    2 * ((from.0 - x) * steps + dx * step).abs() <= steps
      and 2 * ((from.1 - y) * steps + dy * step).abs() <= steps
  })
}

// A point off the outline is inside it if the angles that the edges fill add up to a full turn.
fn model_is_under(corners: [(Int, Int)], x: Int, y: Int) -> Bool {
  var angle = 0.0
  for index, from in corners {
    to = corners[(index + 1) % corners.size]
    if walk_touches(from, to, x, y) { return true }
    (ax, ay, bx, by) = (from.0 - x, from.1 - y, to.0 - x, to.1 - y)
    angle += F64(ax * by - ay * bx).atan2(F64(ax * bx + ay * by))
  }

  angle.abs() > 3.0
}

fn shape_of(corners: [(Int, Int)]) -> Shape {
  _ = strips_of(corners) catch flaw {
    return match flaw {
      :crosses_itself => :tangled
      :has_no_area => :flat
    }
  }

  :simple
}

type Near = Int where -6 <= it <= 6

// Corners that would cross the outline so far are passed over, so that most runs end with a shape.
test "the cells match a model's" (start: [(Near, Near); 3], more: List<(Near, Near)>) {
  var corners: List<(Int, Int)> = [], strips = List<Strip>()
  for (x, y) in start { corners.push((x, y)) }
  expect shape_of(corners) == outline_model.shape_of(corners)
  strips = strips_of(corners) catch Flaw(_) { return }
  for (x, y) in more {
    expect shape_of(corners + [(x, y)]) == outline_model.shape_of(corners + [(x, y)])
    strips = strips_of(corners + [(x, y)]) catch Flaw(_) { continue }
    corners.push((x, y))
  }

  for y in -7..=7 {
    for x in -7..=7 {
      expect is_under(strips, x, y) == model_is_under(corners, x, y)
    }
  }
}

test "every small outline is accepted or refused as the model says" {
  (side, count) = each((4, 1), (4, 2), (4, 3), (4, 4), (3, 5))
  positions = side * side
  for choice in 0..positions.pow(count) {
    corners = List.filled_by(count, index => {
      position = choice / positions.pow(index) % positions
      (position % side, position / side)
    })

    expect shape_of(corners) == outline_model.shape_of(corners)
  }
}

test "an outline with one corner moved is accepted or refused as the model says" (seed: u64) {
  var rng = random.new(seed)
  var corners = outline_model.random_outline(edit rng, (-3, -3), (3, 3))
  moved = rng.below(corners.size)
  for position in 0..49 {
    corners[moved] = (position % 7 - 3, position / 7 - 3)
    expect shape_of(corners) == outline_model.shape_of(corners)
  }
}

// Compares the cells on both sides of each strip's ends and around each corner, and some at random.
fn expect_cells_match(corners: [(Int, Int)], edit rng: random.Rng) {
  strips = strips_of(corners)
  for strip in strips {
    for x in [strip.first - 1, strip.first, strip.last, strip.last + 1] {
      expect outline_model.is_under(corners, (x, strip.y)) == (strip.first <= x <= strip.last)
    }
  }

  for (x, y) in corners {
    for near in 0..9 {
      cell = (x + near % 3 - 1, y + near / 3 - 1)
      expect is_under(strips, cell.0, cell.1) == outline_model.is_under(corners, cell)
    }

    (u, v) = corners[rng.below(corners.size)]
    cell = outline_model.random_position(edit rng, (min(x, u), min(y, v)), (max(x, u), max(y, v)))
    expect is_under(strips, cell.0, cell.1) == outline_model.is_under(corners, cell)
  }
}

// Each outline fits in a box of some 4,000 cells, from square to as long as the reach allows.
test "the cells match the model's, anywhere within reach" (seed: u64, is_tall: Bool) {
  var rng = random.new(seed)
  short = 2 + rng.below(1 << rng.below(7))
  (width, height) = if is_tall { (short, 4000 / short) } else { (4000 / short, short) }
  low = outline_model.random_position(edit rng, (-1000, -1000), (1000 - width, 1000 - height))
  corners = outline_model.random_outline(edit rng, low, (low.0 + width, low.1 + height))
  expect_cells_match(corners, edit rng)
}

test "the cells match the model's, for a notched outline that reaches every limit" {
  var rng = random.new(1)
  expect_cells_match([(-1000, -997), (999, -1000), (-3, 7), (1000, 991), (-991, 1000)], edit rng)
}
