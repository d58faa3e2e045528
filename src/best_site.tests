import ./safety { Verdict }

fn map_of(width: Size, height: Size, unsafe_cells: [(Int, Int)]) -> SafetyMap {
  rows = List.filled_by(height, y => List.filled_by(width, x => if unsafe_cells.has((x, y)) {
    Verdict.tilt
  } else {
    Verdict.safe
  }))

  SafetyMap { width, rows }
}

fn best_of(width: Size, height: Size, unsafe_cells: [(Int, Int)]) -> (Int, Int, i128)? {
  best = try find(map_of(width, height, unsafe_cells))
  (best.site.x, best.site.y, best.squared_distance)
}

expect best_of(2, 1, [(0, 0), (1, 0)]) is none
expect best_of(2, 1, [(0, 0)]) == (1, 0, 1)

test "the map's edge counts as unsafe" { expect best_of(7, 7, []) == (3, 3, 16) }

test "a tie goes to the highest row, and then to the left" {
  expect best_of(6, 6, []) == (2, 2, 9)
  expect best_of(2, 2, [(0, 0)]) == (1, 0, 1)
}

test "of equally near unsafe cells, the leftmost is named, and then the highest" {
  (unsafe_cells, expected) = each<(List<(Int, Int)>, Point)>(
    ([], Point { x: -1, y: 2 }),
    ([(4, 0), (0, 4)], Point { x: 0, y: 4 }),
    ([(0, 4), (0, 0), (4, 0)], Point { x: 0, y: 0 }),
  )

  expect find(map_of(5, 5, unsafe_cells))?.nearest_unsafe == expected
}

test "distance is in a straight line" {
  expect best_of(7, 7, [(1, 1), (5, 1), (1, 5), (5, 5)]) == (3, 3, 8)
}

test "only a safe candidate is chosen, though every unsafe cell counts" {
  map = map_of(7, 7, [(2, 3)])
  expect find_among(map, (x, y) => x == 1 and y >= 2) == Best {
    site: Point { x: 1, y: 5 },
    nearest_unsafe: Point { x: -1, y: 5 },
    squared_distance: 4,
  }

  expect find_among(map, (x, y) => x == 2 and y == 3) is none
}

type Side = Int where 1 <= it <= 16

test "the best site matches a search of every pair of cells" (
  width: Side,
  height: Side,
  marks: List<(u8, u8)>,
) {
  var hazards = marks.map(((x, y)) => (Int(x) % width, Int(y) % height))
  for x in 0..width { hazards.extend([(x, -1), (x, Int(height))]) }
  for y in 0..height { hazards.extend([(-1, y), (Int(width), y)]) }

  var expected: Best? = none, farthest = 0
  for y in 0..height {
    for x in 0..width {
      (distance, u, v) = hazards.map(((u, v)) => ((u - x).pow(2) + (v - y).pow(2), u, v)).min()
        else panic("the edges are listed")
      if distance > farthest {
        farthest = distance
        expected = Best {
          site: Point { x, y },
          nearest_unsafe: Point { x: u, y: v },
          squared_distance: distance,
        }
      }
    }
  }

  expect find(map_of(width, height, hazards)) == expected
}
