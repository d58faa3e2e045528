fn foot(x: Reach, y: Reach, ground: Height) -> Foot { Foot { at: Offset { x, y }, ground } }

// Feet at the corners of a square that's two cells wide, clockwise from the top left.
fn square(a: Height, b: Height, c: Height, d: Height) -> [Foot; 4] {
  [foot(-1, -1, a), foot(1, -1, b), foot(1, 1, c), foot(-1, 1, d)]
}

fn liftable_feet(feet: [Foot; 4]) -> List<Int> {
  planes = resting_planes(feet)
  [0, 1, 2, 3].filter(index => planes[index] is not none)
}

test "on a rock, the lander rocks about the diagonal through it" {
  expect resting_planes(square(10, 0, 0, 0)) == [
    none,
    Plane { per_x: 0, per_y: -20, base: 20, divisor: 4 },
    none,
    Plane { per_x: -20, per_y: 0, base: 20, divisor: 4 },
  ]
}

test "over a pit, the lander stands level or drops a foot into it" {
  expect liftable_feet(square(-10, 0, 0, 0)) == [0, 2]
}

test "on an even slope, all four feet touch" {
  expect liftable_feet(square(0, 6, 8, 2)) == [0, 1, 2, 3]
}

test "a foot inside the other three gives three planes on a peak, and one over a pit" {
  outer = [foot(-2, -1, 0), foot(2, -1, 0), foot(0, 2, 0)]
  expect liftable_feet([outer[0], outer[1], outer[2], foot(0, 0, 5)]) == [0, 1, 2]
  expect liftable_feet([outer[0], outer[1], outer[2], foot(0, 0, -5)]) == [3]
}

test "three feet in a line are no plane of their own" {
  expect liftable_feet([foot(-1, 0, 0), foot(0, 0, 5), foot(1, 0, 0), foot(0, 2, 0)]) == [0, 2]
}

test "tilt is the steepest slope, and exactly the limit passes" {
  plane = Plane { per_x: 3, per_y: -4, base: 0, divisor: 1 }
  expect not plane.is_too_steep(Slope { rise: 1, run: 2 }, 10)
  expect plane.is_too_steep(Slope { rise: 499_999, run: 1_000_000 }, 10)
}

test "a rock fails by a fraction of a unit, and exactly the limit passes" {
  plane = Plane { per_x: 1, per_y: 0, base: 0, divisor: 1000 }
  expect not plane.is_too_close(0, 0, 7, 7)
  expect plane.is_too_close(-1, 0, 7, 7)
}

test "the widest lander on the roughest ground doesn't overflow" {
  top = 1_000_000_000
  feet = [
    foot(-1000, -1000, each(-top, top)),
    foot(1000, -1000, each(-top, top)),
    foot(1000, 1000, each(-top, top)),
    foot(-1000, 1000, each(-top, top)),
  ]

  for found in resting_planes(feet) {
    plane = found else continue
    is_level = plane.per_x == 0 and plane.per_y == 0
    expect plane.is_too_steep(Slope { rise: 1_000_000, run: 1_000_000 }, 999_999) != is_level
  }
}
