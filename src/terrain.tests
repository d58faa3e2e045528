import ./terrain_reader { parse }

test "x counts columns from the left, and y rows from the top" {
  terrain = parse("1 2 3\n4 ? -6\n")
  expect terrain.width == 3 and terrain.rows.size == 2
  expect terrain.height_at(2, 0) == 3
  expect terrain.height_at(0, 1) == 4
  expect terrain.height_at(2, 1) == -6
  expect terrain.height_at(1, 1) is none
}

test "ground off the map is unknown" {
  (x, y) = each((-1, 0), (0, -1), (2, 0), (0, 2), (-1, 1))
  expect parse("1 2\n3 4").height_at(x, y) is none
}
