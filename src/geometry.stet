// The numbers that describe the ground and the lander. Their ranges keep every product in a tilt
// comparison within 128 bits, and every product in a clearance comparison within 64.

import json { Json }

pub const max_height = 1_000_000_000
pub const max_reach = 1000

// Heights and lengths share one unit, such as millimeters.
pub type Height = Int where -max_height <= it <= max_height
pub type Length = Int where 0 <= it <= max_height
pub type CellSize = Int where 1 <= it <= 1_000_000

// How many of the lander's units make one of the terrain's.
pub type HeightUnit = Int where 1 <= it <= 1_000_000

// A tilt, as so much rise over so much run.
pub data Slope is Json { rise: Rise, run: Run }
pub type Rise = Int where 0 <= it <= 1_000_000
pub type Run = Int where 1 <= it <= 1_000_000

// A position in cells from the lander's center. x grows to the right, and y grows down the map.
pub data Offset { x: Reach, y: Reach }
pub type Reach = Int where -max_reach <= it <= max_reach

// Writes a cell's column and row, whether or not it's on the map.
pub fn place_text(x: Int, y: Int) -> Text { "{x},{y}" }

// Returns twice the area of a triangle. Its sign says which way the corners turn, and it's 0 if
// they are in a line.
pub fn turn(a: Offset, b: Offset, c: Offset) -> Int {
  (b.x - a.x) * (c.y - a.y) - (c.x - a.x) * (b.y - a.y)
}

expect turn(Offset { x: 0, y: 0 }, Offset { x: 2, y: 0 }, Offset { x: 0, y: 3 }) == 6
expect turn(Offset { x: 0, y: 0 }, Offset { x: 0, y: 3 }, Offset { x: 2, y: 0 }) == -6
expect turn(Offset { x: 1, y: 1 }, Offset { x: 2, y: 3 }, Offset { x: 4, y: 7 }) == 0
