// The height grid.
import ./geometry { Height, max_height }

// A height, or `unknown`. A large grid of optionals would take several times the memory.
pub type Cell = i32 where unknown <= it <= max_height
pub const unknown = -max_height - 1

pub type Terrain { pub readonly width: Size, pub readonly rows: List<List<Cell>> }
  claim every row in @rows { row.size == @width }

pub fn Terrain.new(width: Size, take rows: List<List<Cell>>) -> Terrain {
  proved require every row in rows { row.size == width }

  Terrain { width, rows }
}

// Returns none if the height is unknown, as it is anywhere off the map.
pub fn Terrain.height_at(self, x: Int, y: Int) -> Height? {
  row = try @rows.get(y)
  cell = try row.get(x)
  if cell == unknown { none } else { Int(cell) }
}
