// What the nearest unsafe cell and the best site are, for claims. These call none of the code that
// they judge.
import ./best_site { Best, Point }
import ./safety { SafetyMap }

// Any cell at all.
pub spec data AnyCell { x: Int, y: Int }

// The squared distance from (x, y) to (u, v).
pub spec fn squared_between(x: Int, y: Int, u: Int, v: Int) -> Int {
  (u - x) * (u - x) + (v - y) * (v - y)
}

pub spec fn squared_to(x: Int, y: Int, cell: Point) -> Int { squared_between(x, y, cell.x, cell.y) }

pub spec fn is_unsafe(map: SafetyMap, x: Int, y: Int) -> Bool {
  y < 0 or y >= map.rows.size or x < 0 or x >= map.rows[y].size or map.rows[y][x] is not :safe
}

// The cell is nearer to (x, y) than (u, v) is. A tie goes to the left, and then to the highest.
pub spec fn is_preferred(x: Int, y: Int, cell: Point, u: Int, v: Int) -> Bool {
  squared_to(x, y, cell) < squared_between(x, y, u, v)
    or (squared_to(x, y, cell) == squared_between(x, y, u, v)
      and (cell.x < u or (cell.x == u and cell.y <= v)))
}

pub spec fn is_nearest_unsafe(map: SafetyMap, x: Int, y: Int, cell: Point) -> Bool {
  is_unsafe(map, cell.x, cell.y) and every other: AnyCell {
    if is_unsafe(map, other.x, other.y) { is_preferred(x, y, cell, other.x, other.y) }
  }
}

pub spec fn has_unsafe_within(map: SafetyMap, x: Int, y: Int, limit: Int) -> Bool {
  any cell: Point {
    is_unsafe(map, cell.x, cell.y) and squared_to(x, y, cell) <= limit
  }
}

// The site is safe, and its nearest unsafe cell and the distance to it are true.
pub spec fn is_measured(map: SafetyMap, best: Best) -> Bool {
  not is_unsafe(map, best.site.x, best.site.y)
    and is_nearest_unsafe(map, best.site.x, best.site.y, best.nearest_unsafe)
    and best.squared_distance == squared_to(best.site.x, best.site.y, best.nearest_unsafe)
}

// Every candidate before this site in reading order is nearer to an unsafe cell.
pub spec fn wins_ties(map: SafetyMap, is_candidate: fn(Int, Int) -> Bool, best: Best) -> Bool {
  every y in 0..map.rows.size {
    every x in 0..map.width {
      if is_candidate(x, y) and (y < best.site.y or (y == best.site.y and x < best.site.x)) {
        has_unsafe_within(map, x, y, best.squared_distance - 1)
      }
    }
  }
}
