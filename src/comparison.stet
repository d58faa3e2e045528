// Scores an onboard map against the reference, a site at a time.
import ./best_site { Point }
import ./distances { AnyCell }
import ./onboard { OnboardMap }
import ./safety { SafetyMap, Site, Verdict }

pub table Mark              | symbol: Ascii | meaning: Str {
  accepted                  | '.'           | "safe, and accepted"
  rejected                  | 'x'           | "unsafe, and rejected"
  rejected_with_unsafe      | '-'           | "safe, but rejected with an unsafe site"
  false_alarm               | 'F'           | "false alarm"
  missed_tilt               | 'T'           | "missed: too much tilt"
  missed_clearance          | 'C'           | "missed: too little clearance"
  missed_tilt_and_clearance | 'B'           | "missed: too much tilt and too little clearance"
  missed_unknown            | '?'           | "missed: unknown ground under a foot or the belly"
}

table mark_for(is_accepted: Bool, verdict: Verdict, cell_has_unsafe: Bool) -> Mark {
  true  | :safe               | _     => :accepted
  true  | :tilt               | _     => :missed_tilt
  true  | :clearance          | _     => :missed_clearance
  true  | :tilt_and_clearance | _     => :missed_tilt_and_clearance
  true  | :unknown            | _     => :missed_unknown
  false | :safe               | true  => :rejected_with_unsafe
  false | :safe               | false => :false_alarm
  false | _                   | _     => :rejected
}

pub spec fn is_same_size(reference: SafetyMap, map: OnboardMap) -> Bool {
  reference.width == map.width and reference.rows.size == map.height
}

// The site (x, y) is on the terrain, and in the onboard cell at this column and row.
pub spec fn is_in_cell(map: OnboardMap, x: Int, y: Int, column: Int, row: Int) -> Bool {
  0 <= x < map.width and 0 <= y < map.height and x / map.scale == column and y / map.scale == row
}

pub spec fn holds_unsafe(reference: SafetyMap, map: OnboardMap, column: Int, row: Int) -> Bool {
  any site: AnyCell {
    is_in_cell(map, site.x, site.y, column, row) and not reference.is_safe(site.x, site.y)
  }
}

// All that the mark says of the site (x, y) is true. That's so of just one mark.
pub spec fn is_true(mark: Mark, reference: SafetyMap, map: OnboardMap, x: Int, y: Int) -> Bool {
  if not (0 <= y < reference.rows.size and 0 <= x < reference.width) { return false }

  (verdict, is_accepted) = (reference.rows[y][x], map.accepts(x, y))
  shares_cell = holds_unsafe(reference, map, x / map.scale, y / map.scale)
  match mark {
    :accepted => is_accepted and verdict is :safe
    :rejected => not is_accepted and verdict is not :safe
    :rejected_with_unsafe => not is_accepted and verdict is :safe and shares_cell
    :false_alarm => not is_accepted and verdict is :safe and not shares_cell
    :missed_tilt => is_accepted and verdict is :tilt
    :missed_clearance => is_accepted and verdict is :clearance
    :missed_tilt_and_clearance => is_accepted and verdict is :tilt_and_clearance
    :missed_unknown => is_accepted and verdict is :unknown
  }
}

// The cell's sites that come before (x, y) in reading order are all safe.
spec fn is_safe_before(
  reference: SafetyMap,
  map: OnboardMap,
  column: Int,
  row: Int,
  x: Int,
  y: Int,
) -> Bool {
  every site: AnyCell {
    if is_in_cell(map, site.x, site.y, column, row)
        and (site.y < y or (site.y == y and site.x < x)) {
      reference.is_safe(site.x, site.y)
    }
  }
}

fn cell_has_unsafe(reference: SafetyMap, map: OnboardMap, column: Size, row: Size) -> Bool {
  proved require column < map.width.ceil_div(map.scale), row < map.height.ceil_div(map.scale)
  claim result == holds_unsafe(reference, map, column, row)

  (left, top) = (column * map.scale, row * map.scale)
  for y in top..min(top + map.scale, map.height) {
    invariant is_safe_before(reference, map, column, row, left, y)

    for x in left..min(left + map.scale, map.width) {
      invariant is_safe_before(reference, map, column, row, x, y)

      if not reference.is_safe(x, y) {
        spec site = AnyCell { x, y }
        prove is_in_cell(map, site.x, site.y, column, row)
        return true
      }
    }
  }

  false
}

// `has_unsafe` is for the onboard cells that row y runs through.
fn row_marks(reference: SafetyMap, map: OnboardMap, y: Size, has_unsafe: [Bool]) -> List<Mark> {
  proved require is_same_size(reference, map), y < map.height
  proved require has_unsafe.size == map.width.ceil_div(map.scale)
  proved require every column, found in has_unsafe {
    found == holds_unsafe(reference, map, column, y / map.scale)
  }

  claim result.size == map.width
  claim every x, mark in result { is_true(mark, reference, map, x, y) }

  List.filled_by(
    map.width,
    x => mark_for(map.accepts(x, y), reference.rows[y][x], has_unsafe[x / map.scale]),
  )
}

// Returns a mark for every site, a row at a time from the top.
pub fn marks(reference: SafetyMap, map: OnboardMap) -> List<List<Mark>> {
  proved require is_same_size(reference, map)
  claim result.size == map.height
  claim every y, row in result {
    row.size == map.width and every x, mark in row { is_true(mark, reference, map, x, y) }
  }

  // A cell may hold a million sites, so it's searched once and not for each of them.
  has_unsafe = List.filled_by(map.height.ceil_div(map.scale), row => {
    List.filled_by(
      map.width.ceil_div(map.scale),
      column => cell_has_unsafe(reference, map, column, row),
    )
  })

  prove every row, cells in has_unsafe {
    cells.size == map.width.ceil_div(map.scale)
      and every column, found in cells { found == holds_unsafe(reference, map, column, row) }
  }

  List.filled_by(map.height, y => row_marks(reference, map, y, has_unsafe[y / map.scale]))
}

// Every accepted site has to be safe, and so does the chosen one.
pub fn passes(reference: SafetyMap, map: OnboardMap, chosen: Site?) -> Bool {
  claim result
    == ((if chosen is some(site) { reference.is_safe(site.x, site.y) })
      and every y in 0..map.height {
        every x in 0..map.width { not is_missed(reference, map, x, y) }
      })

  if chosen is some(site) and not reference.is_safe(site.x, site.y) { return false }
  for y in 0..map.height {
    for x in 0..map.width {
      if map.accepts(x, y) and not reference.is_safe(x, y) { return false }
    }
  }

  true
}

// A missed site, the reason that it's unsafe, and how far it is from the nearest rejected site.
pub data Miss { site: Point, verdict: Verdict, squared_distance: i128 }

pub spec fn is_missed(reference: SafetyMap, map: OnboardMap, x: Int, y: Int) -> Bool {
  map.accepts(x, y) and not reference.is_safe(x, y)
}

// Everything off the terrain counts as rejected.
pub spec fn has_rejected_within(map: OnboardMap, x: Int, y: Int, limit: Int) -> Bool {
  any cell: Point {
    not map.accepts(cell.x, cell.y) and distances.squared_between(x, y, cell.x, cell.y) <= limit
  }
}

// The site is missed, and its reason and its distance are true.
pub spec fn is_measured(reference: SafetyMap, map: OnboardMap, miss: Miss) -> Bool {
  (x, y) = (miss.site.x, miss.site.y)
  is_missed(reference, map, x, y)
    and reference.rows.get(y) is some(row)
    and row.get(x) == miss.verdict
    and has_rejected_within(map, x, y, miss.squared_distance)
    and not has_rejected_within(map, x, y, miss.squared_distance - 1)
}

// The map as the onboard software sees it. Its reasons aren't kept, so they're all unknown.
fn believed(map: OnboardMap) -> SafetyMap {
  claim result.width == map.width and result.rows.size == map.height
  claim every x: Int, y: Int { distances.is_unsafe(result, x, y) == not map.accepts(x, y) }

  rows = List.filled_by(map.height, y => List.filled_by(map.width, x => {
    if map.accepts(x, y) { Verdict.safe } else { Verdict.unknown }
  }))

  SafetyMap { width: map.width, rows }
}

// Returns the missed site that's farthest from any rejected one. That's the unsafe site which the
// onboard software would think best.
pub fn worst_miss(reference: SafetyMap, map: OnboardMap) -> Miss? {
  proved require is_same_size(reference, map)
  claim if result is some(worst) { is_measured(reference, map, worst) }

  // No missed site is farther from a rejected one, or as far and earlier in reading order. If
  // there's no worst miss, then no site is missed.
  claim every y in 0..map.height {
    every x in 0..map.width {
      if is_missed(reference, map, x, y) {
        result is some(worst)
          and has_rejected_within(map, x, y, worst.squared_distance)
          and if y < worst.site.y or (y == worst.site.y and x < worst.site.x) {
            has_rejected_within(map, x, y, worst.squared_distance - 1)
          }
      }
    }
  }

  worst = try best_site.find_among(believed(map), (x, y) => not reference.is_safe(x, y))
  Miss {
    site: worst.site,
    verdict: reference.rows[worst.site.y][worst.site.x],
    squared_distance: worst.squared_distance,
  }
}

// The reference's verdict on the chosen site, and how far it is from the nearest unsafe cell.
pub data Choice { site: Site, verdict: Verdict, squared_distance: i128 }

pub fn judge_choice(reference: SafetyMap, site: Site) -> Choice {
  proved require site.x < reference.width, site.y < reference.rows.size
  claim result.site == site and result.verdict == reference.rows[site.y][site.x]
  claim distances.has_unsafe_within(reference, site.x, site.y, result.squared_distance)
  claim not distances.has_unsafe_within(reference, site.x, site.y, result.squared_distance - 1)

  Choice {
    site,
    verdict: reference.rows[site.y][site.x],
    squared_distance: best_site.measure(reference, site),
  }
}
