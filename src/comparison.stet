// Scores an onboard map against the reference, a site at a time.
import ./onboard { OnboardMap }
import ./safety { SafetyMap, Verdict }

pub table Mark              | symbol: Ascii | meaning: Str {
  accepted                  | '.'           | "safe, and accepted"
  rejected                  | 'x'           | "unsafe, and rejected"
  rejected_with_unsafe      | '-'           | "safe, but rejected with an unsafe site"
  false_alarm               | 'F'           | "false alarm"
  missed_tilt               | 'T'           | "missed: too much tilt"
  missed_clearance          | 'C'           | "missed: too little clearance"
  missed_tilt_and_clearance | 'B'           | "missed: too much tilt and too little clearance"
  missed_unknown            | '?'           | "missed: unknown ground under a foot or the belly"
}

table mark_for(is_accepted: Bool, verdict: Verdict, cell_has_unsafe: Bool) -> Mark {
  true  | :safe               | _     => :accepted
  true  | :tilt               | _     => :missed_tilt
  true  | :clearance          | _     => :missed_clearance
  true  | :tilt_and_clearance | _     => :missed_tilt_and_clearance
  true  | :unknown            | _     => :missed_unknown
  false | :safe               | true  => :rejected_with_unsafe
  false | :safe               | false => :false_alarm
  false | _                   | _     => :rejected
}

pub spec fn is_same_size(reference: SafetyMap, map: OnboardMap) -> Bool {
  reference.width == map.width and reference.rows.size == map.height
}

// An unsafe site of the terrain is in the onboard cell at this column and row.
pub spec fn holds_unsafe(reference: SafetyMap, map: OnboardMap, column: Int, row: Int) -> Bool {
  any y in 0..map.height {
    any x in 0..map.width {
      x / map.scale == column and y / map.scale == row and not reference.is_safe(x, y)
    }
  }
}

// All that the mark says of the site (x, y) is true. That's so of just one mark.
pub spec fn is_true(mark: Mark, reference: SafetyMap, map: OnboardMap, x: Int, y: Int) -> Bool {
  if not (0 <= y < reference.rows.size and 0 <= x < reference.width) { return false }

  (verdict, is_accepted) = (reference.rows[y][x], map.accepts(x, y))
  shares_cell = holds_unsafe(reference, map, x / map.scale, y / map.scale)
  match mark {
    :accepted => is_accepted and verdict is :safe
    :rejected => not is_accepted and verdict is not :safe
    :rejected_with_unsafe => not is_accepted and verdict is :safe and shares_cell
    :false_alarm => not is_accepted and verdict is :safe and not shares_cell
    :missed_tilt => is_accepted and verdict is :tilt
    :missed_clearance => is_accepted and verdict is :clearance
    :missed_tilt_and_clearance => is_accepted and verdict is :tilt_and_clearance
    :missed_unknown => is_accepted and verdict is :unknown
  }
}

fn cell_has_unsafe(reference: SafetyMap, map: OnboardMap, column: Size, row: Size) -> Bool {
  proved require column < map.width.ceil_div(map.scale), row < map.height.ceil_div(map.scale)
  claim result == holds_unsafe(reference, map, column, row)

  (left, top) = (column * map.scale, row * map.scale)
  for y in top..min(top + map.scale, map.height) {
    for x in left..min(left + map.scale, map.width) {
      if not reference.is_safe(x, y) { return true }
    }
  }

  false
}

// Returns a mark for every site, a row at a time from the top.
pub fn marks(reference: SafetyMap, map: OnboardMap) -> List<List<Mark>> {
  proved require is_same_size(reference, map)
  claim result.size == map.height
  claim every y, row in result {
    row.size == map.width and every x, mark in row { is_true(mark, reference, map, x, y) }
  }

  // A cell may hold a million sites, so it's searched once and not for each of them.
  has_unsafe = List.filled_by(map.height.ceil_div(map.scale), row => {
    List.filled_by(
      map.width.ceil_div(map.scale),
      column => cell_has_unsafe(reference, map, column, row),
    )
  })

  List.filled_by(map.height, y => List.filled_by(map.width, x => {
    mark_for(map.accepts(x, y), reference.rows[y][x], has_unsafe[y / map.scale][x / map.scale])
  }))
}

pub fn passes(reference: SafetyMap, map: OnboardMap) -> Bool {
  claim result == every y in 0..map.height {
    every x in 0..map.width {
      if map.accepts(x, y) { reference.is_safe(x, y) }
    }
  }

  for y in 0..map.height {
    for x in 0..map.width {
      if map.accepts(x, y) and not reference.is_safe(x, y) { return false }
    }
  }

  true
}
