// Random cases, and a slow model of the output that shares no code or formulas with the program.
import random
import ./outline_model { Position }

// `cells` are those under the belly, in reading order.
data Heading { feet: List<Position>, own_outline: List<Position>?, cells: List<Position> }

pub type Case {
  heights: List<List<Int?>>,
  common_outline: List<Position>,
  headings: List<Heading>,
  cell_size: Int,
  rise: Int,
  run: Int,
  belly_height: Int,
  min_clearance: Int,
}

fn area(a: Position, b: Position, c: Position) -> Int {
  a.0 * (b.1 - c.1) + b.0 * (c.1 - a.1) + c.0 * (a.1 - b.1)
}

fn cells_under(outline: [Position]) -> List<Position> {
  (xs, ys) = (outline.map(corner => corner.0).sorted(), outline.map(corner => corner.1).sorted())
  var cells = List<Position>()
  for y in ys[0] - 1..=ys[ys.size - 1] + 1 {
    for x in xs[0] - 1..=xs[xs.size - 1] + 1 {
      if outline_model.is_under(outline, (x, y)) { cells.push((x, y)) }
    }
  }

  cells
}

fn random_belly(edit rng: random.Rng) -> List<Position> {
  low = (rng.below(3) - 2, rng.below(3) - 2)
  outline_model.random_outline(edit rng, low, (low.0 + 1 + rng.below(4), low.1 + 1 + rng.below(3)))
}

// The feet are anywhere near the center, so some are inside the others or three are in a line.
fn random_heading(edit rng: random.Rng, common_outline: [Position]) -> Heading {
  var feet = List<Position>()
  while feet.size < 4 { _ = feet.push_unique((rng.below(5) - 2, rng.below(5) - 2)) }
  if feet.all(foot => area(feet[0], feet[1], foot) == 0) {
    return random_heading(edit rng, common_outline)
  }

  if rng.below(2) == 0 {
    return Heading { feet, own_outline: none, cells: cells_under(common_outline) }
  }

  outline = random_belly(edit rng)
  Heading { feet, own_outline: outline, cells: cells_under(outline) }
}

// The numbers are small, so that many sites are exactly at a limit.
pub fn Case.new(seed: u64) -> Case {
  var rng = random.new(seed)
  (width, height, roughness) = (5 + rng.below(9), 5 + rng.below(7), 1 + rng.below(6))
  (slope_x, slope_y) = (rng.below(3) - 1, rng.below(3) - 1)
  heights = List.filled_by(height, y => List.filled_by(width, x => {
    if rng.below(90) == 0 { none } else { some(slope_x * x + slope_y * y + rng.below(roughness)) }
  }))

  common_outline = random_belly(edit rng)
  Case {
    heights,
    common_outline,
    headings: List.filled_by(1 + rng.below(3), _ => random_heading(edit rng, common_outline)),
    cell_size: 1 + rng.below(4),
    rise: rng.below(7),
    run: 1 + rng.below(3),
    belly_height: rng.below(6),
    min_clearance: rng.below(3),
  }
}

fn often_an_end(edit rng: random.Rng, low: Int, high: Int) -> Int {
  [low, high, low + rng.below(high - low + 1)][rng.below(3)]
}

// The numbers fill their ranges. Each foot is in its own quarter of the map, up to `reach` from the
// middle cell, and the only known ground is what that site needs.
pub fn Case.extreme(seed: u64, reach: Position) -> Case {
  var rng = random.new(seed)
  feet = [(-1, -1), (1, -1), (1, 1), (-1, 1)].map(((x, y)) => {
    (x * often_an_end(edit rng, 1, reach.0), y * often_an_end(edit rng, 1, reach.1))
  })

  low = (
    often_an_end(edit rng, -reach.0, reach.0 - 4),
    often_an_end(edit rng, -reach.1, reach.1 - 4),
  )
  common_outline = outline_model.random_outline(edit rng, low, (low.0 + 4, low.1 + 4))
  cells = cells_under(common_outline)
  var heights = List.filled(2 * reach.1 + 1, List<Int?>.filled(2 * reach.0 + 1, none))
  for (x, y) in feet + cells {
    heights[reach.1 + y][reach.0 + x] = often_an_end(edit rng, -1_000_000_000, 1_000_000_000)
  }

  Case {
    heights,
    common_outline,
    headings: [Heading { feet, own_outline: none, cells }],
    cell_size: often_an_end(edit rng, 1, 1_000_000),
    rise: often_an_end(edit rng, 0, 1_000_000),
    run: often_an_end(edit rng, 1, 1_000_000),
    belly_height: often_an_end(edit rng, 0, 1_000_000_000),
    min_clearance: often_an_end(edit rng, 0, 1_000_000_000),
  }
}

pub fn Case.size(self) -> Position { (@heights[0].size, @heights.size) }

pub fn Case.terrain_file(self) -> Text {
  @heights
    .map(row => row.map(cell => if cell is some(height) { "{height} " } else { "? " }).join(""))
    .join("\n")
}

fn positions_json(positions: [Position]) -> Text {
  "[" + positions.map(((x, y)) => "[{x}, {y}]").join(", ") + "]"
}

pub fn Case.lander_file(self) -> Text {
  var entries = List<Text>()
  for index, heading in @headings {
    belly = if heading.own_outline is some(outline) {
      ", \"belly\": {positions_json(outline)}"
    } else {
      ""
    }

    entries.push("\{\"name\": \"h{index}\", \"feet\": {positions_json(heading.feet)}{belly}}")
  }

  is_shared = @headings.count(heading => heading.own_outline is none) >= 2
  """
    \{"cell_size": {@cell_size}, "max_tilt": \{"rise": {@rise}, "run": {@run}},
    "belly_height": {@belly_height}, "min_clearance": {@min_clearance},
    "belly": {positions_json(@common_outline)}, "shared_belly": {is_shared},
    "headings": [{entries.join(", ")}]}
    """
}

fn Case.height(self, position: Position) -> Int? {
  try (try @heights.get(position.1)).get(position.0)
}

fn Case.known_height(self, position: Position) -> Int {
  @height(position) else panic("it was checked")
}

// The plane's height over a position, as an average of three feet's heights, times their area.
fn Case.blend(self, a: Position, b: Position, c: Position, position: Position) -> Int {
  area(position, b, c) * @known_height(a)
    + area(a, position, c) * @known_height(b)
    + area(a, b, position) * @known_height(c)
}

fn square(n: i128) -> i128 { n * n }

// The plane rises by across / whole from one column to the next, and down / whole from row to row.
fn Case.is_steep(self, across: Int, down: Int, whole: Int) -> Bool {
  square(i128(across) * @run) + square(i128(down) * @run) > square(i128(@rise) * whole * @cell_size)
}

fn Case.symbol(self, x: Int, y: Int) -> Str {
  var tilts = false, scrapes = false
  for heading in @headings {
    feet = heading.feet.map(foot => (x + foot.0, y + foot.1))
    belly = heading.cells.map(cell => (x + cell.0, y + cell.1))
    if (feet + belly).any(position => @height(position) is none) { return "?" }

    // Every triangle comes up in some order that gives it a positive area.
    for choice in 0..64 {
      (a, b, c) = (feet[choice % 4], feet[choice / 4 % 4], feet[choice / 16])
      whole = area(a, b, c)
      if whole <= 0 or feet.any(foot => @blend(a, b, c, foot) < whole * @known_height(foot)) {
        continue
      }

      across = @blend(a, b, c, (x + 1, y)) - @blend(a, b, c, (x, y))
      down = @blend(a, b, c, (x, y + 1)) - @blend(a, b, c, (x, y))
      if @is_steep(across, down, whole) { tilts = true }

      for position in belly {
        room = @blend(a, b, c, position) + whole * (@belly_height - @known_height(position))
        if room < whole * @min_clearance { scrapes = true }
      }
    }
  }

  if tilts and scrapes { "B" } else if tilts { "T" } else if scrapes { "C" } else { "." }
}

pub fn Case.expected_map(self) -> Text {
  var text = ""
  for y, row in @heights {
    for x in 0..row.size { text.add(@symbol(x, y)) }
    text.add("\n")
  }

  text
}

const meanings: List<(Text, Text)> = [
  (".", "safe"),
  ("T", "too much tilt"),
  ("C", "too little clearance"),
  ("B", "too much tilt and too little clearance"),
  ("?", "unknown ground under a foot or the belly"),
]

// Measures from every site to every unsafe cell, including a ring of them around the map.
fn best_site_text(rows: [Str]) -> Text {
  var hazards = List<Position>()
  for x in -1..=rows[0].size {
    for y in -1..=rows.size {
      if (rows.get(y) else "").get(x) != '.' { hazards.push((x, y)) }
    }
  }

  var text = "best site: none\n", farthest = 0
  for y, row in rows {
    for x in 0..row.size {
      (distance, u, v) =
        hazards.map(((u, v)) => ((u - x).pow(2) + (v - y).pow(2), u, v)).sorted()[0]
      if distance > farthest {
        farthest = distance
        text = "best site: {x},{y}\nnearest unsafe cell: {u},{v} (squared distance {distance})\n"
      }
    }
  }

  text
}

// The map, its legend and the best site.
pub fn Case.expected_report(self) -> Text {
  map = @expected_map()
  digits = "{@heights.size * @heights[0].size}".size
  legend = meanings.map(((symbol, meaning)) => {
    count = "{map.count(symbol)}"
    "{symbol} {count.pad_start(digits)} {meaning}\n"
  })

  "{map}\n{legend.join("")}\n{best_site_text(map.lines())}"
}

fn decimal(ten_thousandths: i128) -> Text {
  digits = "{ten_thousandths.abs()}".pad_start(5, '0')
  sign = if ten_thousandths < 0 { "-" } else { "" }
  "{sign}{digits.first_bytes(digits.size - 4)}.{digits.last_bytes(4)}"
}

fn outcome(passes: Bool) -> Str {
  if passes { "passes" } else { "FAILS" }
}

// Starts just under a float's estimate, and counts up to the first figure that isn't too small.
fn Case.tilt_line(self, across: Int, down: Int, whole: Int) -> Text {
  estimate = F64(across).hypot(F64(down)) / F64(whole * @cell_size) * 10_000.0
  var figure = i128(max(estimate.to_int_clamped(0, 1 << 60) - 100, 0))
  while square(figure * whole * @cell_size)
      < square(i128(across) * 10_000) + square(i128(down) * 10_000) {
    figure += 1
  }

  "    tilt {decimal(figure)}, at most {@rise}/{@run}: {outcome(not @is_steep(across, down, whole))}\n"
}

fn Case.clearance_line(self, a: Position, b: Position, c: Position, belly: [Position]) -> Text {
  whole = area(a, b, c)
  rooms = belly.map(position => {
    (
      @blend(a, b, c, position) + whole * (@belly_height - @known_height(position)),
      position.1,
      position.0,
    )
  })

  (room, y, x) = rooms.sorted()[0]
  scaled = i128(room) * 10_000
  figure = decimal((if room < 0 { scaled - (whole - 1) } else { scaled }) / whole)
  "    clearance {figure} over {x},{y}, at least {@min_clearance}: {outcome(room >= whole * @min_clearance)}\n"
}

fn formula(across: Int, down: Int, middle: Int, whole: Int) -> Text {
  common = across.gcd(down).gcd(middle.gcd(whole))
  terms = "{across / common} dx + {down / common} dy + {middle / common}".replace("+ -", "- ")
  if whole == common { terms } else { "({terms}) / {whole / common}" }
}

fn Case.heading_working(self, x: Int, y: Int, heading: Heading) -> Text {
  feet = heading.feet.map(foot => (x + foot.0, y + foot.1))
  belly = heading.cells.map(cell => (x + cell.0, y + cell.1))
  var text = ""
  for foot in feet {
    if @height(foot) is none {
      text.add("  unknown ground under the foot at {foot.0},{foot.1}\n")
    }
  }

  if not text.is_empty() { return text }
  if belly.first_where(position => @height(position) is none) is some(position) {
    return "  unknown ground under the belly at {position.0},{position.1}\n"
  }

  var stances = List<Text>()
  for lifted in feet {
    var others = feet.filter(foot => foot != lifted)
    if area(others[0], others[1], others[2]) < 0 { others.reverse() }
    (a, b, c) = (others[0], others[1], others[2])
    whole = area(a, b, c)
    lift = @blend(a, b, c, lifted) - whole * @known_height(lifted)
    if whole == 0 or lift < 0 { continue }

    middle = @blend(a, b, c, (x, y))
    (across, down) = (@blend(a, b, c, (x + 1, y)) - middle, @blend(a, b, c, (x, y + 1)) - middle)
    how = if lift == 0 {
      "on all four feet"
    } else {
      "with the foot at {lifted.0},{lifted.1} lifted"
    }

    _ = stances.push_unique(
      "  {how}: height = {formula(across, down, middle, whole)}\n"
        + @tilt_line(across, down, whole)
        + @clearance_line(a, b, c, belly)
    )
  }

  stances.join("")
}

// What --site prints.
pub fn Case.expected_working(self, x: Int, y: Int) -> Text {
  var text = ""
  for (symbol, meaning) in meanings {
    if symbol == @symbol(x, y) { text.add("site {x},{y}: {meaning}\n") }
  }

  for index, heading in @headings {
    text.add("heading \"h{index}\"\n{@heading_working(x, y, heading)}")
  }

  text
}

test "the random cases reach every kind of line in the working" {
  workings = List.filled_by(100, seed => Case.new(u64(seed)).expected_working(2, 3)).join("")
  part = each(
    "all four",
    "lifted",
    "under the foot",
    "under the belly",
    "passes",
    "FAILS",
    "clearance -",
  )
  expect workings.count(part) >= 3
}

test "the random cases reach every verdict often" {
  maps = List.filled_by(50, seed => Case.new(u64(seed)).expected_map()).join("")
  expect maps.count(each(".", "T", "C", "B", "?")) >= 50
}
