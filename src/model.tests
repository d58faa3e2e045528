// Random cases, and a slow model of the map that shares no code or formulas with the program.
import random
import ./outline_model { Spot }

// `cells` are those under the belly, in reading order.
data Stance { feet: List<Spot>, own_outline: List<Spot>?, cells: List<Spot> }

pub type Case {
  heights: List<List<Int?>>,
  common_outline: List<Spot>,
  stances: List<Stance>,
  cell_size: Int,
  rise: Int,
  run: Int,
  belly_height: Int,
  min_clearance: Int,
}

fn area(a: Spot, b: Spot, c: Spot) -> Int {
  a.0 * (b.1 - c.1) + b.0 * (c.1 - a.1) + c.0 * (a.1 - b.1)
}

fn cells_under(outline: [Spot]) -> List<Spot> {
  (xs, ys) = (outline.map(corner => corner.0).sorted(), outline.map(corner => corner.1).sorted())
  var cells = List<Spot>()
  for y in ys[0] - 1..=ys[ys.size - 1] + 1 {
    for x in xs[0] - 1..=xs[xs.size - 1] + 1 {
      if outline_model.is_under(outline, (x, y)) { cells.push((x, y)) }
    }
  }

  cells
}

fn random_belly(edit rng: random.Rng) -> List<Spot> {
  low = (rng.below(3) - 2, rng.below(3) - 2)
  outline_model.random_outline(edit rng, low, (low.0 + 1 + rng.below(4), low.1 + 1 + rng.below(3)))
}

// The feet are anywhere near the center, so some are inside the others or three are in a line.
fn random_stance(edit rng: random.Rng, common_outline: [Spot]) -> Stance {
  var feet = List<Spot>()
  while feet.size < 4 { _ = feet.push_unique((rng.below(5) - 2, rng.below(5) - 2)) }
  if feet.all(foot => area(feet[0], feet[1], foot) == 0) {
    return random_stance(edit rng, common_outline)
  }

  if rng.below(2) == 0 {
    return Stance { feet, own_outline: none, cells: cells_under(common_outline) }
  }

  outline = random_belly(edit rng)
  Stance { feet, own_outline: outline, cells: cells_under(outline) }
}

// The numbers are small, so that many sites are exactly at a limit.
pub fn Case.new(seed: u64) -> Case {
  var rng = random.new(seed)
  (width, height, roughness) = (5 + rng.below(9), 5 + rng.below(7), 1 + rng.below(6))
  (slope_x, slope_y) = (rng.below(3) - 1, rng.below(3) - 1)
  heights = List.filled_by(height, y => List.filled_by(width, x => {
    if rng.below(90) == 0 { none } else { some(slope_x * x + slope_y * y + rng.below(roughness)) }
  }))

  common_outline = random_belly(edit rng)
  Case {
    heights,
    common_outline,
    stances: List.filled_by(1 + rng.below(3), _ => random_stance(edit rng, common_outline)),
    cell_size: 1 + rng.below(4),
    rise: rng.below(7),
    run: 1 + rng.below(3),
    belly_height: rng.below(6),
    min_clearance: rng.below(3),
  }
}

pub fn Case.terrain_file(self) -> Text {
  @heights
    .map(row => row.map(cell => if cell is some(height) { "{height} " } else { "? " }).join(""))
    .join("\n")
}

fn spots_json(spots: [Spot]) -> Text { "[" + spots.map(((x, y)) => "[{x}, {y}]").join(", ") + "]" }

pub fn Case.lander_file(self) -> Text {
  var headings = List<Text>()
  for index, stance in @stances {
    belly = if stance.own_outline is some(outline) {
      ", \"belly\": {spots_json(outline)}"
    } else {
      ""
    }

    headings.push("\{\"name\": \"h{index}\", \"feet\": {spots_json(stance.feet)}{belly}}")
  }

  """
    \{"cell_size": {@cell_size}, "max_tilt": \{"rise": {@rise}, "run": {@run}},
    "belly_height": {@belly_height}, "min_clearance": {@min_clearance},
    "belly": {spots_json(@common_outline)}, "headings": [{headings.join(", ")}]}
    """
}

fn Case.height(self, spot: Spot) -> Int? { try (try @heights.get(spot.1)).get(spot.0) }

fn Case.known_height(self, spot: Spot) -> Int { @height(spot) else panic("it was checked") }

// The plane's height over a spot, as an average of three feet's heights, times their area.
fn Case.blend(self, a: Spot, b: Spot, c: Spot, spot: Spot) -> Int {
  area(spot, b, c) * @known_height(a)
    + area(a, spot, c) * @known_height(b)
    + area(a, b, spot) * @known_height(c)
}

fn Case.symbol(self, x: Int, y: Int) -> Str {
  var tilts = false, scrapes = false
  for stance in @stances {
    feet = stance.feet.map(foot => (x + foot.0, y + foot.1))
    belly = stance.cells.map(cell => (x + cell.0, y + cell.1))
    if (feet + belly).any(spot => @height(spot) is none) { return "?" }

    // Every triangle comes up in some order that gives it a positive area.
    for choice in 0..64 {
      (a, b, c) = (feet[choice % 4], feet[choice / 4 % 4], feet[choice / 16])
      whole = area(a, b, c)
      if whole <= 0 or feet.any(foot => @blend(a, b, c, foot) < whole * @known_height(foot)) {
        continue
      }

      across = @blend(a, b, c, (x + 1, y)) - @blend(a, b, c, (x, y))
      down = @blend(a, b, c, (x, y + 1)) - @blend(a, b, c, (x, y))
      if (across * @run).pow(2) + (down * @run).pow(2) > (@rise * whole * @cell_size).pow(2) {
        tilts = true
      }

      for spot in belly {
        room = @blend(a, b, c, spot) + whole * (@belly_height - @known_height(spot))
        if room < whole * @min_clearance { scrapes = true }
      }
    }
  }

  if tilts and scrapes { "B" } else if tilts { "T" } else if scrapes { "C" } else { "." }
}

pub fn Case.expected_map(self) -> Text {
  var text = ""
  for y, row in @heights {
    for x in 0..row.size { text.add(@symbol(x, y)) }
    text.add("\n")
  }

  text
}

const meanings: List<(Text, Text)> = [
  (".", "safe"),
  ("T", "too much tilt"),
  ("C", "too little clearance"),
  ("B", "too much tilt and too little clearance"),
  ("?", "unknown ground under a foot or the belly"),
]

// Measures from every site to every unsafe cell, including a ring of them around the map.
fn best_site_text(rows: [Str]) -> Text {
  var hazards = List<Spot>()
  for x in -1..=rows[0].size {
    for y in -1..=rows.size {
      if (rows.get(y) else "").get(x) != '.' { hazards.push((x, y)) }
    }
  }

  var text = "best site: none\n", farthest = 0
  for y, row in rows {
    for x in 0..row.size {
      (distance, u, v) =
        hazards.map(((u, v)) => ((u - x).pow(2) + (v - y).pow(2), u, v)).sorted()[0]
      if distance > farthest {
        farthest = distance
        text = "best site: {x},{y}\nnearest unsafe cell: {u},{v} (squared distance {distance})\n"
      }
    }
  }

  text
}

// The map, its legend and the best site.
pub fn Case.expected_report(self) -> Text {
  map = @expected_map()
  digits = "{@heights.size * @heights[0].size}".size
  legend = meanings.map(((symbol, meaning)) => {
    count = "{map.count(symbol)}"
    "{symbol} {count.pad_start(digits)} {meaning}\n"
  })

  "{map}\n{legend.join("")}\n{best_site_text(map.lines())}"
}

test "the random cases reach every verdict often" {
  maps = List.filled_by(50, seed => Case.new(u64(seed)).expected_map()).join("")
  expect maps.count(each(".", "T", "C", "B", "?")) >= 50
}
