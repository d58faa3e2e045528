// Random onboard maps, and a slow model of the comparison that works from the usual report's text.
import random

pub data Trial { survey: Text, scale: Int, cells: List<Text>, chosen: (Int, Int)? }

// The ground is level but for a few rocks and gaps. The onboard map rejects from none of its cells
// to all of them.
pub fn Trial.new(seed: u64) -> Trial {
  var rng = random.new(seed), survey = ""
  (width, height, rarity) = (1 + rng.below(16), 1 + rng.below(14), 10 + rng.below(200))
  for _ in 0..height {
    for _ in 0..width {
      survey.add(["45 ", "200 ", "200 ", "? "].get(rng.below(rarity)) else "0 ")
    }

    survey.add("\n")
  }

  (scale, caution) = ([1, 1, 2, 2, 3, 4, 5, 20][rng.below(8)], rng.below(9))
  var cells = List<Text>()
  for _ in 0..height by scale {
    var row = ""
    for _ in 0..width by scale {
      row.add(if rng.below(8) < caution { ["X", "T", "C", "B", "?"][rng.below(5)] } else { "." })
    }

    cells.push(row)
  }

  chosen = if rng.below(2) == 0 { some((rng.below(width), rng.below(height))) } else { none }
  Trial { survey, scale, cells, chosen }
}

const meanings: List<(Text, Text)> = [
  (".", "safe, and accepted"),
  ("x", "unsafe, and rejected"),
  ("-", "safe, but rejected with an unsafe site"),
  ("F", "false alarm"),
  ("T", "missed: too much tilt"),
  ("C", "missed: too little clearance"),
  ("B", "missed: too much tilt and too little clearance"),
  ("?", "missed: unknown ground under a foot or the belly"),
]

fn Trial.symbol(self, reference: [Str], x: Int, y: Int) -> Char {
  if @cells[y / @scale][x / @scale] == '.' { return Char(reference[y][x]) }
  if reference[y][x] != '.' { return 'x' }

  for v, row in reference {
    for u, symbol in row.bytes {
      if symbol != '.' and (u / @scale, v / @scale) == (x / @scale, y / @scale) { return '-' }
    }
  }

  'F'
}

// Returns the squared distance to the nearest site that has one of the symbols, or is off the map.
fn distance_to(symbols: Str, rows: [Str], x: Int, y: Int) -> Int {
  var nearest = Int.max_value()
  for v in -1..=rows.size {
    for u in -1..=rows[0].size {
      if (rows.get(v) else "").get(u) is some(symbol) and not symbols.bytes.has(symbol) { continue }
      nearest = min(nearest, (u - x).pow(2) + (v - y).pow(2))
    }
  }

  nearest
}

// Returns none if the symbol isn't a miss's.
fn reason_for(symbol: u8) -> Str? {
  (try meanings.first_where(entry => entry.0[0] == symbol)).1.strip_prefix("missed: ")
}

fn worst_miss_line(rows: [Str]) -> Text {
  var line = "worst miss: none\n", farthest = 0
  for y, row in rows {
    for x, symbol in row.bytes {
      reason = reason_for(symbol) else continue
      distance = distance_to("x-F", rows, x, y)
      if distance > farthest {
        farthest = distance
        line = "worst miss: {x},{y} ({reason}, squared distance {distance})\n"
      }
    }
  }

  line
}

// Returns what's printed, and the exit code.
pub fn Trial.expected(self, usual_report: Str) -> (Text, u8) {
  [drawn, _, best_lines] = usual_report.split_text("\n\n").list() else panic("it has three parts")
  reference = drawn.lines()
  var map = ""
  for y, row in reference {
    for x in 0..row.size { map.push_char(@symbol(reference, x, y)) }
    map.add("\n")
  }

  digits = "{reference.size * reference[0].size}".size
  legend = meanings.map(((symbol, meaning)) => {
    count = "{map.count(symbol)}"
    "{symbol} {count.pad_start(digits)} {meaning}\n"
  })

  var text = "{map}\n{legend.join("")}\n{best_lines}{worst_miss_line(map.lines())}"
  var has_failed = map.bytes.any(symbol => "TCB?".bytes.has(symbol))
  if @chosen is some((x, y)) {
    verdict = reason_for(reference[y][x])
      else "safe, squared distance {distance_to("TCB?", reference, x, y)}"
    text.add("chosen site: {x},{y} ({verdict})\n")
    if reference[y][x] != '.' { has_failed = true }
  }

  (text, if has_failed { 1 } else { 0 })
}
