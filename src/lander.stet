// The lander and its limits, and the JSON file that describes them.
import json { Json }
import ./geometry { CellSize, Length, Offset, Reach, Slope, turn }
import ./outline { Strip }
import ./planes { Allowance }
import ./resting

pub type Lander { pub readonly limits: Limits, pub readonly headings: List<Heading> }
  // With no heading to check, every site would pass.
  claim @headings.size > 0

pub data Limits {
  cell_size: CellSize,
  max_tilt: Slope,
  belly_height: Length,
  min_clearance: Length,
}

// How far the ground under the belly may rise above a resting plane.
pub fn Limits.allowance(self) -> Allowance { @belly_height - @min_clearance }

pub type Heading {
  pub readonly name: Text,
  pub readonly feet: [Offset; 4],
  pub readonly belly: List<Strip>,
}
  // Feet that are all in a line would have no plane to check.
  claim not resting.all_in_line(@feet[0], @feet[1], @feet[2], @feet[3])

type Pair = (Reach, Reach)

data LanderFile is Json {
  cell_size: CellSize,
  max_tilt: Slope,
  belly_height: Length,
  min_clearance: Length,
  belly: List<Pair>?,
  headings: List<HeadingEntry>,
}

data HeadingEntry is Json { name: Text, feet: [Pair; 4], belly: List<Pair>? }

// `path` says where in the file the mistake is, as in headings[2].feet.
pub data Invalid { path: Text, reason: LogLine }

pub Invalid is Shown {
  fn text(self) -> LogLine {
    if @path.is_empty() { @reason } else { "{@path}: {@reason}" }
  }
}

fn offset_of(pair: Pair) -> Offset { Offset { x: pair.0, y: pair.1 } }

fn parse_belly(corners: [Pair], path: Str) -> List<Strip> {
  outline.strips_under(corners.map(offset_of)) catch flaw {
    fail Invalid { path, reason: flaw.message }
  }
}

fn parse_heading(entry: HeadingEntry, common_belly: List<Strip>?, path: Str) -> Heading {
  pairs = entry.feet
  feet = [offset_of(pairs[0]), offset_of(pairs[1]), offset_of(pairs[2]), offset_of(pairs[3])]
  [a, b, c, d] = feet
  if feet.any(foot => feet.count(other => other == foot) > 1) {
    fail Invalid { path: "{path}.feet", reason: "two feet are on the same cell" }
  }

  if [turn(b, c, d), turn(a, c, d), turn(a, b, d), turn(a, b, c)] == [0, 0, 0, 0] {
    fail Invalid { path: "{path}.feet", reason: "all four feet are in a line" }
  }

  belly = if entry.belly is some(corners) {
    parse_belly(corners, "{path}.belly")
  } else {
    common_belly else fail Invalid {
      path: "{path}.belly",
      reason: "is needed, here or at the top of the file",
    }
  }

  Heading { name: entry.name, feet, belly }
}

pub fn parse(source: [u8]) -> Lander {
  file = json.decode_strict<LanderFile>(source) catch e {
    fail Invalid { path: e.path, reason: e.reason }
  }

  if file.headings.is_empty() {
    fail Invalid { path: "headings", reason: "needs at least one heading" }
  }

  common_belly = if file.belly is some(corners) {
    some(parse_belly(corners, "belly"))
  } else {
    none
  }

  var headings = List<Heading>()
  for index, entry in file.headings {
    headings.push(parse_heading(entry, common_belly, "headings[{index}]"))
  }

  limits = Limits {
    cell_size: file.cell_size,
    max_tilt: file.max_tilt,
    belly_height: file.belly_height,
    min_clearance: file.min_clearance,
  }

  Lander { limits, headings }
}
