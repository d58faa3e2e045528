// The lander and its limits, and the JSON file that describes them.
import json { Json }
import ./coverage
import ./geometry { CellSize, Length, Offset, Reach, Slope, turn }
import ./outline { Strip }
import ./planes { Allowance }
import ./resting

pub type Lander { pub readonly limits: Limits, pub readonly headings: List<Heading> }
  // With no heading to check, every site would pass.
  claim @headings.size > 0

pub data Limits {
  cell_size: CellSize,
  max_tilt: Slope,
  belly_height: Length,
  min_clearance: Length,
}

// How far the ground under the belly may rise above a resting plane.
pub fn Limits.allowance(self) -> Allowance { @belly_height - @min_clearance }

pub type Heading {
  pub readonly name: Text,
  pub readonly feet: [Offset; 4],
  pub readonly belly: List<Strip>,
}
  // Feet that are all in a line would have no plane to check.
  claim not resting.all_in_line(@feet[0], @feet[1], @feet[2], @feet[3])
  // A belly with no cells would clear any rock.
  claim @belly.size > 0

type Pair = (Reach, Reach)

data LanderFile is Json {
  cell_size: CellSize,
  max_tilt: Slope,
  belly_height: Length,
  min_clearance: Length,
  belly: List<Pair>?,
  shared_belly: Bool = false,  // The author's word that `belly` suits every heading without one.
  headings: List<HeadingEntry>,
}

data HeadingEntry is Json { name: Text, feet: [Pair; 4], belly: List<Pair>? }

// `path` says where in the file the mistake is, as in headings[2].feet.
pub data Invalid { path: Text, reason: LogLine }

pub Invalid is Shown {
  fn text(self) -> LogLine {
    if @path.is_empty() { @reason } else { "{@path}: {@reason}" }
  }
}

spec fn at(pair: Pair) -> Offset { Offset { x: pair.0, y: pair.1 } }

spec fn corners_of(pairs: [Pair]) -> [Offset] { pairs.map(pair => at(pair)) }

// A heading's own outline, or else the common one.
spec fn outline_for(entry: HeadingEntry, common: List<Pair>?) -> List<Pair>? {
  if entry.belly is none { common } else { entry.belly }
}

spec fn are_sensible_feet(feet: [Pair; 4]) -> Bool {
  (every j in 0..4 {
    every i in 0..j { feet[i] != feet[j] }
  }) and not resting.all_in_line(at(feet[0]), at(feet[1]), at(feet[2]), at(feet[3]))
}

spec fn is_sensible_heading(entry: HeadingEntry, common: List<Pair>?) -> Bool {
  are_sensible_feet(entry.feet)
    and outline_for(entry, common) is some(pairs)
    and coverage.is_sound(corners_of(pairs))
}

// No outline stands for two headings, unless the file says that it may.
spec fn shares_only_on_purpose(file: LanderFile) -> Bool {
  every j, later in file.headings {
    every i in 0..j {
      if file.headings[i].belly is none and later.belly is none { file.shared_belly }
    }
  }
}

spec fn is_sensible(file: LanderFile) -> Bool {
  file.headings.size > 0
    and shares_only_on_purpose(file)
    and (if file.belly is some(pairs) { coverage.is_sound(corners_of(pairs)) })
    and every entry in file.headings { is_sensible_heading(entry, file.belly) }
}

spec fn is_heading_of(heading: Heading, entry: HeadingEntry, common: List<Pair>?) -> Bool {
  heading.name == entry.name
    and (every i in 0..4 { heading.feet[i] == at(entry.feet[i]) })
    and outline_for(entry, common) is some(pairs)
    and coverage.are_cells_under(heading.belly, corners_of(pairs))
}

// The lander has the file's limits and all of its headings, each with the cells under its outline.
spec fn is_lander_of(craft: Lander, file: LanderFile) -> Bool {
  craft.limits.cell_size == file.cell_size
    and craft.limits.max_tilt == file.max_tilt
    and craft.limits.belly_height == file.belly_height
    and craft.limits.min_clearance == file.min_clearance
    and craft.headings.size == file.headings.size
    and every i, entry in file.headings { is_heading_of(craft.headings[i], entry, file.belly) }
}

fn offset_of(pair: Pair) -> Offset { Offset { x: pair.0, y: pair.1 } }

fn parse_belly(corners: [Pair], path: Str) -> List<Strip> {
  claim succeeds == coverage.is_sound(corners_of(corners))
  claim if succeeds {
    coverage.are_cells_under(result, corners_of(corners)) and result.size > 0
  }

  prove corners.map(offset_of) == corners_of(corners)
  outline.strips_under(corners.map(offset_of)) catch flaw {
    fail Invalid { path, reason: flaw.message }
  }
}

fn parse_heading(entry: HeadingEntry, common_belly: List<Strip>?, path: Str) -> Heading {
  proved require if common_belly is some(strips) { strips.size > 0 }
  claim succeeds
    == (are_sensible_feet(entry.feet)
      and if entry.belly is some(corners) {
        coverage.is_sound(corners_of(corners))
      } else {
        common_belly is not none
      })

  claim if succeeds {
    result.name == entry.name
      and (every i in 0..4 { result.feet[i] == at(entry.feet[i]) })
      and if entry.belly is some(corners) {
        coverage.are_cells_under(result.belly, corners_of(corners))
      } else {
        common_belly == result.belly
      }
  }

  pairs = entry.feet
  feet = [offset_of(pairs[0]), offset_of(pairs[1]), offset_of(pairs[2]), offset_of(pairs[3])]
  [a, b, c, d] = feet
  if feet.any(foot => feet.count(other => other == foot) > 1) {
    fail Invalid { path: "{path}.feet", reason: "two feet are on the same cell" }
  }

  if [turn(b, c, d), turn(a, c, d), turn(a, b, d), turn(a, b, c)] == [0, 0, 0, 0] {
    fail Invalid { path: "{path}.feet", reason: "all four feet are in a line" }
  }

  belly = if entry.belly is some(corners) {
    parse_belly(corners, "{path}.belly")
  } else {
    common_belly else fail Invalid {
      path: "{path}.belly",
      reason: "is needed, here or at the top of the file",
    }
  }

  Heading { name: entry.name, feet, belly }
}

// The top outline is never turned, so at a second heading it could miss a rock under the belly.
fn check_sharing(file: LanderFile) {
  claim succeeds == shares_only_on_purpose(file)

  if file.shared_belly { return }
  var is_taken = false
  for index, entry in file.headings {
    if entry.belly is not none { continue }
    if is_taken {
      fail Invalid {
        path: "headings[{index}].belly",
        reason: "is needed, since an earlier heading relies on the top outline, which is never turned; give each heading its own outline, or set shared_belly to true if the top one covers the belly at every heading that has none",
      }
    }

    is_taken = true
  }
}

pub fn parse(source: [u8]) -> Lander {
  claim if json.decode_strict<LanderFile>(source) returns file {
    succeeds == is_sensible(file) and if succeeds { is_lander_of(result, file) }
  } else {
    fails
  }

  file = json.decode_strict<LanderFile>(source) catch e {
    at = source.find_invalid_utf8() else fail Invalid { path: e.path, reason: e.reason }
    line = source[..at].count(byte => byte == '\n') + 1
    fail Invalid { path: "", reason: "must be JSON in UTF-8, but has a bad byte at line {line}" }
  }

  if file.headings.is_empty() {
    fail Invalid { path: "headings", reason: "needs at least one heading" }
  }

  common_belly = if file.belly is some(corners) {
    some(parse_belly(corners, "belly"))
  } else {
    none
  }

  var headings = List<Heading>()
  for index, entry in file.headings {
    invariant headings.size == index
    invariant every i in 0..index {
      is_sensible_heading(file.headings[i], file.belly)
        and is_heading_of(headings[i], file.headings[i], file.belly)
    }

    headings.push(parse_heading(entry, common_belly, "headings[{index}]"))
  }

  check_sharing(file)

  limits = Limits {
    cell_size: file.cell_size,
    max_tilt: file.max_tilt,
    belly_height: file.belly_height,
    min_clearance: file.min_clearance,
  }

  Lander { limits, headings }
}
