// Writes the lander files that other tests read.

// Four corners, which serve as an outline or as feet.
pub const unit_square = "[[0, 0], [1, 0], [1, 1], [0, 1]]"
pub const square = "[[-1, -1], [1, -1], [1, 1], [-1, 1]]"
pub const diamond = "[[0, -1], [1, 0], [0, 1], [-1, 0]]"

// Every lander has cells that are 100 wide, and a belly that's 50 high. So a strict one may tilt by
// 1 in 10, and the ground under its belly may rise 30 above its feet. For a lenient one, that's 1
// in 5, and 40.
pub table Strictness | run: Int | min_clearance: Int {
  strict             | 10       | 20
  lenient            | 5        | 10
}

pub fn heading(name: Str, feet: Str, own_belly: Str? = none) -> Text {
  belly = if own_belly is some(corners) { ", \"belly\": {corners}" } else { "" }
  "\{\"name\": \"{name}\", \"feet\": {feet}{belly}}"
}

// The file has no `shared_belly` unless one is given. Its headings are on line 3.
pub fn file(limits: Strictness, belly: Str, headings: [Text], shared_belly: Bool? = none) -> Text {
  sharing = if shared_belly is some(is_shared) { " \"shared_belly\": {is_shared}," } else { "" }
  """
    \{"cell_size": 100, "max_tilt": \{"rise": 1, "run": {limits.run}}, "belly_height": 50,
    "min_clearance": {limits.min_clearance}, "belly": {belly},{sharing}
    "headings": [{headings.join(", ")}]}
    """
}
