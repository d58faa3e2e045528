// Finds the site that's farthest from any unsafe cell, by exact straight-line distance.
//
// It works a row at a time. Each column offers its unsafe cell that's nearest to the row, and each
// site in the row then takes the nearest of those offers.
import ./safety { SafetyMap }

// A cell, which may be off the map.
pub data Point { x: Int, y: Int }

pub data Best { site: Point, nearest_unsafe: Point, squared_distance: Int }

fn squared_distance(a: Point, b: Point) -> Int {
  (a.x - b.x) * (a.x - b.x) + (a.y - b.y) * (a.y - b.y)
}

// The rows of two unsafe cells in one column, with only safe cells between them.
data Opening { above: Int, below: Int }

// Returns the column's opening around row y, given the one around the row before.
fn next_opening(map: SafetyMap, x: Int, y: Int, previous: Opening) -> Opening {
  if y <= previous.below { return previous }

  var below = y
  while map.is_safe(x, below) { below += 1 }
  Opening { above: previous.below, below }
}

fn Opening.nearest_end(self, y: Int) -> Int {
  if y - @above <= @below - y { @above } else { @below }
}

// Returns the index of the offer, from `first` to `last`, that's nearest to the site.
fn nearest_offer(offers: [Point], site: Point, first: Int, last: Int) -> Int {
  var nearest = first
  for index in first + 1..last + 1 {
    if squared_distance(site, offers[index]) < squared_distance(site, offers[nearest]) {
      nearest = index
    }
  }

  nearest
}

// Chooses among the offers from `first` to `last` for the sites start..end of row y. The nearest
// offer never moves left as the site moves right, so the middle site's choice splits the search.
fn choose_offers(
  offers: [Point],
  y: Int,
  start: Int,
  end: Int,
  first: Int,
  last: Int,
  edit chosen: [Int],
) {
  if start >= end { return }

  middle = (start + end) / 2
  nearest = nearest_offer(offers, Point { x: middle, y }, first, last)
  chosen[middle] = nearest
  choose_offers(offers, y, start, middle, first, nearest, edit chosen)
  choose_offers(offers, y, middle + 1, end, nearest, last, edit chosen)
}

// Returns the nearest unsafe cell to each site of row y.
fn nearest_unsafe_cells(openings: [Opening], y: Int) -> List<Point> {
  width = openings.size

  // The columns just off each side of the map are unsafe all the way down.
  offers = List.filled_by(width + 2, index => {
    x = index - 1
    Point { x, y: if 0 <= x < width { openings[x].nearest_end(y) } else { y } }
  })

  var chosen = List.filled(width, 0)
  choose_offers(offers, y, 0, width, 0, width + 1, edit chosen)
  chosen.map(index => offers[index])
}

// Returns none if no site is safe. A tie goes to the highest row, and then to the leftmost site.
pub fn find(map: SafetyMap) -> Best? {
  var best: Best? = none
  var openings = List.filled(map.width, Opening { above: -1, below: -1 })
  for y in 0..map.rows.size {
    openings = List.filled_by(map.width, x => next_opening(map, x, y, openings[x]))
    for x, nearest_unsafe in nearest_unsafe_cells(openings, y) {
      site = Point { x, y }
      distance = squared_distance(site, nearest_unsafe)
      if distance > (best?.squared_distance else 0) {
        best = Best { site, nearest_unsafe, squared_distance: distance }
      }
    }
  }

  best
}
