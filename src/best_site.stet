// Finds the site that's farthest from any unsafe cell, by exact straight-line distance.
//
// It works a row at a time. Each column offers its unsafe cell that's nearest to the row, and each
// site in the row then takes the nearest of those offers. distances.stet defines what its claims
// promise.
import ./distances {
  AnyCell, has_unsafe_within, is_measured, is_nearest_unsafe, is_preferred, is_unsafe, squared_to,
  wins_ties,
}
import ./geometry
import ./safety { SafetyMap, Site }

part proofs/best_site

// A cell on the map, or just off it. The range is only that of a list's size, so it limits no map.
pub data Point { x: Coordinate, y: Coordinate }
pub type Coordinate = Int where -1 <= it <= 1 << 56

pub Point is Shown {
  fn text(self) -> Text { geometry.place_text(@x, @y) }
}

pub data Best { site: Point, nearest_unsafe: Point, squared_distance: i128 }

fn squared_distance(a: Point, b: Point) -> i128 {
  claim result == squared_to(a.x, a.y, b)

  (across, down) = (a.x - b.x, a.y - b.y)
  i128(across) * across + i128(down) * down
}

// The rows of two unsafe cells in one column, with only safe cells between them.
data Opening { above: Coordinate, below: Coordinate }

// Returns the column's opening around row y, given the one around the row before.
fn next_opening(map: SafetyMap, x: Size, y: Size, previous: Opening) -> Opening {
  proved require is_opening(map, x, y - 1, previous)
  claim is_opening(map, x, y, result)

  if y <= previous.below { return previous }

  var below: Size = y
  while map.is_safe(x, below) { below += 1 }

  Opening { above: previous.below, below }
}

// Returns every column's opening around row -1, where a sweep down the map begins. That row is just
// off the map, and so unsafe, which makes it both ends of an opening with nothing between them.
fn openings_above(map: SafetyMap) -> List<Opening> {
  claim are_openings(map, -1, result)

  List.filled(map.width, Opening { above: -1, below: -1 })
}

// Moves the sweep down to row y.
fn next_openings(map: SafetyMap, y: Size, previous: [Opening]) -> List<Opening> {
  proved require are_openings(map, y - 1, previous)
  claim are_openings(map, y, result)

  List.filled_by(map.width, x => next_opening(map, x, y, previous[x]))
}

fn Opening.nearest_end(self, y: Size) -> Coordinate {
  if y - @above <= @below - y { @above } else { @below }
}

// Returns the index of the first offer, from `first` to `last`, that's nearest to the site.
fn nearest_offer(offers: [Point], site: Point, first: Int, last: Int) -> Int {
  proved require 0 <= first <= last < offers.size
  claim first <= result <= last
  claim beats(offers, site.x, site.y, result, first, last + 1)

  var nearest = first
  for index in first + 1..last + 1 {
    if squared_distance(site, offers[index]) < squared_distance(site, offers[nearest]) {
      nearest = index
    }
  }

  nearest
}

// Chooses among the offers from `first` to `last` for the sites start..end of row y. The nearest
// offer never moves left as the site moves right, so the middle site's choice splits the search.
fn choose_offers(
  offers: [Point],
  y: Size,
  start: Size,
  end: Size,
  first: Int,
  last: Int,
  edit chosen: [Int],
) {
  proved require 0 <= first <= last < offers.size,
    0 <= start <= end <= chosen.size,
    is_by_column(offers)
  proved require beats(offers, start, y, first, 0, first),
    beats(offers, end, y, last, last, offers.size)
  claim every x in start..end {
    0 <= chosen[x] < offers.size and beats(offers, x, y, chosen[x], 0, offers.size)
  }

  claim every x in 0..chosen.size {
    if x < start or x >= end { chosen[x] == (old chosen)[x] }
  }

  decreases (end - start).bit_width()

  if start >= end { return }

  middle = (start + end) / 2
  nearest = nearest_offer(offers, Point { x: middle, y }, first, last)
  proof still_beats_left(offers, y, first, start, middle)
  chosen[middle] = nearest
  choose_offers(offers, y, start, middle, first, nearest, edit chosen)
  choose_offers(offers, y, middle + 1, end, nearest, last, edit chosen)
}

// Returns the nearest unsafe cell to each site of row y.
fn nearest_unsafe_cells(map: SafetyMap, openings: [Opening], y: Size) -> List<Point> {
  proved require are_openings(map, y, openings)
  claim result.size == map.width
  claim every x, cell in result { is_nearest_unsafe(map, x, y, cell) }

  width = map.width

  // The columns just off each side of the map are unsafe all the way down.
  offers = List.filled_by(width + 2, index => {
    x = index - 1
    Point { x, y: if 0 <= x < width { openings[x].nearest_end(y) } else { y } }
  })

  var chosen = List.filled(width, 0)
  choose_offers(offers, y, 0, width, 0, width + 1, edit chosen)
  prove every x in 0..width { is_nearest_unsafe(map, x, y, offers[chosen[x]]) } by {
    best_offer_is_nearest(map, openings, offers, x, y, chosen[x])
  }

  chosen.map(index => offers[index])
}

// Returns the squared distance from one site to its nearest unsafe cell.
pub fn measure(map: SafetyMap, site: Site) -> i128 {
  proved require site.x < map.width
  claim has_unsafe_within(map, site.x, site.y, result)
  claim not has_unsafe_within(map, site.x, site.y, result - 1)

  var openings = openings_above(map)
  for y in 0..site.y + 1 { openings = next_openings(map, y, openings) }

  nearest_unsafe = nearest_unsafe_cells(map, openings, site.y)[site.x]
  squared_distance(Point { x: site.x, y: site.y }, nearest_unsafe)
}

// Returns none if no site is safe. A tie goes to the highest row, and then to the leftmost site.
pub fn find(map: SafetyMap) -> Best? {
  claim if result is some(best) { is_measured(map, best) }

  // No site is farther from every unsafe cell, and if there's no best site then none is safe.
  claim every y in 0..map.rows.size {
    every x in 0..map.width {
      if result is some(best) {
        has_unsafe_within(map, x, y, best.squared_distance)
      } else {
        is_unsafe(map, x, y)
      }
    }
  }

  claim if result is some(best) { wins_ties(map, (_, _) => true, best) }

  find_among(map, (_, _) => true)
}

// Like `find`, but it chooses only among the candidates, and returns none if none of them is safe.
pub fn find_among(map: SafetyMap, is_candidate: pure fn(Int, Int) -> Bool) -> Best? {
  claim if result is some(best) {
    is_candidate(best.site.x, best.site.y)
      and is_measured(map, best)
      and wins_ties(map, is_candidate, best)
  }

  claim every y in 0..map.rows.size {
    every x in 0..map.width {
      if is_candidate(x, y) {
        if result is some(best) {
          has_unsafe_within(map, x, y, best.squared_distance)
        } else {
          is_unsafe(map, x, y)
        }
      }
    }
  }

  var best: Best? = none
  var openings = openings_above(map)
  for y in 0..map.rows.size {
    openings = next_openings(map, y, openings)
    for x, nearest_unsafe in nearest_unsafe_cells(map, openings, y) {
      invariant is_best_before(map, is_candidate, best, x, y)
      invariant if best is some(found) {
        is_candidate(found.site.x, found.site.y) and wins_ties(map, is_candidate, found)
      }

      site = Point { x, y }
      distance = squared_distance(site, nearest_unsafe)
      proof no_distance_means_same_cell(x, y, nearest_unsafe)
      if distance > (best?.squared_distance else 0) and is_candidate(x, y) {
        proof farther_site_wins_ties(map, is_candidate, best, Best {
          site,
          nearest_unsafe,
          squared_distance: distance,
        })

        best = Best { site, nearest_unsafe, squared_distance: distance }
      }
    }
  }

  best
}
