part of best_site

spec fn is_opening(map: SafetyMap, x: Int, y: Int, opening: Opening) -> Bool {
  opening.above <= y <= opening.below
    and is_unsafe(map, x, opening.above)
    and is_unsafe(map, x, opening.below)
    and every row in opening.above + 1..opening.below { not is_unsafe(map, x, row) }
}

spec fn are_openings(map: SafetyMap, y: Int, openings: [Opening]) -> Bool {
  openings.size == map.width and every x, opening in openings { is_opening(map, x, y, opening) }
}

spec fn is_by_column(offers: [Point]) -> Bool {
  every index, offer in offers { offer.x == index - 1 }
}

// No offer in from..to is nearer to (x, y) than the winner, or as near and before it.
spec fn beats(offers: [Point], x: Int, y: Int, winner: Int, from: Int, to: Int) -> Bool {
  0 <= winner < offers.size and every index in 0..offers.size {
    if from <= index < to {
      squared_to(x, y, offers[winner]) + Int(index < winner) <= squared_to(x, y, offers[index])
    }
  }
}

// Moving a site to the right never favors an offer on the left.
proof fn still_beats_left(offers: [Point], y: Int, winner: Int, x: Int, later_x: Int) {
  require is_by_column(offers), x <= later_x, beats(offers, x, y, winner, 0, winner)
  claim beats(offers, later_x, y, winner, 0, winner)
}

proof fn squares_grow(near: Int, far: Int) {
  require near.abs() <= far.abs()
  claim near * near <= far * far
  claim if near.abs() < far.abs() { near * near < far * far }
}

spec fn are_offers(openings: [Opening], offers: [Point], y: Int) -> Bool {
  offers.size == openings.size + 2
    and is_by_column(offers)
    and offers[0].y == y
    and offers[offers.size - 1].y == y
    and every x, opening in openings {
      offers[x + 1].y
        == if y - opening.above <= opening.below - y { opening.above } else { opening.below }
    }
}

// An unsafe cell is never nearer than its column's offer, or the edge's if it's beyond the edge.
proof fn an_offer_is_as_near(
  map: SafetyMap,
  openings: [Opening],
  offers: [Point],
  x: Int,
  y: Int,
  winner: Int,
  other: AnyCell,
) {
  require are_openings(map, y, openings), are_offers(openings, offers, y), 0 <= x < map.width
  require beats(offers, x, y, winner, 0, offers.size), is_unsafe(map, other.x, other.y)
  claim is_preferred(x, y, offers[winner], other.x, other.y)

  spec offer = offers[min(max(other.x + 1, 0), offers.size - 1)]
  squares_grow(offer.x - x, other.x - x)
  squares_grow(offer.y - y, other.y - y)
}

proof fn best_offer_is_nearest(
  map: SafetyMap,
  openings: [Opening],
  offers: [Point],
  x: Int,
  y: Int,
  winner: Int,
) {
  require are_openings(map, y, openings), are_offers(openings, offers, y), 0 <= x < map.width
  require beats(offers, x, y, winner, 0, offers.size)
  claim is_nearest_unsafe(map, x, y, offers[winner])

  prove every other: AnyCell {
    if is_unsafe(map, other.x, other.y) { is_preferred(x, y, offers[winner], other.x, other.y) }
  } by {
    an_offer_is_as_near(map, openings, offers, x, y, winner, other)
  }
}

proof fn no_distance_means_same_cell(x: Int, y: Int, cell: Point) {
  claim if squared_to(x, y, cell) <= 0 { cell.x == x and cell.y == y }
}

spec fn is_no_better(map: SafetyMap, found: Best?, x: Int, y: Int) -> Bool {
  if found is some(best) {
    has_unsafe_within(map, x, y, best.squared_distance)
  } else {
    is_unsafe(map, x, y)
  }
}

// `found` is the best of the candidates that come before (end_x, end_y) in reading order.
spec fn is_best_before(
  map: SafetyMap,
  is_candidate: fn(Int, Int) -> Bool,
  found: Best?,
  end_x: Int,
  end_y: Int,
) -> Bool {
  (if found is some(best) { is_measured(map, best) and best.squared_distance > 0 } else { true })
    and every y in 0..map.rows.size {
      every x in 0..map.width {
        if is_candidate(x, y) and (y < end_y or (y == end_y and x < end_x)) {
          is_no_better(map, found, x, y)
        }
      }
    }
}

proof fn farther_site_wins_ties(
  map: SafetyMap,
  is_candidate: fn(Int, Int) -> Bool,
  found: Best?,
  next: Best,
) {
  require is_best_before(map, is_candidate, found, next.site.x, next.site.y)
  require next.squared_distance > (found?.squared_distance else 0)
  claim wins_ties(map, is_candidate, next)
}
