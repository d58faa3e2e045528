// The text of the safety map, its legend and the best site.
import ./best_site { Best }
import ./safety { SafetyMap, Verdict }

fn map_text(rows: [List<Verdict>]) -> Text {
  var text = ""
  for row in rows {
    for verdict in row { text.push(verdict.symbol) }
    text.push('\n')
  }

  text
}

// Gives each symbol, how many cells have it, and its meaning.
fn legend(rows: [List<Verdict>]) -> Text {
  width = "{rows.sum(row => i128(row.size))}".size
  var text = ""
  for verdict in Verdict.all {
    count = "{rows.sum(row => i128(row.count(other => other == verdict)))}"
    text.add("{Char(verdict.symbol)} {count.pad_start(width)} {verdict.meaning}\n")
  }

  text
}

fn best_text(found: Best?) -> Text {
  best = found else return "best site: none\n"
  (site, hazard) = (best.site, best.nearest_unsafe)
  """
    best site: {site.x},{site.y}
    nearest unsafe cell: {hazard.x},{hazard.y} (squared distance {best.squared_distance})

    """
}

pub fn full_text(map: SafetyMap, best: Best?) -> Text {
  "{map_text(map.rows)}\n{legend(map.rows)}\n{best_text(best)}"
}
