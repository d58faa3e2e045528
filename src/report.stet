// The text of the safety map.
import ./safety { Verdict }

pub fn map_text(rows: [List<Verdict>]) -> Text {
  var text = ""
  for row in rows {
    for verdict in row { text.push(verdict.symbol) }
    text.push('\n')
  }

  text
}

// Gives each symbol, how many cells have it, and its meaning.
pub fn legend(rows: [List<Verdict>]) -> Text {
  width = "{rows.sum(row => row.size)}".size
  var text = ""
  for verdict in Verdict.all {
    count = "{rows.sum(row => row.count(other => other == verdict))}"
    text.add("{Char(verdict.symbol)} {count.pad_start(width)} {verdict.meaning}\n")
  }

  text
}
