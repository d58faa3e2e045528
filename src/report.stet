// The text of the safety map or the comparison, its legend and the best site.
import ./best_site { Best }
import ./comparison { Choice, Mark, Miss }
import ./safety { SafetyMap, Verdict }

// What a map shows at a site.
trait Charted {
  // Its symbol, and its text in the legend.
  key(self) -> (Ascii, Str)
}

Verdict is Charted {
  fn key(self) -> (Ascii, Str) { (@symbol, @meaning) }
}

Mark is Charted {
  fn key(self) -> (Ascii, Str) { (@symbol, @meaning) }
}

fn map_text<T: Charted>(rows: [List<T>]) -> Text {
  var text = ""
  for row in rows {
    for kind in row { text.push(kind.key().0) }
    text.push('\n')
  }

  text
}

// Gives each symbol, how many cells have it, and its meaning. saved_report.stet reads this
// layout back.
fn legend<T: Charted + Equal>(rows: [List<T>], kinds: [T]) -> Text {
  width = "{rows.sum(row => i128(row.size))}".size
  var text = ""
  for kind in kinds {
    (symbol, meaning) = kind.key()
    count = "{rows.sum(row => i128(row.count(other => other == kind)))}"
    text.add("{Char(symbol)} {count.pad_start(width)} {meaning}\n")
  }

  text
}

// saved_report.stet has this wording too. Change both together, or a saved report will be refused
// as an onboard map, which command/onboard_file.tests would show.
fn best_text(found: Best?) -> Text {
  best = found else return "best site: none\n"
  """
    best site: {best.site}
    nearest unsafe cell: {best.nearest_unsafe} (squared distance {best.squared_distance})

    """
}

pub fn full_text(map: SafetyMap, best: Best?) -> Text {
  "{map_text(map.rows)}\n{legend(map.rows, Verdict.all)}\n{best_text(best)}"
}

fn miss_text(found: Miss?) -> Text {
  worst = found else return "worst miss: none\n"
  "worst miss: {worst.site} ({worst.verdict.meaning}, squared distance {worst.squared_distance})\n"
}

fn choice_text(given: Choice?) -> Text {
  choice = given else return ""
  distance = if choice.verdict == :safe {
    ", squared distance {choice.squared_distance}"
  } else {
    ""
  }

  "chosen site: {choice.site} ({choice.verdict.meaning}{distance})\n"
}

pub fn comparison_text(marks: [List<Mark>], best: Best?, worst: Miss?, choice: Choice?) -> Text {
  "{map_text(marks)}\n{legend(marks, Mark.all)}\n{best_text(best)}{miss_text(worst)}{choice_text(choice)}"
}
