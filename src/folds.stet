// Which parts of the bank share a row when a status folds its scraps into their neighbours.
import ./logbook { Closure, Length }
import ./survey { Condition, Part }

// The parts at `first..end`, which are described by the one at `lead`. Any others are its scraps.
pub data Row { first: Size, lead: Size, end: Size }

// Unfinished bank mustn't look clean, and unvisited bank has to stay unknown. An unknown row has no
// figures, so it has nowhere to show a visited scrap's bags.
table can_describe(long: Condition, scrap: Condition) -> Bool {
  :unknown          | :unknown                         => true
  :cleared(_)       | :cleared(_)                      => true
  :unfinished(_, _) | :cleared(_) or :unfinished(_, _) => true
  _                 | _                                => false
}

fn can_fold(scrap: Part, long: Part, closures: [Closure], shortest: Length) -> Bool {
  scrap.stretch.span.length() < shortest <= long.stretch.span.length()
    and scrap.stretch.bank == long.stretch.bank
    and can_describe(long.condition, scrap.condition)
    and not closures.any(closure => {
      closure.stretch().overlaps(scrap.stretch) or closure.stretch().overlaps(long.stretch)
    })
}

// A part that's under `shortest` is a scrap. The `closures` are those in force.
pub fn rows(parts: [Part], closures: [Closure], shortest: Length) -> List<Row> {
  var folded = List<Row>()
  for at, part in parts {
    if folded.last() is some(above) and can_fold(part, parts[above.lead], closures, shortest) {
      folded[folded.size - 1].end = at + 1
      continue
    }

    // Scraps that couldn't fold upward still have rows of their own, which a long row takes over.
    var first = at
    while folded.last() is some(above) and can_fold(parts[above.lead], part, closures, shortest) {
      first = above.first
      _ = folded.pop()
    }

    folded.push(Row { first, lead: at, end: at + 1 })
  }

  folded
}
