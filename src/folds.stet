// Which parts of the bank share a row when a status folds its scraps into their neighbours.
import ./logbook { Closure, Length }
import ./parts { Condition, Part }

// The parts at `first..end`, which are described by the one at `lead`. Any others are its scraps.
pub data Row { first: Size, lead: Size, end: Size }

// Unfinished bank mustn't look clean, and unvisited bank has to stay unknown. An unknown row has no
// figures, so it has nowhere to show a visited scrap's bags.
table can_describe(long: Condition, scrap: Condition) -> Bool {
  :unknown          | :unknown                         => true
  :cleared(_)       | :cleared(_)                      => true
  :unfinished(_, _) | :cleared(_) or :unfinished(_, _) => true
  _                 | _                                => false
}

fn can_fold(scrap: Part, long: Part, closures: [Closure], shortest: Length) -> Bool {
  scrap.stretch.span.length() < shortest <= long.stretch.span.length()
    and scrap.stretch.bank == long.stretch.bank
    and can_describe(long.condition, scrap.condition)
    and not closures.any(closure => {
      closure.stretch().overlaps(scrap.stretch) or closure.stretch().overlaps(long.stretch)
    })
}

// Whether the rows take the first `count` parts in order, each just once.
spec fn tile(folded: [Row], count: Int) -> Bool {
  (every row in folded { row.first <= row.lead < row.end <= count })
    and (every at in 1..folded.size { folded[at].first == folded[at - 1].end })
    and if folded.is_empty() {
      count == 0
    } else {
      folded[0].first == 0 and folded[folded.size - 1].end == count
    }
}

// Whether a row in this condition leaves unfinished and unvisited bank plain to see.
pub spec fn hides_nothing(shown: Condition, covered: [Part]) -> Bool {
  every part in covered {
    (part.condition is :unknown) == (shown is :unknown)
      and if part.condition is :unfinished(_, _) { shown is :unfinished(_, _) }
  }
}

// Whether a row is one part, or else a long one with scraps of its own bank, all of them open.
spec fn is_allowed(row: Row, parts: [Part], closures: [Closure], shortest: Int) -> Bool {
  row.end == row.first + 1 or every at in row.first..row.end {
    stretch = parts[at].stretch
    (stretch.span.to - stretch.span.from >= shortest) == (at == row.lead)
      and stretch.bank == parts[row.lead].stretch.bank
      and every closure in closures { not closure.stretch().overlaps(stretch) }
  }
}

// A part that's under `shortest` is a scrap. The `closures` are those in force.
pub fn rows(parts: [Part], closures: [Closure], shortest: Length) -> List<Row> {
  claim tile(result, parts.size)
  claim every row in result {
    hides_nothing(parts[row.lead].condition, parts[row.first..row.end])
  }

  claim every row in result { is_allowed(row, parts, closures, shortest) }

  var folded = List<Row>()
  for at, part in parts {
    if folded.last() is some(above) and can_fold(part, parts[above.lead], closures, shortest) {
      folded[folded.size - 1].end = at + 1
      continue
    }

    // Scraps that couldn't fold upward still have rows of their own, which a long row takes over.
    var first = at
    while folded.last() is some(above) and can_fold(parts[above.lead], part, closures, shortest) {
      invariant first <= at and tile(folded, first)

      first = above.first
      _ = folded.pop()
    }

    folded.push(Row { first, lead: at, end: at + 1 })
  }

  folded
}
