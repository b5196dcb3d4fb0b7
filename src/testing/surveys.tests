// Reads the estimates in a survey, for the tests of rates, shares and floods.
import ../logbook { Cleanup, Logbook }
import ../parts { Part }
import ../stretches { Stretch }
import ../survey { Survey }
import ./samples { day, finished, north, north_book }

pub const kilometre: Stretch = north(0, 1000)

// A kilometre that gained 10 bags a week, and was last cleared on day 14.
pub fn measured_then(later: [Cleanup]) -> Logbook {
  var book = north_book(1000, [finished(0, kilometre, 50), finished(14, kilometre, 20)])
  book.cleanups.extend(later)
  book
}

// Each part's learned rate in bags a kilometre a week, and the bags that are waiting there.
pub fn estimates(book: Logbook, on: Int) -> List<Text> {
  survey = Survey.of(book, day(on))
  survey.parts.map(part => {
    rate = part.refill.learned_rate().map(daily => (daily * 7000.0).to_fixed(1)) else "?"
    "{rate} {survey.waiting(part).map(bags => bags.to_fixed(1)) else "unknown"}"
  })
}

pub fn part_at(survey: Survey, cell: Stretch) -> Part {
  survey.parts.first_where(each => each.stretch.contains(cell))
    else panic("nothing that's generated ends inside a cell")
}

pub fn expect_near(actual: F64?, expected: F64?) {
  expect (actual is none) == (expected is none)
  if actual is some(first) and expected is some(second) { expect (first - second).abs() < 1e-6 }
}
