// How a report is shared among the parts that its crew walked.
import server/scenarios
import ./logbook { Cleanup, Closure }
import ./survey { Survey }
import ./testing/commands { litter, with_entries }
import ./testing/samples { Haul, Notice, Place, Walk, day, finished, flood, north, north_book }
import ./testing/surveys { estimates, part_at }

test "a shared report goes mostly to the part that refills faster" {
  book = north_book(2000, [
    finished(0, north(0, 2000), 0),
    finished(7, north(0, 1000), 30),
    finished(7, north(1000, 2000), 10),
    finished(14, north(0, 2000), 40),
  ])

  expect estimates(book, 21) == ["30.0 30.0", "10.0 10.0"]
}

test "one empty first visit doesn't make all unvisited bank count as clean" {
  book = north_book(2000, [finished(0, north(0, 100), 0), finished(7, north(0, 2000), 40)])
  expect Survey.of(book, day(7)).parts.map(part => "{part.collected}") == ["0.52", "39.48"]
  expect estimates(book, 14) == ["5.2 0.5", "? 9.5"]
}

test "after a long empty first visit, unvisited bank still counts as having refilled" {
  book = north_book(10000, [finished(0, north(0, 9000), 0), finished(7, north(0, 10000), 40)])
  expect Survey.of(book, day(7)).parts.map(part => "{part.collected}") == ["36.00", "4.00"]
  expect estimates(book, 14) == ["4.0 36.0", "? 4.3"]
}

test "a second crew that goes 3 m farther doesn't make a heap there" with scenarios {
  entries = [
    "bank north 1500",
    "cleanup north 0-1500 36 finished --date 2026-01-03",
    "cleanup north 0-1000 12 finished --date 2026-01-31",
    "cleanup north 0-1003 12 finished --date 2026-01-31",
  ]

  with_entries(entries, () => {
    expect litter("status --date 2026-02-28") == """
      Stretch          State    Last cleared  Refill  Waiting  Collected  Notes
      north 0-1000     cleared  2026-01-31       6.0     23.9      47.88
      north 1000-1003  cleared  2026-01-31       9.7      0.1       0.19
      north 1003-1500  cleared  2026-01-03         ?    ~21.8      11.93

      Collected up to 2026-02-28: 60 bags.
      Refill is in bags per km per week. ~ marks a guess, until a part is cleared twice.
      """
  })
}

test "a walk just past bank that was once found empty doesn't make a heap there" with scenarios {
  entries = [
    "bank north 1500",
    "cleanup north 0-1500 30 finished --date 2026-01-03",
    "cleanup north 0-1000 0 finished --date 2026-01-10",
    "cleanup north 1000-1500 12 finished --date 2026-01-10",
    "cleanup north 0-1020 24 finished --date 2026-02-07",
  ]

  with_entries(entries, () => {
    expect litter("status --date 2026-03-07") == """
      Stretch          State    Last cleared  Refill  Waiting  Collected  Notes
      north 0-1000     cleared  2026-02-07       4.4     17.7      41.65
      north 1000-1020  cleared  2026-02-07      28.4      2.3       3.23
      north 1020-1500  cleared  2026-01-10      24.0     92.2      21.12

      Collected up to 2026-03-07: 66 bags.
      Refill is in bags per km per week. ~ marks a guess, until a part is cleared twice.
      """
  })
}

test "a surplus is shared by calendar days, and most goes to unvisited bank" with scenarios {
  entries = [
    "bank north 1500",
    "cleanup north 0-400 8 finished --date 2026-09-05",
    "cleanup north 400-900 10 finished --date 2026-10-31",
    "cleanup north 0-1200 60 finished --date 2026-11-07",
    "flood north 0-400 --date 2026-10-01 --until 2026-10-02",
  ]

  with_entries(entries, () => {
    expect litter("status --date 2026-11-21") == """
      Stretch          State    Last cleared  Refill  Waiting  Collected  Notes
      north 0-400      cleared  2026-11-07       5.4      4.4      36.92
      north 400-900    cleared  2026-11-07       7.3      7.3      13.67
      north 900-1200   cleared  2026-11-07         ?     ~3.2      27.41
      north 1200-1500  unknown

      Collected up to 2026-11-21: 78 bags.
      Refill is in bags per km per week. ~ marks a guess, until a part is cleared twice.
      """
  })
}

test "a part that was found empty gets a trace of a report with no surplus" with scenarios {
  entries = [
    "bank north 2000",
    "bank south 700",
    "cleanup north 0-2000 40 finished --date 2026-09-05",
    "cleanup north 0-1000 0 finished --date 2026-09-12",
    "cleanup north 1000-2000 2 finished --date 2026-09-12",
    "cleanup north 0-2000 12 finished --date 2026-11-07",
    "cleanup south 0-700 7 finished --date 2026-10-03",
    "flood south 0-300 --date 2026-10-10",
    "flood south --date 2026-11-10 --until 2026-11-11",
    "flood south --date 2026-12-01 --until 2026-12-02",
  ]

  with_entries(entries, () => {
    expect litter("status --date 2026-12-12") == """
      Stretch          State    Last cleared  Refill  Waiting  Collected  Notes
      north 0-1000     cleared  2026-11-07       0.1      0.3      20.55
      north 1000-2000  cleared  2026-11-07       1.5      7.4      33.45
      south 0-300      cleared  2026-10-03         ?     ~6.6       3.00  flooded until further notice (entry 6)
      south 300-700    cleared  2026-10-03         ?    ~11.5       4.00  2 floods since the last visit

      Collected up to 2026-12-12: 61 bags.
      Refill is in bags per km per week. ~ marks a guess, until a part is cleared twice.
      """
  })
}

// With no rate known for either, the one that has never been cleaned can't be the cleaner.
test "unvisited bank gets no less of a report than bank that was cleared once" (
  walks: List<Walk>,
  notices: List<Notice>,
  last: Walk,
) {
  date = samples.start_of(last.period)
  before = Survey.of(samples.generated_book(walks, notices), date)
  empty = Survey.of(samples.generated_book(walks + [Walk { ..last, hundredths: 0 }], notices), date)
  var on_unvisited = List<F64>(), on_cleared = List<F64>()
  for at, part in Survey.of(samples.generated_book(walks + [last], notices), date).parts {
    if not last.place.stretch().contains(part.stretch) { continue }
    bags_a_cell = F64(part.collected - empty.parts[at].collected) / (part.metres() / 100.0)
    was = part_at(before, part.stretch)
    if was.condition is :unknown { on_unvisited.push(bags_a_cell) }
    if was.condition is :cleared(_) and was.refill.learned_rate() is none {
      on_cleared.push(bags_a_cell)
    }
  }

  // Each share is rounded to a hundredth.
  if on_unvisited.min() is some(least) and on_cleared.max() is some(most) {
    expect least > most - 0.02
  }
}

type Steps = Int where 0 <= it <= 30

test "a report with more bags than were expected shortchanges no part, and makes no heap" (
  walks: List<Walk>,
  notices: List<Notice>,
  place: Place,
  extra_steps: Steps,
  extra_hundredths: Haul,
  outcome: logbook.Outcome,
) {
  var walk = place.stretch()
  walk.span.from = max(walk.span.from - extra_steps, 0)

  // The closure cuts the bank where the walk will, so both surveys have the same parts.
  var book = samples.generated_book(walks, notices.filter(each => each.first < 5))
  book.closures.push(Closure { ..flood(140, 140, walk), cause: :closed })
  before = Survey.of(book, day(140))
  positions = List.filled_by(before.parts.size, at => at)
  walked = positions.filter(at => walk.contains(before.parts[at].stretch))
  portions = portions_of(before.parts, walked, before.date, before.averages)
  expected = portions.map(portion => portion.expected_bags())

  enough = (expected.sum() * 100.0).ceil().to_int() else panic("it's a few bags")
  report = bags.Hundredths.units(enough + 1 + extra_hundredths)
  book.cleanups.push(Cleanup { ..finished(140, walk, report), outcome })
  after = Survey.of(book, day(140))

  // Within a year of visits, no metre gets 14 times its even share. Each share is rounded.
  surplus_a_metre = (F64(report) - expected.sum()) / F64(walk.span.length())
  for index, at in walked {
    extra = F64(after.parts[at].collected - before.parts[at].collected) - expected[index]
    expect -0.010001 < extra < 14.0 * surplus_a_metre * before.parts[at].metres() + 0.010001
  }
}

test "a report of just what was expected has no surplus, however the floats round" {
  // As floats, 0.7 + 0.1 is under 0.8. So many days give the second part a trace of 0.6 bags, which
  // makes the shares equal if there's no surplus.
  portions = [
    Portion { metres: 1.0, density: 0.7, days_refilling: 0.0, days_unseen: 0 },
    Portion { metres: 1.0, density: 0.1, days_refilling: 42_000.0, days_unseen: 0 },
  ]

  expect share_report(0.8, portions).1 == [0.4, 0.4]
  expect share_report(0.82, portions).1 == [0.71, 0.11]
}
