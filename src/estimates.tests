// How rates are learned, and what stands in where there is none.
import server/scenarios
import ./bags
import ./logbook { Bank, Cleanup, Logbook, Outcome }
import ./parts { Part }
import ./stretches { Stretch }
import ./survey { Survey }
import ./testing/commands { litter, with_entries }
import ./testing/samples { Haul, Notice, Place, Walk, finished, north_book, unfinished }
import ./testing/surveys { estimates, expect_near, kilometre, measured_then, part_at }

test "a rate is learned from the second clearing, and not from the backlog" {
  expect estimates(measured_then([]), -1) == ["? unknown"]
  expect estimates(measured_then([]), 7) == ["? 5.0"]
  expect estimates(measured_then([]), 14) == ["10.0 0.0"]
  expect estimates(measured_then([]), 35) == ["10.0 30.0"]
}

test "a recent measurement counts for more than an old one" {
  book = north_book(1000, [
    finished(0, kilometre, 0),
    finished(180, kilometre, 0),
    finished(360, kilometre, 270),
  ])

  expect estimates(book, 360) == ["7.0 0.0"]  // A plain average would be 5.25.
}

test "the days that a rate is short of a week are made up, and never kept" {
  var book = north_book(1000, [finished(0, kilometre, 50), finished(1, kilometre, 14)])
  expect estimates(book, 1) == ["18.3 0.0"]  // 14 bags, and six days at 5 a week.
  book.cleanups.push(finished(15, kilometre, 196))
  expect estimates(book, 15) == ["98.0 0.0"]
}

test "an unfinished cleanup leaves litter waiting, and can only raise a rate" {
  expect estimates(measured_then([unfinished(28, kilometre, 0)]), 28) == ["10.0 20.0"]
  expect estimates(measured_then([unfinished(28, kilometre, 5)]), 28) == ["10.0 15.0"]
  expect estimates(measured_then([unfinished(28, kilometre, 60)]), 28) == ["20.0 30.0"]
  expect estimates(measured_then([unfinished(14, kilometre, 0)]), 14) == ["10.0 1.0"]
}

test "a second unfinished cleanup keeps the rate that the first one raised" {
  book = measured_then([unfinished(28, kilometre, 60), unfinished(56, kilometre, 2)])
  expect estimates(book, 63) == ["20.0 128.0"]
}

test "an unfinished cleanup's bags count once the stretch is finished" {
  book = measured_then([unfinished(21, kilometre, 6), finished(28, kilometre, 14)])
  expect estimates(book, 28) == ["10.0 0.0"]
}

test "a second crew on the first day teaches nothing about the rate" {
  expect estimates(measured_then([finished(0, kilometre, 9)]), 14) == ["10.0 0.0"]
  expect estimates(measured_then([unfinished(0, kilometre, 30)]), 14) == ["10.0 0.0"]
}

test "a part that was found empty can still be learned to refill" {
  book = north_book(1000, [
    finished(0, kilometre, 0),
    finished(7, kilometre, 0),
    finished(14, kilometre, 20),
  ])

  expect estimates(book, 14) == ["10.1 0.0"]
}

test "a second visit a day or two later doesn't set a part's rate" with scenarios {
  entries = [
    "bank north 3000",
    "bank south 700",
    "cleanup north 0-1500 15 finished --date 2026-10-03",
    "cleanup north 1500-3000 15 finished --date 2026-10-03",
    "cleanup south 0-700 14 finished --date 2026-10-03",
    "cleanup north 0-1500 5 finished --date 2026-10-04",
    "cleanup south 0-700 8 unfinished --date 2026-10-05",
  ]

  with_entries(entries, () => {
    expect litter("status --date 2026-12-12") == """
      Stretch          State                     Last cleared  Refill  Waiting  Collected  Notes
      north 0-1500     cleared                   2026-10-04       7.6    112.7      20.00
      north 1500-3000  cleared                   2026-10-03         ?    ~89.0      15.00
      south 0-700      unfinished on 2026-10-05  2026-10-03         ?   ~106.0      22.00

      Collected up to 2026-12-12: 57 bags.
      Refill is in bags per km per week. ~ marks a guess, until a part is cleared twice.
      """
  })
}

test "a rate's 7 days are those that its bags are divided by" with scenarios {
  entries = [
    "bank north 700",
    "bank south 700",
    "cleanup north 0-700 10 finished --date 2026-10-03",
    "cleanup north 0-700 12 finished --date 2026-10-06",
    "cleanup north 0-700 16 finished --date 2026-10-10",
    "cleanup south 0-700 10 finished --date 2026-10-03",
    "cleanup south 0-700 11 finished --date 2026-10-06",
    "flood south --date 2026-10-04 --until 2026-10-05",
  ]

  with_entries(entries, () => {
    expect litter("status --date 2026-11-14") == """
      Stretch      State    Last cleared  Refill  Waiting  Collected  Notes
      north 0-700  cleared  2026-10-10      39.8    139.2      38.00
      south 0-700  cleared  2026-10-06       3.3     13.0      21.00

      Collected up to 2026-11-14: 59 bags.
      Refill is in bags per km per week. ~ marks a guess, until a part is cleared twice.
      """
  })
}

const heap_at_a_weir: [Str] = ["bank weir 20", "cleanup weir 0-20 30 finished --date 2026-12-01"]

test "a heap on one first visit doesn't shrink every check to a few metres" with scenarios {
  with_entries(["bank north 5000"] + heap_at_a_weir, () => {
    expect litter("plan 2 8 4 --date 2027-01-05") == """
      Outings for 2027-01-05
      Crew  People  Stretch         Walk  Bags     Why
         1       2  north 735-858  123 m  unknown  never visited
         2       8  north 0-490    490 m  unknown  never visited
         3       4  north 490-735  245 m  unknown  never visited
      """
  })
}

test "a heap on one first visit doesn't make the next seem to leave hundreds" with scenarios {
  with_entries(["bank north 1000"] + heap_at_a_weir, () => {
    _ = litter("cleanup north 0-1000 6 unfinished --date 2026-12-02")
    expect litter("status --date 2026-12-02") == """
      Stretch       State                     Last cleared  Refill  Waiting  Collected  Notes
      north 0-1000  unfinished on 2026-12-02  never              ?    ~43.0       6.00
      weir 0-20     cleared                   2026-12-01         ?     ~0.0      30.00

      Collected up to 2026-12-02: 36 bags.
      Refill is in bags per km per week. ~ marks a guess, until a part is cleared twice.
      """
  })
}

test "a heap that returns on 20 m doesn't set the guess for the whole river" with scenarios {
  entries = [
    "bank north 3000",
    "cleanup north 0-1500 15 finished --date 2026-10-03",
    "cleanup north 2000-2020 10 finished --date 2026-10-03",
    "cleanup north 2000-2020 6 finished --date 2026-10-10",
  ]

  with_entries(entries, () => {
    expect litter("status --date 2026-11-07") == """
      Stretch          State    Last cleared  Refill  Waiting  Collected  Notes
      north 0-1500     cleared  2026-10-03         ?    ~48.5      15.00
      north 1500-2000  unknown
      north 2000-2020  cleared  2026-10-10     300.0     24.0      16.00
      north 2020-3000  unknown

      Collected up to 2026-11-07: 31 bags.
      Refill is in bags per km per week. ~ marks a guess, until a part is cleared twice.
      """
  })
}

test "an empty overlap of 3 m doesn't make every bank look clean" with scenarios {
  entries = [
    "bank north 3000",
    "bank south 1200",
    "cleanup south 0-1200 24 finished --date 2026-10-03",
    "cleanup north 0-1500 30 finished --date 2026-10-03",
    "cleanup north 1497-3000 0 finished --date 2026-10-10",
  ]

  with_entries(entries, () => {
    expect litter("status --date 2026-12-12") == """
      Stretch          State    Last cleared  Refill  Waiting  Collected  Notes
      north 0-1497     cleared  2026-10-03         ?    ~74.8      29.94
      north 1497-1500  cleared  2026-10-10       0.0      0.0       0.06
      north 1500-3000  cleared  2026-10-10         ?    ~67.4       0.00
      south 0-1200     cleared  2026-10-03         ?    ~60.0      24.00

      Collected up to 2026-12-12: 54 bags.
      Refill is in bags per km per week. ~ marks a guess, until a part is cleared twice.
      """
  })
}

// The bags that a metre is thought to gain in 28 days, once all the generated entries are past.
fn four_weeks_gain(book: Logbook, cell: Stretch) -> F64 {
  survey = Survey.of(book, samples.start_of(5))
  part = part_at(survey, cell)
  part.density(samples.start_of(6), survey.averages) - part.density(survey.date, survey.averages)
}

test "a crew that doesn't finish never makes bank seem to refill more slowly" (
  walks: List<Walk>,
  notices: List<Notice>,
  place: Place,
  hundredths: Haul,
) {
  last = Walk { place, period: 5, hundredths, outcome: :unfinished }
  without = samples.generated_book(walks, notices)
  with_last = samples.generated_book(walks + [last], notices)
  for mark in 0..8 {
    cell = Place { side: place.side, first: mark, last: mark }.stretch()
    expect four_weeks_gain(with_last, cell) > four_weeks_gain(without, cell) - 1e-9
  }
}

// Nobody knows how long that litter took to arrive.
test "no bags up to the day of the first clearing count toward a rate" (
  drawn_walks: List<Walk>,
  drawn_notices: List<Notice>,
  place: Place,
) {
  // The place is kept in one part, since what a crew leaves behind does affect later shares.
  walks = drawn_walks.map(walk => Walk { ..walk, place })
  notices = drawn_notices.map(notice => Notice { ..notice, place })
  first_cleared = walks.filter(walk => walk.outcome is :finished).map(walk => walk.period).min()
  emptied = walks.map(walk => Walk {
    ..walk,
    hundredths: if walk.period <= (first_cleared else 5) { 0 } else { walk.hundredths },
  })

  cell = Place { ..place, last: place.first }.stretch()
  expect_near(
    four_weeks_gain(samples.generated_book(walks, notices), cell),
    four_weeks_gain(samples.generated_book(emptied, notices), cell),
  )
}

type FewMetres = Int where 1 <= it <= 100

// The bags that are expected on a kilometre that nobody has visited.
fn unvisited_kilometre(book: Logbook) -> F64 {
  survey = Survey.of(book, samples.start_of(5))
  Part { stretch: kilometre }.density(survey.date, survey.averages) * 1000.0
}

test "a short first visit says little about the rest of the river" (
  walks: List<Walk>,
  length: FewMetres,
  hundredths: Haul,
  outcome: Outcome,
) {
  var book = samples.generated_book(walks)
  before = unvisited_kilometre(book)
  weir = Bank { name: "weir", length }
  book.banks.push(weir)
  book.cleanups.push(Cleanup {
    number: 0,
    date: samples.start_of(5),
    stretch: weir.whole(),
    bags: bags.Hundredths.units(hundredths),
    outcome,
  })

  // A heap adds no more than itself to a kilometre, and a clean spot takes off only its share.
  after = unvisited_kilometre(book)
  expect after <= before + F64(hundredths) / 100.0 + 1e-9
  expect after >= before * F64(1000 - length) / 1000.0
}

type Gap = Int where 1 <= it <= 140

// The bags that a kilometre with no rate of its own is expected to gain in 28 days.
fn kilometre_gain(book: Logbook) -> F64 {
  survey = Survey.of(book, samples.start_of(5))
  part = Part { stretch: kilometre, condition: :cleared(survey.date) }
  part.density(samples.start_of(6), survey.averages) * 1000.0
}

test "a rate that's measured on a few metres says little about the rest of the river" (
  walks: List<Walk>,
  length: FewMetres,
  gap: Gap,
  hundredths: Haul,
) {
  var book = samples.generated_book(walks)
  weir = Bank { name: "weir", length }
  book.banks.push(weir)
  book.cleanups.push(samples.finished(140 - gap, weir.whole(), 0))

  // That first visit sways the shares of later walks, so it's in both books.
  before = kilometre_gain(book)
  haul = bags.Hundredths.units(hundredths)
  book.cleanups.push(samples.finished(140, weir.whole(), haul))

  // A heap adds no more than itself to a kilometre's four weeks, and a clean spot takes off only
  // its share of them.
  after = kilometre_gain(book)
  expect after <= before + F64(haul) + 1e-9
  expect after >= before * F64(28_000 - length * gap) / 28_000.0
}

test "an empty first visit can raise the average rate, but an empty measurement lowers it" {
  // After the weir's first visit, the unvisited 100 m get less of the last report, and the rest
  // more.
  walks = [
    samples.finished(0, samples.north(0, 500), 0),
    samples.finished(7, samples.north(0, 600), 1),
  ]
  var book = samples.north_book(1000, walks)
  without = kilometre_gain(book)
  weir = samples.north(999, 1000)
  book.cleanups.push(samples.finished(6, weir, 0))
  visited = kilometre_gain(book)
  book.cleanups.push(samples.finished(7, weir, 0))
  expect visited > without and kilometre_gain(book) < visited
}

type DayOfWeek = Int where 0 <= it <= 6
data Revisit { day: DayOfWeek, hundredths: Haul, outcome: Outcome }

test "visits within a week of the first clearing make bank seem neither a heap nor spotless" (
  revisits: List<Revisit>,
) {
  var book = samples.north_book(1000, [samples.finished(0, kilometre, 15)])
  for revisit in revisits {
    cleanup = samples.finished(revisit.day, kilometre, bags.Hundredths.units(revisit.hundredths))
    book.cleanups.push(Cleanup { ..cleanup, outcome: revisit.outcome })
  }

  // A week brings no more than those crews found and an ordinary week's 5 bags. Nobody has watched
  // the seventh day, so it brings at least an ordinary day's.
  weekly = four_weeks_gain(book, kilometre) * 1000.0 / 4.0
  expect weekly < revisits.sum(each => F64(each.hundredths) / 100.0) + 5.0 + 1e-9
  expect weekly > 5.0 / 7.0 - 1e-9
}
