import ./testing/samples {
  Mark, Notice, Period, Side, Walk, day, finished, north, north_book, unfinished,
}

test "each part remembers when it was last cleared" {
  book = north_book(1000, [
    unfinished(20, north(500, 700), 2),
    finished(0, north(0, 600), 6),  // This one was entered late.
    finished(99, north(0, 50), 1),
  ])

  expect Survey.of(book, day(30)).parts.map(part => (part.stretch, part.condition)) == [
    (north(0, 500), :cleared(day(0))),
    (north(500, 600), :unfinished(day(20), day(0))),
    (north(600, 700), :unfinished(day(20), none)),
    (north(700, 1000), :unknown),
  ]
}

test "the parts' bags add up to those reported" (
  walks: List<Walk>,
  notices: List<Notice>,
  period: Period,
  side: Side,
) {
  survey = Survey.of(samples.generated_book(walks, notices), samples.start_of(period))
  parts = survey.parts.filter(part => part.stretch.bank == side.name)
  reports = walks.filter(walk => walk.period <= period and walk.place.side == side)
  expect parts.sum(part => part.collected.units) == reports.sum(walk => Int(walk.hundredths))
}

test "a metre's condition matches its own history" (
  walks: List<Walk>,
  notices: List<Notice>,
  period: Period,
  side: Side,
  mark: Mark,
) {
  var visited: Date? = none, cleared: Date? = none, is_finished = false
  for earlier in 0..=period {
    for walk in walks {
      ends = [walk.place.first, walk.place.last]
      is_here = ends.any(end => end <= mark) and ends.any(end => end >= mark)
      if walk.period != earlier or walk.place.side != side or not is_here { continue }
      visited = samples.start_of(earlier)
      is_finished = walk.outcome is :finished
      if is_finished { cleared = visited }
    }
  }

  survey = Survey.of(samples.generated_book(walks, notices), samples.start_of(period))
  metre = mark * samples.step
  parts = survey.parts.filter(part => {
    part.stretch.bank == side.name and part.stretch.span.from <= metre < part.stretch.span.to
  })

  expect parts.size == 1
  expect parts[0].condition.last_visit() == visited
  expect parts[0].condition.last_cleared() == cleared
  expect (parts[0].condition is :cleared(_)) == is_finished
}

test "every estimate is a number, and unfinished bank is never empty" (
  walks: List<Walk>,
  notices: List<Notice>,
  on: Date,
) {
  survey = Survey.of(samples.generated_book(walks, notices), on)
  for part in survey.parts {
    waiting = survey.waiting(part)
    expect (waiting is none) == (part.condition is :unknown)
    if waiting is some(count) {
      expect 0.0 <= count < F64.infinity()
      if part.condition is :unfinished(_, _) { expect count > 0.0 }
    }
  }
}
