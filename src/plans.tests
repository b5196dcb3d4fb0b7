import ./logbook { Cause, Cleanup, Closure, Logbook }
import ./samples { Month, Place, Walk, day, finished, flood, north, north_book }
import ./stretches { Stretch }

fn plan_for(book: Logbook, on: Int, take sizes: List<Volunteers>) -> Plan {
  plan(Survey.of(book, day(on)), Crews { sizes, bags_each: 3.0, reach: 1500 })
}

fn Plan.stretch_for(self, crew: Int) -> Stretch? {
  @outings.first_where(outing => outing.crew == crew)?.route.stretch
}

// On day 14, the three kilometres have 10, 40 and 20 bags waiting.
fn three_kilometres() -> Logbook {
  north_book(3000, [
    finished(0, north(0, 3000), 90),
    finished(7, north(0, 1000), 10),
    finished(7, north(1000, 2000), 40),
    finished(7, north(2000, 3000), 20),
  ])
}

test "the largest crew gets the thickest litter, and the next gets what's left" {
  planned = plan_for(three_kilometres(), 14, [2, 10])
  expect planned.stretch_for(1) == north(1000, 1750)
  expect planned.stretch_for(0) == north(1750, 1900)
}

test "nobody is sent to bank that has just been cleared" {
  expect plan_for(three_kilometres(), 7, [5]).outings.is_empty()
}

test "a flood keeps crews away from its first day to its last" {
  var book = three_kilometres()
  book.closures = [flood(14, 15, north(1000, 2000))]
  on = each(13..=16)
  stretch = plan_for(book, on, [2]).stretch_for(0) else panic("there's litter to collect")
  expect stretch.overlaps(north(1000, 2000)) == (on == 13 or on == 16)
}

data Notice { cause: Cause, place: Place, is_whole_bank: Bool, first: Month, months: Month? }
type Crew = Int where 1 <= it <= 12

test "outings are open, apart, on the bank and within reach" (
  walks: List<Walk>,
  notices: List<Notice>,
  month: Month,
  sizes: [Crew; 4],
) {
  var book = samples.generated_book(walks)
  book.closures = notices.map(notice => Closure {
    number: 0,
    cause: notice.cause,
    bank: notice.place.side.name,
    span: if notice.is_whole_bank { none } else { notice.place.stretch().span },
    first_day: samples.month(notice.first),
    last_day: notice.months.map(count => samples.month(notice.first + count)),
  })

  crews = Crews { sizes: sizes.map(size => size), bags_each: 3.0, reach: 250 }
  planned = plan(Survey.of(book, samples.month(month)), crews)
  var walked = Set<(Text, Int)>()
  for outing in planned.outings {
    stretch = outing.route.stretch
    expect stretch.span.to <= 8 * samples.step and stretch.span.length() <= 250
    for metre in stretch.span.from..stretch.span.to { expect walked.add((stretch.bank, metre)) }
  }

  for notice in notices {
    if not (notice.first <= month <= notice.first + (notice.months else 99)) { continue }
    span = notice.place.stretch().span
    expect not walked.any(((bank, metre)) => {
      bank == notice.place.side.name and (notice.is_whole_bank or span.from <= metre < span.to)
    })
  }
}
