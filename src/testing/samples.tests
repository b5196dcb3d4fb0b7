// Small logbooks for the tests, with dates counted in days from the start of 2026.
import time { Date }
import ../bags { Bags }
import ../logbook { Bank, Cause, Cleanup, Closure, Gate, Length, Logbook, Outcome }
import ../stretches { Metres, Span, Stretch }

pub fn day(number: Int) -> Date {
  Date { year: 2026, month: 1, day: 1 }.plus_days(number) else panic("that's a date")
}

pub fn north(from: Metres, to: Metres) -> Stretch {
  Stretch { bank: "north", span: Span { from, to } }
}

pub fn finished(on: Int, stretch: Stretch, bags: Bags) -> Cleanup {
  Cleanup { number: 0, date: day(on), stretch, bags, outcome: :finished }
}

pub fn unfinished(on: Int, stretch: Stretch, bags: Bags) -> Cleanup {
  Cleanup { ..finished(on, stretch, bags), outcome: :unfinished }
}

pub fn flood(first: Int, last: Int, stretch: Stretch) -> Closure {
  Closure {
    number: 0,
    cause: :flooded,
    bank: stretch.bank,
    span: stretch.span,
    first_day: day(first),
    last_day: day(last),
  }
}

pub fn north_book(length: Length, take cleanups: List<Cleanup>) -> Logbook {
  Logbook { banks: [Bank { name: "north", length }], cleanups }
}

// Generated entries use two short banks and a few days, so that they often overlap and tie.
pub type Side = north | south
pub type Mark = Int where 0 <= it < 8
pub type Haul = Int where 0 <= it <= 4000
pub data Place { side: Side, first: Mark, last: Mark }
pub data Walk { place: Place, period: Period, hundredths: Haul, outcome: Outcome }
pub data Notice { cause: Cause, place: Place, is_whole_bank: Bool, first: Period, periods: Period? }

// With more than a few, there would seldom be any open bank to plan for.
pub type Notices = List<Notice> where it.size <= 4

pub type Post = Int where 0 <= it <= 8  // A mark, or the far end of a bank.
pub data Stile { side: Side, post: Post }
pub type Stiles = List<Stile> where it.size <= 6

pub type Crew = Int where 1 <= it <= 12
pub type Sizes = List<Crew> where 1 <= it.size <= 6
pub type ShortReach = Int where 1 <= it <= 900

// The distance between marks. Nothing that's generated changes within one step.
pub const step = 100

// Generated entries are dated by the period that they begin. A period is four weeks, unless a test
// shortens it to bring the entries within days of each other.
pub type Period = Int where 0 <= it <= 5

pub fn start_of(period: Int, period_days: Int = 28) -> Date { day(period * period_days) }

pub fn Place.stretch(self) -> Stretch {
  span = Span { from: min(@first, @last) * step, to: (max(@first, @last) + 1) * step }
  Stretch { bank: @side.name, span }
}

pub fn Walk.cleanup(self, period_days: Int = 28) -> Cleanup {
  Cleanup {
    number: 0,
    date: start_of(@period, period_days),
    stretch: @place.stretch(),
    bags: bags.Hundredths.units(@hundredths),
    outcome: @outcome,
  }
}

pub fn Notice.closure(self, period_days: Int = 28) -> Closure {
  Closure {
    number: 0,
    cause: @cause,
    bank: @place.side.name,
    span: if @is_whole_bank { none } else { @place.stretch().span },
    first_day: start_of(@first, period_days),
    last_day: @periods.map(count => start_of(@first + count, period_days)),
  }
}

pub fn Stile.gate(self) -> Gate {
  Gate { bank: @side.name, metre: @post * step, name: "Stile {@post}" }
}

pub fn generated_book(
  walks: [Walk],
  notices: [Notice] = [],
  stiles: [Stile] = [],
  period_days: Int = 28,
) -> Logbook {
  Logbook {
    banks: Side.all.map(side => Bank { name: side.name, length: 8 * step }),
    cleanups: walks.map(walk => walk.cleanup(period_days)),
    closures: notices.map(notice => notice.closure(period_days)),
    gates: Set.of(stiles).map(stile => stile.gate()),
  }
}

pub fn Notice.is_in_force(self, in_period: Int) -> Bool {
  @first <= in_period <= @first + (@periods else 99)
}

pub fn Notice.stretch(self) -> Stretch {
  if @is_whole_bank { @place.side.whole() } else { @place.stretch() }
}

pub fn Side.whole(self) -> Stretch { Place { side: self, first: 0, last: 7 }.stretch() }
