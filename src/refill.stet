// How fast a part of the bank refills, and how much litter is waiting there. Amounts are in bags a
// metre and rates in bags a metre a day, so they don't depend on where the bank is split.

// Before anything is known, we guess that a kilometre holds 20 bags, which took 28 days to arrive.
// That makes the ordinary rate 5 bags a kilometre a week.
const guess_bags = 20.0
const guess_metres = 1000.0
const guess_days = 28.0
const ordinary_rate = guess_bags / (guess_days * guess_metres)

// A part's rate rests on at least this many days. Any that are missing count at the ordinary rate.
const least_days = 7.0

// A measurement counts for half as much once this many more days have been measured.
const half_life_days = 180.0

// Litter that built up, and how long that took.
data Buildup { bags: F64 = 0.0, days: F64 = 0.0 }

fn Buildup.plus(self, other: Buildup) -> Buildup {
  Buildup { bags: @bags + other.bags, days: @days + other.days }
}

fn Buildup.times(self, factor: F64) -> Buildup {
  Buildup { bags: @bags * factor, days: @days * factor }
}

// The rate that this shows on one part.
fn Buildup.rate(self) -> F64? {
  if @days <= 0.0 { return none }
  missing_days = max(least_days - @days, 0.0)
  (@bags + ordinary_rate * missing_days) / (@days + missing_days)
}

// Averages over all the banks, which stand in for a part that has no measurements of its own.
// Each begins with the guess, as if a crew had found that, so a few metres can't decide it.
pub type Averages {
  // Each part counts once for each of its metres.
  measured: Buildup = Buildup { bags: guess_bags, days: guess_days * guess_metres },
  first_visit_bags: F64 = guess_bags,
  first_visit_metres: F64 = guess_metres,
}

pub fn Averages.new() -> Averages { Averages {} }

fn Averages.rate(self) -> F64 { @measured.bags / @measured.days }

// A guess at what's waiting where nobody has been.
pub fn Averages.backlog(self) -> F64 { @first_visit_bags / @first_visit_metres }

pub fn Averages.add_first_visit(edit self, taken: F64, metres: F64) {
  @first_visit_bags += taken * metres
  @first_visit_metres += metres
}

pub type Refill {
  // From one finished cleanup to the next, over all such intervals.
  measured: Buildup = Buildup {},
  // What unfinished cleanups have found since the last finished one.
  since_cleared: Buildup? = none,
  // The highest rate that any of those has shown. Each found only some of what had arrived, so it
  // can raise a rate but not lower it.
  least_rate: F64 = 0.0,
  left_behind: F64 = 0.0,  // What the last crew is thought to have left.
}

pub fn Refill.new() -> Refill { Refill {} }

// The part's own rate. It's none until the part has been cleared on two different days, since
// nobody knows how long the first cleanup's litter took to arrive.
pub fn Refill.learned_rate(self) -> F64? { max(try @measured.rate(), @least_rate) }

// What's waiting `days` after the last visit.
pub fn Refill.waiting(self, days: F64, averages: Averages) -> F64 {
  rate = @learned_rate() else max(averages.rate(), @least_rate)
  @left_behind + rate * days
}

// What one cleanup did on one part.
pub data Visit {
  metres: F64,
  days: F64,  // Since the visit before.
  expected: F64,
  taken: F64,
}

// What has been found since the last finished cleanup, with this visit. It's none until the day
// after the first clearing, since a second crew on that day finds more of the backlog.
fn Refill.new_litter(self, visit: Visit) -> Buildup? {
  found = (try @since_cleared).plus(Buildup { bags: visit.taken, days: visit.days })
  if @measured.days + found.days > 0.0 { found } else { none }
}

pub fn Refill.record_finished(edit self, visit: Visit, edit averages: Averages) {
  if @new_litter(visit) is some(interval) {
    @measured = @measured.times((0.5).pow(interval.days / half_life_days)).plus(interval)
    averages.measured = averages.measured.plus(interval.times(visit.metres))
  }

  @since_cleared = Buildup {}
  @least_rate = 0.0
  @left_behind = 0.0
}

// The crew saw litter that it couldn't take, however much more than expected it took. So at least
// half as much again is thought to be left, and never less than `least_left`.
pub fn Refill.record_unfinished(edit self, visit: Visit, least_left: F64) {
  if @new_litter(visit) is some(found) {
    if @measured.plus(found).rate() is some(rate) { @least_rate = max(@least_rate, rate) }
    @since_cleared = found
  }

  @left_behind = max(max(visit.expected - visit.taken, visit.taken / 2.0), least_left)
}
