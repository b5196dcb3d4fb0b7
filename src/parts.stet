// What's known about one part of the bank, and how a cleanup or a flood changes that.
import time { Date }
import ./bags { Bags }
import ./logbook { Cleanup }
import ./refill { Averages, Refill, Visit }
import ./stretches { Stretch }

pub type Condition =
  | unknown                                // Nobody has been there.
  | cleared(Date)                          // The last crew finished.
  | unfinished(Date, last_cleared: Date?)  // The last crew left litter behind.

pub fn Condition.last_cleared(self) -> Date? {
  match self {
    :unknown => none
    :cleared(date) => date
    :unfinished(_, date) => date
  }
}

pub fn Condition.last_visit(self) -> Date? {
  match self {
    :unknown => none
    :cleared(date) | :unfinished(date, _) => date
  }
}

pub fn Condition.after(self, cleanup: Cleanup) -> Condition {
  claim if cleanup.outcome is :unfinished {
    result is :unfinished(_, _) and result.last_cleared() == @last_cleared()
  }

  match cleanup.outcome {
    :finished => :cleared(cleanup.date)
    :unfinished => :unfinished(cleanup.date, @last_cleared())
  }
}

// A piece of bank whose every metre has the same history.
pub data Part {
  stretch: Stretch,
  condition: Condition = :unknown,
  collected: Bags = 0,  // Its shares of all the cleanups so far.
  refill: Refill = Refill.new(),
  floods: Size = 0,             // How many have begun since the last visit.
  flooded_until: Date? = none,  // The last day of the floods that have begun so far.
}

pub fn Part.metres(self) -> F64 { F64(@stretch.span.length()) }

// A flood is taken to leave as much litter as this many ordinary days.
const flood_days = 30

// How many days' litter has arrived since the last visit.
pub fn Part.days_refilling(self, date: Date) -> F64 {
  last_visit = @condition.last_visit() else return 0.0
  F64(time.days_between(last_visit, date) + flood_days * @floods)
}

// The bags a metre that a crew would probably find. For unknown bank, that's a guess from
// elsewhere.
pub fn Part.density(self, date: Date, averages: Averages) -> F64 {
  if @condition is :unknown { return averages.backlog() }
  @refill.waiting(@days_refilling(date), averages)
}

pub fn Part.record_cleanup(
  edit self,
  cleanup: Cleanup,
  share: Bags,
  visit: Visit,
  edit averages: Averages,
) {
  if @condition is :unknown { averages.add_first_visit(visit.taken, visit.metres) }
  match cleanup.outcome {
    :finished => @refill.record_finished(visit, edit averages)
    // At least one bag is left, somewhere along the walk.
    :unfinished => @refill.record_unfinished(visit, 1.0 / F64(cleanup.stretch.span.length()))
  }

  @condition = @condition.after(cleanup)
  @collected += share
  @floods = 0
}

// Reports come in order of their first days. One that begins while the part is flooded, or on the
// next day, is more of the same flood.
pub fn Part.record_flood(edit self, first_day: Date, last_day: Date) {
  if @flooded_until is some(until) and time.days_between(until, first_day) <= 1 {
    @flooded_until = max(until, last_day)
  } else {
    @flooded_until = last_day
    @floods += 1
  }
}
