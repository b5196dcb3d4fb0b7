// What's known about each part of the bank on one day, worked out by replaying the logbook.
import time { Date }
import ./bags { Bags }
import ./logbook { Cleanup, Closure, Logbook }
import ./refill { Averages, Refill, Visit }
import ./stretches { Stretch }

pub type Condition =
  | unknown                                // Nobody has been there.
  | cleared(Date)                          // The last crew finished.
  | unfinished(Date, last_cleared: Date?)  // The last crew left litter behind.

pub fn Condition.last_cleared(self) -> Date? {
  match self {
    :unknown => none
    :cleared(date) => date
    :unfinished(_, date) => date
  }
}

pub fn Condition.last_visit(self) -> Date? {
  match self {
    :unknown => none
    :cleared(date) | :unfinished(date, _) => date
  }
}

fn Condition.after(self, cleanup: Cleanup) -> Condition {
  match cleanup.outcome {
    :finished => :cleared(cleanup.date)
    :unfinished => :unfinished(cleanup.date, @last_cleared())
  }
}

// A piece of bank whose every metre has the same history.
pub data Part {
  stretch: Stretch,
  condition: Condition = :unknown,
  collected: Bags = 0,  // Its shares of all the cleanups so far.
  refill: Refill = Refill.new(),
  floods: List<Date> = [],  // The first days of those since the last visit.
}

pub fn Part.metres(self) -> F64 { F64(@stretch.span.length()) }

// A flood is taken to leave as much litter as this many ordinary days.
const flood_days = 30

// How many days' litter has arrived since the last visit.
fn Part.days_refilling(self, date: Date) -> F64 {
  last_visit = @condition.last_visit() else return 0.0
  F64(time.days_between(last_visit, date) + flood_days * @floods.size)
}

// The bags a metre that a crew would probably find. For unknown bank, that's a guess from
// elsewhere.
pub fn Part.density(self, date: Date, averages: Averages) -> F64 {
  if @condition is :unknown { return averages.backlog() }
  @refill.waiting(@days_refilling(date), averages)
}

// Every part is taken to gain at least this many bags a metre a day when a report is shared.
// Otherwise one that was once found empty would never get a share again, and its rate would stay
// at 0.
const trace_rate = 0.1 / 1000.0 / 7.0

// How much of a report belongs to this part, compared with the others that were walked.
fn Part.likely_bags(self, date: Date, averages: Averages) -> F64 {
  (@density(date, averages) + trace_rate * (@days_refilling(date) + 1.0)) * @metres()
}

fn Part.record_cleanup(
  edit self,
  cleanup: Cleanup,
  share: Bags,
  visit: Visit,
  edit averages: Averages,
) {
  if @condition is :unknown { averages.add_first_visit(visit.taken, visit.metres) }
  match cleanup.outcome {
    :finished => @refill.record_finished(visit, edit averages)
    // At least one bag is left, somewhere along the walk.
    :unfinished => @refill.record_unfinished(visit, 1.0 / F64(cleanup.stretch.span.length()))
  }

  @condition = @condition.after(cleanup)
  @collected += share
  @floods.clear()
}

pub data Survey {
  date: Date,
  parts: List<Part>,
  closures: List<Closure>,  // Those that are in force on the date.
  days_out: Size,           // On how many different days there has been a cleanup.
  averages: Averages = Averages.new(),
}

// The bags that are thought to be on a part, or none if nobody has been there.
pub fn Survey.waiting(self, part: Part) -> F64? {
  if part.condition is :unknown { return none }
  part.density(@date, @averages) * part.metres()
}

// Entries that are dated after `date` play no part.
pub fn Survey.of(book: Logbook, date: Date) -> Survey {
  cleanups = book.cleanups.filter(each => each.date <= date).sorted_by(each => each.date)
  floods = book.closures.filter(each => each.cause is :flooded and each.first_day <= date)
  closures = book.closures.filter(each => each.is_in_force(date))
  named = cleanups.map(each => each.stretch) + (floods + closures).map(each => each.stretch())
  days_out = Set.of(cleanups.map(each => each.date)).size
  var survey = Survey { date, parts: unvisited_parts(book, named), closures, days_out }

  // Nobody cleans a flooded bank, so a cleanup on a flood's first day came before the flood.
  var coming = floods.sorted_by(each => each.first_day).reversed()
  for cleanup in cleanups {
    while coming.last() is some(flood) and flood.first_day < cleanup.date {
      survey.record_flood(flood)
      _ = coming.pop()
    }

    survey.record_cleanup(cleanup)
  }

  for flood in reverse coming { survey.record_flood(flood) }
  survey
}

fn unvisited_parts(book: Logbook, named: [Stretch]) -> List<Part> {
  book.banks.flat_map(bank => stretches.split(bank.whole(), named)).map(stretch => Part { stretch })
}

// Reports that begin on the same day are one flood, even if they overlap.
fn Survey.record_flood(edit self, flood: Closure) {
  flooded = flood.stretch()
  for edit part in @parts {
    if flooded.contains(part.stretch) and part.floods.last() != flood.first_day {
      part.floods.push(flood.first_day)
    }
  }
}

fn Survey.record_cleanup(edit self, cleanup: Cleanup) {
  var walked = List<Int>()
  for at, part in @parts {
    if cleanup.stretch.contains(part.stretch) { walked.push(at) }
  }

  // All the parts are judged by the averages from before this cleanup.
  averages = copy @averages
  likely = walked.map(at => @parts[at].likely_bags(cleanup.date, averages))
  found_per_likely = F64(cleanup.bags) / likely.sum()
  for index, share in bags.share(cleanup.bags, bags.weights_for(likely)) {
    edit part = @parts[walked[index]]
    visit = Visit {
      metres: part.metres(),
      days: part.days_refilling(cleanup.date),
      expected: part.density(cleanup.date, averages),
      // This is the share before it's rounded, since a hundredth of a bag is a lot on a short part.
      taken: likely[index] * found_per_likely / part.metres(),
    }

    part.record_cleanup(cleanup, share, visit, edit @averages)
  }
}
