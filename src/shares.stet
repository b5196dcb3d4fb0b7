// How a crew's report is shared among the parts that it walked.
import time { Date }
import ./bags { Bags }
import ./parts { Part }
import ./refill { Averages, Visit }

// One part of a walk, as it was thought to be before the crew reported.
pub type Portion {
  metres: F64,
  density: F64,         // The bags a metre that it was expected to hold.
  days_refilling: F64,  // How many days' litter had arrived, counting floods.
  days_unseen: F64,     // By the calendar alone.
}

// The parts at the positions that were `walked`, as they stood on the date.
pub fn portions_of(parts: [Part], walked: [Int], date: Date, averages: Averages) -> List<Portion> {
  longest =
    walked.map(at => parts[at].days_refilling(date)).max() else panic("each cleanup is on a bank")
  walked.map(at => {
    part = parts[at]
    last_visit = part.condition.last_visit() else return unvisited_portion(part, longest, averages)
    Portion {
      metres: part.metres(),
      density: part.density(date, averages),
      days_refilling: part.days_refilling(date),
      days_unseen: F64(time.days_between(last_visit, date)),
    }
  })
}

const unvisited_days_unseen = 365.0

// Unvisited bank has been refilling for as long as any part of the walk, however little the first
// visits elsewhere have found.
fn unvisited_portion(part: Part, days_refilling: F64, averages: Averages) -> Portion {
  Portion {
    metres: part.metres(),
    density: max(averages.backlog(), part.refill.waiting(days_refilling, averages)),
    days_refilling,
    days_unseen: unvisited_days_unseen,
  }
}

pub fn Portion.expected_bags(self) -> F64 { @density * @metres }

const trace_rate = 0.1 / 1000.0 / 7.0  // 0.1 bags a kilometre a week

// A report with no surplus is shared in proportion to this. Without the trace, a part that was once
// found empty would get none of it. The extra day gives some to bank that was cleared that morning.
fn Portion.bags_with_trace(self) -> F64 {
  (@density + trace_rate * (@days_refilling + 1.0)) * @metres
}

// These give some of a surplus even to bank that was cleared that morning.
const head_start_days = 30.0

// A surplus is shared in proportion to this.
fn Portion.metre_days(self) -> F64 { (head_start_days + @days_unseen) * @metres }

// What the crew did here, if it took this many bags.
pub fn Portion.visit(self, taken: F64) -> Visit {
  Visit { metres: @metres, days: @days_refilling, expected: @density, taken: taken / @metres }
}

// Rounding is only proved harmless for numbers that aren't negative or absurdly large.
spec fn are_amounts(portions: [Portion]) -> Bool {
  every each in portions {
    0.0 <= each.expected_bags() <= 1e30 and 1.0 <= each.metre_days() <= 1e30
  }
}

data Totals { expected_bags: F64 = 0.0, bags_with_trace: F64 = 0.0, metre_days: F64 = 0.0 }

spec fn are_totals(whole: Totals) -> Bool { whole.expected_bags >= 0.0 and whole.metre_days >= 1.0 }

fn total(portions: [Portion]) -> Totals {
  claim if are_amounts(portions) and not portions.is_empty() { are_totals(result) }

  var whole = Totals {}
  for at, each in portions {
    invariant if are_amounts(portions) {
      whole.expected_bags >= 0.0 and whole.metre_days >= if at == 0 { 0.0 } else { 1.0 }
    }

    whole.expected_bags += each.expected_bags()
    whole.bags_with_trace += each.bags_with_trace()
    whole.metre_days += each.metre_days()
  }

  whole
}

// Whether a report has more bags than its whole walk was expected to hold. The billionth keeps a
// report of just what was expected from going either way, as floats happen to round.
fn has_surplus(reported: Bags, whole: Totals) -> Bool {
  F64(reported) > whole.expected_bags * (1.0 + 1e-9)
}

fn Portion.bags_with_surplus(self, reported: Bags, whole: Totals) -> F64 {
  // The prover can't tell that the report is finite, so this allows for a result that's no number.
  claim if are_amounts([self]) and are_totals(whole) and has_surplus(reported, whole) {
    result >= @expected_bags() or result.is_nan()
  }

  surplus = F64(reported) - whole.expected_bags
  @expected_bags() + @metre_days() * (surplus / whole.metre_days)
}

// Returns each part's share of a report, both before and after rounding. A surplus shows that what
// was expected is wrong, so that doesn't decide where the surplus goes.
pub fn share_report(reported: Bags, portions: [Portion]) -> (List<F64>, List<Bags>) {
  require not portions.is_empty()
  claim result.0.size == portions.size and result.1.size == portions.size
  claim result.1.sum(each => each.units) == reported.units

  // With a surplus, no part gets less than it was expected to hold.
  claim if are_amounts(portions) and has_surplus(reported, total(portions)) {
    every at, each in portions { result.0[at] >= each.expected_bags() }
  }

  // Rounding needs proportions that are positive, which the exact shares of an empty report aren't.
  whole = total(portions)
  (exact, proportions) = if has_surplus(reported, whole) {
    with_surplus = portions.map(each => each.bags_with_surplus(reported, whole))
    (with_surplus, with_surplus)
  } else {
    with_trace = portions.map(each => each.bags_with_trace())
    fraction_found = F64(reported) / whole.bags_with_trace
    (with_trace.map(amount => amount * fraction_found), with_trace)
  }

  (exact, bags.divide(reported, proportions))
}
