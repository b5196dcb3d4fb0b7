// Counts of bags, and how one report is shared among several parts without losing any.

pub type Hundredths = Decimal(2)
pub type Bags = Hundredths where it >= 0

// How much of a report a part should get, compared with the others.
type Weight = Int where 1 <= it <= 1_000_000_000

// Turns positive amounts into weights with the same proportions, to nine places.
fn weights_for(amounts: [F64]) -> List<Weight> {
  claim result.size == amounts.size

  total = amounts.sum()
  amounts.map(amount => {
    (amount / total * 1e9).ceil().to_int(1, 1_000_000_000) else panic("each amount is positive")
  })
}

// Shares the bags in proportion to the weights. What rounding takes from one share is carried to
// the next, so each is within a hundredth of its exact value.
fn share(reported: Bags, weights: [Weight]) -> List<Bags> {
  require not weights.is_empty()
  claim result.size == weights.size
  claim result.sum(each => each.units) == reported.units

  whole = i128(weights.sum(weight => Int(weight)))
  var shares = List<Bags>(), carry = whole / 2  // Starting at a half rounds to the nearest.
  for at, weight in weights {
    invariant 0 <= carry < whole
    invariant shares.sum(each => each.units) * whole + carry
      == reported.units * weights[..at].sum(each => Int(each)) + whole / 2

    due = i128(reported.units) * i128(weight) + carry
    shares.push(Hundredths.units(Int(due / whole)))
    carry = due % whole
  }

  shares
}

// One part of a walk, as it was thought to be before the crew reported.
pub data Portion {
  expected: F64,        // The bags that it was expected to hold.
  weight: F64,          // How much it counts for in a report with no surplus.
  surplus_weight: F64,  // How much it counts for in a surplus.
}

// Rounding is only proved harmless for numbers that aren't negative or absurdly large.
spec fn are_amounts(portions: [Portion]) -> Bool {
  every each in portions {
    0.0 <= each.expected <= 1e30 and 1.0 <= each.surplus_weight <= 1e30
  }
}

// All of a walk, as one portion.
fn total(portions: [Portion]) -> Portion {
  claim if are_amounts(portions) and not portions.is_empty() {
    result.expected >= 0.0 and result.surplus_weight >= 1.0
  }

  var whole = Portion { expected: 0.0, weight: 0.0, surplus_weight: 0.0 }
  for at, each in portions {
    invariant if are_amounts(portions) {
      whole.expected >= 0.0 and whole.surplus_weight >= if at == 0 { 0.0 } else { 1.0 }
    }

    whole.expected += each.expected
    whole.weight += each.weight
    whole.surplus_weight += each.surplus_weight
  }

  whole
}

// Whether a report has more bags than its whole walk was expected to hold. The billionth keeps a
// report of just what was expected from going either way, as floats happen to round.
fn has_surplus(reported: Bags, whole: Portion) -> Bool {
  F64(reported) > whole.expected * (1.0 + 1e-9)
}

// Returns each part's share of a report, both before and after rounding. A surplus shows that what
// was expected is wrong, so that doesn't decide where the surplus goes.
pub fn share_report(reported: Bags, portions: [Portion]) -> (List<F64>, List<Bags>) {
  require not portions.is_empty()
  claim result.0.size == portions.size and result.1.size == portions.size
  claim result.1.sum(each => each.units) == reported.units

  // With a surplus, no part gets less than it was expected to hold.
  claim if are_amounts(portions) and has_surplus(reported, total(portions)) {
    every at, each in portions { result.0[at] >= each.expected }
  }

  whole = total(portions)
  if not has_surplus(reported, whole) {
    weights = portions.map(each => each.weight)
    bags_per_weight = F64(reported) / whole.weight
    return (weights.map(weight => weight * bags_per_weight), share(reported, weights_for(weights)))
  }

  surplus_per_weight = (F64(reported) - whole.expected) / whole.surplus_weight
  exact = portions.map(each => each.expected + each.surplus_weight * surplus_per_weight)
  (exact, share(reported, weights_for(exact)))
}

test "a share follows its weight" {
  expect share(12, [1, 3]) == [3, 9]
  expect share(1, [5, 5, 5]) == [0.33, 0.34, 0.33]
  expect share(9, weights_for([2.0, 1.0])) == [6, 3]
  expect share(0, [1, 2]) == [0, 0]
}

test "a report of just what was expected has no surplus, however the floats round" {
  // As floats, 0.7 + 0.1 is under 0.8.
  portions = [0.7, 0.1].map(expected => Portion { expected, weight: 1.0, surplus_weight: 1.0 })
  expect share_report(0.8, portions).1 == [0.4, 0.4]
  expect share_report(0.82, portions).1 == [0.71, 0.11]
}

test "each share is within a hundredth" (reported: Bags, first: Weight, rest: List<Weight>) {
  weights: List<Weight> = [first] + rest
  whole = i128(weights.sum(weight => Int(weight)))
  for at, given in share(reported, weights) {
    error = i128(given.units) * whole - i128(reported.units) * i128(weights[at])
    expect -whole < error < whole
  }
}
