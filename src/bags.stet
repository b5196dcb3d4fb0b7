// Counts of bags, and how to divide one into hundredths without losing any.

pub type Hundredths = Decimal(2)
pub type Bags = Hundredths where it >= 0

// One share's size compared with the others. It's a whole number, so the arithmetic is exact.
type Weight = Int where 1 <= it <= 1_000_000_000

// Turns positive amounts into weights with the same proportions, to nine places.
fn weights_for(amounts: [F64]) -> List<Weight> {
  claim result.size == amounts.size

  total = amounts.sum()
  amounts.map(amount => {
    (amount / total * 1e9).ceil().to_int(1, 1_000_000_000) else panic("each amount is positive")
  })
}

// Shares the bags in proportion to the weights. What rounding takes from one share is carried to
// the next, so each is within a hundredth of its exact value.
fn share(reported: Bags, weights: [Weight]) -> List<Bags> {
  require not weights.is_empty()
  claim result.size == weights.size
  claim result.sum(each => each.units) == reported.units

  whole = i128(weights.sum(weight => Int(weight)))
  var shares = List<Bags>(), carry = whole / 2  // Starting at a half rounds to the nearest.
  for at, weight in weights {
    invariant 0 <= carry < whole
    invariant shares.sum(each => each.units) * whole + carry
      == reported.units * weights[..at].sum(each => Int(each)) + whole / 2

    due = i128(reported.units) * i128(weight) + carry
    shares.push(Hundredths.units(Int(due / whole)))
    carry = due % whole
  }

  shares
}

// Divides the bags in proportion to positive amounts.
pub fn divide(reported: Bags, amounts: [F64]) -> List<Bags> {
  // It panics on anything that isn't a number, so the proofs of its callers can rule that out.
  claim every amount in amounts { not amount.is_nan() }

  share(reported, weights_for(amounts))
}

test "a share follows its weight" {
  expect share(12, [1, 3]) == [3, 9]
  expect share(1, [5, 5, 5]) == [0.33, 0.34, 0.33]
  expect share(9, weights_for([2.0, 1.0])) == [6, 3]
  expect share(0, [1, 2]) == [0, 0]
}

test "each share is within a hundredth" (reported: Bags, first: Weight, rest: List<Weight>) {
  weights: List<Weight> = [first] + rest
  whole = i128(weights.sum(weight => Int(weight)))
  for at, given in share(reported, weights) {
    error = i128(given.units) * whole - i128(reported.units) * i128(weights[at])
    expect -whole < error < whole
  }
}
