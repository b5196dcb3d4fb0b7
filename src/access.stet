// Where crews can get on to the bank on one day, and how far they can go from there.
import time { Date }
import ./logbook { Bank, Gate, Logbook }
import ./stretches { Span, Stretch }

// The farthest that anyone may be from their gate.
pub type Carry = Int where it >= 1, "must be at least 1 metre"

// A way in, and all the bank that it serves. A bank with no gates is entered anywhere.
pub data Entrance { gate: Gate?, served: Stretch }

pub data Access {
  entrances: List<Entrance>,
  no_way_in: List<Stretch>,  // The open bank that none serves, in bank order and then by metre.
}

pub fn Access.of(book: Logbook, date: Date, carry: Carry) -> Access {
  closed = book.closures.filter(each => each.is_in_force(date)).map(each => each.stretch())
  var entrances = List<Entrance>()
  for gate in book.gates {
    served = served_by(gate, closed, carry) else continue
    entrances.push(Entrance { gate, served })
  }

  for bank in book.banks {
    if book.gates.any(gate => gate.bank == bank.name) { continue }
    entrances.push(Entrance { gate: none, served: bank.whole() })
  }

  no_way_in = outside(book.banks, closed + entrances.map(each => each.served))
  Access { entrances, no_way_in }
}

// It runs each way to the carry or the first closed metre, and may go past the end of the bank.
fn served_by(gate: Gate, closed: [Stretch], carry: Carry) -> Stretch? {
  var from = max(gate.metre - carry, 0)
  var to = gate.metre + min(carry, Int.max_value() - gate.metre)  // No bank is longer than that.
  for stretch in closed {
    if stretch.bank != gate.bank { continue }
    if stretch.span.from < gate.metre { from = max(from, stretch.span.to) }
    if stretch.span.to > gate.metre { to = min(to, stretch.span.from) }
  }

  if from < to { Stretch { bank: gate.bank, span: Span { from, to } } } else { none }
}

// The bank that none of the others covers. Each cut has one of them beside it, so no two results
// are neighbours.
fn outside(banks: [Bank], others: [Stretch]) -> List<Stretch> {
  var gaps = List<Stretch>()
  for bank in banks {
    parts = stretches.split(bank.whole(), others)
    gaps.append(parts.filter(part => not others.any(other => other.overlaps(part))))
  }

  gaps
}

// Of the gates that serve a stretch, the one with the shortest carry, and then the lowest.
pub fn Access.gate_for(self, stretch: Stretch) -> Gate? {
  @entrances
    .filter(entrance => entrance.served.contains(stretch))
    .filter_map(entrance => entrance.gate)
    .min_by(gate => (carry_to(gate, stretch.span), gate.metre))
}

// The distance from the farther end.
fn carry_to(gate: Gate, span: Span) -> Int { max(gate.metre - span.from, span.to - gate.metre) }
