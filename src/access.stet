// Where crews can get on to the bank on one day, and how far they can go from there.
part access_rules

import time { Date }
import ./logbook { Bank, Gate, Logbook }
import ./stretches { Span, Stretch }

// The farthest that anyone may be from their gate.
pub type Carry = Int where it >= 1, "must be at least 1 metre"

// A way in, and all the bank that it serves. A bank with no gates is entered anywhere.
pub data Entrance { gate: Gate?, served: Stretch }

pub data Access {
  entrances: List<Entrance>,
  no_way_in: List<Stretch>,  // The open bank that none serves, in bank order and then by metre.
}

pub fn Access.of(book: Logbook, date: Date, carry: Carry) -> Access {
  claim result.matches(book, date, carry)
  claim result.covers(book, date)
  claim lists_unserved(result.no_way_in, book, date, carry)

  closed = book.closures.filter(each => each.is_in_force(date)).map(each => each.stretch())
  prove every stretch: Stretch { is_open(stretch, book, date) == is_clear_of(stretch, closed) }
  var entrances = List<Entrance>()
  for at, gate in book.gates {
    invariant every entrance in entrances { entrance.matches(book, date, carry) }
    invariant every done in book.gates[..at] { has_entrance(entrances, done, book, date, carry) }

    served = served_by(gate, closed, carry) else continue
    entrances.push(Entrance { gate, served })
  }

  for bank in book.banks {
    if book.gates.any(gate => gate.bank == bank.name) { continue }
    entrances.push(Entrance { gate: none, served: bank.whole() })
  }

  ways = Access { entrances, no_way_in: unserved(book.banks, closed, entrances) }
  proof unserved_is_listed(ways, closed, book, date, carry)
  ways
}

// It runs each way to the carry or the first closed metre, and may go past the end of the bank.
fn served_by(gate: Gate, closed: [Stretch], carry: Carry) -> Stretch? {
  claim every stretch: Stretch {
    (result is some(served) and served.contains(stretch))
      == (gate.bank == stretch.bank
        and to_farther_end(gate, stretch) <= carry
        and is_clear_of(with_walk_in(stretch, gate), closed))
  }

  var from = max(gate.metre - carry, 0)
  var to = gate.metre + min(carry, Int.max_value() - gate.metre)  // No bank is longer than that.
  for stretch in closed {
    if stretch.bank != gate.bank { continue }
    if stretch.span.from < gate.metre { from = max(from, stretch.span.to) }
    if stretch.span.to > gate.metre { to = min(to, stretch.span.from) }
  }

  if from < to { Stretch { bank: gate.bank, span: Span { from, to } } } else { none }
}

// Each cut has closed or served bank on one side, so no two of these are neighbours.
fn unserved(banks: [Bank], closed: [Stretch], entrances: [Entrance]) -> List<Stretch> {
  claim are_gaps(result, banks, closed, entrances)

  others = closed + entrances.map(each => each.served)
  var gaps = List<Stretch>()
  for bank in banks {
    parts = stretches.split(bank.whole(), others)
    gaps.append(parts.filter(part => not others.any(other => other.overlaps(part))))
  }

  gaps
}

// Of the gates that serve a stretch, the one with the shortest carry, and then the lowest.
pub fn Access.gate_for(self, stretch: Stretch) -> Gate? {
  claim if result is some(gate) {
    any entrance in @entrances { entrance.gate == gate and entrance.served.contains(stretch) }
  }

  claim every entrance in @entrances {
    if entrance.gate is some(other) and entrance.served.contains(stretch) {
      result is some(gate) and is_as_near(gate, other, stretch)
    }
  }

  @entrances
    .filter(entrance => entrance.served.contains(stretch))
    .filter_map(entrance => entrance.gate)
    .min_by(gate => (carry_to(gate, stretch.span), gate.metre))
}

// The distance from the farther end.
fn carry_to(gate: Gate, span: Span) -> Int { max(gate.metre - span.from, span.to - gate.metre) }
