// The terms that the claims about gates use. None of this is in the built program.
part of access

// This goes by the entries themselves, and shares no helper with the code that it judges.
pub spec fn is_open(stretch: Stretch, book: Logbook, date: Date) -> Bool {
  every closure in book.closures {
    is_over = closure.last_day is some(last_day) and last_day < date
    is_beside =
      closure.span is some(span) and (span.to <= stretch.span.from or stretch.span.to <= span.from)
    date < closure.first_day or is_over or closure.bank != stretch.bank or is_beside
  }
}

// A stretch, along with the bank between it and a gate.
spec fn with_walk_in(stretch: Stretch, gate: Gate) -> Stretch {
  span = Span { from: min(stretch.span.from, gate.metre), to: max(stretch.span.to, gate.metre) }
  Stretch { bank: stretch.bank, span }
}

spec fn to_farther_end(gate: Gate, stretch: Stretch) -> Int {
  max((stretch.span.from - gate.metre).abs(), (stretch.span.to - gate.metre).abs())
}

spec fn serves(gate: Gate, stretch: Stretch, book: Logbook, date: Date, carry: Int) -> Bool {
  gate.bank == stretch.bank
    and to_farther_end(gate, stretch) <= carry
    and is_open(with_walk_in(stretch, gate), book, date)
}

spec fn has_gates(bank: Text, book: Logbook) -> Bool {
  any gate in book.gates { gate.bank == bank }
}

spec fn is_as_near(gate: Gate, other: Gate, stretch: Stretch) -> Bool {
  mine = to_farther_end(gate, stretch)
  theirs = to_farther_end(other, stretch)
  mine < theirs or (mine == theirs and gate.metre <= other.metre)
}

// Whether this is the nearest of the gates that serve a stretch, or is none on a bank with no
// gates.
pub spec fn is_way_in(
  named: Gate?,
  stretch: Stretch,
  book: Logbook,
  date: Date,
  carry: Int,
) -> Bool {
  gate = named else return not has_gates(stretch.bank, book)
  book.gates.has(gate) and serves(gate, stretch, book, date, carry) and every other in book.gates {
    if serves(other, stretch, book, date, carry) { is_as_near(gate, other, stretch) }
  }
}

pub spec fn is_listed(listed: [Stretch], bank: Text, metre: Int) -> Bool {
  any stretch in listed { stretch.holds(bank, metre) }
}

// Whether a metre of bank is listed exactly when it's open, and its bank has gates but none serves
// it.
pub spec fn lists_unserved(listed: [Stretch], book: Logbook, date: Date, carry: Int) -> Bool {
  every metre: Stretch {
    if metre.span.to == metre.span.from + 1 and book.has_bank_for(metre) {
      is_served = any gate in book.gates { serves(gate, metre, book, date, carry) }
      is_listed(listed, metre.bank, metre.span.from)
        == (is_open(metre, book, date) and has_gates(metre.bank, book) and not is_served)
    }
  }
}

// Whether the entrances have all that each gate serves, and no other bank that has gates.
pub spec fn Access.matches(self, book: Logbook, date: Date, carry: Int) -> Bool {
  has_no_more = every entrance in @entrances { entrance.matches(book, date, carry) }
  has_no_more and every gate in book.gates { has_entrance(@entrances, gate, book, date, carry) }
}

spec fn Entrance.matches(self, book: Logbook, date: Date, carry: Int) -> Bool {
  gate = @gate else return not has_gates(@served.bank, book)
  book.gates.has(gate) and every stretch: Stretch {
    @served.contains(stretch) == serves(gate, stretch, book, date, carry)
  }
}

spec fn has_entrance(
  entrances: [Entrance],
  gate: Gate,
  book: Logbook,
  date: Date,
  carry: Int,
) -> Bool {
  is_cut_off = every stretch: Stretch { not serves(gate, stretch, book, date, carry) }
  is_cut_off or any entrance in entrances { entrance.gate == gate }
}

spec fn is_clear_of(stretch: Stretch, others: [Stretch]) -> Bool {
  every other in others { not other.overlaps(stretch) }
}

spec fn is_gated_or_entered(bank: Bank, entrances: [Entrance], book: Logbook) -> Bool {
  has_gates(bank.name, book) or any entrance in entrances { entrance.served == bank.whole() }
}

pub spec fn is_entered(entrances: [Entrance], bank: Text, metre: Int) -> Bool {
  any entrance in entrances { entrance.served.holds(bank, metre) }
}

// Whether the gaps are all the bank that's neither closed nor served.
spec fn are_gaps(gaps: [Stretch], banks: [Bank], closed: [Stretch], entrances: [Entrance]) -> Bool {
  are_clear = every gap in gaps {
    is_clear_of(gap, closed) and every entrance in entrances { not entrance.served.overlaps(gap) }
  }

  are_clear and every bank in banks {
    every metre in 0..bank.length {
      is_listed(gaps, bank.name, metre)
        or is_listed(closed, bank.name, metre)
        or is_entered(entrances, bank.name, metre)
    }
  }
}

proof fn unserved_is_listed(
  ways: Access,
  closed: [Stretch],
  book: Logbook,
  date: Date,
  carry: Int,
) {
  require ways.matches(book, date, carry)
  require every stretch: Stretch { is_open(stretch, book, date) == is_clear_of(stretch, closed) }
  require every bank in book.banks { is_gated_or_entered(bank, ways.entrances, book) }
  require are_gaps(ways.no_way_in, book.banks, closed, ways.entrances)
  claim lists_unserved(ways.no_way_in, book, date, carry)
  claim ways.covers(book, date)
}

// Whether each metre of open bank is either served or listed.
pub spec fn Access.covers(self, book: Logbook, date: Date) -> Bool {
  every stretch: Stretch {
    every metre: Int {
      if book.has_bank_for(stretch)
          and is_open(stretch, book, date)
          and stretch.holds(stretch.bank, metre) {
        is_listed(@no_way_in, stretch.bank, metre) or is_entered(@entrances, stretch.bank, metre)
      }
    }
  }
}
