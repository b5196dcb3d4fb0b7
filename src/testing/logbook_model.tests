// Generated commands that change the logbook, and a plain model of what each should do to it.
import ../logbook { Bank, Cleanup, Closure, Gate, Logbook }
import ./samples { Mark, Period, Side, Walk }

pub type Landmark = ford | weir

pub type Action =
  | bank(Side, Mark)
  | cleanup(Walk)
  | notice(samples.Notice)
  | end(Mark, Period)
  | remove(Mark)
  | remove_bank(Side)
  | gate(Side, Mark, Landmark)
  | remove_gate(Side, Landmark)

pub type Actions = List<Action> where it.size <= 24

pub fn Action.arguments(self) -> Text {
  match self {
    :bank(side, mark) => "bank {side.name} {(mark + 1) * samples.step}"
    :cleanup(walk) => {
      cleanup = walk.cleanup()
      "cleanup {cleanup.stretch} {cleanup.bags} {cleanup.outcome.name} --date {cleanup.date}"
    }
    :notice(notice) => {
      closure = notice.closure()
      var text: Text = if closure.cause is :flooded { "flood" } else { "close" }
      text.add(" {closure.bank}")
      if closure.span is some(span) { text.add(" {span}") }
      if closure.last_day is some(last_day) { text.add(" --until {last_day}") }
      "{text} --date {closure.first_day}"
    }
    :end(number, period) => "end {number} --until {samples.start_of(period)}"
    :remove(number) => "remove {number}"
    :remove_bank(side) => "remove-bank {side.name}"
    :gate(side, mark, landmark) => "gate {side.name} {mark * samples.step} {landmark.name}"
    :remove_gate(side, landmark) => "remove-gate {side.name} {landmark.name}"
  }
}

fn Landmark.position(self, side: Side, book: Logbook) -> Int? {
  book.gates.find_where(gate => gate.bank == side.name and gate.name == @name)
}

// What the logbook should be after an action, or none if that should be refused. This calls none of
// Logbook's methods.
pub fn Action.applied_to(self, take book: Logbook) -> Logbook? {
  next = book.last_number + 1
  match self {
    :bank(side, mark) => {
      bank = Bank { name: side.name, length: (mark + 1) * samples.step }
      if book.banks.find_where(each => each.name == side.name) is some(at) {
        book.banks[at] = bank
      } else {
        book.banks.push(bank)
      }
    }
    :cleanup(walk) => {
      book.cleanups.push(Cleanup { ..walk.cleanup(), number: next })
      book.last_number = next
    }
    :notice(notice) => {
      book.closures.push(Closure { ..notice.closure(), number: next })
      book.last_number = next
    }
    :end(number, period) => {
      at = try book.closures.find_where(each => each.number == number)
      if samples.start_of(period) < book.closures[at].first_day { return none }
      book.closures[at].last_day = samples.start_of(period)
    }
    :remove(number) => if book.cleanups.find_where(each => each.number == number) is some(at) {
      _ = book.cleanups.remove(at)
    } else {
      _ = book.closures.remove(try book.closures.find_where(each => each.number == number))
    }
    :remove_bank(side) =>
      _ = book.banks.remove(try book.banks.find_where(each => each.name == side.name))
    :gate(side, mark, landmark) => {
      gate = Gate { bank: side.name, metre: mark * samples.step, name: landmark.name }
      if landmark.position(side, book) is some(at) {
        book.gates[at] = gate
      } else {
        book.gates.push(gate)
      }
    }
    :remove_gate(side, landmark) => _ = book.gates.remove(try landmark.position(side, book))
  }

  lengths = Map.of(book.banks, bank => (Text(bank.name), Int(bank.length)))
  for cleanup in book.cleanups {
    if cleanup.stretch.span.to > try lengths.get(cleanup.stretch.bank) { return none }
  }

  for closure in book.closures {
    if (closure.span?.to else 0) > try lengths.get(closure.bank) { return none }
  }

  for gate in book.gates {
    if gate.metre > try lengths.get(gate.bank) { return none }
    if book.gates.count(each => each.bank == gate.bank and each.metre == gate.metre) > 1 {
      return none
    }
  }

  book
}
