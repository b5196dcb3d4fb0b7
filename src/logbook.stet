// All that the charity has entered. This is the only thing that's saved: the rest is worked out
// from it on each run, so a late report or a correction changes every estimate that depends on it.
import json { Json }
import time { Date }
import unicode
import ./bags { Bags }
import ./stretches { Metres, Span, Stretch }

pub type Name = Text
  where not it.is_blank() and not it.chars.any(c => c.is_unsafe_to_print()),
    "must be a line of text"

pub type Length = Int where it >= 1, "must be at least 1 metre"
pub data Bank { name: Name, length: Length }

pub fn Bank.whole(self) -> Stretch { Stretch { bank: @name, span: Span { from: 0, to: @length } } }

pub type Outcome = finished | unfinished
pub data Cleanup { number: Int, date: Date, stretch: Stretch, bags: Bags, outcome: Outcome }

pub type Cause = flooded | closed

// A time when crews have to stay away from a stretch.
pub data Closure {
  number: Int,
  cause: Cause,
  bank: Text,
  span: Span?,  // With none it's the whole bank, even if that's made longer afterward.
  first_day: Date,
  last_day: Date?,  // With none it lasts until someone ends it.
}

pub fn Closure.stretch(self) -> Stretch {
  Stretch { bank: @bank, span: @span else Span { from: 0, to: Int.max_value() } }
}

pub fn Closure.is_in_force(self, date: Date) -> Bool {
  @first_day <= date and date <= (@last_day else date)
}

// These rules tell a name from a number in a range, such as 1500-Weir.
pub type GateName = Text
  where is_gate_name(it), "must be one line that begins with a letter and has no -"

fn is_gate_name(name: Str) -> Bool {
  first = name.chars.first() else return false
  unicode.is_letter(first) and not name.chars.any(c => c == '-' or c.is_unsafe_to_print())
}

// A bridge, a stile or another way on to a bank.
pub data Gate { bank: Text, metre: Metres, name: GateName }

pub data Logbook {
  banks: List<Bank> = [],
  cleanups: List<Cleanup> = [],
  closures: List<Closure> = [],
  last_number: Size = 0,  // Numbers aren't used again, even if an entry is removed.
  gates: List<Gate> = [],
}

pub Logbook is Json { is_saved = true }

pub spec fn are_distinct(banks: [Bank]) -> Bool {
  every later in 0..banks.size {
    every earlier in 0..later { banks[earlier].name != banks[later].name }
  }
}

pub spec fn Logbook.has_bank_for(self, stretch: Stretch) -> Bool {
  any bank in @banks { bank.name == stretch.bank and stretch.span.to <= bank.length }
}

pub type Refusal =
  | unknown_bank(Text)
  | repeated_bank(Text)
  | past_the_end(Stretch, length: Int)
  | future_cleanup(Date)
  | too_many_bags
  | ends_before_start(first_day: Date, last_day: Date)
  | unknown_closure(Int)
  | unknown_entry(Int)
  | bank_in_use(Text)
  | misnumbered(Int)
  | out_of_numbers
  | unknown_gate(bank: Text, name: Text)
  | repeated_gate(Gate)
  | gate_past_the_end(Gate, length: Int)
  | gates_together(Gate, Gate)
  | bank_has_gate(Gate)
  | same_ends(range: Text, metre: Int)

pub fn Refusal.message(self) -> Text {
  match self {
    :unknown_bank(name) => "there's no bank called {name}; add it with: litter bank NAME METRES"
    :repeated_bank(name) => "two banks are called {name}"
    :past_the_end(stretch, length) => "{stretch} would be past the end of the bank, at {length} m"
    :future_cleanup(date) => "a cleanup can't be on {date}, which is in the future"
    :too_many_bags => "that's more bags than can be counted"
    :ends_before_start(first, last) => "it begins on {first}, so its last day can't be {last}"
    :unknown_closure(number) => "there's no flood or closure with the number {number}"
    :unknown_entry(number) => "there's no entry with the number {number}"
    :bank_in_use(name) => "{name} has entries, which would have to be removed first"
    :misnumbered(number) => "entry {number} is there twice, or is above last_number"
    :out_of_numbers => "last_number is too large"
    :unknown_gate(bank, name) => "there's no gate called {name} on {bank}"
    :repeated_gate(gate) => "two gates on {gate.bank} are called {gate.name}"
    :gate_past_the_end(gate, length) =>
      "{gate.name} would be past the end of {gate.bank}, at {length} m"
    :gates_together(first, second) =>
      "{first.name} and {second.name} can't both be at {first.bank} {first.metre}"
    :bank_has_gate(gate) =>
      "{gate.bank} has the gate {gate.name}, which would have to be removed first"
    :same_ends(range, metre) => "both ends of {range} are at {metre} m"
  }
}

fn Bank.is_called(self, name: Str) -> Bool { unicode.name_key(@name) == unicode.name_key(name) }

// Finds a bank by a name that someone typed, whatever its case.
pub fn Logbook.bank(self, name: Str) -> Bank {
  @banks.first_where(bank => bank.is_called(name)) else fail Refusal.unknown_bank(name)
}

// Adds a bank, or changes the length of one that's there.
pub fn Logbook.set_bank(edit self, take bank: Bank) {
  spec was = old self
  claim self == Logbook { ..was, banks: @banks }
  claim if was.banks.find_where(each => each.is_called(bank.name)) is some(at) {
    @banks == was.banks.with_item_at(at, Bank { name: was.banks[at].name, length: bank.length })
  } else {
    @banks == was.banks + [bank]
  }

  if @banks.find_where(each => each.is_called(bank.name)) is some(at) {
    @banks[at].length = bank.length
  } else {
    @banks.push(bank)
  }
}

pub fn Logbook.remove_bank(edit self, name: Str) {
  spec was = old self
  claim self == Logbook { ..was, banks: @banks }
  claim if fails {
    @banks == was.banks
  } else {
    any gone in was.banks {
      gone.is_called(name) and @banks == was.banks.filter(bank => bank.name != gone.name)
    }
  }

  // No entry or gate loses its bank.
  claim every bank in was.banks {
    @banks.has(bank)
      or (@cleanups.all(each => each.stretch.bank != bank.name)
        and @closures.all(each => each.bank != bank.name)
        and @gates.all(each => each.bank != bank.name))
  }

  stored = @bank(name).name
  if @gates.first_where(each => each.bank == stored) is some(gate) {
    fail Refusal.bank_has_gate(gate)
  }

  is_in_use =
    @cleanups.any(each => each.stretch.bank == stored) or @closures.any(each => each.bank == stored)
  if is_in_use { fail Refusal.bank_in_use(stored) }
  @banks.retain(bank => bank.name != stored)
}

fn Gate.is_called(self, bank: Str, name: Str) -> Bool {
  @bank == bank and unicode.name_key(@name) == unicode.name_key(name)
}

// Finds a gate's position by a name that someone typed, whatever its case.
fn Logbook.find_gate(self, bank: Str, name: Str) -> Int {
  @gates.find_where(gate => gate.is_called(bank, name)) else fail Refusal.unknown_gate(bank, name)
}

pub fn Logbook.gate(self, bank: Str, name: Str) -> Gate { @gates[@find_gate(bank, name)] }

// Adds a gate, or moves one that's there. Returns it as it's kept.
pub fn Logbook.set_gate(edit self, gate: Gate) -> Gate {
  spec was = old self
  claim self == Logbook { ..was, gates: @gates }
  claim if was.gates.find_where(each => each.is_called(gate.bank, gate.name)) is some(at) {
    result == Gate { ..gate, name: was.gates[at].name }
      and @gates == was.gates.with_item_at(at, result)
  } else {
    result == gate and @gates == was.gates + [gate]
  }

  if @gates.find_where(each => each.is_called(gate.bank, gate.name)) is some(at) {
    @gates[at].metre = gate.metre
    return @gates[at]
  }

  @gates.push(gate)
  gate
}

// Returns the gate that was removed.
pub fn Logbook.remove_gate(edit self, bank: Str, name: Str) -> Gate {
  spec was = old self
  claim self == Logbook { ..was, gates: @gates }
  claim succeeds == was.gates.any(gate => gate.is_called(bank, name))
  claim if fails {
    @gates == was.gates
  } else {
    result.is_called(bank, name) and is_without(@gates, was.gates, result)
  }

  @gates.remove(@find_gate(bank, name))
}

fn Logbook.next_number(edit self) -> Int {
  @last_number += 1
  @last_number
}

// Returns the cleanup as it was entered, with its number.
pub fn Logbook.add_cleanup(edit self, report: Cleanup, today: Date) -> Cleanup {
  spec was = old self
  claim fails == (report.date > today)
  claim if fails { self == was }
  claim if succeeds { result == Cleanup { ..report, number: @last_number } }
  claim if succeeds {
    @cleanups == was.cleanups + [result] and @last_number == was.last_number + 1
  }

  claim self == Logbook { ..was, cleanups: @cleanups, last_number: @last_number }

  if report.date > today { fail Refusal.future_cleanup(report.date) }
  cleanup = Cleanup { ..report, number: @next_number() }
  @cleanups.push(cleanup)
  cleanup
}

// The cleanups on the same day and some of the same metres that were entered before this one, and
// so count as earlier visits.
pub fn Logbook.earlier_that_day(self, cleanup: Cleanup) -> List<Cleanup> {
  @cleanups.filter(each => {
    each.number < cleanup.number
      and each.date == cleanup.date
      and each.stretch.overlaps(cleanup.stretch)
  })
}

// Returns the closure as it was entered, with its number.
pub fn Logbook.add_closure(edit self, report: Closure) -> Closure {
  spec was = old self
  claim result == Closure { ..report, number: @last_number }
  claim @closures == was.closures + [result] and @last_number == was.last_number + 1
  claim self == Logbook { ..was, closures: @closures, last_number: @last_number }

  closure = Closure { ..report, number: @next_number() }
  @closures.push(closure)
  closure
}

// Sets or corrects a closure's last day. With no `until` that's today, unless it's already over.
// Any other closures of the same stretch stay in force.
pub fn Logbook.end_closure(edit self, number: Int, until: Date?, today: Date) -> Closure {
  spec was = old self
  claim succeeds == was.closures.any(each => each.number == number)
  claim if fails {
    self == was
  } else {
    result.number == number and any at, closure in was.closures {
      is_kept = until is none and closure.last_day is some(day) and day < today
      result == (if is_kept { closure } else { Closure { ..closure, last_day: until else today } })
        and @closures == was.closures.with_item_at(at, result)
    }
  }

  claim self == Logbook { ..was, closures: @closures }

  at = @closures.find_where(each => each.number == number) else fail Refusal.unknown_closure(number)
  @closures[at].last_day = until else min(@closures[at].last_day else today, today)
  @closures[at]
}

pub type Entry = cleanup(Cleanup) | closure(Closure)

spec fn is_without<T: Exact + Equal>(now: [T], was: [T], gone: T) -> Bool {
  any at, item in was { item == gone and now == was.without(at) }
}

// Returns the entry that was removed.
pub fn Logbook.remove(edit self, number: Int) -> Entry {
  spec was = old self
  claim succeeds
    == (was.cleanups.any(each => each.number == number)
      or was.closures.any(each => each.number == number))
  claim if fails { self == was }
  claim if succeeds and result is :cleanup(gone) {
    gone.number == number
      and self == Logbook { ..was, cleanups: @cleanups }
      and is_without(@cleanups, was.cleanups, gone)
  }

  claim if succeeds and result is :closure(gone) {
    gone.number == number
      and self == Logbook { ..was, closures: @closures }
      and is_without(@closures, was.closures, gone)
  }

  if @cleanups.find_where(each => each.number == number) is some(at) {
    return :cleanup(@cleanups.remove(at))
  }

  at = @closures.find_where(each => each.number == number) else fail Refusal.unknown_entry(number)
  :closure(@closures.remove(at))
}

// Fails unless the entries and gates fit together. It's run on whatever is loaded or saved, so the
// methods that make changes don't repeat it.
pub fn Logbook.check(self) {
  claim if succeeds { are_distinct(@banks) }

  var names = Set<Text>()
  for at, bank in @banks {
    invariant every done in @banks[..at] { names.has(unicode.name_key(done.name)) }

    if not names.add(unicode.name_key(bank.name)) { fail Refusal.repeated_bank(bank.name) }
  }

  @check_gates()
  if Size.of(@last_number + 1) is none { fail Refusal.out_of_numbers }
  var numbers = Set<Int>()
  for number in @cleanups.map(each => each.number) + @closures.map(each => each.number) {
    if number > @last_number or not numbers.add(number) { fail Refusal.misnumbered(number) }
  }

  var total: Bags = 0
  for cleanup in @cleanups {
    @check_place(cleanup.stretch.bank, cleanup.stretch.span)
    total = total.checked_add(cleanup.bags) else fail Refusal.too_many_bags
  }

  for closure in @closures {
    @check_place(closure.bank, closure.span)
    if closure.last_day is some(last_day) and last_day < closure.first_day {
      fail Refusal.ends_before_start(closure.first_day, last_day)
    }
  }
}

fn Logbook.check_gates(self) {
  var names = Set<(Text, Text)>(), places = Map<(Text, Int), Gate>()
  for gate in @gates {
    length = @length_of(gate.bank)
    if gate.metre > length { fail Refusal.gate_past_the_end(gate, length) }
    if not names.add((gate.bank, unicode.name_key(gate.name))) { fail Refusal.repeated_gate(gate) }
    place: (Text, Int) = (gate.bank, gate.metre)
    if places.get(place) is some(other) { fail Refusal.gates_together(other, gate) }
    places[place] = gate
  }
}

fn Logbook.check_place(self, name: Str, place: Span?) {
  length = @length_of(name)
  if place is some(span) and span.to > length {
    fail Refusal.past_the_end(Stretch { bank: name, span }, length)
  }
}

// The name has to be spelled as its bank's is.
fn Logbook.length_of(self, name: Str) -> Length {
  @banks.first_where(each => each.name == name)?.length else fail Refusal.unknown_bank(name)
}
