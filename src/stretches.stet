// Places on a riverbank, and how overlapping ones are split into parts.
import json { Json }

// A distance from the start of a bank.
pub type Metres = Int where it >= 0

// A range of metres. Two spans that only touch, such as 0-100 and 100-200, don't overlap.
pub data Span { from: Metres, to: Metres } where from < to

pub Span is Shown {
  fn text(self) -> Text { "{@from}-{@to}" }
}

// This reads the spans in a saved file, and ranges.stet reads what's typed. A file only has metres,
// so that moving a gate can't change an entry. A gate's name there is damage.
pub Span is FromText {
  // This is the reason that's given when such a file is reported as damaged.
  misfit = "must be two different distances in metres, such as 200-900"

  // We save the lower end first, but a file that was edited by hand may have 900-200 for 200-900.
  fn read(text: Str) -> Span? {
    (first, second) = text.cut('-')
    start = try read_metres(first)
    end = try read_metres(try second)
    if start == end { return none }
    Span { from: min(start, end), to: max(start, end) }
  }
}

pub fn read_metres(text: Str) -> Metres? { Metres.of(try text.parse_digits(10)) }

pub fn Span.length(self) -> Int { @to - @from }

pub data Stretch { bank: Text, span: Span }

pub Stretch is Json

pub Stretch is Shown {
  fn text(self) -> Text { "{@bank} {@span}" }
}

spec fn Span.holds(self, metre: Int) -> Bool { @from <= metre < @to }

pub fn Stretch.overlaps(self, other: Stretch) -> Bool {
  claim result
    == (@bank == other.bank and any metre: Int { @span.holds(metre) and other.span.holds(metre) })

  // If they share any metre, they share this one.
  spec first = max(@span.from, other.span.from)
  prove if @span.from < other.span.to and other.span.from < @span.to {
    @span.holds(first) and other.span.holds(first)
  }

  @span.from < other.span.to and other.span.from < @span.to and @bank == other.bank
}

pub fn Stretch.contains(self, other: Stretch) -> Bool {
  claim result
    == (@bank == other.bank and @span.holds(other.span.from) and @span.holds(other.span.to - 1))

  @span.from <= other.span.from and other.span.to <= @span.to and @bank == other.bank
}

pub spec fn Stretch.holds(self, bank: Text, metre: Int) -> Bool {
  @bank == bank and @span.holds(metre)
}

// Whether a stretch is partly inside `other`, and partly outside it.
pub spec fn Stretch.straddles(self, other: Stretch) -> Bool {
  other.overlaps(self) and not other.contains(self)
}

spec fn is_cut_at(whole: Stretch, other: Stretch, cuts: [Metres]) -> Bool {
  not other.overlaps(whole)
    or (cuts.has(other.span.from) and cuts.has(min(other.span.to, whole.span.to)))
}

// Cuts `whole` at each end of the `others`, so that each part is either inside one of them or clear
// of it. The parts are in order.
pub fn split(whole: Stretch, others: [Stretch]) -> List<Stretch> {
  claim every part in result { whole.contains(part) }
  claim every metre in whole.span.from..whole.span.to {
    any part in result { part.holds(whole.bank, metre) }
  }

  claim every later in 0..result.size {
    every earlier in 0..later { result[earlier].span.to <= result[later].span.from }
  }

  claim every part in result {
    every other in others { not part.straddles(other) }
  }

  var cuts: List<Metres> = [whole.span.to]
  for at, other in others {
    invariant every done in others[..at] { is_cut_at(whole, done, cuts) }

    if other.overlaps(whole) {
      cuts.extend([other.span.from, min(other.span.to, whole.span.to)])
    }
  }

  var parts = List<Stretch>(), from = whole.span.from
  cuts.sort()
  prove every other in others { is_cut_at(whole, other, cuts) }
  for at, to in cuts {
    invariant whole.span.from <= from <= whole.span.to
    invariant every cut in cuts[..at] { cut <= from }

    // The parts so far cover all of `whole` up to `from`, and nothing else.
    invariant every part in parts { whole.contains(part) and part.span.to <= from }

    invariant every metre in whole.span.from..from {
      any part in parts { part.holds(whole.bank, metre) }
    }

    if to <= from { continue }
    parts.push(Stretch { bank: whole.bank, span: Span { from, to } })
    from = to
  }

  parts
}
