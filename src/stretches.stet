// Places on a riverbank, and how overlapping ones are split into parts.
import json { Json }

// A distance from the start of a bank.
pub type Metres = Int where it >= 0

// A range of metres. Two spans that only touch, such as 0-100 and 100-200, don't overlap.
pub data Span { from: Metres, to: Metres } where from < to

pub Span is Shown {
  fn text(self) -> Text { "{@from}-{@to}" }
}

pub Span is FromText {
  misfit = "must be two different distances in metres, such as 200-900"

  // A crew may walk either way, so 900-200 is the same span as 200-900.
  fn read(text: Str) -> Span? {
    (first, second) = text.cut('-')
    start = try read_metres(first)
    end = try read_metres(try second)
    if start == end { return none }
    Span { from: min(start, end), to: max(start, end) }
  }
}

fn read_metres(text: Str) -> Metres? { Metres.of(try text.parse_digits(10)) }

pub fn Span.length(self) -> Int { @to - @from }

pub data Stretch { bank: Text, span: Span }

pub Stretch is Json

pub Stretch is Shown {
  fn text(self) -> Text { "{@bank} {@span}" }
}

spec fn Span.holds(self, metre: Int) -> Bool { @from <= metre < @to }

pub fn Stretch.overlaps(self, other: Stretch) -> Bool {
  claim result
    == (@bank == other.bank and any metre: Int { @span.holds(metre) and other.span.holds(metre) })

  // If they share any metre, they share this one.
  spec first = max(@span.from, other.span.from)
  prove if @span.from < other.span.to and other.span.from < @span.to {
    @span.holds(first) and other.span.holds(first)
  }

  @span.from < other.span.to and other.span.from < @span.to and @bank == other.bank
}

pub fn Stretch.contains(self, other: Stretch) -> Bool {
  claim result
    == (@bank == other.bank and @span.holds(other.span.from) and @span.holds(other.span.to - 1))

  @span.from <= other.span.from and other.span.to <= @span.to and @bank == other.bank
}

// Cuts `whole` at each end of the `others`, so that each part is either inside one of them or clear
// of it. The parts are in order.
pub fn split(whole: Stretch, others: [Stretch]) -> List<Stretch> {
  var cuts: List<Metres> = [whole.span.to]
  for other in others {
    if other.overlaps(whole) {
      cuts.extend([other.span.from, min(other.span.to, whole.span.to)])
    }
  }

  var parts = List<Stretch>(), from = whole.span.from
  for to in cuts.sorted() {
    if to <= from { continue }
    parts.push(Stretch { bank: whole.bank, span: Span { from, to } })
    from = to
  }

  parts
}
