// A range as someone types it, where either end may be a gate. Only its metres are kept, as a
// Span, which has a stricter reader of its own for the saved file.
import ./logbook { GateName, Logbook, Refusal }
import ./stretches { Metres, Span }

type End = metre(Metres) | gate(GateName)

End is Shown {
  fn text(self) -> Text {
    match self {
      :metre(metre) => "{metre}"
      :gate(name) => name
    }
  }
}

fn read_end(text: Str) -> End? {
  if stretches.read_metres(text) is some(metre) { return :metre(metre) }
  :gate(try GateName.of(text))
}

fn End.metre_on(self, bank: Str, book: Logbook) -> Metres {
  match self {
    :metre(metre) => metre
    :gate(name) => book.gate(bank, name).metre
  }
}

pub type Range { start: End, end: End }

pub Range is Shown {
  fn text(self) -> Text { "{@start}-{@end}" }
}

pub Range is FromText {
  misfit = "must be two different distances in metres, such as 200-900, or gates, as in 200-Weir"

  fn read(text: Str) -> Range? {
    (first, second) = text.cut('-')
    start = try read_end(first)
    end = try read_end(try second)
    if start is :metre(_) and start == end { return none }
    Range { start, end }
  }
}

// The ends may be either way round.
pub fn Range.span_on(self, bank: Str, book: Logbook) -> Span {
  start = @start.metre_on(bank, book)
  end = @end.metre_on(bank, book)
  if start == end { fail Refusal.same_ends("{self}", start) }
  Span { from: min(start, end), to: max(start, end) }
}
