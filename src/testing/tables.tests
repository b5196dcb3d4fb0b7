// Reads back the tables that commands print.
import ../stretches { Span, Stretch }

// The cells of a table's row, without those that are empty.
pub fn cells_of(line: Str) -> List<Text> {
  line.split_text("  ").filter(cell => not cell.is_blank()).map(cell => "{cell.trim()}")
}

// The cells of each row of a status, which has a heading above them and three lines below.
pub fn status_rows(output: Str) -> List<List<Text>> {
  lines = output.lines()
  lines[1..lines.size - 3].map(line => cells_of(line))
}

pub fn read_stretch(cell: Str) -> Stretch {
  (bank, some(span)) = cell.cut(' ') else panic("a stretch is a bank and a span")
  Stretch { bank, span: Span.read(span) else panic("that's a span") }
}

pub fn read_figure(text: Str) -> F64 { text.to_float() else panic("that's a number") }

pub fn read_hundredths(text: Str) -> Int {
  (read_figure(text) * 100.0).round().to_int() else panic("it's a few bags")
}
