// The text that commands print.
import unicode
import ./bags { Bags }
import ./logbook { Cleanup, Logbook }

fn count_of(count: Bags) -> Text {
  if count == 1 { "1 bag" } else { "{count.text().without_trailing_zeros()} bags" }
}

fn cleanup_details(cleanup: Cleanup) -> Text { "{count_of(cleanup.bags)}, {cleanup.outcome.name}" }

pub fn cleanup_entered(cleanup: Cleanup) -> Text {
  "Entry {cleanup.number}: {cleanup.stretch} on {cleanup.date}, {cleanup_details(cleanup)}.\n"
}

pub fn log(book: Logbook) -> Text {
  if book.cleanups.is_empty() { return "Nothing has been entered yet.\n" }
  var rows: List<List<Text>> = [["Entry", "Date", "Stretch", "What"]]
  for cleanup in book.cleanups.sorted_by(each => each.date) {
    rows.push(["{cleanup.number}", "{cleanup.date}", "{cleanup.stretch}", cleanup_details(cleanup)])
  }

  unicode.format_table(rows, [:right])
}
