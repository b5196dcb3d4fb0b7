// The text that commands print.
import unicode
import ./bags { Bags }
import ./logbook { Cleanup, Logbook }
import ./survey { Part, Survey }

fn count_of(count: Bags) -> Text {
  if count == 1 { "1 bag" } else { "{count.text().without_trailing_zeros()} bags" }
}

fn cleanup_details(cleanup: Cleanup) -> Text { "{count_of(cleanup.bags)}, {cleanup.outcome.name}" }

pub fn cleanup_entered(cleanup: Cleanup) -> Text {
  "Entry {cleanup.number}: {cleanup.stretch} on {cleanup.date}, {cleanup_details(cleanup)}.\n"
}

pub fn log(book: Logbook) -> Text {
  if book.cleanups.is_empty() { return "Nothing has been entered yet.\n" }
  var rows: List<List<Text>> = [["Entry", "Date", "Stretch", "What"]]
  for cleanup in book.cleanups.sorted_by(each => each.date) {
    rows.push(["{cleanup.number}", "{cleanup.date}", "{cleanup.stretch}", cleanup_details(cleanup)])
  }

  unicode.format_table(rows, [:right])
}

const no_banks = "There are no banks yet. Add one with: litter bank NAME METRES\n"

fn status_row(part: Part) -> List<Text> {
  state: Text = match part.condition {
    :unknown => return ["{part.stretch}", "unknown"]
    :cleared(_) => "cleared"
    :unfinished(date, _) => "unfinished on {date}"
  }

  last_cleared: Text = if part.condition.last_cleared() is some(date) { "{date}" } else { "never" }
  ["{part.stretch}", state, last_cleared, "{part.collected}"]
}

pub fn status(survey: Survey, only_bank: Text?) -> Text {
  parts = survey.parts.filter(part => only_bank is none or only_bank == part.stretch.bank)
  if parts.is_empty() { return no_banks }
  var rows: List<List<Text>> = [["Stretch", "State", "Last cleared", "Collected"]]
  rows.append(parts.map(status_row))
  collected = count_of(parts.sum(part => part.collected))
  table = unicode.format_table(rows, [:left, :left, :left, :right])
  "{table}\nCollected up to {survey.date}: {collected}.\n"
}
