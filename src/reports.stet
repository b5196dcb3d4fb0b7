// The text that commands print.
import time { Date }
import unicode
import ./bags { Bags }
import ./folds
import ./logbook { Cleanup, Closure, Entry, Gate, Length, Logbook }
import ./parts { Part }
import ./plans { Crews, Outing, Plan, SpareCheck }
import ./routes { Tally }
import ./stretches { Span, Stretch }
import ./survey { Survey }

fn count_of(count: Bags) -> Text {
  if count == 1 { "1 bag" } else { "{count.text().without_trailing_zeros()} bags" }
}

fn cleanup_details(cleanup: Cleanup) -> Text { "{count_of(cleanup.bags)}, {cleanup.outcome.name}" }

fn closure_place(closure: Closure) -> Text {
  if closure.span is none { "all of {closure.bank}" } else { "{closure.stretch()}" }
}

fn closure_details(closure: Closure) -> Text {
  end: Text = if closure.last_day is some(date) { "{date}" } else { "further notice" }
  "{closure.cause.name} until {end}"
}

fn summary(entry: Entry) -> Text {
  match entry {
    :cleanup(cleanup) =>
      "{cleanup.number}: {cleanup.stretch} on {cleanup.date}, {cleanup_details(cleanup)}"
    :closure(closure) => {
      place = closure_place(closure)
      "{closure.number}: {place} from {closure.first_day}, {closure_details(closure)}"
    }
  }
}

// The option that names this file again, as it would be typed in a shell.
fn file_option(name: Str) -> Text {
  is_plain = name.chars.all(c => c is 'a'..='z' | 'A'..='Z' | '0'..='9' | '/' | '.' | '_' | '-')
  word: Text = if is_plain { name } else { "'{name.replace("'", `'\''`)}'" }

  // As a separate word, a name that begins with a dash would be refused.
  if name.starts_with("-") { "--file={word}" } else { "--file {word}" }
}

// `file` is the name that was given on the command line, if any.
pub fn entered(entry: Entry, file: Text?) -> Text {
  var text = "Entry {summary(entry)}.\n"
  if entry is :closure(closure) and closure.last_day is none {
    text.add("When it's over, run: litter end {closure.number}")
    if file is some(name) { text.add(" {file_option(name)}") }
    text.add("\n")
  }

  text
}

pub fn counts_later_than(earlier: [Cleanup]) -> Text {
  earlier.map(each => "It counts as later than entry {summary(:cleanup(each))}.\n").join("")
}

pub fn removed(entry: Entry) -> Text { "Removed entry {summary(entry)}.\n" }

pub fn gate_line(gate: Gate) -> Text { "{gate.name} is at {gate.bank} {gate.metre}.\n" }

pub fn gates(book: Logbook) -> Text {
  if book.gates.is_empty() { return "There are no gates yet.\n" }
  by_metre = book.gates.sorted_by(gate => gate.metre)
  in_order = book.banks.flat_map(bank => by_metre.filter(gate => gate.bank == bank.name))
  in_order.map(gate => gate_line(gate)).join("")
}

data LogRow { date: Date, number: Int, place: Text, details: Text }

pub fn log(book: Logbook) -> Text {
  cleanups = book.cleanups.map(each => LogRow {
    date: each.date,
    number: each.number,
    place: "{each.stretch}",
    details: cleanup_details(each),
  })

  closures = book.closures.map(each => LogRow {
    date: each.first_day,
    number: each.number,
    place: closure_place(each),
    details: closure_details(each),
  })

  entries = (cleanups + closures).sorted_by(entry => (entry.date, entry.number))
  if entries.is_empty() { return "Nothing has been entered yet.\n" }
  var rows: List<List<Text>> = [["Entry", "Date", "Stretch", "What"]]
  for entry in entries {
    rows.push(["{entry.number}", "{entry.date}", entry.place, entry.details])
  }

  unicode.format_table(rows, [:right])
}

pub const no_banks = "There are no banks yet. Add one with: litter bank NAME METRES\n"

const status_key =
  "Refill is in bags per km per week. ~ marks a guess, until a part is cleared twice."

fn status_notes(survey: Survey, part: Part) -> Text {
  closures = survey.closures.filter(closure => closure.stretch().overlaps(part.stretch))
  if not closures.is_empty() {
    return closures.map(each => "{closure_details(each)} (entry {each.number})").join(", ")
  }

  if part.floods == 0 or part.condition is :unknown { return "" }
  "{part.floods.with_noun("flood", "floods")} since the last visit"
}

// The row runs over all that's `covered`, which is `part` and any scraps that fold into it.
fn status_row(survey: Survey, part: Part, covered: [Part]) -> List<Text> {
  proved require folds.hides_nothing(part.condition, covered)
  claim result.size == 7
  claim if part.condition is :unknown {
    result[1] == "unknown" and every cell in result[2..6] { cell == "" }
  }

  claim (result[1] == "cleared") == (part.condition is :cleared(_))
  claim every each in covered {
    (result[1] == "unknown") == (each.condition is :unknown)
      and if result[1] == "cleared" { each.condition is :cleared(_) }
  }

  span = Span { from: covered[0].stretch.span.from, to: covered[covered.size - 1].stretch.span.to }
  stretch = Stretch { bank: part.stretch.bank, span }
  notes = status_notes(survey, part)
  state: Text = match part.condition {
    :unknown => return ["{stretch}", "unknown", "", "", "", "", notes]
    :cleared(_) => "cleared"
    :unfinished(date, _) => "unfinished on {date}"
  }

  last_cleared: Text = if part.condition.last_cleared() is some(date) { "{date}" } else { "never" }
  rate = part.refill.learned_rate().map(daily => (daily * 1000.0 * 7.0).to_fixed(1))
  estimate =
    covered.sum(each => survey.waiting(each) else panic("a part that was visited has an estimate"))

  // A short part's share of what a crew left could round to 0.0, and look clean.
  bags = if part.condition is :unfinished(_, _) { max(estimate, 0.1) } else { estimate }
  waiting: Text = if rate is none { "~{bags.to_fixed(1)}" } else { bags.to_fixed(1) }
  collected = covered.sum(each => each.collected)
  ["{stretch}", state, last_cleared, rate else "?", waiting, "{collected}", notes]
}

pub fn status(survey: Survey, only_bank: Text?, fold: Length) -> Text {
  parts = survey.parts.filter(part => only_bank is none or only_bank == part.stretch.bank)
  if parts.is_empty() { return no_banks }
  var rows: List<List<Text>> = [
    ["Stretch", "State", "Last cleared", "Refill", "Waiting", "Collected", "Notes"],
  ]
  for row in folds.rows(parts, survey.closures, fold) {
    rows.push(status_row(survey, parts[row.lead], parts[row.first..row.end]))
  }

  collected = count_of(parts.sum(part => part.collected))
  table = unicode.format_table(rows, [:left, :left, :left, :right, :right, :right])
  "{table}\nCollected up to {survey.date}: {collected}.\n{status_key}\n"
}

// Unvisited bank is never given a figure, even though the plan had to guess one to size the walk.
fn expected_bags(tally: Tally) -> Text {
  claim (result == "unknown") == (tally.unvisited_metres == tally.metres)

  if tally.unvisited_metres == tally.metres { return "unknown" }

  // A short walk's share of what a crew left could round to 0, and look clean.
  figure = if tally.has_unfinished { max(tally.bags, 1.0) } else { tally.bags }
  bags = "about {figure.round().to_fixed(0)}"
  if tally.unvisited_metres == 0 { bags } else { "{bags}, plus {tally.unvisited_metres} m unknown" }
}

fn reason_for(outing: Outing) -> Text {
  tally = outing.route.tally
  match outing.goal {
    :collect => "most litter"
    :check if tally.unvisited_metres == tally.metres => "never visited"
    :check => "not checked lately"
  }
}

fn outing_cells(outing: Outing) -> List<Text> {
  tally = outing.route.tally
  var cells: List<Text> = [
    "{outing.route.stretch}",
    "{tally.metres} m",
    expected_bags(tally),
    reason_for(outing),
  ]
  if outing.gate is some(gate) { cells.push(gate.name) }
  cells
}

fn outings_table(crews: Crews, outings: [Outing], has_gates: Bool) -> Text {
  var rows: List<List<Text>> = [["Crew", "People", "Stretch", "Walk", "Bags", "Why"]]
  if has_gates { rows[0].push("Gate") }
  for crew, size in crews.sizes {
    var row: List<Text> = ["{crew + 1}", "{size}"]
    if outings.first_where(each => each.crew == crew) is some(outing) {
      row.append(outing_cells(outing))
    } else {
      row.push("none")
    }

    rows.push(row)
  }

  unicode.format_table(rows, [:right, :right, :left, :right])
}

fn overfull_note(crews: Crews, outings: [Outing]) -> Text {
  outings
    .filter(each => each.overfills(crews))
    .sorted_by(each => each.crew)
    .map(each => "Crew {each.crew + 1} can't take all the litter on {each.route.stretch}.\n")
    .join("")
}

fn idle_crews_note(crews: Crews, planned: Plan) -> Text {
  if planned.outings.size == crews.sizes.size { return "" }
  if planned.no_way_in.is_empty() {
    "There isn't enough litter on open bank for every crew.\n"
  } else {
    "There isn't enough litter that crews can get to.\n"
  }
}

fn spare_check_note(spare_check: SpareCheck?) -> Text {
  spare = spare_check else return ""
  way_in = spare.gate.map(gate => ", from {gate.name}") else ""
  "If anyone has time, {spare.stretch} is due for a check{way_in}.\n"
}

fn no_way_in_note(no_way_in: [Stretch]) -> Text {
  headed_list("No way in to", no_way_in.map(stretch => "{stretch}"))
}

fn closures_note(closures: [Closure]) -> Text {
  items =
    closures.map(each => "{closure_place(each)}, {closure_details(each)} (entry {each.number})")
  headed_list("Stay away from", items)
}

fn headed_list(heading: Str, items: [Text]) -> Text {
  if items.is_empty() { return "" }
  "{heading}:\n" + items.map(item => "  {item}\n").join("")
}

// Each note is a paragraph under the table, or is empty if it doesn't apply.
pub fn plan(crews: Crews, planned: Plan, has_gates: Bool) -> Text {
  paragraphs = [
    "Outings for {planned.date}\n{outings_table(crews, planned.outings, has_gates)}",
    overfull_note(crews, planned.outings),
    idle_crews_note(crews, planned),
    spare_check_note(planned.spare_check),
    no_way_in_note(planned.no_way_in),
    closures_note(planned.closures),
  ]

  paragraphs.filter(each => not each.is_empty()).join("\n")
}
