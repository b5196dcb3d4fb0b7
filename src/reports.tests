// Reads the real main's output for generated logbooks, and judges it by the entries alone.
import server/scenarios
import ./testing/commands { with_entries }
import ./testing/gate_model { Ways }
import ./testing/samples { Period, Side }
import ./testing/scenes { Scene }
import ./testing/tables { cells_of, read_figure, read_hundredths, read_stretch, status_rows }

// Checks one row of a status, and returns the hundredths of a bag that it shows as collected.
fn check_status_row(cells: [Text], scene: Scene, period: Period) -> Int {
  stretch = read_stretch(cells[0])
  notes = cells[cells.size - 1]
  notices = scene.notices_on(stretch, period)
  for cause in logbook.Cause.all {
    expect notes.count("{cause.name} until") == notices.count(each => each.cause == cause)
  }

  cleanups = scene.cleanups_on(stretch, period)
  last = cleanups.last() else {
    expect cells[1] == "unknown" and cells.size == if notices.is_empty() { 2 } else { 3 }
    return 0
  }

  expect cleanups.all(each => each.stretch.contains(stretch))
  state: Text = if last.outcome is :finished { "cleared" } else { "unfinished on {last.date}" }
  days_cleared = cleanups.filter(each => each.outcome is :finished).map(each => "{each.date}")
  expect cells[1] == state and cells[2] == (days_cleared.last() else "never")

  // It's a guess until the part has been cleared on two different days.
  is_guess = Set.of(days_cleared).size < 2
  expect (cells[3] == "?") == is_guess and cells[4].starts_with("~") == is_guess
  expect 0.0 <= read_figure(cells[4].trim_prefix("~")) < F64.infinity()

  collected = read_hundredths(cells[5])
  expect collected <= cleanups.sum(each => each.bags.units)
  collected
}

test "a printed status keeps the rules" (drawn: Scene, period: Period, only: Side?) with scenarios {
  scene = drawn.each_form()
  with_entries([], () => {
    sides = Side.all.filter(side => only is none or only == side)
    output = scene.output("status {only?.name else ""}", period)
    rows = status_rows(output)

    // Each metre is in one row.
    shown = rows.map(cells => read_stretch(cells[0]))
    expect shown.sum(stretch => stretch.span.length()) == sides.size * 8 * samples.step
    for side in sides {
      spans = shown.filter(stretch => stretch.bank == side.name).map(stretch => stretch.span)
      for metre in 0..8 * samples.step { expect spans.any(span => span.from <= metre < span.to) }
    }

    // Only a spot can end a row between two marks.
    if scene.spots.is_empty() {
      expect shown.all(stretch => stretch.span.to % samples.step == 0)
    }

    reported =
      sides.flat_map(side => scene.cleanups_on(side.whole(), period)).sum(each => each.bags.units)
    expect rows.sum(cells => check_status_row(cells, scene, period)) == reported
    lines = output.lines()
    ["Collected", "up", "to", _, total, _] =
      lines[lines.size - 2].words().list() else panic("that's the total's line")
    expect read_hundredths(total) == reported
  })
}

test "no unfinished part looks clean, and the rest show their estimates" (
  scene: Scene,
  period: Period,
) with scenarios {
  with_entries([], () => {
    rows = status_rows(scene.output("status", period))
    known = scene.survey(period)
    for at, part in known.parts {
      waiting = known.waiting(part) else continue
      cells = rows[at]
      expect cells[4].starts_with("~") == (cells[3] == "?")
      shown = read_figure(cells[4].trim_prefix("~"))
      if cells[1].starts_with("unfinished") and waiting < 0.1 {
        expect shown == 0.1
      } else {
        expect (shown - waiting).abs() < 0.050001
      }
    }
  })
}

// How the last crew left each metre of a stretch, or none where there hasn't been one.
fn last_outcomes(stretch: Stretch, scene: Scene, period: Period) -> List<logbook.Outcome?> {
  cleanups = scene.cleanups_on(stretch, period)
  List.filled_by(stretch.span.length(), at => {
    metre = stretch.span.from + at
    cleanups.last_where(each => each.stretch.span.from <= metre < each.stretch.span.to)?.outcome
  })
}

fn waiting_on_visited(stretch: Stretch, known: Survey) -> F64 {
  known.parts.filter(part => part.stretch.overlaps(stretch)).sum(part => {
    metres =
      min(part.stretch.span.to, stretch.span.to) - max(part.stretch.span.from, stretch.span.from)
    (known.waiting(part) else 0.0) * F64(metres) / part.metres()
  })
}

// Only the visited metres of an outing count toward its figure.
fn check_figure(cell: Str, stretch: Stretch, scene: Scene, period: Period) {
  outcomes = last_outcomes(stretch, scene, period)
  unvisited = outcomes.count(outcome => outcome is none)
  if unvisited == stretch.span.length() {
    expect cell == "unknown"
    return
  }

  (figure, rest) = cell.trim_prefix("about ").cut(',')
  if unvisited == 0 { expect rest is none } else { expect rest == " plus {unvisited} m unknown" }
  waiting = waiting_on_visited(stretch, scene.survey(period))
  if waiting < 1.0 and outcomes.any(outcome => outcome == :unfinished) {
    expect figure == "1"
  } else {
    expect (read_figure(figure) - waiting).abs() < 0.500001
  }
}

test "a printed plan keeps the rules" (
  drawn: Scene,
  period: Period,
  sizes: samples.Sizes,
  reach: samples.ShortReach,
  carry: samples.ShortReach,
) with scenarios {
  scene = drawn.each_form()
  ways = Ways { scene, period, carry }
  with_entries([], () => {
    output = scene.output(
      "plan {sizes.map(size => "{size}").join(" ")} --reach {reach} --carry {carry}",
      period,
    )
    expect output.lines()[1].ends_with(if scene.stiles.is_empty() { "Why" } else { "Gate" })
    var recommended = List<Stretch>()
    for crew, size in sizes {
      cells = cells_of(output.lines()[2 + crew])
      expect cells[0] == "{crew + 1}" and cells[1] == "{size}"
      if cells[2] == "none" { continue }
      stretch = read_stretch(cells[2])
      expect cells[3] == "{stretch.span.length()} m"
      check_figure(cells[4], stretch, scene, period)
      expect (cells[5] == "never visited") == scene.cleanups_on(stretch, period).is_empty()
      expect cells[6..].join("") == (ways.gate_for(stretch)?.name else "")
      recommended.push(stretch)
    }

    // Each crew is shown the outing that was planned for it.
    crews = Crews { sizes: sizes.map(size => size), bags_each: 3.0, reach, carry }
    planned = plans.plan(scene.book(), samples.start_of(period), crews)
    expect recommended
      == planned.outings.sorted_by(each => each.crew).map(each => each.route.stretch)
    expect output.contains("There isn't enough litter") == (recommended.size < sizes.size)

    spare = output.cut_text("If anyone has time, ").1
      .map(rest => read_stretch(rest.cut_text(" is due").0))
    expect spare == planned.spare_check
    if spare is some(stretch) {
      from = ways.gate_for(stretch).map(gate => ", from {gate.name}") else ""
      expect output.lines().has("If anyone has time, {stretch} is due for a check{from}.")
      recommended.push(stretch)
    }

    for at, stretch in recommended {
      expect scene.notices_on(stretch, period).is_empty() and stretch.span.length() <= reach
      expect ways.can_enter(stretch)
      expect not recommended[..at].any(other => other.overlaps(stretch))
    }

    listed = (output.cut_text("\n\nNo way in to:\n").1 else "").cut_text("\n\n").0.lines()
    expect listed.map(line => read_stretch(line.trim())) == ways.no_way_in()
    expect output.contains("that crews can get to")
      == (output.contains("  none\n") and not listed.is_empty())
    expect output.count("(entry ") == scene.notices.count(each => each.is_in_force(period))
  })
}

type Quarters = Int where 1 <= it <= 12

test "we're told of each crew that's sent to a bag more than it can fill, and of no other" (
  scene: Scene,
  period: Period,
  sizes: samples.Sizes,
  quarters_each: Quarters,
) with scenarios {
  with_entries([], () => {
    bags_each = F64(quarters_each) / 4.0
    output =
      scene.output("plan {sizes.map(size => "{size}").join(" ")} --bags-each {bags_each}", period)
    known = scene.survey(period)
    var warnings = List<Text>()
    for crew, size in sizes {
      cell = cells_of(output.lines()[2 + crew])[2]
      if cell == "none" { continue }
      excess = waiting_on_visited(read_stretch(cell), known) - F64(size) * bags_each
      warning = "Crew {crew + 1} can't take all the litter on {cell}."

      // Plans compare bags in thousandths.
      if output.contains(warning) {
        expect excess > 0.999
        warnings.push(warning)
      } else {
        expect excess < 1.0 - 1e-9
      }
    }

    // They're the first paragraph after the table.
    expect output.count("can't take") == warnings.size
    if not warnings.is_empty() {
      expect output.trim_end().split_text("\n\n").get(1) == warnings.join("\n")
    }
  })
}
