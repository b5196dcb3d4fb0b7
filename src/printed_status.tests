// What `status` prints. For generated logbooks, that's read back and judged by the entries.
import server/scenarios
import ./logbook
import ./testing/commands { litter, set_today, with_entries }
import ./testing/samples { Period, Side }
import ./testing/scenes { Scene }
import ./testing/tables { read_figure, read_hundredths, read_stretch, status_rows }

test "the status splits overlapping cleanups, and shows the rest as unknown" with scenarios {
  with_entries(["bank north 2000"], () => {
    set_today("2026-06-01")
    _ = litter("bank south 300")
    _ = litter("cleanup north 0-600 12 finished --date 2026-04-06")
    _ = litter("cleanup north 0-400 8 finished --date 2026-04-20")
    _ = litter("cleanup north 400-1000 6 unfinished --date 2026-05-04")
    expect litter("status north") == """
      Stretch          State                     Last cleared  Refill  Waiting  Collected  Notes
      north 0-400      cleared                   2026-04-20      10.0     24.0      16.00
      north 400-600    unfinished on 2026-05-04  2026-04-06         ?     ~7.3       6.00
      north 600-1000   unfinished on 2026-05-04  never              ?    ~14.7       4.00
      north 1000-2000  unknown

      Collected up to 2026-06-01: 26 bags.
      Refill is in bags per km per week. ~ marks a guess, until a part is cleared twice.
      """
    expect litter("status --date 2026-04-05").count("unknown") == 2
    expect litter("status --file other.json").starts_with("There are no banks yet.")
  })
}

test "a short unfinished part doesn't look clean" with scenarios {
  entries = [
    "bank north 1000",
    "cleanup north 0-1000 2 unfinished --date 2026-12-01",
    "close north 0-2 --date 2026-12-01",
  ]
  with_entries(entries, () => {
    expect litter("status --date 2026-12-01") == """
      Stretch       State                     Last cleared  Refill  Waiting  Collected  Notes
      north 0-2     unfinished on 2026-12-01  never              ?     ~0.1       0.00  closed until further notice (entry 2)
      north 2-1000  unfinished on 2026-12-01  never              ?    ~18.0       2.00

      Collected up to 2026-12-01: 2 bags.
      Refill is in bags per km per week. ~ marks a guess, until a part is cleared twice.
      """
  })
}

// Checks one row of a status, and returns the hundredths of a bag that it shows as collected.
fn check_status_row(cells: [Text], scene: Scene, period: Period) -> Int {
  stretch = read_stretch(cells[0])
  notes = cells[cells.size - 1]
  notices = scene.notices_on(stretch, period)
  for cause in logbook.Cause.all {
    expect notes.count("{cause.name} until") == notices.count(each => each.cause == cause)
  }

  cleanups = scene.cleanups_on(stretch, period)
  last = cleanups.last() else {
    expect cells[1] == "unknown" and cells.size == if notices.is_empty() { 2 } else { 3 }
    return 0
  }

  expect cleanups.all(each => each.stretch.contains(stretch))
  state: Text = if last.outcome is :finished { "cleared" } else { "unfinished on {last.date}" }
  days_cleared = cleanups.filter(each => each.outcome is :finished).map(each => "{each.date}")
  expect cells[1] == state and cells[2] == (days_cleared.last() else "never")

  // It's a guess until the part has been cleared on two different days.
  is_guess = Set.of(days_cleared).size < 2
  expect (cells[3] == "?") == is_guess and cells[4].starts_with("~") == is_guess
  expect 0.0 <= read_figure(cells[4].trim_prefix("~")) < F64.infinity()

  collected = read_hundredths(cells[5])
  expect collected <= cleanups.sum(each => each.bags.units)
  collected
}

test "a printed status keeps the rules" (drawn: Scene, period: Period, only: Side?) with scenarios {
  scene = drawn.each_form()
  with_entries([], () => {
    sides = Side.all.filter(side => only is none or only == side)
    output = scene.output("status {only?.name else ""}", period)
    rows = status_rows(output)

    // Each metre is in one row.
    shown = rows.map(cells => read_stretch(cells[0]))
    expect shown.sum(stretch => stretch.span.length()) == sides.size * 8 * samples.step
    for side in sides {
      spans = shown.filter(stretch => stretch.bank == side.name).map(stretch => stretch.span)
      for metre in 0..8 * samples.step { expect spans.any(span => span.from <= metre < span.to) }
    }

    // Only a spot can end a row between two marks.
    if scene.spots.is_empty() {
      expect shown.all(stretch => stretch.span.to % samples.step == 0)
    }

    reported =
      sides.flat_map(side => scene.cleanups_on(side.whole(), period)).sum(each => each.bags.units)
    expect rows.sum(cells => check_status_row(cells, scene, period)) == reported
    lines = output.lines()
    ["Collected", "up", "to", _, total, _] =
      lines[lines.size - 2].words().list() else panic("that's the total's line")
    expect read_hundredths(total) == reported
  })
}

test "no unfinished part looks clean, and the rest show their estimates" (
  scene: Scene,
  period: Period,
) with scenarios {
  with_entries([], () => {
    rows = status_rows(scene.output("status", period))
    known = scene.survey(period)
    for at, part in known.parts {
      waiting = known.waiting(part) else continue
      cells = rows[at]
      expect cells[4].starts_with("~") == (cells[3] == "?")
      shown = read_figure(cells[4].trim_prefix("~"))
      if cells[1].starts_with("unfinished") and waiting < 0.1 {
        expect shown == 0.1
      } else {
        expect (shown - waiting).abs() < 0.050001
      }
    }
  })
}
