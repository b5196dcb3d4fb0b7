// Folding a status: examples first, and then generated logbooks.
import server/scenarios { run_command }
import ./bags
import ./stretches { Span, Stretch }
import ./survey { Survey }
import ./testing/commands { litter, saved_text, with_entries }
import ./testing/samples { Period, Side }
import ./testing/scenes { Scene }
import ./testing/tables { cells_of, read_figure, read_hundredths, read_stretch, status_rows }

test "a scrap folds into the row above, but only with --fold" with scenarios {
  entries = [
    "bank north 2000",
    "cleanup north 0-600 12 finished --date 2026-10-03",
    "cleanup north 600-1200 6 finished --date 2026-10-03",
    "cleanup north 0-600 12 finished --date 2026-11-07",
    "cleanup north 597-1200 9 finished --date 2026-11-21",
  ]
  with_entries(entries, () => {
    expect litter("status --date 2026-12-12 --fold 10") == """
      Stretch          State    Last cleared  Refill  Waiting  Collected  Notes
      north 0-600      cleared  2026-11-07       4.0     12.0      24.01
      north 600-1200   cleared  2026-11-21       2.1      3.9      14.99
      north 1200-2000  unknown

      Collected up to 2026-12-12: 39 bags.
      Refill is in bags per km per week. ~ marks a guess, until a part is cleared twice.
      """
    expect litter("status --date 2026-12-12") == """
      Stretch          State    Last cleared  Refill  Waiting  Collected  Notes
      north 0-597      cleared  2026-11-07       4.0     11.9      23.88
      north 597-600    cleared  2026-11-21       3.4      0.0       0.13
      north 600-1200   cleared  2026-11-21       2.1      3.9      14.99
      north 1200-2000  unknown

      Collected up to 2026-12-12: 39 bags.
      Refill is in bags per km per week. ~ marks a guess, until a part is cleared twice.
      """
  })
}

test "scraps are judged before any folding, and fold down if there's no long row above"
    with scenarios {
  entries = [
    "bank north 1000",
    "cleanup north 0-20 1 finished --date 2026-10-03",
    "cleanup north 20-400 8 finished --date 2026-10-10",
    "cleanup north 400-430 2 finished --date 2026-10-17",
    "cleanup north 430-479 3 finished --date 2026-10-24",
    "cleanup north 479-529 4 finished --date 2026-10-31",
    "cleanup north 529-1000 10 finished --date 2026-11-07",
    "cleanup north 400-430 1.5 finished --date 2026-11-14",
  ]
  with_entries(entries, () => {
    expect litter("status --date 2026-12-12 --fold 50") == """
      Stretch         State    Last cleared  Refill  Waiting  Collected  Notes
      north 0-479     cleared  2026-10-10         ?    ~22.2      15.50
      north 479-529   cleared  2026-10-31         ?     ~1.6       4.00
      north 529-1000  cleared  2026-11-07         ?    ~12.3      10.00

      Collected up to 2026-12-12: 29.5 bags.
      Refill is in bags per km per week. ~ marks a guess, until a part is cleared twice.
      """
  })
}

test "nothing folds from one bank into another" with scenarios {
  entries = [
    "bank north 500",
    "bank south 400",
    "bank island 30",
    "cleanup north 0-495 10 finished --date 2026-11-07",
    "cleanup north 495-500 1 finished --date 2026-11-14",
    "cleanup south 0-8 2 finished --date 2026-11-14",
    "cleanup south 8-400 7 finished --date 2026-11-21",
    "cleanup island 0-15 1 finished --date 2026-11-07",
    "cleanup island 15-30 2 finished --date 2026-11-21",
  ]
  with_entries(entries, () => {
    expect litter("status --date 2026-12-12 --fold 20") == """
      Stretch       State    Last cleared  Refill  Waiting  Collected  Notes
      north 0-500   cleared  2026-11-07         ?    ~12.5      11.00
      south 0-400   cleared  2026-11-21         ?     ~6.0       9.00
      island 0-15   cleared  2026-11-07         ?     ~0.4       1.00
      island 15-30  cleared  2026-11-21         ?     ~0.2       2.00

      Collected up to 2026-12-12: 23 bags.
      Refill is in bags per km per week. ~ marks a guess, until a part is cleared twice.
      """
    expect litter("status south --date 2026-12-12 --fold 20") == """
      Stretch      State    Last cleared  Refill  Waiting  Collected  Notes
      south 0-400  cleared  2026-11-21         ?     ~6.0       9.00

      Collected up to 2026-12-12: 9 bags.
      Refill is in bags per km per week. ~ marks a guess, until a part is cleared twice.
      """
  })
}

test "a closed or flooded row stays as it is, and nothing folds past it" with scenarios {
  entries = [
    "bank north 1000",
    "cleanup north 0-1000 20 finished --date 2026-10-03",
    "cleanup north 0-1000 20 finished --date 2026-11-07",
    "cleanup north 310-700 5 finished --date 2026-11-21",
    "close north 300-305 --date 2026-12-01",
    "flood north 696-1000 --date 2026-11-25 --until 2026-11-27",
    "flood north 990-995 --date 2026-12-10 --until 2026-12-12",
  ]
  with_entries(entries, () => {
    expect litter("status --date 2026-12-12 --fold 25") == """
      Stretch         State    Last cleared  Refill  Waiting  Collected  Notes
      north 0-300     cleared  2026-11-07       4.0      6.0      12.00
      north 300-305   cleared  2026-11-07       4.0      0.1       0.20  closed until further notice (entry 4)
      north 305-700   cleared  2026-11-21       4.7      5.7      20.80
      north 700-990   cleared  2026-11-07       4.0     10.8      11.60  1 flood since the last visit
      north 990-995   cleared  2026-11-07       4.0      0.3       0.20  flooded until 2026-12-12 (entry 6)
      north 995-1000  cleared  2026-11-07       4.0      0.2       0.20  1 flood since the last visit

      Collected up to 2026-12-12: 45 bags.
      Refill is in bags per km per week. ~ marks a guess, until a part is cleared twice.
      """
  })
}

test "a folded row's waiting is added up before it's rounded" with scenarios {
  entries = [
    "bank north 900",
    "cleanup north 0-400 8 finished --date 2026-10-03",
    "cleanup north 400-402 0 finished --date 2026-10-10",
    "cleanup north 402-404 0 finished --date 2026-10-17",
    "cleanup north 404-900 10 finished --date 2026-10-24",
    "cleanup north 0-404 12 unfinished --date 2026-11-21",
  ]
  with_entries(entries, () => {
    expect litter("status --date 2026-12-12 --fold 5") == """
      Stretch        State                     Last cleared  Refill  Waiting  Collected  Notes
      north 0-404    unfinished on 2026-11-21  2026-10-03         ?    ~12.1      20.00
      north 404-900  cleared                   2026-10-24         ?    ~17.4      10.00

      Collected up to 2026-12-12: 30 bags.
      Refill is in bags per km per week. ~ marks a guess, until a part is cleared twice.
      """
  })
}

// The Stretch and State of each row of a status that's folded at 10 m.
fn folded_states() -> List<Text> {
  rows = status_rows(litter("status --date 2026-12-12 --fold 10"))
  rows.map(cells => "{read_stretch(cells[0]).span} {cells[1].cut(' ').0}")
}

test "folding never makes unfinished bank look clean" with scenarios {
  entries = [
    "bank north 1000",
    "cleanup north 0-1000 20 finished --date 2026-10-03",
    "cleanup north 300-303 5 unfinished --date 2026-11-07",
    "cleanup north 303-306 1 finished --date 2026-11-07",
  ]
  with_entries(entries, () => {
    // The cleared scrap can't get past the unfinished one, so it folds down.
    expect folded_states() == ["0-300 cleared", "300-303 unfinished", "303-1000 cleared"]

    _ = litter("cleanup north 306-1000 9 unfinished --date 2026-11-21")
    expect folded_states() == ["0-300 cleared", "300-1000 unfinished"]
  })
}

test "folding never mixes visited and unvisited bank" with scenarios {
  entries = [
    "bank north 1000",
    "cleanup north 2-300 6 finished --date 2026-10-03",
    "cleanup north 303-600 6 unfinished --date 2026-10-03",
    "cleanup north 800-803 1 finished --date 2026-10-03",
    "cleanup north 900-903 1 unfinished --date 2026-10-03",
    "flood north 600-604 --date 2026-11-01 --until 2026-11-02",
  ]
  with_entries(entries, () => {
    expect folded_states() == [
      "0-2 unknown",
      "2-300 cleared",
      "300-303 unknown",
      "303-600 unfinished",
      "600-800 unknown",  // The old flood's scrap has folded down.
      "800-803 cleared",
      "803-900 unknown",
      "900-903 unfinished",
      "903-1000 unknown",
    ]
  })
}

test "--fold needs a whole number, at least 1" with scenarios {
  with_entries(["bank north 2000"], () => {
    outcome = run_command("status --fold {each("0", "-5", "2.5", "ten", "''", "")}")
    expect outcome.exit_code == 2 and outcome.stdout == "" and outcome.stderr.contains("--fold")
  })
}

// A slow model of folding, which goes by README.md, NOTES.md and the rows of a plain status.
data Folding { rows: List<List<Text>>, metres: Int }

fn Folding.stretch(self, at: Int) -> Stretch { read_stretch(@rows[at][0]) }
fn Folding.is_scrap(self, at: Int) -> Bool { @stretch(at).span.length() < @metres }
fn Folding.state(self, at: Int) -> Text { @rows[at][1].cut(' ').0 }

// The nearest long row in one direction, if the scrap and every row on the way may fold into it.
fn Folding.nearest(self, scrap: Int, step: Int) -> Int? {
  var long = scrap
  while @is_scrap(long) {
    long += step
    if not (0 <= long < @rows.size) { return none }
  }

  for at in min(scrap, long)..=max(scrap, long) {
    is_closed = @rows[at].any(cell => cell.contains(" until "))
    suits = @state(at) == @state(long) or (@state(at), @state(long)) == ("cleared", "unfinished")
    if is_closed or not suits or @stretch(at).bank != @stretch(long).bank { return none }
  }

  long
}

fn Folding.home(self, at: Int) -> Int { @nearest(at, -1) else @nearest(at, 1) else at }

fn Folding.folded(self, known: Survey) -> List<List<Text>> {
  positions = List.filled_by(@rows.size, at => at)
  positions.filter(at => @home(at) == at).map(long => {
    members = positions.filter(at => @home(at) == long)
    from = @stretch(members[0]).span.from
    to = from + members.sum(at => @stretch(at).span.length())
    var cells = @rows[long]
    cells[0] = "{@stretch(long).bank} {from}-{to}"
    if @state(long) != "unknown" {
      waiting = members.sum(at => known.waiting(known.parts[at]) else panic("it was visited"))
      shown = if @state(long) == "unfinished" and waiting < 0.1 { 0.1 } else { waiting }
      cells[4] = "{if cells[4].starts_with("~") { "~" } else { "" }}{shown.to_fixed(1)}"
      cells[5] = "{bags.Hundredths.units(members.sum(at => read_hundredths(@rows[at][5])))}"
    }

    cells
  })
}

// Spots cut rows of a few metres, and the rest are about a multiple of 100.
const fold_lengths = [1, 2, 4, 100, 101, 201, 401, 801]

test "a folded status matches a plain model, and changes nothing else" (
  scene: Scene,
  period: Period,
) with scenarios {
  with_entries([], () => {
    plain = scene.output("status", period)
    saved = saved_text()
    known = scene.survey(period)
    for metres in fold_lengths {
      output = scene.output("status --fold {metres}", period)
      expect status_rows(output) == Folding { rows: status_rows(plain), metres }.folded(known)
      expect cells_of(output.lines()[0]) == cells_of(plain.lines()[0])
      expect output.cut_text("\n\n").1 == plain.cut_text("\n\n").1
      expect saved_text() == saved
    }
  })
}

test "folding loses no metre or bag, and hides no unfinished or unvisited bank" (
  scene: Scene,
  period: Period,
) with scenarios {
  with_entries([], () => {
    cleanups = scene.cleanups()
      .filter(each => each.date <= samples.start_of(period))
      .sorted_by(each => each.date)
    for metres in fold_lengths {
      var walked = 0, collected = 0
      for cells in status_rows(scene.output("status --fold {metres}", period)) {
        // Each row begins where the last one ended, first on one bank and then on the other.
        stretch = read_stretch(cells[0])
        side = Side.all[walked / (8 * samples.step)]
        expect side.whole().contains(stretch) and stretch.span.from == walked % (8 * samples.step)
        walked += stretch.span.length()

        if cells[1] != "unknown" { collected += read_hundredths(cells[5]) }
        for from in stretch.span.from..stretch.span.to {
          metre = Stretch { ..stretch, span: Span { from, to: from + 1 } }
          outcome = cleanups.last_where(each => each.stretch.contains(metre))?.outcome
          expect (outcome is none) == (cells[1] == "unknown")
          if outcome == :unfinished {
            expect cells[1].starts_with("unfinished")
              and read_figure(cells[4].trim_prefix("~")) >= 0.1
          }
        }
      }

      expect walked == 2 * 8 * samples.step
      expect collected == cleanups.sum(each => each.bags.units)
    }
  })
}
