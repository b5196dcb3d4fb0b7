// What `plan` prints. For generated logbooks, that's read back and judged by the entries.
import server/scenarios
import ./logbook
import ./plans { Crews }
import ./stretches { Stretch }
import ./survey { Survey }
import ./testing/commands { litter, set_today, with_entries }
import ./testing/gate_model { Ways }
import ./testing/samples { Period }
import ./testing/scenes { Scene }
import ./testing/tables { cells_of, read_figure, read_stretch }

test "a plan sizes each outing to its crew, and keeps off closed bank" with scenarios {
  with_entries(["bank north 2000"], () => {
    set_today("2026-06-01")
    _ = litter("cleanup north 0-2000 50 finished --date 2026-05-04")
    _ = litter("cleanup north 0-2000 40 finished --date 2026-05-18")
    _ = litter("close north 0-500")
    expect litter("plan 2 5") == """
      Outings for 2026-06-01
      Crew  People  Stretch           Walk  Bags      Why
         1       2  north 1250-1550  300 m  about 6   most litter
         2       5  north 500-1250   750 m  about 15  most litter

      Stay away from:
        north 0-500, closed until further notice (entry 3)
      """
    expect litter("plan 2 --bags-each 0.5").contains("north 500-550")
    expect litter("plan 2 --reach 100").contains("north 500-600")

    // The whole bank stays flooded, even when more of it is added.
    _ = litter("flood north")
    _ = litter("bank north 3000")
    expect litter("plan 5") == """
      Outings for 2026-06-01
      Crew  People  Stretch  Walk  Bags  Why
         1       5  none

      There isn't enough litter on open bank for every crew.

      Stay away from:
        north 0-500, closed until further notice (entry 3)
        all of north, flooded until further notice (entry 4)
      """
  })
}

test "a plan includes unvisited bank, with no figure for its bags" with scenarios {
  with_entries(["bank north 2000"], () => {
    set_today("2026-06-01")
    _ = litter("cleanup north 0-1000 20 finished --date 2026-05-04")
    expect litter("plan 4 2") == """
      Outings for 2026-06-01
      Crew  People  Stretch           Walk  Bags      Why
         1       4  north 0-600      600 m  about 12  most litter
         2       2  north 1000-1300  300 m  unknown   never visited
      """
    expect litter("plan 4").ends_with("If anyone has time, north 1000-1600 is due for a check.")
    expect litter("plan 20 --reach 2000").contains("about 20 ")
  })
}

test "a walk that's partly unvisited only gets a figure for the rest" with scenarios {
  with_entries(["bank north 2000"], () => {
    _ = litter("cleanup north 0-1000 20 finished --date 2026-05-04")
    expect litter("plan 50 --reach 2000 --date 2026-08-03") == """
      Outings for 2026-08-03
      Crew  People  Stretch         Walk  Bags      Why
         1      50  north 0-1000  1000 m  about 65  most litter

      If anyone has time, north 1000-2000 is due for a check.
      """
    expect litter("plan 70 --reach 2000 --date 2026-08-03")
      .ends_with("north 0-2000  2000 m  about 65, plus 1000 m unknown  not checked lately")
    expect litter("plan 4 --file other.json").starts_with("There are no banks yet.")
  })
}

test "a crew that's too large for the litter goes on the check, and the rest collect"
    with scenarios {
  entries = [
    "bank north 900",
    "bank south 300",
    "cleanup north 0-200 4 finished --date 2026-08-01",
    "cleanup south 0-300 6 finished --date 2026-11-07",
    "cleanup south 100-300 8 unfinished --date 2026-11-21",
  ]

  with_entries(entries, () => {
    expect litter("plan 20 6 2 --date 2026-12-12") == """
      Outings for 2026-12-12
      Crew  People  Stretch        Walk  Bags                          Why
         1      20  north 0-900   900 m  about 19, plus 700 m unknown  not checked lately
         2       6  south 20-300  280 m  about 18                      most litter
         3       2  south 0-20     20 m  about 1                       most litter
      """
  })
}

const clean_north_and_unvisited_south: [Str] = [
  "bank north 6000",
  "bank south 300",
  "cleanup north 0-6000 0 finished --date 2025-12-01",
  "cleanup north 0-6000 0 finished --date 2026-09-01",
]

test "a short unvisited bank is checked once the logbook is over a year old" with scenarios {
  with_entries(clean_north_and_unvisited_south, () => {
    expect litter("plan 4 4 --date 2026-12-12") == """
      Outings for 2026-12-12
      Crew  People  Stretch         Walk  Bags     Why
         1       4  south 0-300    300 m  unknown  never visited
         2       4  north 0-1500  1500 m  about 0  not checked lately
      """
    expect litter("plan 4 --date 2026-12-01").contains("north 0-1500")
    expect litter("plan 4 --date 2026-12-02").contains("south 0-300")
  })
}

test "a check takes in the bank that's been unseen longest, and all else it can" with scenarios {
  entries = [
    "bank north 6000",
    "bank south 1500",
    "cleanup north 0-6000 0 finished --date 2025-06-01",
    "cleanup south 0-1500 0 finished --date 2025-06-01",
    "cleanup north 0-6000 0 finished --date 2025-10-01",
    "cleanup south 0-1500 0 finished --date 2026-03-01",
    "cleanup north 0-5900 0 finished --date 2026-09-01",
  ]

  with_entries(entries, () => {
    expect litter("plan 4 4 --date 2026-12-12") == """
      Outings for 2026-12-12
      Crew  People  Stretch            Walk  Bags     Why
         1       4  north 4500-6000  1500 m  about 0  not checked lately
         2       4  south 0-1500     1500 m  about 0  not checked lately
      """
  })
}

test "anyone who has time is sent to the open bank that's been unseen longest" with scenarios {
  with_entries(clean_north_and_unvisited_south, () => {
    _ = litter("bank weir 100")
    _ = litter("cleanup weir 0-100 20 unfinished --date 2026-12-12")
    _ = litter("close south 0-100 --date 2026-12-01")
    expect litter("plan 4 --date 2026-12-12") == """
      Outings for 2026-12-12
      Crew  People  Stretch      Walk  Bags      Why
         1       4  weir 0-100  100 m  about 10  most litter

      If anyone has time, south 100-300 is due for a check.

      Stay away from:
        south 0-100, closed until further notice (entry 4)
      """
  })
}

const heaps: [Str] = [
  "bank north 1000",
  "cleanup north 0-1000 2 finished --date 2026-12-01",
  "cleanup north 500-501 200 unfinished --date 2026-12-20",
  "cleanup north 600-601 7.98 unfinished --date 2026-12-20",
  "cleanup north 700-701 8 unfinished --date 2026-12-20",
  "close north 0-100 --date 2026-12-10",
]

test "a plan says which crews can't take all the litter that they're sent to" with scenarios {
  with_entries(heaps, () => {
    expect litter("plan 1 1 1 --date 2026-12-20") == """
      Outings for 2026-12-20
      Crew  People  Stretch        Walk  Bags       Why
         1       1  north 500-501   1 m  about 100  most litter
         2       1  north 600-601   1 m  about 4    most litter
         3       1  north 700-701   1 m  about 4    most litter

      Crew 1 can't take all the litter on north 500-501.
      Crew 3 can't take all the litter on north 700-701.

      Stay away from:
        north 0-100, closed until further notice (entry 5)
      """
  })
}

test "a short outing on unfinished bank doesn't look clean" with scenarios {
  entries = [
    "bank north 1000",
    "cleanup north 0-1000 0 finished --date 2026-01-01",
    "cleanup north 0-1000 0 finished --date 2026-02-01",
    "cleanup north 10-1000 0 unfinished --date 2026-02-01",
  ]

  with_entries(entries, () => {
    expect litter("plan 4 4 --reach 10 --date 2026-12-01") == """
      Outings for 2026-12-01
      Crew  People  Stretch      Walk  Bags     Why
         1       4  north 10-20  10 m  about 1  not checked lately
         2       4  north 20-30  10 m  about 1  not checked lately
      """

    // The figure doesn't make it worth a trip, and isn't given to the clean bank beside it.
    expect litter("plan 4 --reach 10 --date 2026-02-02").contains("none")
    _ = litter("close north 10-1000 --date 2026-12-01")
    expect litter("plan 4 --date 2026-12-01").contains("north 0-10  10 m  about 0")
  })
}

// How the last crew left each metre of a stretch, or none where there hasn't been one.
fn last_outcomes(stretch: Stretch, scene: Scene, period: Period) -> List<logbook.Outcome?> {
  cleanups = scene.cleanups_on(stretch, period)
  List.filled_by(stretch.span.length(), at => {
    metre = stretch.span.from + at
    cleanups.last_where(each => each.stretch.span.from <= metre < each.stretch.span.to)?.outcome
  })
}

fn waiting_on_visited(stretch: Stretch, known: Survey) -> F64 {
  known.parts.filter(part => part.stretch.overlaps(stretch)).sum(part => {
    metres =
      min(part.stretch.span.to, stretch.span.to) - max(part.stretch.span.from, stretch.span.from)
    (known.waiting(part) else 0.0) * F64(metres) / part.metres()
  })
}

// Only the visited metres of an outing count toward its figure.
fn check_figure(cell: Str, stretch: Stretch, scene: Scene, period: Period) {
  outcomes = last_outcomes(stretch, scene, period)
  unvisited = outcomes.count(outcome => outcome is none)
  if unvisited == stretch.span.length() {
    expect cell == "unknown"
    return
  }

  (figure, rest) = cell.trim_prefix("about ").cut(',')
  if unvisited == 0 { expect rest is none } else { expect rest == " plus {unvisited} m unknown" }
  waiting = waiting_on_visited(stretch, scene.survey(period))
  if waiting < 1.0 and outcomes.any(outcome => outcome == :unfinished) {
    expect figure == "1"
  } else {
    expect (read_figure(figure) - waiting).abs() < 0.500001
  }
}

test "a printed plan keeps the rules" (
  drawn: Scene,
  period: Period,
  sizes: samples.Sizes,
  reach: samples.ShortReach,
  carry: samples.ShortReach,
) with scenarios {
  scene = drawn.each_form()
  ways = Ways { scene, period, carry }
  with_entries([], () => {
    output = scene.output(
      "plan {sizes.map(size => "{size}").join(" ")} --reach {reach} --carry {carry}",
      period,
    )
    expect output.lines()[1].ends_with(if scene.stiles.is_empty() { "Why" } else { "Gate" })
    var recommended = List<Stretch>()
    for crew, size in sizes {
      cells = cells_of(output.lines()[2 + crew])
      expect cells[0] == "{crew + 1}" and cells[1] == "{size}"
      if cells[2] == "none" { continue }
      stretch = read_stretch(cells[2])
      expect cells[3] == "{stretch.span.length()} m"
      check_figure(cells[4], stretch, scene, period)
      expect (cells[5] == "never visited") == scene.cleanups_on(stretch, period).is_empty()
      expect cells[6..].join("") == (ways.gate_for(stretch)?.name else "")
      recommended.push(stretch)
    }

    // Each crew is shown the outing that was planned for it.
    crews = Crews { sizes: sizes.map(size => size), bags_each: 3.0, reach, carry }
    planned = plans.plan(scene.book(), samples.start_of(period), crews)
    expect recommended
      == planned.outings.sorted_by(each => each.crew).map(each => each.route.stretch)
    expect output.contains("There isn't enough litter") == (recommended.size < sizes.size)

    spare = output.cut_text("If anyone has time, ").1
      .map(rest => read_stretch(rest.cut_text(" is due").0))
    expect spare == planned.spare_check?.stretch
    if spare is some(stretch) {
      from = ways.gate_for(stretch).map(gate => ", from {gate.name}") else ""
      expect output.lines().has("If anyone has time, {stretch} is due for a check{from}.")
      recommended.push(stretch)
    }

    for at, stretch in recommended {
      expect scene.notices_on(stretch, period).is_empty() and stretch.span.length() <= reach
      expect ways.can_enter(stretch)
      expect not recommended[..at].any(other => other.overlaps(stretch))
    }

    listed = (output.cut_text("\n\nNo way in to:\n").1 else "").cut_text("\n\n").0.lines()
    expect listed.map(line => read_stretch(line.trim())) == ways.no_way_in()
    expect output.contains("that crews can get to")
      == (output.contains("  none\n") and not listed.is_empty())
    expect output.count("(entry ") == scene.notices.count(each => each.is_in_force(period))
  })
}

type Quarters = Int where 1 <= it <= 12

test "we're told of each crew that's sent to a bag more than it can fill, and of no other" (
  scene: Scene,
  period: Period,
  sizes: samples.Sizes,
  quarters_each: Quarters,
) with scenarios {
  with_entries([], () => {
    bags_each = F64(quarters_each) / 4.0
    output =
      scene.output("plan {sizes.map(size => "{size}").join(" ")} --bags-each {bags_each}", period)
    known = scene.survey(period)
    var warnings = List<Text>()
    for crew, size in sizes {
      cell = cells_of(output.lines()[2 + crew])[2]
      if cell == "none" { continue }
      excess = waiting_on_visited(read_stretch(cell), known) - F64(size) * bags_each
      warning = "Crew {crew + 1} can't take all the litter on {cell}."

      // Plans compare bags in thousandths.
      if output.contains(warning) {
        expect excess > 0.999
        warnings.push(warning)
      } else {
        expect excess < 1.0 - 1e-9
      }
    }

    // They're the first paragraph after the table.
    expect output.count("can't take") == warnings.size
    if not warnings.is_empty() {
      expect output.trim_end().split_text("\n\n").get(1) == warnings.join("\n")
    }
  })
}
