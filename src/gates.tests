// Entering gates, what they serve, and how plans use them.
import server/scenarios
import ./access { Access, Carry }
import ./logbook { Gate }
import ./routes { Reach }
import ./stretches { Span }
import ./testing/commands {
  edit_by_hand, expect_damage, expect_refusal, litter, save_text, with_entries,
}
import ./testing/gate_model { Ways }
import ./testing/samples { Period, Place, day, flood, north, north_book, start_of }
import ./testing/scenes { Scene }

const four_gates = `{"banks": [{"name": "south", "length": 1200}, {"name": "north", "length": 3000}], "cleanups": [], "closures": [], "last_number": 0, "gates": [{"bank": "north", "metre": 2000, "name": "Mill Bridge"}, {"bank": "north", "metre": 1500, "name": "Weir"}, {"bank": "south", "metre": 1200, "name": "Mill Bridge"}, {"bank": "north", "metre": 0, "name": "Ford"}]}`

test "gates are moved and removed by name, and listed by bank and metre" with scenarios {
  with_entries([], () => {
    expect litter("gates") == "There are no gates yet."
    save_text(four_gates)
    expect litter("gate NORTH 1200 'mill bridge'") == "Mill Bridge is at north 1200."
    expect litter("gates") == """
      Mill Bridge is at south 1200.
      Ford is at north 0.
      Mill Bridge is at north 1200.
      Weir is at north 1500.
      """
    expect litter("remove-gate North 'MILL BRIDGE'") == "Removed Mill Bridge."
    expect litter("gate south 0 'Écluse 2'") == "Écluse 2 is at south 0."
    expect litter("gate south 0 'écluse 2'") == "Écluse 2 is at south 0."
    expect litter("gates") == """
      Écluse 2 is at south 0.
      Mill Bridge is at south 1200.
      Ford is at north 0.
      Weir is at north 1500.
      """
    expect litter("log") == "Nothing has been entered yet."
  })
}

test "a range may end at a gate, and is kept in metres" with scenarios {
  with_entries([], () => {
    save_text(four_gates)
    _ = litter("gate NORTH 1200 'mill bridge'")
    expect litter("cleanup north 'weir-Mill Bridge' 6 finished --date 2026-12-12")
      == "Entry 1: north 1200-1500 on 2026-12-12, 6 bags, finished."
    expect litter("flood NORTH 2000-Weir").starts_with("Entry 2: north 1500-2000 from")
    expect litter("close south 'Mill Bridge-9'").starts_with("Entry 3: south 9-1200 from")
    expect_refusal("cleanup south 0-Weir 1 finished", "there's no gate called Weir on south")
    expect_refusal("flood north 1500-Weir", "both ends of 1500-Weir are at 1500 m")
    expect_refusal("close north Ford-Ford", "both ends of Ford-Ford are at 0 m")

    before = litter("log")
    _ = litter("gate north 100 Weir")
    _ = litter("remove-gate north 'Mill Bridge'")
    expect litter("log") == before
  })
}

test "records from before there were gates still open" with scenarios {
  with_entries([], () => {
    save_text(`{"banks":[{"name":"north","length":9}],"cleanups":[],"closures":[],"last_number":0}`)
    expect litter("gates") == "There are no gates yet."
    expect litter("gate north 9 Weir") == "Weir is at north 9."
  })
}

test "a refusal names the gate, even if an entry is in the way too" with scenarios {
  with_entries(["bank north 2000"], () => {
    _ = litter("gate north 1500 Weir")
    if each(false, true) { _ = litter("cleanup north 0-2000 9 finished") }
    expect_refusal("remove-gate north Ford", "there's no gate called Ford on north")
    expect_refusal("gate north 2001 Ford", "Ford would be past the end of north, at 2000 m")
    expect_refusal("gate north 1500 Ford", "Weir and Ford can't both be at north 1500")
    expect_refusal("bank north 1499", "Weir would be past the end of north, at 1499 m")
    expect_refusal(
      "remove-bank north",
      "north has the gate Weir, which would have to be removed first",
    )
    expect_refusal(
      "gate south 0 Ford",
      "there's no bank called south; add it with: litter bank NAME METRES",
    )
  })
}

test "an edit by hand can't leave a gate that would be refused" with scenarios {
  (was, now) = each(
    ("Weir", "FORD"),
    ("Weir", "We-ir"),
    ("1500", "2000"),
    ("1500", "3001"),
    ("1500", "-1"),
    (`"bank": "south"`, `"bank": "South"`),
  )

  with_entries([], () => {
    save_text(four_gates)
    edit_by_hand(was, now)
    expect_damage("gates")
  })
}

test "a plan names each crew's gate, and keeps within the carry" with scenarios {
  with_entries(["bank north 1500", "bank south 100"], () => {
    before = litter("status")
    _ = litter("gate north 0 Ford")
    _ = litter("gate north 1500 Weir")
    expect litter("plan 9 9 9 --date 2026-12-12") == """
      Outings for 2026-12-12
      Crew  People  Stretch          Walk  Bags     Why            Gate
         1       9  north 0-750     750 m  unknown  never visited  Ford
         2       9  north 750-1500  750 m  unknown  never visited  Weir
         3       9  south 0-100     100 m  unknown  never visited
      """
    expect litter("plan 9 --carry 751").contains("north 0-751")
    expect litter("status") == before
  })
}

test "a crew stays at home if there's no way in to the litter that's left" with scenarios {
  entries = [
    "bank north 1000",
    "cleanup north 0-1000 20 finished --date 2026-10-03",
    "cleanup north 0-1000 20 finished --date 2026-11-07",
    "gate north 100 Ford",
    "gate north 450 'Mill Bridge'",
  ]

  with_entries(entries, () => {
    expect litter("plan 4 6 2 --date 2026-12-12 --carry 200") == """
      Outings for 2026-12-12
      Crew  People  Stretch         Walk  Bags     Why          Gate
         1       4  north 0-250    250 m  about 5  most litter  Ford
         2       6  north 250-650  400 m  about 8  most litter  Mill Bridge
         3       2  none

      There isn't enough litter that crews can get to.

      No way in to:
        north 650-1000
      """
  })
}

test "nobody has to cross a flood or a closure to get from their gate" with scenarios {
  entries = [
    "bank north 3000",
    "cleanup north 0-3000 0 finished --date 2026-10-03",
    "cleanup north 0-1400 0 finished --date 2026-11-07",
    "cleanup north 1400-1600 8 finished --date 2026-11-07",
    "cleanup north 1600-2800 0 finished --date 2026-11-07",
    "cleanup north 2800-3000 30 finished --date 2026-11-07",
    "cleanup north 1150-1250 8 unfinished --date 2026-12-12",
    "flood north 1250-1350 --date 2026-12-10",
    "close north 2200-2300 --date 2026-12-01 --until 2026-12-12",
    "gate north 1200 'Mill Bridge'",
    "gate north 2200 Weir",
    "gate north 700 Ford",
  ]

  with_entries(entries, () => {
    expect litter("plan 5 3 --date 2026-12-12") == """
      Outings for 2026-12-12
      Crew  People  Stretch           Walk  Bags     Why          Gate
         1       5  north 1450-1600  150 m  about 6  most litter  Weir
         2       3  north 1150-1250  100 m  about 4  most litter  Mill Bridge

      No way in to:
        north 1350-1450
        north 2300-3000

      Stay away from:
        north 1250-1350, flooded until further notice (entry 7)
        north 2200-2300, closed until 2026-12-12 (entry 8)
      """
  })
}

test "bank with no way in doesn't count as the longest unseen" with scenarios {
  entries = [
    "bank north 1000",
    "bank south 300",
    "cleanup north 0-1000 0 finished --date 2025-06-01",
    "cleanup north 0-800 0 finished --date 2025-08-01",
    "cleanup north 740-800 0 unfinished --date 2025-10-01",
    "cleanup south 0-300 0 finished --date 2026-03-01",
    "cleanup north 0-740 0 finished --date 2026-12-01",
    "gate north 0 Ford",
  ]

  with_entries(entries, () => {
    expect litter("plan 4 3 --date 2026-12-12") == """
      Outings for 2026-12-12
      Crew  People  Stretch         Walk  Bags     Why                 Gate
         1       4  south 0-300    300 m  about 4  most litter
         2       3  north 740-750   10 m  about 1  not checked lately  Ford

      No way in to:
        north 750-1000
      """

    // A lone crew's check goes there too, though it could have had all of south.
    expect litter("plan 4 --date 2026-12-12").contains("north 740-750")
  })
}

test "of two gates with the same carry, the lower is named" with scenarios {
  entries = [
    "bank north 600",
    "bank south 1200",
    "cleanup north 0-600 0 finished --date 2026-12-12",
    "cleanup north 200-400 20 unfinished --date 2026-12-12",
    "gate north 500 Weir",
    "gate north 100 'Mill Bridge'",
    "gate north 0 'Car Park'",
    "gate south 0 Ford",
  ]

  with_entries(entries, () => {
    expect litter("plan 4 --date 2026-12-12 --carry 400") == """
      Outings for 2026-12-12
      Crew  People  Stretch         Walk  Bags      Why          Gate
         1       4  north 200-400  200 m  about 10  most litter  Mill Bridge

      If anyone has time, south 0-400 is due for a check, from Ford.

      No way in to:
        south 400-1200
      """
  })
}

test "anyone who has time is given no gate on a bank that has none" with scenarios {
  entries = [
    "bank north 600",
    "bank south 250",
    "cleanup north 0-600 12 finished --date 2026-11-14",
    "gate north 600 Weir",
  ]

  with_entries(entries, () => {
    expect litter("plan 5 --date 2026-12-12") == """
      Outings for 2026-12-12
      Crew  People  Stretch       Walk  Bags      Why          Gate
         1       5  north 0-600  600 m  about 12  most litter  Weir

      If anyone has time, south 0-250 is due for a check.
      """
  })
}

test "a plan answers, however large a gate's metre and the carry" (
  span: Span,
  carry: Carry,
  reach: Reach,
) with scenarios {
  with_entries([], () => {
    _ = litter("bank north {span.to}")
    _ = litter("gate north {span.from} Ford")
    _ = litter("gate north {span.to} Weir")
    expect litter("plan {reach} 1 --reach {reach} --carry {carry}").contains("never visited")
  })
}

type Steps = Int where 1 <= it <= 9

fn weir_access(metre: Size, carry: Carry) -> Access {
  var book = north_book(3000, [])
  book.gates = [Gate { bank: "north", metre, name: "Weir" }]
  book.closures = [flood(0, 0, north(1000, 1100)), flood(0, 0, north(1100, 1200))]
  Access.of(book, day(0), carry)
}

test "a gate at a closure's edge serves the open side, and one within it serves nothing" {
  expect weir_access(1000, 750).no_way_in == [north(0, 250), north(1200, 3000)]
  expect weir_access(1200, 750).no_way_in == [north(0, 1000), north(1950, 3000)]
  expect weir_access(each(1001, 1100, 1199), 750).no_way_in == [north(0, 1000), north(1200, 3000)]
}

test "the longest carry still stops at a flood" {
  expect weir_access(3000, Int.max_value()).no_way_in == [north(0, 1000)]
}

test "a stretch's gate is the nearest that serves it" (
  scene: Scene,
  period: Period,
  steps: Steps,
  place: Place,
) {
  ways = Ways { scene, period, carry: steps * samples.step }
  expect Access.of(scene.book(), start_of(period), ways.carry).gate_for(place.stretch())
    == ways.gate_for(place.stretch())
}

test "there's no way in to just the open metres that no gate serves, joined and in order" (
  ways: Ways,
) {
  book = ways.scene.book()
  expect Access.of(book, start_of(ways.period), ways.carry).no_way_in == ways.no_way_in()
}
