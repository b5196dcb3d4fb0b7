// These tests run the real main on a simulated machine.
import server/scenarios { run_command }
import ./stretches { Span }
import ./testing/commands { litter, save_book, set_today, with_entries }
import ./testing/samples

test "the status splits overlapping cleanups, and shows the rest as unknown" with scenarios {
  with_entries(["bank north 2000"], () => {
    set_today("2026-06-01")
    _ = litter("bank south 300")
    _ = litter("cleanup north 0-600 12 finished --date 2026-04-06")
    _ = litter("cleanup north 0-400 8 finished --date 2026-04-20")
    _ = litter("cleanup north 400-1000 6 unfinished --date 2026-05-04")
    expect litter("status north") == """
      Stretch          State                     Last cleared  Refill  Waiting  Collected  Notes
      north 0-400      cleared                   2026-04-20      10.0     24.0      16.00
      north 400-600    unfinished on 2026-05-04  2026-04-06         ?     ~7.3       6.00
      north 600-1000   unfinished on 2026-05-04  never              ?    ~14.7       4.00
      north 1000-2000  unknown

      Collected up to 2026-06-01: 26 bags.
      Refill is in bags per km per week. ~ marks a guess, until a part is cleared twice.
      """
    expect litter("status --date 2026-04-05").count("unknown") == 2
    expect litter("status --file other.json").starts_with("There are no banks yet.")
  })
}

test "a plan sizes each outing to its crew, and keeps off closed bank" with scenarios {
  with_entries(["bank north 2000"], () => {
    set_today("2026-06-01")
    _ = litter("cleanup north 0-2000 50 finished --date 2026-05-04")
    _ = litter("cleanup north 0-2000 40 finished --date 2026-05-18")
    _ = litter("close north 0-500")
    expect litter("plan 2 5") == """
      Outings for 2026-06-01
      Crew  People  Stretch           Walk  Bags      Why
         1       2  north 1250-1550  300 m  about 6   most litter
         2       5  north 500-1250   750 m  about 15  most litter

      Stay away from:
        north 0-500, closed until further notice (entry 3)
      """
    expect litter("plan 2 --bags-each 0.5").contains("north 500-550")
    expect litter("plan 2 --reach 100").contains("north 500-600")

    // The whole bank stays flooded, even when more of it is added.
    _ = litter("flood north")
    _ = litter("bank north 3000")
    expect litter("plan 5") == """
      Outings for 2026-06-01
      Crew  People  Stretch  Walk  Bags  Why
         1       5  none

      There isn't enough litter on open bank for every crew.

      Stay away from:
        north 0-500, closed until further notice (entry 3)
        all of north, flooded until further notice (entry 4)
      """
  })
}

test "a plan includes unvisited bank, with no figure for its bags" with scenarios {
  with_entries(["bank north 2000"], () => {
    set_today("2026-06-01")
    _ = litter("cleanup north 0-1000 20 finished --date 2026-05-04")
    expect litter("plan 4 2") == """
      Outings for 2026-06-01
      Crew  People  Stretch           Walk  Bags      Why
         1       4  north 0-600      600 m  about 12  most litter
         2       2  north 1000-1300  300 m  unknown   never visited
      """
    expect litter("plan 4").ends_with("If anyone has time, north 1000-1600 is due for a check.")
    expect litter("plan 20 --reach 2000").contains("about 20 ")
  })
}

test "a walk that's partly unvisited only gets a figure for the rest" with scenarios {
  with_entries(["bank north 2000"], () => {
    _ = litter("cleanup north 0-1000 20 finished --date 2026-05-04")
    expect litter("plan 50 --reach 2000 --date 2026-08-03") == """
      Outings for 2026-08-03
      Crew  People  Stretch         Walk  Bags      Why
         1      50  north 0-1000  1000 m  about 65  most litter

      If anyone has time, north 1000-2000 is due for a check.
      """
    expect litter("plan 70 --reach 2000 --date 2026-08-03")
      .ends_with("north 0-2000  2000 m  about 65, plus 1000 m unknown  not checked lately")
    expect litter("plan 4 --file other.json").starts_with("There are no banks yet.")
  })
}

const clean_north_and_unvisited_south: [Str] = [
  "bank north 6000",
  "bank south 300",
  "cleanup north 0-6000 0 finished --date 2025-12-01",
  "cleanup north 0-6000 0 finished --date 2026-09-01",
]

test "a short unvisited bank is checked once the logbook is over a year old" with scenarios {
  with_entries(clean_north_and_unvisited_south, () => {
    expect litter("plan 4 4 --date 2026-12-12") == """
      Outings for 2026-12-12
      Crew  People  Stretch         Walk  Bags     Why
         1       4  south 0-300    300 m  unknown  never visited
         2       4  north 0-1500  1500 m  about 0  not checked lately
      """
    expect litter("plan 4 --date 2026-12-01").contains("north 0-1500")
    expect litter("plan 4 --date 2026-12-02").contains("south 0-300")
  })
}

test "a check takes in the bank that's been unseen longest, and all else it can" with scenarios {
  entries = [
    "bank north 6000",
    "bank south 1500",
    "cleanup north 0-6000 0 finished --date 2025-06-01",
    "cleanup south 0-1500 0 finished --date 2025-06-01",
    "cleanup north 0-6000 0 finished --date 2025-10-01",
    "cleanup south 0-1500 0 finished --date 2026-03-01",
    "cleanup north 0-5900 0 finished --date 2026-09-01",
  ]

  with_entries(entries, () => {
    expect litter("plan 4 4 --date 2026-12-12") == """
      Outings for 2026-12-12
      Crew  People  Stretch            Walk  Bags     Why
         1       4  north 4500-6000  1500 m  about 0  not checked lately
         2       4  south 0-1500     1500 m  about 0  not checked lately
      """
  })
}

test "anyone who has time is sent to the open bank that's been unseen longest" with scenarios {
  with_entries(clean_north_and_unvisited_south, () => {
    _ = litter("bank weir 100")
    _ = litter("cleanup weir 0-100 20 unfinished --date 2026-12-12")
    _ = litter("close south 0-100 --date 2026-12-01")
    expect litter("plan 4 --date 2026-12-12") == """
      Outings for 2026-12-12
      Crew  People  Stretch      Walk  Bags      Why
         1       4  weir 0-100  100 m  about 10  most litter

      If anyone has time, south 100-300 is due for a check.

      Stay away from:
        south 0-100, closed until further notice (entry 4)
      """
  })
}

const heaps: [Str] = [
  "bank north 1000",
  "cleanup north 0-1000 2 finished --date 2026-12-01",
  "cleanup north 500-501 200 unfinished --date 2026-12-20",
  "cleanup north 600-601 7.98 unfinished --date 2026-12-20",
  "cleanup north 700-701 8 unfinished --date 2026-12-20",
  "close north 0-100 --date 2026-12-10",
]

test "a plan says which crews can't take all the litter that they're sent to" with scenarios {
  with_entries(heaps, () => {
    expect litter("plan 1 1 1 --date 2026-12-20") == """
      Outings for 2026-12-20
      Crew  People  Stretch        Walk  Bags       Why
         1       1  north 500-501   1 m  about 100  most litter
         2       1  north 600-601   1 m  about 4    most litter
         3       1  north 700-701   1 m  about 4    most litter

      Crew 1 can't take all the litter on north 500-501.
      Crew 3 can't take all the litter on north 700-701.

      Stay away from:
        north 0-100, closed until further notice (entry 5)
      """
  })
}

test "a short unfinished part doesn't look clean" with scenarios {
  entries = [
    "bank north 1000",
    "cleanup north 0-1000 2 unfinished --date 2026-12-01",
    "close north 0-2 --date 2026-12-01",
  ]
  with_entries(entries, () => {
    expect litter("status --date 2026-12-01") == """
      Stretch       State                     Last cleared  Refill  Waiting  Collected  Notes
      north 0-2     unfinished on 2026-12-01  never              ?     ~0.1       0.00  closed until further notice (entry 2)
      north 2-1000  unfinished on 2026-12-01  never              ?    ~18.0       2.00

      Collected up to 2026-12-01: 2 bags.
      Refill is in bags per km per week. ~ marks a guess, until a part is cleared twice.
      """
  })
}

test "a short outing on unfinished bank doesn't look clean" with scenarios {
  entries = [
    "bank north 1000",
    "cleanup north 0-1000 0 finished --date 2026-01-01",
    "cleanup north 0-1000 0 finished --date 2026-02-01",
    "cleanup north 10-1000 0 unfinished --date 2026-02-01",
  ]

  with_entries(entries, () => {
    expect litter("plan 4 4 --reach 10 --date 2026-12-01") == """
      Outings for 2026-12-01
      Crew  People  Stretch      Walk  Bags     Why
         1       4  north 10-20  10 m  about 1  not checked lately
         2       4  north 20-30  10 m  about 1  not checked lately
      """

    // The figure doesn't make it worth a trip, and isn't given to the clean bank beside it.
    expect litter("plan 4 --reach 10 --date 2026-02-02").contains("none")
    _ = litter("close north 10-1000 --date 2026-12-01")
    expect litter("plan 4 --date 2026-12-01").contains("north 0-10  10 m  about 0")
  })
}

test "a mistake in the command line exits with 2" with scenarios {
  arguments = each(
    "cleanup north 0-5 1",
    "cleanup north 5-5 1 finished",
    "cleanup north 0-5 -1 finished",
    "cleanup north 0-5 1.005 finished",
    "cleanup north 0-5 1 finished --date 2026-02-30",
    "bank south 0",
    "plan",
    "plan 4 0",
    "plan 4 --reach 0",
    "plan 4 --carry 0",
    "plan 4 --bags-each 0",
    "bank ' ' 100",
    "gate north -1 Weir",
    "gate north 5 ''",
    "gate north 5 ' Weir'",
    "gate north 5 2nd",
    "gate north 5 Hay-on-Wye",
    "gate north 5 'Mill\nBridge'",
    "remove-gate north 2nd",
  )

  with_entries(["bank north 2000"], () => { expect run_command(arguments).exit_code == 2 })
}

test "every command answers, however large the numbers in the file" (
  span: Span,
  bags: Bags,
  outcome: Outcome,
  date: Date,
  last_number: Size,
  reach: Reach,
) with scenarios {
  cleanup = Cleanup {
    number: last_number,
    date,
    stretch: Stretch { bank: "north", span },
    bags,
    outcome,
  }

  book = Logbook { ..samples.north_book(span.to, [cleanup]), last_number }
  with_entries(["bank north 2000"], () => {
    for (arguments, new_entries) in [
      ("log", 0),
      ("status --date 9999-12-31", 0),
      ("status --fold {reach} --date 9999-12-31", 0),
      ("plan {reach} 1 --reach {reach} --date 9999-12-31", 0),
      ("cleanup north {span} 0 finished", 1),
      ("flood north", 1),
    ] {
      save_book(book)
      has_numbers_left = last_number + new_entries < (1 << 56)
      expect run_command(arguments).exit_code == if has_numbers_left { 0 } else { 1 }
    }
  })
}
