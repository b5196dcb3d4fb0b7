// Entering, listing and removing banks and cleanups.
import server/scenarios
import ./survey { Survey }
import ./testing/commands { expect_refusal, litter, set_today, with_entries }
import ./testing/samples { Walk }
import ./testing/scenes { Scene }

test "a new bank is shown with its length" with scenarios {
  with_entries([], () => {
    expect litter("bank north 2000") == "north runs from 0 to 2000 m."
  })
}

test "cleanups are numbered, and listed by date" with scenarios {
  with_entries(["bank north 2000"], () => {
    set_today("2026-06-01")
    expect litter("log") == "Nothing has been entered yet."
    _ = litter("cleanup North 900-200 7.5 unfinished")
    _ = litter("cleanup north 0-500 1 finished --date 2026-05-01")
    expect litter("log") == """
      Entry  Date        Stretch        What
          2  2026-05-01  north 0-500    1 bag, finished
          1  2026-06-01  north 200-900  7.5 bags, unfinished
      """
    expect litter("log --file other.json") == "Nothing has been entered yet."
  })
}

test "removing a mistake undoes all that came of it" with scenarios {
  with_entries(["bank north 2000"], () => {
    set_today("2026-06-01")
    _ = litter("cleanup north 0-1000 20 finished --date 2026-05-04")
    before = litter("status")
    _ = litter("bank nroth 900")
    _ = litter("cleanup north 500-900 200 finished")
    _ = litter("close nroth")
    expect_refusal("remove-bank nroth", "nroth has entries, which would have to be removed first")
    expect litter("remove 2") == "Removed entry 2: north 500-900 on 2026-06-01, 200 bags, finished."
    expect litter("remove 3").starts_with("Removed entry 3: all of nroth")
    expect litter("remove-bank nroth") == "Removed nroth."
    expect litter("status") == before
    expect litter("close north").starts_with("Entry 4:")
    expect_refusal("remove 2", "there's no entry with the number 2")
  })
}

test "entries that can't be right are refused" with scenarios {
  with_entries(["bank north 2000"], () => {
    set_today("2026-06-01")
    _ = litter("cleanup north 0-2000 9 finished")
    expect_refusal(
      "cleanup south 0-5 1 finished",
      "there's no bank called south; add it with: litter bank NAME METRES",
    )
    expect_refusal(
      "cleanup north 0-2001 1 finished",
      "north 0-2001 would be past the end of the bank, at 2000 m",
    )
    expect_refusal("bank NORTH 1999", "north 0-2000 would be past the end of the bank, at 1999 m")
    expect_refusal(
      "cleanup north 0-5 1 finished --date 2026-06-02",
      "a cleanup can't be on 2026-06-02, which is in the future",
    )
    expect_refusal(
      "cleanup north 0-5 92233720368547758 finished",
      "that's more bags than can be counted",
    )
  })
}

test "a cleanup says which of that day's entries it counts as later than" with scenarios {
  entries = [
    "bank north 2000",
    "bank south 1000",
    "cleanup north 999-1500 1 finished --date 2026-10-03",
    "cleanup north 0-1000 5 unfinished --date 2026-10-03",
    "cleanup north 1000-2000 7 unfinished --date 2026-10-03",
    "cleanup south 0-1000 4 unfinished --date 2026-10-03",
    "cleanup north 0-1000 3 unfinished --date 2026-10-02",
  ]

  with_entries(entries, () => {
    expect litter("cleanup north 0-1000 12 finished --date 2026-10-03") == """
      Entry 6: north 0-1000 on 2026-10-03, 12 bags, finished.
      It counts as later than entry 1: north 999-1500 on 2026-10-03, 1 bag, finished.
      It counts as later than entry 2: north 0-1000 on 2026-10-03, 5 bags, unfinished.
      """
  })
}

test "entering the later cleanup again puts a day's order right" with scenarios {
  first = "cleanup north 0-1000 12 finished --date 2026-10-03"
  second = "cleanup north 0-1000 5 unfinished --date 2026-10-03"
  with_entries(["bank north 1000", first, second], () => {
    before = litter("status")
    _ = litter("remove 1")
    expect litter(first).contains("It counts as later than entry 2: ")
    expect not litter("status").contains("unfinished")
    _ = litter("remove 2")
    expect litter(second).contains("It counts as later than entry 3: ")
    expect litter("status") == before
  })
}

test "we're told whenever the order of entry decides what a stretch looks like" (
  drawn: Scene,
  walk: Walk,
) with scenarios {
  scene = drawn.each_form()
  with_entries([], () => {
    new = walk.cleanup()
    output = scene.output("cleanup {new.stretch} {new.bags} {new.outcome.name}", walk.period)
    named = output.lines()[1..].map(line => {
      line.trim_prefix("It counts as later than entry ").cut(':').0.to_int()
        else panic("each further line names an entry")
    })

    // It names that day's cleanups on the same metres, and no others.
    book = scene.book()
    rivals = book.cleanups.filter(each => {
      (first, second) = (each.stretch.span, new.stretch.span)
      shared_metres = min(first.to, second.to) - max(first.from, second.from)
      each.date == new.date and each.stretch.bank == new.stretch.bank and shared_metres > 0
    })

    expect named == rivals.map(each => each.number)

    // Its order among the entries that it doesn't name makes no difference to any part's state.
    unnamed = book.cleanups.filter(each => not named.has(each.number))
    as_entered = Survey.of(Logbook { ..book, cleanups: book.cleanups + [new] }, new.date)
    moved_up = Survey.of(Logbook { ..book, cleanups: rivals + [new] + unnamed }, new.date)
    for at, part in as_entered.parts {
      if new.stretch.contains(part.stretch) {
        expect part.condition == moved_up.parts[at].condition
      }
    }
  })
}
