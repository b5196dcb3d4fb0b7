// Saving the logbook, and what happens when its file is damaged.
import server/scenarios { check_all_or_nothing, check_concurrent, run_command }
import ./logbook { Bank }
import ./testing/commands {
  edit_by_hand, expect_damage, expect_refusal, litter, save_text, saved_book, with_entries,
}
import ./testing/logbook_model { Actions }

test "each command saves its own change, and nothing else" (actions: Actions) with scenarios {
  set_time_limit(120s)
  with_entries(["bank north 2000"], () => {
    _ = litter("bank south 800")
    var model = Logbook {
      banks: [Bank { name: "north", length: 2000 }, Bank { name: "south", length: 800 }],
    }

    for action in actions {
      changed = action.applied_to(model)
      expect run_command(action.arguments()).exit_code == if changed is none { 1 } else { 0 }
      if changed is some(book) { model = book }
      expect saved_book() == model
    }

    listed = litter("log").lines().filter_map(line => line.trim().cut(' ').0.to_int())
    entered = model.cleanups.map(each => each.number) + model.closures.map(each => each.number)
    expect listed.sorted() == entered.sorted()
  })
}

table Concurrent | arguments: Str {
  shorten        | "bank north 100"
  cleanup        | "cleanup north 0-500 4 finished"
  flood          | "flood north"
  close          | "close north 0-500"
  end            | "end 1"
  remove         | "remove 1"
  remove_bank    | "remove-bank north"
  gate           | "gate north 500 Weir"
  log            | "log"
}

test "two commands at once act as if one ran after the other" (
  first: Concurrent,
  second: Concurrent,
) with scenarios {
  set_time_limit(120s)
  with_entries(["bank north 2000"], () => {
    _ = litter("flood north 0-50")
    check_concurrent(first.arguments, second.arguments)
  })
}

test "whatever fails, a change is saved whole or not at all" with scenarios {
  set_time_limit(120s)
  arguments = each(
    "cleanup north 0-500 4 finished",
    "flood north",
    "close north 0-500",
    "end 1",
    "remove 1",
    "bank north 100",
    "remove-bank south",
  )

  with_entries(["bank north 2000"], () => {
    _ = litter("bank south 300")
    _ = litter("flood north 0-50")
    check_all_or_nothing(arguments, reads: ["log", "status"])
  })
}

test "whatever fails, a change to the gates is saved whole or not at all" with scenarios {
  set_time_limit(120s)
  arguments = each("gate north 0 Ford", "gate north 0 Weir", "remove-gate north Weir")
  with_entries(["bank north 900", "flood north 0-50", "gate north 50 Weir"], () => {
    check_all_or_nothing(arguments, reads: ["log", "gates"])
  })
}

test "whatever fails, the first save leaves a whole file or none" with scenarios {
  with_entries([], () => check_all_or_nothing("bank north 9", reads: ["status"]))
}

test "a damaged file is reported, and isn't overwritten" with scenarios {
  contents = each("", "\{", `{"banks":[{"name":"a","length":5},{"name":"A","length":5}]}`)
  with_entries(["bank north 2000"], () => {
    save_text(contents)
    expect_damage(each("log", "bank south 5"))
  })
}

test "an edit by hand can't give two entries one number" with scenarios {
  (was, now) = each((`"number": 2`, `"number": 1`), (`"last_number": 2`, `"last_number": 1`))
  with_entries(["bank north 2000"], () => {
    _ = litter("cleanup north 0-500 4 finished")
    _ = litter("close north")
    edit_by_hand(was, now)
    expect_damage("remove 1", "is there twice, or is above")
  })
}

test "a file with no number left for an entry is reported" with scenarios {
  with_entries(["bank north 2000"], () => {
    save_text(`{"banks":[{"name":"a","length":5}],"last_number":72057594037927936}`)
    expect_refusal(
      "close a",
      "litter.json is damaged, and was left as it is: last_number is too large",
    )
  })
}

test "an edit by hand can't put an entry off its bank" with scenarios {
  (was, now) = each(
    (`"bank": "north"`, `"bank": "North"`),
    (`"bank": "south"`, `"bank": "South"`),
    ("0-500", "0-2001"),
  )
  with_entries(["bank north 2000"], () => {
    _ = litter("bank south 300")
    _ = litter("cleanup north 0-500 4 finished")
    _ = litter("close south")
    edit_by_hand(was, now)
    expect_damage(each("status", "plan 4"))
  })
}

const range_written_backward = `{"banks": [{"name": "north", "length": 2000}], "cleanups": [{"number": 1, "date": "2026-11-07", "stretch": {"bank": "north", "span": "900-200"}, "bags": 7.5, "outcome": "unfinished"}, {"number": 2, "date": "2026-10-03", "stretch": {"bank": "north", "span": "0-500"}, "bags": 1, "outcome": "finished"}], "closures": [{"number": 3, "cause": "flooded", "bank": "north", "first_day": "2026-10-10", "last_day": "2026-10-12"}, {"number": 4, "cause": "closed", "bank": "north", "span": "0-400", "first_day": "2026-11-07"}], "last_number": 4, "gates": [{"bank": "north", "metre": 900, "name": "Weir"}]}`

test "a range in the file may be either way round" with scenarios {
  with_entries([], () => {
    save_text(range_written_backward)
    expect litter("log") == """
      Entry  Date        Stretch        What
          2  2026-10-03  north 0-500    1 bag, finished
          3  2026-10-10  all of north   flooded until 2026-10-12
          1  2026-11-07  north 200-900  7.5 bags, unfinished
          4  2026-11-07  north 0-400    closed until further notice
      """
    expect litter("end 3") == "Entry 3: all of north from 2026-10-10, flooded until 2026-10-12."
    expect litter("remove 1")
      == "Removed entry 1: north 200-900 on 2026-11-07, 7.5 bags, unfinished."
  })
}

test "a range in the file can't name a gate" with scenarios {
  with_entries([], () => {
    save_text(range_written_backward)
    edit_by_hand("900-200", "200-Weir")
    expect_damage("log", "must be two different distances in metres")
  })
}
