// The command line as a whole. Each subject's tests have a file of their own, and the helpers that
// they share are in testing/.
import server/scenarios { run_command }
import ./stretches { Span }
import ./testing/commands { save_book, with_entries }
import ./testing/samples

test "a mistake in the command line exits with 2" with scenarios {
  arguments = each(
    "cleanup north 0-5 1",
    "cleanup north 5-5 1 finished",
    "cleanup north 0-5 -1 finished",
    "cleanup north 0-5 1.005 finished",
    "cleanup north 0-5 1 finished --date 2026-02-30",
    "bank south 0",
    "plan",
    "plan 4 0",
    "plan 4 --reach 0",
    "plan 4 --carry 0",
    "plan 4 --bags-each 0",
    "bank ' ' 100",
    "gate north -1 Weir",
    "gate north 5 ''",
    "gate north 5 ' Weir'",
    "gate north 5 2nd",
    "gate north 5 Hay-on-Wye",
    "gate north 5 'Mill\nBridge'",
    "remove-gate north 2nd",
  )

  with_entries(["bank north 2000"], () => { expect run_command(arguments).exit_code == 2 })
}

test "every command answers, however large the numbers in the file" (
  span: Span,
  bags: Bags,
  outcome: Outcome,
  date: Date,
  last_number: Size,
  reach: Reach,
) with scenarios {
  cleanup = Cleanup {
    number: last_number,
    date,
    stretch: Stretch { bank: "north", span },
    bags,
    outcome,
  }

  book = Logbook { ..samples.north_book(span.to, [cleanup]), last_number }
  with_entries(["bank north 2000"], () => {
    for (arguments, new_entries) in [
      ("log", 0),
      ("status --date 9999-12-31", 0),
      ("status --fold {reach} --date 9999-12-31", 0),
      ("plan {reach} 1 --reach {reach} --date 9999-12-31", 0),
      ("cleanup north {span} 0 finished", 1),
      ("flood north", 1),
    ] {
      save_book(book)
      has_numbers_left = last_number + new_entries < (1 << 56)
      expect run_command(arguments).exit_code == if has_numbers_left { 0 } else { 1 }
    }
  })
}
