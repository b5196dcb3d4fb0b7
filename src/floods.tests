// Entering and ending floods and closures, and the litter that a flood leaves.
import shlex
import time { Date }
import server/scenarios
import ./logbook { Closure }
import ./survey { Survey }
import ./testing/commands {
  expect_refusal, litter, saved_book, saved_text, set_today, with_entries,
}
import ./testing/logbook_model { Action }
import ./testing/samples { Mark, Notice, Period, Place, Walk, finished, flood, north }
import ./testing/surveys { estimates, expect_near, kilometre, measured_then, part_at }

test "floods and closures are shown while they last" with scenarios {
  with_entries(["bank north 2000"], () => {
    set_today("2026-06-01")
    _ = litter("cleanup north 0-2000 9 finished --date 2026-05-25")
    expect litter("flood north --date 2026-05-28") == """
      Entry 2: all of north from 2026-05-28, flooded until further notice.
      When it's over, run: litter end 2
      """
    _ = litter("close north 0-1000 --until 2026-07-31")
    expect litter("status").count("flooded until further notice (entry 2)") == 2
    expect litter("end 2") == "Entry 2: all of north from 2026-05-28, flooded until 2026-06-01."
    expect litter("status --date 2026-06-02").lines()[1..3] == [
      "north 0-1000     cleared  2026-05-25         ?    ~27.1       4.50  closed until 2026-07-31 (entry 3)",
      "north 1000-2000  cleared  2026-05-25         ?    ~27.1       4.50  1 flood since the last visit",
    ]
    expect litter("log") == """
      Entry  Date        Stretch       What
          1  2026-05-25  north 0-2000  9 bags, finished
          2  2026-05-28  all of north  flooded until 2026-06-01
          3  2026-06-01  north 0-1000  closed until 2026-07-31
      """
    expect_refusal("end 1", "there's no flood or closure with the number 1")
    expect_refusal(
      "end 3 --until 2026-05-31",
      "it begins on 2026-06-01, so its last day can't be 2026-05-31",
    )
    expect_refusal(
      "close north 0-2001",
      "north 0-2001 would be past the end of the bank, at 2000 m",
    )
  })
}

test "ending a flood that's already over doesn't bring it back" with scenarios {
  with_entries(["bank north 2000"], () => {
    entry = litter("flood north --date 2026-01-01 --until 2026-01-03")
    expect litter("end 1") == entry
    expect not litter("plan 4").contains("flooded")
  })
}

test "ending an entry only lifts it from tomorrow on" (notice: samples.Notice) with scenarios {
  with_entries(["bank north 2000"], () => {
    today = Date { year: 2026, month: 6, day: 1 }
    set_today("{today}")
    _ = litter("bank south 800")
    _ = litter(Action.notice(notice).arguments())
    _ = litter("end 1")
    saved = saved_book()
    for number in 0..365 {
      date = samples.day(number)
      expect saved.closures[0].is_in_force(date)
        == (notice.closure().is_in_force(date) and date <= today)
    }
  })
}

test "the hint for ending a flood names the file that it's in" with scenarios {
  entries = [
    "bank north 500 --file 'river wye.json'",
    "bank north 500 -f Wye_2-a.json",
    "bank north 500",
  ]
  with_entries(entries, () => {
    expect litter("flood north --date 2026-12-01 --file 'river wye.json'") == """
      Entry 1: all of north from 2026-12-01, flooded until further notice.
      When it's over, run: litter end 1 --file 'river wye.json'
      """
    expect litter("close north -f ./Wye_2-a.json").ends_with(" end 1 --file ./Wye_2-a.json")
    expect litter("close north --file litter.json").ends_with(" end 1 --file litter.json")
    expect litter("close north").ends_with(" end 2")
  })
}

// The first five need no quotes. A shell or the command line might take the rest to mean something.
const name_characters: [Str] = [
  "w", "7", ".", "_", "-", "=", " ", "'", "\"", "\\", "$", "*", ";", "#", "~", "@", "é", "\n",
]

type NameCharacter = Int where 0 <= it < 18
type NameStart = List<NameCharacter> where it.size <= 4

test "running the hint ends that closure, and no other" (start: NameStart, cause: logbook.Cause)
    with scenarios {
  with_entries(["bank north 500", "close north"], () => {
    name = "{start.map(at => name_characters[at]).join("")}wye.json"
    option = shlex.quote("--file={name}")
    usual = saved_text()
    _ = litter("bank north 500 {option}")
    entered = litter("{if cause is :flooded { "flood" } else { "close" }} north {option}")
    hint = entered.cut_text("run: litter ").1 else panic("it has no last day")
    _ = litter(hint)
    expect saved_text() == usual
    expect not litter("log {option}").contains("further notice")

    // A real shell does more to a bare word than this one does.
    is_plain = start.all(at => at <= 4)
    expect hint.ends_with(if is_plain { name } else { "wye.json'" })
  })
}

test "a flood leaves 30 days' litter, once however often it's reported" {
  var book = measured_then([])
  book.closures = [flood(14, 16, north(0, 700)), flood(14, 15, north(350, 700))]
  expect estimates(book, 21) == ["10.0 18.5", "10.0 18.5", "10.0 3.0"]
}

test "a flood's litter doesn't raise the ordinary rate, and is gone once it's cleared" {
  var book = measured_then([finished(19, kilometre, 50)])
  book.closures = [flood(16, 17, kilometre)]
  expect estimates(book, 26) == ["10.0 10.0"]
}

test "a closure leaves no litter of its own" {
  var book = measured_then([])
  book.closures = [Closure { ..flood(15, 30, north(0, 400)), cause: :closed }]
  expect estimates(book, 21) == ["10.0 4.0", "10.0 6.0"]
}

test "a flood that's reported on three days counts once, and a closure isn't a flood"
    with scenarios {
  entries = [
    "bank north 1400",
    "bank south 700",
    "cleanup north 0-1400 10 finished --date 2026-10-03",
    "cleanup south 0-700 7 finished --date 2026-10-03",
    "flood north 0-700 --date 2026-10-10 --until 2026-10-12",
    "flood north 0-700 --date 2026-10-11 --until 2026-10-12",
    "flood north --date 2026-10-13 --until 2026-10-13",
    "close south --date 2026-10-05 --until 2026-10-10",
    "flood south --date 2026-10-10 --until 2026-10-10",
    "flood south --date 2026-10-12 --until 2026-10-12",
  ]

  with_entries(entries, () => {
    expect litter("status --date 2026-10-24") == """
      Stretch         State    Last cleared  Refill  Waiting  Collected  Notes
      north 0-700     cleared  2026-10-03         ?    ~25.5       5.00  1 flood since the last visit
      north 700-1400  cleared  2026-10-03         ?    ~25.5       5.00  1 flood since the last visit
      south 0-700     cleared  2026-10-03         ?    ~40.5       7.00  2 floods since the last visit

      Collected up to 2026-10-24: 17 bags.
      Refill is in bags per km per week. ~ marks a guess, until a part is cleared twice.
      """
  })
}

// Unlike estimate_model.tests, this doesn't depend on how the estimates are worked out.
test "a new flood never leaves bank looking cleaner" (
  walks: List<Walk>,
  notices: List<Notice>,
  period: Period,
  place: Place,
) {
  notice = Notice { cause: :closed, place, is_whole_bank: false, first: period, periods: none }
  var book = samples.generated_book(walks, notices + [notice])
  closed = Survey.of(book, samples.start_of(period))
  book.closures[notices.size].cause = :flooded
  flooded = Survey.of(book, samples.start_of(period))
  expect flooded.parts.size == closed.parts.size
  for at, part in flooded.parts {
    dry = closed.parts[at]
    expect (part.stretch, part.condition, part.collected)
      == (dry.stretch, dry.condition, dry.collected)
    expect (flooded.waiting(part) else 0.0) >= (closed.waiting(dry) else 0.0)
  }
}

// Another report of a flood, on those of its cells and days that are in these ranges.
data Echo { first_mark: Mark, last_mark: Mark, first_day: Period, last_day: Period }

fn Echo.of(self, flood: Notice) -> Notice {
  low = min(flood.place.first, flood.place.last)
  high = max(flood.place.first, flood.place.last)
  end = flood.first + (flood.periods else 5)
  first = @first_day.clamp(flood.first, end)
  Notice {
    cause: :flooded,
    place: Place {
      ..flood.place,
      first: @first_mark.clamp(low, high),
      last: @last_mark.clamp(low, high),
    },
    is_whole_bank: false,
    first,
    periods: @last_day.clamp(first, end) - first,
  }
}

test "reporting a flood again, on bank and days that it already covers, adds no litter" (
  walks: List<Walk>,
  others: samples.Notices,
  drawn: Notice,
  echoes: List<Echo>,
) {
  flood = Notice { ..drawn, cause: :flooded }
  reports: List<Notice> = others + [flood]
  repeats = echoes.map(echo => echo.of(flood))
  period_days = each(1, 28)
  date = samples.start_of(5, period_days)
  once = Survey.of(samples.generated_book(walks, reports, period_days: period_days), date)
  for notices in [reports + repeats, repeats + reports] {
    again = Survey.of(samples.generated_book(walks, notices, period_days: period_days), date)
    for part in again.parts {
      was = part_at(once, part.stretch)
      expect part.floods == was.floods
      expect_near(part.density(date, again.averages), was.density(date, once.averages))
    }
  }
}
