// What's known about each part of the bank on one day, worked out by replaying the logbook.
part survey_rules

import time { Date }
import ./logbook { Bank, Cleanup, Closure, Logbook }
import ./parts { Condition, Part }
import ./refill { Averages }
import ./shares { portions_of, share_report }
import ./stretches { Stretch }

pub data Survey {
  date: Date,
  parts: List<Part>,
  closures: List<Closure>,  // Those that are in force on the date.
  days_out: Size,           // On how many different days there has been a cleanup.
  first_day_out: Date?,     // The earliest of those.
  averages: Averages = Averages.new(),
}

// The bags that are thought to be on a part, or none if nobody has been there.
pub fn Survey.waiting(self, part: Part) -> F64? {
  if part.condition is :unknown { return none }
  part.density(@date, @averages) * part.metres()
}

// Entries that are dated after `date` play no part.
pub fn Survey.of(book: Logbook, date: Date) -> Survey {
  claim result.date == date
  claim every closure in book.closures {
    if closure.is_in_force(date) { result.closures.has(closure) }
  }

  claim every closure in result.closures {
    book.closures.has(closure) and closure.is_in_force(date)
  }

  // The first day out is that of the earliest cleanup so far.
  claim if result.first_day_out is some(day) {
    any cleanup in book.cleanups { cleanup.date == day }
  }

  claim every cleanup in book.cleanups {
    if cleanup.date <= date { result.first_day_out is some(day) and day <= cleanup.date }
  }

  // Each metre of each bank is in just one part, and no part is anywhere else.
  claim every bank in book.banks { covers(result.parts, bank) }
  claim if logbook.are_distinct(book.banks) { are_apart(result.parts) }
  claim every part in result.parts { book.has_bank_for(part.stretch) }

  // No cleanup so far has walked only some of a part.
  claim every part in result.parts {
    every cleanup in book.cleanups {
      not (cleanup.date <= date and part.stretch.straddles(cleanup.stretch))
    }
  }

  // No part is partly closed or flooded, so keeping off those parts gives up no open bank.
  claim every part in result.parts {
    every closure in result.closures { not part.stretch.straddles(closure.stretch()) }
  }

  // The parts' bags add up exactly to the bags reported.
  claim total_collected(result.parts)
    == total_reported(book.cleanups.filter(each => each.date <= date))

  // Bags stay where they were collected. The parts within any place have all the bags of the
  // cleanups within it, and no part has more than the cleanups that walked it reported.
  claim every place: Stretch {
    collected_within(result.parts, place)
      >= reported_within(book.cleanups.filter(each => each.date <= date), place)
  }

  claim every part in result.parts {
    part.collected.units
      <= reported_across(book.cleanups.filter(each => each.date <= date), part.stretch)
  }

  // A part is unknown exactly when no cleanup has covered any of it.
  claim every part in result.parts {
    (part.condition is :unknown) == every cleanup in book.cleanups {
      not (cleanup.date <= date and cleanup.stretch.overlaps(part.stretch))
    }
  }

  // A part only counts as cleared on a day when a crew finished all of it.
  claim every part in result.parts {
    if part.condition.last_cleared() is some(day) {
      day <= date and any cleanup in book.cleanups { clears(cleanup, part.stretch, day) }
    }
  }

  // It only counts as left unfinished on a day when a crew did that. So no part can miss its check
  // by seeming to have been visited later than it was.
  claim every part in result.parts {
    if part.condition is :unfinished(day, _) {
      day <= date and any cleanup in book.cleanups { leaves_unfinished(cleanup, part.stretch, day) }
    }
  }

  // No metre of a part has had a cleanup since its last visit, or a finished one since it was last
  // cleared.
  claim every part in result.parts {
    every cleanup in book.cleanups {
      if cleanup.date <= date and cleanup.stretch.overlaps(part.stretch) {
        is_as_recent_as(part.condition, cleanup)
      }
    }
  }

  // After an unfinished cleanup, no metre of it is cleared until a later crew finishes. On the same
  // day, that's one that was entered later.
  claim every part in result.parts {
    if part.condition is :cleared(day) { ends_finished(book.cleanups, part.stretch, day) }
  }

  cleanups = in_date_order(book.cleanups, date)

  // Sorting doesn't change the total. This step saves the prover a long search.
  prove total_reported(cleanups) == total_reported(book.cleanups.filter(each => each.date <= date))
  floods = book.closures.filter(each => each.cause is :flooded and each.first_day <= date)
  closures = book.closures.filter(each => each.is_in_force(date))
  named = cleanups.map(each => each.stretch) + (floods + closures).map(each => each.stretch())
  prove every cleanup in cleanups { named.has(cleanup.stretch) }
  prove every closure in closures { named.has(closure.stretch()) }
  days_out = Set.of(cleanups.map(each => each.date)).size
  first_day_out = cleanups.first()?.date
  var survey = Survey {
    date,
    parts: unvisited_parts(book, named),
    closures,
    days_out,
    first_day_out,
  }

  survey.replay(cleanups, floods)
  prove every part in survey.parts {
    every other in named { not part.stretch.straddles(other) }
  }

  prove every part in survey.parts {
    every cleanup in cleanups { not part.stretch.straddles(cleanup.stretch) }
  }

  prove every cleanup in book.cleanups {
    if cleanup.date <= date { cleanups.has(cleanup) }
  }

  prove every cleanup in cleanups { cleanup.date <= date and book.cleanups.has(cleanup) }
  proof days_end_alike(cleanups, book.cleanups, date)
  prove every part in survey.parts {
    if part.condition is :cleared(day) {
      day <= date and ends_finished(cleanups, part.stretch, day)
    }
  }

  survey
}

fn in_date_order(cleanups: [Cleanup], last_day: Date) -> List<Cleanup> {
  claim keeps_days(result, cleanups, last_day)

  cleanups.filter(each => each.date <= last_day).sorted_by(each => each.date)
}

fn Survey.replay(edit self, cleanups: [Cleanup], floods: [Closure]) {
  proved require every part in @parts { part.condition is :unknown }
  proved require every part in @parts {
    every cleanup in cleanups { not part.stretch.straddles(cleanup.stretch) }
  }

  proved require every later in 0..cleanups.size {
    every earlier in 0..later { cleanups[earlier].date <= cleanups[later].date }
  }

  claim total_collected(@parts) == total_collected(old @parts) + total_reported(cleanups)
  claim every part in @parts { agrees(part.condition, part.stretch, cleanups) }
  claim every part in @parts {
    if part.condition is :cleared(day) { ends_finished(cleanups, part.stretch, day) }
  }

  claim @parts.size == (old @parts).size
  claim every at, part in @parts {
    was = (old @parts)[at]
    part.stretch == was.stretch
      and part.collected.units <= was.collected.units + reported_across(cleanups, was.stretch)
  }

  claim every place: Stretch {
    collected_within(@parts, place) >= reported_within(cleanups, place)
  }

  var coming = floods.sorted_by(each => each.first_day).reversed()
  for at, cleanup in cleanups {
    invariant every part in @parts { agrees(part.condition, part.stretch, cleanups[..at]) }
    invariant every part in @parts {
      if part.condition is :cleared(day) { ends_finished(cleanups[..at], part.stretch, day) }
    }

    invariant @parts.size == (old @parts).size
    invariant every index, part in @parts {
      was = (old @parts)[index]
      part.stretch == was.stretch
        and part.collected.units
          <= was.collected.units + reported_across(cleanups[..at], was.stretch)
    }

    invariant every place: Stretch {
      collected_within(@parts, place) >= reported_within(cleanups[..at], place)
    }

    // Nobody cleans a flooded bank, so a cleanup on a flood's first day came before the flood.
    while coming.last() is some(flood) and flood.first_day < cleanup.date {
      @record_flood(flood)
      _ = coming.pop()
    }

    @record_cleanup(cleanup)
  }

  for flood in reverse coming { @record_flood(flood) }
}

fn unvisited_parts(book: Logbook, named: [Stretch]) -> List<Part> {
  claim every part in result { part.condition is :unknown and part.collected == 0 }
  claim every bank in book.banks { covers(result, bank) }
  claim if logbook.are_distinct(book.banks) { are_apart(result) }
  claim every part in result { book.has_bank_for(part.stretch) }
  claim every part in result {
    every other in named { not part.stretch.straddles(other) }
  }

  var parts = List<Part>()
  for at, bank in book.banks {
    invariant every part in parts {
      any done in book.banks[..at] { done.name == part.stretch.bank }
    }

    invariant every done in book.banks[..at] { covers(parts, done) }
    invariant if logbook.are_distinct(book.banks) { are_apart(parts) }

    parts.append(stretches.split(bank.whole(), named).map(stretch => Part { stretch }))
  }

  parts
}

fn Survey.record_flood(edit self, flood: Closure) {
  claim total_collected(@parts) == total_collected(old @parts)
  claim @parts.size == (old @parts).size
  claim every at, part in @parts {
    was = (old @parts)[at]
    part.stretch == was.stretch
      and part.condition == was.condition
      and part.collected == was.collected
  }

  claim every place: Stretch {
    collected_within(@parts, place) == collected_within(old @parts, place)
  }

  flooded = flood.stretch()
  last_day = flood.last_day else @date
  for edit part in @parts {
    if flooded.contains(part.stretch) { part.record_flood(flood.first_day, last_day) }
  }
}

fn Survey.record_cleanup(edit self, cleanup: Cleanup) {
  claim total_collected(@parts) == total_collected(old @parts) + cleanup.bags.units
  claim @parts.size == (old @parts).size
  claim every at, part in @parts {
    was = (old @parts)[at]
    is_walked = cleanup.stretch.contains(was.stretch)
    part.stretch == was.stretch
      and part.condition == if is_walked { was.condition.after(cleanup) } else { was.condition }
  }

  // The bags all go to parts that the crew walked.
  claim every at, part in @parts {
    gained = part.collected.units - (old @parts)[at].collected.units
    if cleanup.stretch.contains(part.stretch) {
      0 <= gained <= cleanup.bags.units
    } else {
      gained == 0
    }
  }

  claim every place: Stretch {
    gained = collected_within(@parts, place) - collected_within(old @parts, place)
    if place.contains(cleanup.stretch) { gained == cleanup.bags.units } else { gained >= 0 }
  }

  walked = positions_within(@parts, cleanup.stretch)

  // All the parts are judged by the averages from before this cleanup.
  portions = portions_of(@parts, walked, cleanup.date, @averages)
  (exact, rounded) = share_report(cleanup.bags, portions)
  for index, share in rounded {
    invariant every at, each in @parts {
      was = (old @parts)[at]
      each.stretch == was.stretch
        and each.condition
          == if walked[..index].has(at) { was.condition.after(cleanup) } else { was.condition }
    }

    // Rates go by the exact share, since a hundredth of a bag is a lot on a short part.
    visit = portions[index].visit(exact[index])
    @parts[walked[index]].record_cleanup(cleanup, share, visit, edit @averages)
  }
}

fn positions_within(parts: [Part], stretch: Stretch) -> List<Int> {
  claim every at in result { 0 <= at < parts.size }
  claim every at, part in parts { result.has(at) == stretch.contains(part.stretch) }

  var positions = List<Int>()
  for at, part in parts {
    if stretch.contains(part.stretch) { positions.push(at) }
  }

  positions
}
