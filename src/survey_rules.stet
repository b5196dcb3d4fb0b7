// The terms that the claims about a survey use. None of this is in the built program.
part of survey

spec fn total_collected(parts: [Part]) -> Int { parts.sum(part => part.collected.units) }
spec fn total_reported(cleanups: [Cleanup]) -> Int { cleanups.sum(cleanup => cleanup.bags.units) }

spec fn collected_within(parts: [Part], place: Stretch) -> Int {
  parts.sum(part => if place.contains(part.stretch) { part.collected.units } else { 0 })
}

spec fn reported_within(cleanups: [Cleanup], place: Stretch) -> Int {
  cleanups.sum(cleanup => if place.contains(cleanup.stretch) { cleanup.bags.units } else { 0 })
}

// The bags of the cleanups that walked all of a place.
spec fn reported_across(cleanups: [Cleanup], place: Stretch) -> Int {
  cleanups.sum(cleanup => if cleanup.stretch.contains(place) { cleanup.bags.units } else { 0 })
}

spec fn clears(cleanup: Cleanup, stretch: Stretch, day: Date) -> Bool {
  cleanup.outcome is :finished and cleanup.date == day and cleanup.stretch.contains(stretch)
}

spec fn leaves_unfinished(cleanup: Cleanup, stretch: Stretch, day: Date) -> Bool {
  cleanup.outcome is :unfinished and cleanup.date == day and cleanup.stretch.contains(stretch)
}

spec fn is_as_recent_as(condition: Condition, cleanup: Cleanup) -> Bool {
  match condition {
    :unknown => false
    :cleared(day) => cleanup.date <= day
    :unfinished(day, last_cleared) => cleanup.date <= day
      and (cleanup.outcome is :unfinished
        or (last_cleared is some(cleared) and cleanup.date <= cleared))
  }
}

spec fn comes_before(cleanups: [Cleanup], first: Cleanup, second: Cleanup) -> Bool {
  opaque
  any later in 0..cleanups.size {
    cleanups[later] == second and any earlier in 0..later { cleanups[earlier] == first }
  }
}

// Whether each crew that left some of a stretch unfinished that day was followed by one that
// finished all of it.
spec fn ends_finished(cleanups: [Cleanup], stretch: Stretch, day: Date) -> Bool {
  opaque
  every cleanup in cleanups {
    if cleanup.outcome is :unfinished
        and cleanup.date == day
        and cleanup.stretch.overlaps(stretch) {
      any next in cleanups {
        clears(next, stretch, day) and comes_before(cleanups, cleanup, next)
      }
    }
  }
}

spec fn are_apart(parts: [Part]) -> Bool {
  every later in 0..parts.size {
    every earlier in 0..later { not parts[earlier].stretch.overlaps(parts[later].stretch) }
  }
}

spec fn covers(parts: [Part], bank: Bank) -> Bool {
  every metre in 0..bank.length {
    any part in parts { part.stretch.holds(bank.name, metre) }
  }
}

// Whether `ordered` has just the cleanups up to the last day, with each day's in the same order.
spec fn keeps_days(ordered: [Cleanup], cleanups: [Cleanup], last_day: Date) -> Bool {
  opaque
  has_all = every each in cleanups { each.date > last_day or ordered.has(each) }
  has_no_others = every each in ordered { each.date <= last_day and cleanups.has(each) }
  has_all and has_no_others and every first in ordered {
    every second in ordered {
      if first.date == second.date and comes_before(ordered, first, second) {
        comes_before(cleanups, first, second)
      }
    }
  }
}

proof fn days_end_alike(ordered: [Cleanup], cleanups: [Cleanup], last_day: Date) {
  require keeps_days(ordered, cleanups, last_day)
  claim every stretch: Stretch {
    every day: Date {
      if day <= last_day and ends_finished(ordered, stretch, day) {
        ends_finished(cleanups, stretch, day)
      }
    }
  }
}

// Whether a part's condition is borne out by the cleanups.
spec fn agrees(condition: Condition, stretch: Stretch, cleanups: [Cleanup]) -> Bool {
  is_visited = any cleanup in cleanups { cleanup.stretch.contains(stretch) }
  was_cleared = if condition.last_cleared() is some(day) {
    any cleanup in cleanups { clears(cleanup, stretch, day) }
  } else {
    true
  }

  was_left = if condition is :unfinished(day, _) {
    any cleanup in cleanups { leaves_unfinished(cleanup, stretch, day) }
  } else {
    true
  }

  is_latest = every cleanup in cleanups {
    if cleanup.stretch.contains(stretch) { is_as_recent_as(condition, cleanup) }
  }

  (condition is not :unknown) == is_visited and was_cleared and was_left and is_latest
}
