// The terms that the claims about a plan use. None of this is in the built program.
part of plans

spec fn are_apart(outings: [Outing]) -> Bool {
  every later in 0..outings.size {
    every earlier in 0..later {
      not outings[later].route.stretch.overlaps(outings[earlier].route.stretch)
    }
  }
}

// Whether the load that's expected on an outing is at most what its own crew can fill, plus the
// litter on one metre of the walk.
spec fn fits_crew(outing: Outing, crews: Crews, survey: Survey) -> Bool {
  size = crews.sizes.get(outing.crew) else return false
  capacity = Capacity { bags: F64(size) * crews.bags_each, metres: crews.reach }
  has_amounts = routes.is_amount(capacity.bags)
    and every part in survey.parts { routes.is_amount(part.density(survey.date, survey.averages)) }
  not has_amounts or any part in survey.parts {
    outing.route.stretch.overlaps(part.stretch)
      and routes.fits(outing.route.tally.load, capacity, part.density(survey.date, survey.averages))
  }
}

// The 90 is from README.md. This doesn't use lately_days or last_visit, so a slip in those is
// caught.
spec fn is_overdue(part: Part, date: Date) -> Bool {
  match part.condition {
    :unknown => true
    :cleared(day) | :unfinished(day, _) => time.days_between(day, date) >= 90
  }
}

// Whether any open metre with a way in is overdue.
spec fn has_overdue(survey: Survey, book: Logbook, no_way_in: [Stretch]) -> Bool {
  any part in survey.parts {
    is_overdue(part, survey.date) and is_open(part.stretch, book, survey.date) and any metre: Int {
      part.stretch.holds(part.stretch.bank, metre)
        and not is_listed(no_way_in, part.stretch.bank, metre)
    }
  }
}

spec fn meets_overdue(stretch: Stretch, survey: Survey) -> Bool {
  any part in survey.parts {
    is_overdue(part, survey.date) and stretch.overlaps(part.stretch)
  }
}

spec fn is_given_out(outings: [Outing], bank: Text, metre: Int) -> Bool {
  any outing in outings { outing.route.stretch.holds(bank, metre) }
}

// Unvisited bank has been unseen for a year, and since every cleanup anywhere.
spec fn is_unseen_for(part: Part, days: Int, book: Logbook, date: Date) -> Bool {
  match part.condition {
    :unknown => days <= 365
      or any cleanup in book.cleanups { time.days_between(cleanup.date, date) >= days }
    :cleared(day) | :unfinished(day, _) => time.days_between(day, date) >= days
  }
}

// Whether a check has some bank that's been unseen for as long as any that's over a year unseen,
// open and not given out, and has a way in.
spec fn passes_none_over(
  check: Stretch,
  earlier: [Outing],
  survey: Survey,
  book: Logbook,
  no_way_in: [Stretch],
) -> Bool {
  every part in survey.parts {
    every metre: Int {
      every days: Int {
        is_left = part.stretch.holds(part.stretch.bank, metre)
          and is_open(part.stretch, book, survey.date)
          and not is_listed(no_way_in, part.stretch.bank, metre)
          and not is_given_out(earlier, part.stretch.bank, metre)
        if is_left and days > 365 and is_unseen_for(part, days, book, survey.date) {
          any checked in survey.parts {
            check.overlaps(checked.stretch) and is_unseen_for(checked, days, book, survey.date)
          }
        }
      }
    }
  }
}

spec fn meets_longest_unseen(check: Stretch, free: [Piece]) -> Bool {
  every piece in free {
    if piece.days_neglected > 365 { free_bank.meets_at_least(check, free, piece.days_neglected) }
  }
}

proof fn longest_passes_none_over(
  check: Stretch,
  earlier: [Outing],
  free: [Piece],
  survey: Survey,
  book: Logbook,
  no_way_in: [Stretch],
) {
  require meets_longest_unseen(check, free)
  require every piece in free { is_surveyed(piece, survey) }
  require every part in survey.parts {
    if is_overdue(part, survey.date) and is_open(part.stretch, book, survey.date) {
      is_accounted_for(
        part.stretch,
        days_neglected(part.condition, survey),
        earlier,
        free,
        no_way_in,
      )
    }
  }

  require if survey.first_day_out is some(day) {
    any cleanup in book.cleanups { cleanup.date == day }
  }

  require every cleanup in book.cleanups {
    if cleanup.date <= survey.date { survey.first_day_out is some(day) and day <= cleanup.date }
  }

  claim passes_none_over(check, earlier, survey, book, no_way_in)
}

spec fn has_outing(outings: [Outing], crew: Int) -> Bool {
  any outing in outings { outing.crew == crew }
}

// Whether each metre of a stretch has no way in, is in an outing, or is still free and marked as
// that many days unseen.
spec fn is_accounted_for(
  stretch: Stretch,
  days: Int,
  outings: [Outing],
  free: [Piece],
  no_way_in: [Stretch],
) -> Bool {
  every metre: Int {
    if stretch.holds(stretch.bank, metre) {
      is_listed(no_way_in, stretch.bank, metre)
        or is_given_out(outings, stretch.bank, metre)
        or is_free(free, stretch.bank, metre, days)
    }
  }
}

spec fn is_free(free: [Piece], bank: Text, metre: Int, days_unseen: Int) -> Bool {
  any piece in free {
    piece.days_neglected > 0
      and piece.days_neglected == days_unseen
      and piece.stretch.holds(bank, metre)
  }
}

// Whether one entrance serves all of each walk that these pieces allow.
spec fn are_served(pieces: [Piece], ways: Access) -> Bool {
  every walk: Stretch {
    if free_bank.stays_served(walk, pieces) {
      any entrance in ways.entrances { entrance.served.contains(walk) }
    }
  }
}

spec fn admits_unknown(route: Route, survey: Survey) -> Bool {
  route.tally.unvisited_metres == route.tally.metres or any part in survey.parts {
    part.condition is not :unknown and route.stretch.overlaps(part.stretch)
  }
}

// Whether a piece is all or some of a part, and says the same of it.
spec fn is_surveyed(piece: Piece, survey: Survey) -> Bool {
  any part in survey.parts {
    part.stretch.contains(piece.stretch)
      and identical(piece.density, part.density(survey.date, survey.averages))
      and piece.is_visited == (part.condition is not :unknown)
      and piece.is_unfinished == (part.condition is :unfinished(_, _))
      and piece.days_neglected == days_neglected(part.condition, survey)
  }
}
