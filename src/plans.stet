// Gives each of the next crews an outing.
part plan_rules

import time { Date }
import ./access { Access, Carry, is_listed, is_open, is_way_in }
import ./free_bank { Piece }
import ./logbook { Closure, Gate, Logbook }
import ./parts { Condition, Part }
import ./routes { Capacity, Goal, Reach, Route, thousandths }
import ./stretches { Stretch }
import ./survey { Survey }

pub type Volunteers = Int where it >= 1, "must be at least 1 volunteer"

pub const usual_carry = 750

pub data Crews {
  sizes: List<Volunteers>,
  bags_each: F64,  // What one volunteer can fill.
  reach: Reach,
  carry: Carry = usual_carry,
}

fn Crews.capacity(self, crew: Int) -> Capacity {
  Capacity { bags: F64(@sizes[crew]) * @bags_each, metres: @reach }
}

pub data Outing {
  crew: Int,  // Its position among the crews.
  goal: Goal,
  route: Route,
  gate: Gate?,  // It's none on a bank with no gates.
}

// Whether the crew should find at least a bag more than it can fill, on the bank that's been
// visited.
pub fn Outing.overfills(self, crews: Crews) -> Bool {
  thousandths(@route.tally.bags - crews.capacity(@crew).bags) >= thousandths(1.0)
}

// A place for anyone who has time.
pub data SpareCheck {
  stretch: Stretch,
  gate: Gate?,  // It's none on a bank with no gates.
}

pub data Plan {
  date: Date,
  outings: List<Outing>,     // A crew has none if there's nothing left that's worth its trip.
  spare_check: SpareCheck?,  // There's only one if no crew is sent on a check.
  no_way_in: List<Stretch>,  // The open bank that no gate serves.
  closures: List<Closure>,   // Those that it had to keep off.
}

// The largest crew chooses first, and each takes the best of what's left. The smallest go on
// checks, since they give up the fewest bags by it.
pub fn plan(book: Logbook, date: Date, crews: Crews) -> Plan {
  spec known = Survey.of(book, date)
  claim every outing in result.outings { is_open(outing.route.stretch, book, date) }
  claim if result.spare_check is some(spare) { is_open(spare.stretch, book, date) }
  claim every outing in result.outings { outing.route.stretch.span.length() <= crews.reach }
  claim every outing in result.outings { fits_crew(outing, crews, known) }
  claim are_apart(result.outings)
  claim if result.spare_check is some(spare) {
    spare.stretch.span.length() <= crews.reach
      and every outing in result.outings { not spare.stretch.overlaps(outing.route.stretch) }
  }

  // On a bank with gates, everyone is given the nearest that serves all of their stretch.
  claim every outing in result.outings {
    is_way_in(outing.gate, outing.route.stretch, book, date, crews.carry)
  }

  claim if result.spare_check is some(spare) {
    is_way_in(spare.gate, spare.stretch, book, date, crews.carry)
  }

  // The claims below leave out the bank that's listed, so this says exactly what that is.
  claim access.lists_unserved(result.no_way_in, book, date, crews.carry)

  // While any open bank is overdue, a crew is sent to some. If a lone crew isn't, some is named for
  // anyone who has time.
  claim if crews.sizes.size > 0 and has_overdue(known, book, result.no_way_in) {
    is_named = crews.sizes.size == 1
      and result.spare_check is some(spare)
      and meets_overdue(spare.stretch, known)
    is_named or any outing in result.outings { meets_overdue(outing.route.stretch, known) }
  }

  // No open bank is passed over for ever. Once any is over a year unseen, no check can go just to
  // bank that's been seen since, unless a crew that chose earlier has it.
  claim every at, outing in result.outings {
    if outing.goal is :check {
      passes_none_over(outing.route.stretch, result.outings[..at], known, book, result.no_way_in)
    }
  }

  claim if result.spare_check is some(spare) {
    passes_none_over(spare.stretch, result.outings, known, book, result.no_way_in)
  }

  // No crew stays at home while a metre of open, overdue bank has nobody going to it.
  claim every part in known.parts {
    every metre: Int {
      is_missed = part.stretch.holds(part.stretch.bank, metre)
        and not is_listed(result.no_way_in, part.stretch.bank, metre)
        and not is_given_out(result.outings, part.stretch.bank, metre)
      if is_missed and is_overdue(part, date) and is_open(part.stretch, book, date) {
        every crew in 0..crews.sizes.size { has_outing(result.outings, crew) }
      }
    }
  }

  // An outing that's all on unknown bank is tallied as that, so it's printed with no figure.
  claim every outing in result.outings { admits_unknown(outing.route, known) }

  survey = Survey.of(book, date)
  largest_first = List.filled_by(crews.sizes.size, at => at).sorted_by(at => -crews.sizes[at])
  prove every crew in 0..crews.sizes.size { largest_first.has(crew) }
  collectors = crews.sizes.size - checks_due(crews.sizes.size, survey.days_out)
  ways = Access.of(book, date, crews.carry)
  var free = served_pieces(survey, ways), outings = List<Outing>()
  spec is_due = free_bank.has_neglect(free)
  prove every part in survey.parts {
    if is_overdue(part, date) and is_open(part.stretch, book, date) {
      is_accounted_for(
        part.stretch,
        days_neglected(part.condition, survey),
        outings,
        free,
        ways.no_way_in,
      )
    }
  }

  prove if has_overdue(survey, book, ways.no_way_in) { is_due }

  for rank, crew in largest_first {
    invariant every closure in survey.closures { free_bank.avoids(free, closure.stretch()) }
    invariant every outing in outings {
      stretch = outing.route.stretch
      is_open(stretch, book, date)
        and stretch.span.length() <= crews.reach
        and free_bank.avoids(free, stretch)
    }

    invariant are_served(free, ways)
    invariant every outing in outings {
      is_way_in(outing.gate, outing.route.stretch, book, date, crews.carry)
    }

    invariant every piece in free { is_surveyed(piece, survey) }
    invariant every outing in outings { fits_crew(outing, crews, survey) }
    invariant if is_due {
      (rank <= collectors and free_bank.has_neglect(free))
        or any outing in outings { meets_overdue(outing.route.stretch, survey) }
    }

    // A check is judged by what was free when its crew chose, so later crews can't spoil it.
    invariant every at, outing in outings {
      if outing.goal is :check {
        passes_none_over(outing.route.stretch, outings[..at], survey, book, ways.no_way_in)
      }
    }

    invariant every part in survey.parts {
      if is_overdue(part, date) and is_open(part.stretch, book, date) {
        is_accounted_for(
          part.stretch,
          days_neglected(part.condition, survey),
          outings,
          free,
          ways.no_way_in,
        )
      }
    }

    invariant if free_bank.has_neglect(free) {
      every done in largest_first[..rank] { has_outing(outings, done) }
    }

    wanted: Goal = if rank < collectors { :collect } else { :check }
    (goal, route) = choose(free, crews.capacity(crew), wanted) else continue
    prove if free_bank.meets_neglect(route.stretch, free) { meets_overdue(route.stretch, survey) }
    if goal is :check {
      proof longest_passes_none_over(route.stretch, outings, free, survey, book, ways.no_way_in)
    }

    free = free_bank.without(free, route.stretch)
    outings.push(Outing { crew, goal, route, gate: ways.gate_for(route.stretch) })
  }

  prove if free_bank.has_neglect(free) {
    every crew in 0..crews.sizes.size { largest_first.has(crew) and has_outing(outings, crew) }
  }

  var spare_check: SpareCheck? = none
  if largest_first.last() is some(smallest) and not outings.any(each => each.goal is :check) {
    if best_check(free, crews.capacity(smallest))?.stretch is some(stretch) {
      spare_check = SpareCheck { stretch, gate: ways.gate_for(stretch) }
      proof longest_passes_none_over(stretch, outings, free, survey, book, ways.no_way_in)
    }
  }

  Plan { date, outings, spare_check, no_way_in: ways.no_way_in, closures: survey.closures }
}

// One crew in three goes on a check, and at least one of two. A lone crew goes every third time.
fn checks_due(crews: Size, days_out: Size) -> Int {
  match crews {
    1 => if days_out % 3 == 2 { 1 } else { 0 }
    2 => 1
    else => crews / 3
  }
}

// A crew that would come back less than a third full goes on a check instead, if that promises
// more.
fn choose(free: [Piece], capacity: Capacity, wanted: Goal) -> (Goal, Route)? {
  claim if result is some((_, route)) { routes.is_allowed(route, free, capacity) }
  claim if result is some((_, route)) { free_bank.stays_served(route.stretch, free) }
  claim if result is some((_, route)) { routes.is_sized(route, free, capacity) }
  claim if result is some((_, route)) { routes.admits_unknown(route, free) }
  claim if free_bank.has_neglect(free) {
    result is some((goal, _)) and (wanted is :collect or goal is :check)
  }

  claim if result is some((:check, route)) { free_bank.meets_neglect(route.stretch, free) }
  claim if result is some((:check, route)) { meets_longest_unseen(route.stretch, free) }

  fullest = best_collection(free, capacity) else return (:check, try best_check(free, capacity))
  is_a_third_full = thousandths(fullest.tally.bags) >= thousandths(capacity.bags / 3.0)
  if wanted is :collect and is_a_third_full { return (:collect, fullest) }
  check = best_check(free, capacity) else return (:collect, fullest)
  is_worthwhile =
    wanted is :check or thousandths(check.tally.load) > thousandths(fullest.tally.load)
  if is_worthwhile { (:check, check) } else { (:collect, fullest) }
}

const bags_worth_a_trip = 0.5

fn best_collection(free: [Piece], capacity: Capacity) -> Route? {
  route = try routes.best(free, capacity, :collect)
  enough = min(bags_worth_a_trip, capacity.bags / 2.0)
  if thousandths(route.tally.bags) >= thousandths(enough) { route } else { none }
}

// A long walk outweighs a short one, however long that has waited. So once any bank is over a year
// unseen, a check has to include some of the longest unseen.
fn best_check(free: [Piece], capacity: Capacity) -> Route? {
  claim (result is not none) == free_bank.has_neglect(free)
  claim if result is some(route) {
    routes.is_allowed(route, free, capacity)
      and free_bank.stays_served(route.stretch, free)
      and routes.is_sized(route, free, capacity)
      and routes.admits_unknown(route, free)
  }

  claim if result is some(route) {
    free_bank.meets_neglect(route.stretch, free) and meets_longest_unseen(route.stretch, free)
  }

  route = try routes.best(free, capacity, :check)
  if route.tally.neglect <= 0 { return none }
  longest = try free.map(piece => piece.days_neglected).max()
  if longest <= year_days or route.tally.worst_days >= longest { return route }
  routes.best(free, capacity, :check, least_days: longest)
}

const lately_days = 90
const year_days = 365

// The days since anyone looked, or 0 if that was lately. Unvisited bank counts as a year, or as old
// as the records if that's more. If it always came first, nobody on a long river would ever go back
// to a place that was once found clean.
fn days_neglected(condition: Condition, survey: Survey) -> Size {
  last_visit = condition.last_visit() else {
    days_of_records = time.days_between(survey.first_day_out else survey.date, survey.date)
    return max(year_days, days_of_records)
  }

  days = time.days_between(last_visit, survey.date)
  if days >= lately_days { days } else { 0 }
}

// The open bank that crews can get to.
fn served_pieces(survey: Survey, ways: Access) -> List<Piece> {
  claim every closure in survey.closures { free_bank.avoids(result, closure.stretch()) }
  claim every piece in result { is_surveyed(piece, survey) }
  claim are_served(result, ways)
  claim every part in survey.parts {
    every metre: Int {
      bank = part.stretch.bank
      is_closed = any closure in survey.closures { closure.stretch().overlaps(part.stretch) }
      is_served = part.stretch.holds(bank, metre) and access.is_entered(ways.entrances, bank, metre)
      if is_overdue(part, survey.date) and is_served and not is_closed {
        is_free(result, bank, metre, days_neglected(part.condition, survey))
      }
    }
  }

  free_bank.only_served(open_pieces(survey), ways.entrances.map(each => each.served))
}

fn open_pieces(survey: Survey) -> List<Piece> {
  claim every closure in survey.closures { free_bank.avoids(result, closure.stretch()) }
  claim every piece in result { is_surveyed(piece, survey) }
  claim every part in survey.parts {
    is_closed = any closure in survey.closures { closure.stretch().overlaps(part.stretch) }
    if is_overdue(part, survey.date) and not is_closed {
      any piece in result {
        piece.stretch == part.stretch
          and piece.days_neglected > 0
          and piece.days_neglected == days_neglected(part.condition, survey)
      }
    }
  }

  var pieces = List<Piece>()
  for part in survey.parts {
    if survey.closures.any(closure => closure.stretch().overlaps(part.stretch)) { continue }
    pieces.push(Piece {
      stretch: part.stretch,
      density: part.density(survey.date, survey.averages),
      is_visited: part.condition is not :unknown,
      is_unfinished: part.condition is :unfinished(_, _),
      days_neglected: days_neglected(part.condition, survey),
    })
  }

  pieces
}
