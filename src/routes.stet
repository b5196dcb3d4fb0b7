// Finds the best unbroken walk for one crew, over the bank that's still free.
part route_rules

import ./free_bank {
  Piece, avoids, cut_at_ends, has_at_least, meets_at_least, meets_neglect, stays_served,
}
import ./stretches { Span, Stretch }

pub type Reach = Int where it >= 1, "must be at least 1 metre"

// The most that a crew can do in one outing.
pub data Capacity { bags: F64, metres: Reach }

// What a crew should find along a walk.
pub data Tally {
  metres: Int = 0,
  bags: F64 = 0.0,  // On visited bank alone.
  load: F64 = 0.0,  // The bags, with the guess for unvisited bank.
  unvisited_metres: Int = 0,
  has_unfinished: Bool = false,  // Whether the last crew on any of it left litter behind.
  neglect: i128 = 0,             // The days that each metre has been neglected, added up.
  worst_days: Size = 0,          // The most days that any one metre has been neglected.
}

fn Tally.add(edit self, piece: Piece, metres: Int) {
  bags = piece.density * F64(metres)
  @metres += metres
  @load += bags
  @neglect += i128(piece.days_neglected) * i128(metres)
  @worst_days = max(@worst_days, piece.days_neglected)
  if piece.is_unfinished { @has_unfinished = true }
  if piece.is_visited { @bags += bags } else { @unvisited_metres += metres }
}

pub type Goal = collect | check

// Bags are compared in thousandths, so that an error in the last place decides nothing.
pub fn thousandths(bags: F64) -> F64 { (bags * 1000.0).round() }

// The walk with the most bags wins, and then the shortest. A check puts neglect before both.
fn Tally.is_better(self, other: Tally, capacity: Capacity, goal: Goal) -> Bool {
  if goal is :check and @neglect != other.neglect { return @neglect > other.neglect }
  mine = thousandths(min(@bags, capacity.bags))
  theirs = thousandths(min(other.bags, capacity.bags))
  mine > theirs or (mine == theirs and @metres < other.metres)
}

pub data Route { stretch: Stretch, tally: Tally }

type Direction = up | down

// The reach is cut short, so that a walk that enters the piece at one end stays on served bank.
fn Capacity.starting_on(self, piece: Piece, direction: Direction) -> Capacity {
  room = match direction {
    :up => piece.served.to - piece.stretch.span.from
    :down => piece.stretch.span.to - piece.served.from
  }

  Capacity { ..self, metres: min(@metres, room) }
}

// Returns none if no walk would find anything. Litter is even within a piece, so some best walk
// either begins at one end of a piece, or uses up both the crew's reach and its bags. Only a check
// gains by that, since a crew that's collecting could fill its bags in fewer metres.
//
// A check can be made to include a metre that's been neglected for `least_days`. Then the best may
// also be a walk that only just does.
pub fn best(free: [Piece], capacity: Capacity, goal: Goal, least_days: Size = 0) -> Route? {
  claim if result is some(route) { is_allowed(route, free, capacity) }
  claim if result is some(route) { stays_served(route.stretch, free) }
  claim if result is some(route) { is_sized(route, free, capacity) }
  claim if result is some(route) { admits_unknown(route, free) }
  claim if goal is :check and has_at_least(free, least_days) {
    result is some(route) and route.tally.neglect > 0
  }

  claim if result is some(route) and route.tally.neglect > 0 { meets_neglect(route.stretch, free) }
  claim if result is some(route) {
    route.tally.worst_days >= least_days
      and meets_at_least(route.stretch, free, route.tally.worst_days)
  }

  pieces = match goal {
    :collect => copy free
    :check => cut_at_ends(free, full_walks(free, capacity) + edge_walks(free, capacity, least_days))
  }

  var chosen: Route? = none
  for start in 0..pieces.size {
    invariant if goal is :check and has_at_least(pieces[..start], least_days) {
      chosen is some(route) and route.tally.neglect > 0
    }

    for direction in Direction.all {
      limit = capacity.starting_on(pieces[start], direction)
      tally = best_from(pieces, start, direction, limit, goal)
      if tally.worst_days < least_days { continue }
      if tally.is_better(chosen?.tally else Tally {}, capacity, goal) {
        route = Route { stretch: walked(pieces[start].stretch, direction, tally.metres), tally }
        prove is_sized(route, pieces, capacity)
        prove is_sized(route, free, capacity)
        chosen = route
      }
    }
  }

  chosen
}

// The walks of the crew's whole reach that are within a metre of just filling its bags. It slides
// one along the bank, in steps over which neither end leaves its piece.
fn full_walks(pieces: [Piece], capacity: Capacity) -> List<Stretch> {
  var walks = List<Stretch>(), rear = 0, from = 0, load = 0.0
  for at, front in pieces {
    span = front.stretch.span
    if neighbour(pieces, at, :down) is none {
      rear = at
      from = span.from
      load = 0.0
    }

    var to = from + min(span.to - from, capacity.metres)
    load += front.density * F64(to - span.from)
    while to < span.to {
      step = min(span.to - to, pieces[rear].stretch.span.to - from)
      gain = front.density - pieces[rear].density
      until_full = (capacity.bags - load) / gain  // With no gain, this isn't in any range.
      if 0.0 <= until_full <= F64(step) {
        for rounded in [until_full.floor(), until_full.ceil()] {
          shift = rounded.to_int_clamped(0, step)
          walks.push(Stretch { ..front.stretch, span: Span { from: from + shift, to: to + shift } })
        }
      }

      load += gain * F64(step)
      from += step
      to += step
      if from == pieces[rear].stretch.span.to { rear += 1 }
    }
  }

  walks
}

// The checks that have `least_days` of neglect on just the metre at one end. Each is a walk that
// leads away from such a metre, moved back on to it.
fn edge_walks(pieces: [Piece], capacity: Capacity, least_days: Size) -> List<Stretch> {
  var walks = List<Stretch>()
  for at, piece in pieces {
    if piece.days_neglected < least_days { continue }
    for direction in Direction.all {
      next = neighbour(pieces, at, direction) else continue
      if pieces[next].days_neglected >= least_days { continue }
      metres = best_from(pieces, next, direction, capacity, :check).metres
      if metres == 0 { continue }
      span = walked(pieces[next].stretch, direction, metres).span
      back = if direction is :up { -1 } else { 1 }
      walks.push(Stretch {
        ..piece.stretch,
        span: Span { from: span.from + back, to: span.to + back },
      })
    }
  }

  walks
}

// The stretch that a walk covers, if it enters `first` at one end.
fn walked(first: Stretch, direction: Direction, metres: Int) -> Stretch {
  span = match direction {
    :up => Span { from: first.span.from, to: first.span.from + metres }
    :down => Span { from: first.span.to - metres, to: first.span.to }
  }

  Stretch { bank: first.bank, span }
}

// Walks until the crew is full or the free bank ends, and returns the tally at the best place to
// stop.
fn best_from(
  pieces: [Piece],
  start: Int,
  direction: Direction,
  capacity: Capacity,
  goal: Goal,
) -> Tally {
  require 0 <= start < pieces.size
  claim 0 <= result.metres <= capacity.metres
  claim every other: Stretch {
    if avoids(pieces, other) {
      not meets(pieces[start].stretch, direction, result.metres, other)
    }
  }

  claim if result.metres > 0 and has_amounts(pieces, capacity) {
    any piece in pieces {
      meets(pieces[start].stretch, direction, result.metres, piece.stretch)
        and fits(result.load, capacity, piece.density)
    }
  }

  claim if goal is :check and pieces[start].days_neglected > 0 {
    result.neglect > 0 and result.worst_days >= pieces[start].days_neglected
  }

  claim if result.metres > 0 {
    any piece in pieces {
      piece.days_neglected >= result.worst_days
        and meets(pieces[start].stretch, direction, result.metres, piece.stretch)
    }
  }

  claim if result.neglect > 0 {
    any piece in pieces {
      piece.days_neglected > 0
        and meets(pieces[start].stretch, direction, result.metres, piece.stretch)
    }
  }

  claim if result.unvisited_metres != result.metres {
    any piece in pieces {
      piece.is_visited and meets(pieces[start].stretch, direction, result.metres, piece.stretch)
    }
  }

  spec first = pieces[start].stretch
  var tally = Tally {}, chosen = Tally {}, at = start
  loop {
    invariant pieces[at].stretch.bank == first.bank
    invariant tally.metres == match direction {
      :up => pieces[at].stretch.span.from - first.span.from
      :down => first.span.to - pieces[at].stretch.span.to
    }

    invariant every other: Stretch {
      if avoids(pieces, other) { not meets(first, direction, tally.metres, other) }
    }

    invariant if has_amounts(pieces, capacity) { 0.0 <= tally.load <= capacity.bags }

    invariant tally.neglect >= 0
    invariant if goal is :check and pieces[start].days_neglected > 0 {
      at == start or chosen.neglect > 0
    }

    invariant at == start or tally.worst_days >= pieces[start].days_neglected
    invariant if chosen.neglect > 0 { chosen.worst_days >= pieces[start].days_neglected }
    invariant if tally.worst_days > 0 {
      any each in pieces {
        each.days_neglected >= tally.worst_days
          and meets(first, direction, tally.metres, each.stretch)
      }
    }

    invariant if tally.neglect > 0 {
      any each in pieces {
        each.days_neglected > 0 and meets(first, direction, tally.metres, each.stretch)
      }
    }

    invariant if tally.unvisited_metres != tally.metres {
      any each in pieces {
        each.is_visited and meets(first, direction, tally.metres, each.stretch)
      }
    }

    piece = pieces[at]
    metres = metres_that_fit(piece, tally, capacity)
    tally.add(piece, metres)
    if tally.is_better(chosen, capacity, goal) { chosen = tally }

    // A load that exactly fills the bags can round to just under, which mustn't add a metre.
    is_full = tally.metres == capacity.metres or capacity.bags - tally.load <= 1e-9
    if is_full or metres < piece.stretch.span.length() { return chosen }
    at = neighbour(pieces, at, direction) else return chosen
  }
}

// A walk stops on the metre that fills the crew's last bag.
fn metres_that_fit(piece: Piece, tally: Tally, capacity: Capacity) -> Int {
  proved require 0 <= tally.metres < capacity.metres
  claim 1 <= result <= min(piece.stretch.span.length(), capacity.metres - tally.metres)
  claim if is_amount(piece.density)
      and is_amount(capacity.bags)
      and 0.0 <= tally.load <= capacity.bags {
    load = tally.load + piece.density * F64(result)
    load >= 0.0 and fits(load, capacity, piece.density)
  }

  most = min(piece.stretch.span.length(), capacity.metres - tally.metres)
  room = capacity.bags - tally.load
  if piece.density * F64(most) <= room { return most }
  (room / piece.density - 1e-6).ceil().to_int_clamped(1, most)
}

// The next piece, if a crew can walk straight on to it.
fn neighbour(pieces: [Piece], at: Int, direction: Direction) -> Int? {
  next = if direction is :up { at + 1 } else { at - 1 }
  if not (0 <= next < pieces.size) { return none }
  lower = pieces[min(at, next)].stretch
  upper = pieces[max(at, next)].stretch
  if lower.span.to == upper.span.from and lower.bank == upper.bank { next } else { none }
}
