// Finds the best unbroken walk for one crew, over the bank that's still free.
import ./stretches { Span, Stretch }

// Free bank with its litter spread evenly. Lists of these are in order along each bank.
pub data Piece {
  stretch: Stretch,
  density: F64,  // In bags a metre. On unvisited bank it's a guess, which only sizes the walk.
  is_visited: Bool,
  neglect: Size = 0,  // How badly each metre needs checking. It's 0 if someone has been lately.
  bounds: Span = Span { from: 0, to: Int.max_value() },  // For any walk that begins on this piece.
}

pub spec fn avoids(pieces: [Piece], other: Stretch) -> Bool {
  every piece in pieces { not piece.stretch.overlaps(other) }
}

pub type Reach = Int where it >= 1, "must be at least 1 metre"

// The most that a crew can do in one outing.
pub data Capacity { bags: F64, metres: Reach }

// What a crew should find along a walk.
pub data Tally {
  metres: Int = 0,
  bags: F64 = 0.0,  // On visited bank alone.
  load: F64 = 0.0,  // The bags, with the guess for unvisited bank.
  unvisited_metres: Int = 0,
  neglect: i128 = 0,
  worst_neglect: Size = 0,  // That of any one metre.
}

fn Tally.add(edit self, piece: Piece, metres: Int) {
  bags = piece.density * F64(metres)
  @metres += metres
  @load += bags
  @neglect += i128(piece.neglect) * i128(metres)
  @worst_neglect = max(@worst_neglect, piece.neglect)
  if piece.is_visited { @bags += bags } else { @unvisited_metres += metres }
}

pub type Goal = collect | check

// Bags are compared in thousandths, so that an error in the last place decides nothing.
pub fn thousandths(bags: F64) -> F64 { (bags * 1000.0).round() }

// The walk with the most bags wins, and then the shortest. A check puts neglect before both.
fn Tally.is_better(self, other: Tally, capacity: Capacity, goal: Goal) -> Bool {
  if goal is :check and @neglect != other.neglect { return @neglect > other.neglect }
  mine = thousandths(min(@bags, capacity.bags))
  theirs = thousandths(min(other.bags, capacity.bags))
  mine > theirs or (mine == theirs and @metres < other.metres)
}

pub data Route { stretch: Stretch, tally: Tally }

// Whether a route is within reach, and keeps off whatever the pieces keep off.
pub spec fn is_allowed(route: Route, pieces: [Piece], capacity: Capacity) -> Bool {
  route.stretch.span.length() <= capacity.metres and every other: Stretch {
    if avoids(pieces, other) { not route.stretch.overlaps(other) }
  }
}

// Whether a walk could begin on this piece, at either end of the walk, and stay in bounds.
spec fn Piece.allows(self, walk: Stretch) -> Bool {
  (@stretch.holds(walk.bank, walk.span.from) and walk.span.to <= @bounds.to)
    or (@stretch.holds(walk.bank, walk.span.to - 1) and @bounds.from <= walk.span.from)
}

pub spec fn is_in_bounds(walk: Stretch, pieces: [Piece]) -> Bool {
  any piece in pieces { piece.allows(walk) }
}

// Rounding is only proved harmless for numbers that aren't negative or absurdly large.
pub spec fn is_amount(bags: F64) -> Bool { 0.0 <= bags <= 1e30 }

// Whether a load is over the crew's bags by no more than one metre's litter, and a millionth for
// rounding.
pub spec fn fits(load: F64, capacity: Capacity, one_metre: F64) -> Bool {
  load <= (capacity.bags + one_metre) * 1.000001 + 0.000001
}

pub spec fn is_sized(route: Route, pieces: [Piece], capacity: Capacity) -> Bool {
  not has_amounts(pieces, capacity) or any piece in pieces {
    route.stretch.overlaps(piece.stretch) and fits(route.tally.load, capacity, piece.density)
  }
}

spec fn has_amounts(pieces: [Piece], capacity: Capacity) -> Bool {
  is_amount(capacity.bags) and every piece in pieces { is_amount(piece.density) }
}

pub spec fn has_neglect(pieces: [Piece]) -> Bool {
  any piece in pieces { piece.neglect > 0 }
}

pub spec fn meets_neglect(stretch: Stretch, pieces: [Piece]) -> Bool {
  any piece in pieces { piece.neglect > 0 and stretch.overlaps(piece.stretch) }
}

spec fn has_at_least(pieces: [Piece], least: Int) -> Bool {
  any piece in pieces { piece.neglect > 0 and piece.neglect >= least }
}

pub spec fn meets_at_least(stretch: Stretch, pieces: [Piece], least: Int) -> Bool {
  any piece in pieces { piece.neglect >= least and stretch.overlaps(piece.stretch) }
}

// Whether a route that's all on unvisited bank is tallied as that.
pub spec fn admits_unknown(route: Route, pieces: [Piece]) -> Bool {
  route.tally.unvisited_metres == route.tally.metres
    or any piece in pieces { piece.is_visited and route.stretch.overlaps(piece.stretch) }
}

type Direction = up | down

// The crew's reach is cut short, so that a walk that enters this piece at one end stays in bounds.
fn Piece.limit(self, capacity: Capacity, direction: Direction) -> Capacity {
  room = match direction {
    :up => @bounds.to - @stretch.span.from
    :down => @stretch.span.to - @bounds.from
  }

  Capacity { ..capacity, metres: min(capacity.metres, room) }
}

// Returns none if no walk would find anything. Litter is even within a piece, so some best walk
// either begins at one end of a piece, or uses up both the crew's reach and its bags. Only a check
// gains by that, since a crew that's collecting could fill its bags in fewer metres.
//
// A check can be made to include a metre with at least `least_neglect`. Then the best may also be a
// walk that only just does.
pub fn best(free: [Piece], capacity: Capacity, goal: Goal, least_neglect: Size = 0) -> Route? {
  claim if result is some(route) { is_allowed(route, free, capacity) }
  claim if result is some(route) { is_in_bounds(route.stretch, free) }
  claim if result is some(route) { is_sized(route, free, capacity) }
  claim if result is some(route) { admits_unknown(route, free) }
  claim if goal is :check and has_at_least(free, least_neglect) {
    result is some(route) and route.tally.neglect > 0
  }

  claim if result is some(route) and route.tally.neglect > 0 { meets_neglect(route.stretch, free) }
  claim if result is some(route) {
    route.tally.worst_neglect >= least_neglect
      and meets_at_least(route.stretch, free, route.tally.worst_neglect)
  }

  pieces = match goal {
    :collect => copy free
    :check =>
      cut_at_ends(free, full_walks(free, capacity) + edge_walks(free, capacity, least_neglect))
  }

  var chosen: Route? = none
  for start in 0..pieces.size {
    invariant if goal is :check and has_at_least(pieces[..start], least_neglect) {
      chosen is some(route) and route.tally.neglect > 0
    }

    for direction in Direction.all {
      tally = best_from(pieces, start, direction, pieces[start].limit(capacity, direction), goal)
      if tally.worst_neglect < least_neglect { continue }
      if tally.is_better(chosen?.tally else Tally {}, capacity, goal) {
        route = Route { stretch: walked(pieces[start].stretch, direction, tally.metres), tally }
        prove is_sized(route, pieces, capacity)
        prove is_sized(route, free, capacity)
        chosen = route
      }
    }
  }

  chosen
}

// The walks of the crew's whole reach that are within a metre of just filling its bags. It slides
// one along the bank, in steps over which neither end leaves its piece.
fn full_walks(pieces: [Piece], capacity: Capacity) -> List<Stretch> {
  var walks = List<Stretch>(), rear = 0, from = 0, load = 0.0
  for at, front in pieces {
    span = front.stretch.span
    if neighbour(pieces, at, :down) is none {
      rear = at
      from = span.from
      load = 0.0
    }

    var to = from + min(span.to - from, capacity.metres)
    load += front.density * F64(to - span.from)
    while to < span.to {
      step = min(span.to - to, pieces[rear].stretch.span.to - from)
      gain = front.density - pieces[rear].density
      until_full = (capacity.bags - load) / gain  // With no gain, this isn't in any range.
      if 0.0 <= until_full <= F64(step) {
        for rounded in [until_full.floor(), until_full.ceil()] {
          shift = rounded.to_int_clamped(0, step)
          walks.push(Stretch { ..front.stretch, span: Span { from: from + shift, to: to + shift } })
        }
      }

      load += gain * F64(step)
      from += step
      to += step
      if from == pieces[rear].stretch.span.to { rear += 1 }
    }
  }

  walks
}

// The checks that have `least_neglect` on just the metre at one end. Each is a walk that leads away
// from such a metre, moved back on to it.
fn edge_walks(pieces: [Piece], capacity: Capacity, least_neglect: Size) -> List<Stretch> {
  var walks = List<Stretch>()
  for at, piece in pieces {
    if piece.neglect < least_neglect { continue }
    for direction in Direction.all {
      next = neighbour(pieces, at, direction) else continue
      if pieces[next].neglect >= least_neglect { continue }
      metres = best_from(pieces, next, direction, capacity, :check).metres
      if metres == 0 { continue }
      span = walked(pieces[next].stretch, direction, metres).span
      back = if direction is :up { -1 } else { 1 }
      walks.push(Stretch {
        ..piece.stretch,
        span: Span { from: span.from + back, to: span.to + back },
      })
    }
  }

  walks
}

// The same bank, with a piece ending wherever one of the others does.
fn cut_at_ends(pieces: [Piece], others: [Stretch]) -> List<Piece> {
  claim every piece in result {
    any whole in pieces { piece.is_cut_from(whole) }
  }

  claim every whole in pieces {
    any piece in result { piece.neglect == whole.neglect }
  }

  claim every piece in result {
    every other in others { not piece.stretch.straddles(other) }
  }

  claim every whole in pieces {
    every metre: Int {
      if whole.stretch.holds(whole.stretch.bank, metre) {
        any piece in result {
          piece.is_cut_from(whole) and piece.stretch.holds(whole.stretch.bank, metre)
        }
      }
    }
  }

  var cut = List<Piece>()
  for piece in pieces {
    cut.append(stretches.split(piece.stretch, others).map(stretch => Piece { ..piece, stretch }))
  }

  cut
}

// The stretch that a walk covers, if it enters `first` at one end.
fn walked(first: Stretch, direction: Direction, metres: Int) -> Stretch {
  span = match direction {
    :up => Span { from: first.span.from, to: first.span.from + metres }
    :down => Span { from: first.span.to - metres, to: first.span.to }
  }

  Stretch { bank: first.bank, span }
}

// Whether that walk would set foot on `other`.
spec fn meets(first: Stretch, direction: Direction, metres: Int, other: Stretch) -> Bool {
  from = if direction is :up { first.span.from } else { first.span.to - metres }
  metres > 0
    and first.bank == other.bank
    and from < other.span.to
    and other.span.from < from + metres
}

// Walks until the crew is full or the free bank ends, and returns the tally at the best place to
// stop.
fn best_from(
  pieces: [Piece],
  start: Int,
  direction: Direction,
  capacity: Capacity,
  goal: Goal,
) -> Tally {
  require 0 <= start < pieces.size
  claim 0 <= result.metres <= capacity.metres
  claim every other: Stretch {
    if avoids(pieces, other) {
      not meets(pieces[start].stretch, direction, result.metres, other)
    }
  }

  claim if result.metres > 0 and has_amounts(pieces, capacity) {
    any piece in pieces {
      meets(pieces[start].stretch, direction, result.metres, piece.stretch)
        and fits(result.load, capacity, piece.density)
    }
  }

  claim if goal is :check and pieces[start].neglect > 0 {
    result.neglect > 0 and result.worst_neglect >= pieces[start].neglect
  }

  claim if result.metres > 0 {
    any piece in pieces {
      piece.neglect >= result.worst_neglect
        and meets(pieces[start].stretch, direction, result.metres, piece.stretch)
    }
  }

  claim if result.neglect > 0 {
    any piece in pieces {
      piece.neglect > 0 and meets(pieces[start].stretch, direction, result.metres, piece.stretch)
    }
  }

  claim if result.unvisited_metres != result.metres {
    any piece in pieces {
      piece.is_visited and meets(pieces[start].stretch, direction, result.metres, piece.stretch)
    }
  }

  spec first = pieces[start].stretch
  var tally = Tally {}, chosen = Tally {}, at = start
  loop {
    invariant pieces[at].stretch.bank == first.bank
    invariant tally.metres == match direction {
      :up => pieces[at].stretch.span.from - first.span.from
      :down => first.span.to - pieces[at].stretch.span.to
    }

    invariant every other: Stretch {
      if avoids(pieces, other) { not meets(first, direction, tally.metres, other) }
    }

    invariant if has_amounts(pieces, capacity) { 0.0 <= tally.load <= capacity.bags }

    invariant tally.neglect >= 0
    invariant if goal is :check and pieces[start].neglect > 0 { at == start or chosen.neglect > 0 }
    invariant at == start or tally.worst_neglect >= pieces[start].neglect
    invariant if chosen.neglect > 0 { chosen.worst_neglect >= pieces[start].neglect }
    invariant if tally.worst_neglect > 0 {
      any each in pieces {
        each.neglect >= tally.worst_neglect and meets(first, direction, tally.metres, each.stretch)
      }
    }

    invariant if tally.neglect > 0 {
      any each in pieces {
        each.neglect > 0 and meets(first, direction, tally.metres, each.stretch)
      }
    }

    invariant if tally.unvisited_metres != tally.metres {
      any each in pieces {
        each.is_visited and meets(first, direction, tally.metres, each.stretch)
      }
    }

    piece = pieces[at]
    metres = metres_that_fit(piece, tally, capacity)
    tally.add(piece, metres)
    if tally.is_better(chosen, capacity, goal) { chosen = tally }

    // A load that exactly fills the bags can round to just under, which mustn't add a metre.
    is_full = tally.metres == capacity.metres or capacity.bags - tally.load <= 1e-9
    if is_full or metres < piece.stretch.span.length() { return chosen }
    at = neighbour(pieces, at, direction) else return chosen
  }
}

// A walk stops on the metre that fills the crew's last bag.
fn metres_that_fit(piece: Piece, tally: Tally, capacity: Capacity) -> Int {
  proved require 0 <= tally.metres < capacity.metres
  claim 1 <= result <= min(piece.stretch.span.length(), capacity.metres - tally.metres)
  claim if is_amount(piece.density)
      and is_amount(capacity.bags)
      and 0.0 <= tally.load <= capacity.bags {
    load = tally.load + piece.density * F64(result)
    load >= 0.0 and fits(load, capacity, piece.density)
  }

  most = min(piece.stretch.span.length(), capacity.metres - tally.metres)
  room = capacity.bags - tally.load
  if piece.density * F64(most) <= room { return most }
  (room / piece.density - 1e-6).ceil().to_int_clamped(1, most)
}

// The next piece, if a crew can walk straight on to it.
fn neighbour(pieces: [Piece], at: Int, direction: Direction) -> Int? {
  next = if direction is :up { at + 1 } else { at - 1 }
  if not (0 <= next < pieces.size) { return none }
  lower = pieces[min(at, next)].stretch
  upper = pieces[max(at, next)].stretch
  if lower.span.to == upper.span.from and lower.bank == upper.bank { next } else { none }
}

spec fn Piece.is_cut_from(self, whole: Piece) -> Bool {
  whole.stretch.contains(@stretch) and identical(self, Piece { ..whole, stretch: @stretch })
}

// The same, whatever their bounds.
spec fn Piece.is_some_of(self, whole: Piece) -> Bool {
  @is_cut_from(Piece { ..whole, bounds: @bounds })
}

// The bank that's in the zones, with bounds that keep each walk inside one zone. A walk goes one
// way, so it's in the zone that runs farthest that way from its first piece. So one search covers
// all the zones, however much they overlap.
pub fn within(pieces: [Piece], zones: [Stretch]) -> List<Piece> {
  claim every walk: Stretch {
    if is_in_bounds(walk, result) {
      any zone in zones { zone.contains(walk) }
    }
  }

  claim every piece in result {
    any whole in pieces { piece.is_some_of(whole) }
  }

  // Nothing that's in a zone is given up.
  claim every whole in pieces {
    every metre: Int {
      bank = whole.stretch.bank
      if whole.stretch.holds(bank, metre) and any zone in zones { zone.holds(bank, metre) } {
        any piece in result { piece.is_some_of(whole) and piece.stretch.holds(bank, metre) }
      }
    }
  }

  cut = cut_at_ends(pieces, zones)
  var kept = List<Piece>()
  for at, piece in cut {
    invariant every done in cut[..at] {
      is_outside = every zone in zones { not zone.overlaps(done.stretch) }
      is_outside or any each in kept { identical(each, Piece { ..done, bounds: each.bounds }) }
    }

    bounds = bounds_of(piece.stretch, zones) else continue
    kept.push(Piece { ..piece, bounds })
  }

  kept
}

// All that's covered by the zones that contain a stretch, if any do.
fn bounds_of(stretch: Stretch, zones: [Stretch]) -> Span? {
  claim (result is not none) == any zone in zones { zone.contains(stretch) }
  claim if result is some(span) {
    any zone in zones { zone.contains(stretch) and zone.span.from == span.from }
  }

  claim if result is some(span) {
    any zone in zones { zone.contains(stretch) and zone.span.to == span.to }
  }

  around = zones.filter(zone => zone.contains(stretch))
  lowest = try around.min_by(zone => zone.span.from)
  highest = try around.max_by(zone => zone.span.to)
  Span { from: lowest.span.from, to: highest.span.to }
}

// What's still free once a crew has been given `taken`.
pub fn without(pieces: [Piece], taken: Stretch) -> List<Piece> {
  claim avoids(result, taken)
  claim every walk: Stretch {
    if is_in_bounds(walk, result) { is_in_bounds(walk, pieces) }
  }

  claim every other: Stretch {
    if avoids(pieces, other) { avoids(result, other) }
  }

  claim every piece in result {
    any whole in pieces { piece.is_cut_from(whole) }
  }

  claim every piece in pieces {
    piece.stretch.overlaps(taken) or any kept in result { identical(kept, piece) }
  }

  // Nothing else is given up.
  claim every piece in pieces {
    every metre: Int {
      if piece.stretch.holds(piece.stretch.bank, metre)
          and not taken.holds(piece.stretch.bank, metre) {
        any kept in result {
          kept.is_cut_from(piece) and kept.stretch.holds(piece.stretch.bank, metre)
        }
      }
    }
  }

  var free = List<Piece>()
  for piece in pieces {
    if not piece.stretch.overlaps(taken) {
      free.push(piece)
      continue
    }

    span = piece.stretch.span
    if span.from < taken.span.from { free.push(piece.cut(span.from, taken.span.from)) }
    if taken.span.to < span.to { free.push(piece.cut(taken.span.to, span.to)) }
  }

  free
}

fn Piece.cut(self, from: Int, to: Int) -> Piece {
  Piece { ..self, stretch: Stretch { bank: @stretch.bank, span: Span { from, to } } }
}
