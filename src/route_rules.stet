// The terms that the claims about a route use. None of this is in the built program.
part of routes

// Whether a route is within reach, and keeps off whatever the pieces keep off.
pub spec fn is_allowed(route: Route, pieces: [Piece], capacity: Capacity) -> Bool {
  route.stretch.span.length() <= capacity.metres and every other: Stretch {
    if avoids(pieces, other) { not route.stretch.overlaps(other) }
  }
}

// Rounding is only proved harmless for numbers that aren't negative or absurdly large.
pub spec fn is_amount(bags: F64) -> Bool { 0.0 <= bags <= 1e30 }

spec fn has_amounts(pieces: [Piece], capacity: Capacity) -> Bool {
  is_amount(capacity.bags) and every piece in pieces { is_amount(piece.density) }
}

// Whether a load is over the crew's bags by no more than one metre's litter, and a millionth for
// rounding.
pub spec fn fits(load: F64, capacity: Capacity, one_metre: F64) -> Bool {
  load <= (capacity.bags + one_metre) * 1.000001 + 0.000001
}

pub spec fn is_sized(route: Route, pieces: [Piece], capacity: Capacity) -> Bool {
  not has_amounts(pieces, capacity) or any piece in pieces {
    route.stretch.overlaps(piece.stretch) and fits(route.tally.load, capacity, piece.density)
  }
}

// Whether a route that's all on unvisited bank is tallied as that.
pub spec fn admits_unknown(route: Route, pieces: [Piece]) -> Bool {
  route.tally.unvisited_metres == route.tally.metres
    or any piece in pieces { piece.is_visited and route.stretch.overlaps(piece.stretch) }
}

// Whether a walk that enters `first` at one end would set foot on `other`.
spec fn meets(first: Stretch, direction: Direction, metres: Int, other: Stretch) -> Bool {
  from = if direction is :up { first.span.from } else { first.span.to - metres }
  metres > 0
    and first.bank == other.bank
    and from < other.span.to
    and other.span.from < from + metres
}
