// The terms that the claims about free bank use. None of this is in the built program.
part of free_bank

pub spec fn avoids(pieces: [Piece], other: Stretch) -> Bool {
  every piece in pieces { not piece.stretch.overlaps(other) }
}

spec fn Piece.is_cut_from(self, whole: Piece) -> Bool {
  whole.stretch.contains(@stretch) and identical(self, Piece { ..whole, stretch: @stretch })
}

// The same, whatever is served around them.
spec fn Piece.is_some_of(self, whole: Piece) -> Bool {
  @is_cut_from(Piece { ..whole, served: @served })
}

// Whether a walk could begin on this piece, at either end of the walk, and stay on served bank.
spec fn Piece.allows(self, walk: Stretch) -> Bool {
  (@stretch.holds(walk.bank, walk.span.from) and walk.span.to <= @served.to)
    or (@stretch.holds(walk.bank, walk.span.to - 1) and @served.from <= walk.span.from)
}

pub spec fn stays_served(walk: Stretch, pieces: [Piece]) -> Bool {
  any piece in pieces { piece.allows(walk) }
}

pub spec fn has_neglect(pieces: [Piece]) -> Bool {
  any piece in pieces { piece.days_neglected > 0 }
}

pub spec fn meets_neglect(stretch: Stretch, pieces: [Piece]) -> Bool {
  any piece in pieces { piece.days_neglected > 0 and stretch.overlaps(piece.stretch) }
}

pub spec fn has_at_least(pieces: [Piece], least: Int) -> Bool {
  any piece in pieces { piece.days_neglected > 0 and piece.days_neglected >= least }
}

pub spec fn meets_at_least(stretch: Stretch, pieces: [Piece], least: Int) -> Bool {
  any piece in pieces {
    piece.days_neglected >= least and stretch.overlaps(piece.stretch)
  }
}
