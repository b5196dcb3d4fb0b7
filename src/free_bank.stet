// The bank that crews can still be sent to, and how it's cut down as a plan is made.
part free_bank_rules

import ./stretches { Span, Stretch }

// Free bank with its litter spread evenly. Lists of these are in order along each bank.
pub data Piece {
  stretch: Stretch,
  density: F64,  // In bags a metre. On unvisited bank it's a guess, which only sizes the walk.
  is_visited: Bool,
  is_unfinished: Bool = false,  // Whether the last crew left litter behind.
  days_neglected: Size = 0,     // The days since anyone looked, or 0 if it isn't due for a check.
  // All that's served by the entrances that serve this piece. A walk that begins here stays in it.
  served: Span = Span { from: 0, to: Int.max_value() },
}

fn Piece.cut(self, from: Int, to: Int) -> Piece {
  Piece { ..self, stretch: Stretch { bank: @stretch.bank, span: Span { from, to } } }
}

// The same bank, with a piece ending wherever one of the others does.
pub fn cut_at_ends(pieces: [Piece], others: [Stretch]) -> List<Piece> {
  claim every piece in result {
    any whole in pieces { piece.is_cut_from(whole) }
  }

  claim every whole in pieces {
    any piece in result { piece.days_neglected == whole.days_neglected }
  }

  claim every piece in result {
    every other in others { not piece.stretch.straddles(other) }
  }

  claim every whole in pieces {
    every metre: Int {
      if whole.stretch.holds(whole.stretch.bank, metre) {
        any piece in result {
          piece.is_cut_from(whole) and piece.stretch.holds(whole.stretch.bank, metre)
        }
      }
    }
  }

  var cut = List<Piece>()
  for piece in pieces {
    cut.append(stretches.split(piece.stretch, others).map(stretch => Piece { ..piece, stretch }))
  }

  cut
}

// Keeps just the bank that's served, given the stretch that each entrance serves. A walk goes one
// way, so of its first piece's entrances, the one that serves farthest that way serves all of it.
// So one search covers all the entrances, however much their stretches overlap.
pub fn only_served(pieces: [Piece], served: [Stretch]) -> List<Piece> {
  claim every walk: Stretch {
    if stays_served(walk, result) {
      any each in served { each.contains(walk) }
    }
  }

  claim every piece in result {
    any whole in pieces { piece.is_some_of(whole) }
  }

  // Nothing that's served is given up.
  claim every whole in pieces {
    every metre: Int {
      bank = whole.stretch.bank
      if whole.stretch.holds(bank, metre) and any each in served { each.holds(bank, metre) } {
        any piece in result { piece.is_some_of(whole) and piece.stretch.holds(bank, metre) }
      }
    }
  }

  cut = cut_at_ends(pieces, served)
  var kept = List<Piece>()
  for at, piece in cut {
    invariant every done in cut[..at] {
      is_outside = every each in served { not each.overlaps(done.stretch) }
      is_outside or any each in kept { identical(each, Piece { ..done, served: each.served }) }
    }

    around = served_around(piece.stretch, served) else continue
    kept.push(Piece { ..piece, served: around })
  }

  kept
}

// All that's covered by the served stretches that contain this one, if any do.
fn served_around(stretch: Stretch, served: [Stretch]) -> Span? {
  claim (result is not none) == any each in served { each.contains(stretch) }
  claim if result is some(span) {
    any each in served { each.contains(stretch) and each.span.from == span.from }
  }

  claim if result is some(span) {
    any each in served { each.contains(stretch) and each.span.to == span.to }
  }

  around = served.filter(each => each.contains(stretch))
  lowest = try around.min_by(each => each.span.from)
  highest = try around.max_by(each => each.span.to)
  Span { from: lowest.span.from, to: highest.span.to }
}

// What's still free once a crew has been given `taken`.
pub fn without(pieces: [Piece], taken: Stretch) -> List<Piece> {
  claim avoids(result, taken)
  claim every walk: Stretch {
    if stays_served(walk, result) { stays_served(walk, pieces) }
  }

  claim every other: Stretch {
    if avoids(pieces, other) { avoids(result, other) }
  }

  claim every piece in result {
    any whole in pieces { piece.is_cut_from(whole) }
  }

  claim every piece in pieces {
    piece.stretch.overlaps(taken) or any kept in result { identical(kept, piece) }
  }

  // Nothing else is given up.
  claim every piece in pieces {
    every metre: Int {
      if piece.stretch.holds(piece.stretch.bank, metre)
          and not taken.holds(piece.stretch.bank, metre) {
        any kept in result {
          kept.is_cut_from(piece) and kept.stretch.holds(piece.stretch.bank, metre)
        }
      }
    }
  }

  var free = List<Piece>()
  for piece in pieces {
    if not piece.stretch.overlaps(taken) {
      free.push(piece)
      continue
    }

    span = piece.stretch.span
    if span.from < taken.span.from { free.push(piece.cut(span.from, taken.span.from)) }
    if taken.span.to < span.to { free.push(piece.cut(taken.span.to, span.to)) }
  }

  free
}
