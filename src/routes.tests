import ./free_bank { only_served, without }
import ./testing/samples { north }

fn piece(from: Int, to: Int, bags: F64) -> Piece {
  Piece { stretch: north(from, to), density: bags / F64(to - from), is_visited: true }
}

fn best_stretch(pieces: [Piece], bags: F64, metres: Reach) -> Stretch? {
  best(pieces, Capacity { bags, metres }, :collect)?.stretch
}

test "a walk is cut to the crew's bags, or to its reach" {
  pieces = [piece(0, 1000, 10.0), piece(1000, 1200, 20.0)]
  expect best_stretch(pieces, 9.0, 1500) == north(1000, 1090)
  expect best_stretch(pieces, 99.0, 500) == north(700, 1200)
}

test "a walk crosses clean bank, but doesn't begin or end on it" {
  pieces = [
    piece(0, 10, 0.0),
    piece(10, 20, 2.0),
    piece(20, 30, 0.0),
    piece(30, 40, 2.0),
    piece(40, 50, 0.0),
  ]
  expect best_stretch(pieces, 9.0, 1500) == north(10, 40)
  expect best_stretch(pieces[..1], 9.0, 1500) is none
}

test "a walk doesn't cross a gap, or go on to another bank" {
  south = Piece { ..piece(200, 300, 1.0), stretch: Stretch { ..north(200, 300), bank: "south" } }
  expect best_stretch([piece(0, 99, 2.0), piece(100, 200, 3.0), south], 9.0, 1500)
    == north(100, 200)
}

test "a heap that's too big for the crew is still recommended" {
  expect best_stretch([piece(0, 2, 500.0)], 3.0, 1500) == north(0, 1)
}

test "a check ends once its crew is full, even with clean bank ahead" {
  pieces = [
    Piece { ..piece(0, 2, 0.0), days_neglected: 1 },
    piece(2, 6, 20.0),
    Piece { ..piece(6, 8, 0.0), days_neglected: 1 },
  ]
  expect best(pieces, Capacity { bags: 20.0, metres: 8 }, :check)?.stretch == north(0, 6)
}

test "a check that has to reach a heap ends on it, from whichever side" {
  heap = Piece { ..piece(100, 110, 900.0), days_neglected: 400 }
  beside = Piece { ..piece(0, 100, 0.0), days_neglected: 100 }
  beyond = Piece { ..beside, stretch: north(110, 210) }
  capacity = Capacity { bags: 3.0, metres: 50 }
  expect best([beside, heap], capacity, :check, least_days: 400)?.stretch == north(51, 101)
  expect best([heap, beyond], capacity, :check, least_days: 400)?.stretch == north(109, 159)
}

test "what's on each side of a crew's walk stays free" {
  free = without([piece(0, 100, 1.0), piece(100, 200, 1.0), piece(200, 300, 1.0)], north(50, 250))
  expect free.map(each => each.stretch) == [north(0, 50), north(250, 300)]
}

test "a walk stays in one served stretch, even where the next touches or overlaps it" {
  pieces = [piece(0, 1000, 10.0)]
  start = each(200, 300)
  free = only_served(pieces, [north(0, 300), north(start, 700)])
  expect best_stretch(free, 99.0, 1500) == north(start, 700)
  expect best_stretch(without(free, north(400, 700)), 99.0, 1500) == north(0, 300)
}

type Small = Int where 1 <= it <= 6
data Sample { metres: Small, bags_a_metre: Small?, is_free: Bool }

type Start = Int where 0 <= it <= 30
data Served { from: Start, half_length: Small }

// If no served stretch is drawn, a walk can go anywhere.
fn served_stretches(drawn: [Served]) -> List<Stretch> {
  if drawn.is_empty() { return [north(0, Int.max_value())] }
  drawn.map(each => north(each.from, each.from + each.half_length * 2))
}

fn is_in_one(served: [Stretch], from: Int, to: Int) -> Bool {
  served.any(each => each.contains(north(from, to)))
}

test "no walk at all finds more" (
  samples: List<Sample>,
  bags: Small,
  reach: Small,
  generated: List<Served>,
) {
  served = served_stretches(if each(false, true) { generated } else { [] })
  var pieces = List<Piece>(), by_metre = List<Int?>()
  for sample in samples {
    density: Int = sample.bags_a_metre else 0
    from = by_metre.size
    if sample.is_free {
      pieces.push(piece(from, from + sample.metres, F64(density * sample.metres)))
    }

    by_metre.grow_by(sample.metres, if sample.is_free { density } else { none })
  }

  var most = 0
  for from in 0..by_metre.size {
    var found = 0
    for at, metre in by_metre[from..].first_items(reach * 2) {
      if not is_in_one(served, from, from + at + 1) { break }
      found += metre else break
      most = max(most, min(found, bags * 5))
    }
  }

  span = best_stretch(only_served(pieces, served), F64(bags * 5), reach * 2)?.span else {
    expect most == 0
    return
  }

  walk = by_metre[span.from..span.to].map(metre => metre else panic("the walk is on free bank"))
  expect walk.size <= reach * 2 and is_in_one(served, span.from, span.to)
  expect min(walk.sum(), bags * 5) == most
  expect walk.sum() - max(walk[0], walk[walk.size - 1]) < bags * 5
}

// What a walk is worth as a check: its neglect, and then the bags that it's known to fill.
fn worth(metres: [Piece], bags: F64) -> (Int, F64) {
  known = metres.filter(metre => metre.is_visited).sum(metre => metre.density)
  (metres.sum(metre => Int(metre.days_neglected)), min(known, bags))
}

data Overdue { metres: Small, bags_a_metre: Small?, days_neglected: Small?, is_visited: Bool }

test "no walk at all is a better check" (
  samples: List<Overdue>,
  closed: Small,
  bags: Small,
  reach: Small,
  must_have: Small?,
  generated: List<Served>,
) {
  served = served_stretches(if each(false, true) { generated } else { [] })
  var pieces = List<Piece>(), by_metre = List<Piece?>()
  for at, sample in samples {
    next = Piece {
      stretch: north(by_metre.size, by_metre.size + sample.metres * 2),
      density: F64(sample.bags_a_metre else 0),
      is_visited: sample.is_visited,
      days_neglected: sample.days_neglected else 0,
    }

    if at != closed { pieces.push(next) }
    by_metre.grow_by(sample.metres * 2, if at != closed { next } else { none })
  }

  capacity = Capacity { bags: F64(bags * 5), metres: reach * 2 }
  least_days = must_have else 0
  var chosen = List<Piece>()
  if best(only_served(pieces, served), capacity, :check, least_days)?.stretch.span is some(span) {
    chosen = by_metre[span.from..span.to].map(metre => metre else panic("the walk is on free bank"))
    expect is_in_one(served, span.from, span.to)
    expect chosen.any(metre => metre.days_neglected >= least_days)
  }

  for from in 0..by_metre.size {
    var walk = List<Piece>()
    for metre in by_metre[from..].first_items(capacity.metres) {
      walk.push(metre else break)
      if not is_in_one(served, from, from + walk.size) { break }
      load = walk.sum(each => each.density)
      if load <= capacity.bags and walk.any(each => each.days_neglected >= least_days) {
        expect worth(walk, capacity.bags) <= worth(chosen, capacity.bags)
      }

      if load >= capacity.bags { break }
    }
  }
}
