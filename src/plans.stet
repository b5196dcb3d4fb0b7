// Gives each of the next crews an outing.
import ./routes { Capacity, Piece, Reach, Route }
import ./survey { Survey }

pub type Volunteers = Int where it >= 1, "must be at least 1 volunteer"

pub data Crews {
  sizes: List<Volunteers>,
  bags_each: F64,  // What one volunteer can fill.
  reach: Reach,
}

fn Crews.capacity(self, crew: Int) -> Capacity {
  Capacity { bags: F64(@sizes[crew]) * @bags_each, metres: @reach }
}

pub data Outing {
  crew: Int,  // Its position among the crews.
  route: Route,
}

// A crew has no outing if there's nothing left that's worth its trip.
pub data Plan { outings: List<Outing> }

const bags_worth_a_trip = 0.5

// The largest crew chooses first, and each takes the best of what's left.
pub fn plan(survey: Survey, crews: Crews) -> Plan {
  var free = open_pieces(survey), outings = List<Outing>()
  for crew in List.filled_by(crews.sizes.size, at => at).sorted_by(at => -crews.sizes[at]) {
    route = routes.best(free, crews.capacity(crew)) else continue
    if route.tally.bags < bags_worth_a_trip { continue }
    free = routes.without(free, route.stretch)
    outings.push(Outing { crew, route })
  }

  Plan { outings }
}

fn open_pieces(survey: Survey) -> List<Piece> {
  var pieces = List<Piece>()
  for part in survey.parts {
    if survey.closures.any(closure => closure.stretch().overlaps(part.stretch)) { continue }
    pieces.push(Piece {
      stretch: part.stretch,
      density: part.density(survey.date, survey.averages),
      is_visited: part.condition is not :unknown,
    })
  }

  pieces
}
