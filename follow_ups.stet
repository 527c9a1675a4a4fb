// Chooses a second search to go with one that didn't settle what it might have.
import ./bounds { Bounds }
import ./goals { Goal }
import ./known { Known }
import ./network { Piece }
import ./search { Search }
import ./shortlist { shortlist }

// A search to make, and the goal that it's for. `expected` is the source's eccentricity beforehand.
pub data Step { source: Int, goal: Goal, expected: Bounds, is_follow_up: Bool = false }

pub fn Step.new(source: Int, goal: Goal, known: Known) -> Step {
  Step { source, goal, expected: known.eccentricities[source] }
}

// A candidate that falls short of its bounds usually has many others like it. This returns a node
// whose search would have shown that, and so may settle them all. The idea is from Dragan, Habib
// and Viennot's work on certificates for the radius and the diameter.
pub fn follow_up(piece: Piece, known: Known, step: Step, search: Search) -> Int? {
  if step.goal.measure is :total { return none }
  reach = search.eccentricity()
  if step.is_follow_up {
    // With several searches to a round, there's room to follow these up too.
    if piece.kind() is not :deep or known.eccentricities[search.farthest].is_exact() { return none }
  } else if step.goal.extreme is :greatest and reach < step.expected.high {
    return inward_from(piece, known, search)
  }

  if reach > step.expected.low and not known.is_searched[search.farthest] {
    search.farthest
  } else {
    none
  }
}

// Returns the most central-looking node that could give the source its exact upper bound.
fn inward_from(piece: Piece, known: Known, search: Search) -> Int? {
  reach = search.eccentricity()
  bounds = known.eccentricities
  best = shortlist(
    bounds.size,
    1,
    node => search.distance(node) + bounds[node].low <= reach and not known.is_searched[node],
    node => bounds[node].low,
    node => (-piece.links.degree(node), known.remoteness(node)),
  )

  best.nodes.first()
}
