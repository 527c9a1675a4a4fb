// The questions that can be asked of a piece, and which nodes stand in the way of each answer.
import ./bounds { Bounds }
import ./ranking { Extreme, can_tie }

pub type Measure = eccentricity | total

// Each goal asks for an extreme of one measure, and some also ask for all the nodes that have it.
pub table Goal | measure: Measure | extreme: Extreme | needs_nodes: Bool {
  diameter     | :eccentricity    | :greatest        | false
  radius       | :eccentricity    | :least           | false
  rim          | :eccentricity    | :greatest        | true
  center       | :eccentricity    | :least           | true
  median       | :total           | :least           | true
}

// Whether bounds on the goal's measure give its exact answer.
internal spec fn Goal.is_met(self, bounds: [Bounds]) -> Bool {
  bounds.size > 0
    and @extreme.value(bounds).is_exact()
    and if @needs_nodes {
      every known in bounds {
        known.is_exact() or not can_tie(known, @extreme.value(bounds))
      }
    }
}

// Whether meeting this goal also meets another one.
internal fn Goal.includes(self, other: Goal) -> Bool {
  @needs_nodes and not other.needs_nodes and @measure == other.measure and @extreme == other.extreme
}

// The same as `is_met`, for code that runs.
internal fn Goal.is_settled(self, bounds: [Bounds]) -> Bool {
  require bounds.size > 0
  claim result == @is_met(bounds)

  best = @extreme.value(bounds)
  best.is_exact() and not bounds.any(known => @is_held_up_by(known, best))
}

// Returns the most promising node whose bounds are too wide for the goal, or none if it's met. Of
// equally promising nodes, the bounds on `totals` suggest which is more central or more remote.
internal fn Goal.best_candidate(self, bounds: [Bounds], totals: [Bounds]) -> Int? {
  require bounds.size > 0, totals.size == bounds.size
  claim (result is none) == @is_met(bounds)
  claim if result is some(node) { 0 <= node < bounds.size and not bounds[node].is_exact() }

  best = @extreme.value(bounds)
  var chosen: Int? = none, chosen_rank = (0, 0)
  for node, known in bounds {
    invariant (chosen is none) == every seen in 0..node { not @is_held_up_by(bounds[seen], best) }

    if not @is_held_up_by(known, best) { continue }
    rank = match @extreme {
      :least => (known.low, totals[node].high)
      :greatest => (-known.high, -totals[node].high)
    }

    if chosen is none or rank < chosen_rank { (chosen, chosen_rank) = (some(node), rank) }
  }

  chosen
}

// For a value, only a node that could beat the best so far matters. For a set, so does a tie.
internal inline fn Goal.is_held_up_by(self, known: Bounds, best: Bounds) -> Bool {
  if @needs_nodes { return not known.is_exact() and can_tie(known, best) }
  match @extreme {
    :least => known.low < best.high
    :greatest => known.high > best.low
  }
}
