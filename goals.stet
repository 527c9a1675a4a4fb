// The questions that can be asked of a piece, and which nodes stand in the way of each answer.
import ./bounds { Bounds }
import ./extreme { Extreme, can_tie }
import ./ranking { Top, highest_cutoff, is_ranked }

pub type Measure = eccentricity | total

// Each goal asks for an extreme of one measure, and some also ask for all the nodes that have it.
pub table Goal | measure: Measure | extreme: Extreme | needs_nodes: Bool {
  diameter     | :eccentricity    | :greatest        | false
  radius       | :eccentricity    | :least           | false
  rim          | :eccentricity    | :greatest        | true
  center       | :eccentricity    | :least           | true
  median       | :total           | :least           | true
}

// What a run asks for. The median is the top 1, so a top k is sought as the goal `:median`, taken
// as far as `top`.
pub data Request { goals: List<Goal>, top: Top = 1 }

pub fn Request.of_goals(goals: [Goal]) -> Request { Request { goals: copy goals } }

pub fn Request.of_top(top: Top, goals: [Goal]) -> Request {
  claim result.top == top
  claim every goal: Goal {
    result.goals.has(goal) == (goal is :median or goals.has(goal))
  }

  Request { goals: Goal.all.filter(goal => goal is :median or goals.has(goal)), top }
}

// Whether bounds on the goal's measure give its exact answer.
internal spec fn Goal.is_met(self, bounds: [Bounds]) -> Bool {
  bounds.size > 0
    and @extreme.value(bounds).is_exact()
    and if @needs_nodes {
      every known in bounds {
        known.is_exact() or not can_tie(known, @extreme.value(bounds))
      }
    }
}

// The same, if the median is taken as far as `top`.
internal spec fn Goal.is_met_for(self, bounds: [Bounds], top: Int) -> Bool {
  if self is :median and top > 1 { is_ranked(bounds, top) } else { @is_met(bounds) }
}

// Returns a range that has the value of each node in the goal's answer.
internal fn Goal.target(self, bounds: [Bounds], top: Top) -> Bounds {
  require bounds.size > 0
  claim @is_met_for(bounds, top) == every known in bounds { not @is_held_up_by(known, result) }

  if self is :median and top > 1 {
    Bounds { low: 0, high: highest_cutoff(bounds, top) }
  } else {
    @extreme.value(bounds)
  }
}

// Whether meeting this goal also meets another one.
internal fn Goal.includes(self, other: Goal) -> Bool {
  @needs_nodes and not other.needs_nodes and @measure == other.measure and @extreme == other.extreme
}

// The same as `is_met_for`, for code that runs.
internal fn Goal.is_settled(self, bounds: [Bounds], top: Top) -> Bool {
  require bounds.size > 0
  claim result == @is_met_for(bounds, top)

  best = @target(bounds, top)
  not bounds.any(known => @is_held_up_by(known, best))
}

// Returns the most promising node whose bounds are too wide for the goal, or none if it's met. Of
// equally promising nodes, the bounds on `totals` suggest which is more central or more remote.
internal fn Goal.best_candidate(self, bounds: [Bounds], totals: [Bounds], top: Top) -> Int? {
  require bounds.size > 0, totals.size == bounds.size
  claim (result is none) == @is_met_for(bounds, top)
  claim if result is some(node) { 0 <= node < bounds.size and not bounds[node].is_exact() }

  best = @target(bounds, top)
  var chosen: Int? = none, chosen_key = (0, 0)
  for node, known in bounds {
    invariant (chosen is none) == every seen in 0..node { not @is_held_up_by(bounds[seen], best) }

    if not @is_held_up_by(known, best) { continue }
    key = match @extreme {
      :least => (known.low, totals[node].high)
      :greatest => (-known.high, -totals[node].high)
    }

    if chosen is none or key < chosen_key { (chosen, chosen_key) = (some(node), key) }
  }

  chosen
}

// For a value, only a node that could beat the best so far matters. For a set, so does a tie.
internal inline fn Goal.is_held_up_by(self, known: Bounds, best: Bounds) -> Bool {
  if @needs_nodes { return not known.is_exact() and can_tie(known, best) }
  match @extreme {
    :least => known.low < best.high
    :greatest => known.high > best.low
  }
}
