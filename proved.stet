// The laws that span several functions. The package's users can't import this file.
import ./bounds { Bounds, encloses, is_no_wider }
import ./goals { Goal }
import ./ranking { Extreme }

// In the next three laws, `values` are the nodes' true eccentricities or their true total
// distances.

// The true diameter, radius and least total are within the bounds that are reported for them.
pub proof fn the_extreme_is_within_its_bounds(
  extreme: Extreme,
  known: [Bounds],
  values: [Int],
  node: Int,
) {
  require encloses(known, values), extreme.is_at(values, node)
  claim extreme.value(known).low <= values[node] <= extreme.value(known).high
}

// No node of the true center, rim or median is ever ruled out.
pub proof fn no_member_is_ruled_out(extreme: Extreme, known: [Bounds], values: [Int], node: Int) {
  require encloses(known, values), extreme.is_at(values, node)
  claim extreme.nodes(known).may_have(node)
}

// A node that's called certain really belongs.
pub proof fn the_certain_are_members(extreme: Extreme, known: [Bounds], values: [Int]) {
  require known.size > 0, encloses(known, values)
  claim every node in extreme.nodes(known).certain { extreme.is_at(values, node) }
}

// Once a goal is met, no node is undecided. So the two laws above make its set exactly the true
// one.
pub proof fn a_met_goal_is_decided(goal: Goal, known: [Bounds]) {
  require goal.is_met(known), goal.needs_nodes
  claim goal.extreme.nodes(known).undecided.is_empty()
}

// Narrowing the nodes' bounds never widens the extreme's, or brings back a node that was ruled out.
pub proof fn narrowing_loses_nothing(extreme: Extreme, before: [Bounds], after: [Bounds]) {
  require before.size > 0, is_no_wider(after, before)
  claim extreme.value(before).low <= extreme.value(after).low
  claim extreme.value(after).high <= extreme.value(before).high
  claim every node in 0..after.size {
    if extreme.nodes(after).may_have(node) { extreme.nodes(before).may_have(node) }
  }
}
