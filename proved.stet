// The laws that span several functions. The package's users can't import this file.
import ./bounds { Bounds, encloses, is_no_wider }
import ./extreme as ranking { Extreme }
import ./goals { Goal, Request }
import ./known as knowns { Known, less_is_met }
import ./ranking as top {
  Ranking, Top, best_rank, is_ranked, narrower_bounds_narrow_the_cutoff, worst_rank,
}

// In the next three laws, `values` are the nodes' true eccentricities or their true total
// distances.

// The true diameter, radius and least total are within the bounds that are reported for them.
pub proof fn the_extreme_is_within_its_bounds(
  extreme: Extreme,
  known: [Bounds],
  values: [Int],
  node: Int,
) {
  require encloses(known, values), extreme.is_at(values, node)
  claim extreme.value(known).low <= values[node] <= extreme.value(known).high
}

// No node of the true center, rim or median is ever ruled out.
pub proof fn no_member_is_ruled_out(extreme: Extreme, known: [Bounds], values: [Int], node: Int) {
  require encloses(known, values), extreme.is_at(values, node)
  claim extreme.nodes(known).may_have(node)
}

// A node that's called certain really belongs.
pub proof fn the_certain_are_members(extreme: Extreme, known: [Bounds], values: [Int]) {
  require known.size > 0, encloses(known, values)
  claim every node in extreme.nodes(known).certain { extreme.is_at(values, node) }
}

// Once a goal is met, no node is undecided. So the two laws above make its set exactly the true
// one.
pub proof fn a_met_goal_is_decided(goal: Goal, known: [Bounds]) {
  require goal.is_met(known), goal.needs_nodes
  claim goal.extreme.nodes(known).undecided.is_empty()
}

// Narrowing the nodes' bounds never widens the extreme's, or brings back a node that was ruled out.
pub proof fn narrowing_loses_nothing(extreme: Extreme, before: [Bounds], after: [Bounds]) {
  require before.size > 0, is_no_wider(after, before)
  claim extreme.value(before).low <= extreme.value(after).low
  claim extreme.value(after).high <= extreme.value(before).high
  claim every node in 0..after.size {
    if extreme.nodes(after).may_have(node) { extreme.nodes(before).may_have(node) }
  }
}

// Nor does it widen a ranking's bounds, unsettle a certain node or bring one back.
pub proof fn narrowing_loses_no_rank(
  nodes: [u32],
  before: [Bounds],
  after: [Bounds],
  top: Top,
  was: Ranking,
  now: Ranking,
) {
  require is_no_wider(after, before),
    was.follows(nodes, before, top),
    now.follows(nodes, after, top)
  claim was.cutoff.low <= now.cutoff.low and now.cutoff.high <= was.cutoff.high
  claim every entry in now.entries {
    any earlier in was.entries {
      earlier.node == entry.node
        and earlier.total.low <= entry.total.low
        and entry.total.high <= earlier.total.high
        and earlier.rank.low <= entry.rank.low
        and entry.rank.high <= earlier.rank.high
    }
  }

  claim every earlier in was.entries {
    if earlier.is_certain {
      any entry in now.entries { entry.node == earlier.node and entry.is_certain }
    }
  }

  narrower_bounds_narrow_the_cutoff(nodes, before, after, top, was, now)
  prove every at in 0..after.size {
    best_rank(before, before[at])
      <= best_rank(after, after[at])
      <= worst_rank(after, after[at])
      <= worst_rank(before, before[at])
  }
}

// A run's claims speak of its request being met. That's just when its goals are, and any top k that
// it asks for is ranked.
pub proof fn a_met_request_is_answered(known: Known, top: Top, goals: [Goal]) {
  spec has_goals = every goal in goals { goal.is_met(known.bounds(goal.measure)) }
  claim known.has_met(Request.of_goals(goals)) == has_goals
  claim known.has_met(Request.of_top(top, goals)) == (has_goals and is_ranked(known.totals, top))

  less_is_met(known, top)
}

// Once a top k is ranked, so is any smaller one, and a run for that makes no search.
pub proof fn less_is_ranked_too(totals: [Bounds], top: Top, less: Top) {
  require is_ranked(totals, top), less <= top
  claim is_ranked(totals, less)
}
