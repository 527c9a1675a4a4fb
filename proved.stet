// The laws that span several functions. The package's users can't import this file.
import ./search { Search }
import ./bounds { Bounds, encloses, is_no_wider }
import ./goals { Goal }
import ./ranking { Extreme }
import ./triangle { Bands, narrow_eccentricities, narrow_totals, total_by_source, total_of_gaps }

// Whether `apart[a][b]` could be the distance from a to b. The true distances in any connected
// network with two-way links obey these rules.
pub spec fn is_metric(apart: [List<Int>]) -> Bool {
  (every a in 0..apart.size { apart[a].size == apart.size and apart[a][a] == 0 })
    and every a in 0..apart.size {
      every b in 0..apart.size {
        apart[a][b] == apart[b][a]
          and every c in 0..apart.size { apart[a][c] <= apart[a][b] + apart[b][c] }
      }
    }
}

// Whether a search found the true distances from `source`, and a farthest node.
pub spec fn is_true_search(search: Search, apart: [List<Int>], source: Int) -> Bool {
  0 <= source < apart.size
    and search.all_distances() == apart[source]
    and Extreme.greatest.is_at(apart[source], search.farthest)
}

// A search never moves a node's bounds off its true eccentricity, its distance to `farthest`.
pub fn eccentricities_stay_within_bounds(
  edit known: [Bounds],
  search: Search,
  apart: [List<Int>],
  source: Int,
  node: Int,
  farthest: Int,
) {
  proved require is_metric(apart), is_true_search(search, apart, source), known.size == apart.size
  proved require 0 <= node < apart.size, Extreme.greatest.is_at(apart[node], farthest)
  proved require known[node].has(apart[node][farthest])
  claim known[node].has(apart[node][farthest])

  narrow_eccentricities(edit known, 0, search)
}

// A search never moves a node's bounds off its true total distance.
pub fn totals_stay_within_bounds(
  edit known: [Bounds],
  search: Search,
  apart: [List<Int>],
  source: Int,
  node: Int,
) {
  proved require is_metric(apart), is_true_search(search, apart, source), known.size == apart.size
  proved require 0 <= node < apart.size, known[node].low <= apart[node].sum() <= known[node].high
  claim known[node].low <= apart[node].sum() <= known[node].high

  proof close_rows_bound_the_total(search.all_distances(), apart[node], node)
  narrow_totals(edit known, 0, search, Bands.new(search))
}

// In the next three laws, `values` are the nodes' true eccentricities or their true total
// distances.

// The true diameter, radius and least total are within the bounds that are reported for them.
pub proof fn the_extreme_is_within_its_bounds(
  extreme: Extreme,
  known: [Bounds],
  values: [Int],
  node: Int,
) {
  require encloses(known, values), extreme.is_at(values, node)
  claim extreme.value(known).low <= values[node] <= extreme.value(known).high
}

// No node of the true center, rim or median is ever ruled out.
pub proof fn no_member_is_ruled_out(extreme: Extreme, known: [Bounds], values: [Int], node: Int) {
  require encloses(known, values), extreme.is_at(values, node)
  claim extreme.nodes(known).may_have(node)
}

// A node that's called certain really belongs.
pub proof fn the_certain_are_members(extreme: Extreme, known: [Bounds], values: [Int]) {
  require known.size > 0, encloses(known, values)
  claim every node in extreme.nodes(known).certain { extreme.is_at(values, node) }
}

// Once a goal is met, no node is undecided. So the two laws above make its set exactly the true
// one.
pub proof fn a_met_goal_is_decided(goal: Goal, known: [Bounds]) {
  require goal.is_met(known), goal.needs_nodes
  claim goal.extreme.nodes(known).undecided.is_empty()
}

// Narrowing the nodes' bounds never widens the extreme's, or brings back a node that was ruled out.
pub proof fn narrowing_loses_nothing(extreme: Extreme, before: [Bounds], after: [Bounds]) {
  require before.size > 0, is_no_wider(after, before)
  claim extreme.value(before).low <= extreme.value(after).low
  claim extreme.value(after).high <= extreme.value(before).high
  claim every node in 0..after.size {
    if extreme.nodes(after).may_have(node) { extreme.nodes(before).may_have(node) }
  }
}

// The triangle inequality, for the distances from two nodes that are `gap` apart.
spec fn are_close(from_source: [Int], from_node: [Int], gap: Int) -> Bool {
  from_source.size == from_node.size and every other in 0..from_node.size {
    max(from_source[other] - gap, gap - from_source[other])
      <= from_node[other]
      <= from_source[other] + gap
  }
}

proof fn close_rows_bound_the_total(from_source: [Int], from_node: [Int], node: Int) {
  require 0 <= node < from_source.size, are_close(from_source, from_node, from_source[node])
  require from_node[node] == 0
  claim total_of_gaps(from_source, from_source[node]) <= from_node.sum()
  claim from_node.sum() <= total_by_source(from_source, from_source[node])

  close_rows_bound_a_part(from_source, from_node, node, from_node.size)
}

proof fn close_rows_bound_a_part(from_source: [Int], from_node: [Int], node: Int, count: Int) {
  require 0 <= node < from_source.size, are_close(from_source, from_node, from_source[node])
  require from_node[node] == 0, 0 <= count <= from_node.size
  claim total_of_gaps(from_source[..count], from_source[node]) <= from_node[..count].sum()
  claim from_node[..count].sum() + (if node < count { 2 * from_source[node] } else { 0 })
    <= from_source[..count].sum() + count * from_source[node]

  if count > 0 {
    close_rows_bound_a_part(from_source, from_node, node, count - 1)
  }
}
