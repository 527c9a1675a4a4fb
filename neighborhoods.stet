// Bounds each node's total distance by how quickly its neighborhood can grow.
//
// In a social network nearly everyone is the same few steps from a source, so a search says little
// about anyone else's total. But a node with few others close by must have a large one. The idea is
// from Bergamini and others' work on the top k nodes by closeness.
part proofs/neighborhoods

import ./adjacency { Adjacency, arc_is_link, distance_goes_both_ways, some_arc_leads_back }

// Each step takes a pass over the links. Stopping early only weakens the bounds, and in a network
// that's wider than this, searches give better ones.
const max_steps = 32

// Returns a lower bound on each node's total distance. It's exact for a shallow tree of equal
// links.
pub fn least_totals(links: Adjacency) -> List<Int> {
  claim if links.is_piece() {
    result.size == links.node_count
      and every node in 0..result.size { result[node] <= links.total(node) }
  }

  size = links.node_count
  var totals = List.filled(size, (size - 1) * links.shortest_link)

  // The most nodes that can be within some number of steps of each node, and within one more.
  var inner = List.filled(size, u32(1))
  var outer = List.filled_by(size, node => u32(min(size, 1 + links.degree(node))))
  proof if links.is_piece() { first_steps(links) }
  spec var done = 0
  for step in 0..max_steps {
    invariant if links.is_piece() {
      are_counts(links, inner, step)
        and are_counts(links, outer, step + 1)
        and are_low(links, totals, step)
    }

    if outer.all(count => count == size) { break }

    // Each node that's still outside costs at least one more link.
    spec before = totals
    for node, count in outer { totals[node] += (size - count) * links.shortest_link }

    proof if links.is_piece() { outsiders_cost_a_link(links, step, outer, before, totals) }
    spec counts = inner
    grow(links, edit inner, outer)
    proof if links.is_piece() { counts_grow(links, step, counts, outer, inner) }
    swap(edit inner, edit outer)
    spec done += 1
  }

  proof if links.is_piece() { capped_totals_are_low(links, done) }
  totals
}

// Takes `inner` two steps further.
//
// A node reaches in k + 1 steps what its neighbors reach in k. This counts as if the network had no
// cycles, which can only count too many. Then all that the neighbors share is what the node itself
// reaches in k - 1 steps.
fn grow(links: Adjacency, edit inner: [u32], outer: [u32]) {
  claim every node in 0..inner.size { inner[node] == grown(links, node, (old inner)[node], outer) }

  inner.parallel_chunks(2048, (first, edit counts) => {
    for at, edit count in counts { count = grow_one(links, first + at, count, outer) }
  })
}

inline fn grow_one(links: Adjacency, node: Int, inner: u32, outer: [u32]) -> u32 {
  claim result == grown(links, node, inner, outer)

  if outer[node] == outer.size { return outer[node] }
  row = links.row(node)
  reached = row.sum(arc => Int(outer[links.target(arc)]))
  u32(min(outer.size, reached - (row.size - 1) * inner))
}
