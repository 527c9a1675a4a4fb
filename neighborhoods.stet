// Bounds each node's total distance by how quickly its neighborhood can grow.
//
// In a social network nearly everyone is the same few steps from a source, so a search says little
// about anyone else's total. But a node with few others close by must have a large one. The idea is
// from Bergamini and others' work on the top k nodes by closeness.
import ./adjacency { Adjacency }

// Each step takes a pass over the links. Stopping early only weakens the bounds, and in a network
// that's wider than this, searches give better ones.
const max_steps = 32

// Returns a lower bound on each node's total distance. It's exact for a shallow tree of equal
// links.
pub fn least_totals(links: Adjacency) -> List<Int> {
  size = links.node_count
  var totals = List.filled(size, (size - 1) * links.shortest_link)

  // The most nodes that can be within some number of steps of each node, and within one more.
  var inner = List.filled(size, u32(1))
  var outer = List.filled_by(size, node => u32(min(size, 1 + links.degree(node))))
  for _ in 0..max_steps {
    if outer.all(count => count == size) { break }

    // Each node that's still outside costs at least one more link.
    for node, count in outer { totals[node] += (size - count) * links.shortest_link }
    grow(links, edit inner, outer)
    swap(edit inner, edit outer)
  }

  totals
}

// Takes `inner` two steps further.
//
// A node reaches in k + 1 steps what its neighbors reach in k. This counts as if the network had no
// cycles, which can only count too many. Then all that the neighbors share is what the node itself
// reaches in k - 1 steps.
fn grow(links: Adjacency, edit inner: [u32], outer: [u32]) {
  inner.parallel_chunks(2048, (first, edit counts) => {
    for at, edit count in counts {
      if outer[first + at] == outer.size {
        count = outer[first + at]
      } else {
        row = links.row(first + at)
        reached = row.sum(arc => Int(outer[links.target(arc)]))
        count = u32(min(outer.size, reached - (row.size - 1) * count))
      }
    }
  })
}
