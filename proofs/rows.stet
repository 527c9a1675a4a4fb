// What copying rows gives.
part of adjacency

spec fn row_in<T: Exact>(starts: [Size], arcs: [T], node: Int) -> [T] {
  if 0 <= node < starts.size - 1 and starts[node] <= starts[node + 1] <= arcs.size {
    arcs[starts[node]..starts[node + 1]]
  } else {
    []
  }
}

spec fn rows_in<T: Exact>(starts: [Size], arcs: [T], nodes: [u32]) -> [T] {
  nodes.flat_map(node => row_in(starts, arcs, node))
}

proof fn rows_have_their_arcs(links: Adjacency, nodes: [u32]) {
  require links.has_rows()
  claim links.are_rows_of(rows_in(links.starts, links.arcs, nodes), nodes)

  if nodes.size > 0 { rows_have_their_arcs(links, nodes[..nodes.size - 1]) }
}

pub proof fn row_has_its_arcs(links: Adjacency, node: u32) {
  require links.has_rows(), links.has_node(node)
  claim links.are_rows_of(links.row(node), [node])
}

// Where a node's row starts, among those of some nodes.
spec fn start_among(links: Adjacency, nodes: [u32], at: Int) -> Int {
  claim result >= 0

  if not 0 < at <= nodes.size { return 0 }
  start_among(links, nodes, at - 1) + row_in(links.starts, links.arcs, nodes[at - 1]).size
}

proof fn rows_join<T: Exact>(links: Adjacency, arcs: [T], nodes: [u32], start: Int, end: Int) {
  require 0 <= start <= end <= nodes.size, arcs.size == links.arcs.size
  claim rows_in(links.starts, arcs, nodes[..end])
    == rows_in(links.starts, arcs, nodes[..start]) + rows_in(links.starts, arcs, nodes[start..end])
  claim rows_in(links.starts, arcs, nodes[..start]).size == start_among(links, nodes, start)
  claim rows_in(links.starts, arcs, nodes[..end]).size == start_among(links, nodes, end)
}

proof fn rows_are_in_place<T: Exact>(
  links: Adjacency,
  arcs: [T],
  nodes: [u32],
  start: Int,
  end: Int,
) {
  spec all = rows_in(links.starts, arcs, nodes)

  require 0 <= start <= end <= nodes.size, arcs.size == links.arcs.size

  claim start_among(links, nodes, start) <= start_among(links, nodes, end) <= all.size
  claim all.size == start_among(links, nodes, nodes.size)
  claim all[start_among(links, nodes, start)..start_among(links, nodes, end)]
    == rows_in(links.starts, arcs, nodes[start..end])

  rows_join(links, arcs, nodes, end, nodes.size)
}

spec fn is_renumbered(after: u32, before: u32, positions: [u32], length_bits: LengthBits) -> Bool {
  mask = (u32(1) << length_bits) - 1
  positions.get(before >> length_bits) == after >> length_bits and after & mask == before & mask
}

spec fn are_renumbered(
  after: [u32],
  before: [u32],
  positions: [u32],
  length_bits: LengthBits,
) -> Bool {
  after.size == before.size
    and every at in 0..after.size { is_renumbered(after[at], before[at], positions, length_bits) }
}

proof fn copied_rows_are_the_same(
  links: Adjacency,
  nodes: [u32],
  positions: [u32],
  copied: Adjacency,
) {
  require links.has_rows(), every node in nodes { links.has_node(node) }
  require copied.node_count == nodes.size,
    copied.length_bits == links.length_bits,
    copied.starts.size == nodes.size + 1
  require every at in 0..nodes.size + 1 { copied.starts[at] == start_among(links, nodes, at) }
  require are_renumbered(
    copied.arcs,
    rows_in(links.starts, links.arcs, nodes),
    positions,
    links.length_bits,
  )
  require if links.long_lengths.size == 0 {
    copied.long_lengths.size == 0
  } else {
    copied.long_lengths == rows_in(links.starts, links.long_lengths, nodes)
  }

  claim copied.is_copy_of(links, nodes, positions)

  prove every place in 0..nodes.size {
    copied.has_row_of(links, place, nodes[place], positions)
  } by {
    rows_are_in_place(links, links.arcs, nodes, place, place + 1)

    if links.long_lengths.size > 0 {
      rows_are_in_place(links, links.long_lengths, nodes, place, place + 1)
    }
  }
}
