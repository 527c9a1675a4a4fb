// Why a node is no farther from any other than its pairs allow.
part of pairs

spec fn lists_all_from(links: Adjacency, nodes: [Int], least: Int) -> Bool {
  (every node in nodes { links.has_node(node) }) and every node in 0..links.node_count {
    if links.eccentricity(node) >= least { nodes.has(node) }
  }
}

spec fn is_detour(links: Adjacency, column: [Distance], nodes: [Int]) -> Bool {
  column.size == nodes.size and every a in 0..nodes.size {
    every b in 0..nodes.size { links.distance(nodes[a], nodes[b]) <= column[a] + column[b] }
  }
}

spec fn are_detours(links: Adjacency, columns: [List<Distance>], nodes: [Int]) -> Bool {
  every column in columns { is_detour(links, column, nodes) }
}

// Whether a length is at least that of some detour between two listed nodes.
spec fn is_no_shorter(length: Int, columns: [List<Distance>], a: Int, b: Int) -> Bool {
  length == Int.max_value() or any column in columns {
    0 <= a < column.size and 0 <= b < column.size and length >= column[a] + column[b]
  }
}

proof fn search_gives_detours(links: Adjacency, search: Search, column: [Distance], nodes: [Int]) {
  require links.is_piece(), search.is_true(links), column.size == nodes.size
  require every at in 0..nodes.size {
    links.has_node(nodes[at]) and column[at] == search.found(nodes[at])
  }

  claim is_detour(links, column, nodes)

  prove every a in 0..nodes.size {
    every b in 0..nodes.size { links.distance(nodes[a], nodes[b]) <= column[a] + column[b] }
  } by {
    by_way_of(links, search.source, nodes[a], nodes[b])
  }
}

// If a node's eccentricity is `least` or more, so is that of its farthest node, which is then
// listed.
proof fn detour_bounds_the_rim(
  links: Adjacency,
  columns: [List<Distance>],
  nodes: [Int],
  at: Int,
  least: Int,
  greatest: Int,
) {
  require links.is_piece(),
    lists_all_from(links, nodes, least),
    are_detours(links, columns, nodes),
    0 <= at < nodes.size
  require every other in 0..nodes.size { is_no_shorter(greatest, columns, at, other) }
  claim links.eccentricity(nodes[at]) <= max(least - 1, greatest)

  eccentricity_by_way_of(links, nodes[at], links.farthest(nodes[at]))
}
