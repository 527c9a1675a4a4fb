// Why the bounds from one search are true.
part of triangle

// A true search's bounds on a total hold the true one.
pub proof fn search_bounds_the_total(links: Adjacency, search: Search, node: Int) {
  spec distances = search.all_distances()

  require links.is_piece(), search.is_true(links), links.has_node(node)

  claim total_of_gaps(distances, distances[node]) <= links.total(node)
  claim links.total(node) <= total_by_source(distances, distances[node])

  from_node = range_list(0, links.node_count).map(other => links.distance(node, other))
  prove every other in 0..links.node_count {
    max(distances[other] - distances[node], distances[node] - distances[other])
      <= from_node[other]
      <= distances[other] + distances[node]
  } by {
    by_way_of(links, search.source, node, other)
  }

  close_rows_bound_the_total(distances, from_node, node)
  unfold links.total(node)
}

// The triangle inequality, for the distances from two nodes that are `gap` apart.
spec fn are_close(from_source: [Int], from_node: [Int], gap: Int) -> Bool {
  from_source.size == from_node.size and every other in 0..from_node.size {
    max(from_source[other] - gap, gap - from_source[other])
      <= from_node[other]
      <= from_source[other] + gap
  }
}

proof fn close_rows_bound_the_total(from_source: [Int], from_node: [Int], node: Int) {
  require 0 <= node < from_source.size, are_close(from_source, from_node, from_source[node])
  require from_node[node] == 0
  claim total_of_gaps(from_source, from_source[node]) <= from_node.sum()
  claim from_node.sum() <= total_by_source(from_source, from_source[node])

  close_rows_bound_a_part(from_source, from_node, node, from_node.size)
}

proof fn close_rows_bound_a_part(from_source: [Int], from_node: [Int], node: Int, count: Int) {
  require 0 <= node < from_source.size, are_close(from_source, from_node, from_source[node])
  require from_node[node] == 0, 0 <= count <= from_node.size
  claim total_of_gaps(from_source[..count], from_source[node]) <= from_node[..count].sum()
  claim from_node[..count].sum() + (if node < count { 2 * from_source[node] } else { 0 })
    <= from_source[..count].sum() + count * from_source[node]

  if count > 0 {
    close_rows_bound_a_part(from_source, from_node, node, count - 1)
  }
}

// Wherever the nodes are split into nearer and farther ones, the differences can't pass the gaps.
proof fn gaps_on_each_side(distances: [Int], shift: Shift, band: Int, distance: Int) {
  claim (2 * count_before(distances, shift, band) - distances.size) * distance
      + distances.sum()
      - 2 * sum_before(distances, shift, band)
    <= total_of_gaps(distances, distance)

  if distances.size > 0 {
    gaps_on_each_side(distances[..distances.size - 1], shift, band, distance)
  }
}
