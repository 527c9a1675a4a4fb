// Why the bounds from one search are true.
part of triangle

// A true search's bounds on a total hold the true one.
pub proof fn search_bounds_the_total(links: Adjacency, search: Search, node: Int) {
  spec distances = search.all_distances()

  require links.is_piece(), search.is_true(links), links.has_node(node)

  claim total_of_gaps(distances, distances[node]) <= links.total(node)
  claim links.total(node) <= total_by_source(distances, distances[node])

  from_node = range_list(0, links.node_count).map(other => links.distance(node, other))
  prove every other in 0..links.node_count {
    max(distances[other] - distances[node], distances[node] - distances[other])
      <= from_node[other]
      <= distances[other] + distances[node]
  } by {
    by_way_of(links, search.source, node, other)
  }
}

// Wherever the nodes are split into nearer and farther ones, the differences can't pass the gaps.
proof fn gaps_on_each_side(distances: [Int], shift: Shift, band: Int, distance: Int) {
  claim (2 * count_before(distances, shift, band) - distances.size) * distance
      + distances.sum()
      - 2 * sum_before(distances, shift, band)
    <= total_of_gaps(distances, distance)

  if distances.size > 0 {
    gaps_on_each_side(distances[..distances.size - 1], shift, band, distance)
  }
}
