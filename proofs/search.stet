// What holds while a search is under way.
part of search

// Each node that has been reached is waiting, or has had its arcs followed, or is the `current`
// one.
spec fn is_under_way(
  links: Adjacency,
  source: Int,
  distances: [Int],
  farthest: Int,
  waiting: [Arrival],
  current: Int,
) -> Bool {
  distances.size == links.node_count
    and links.has_node(source)
    and links.has_node(farthest)
    and distances[source] == 0
    and distances[farthest] < Int.max_value()
    and (every arrival in waiting {
      arrival.node < distances.size
        and distances[arrival.node] <= arrival.distance
        and distances[farthest] <= arrival.distance < Int.max_value()
    })
    and every node in 0..distances.size {
      distances[node] == Int.max_value()
        or links.distance(source, node) <= distances[node]
          and (node == current
            or (any arrival in waiting {
              arrival.node == node and arrival.distance == distances[node]
            })
            or distances[node] <= distances[farthest] and every at in 0..links.arcs.size {
              if links.has_arc(node, at) {
                (distances.get(links.arc_target(at)) else 0)
                  <= distances[node] + links.arc_length(at)
              }
            })
    }
}
