// What holds while a search is under way.
part of search

// Each node that has been reached is waiting, or has had its arcs followed, or is the `current`
// one.
spec fn is_under_way(
  links: Adjacency,
  source: Int,
  distances: [Int],
  farthest: Int,
  waiting: [Arrival],
  current: Int,
) -> Bool {
  distances.size == links.node_count
    and links.has_node(source)
    and links.has_node(farthest)
    and distances[source] == 0
    and distances[farthest] < Int.max_value()
    and (every arrival in waiting {
      arrival.node < distances.size
        and distances[arrival.node] <= arrival.distance
        and distances[farthest] <= arrival.distance < Int.max_value()
    })
    and every node in 0..distances.size {
      distances[node] == Int.max_value()
        or links.distance(source, node) <= distances[node]
          and (node == current
            or (any arrival in waiting {
              arrival.node == node and arrival.distance == distances[node]
            })
            or distances[node] <= distances[farthest] and every at in 0..links.arcs.size {
              if links.has_arc(node, at) {
                (distances.get(links.arc_target(at)) else 0)
                  <= distances[node] + links.arc_length(at)
              }
            })
    }
}

// The walk has met the nodes that are up to `level` links away, and those at that level are last.
spec fn is_at_level(links: Adjacency, source: Int, walk: Walk, start: Int, level: Int) -> Bool {
  0 <= level
    and 0 <= start <= walk.size <= walk.order.size
    and (every node in 0..links.node_count {
      walk.has(node) == (links.hops(source, node) <= level)
    })
    and (every at in 0..walk.size {
      (links.hops(source, walk.order[at]) == level) == (at >= start)
    })
    and (start == 0 or links.hops(source, walk.order[start - 1]) == level - 1)
}

proof fn all_distances_count_hops(links: Adjacency, source: Int) {
  require links.is_piece(), links.has_equal_links(), links.has_node(source)
  claim every node in 0..links.node_count {
    links.distance(source, node) == links.hops(source, node) * links.shortest_link
      and links.distance(source, node) <= max_distance
      and if links.shortest_link > 0 { (links.hops(source, node) == 0) == (node == source) }
  } by {
    distance_counts_hops(links, source, node)
  }
}

proof fn level_has_its_nodes(links: Adjacency, source: Int, walk: Walk, start: Int, level: Int) {
  require walk.is_in(links), is_at_level(links, source, walk, start, level)
  claim every node in 0..links.node_count {
    (links.hops(source, node) == level) == walk.order[start..walk.size].any(at => at == node)
  }
}

proof fn walk_goes_up_a_level(
  links: Adjacency,
  source: Int,
  before: Walk,
  start: Int,
  level: Int,
  after: Walk,
) {
  require links.has_hops(), links.has_node(source), before.is_in(links), after.is_in(links)
  require is_at_level(links, source, before, start, level), start < before.size <= after.size
  require after.order[..before.size] == before.order[..before.size]
  require every node in 0..links.node_count {
    after.has(node) == (before.has(node) or before.is_next_to(links, node))
  }

  claim is_at_level(links, source, after, before.size, level + 1)

  prove every node in 0..links.node_count {
    after.has(node) == (links.hops(source, node) <= level + 1)
  } by {
    next_level(links, source, level, node)
  }
}

proof fn last_level_is_farthest(links: Adjacency, source: Int, walk: Walk, level: Int) {
  require links.has_hops(), links.has_node(source), walk.is_in(links), walk.size > 0
  require is_at_level(links, source, walk, walk.size, level)
  claim every node in 0..links.node_count { links.hops(source, node) < level }
  claim every node in 0..links.node_count {
    links.distance(source, node) <= links.distance(source, walk.order[walk.size - 1])
  }

  prove every node in 0..links.node_count { links.hops(source, node) < level } by {
    no_level_is_skipped(links, source, level, node)
  }

  all_distances_count_hops(links, source)
}

// Each link of the path brings it nearer to the source by the link's whole length.
spec fn leads_back(links: Adjacency, source: Int, path: [Int], from: Int, to: Int) -> Bool {
  links.is_path(path, from, to) and links.has_node(to) and every at in 1..path.size {
    links.distance(source, path[at]) + links.link_length(path[at - 1], path[at])
      == links.distance(source, path[at - 1])
  }
}

spec fn is_flat_link(links: Adjacency, from: Int, to: Int) -> Bool {
  links.is_link(from, to) and links.link_length(from, to) == 0
}

spec fn is_flat(links: Adjacency, path: [Int]) -> Bool {
  every at in 1..path.size { is_flat_link(links, path[at - 1], path[at]) }
}

spec fn are_flat_steps(links: Adjacency, came_from: Map<Int, Int>, start: Int) -> Bool {
  every to, from in came_from { to == start or is_flat_link(links, from, to) }
}

proof fn flat_way_leads_back(
  links: Adjacency,
  source: Int,
  path: [Int],
  from: Int,
  to: Int,
  way: [Int],
) {
  require links.is_piece(),
    links.has_node(source),
    leads_back(links, source, path, from, to),
    is_flat(links, [to] + way)
  claim leads_back(links, source, path + way, from, way.last() else to)

  flat = [to] + way
  prove every at in 0..way.size {
    is_flat_link(links, flat[at], way[at])
      and links.has_node(way[at])
      and links.distance(source, flat[at]) == links.distance(source, way[at])
  } by {
    link_goes_back(links, flat[at], way[at])
    one_link_further(links, source, flat[at], way[at])
  }
}

proof fn way_back_is_shortest(links: Adjacency, source: Int, path: [Int], from: Int) {
  require links.is_piece(), leads_back(links, source, path, from, source)
  claim links.is_shortest_path(path.reversed(), source, from)

  if path.size > 1 {
    way_back_is_shortest(links, source, path[1..], path[1])
    link_goes_back(links, from, path[1])
  }
}
