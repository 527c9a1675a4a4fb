// What follows from the definitions in truth.stet.
part of adjacency

pub proof fn piece_has_rows(links: Adjacency) {
  about links.is_piece()
  claim if links.is_piece() { links.has_rows() }
}

pub proof fn arc_is_link(links: Adjacency, node: Int, at: Int) {
  require links.is_piece(), links.has_arc(node, at)
  claim links.has_node(node), links.has_node(links.arc_target(at)), links.arc_target(at) != node
  claim links.arc_between(node, links.arc_target(at)) == at, links.arc_length(at) >= 0
  claim links.is_link(links.arc_target(at), node)
  claim links.link_length(links.arc_target(at), node) == links.arc_length(at)
}

pub proof fn link_goes_back(links: Adjacency, from: Int, to: Int) {
  require links.is_piece(), links.is_link(from, to)
  claim links.has_node(from), links.has_node(to), links.is_link(to, from)
  claim links.link_length(to, from) == links.link_length(from, to)
  claim links.shortest_link <= links.link_length(from, to) <= links.longest_link
}

proof fn first_length_is_least(links: Adjacency, from: Int, to: Int, least: Int, length: Int) {
  decreases max_distance + 1 - least
  claim least <= links.first_length(from, to, least)
  claim links.first_length(from, to, least) > max_distance
    or links.has_path(from, to, links.first_length(from, to, least))
  claim if least <= length and links.has_path(from, to, length) {
    links.first_length(from, to, least) <= length
  }

  if least <= max_distance { first_length_is_least(links, from, to, least + 1, length) }
}

pub proof fn distance_is_not_negative(links: Adjacency, from: Int, to: Int) {
  about links.distance(from, to)
  claim links.distance(from, to) >= 0
}

// A number that no arc raises by more than its length can't rise by more along a path.
proof fn path_limits_rise(
  links: Adjacency,
  path: [Int],
  from: Int,
  to: Int,
  height: fn(Int) -> Int,
) {
  require links.is_piece(), links.is_path(path, from, to), links.is_gentle(height)
  claim height(to) - height(from) <= links.path_length(path)

  if path.size > 1 {
    before = path[path.size - 2]
    path_limits_rise(links, path[..path.size - 1], from, before, height)
  }
}

pub spec fn Adjacency.is_gentle(self, height: fn(Int) -> Int) -> Bool {
  every node in 0..@node_count {
    every at in 0..@arcs.size {
      if @has_arc(node, at) { height(@arc_target(at)) <= height(node) + @arc_length(at) }
    }
  }
}

pub proof fn no_path_is_shorter(links: Adjacency, path: [Int], from: Int, to: Int) {
  require links.is_piece(), links.is_path(path, from, to)
  claim links.distance(from, to) <= links.path_length(path)

  first_length_is_least(links, from, to, 0, links.path_length(path))
}

pub proof fn distance_to_itself(links: Adjacency, node: Int) {
  about links.distance(node, node)
  claim if links.is_piece() { links.distance(node, node) == 0 }

  if links.is_piece() { no_path_is_shorter(links, [node], node, node) }
}

pub proof fn distance_is_limited(links: Adjacency, from: Int, to: Int) {
  require links.is_piece(), links.has_node(from), links.has_node(to)
  claim links.distance(from, to) <= max_distance
  claim if links.long_lengths.size == 0 { links.distance(from, to) < u32.max_value() }
}

proof fn some_path_is_as_short(links: Adjacency, from: Int, to: Int) {
  require links.is_piece(), links.has_node(from), links.has_node(to)
  claim any route: Route {
    links.is_path(route.nodes, from, to)
      and links.path_length(route.nodes) == links.distance(from, to)
  }
}

pub proof fn distance_limits_rise(links: Adjacency, from: Int, to: Int, height: fn(Int) -> Int) {
  require links.is_piece(), links.has_node(from), links.has_node(to), links.is_gentle(height)
  claim height(to) - height(from) <= links.distance(from, to)

  some_path_is_as_short(links, from, to)
  prove every route: Route {
    if links.is_path(route.nodes, from, to) {
      height(to) - height(from) <= links.path_length(route.nodes)
    }
  } by {
    path_limits_rise(links, route.nodes, from, to, height)
  }
}

pub proof fn one_link_further(links: Adjacency, source: Int, from: Int, to: Int) {
  require links.is_piece(), links.has_node(source), links.is_link(from, to)
  claim links.distance(source, to) <= links.distance(source, from) + links.link_length(from, to)

  some_path_is_as_short(links, source, from)
  prove every route: Route {
    if links.is_path(route.nodes, source, from) {
      links.distance(source, to) <= links.path_length(route.nodes) + links.link_length(from, to)
    }
  } by {
    longer = route.nodes + [to]
    no_path_is_shorter(links, longer, source, to)
  }
}

pub proof fn one_arc_further(links: Adjacency, source: Int, node: Int, at: Int) {
  require links.is_piece(), links.has_node(source), links.has_arc(node, at)
  claim links.distance(source, links.arc_target(at))
    <= links.distance(source, node) + links.arc_length(at)
  claim links.distance(source, node)
    <= links.distance(source, links.arc_target(at)) + links.arc_length(at)

  one_link_further(links, source, node, links.arc_target(at))
}

proof fn distances_are_gentle(links: Adjacency, source: Int) {
  require links.is_piece(), links.has_node(source)
  claim links.is_gentle(node => links.distance(source, node))
  claim links.is_gentle(node => -links.distance(source, node))

  prove every node in 0..links.node_count {
    every at in 0..links.arcs.size {
      if links.has_arc(node, at) {
        links.distance(source, links.arc_target(at))
            <= links.distance(source, node) + links.arc_length(at)
          and links.distance(source, node)
            <= links.distance(source, links.arc_target(at)) + links.arc_length(at)
      }
    }
  } by {
    one_arc_further(links, source, node, at)
  }
}

pub proof fn distance_goes_both_ways(links: Adjacency, a: Int, b: Int) {
  require links.is_piece(), links.has_node(a), links.has_node(b)
  claim links.distance(a, b) == links.distance(b, a)

  distances_are_gentle(links, b)
  distance_limits_rise(links, b, a, node => -links.distance(a, node))
}

// The triangle inequality, in each of the forms that the bounds use.
pub proof fn by_way_of(links: Adjacency, source: Int, a: Int, b: Int) {
  require links.is_piece(), links.has_node(source), links.has_node(a), links.has_node(b)
  claim links.distance(a, b) <= links.distance(source, a) + links.distance(source, b)
  claim links.distance(a, b) >= links.distance(source, a) - links.distance(source, b)
  claim links.distance(a, b) >= links.distance(source, b) - links.distance(source, a)

  distances_are_gentle(links, source)
  distances_are_gentle(links, a)
  distance_limits_rise(links, a, b, node => links.distance(source, node))
  distance_limits_rise(links, a, b, node => -links.distance(source, node))
}

pub proof fn eccentricity_is_greatest(links: Adjacency, node: Int) {
  claim links.eccentricity(node) == links.distance(node, links.farthest(node))
  claim every other in 0..links.node_count {
    links.distance(node, other) <= links.eccentricity(node)
  }
}

// Distances that no arc can shorten, and that aren't too short, are the true ones.
pub proof fn settled_distances_are_true(links: Adjacency, source: Int, found: fn(Int) -> Int) {
  require links.is_piece(), links.has_node(source), links.is_gentle(found), found(source) == 0
  claim every node in 0..links.node_count { found(node) <= links.distance(source, node) } by {
    distance_limits_rise(links, source, node, found)
  }
}

// Some arc from any other node starts a shortest path back to the source.
pub proof fn some_arc_leads_back(links: Adjacency, source: Int, node: Int) {
  require links.is_piece(), links.has_node(source), links.has_node(node), node != source
  claim any at in 0..links.arcs.size {
    links.has_arc(node, at)
      and links.distance(source, links.arc_target(at)) + links.arc_length(at)
        == links.distance(source, node)
  }

  prove every route: Route {
    if links.is_path(route.nodes, source, node)
        and links.path_length(route.nodes) == links.distance(source, node) {
      any at in 0..links.arcs.size {
        links.has_arc(node, at)
          and links.distance(source, links.arc_target(at)) + links.arc_length(at)
            == links.distance(source, node)
      }
    }
  } by {
    before = route.nodes[route.nodes.size - 2]
    no_path_is_shorter(links, route.nodes[..route.nodes.size - 1], source, before)
    one_arc_further(links, source, node, links.arc_between(node, before))
  }
}

proof fn path_of_equal_links(links: Adjacency, path: [Int], from: Int, to: Int) {
  require links.is_piece(), links.shortest_link == links.longest_link, links.is_path(path, from, to)
  claim links.path_length(path) == (path.size - 1) * links.shortest_link

  if path.size > 1 {
    path_of_equal_links(links, path[..path.size - 1], from, path[path.size - 2])
  }
}

pub proof fn distance_counts_hops(links: Adjacency, from: Int, to: Int) {
  require links.is_piece(),
    links.shortest_link == links.longest_link,
    links.has_node(from),
    links.has_node(to)
  claim links.distance(from, to) == links.hops(from, to) * links.shortest_link
  claim if links.shortest_link > 0 { (links.hops(from, to) == 0) == (from == to) }

  prove every route: Route {
    if links.is_path(route.nodes, from, to)
        and links.path_length(route.nodes) == links.distance(from, to) {
      links.distance(from, to) == links.hops(from, to) * links.shortest_link
        and (links.shortest_link == 0 or links.hops(from, to) == route.nodes.size - 1)
    }
  } by {
    path_of_equal_links(links, route.nodes, from, to)
  }
}

pub proof fn one_hop_further(links: Adjacency, source: Int, node: Int, at: Int) {
  require links.has_hops(), links.has_node(source), links.has_arc(node, at)
  claim links.hops(source, links.arc_target(at)) <= links.hops(source, node) + 1
  claim links.hops(source, node) <= links.hops(source, links.arc_target(at)) + 1

  one_arc_further(links, source, node, at)
  distance_counts_hops(links, source, node)
}

// Whether one of a node's neighbors is at most `level` links from the source.
pub spec fn Adjacency.is_next_to(self, source: Int, level: Int, node: Int) -> Bool {
  any at in 0..@arcs.size {
    @has_arc(node, at) and @hops(source, @arc_target(at)) <= level
  }
}

// Each level is the new neighbors of those before it.
pub proof fn next_level(links: Adjacency, source: Int, level: Int, node: Int) {
  require links.has_hops(), links.has_node(source), links.has_node(node), level >= 0
  claim (links.hops(source, node) <= level + 1)
    == (links.hops(source, node) <= level or links.is_next_to(source, level, node))

  if node != source { some_arc_leads_back(links, source, node) }
  prove every at in 0..links.arcs.size {
    if links.has_arc(node, at) {
      links.hops(source, node) <= links.hops(source, links.arc_target(at)) + 1
        and (links.distance(source, links.arc_target(at)) + links.arc_length(at)
            != links.distance(source, node)
          or links.hops(source, links.arc_target(at)) < links.hops(source, node))
    }
  } by {
    one_hop_further(links, source, node, at)
  }
}

pub proof fn no_level_is_skipped(links: Adjacency, source: Int, level: Int, node: Int) {
  require links.has_hops(), links.has_node(source), links.has_node(node), level >= 0
  require every other in 0..links.node_count { links.hops(source, other) != level }
  decreases links.hops(source, node)
  claim links.hops(source, node) < level

  hops = links.hops(source, node)
  if hops > level {
    next_level(links, source, hops - 1, node)
    prove every at in 0..links.arcs.size {
      if links.has_arc(node, at) and links.hops(source, links.arc_target(at)) < hops {
        links.hops(source, links.arc_target(at)) < level
      }
    } by {
      no_level_is_skipped(links, source, level, links.arc_target(at))
    }

    next_level(links, source, level - 1 + Int(level == 0), node)
  }
}

pub proof fn eccentricity_by_way_of(links: Adjacency, source: Int, node: Int) {
  require links.is_piece(), links.has_node(source), links.has_node(node)

  spec apart = links.distance(source, node)
  claim apart <= links.eccentricity(source) and apart <= links.eccentricity(node)
  claim links.eccentricity(source) - apart
    <= links.eccentricity(node)
    <= links.eccentricity(source) + apart

  distance_goes_both_ways(links, source, node)
  by_way_of(links, source, node, links.farthest(node))
  by_way_of(links, source, node, links.farthest(source))
}

// The distances from a node to the first `count`, added up.
pub spec fn Adjacency.total_to(self, node: Int, count: Int) -> Int {
  range_list(0, count).sum(other => @distance(node, other))
}

pub proof fn total_is_limited(links: Adjacency, node: Int) {
  require links.is_piece(), links.has_node(node)
  claim 0 <= links.total(node) <= (links.node_count - 1) * links.eccentricity(node)

  prove every count in 0..links.node_count + 1 {
    0 <= links.total_to(node, count) <= (count - Int(node < count)) * links.eccentricity(node)
  }
}

pub proof fn eccentricities_are_limited(links: Adjacency) {
  require links.is_piece()
  claim every node in 0..links.node_count { links.eccentricity(node) <= max_distance }
}

pub proof fn arc_is_in_one_row(links: Adjacency, a: Int, b: Int, at: Int) {
  require links.has_rows()
  claim if links.has_arc(a, at) and links.has_arc(b, at) { a == b }
}

pub proof fn leaf_follows_its_neighbor(links: Adjacency, leaf: Int) {
  require links.is_piece(), links.has_node(leaf), links.starts[leaf + 1] == links.starts[leaf] + 1

  spec at = Int(links.starts.get(leaf) else 0)
  spec (neighbor, length) = (links.arc_target(at), links.arc_length(at))
  claim links.total(leaf) == links.total(neighbor) + (links.node_count - 2) * length

  prove every other in 0..links.node_count {
    if other != leaf {
      links.distance(leaf, other) == links.distance(neighbor, other) + length
    }
  } by {
    some_arc_leads_back(links, other, leaf)
    distance_goes_both_ways(links, other, leaf)
  }

  arc_is_link(links, leaf, at)
  prove every count in 0..links.node_count + 1 {
    links.total_to(leaf, count)
      == links.total_to(neighbor, count) + (count - 2 * Int(leaf < count)) * length
  }
}
