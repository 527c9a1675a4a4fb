// Why a neighborhood can't grow faster than it would with no cycles.
part of neighborhoods

// How many walks of up to `steps` links start at a node, if none goes straight back, and none
// starts by going to `from`.
spec fn walks(links: Adjacency, steps: Int, from: Int, node: Int) -> Int {
  decreases steps + 1
  claim result >= 0

  if steps < 0 { return 0 }
  1 + links.arcs_from(node).sum(at => if links.arc_target(at) == from {
    0
  } else {
    walks(links, steps - 1, node, links.arc_target(at))
  })
}

spec fn all_walks(links: Adjacency, steps: Int, node: Int) -> Int { walks(links, steps, -1, node) }

spec fn are_counts(links: Adjacency, counts: [u32], steps: Int) -> Bool {
  counts.size == links.node_count and every node in 0..counts.size {
    counts[node] == min(counts.size, all_walks(links, steps, node))
  }
}

spec fn grown(links: Adjacency, node: Int, inner: Int, outer: [u32]) -> Int {
  if (outer.get(node) else 0) == outer.size { return outer.size }
  arcs = links.arcs_from(node)
  min(
    outer.size,
    arcs.sum(at => Int(outer.get(links.arc_target(at)) else 0)) - (arcs.size - 1) * inner,
  )
}

// A node's total, if no distance counts as more than `steps + 1` of the shortest links.
spec fn capped_total(links: Adjacency, steps: Int, node: Int) -> Int {
  range_list(0, links.node_count)
    .sum(other => min(links.distance(node, other), (steps + 1) * links.shortest_link))
}

spec fn are_low(links: Adjacency, totals: [Int], steps: Int) -> Bool {
  totals.size == links.node_count
    and every node in 0..totals.size { totals[node] <= capped_total(links, steps, node) }
}

// Whether `other` is too near to a node to be over `steps` links away, and is nearer to it than to
// `from`.
spec fn is_ahead(links: Adjacency, steps: Int, from: Int, node: Int, other: Int) -> Bool {
  links.distance(other, node) < (steps + 1) * links.shortest_link
    and (from == -1 or links.distance(other, node) < links.distance(other, from))
}

spec fn count_ahead(links: Adjacency, steps: Int, from: Int, node: Int) -> Int {
  range_list(0, links.node_count).count(other => is_ahead(links, steps, from, node, other))
}

proof fn walks_go_by_the_arcs(links: Adjacency, steps: Int, from: Int, node: Int) {
  require steps >= 0
  claim walks(links, steps, from, node)
    == 1 + links.arcs_from(node).sum(at => if links.arc_target(at) == from {
      0
    } else {
      walks(links, steps - 1, node, links.arc_target(at))
    })
}

proof fn more_steps_are_more_walks(links: Adjacency, steps: Int, from: Int, node: Int) {
  decreases steps + 1
  claim walks(links, steps, from, node) <= walks(links, steps + 1, from, node)

  if steps >= 0 {
    prove every at in links.arcs_from(node) {
      walks(links, steps - 1, node, links.arc_target(at))
        <= walks(links, steps, node, links.arc_target(at))
    } by {
      more_steps_are_more_walks(links, steps - 1, node, links.arc_target(at))
    }
  }
}

// A node's walks either start along an arc, or don't.
proof fn walks_split(links: Adjacency, steps: Int, node: Int, at: Int) {
  spec next = links.arc_target(at)

  require links.is_piece(), links.has_arc(node, at), steps >= 0

  claim all_walks(links, steps, node)
    == walks(links, steps, next, node) + walks(links, steps - 1, node, next)

  prove every other in links.arcs_from(node) {
    links.arc_target(other) >= 0 and (links.arc_target(other) == next) == (other == at)
  } by {
    arc_is_link(links, node, at)
    arc_is_link(links, node, other)
  }

  sum_differs_at(
    links.arcs_from(node),
    at - links.starts[node],
    other => if links.arc_target(other) == -1 {
      0
    } else {
      walks(links, steps - 1, node, links.arc_target(other))
    },
    other => if links.arc_target(other) == next {
      0
    } else {
      walks(links, steps - 1, node, links.arc_target(other))
    },
  )
}

// How many more walks a neighbor has in one more step.
spec fn excess(links: Adjacency, steps: Int, node: Int, at: Int) -> Int {
  all_walks(links, steps + 1, links.arc_target(at)) - all_walks(links, steps, node)
}

proof fn walks_grow_by_the_excess(links: Adjacency, steps: Int, node: Int) {
  require links.is_piece(), links.has_node(node), steps >= 0
  claim every at in links.arcs_from(node) { excess(links, steps, node, at) >= 0 }
  claim all_walks(links, steps + 2, node)
    == all_walks(links, steps, node)
      + links.arcs_from(node).sum(at => excess(links, steps, node, at))

  prove every at in links.arcs_from(node) {
    next = links.arc_target(at)
    next >= 0
      and excess(links, steps, node, at) >= 0
      and excess(links, steps, node, at)
        == walks(links, steps + 1, node, next) - walks(links, steps - 1, node, next)
  } by {
    next = links.arc_target(at)
    walks_split(links, steps, node, at)

    // The neighbor's walks split at the same link, from its other end.
    walks_split(links, steps + 1, next, links.arc_between(next, node))
    more_steps_are_more_walks(links, steps, node, next)
  }
}

proof fn capping_each_part(arcs: [Int], cap: Int, part: fn(Int) -> Int) {
  require cap >= 0, every at in arcs { part(at) >= 0 }
  claim min(cap, arcs.sum(at => min(cap, part(at)))) == min(cap, arcs.sum(part))

  if arcs.size > 0 { capping_each_part(arcs[..arcs.size - 1], cap, part) }
}

proof fn count_grows(links: Adjacency, steps: Int, inner: [u32], outer: [u32], node: Int) {
  require links.is_piece(),
    links.has_node(node),
    steps >= 0,
    are_counts(links, inner, steps),
    are_counts(links, outer, steps + 1)
  claim grown(links, node, inner[node], outer)
    == min(links.node_count, all_walks(links, steps + 2, node))

  more_steps_are_more_walks(links, steps + 1, -1, node)
  if outer[node] < outer.size {
    (arcs, room) = (links.arcs_from(node), links.node_count - inner[node])
    walks_grow_by_the_excess(links, steps, node)
    capping_each_part(arcs, room, at => excess(links, steps, node, at))
    prove every at in arcs {
      (outer.get(links.arc_target(at)) else 0)
        == inner[node] + min(room, excess(links, steps, node, at))
    }

    prove arcs.sum(at => Int(outer.get(links.arc_target(at)) else 0))
      == arcs.size * inner[node] + arcs.sum(at => min(room, excess(links, steps, node, at)))
  }
}

proof fn counts_grow(links: Adjacency, steps: Int, inner: [u32], outer: [u32], after: [u32]) {
  require links.is_piece(),
    steps >= 0,
    are_counts(links, inner, steps),
    are_counts(links, outer, steps + 1)
  require after.size == inner.size,
    every node in 0..after.size { after[node] == grown(links, node, inner[node], outer) }
  claim are_counts(links, after, steps + 2)

  prove every node in 0..after.size {
    after[node] == min(after.size, all_walks(links, steps + 2, node))
  } by {
    count_grows(links, steps, inner, outer, node)
  }
}

proof fn count_of_any(nodes: [Int], arcs: [Int], test: fn(Int, Int) -> Bool) {
  claim nodes.count(node => any at in arcs { test(at, node) })
    <= arcs.sum(at => nodes.count(node => test(at, node)))

  if arcs.size > 0 {
    (rest, last) = (arcs[..arcs.size - 1], arcs[arcs.size - 1])
    count_of_any(nodes, rest, test)
  }
}

spec fn is_beyond(links: Adjacency, steps: Int, from: Int, node: Int, at: Int, other: Int) -> Bool {
  links.arc_target(at) != from and is_ahead(links, steps - 1, node, links.arc_target(at), other)
}

proof fn some_arc_leads_on(links: Adjacency, steps: Int, from: Int, node: Int, other: Int) {
  require links.is_piece(), links.has_node(node), links.has_node(other), links.shortest_link > 0
  require other != node, is_ahead(links, steps, from, node, other)
  claim any at in links.arcs_from(node) { is_beyond(links, steps, from, node, at, other) }

  some_arc_leads_back(links, other, node)
  prove every at in 0..links.arcs.size {
    if links.has_arc(node, at)
        and links.distance(other, links.arc_target(at)) + links.arc_length(at)
          == links.distance(other, node) {
      links.arcs_from(node)[at - links.starts[node]] == at
        and is_beyond(links, steps, from, node, at, other)
    }
  }
}

// Each node that's ahead has a walk of its own, which is a shortest path.
proof fn near_nodes_have_walks(links: Adjacency, steps: Int, from: Int, node: Int) {
  require links.is_piece(), links.has_node(node), steps >= -1, links.shortest_link > 0
  decreases steps + 1
  claim count_ahead(links, steps, from, node) <= walks(links, steps, from, node)

  if steps >= 0 {
    (nodes, arcs) = (range_list(0, links.node_count), links.arcs_from(node))
    prove every other in nodes {
      if other != node and is_ahead(links, steps, from, node, other) {
        any at in arcs { is_beyond(links, steps, from, node, at, other) }
      }
    } by {
      some_arc_leads_on(links, steps, from, node, other)
    }

    count_of_any(nodes, arcs, (at, other) => is_beyond(links, steps, from, node, at, other))
    prove count_ahead(links, steps, from, node)
      <= nodes.count(other => other == node)
        + nodes.count(other => any at in arcs { is_beyond(links, steps, from, node, at, other) })
    count_differs_at(nodes, node, other => other == node, _ => false)
    prove nodes.count(other => other == node) <= 1
    prove every at in arcs {
      nodes.count(other => is_beyond(links, steps, from, node, at, other))
        <= if links.arc_target(at) == from {
          0
        } else {
          walks(links, steps - 1, node, links.arc_target(at))
        }
    } by {
      near_nodes_have_walks(links, steps - 1, node, links.arc_target(at))
    }

    sum_le(
      arcs,
      at => nodes.count(other => is_beyond(links, steps, from, node, at, other)),
      at => if links.arc_target(at) == from {
        0
      } else {
        walks(links, steps - 1, node, links.arc_target(at))
      },
    )
    walks_go_by_the_arcs(links, steps, from, node)
  }
}

proof fn outsider_costs_a_link(links: Adjacency, steps: Int, node: Int) {
  require links.is_piece(), links.has_node(node), steps >= -1
  claim capped_total(links, steps, node)
      + (links.node_count - min(links.node_count, all_walks(links, steps + 1, node)))
        * links.shortest_link
    <= capped_total(links, steps + 1, node)

  if links.shortest_link > 0 {
    nodes = range_list(0, links.node_count)
    near_nodes_have_walks(links, steps + 1, -1, node)
    prove every other in nodes { links.distance(node, other) == links.distance(other, node) } by {
      distance_goes_both_ways(links, node, other)
    }

    prove every count in 0..links.node_count + 1 {
      first = range_list(0, count)
      first.sum(other => min(links.distance(node, other), (steps + 1) * links.shortest_link))
          + (count - first.count(other => is_ahead(links, steps + 1, -1, node, other)))
            * links.shortest_link
        <= first.sum(other => min(links.distance(node, other), (steps + 2) * links.shortest_link))
    }
  }
}

proof fn outsiders_cost_a_link(
  links: Adjacency,
  steps: Int,
  outer: [u32],
  before: [Int],
  after: [Int],
) {
  require links.is_piece(),
    steps >= 0,
    are_counts(links, outer, steps + 1),
    are_low(links, before, steps),
    after.size == before.size
  require every node in 0..after.size {
    after[node] == before[node] + (links.node_count - outer[node]) * links.shortest_link
  }

  claim are_low(links, after, steps + 1)

  prove every node in 0..after.size { after[node] <= capped_total(links, steps + 1, node) } by {
    outsider_costs_a_link(links, steps, node)
  }
}

proof fn first_steps(links: Adjacency) {
  require links.is_piece()
  claim every node in 0..links.node_count {
    all_walks(links, 0, node) == 1
      and all_walks(links, 1, node) == 1 + links.starts[node + 1] - links.starts[node]
      and (links.node_count - 1) * links.shortest_link <= capped_total(links, 0, node)
  } by {
    prove every at in links.arcs_from(node) {
      links.arc_target(at) >= 0 and walks(links, 0, node, links.arc_target(at)) == 1
    }

    prove all_walks(links, 0, node) == 1
    prove capped_total(links, -1, node) == 0
    outsider_costs_a_link(links, -1, node)
  }
}

proof fn capped_totals_are_low(links: Adjacency, steps: Int) {
  claim every node in 0..links.node_count { capped_total(links, steps, node) <= links.total(node) }
}
