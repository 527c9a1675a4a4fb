// Why each level of a walk is the new neighbors of the one before.
part of walk

// `order[..size]` has each node that has been seen, once.
spec fn are_listed(links: Adjacency, seen: [u64], order: [u32], size: Int) -> Bool {
  0 <= size <= order.size
    and (every at in 0..size { links.has_node(order[at]) and is_set(seen, order[at]) })
    and (every b in 0..size {
      every a in 0..b { order[a] != order[b] }
    })
    and every node in 0..links.node_count {
      if is_set(seen, node) {
        any at in 0..size { order[at] == node }
      }
    }
}

spec fn are_added(
  links: Adjacency,
  before: [u32],
  end: Int,
  seen: [u64],
  order: [u32],
  size: Int,
) -> Bool {
  are_listed(links, seen, order, size)
    and 0 <= end <= size
    and end <= before.size
    and order[..end] == before[..end]
}

spec fn are_met(links: Adjacency, arcs: [u32], before: [u64], seen: [u64]) -> Bool {
  seen.size == before.size
    and (every arc in arcs { is_set(seen, arc >> links.length_bits) })
    and every node in 0..64 * seen.size {
      is_set(seen, node)
        == (is_set(before, node) or any arc in arcs { arc >> links.length_bits == node })
    }
}

spec fn is_pushed(links: Adjacency, nodes: [u32], before: [u64], seen: [u64]) -> Bool {
  seen.size == before.size
    and (every from in nodes {
      every at in 0..links.arcs.size {
        if links.has_arc(from, at) { is_set(seen, links.arc_target(at)) }
      }
    })
    and every node in 0..64 * seen.size {
      is_set(seen, node) == is_set(before, node)
        or is_set(seen, node) and any from in nodes {
          any at in 0..links.arcs.size { links.has_arc(from, at) and links.arc_target(at) == node }
        }
    }
}

spec fn is_new_neighbor(links: Adjacency, seen: [u64], node: Int) -> Bool {
  links.has_node(node) and not is_set(seen, node) and any at in 0..links.arcs.size {
    links.has_arc(node, at) and is_set(seen, links.arc_target(at))
  }
}

spec fn is_pulled(links: Adjacency, seen: [u64], at: Int, found: u64, count: Int) -> Bool {
  every k in 0..64 {
    has_bit(found, k) == (k < count and is_new_neighbor(links, seen, 64 * at + k))
  }
}

proof fn more_are_pushed(
  links: Adjacency,
  done: [u32],
  nodes: [u32],
  arcs: [u32],
  first: [u64],
  before: [u64],
  seen: [u64],
) {
  require is_pushed(links, done, first, before),
    links.are_rows_of(arcs, nodes),
    are_met(links, arcs, before, seen)
  claim is_pushed(links, done + nodes, first, seen)
}

// Links go both ways, so it doesn't matter from which end they're followed.
proof fn pushing_is_pulling(links: Adjacency, before: Walk, start: Int, seen: [u64]) {
  require links.is_piece(), before.is_in(links), before.has_spread(links, start)
  require is_pushed(links, before.order[start..before.size], before.seen, seen)
  claim every node in 0..links.node_count {
    is_set(seen, node) == (before.has(node) or before.is_next_to(links, node))
  }

  prove every index in 0..before.size {
    every at in 0..links.arcs.size {
      if links.has_arc(before.order[index], at) {
        is_set(seen, links.arc_target(at)) and before.is_next_to(links, links.arc_target(at))
      }
    }
  } by {
    arc_is_link(links, before.order[index], at)
  }

  prove every node in 0..links.node_count {
    every at in 0..links.arcs.size {
      if links.has_arc(node, at) and before.has(links.arc_target(at)) { is_set(seen, node) }
    }
  } by {
    arc_is_link(links, node, at)
  }
}

proof fn a_level_is_spread(links: Adjacency, before: Walk, after: Walk) {
  require links.is_piece(), before.is_in(links), after.is_in(links), before.size <= after.size
  require after.order[..before.size] == before.order[..before.size]
  require every node in 0..links.node_count {
    after.has(node) == (before.has(node) or before.is_next_to(links, node))
  }

  claim after.has_spread(links, before.size)

  prove every node in before.order[..before.size] {
    every at in 0..links.arcs.size {
      if links.has_arc(node, at) { after.has(links.arc_target(at)) }
    }
  } by {
    arc_is_link(links, node, at)
  }
}

proof fn new_members_are_listed(links: Adjacency, before: Walk, found: [u64], after: Walk) {
  require before.is_in(links),
    after.seen.size == before.seen.size,
    found.size == before.seen.size,
    before.size <= after.size <= after.order.size
  require after.order[..before.size] == before.order[..before.size]
  require every node in 0..64 * found.size {
    is_set(found, node) == is_new_neighbor(links, before.seen, node)
  }

  require every node in 0..64 * found.size {
    after.has(node) == (before.has(node) or is_set(found, node))
  }

  require lists_members(after.order[before.size..after.size], found, 64 * found.size)
  claim after.is_in(links)
}
