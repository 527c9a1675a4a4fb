// Visits nodes breadth first, taking no account of lengths.
part proofs/walk

import ./adjacency { Adjacency, LengthBits, arc_is_link, part_size, row_has_its_arcs }
import ./bits {
  add_member, add_members, has_member, is_set, lists_members, lowest_bit_is_dropped, set_bit,
}

// A walk can go through one piece after another. `order[..size]` is the nodes that it has met.
pub type Walk {
  pub readonly order: List<u32>,
  pub readonly size: Size = 0,
  seen: List<u64>,
  arcs: List<u32> = [],
}

pub fn Walk.new(node_count: Size) -> Walk {
  claim result.size == 0 and every node in 0..node_count { not result.has(node) }
  claim every links: Adjacency {
    if links.node_count == node_count { result.is_in(links) }
  }

  // `order` has a spare place, since a node is written there before it's known to be new.
  Walk {
    order: List.filled(node_count + 1, u32(0)),
    seen: List.filled(node_count.ceil_div(64), u64(0)),
  }
}

pub fn Walk.into_order(take self) -> List<u32> { take @order }

pub fn Walk.has_met(self, node: Int) -> Bool { has_member(@seen, node) }

pub spec fn Walk.has(self, node: Int) -> Bool { is_set(@seen, node) }

pub spec fn Walk.is_in(self, links: Adjacency) -> Bool {
  @seen.size == links.node_count.ceil_div(64) and are_listed(links, @seen, @order, @size)
}

// Meets all of the piece that `source` is in. Returns how many nodes each level has.
pub fn Walk.meet_piece(edit self, links: Adjacency, source: Int) -> List<Int> {
  var start: Int = @size, levels = List<Int>()
  @begin(source)
  while start < @size {
    levels.push(@size - start)
    start = @spread(links, start)
  }

  levels
}

// Meets a node, which is the first level of its piece.
pub fn Walk.begin(edit self, source: Int) {
  claim @size == old @size + 1 and @size <= @order.size and @order[old @size] == source
  claim every links: Adjacency {
    if (old self).is_in(links) and links.has_node(source) and not (old self).has(source) {
      @is_in(links) and every node in 0..links.node_count {
        @has(node) == ((old self).has(node) or node == source)
      }
    }
  }

  @order[@size] = u32(source)
  set_bit(edit @seen, source)
  @size += 1
}

// Meets the new neighbors of the last level, which is `order[start..size]`. Returns where they
// start.
pub fn Walk.spread(edit self, links: Adjacency, start: Int) -> Int {
  claim result == old @size and result <= @size
  claim if links.is_piece() and (old self).is_in(links) and (old self).has_spread(links, start) {
    @is_in(links)
      and @has_spread(links, result)
      and @order[..result] == (old @order)[..result]
      and every node in 0..links.node_count {
        @has(node) == ((old self).has(node) or (old self).is_next_to(links, node))
      }
  }

  end = @size
  spec before = self
  if is_crowded(links, @order[start..end], links.node_count - end) {
    @pull(links)
  } else {
    @size = push(links, edit @order, edit @seen, edit @arcs, start, end)
    proof if links.is_piece() and before.is_in(links) and before.has_spread(links, start) {
      pushing_is_pulling(links, before, start, @seen)
    }
  }

  proof if links.is_piece() and before.is_in(links) and before.has_spread(links, start) {
    a_level_is_spread(links, before, self)
  }

  end
}

// Whether it has met all the neighbors of `order[..count]`.
pub spec fn Walk.has_spread(self, links: Adjacency, count: Int) -> Bool {
  0 <= count <= @size <= @order.size and every node in @order[..count] {
    every at in 0..links.arcs.size {
      if links.has_arc(node, at) { @has(links.arc_target(at)) }
    }
  }
}

pub spec fn Walk.is_next_to(self, links: Adjacency, node: Int) -> Bool {
  any at in 0..links.arcs.size { links.has_arc(node, at) and @has(links.arc_target(at)) }
}

// Whether a level has so many arcs that it's quicker to start from the nodes that are left. This is
// from Beamer, Asanović and Patterson's direction-optimizing search.
fn is_crowded(links: Adjacency, level: [u32], nodes_left: Int) -> Bool {
  enough = nodes_left / 8 + links.node_count / 64 + 64
  if level.size >= enough { return true }

  // Fewer nodes will do if they're hubs, with nearly the arcs of that many average ones.
  usual_degree = max(4, 2 * links.arcs.size / (3 * links.node_count))
  level.size >= enough / 16 and level.sum(node => links.degree(node)) >= usual_degree * enough
}

// Adds the new neighbors of `order[start..end]` after it, and returns where they end.
fn push(
  links: Adjacency,
  edit order: [u32],
  edit seen: [u64],
  edit arcs: List<u32>,
  start: Int,
  end: Int,
) -> Int {
  spec is_ready =
    links.has_rows() and 0 <= start <= end and are_listed(links, old seen, old order, end)
  claim end <= result
  claim if is_ready {
    is_pushed(links, (old order)[start..end], old seen, seen)
      and are_added(links, old order, end, seen, order, result)
  }

  var size = end
  if end - start < 8 {
    for at in start..end {
      invariant if is_ready {
        is_pushed(links, (old order)[start..at], old seen, seen)
          and are_added(links, old order, end, seen, order, size)
      }

      node = order[at]
      size = meet(links, links.row(node), edit order, edit seen, size)
    }

    return size
  }

  var first = start
  while first < end {
    invariant if is_ready {
      is_pushed(links, (old order)[start..min(end, first)], old seen, seen)
        and are_added(links, old order, end, seen, order, size)
    }

    nodes = order[first..min(end, first + 128)]
    spec (some_nodes, seen_before) = (nodes, seen)
    links.prefetch_rows(nodes)
    count = links.gather_rows(nodes, edit arcs)
    size = meet(links, arcs[..count], edit order, edit seen, size)
    proof if is_ready {
      more_are_pushed(
        links,
        (old order)[start..first],
        some_nodes,
        arcs[..count],
        old seen,
        seen_before,
        seen,
      )
    }

    first += 128
  }

  size
}

// Adds the new targets of some arcs to `order[..end]`, and returns where they end.
inline fn meet(
  links: Adjacency,
  arcs: [u32],
  edit order: [u32],
  edit seen: [u64],
  end: Int,
) -> Int {
  spec is_ready = are_listed(links, old seen, old order, end)
    and every arc in arcs { arc >> links.length_bits < links.node_count }
  claim end <= result and are_met(links, arcs, old seen, seen)
  claim if is_ready { are_added(links, old order, end, seen, order, result) }

  var size = end
  for arc in arcs {
    next = links.target(arc)
    is_new = add_member(edit seen, next)
    order[size] = next
    size += Int(is_new)
  }

  size
}

// Adds each new node that has a neighbor which has been met.
fn Walk.pull(edit self, links: Adjacency) {
  spec is_ready = links.has_rows() and (old self).is_in(links)
  claim old @size <= @size
  claim if is_ready {
    @is_in(links)
      and @order[..old @size] == (old @order)[..old @size]
      and every node in 0..links.node_count {
        @has(node) == ((old self).has(node) or (old self).is_next_to(links, node))
      }
  }

  var found = List.filled(@seen.size, u64(0))
  found.parallel_chunks(part_size / 64, (first, edit words) => {
    for at, edit word in words { word = pull_word(links, @seen, first + at) }
  })

  prove if is_ready {
    every at in 0..found.size { is_pulled(links, @seen, at, found[at], 64) }
  }

  prove if is_ready {
    every node in 0..64 * found.size { is_set(found, node) == is_new_neighbor(links, @seen, node) }
  }

  spec before = self
  @size = add_members(found, edit @seen, edit @order, @size)
  proof if is_ready { new_members_are_listed(links, before, found, self) }
}

inline fn pull_word(links: Adjacency, seen: [u64], at: Int) -> u64 {
  claim if links.has_rows() { is_pulled(links, seen, at, result, 64) }

  var found = u64(0), rest = ~seen[at]
  while rest != 0 {
    invariant every k in 0..64 {
      has_bit(rest, k) == (k >= rest.trailing_zeros() and not has_bit(seen[at], k))
    }

    invariant if links.has_rows() { is_pulled(links, seen, at, found, rest.trailing_zeros()) }

    bit = rest.trailing_zeros()
    proof lowest_bit_is_dropped(rest)
    if 64 * at + bit >= links.node_count { break }
    is_next = leads_to_any(links.row(64 * at + bit), seen, links.length_bits)
    prove if links.has_rows() { is_next == is_new_neighbor(links, seen, 64 * at + bit) }
    prove every k in 0..64 {
      has_bit(found | (u64(is_next) << bit), k) == (has_bit(found, k) or is_next and k == bit)
    }

    found |= u64(is_next) << bit
    rest &= rest - 1
  }

  found
}

inline fn leads_to_any(row: [u32], nodes: [u64], length_bits: LengthBits) -> Bool {
  claim result == any arc in row { is_set(nodes, arc >> length_bits) }

  if row.size > 8 { return row.any(arc => has_member(nodes, arc >> length_bits)) }

  // In a short row, stopping early saves less than guessing wrongly where.
  var bits = u64(0)
  for done, arc in row {
    invariant (bits & 1 == 1)
      == any earlier in row[..done] { is_set(nodes, earlier >> length_bits) }

    bits |= nodes[arc >> length_bits >> 6] >> ((arc >> length_bits) & 63)
  }

  bits & 1 == 1
}
