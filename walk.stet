// Visits nodes breadth first, taking no account of lengths.
import ./adjacency { Adjacency, LengthBits, part_size }

// A walk can go through one piece after another. `order[..size]` is the nodes that it has met.
pub type Walk {
  pub readonly order: List<u32>,
  pub readonly size: Size = 0,
  seen: List<u64>,
  arcs: List<u32> = [],
}

pub fn Walk.new(node_count: Size) -> Walk {
  // `order` has a spare place, since a node is written there before it's known to be new.
  Walk {
    order: List.filled(node_count + 1, u32(0)),
    seen: List.filled(node_count.ceil_div(64), u64(0)),
  }
}

pub fn Walk.into_order(take self) -> List<u32> { take @order }

pub fn Walk.has_met(self, node: Int) -> Bool { has_bit(@seen, node) }

inline fn has_bit(bits: [u64], at: Int) -> Bool { (bits[at >> 6] >> (at & 63)) & 1 == 1 }

// Meets all of the piece that `source` is in. Calls `on_level` with the nodes that are no links
// away from it, then those that are one away, and so on. Returns how many levels there were.
pub fn Walk.cover(edit self, links: Adjacency, source: Int, on_level: fn(Int, [u32])) -> Int {
  var start: Int = @size, level = 0
  @order[start] = u32(source)
  @seen[source >> 6] |= u64(1) << (source & 63)
  @size += 1
  while start < @size {
    end = @size
    on_level(level, @order[start..end])
    if is_crowded(links, @order[start..end], links.node_count - end) {
      @pull(links)
    } else {
      @size = push(links, edit @order, edit @seen, edit @arcs, start, end)
    }

    (start, level) = (end, level + 1)
  }

  level
}

// Whether a level has so many arcs that it's quicker to start from the nodes that are left. This is
// from Beamer, Asanović and Patterson's direction-optimizing search.
fn is_crowded(links: Adjacency, level: [u32], nodes_left: Int) -> Bool {
  enough = nodes_left / 8 + links.node_count / 64 + 64
  level.size >= enough
    or level.size >= enough / 16 and level.sum(node => links.degree(node)) >= 4 * enough
}

// Adds the new neighbors of `order[start..end]` after it, and returns where they end.
fn push(
  links: Adjacency,
  edit order: [u32],
  edit seen: [u64],
  edit arcs: List<u32>,
  start: Int,
  end: Int,
) -> Int {
  var size = end
  if end - start < 8 {
    for at in start..end {
      size = meet(links, links.row(order[at]), edit order, edit seen, size)
    }

    return size
  }

  for first in start..end by 128 {
    nodes = order[first..min(end, first + 128)]
    links.prefetch_rows(nodes)
    count = links.gather_rows(nodes, edit arcs)
    size = meet(links, arcs[..count], edit order, edit seen, size)
  }

  size
}

// Adds the new targets of some arcs to `order[..end]`, and returns where they end.
inline fn meet(
  links: Adjacency,
  arcs: [u32],
  edit order: [u32],
  edit seen: [u64],
  end: Int,
) -> Int {
  var size = end
  for arc in arcs {
    next = links.target(arc)
    (word, bit) = (seen[next >> 6], u64(1) << (next & 63))
    seen[next >> 6] = word | bit
    order[size] = next
    size += Int(word & bit == 0)
  }

  size
}

// Adds each new node that has a neighbor which has been met.
fn Walk.pull(edit self, links: Adjacency) {
  var found = List.filled(@seen.size, u64(0))
  found.parallel_chunks(part_size / 64, (first, edit words) => {
    for at, edit word in words { word = pull_word(links, @seen, first + at) }
  })

  for at, word in found {
    @seen[at] |= word
    var rest = word
    while rest != 0 {
      @order[@size] = u32(64 * at + rest.trailing_zeros())
      @size += 1
      rest &= rest - 1
    }
  }
}

inline fn pull_word(links: Adjacency, seen: [u64], at: Int) -> u64 {
  var found = u64(0), rest = ~seen[at]
  while rest != 0 {
    bit = rest.trailing_zeros()
    if 64 * at + bit >= links.node_count { break }
    found |= u64(leads_to_any(links.row(64 * at + bit), seen, links.length_bits)) << bit
    rest &= rest - 1
  }

  found
}

inline fn leads_to_any(row: [u32], nodes: [u64], length_bits: LengthBits) -> Bool {
  if row.size > 8 { return row.any(arc => has_bit(nodes, arc >> length_bits)) }

  // In a short row, stopping early saves less than guessing wrongly where.
  var bits = u64(0)
  for arc in row {
    bits |= nodes[arc >> length_bits >> 6] >> ((arc >> length_bits) & 63)
  }

  bits & 1 == 1
}
