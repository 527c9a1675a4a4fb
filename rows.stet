// Sorts a list of links into a row for each node.
//
// Writing each arc straight to its row would miss the cache every time. So the arcs are first
// sorted by blocks of nodes, and then each block's rows are filled in while they fit in the cache.
import parallel
import ./adjacency { Adjacency, LengthBits, Link, part_size }

// Arcs sort by their targets, and then by their lengths.
trait Arc: Plain + Ordered {
  pack(target: Int, length: Int, length_bits: LengthBits) -> Self
  unpack_target(self, length_bits: LengthBits) -> Int
}

u32 is Arc {
  fn pack(target: Int, length: Int, length_bits: LengthBits) -> u32 {
    (u32(target) << length_bits) | u32(length)
  }

  fn unpack_target(self, length_bits: LengthBits) -> Int { self >> length_bits }
}

type LongArc { target: u32, length: Int }
LongArc is Ordered

LongArc is Arc {
  fn pack(target: Int, length: Int, _length_bits: LengthBits) -> LongArc {
    LongArc { target: u32(target), length }
  }

  fn unpack_target(self, _length_bits: LengthBits) -> Int { @target }
}

// Returns the rows for links that have been checked, and are at most `longest` long. It drops the
// links from a node to itself, and all but the shortest between each pair of nodes.
pub fn rows_of<T>(
  node_count: Size,
  items: [T],
  longest: Int,
  link_of: pure fn(T) -> Link,
) -> Adjacency {
  var rows = Adjacency {
    node_count,
    shortest_link: 0,
    longest_link: longest,
    starts: [],
    arcs: [],
    length_bits: 0,
    long_lengths: [],
  }

  length_bits = u64(longest).bit_width()
  if length_bits + u64(max(node_count - 1, 1)).bit_width() <= 32 {
    rows.length_bits = length_bits
    (rows.starts, rows.arcs) = Sorted<u32>.new(node_count, items, length_bits, link_of).into_rows()
  } else {
    (starts, arcs) = Sorted<LongArc>.new(node_count, items, 0, link_of).into_rows()
    rows.starts = starts
    rows.arcs = arcs.map(arc => arc.target)
    rows.long_lengths = arcs.map(arc => arc.length)
  }

  rows
}

// The arcs of each batch of links, sorted by the block of nodes that they start from.
type Sorted<A: Arc> {
  node_count: Size,
  length_bits: LengthBits,
  block_count: Size,
  batch_count: Size,
  arcs: List<A>,
  sources: List<u16>,  // Where each arc's node is in its block.
  starts: List<Int>,  // For each batch, where each block's arcs start, and where the last ones end.
}

fn Sorted.new<A: Arc, T>(
  node_count: Size,
  items: [T],
  length_bits: LengthBits,
  link_of: pure fn(T) -> Link,
) -> Sorted<A> {
  block_count = node_count.ceil_div(part_size)
  batch_size = max(part_size, 64 * block_count)
  batch_count = items.size.ceil_div(batch_size)
  var arcs = List.filled(2 * items.size, A.pack(0, 0, 0))
  var sources = List.filled(2 * items.size, u16(0))
  var starts = List.filled(batch_count * (block_count + 1), 0)
  parallel.each_index(batch_count, batch => {
    links = items.chunk_up_to(batch, batch_size)
    edit batch_arcs = arcs.chunk_up_to(batch, 2 * batch_size)
    edit batch_sources = sources.chunk_up_to(batch, 2 * batch_size)
    var ends = List.filled(block_count + 1, 0)
    for item in links {
      link = link_of(item)
      if link.from == link.to { continue }
      ends[link.from / part_size] += 1
      ends[link.to / part_size] += 1
    }

    for block in 0..block_count { ends[block + 1] += ends[block] }

    // Filling each block from its end leaves `ends` at the starts.
    for item in reverse links {
      link = link_of(item)
      if link.from == link.to { continue }
      for (from, to) in [(link.from, link.to), (link.to, link.from)] {
        at = ends[from / part_size] - 1
        ends[from / part_size] = at
        batch_arcs[at] = A.pack(to, link.length, length_bits)
        batch_sources[at] = u16(from % part_size)
      }
    }

    for block, edit start in starts.chunk(batch, block_count + 1) {
      start = 2 * batch * batch_size + ends[block]
    }
  })

  Sorted { node_count, length_bits, block_count, batch_count, arcs, sources, starts }
}

fn Sorted.span(self, batch: Int, block: Int) -> (Int, Int) {
  at = batch * (@block_count + 1) + block
  (@starts[at], @starts[at + 1])
}

// Returns where each row starts, and the rows.
fn Sorted.into_rows(take self) -> (List<Size>, List<A>) {
  var bounds: List<Int> = [0]
  for block in 0..@block_count {
    var end = bounds[block]
    for batch in 0..@batch_count { end += @span(batch, block).1 - @span(batch, block).0 }
    bounds.push(end)
  }

  var rows = List.filled(bounds[@block_count], A.pack(0, 0, 0))
  degrees = parallel.map_parts(edit rows, bounds, (block, edit out) => @fill_block(block, edit out))

  // Repeats left a gap after each block, which this closes.
  var kept_bounds: List<Int> = [0]
  for block, sizes in degrees {
    kept_bounds.push(kept_bounds[block] + sizes.sum(size => Int(size)))
  }

  node_count = @node_count
  @sources = []
  var kept = take @arcs
  kept.truncate(kept_bounds[degrees.size])
  parallel.parts(edit kept, kept_bounds, (block, edit out) => {
    out.copy_from(rows[bounds[block]..bounds[block] + out.size])
  })

  rows = []
  var starts = List<Size>.filled(node_count + 1, 0)
  starts[1..].parallel_chunks(part_size, (first, edit out) => {
    block = first / part_size
    var end = kept_bounds[block]
    for at, degree in degrees[block] {
      end += degree
      out[at] = end
    }
  })

  (starts, kept)
}

// Writes a block's rows to the start of `out`, and returns their sizes.
fn Sorted.fill_block(self, block: Int, edit out: [A]) -> List<u32> {
  var ends = List.filled(min(part_size, @node_count - block * part_size), 0)
  for batch in 0..@batch_count {
    (start, end) = @span(batch, block)
    for source in @sources[start..end] { ends[source] += 1 }
  }

  var size = 0
  for edit end in ends { (end, size) = (size, size + end) }

  for batch in 0..@batch_count {
    (start, end) = @span(batch, block)
    arcs = @arcs[start..end]
    for at, source in @sources[start..end] {
      out[ends[source]] = arcs[at]
      ends[source] += 1
    }
  }

  drop_repeats(edit out, edit ends, @length_bits)
  List.filled_by(ends.size, row => u32(ends[row] - (ends.get(row - 1) else 0)))
}

// Keeps only the shortest of a row's arcs to each target, and moves the rows up to close the gaps.
fn drop_repeats<A: Arc>(edit arcs: [A], edit ends: [Int], length_bits: LengthBits) {
  // The last row to have each target, by its low bits. A row with no clash there has no repeat.
  mask = (1 << min(16, u64(arcs.size).bit_width())) - 1
  var last_rows = List.filled(mask + 1, u16(part_size))
  var start = 0, size = 0
  for row, edit end in ends {
    var has_clash = false
    row_start = size
    for at in start..end {
      arc = arcs[at]
      slot = arc.unpack_target(length_bits) & mask
      has_clash |= last_rows[slot] == row
      last_rows[slot] = u16(row)
      arcs[size] = arc
      size += 1
    }

    if has_clash {
      size = row_start + keep_shortest(edit arcs[row_start..size], length_bits)
    }

    (start, end) = (end, size)
  }
}

// Moves the shortest arc to each target to the front of a row, and returns how many those are.
fn keep_shortest<A: Arc>(edit row: [A], length_bits: LengthBits) -> Int {
  row.sort()
  var size = 1
  for at in 1..row.size {
    if row[at].unpack_target(length_bits) != row[size - 1].unpack_target(length_bits) {
      row[size] = row[at]
      size += 1
    }
  }

  size
}
