// Links, laid out for searching: each node has a row of arcs, one for each of its neighbors.
part truth, proofs/truth, proofs/rows, proofs/layout

import parallel

// A link goes both ways, so `from` and `to` can be swapped.
pub data Link { from: Int, to: Int, length: Int = 1 }

pub type LengthBits = Int where 0 <= it < 32

// A node's row is at `starts[node]..starts[node + 1]` in `arcs`. An arc has its length in its low
// `length_bits`, and its target above them. If the two don't fit in 32 bits, `length_bits` is 0,
// and the lengths are in `long_lengths` instead.
pub data Adjacency {
  node_count: Size,
  shortest_link: Int,
  longest_link: Int,
  starts: List<Size>,
  arcs: List<u32>,
  length_bits: LengthBits,
  long_lengths: List<Int>,
}

// A parallel loop gives each core this many nodes at a time.
pub const part_size = 1 << 14

pub inline fn Adjacency.row(self, node: Int) -> [u32] { @arcs[@starts[node]..@starts[node + 1]] }

pub inline fn Adjacency.degree(self, node: Int) -> Int { @starts[node + 1] - @starts[node] }

pub inline fn Adjacency.target(self, arc: u32) -> u32 { arc >> @length_bits }

pub inline fn Adjacency.length_mask(self) -> u32 { (u32(1) << @length_bits) - 1 }

pub inline fn Adjacency.length_at(self, at: Int) -> Int {
  claim result == @arc_length(at)

  if @is_packed() { @arcs[at] & @length_mask() } else { @long_lengths[at] }
}

// Whether the lengths are in the arcs. If so, the length of any path fits in 32 bits too.
pub fn Adjacency.is_packed(self) -> Bool { @long_lengths.is_empty() }

pub fn Adjacency.has_equal_links(self) -> Bool { @shortest_link == @longest_link }

pub fn Adjacency.link_count(self) -> Int { @starts[@node_count] / 2 }

// For the links of one piece.
pub fn Adjacency.is_tree(self) -> Bool { @link_count() == @node_count - 1 }

pub fn Adjacency.total_length(self) -> i128 {
  if @has_equal_links() { return i128(@link_count()) * @shortest_link }
  if not @is_packed() { return @long_lengths.sum(length => i128(length)) / 2 }
  mask = @length_mask()
  @arcs.sum(arc => Int(arc & mask)) / 2
}

// Returns the links of a piece that's made of `nodes`. `positions` says where each node is in that
// list, which becomes its new number.
pub fn Adjacency.renumbered(self, nodes: [u32], positions: [u32]) -> Adjacency {
  spec is_ready = @has_rows() and every node in nodes { @has_node(node) }
  claim if is_ready { result.is_copy_of(self, nodes, positions) }

  var starts = List<Size>.filled(nodes.size + 1, 0)
  starts[1..].parallel_chunks(part_size, (first, edit sizes) => {
    for at in 0..sizes.size { sizes[at] = @degree(nodes[first + at]) }
  })

  for node in 0..nodes.size {
    invariant starts.size == nodes.size + 1
      and if is_ready {
        (every at in 0..node + 1 { starts[at] == start_among(self, nodes, at) })
          and every at in node..nodes.size {
            starts[at + 1] == row_in(@starts, @arcs, nodes[at]).size
          }
      }

    starts[node + 1] += starts[node]
  }

  var bounds = List.filled_by(nodes.size.ceil_div(part_size), part => Int(starts[part * part_size]))
  bounds.push(starts[nodes.size])
  var arcs = List.filled(starts[nodes.size], u32(0))
  spec whole = rows_in(@starts, @arcs, nodes)
  proof rows_are_in_place(self, @arcs, nodes, 0, nodes.size)
  ranges = parallel.map_parts(edit arcs, bounds, (part, edit out) => {
    invariant if is_ready {
      arcs.size == whole.size and every at in 0..bounds[part] {
        at < arcs.size and is_renumbered(arcs[at], whole[at], positions, @length_bits)
      }
    }

    proof rows_are_in_place(
      self,
      @arcs,
      nodes,
      min(nodes.size, part * part_size),
      min(nodes.size, (part + 1) * part_size),
    )
    @copy_all_rows(nodes.chunk_up_to(part, part_size), edit out)
    renumber(edit out, positions, @length_bits)
  })

  var long_lengths = List<Int>()
  if not @is_packed() {
    long_lengths.reserve_exact(arcs.size)
    for done, node in nodes {
      invariant long_lengths == rows_in(@starts, @long_lengths, nodes[..done])

      long_lengths.extend(@long_lengths[@starts[node]..@starts[node + 1]])
    }
  }

  longest_link = long_lengths.max() else (ranges.map(range => range.1).max() else 0)
  shortest_link = long_lengths.min() else (ranges.map(range => range.0).min() else 0)
  copied = Adjacency {
    node_count: nodes.size,
    shortest_link: min(shortest_link, longest_link),
    longest_link,
    starts,
    arcs,
    length_bits: @length_bits,
    long_lengths,
  }

  proof if is_ready { copied_rows_are_the_same(self, nodes, positions, copied) }
  copied
}

fn Adjacency.copy_all_rows(self, nodes: [u32], edit out: [u32]) {
  spec has_room = @has_rows()
    and (every node in nodes { @has_node(node) })
    and old out.size == rows_in(@starts, @arcs, nodes).size
  claim if has_room { out == rows_in(@starts, @arcs, nodes) }

  var done = 0, size = 0
  while done < nodes.size {
    invariant 0 <= done <= nodes.size
      and 0 <= size <= out.size
      and if has_room { out[..size] == rows_in(@starts, @arcs, nodes[..done]) }

    end = min(nodes.size, done + 128)
    @prefetch_rows(nodes[done..end])
    (count, arcs) = @copy_rows(nodes[done..end], edit out[size..])
    proof {
      rows_join(self, @arcs, nodes, done, min(end, done + count + 1))
    }

    (done, size) = (end, size + arcs)
  }
}

// Copies the nodes' rows to `out`, one after another, for as long as they fit. Returns how many
// nodes and how many arcs that was. One loop over those arcs has no branch at each row's end to
// mispredict.
pub inline fn Adjacency.copy_rows(self, nodes: [u32], edit out: [u32]) -> (Int, Int) {
  copy_rows(@starts, @arcs, nodes, edit out)
}

fn copy_rows(starts: [Size], arcs: [u32], nodes: [u32], edit out: [u32]) -> (Int, Int) {
  claim 0 <= result.0 <= nodes.size and 0 <= result.1 <= out.size
  claim out[..result.1] == rows_in(starts, arcs, nodes[..result.0])
  claim result.0 == nodes.size
    or rows_in(starts, arcs, nodes[..result.0 + 1]).size > out.size
    or starts[Int(nodes[result.0]) + 1] > arcs.size

  var size: Size = 0
  for at, node in nodes {
    (start, end) = (starts[node], starts[Int(node) + 1])

    // Copying a fixed number avoids that branch here too. The next row covers the excess.
    if 0 <= end - start <= 4 and start + 4 <= arcs.size and size + 4 <= out.size {
      out[size..size + 4].copy_from(arcs[start..start + 4])
    } else if size + end - start <= out.size {
      out[size..size + end - start].copy_from(arcs[start..end])
    } else {
      return (at, size)
    }

    size += end - start
  }

  (nodes.size, size)
}

// Starts loading the rows of nodes that are scattered through memory.
pub fn Adjacency.prefetch_rows(self, nodes: [u32]) {
  for node in nodes { @starts.prefetch(node) }
  for node in nodes { @arcs.prefetch(@starts[node]) }
}

// Copies the nodes' rows to the front of `out`, which grows to fit, and returns how many arcs they
// have.
pub inline fn Adjacency.gather_rows(self, nodes: [u32], edit out: List<u32>) -> Int {
  claim 0 <= result <= out.size
  claim if @has_rows() { @are_rows_of(out[..result], nodes) }

  proof if @has_rows() { rows_have_their_arcs(self, nodes) }
  var done = 0, size = 0
  while done < nodes.size {
    invariant 0 <= done <= nodes.size
      and 0 <= size <= out.size
      and out[..size] == rows_in(@starts, @arcs, nodes[..done])

    (more, arcs) = @copy_rows(nodes[done..], edit out[size..])
    (done, size) = (done + more, size + arcs)
    if done < nodes.size { out.grow_to(2 * out.size + 64, 0) }
  }

  size
}

// Replaces each arc's target by its position, and returns the least and the greatest length.
fn renumber(edit arcs: [u32], positions: [u32], length_bits: LengthBits) -> (Int, Int) {
  claim are_renumbered(arcs, old arcs, positions, length_bits)

  mask = (u32(1) << length_bits) - 1
  var shortest = mask, longest = u32(0)
  for edit arc in arcs {
    length = arc & mask
    (shortest, longest) = (min(shortest, length), max(longest, length))
    arc = (positions[arc >> length_bits] << length_bits) | length
  }

  (shortest, longest)
}
