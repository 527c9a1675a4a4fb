// The true distances in a piece, which the claims hold the code to. None of this runs.
part of adjacency

// No two nodes of a piece are farther apart than this, since a piece is refused if its links add up
// to more.
pub const max_distance = 1_000_000_000_000_000_000

pub spec fn Adjacency.has_node(self, node: Int) -> Bool { 0 <= node < @node_count }

// Whether the arc at this position is in the node's row.
pub spec fn Adjacency.has_arc(self, node: Int, at: Int) -> Bool {
  0 <= node < @starts.size - 1 and @starts[node] <= at < @starts[node + 1]
}

pub spec fn Adjacency.arc_target(self, at: Int) -> Int {
  if 0 <= at < @arcs.size { @arcs[at] >> @length_bits } else { 0 }
}

pub spec fn Adjacency.arc_length(self, at: Int) -> Int {
  if @long_lengths.size > 0 { return @long_lengths.get(at) else 0 }
  if 0 <= at < @arcs.size { @arcs[at] & ((u32(1) << @length_bits) - 1) } else { 0 }
}

// The position of the arc from one node to another, if there is one.
pub spec fn Adjacency.arc_between(self, from: Int, to: Int) -> Int {
  opaque
  range_list(0, @arcs.size).find_where(at => @has_arc(from, at) and @arc_target(at) == to) else -1
}

pub spec fn Adjacency.is_link(self, from: Int, to: Int) -> Bool {
  @has_arc(from, @arc_between(from, to)) and @arc_target(@arc_between(from, to)) == to
}

pub spec fn Adjacency.link_length(self, from: Int, to: Int) -> Int {
  @arc_length(@arc_between(from, to))
}

// Whether these nodes lead from one to another by links.
pub spec fn Adjacency.is_path(self, path: [Int], from: Int, to: Int) -> Bool {
  path.size > 0
    and path[0] == from
    and path[path.size - 1] == to
    and every at in 1..path.size { @is_link(path[at - 1], path[at]) }
}

pub spec fn Adjacency.path_length(self, path: [Int]) -> Int {
  if path.size < 2 { return 0 }
  @path_length(path[..path.size - 1]) + @link_length(path[path.size - 2], path[path.size - 1])
}

// A path of any size, which a List isn't.
spec data Route { nodes: List<Int> }

spec fn Adjacency.has_path(self, from: Int, to: Int, length: Int) -> Bool {
  opaque
  any route: Route {
    @is_path(route.nodes, from, to) and @path_length(route.nodes) == length
  }
}

spec fn Adjacency.first_length(self, from: Int, to: Int, least: Int) -> Int {
  decreases max_distance + 1 - least

  if least > max_distance or @has_path(from, to, least) { return least }
  @first_length(from, to, least + 1)
}

// The least length that any path between two nodes has.
pub spec fn Adjacency.distance(self, from: Int, to: Int) -> Int {
  opaque
  @first_length(from, to, 0)
}

// Which of the first `count` nodes is farthest from a node.
spec fn Adjacency.farthest_of(self, node: Int, count: Int) -> Int {
  claim if count > 0 { 0 <= result < count }
  claim every other in 0..count { @distance(node, other) <= @distance(node, result) }

  if count <= 1 { return 0 }
  best = @farthest_of(node, count - 1)
  if @distance(node, count - 1) > @distance(node, best) { count - 1 } else { best }
}

pub spec fn Adjacency.farthest(self, node: Int) -> Int {
  opaque

  claim if @node_count > 0 { @has_node(result) }

  @farthest_of(node, @node_count)
}

pub spec fn Adjacency.eccentricity(self, node: Int) -> Int {
  opaque
  @distance(node, @farthest(node))
}

pub spec fn Adjacency.total(self, node: Int) -> Int {
  opaque
  range_list(0, @node_count).sum(other => @distance(node, other))
}

// What the proofs take for granted of a piece's links. That building a network gives such links is
// only tested, by `Adjacency.check`.
pub spec fn Adjacency.is_piece(self) -> Bool {
  opaque
  @has_rows() and @is_two_way() and @is_connected()
}

pub spec fn Adjacency.has_rows(self) -> Bool {
  0 < @node_count <= 1 << 31
    and @starts.size == @node_count + 1
    and @starts[0] == 0
    and @starts[@node_count] == @arcs.size
    and (every node in 0..@node_count { @starts[node] <= @starts[node + 1] <= @arcs.size })
    and (@long_lengths.size == 0 or @long_lengths.size == @arcs.size)
    and 0 <= @shortest_link <= @longest_link
    and every at in 0..@arcs.size {
      @has_node(@arc_target(at)) and @shortest_link <= @arc_length(at) <= @longest_link
    }
}

// Each arc is the only one to its target, which has one as long that leads back.
spec fn Adjacency.is_two_way(self) -> Bool {
  opaque
  every node in 0..@node_count {
    every at in 0..@arcs.size {
      if @has_arc(node, at) { @goes_both_ways(node, at) }
    }
  }
}

spec fn Adjacency.goes_both_ways(self, node: Int, at: Int) -> Bool {
  next = @arc_target(at)
  next != node
    and @arc_between(node, next) == at
    and @is_link(next, node)
    and @link_length(next, node) == @arc_length(at)
}

// A path joins any two nodes, and its length fits in 32 bits if the lengths are packed.
spec fn Adjacency.is_connected(self) -> Bool {
  opaque
  every from in 0..@node_count {
    every to in 0..@node_count {
      @distance(from, to)
        <= if @long_lengths.size == 0 { u32.max_value() - 1 } else { max_distance }
    }
  }
}

// Whether these are the true distances from `source`, and no node is farther than `farthest`.
pub spec fn Adjacency.are_distances(self, found: [Int], source: Int, farthest: Int) -> Bool {
  found.size == @node_count
    and @has_node(source)
    and @has_node(farthest)
    and every node in 0..found.size {
      found[node] == @distance(source, node) and found[node] <= found[farthest]
    }
}

// Whether `arcs` has each arc in the rows of some nodes, and no others.
pub spec fn Adjacency.are_rows_of(self, arcs: [u32], nodes: [u32]) -> Bool {
  (every node in nodes {
    every at in 0..@arcs.size {
      if @has_arc(node, at) { arcs.has(@arcs[at]) }
    }
  })
    and every arc in arcs {
      any node in nodes {
        any at in 0..@arcs.size { @has_arc(node, at) and @arcs[at] == arc }
      }
    }
}

// Whether counting links gives the distances.
pub spec fn Adjacency.has_hops(self) -> Bool { @is_piece() and 0 < @shortest_link == @longest_link }

// How many links apart two nodes are, if the links are equal.
pub spec fn Adjacency.hops(self, from: Int, to: Int) -> Int {
  opaque

  claim result >= 0

  @distance(from, to) / max(1, @shortest_link)
}

pub spec fn Adjacency.is_shortest_path(self, path: [Int], from: Int, to: Int) -> Bool {
  @is_path(path, from, to) and @path_length(path) == @distance(from, to)
}

// The positions of the arcs in a node's row.
pub spec fn Adjacency.arcs_from(self, node: Int) -> [Int] {
  if 0 <= node < @starts.size - 1 { range_list(@starts[node], @starts[node + 1]) } else { [] }
}

// Whether these are the rows of some nodes, with `positions` in place of the old numbers.
pub spec fn Adjacency.is_copy_of(self, links: Adjacency, nodes: [u32], positions: [u32]) -> Bool {
  @node_count == nodes.size
    and @starts.size == nodes.size + 1
    and every place in 0..nodes.size { @has_row_of(links, place, nodes[place], positions) }
}

pub spec fn Adjacency.has_row_of(
  self,
  links: Adjacency,
  place: Int,
  node: Int,
  positions: [u32],
) -> Bool {
  0 <= place < @starts.size - 1
    and 0 <= node < links.starts.size - 1
    and @starts[place + 1] <= @arcs.size
    and @starts[place + 1] - @starts[place] == links.starts[node + 1] - links.starts[node]
    and every at in @starts[place]..@starts[place + 1] {
      from = links.starts[node] + at - @starts[place]
      positions.get(links.arc_target(from)) is some(position)
        and position == @arc_target(at)
        and @arc_length(at) == links.arc_length(from)
    }
}
