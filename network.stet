// Checks a caller's links, and splits the network into its connected pieces.
import parallel
import ./adjacency {
  Adjacency, Link, eccentricities_are_limited, eccentricity_by_way_of, max_distance, part_size,
}
import ./piece_shape { Kind, PieceShape }
import ./rows { rows_of }
import ./search { Search }
import ./walk { Walk }

// A node's number is stored in 32 bits, with one to spare for a length.
const max_nodes = 1 << 31

// The most that a piece's links, or its size times its lowest node's eccentricity, may come to.
// Working out a bound adds up at most eight numbers of this size, which fits in an Int.
const max_sum = max_distance

// Why a network was refused. `too_long` holds the lowest node of the piece that's too long.
pub type InvalidNetwork =
  | bad_node_count(Int)
  | unknown_node(Link)
  | negative_length(Link)
  | too_long(Int)

InvalidNetwork is Shown {
  fn text(self) -> Text {
    match self {
      :bad_node_count(count) => "a network can have 0 to {max_nodes} nodes, not {count}"
      :unknown_node(link) => "the link from {link.from} to {link.to} names an unknown node"
      :negative_length(link) => "the link from {link.from} to {link.to} has a negative length"
      :too_long(node) => "the distances around node {node} are too long to add up in 64 bits"
    }
  }
}

// From this size up, a piece is worth laying out for the cache.
const large_size = 4096

// A connected piece. Its links refer to nodes by their positions in `nodes`, which is sorted unless
// the piece is large.
pub type Piece {
  pub readonly nodes: List<u32>,
  pub readonly links: Adjacency,
  pub readonly shape: PieceShape,
  pub readonly lowest: Int,  // The position of its lowest node.

  // No two of its nodes are farther apart than this. A large piece keeps the search that showed it.
  pub readonly distance_limit: Int = max_distance,
  first_search: Box<Search>? = none,
}
  claim if @is_laid_out() { @has_true_limit() }

// What the proofs take for granted of a piece. That it's built this way is only tested.
pub spec fn Piece.is_laid_out(self) -> Bool {
  @links.is_piece() and @nodes.size == @links.node_count and @links.has_node(@lowest)
}

spec fn Piece.has_true_limit(self) -> Bool {
  (every node in 0..@links.node_count { @links.eccentricity(node) <= @distance_limit })
    and if @first_search is some(search) {
      search.value.source == @lowest and search.value.is_true(@links)
    }
}

pub fn Piece.kind(self) -> Kind { @shape.kind() }

pub fn Piece.suits_batches(self) -> Bool { @shape.suits_batches(@links) }

pub fn Piece.search(self, source: Int) -> Search {
  require 0 <= source < @nodes.size
  claim Search.new.calls.size <= 1
  claim if @is_laid_out() { result.source == source and result.is_true(@links) }

  if source == @lowest and @first_search is some(search) {
    search.value
  } else {
    Search.new(@links, source, @shape.is_thin)
  }
}

// Where a node of the network is among the pieces.
pub data Place { piece: u32, position: u32 }

// Nodes that are numbered from 0, and the two-way links between them.
pub type Network { internal pieces: List<Piece>, piece_numbers: List<u32>, positions: List<u32> }
  claim @piece_numbers.size == @positions.size

// Builds a network whose links all have a length of 1.
pub fn Network.unweighted(node_count: Int, links: [(Int, Int)]) -> Network fails InvalidNetwork {
  Network.build(node_count, links, large_size, ((from, to)) => Link { from, to })
}

// Builds a network whose links have lengths of 0 or more. A link may be repeated, or join a node to
// itself.
pub fn Network.weighted(node_count: Int, links: [Link]) -> Network fails InvalidNetwork {
  Network.build(node_count, links, large_size, link => link)
}

// Tests lower `large`, to try what's meant for large pieces on small ones.
internal fn Network.build<T>(
  node_count: Int,
  items: [T],
  large: Size,
  link_of: pure fn(T) -> Link,
) -> Network fails InvalidNetwork {
  if not 0 <= node_count <= max_nodes { fail :bad_node_count(node_count) }
  var network = Network.lay_out(node_count, items, large, link_of)
  if not network.pieces.any(piece => piece.is_worth_rebuilding()) { return network }

  // Closed links would decide how a piece is laid out and searched, so this starts again without
  // them. They've had their say in whether the network is refused. Every piece loses its own, small
  // pieces too.
  limits = network.pieces.take().map(piece => piece.distance_limit)
  var open = items.map(link_of)
  open.retain(link => link.length <= limits[network.piece_numbers[link.from]])
  Network.lay_out(node_count, open, large, link => link)
}

// A link is closed if it's longer than any distance in its piece, so that no shortest path uses it.
// Only a large piece gains enough from losing one to pay for a second start.
fn Piece.is_worth_rebuilding(self) -> Bool {
  @kind() is not :small and @links.longest_link > @distance_limit
}

fn Network.lay_out<T>(
  node_count: Size,
  items: [T],
  large: Size,
  link_of: pure fn(T) -> Link,
) -> Network fails InvalidNetwork {
  longest = parallel.filled_by(items.size.ceil_div(part_size), part => {
    var most = 0
    for item in items.chunk_up_to(part, part_size) {
      most = max(most, checked_length(link_of(item), node_count))
    }

    most
  })

  var network = Network.split(rows_of(node_count, items, longest.max() else 0, link_of), large)

  // The whole network's rows have been freed by now, which leaves room for these searches.
  network.pieces.parallel_each((_, edit piece) => piece.make_first_search())
  network
}

fn Network.split(take rows: Adjacency, large: Size) -> Network {
  (order, groups) = connected_groups(rows, large)

  // A list of zeros would get small pages, which are slow to read at random.
  var positions = List.filled(rows.node_count, u32.max_value())
  var piece_numbers = List.filled(rows.node_count, u32(0))
  for piece, group in groups {
    nodes = order[group.start..group.end]
    for position, node in nodes {
      if position + 32 < nodes.size { positions.prefetch(nodes[position + 32]) }
      positions[node] = u32(position)
      if piece > 0 { piece_numbers[node] = u32(piece) }
    }
  }

  pieces = parallel.map(groups, group => {
    nodes = order[group.start..group.end]
    links = rows.renumbered(nodes, positions)
    Piece { nodes: copy nodes, links, shape: group.shape, lowest: positions[group.lowest] }
  })

  Network { pieces, piece_numbers, positions }
}

// A link from a node to itself is dropped, so its length doesn't count.
inline fn checked_length(link: Link, node_count: Int) -> Int fails InvalidNetwork {
  if not (0 <= link.from < node_count and 0 <= link.to < node_count) { fail :unknown_node(link) }
  if link.length < 0 { fail :negative_length(link) }
  if link.from == link.to { 0 } else { link.length }
}

pub fn Network.node_count(self) -> Size { @positions.size }

internal fn Network.place(self, node: Int) -> Place {
  Place { piece: @piece_numbers[node], position: @positions[node] }
}

// Where a piece's nodes are in a list of them all.
type Group { start: u32, end: u32, lowest: u32, shape: PieceShape }

// Returns all the nodes, piece by piece. The largest group is first, and ties go by lowest node.
fn connected_groups(rows: Adjacency, large: Size) -> (List<u32>, List<Group>) {
  var walk = Walk.new(rows.node_count), groups = List<Group>()
  for lowest in 0..rows.node_count {
    if walk.has_met(lowest) { continue }
    start = walk.size
    levels = walk.meet_piece(rows, lowest)
    shape = PieceShape.of_levels(levels, walk.size - start, large)
    groups.push(Group { start: u32(start), end: u32(walk.size), lowest: u32(lowest), shape })
  }

  var order = walk.into_order()
  for group in groups {
    edit nodes = order[group.start..group.end]
    match group.shape.node_order() {
      :ascending => nodes.sort()
      :hubs_first => put_hubs_first(rows, edit nodes)
      :as_walked => {}
    }
  }

  groups.sort_by_int(group => Int(group.start) - group.end)
  (order, groups)
}

// Most arcs lead to a hub, so keeping the hubs together keeps them in the cache. And a loop over a
// row is well predicted if the row before it was as long.
fn put_hubs_first(rows: Adjacency, edit nodes: [u32]) {
  bins = parallel.map(nodes, node => u8(255 - min(255, rows.degree(node))))
  var next = [0; 256], size = 0
  for bin in bins { next[bin] += 1 }
  for edit count in next { (count, size) = (size, size + count) }
  unsorted = copy nodes
  for at, bin in bins {
    nodes[next[bin]] = unsorted[at]
    next[bin] += 1
  }
}

// Searches from the lowest node, which limits the piece's distances and completes its shape.
fn Piece.make_first_search(edit self) fails InvalidNetwork {
  search = @checked_search()
  reach = search.eccentricity()

  // Any two nodes can meet by way of the lowest.
  prove every node in 0..@links.node_count {
    if @is_laid_out() { @links.eccentricity(node) <= 2 * reach }
  } by {
    eccentricity_by_way_of(@links, @lowest, node)
  }

  @distance_limit = 2 * reach
  @shape.add_search(@links, search)
  if @kind() is not :small { @first_search = Box.of(search) }
}

// Returns the search from the lowest node, unless the piece is too long for its sums to fit.
inline fn Piece.checked_search(self) -> Search fails InvalidNetwork {
  if @links.total_length() > max_sum { fail :too_long(@nodes[@lowest]) }
  search = Search.new(@links, @lowest, @shape.is_thin)
  if search.eccentricity() > max_sum / @nodes.size { fail :too_long(@nodes[@lowest]) }
  search
}
