// Checks a caller's links, and splits the network into its connected pieces.
import parallel
import ./adjacency {
  Adjacency, Link, eccentricities_are_limited, eccentricity_by_way_of, max_distance, part_size,
}
import ./branches { Branches }
import ./rows { rows_of }
import ./search { Search }
import ./walk { Walk }

// A node's number is stored in 32 bits, with one to spare for a length.
const max_nodes = 1 << 31

// Working out a bound adds up at most eight numbers of this size, which fits in an Int.
const max_sum = 1_000_000_000_000_000_000

// Why a network was refused. `too_long` holds the lowest node of the piece that's too long.
pub type InvalidNetwork =
  | bad_node_count(Int)
  | unknown_node(Link)
  | negative_length(Link)
  | too_long(Int)

InvalidNetwork is Shown {
  fn text(self) -> Text {
    match self {
      :bad_node_count(count) => "a network can have 0 to {max_nodes} nodes, not {count}"
      :unknown_node(link) => "the link from {link.from} to {link.to} names an unknown node"
      :negative_length(link) => "the link from {link.from} to {link.to} has a negative length"
      :too_long(node) => "the distances around node {node} are too long to add up in 64 bits"
    }
  }
}

// From this size up, a piece is worth laying out for the cache.
const large_size = 4096

// A connected piece. Its links refer to nodes by their positions in `nodes`, which is sorted unless
// the piece is large.
pub type Piece {
  pub readonly nodes: List<u32>,
  pub readonly links: Adjacency,
  pub readonly kind: Kind,
  is_thin: Bool,
  has_few_levels: Bool,      // Whether even its outliers are only a few links out.
  pub readonly lowest: Int,  // The position of its lowest node.

  // No two of its nodes are farther apart than this. A large piece keeps the search that showed it.
  pub readonly distance_limit: Int = max_distance,
  first_search: Box<Search>? = none,
}
  claim if @is_laid_out() { @has_true_limit() }

// What the proofs take for granted of a piece. That it's built this way is only tested.
pub spec fn Piece.is_laid_out(self) -> Bool {
  @links.is_piece() and @nodes.size == @links.node_count and @links.has_node(@lowest)
}

spec fn Piece.has_true_limit(self) -> Bool {
  (every node in 0..@links.node_count { @links.eccentricity(node) <= @distance_limit })
    and if @first_search is some(search) {
      search.value.source == @lowest and search.value.is_true(@links)
    }
}

pub fn Piece.suits_batches(self) -> Bool {
  @kind is :shallow and @has_few_levels and @links.has_equal_links() and @links.shortest_link > 0
}

pub fn Piece.search(self, source: Int) -> Search {
  require 0 <= source < @nodes.size
  claim Search.new.calls.size <= 1
  claim if @is_laid_out() { result.source == source and result.is_true(@links) }

  if source == @lowest and @first_search is some(search) {
    search.value
  } else {
    Search.new(@links, source, @is_thin)
  }
}

// In a shallow piece, such as a social network, most nodes are a few links from one another. A
// street map is deep.
pub type Kind = small | shallow | deep

// Where a node of the network is among the pieces.
pub data Place { piece: u32, position: u32 }

// Nodes that are numbered from 0, and the two-way links between them.
pub type Network { internal pieces: List<Piece>, piece_numbers: List<u32>, positions: List<u32> }
  claim @piece_numbers.size == @positions.size

// Builds a network whose links all have a length of 1.
pub fn Network.unweighted(node_count: Int, links: [(Int, Int)]) -> Network fails InvalidNetwork {
  Network.build(node_count, links, large_size, ((from, to)) => Link { from, to })
}

// Builds a network whose links have lengths of 0 or more. A link may be repeated, or join a node to
// itself.
pub fn Network.weighted(node_count: Int, links: [Link]) -> Network fails InvalidNetwork {
  Network.build(node_count, links, large_size, link => link)
}

// Tests lower `large`, to try what's meant for large pieces on small ones.
internal fn Network.build<T>(
  node_count: Int,
  items: [T],
  large: Size,
  link_of: pure fn(T) -> Link,
) -> Network fails InvalidNetwork {
  if not 0 <= node_count <= max_nodes { fail :bad_node_count(node_count) }
  var network = Network.lay_out(node_count, items, large, link_of)
  if not network.pieces.any(piece => piece.has_closed_links()) { return network }

  // Closed links would decide how a piece is laid out and searched, so this starts again without
  // them. They've had their say in whether the network is refused.
  limits = network.pieces.take().map(piece => piece.distance_limit)
  var open = items.map(link_of)
  open.retain(link => link.length <= limits[network.piece_numbers[link.from]])
  Network.lay_out(node_count, open, large, link => link)
}

// A link is closed if it's longer than any distance in its piece, so that no shortest path uses it.
// A small piece has too little to gain from dropping one.
fn Piece.has_closed_links(self) -> Bool {
  @kind is not :small and @links.longest_link > @distance_limit
}

fn Network.lay_out<T>(
  node_count: Size,
  items: [T],
  large: Size,
  link_of: pure fn(T) -> Link,
) -> Network fails InvalidNetwork {
  longest = parallel.filled_by(items.size.ceil_div(part_size), part => {
    var most = 0
    for item in items.chunk_up_to(part, part_size) {
      most = max(most, checked_length(link_of(item), node_count))
    }

    most
  })

  var network = Network.split(rows_of(node_count, items, longest.max() else 0, link_of), large)

  // The whole network's rows have been freed by now, which leaves room for these searches.
  network.pieces.parallel_each((_, edit piece) => piece.find_limit())
  network
}

fn Network.split(take rows: Adjacency, large: Size) -> Network {
  (order, groups) = connected_groups(rows, large)

  // A list of zeros would get small pages, which are slow to read at random.
  var positions = List.filled(rows.node_count, u32.max_value())
  var piece_numbers = List.filled(rows.node_count, u32(0))
  for piece, group in groups {
    nodes = order[group.start..group.end]
    for position, node in nodes {
      if position + 32 < nodes.size { positions.prefetch(nodes[position + 32]) }
      positions[node] = u32(position)
      if piece > 0 { piece_numbers[node] = u32(piece) }
    }
  }

  pieces = parallel.map(groups, group => {
    nodes = order[group.start..group.end]
    links = rows.renumbered(nodes, positions)
    Piece {
      nodes: copy nodes,
      links,
      kind: group.kind,
      is_thin: group.is_thin,
      has_few_levels: group.has_few_levels,
      lowest: positions[group.lowest],
    }
  })

  Network { pieces, piece_numbers, positions }
}

// A link from a node to itself is dropped, so its length doesn't count.
inline fn checked_length(link: Link, node_count: Int) -> Int fails InvalidNetwork {
  if not (0 <= link.from < node_count and 0 <= link.to < node_count) { fail :unknown_node(link) }
  if link.length < 0 { fail :negative_length(link) }
  if link.from == link.to { 0 } else { link.length }
}

pub fn Network.node_count(self) -> Size { @positions.size }

internal fn Network.place(self, node: Int) -> Place {
  Place { piece: @piece_numbers[node], position: @positions[node] }
}

// Where a piece's nodes are in a list of them all.
type Group { start: u32, end: u32, lowest: u32, kind: Kind, is_thin: Bool, has_few_levels: Bool }

// Returns all the nodes, piece by piece. The largest group is first, and ties go by lowest node.
fn connected_groups(rows: Adjacency, large: Size) -> (List<u32>, List<Group>) {
  var walk = Walk.new(rows.node_count), groups = List<Group>()
  for lowest in 0..rows.node_count {
    if walk.has_met(lowest) { continue }
    start = walk.size
    levels = walk.meet_piece(rows, lowest)
    size = walk.size - start
    has_few_levels = levels.size <= 2 * u64(size).bit_width()
    is_shallow = has_few_levels or is_bunched(levels, size, u64(size).bit_width())
    kind: Kind = if size < large { :small } else if is_shallow { :shallow } else { :deep }
    groups.push(Group {
      start: u32(start),
      end: u32(walk.size),
      lowest: u32(lowest),
      kind,
      is_thin: size < 6 * levels.size,
      has_few_levels,
    })
  }

  var order = walk.into_order()
  for group in groups {
    edit nodes = order[group.start..group.end]
    match group.kind {
      :small => nodes.sort()
      :shallow => put_hubs_first(rows, edit nodes)
      :deep => {}
    }
  }

  groups.sort_by_int(group => Int(group.start) - group.end)
  (order, groups)
}

// Whether `span` levels in a row have nearly all of a piece's nodes, so that the rest are outliers.
fn is_bunched(levels: [Int], size: Int, span: Int) -> Bool {
  var count = 0
  for at, level in levels {
    count += level - (levels.get(at - span) else 0)
    if count >= size - size / 8 { return true }
  }

  false
}

// Most arcs lead to a hub, so keeping the hubs together keeps them in the cache. And a loop over a
// row is well predicted if the row before it was as long.
fn put_hubs_first(rows: Adjacency, edit nodes: [u32]) {
  bins = parallel.map(nodes, node => u8(255 - min(255, rows.degree(node))))
  var next = [0; 256], size = 0
  for bin in bins { next[bin] += 1 }
  for edit count in next { (count, size) = (size, size + count) }
  unsorted = copy nodes
  for at, bin in bins {
    nodes[next[bin]] = unsorted[at]
    next[bin] += 1
  }
}

fn Piece.find_limit(edit self) fails InvalidNetwork {
  if @links.total_length() > max_sum { fail :too_long(@nodes[@lowest]) }
  search = Search.new(@links, @lowest, @is_thin)
  reach = search.eccentricity()
  if reach > max_sum / @nodes.size { fail :too_long(@nodes[@lowest]) }

  // Any two nodes can meet by way of the lowest.
  prove every node in 0..@links.node_count {
    if @is_laid_out() { @links.eccentricity(node) <= 2 * reach }
  } by {
    eccentricity_by_way_of(@links, @lowest, node)
  }

  @distance_limit = 2 * reach
  if @kind is :shallow and has_deep_paths(@links, search) { @kind = :deep }
  if @kind is not :small { @first_search = Box.of(search) }
}

// Long links can put a street map's nodes a few links apart, though its shortest paths have many.
// Counting those takes a pass, so it's only done if some link is far longer than is usual.
fn has_deep_paths(links: Adjacency, search: Search) -> Bool {
  if links.has_equal_links() { return false }
  sample = List.filled_by(16, at => links.length_at(at * links.arcs.size / 16))
  if links.longest_link / 32 <= sample.sorted()[4] { return false }

  (size, branches) = (links.node_count, Branches.new(links, search))
  var depths = List.filled(size, u32(0)), levels: List<Int> = [1]
  for node in branches.order[1..] {
    depths[node] = depths[branches.parents[node]] + 1
    levels.grow_to(depths[node] + 1, 0)
    levels[depths[node]] += 1
  }

  // Unequal lengths spread even a social network over more levels than its links do.
  not is_bunched(levels, size, 3 * u64(size).bit_width())
}
