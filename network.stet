// Checks a caller's links, and splits the network into its connected pieces.
import graph { UnionFind }
import ./adjacency { Adjacency, Link }

// A node's number is stored in 32 bits, and a pair of them in an Int.
const max_nodes = 1 << 31

// Working out a bound adds up at most eight numbers of this size, which fits in an Int.
const max_sum = 1_000_000_000_000_000_000

// Why a network was refused. `too_long` holds the lowest node of the piece that's too long.
pub type InvalidNetwork =
  | bad_node_count(Int)
  | unknown_node(Link)
  | negative_length(Link)
  | too_long(Int)

InvalidNetwork is Shown {
  fn text(self) -> Text {
    match self {
      :bad_node_count(count) => "a network can have 0 to {max_nodes} nodes, not {count}"
      :unknown_node(link) => "the link from {link.from} to {link.to} names an unknown node"
      :negative_length(link) => "the link from {link.from} to {link.to} has a negative length"
      :too_long(node) => "the distances around node {node} are too long to add up in 64 bits"
    }
  }
}

// A connected piece. Its links refer to nodes by their positions in `nodes`, which is sorted.
pub data Piece {
  nodes: List<Int>,
  links: Adjacency,
  distance_limit: Int,  // No two of its nodes are farther apart than this.
}

// Where a node of the network is among the pieces.
pub data Place { piece: u32, position: u32 }

// Nodes that are numbered from 0, and the two-way links between them.
pub type Network { internal pieces: List<Piece>, internal places: List<Place> }

// Builds a network whose links all have a length of 1.
pub fn Network.unweighted(node_count: Int, links: [(Int, Int)]) -> Network fails InvalidNetwork {
  Network.weighted(node_count, links.map(((from, to)) => Link { from, to }))
}

// Builds a network whose links have lengths of 0 or more. A link may be repeated, or join a node to
// itself.
pub fn Network.weighted(node_count: Int, links: [Link]) -> Network fails InvalidNetwork {
  if not 0 <= node_count <= max_nodes { fail :bad_node_count(node_count) }
  for link in links {
    if not (0 <= link.from < node_count and 0 <= link.to < node_count) { fail :unknown_node(link) }
    if link.length < 0 { fail :negative_length(link) }
  }

  groups = connected_groups(node_count, links)
  var places = List.filled(node_count, Place { piece: 0, position: 0 })
  for piece, nodes in groups {
    for position, node in nodes {
      places[node] = Place { piece: u32(piece), position: u32(position) }
    }
  }

  var links_of = List.filled(groups.size, List<Link>())
  for link in without_redundant(links) {
    (from, to) = (places[link.from], places[link.to])
    links_of[from.piece].push(Link { from: from.position, to: to.position, length: link.length })
  }

  var pieces = List<Piece>()
  for piece, nodes in take groups { pieces.push(Piece.new(nodes, links_of[piece])) }
  Network { pieces, places }
}

pub fn Network.node_count(self) -> Size { @places.size }

// Returns each piece's nodes in order. The largest piece is first, and ties go by lowest node.
fn connected_groups(node_count: Size, links: [Link]) -> List<List<Int>> {
  var sets = UnionFind.new()
  for link in links { _ = sets.union(link.from, link.to) }

  var groups = List<List<Int>>(), group_of = List.filled(node_count, 0)
  for node, lowest in sets.labels(node_count) {
    if node == lowest {
      group_of[node] = groups.size
      groups.push([])
    }

    groups[group_of[lowest]].push(node)
  }

  groups.sort_by_int(nodes => -nodes.size)
  groups
}

// Drops the links from a node to itself, and all but the shortest between each pair of nodes.
fn without_redundant(links: [Link]) -> List<Link> {
  var kept = links.filter(link => link.from != link.to)
  kept.sort_by_int(link => link.length)
  kept.sort_by_int(pair_key)
  kept.dedup_by(pair_key)
  kept
}

fn pair_key(link: Link) -> Int {
  min(link.from, link.to) * max_nodes + max(link.from, link.to)
}

fn Piece.new(take nodes: List<Int>, links: [Link]) -> Piece fails InvalidNetwork {
  var total_length = 0
  for link in links {
    if link.length > max_sum - total_length { fail :too_long(nodes[0]) }
    total_length += link.length
  }

  adjacency = Adjacency.new(nodes.size, links)
  reach = adjacency.search(0).eccentricity()
  if reach > max_sum / nodes.size { fail :too_long(nodes[0]) }

  // Any two nodes can meet by way of the first.
  Piece { nodes, links: adjacency, distance_limit: 2 * reach }
}
