// Decides what shape a piece has, which says how it's laid out and how it's searched. That changes
// how long an answer takes, but can't make one wrong.
import ./adjacency { Adjacency }
import ./branches { Branches }
import ./search { Search }

// In a shallow piece, such as a social network, most nodes are a few links from one another. A
// street map is deep. A small piece is neither.
pub type Kind = small | shallow | deep

// How a piece's nodes are numbered.
pub type NodeOrder = ascending | hubs_first | as_walked

// A level is the nodes that are some number of links from a piece's lowest. A large piece may have
// few of them, or have all but its outliers bunched in a few, or be spread over many.
type Levels = too_small_to_matter | few | bunched | many

// What's been seen of a piece. There can be millions of pieces, so this is kept to four bytes.
pub type PieceShape {
  // The walk that finds the piece shows these.
  levels: Levels,
  pub readonly is_thin: Bool,  // Whether its levels are as narrow as a ring's.

  // These wait until it has been laid out and searched.
  has_deep_paths: Bool = false,
  pub readonly is_star_like: Bool = false,  // Whether it suits batches, and is half leaves or more.
}

// `counts` has how many of the piece's `size` nodes are in each level. A piece is large from
// `large` nodes up.
pub fn PieceShape.of_levels(counts: [Int], size: Int, large: Size) -> PieceShape {
  doublings = u64(size).bit_width()
  levels: Levels = if size < large {
    :too_small_to_matter
  } else if counts.size <= 2 * doublings {
    :few
  } else if is_bunched(counts, size, doublings) {
    :bunched
  } else {
    :many
  }

  PieceShape { levels, is_thin: size < 6 * counts.size }
}

// Takes in the piece's links as they're laid out, and the search from its lowest node.
pub fn PieceShape.add_search(edit self, links: Adjacency, search: Search) {
  // Long links can put a street map's nodes a few links apart, though its shortest paths have many.
  // Counting those takes a pass, so it's only done where it could change the kind.
  @has_deep_paths =
    @levels is :few | :bunched and has_long_links(links) and are_paths_deep(links, search)
  @is_star_like = @suits_batches(links) and 2 * leaf_count(links) >= links.node_count
}

// The order is needed before the first search, so it goes by the levels alone.
pub fn PieceShape.node_order(self) -> NodeOrder {
  match @levels {
    :too_small_to_matter => :ascending
    :few | :bunched => :hubs_first
    :many => :as_walked
  }
}

pub fn PieceShape.kind(self) -> Kind {
  match @levels {
    :too_small_to_matter => :small
    :few | :bunched => if @has_deep_paths { :deep } else { :shallow }
    :many => :deep
  }
}

// A batch counts links instead of adding up lengths, and takes a pass for each level.
pub fn PieceShape.suits_batches(self, links: Adjacency) -> Bool {
  @kind() is :shallow and @levels is :few and links.has_equal_links() and links.shortest_link > 0
}

// Whether `span` levels in a row have nearly all of a piece's nodes, so that the rest are outliers.
fn is_bunched(levels: [Int], size: Int, span: Int) -> Bool {
  var count = 0
  for at, level in levels {
    count += level - (levels.get(at - span) else 0)
    if count >= size - size / 8 { return true }
  }

  false
}

// The usual length is a sample's lower quartile, which is a street's even if half the links are
// ferries. It only has to be roughly right, so the sample is small.
const sample_size = 16

// If lengths are spread evenly, the longest is about four times the usual one. This is far enough
// beyond that for a poor sample not to matter.
const long_link_factor = 32

// Whether some link is far longer than is usual.
fn has_long_links(links: Adjacency) -> Bool {
  if links.has_equal_links() { return false }
  sample = List.filled_by(sample_size, at => links.length_at(at * links.arcs.size / sample_size))
  usual = sample.sorted()[sample_size / 4]
  links.longest_link / long_link_factor > usual
}

// Whether the shortest paths from a search's source are spread over many levels.
fn are_paths_deep(links: Adjacency, search: Search) -> Bool {
  (size, branches) = (links.node_count, Branches.new(links, search))
  var depths = List.filled(size, u32(0)), levels: List<Int> = [1]
  for node in branches.order[1..] {
    depths[node] = depths[branches.parents[node]] + 1
    levels.grow_to(depths[node] + 1, 0)
    levels[depths[node]] += 1
  }

  // Unequal lengths spread even a social network over more levels than its links do.
  not is_bunched(levels, size, 3 * u64(size).bit_width())
}

// A leaf is a node with one link.
fn leaf_count(links: Adjacency) -> Int {
  var count = 0
  for node in 0..links.node_count { count += Int(links.degree(node) == 1) }
  count
}
