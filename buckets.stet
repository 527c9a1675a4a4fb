// Dial's form of Dijkstra's algorithm, which keeps a bucket of nodes for each distance.
//
// Whether an arc shortens a path is a coin toss, and a wrong guess at a branch costs more than all
// the rest of the work. So each bucket goes through a few flat loops that don't branch on the data.
import ./adjacency { Adjacency, LengthBits }

// The buckets have to be few enough to stay in the cache, and to be worth setting up.
pub fn suits_buckets(links: Adjacency) -> Bool {
  links.is_packed() and links.longest_link < min(4096, links.node_count)
}

const unreached = u32.max_value()

// Returns each node's distance from `source`, and a farthest node.
pub fn bucket_search(links: Adjacency, source: Int) -> (List<u32>, Int) {
  var distances = List.filled(links.node_count, unreached), farthest = source
  var ring = Ring.new(links.longest_link), arcs = List<u32>()
  distances[source] = 0
  ring.add(0, u32(source))

  var distance = 0
  while ring.next_filled(distance) is some(next) {
    distance = next
    edit bucket = ring.bucket(distance)
    settled = bucket[..keep_settled(edit bucket, distances, u32(distance))]
    farthest = settled.last() else farthest
    arc_count = gather_rows(links, settled, edit arcs)
    ring.empty(distance)

    improved = relax(edit arcs[..arc_count], edit distances, u32(distance), links.length_bits)
    for arc in arcs[..improved] {
      node = links.target(arc)
      links.arcs.prefetch(links.starts[node])
      ring.add(distance + (arc & links.length_mask()), node)
    }
  }

  (distances, farthest)
}

// Moves the nodes that haven't since been reached sooner to the front, and returns how many they
// are.
inline fn keep_settled(edit nodes: [u32], distances: [u32], distance: u32) -> Int {
  var size = 0
  for at in 0..nodes.size {
    node = nodes[at]
    nodes[size] = node
    size += Int(distances[node] == distance)
  }

  size
}

// Copies the nodes' rows to the front of `out`, and returns how many arcs they have.
inline fn gather_rows(links: Adjacency, nodes: [u32], edit out: List<u32>) -> Int {
  var size = 0
  for node in nodes {
    (start, degree) = (links.starts[node], links.degree(node))
    if size + degree + 4 > out.size { out.grow_to(2 * (size + degree + 4), 0) }
    if degree <= 4 and start + 4 <= links.arcs.size {
      out[size..size + 4].copy_from(links.arcs[start..start + 4])
    } else {
      out[size..size + degree].copy_from(links.arcs[start..start + degree])
    }

    size += degree
  }

  size
}

// Follows arcs from nodes that are `distance` away. Moves those that shortened a path to the front,
// and returns how many they are.
inline fn relax(
  edit arcs: [u32],
  edit distances: [u32],
  distance: u32,
  length_bits: LengthBits,
) -> Int {
  mask = (u32(1) << length_bits) - 1
  var size = 0
  for at in 0..arcs.size {
    arc = arcs[at]
    (known, found) = (distances[arc >> length_bits], distance + (arc & mask))
    distances[arc >> length_bits] = min(known, found)
    arcs[size] = arc
    size += Int(found < known)
  }

  size
}

// No waiting node is more than one link beyond the nearest, so the buckets can be used in rotation.
type Ring { buckets: List<List<u32>>, filled: List<u64> }

fn Ring.new(longest_link: Int) -> Ring {
  size = max(64, 1 << u64(longest_link).bit_width())
  Ring { buckets: List.filled(size, List<u32>()), filled: List.filled(size / 64, u64(0)) }
}

inline fn Ring.slot(self, distance: Int) -> Int { distance & (@buckets.size - 1) }

inline fn Ring.bucket(self, distance: Int) -> edit List<u32> { @buckets[@slot(distance)] }

inline fn Ring.add(edit self, distance: Int, node: u32) {
  slot = @slot(distance)
  @buckets[slot].push(node)
  @filled[slot >> 6] |= u64(1) << (slot & 63)
}

inline fn Ring.empty(edit self, distance: Int) {
  slot = @slot(distance)
  @buckets[slot].clear()
  @filled[slot >> 6] &= ~(u64(1) << (slot & 63))
}

// Returns the first distance from `least` up whose bucket has a node.
inline fn Ring.next_filled(self, least: Int) -> Int? {
  var distance = least
  for _ in 0..=@filled.size {
    ahead = @filled[@slot(distance) >> 6] >> (distance & 63)
    if ahead != 0 { return distance + ahead.trailing_zeros() }
    distance = (distance | 63) + 1
  }

  none
}
