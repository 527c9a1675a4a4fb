// Dial's form of Dijkstra's algorithm, which keeps a bucket of nodes for each distance.
//
// Whether an arc shortens a path is a coin toss, and a wrong guess at a branch costs more than all
// the rest of the work. So each bucket goes through a few flat loops that don't branch on the data.
part proofs/buckets

import ./adjacency {
  Adjacency, LengthBits, distance_is_limited, one_arc_further, settled_distances_are_true,
}
import ./bits { clear_bit, is_set, set_bit }

// The buckets have to be few enough to stay in the cache, and to be worth setting up.
pub fn suits_buckets(links: Adjacency) -> Bool {
  links.is_packed()
    and links.node_count >= 256
    and links.longest_link < min(4096, 4 * links.node_count)
}

const unreached = u32.max_value()

// Returns each node's distance from `source`, and a farthest node.
pub fn bucket_search(links: Adjacency, source: Int) -> (List<u32>, Int) {
  spec is_suited = links.is_piece() and links.long_lengths.size == 0 and links.longest_link < 4096
  claim if is_suited {
    links.are_distances(result.0.map(distance => Int(distance)), source, result.1)
  }

  var distances = List.filled(links.node_count, unreached), farthest = source
  var ring = Ring.new(links.longest_link), arcs = List<u32>()
  distances[source] = 0
  ring.add_all([u32(source) << links.length_bits], 0, links)

  var distance = 0
  while ring.next_filled(distance) is some(next) {
    invariant if is_suited {
      is_under_way(links, source, distances, farthest, ring, distance)
    }

    spec (ring_before, before, farthest_before) = (ring, distances, farthest)
    distance = next
    edit bucket = ring.bucket(distance)
    settled = bucket[..keep_settled(edit bucket, distances, u32(distance))]
    spec followed = settled
    farthest = settled.last() else farthest
    for node in settled { links.arcs.prefetch(links.starts[node]) }
    arc_count = links.gather_rows(settled, edit arcs)
    ring.empty(distance)

    spec (gathered, emptied) = (arcs[..arc_count], ring)
    improved = relax(edit arcs[..arc_count], edit distances, u32(distance), links.length_bits)
    ring.add_all(arcs[..improved], u32(distance), links)
    proof if is_suited {
      a_bucket_is_followed(
        links,
        source,
        distance,
        followed,
        gathered,
        arcs[..improved],
        before,
        distances,
        farthest_before,
        farthest,
        ring_before,
        emptied,
        ring,
      )
    }
  }

  proof if is_suited {
    nothing_waits(links, source, distances, farthest, ring, distance)
  }

  (distances, farthest)
}

// Moves the nodes that haven't since been reached sooner to the front, and returns how many they
// are.
inline fn keep_settled(edit nodes: [u32], distances: [u32], distance: u32) -> Int {
  claim 0 <= result <= nodes.size
  claim every node in nodes[..result] { distances.get(node) == distance }
  claim every node in old nodes {
    if distances.get(node) == distance { nodes[..result].has(node) }
  }

  var size = 0
  for at in 0..nodes.size {
    node = nodes[at]
    nodes[size] = node
    size += Int(distances[node] == distance)
  }

  size
}

// Follows arcs from nodes that are `distance` away. Moves those that shortened a path to the front,
// and returns how many they are.
inline fn relax(
  edit arcs: [u32],
  edit distances: [u32],
  distance: u32,
  length_bits: LengthBits,
) -> Int {
  claim 0 <= result <= arcs.size
  claim are_relaxed(old arcs, arcs[..result], old distances, distances, distance, length_bits)

  mask = (u32(1) << length_bits) - 1
  var size = 0
  for at in 0..arcs.size {
    invariant 0 <= size <= at and arcs[at..] == (old arcs)[at..]

    arc = arcs[at]
    (known, found) = (distances[arc >> length_bits], distance + (arc & mask))
    distances[arc >> length_bits] = min(known, found)
    arcs[size] = arc
    size += Int(found < known)
  }

  size
}

// No waiting node is more than one link beyond the nearest, so the buckets can be used in rotation.
type Ring { buckets: List<List<u32>>, filled: List<u64> }

fn Ring.new(longest_link: Int) -> Ring {
  claim if longest_link < 4096 { result.is_valid() and longest_link < result.buckets.size }

  size = max(64, 1 << u64(longest_link).bit_width())
  Ring { buckets: List.filled(size, List<u32>()), filled: List.filled(size / 64, u64(0)) }
}

inline fn Ring.slot(self, distance: Int) -> Int {
  claim if @buckets.size > 0 and distance >= 0 { result == slot_in(@buckets.size, distance) }

  distance & (@buckets.size - 1)
}

inline fn Ring.bucket(self, distance: Int) -> edit List<u32> { @buckets[@slot(distance)] }

// Adds the targets of arcs from nodes that are `distance` away.
inline fn Ring.add_all(edit self, arcs: [u32], distance: u32, links: Adjacency) {
  add_all(edit @buckets, edit @filled, arcs, distance, links.length_bits, links.starts)
}

fn add_all(
  edit buckets: [List<u32>],
  edit filled: [u64],
  arcs: [u32],
  distance: u32,
  length_bits: LengthBits,
  starts: [Size],
) {
  require buckets.size > 0, filled.size * 64 == buckets.size
  claim are_added(arcs, distance, length_bits, old buckets, old filled, buckets, filled)

  mask = (u32(1) << length_bits) - 1
  for done, arc in arcs {
    invariant are_added(
      arcs[..done],
      distance,
      length_bits,
      old buckets,
      old filled,
      buckets,
      filled,
    )

    slot = (Int(distance) + (arc & mask)) & (buckets.size - 1)
    starts.prefetch(arc >> length_bits)
    buckets[slot].push(arc >> length_bits)
    set_bit(edit filled, slot)
  }
}

inline fn Ring.empty(edit self, distance: Int) {
  slot = @slot(distance)
  @buckets[slot].clear()
  clear_bit(edit @filled, slot)
}

// Returns the first distance from `least` up whose bucket has a node.
inline fn Ring.next_filled(self, least: Int) -> Int? {
  claim if @is_valid() and least >= 0 {
    (result else least) >= least and @is_empty_between(least, result else (least + @buckets.size))
  }

  var distance = least
  for word in 0..=@filled.size {
    invariant if @is_valid() and least >= 0 {
      distance == (if word == 0 { least } else { 64 * (least / 64 + word) })
        and @is_empty_between(least, distance)
    }

    proof if @is_valid() and least >= 0 { word_has_the_next_slots(self, distance) }
    ahead = @filled[@slot(distance) >> 6] >> (distance & 63)
    if ahead != 0 { return distance + ahead.trailing_zeros() }
    distance = (distance | 63) + 1
  }

  none
}
