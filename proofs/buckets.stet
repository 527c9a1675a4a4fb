// Why a search with buckets finds the true distances.
part of buckets

spec fn slot_in(size: Int, distance: Int) -> Int {
  opaque

  claim if size > 0 { 0 <= result < size }

  if 0 < size <= 1 << 56 and 0 <= distance <= Int.max_value() { distance & (size - 1) } else { 0 }
}

spec fn Ring.is_valid(self) -> Bool {
  @buckets.size is 64 | 128 | 256 | 512 | 1024 | 2048 | 4096 and @filled.size * 64 == @buckets.size
}

spec fn Ring.is_empty_between(self, least: Int, end: Int) -> Bool {
  every distance in least..end { not is_set(@filled, slot_in(@buckets.size, distance)) }
}

spec fn is_waiting(buckets: [List<u32>], filled: [u64], node: Int, distance: Int) -> Bool {
  slot = slot_in(buckets.size, distance)
  buckets.size > 0 and is_set(filled, slot) and any waiting in buckets[slot] { waiting == node }
}

spec fn length_of(arc: u32, length_bits: LengthBits) -> Int { arc & ((u32(1) << length_bits) - 1) }

// Each arc has been followed, and each distance that changed is by way of one that was `kept`.
spec fn are_relaxed(
  arcs: [u32],
  kept: [u32],
  before: [u32],
  after: [u32],
  distance: Int,
  length_bits: LengthBits,
) -> Bool {
  after.size == before.size
    and (every arc in arcs {
      arc >> length_bits < after.size
        and after[arc >> length_bits] <= distance + length_of(arc, length_bits)
    })
    and (every arc in kept { arcs.has(arc) })
    and every node in 0..after.size {
      after[node] == before[node]
        or after[node] < before[node] and any arc in kept {
          arc >> length_bits == node and after[node] == distance + length_of(arc, length_bits)
        }
    }
}

spec fn are_added(
  arcs: [u32],
  distance: Int,
  length_bits: LengthBits,
  buckets_before: [List<u32>],
  filled_before: [u64],
  buckets: [List<u32>],
  filled: [u64],
) -> Bool {
  buckets.size == buckets_before.size
    and filled.size == filled_before.size
    and (every slot in 0..buckets.size {
      buckets_before[slot].is_prefix_of(buckets[slot])
        and if is_set(filled_before, slot) { is_set(filled, slot) }
    })
    and every arc in arcs {
      is_waiting(buckets, filled, arc >> length_bits, distance + length_of(arc, length_bits))
    }
}

spec fn is_followed(links: Adjacency, distances: [u32], node: Int) -> Bool {
  0 <= node < distances.size and every at in 0..links.arcs.size {
    if links.has_arc(node, at) {
      (distances.get(links.arc_target(at)) else 0) <= distances[node] + links.arc_length(at)
    }
  }
}

// Each node that has been reached has had its arcs followed, or waits in the bucket for its
// distance.
spec fn is_under_way(
  links: Adjacency,
  source: Int,
  distances: [u32],
  farthest: Int,
  ring: Ring,
  distance: Int,
) -> Bool {
  ring.is_valid()
    and links.longest_link < ring.buckets.size
    and distances.size == links.node_count
    and links.has_node(source)
    and links.has_node(farthest)
    and distances[source] == 0
    and distances[farthest] <= distance
    and every node in 0..distances.size {
      distances[node] == unreached
        or links.distance(source, node) <= distances[node]
          and (distances[node] <= distances[farthest] and is_followed(links, distances, node)
            or distance <= distances[node] <= distance + links.longest_link
              and is_waiting(ring.buckets, ring.filled, node, distances[node]))
    }
}

proof fn slot_is_a_remainder(ring: Ring, distance: Int) {
  require ring.is_valid(), 0 <= distance <= Int.max_value()
  claim slot_in(ring.buckets.size, distance) == distance % ring.buckets.size
}

proof fn slots_differ(ring: Ring, a: Int, b: Int) {
  require ring.is_valid(), 0 <= a < b < a + ring.buckets.size, b <= Int.max_value()
  claim slot_in(ring.buckets.size, a) != slot_in(ring.buckets.size, b)
}

proof fn word_has_the_next_slots(ring: Ring, distance: Int) {
  require ring.is_valid(), 0 <= distance <= Int.max_value()
  claim every later in distance..64 * (distance / 64 + 1) {
    is_set(ring.filled, slot_in(ring.buckets.size, later)) == has_bit(
      ring.filled[slot_in(ring.buckets.size, distance) >> 6] >> (distance & 63),
      later - distance,
    )
  } by {
    slot_is_a_remainder(ring, distance)
    prove slot_in(ring.buckets.size, later) % 64 == distance % 64 + later - distance
  }
}

proof fn nothing_waits(
  links: Adjacency,
  source: Int,
  distances: [u32],
  farthest: Int,
  ring: Ring,
  distance: Int,
) {
  require links.is_piece(), links.long_lengths.size == 0
  require is_under_way(links, source, distances, farthest, ring, distance),
    ring.is_empty_between(distance, distance + ring.buckets.size)
  claim links.are_distances(distances.map(found => Int(found)), source, farthest)

  settled_distances_are_true(links, source, node => distances.get(node) else 0)
}

proof fn a_bucket_is_followed(
  links: Adjacency,
  source: Int,
  distance: Int,
  settled: [u32],
  arcs: [u32],
  kept: [u32],
  before: [u32],
  after: [u32],
  farthest_before: Int,
  farthest: Int,
  ring_before: Ring,
  emptied: Ring,
  ring: Ring,
) {
  spec slot = slot_in(ring_before.buckets.size, distance)

  require links.is_piece(), links.long_lengths.size == 0, distance <= unreached
  require is_under_way(links, source, before, farthest_before, ring_before, distance)
  require every node in settled { before.get(node) is some(found) and found == distance }
  require every node in ring_before.buckets[slot] {
    if before.get(node) is some(found) and found == distance { settled.has(node) }
  }

  require farthest == if settled.size == 0 { farthest_before } else { settled[settled.size - 1] }
  require links.are_rows_of(arcs, settled)
  require emptied.buckets.size == ring_before.buckets.size,
    emptied.filled.size == ring_before.filled.size
  require every other in 0..emptied.buckets.size {
    other == slot
      or emptied.buckets[other] == ring_before.buckets[other]
        and is_set(emptied.filled, other) == is_set(ring_before.filled, other)
  }

  require are_relaxed(arcs, kept, before, after, distance, links.length_bits)
  require are_added(
    kept, distance, links.length_bits, emptied.buckets, emptied.filled, ring.buckets, ring.filled,
  )

  claim is_under_way(links, source, after, farthest, ring, distance)

  prove every node in settled {
    every at in 0..links.arcs.size {
      if links.has_arc(node, at) {
        links.distance(source, links.arc_target(at)) <= distance + links.arc_length(at)
      }
    }
  } by {
    one_arc_further(links, source, node, at)
  }

  prove every node in 0..after.size {
    after[node] == before[node]
      or links.distance(source, node) <= after[node]
        and distance <= after[node] <= distance + links.longest_link
        and is_waiting(ring.buckets, ring.filled, node, after[node])
  }

  prove every node in settled { is_followed(links, after, node) }
  prove every node in 0..after.size {
    if distance < before[node] <= distance + links.longest_link
        and is_waiting(ring_before.buckets, ring_before.filled, node, before[node]) {
      is_waiting(ring.buckets, ring.filled, node, before[node])
    }
  } by {
    slots_differ(ring_before, distance, before[node])
  }
}
