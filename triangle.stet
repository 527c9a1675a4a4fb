// Uses one search to bound every node's eccentricity and total distance.
//
// If the source is `a` from one node and `b` from another, those two are at least |a - b| and at
// most a + b apart. All the bounds here follow from that.
import ./search { Search }
import ./bounds { Bounds, is_no_wider }

pub fn narrow_eccentricities(edit known: [Bounds], search: Search) {
  require known.size == search.distances.size
  claim is_no_wider(known, old known)
  claim every node, distance in search.distances {
    known[node].low == max((old known)[node].low, max(distance, search.eccentricity() - distance))
      and known[node].high == min((old known)[node].high, search.eccentricity() + distance)
  }

  reach = search.eccentricity()
  for node, distance in search.distances {
    known[node] = known[node].narrowed(max(distance, reach - distance), reach + distance)
  }
}

// The least total that a node at this distance from the source can have.
pub spec fn total_of_gaps(distances: [Int], distance: Int) -> Int {
  distances.sum(other => max(other - distance, distance - other))
}

// The greatest, which it has if its way to every other node is through the source.
pub spec fn total_by_source(distances: [Int], distance: Int) -> Int {
  distances.sum() + (distances.size - 2) * distance
}

pub fn narrow_totals(edit known: [Bounds], search: Search) {
  require known.size == search.distances.size
  claim is_no_wider(known, old known)
  claim if search.has_each_node_once() { is_justified(known, old known, search.distances) }

  // Going outward with a running sum gives each node's total of gaps in constant time.
  total = search.distances.sum()
  var nearer_total = 0
  for nearer_count, node in search.order {
    invariant nearer_total == search.distances_in_order()[..nearer_count].sum()
    invariant if search.has_each_node_once() { is_justified(known, old known, search.distances) }

    distance = search.distances[node]
    gaps_to_nearer = nearer_count * distance - nearer_total
    gaps_to_farther = total - nearer_total - (known.size - nearer_count) * distance
    low = gaps_to_nearer + gaps_to_farther
    prove if search.has_each_node_once() { low <= total_of_gaps(search.distances, distance) } by {
      gaps_on_each_side(search.distances, search.distances_in_order(), nearer_count, distance)
    }

    known[node] = known[node].narrowed(low, total + (known.size - 2) * distance)
    nearer_total += distance
  }
}

// Whether no bound on a total has moved further than the source's distances allow.
pub spec fn is_justified(after: [Bounds], before: [Bounds], distances: [Int]) -> Bool {
  after.size == distances.size
    and before.size == distances.size
    and every node in 0..distances.size {
      after[node].low <= max(before[node].low, total_of_gaps(distances, distances[node]))
        and after[node].high >= min(before[node].high, total_by_source(distances, distances[node]))
    }
}

proof fn gaps_on_each_side(distances: [Int], ordered: [Int], at: Int, distance: Int) {
  require is_permutation(ordered, distances), 0 <= at <= ordered.size
  claim distances.sum() - 2 * ordered[..at].sum() + at * distance - (distances.size - at) * distance
    <= total_of_gaps(distances, distance)

  // Reordering changes neither sum, so the nearer nodes and the farther ones can be taken apart.
  gaps_cover_the_difference(ordered[..at], distance)
  gaps_cover_the_difference(ordered[at..], distance)
}

proof fn gaps_cover_the_difference(distances: [Int], distance: Int) {
  claim distances.sum() - distances.size * distance <= total_of_gaps(distances, distance)
  claim distances.size * distance - distances.sum() <= total_of_gaps(distances, distance)
}
