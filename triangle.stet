// Uses one search to bound every node's eccentricity and total distance.
//
// If the source is `a` from one node and `b` from another, those two are at least |a - b| and at
// most a + b apart. All the bounds here follow from that.
//
// `known` can be a part of a piece's bounds, which starts at the node `first`, so that each core
// can narrow its own part.
part proofs/triangle

import ./adjacency { Adjacency, by_way_of }
import ./bounds { Bounds, is_no_wider }
import ./search { Search }

pub fn narrow_eccentricities(edit known: [Bounds], first: Int, search: Search) {
  require 0 <= first, first + known.size <= search.size()
  claim is_no_wider(known, old known)
  claim every at in 0..known.size {
    (distance, reach) = (search.found(first + at), search.reach())
    known[at].low == max((old known)[at].low, max(distance, reach - distance))
      and known[at].high == min((old known)[at].high, reach + distance)
  }

  reach = search.eccentricity()
  for at in 0..known.size {
    distance = search.distance(first + at)
    known[at] = known[at].narrowed(max(distance, reach - distance), reach + distance)
  }
}

// The least total that a node at this distance from the source can have.
pub spec fn total_of_gaps(distances: [Int], distance: Int) -> Int {
  distances.sum(other => max(other - distance, distance - other))
}

// The greatest, which it has if its way to every other node is through the source.
pub spec fn total_by_source(distances: [Int], distance: Int) -> Int {
  distances.sum() + (distances.size - 2) * distance
}

// A search's distances, sorted into bands that are `1 << shift` wide. `nearer` has a tally for each
// band, of the nodes in the bands before it.
pub data Bands { shift: Shift, nearer: List<Tally>, total: Int }

pub type Shift = Int where 0 <= it < 64

pub data Tally { count: Int = 0, sum: Int = 0 }

// How many of the distances are in the bands before `band`, and what they add up to.
pub spec fn count_before(distances: [Int], shift: Shift, band: Int) -> Int {
  distances.sum(distance => if distance >> shift < band { 1 } else { 0 })
}

pub spec fn sum_before(distances: [Int], shift: Shift, band: Int) -> Int {
  distances.sum(distance => if distance >> shift < band { distance } else { 0 })
}

pub spec fn Bands.are_of(self, distances: [Int]) -> Bool {
  @total == distances.sum() and every band in 0..@nearer.size {
    @nearer[band].count == count_before(distances, @shift, band)
      and @nearer[band].sum == sum_before(distances, @shift, band)
  }
}

pub fn Bands.new(search: Search) -> Bands {
  claim result.are_of(search.all_distances())

  // With about a band for each node, few nodes share one.
  shift: Shift = u64(search.eccentricity() / (2 * search.size() + 64)).bit_width()
  spec distances = search.all_distances()
  var nearer = List.filled((search.eccentricity() >> shift) + 1, Tally {})
  for node in 0..search.size() {
    invariant every at in 0..nearer.size {
      nearer[at].count
          == count_before(distances[..node], shift, at + 1)
            - count_before(distances[..node], shift, at)
        and nearer[at].sum
          == sum_before(distances[..node], shift, at + 1) - sum_before(distances[..node], shift, at)
    }

    invariant count_before(distances[..node], shift, 0) == 0
      and sum_before(distances[..node], shift, 0) == 0
    invariant sum_before(distances[..node], shift, nearer.size) == distances[..node].sum()

    distance = search.distance(node)
    edit band = nearer[distance >> shift]
    band.count += 1
    band.sum += distance
  }

  spec own = nearer
  var so_far = Tally {}
  for at in 0..nearer.size {
    invariant so_far.count == count_before(distances, shift, at)
      and so_far.sum == sum_before(distances, shift, at)
    invariant nearer.size == own.size
      and every later in at..own.size { nearer[later] == own[later] }
    invariant every done in 0..at {
      nearer[done].count == count_before(distances, shift, done)
        and nearer[done].sum == sum_before(distances, shift, done)
    }

    band = replace(edit nearer[at], so_far)
    so_far = Tally { count: so_far.count + band.count, sum: so_far.sum + band.sum }
  }

  Bands { shift, nearer, total: so_far.sum }
}

pub fn narrow_totals(edit known: [Bounds], first: Int, search: Search, bands: Bands) {
  require 0 <= first, first + known.size <= search.size()
  claim is_no_wider(known, old known)
  claim if bands.are_of(search.all_distances()) {
    is_justified(known, old known, first, search.all_distances())
  }

  spec distances = search.all_distances()
  size = search.size()
  for at in 0..known.size {
    invariant if bands.are_of(distances) { is_justified(known, old known, first, distances) }

    distance = search.distance(first + at)
    nearer = bands.nearer[distance >> bands.shift]

    // This is the total of gaps, but that a nearer node in the same band counts as a negative one.
    low = (2 * nearer.count - size) * distance + bands.total - 2 * nearer.sum
    proof gaps_on_each_side(distances, bands.shift, distance >> bands.shift, distance)
    known[at] = known[at].narrowed(low, bands.total + (size - 2) * distance)
  }
}

// Whether no bound on a total has moved further than the source's distances allow.
pub spec fn is_justified(after: [Bounds], before: [Bounds], first: Int, distances: [Int]) -> Bool {
  after.size == before.size
    and 0 <= first
    and first + after.size <= distances.size
    and every at in 0..after.size {
      after[at].low <= max(before[at].low, total_of_gaps(distances, distances[first + at]))
        and after[at].high
          >= min(before[at].high, total_by_source(distances, distances[first + at]))
    }
}
