// Uses one search to bound every node's eccentricity and total distance.
//
// If the source is `a` from one node and `b` from another, those two are at least |a - b| and at
// most a + b apart. All the bounds here follow from that.
//
// `known` can be a part of a piece's bounds, which starts at the node `first`, so that each core
// can narrow its own part.
import ./bounds { Bounds, is_no_wider }
import ./search { Search }

pub fn narrow_eccentricities(edit known: [Bounds], first: Int, search: Search) {
  require 0 <= first, first + known.size <= search.size()
  claim is_no_wider(known, old known)
  claim every at in 0..known.size {
    distance = search.distance(first + at)
    known[at].low == max((old known)[at].low, max(distance, search.eccentricity() - distance))
      and known[at].high == min((old known)[at].high, search.eccentricity() + distance)
  }

  reach = search.eccentricity()
  for at in 0..known.size {
    distance = search.distance(first + at)
    known[at] = known[at].narrowed(max(distance, reach - distance), reach + distance)
  }
}

// The least total that a node at this distance from the source can have.
pub spec fn total_of_gaps(distances: [Int], distance: Int) -> Int {
  distances.sum(other => max(other - distance, distance - other))
}

// The greatest, which it has if its way to every other node is through the source.
pub spec fn total_by_source(distances: [Int], distance: Int) -> Int {
  distances.sum() + (distances.size - 2) * distance
}

// A search's distances, sorted into bands that are `1 << shift` wide. `nearer` has a tally for each
// band, of the nodes in the bands before it.
pub data Bands { shift: Int where 0 <= it < 64, nearer: List<Tally>, total: Int }

pub data Tally { count: Int = 0, sum: Int = 0 }

pub fn Bands.new(search: Search) -> Bands {
  // With about a band for each node, few nodes share one.
  shift = u64(search.eccentricity() / (2 * search.size() + 64)).bit_width()
  var nearer = List.filled((search.eccentricity() >> shift) + 1, Tally {})
  for node in 0..search.size() {
    distance = search.distance(node)
    edit band = nearer[distance >> shift]
    band.count += 1
    band.sum += distance
  }

  var so_far = Tally {}
  for edit band in nearer {
    (band, so_far) =
      (so_far, Tally { count: so_far.count + band.count, sum: so_far.sum + band.sum })
  }

  Bands { shift, nearer, total: so_far.sum }
}

pub fn narrow_totals(edit known: [Bounds], first: Int, search: Search, bands: Bands) {
  require 0 <= first, first + known.size <= search.size()
  claim is_no_wider(known, old known)

  size = search.size()
  for at in 0..known.size {
    distance = search.distance(first + at)
    nearer = bands.nearer[distance >> bands.shift]

    // This is the total of gaps, but that a nearer node in the same band counts as a negative one.
    low = (2 * nearer.count - size) * distance + bands.total - 2 * nearer.sum
    known[at] = known[at].narrowed(low, bands.total + (size - 2) * distance)
  }
}
