// Bounds the distance between each pair of nodes that could be on the rim.
//
// A node is only on the rim if another such node is the diameter away. The two are no farther apart
// than by way of any source, and the paths between two far corners mostly share their middle. So
// one search from there settles a whole corner, even if that source's own eccentricity is of no
// use.
import parallel
import ./known { Known }
import ./search { Search }
import ./shortlist { nodes_where }

// A piece's size times its reach is at most 10^18, so no distance is more than that.
type Distance = Int where 0 <= it <= 1_000_000_000_000_000_000

// `nodes` has all that could be on the rim, once they're few. `columns` has each recent source's
// distances to them. Until then, `waiting` has the last round's searches.
pub type Pairs {
  waiting: List<Search> = [],
  nodes: List<Int>? = none,
  columns: List<List<Distance>> = [],
}

const max_columns = 24

pub fn Pairs.new() -> Pairs { Pairs {} }

// Takes in a round of searches, after `known` has.
pub fn Pairs.apply(edit self, take searches: List<Search>, edit known: Known) {
  claim known.is_within(old known)

  size = known.eccentricities.size
  least_diameter = known.longest_distance
  earlier =
    @nodes.take() else nodes_where(size, node => known.eccentricities[node].high >= least_diameter)
  if earlier.size > size / 16 + 16 {
    @waiting = searches
    return
  }

  kept = nodes_where(earlier.size, at => known.eccentricities[earlier[at]].high >= least_diameter)
  nodes = kept.map(at => earlier[at])
  for edit column in @columns { column = kept.map(at => column[at]) }
  for search in @waiting {
    @columns.push(nodes.map(node => Distance(search.distance(node))))
  }

  for search in searches {
    @columns.push(nodes.map(node => Distance(search.distance(node))))
  }

  @waiting = []
  @columns.remove_range(0, max(0, @columns.size - max_columns))

  // This keeps the pairs cheaper than a search.
  if nodes.size * nodes.size <= 8 * size + 256 {
    greatest = parallel.filled_by(nodes.size, at => greatest_detour(@columns, at))

    // Any node that isn't listed is nearer than the diameter to all the others.
    for at, node in nodes {
      known.lower_eccentricity(node, max(least_diameter - 1, greatest[at]))
    }
  }

  @nodes = nodes
}

// Returns a high bound on the distance from one listed node to any other.
simd fn greatest_detour(columns: [List<Distance>], at: Int) -> Int {
  var shortest = List.filled(columns[0].size, Int.max_value())
  for column in columns {
    own = column[at]
    others = column[..shortest.size]
    for other in 0..shortest.size { shortest[other] = min(shortest[other], own + others[other]) }
  }

  shortest.max() else panic("the node itself is listed")
}
