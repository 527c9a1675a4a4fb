// Bounds the distance between each pair of nodes that could be on the rim.
//
// A node is only on the rim if another such node is the diameter away. The two are no farther apart
// than by way of any source, and the paths between two far corners mostly share their middle. So
// one search from there settles a whole corner, even if that source's own eccentricity is of no
// use.
part proofs/pairs

import parallel
import ./adjacency {
  Adjacency, by_way_of, distance_is_limited, eccentricity_by_way_of, eccentricity_is_greatest,
  max_distance,
}
import ./known { Known }
import ./network { Piece }
import ./search { Search }
import ./shortlist { nodes_where }

type Distance = Int where 0 <= it <= max_distance

// `nodes` has all that could be on the rim, once they're few. `columns` has each recent source's
// distances to them. Until then, `waiting` has the last round's searches.
pub type Pairs {
  waiting: List<Search> = [],
  nodes: List<Int>? = none,
  columns: List<List<Distance>> = [],
}

const max_columns = 24

// Whether it lists each node whose eccentricity is `least` or more, and its distances are true.
pub spec fn Pairs.is_true(self, links: Adjacency, least: Int) -> Bool {
  (every search in @waiting { search.is_true(links) }) and match @nodes {
    none => @columns.size == 0
    some(nodes) => lists_all_from(links, nodes, least) and are_detours(links, @columns, nodes)
  }
}

pub fn Pairs.new() -> Pairs { Pairs {} }

// Takes in a round of searches, after `known` has.
pub fn Pairs.apply(edit self, piece: Piece, take searches: List<Search>, edit known: Known) {
  spec links = piece.links
  spec is_true = (old known).is_true(piece)
    and (old self).is_true(links, old known.longest_distance)
    and every search in old searches { search.is_true(links) }
  claim known.is_within(old known)
  claim if is_true {
    known.is_true(piece) and @is_true(links, known.longest_distance)
  }

  size = piece.nodes.size
  least_diameter = known.longest_distance
  is_first = @nodes is none
  earlier =
    @nodes.take() else nodes_where(size, node => known.eccentricities[node].high >= least_diameter)
  if is_first and earlier.size > size / 16 + 16 {
    @waiting = searches
    return
  }

  prove if is_true {
    lists_all_from(links, earlier, least_diameter) and are_detours(links, @columns, earlier)
  }

  kept = nodes_where(earlier.size, at => known.eccentricities[earlier[at]].high >= least_diameter)
  nodes = kept.map(at => earlier[at])
  prove if is_true { lists_all_from(links, nodes, least_diameter) }
  @columns = @columns.map(column => kept.map(at => column[at]))
  prove if is_true { are_detours(links, @columns, nodes) }
  add_columns(edit @columns, @waiting.take(), nodes)
  add_columns(edit @columns, searches, nodes)
  @columns.remove_range(0, max(0, @columns.size - max_columns))

  // This keeps the pairs cheaper than a search.
  if nodes.size * nodes.size <= 8 * size + 256 {
    greatest = parallel.filled_by(nodes.size, at => greatest_detour(@columns, at))

    // Any node that isn't listed is nearer than the diameter to all the others.
    for at, node in nodes {
      proof if is_true {
        detour_bounds_the_rim(links, @columns, nodes, at, least_diameter, greatest[at])
      }

      known.lower_eccentricity(node, max(least_diameter - 1, greatest[at]))
    }
  }

  @nodes = nodes
}

fn add_columns(edit columns: List<List<Distance>>, searches: [Search], nodes: [Int]) {
  claim every links: Adjacency {
    if links.is_piece()
        and are_detours(links, old columns, nodes)
        and (every search in searches { search.is_true(links) }) {
      are_detours(links, columns, nodes)
    }
  }

  for search in searches {
    column = nodes.map(node => Distance(search.distance(node)))
    prove every links: Adjacency {
      if links.is_piece() and search.is_true(links) { is_detour(links, column, nodes) }
    } by {
      search_gives_detours(links, search, column, nodes)
    }

    columns.push(column)
  }
}

// Returns a high bound on the distance from one listed node to any other.
simd fn greatest_detour(columns: [List<Distance>], at: Int) -> Int {
  claim columns.size > 0
    and every other in 0..columns[0].size { is_no_shorter(result, columns, at, other) }

  var shortest = List.filled(columns[0].size, Int.max_value())
  for column in columns {
    invariant shortest.size == columns[0].size
      and every other in 0..shortest.size { is_no_shorter(shortest[other], columns, at, other) }

    own = column[at]
    others = column[..shortest.size]
    for other in 0..shortest.size { shortest[other] = min(shortest[other], own + others[other]) }
  }

  shortest.max() else panic("the node itself is listed")
}
