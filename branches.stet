// A tree of shortest paths from a search's source.
part proofs/branches

import ./adjacency {
  Adjacency, arc_is_in_one_row, arc_is_link, by_way_of, distance_limits_rise, link_goes_back,
  one_arc_further, one_link_further, settled_distances_are_true,
}
import ./search { Search, true_search_has_the_total }

// `order` starts with the source, and lists each node just before the others of its branch.
// `indexes` is where each node is in that order.
pub data Branches { order: List<u32>, parents: List<u32>, indexes: ProofOnly<List<Int>> }

const no_parent = u32.max_value()

pub fn Branches.new(links: Adjacency, search: Search) -> Branches {
  spec is_true = links.is_piece() and search.is_true(links)
  claim if is_true { result.spans(links, search.source) }

  var order = List<u32>(), parents = List.filled(links.node_count, no_parent)
  var waiting: List<u32> = [u32(search.source)]
  spec var indexes = range_list(0, links.node_count).map(_ => -1)
  order.reserve_exact(links.node_count)
  parents[search.source] = u32(search.source)
  while waiting.pop() is some(node) {
    invariant if is_true {
      is_growing(links, search.source, order, parents, indexes, waiting)
        and have_children(links, search.source, parents, indexes, -1)
    }

    spec indexes = if node < indexes.size {
      indexes.with_item_at(node, order.size)
    } else {
      indexes
    }

    order.push(node)
    distance = search.distance(node)
    for at in links.starts[node]..links.starts[node + 1] {
      invariant if is_true {
        is_growing(links, search.source, order, parents, indexes, waiting)
          and have_children(links, search.source, parents, indexes, node)
          and every done in links.starts[node]..at {
            is_taken(links, search.source, parents, node, done)
          }
      }

      next = links.target(links.arcs[at])
      proof if is_true { arc_is_link(links, node, at) }
      if search.distance(next) == distance + links.length_at(at) and parents[next] == no_parent {
        parents[next] = node
        waiting.push(next)
      }
    }
  }

  proof if is_true {
    every_node_is_reached(links, search.source, order, parents, indexes)
  }

  Branches { order, parents, indexes: proof_only(indexes) }
}

// Returns each node's exact total, in a piece that has no cycles.
pub fn tree_totals(links: Adjacency, search: Search) -> List<Int> {
  require links.is_tree()
  spec is_true = links.is_piece() and search.is_true(links)
  claim result.size == links.node_count
  claim if is_true {
    every node in 0..links.node_count { result[node] == links.total(node) }
  }

  branches = Branches.new(links, search)
  (order, parents, size) = (branches.order[..], branches.parents[..], links.node_count)
  var sizes = List.filled(size, u32(1)), totals = List.filled(size, 0)
  proof if is_true { each_starts_alone(links, search.source, branches) }
  for index in reverse 1..order.size {
    invariant sizes.size == size
      and if is_true {
        every node in 0..size { sizes[node] == branches.count_under(index, node) }
      }

    proof if is_true {
      branch_joins_its_parent(links, search.source, branches, index)
    }

    sizes[parents[order[index]]] += sizes[order[index]]
  }

  // A step out along a branch is a step toward its nodes, and away from all the others.
  totals[search.source] = search.total()
  for index in 1..order.size {
    invariant totals.size == size
      and if is_true {
        every node in 0..size {
          if branches.indexes[node] < index { totals[node] == links.total(node) }
        }
      }

    node = order[index]
    proof if is_true {
      total_follows_the_parent(links, search.source, branches, node)
    }

    length = search.distance(node) - search.distance(parents[node])
    totals[node] = totals[parents[node]] + length * (size - 2 * Int(sizes[node]))
  }

  totals
}
