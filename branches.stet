// A tree of shortest paths from a search's source.
import ./adjacency { Adjacency }
import ./search { Search }

// `order` starts with the source, and lists each node just before the others of its branch.
pub data Branches { order: List<u32>, parents: List<u32> }

const no_parent = u32.max_value()

pub fn Branches.new(links: Adjacency, search: Search) -> Branches {
  var order = List<u32>(), parents = List.filled(links.node_count, no_parent)
  var waiting: List<u32> = [u32(search.source)]
  order.reserve_exact(links.node_count)
  parents[search.source] = u32(search.source)
  while waiting.pop() is some(node) {
    order.push(node)
    distance = search.distance(node)
    for at in links.starts[node]..links.starts[node + 1] {
      next = links.target(links.arcs[at])
      if search.distance(next) == distance + links.length_at(at) and parents[next] == no_parent {
        parents[next] = node
        waiting.push(next)
      }
    }
  }

  Branches { order, parents }
}

// Returns each node's exact total, in a piece that has no cycles.
pub fn tree_totals(links: Adjacency, search: Search) -> List<Int> {
  require links.is_tree()

  Branches { order, parents } = Branches.new(links, search)
  var sizes = List.filled(order.size, u32(1)), totals = List.filled(order.size, 0)
  for node in reverse order[1..] { sizes[parents[node]] += sizes[node] }

  // A step out along a branch is a step toward its nodes, and away from all the others.
  totals[search.source] = search.total()
  for node in order[1..] {
    length = search.distance(node) - search.distance(parents[node])
    totals[node] = totals[parents[node]] + length * (order.size - 2 * Int(sizes[node]))
  }

  totals
}
