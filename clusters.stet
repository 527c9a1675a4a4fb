// Puts a shallow piece's open nodes in groups, so that one search can rule a whole group out of a
// top k.
//
// Far more nodes are close to the cutoff than to the least total, and most are a hub's neighbors.
// Those have nearly the same paths, so a group of them is hardly more central than any one is.
//
// The choice of groups decides how many searches are needed, but can't make an answer wrong.
import parallel
import ./adjacency { Adjacency }
import ./bounds { Bounds }
import ./search { Search }

// A node with many links can make its whole group central, so a group's weight is the number of its
// links. `limits` has the most that each node's next group may weigh, and is empty until a
// group has been split.
pub type Clusters { limits: List<Int> }

// The open nodes are shared among at least about this many groups.
const min_groups = 256

// A group that isn't ruled out is split into about this many.
const split_count = 3

pub fn Clusters.new() -> Clusters { Clusters { limits: [] } }

fn Clusters.limit(self, node: Int) -> Int {
  if @limits.is_empty() { Int.max_value() } else { @limits[node] }
}

// Returns up to `count` groups of open nodes. Those that are likeliest to have a member of the top
// k are first, since finding those lowers the cutoff.
pub fn Clusters.best_groups(
  self,
  links: Adjacency,
  central: Search,
  totals: [Bounds],
  open: [Int],
  count: Size,
) -> List<List<Int>> {
  share = weight_of(links, open).ceil_div(min_groups)
  var groups = List<List<Int>>(), weight = 0, limit = 0
  for node in by_likeness(links, central, open) {
    (weight, limit) = (weight + links.degree(node), min(limit, @limit(node)))
    if groups.is_empty() or weight > limit {
      groups.push([])
      (weight, limit) = (links.degree(node), min(share, @limit(node)))
    }

    groups[groups.size - 1].push(node)
  }

  groups.sort_by(group => group.map(node => totals[node].low).min() else panic("it has a node"))
  groups.truncate(count)
  groups
}

// Takes in a group that has been searched from.
pub fn Clusters.split(edit self, links: Adjacency, group: [Int]) {
  @limits.grow_to(links.node_count, Int.max_value())
  limit = weight_of(links, group) / split_count
  for node in group { @limits[node] = limit }
}

fn weight_of(links: Adjacency, nodes: [Int]) -> Int { nodes.sum(node => links.degree(node)) }

// Puts together the nodes whose way to the central one is through the same neighbor, and among
// those, the ones that share another.
fn by_likeness(links: Adjacency, central: Search, nodes: [Int]) -> List<Int> {
  var keys = parallel.map(nodes, node => {
    distance = central.distance(node)
    parent =
      busiest_neighbor(links, node, (next, length) => central.distance(next) + length == distance)
    other = busiest_neighbor(links, node, (next, _) => next != parent)
    (central.distance(parent), parent, distance, other, node)
  })

  keys.sort()
  keys.map(key => key.4)
}

// Returns the neighbor with the most links of those that pass a test, or else the node itself.
fn busiest_neighbor(links: Adjacency, node: Int, test: pure fn(Int, Int) -> Bool) -> Int {
  var best = node, most = 0
  for at in links.starts[node]..links.starts[node + 1] {
    next = Int(links.target(links.arcs[at]))
    if links.degree(next) > most and test(next, links.length_at(at)) {
      (best, most) = (next, links.degree(next))
    }
  }

  best
}
