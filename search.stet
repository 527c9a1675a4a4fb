// Finds the shortest paths from one node of a piece to all the others.
import ./adjacency { Adjacency }

// What a search from one node found.
pub data Search {
  distances: List<Int>,
  order: List<u32>,    // The nodes, nearest first, starting with the source.
  parents: List<u32>,  // Each node's next step toward the source.
}

// Finds the shortest paths from `source` to every node.
pub fn Search.new(links: Adjacency, source: Int) -> Search {
  var search = Search {
    distances: List.filled(links.node_count, unreached),
    order: [],
    parents: List.filled(links.node_count, u32(source)),
  }

  search.order.reserve(links.node_count)
  search.distances[source] = 0
  if links.shortest_link == links.longest_link {
    breadth_first(links, u32(source), edit search)
  } else {
    dijkstra(links, u32(source), edit search)
  }

  if search.order.size != links.node_count { panic("a piece is connected") }
  search
}

const unreached = Int.max_value()

fn breadth_first(links: Adjacency, source: u32, edit search: Search) {
  search.order.push(source)
  for at in 0..links.node_count {
    node = search.order[at]
    distance = search.distances[node] + links.shortest_link
    for arc in links.row(node) {
      neighbor = links.target(arc)
      if search.distances[neighbor] == unreached {
        search.distances[neighbor] = distance
        search.parents[neighbor] = node
        search.order.push(neighbor)
      }
    }
  }
}

type Arrival { distance: Int, node: u32 }

fn is_sooner(a: Arrival, b: Arrival) -> Bool { a.distance < b.distance }

fn dijkstra(links: Adjacency, source: u32, edit search: Search) {
  var arrivals = Heap<Arrival>()
  arrivals.push(Arrival { distance: 0, node: source }, is_sooner)

  // After the source's, there's at most one arrival along each direction of each link.
  for _ in 0..=links.arcs.size {
    Arrival { distance, node } = arrivals.pop(is_sooner) else return
    if distance > search.distances[node] { continue }
    search.order.push(node)
    for at in links.starts[node]..links.starts[node + 1] {
      next = Arrival {
        distance: distance + links.length_at(at),
        node: links.target(links.arcs[at]),
      }

      if next.distance < search.distances[next.node] {
        search.distances[next.node] = next.distance
        search.parents[next.node] = node
        arrivals.push(next, is_sooner)
      }
    }
  }
}

pub fn Search.source(self) -> Int { @order[0] }

pub fn Search.farthest(self) -> Int { @order[@order.size - 1] }

// The source's greatest distance to any node.
pub fn Search.eccentricity(self) -> Int { @distances[@farthest()] }

// Returns a shortest path from the source to the farthest node, including both.
pub fn Search.longest_path(self) -> List<Int> {
  var path: List<Int> = [@farthest()]

  // A parent comes before its child in `order`, so going backward meets each in turn.
  for node in reverse @order[..@order.size - 1] {
    if node == @parents[path[path.size - 1]] { path.push(node) }
  }

  path.reversed()
}

pub spec fn Search.distances_in_order(self) -> [Int] {
  @order.map(node => @distances.get(node) else 0)
}

// Whether going through `order` meets each node's distance once.
pub spec fn Search.has_each_node_once(self) -> Bool {
  is_permutation(@distances_in_order(), @distances)
}
