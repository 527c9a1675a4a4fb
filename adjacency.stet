// The links of one connected piece, laid out for searching, and the search itself.

// A link goes both ways, so `from` and `to` can be swapped.
pub data Link { from: Int, to: Int, length: Int = 1 }

// A node's links are at `starts[node]..starts[node + 1]` in `targets` and in `lengths`.
pub type Adjacency {
  pub readonly node_count: Size,
  pub readonly shortest_link: Int,
  longest_link: Int,
  starts: List<Int>,
  targets: List<u32>,
  lengths: List<Int>,
}

// What a search from one node found.
pub data Search {
  distances: List<Int>,
  order: List<u32>,    // The nodes, nearest first, starting with the source.
  parents: List<u32>,  // Each node's next step toward the source.
}

// The links have to connect all the nodes, and their total length has to fit in an Int twice over.
pub fn Adjacency.new(node_count: Size, links: [Link]) -> Adjacency {
  var starts = List.filled(node_count + 1, 0)
  for link in links {
    starts[link.from + 1] += 1
    starts[link.to + 1] += 1
  }

  for node in 0..node_count { starts[node + 1] += starts[node] }

  var next_free = copy starts
  var targets = List.filled(2 * links.size, u32(0)), lengths = List.filled(2 * links.size, 0)
  for link in links {
    for (from, to) in [(link.from, link.to), (link.to, link.from)] {
      targets[next_free[from]] = u32(to)
      lengths[next_free[from]] = link.length
      next_free[from] += 1
    }
  }

  shortest_link = lengths.min() else 0
  longest_link = lengths.max() else 0
  Adjacency { node_count, shortest_link, longest_link, starts, targets, lengths }
}

pub fn Adjacency.neighbors(self, node: Int) -> [u32] { @targets[@starts[node]..@starts[node + 1]] }

// Finds the shortest paths from `source` to every node.
pub fn Adjacency.search(self, source: Int) -> Search {
  var search = Search {
    distances: List.filled(@node_count, unreached),
    order: [],
    parents: List.filled(@node_count, u32(source)),
  }

  search.order.reserve(@node_count)
  search.distances[source] = 0
  if @shortest_link == @longest_link {
    @breadth_first(u32(source), edit search)
  } else {
    @dijkstra(u32(source), edit search)
  }

  if search.order.size != @node_count { panic("a piece is connected") }
  search
}

const unreached = Int.max_value()

fn Adjacency.breadth_first(self, source: u32, edit search: Search) {
  search.order.push(source)
  for at in 0..@node_count {
    node = search.order[at]
    distance = search.distances[node] + @shortest_link
    for neighbor in @neighbors(node) {
      if search.distances[neighbor] == unreached {
        search.distances[neighbor] = distance
        search.parents[neighbor] = node
        search.order.push(neighbor)
      }
    }
  }
}

type Arrival { distance: Int, node: u32 }

fn is_sooner(a: Arrival, b: Arrival) -> Bool { a.distance < b.distance }

fn Adjacency.dijkstra(self, source: u32, edit search: Search) {
  var arrivals = Heap<Arrival>()
  arrivals.push(Arrival { distance: 0, node: source }, is_sooner)

  // After the source's, there's at most one arrival along each direction of each link.
  for _ in 0..=@targets.size {
    Arrival { distance, node } = arrivals.pop(is_sooner) else return
    if distance > search.distances[node] { continue }
    search.order.push(node)
    for at in @starts[node]..@starts[node + 1] {
      next = Arrival { distance: distance + @lengths[at], node: @targets[at] }
      if next.distance < search.distances[next.node] {
        search.distances[next.node] = next.distance
        search.parents[next.node] = node
        arrivals.push(next, is_sooner)
      }
    }
  }
}

pub fn Search.source(self) -> Int { @order[0] }

pub fn Search.farthest(self) -> Int { @order[@order.size - 1] }

// The source's greatest distance to any node.
pub fn Search.eccentricity(self) -> Int { @distances[@farthest()] }

// Returns a shortest path from the source to the farthest node, including both.
pub fn Search.longest_path(self) -> List<Int> {
  var path: List<Int> = [@farthest()]

  // A parent comes before its child in `order`, so going backward meets each in turn.
  for node in reverse @order[..@order.size - 1] {
    if node == @parents[path[path.size - 1]] { path.push(node) }
  }

  path.reversed()
}

pub spec fn Search.distances_in_order(self) -> [Int] {
  @order.map(node => @distances.get(node) else 0)
}

// Whether going through `order` meets each node's distance once.
pub spec fn Search.has_each_node_once(self) -> Bool {
  is_permutation(@distances_in_order(), @distances)
}
