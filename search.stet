// Finds the shortest paths from one node of a piece to all the others.
part proofs/search

import ./adjacency { Adjacency, distance_is_limited, one_arc_further, settled_distances_are_true }
import ./buckets { bucket_search, suits_buckets }
import ./walk { Walk }

// What a search from one node found. `eccentricity` is the distance to `farthest`.
pub data Search { source: Int, farthest: Int, distances: Distances }

pub type Distances = short(List<u32>) | long(List<Int>)

// The links have to connect all the nodes, and their total length has to fit in an Int twice over.
// A thin piece, such as a ring, has only a few nodes waiting at a time, so a heap is quicker.
pub fn Search.new(links: Adjacency, source: Int, is_thin: Bool = false) -> Search {
  if links.is_packed() and links.has_equal_links() {
    (distances, farthest) = breadth_first(links, source, distance => u32(distance))
    Search { source, farthest, distances: :short(distances) }
  } else if links.has_equal_links() {
    (distances, farthest) = breadth_first(links, source, distance => distance)
    Search { source, farthest, distances: :long(distances) }
  } else if suits_buckets(links) and not is_thin {
    (distances, farthest) = bucket_search(links, source)
    Search { source, farthest, distances: :short(distances) }
  } else {
    (distances, farthest) = dijkstra(links, source)
    Search { source, farthest, distances: :long(distances) }
  }
}

pub inline fn Search.distance(self, node: Int) -> Int {
  match @distances {
    :short(distances) => distances[node]
    :long(distances) => distances[node]
  }
}

pub fn Search.size(self) -> Size {
  match @distances {
    :short(distances) => distances.size
    :long(distances) => distances.size
  }
}

pub spec fn Search.all_distances(self) -> [Int] {
  range_list(0, @size()).map(node => @distance(node))
}

// The sum of the source's distances to all the nodes.
pub fn Search.total(self) -> Int {
  match @distances {
    :short(distances) => distances.sum(distance => Int(distance))
    :long(distances) => distances.sum()
  }
}

// The source's greatest distance to any node.
pub fn Search.eccentricity(self) -> Int { @distance(@farthest) }

fn breadth_first<D: Plain>(links: Adjacency, source: Int, stored: fn(Int) -> D) -> (List<D>, Int) {
  var distances = List.filled(links.node_count, stored(0))
  var walk = Walk.new(links.node_count), start = 0, level = 0
  walk.begin(source)
  while start < walk.size {
    distance = stored(level * links.shortest_link)
    for node in walk.order[start..walk.size] { distances[node] = distance }
    start = walk.spread(links, start)
    level += 1
  }

  if walk.size != links.node_count { panic("a piece is connected") }
  (distances, walk.order[walk.size - 1])
}

type Arrival { distance: Int, node: u32 }

fn is_sooner(a: Arrival, b: Arrival) -> Bool { a.distance < b.distance }

fn dijkstra(links: Adjacency, source: Int) -> (List<Int>, Int) {
  claim if links.is_piece() { links.are_distances(result.0, source, result.1) }

  var distances = List.filled(links.node_count, Int.max_value()), farthest = source
  var arrivals = Heap<Arrival>()
  distances[source] = 0
  arrivals.push(Arrival { distance: 0, node: u32(source) }, is_sooner)
  while arrivals.pop(is_sooner) is some(Arrival { distance, node }) {
    invariant is_heap(arrivals.items(), is_sooner)
    invariant if links.is_piece() {
      is_under_way(links, source, distances, farthest, arrivals.items(), -1)
    }

    if distance > distances[node] { continue }
    farthest = node
    for at in links.starts[node]..links.starts[node + 1] {
      invariant is_heap(arrivals.items(), is_sooner)
      invariant if links.is_piece() {
        is_under_way(links, source, distances, node, arrivals.items(), node)
          and distances[node] == distance
          and every done in links.starts[node]..at {
            distances[links.arc_target(done)] <= distance + links.arc_length(done)
          }
      }

      next = Arrival {
        distance: distance + links.length_at(at),
        node: links.target(links.arcs[at]),
      }

      proof if links.is_piece() { one_arc_further(links, source, node, at) }
      if next.distance < distances[next.node] {
        distances[next.node] = next.distance
        arrivals.push(next, is_sooner)
      }
    }
  }

  proof if links.is_piece() {
    settled_distances_are_true(links, source, node => distances.get(node) else 0)
    prove every node in 0..links.node_count { distances[node] < Int.max_value() } by {
      distance_is_limited(links, source, node)
    }
  }

  (distances, farthest)
}

// Returns a shortest path from the source to the farthest node, including both.
pub fn Search.longest_path(self, links: Adjacency) -> List<Int> {
  var path: List<Int> = [@farthest], node = @farthest
  while node != @source {
    if @step_back(links, node) is some(nearer) {
      path.push(nearer)
    } else {
      path.extend(@way_out(links, node))
    }

    node = path[path.size - 1]
  }

  path.reverse()
  path
}

// Returns a nearer neighbor that a shortest path to `node` can come from.
fn Search.step_back(self, links: Adjacency, node: Int) -> Int? {
  for at in links.starts[node]..links.starts[node + 1] {
    (next, length) = (Int(links.target(links.arcs[at])), links.length_at(at))
    if length > 0 and @distance(next) + length == @distance(node) { return next }
  }

  none
}

// Links of no length can lead in a circle or to a dead end. This returns the nodes after `start` on
// the fewest of them that lead to the source, or to a node that has a step back.
fn Search.way_out(self, links: Adjacency, start: Int) -> List<Int> {
  var queue: List<Int> = [start], came_from = Map.of_pairs([(start, start)]), done = 0
  while queue[done] != @source and @step_back(links, queue[done]) is none {
    for at in links.starts[queue[done]]..links.starts[queue[done] + 1] {
      next = Int(links.target(links.arcs[at]))
      if links.length_at(at) == 0 and not came_from.has(next) {
        came_from[next] = queue[done]
        queue.push(next)
      }
    }

    done += 1
  }

  var way = List<Int>(), node = queue[done]
  while node != start {
    way.push(node)
    node = came_from[node]
  }

  way.reversed()
}
