// Finds the shortest paths from one node of a piece to all the others.
part proofs/search

import ./adjacency {
  Adjacency, arc_is_link, link_goes_back, one_link_further, distance_counts_hops,
  distance_is_limited, eccentricity_is_greatest, max_distance, next_level, no_level_is_skipped,
  one_arc_further, settled_distances_are_true,
}
import ./buckets { bucket_search, suits_buckets }
import ./walk { Walk }

// What a search from one node found. `eccentricity` is the distance to `farthest`.
pub data Search { source: Int, farthest: Int, distances: Distances }

pub type Distances = short(List<u32>) | long(List<Int>)

// The links have to connect all the nodes, and their total length has to fit in an Int twice over.
// A thin piece, such as a ring, has only a few nodes waiting at a time, so a heap is quicker.
pub fn Search.new(links: Adjacency, source: Int, is_thin: Bool = false) -> Search {
  claim result.source == source
  claim if links.is_piece() and links.has_node(source) { result.is_true(links) }

  if links.is_packed() and links.has_equal_links() {
    (distances, farthest) = breadth_first(links, source, distance => u32(distance))
    Search { source, farthest, distances: :short(distances) }
  } else if links.has_equal_links() {
    (distances, farthest) = breadth_first(links, source, distance => distance)
    Search { source, farthest, distances: :long(distances) }
  } else if suits_buckets(links) and not is_thin {
    (distances, farthest) = bucket_search(links, source)
    Search { source, farthest, distances: :short(distances) }
  } else {
    (distances, farthest) = dijkstra(links, source)
    Search { source, farthest, distances: :long(distances) }
  }
}

pub inline fn Search.distance(self, node: Int) -> Int {
  claim 0 <= node < @size() and result == @found(node)

  match @distances {
    :short(distances) => distances[node]
    :long(distances) => distances[node]
  }
}

// Whether it has the true distances from its source, and a farthest node.
pub spec fn Search.is_true(self, links: Adjacency) -> Bool {
  @size() == links.node_count
    and links.has_node(@source)
    and links.has_node(@farthest)
    and links.distance(@source, @farthest) == links.eccentricity(@source)
    and every node in 0..links.node_count { @found(node) == links.distance(@source, node) }
}

// The same as `distance`, for any number.
pub spec fn Search.found(self, node: Int) -> Int {
  match @distances {
    :short(distances) => distances.get(node) else 0
    :long(distances) => distances.get(node) else 0
  }
}

pub spec fn Search.reach(self) -> Int { @found(@farthest) }

pub fn Search.size(self) -> Size {
  match @distances {
    :short(distances) => distances.size
    :long(distances) => distances.size
  }
}

pub spec fn Search.all_distances(self) -> [Int] { range_list(0, @size()).map(node => @found(node)) }

// The sum of the source's distances to all the nodes.
pub fn Search.total(self) -> Int {
  claim result == @all_distances().sum()

  match @distances {
    :short(distances) => distances.sum(distance => Int(distance))
    :long(distances) => distances.sum()
  }
}

// The source's greatest distance to any node.
pub fn Search.eccentricity(self) -> Int { @distance(@farthest) }

fn breadth_first<D: Plain>(links: Adjacency, source: Int, stored: fn(Int) -> D) -> (List<D>, Int) {
  spec is_suited = links.is_piece() and links.has_equal_links() and links.has_node(source)
  claim if is_suited {
    result.0.size == links.node_count
      and links.has_node(result.1)
      and every node in 0..links.node_count {
        links.distance(source, node) <= links.distance(source, result.1)
          and identical(result.0[node], stored(links.distance(source, node)))
      }
  }

  var distances = List.filled(links.node_count, stored(0))
  var walk = Walk.new(links.node_count), start = 0, level = 0
  walk.begin(source)
  proof if is_suited { all_distances_count_hops(links, source) }
  while start < walk.size {
    invariant if is_suited {
      walk.is_in(links)
        and walk.has_spread(links, start)
        and walk.size > 0
        and distances.size == links.node_count
    }

    invariant if is_suited {
      every node in 0..links.node_count {
        if links.shortest_link == 0 or links.hops(source, node) < level {
          identical(distances[node], stored(links.distance(source, node)))
        }
      }
    }

    distance = stored(level * links.shortest_link)
    spec (walk_before, start_before, before) = (walk, start, distances)
    nodes = walk.order[start..walk.size]
    for done, node in nodes {
      invariant distances.size == before.size and every other in 0..distances.size {
        identical(
          distances[other],
          if nodes[..done].any(at => at == other) { distance } else { before[other] },
        )
      }

      distances[node] = distance
    }

    proof if is_suited and links.shortest_link > 0 {
      level_has_its_nodes(links, source, walk, start, level)
    }

    start = walk.spread(links, start)
    proof if is_suited and links.shortest_link > 0 {
      walk_goes_up_a_level(links, source, walk_before, start_before, level, walk)
    }

    level += 1
  }

  if walk.size != links.node_count { panic("a piece is connected") }
  proof if is_suited and links.shortest_link > 0 {
    last_level_is_farthest(links, source, walk, level)
  }

  (distances, walk.order[walk.size - 1])
}

type Arrival { distance: Int, node: u32 }

fn is_sooner(a: Arrival, b: Arrival) -> Bool { a.distance < b.distance }

fn dijkstra(links: Adjacency, source: Int) -> (List<Int>, Int) {
  claim if links.is_piece() { links.are_distances(result.0, source, result.1) }

  var distances = List.filled(links.node_count, Int.max_value()), farthest = source
  var arrivals = Heap<Arrival>()
  distances[source] = 0
  arrivals.push(Arrival { distance: 0, node: u32(source) }, is_sooner)
  while arrivals.pop(is_sooner) is some(Arrival { distance, node }) {
    invariant is_heap(arrivals.items(), is_sooner)
    invariant if links.is_piece() {
      is_under_way(links, source, distances, farthest, arrivals.items(), -1)
    }

    if distance > distances[node] { continue }
    farthest = node
    for at in links.starts[node]..links.starts[node + 1] {
      invariant if links.is_piece() {
        is_under_way(links, source, distances, node, arrivals.items(), node)
          and distances[node] == distance
          and every done in links.starts[node]..at {
            distances[links.arc_target(done)] <= distance + links.arc_length(done)
          }
      }

      next = Arrival {
        distance: distance + links.length_at(at),
        node: links.target(links.arcs[at]),
      }

      proof if links.is_piece() { one_arc_further(links, source, node, at) }
      if next.distance < distances[next.node] {
        distances[next.node] = next.distance
        arrivals.push(next, is_sooner)
      }
    }
  }

  proof if links.is_piece() {
    settled_distances_are_true(links, source, node => distances.get(node) else 0)
  }

  (distances, farthest)
}

// Returns a shortest path from the source to the farthest node, including both.
pub fn Search.longest_path(self, links: Adjacency) -> List<Int> {
  spec is_true = links.is_piece() and @is_true(links)
  claim if is_true { links.is_shortest_path(result, @source, @farthest) }

  var path: List<Int> = [@farthest], node = @farthest
  while node != @source {
    if @step_back(links, node) is some(nearer) {
      path.push(nearer)
    } else {
      way = @way_out(links, node)
      proof if is_true {
        flat_way_leads_back(links, @source, path, @farthest, node, way)
      }

      path.extend(way)
    }

    node = path[path.size - 1]
  }

  proof if is_true { way_back_is_shortest(links, @source, path, @farthest) }
  path.reverse()
  path
}

// Returns a nearer neighbor that a shortest path to `node` can come from.
fn Search.step_back(self, links: Adjacency, node: Int) -> Int? {
  claim if links.is_piece() and result is some(nearer) {
    links.is_link(node, nearer) and @found(nearer) + links.link_length(node, nearer) == @found(node)
  }

  for at in links.starts[node]..links.starts[node + 1] {
    proof if links.is_piece() { arc_is_link(links, node, at) }
    (next, length) = (Int(links.target(links.arcs[at])), links.length_at(at))
    if length > 0 and @distance(next) + length == @distance(node) { return next }
  }

  none
}

// Links of no length can lead in a circle or to a dead end. This returns the nodes after `start` on
// the fewest of them that lead to the source, or to a node that has a step back.
fn Search.way_out(self, links: Adjacency, start: Int) -> List<Int> {
  claim if links.is_piece() { is_flat(links, [start] + result) }

  var queue: List<Int> = [start], came_from = Map.of_pairs([(start, start)]), done = 0
  while queue[done] != @source and @step_back(links, queue[done]) is none {
    from = queue[done]
    for at in links.starts[from]..links.starts[from + 1] {
      invariant if links.is_piece() { are_flat_steps(links, came_from, start) }

      proof if links.is_piece() { arc_is_link(links, from, at) }
      next = Int(links.target(links.arcs[at]))
      if links.length_at(at) == 0 and not came_from.has(next) {
        came_from[next] = from
        queue.push(next)
      }
    }

    done += 1
  }

  var way = List<Int>(), node = queue[done]
  while node != start {
    invariant if links.is_piece() {
      every at in 0..way.size { is_flat_link(links, way.get(at + 1) else node, way[at]) }
    }

    way.push(node)
    node = came_from[node]
  }

  way.reversed()
}

pub proof fn true_search_has_the_total(search: Search, links: Adjacency) {
  require search.is_true(links)
  claim search.all_distances().sum() == links.total(search.source)
}
