// A slow check of all that the proofs take for granted of a piece's links. Only tests call it. Its
// claim shows that what they test is just what the proofs need.
part of adjacency

pub fn Adjacency.check(self) -> Bool {
  claim if result { @is_piece() }

  @check_rows() and @check_both_ways() and @check_connected()
}

fn Adjacency.check_rows(self) -> Bool {
  claim result == @has_rows()

  0 < @node_count <= 1 << 31
    and @starts.size == @node_count + 1
    and @starts[0] == 0
    and @starts[@node_count] == @arcs.size
    and (every node in 0..@node_count { @starts[node] <= @starts[node + 1] <= @arcs.size })
    and (@long_lengths.size == 0 or @long_lengths.size == @arcs.size)
    and 0 <= @shortest_link <= @longest_link
    and every at in 0..@arcs.size {
      @target(@arcs[at]) < @node_count and @shortest_link <= @length_at(at) <= @longest_link
    }
}

fn Adjacency.find_arc(self, from: Int, to: Int) -> Int? {
  claim if @has_rows() and result is some(at) {
    at == @arc_between(from, to) and @is_link(from, to)
  }

  for at in @starts[from]..@starts[from + 1] {
    if @target(@arcs[at]) == to { return at }
  }

  none
}

fn Adjacency.check_both_ways(self) -> Bool {
  claim if @has_rows() and result { @is_two_way() }

  for node in 0..@node_count {
    invariant if @has_rows() {
      every done in 0..node {
        every at in 0..@arcs.size {
          if @has_arc(done, at) { @goes_both_ways(done, at) }
        }
      }
    }

    for at in @starts[node]..@starts[node + 1] {
      invariant if @has_rows() {
        every done in @starts[node]..at { @goes_both_ways(node, done) }
      }

      next = @target(@arcs[at])
      back = @find_arc(next, node) else return false
      if next == node or @find_arc(node, next) != at or @length_at(back) != @length_at(at) {
        return false
      }
    }
  }

  true
}

// Grows a tree from the first node. No two of its nodes are farther apart than its whole length.
fn Adjacency.check_connected(self) -> Bool {
  spec is_ready = @has_rows() and @is_two_way()
  claim if is_ready and result { @is_connected() }

  var is_met = List.filled(@node_count, false), waiting: List<Int> = [0], length = 0
  is_met[0] = true
  proof node_joins_itself(self, 0, 0)
  while waiting.pop() is some(node) {
    invariant is_met.size == @node_count and every other in waiting { is_met.get(other) == true }
    invariant if is_ready { length >= 0 and @are_joined(is_met, length) }

    for at in @starts[node]..@starts[node + 1] {
      invariant is_met.size == @node_count
        and is_met.get(node) == true
        and every other in waiting { is_met.get(other) == true }
      invariant if is_ready { length >= 0 and @are_joined(is_met, length) }

      next = @target(@arcs[at])
      if is_met[next] { continue }
      proof if is_ready { tree_grows(self, is_met, length, node, at) }
      is_met[next] = true
      waiting.push(next)
      length += @length_at(at)
    }
  }

  not is_met.has(false)
    and length <= if @is_packed() { Int(u32.max_value()) - 1 } else { max_distance }
}

spec fn Adjacency.are_joined(self, is_met: [Bool], length: Int) -> Bool {
  every a in 0..is_met.size {
    every b in 0..is_met.size {
      if is_met[a] and is_met[b] { @distance(a, b) <= length }
    }
  }
}

proof fn path_limits_the_distance(links: Adjacency, path: [Int], from: Int, to: Int) {
  require links.is_path(path, from, to), links.path_length(path) >= 0
  claim links.distance(from, to) <= links.path_length(path)

  first_length_is_least(links, from, to, 0, links.path_length(path))
}

proof fn node_joins_itself(links: Adjacency, node: Int, length: Int) {
  require length >= 0
  claim links.distance(node, node) <= length

  path_limits_the_distance(links, [node], node, node)
}

proof fn link_goes_in_front(links: Adjacency, node: Int, path: [Int]) {
  require path.size > 0
  claim links.path_length([node] + path)
    == links.link_length(node, path[0]) + links.path_length(path)

  if path.size > 1 { link_goes_in_front(links, node, path[..path.size - 1]) }
}

proof fn distance_has_a_path(links: Adjacency, from: Int, to: Int) {
  claim links.distance(from, to) <= max_distance + 1
  claim links.distance(from, to) > max_distance
    or any route: Route { links.is_shortest_path(route.nodes, from, to) }
}

proof fn link_extends_both_ways(links: Adjacency, other: Int, node: Int, next: Int, length: Int) {
  require links.is_link(node, next), links.is_link(next, node), length >= 0
  require links.link_length(node, next) == length, links.link_length(next, node) == length
  claim links.distance(other, next) <= links.distance(other, node) + length
  claim links.distance(next, other) <= links.distance(node, other) + length

  distance_has_a_path(links, other, node)
  distance_has_a_path(links, node, other)
  prove every route: Route {
    if links.is_shortest_path(route.nodes, other, node) {
      links.distance(other, next) <= links.distance(other, node) + length
    }
  } by {
    longer = route.nodes + [next]
    path_limits_the_distance(links, longer, other, next)
  }

  prove every route: Route {
    if links.is_shortest_path(route.nodes, node, other) {
      links.distance(next, other) <= links.distance(node, other) + length
    }
  } by {
    link_goes_in_front(links, next, route.nodes)
    path_limits_the_distance(links, [next] + route.nodes, next, other)
  }
}

proof fn tree_grows(links: Adjacency, is_met: [Bool], length: Int, node: Int, at: Int) {
  spec next = links.arc_target(at)

  require links.has_rows(),
    links.is_two_way(),
    links.has_arc(node, at),
    is_met.size == links.node_count
  require length >= 0, links.are_joined(is_met, length), is_met[node]

  claim links.are_joined(is_met.with_item_at(next, true), length + links.arc_length(at))

  node_joins_itself(links, next, 0)
  prove every other in 0..is_met.size {
    links.distance(other, next) <= links.distance(other, node) + links.arc_length(at)
      and links.distance(next, other) <= links.distance(node, other) + links.arc_length(at)
  } by {
    link_extends_both_ways(links, other, node, next, links.arc_length(at))
  }
}
