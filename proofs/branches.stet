// Why the branches reach every node, and why they give a tree's totals.
part of branches

spec fn is_child(links: Adjacency, source: Int, parent: Int, node: Int) -> Bool {
  links.is_link(parent, node)
    and links.distance(source, node)
      == links.distance(source, parent) + links.link_length(parent, node)
}

// The order has each node once, after its parent.
spec fn Branches.spans(self, links: Adjacency, source: Int) -> Bool {
  @parents.size == links.node_count
    and @indexes.size == links.node_count
    and links.has_node(source)
    and @indexes[source] == 0
    and (every index in 0..@order.size {
      links.has_node(@order[index]) and @indexes[@order[index]] == index
    })
    and every node in 0..links.node_count {
      0 <= @indexes[node] < @order.size
        and @order[@indexes[node]] == node
        and if node != source {
          links.has_node(@parents[node])
            and @indexes[@parents[node]] < @indexes[node]
            and is_child(links, source, @parents[node], node)
        }
    }
}

// A node that has a parent is either in the order or waiting, and then its index is -1.
spec fn is_growing(
  links: Adjacency,
  source: Int,
  order: [u32],
  parents: [u32],
  indexes: [Int],
  waiting: [u32],
) -> Bool {
  parents.size == links.node_count
    and indexes.size == links.node_count
    and links.has_node(source)
    and parents[source] == source
    and (if order.size == 0 {
      waiting.size == 1 and waiting[0] == source
    } else {
      indexes[source] == 0
    })
    and (every index in 0..order.size {
      links.has_node(order[index]) and indexes[order[index]] == index
    })
    and (every node in waiting {
      links.has_node(node) and indexes[node] == -1 and parents[node] != no_parent
    })
    and (every b in 0..waiting.size {
      every a in 0..b { waiting[a] != waiting[b] }
    })
    and every node in 0..links.node_count {
      (indexes[node] == -1
          or 0 <= indexes[node] < order.size
            and order[indexes[node]] == node
            and parents[node] != no_parent)
        and if parents[node] != no_parent {
          (indexes[node] >= 0 or any other in waiting { other == node })
            and if node != source {
              links.has_node(parents[node])
                and indexes[parents[node]] >= 0
                and (indexes[node] == -1 or indexes[parents[node]] < indexes[node])
                and is_child(links, source, parents[node], node)
            }
        }
    }
}

// If the arc is on a shortest path, its target has a parent.
spec fn is_taken(links: Adjacency, source: Int, parents: [u32], node: Int, at: Int) -> Bool {
  next = links.arc_target(at)
  links.distance(source, next) != links.distance(source, node) + links.arc_length(at)
    or 0 <= next < parents.size and parents[next] != no_parent
}

spec fn have_children(
  links: Adjacency,
  source: Int,
  parents: [u32],
  indexes: [Int],
  current: Int,
) -> Bool {
  every node in 0..indexes.size {
    every at in 0..links.arcs.size {
      if node != current and indexes[node] >= 0 and links.has_arc(node, at) {
        is_taken(links, source, parents, node, at)
      }
    }
  }
}

// Otherwise the nodes that were left out would all be farther away than they are.
proof fn every_node_is_reached(
  links: Adjacency,
  source: Int,
  order: [u32],
  parents: [u32],
  indexes: [Int],
) {
  require links.is_piece(),
    is_growing(links, source, order, parents, indexes, []),
    have_children(links, source, parents, indexes, -1)
  claim every node in 0..indexes.size { indexes[node] >= 0 }

  prove every node in 0..links.node_count {
    every at in 0..links.arcs.size {
      if links.has_arc(node, at) {
        links.distance(source, links.arc_target(at))
          <= links.distance(source, node) + links.arc_length(at)
      }
    }
  } by {
    one_arc_further(links, source, node, at)
  }

  settled_distances_are_true(
    links,
    source,
    node => links.distance(source, node) + if (indexes.get(node) else 0) < 0 { 1 } else { 0 },
  )
}

// Whether `node` is in the branch of `top`, by way of nodes whose index is `least` or more.
spec fn Branches.is_under(self, least: Int, top: Int, node: Int) -> Bool {
  decreases max(0, @indexes.get(node) else 0)

  if node == top { return true }
  index = @indexes.get(node) else 0
  parent = Int(@parents.get(node) else 0)
  index >= least and 0 <= (@indexes.get(parent) else 0) < index and @is_under(least, top, parent)
}

spec fn Branches.count_under(self, least: Int, top: Int) -> Int {
  range_list(0, @parents.size).count(node => @is_under(least, top, node))
}

proof fn each_starts_alone(links: Adjacency, source: Int, branches: Branches) {
  require branches.spans(links, source)
  claim every top in 0..links.node_count {
    branches.count_under(branches.order.size, top) == 1
  } by {
    count_differs_at(
      range_list(0, links.node_count),
      top,
      node => branches.is_under(branches.order.size, top, node),
      _ => false,
    )
  }
}

proof fn node_joins_its_parent(
  links: Adjacency,
  source: Int,
  branches: Branches,
  index: Int,
  top: Int,
  node: Int,
) {
  require branches.spans(links, source), 1 <= index < branches.order.size, links.has_node(node)
  decreases branches.indexes[node]

  spec child = branches.order[index]
  claim Int(branches.is_under(index, top, node))
    == Int(branches.is_under(index + 1, top, node))
      + Int(top == branches.parents[child] and branches.is_under(index + 1, child, node))

  if branches.indexes[node] >= index {
    node_joins_its_parent(links, source, branches, index, top, branches.parents[node])
  }
}

proof fn branch_joins_its_parent(links: Adjacency, source: Int, branches: Branches, index: Int) {
  require branches.spans(links, source), 1 <= index < branches.order.size

  spec child = branches.order[index]
  claim every top in 0..links.node_count {
    branches.count_under(index, top)
      == branches.count_under(index + 1, top)
        + if top == branches.parents[child] { branches.count_under(index + 1, child) } else { 0 }
  } by {
    prove every node in 0..links.node_count {
      Int(branches.is_under(index, top, node))
        == Int(branches.is_under(index + 1, top, node))
          + Int(top == branches.parents[child] and branches.is_under(index + 1, child, node))
    } by {
      node_joins_its_parent(links, source, branches, index, top, node)
    }
  }
}

proof fn those_under_come_later(
  links: Adjacency,
  source: Int,
  branches: Branches,
  top: Int,
  node: Int,
) {
  require branches.spans(links, source),
    links.has_node(top),
    links.has_node(node),
    branches.is_under(1, top, node)
  decreases branches.indexes[node]
  claim branches.indexes[top] <= branches.indexes[node]

  if node != top {
    those_under_come_later(links, source, branches, top, branches.parents[node])
  }
}

// Numbers the arcs to and from each node's parent. The source has none, so it stands for the two
// arcs between `a` and `b`.
spec fn numbered_arc(source: Int, parents: [u32], a: Int, b: Int, number: Int) -> (Int, Int) {
  node = number / 2
  (from, to) = if node == source { (a, b) } else { (node, Int(parents.get(node) else 0)) }
  if number % 2 == 0 { (from, to) } else { (to, from) }
}

// A tree has too few arcs for any but those.
proof fn every_link_is_a_branch(links: Adjacency, source: Int, branches: Branches, a: Int, b: Int) {
  require links.is_piece(),
    links.arcs.size < 2 * links.node_count,
    branches.spans(links, source),
    links.is_link(a, b)
  claim links.has_node(a)
    and links.has_node(b)
    and (a != source and branches.parents[a] == b or b != source and branches.parents[b] == a)

  arc_is_link(links, a, links.arc_between(a, b))
  if not (a != source and branches.parents[a] == b or b != source and branches.parents[b] == a) {
    numbers = range_list(0, 2 * links.node_count)
    prove every number in numbers {
      (from, to) = numbered_arc(source, branches.parents, a, b, number)
      links.is_link(from, to)
    } by {
      if number / 2 != source {
        link_goes_back(links, branches.parents[number / 2], number / 2)
      }
    }

    prove every x in numbers {
      every y in numbers {
        (p, q) = (
          numbered_arc(source, branches.parents, a, b, x),
          numbered_arc(source, branches.parents, a, b, y),
        )
        x == y or links.arc_between(p.0, p.1) != links.arc_between(q.0, q.1)
      }
    } by {
      (p, q) = (
        numbered_arc(source, branches.parents, a, b, x),
        numbered_arc(source, branches.parents, a, b, y),
      )
      arc_is_in_one_row(links, p.0, q.0, links.arc_between(p.0, p.1))
    }

    pigeonhole_in_range(numbers, number => {
      (from, to) = numbered_arc(source, branches.parents, a, b, number)
      links.arc_between(from, to)
    }, 0, links.arcs.size)
  }
}

proof fn distance_follows_the_parent(
  links: Adjacency,
  source: Int,
  branches: Branches,
  child: Int,
  other: Int,
) {
  require links.is_piece(), links.arcs.size < 2 * links.node_count, branches.spans(links, source)
  require links.has_node(child), child != source, links.has_node(other)

  spec parent = Int(branches.parents.get(child) else 0)
  spec length = links.link_length(parent, child)
  claim links.distance(child, other)
    == links.distance(parent, other)
      + if branches.is_under(1, child, other) { -length } else { length }

  link_goes_back(links, parent, child)
  by_way_of(links, source, parent, child)
  by_way_of(links, source, child, parent)
  one_link_further(links, parent, parent, child)
  if branches.is_under(1, child, parent) {
    those_under_come_later(links, source, branches, child, parent)
  }

  // The only link that leaves the child's branch is the one to its parent.
  prove every node in 0..links.node_count {
    every at in 0..links.arcs.size {
      next = links.arc_target(at)
      if links.has_arc(node, at) {
        links.distance(parent, next) <= links.distance(parent, node) + links.arc_length(at)
          and links.distance(child, next) <= links.distance(child, node) + links.arc_length(at)
          and (branches.is_under(1, child, node) == branches.is_under(1, child, next)
            or links.arc_length(at) == length
              and (node == child and next == parent or node == parent and next == child))
      }
    }
  } by {
    one_arc_further(links, parent, node, at)
    one_arc_further(links, child, node, at)
    every_link_is_a_branch(links, source, branches, node, links.arc_target(at))
  }

  distance_limits_rise(
    links,
    child,
    other,
    node => links.distance(parent, node)
      + if branches.is_under(1, child, node) { -length } else { length },
  )
  distance_limits_rise(
    links,
    parent,
    other,
    node => links.distance(child, node)
      + if branches.is_under(1, child, node) { length } else { -length },
  )
}

proof fn total_follows_the_parent(links: Adjacency, source: Int, branches: Branches, child: Int) {
  require links.is_piece(), links.arcs.size < 2 * links.node_count, branches.spans(links, source)
  require links.has_node(child), child != source

  spec parent = Int(branches.parents.get(child) else 0)
  spec length = links.link_length(parent, child)
  claim links.total(child)
    == links.total(parent) + length * (links.node_count - 2 * branches.count_under(1, child))

  prove every other in 0..links.node_count {
    links.distance(child, other)
      == links.distance(parent, other)
        + if branches.is_under(1, child, other) { -length } else { length }
  } by {
    distance_follows_the_parent(links, source, branches, child, other)
  }

  prove every count in 0..links.node_count + 1 {
    links.total_to(child, count)
      == links.total_to(parent, count) + length * (
        count - 2 * range_list(0, count).count(node => branches.is_under(1, child, node))
      )
  }
}
