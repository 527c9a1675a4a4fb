// Why a fan finds what its searches would singly.
part of fan

spec fn Fan.is_sorted(self) -> Bool {
  @distances.size == @nodes.size and every b in 0..@distances.size {
    every a in 0..b { @distances[a] <= @distances[b] }
  }
}

spec fn Fan.has_distances(self, links: Adjacency) -> Bool {
  @is_sorted() and links.has_node(@central) and every number in 0..@nodes.size {
    @distances[number] == links.distance(@central, @nodes[number])
  }
}

spec fn are_detours<W: Word>(
  links: Adjacency,
  distances: [Int],
  radius: Int,
  detours: [W],
  node: Int,
  end: Int,
) -> Bool {
  every at in 0..min(end, detours.size) {
    if links.has_arc(node, at) {
      detours[at].int() == min(
        2 * radius,
        (distances.get(node) else 0)
          + links.arc_length(at)
          - (distances.get(links.arc_target(at)) else 0),
      )
    }
  }
}

spec fn Fan.has_detours(self) -> Bool {
  @detours.size() == @links.arcs.size and every node in 0..@distances.size {
    match @detours {
      :bits16(words) => are_detours(@links, @distances, @radius, words, node, @links.arcs.size)
      :bits32(words) => are_detours(@links, @distances, @radius, words, node, @links.arcs.size)
      :bits64(words) => are_detours(@links, @distances, @radius, words, node, @links.arcs.size)
    }
  }
}

spec fn Fan.has_own_rows(self) -> Bool { @links.starts.size == @nodes.size + 1 }

pub spec fn Fan.are_capped<W: Word>(self, labels: [Label<W>]) -> Bool {
  every node in 0..labels.size {
    every lane in 0..lane_count { label_in(labels, lane, node) <= 2 * @radius }
  }
}

spec fn Fan.detour(self, at: Int) -> Int { @detours.found(at) }

spec fn Fan.is_relaxed_from<W: Word>(
  self,
  labels: [Label<W>],
  lane: Int,
  label: Int,
  at: Int,
) -> Bool {
  label_in(labels, lane, @links.arc_target(at)) <= label + @detour(at)
}

// Whether following a node's arcs would improve no label in a lane.
spec fn Fan.is_relaxed<W: Word>(self, labels: [Label<W>], lane: Int, node: Int) -> Bool {
  every at in 0..@links.arcs.size {
    if @links.has_arc(node, at) {
      @is_relaxed_from(labels, lane, label_in(labels, lane, node), at)
    }
  }
}

spec fn Fan.is_settled<W: Word>(self, labels: [Label<W>], lane: Int) -> Bool {
  every node in 0..labels.size { @is_relaxed(labels, lane, node) }
}

// Each node is waiting, or has had its arcs followed, or is the `current` one.
spec fn Fan.is_under_way<W: Word>(self, labels: [Label<W>], waiting: [u64], current: Int) -> Bool {
  every node in 0..labels.size {
    every lane in 0..lane_count {
      node == current or is_set(waiting, node) or @is_relaxed(labels, lane, node)
    }
  }
}

// Whether some floor that no arc breaks through is under the labels of a lane.
spec fn Fan.is_floor<W: Word>(self, floor: [Int], labels: [Label<W>], lane: Int) -> Bool {
  floor.size == labels.size
    and every node in 0..floor.size { floor[node] <= label_in(labels, lane, node) }
}

spec fn Fan.is_firm(self, floor: [Int]) -> Bool {
  opaque
  every node in 0..floor.size {
    every at in 0..@links.arcs.size {
      if @links.has_arc(node, at) {
        (floor.get(@links.arc_target(at)) else 0) <= floor[node] + @detour(at)
      }
    }
  }
}

spec data Floor { labels: List<Int> }

// Whether the labels have only fallen, and only as far as following arcs can take them.
spec fn Fan.follows<W: Word>(self, before: [Label<W>], after: [Label<W>]) -> Bool {
  after.size == before.size
    and (every node in 0..after.size {
      every lane in 0..lane_count { label_in(after, lane, node) <= label_in(before, lane, node) }
    })
    and every floor: Floor {
      every lane in 0..lane_count {
        if @is_firm(floor.labels) and @is_floor(floor.labels, before, lane) {
          @is_floor(floor.labels, after, lane)
        }
      }
    }
}

proof fn following_twice<W: Word>(
  fan: Fan,
  first: [Label<W>],
  second: [Label<W>],
  third: [Label<W>],
) {
  require fan.follows(first, second), fan.follows(second, third)
  claim fan.follows(first, third)
}

proof fn one_step_follows<W: Word>(
  fan: Fan,
  first: [Label<W>],
  before: [Label<W>],
  after: [Label<W>],
  from: Int,
  at: Int,
) {
  require fan.follows(first, before),
    after.size == before.size,
    fan.links.has_arc(from, at),
    0 <= at < fan.links.arcs.size,
    from < before.size
  require every node in 0..after.size {
    every lane in 0..lane_count {
      label_in(after, lane, node) == label_in(before, lane, node)
        or node == fan.links.arc_target(at)
          and label_in(before, lane, from) + fan.detour(at)
            <= label_in(after, lane, node)
            <= label_in(before, lane, node)
    }
  }

  claim fan.follows(first, after)
}

// The node still has this label, and its arcs before `end` have been followed.
spec fn Fan.is_following<W: Word>(
  self,
  labels: [Label<W>],
  node: Int,
  label: Label<W>,
  end: Int,
) -> Bool {
  0 <= node < labels.size and node < @links.starts.size and every lane in 0..lane_count {
    label_in(labels, lane, node) == label[lane].int() and every at in @links.starts[node]..end {
      @is_relaxed_from(labels, lane, label[lane].int(), at)
    }
  }
}

proof fn arc_is_followed<W: Word>(
  fan: Fan,
  first: [Label<W>],
  before: [Label<W>],
  was_waiting: [u64],
  labels: [Label<W>],
  waiting: [u64],
  from: Int,
  label: Label<W>,
  at: Int,
) {
  spec next = fan.links.arc_target(at)

  require fan.follows(first, before),
    fan.is_following(before, from, label, at),
    fan.links.has_arc(from, at),
    0 <= at < fan.links.arcs.size
  require labels.size == before.size, 0 <= next < labels.size, waiting.size == was_waiting.size
  require every node in 0..labels.size { node == next or labels[node] == before[node] }
  require every lane in 0..lane_count {
    labels[next][lane].int() == min(before[next][lane].int(), label[lane].int() + fan.detour(at))
  }

  require every node in 0..64 * waiting.size {
    if is_set(was_waiting, node) { is_set(waiting, node) }
  }

  require is_set(waiting, next)
    or every lane in 0..lane_count { labels[next][lane] == before[next][lane] }

  claim fan.follows(first, labels), fan.is_following(labels, from, label, at + 1)
  claim if fan.is_under_way(before, was_waiting, from) { fan.is_under_way(labels, waiting, from) }
}

spec fn has_only_changed<W: Word>(before: [Label<W>], after: [Label<W>], lane: Int) -> Bool {
  after.size == before.size and every node in 0..after.size {
    every other in 0..lane_count {
      other == lane or label_in(after, other, node) == label_in(before, other, node)
    }
  }
}

spec fn is_queued<W: Word>(labels: [Label<W>], lane: Int, arrivals: [(W, Int)], node: Int) -> Bool {
  any arrival in arrivals {
    arrival.1 == node and arrival.0.int() == label_in(labels, lane, node)
  }
}

spec fn are_no_lower<W: Word>(labels: [Label<W>], lane: Int, arrivals: [(W, Int)]) -> Bool {
  every arrival in arrivals { arrival.0.int() >= label_in(labels, lane, arrival.1) }
}

spec fn Fan.is_draining<W: Word>(
  self,
  labels: [Label<W>],
  lane: Int,
  arrivals: [(W, Int)],
  current: Int,
) -> Bool {
  are_no_lower(labels, lane, arrivals) and every node in 0..labels.size {
    node == current or is_queued(labels, lane, arrivals, node) or @is_relaxed(labels, lane, node)
  }
}

spec fn Fan.starts_lane<W: Word>(
  self,
  before: [Label<W>],
  was_waiting: [u64],
  labels: [Label<W>],
  waiting: [u64],
  lane: Int,
  group: [Int],
) -> Bool {
  has_only_changed(before, labels, lane)
    and waiting.size == was_waiting.size
    and (every node in group {
      0 <= node < labels.size and is_set(waiting, node) and @found_in(labels, lane, node) == 0
    })
    and every node in 0..labels.size {
      (group.has(node) or label_in(labels, lane, node) == label_in(before, lane, node))
        and if is_set(was_waiting, node) { is_set(waiting, node) }
    }
}

spec fn Fan.has_started<W: Word>(self, labels: [Label<W>], lane: Int, group: [Int]) -> Bool {
  (every node in group {
    0 <= node < labels.size and @found_in(labels, lane, node) == 0
  })
    and every node in 0..labels.size {
      group.has(node) or label_in(labels, lane, node) == 2 * @radius
    }
}

spec fn Fan.is_started<W: Word>(
  self,
  labels: [Label<W>],
  waiting: [u64],
  groups: [List<Int>],
) -> Bool {
  labels.size == @nodes.size
    and (every lane in 0..groups.size { @has_started(labels, lane, groups[lane]) })
    and every node in 0..labels.size {
      every lane in 0..lane_count {
        label_in(labels, lane, node) == 2 * @radius
          or lane < groups.size and is_set(waiting, node) and @found_in(labels, lane, node) == 0
      }
    }
}

// Each of the piece's arcs is one of the fan's, and the other way around.
proof fn arc_is_copied(fan: Fan, links: Adjacency, number: Int, at: Int) {
  require fan.is_true(links), 0 <= number < fan.nodes.size

  spec from = (links.starts.get(fan.nodes.get(number) else 0) else 0)
    + at
    - (fan.links.starts.get(number) else 0)
  claim fan.links.has_arc(number, at) == links.has_arc(fan.nodes[number], from)
  claim if fan.links.has_arc(number, at) {
    next = fan.links.arc_target(at)
    at < fan.links.arcs.size
      and 0 <= next < fan.nodes.size
      and fan.nodes[next] == links.arc_target(from)
      and fan.detour(at)
        == min(2 * fan.radius, fan.distances[number] + links.arc_length(from) - fan.distances[next])
  }
}

proof fn settled_lane_is_gentle<W: Word>(
  fan: Fan,
  links: Adjacency,
  labels: [Label<W>],
  lane: Int,
) {
  require fan.is_true(links),
    labels.size == fan.nodes.size,
    fan.are_capped(labels),
    0 <= lane < lane_count,
    fan.is_settled(labels, lane)
  claim every a in 0..labels.size {
    every b in 0..labels.size {
      fan.found_in(labels, lane, b)
        <= fan.found_in(labels, lane, a) + links.distance(fan.nodes[a], fan.nodes[b])
    }
  }

  prove every node in 0..links.node_count {
    every at in 0..links.arcs.size {
      if links.has_arc(node, at) {
        fan.found_in(labels, lane, fan.numbers.get(links.arc_target(at)) else 0)
          <= fan.found_in(labels, lane, fan.numbers.get(node) else 0) + links.arc_length(at)
      }
    }
  } by {
    number = fan.numbers[node]
    own = fan.links.starts[number] + at - links.starts[node]
    arc_is_copied(fan, links, number, own)
  }

  prove every a in 0..labels.size {
    every b in 0..labels.size {
      fan.found_in(labels, lane, b)
        <= fan.found_in(labels, lane, a) + links.distance(fan.nodes[a], fan.nodes[b])
    }
  } by {
    distance_limits_rise(
      links,
      fan.nodes[a],
      fan.nodes[b],
      node => fan.found_in(labels, lane, fan.numbers.get(node) else 0),
    )
  }
}

// The labels that a source's true distances would have.
spec fn Fan.true_labels(self, links: Adjacency, source: Int) -> [Int] {
  range_list(0, @nodes.size)
    .map(number => links.distance(source, @nodes[number]) - @found(number, 0))
}

proof fn true_labels_are_firm(fan: Fan, links: Adjacency, source: Int) {
  spec floor = fan.true_labels(links, source)

  require fan.is_true(links),
    links.has_node(source),
    links.distance(fan.central, source) <= fan.radius

  claim fan.is_firm(floor), every label in floor { 0 <= label <= 2 * fan.radius }

  prove every number in 0..floor.size { 0 <= floor[number] <= 2 * fan.radius } by {
    by_way_of(links, fan.central, source, fan.nodes[number])
  }

  prove every node in 0..floor.size {
    every at in 0..fan.links.arcs.size {
      if fan.links.has_arc(node, at) {
        (floor.get(fan.links.arc_target(at)) else 0) <= floor[node] + fan.detour(at)
      }
    }
  } by {
    one_arc_further(
      links,
      source,
      fan.nodes[node],
      links.starts[fan.nodes[node]] + at - fan.links.starts[node],
    )
  }
}

proof fn settled_lane_is_true<W: Word>(
  fan: Fan,
  links: Adjacency,
  first: [Label<W>],
  labels: [Label<W>],
  lane: Int,
  group: [Int],
) {
  require fan.is_true(links),
    first.size == fan.nodes.size,
    0 <= lane < lane_count,
    fan.has_started(first, lane, group)
  require fan.follows(first, labels), fan.are_capped(labels), fan.is_settled(labels, lane)
  claim fan.is_true_lane(links, labels, lane, group)

  settled_lane_is_gentle(fan, links, labels, lane)
  if group.size == 1 {
    source = fan.nodes[group[0]]
    floor = Floor { labels: fan.true_labels(links, source) }
    true_labels_are_firm(fan, links, source)
    prove fan.is_floor(floor.labels, first, lane)
  }
}

pub spec fn Fan.is_greatest<W: Word>(self, labels: [Label<W>], lane: Int, greatest: Int) -> Bool {
  (every node in 0..labels.size { @found_in(labels, lane, node) <= greatest })
    and any node in 0..labels.size { @found_in(labels, lane, node) == greatest }
}

spec fn is_greatest_label<W: Word>(
  labels: [Label<W>],
  distances: [Int],
  last: Int,
  lane: Int,
  count: Int,
  greatest: Int,
) -> Bool {
  count <= distances.size
    and (every node in 0..count {
      label_in(labels, lane, node) + distances[node] - last <= greatest
    })
    and (greatest == 0 or any node in 0..count {
      label_in(labels, lane, node) + distances[node] - last == greatest
    })
}

pub spec fn Fan.sector_at(self, sector_of: [u8], number: Int) -> Int {
  sector_of.get(@nodes.get(number) else 0) else 0
}

// The sum of a lane's distances to the nodes of a sector, among the first `count`.
pub spec fn Fan.sum_in<W: Word>(
  self,
  labels: [Label<W>],
  sector_of: [u8],
  lane: Int,
  sector: Int,
  count: Int,
) -> Int {
  if count <= 0 { return 0 }
  @sum_in(labels, sector_of, lane, sector, count - 1)
    + if @sector_at(sector_of, count - 1) == sector {
      @found_in(labels, lane, count - 1)
    } else {
      0
    }
}
