// Why a batch finds what its searches would singly. The lanes from `first` on are under way.
part of batch

spec fn is_active(active: u64, first: Int, end: Int) -> Bool {
  0 <= first <= end <= 64 and every lane in 0..64 { has_bit(active, lane) == (first <= lane < end) }
}

// Whether each node has the lanes that are at most `level` links from it.
spec fn is_level(links: Adjacency, sources: [Int], first: Int, seen: [u64], level: Int) -> Bool {
  seen.size == links.node_count
    and (every source in sources { links.has_node(source) })
    and every node in 0..seen.size {
      every lane in 0..64 {
        has_lane(seen, node, lane)
          == (first <= lane < sources.size and links.hops(sources[lane], node) <= level)
      }
    }
}

// Whether a lane has reached a node, when those that are under way have done `levels` levels.
spec fn is_reached(links: Adjacency, source: Int, is_over: Bool, levels: Int, node: Int) -> Bool {
  is_over or links.hops(source, node) < levels
}

pub spec fn Lane.is_true_up_to(self, links: Adjacency, is_over: Bool, levels: Int) -> Bool {
  links.has_node(@source)
    and @total
      == range_list(0, links.node_count)
        .sum(node => if is_reached(links, @source, is_over, levels, node) {
          links.hops(@source, node)
        } else {
          0
        })
    and (every node in 0..links.node_count {
      if is_reached(links, @source, is_over, levels, node) {
        links.hops(@source, node) <= @eccentricity
      }
    })
    and (@eccentricity == 0
      or any node in 0..links.node_count { links.hops(@source, node) == @eccentricity })
}

spec fn Marks.are_true(
  self,
  links: Adjacency,
  sources: [Int],
  first: Int,
  levels: Int,
  node: Int,
) -> Bool {
  (@nearest != 0 or @fewest == 255)
    and (every lane in 0..64 {
      if has_bit(@nearest, lane) {
        lane < sources.size and links.hops(sources[lane], node) == @fewest
      }
    })
    and (every lane in 0..sources.size {
      if is_reached(links, sources[lane], lane < first, levels, node) {
        @nearest != 0 and links.hops(sources[lane], node) <= @most
      }
    })
    and (@most == 0 or any lane in 0..sources.size { links.hops(sources[lane], node) == @most })
}

spec fn Batch.is_true_up_to(self, links: Adjacency, first: Int, levels: Int) -> Bool {
  @fits(links.node_count)
    and (every at in 0..@lanes.size { @lanes[at].is_true_up_to(links, at < first, levels) })
    and every node in 0..links.node_count {
      @marks(node).are_true(links, @sources(), first, levels, node)
    }
}

pub spec fn has_each_once(stragglers: [Straggler]) -> Bool {
  every a in stragglers {
    every b in stragglers {
      if a.node == b.node { a.lacks == b.lacks }
    }
  }
}

pub spec fn lacks(stragglers: [Straggler], node: Int, lane: Int) -> Bool {
  0 <= lane < 64
    and any straggler in stragglers { straggler.node == node and has_bit(straggler.lacks, lane) }
}

spec fn includes(all: [Straggler], some_of: [Straggler]) -> Bool {
  every straggler in some_of {
    any entry in all {
      entry.node == straggler.node and straggler.lacks & ~entry.lacks == 0
    }
  }
}

// Whether each lane that's over `level` links from a node is listed as one that it lacks.
pub spec fn lists_stragglers(
  links: Adjacency,
  sources: [Int],
  listed: [Straggler],
  level: Int,
  node: Int,
) -> Bool {
  every lane in 0..sources.size {
    links.hops(sources[lane], node) <= level or lacks(listed, node, lane)
  }
}

spec fn has_level(
  links: Adjacency,
  sources: [Int],
  count: Int,
  listed: [Straggler],
  level: Int,
) -> Bool {
  count <= sources.size and has_each_once(listed) and every node in 0..links.node_count {
    every lane in 0..count {
      links.hops(sources[lane], node) <= level or lacks(listed, node, lane)
    }
  }
}

spec fn Batch.has_stragglers(self, links: Adjacency, first: Int, levels: Int) -> Bool {
  0 <= first <= @lanes.size
    and (every level in 0..@stragglers.size {
      if @stragglers[level] is some(listed) {
        has_level(
          links,
          @sources(),
          if level < levels { @lanes.size } else { first },
          listed,
          level,
        )
      }
    })
    and every node in 0..links.node_count {
      every lane in 0..@lanes.size {
        if lane < first or @stragglers.size < levels {
          links.hops(@sources()[lane], node) <= @stragglers.size
        }
      }
    }
}

spec fn Batch.is_at_level(
  self,
  links: Adjacency,
  sources: [Int],
  first: Int,
  active: u64,
  before: [u64],
  level: Int,
) -> Bool {
  @sources() == sources
    and is_active(active, first, @lanes.size)
    and is_level(links, sources, first, before, level - 1)
    and @is_true_up_to(links, first, level)
    and @has_stragglers(links, first, level)
}

// Whether lanes have been added for these sources, and nothing more.
spec fn Batch.is_started(self, earlier: Batch, sources: [Int], active: u64, seen: [u64]) -> Bool {
  first = earlier.lanes.size
  @lanes.size == first + sources.size
    and @lanes[..first] == earlier.lanes
    and is_active(active, first, @lanes.size)
    and (every at in first..@lanes.size {
      @lanes[at].source == sources[at - first]
        and 0 <= @lanes[at].source < seen.size
        and @lanes[at].eccentricity == 0
        and @lanes[at].total == 0
    })
    and every node in 0..seen.size {
      every lane in 0..64 {
        has_lane(seen, node, lane) == (first <= lane < @lanes.size and @lanes[lane].source == node)
      }
    }
}

proof fn sources_are_level_zero(
  links: Adjacency,
  earlier: Batch,
  batch: Batch,
  sources: [Int],
  active: u64,
  before: [u64],
  seen: [u64],
) {
  require links.has_hops(), earlier.is_true(links), batch.is_started(earlier, sources, active, seen)
  require batch.fewest == earlier.fewest,
    batch.most == earlier.most,
    batch.nearest == earlier.nearest,
    batch.stragglers == earlier.stragglers
  require seen.size == links.node_count,
    before.size == seen.size,
    every word in before { word == 0 }
  claim batch.is_at_level(links, batch.sources(), earlier.lanes.size, active, before, 0)
  claim is_level(links, batch.sources(), earlier.lanes.size, seen, 0)

  first = earlier.lanes.size
  prove every at in 0..first {
    batch.lanes[at] == earlier.lanes[at] and batch.sources()[at] == earlier.sources()[at]
  }

  prove every at in 0..batch.lanes.size { batch.lanes[at].is_true_up_to(links, at < first, 0) }
  prove every node in 0..seen.size {
    every lane in first..batch.lanes.size {
      (links.hops(batch.sources()[lane], node) == 0) == (batch.lanes[lane].source == node)
    }
  } by {
    distance_counts_hops(links, batch.lanes[lane].source, node)
  }
}

proof fn new_count_is_of_the_level(
  links: Adjacency,
  sources: [Int],
  first: Int,
  before: [u64],
  after: [u64],
  level: Int,
  lane: Int,
  end: Int,
) {
  require is_level(links, sources, first, before, level - 1),
    is_level(links, sources, first, after, level)
  require 0 <= lane < min(64, sources.size), 0 <= end <= links.node_count

  spec source = sources.get(lane) else 0
  spec count = count_new(before, after, 0, end, lane)
  claim (count > 0) == (lane >= first and any node in 0..end { links.hops(source, node) == level })
  claim range_list(0, end).sum(node => if is_reached(links, source, lane < first, level + 1, node) {
    links.hops(source, node)
  } else {
    0
  })
    == range_list(0, end).sum(node => if is_reached(links, source, lane < first, level, node) {
      links.hops(source, node)
    } else {
      0
    }) + count * level

  if end > 0 {
    new_count_is_of_the_level(links, sources, first, before, after, level, lane, end - 1)
  }
}

proof fn marks_stay_true(
  links: Adjacency,
  sources: [Int],
  first: Int,
  marks: Marks,
  lanes: u64,
  level: Int,
  node: Int,
) {
  require marks.are_true(links, sources, first, level, node), sources.size <= 64, level <= 255
  require every lane in 0..64 {
    has_bit(lanes, lane)
      == (first <= lane < sources.size and links.hops(sources[lane], node) == level)
  }

  claim marks.noted(lanes, level).are_true(links, sources, first, level + 1, node)
}

proof fn level_is_noted(
  links: Adjacency,
  earlier: Batch,
  batch: Batch,
  sources: [Int],
  first: Int,
  before: [u64],
  after: [u64],
  level: Int,
) {
  require earlier.sources() == sources,
    earlier.is_true_up_to(links, first, level),
    earlier.has_stragglers(links, first, level),
    0 <= level <= 255
  require is_level(links, sources, first, before, level - 1),
    is_level(links, sources, first, after, level)
  require batch.has_noted(earlier, before, after, level)
  claim batch.sources() == sources,
    batch.is_true_up_to(links, first, level + 1),
    batch.has_stragglers(links, first, level)

  prove batch.sources() == sources
  prove every at in 0..batch.lanes.size {
    batch.lanes[at].is_true_up_to(links, at < first, level + 1)
  } by {
    new_count_is_of_the_level(links, sources, first, before, after, level, at, links.node_count)
  }

  prove every node in 0..links.node_count {
    batch.marks(node).are_true(links, sources, first, level + 1, node)
  } by {
    marks_stay_true(
      links,
      sources,
      first,
      earlier.marks(node),
      after[node] & ~before[node],
      level,
      node,
    )
  }
}

proof fn stragglers_are_merged(
  links: Adjacency,
  sources: [Int],
  first: Int,
  active: u64,
  seen: [u64],
  level: Int,
  earlier: [Straggler],
  later: [Straggler],
  all: [Straggler],
) {
  require is_level(links, sources, first, seen, level),
    is_active(active, first, sources.size),
    has_level(links, sources, first, earlier, level)
  require every node in 0..seen.size {
    seen[node] == active or any straggler in later {
      straggler.node == node and straggler.lacks == active & ~seen[node]
    }
  }

  require has_each_once(all), includes(all, earlier + later)
  claim has_level(links, sources, sources.size, all, level)
}

proof fn pushing_goes_up_a_level(
  links: Adjacency,
  sources: [Int],
  first: Int,
  arrivals: [Arrival],
  before: [u64],
  seen: [u64],
  after: [u64],
  level: Int,
) {
  require links.has_hops(),
    level > 0,
    is_level(links, sources, first, before, level - 2),
    is_level(links, sources, first, seen, level - 1)
  require are_arrivals(arrivals, before, seen), is_pushed(links, arrivals, seen, after)
  claim is_level(links, sources, first, after, level)

  prove every node in 0..seen.size {
    every lane in 0..64 {
      (any arrival in arrivals { arrival.node == node and has_bit(arrival.lanes, lane) })
        == (first <= lane < sources.size and links.hops(sources[lane], node) == level - 1)
    }
  } by {
    lanes_are_from_arrivals(arrivals, node, lane)
  }

  prove every node in 0..seen.size {
    every lane in 0..64 {
      has_lane(after, node, lane)
        == (first <= lane < sources.size and links.hops(sources[lane], node) <= level)
    }
  } by {
    if first <= lane < sources.size { level_is_pushed_to(links, sources[lane], level, node) }
  }
}

proof fn level_is_pushed_to(links: Adjacency, source: Int, level: Int, node: Int) {
  require links.has_hops(), links.has_node(source), links.has_node(node), level > 0
  claim (links.hops(source, node) <= level)
    == (links.hops(source, node) < level or any from in 0..links.node_count {
      links.hops(source, from) == level - 1 and leads_to(links, from, node)
    })

  next_level(links, source, level - 1, node)
  prove every from in 0..links.node_count {
    every at in 0..links.arcs.size {
      if links.has_arc(from, at) {
        leads_to(links, links.arc_target(at), from)
          and links.hops(source, links.arc_target(at)) <= links.hops(source, from) + 1
          and links.hops(source, from) <= links.hops(source, links.arc_target(at)) + 1
      }
    }
  } by {
    one_hop_further(links, source, from, at)
  }
}

proof fn pulling_goes_up_a_level(
  links: Adjacency,
  sources: [Int],
  first: Int,
  active: u64,
  seen: [u64],
  after: [u64],
  level: Int,
) {
  require links.has_hops(),
    level > 0,
    is_level(links, sources, first, seen, level - 1),
    is_active(active, first, sources.size)
  require after.size == seen.size,
    every node in 0..seen.size { is_gathered(links, seen, active, node, after[node]) }
  claim is_level(links, sources, first, after, level)

  prove every node in 0..seen.size {
    every lane in 0..64 {
      has_lane(after, node, lane)
        == (first <= lane < sources.size and links.hops(sources[lane], node) <= level)
    }
  } by {
    if first <= lane < sources.size { next_level(links, sources[lane], level - 1, node) }
  }
}

proof fn empty_level_is_the_last(
  links: Adjacency,
  batch: Batch,
  sources: [Int],
  first: Int,
  active: u64,
  before: [u64],
  seen: [u64],
  level: Int,
) {
  require links.has_hops(),
    level >= 0,
    batch.is_at_level(links, sources, first, active, before, level)
  require is_level(links, sources, first, seen, level), are_arrivals([], before, seen)
  claim batch.is_true(links)

  prove every lane in first..sources.size {
    every node in 0..links.node_count { links.hops(sources[lane], node) != level }
  } by {
    prove has_lane(seen, node, lane) == has_lane(before, node, lane)
  }

  prove every lane in first..sources.size {
    every node in 0..links.node_count { links.hops(sources[lane], node) < level }
  } by {
    no_level_is_skipped(links, sources[lane], level, node)
  }
}

proof fn full_level_is_the_last(
  links: Adjacency,
  batch: Batch,
  sources: [Int],
  first: Int,
  active: u64,
  seen: [u64],
  level: Int,
) {
  require batch.sources() == sources,
    batch.is_true_up_to(links, first, level + 1),
    batch.has_stragglers(links, first, level)
  require is_active(active, first, sources.size),
    is_level(links, sources, first, seen, level),
    every word in seen { word == active }
  claim batch.is_true(links)

  prove every lane in first..sources.size {
    every node in 0..links.node_count { links.hops(sources[lane], node) <= level }
  }
}

// What a true batch says of a source, in lengths.
pub proof fn lane_is_true(links: Adjacency, batch: Batch, at: Int) {
  require links.has_hops(), batch.is_true(links), 0 <= at < batch.lanes.size
  claim links.has_node(batch.lanes[at].source)
  claim batch.lanes[at].eccentricity * links.shortest_link
    == links.eccentricity(batch.lanes[at].source)
  claim batch.lanes[at].total * links.shortest_link == links.total(batch.lanes[at].source)

  lane = batch.lanes[at]
  prove lane.is_true_up_to(links, true, 0)
  prove every node in 0..links.node_count {
    links.distance(lane.source, node) == links.hops(lane.source, node) * links.shortest_link
  } by {
    distance_counts_hops(links, lane.source, node)
  }

  eccentricity_is_greatest(links, lane.source)
  sum_scaled(
    range_list(0, links.node_count),
    links.shortest_link,
    node => links.hops(lane.source, node),
    node => links.distance(lane.source, node),
  )
  unfold links.total(lane.source)
}

// And of any node.
pub proof fn marks_are_true(links: Adjacency, batch: Batch, node: Int) {
  require links.has_hops(), batch.is_true(links), links.has_node(node), batch.lanes.size > 0
  claim batch.lanes.size <= 64 and batch.nearest[node] != 0
  claim every at in 0..64 {
    if has_bit(batch.nearest[node], at) {
      at < batch.lanes.size and links.hops(batch.lanes[at].source, node) == batch.fewest[node]
    }
  }

  claim every lane in batch.lanes { links.hops(lane.source, node) <= batch.most[node] }
  claim any lane in batch.lanes { links.hops(lane.source, node) == batch.most[node] }
}

pub proof fn stragglers_are_true(links: Adjacency, batch: Batch) {
  require batch.is_true(links)
  claim batch.lanes.size <= 64
  claim every source in batch.sources() {
    links.has_node(source)
      and every node in 0..links.node_count { links.hops(source, node) <= batch.stragglers.size }
  }

  claim every level in 0..batch.stragglers.size {
    if batch.stragglers[level] is some(listed) {
      has_each_once(listed) and every node in 0..links.node_count {
        lists_stragglers(links, batch.sources(), listed, level, node)
      }
    }
  }
}
