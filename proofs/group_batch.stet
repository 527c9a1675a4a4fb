// Why a group's total is no more than any of its members'.
part of batch

spec fn keeps_lanes(after: [u64], before: [u64]) -> Bool {
  after.size == before.size and every node in 0..after.size {
    every lane in 0..64 {
      if has_lane(before, node, lane) { has_lane(after, node, lane) }
    }
  }
}

// Whether a lane has reached each node that's at most `level` links from one of its members.
spec fn has_reached_from(
  links: Adjacency,
  member: Int,
  lane: Int,
  seen: [u64],
  level: Int,
) -> Bool {
  links.has_node(member) and every node in 0..links.node_count {
    if links.hops(member, node) <= level { has_lane(seen, node, lane) }
  }
}

spec fn has_reached(links: Adjacency, groups: [List<Int>], seen: [u64], level: Int) -> Bool {
  every lane in 0..groups.size {
    every member in groups[lane] { has_reached_from(links, member, lane, seen, level) }
  }
}

// How many links lead from a member to the first `count` nodes, if none counts as over `level`.
spec fn capped_hops(links: Adjacency, member: Int, count: Int, level: Int) -> Int {
  if count <= 0 { return 0 }
  capped_hops(links, member, count - 1, level) + min(links.hops(member, count - 1), level)
}

spec fn are_capped_lows(links: Adjacency, groups: [List<Int>], totals: [Int], level: Int) -> Bool {
  totals.size == groups.size and every lane in 0..groups.size {
    every member in groups[lane] {
      totals[lane] <= capped_hops(links, member, links.node_count, level) * links.shortest_link
    }
  }
}

proof fn capped_hops_are_low(links: Adjacency, member: Int, count: Int, level: Int) {
  require links.has_hops(), links.has_node(member), 0 <= count <= links.node_count, level >= 0
  claim 0
    <= capped_hops(links, member, count, level) * links.shortest_link
    <= range_list(0, count).sum(node => links.distance(member, node))

  if count > 0 { capped_hops_are_low(links, member, count - 1, level) }
}

proof fn members_are_level_zero(links: Adjacency, groups: [List<Int>], seen: [u64]) {
  require links.has_hops(), seen.size == links.node_count
  require every lane in 0..groups.size {
    every member in groups[lane] { has_lane(seen, member, lane) }
  }

  claim has_reached(links, groups, seen, 0)
  claim every member in 0..links.node_count {
    capped_hops(links, member, links.node_count, 0) * links.shortest_link >= 0
  }

  prove every member in 0..seen.size {
    every node in 0..seen.size { links.hops(member, node) > 0 or member == node }
  } by {
    distance_counts_hops(links, member, node)
  }
}

proof fn capped_lows_are_low(links: Adjacency, groups: [List<Int>], totals: [Int], level: Int) {
  require links.has_hops(), level >= 0, are_capped_lows(links, groups, totals, level)
  require every group in groups {
    every member in group { links.has_node(member) }
  }

  claim are_group_lows(links, groups, totals)

  prove every member in 0..links.node_count {
    capped_hops(links, member, links.node_count, level) * links.shortest_link <= links.total(member)
  } by {
    capped_hops_are_low(links, member, links.node_count, level)
  }
}

proof fn unreached_are_further(
  links: Adjacency,
  member: Int,
  lane: Int,
  seen: [u64],
  everyone: [u64],
  count: Int,
  level: Int,
) {
  require has_reached_from(links, member, lane, seen, level), 0 <= count <= links.node_count
  claim capped_hops(links, member, count, level) + count_new(seen, everyone, 0, count, lane)
    <= capped_hops(links, member, count, level + 1)

  if count > 0 {
    unreached_are_further(links, member, lane, seen, everyone, count - 1, level)
  }
}

proof fn unreached_cost_a_link(
  links: Adjacency,
  groups: [List<Int>],
  seen: [u64],
  everyone: [u64],
  counts: [Int],
  before: [Int],
  after: [Int],
  level: Int,
) {
  spec (size, length) = (links.node_count, links.shortest_link)

  require links.has_hops(),
    has_reached(links, groups, seen, level),
    are_capped_lows(links, groups, before, level)
  require after.size == groups.size,
    counts.size >= groups.size,
    every lane in 0..groups.size {
      counts[lane] <= count_new(seen, everyone, 0, size, lane)
        and after[lane] == before[lane] + counts[lane] * length
    }

  claim are_capped_lows(links, groups, after, level + 1)

  prove every lane in 0..groups.size {
    every member in groups[lane] {
      after[lane] <= capped_hops(links, member, size, level + 1) * length
    }
  } by {
    unreached_are_further(links, member, lane, seen, everyone, size, level)
  }
}

proof fn member_goes_up_a_level(
  links: Adjacency,
  member: Int,
  lane: Int,
  active: u64,
  seen: [u64],
  after: [u64],
  level: Int,
) {
  require links.has_hops(), level >= 0, 0 <= lane < 64, has_bit(active, lane)
  require has_reached_from(links, member, lane, seen, level), after.size == links.node_count
  require every node in 0..after.size { is_gathered(links, seen, active, node, after[node]) }
  claim has_reached_from(links, member, lane, after, level + 1)

  prove every node in 0..after.size {
    if links.hops(member, node) <= level + 1 { has_lane(after, node, lane) }
  } by {
    next_level(links, member, level, node)
  }
}

proof fn groups_go_up_a_level(
  links: Adjacency,
  groups: [List<Int>],
  active: u64,
  seen: [u64],
  after: [u64],
  level: Int,
) {
  require links.has_hops(), level >= 0, is_active(active, 0, groups.size)
  require has_reached(links, groups, seen, level), after.size == links.node_count
  require every node in 0..after.size { is_gathered(links, seen, active, node, after[node]) }
  claim has_reached(links, groups, after, level + 1)

  prove every lane in 0..groups.size {
    every member in groups[lane] { has_reached_from(links, member, lane, after, level + 1) }
  } by {
    member_goes_up_a_level(links, member, lane, active, seen, after, level)
  }
}
