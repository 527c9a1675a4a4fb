// A batch whose lanes each start from a group of nodes, and only add up their distances.
part of batch

// Whether no member of the first few groups has a total that's less than its group's.
pub spec fn are_group_lows(links: Adjacency, groups: [List<Int>], totals: [Int]) -> Bool {
  totals.size <= groups.size and every lane in 0..totals.size {
    every node in groups[lane] { totals[lane] <= links.total(node) }
  }
}

// Returns each group's total distance to all the nodes, from whichever member is nearest to each.
// No member's own total is less.
pub fn group_totals(links: Adjacency, groups: [List<Int>]) -> List<Int> {
  require groups.size <= batch_size
  claim result.size == groups.size and start_group.calls.size == groups.size
  claim if links.has_hops() { are_group_lows(links, groups, result) }

  size = links.node_count
  var seen = List.filled(size, u64(0)), active = u64(0)
  for lane, group in groups { active |= start_group(edit seen, lane, group) }

  proof if links.has_hops() { members_are_level_zero(links, groups, seen) }
  spec var level = 0

  everyone = List.filled(size, active)
  var totals = List.filled(groups.size, 0), next = List.filled(size, u64(0))
  loop {
    invariant if links.has_hops() {
      has_reached(links, groups, seen, level) and are_capped_lows(links, groups, totals, level)
    }

    // Each node that a lane has yet to reach costs it one more link.
    counts = count_unreached(seen, everyone, active)
    proof if links.has_hops() { capped_lows_are_low(links, groups, totals, level) }
    if counts.all(count => count == 0) { return totals }
    spec before = totals
    totals = List.filled_by(groups.size, lane => totals[lane] + counts[lane] * links.shortest_link)
    proof if links.has_hops() {
      unreached_cost_a_link(links, groups, seen, everyone, counts, before, totals, level)
    }

    next.parallel_chunks(
      pull_size,
      (first, edit part) => gather(links, seen, first, edit part, active),
    )
    proof if links.has_hops() {
      groups_go_up_a_level(links, groups, active, seen, next, level)
    }

    spec level += 1
    swap(edit seen, edit next)
  }
}

// Starts one search, and returns its bit.
pub fn start_group(edit seen: [u64], lane: Int, group: [Int]) -> u64 {
  require 0 <= lane < batch_size
  claim every other in 0..64 { has_bit(result, other) == (other == lane) }
  claim every node in group { has_lane(seen, node, lane) }
  claim keeps_lanes(seen, old seen)

  bit = u64(1) << lane
  for node in group { seen[node] |= bit }
  bit
}

// Returns how many nodes each lane has yet to reach. `everyone` is what they'll all have seen.
fn count_unreached(seen: [u64], everyone: [u64], active: u64) -> List<Int> {
  require everyone.size == seen.size
  claim result.size == 64 and every lane in 0..64 {
    result[lane] <= count_new(seen, everyone, 0, seen.size, lane)
  }

  tallies = parallel.filled_by(seen.size.ceil_div(pull_size), part => {
    tally(seen.chunk_up_to(part, pull_size), everyone.chunk_up_to(part, pull_size), 0, active)
  })

  proof tallies_add_up(tallies, tallies.size, seen, everyone, active)
  List.filled_by(batch_size, lane => tallies.sum(found => found.counts[lane]))
}
