// A batch whose lanes each start from a group of nodes, and only add up their distances.
part of batch

// Returns each group's total distance to all the nodes, from whichever member is nearest to each.
// No member's own total is less.
pub fn group_totals(links: Adjacency, groups: [List<Int>]) -> List<Int> {
  require groups.size <= batch_size

  size = links.node_count
  var seen = List.filled(size, u64(0)), active = u64(0)
  for lane, group in groups { active |= start_group(edit seen, lane, group) }

  everyone = List.filled(size, active)
  var totals = List.filled(groups.size, 0), next = List.filled(size, u64(0))
  loop {
    // Each node that a lane has yet to reach costs it one more link.
    counts = count_unreached(seen, everyone, active)
    if counts.all(count => count == 0) { return totals }
    for lane in 0..groups.size { totals[lane] += counts[lane] * links.shortest_link }

    next.parallel_chunks(
      pull_size,
      (first, edit part) => gather(links, seen, first, edit part, active),
    )
    swap(edit seen, edit next)
  }
}

// Starts one search, and returns its bit.
pub fn start_group(edit seen: [u64], lane: Int, group: [Int]) -> u64 {
  bit = u64(1) << lane
  for node in group { seen[node] |= bit }
  bit
}

// Returns how many nodes each lane has yet to reach. `everyone` is what they'll all have seen.
fn count_unreached(seen: [u64], everyone: [u64], active: u64) -> List<Int> {
  tallies = parallel.filled_by(seen.size.ceil_div(pull_size), part => {
    tally(seen.chunk_up_to(part, pull_size), everyone.chunk_up_to(part, pull_size), 0, active)
  })

  List.filled_by(batch_size, lane => tallies.sum(found => found.counts[lane]))
}
