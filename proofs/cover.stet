// Why a node is no farther from any other than its nearest hubs allow.
part of cover

spec fn Candidate.is_true(self, links: Adjacency, hubs: [Int]) -> Bool {
  links.has_node(@node) and @hubs != 0 and every lane in 0..64 {
    if has_bit(@hubs, lane) { lane < hubs.size and links.hops(hubs[lane], @node) == @steps }
  }
}

spec fn is_in_order(stragglers: [Straggler]) -> Bool {
  every b in 0..stragglers.size {
    every a in 0..b {
      stragglers[a].lacks.count_ones() >= stragglers[b].lacks.count_ones()
    }
  }
}

spec fn are_listed(
  links: Adjacency,
  hubs: [Int],
  stragglers: [List<Straggler>?],
  is_searched: [Bool],
) -> Bool {
  (every level in 0..stragglers.size {
    if stragglers[level] is some(listed) {
      has_each_once(listed) and is_in_order(listed) and every node in 0..is_searched.size {
        is_searched[node] or lists_stragglers(links, hubs, listed, level, node)
      }
    }
  })
    and every hub in hubs {
      every node in 0..links.node_count { links.hops(hub, node) <= stragglers.size }
    }
}

spec fn has_the_unsearched(
  before: List<Straggler>?,
  after: List<Straggler>?,
  is_searched: [Bool],
) -> Bool {
  if after is some(kept) {
    before is some(listed)
      and (not is_in_order(listed) or is_in_order(kept))
      and (every straggler in kept { listed.has(straggler) })
      and every straggler in listed {
        is_searched.get(straggler.node) == true or kept.has(straggler)
      }
  }
}

// Whether no straggler at this level lacks all of these hubs.
spec fn Cover.is_covered(self, hubs: u64, level: Int) -> Bool {
  level >= @stragglers.size
    or level >= 0
      and @stragglers[level] is some(listed)
      and if is_in_order(listed) {
        every straggler in listed { hubs & ~straggler.lacks != 0 }
      }
}

proof fn eccentricity_is_whole_links(links: Adjacency, node: Int, high: Int) {
  require links.has_hops(), links.has_node(node), links.eccentricity(node) <= high
  claim links.eccentricity(node) <= high / links.shortest_link * links.shortest_link

  distance_counts_hops(links, node, links.farthest(node))
}

proof fn some_hub_is_near(
  links: Adjacency,
  cover: Cover,
  is_searched: [Bool],
  candidate: Candidate,
  level: Int,
  node: Int,
) {
  require cover.is_true(links, is_searched),
    candidate.is_true(links, cover.hubs),
    cover.is_covered(candidate.hubs, level)
  require links.has_node(node), not is_searched[node]
  claim any lane in 0..cover.hubs.size {
    has_bit(candidate.hubs, lane) and links.hops(cover.hubs[lane], node) <= level
  }

  if level < cover.stragglers.size and cover.stragglers[level] is some(listed) {
    prove lists_stragglers(links, cover.hubs, listed, level, node)
  }
}

// The farthest node has either been searched from, or is near one of the candidate's hubs.
proof fn hubs_bound_the_eccentricity(
  links: Adjacency,
  cover: Cover,
  known: Known,
  candidate: Candidate,
  steps: Int,
) {
  require links.has_hops(),
    cover.is_true(links, known.is_searched),
    candidate.is_true(links, cover.hubs)
  require known.eccentricities.size == links.node_count, known.has_searched_distances(links)
  require known.eccentricities[candidate.node].low <= steps * links.shortest_link,
    cover.is_covered(candidate.hubs, steps - candidate.steps)
  claim links.eccentricity(candidate.node) <= steps * links.shortest_link

  (node, farthest) = (candidate.node, links.farthest(candidate.node))
  distance_goes_both_ways(links, node, farthest)
  if not known.is_searched[farthest] {
    some_hub_is_near(links, cover, known.is_searched, candidate, steps - candidate.steps, farthest)
    prove every hub in cover.hubs {
      links.distance(node, farthest)
        <= (links.hops(hub, node) + links.hops(hub, farthest)) * links.shortest_link
    } by {
      by_way_of(links, hub, node, farthest)
      distance_counts_hops(links, hub, node)
      distance_counts_hops(links, hub, farthest)
    }
  }
}
