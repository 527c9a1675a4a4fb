// Uses one batch of searches from the hubs to bound many eccentricities exactly.
//
// A node that's `a` links from some hubs has an eccentricity of at most a + b, if each other node
// is within `b` of at least one of those hubs. For a large enough `b` only a few stragglers aren't
// within that of all the hubs, so they're all that need checking. And a straggler that has been
// searched from can be left out, since its exact distance is already in the node's low bound.
// That holds for single searches and for batches, so only those mark such a piece's nodes searched.
part proofs/cover

import parallel
import ./adjacency {
  Adjacency, by_way_of, distance_counts_hops, distance_goes_both_ways, eccentricity_is_greatest,
}
import ./batch {
  Batch, Straggler, has_each_once, lacks, lists_stragglers, marks_are_true, stragglers_are_true,
}
import ./bits { lowest_bit_is_dropped }
import ./bounds { Bounds }
import ./known { Known }
import ./network { Piece }

// `stragglers` is as in a Batch, but those that lack the most hubs come first.
pub type Cover {
  stragglers: List<List<Straggler>?>,
  candidates: List<Candidate>,
  hubs: ProofOnly<List<Int>>,
}

// `hubs` has a bit for each of the hubs that are nearest, which are `steps` links away.
type Candidate { node: u32, steps: u8, hubs: u64 }

// Whether its candidates are as near to the hubs as it says, and it lists each unsearched
// straggler.
pub spec fn Cover.is_true(self, links: Adjacency, is_searched: [Bool]) -> Bool {
  @hubs.size <= 64
    and is_searched.size == links.node_count
    and (every hub in @hubs { links.has_node(hub) })
    and (every candidate in @candidates { candidate.is_true(links, @hubs) })
    and are_listed(links, @hubs, @stragglers, is_searched)
}

pub fn Cover.new(piece: Piece, batch: Batch, known: Known) -> Cover {
  spec is_true = known.is_true(piece)
    and piece.links.has_hops()
    and batch.is_true(piece.links)
    and batch.lanes.size > 0
  claim if is_true { result.is_true(piece.links, known.is_searched) }

  candidates = known.open_eccentricities().map(node => Candidate {
    node: u32(node),
    steps: batch.fewest[node],
    hubs: batch.nearest[node],
  })

  prove every candidate in candidates {
    if is_true { candidate.is_true(piece.links, batch.sources()) }
  }

  proof if is_true { stragglers_are_true(piece.links, batch) }
  stragglers = batch.stragglers.map(level => level.map(listed => most_lacking_first(listed)))
  Cover { stragglers, candidates, hubs: proof_only(batch.sources()) }
}

fn most_lacking_first(take stragglers: List<Straggler>) -> List<Straggler> {
  claim is_in_order(result)
  claim every straggler in result { stragglers.has(straggler) }
  claim every straggler in stragglers { result.has(straggler) }

  stragglers.sort_by_int(straggler => -straggler.lacks.count_ones())
  stragglers
}

// Returns the unsearched nodes that are farthest from the hubs, and so most often in the way.
pub fn Cover.most_remote(self, known: Known, limit: Int) -> List<Int> {
  var nodes = List<Int>()
  some(some(longest)) = @stragglers.first_where(level => level is not none) else return nodes
  for straggler in longest {
    if nodes.size == limit { break }
    if not known.is_searched[straggler.node] { nodes.push(straggler.node) }
  }

  nodes
}

// Lowers the high bounds of the candidates that are still open.
pub fn Cover.apply(edit self, piece: Piece, edit known: Known) {
  spec is_true = (old known).is_true(piece)
    and piece.suits_batches()
    and (old self).is_true(piece.links, old known.is_searched)
  claim known.is_within(old known)
  claim if is_true {
    known.is_true(piece) and @is_true(piece.links, known.is_searched)
  }

  extremes = known.extremes()
  @candidates.retain(candidate => extremes.leave_open(known.eccentricities[candidate.node]))
  for edit level in @stragglers { drop_searched(edit level, known.is_searched) }
  prove every level in 0..@stragglers.size {
    has_the_unsearched((old @stragglers)[level], @stragglers[level], known.is_searched)
  }

  prove if is_true { @is_true(piece.links, known.is_searched) }

  // Whatever the network, all the checks together cost less than a batch.
  effort = 32 * piece.nodes.size / max(1, @candidates.size)
  highs = parallel.map(@candidates, candidate => @high_for(piece, known, candidate, effort))
  for at, candidate in @candidates { known.lower_eccentricity(candidate.node, highs[at]) }
}

fn drop_searched(edit level: List<Straggler>?, is_searched: [Bool]) {
  claim has_the_unsearched(old level, level, is_searched)

  if edit level is some(list) { list.retain(straggler => not is_searched[straggler.node]) }
}

inline fn Cover.high_for(
  self,
  piece: Piece,
  known: Known,
  candidate: Candidate,
  effort: Int,
) -> Int {
  spec links = piece.links
  spec is_true = known.is_true(piece)
    and piece.suits_batches()
    and @is_true(links, known.is_searched)
    and candidate.is_true(links, @hubs)
  claim if is_true { links.eccentricity(candidate.node) <= result }

  length = piece.links.shortest_link
  Bounds { low, high } = known.eccentricities[candidate.node]
  var steps = high / length
  proof if is_true { eccentricity_is_whole_links(links, candidate.node, high) }
  while (steps - 1) * length >= low
      and @covers(candidate.hubs, steps - 1 - candidate.steps, effort) {
    proof if is_true {
      hubs_bound_the_eccentricity(links, self, known, candidate, steps - 1)
    }

    steps -= 1
  }

  steps * length
}

// Whether every unsearched node is shown to be within `steps` links of one of `hubs`.
fn Cover.covers(self, hubs: u64, steps: Int, effort: Int) -> Bool {
  claim if result { @is_covered(hubs, steps) }

  if steps >= @stragglers.size { return true }
  some(some(stragglers)) = @stragglers.get(steps) else return false
  suspects =
    stragglers.partition_point(straggler => straggler.lacks.count_ones() >= hubs.count_ones())

  suspects <= effort and not stragglers[..suspects].any(straggler => hubs & ~straggler.lacks == 0)
}
