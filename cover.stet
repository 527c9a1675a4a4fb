// Uses one batch of searches from the hubs to bound many eccentricities exactly.
//
// A node that's `a` links from some hubs has an eccentricity of at most a + b, if each other node
// is within `b` of at least one of those hubs. For a large enough `b` only a few stragglers aren't
// within that of all the hubs, so they're all that need checking. And a straggler that has been
// searched from can be left out, since its exact distance is already in the node's low bound.
// That holds for single searches and for batches, which are all that such a piece has.
import parallel
import ./batch { Batch, Straggler }
import ./bounds { Bounds }
import ./known { Known }
import ./network { Piece }

// `stragglers` is as in a Batch, but those that lack the most hubs come first.
pub type Cover { stragglers: List<List<Straggler>?>, candidates: List<Candidate> }

// `hubs` has a bit for each of the hubs that are nearest, which are `steps` links away.
type Candidate { node: u32, steps: u8, hubs: u64 }

pub fn Cover.new(batch: Batch, known: Known) -> Cover {
  candidates = known.open_eccentricities().map(node => Candidate {
    node: u32(node),
    steps: batch.fewest[node],
    hubs: batch.nearest[node],
  })

  var stragglers = copy batch.stragglers
  for edit level in stragglers {
    if edit level is some(list) { list.sort_by_int(straggler => -straggler.lacks.count_ones()) }
  }

  Cover { stragglers, candidates }
}

// Returns the unsearched nodes that are farthest from the hubs, and so most often in the way.
pub fn Cover.most_remote(self, known: Known, limit: Int) -> List<Int> {
  var nodes = List<Int>()
  some(some(longest)) = @stragglers.first_where(level => level is not none) else return nodes
  for straggler in longest {
    if nodes.size == limit { break }
    if not known.is_searched[straggler.node] { nodes.push(straggler.node) }
  }

  nodes
}

// Lowers the high bounds of the candidates that are still open.
pub fn Cover.apply(edit self, piece: Piece, edit known: Known) {
  claim known.is_within(old known)

  length = piece.links.shortest_link
  extremes = known.extremes()
  @candidates.retain(candidate => extremes.leave_open(known.eccentricities[candidate.node]))
  for edit level in @stragglers {
    if edit level is some(list) {
      list.retain(straggler => not known.is_searched[straggler.node])
    }
  }

  // Whatever the network, all the checks together cost less than a batch.
  effort = 32 * piece.nodes.size / max(1, @candidates.size)
  highs = parallel.map(@candidates, candidate => {
    Bounds { low, high } = known.eccentricities[candidate.node]
    var steps = high / length
    while (steps - 1) * length >= low
        and @covers(candidate.hubs, steps - 1 - candidate.steps, effort) {
      steps -= 1
    }

    steps * length
  })

  for at, candidate in @candidates { known.lower_eccentricity(candidate.node, highs[at]) }
}

// Whether every unsearched node is shown to be within `steps` links of one of `hubs`.
fn Cover.covers(self, hubs: u64, steps: Int, effort: Int) -> Bool {
  if steps >= @stragglers.size { return true }
  some(some(stragglers)) = @stragglers.get(steps) else return false
  suspects =
    stragglers.partition_point(straggler => straggler.lacks.count_ones() >= hubs.count_ones())
  suspects <= effort and not stragglers[..suspects].any(straggler => hubs & ~straggler.lacks == 0)
}
