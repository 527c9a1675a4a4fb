// Given bounds on each node's total, says which nodes can be among the `top` with the least.
import ./bounds { Bounds }

// The k of a top k, which is the worst rank that's wanted.
pub type Top = Int where it >= 1

// A node that hasn't been ruled out. It's certain if even its worst rank is good enough.
pub data Contender { node: Int, total: Bounds, rank: Bounds, is_certain: Bool }

// What's known of a piece's top k. The cutoff is its k-th smallest total, or its greatest if it has
// fewer nodes. The entries go by their totals' high bounds, then their low ones, and then by node.
pub data Ranking { cutoff: Bounds, entries: List<Contender> }

// A node's rank is 1 plus the number of nodes in its piece with a smaller total.
pub data Standing { node: Int, rank: Int, total: Int }

// Returns all the nodes of rank k or better, best first, or none if they aren't known yet.
pub fn Ranking.exact(self) -> List<Standing>? {
  if not @entries.all(entry => entry.is_certain and entry.total.is_exact()) { return none }
  @entries.map(entry => Standing { node: entry.node, rank: entry.rank.low, total: entry.total.low })
}

// `nodes` has the caller's number for each of the totals.
internal fn Ranking.new(nodes: [u32], totals: [Bounds], top: Top) -> Ranking {
  require totals.size > 0, nodes.size == totals.size

  lows = in_order(totals.map(total => total.low))
  highs = in_order(totals.map(total => total.high))
  last = min(top, totals.size) - 1
  cutoff = Bounds { low: lows[last], high: highs[last] }

  var entries = List<Contender>()
  for at, total in totals {
    if total.low > cutoff.high { continue }

    // Unless its total is exact, a node's own low bound is among those below its high one.
    rank = Bounds {
      low: 1 + count_below(highs, total.low),
      high: 1 + count_below(lows, total.high) - Int(not total.is_exact()),
    }

    entries.push(Contender { node: nodes[at], total, rank, is_certain: rank.high <= top })
  }

  entries.sort_by(entry => (entry.total.high, entry.total.low, entry.node))
  Ranking { cutoff, entries }
}

// Whether each node either has an exact total, or is certainly beaten by `top` others.
pub spec fn is_ranked(totals: [Bounds], top: Int) -> Bool {
  totals.size > 0 and every total in totals {
    total.is_exact() or totals.count(other => other.high < total.low) >= top
  }
}

// Returns the high bound on the cutoff. A node is ruled out just when its low bound is over this.
pub fn highest_cutoff(totals: [Bounds], top: Top) -> Int {
  require totals.size > 0

  // A sample's cutoff is no lower than the whole piece's, and leaves few nodes to sort.
  count = min(top, totals.size)
  stride = (totals.size / count).isqrt()
  limit = in_order(List.filled_by(totals.size / stride, at => totals[at * stride].high))[count - 1]
  in_order(totals.filter(total => total.high <= limit).map(total => total.high))[count - 1]
}

fn in_order(take values: List<Int>) -> List<Int> {
  values.sort_by_int(value => value)
  values
}

fn count_below(ordered: [Int], limit: Int) -> Int {
  ordered.partition_point(value => value < limit)
}
