// Given bounds on each node's total, says which nodes can be among the `top` with the least.
part proofs/ranking

import ./bounds { Bounds, encloses, is_no_wider }
import ./shortlist { nodes_where }

// The k of a top k, which is the worst rank that's wanted.
pub type Top = Int where it >= 1

// A node that hasn't been ruled out. It's certain if even its worst rank is good enough.
pub data Contender { node: Int, total: Bounds, rank: Bounds, is_certain: Bool }

// What's known of a piece's top k. The cutoff is its k-th smallest total, or its greatest if it has
// fewer nodes. The entries go by their totals' high bounds, then their low ones, and then by node.
pub data Ranking { cutoff: Bounds, entries: List<Contender> }

// A node's rank is 1 plus the number of nodes in its piece with a smaller total.
pub data Standing { node: Int, rank: Int, total: Int }

// In these two, `values` are the nodes' true totals.
pub spec fn true_rank(values: [Int], at: Int) -> Int {
  1 + values.count(value => value < (values.get(at) else 0))
}

// Whether this is the k-th smallest value, counting repeats, or the greatest if there are fewer.
pub spec fn is_cutoff(values: [Int], top: Int, cutoff: Int) -> Bool {
  values.count(value => value < cutoff) < min(top, values.size)
    and min(top, values.size) <= values.count(value => value <= cutoff)
}

pub spec fn best_rank(totals: [Bounds], total: Bounds) -> Int {
  1 + totals.count(other => other.high < total.low)
}

// Unless its total is exact, a node's own low bound is among those below its high one.
pub spec fn worst_rank(totals: [Bounds], total: Bounds) -> Int {
  1 + totals.count(other => other.low < total.high) - if total.low < total.high { 1 } else { 0 }
}

spec fn Contender.follows(self, totals: [Bounds], top: Int) -> Bool {
  @rank.low == best_rank(totals, @total)
    and @rank.high == worst_rank(totals, @total)
    and @rank.low <= top
    and @is_certain == (@rank.high <= top)
}

// Whether it's the ranking that these bounds give, in any order.
internal spec fn Ranking.follows(self, nodes: [u32], totals: [Bounds], top: Int) -> Bool {
  is_cutoff(totals.map(total => total.low), top, @cutoff.low)
    and is_cutoff(totals.map(total => total.high), top, @cutoff.high)
    and are_entries(@entries, nodes, totals, top)
}

spec fn are_entries(entries: [Contender], nodes: [u32], totals: [Bounds], top: Int) -> Bool {
  nodes.size == totals.size
    and (every entry in entries {
      entry.follows(totals, top)
        and any at in 0..totals.size { entry.node == nodes[at] and entry.total == totals[at] }
    })
    and every at in 0..totals.size {
      if best_rank(totals, totals[at]) <= top {
        any entry in entries { entry.node == nodes[at] and entry.total == totals[at] }
      }
    }
}

// Whether the true cutoff, ranks and totals are within its bounds, each certain node belongs, and
// no node that belongs is left out.
internal spec fn Ranking.is_true(self, nodes: [u32], values: [Int], top: Int) -> Bool {
  nodes.size == values.size
    and (every cutoff: Int {
      if is_cutoff(values, top, cutoff) { @cutoff.low <= cutoff <= @cutoff.high }
    })
    and (every entry in @entries {
      any at in 0..values.size {
        entry.node == nodes[at]
          and entry.total.low <= values[at] <= entry.total.high
          and entry.rank.low <= true_rank(values, at) <= entry.rank.high
          and if entry.is_certain { true_rank(values, at) <= top }
      }
    })
    and every at in 0..values.size {
      if true_rank(values, at) <= top {
        any entry in @entries { entry.node == nodes[at] }
      }
    }
}

// Whether every listed node is certain, and has an exact total.
internal spec fn Ranking.is_finished(self) -> Bool {
  every entry in @entries { entry.is_certain and entry.total.is_exact() }
}

// Whether its ranks and its cutoff are exact too.
internal spec fn Ranking.is_exact(self) -> Bool {
  @is_finished() and @cutoff.is_exact() and every entry in @entries { entry.rank.is_exact() }
}

// Returns all the nodes of rank k or better, best first, or none if they aren't known yet.
pub fn Ranking.exact(self) -> List<Standing>? {
  claim (result is not none) == @is_finished()
  claim if result is some(found) {
    found.size == @entries.size and every at, entry in @entries {
      found[at] == Standing { node: entry.node, rank: entry.rank.low, total: entry.total.low }
    }
  }

  if not @entries.all(entry => entry.is_certain and entry.total.is_exact()) { return none }
  @entries.map(entry => Standing { node: entry.node, rank: entry.rank.low, total: entry.total.low })
}

// `nodes` has the caller's number for each of the totals.
internal fn Ranking.new(nodes: [u32], totals: [Bounds], top: Top) -> Ranking {
  require totals.size > 0, nodes.size == totals.size
  claim result.follows(nodes, totals, top)

  lows = in_order(totals.map(total => total.low))
  highs = in_order(totals.map(total => total.high))
  last = min(top, totals.size) - 1
  cutoff = Bounds { low: lows[last], high: highs[last] }
  proof sorting_finds_the_cutoff(totals.map(total => total.low), lows, top)
  proof sorting_finds_the_cutoff(totals.map(total => total.high), highs, top)
  proof cutoff_rules_out(totals, top, cutoff.high)

  var entries = nodes_where(totals.size, at => totals[at].low <= cutoff.high).map(at => {
    rank = rank_among(lows, highs, totals[at])
    Contender { node: nodes[at], total: totals[at], rank, is_certain: rank.high <= top }
  })

  prove every total in totals {
    1 + highs.count(high => high < total.low) == best_rank(totals, total)
      and lows.count(low => low < total.high) == totals.count(other => other.low < total.high)
  }

  prove are_entries(entries, nodes, totals, top)
  entries.sort_by(entry => (entry.total.high, entry.total.low, entry.node))
  Ranking { cutoff, entries }
}

// Takes all the nodes' low bounds and all their high ones, in order.
fn rank_among(lows: [Int], highs: [Int], total: Bounds) -> Bounds {
  claim if is_ordered(lows) and is_ordered(highs) {
    result.low == 1 + highs.count(high => high < total.low)
      and result.high == 1 + lows.count(low => low < total.high) - Int(not total.is_exact())
  }

  Bounds {
    low: 1 + count_below(highs, total.low),
    high: 1 + count_below(lows, total.high) - Int(not total.is_exact()),
  }
}

// Whether each node either has an exact total, or is certainly beaten by `top` others.
pub spec fn is_ranked(totals: [Bounds], top: Int) -> Bool {
  totals.size > 0 and every total in totals { total.is_exact() or best_rank(totals, total) > top }
}

// Returns the high bound on the cutoff. A node is ruled out just when its low bound is over this.
pub fn highest_cutoff(totals: [Bounds], top: Top) -> Int {
  require totals.size > 0
  claim is_cutoff(totals.map(total => total.high), top, result)
  claim every total in totals { (total.low <= result) == (best_rank(totals, total) <= top) }

  // A sample's cutoff is no lower than the whole piece's, and leaves few nodes to sort.
  count = min(top, totals.size)
  stride = (totals.size / count).isqrt()
  limit = in_order(List.filled_by(totals.size / stride, at => totals[at * stride].high))[count - 1]
  highs = in_order(totals.filter(total => total.high <= limit).map(total => total.high))
  cutoff = highs[count - 1]
  proof counts_around(highs, count - 1, cutoff)
  proof cutoff_rules_out(totals, top, cutoff)
  cutoff
}

fn in_order(take values: List<Int>) -> List<Int> {
  claim is_ordered(result) and is_permutation(result, old values)

  values.sort_by_int(value => value)
  values
}

fn count_below(ordered: [Int], limit: Int) -> Int {
  claim if is_ordered(ordered) { result == ordered.count(value => value < limit) }

  ordered.partition_point(value => value < limit)
}
