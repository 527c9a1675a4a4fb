// Why a ranking is true, and what more work does to it.
part of ranking

spec fn is_ordered(values: [Int]) -> Bool {
  every b in 0..values.size {
    every a in 0..b { values[a] <= values[b] }
  }
}

proof fn counts_around(ordered: [Int], at: Int, limit: Int) {
  require is_ordered(ordered), 0 <= at < ordered.size
  claim (ordered.count(value => value < limit) <= at) == (limit <= ordered[at])
  claim (ordered.count(value => value <= limit) <= at) == (limit < ordered[at])

  count_join(ordered[..at], ordered[at..], value => value < limit)
  count_join(ordered[..at + 1], ordered[at + 1..], value => value < limit)
  count_join(ordered[..at], ordered[at..], value => value <= limit)
  count_join(ordered[..at + 1], ordered[at + 1..], value => value <= limit)
}

proof fn sorting_finds_the_cutoff(values: [Int], ordered: [Int], top: Int) {
  require values.size > 0, top >= 1, is_ordered(ordered), is_permutation(ordered, values)
  claim ordered.size == values.size and is_cutoff(values, top, ordered[min(top, values.size) - 1])
}

proof fn cutoff_rules_out(totals: [Bounds], top: Int, cutoff: Int) {
  require is_cutoff(totals.map(total => total.high), top, cutoff)
  claim every total in totals { (total.low <= cutoff) == (best_rank(totals, total) <= top) }
}

proof fn cutoffs_compare(lower: [Int], higher: [Int], top: Int, low: Int, high: Int) {
  require lower.size == higher.size, every at in 0..lower.size { lower[at] <= higher[at] }
  require is_cutoff(lower, top, low), is_cutoff(higher, top, high)
  claim low <= high
}

pub proof fn true_bounds_give_a_true_ranking(
  ranking: Ranking,
  nodes: [u32],
  totals: [Bounds],
  values: [Int],
  top: Int,
) {
  require ranking.follows(nodes, totals, top), encloses(totals, values)
  claim ranking.is_true(nodes, values, top)

  prove every cutoff: Int {
    if is_cutoff(values, top, cutoff) { ranking.cutoff.low <= cutoff <= ranking.cutoff.high }
  } by {
    cutoffs_compare(totals.map(total => total.low), values, top, ranking.cutoff.low, cutoff)
    cutoffs_compare(values, totals.map(total => total.high), top, cutoff, ranking.cutoff.high)
  }

  prove every at in 0..totals.size {
    best_rank(totals, totals[at]) <= true_rank(values, at) <= worst_rank(totals, totals[at])
  }
}

// Every node whose low bound is under a ranked node's total is ranked too, so its total is exact.
proof fn ranked_node_has_one_rank(totals: [Bounds], top: Int, total: Bounds) {
  require is_ranked(totals, top), total.is_exact(), best_rank(totals, total) <= top
  claim worst_rank(totals, total) == best_rank(totals, total)
}

pub proof fn ranked_totals_give_an_exact_ranking(
  ranking: Ranking,
  nodes: [u32],
  totals: [Bounds],
  top: Int,
) {
  require ranking.follows(nodes, totals, top)
  claim ranking.is_finished() == is_ranked(totals, top)
  claim ranking.is_exact() == is_ranked(totals, top)

  if is_ranked(totals, top) {
    prove every entry in ranking.entries { entry.total.is_exact() and entry.rank.is_exact() } by {
      ranked_node_has_one_rank(totals, top, entry.total)
    }
  }
}

pub proof fn narrower_bounds_narrow_the_cutoff(
  nodes: [u32],
  before: [Bounds],
  after: [Bounds],
  top: Int,
  was: Ranking,
  now: Ranking,
) {
  require is_no_wider(after, before),
    was.follows(nodes, before, top),
    now.follows(nodes, after, top)
  claim was.cutoff.low <= now.cutoff.low and now.cutoff.high <= was.cutoff.high

  cutoffs_compare(
    before.map(total => total.low),
    after.map(total => total.low),
    top,
    was.cutoff.low,
    now.cutoff.low,
  )
  cutoffs_compare(
    after.map(total => total.high),
    before.map(total => total.high),
    top,
    now.cutoff.high,
    was.cutoff.high,
  )
}
