// Why a ranking is true, and what more work does to it.
part of top

spec fn is_ordered(values: [Int]) -> Bool {
  every b in 0..values.size {
    every a in 0..b { values[a] <= values[b] }
  }
}

// Compares the counts of two lists, item by item.
proof fn counts_compare<T: Exact, U: Exact>(a: [T], b: [U], f: fn(T) -> Bool, g: fn(U) -> Bool) {
  require a.size == b.size, every at in 0..a.size { not f(a[at]) or g(b[at]) }
  claim a.count(f) <= b.count(g)
  claim every at in 0..a.size { f(a[at]) or not g(b[at]) or a.count(f) < b.count(g) }

  if a.size > 0 { counts_compare(a[..a.size - 1], b[..b.size - 1], f, g) }
}

proof fn count_of_a_start(values: [Int], end: Int, test: fn(Int) -> Bool) {
  require 0 <= end <= values.size, every at in 0..values.size { test(values[at]) == (at < end) }
  claim values.count(test) == end

  if values.size > 0 {
    count_of_a_start(values[..values.size - 1], min(end, values.size - 1), test)
  }
}

proof fn counts_around(ordered: [Int], at: Int, limit: Int) {
  require is_ordered(ordered), 0 <= at < ordered.size
  claim (ordered.count(value => value < limit) <= at) == (limit <= ordered[at])
  claim (ordered.count(value => value <= limit) <= at) == (limit < ordered[at])

  count_join(ordered[..at], ordered[at..], value => value < limit)
  count_join(ordered[..at + 1], ordered[at + 1..], value => value < limit)
  count_join(ordered[..at], ordered[at..], value => value <= limit)
  count_join(ordered[..at + 1], ordered[at + 1..], value => value <= limit)
}

proof fn sorting_finds_the_cutoff(values: [Int], ordered: [Int], top: Int) {
  require values.size > 0, top >= 1, is_ordered(ordered), is_permutation(ordered, values)
  claim ordered.size == values.size and is_cutoff(values, top, ordered[min(top, values.size) - 1])

  last = min(top, values.size) - 1
  counts_around(ordered, last, ordered[last])
}

// A cutoff splits all numbers by how many of the values are below them.
proof fn cutoff_splits(values: [Int], top: Int, cutoff: Int, limit: Int) {
  require is_cutoff(values, top, cutoff)
  claim (limit <= cutoff) == (values.count(value => value < limit) < min(top, values.size))

  if limit <= cutoff {
    counts_compare(values, values, value => value < limit, value => value < cutoff)
  } else {
    counts_compare(values, values, value => value <= cutoff, value => value < limit)
  }
}

proof fn cutoff_rules_out(totals: [Bounds], top: Int, cutoff: Int) {
  require is_cutoff(totals.map(total => total.high), top, cutoff)
  claim every total in totals { (total.low <= cutoff) == (best_rank(totals, total) <= top) } by {
    cutoff_splits(totals.map(other => other.high), top, cutoff, total.low)
    prove totals.count(other => other.high < total.low) < totals.size by {
      counts_compare(totals, totals, other => other.high < total.low, _ => true)
    }
  }
}

proof fn cutoffs_compare(lower: [Int], higher: [Int], top: Int, low: Int, high: Int) {
  require lower.size == higher.size, every at in 0..lower.size { lower[at] <= higher[at] }
  require is_cutoff(lower, top, low), is_cutoff(higher, top, high)
  claim low <= high

  if high < low {
    counts_compare(higher, lower, value => value <= high, value => value < low)
  }
}

proof fn rank_is_within_its_bounds(totals: [Bounds], values: [Int], at: Int) {
  require encloses(totals, values), 0 <= at < totals.size
  claim best_rank(totals, totals[at]) <= true_rank(values, at) <= worst_rank(totals, totals[at])

  (total, own) = (totals[at], values[at])
  counts_compare(totals, values, other => other.high < total.low, value => value < own)
  counts_compare(values, totals, value => value < own, other => other.low < total.high)
}

pub proof fn true_bounds_give_a_true_ranking(
  ranking: Ranking,
  nodes: [u32],
  totals: [Bounds],
  values: [Int],
  top: Int,
) {
  require ranking.follows(nodes, totals, top), encloses(totals, values)
  claim ranking.is_true(nodes, values, top)

  prove every cutoff: Int {
    if is_cutoff(values, top, cutoff) { ranking.cutoff.low <= cutoff <= ranking.cutoff.high }
  } by {
    cutoffs_compare(totals.map(total => total.low), values, top, ranking.cutoff.low, cutoff)
    cutoffs_compare(values, totals.map(total => total.high), top, cutoff, ranking.cutoff.high)
  }

  prove every at in 0..totals.size {
    best_rank(totals, totals[at]) <= true_rank(values, at) <= worst_rank(totals, totals[at])
  } by {
    rank_is_within_its_bounds(totals, values, at)
  }
}

// Every node whose low bound is under a ranked node's total is ranked too, so its total is exact.
proof fn ranked_node_has_one_rank(totals: [Bounds], top: Int, total: Bounds) {
  require is_ranked(totals, top), total.is_exact(), best_rank(totals, total) <= top
  claim worst_rank(totals, total) == best_rank(totals, total)

  prove every other in totals { (other.low < total.high) == (other.high < total.low) } by {
    if other.low < total.high {
      counts_compare(totals, totals, one => one.high < other.low, one => one.high < total.low)
    }
  }
}

pub proof fn ranked_totals_give_an_exact_ranking(
  ranking: Ranking,
  nodes: [u32],
  totals: [Bounds],
  top: Int,
) {
  require ranking.follows(nodes, totals, top)
  claim ranking.is_finished() == is_ranked(totals, top)
  claim ranking.is_exact() == is_ranked(totals, top)

  if is_ranked(totals, top) {
    prove every entry in ranking.entries { entry.total.is_exact() and entry.rank.is_exact() } by {
      ranked_node_has_one_rank(totals, top, entry.total)
    }

    (lows, highs) = (totals.map(total => total.low), totals.map(total => total.high))
    cutoff_rules_out(totals, top, ranking.cutoff.high)
    if ranking.cutoff.low < ranking.cutoff.high {
      counts_compare(
        lows,
        highs,
        low => low <= ranking.cutoff.low,
        high => high < ranking.cutoff.high,
      )
    }
  }
}

pub proof fn narrower_bounds_narrow_a_rank(before: [Bounds], after: [Bounds], at: Int) {
  require is_no_wider(after, before), 0 <= at < after.size
  claim best_rank(before, before[at]) <= best_rank(after, after[at])
  claim best_rank(after, after[at]) <= worst_rank(after, after[at])
  claim worst_rank(after, after[at]) <= worst_rank(before, before[at])

  (was, now) = (before[at], after[at])
  counts_compare(before, after, other => other.high < was.low, other => other.high < now.low)
  counts_compare(after, before, other => other.low < now.high, other => other.low < was.high)
  counts_compare(after, after, other => other.high < now.low, other => other.low < now.high)
}

pub proof fn narrower_bounds_narrow_the_cutoff(
  nodes: [u32],
  before: [Bounds],
  after: [Bounds],
  top: Int,
  was: Ranking,
  now: Ranking,
) {
  require is_no_wider(after, before),
    was.follows(nodes, before, top),
    now.follows(nodes, after, top)
  claim was.cutoff.low <= now.cutoff.low and now.cutoff.high <= was.cutoff.high

  cutoffs_compare(
    before.map(total => total.low),
    after.map(total => total.low),
    top,
    was.cutoff.low,
    now.cutoff.low,
  )
  cutoffs_compare(
    after.map(total => total.high),
    before.map(total => total.high),
    top,
    now.cutoff.high,
    was.cutoff.high,
  )
}
