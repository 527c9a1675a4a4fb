// Picks out some of many nodes in one pass, on all cores.
import parallel
import ./adjacency { part_size }

// Returns the nodes in `0..size` that pass a test, in order.
pub fn nodes_where(size: Size, test: pure fn(Int) -> Bool) -> List<Int> {
  parts = parallel.filled_by(size.ceil_div(part_size), part => {
    var nodes = List<Int>()
    for node in part * part_size..min(size, (part + 1) * part_size) {
      if test(node) { nodes.push(node) }
    }

    nodes
  })

  parts.flatten()
}

// The lower a rank is, the better.
pub type Rank = (Int, Int, Int)

// `nodes` is the best few, best first, and `count` is how many there were to choose from.
pub data Shortlist { nodes: List<Int>, count: Int }

type Entry { rank: Rank, node: Int }

// Lists up to `limit` of the nodes in `0..size` that are eligible. Ties go by lowest node.
pub fn shortlist(
  size: Size,
  limit: Int,
  is_eligible: pure fn(Int) -> Bool,
  rank_of: pure fn(Int) -> Rank,
) -> Shortlist {
  require limit > 0

  if size <= part_size {
    (best, count) = best_in(0, size, limit, is_eligible, rank_of)
    return Shortlist { nodes: best.map(entry => entry.node), count }
  }

  parts = parallel.filled_by(size.ceil_div(part_size), part => {
    best_in(part * part_size, min(size, (part + 1) * part_size), limit, is_eligible, rank_of)
  })

  var best = List<Entry>()
  for (entries, _) in parts {
    for entry in entries { offer(edit best, entry, limit) }
  }

  Shortlist { nodes: best.map(entry => entry.node), count: parts.sum(part => part.1) }
}

fn best_in(
  start: Int,
  end: Int,
  limit: Int,
  is_eligible: pure fn(Int) -> Bool,
  rank_of: pure fn(Int) -> Rank,
) -> (List<Entry>, Int) {
  var best = List<Entry>(), count = 0
  for node in start..end {
    if not is_eligible(node) { continue }
    count += 1
    offer(edit best, Entry { rank: rank_of(node), node }, limit)
  }

  (best, count)
}

inline fn offer(edit best: List<Entry>, entry: Entry, limit: Int) {
  if best.size == limit {
    if entry.rank >= best[limit - 1].rank { return }
    best.pop()
  }

  best.insert(best.partition_point(other => other.rank <= entry.rank), entry)
}
