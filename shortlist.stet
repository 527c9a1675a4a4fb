// Picks out some of many nodes in one pass, on all cores.
import parallel

// A parallel scan gives each core this many nodes at a time.
pub const scan_size = 4096

// Returns the nodes in `0..size` that pass a test, in order.
pub fn nodes_where(size: Size, test: pure fn(Int) -> Bool) -> List<Int> {
  claim every node in result { 0 <= node < size and test(node) }
  claim every node in 0..size {
    if test(node) { result.has(node) }
  }

  parts = parallel.filled_by(
    size.ceil_div(scan_size),
    part => nodes_in(part * scan_size, min(size, (part + 1) * scan_size), test),
  )
  prove every node in 0..size {
    if test(node) { parts[node / scan_size].has(node) }
  }

  parts.flatten()
}

fn nodes_in(start: Int, end: Int, test: pure fn(Int) -> Bool) -> List<Int> {
  claim every node in result { start <= node < end and test(node) }
  claim every node in start..end {
    if test(node) { result.has(node) }
  }

  var nodes = List<Int>()
  for node in start..end {
    if test(node) { nodes.push(node) }
  }

  nodes
}

// `nodes` is the best few, best first, and `count` is how many there were to choose from.
pub data Shortlist { nodes: List<Int>, count: Int }

type Entry { score: Int, tie_break: (Int, Int), node: Int }

fn Entry.key(self) -> (Int, (Int, Int)) { (@score, @tie_break) }

// Lists up to `limit` of the nodes in `0..size` that are eligible, lowest score first. Ties go by
// `tie_break`, and then by lowest node.
pub fn shortlist(
  size: Size,
  limit: Int,
  is_eligible: pure fn(Int) -> Bool,
  score: pure fn(Int) -> Int,
  tie_break: pure fn(Int) -> (Int, Int),
) -> Shortlist {
  require limit > 0
  claim result.count > 0 or every node in 0..size { not is_eligible(node) }

  if size <= scan_size {
    (best, count) = best_in(0, size, limit, is_eligible, score, tie_break)
    return Shortlist { nodes: best.map(entry => entry.node), count }
  }

  // Each part starts its list afresh, so they're kept few.
  width = size.ceil_div(16)
  parts = parallel.filled_by(
    16,
    part => best_in(
      part * width,
      min(size, (part + 1) * width),
      limit,
      is_eligible,
      score,
      tie_break,
    ),
  )
  prove every node in 0..size { parts[node / width].1 > 0 or not is_eligible(node) }
  var best = List<Entry>()
  for (entries, _) in parts {
    for entry in entries { offer(edit best, entry, limit) }
  }

  Shortlist { nodes: best.map(entry => entry.node), count: parts.sum(part => part.1) }
}

fn best_in(
  start: Int,
  end: Int,
  limit: Int,
  is_eligible: pure fn(Int) -> Bool,
  score: pure fn(Int) -> Int,
  tie_break: pure fn(Int) -> (Int, Int),
) -> (List<Entry>, Int) {
  claim result.1 >= 0
  claim if result.1 == 0 {
    every node in start..end { not is_eligible(node) }
  }

  var best = List<Entry>(), count = 0, cutoff = Int.max_value()
  for node in start..end {
    if not is_eligible(node) { continue }
    count += 1
    if score(node) > cutoff { continue }
    offer(edit best, Entry { score: score(node), tie_break: tie_break(node), node }, limit)
    if best.size == limit { cutoff = best[limit - 1].score }
  }

  (best, count)
}

inline fn offer(edit best: List<Entry>, entry: Entry, limit: Int) {
  if best.size == limit {
    if entry.key() >= best[limit - 1].key() { return }
    best.pop()
  }

  best.insert(best.partition_point(other => other.key() <= entry.key()), entry)
}
