// Makes up to 64 breadth-first searches in the same passes, with a bit for each in a node's word.
//
// In a shallow piece the searches spend most of their time on the same few levels, so this costs as
// much as about ten single ones. It's from Then and others' multi-source search.
import parallel
import ./adjacency { Adjacency, part_size }
import ./shortlist { nodes_where }

pub const batch_size = 64

// What one of the searches found. Its numbers count links, whatever their length.
pub data Lane { source: Int, farthest: Int, eccentricity: Int = 0, total: Int = 0 }

// For each node, this has the fewest and the most links from a source to it, and a bit for each of
// the lanes that's the fewest away. A shallow piece has far fewer than 255 levels.
pub type Batch {
  pub readonly lanes: List<Lane> = [],
  pub readonly fewest: List<u8>,
  pub readonly most: List<u8>,
  pub readonly nearest: List<u64>,

  // For each level, the nodes that some lanes haven't reached by then, in order, or none if that's
  // more than an eighth of them. There are no stragglers at later levels.
  pub readonly stragglers: List<List<Straggler>?> = [],
}

pub data Straggler { node: u32, lacks: u64 }

pub fn Batch.new(size: Size) -> Batch {
  Batch {
    fewest: List.filled(size, u8.max_value()),
    most: List.filled(size, u8(0)),
    nearest: List.filled(size, u64(0)),
  }
}

// Adds a lane for each source. The result is the same if they're added over several calls.
pub fn Batch.search(edit self, links: Adjacency, sources: [Int]) {
  require @lanes.size + sources.size <= batch_size

  var arrivals = List<Arrival>(), active = u64(0)
  for source in sources {
    arrivals.push(Arrival { node: u32(source), lanes: u64(1) << @lanes.size })
    active |= u64(1) << @lanes.size
    @lanes.push(Lane { source, farthest: source })
  }

  // The lanes that have reached each node.
  var seen = List.filled(links.node_count, u64(0)), level = u8(0), arrival_count = 0
  for arrival in arrivals { seen[arrival.node] |= arrival.lanes }
  loop {
    if arrivals.is_empty() { return }
    @record(arrivals, level)
    arrival_count += arrivals.size
    @add_stragglers(seen, active, level, links.node_count - arrival_count)
    level += 1
    if arrivals.sum(arrival => links.degree(arrival.node)) > links.arcs.size / 40 { break }
    arrivals = push(links, arrivals, edit seen)
  }

  var next = List.filled(links.node_count, u64(0))
  loop {
    left = @pull(links, seen, edit next, active, level)
    if left == 0 { return }
    @add_stragglers(next, active, level, left)
    swap(edit seen, edit next)
    level += 1
  }
}

// Adds a level's stragglers to those of earlier lanes. There are known to be `at_least` so many.
fn Batch.add_stragglers(edit self, seen: [u64], active: u64, level: u8, at_least: Int) {
  nodes = if at_least > seen.size / 8 {
    none
  } else {
    some(nodes_where(seen.size, node => seen[node] != active))
  }

  if nodes is some([]) { return }
  if @stragglers.size == level { @stragglers.push(List<Straggler>()) }
  some(earlier) = @stragglers[level].take() else return
  some(found) = nodes else return
  var all = earlier + found.map(node => Straggler { node: u32(node), lacks: active & ~seen[node] })
  all.sort_by_int(straggler => straggler.node)
  merged = all
    .chunks_by(straggler => straggler.node)
    .map(same => Straggler { node: same[0].node, lacks: same[0].lacks | same[same.size - 1].lacks })
  if merged.size <= seen.size / 8 { @stragglers[level] = merged }
}

// Some lanes reach a node for the first time.
type Arrival { node: u32, lanes: u64 }

fn push(links: Adjacency, arrivals: [Arrival], edit seen: [u64]) -> List<Arrival> {
  var next = List<Arrival>()
  for arrival in arrivals {
    for arc in links.row(arrival.node) {
      node = links.target(arc)
      lanes = arrival.lanes & ~seen[node]
      seen[node] |= lanes
      if lanes != 0 { next.push(Arrival { node, lanes }) }
    }
  }

  next
}

fn Batch.record(edit self, arrivals: [Arrival], level: u8) {
  for Arrival { node, lanes } in arrivals {
    note(edit @fewest[node], edit @most[node], edit @nearest[node], lanes, level)
    var rest = lanes
    while rest != 0 {
      @lanes[rest.trailing_zeros()].reach(1, node, level)
      rest &= rest - 1
    }
  }
}

inline fn note(edit fewest: u8, edit most: u8, edit nearest: u64, lanes: u64, level: u8) {
  is_reached = lanes != 0
  is_nearer = is_reached & (level < fewest)
  nearest = (if is_nearer { 0 } else { nearest }) | (if level <= fewest { lanes } else { 0 })
  fewest = if is_nearer { level } else { fewest }
  most = if is_reached { max(most, level) } else { most }
}

// Counts some nodes at a level, of which `highest` is the highest. That one has the fewest links.
inline fn Lane.reach(edit self, count: Int, highest: Int, level: u8) {
  @farthest = if level > @eccentricity { highest } else { max(@farthest, highest) }
  @eccentricity = level
  @total += count * level
}

// For each lane, how many of a part's nodes it has just reached, and the highest of them.
// `left` is how many nodes still lack a lane.
type Tally {
  counts: [Int; batch_size] = [0; batch_size],
  highest: [Int; batch_size] = [0; batch_size],
  left: Int = 0,
}

const pull_size = part_size / 4

// Takes every lane one level further, starting from the nodes that it hasn't reached. Returns
// how many are still left.
fn Batch.pull(
  edit self,
  links: Adjacency,
  seen: [u64],
  edit next: [u64],
  active: u64,
  level: u8,
) -> Int {
  var tallies = List.filled(seen.size.ceil_div(pull_size), Tally {})
  edit fewest = @fewest
  edit most = @most
  edit nearest = @nearest
  parallel.each_index(tallies.size, part => {
    first = part * pull_size
    before = seen.chunk_up_to(part, pull_size)
    edit after = next.chunk_up_to(part, pull_size)
    gather(links, seen, first, edit after, active)
    tallies[part] = tally(before, after, first, active)
    note_all(
      edit fewest.chunk_up_to(part, pull_size),
      edit most.chunk_up_to(part, pull_size),
      edit nearest.chunk_up_to(part, pull_size),
      before,
      after,
      level,
    )
  })

  for found in tallies {
    for at, edit lane in @lanes {
      if found.counts[at] > 0 { lane.reach(found.counts[at], found.highest[at], level) }
    }
  }

  tallies.sum(found => found.left)
}

// Gives each of a part's nodes the lanes that it or a neighbor has.
fn gather(links: Adjacency, seen: [u64], first: Int, edit after: [u64], active: u64) {
  for at in 0..after.size {
    var lanes = seen[first + at]
    if lanes != active {
      for arc in links.row(first + at) { lanes |= seen[links.target(arc)] }
    }

    after[at] = lanes
  }
}

simd fn note_all(
  edit fewest: [u8],
  edit most: [u8],
  edit nearest: [u64],
  before: [u64],
  after: [u64],
  level: u8,
) {
  require fewest.size == after.size,
    most.size == after.size,
    nearest.size == after.size,
    before.size == after.size

  for at in 0..after.size {
    note(edit fewest[at], edit most[at], edit nearest[at], after[at] & ~before[at], level)
  }
}

const low_bits: u64 = 0x0101_0101_0101_0101

simd fn tally(before: [u64], after: [u64], first: Int, active: u64) -> Tally {
  require before.size == after.size

  var found = Tally {}, unplaced = active
  for block in reverse 0..after.size.ceil_div(255) {
    (start, end) = (255 * block, min(255 * block + 255, after.size))
    var reached = u64(0), left = 0
    for at in start..end {
      reached |= after[at] & ~before[at]
      left += Int(after[at] != active)
    }

    found.left += left
    if reached == 0 { continue }

    // Each byte of a sum counts one lane, and has room for the block's 255 nodes.
    var sums = [u64(0); 8]
    for at in start..end {
      lanes = after[at] & ~before[at]
      for bit in 0..8 { sums[bit] = sums[bit] +% ((lanes >> bit) & low_bits) }
    }

    for lane in 0..batch_size {
      found.counts[lane] += Int((sums[lane % 8] >> (lane / 8 * 8)) & 255)
    }

    for at in reverse start..end {
      if reached & unplaced == 0 { break }
      var lanes = after[at] & ~before[at] & unplaced
      unplaced &= ~lanes
      while lanes != 0 {
        found.highest[lanes.trailing_zeros()] = first + at
        lanes &= lanes - 1
      }
    }
  }

  found
}
