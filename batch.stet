// Makes up to 64 breadth-first searches in the same passes, with a bit for each in a node's word.
//
// In a shallow piece the searches spend most of their time on the same few levels, so this costs as
// much as about ten single ones. It's from Then and others' multi-source search.
part group_batch, proofs/batch, proofs/group_batch, proofs/lanes

import parallel
import ./adjacency {
  Adjacency, arc_is_link, distance_counts_hops, eccentricity_is_greatest, next_level,
  no_level_is_skipped, one_hop_further, part_size, row_has_its_arcs,
}
import ./bits { lowest_bit_is_dropped }
import ./shortlist { nodes_where }

pub const batch_size = 64

// What one of the searches found. Its numbers count links, whatever their length.
pub data Lane { source: Int, farthest: Int, eccentricity: Int = 0, total: Int = 0 }

// For each node, this has the fewest and the most links from a source to it, and a bit for each of
// the lanes that's the fewest away. A piece that suits batches has far fewer than 255 levels.
pub type Batch {
  pub readonly lanes: List<Lane> = [],
  pub readonly fewest: List<u8>,
  pub readonly most: List<u8>,
  pub readonly nearest: List<u64>,

  // For each level, the nodes that some lanes haven't reached by then, in order, or none if that's
  // more than an eighth of them. There are no stragglers at later levels.
  pub readonly stragglers: List<List<Straggler>?> = [],
}

pub data Straggler { node: u32, lacks: u64 }

// Whether all that it says of a piece of equal links is so.
pub spec fn Batch.is_true(self, links: Adjacency) -> Bool {
  @is_true_up_to(links, @lanes.size, 0) and @has_stragglers(links, @lanes.size, 0)
}

pub spec fn Batch.sources(self) -> [Int] { @lanes.map(lane => lane.source) }

pub fn Batch.new(size: Size) -> Batch {
  claim result.lanes.size == 0
  claim every links: Adjacency {
    if links.node_count == size { result.is_true(links) }
  }

  Batch {
    fewest: List.filled(size, u8.max_value()),
    most: List.filled(size, u8(0)),
    nearest: List.filled(size, u64(0)),
  }
}

// Adds a lane for each source. The result is the same if they're added over several calls.
pub fn Batch.search(edit self, links: Adjacency, sources: [Int]) {
  require @lanes.size + sources.size <= batch_size
  spec first = old @lanes.size
  spec is_true = links.has_hops() and (old self).is_true(links)
  claim @lanes.size == first + sources.size and Batch.add_lane.calls.size == sources.size
  claim if is_true { @is_true(links) }

  // `seen` has the lanes that have reached each node.
  var arrivals = List<Arrival>(), active = u64(0), seen = List.filled(links.node_count, u64(0))
  spec var before = seen
  for source in sources {
    lane = @add_lane(source)
    active |= lane
    arrive(edit arrivals, edit seen, u32(source), lane, proof_only(before))
  }

  spec all = @sources()
  proof if is_true {
    sources_are_level_zero(links, old self, self, sources, active, before, seen)
  }

  var level = u8(0), arrival_count = 0
  loop {
    invariant if is_true {
      @is_at_level(links, all, first, active, before, level)
        and is_level(links, all, first, seen, level)
        and are_arrivals(arrivals, before, seen)
    }

    if arrivals.is_empty() {
      proof if is_true {
        empty_level_is_the_last(links, self, all, first, active, before, seen, level)
      }

      return
    }

    spec earlier = self
    @record(arrivals, level, proof_only(before), proof_only(seen))
    proof if is_true {
      level_is_noted(links, earlier, self, all, first, before, seen, level)
    }

    arrival_count += arrivals.size
    @add_stragglers(links, seen, active, level, links.node_count - arrival_count, proof_only(first))
    level += 1
    if arrivals.sum(arrival => links.degree(arrival.node)) > links.arcs.size / 40 { break }
    spec (last, last_seen) = (arrivals, seen)
    arrivals = push(links, arrivals, edit seen)
    proof if is_true {
      pushing_goes_up_a_level(links, all, first, last, before, last_seen, seen, level)
    }

    spec before = last_seen
  }

  var next = List.filled(links.node_count, u64(0))
  loop {
    invariant if is_true {
      level > 0 and @is_at_level(links, all, first, active, seen, level)
    }

    spec earlier = self
    left = @pull(links, seen, edit next, active, level)
    proof if is_true {
      pulling_goes_up_a_level(links, all, first, active, seen, next, level)
      level_is_noted(links, earlier, self, all, first, seen, next, level)
    }

    if left == 0 {
      proof if is_true {
        full_level_is_the_last(links, self, all, first, active, next, level)
      }

      return
    }

    @add_stragglers(links, next, active, level, left, proof_only(first))
    swap(edit seen, edit next)
    level += 1
  }
}

// Whether no lane has found a distance over `longest`.
pub spec fn Batch.is_traced(self, links: Adjacency, longest: Int) -> Bool {
  every lane in @lanes { lane.eccentricity * links.shortest_link <= longest }
}

// Returns the source of the greatest distance, if that's over `longest`.
pub fn Batch.untraced(self, links: Adjacency, longest: Int) -> Int? {
  claim (result is none) == @is_traced(links, longest)

  best = try @lanes.min_by(lane => -lane.eccentricity * links.shortest_link)
  if best.eccentricity * links.shortest_link > longest { best.source } else { none }
}

// Starts one search, and returns its bit.
inline fn Batch.add_lane(edit self, source: Int) -> u64 {
  claim @lanes == old @lanes + [Lane { source, farthest: source }]
  claim old @lanes.size < 64
    and every lane in 0..64 { has_bit(result, lane) == (lane == old @lanes.size) }

  @lanes.push(Lane { source, farthest: source })
  u64(1) << (@lanes.size - 1)
}

// Adds a level's stragglers to those of earlier lanes. There are known to be `at_least` so many.
fn Batch.add_stragglers(
  edit self,
  links: Adjacency,
  seen: [u64],
  active: u64,
  level: u8,
  at_least: Int,
  first: ProofOnly<Int>,
) {
  spec is_true = is_level(links, (old self).sources(), first, seen, level)
    and is_active(active, first, old @lanes.size)
    and (old self).has_stragglers(links, first, level)
  claim if is_true { @has_stragglers(links, first, level + 1) }

  nodes = if at_least > seen.size / 8 {
    none
  } else {
    some(nodes_where(seen.size, node => seen[node] != active))
  }

  if nodes is some([]) { return }
  if @stragglers.size == level { @stragglers.push(List<Straggler>()) }
  some(earlier) = @stragglers[level].take() else return
  some(found) = nodes else return
  later = found.map(node => Straggler { node: u32(node), lacks: active & ~seen[node] })
  spec (before, added) = (earlier, later)
  all = merged(earlier + later)
  proof if is_true {
    stragglers_are_merged(links, @sources(), first, active, seen, level, before, added, all)
  }

  if all.size <= seen.size / 8 { @stragglers[level] = all }
}

// Gives each node one entry, in order.
fn merged(take stragglers: List<Straggler>) -> List<Straggler> {
  claim has_each_once(result) and includes(result, stragglers)

  stragglers.sort_by_int(straggler => straggler.node)
  var all = List<Straggler>()
  for done, straggler in stragglers {
    invariant every b in 0..all.size {
      every a in 0..b { all[a].node < all[b].node }
    }

    invariant if done == 0 {
      all.size == 0
    } else {
      all.size > 0 and all[all.size - 1].node == stragglers[done - 1].node
    }

    invariant includes(all, stragglers[..done])

    if done > 0 and all[all.size - 1].node == straggler.node {
      all[all.size - 1].lacks |= straggler.lacks
    } else {
      all.push(straggler)
    }
  }

  all
}

// Some lanes reach a node for the first time.
type Arrival { node: u32, lanes: u64 }

// Notes the lanes that are new to a node. `before` is what had been seen before this level.
inline fn arrive(
  edit arrivals: List<Arrival>,
  edit seen: [u64],
  node: u32,
  lanes: u64,
  before: ProofOnly<List<u64>>,
) {
  claim node < seen.size and seen == (old seen).with_item_at(node, (old seen)[node] | lanes)
  claim if are_arrivals(old arrivals, before, old seen) { are_arrivals(arrivals, before, seen) }

  new = lanes & ~seen[node]
  proof if are_arrivals(arrivals, before, seen) {
    arrival_is_added(arrivals, before, seen, node, new)
  }

  seen[node] |= new
  if new != 0 { arrivals.push(Arrival { node, lanes: new }) }
}

fn push(links: Adjacency, arrivals: [Arrival], edit seen: [u64]) -> List<Arrival> {
  claim are_arrivals(result, old seen, seen)
  claim if links.has_rows() { is_pushed(links, arrivals, old seen, seen) }

  var next = List<Arrival>()
  for done, arrival in arrivals {
    invariant are_arrivals(next, old seen, seen)

    row = links.row(arrival.node)
    spec before = seen
    for at, arc in row {
      invariant is_given(links, row[..at], arrival.lanes, before, seen)

      arrive(edit next, edit seen, links.target(arc), arrival.lanes, proof_only(old seen))
    }

    proof if links.has_rows() {
      arrival_is_pushed(links, arrivals[..done + 1], old seen, before, seen)
    }
  }

  next
}

fn Batch.record(
  edit self,
  arrivals: [Arrival],
  level: u8,
  before: ProofOnly<List<u64>>,
  after: ProofOnly<List<u64>>,
) {
  claim @lanes.size == old @lanes.size
  claim if (old self).fits(before.size) and are_arrivals(arrivals, before, after) {
    @has_noted(old self, before, after, level)
  }

  for done, Arrival { node, lanes } in arrivals {
    invariant if (old self).fits(before.size) {
      @fits(before.size) and every other in 0..before.size {
        @marks(other) == (old self).marks(other).noted(lanes_at(arrivals[..done], other), level)
      }
    }

    invariant every at in 0..min(64, @lanes.size) {
      @lanes[at].follows((old @lanes)[at], count_arrivals(arrivals[..done], at), level)
    }

    prove arrivals[..done + 1][..done] == arrivals[..done]
    proof noting_twice((old self).marks(node), lanes_at(arrivals[..done], node), lanes, level)
    note(edit @fewest[node], edit @most[node], edit @nearest[node], lanes, level)
    reach_each(edit @lanes, lanes, node, level)
  }
}

// Counts a node in each of the lanes whose bit is in `bits`.
inline fn reach_each(edit lanes: [Lane], bits: u64, node: u32, level: u8) {
  claim every at in 0..min(64, lanes.size) {
    lanes[at].follows((old lanes)[at], Int(has_bit(bits, at)), level)
  }

  var rest = bits
  while rest != 0 {
    invariant every at in 0..64 {
      if has_bit(rest, at) { has_bit(bits, at) }
    }

    invariant every at in 0..min(64, lanes.size) {
      lanes[at].follows((old lanes)[at], Int(has_bit(bits, at) and not has_bit(rest, at)), level)
    }

    lanes[rest.trailing_zeros()].reach(1, node, level)
    rest &= rest - 1
  }
}

inline fn note(edit fewest: u8, edit most: u8, edit nearest: u64, lanes: u64, level: u8) {
  claim Marks { fewest, most, nearest }
    == Marks { fewest: old fewest, most: old most, nearest: old nearest }.noted(lanes, level)

  is_reached = lanes != 0
  is_nearer = is_reached & (level < fewest)
  nearest = (if is_nearer { 0 } else { nearest }) | (if level <= fewest { lanes } else { 0 })
  fewest = if is_nearer { level } else { fewest }
  most = if is_reached { max(most, level) } else { most }
}

// Counts some nodes at a level, of which `highest` is the highest. That one has the fewest links.
inline fn Lane.reach(edit self, count: Int, highest: Int, level: u8) {
  @farthest = if level > @eccentricity { highest } else { max(@farthest, highest) }
  @eccentricity = level
  @total += count * level
}

// For each lane, how many of a part's nodes it has just reached, and the highest of them.
// `left` is how many nodes still lack a lane.
type Tally {
  counts: [Int; batch_size] = [0; batch_size],
  highest: [Int; batch_size] = [0; batch_size],
  left: Int = 0,
}

const pull_size = part_size / 4

// Takes every lane one level further, starting from the nodes that it hasn't reached. Returns
// how many are still left.
fn Batch.pull(
  edit self,
  links: Adjacency,
  seen: [u64],
  edit next: [u64],
  active: u64,
  level: u8,
) -> Int {
  spec is_ready = links.has_rows()
    and (old self).fits(seen.size)
    and old next.size == seen.size
    and seen.size == links.node_count
  claim @lanes.size == old @lanes.size
  claim if is_ready {
    @has_noted(old self, seen, next, level)
      and every node in 0..seen.size { is_gathered(links, seen, active, node, next[node]) }
  }

  claim if is_ready and result == 0 {
    every word in next { word == active }
  }

  var tallies = List.filled(seen.size.ceil_div(pull_size), Tally {})
  edit fewest = @fewest
  edit most = @most
  edit nearest = @nearest
  spec (was_fewest, was_most, was_nearest) = (fewest, most, nearest)
  parallel.each_index(tallies.size, part => {
    invariant if is_ready {
      fewest.size == seen.size
        and most.size == seen.size
        and nearest.size == seen.size
        and every node in 0..seen.size {
          was = marks_in(was_fewest, was_most, was_nearest, node)
          if node < part * pull_size {
            is_gathered(links, seen, active, node, next[node])
              and marks_in(fewest, most, nearest, node)
                == was.noted(next[node] & ~seen[node], level)
          } else {
            marks_in(fewest, most, nearest, node) == was
          }
        }
    }

    invariant if is_ready { are_tallies(tallies, part, seen, next, active) }

    first = part * pull_size
    before = seen.chunk_up_to(part, pull_size)
    edit after = next.chunk_up_to(part, pull_size)
    gather(links, seen, first, edit after, active)
    tallies[part] = tally(before, after, first, active)
    note_all(
      edit fewest.chunk_up_to(part, pull_size),
      edit most.chunk_up_to(part, pull_size),
      edit nearest.chunk_up_to(part, pull_size),
      before,
      after,
      level,
    )
  })

  proof if is_ready { tallies_add_up(tallies, tallies.size, seen, next, active) }
  add_tallies(edit @lanes, tallies, level)
  tallies.sum(found => found.left)
}

fn add_tallies(edit lanes: [Lane], tallies: [Tally], level: u8) {
  claim every at in 0..min(64, lanes.size) {
    lanes[at].follows((old lanes)[at], tallied(tallies, at), level)
  }

  for found in tallies {
    spec before = lanes
    for at in 0..lanes.size {
      invariant every other in 0..min(64, lanes.size) {
        lanes[other].follows(
          before[other],
          if other < at { max(0, found.counts[other]) } else { 0 },
          level,
        )
      }

      if found.counts[at] > 0 { lanes[at].reach(found.counts[at], found.highest[at], level) }
    }
  }
}

// Gives each of a part's nodes the lanes that it or a neighbor has.
fn gather(links: Adjacency, seen: [u64], first: Int, edit after: [u64], active: u64) {
  claim if links.has_rows() {
    every at in 0..after.size { is_gathered(links, seen, active, first + at, after[at]) }
  }

  for at in 0..after.size { after[at] = gather_one(links, seen, first + at, active) }
}

inline fn gather_one(links: Adjacency, seen: [u64], node: Int, active: u64) -> u64 {
  claim if links.has_rows() { is_gathered(links, seen, active, node, result) }

  var lanes = seen[node]
  if lanes == active { return lanes }
  row = links.row(node)
  for done, arc in row {
    invariant every lane in 0..64 {
      has_bit(lanes, lane)
        == (has_lane(seen, node, lane)
          or any earlier in row[..done] { has_lane(seen, earlier >> links.length_bits, lane) })
    }

    lanes |= seen[links.target(arc)]
  }

  proof if links.has_rows() { row_has_its_arcs(links, u32(node)) }
  lanes
}

simd fn note_all(
  edit fewest: [u8],
  edit most: [u8],
  edit nearest: [u64],
  before: [u64],
  after: [u64],
  level: u8,
) {
  require fewest.size == after.size,
    most.size == after.size,
    nearest.size == after.size,
    before.size == after.size
  claim every at in 0..after.size {
    marks_in(fewest, most, nearest, at)
      == marks_in(old fewest, old most, old nearest, at).noted(after[at] & ~before[at], level)
  }

  for at in 0..after.size {
    note(edit fewest[at], edit most[at], edit nearest[at], after[at] & ~before[at], level)
  }
}

const low_bits: u64 = 0x0101_0101_0101_0101

simd fn tally(before: [u64], after: [u64], first: Int, active: u64) -> Tally {
  require before.size == after.size
  claim result.is_of(before, after, 0, after.size, active)

  var found = Tally {}, unplaced = active
  for block in reverse 0..after.size.ceil_div(255) {
    invariant found.is_of(before, after, min(255 * block, after.size), after.size, active)

    (start, end) = (255 * block, min(255 * block + 255, after.size))
    var reached = u64(0), left = 0
    for at in start..end {
      invariant left >= 0
        and if left == 0 {
          every node in start..at { after[node] == active }
        }

      invariant if reached == 0 {
        every lane in 0..64 { count_new(before, after, start, at, lane) == 0 }
      }

      reached |= after[at] & ~before[at]
      left += Int(after[at] != active)
    }

    found.left += left
    if reached == 0 { continue }

    // Each byte of a sum counts one lane, and has room for the block's 255 nodes.
    var sums = [u64(0); 8]
    for at in start..end {
      invariant every lane in 0..64 {
        byte_for(sums, lane) == count_new(before, after, start, at, lane)
          and byte_for(sums, lane) <= at - start
      }

      count_lanes(edit sums, after[at] & ~before[at])
    }

    for lane in 0..batch_size {
      found.counts[lane] += Int((sums[lane % 8] >> (lane / 8 * 8)) & 255)
    }

    for at in reverse start..end {
      if reached & unplaced == 0 { break }
      var lanes = after[at] & ~before[at] & unplaced
      unplaced &= ~lanes
      while lanes != 0 {
        found.highest[lanes.trailing_zeros()] = first + at
        lanes &= lanes - 1
      }
    }
  }

  found
}

inline fn count_lanes(edit sums: [u64; 8], lanes: u64) {
  claim if every lane in 0..64 { byte_for(old sums, lane) < 255 } {
    every lane in 0..64 {
      byte_for(sums, lane) == byte_for(old sums, lane) + Int(has_bit(lanes, lane))
    }
  }

  for bit in 0..8 { sums[bit] = sums[bit] +% ((lanes >> bit) & low_bits) }
  proof if every lane in 0..64 { byte_for(old sums, lane) < 255 } {
    lanes_are_counted(old sums, sums, lanes)
  }
}
