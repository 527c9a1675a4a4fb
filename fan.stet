// Makes 32 searches in the same passes, with one lane of a vector for each, over links of any
// length.
//
// The nodes are put in order of distance from a central one. Shortest paths from anywhere near it
// mostly run the same way, so a pass in that order settles most nodes in all the lanes at once. A
// lane may start from a group of nodes, and then finds the distance from the nearest of them.
part proofs/fan

import masks
import ./adjacency { Adjacency, by_way_of, distance_limits_rise, one_arc_further }
import ./bits { add_if, clear_bit, is_set, set_bit }
import ./search { Search }
import ./sectors { sector_count }
import ./widths { Long, Width, Word, Words }

pub const lane_count = 32

// A lane keeps how much farther a node is from its sources than from the central node, plus
// `radius`. That's at most twice the radius, however far away the node is.
pub type Label<W> = [W; lane_count]

// A fan has its own numbers for the nodes. `nodes` gives their positions in the piece, and
// `numbers` goes the other way. Sources have to be within `radius` of the central node.
pub type Fan {
  pub readonly nodes: List<u32>,
  pub readonly numbers: List<u32>,
  pub readonly near_count: Size,  // How many nodes are within the radius.
  pub readonly width: Width,      // What its labels need.
  radius: Long,
  distances: List<Int>,
  links: Adjacency,
  detours: Words,  // How much each arc adds to a label.
  central: ProofOnly<Int>,
}

// Whether it has the piece's links, in order of their true distances from the central node.
pub spec fn Fan.is_true(self, links: Adjacency) -> Bool {
  links.is_piece()
    and @is_numbering(links.node_count)
    and @has_distances(links)
    and @links.is_copy_of(links, @nodes, @numbers)
    and @has_detours()
}

pub spec fn Fan.is_numbering(self, size: Int) -> Bool {
  @nodes.size == size
    and @numbers.size == size
    and (every number in 0..size { @nodes[number] < size and @numbers[@nodes[number]] == number })
    and every node in 0..size { @numbers[node] < size and @nodes[@numbers[node]] == node }
}

// The same as `distance`, for any numbers.
pub spec fn Fan.found(self, node: Int, label: Int) -> Int {
  (@distances.get(node) else 0) + label - @radius
}

pub spec fn Fan.found_in<W: Word>(self, labels: [Label<W>], lane: Int, node: Int) -> Int {
  @found(node, label_in(labels, lane, node))
}

pub spec fn label_in<W: Word>(labels: [Label<W>], lane: Int, node: Int) -> Int {
  if 0 <= node < labels.size and 0 <= lane < lane_count { labels[node][lane].int() } else { 0 }
}

// No node is farther from a group than by way of another node. If the group is one node, these are
// its true distances.
pub spec fn Fan.is_true_lane<W: Word>(
  self,
  links: Adjacency,
  labels: [Label<W>],
  lane: Int,
  group: [Int],
) -> Bool {
  labels.size == @nodes.size
    and (every a in 0..@nodes.size {
      every b in 0..@nodes.size {
        @found_in(labels, lane, b)
          <= @found_in(labels, lane, a) + links.distance(@nodes[a], @nodes[b])
      }
    })
    and if group.size == 1 {
      0 <= group[0] < @nodes.size and every node in 0..@nodes.size {
        @found_in(labels, lane, node) == links.distance(@nodes[group[0]], @nodes[node])
      }
    }
}

// The radius takes in about `near_count` nodes. But narrow labels are quicker, so they're never
// widened for the sake of nodes that are over `reach` from the central one.
pub fn Fan.new(piece_links: Adjacency, central: Search, near_count: Int, reach: Int) -> Fan {
  spec is_true = piece_links.is_piece() and central.is_true(piece_links)
  claim if is_true { result.is_true(piece_links) }

  (nodes, numbers) = nearest_first(central)
  distances = nodes.map(node => central.distance(node))
  width = Width.holding(2 * min(reach, distances[near_count - 1]))
  radius = min(width.max_value / 2, distances[near_count - 1])
  links = piece_links.renumbered(nodes, numbers)
  Fan {
    near_count: distances.partition_point(distance => distance <= radius),
    detours: match width {
      :bits16 => :bits16(detours_of<u16>(links, distances, radius))
      :bits32 => :bits32(detours_of<u32>(links, distances, radius))
      :bits64 => :bits64(detours_of<Long>(links, distances, radius))
    },
    width,
    radius,
    nodes,
    numbers,
    distances,
    links,
    central: proof_only(central.source),
  }
}

// Returns the nodes in order of their distances, and where each is in that order.
fn nearest_first(central: Search) -> (List<u32>, List<u32>) {
  spec size = central.size()
  claim result.0.size == size and result.1.size == size
  claim every number in 0..size {
    result.0[number] < size and result.1[result.0[number]] == number
  }

  claim every node in 0..size { result.1[node] < size and result.0[result.1[node]] == node }
  claim every b in 0..size {
    every a in 0..b { central.found(result.0[a]) <= central.found(result.0[b]) }
  }

  var nodes = List.filled_by(central.size(), node => u32(node))
  nodes.sort_by_int(node => central.distance(node))

  var numbers = List.filled(nodes.size, u32(0))
  for number, node in nodes { numbers[node] = u32(number) }

  (nodes, numbers)
}

fn detours_of<W: Word>(links: Adjacency, distances: [Int], radius: Int) -> List<W> {
  spec is_ordered = links.starts.size == distances.size + 1
    and every node in 0..distances.size { links.starts[node] <= links.starts[node + 1] }
  claim result.size == links.arcs.size
  claim if is_ordered {
    every node in 0..distances.size {
      are_detours(links, distances, radius, result, node, links.arcs.size)
    }
  }

  var detours = List.filled(links.arcs.size, W.from_int(0))
  for node, distance in distances {
    invariant if is_ordered {
      every done in 0..node {
        links.starts[done + 1] <= links.starts[node]
          and are_detours(links, distances, radius, detours, done, links.arcs.size)
      }
    }

    for at in links.starts[node]..links.starts[node + 1] {
      invariant detours.size == links.arcs.size
        and are_detours(links, distances, radius, detours, node, at)

      // An arc that adds twice the radius can't improve a label, and nor can any that adds more.
      detour = distance + links.length_at(at) - distances[links.target(links.arcs[at])]
      detours[at] = W.from_int(min(detour, 2 * radius))
    }
  }

  detours
}

// Searches from each group of nodes, which are given by the fan's numbers, and returns the labels.
// W has to be of the fan's width.
pub fn Fan.search<W: Word>(self, groups: [List<Int>], effort: Int = max_passes) -> List<Label<W>> {
  require groups.size <= lane_count
  claim result.size == @nodes.size and Fan.start_lane.calls.size == groups.size
  claim if every distance in @distances { distance >= 0 } { @are_capped(result) }
  claim every links: Adjacency {
    if @is_true(links) {
      every lane in 0..groups.size { @is_true_lane(links, result, lane, groups[lane]) }
    }
  }

  var labels = List.filled(@nodes.size, [W.from_int(2 * @radius); lane_count])
  var waiting = List.filled(@nodes.size.ceil_div(64), u64(0))
  for lane, group in groups {
    invariant @is_started(labels, waiting, groups[..lane]) and Fan.start_lane.calls.size == lane

    @start_lane(edit labels, edit waiting, lane, group)
  }

  spec first = labels
  if not @settle(edit labels, edit waiting, effort * @detours.size()) {
    for lane in 0..groups.size {
      invariant @follows(first, labels)
        and if @has_own_rows() {
          every done in 0..lane { @is_settled(labels, done) }
        }

      spec before = labels
      @settle_lane(edit labels, lane)
      proof following_twice(self, first, before, labels)
    }
  }

  prove every links: Adjacency {
    every lane in 0..groups.size {
      if @is_true(links) { @is_true_lane(links, labels, lane, groups[lane]) }
    }
  } by {
    settled_lane_is_true(self, links, first, labels, lane, groups[lane])
  }

  labels
}

// Starts one search.
inline fn Fan.start_lane<W: Word>(
  self,
  edit labels: [Label<W>],
  edit waiting: [u64],
  lane: Int,
  group: [Int],
) {
  claim @starts_lane(old labels, old waiting, labels, waiting, lane, group)

  for node in group {
    labels[node][lane] = W.from_int(@radius - @distances[node])
    set_bit(edit waiting, node)
  }
}

// The distance to a node from the nearest of a lane's sources, given the node's label.
pub inline fn Fan.distance(self, node: Int, label: Int) -> Int {
  claim result == @found(node, label)

  @distances[node] + (label - @radius)
}

// Returns each lane's greatest distance.
pub fn Fan.eccentricities<W: Word>(self, labels: [Label<W>]) -> List<Int> {
  claim result.size == lane_count
  claim if @is_sorted() and labels.size == @nodes.size and @are_capped(labels) {
    every lane in 0..lane_count { @is_greatest(labels, lane, result[lane]) }
  }

  // No node that's nearer than this to the central one can be the farthest.
  last = @distances[@nodes.size - 1]
  far = @distances.partition_point(distance => distance < last - 2 * @radius)
  greatest = greatest_labels(labels[far..], @distances[far..], last)

  greatest.map(label => last + label.int() - @radius)
}

// Returns each lane's sum of distances to the nodes of each sector. If `sector_of` is empty, all
// the nodes are in the first.
pub simd fn Fan.sums<W: Word>(
  self,
  labels: [Label<W>],
  sector_of: [u8],
) -> List<[Int; sector_count]> {
  require sector_of.is_empty() or sector_of.size == @nodes.size
  require (sector_of.max() else 0) < sector_count
  claim result.size == lane_count and every lane in 0..lane_count {
    every sector in 0..sector_count {
      result[lane][sector] == @sum_in(labels, sector_of, lane, sector, labels.size)
    }
  }

  var label_sums = [[0; lane_count]; sector_count], shared = [0; sector_count]
  for node, label in labels {
    invariant every lane in 0..lane_count {
      every sector in 0..sector_count {
        shared[sector] + label_sums[sector][lane] == @sum_in(labels, sector_of, lane, sector, node)
      }
    }

    sector = if sector_of.is_empty() { 0 } else { sector_of[@nodes[node]] }
    shared[sector] += @distances[node] - @radius
    label_sums[sector] = plus_label(label_sums[sector], label)
  }

  List.filled_by(lane_count, lane => {
    var sums = shared
    for sector in 0..sector_count { sums[sector] += label_sums[sector][lane] }
    sums
  })
}

inline fn plus_label<W: Word>(sums: [Int; lane_count], label: Label<W>) -> [Int; lane_count] {
  claim every lane in 0..lane_count { result[lane] == sums[lane] + label[lane].int() }

  var after = sums
  for lane in 0..lane_count { after[lane] += label[lane].int() }
  after
}

// Returns a low bound on a node's total, from each lane's. A node's distance to any other is at
// least the lane's distance to that one, less the lane's distance to itself.
pub inline fn Fan.least_total<W: Word>(self, node: Int, label: Label<W>, totals: [Int]) -> Int {
  claim result == 0 or any lane in 0..min(lane_count, totals.size) {
    result == totals[lane] - @nodes.size * @found(node, label[lane].int())
  }

  var least = 0
  shared = @distance(node, 0)
  for lane, total in totals {
    least = max(least, total - @nodes.size * (shared + label[lane].int()))
  }

  least
}

// The passes reach a window more of the nodes each time that those before them have settled. Each
// pass looks over all that they've reached, so a larger piece has wider windows, and not more.
const min_window = 2048
const max_windows = 256

// Finishing a lane by itself takes as long as about ten passes, so it's a last resort.
const max_passes = 8 * lane_count

// Passes back and forth until no label can improve. Returns false if it gives up after following
// `limit` arcs, which takes paths that double back again and again.
fn Fan.settle<W: Word>(self, edit labels: [Label<W>], edit waiting: [u64], limit: Int) -> Bool {
  spec is_ready = @is_under_way(old labels, old waiting, -1)
  claim @follows(old labels, labels)
  claim if is_ready and result {
    every lane in 0..lane_count { @is_settled(labels, lane) }
  }

  // Within a small radius, as a deep piece has, paths run every way. So the nodes up to the last
  // source are settled together, or each window that had one would unsettle all those before it.
  is_narrow = @near_count <= @nodes.size / 8
  first_end = waiting.find_last_where(word => is_narrow and word != 0) else 0
  window = max(min_window / 64, waiting.size / max_windows)
  var followed = @pass(edit labels, edit waiting, 0, waiting.size, false), end = 0
  while end < waiting.size {
    invariant @follows(old labels, labels) and if is_ready { @is_under_way(labels, waiting, -1) }
    invariant 0 <= end <= waiting.size and every word in waiting[..end] { word == 0 }

    end = min(waiting.size, max(end, first_end) + window)
    var is_outward = true
    while waiting[..end].find_where(word => word != 0) is some(start) {
      if followed >= limit { return false }
      followed += end / 8
        + @pass(edit labels, edit waiting, if is_outward { start } else { 0 }, end, is_outward)
      is_outward = not is_outward
    }
  }

  true
}

// Follows the arcs of the waiting nodes in some words of `waiting`, and returns how many those
// were.
simd fn Fan.pass<W: Word>(
  self,
  edit labels: [Label<W>],
  edit waiting: [u64],
  start: Int,
  end: Int,
  is_outward: Bool,
) -> Int {
  spec is_ready = @is_under_way(old labels, old waiting, -1)
  claim @follows(old labels, labels) and if is_ready { @is_under_way(labels, waiting, -1) }

  var followed = 0
  (starts, arcs, detours, length_bits) =
    (@links.starts[..], @links.arcs[..], W.unpacked(@detours), @links.length_bits)
  for step in start..end {
    invariant @follows(old labels, labels) and if is_ready { @is_under_way(labels, waiting, -1) }

    word = if is_outward { step } else { start + end - 1 - step }
    var ahead = ~u64(0)
    while waiting[word] & ahead != 0 {
      bits = waiting[word] & ahead
      bit = if is_outward { bits.trailing_zeros() } else { bits.bit_width() - 1 }
      ahead = if is_outward { ~u64(1) <<% bit } else { (u64(1) << bit) - 1 }
      node = 64 * word + bit
      clear_bit(edit waiting, node)
      label = labels[node]
      for at in starts[node]..starts[node + 1] {
        invariant @follows(old labels, labels) and @is_following(labels, node, label, at)
        invariant if is_ready { @is_under_way(labels, waiting, node) }

        next = Int(arcs[at] >> length_bits)
        spec (before, was_waiting) = (labels, waiting)
        add_if(edit waiting, next, improve(edit labels[next], label, detours[at]))
        proof arc_is_followed(
          self,
          old labels,
          before,
          was_waiting,
          labels,
          waiting,
          node,
          label,
          at,
        )
      }

      followed += starts[node + 1] - starts[node]
    }
  }

  followed
}

// Returns whether any lane improved.
inline fn improve<W: Word>(edit label: Label<W>, from: Label<W>, detour: W) -> Bool {
  claim every lane in 0..lane_count {
    label[lane].int() == min((old label)[lane].int(), from[lane].int() + detour.int())
  }

  claim result or every lane in 0..lane_count { label[lane] == (old label)[lane] }

  before = label
  var after = before
  for lane in 0..lane_count { after[lane] = min(before[lane], from[lane].plus(detour)) }

  label = after
  masks.bitmask_x32(lane => after[lane] == before[lane]) != u32.max_value()
}

// Finishes one lane by Dijkstra's algorithm, from whatever labels it has.
fn Fan.settle_lane<W: Word>(self, edit labels: [Label<W>], lane: Int) {
  claim @follows(old labels, labels) and has_only_changed(old labels, labels, lane)
  claim if @has_own_rows() and labels.size == @nodes.size { @is_settled(labels, lane) }

  var arrivals = Heap<(W, Int)>()
  for node, label in labels {
    invariant every done in 0..node { is_queued(labels, lane, arrivals.items(), done) }
    invariant are_no_lower(labels, lane, arrivals.items())

    arrivals.push((label[lane], node), (a, b) => a < b)
  }

  while arrivals.pop((a, b) => a < b) is some((label, node)) {
    invariant @follows(old labels, labels)
      and has_only_changed(old labels, labels, lane)
      and @is_draining(labels, lane, arrivals.items(), -1)

    if label > labels[node][lane] { continue }
    for at in @links.starts[node]..@links.starts[node + 1] {
      invariant @follows(old labels, labels)
        and has_only_changed(old labels, labels, lane)
        and @is_draining(labels, lane, arrivals.items(), node)
      invariant label_in(labels, lane, node) == label.int()
        and every done in @links.starts[node]..at {
          @is_relaxed_from(labels, lane, label.int(), done)
        }

      next = Int(@links.target(@links.arcs[at]))
      found = label.plus(W.unpacked(@detours)[at])
      if found < labels[next][lane] {
        spec before = labels
        labels[next][lane] = found
        arrivals.push((found, next), (a, b) => a < b)
        proof one_step_follows(self, old labels, before, labels, node, at)
      }
    }
  }
}

// Returns the label that a node at the distance `last` would need, to be as far from each lane's
// sources as the farthest of these nodes.
simd fn greatest_labels<W: Word>(labels: [Label<W>], distances: [Int], last: Int) -> Label<W> {
  claim every lane in 0..lane_count {
    is_greatest_label(labels, distances, last, lane, labels.size, result[lane].int())
  }

  var greatest = [W.from_int(0); lane_count]
  for node, label in labels {
    nearer = W.from_int(last - distances[node])
    for lane in 0..lane_count {
      greatest[lane] = max(greatest[lane], label[lane].minus(nearer))
    }
  }

  greatest
}
