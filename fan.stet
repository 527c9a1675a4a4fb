// Makes 32 searches in the same passes, with one lane of a vector for each, over links of any
// length.
//
// The nodes are put in order of distance from a central one. Shortest paths from anywhere near it
// mostly run the same way, so a pass in that order settles most nodes in all the lanes at once. A
// lane may start from a group of nodes, and then finds the distance from the nearest of them.
part proofs/fan

import masks
import ./adjacency { Adjacency, by_way_of, distance_limits_rise, one_arc_further }
import ./bits { add_if, clear_bit, is_set, set_bit }
import ./search { Search }
import ./sectors { sector_count }

pub const lane_count = 32

// A lane keeps how much farther a node is from its sources than from the central node, plus
// `radius`. That's at most twice the radius, however far away the node is.
pub type Label = [u16; lane_count]

const max_radius = 32_767

// A fan has its own numbers for the nodes. `nodes` gives their positions in the piece, and `ranks`
// goes the other way. Sources have to be within `radius` of the central node.
pub type Fan {
  pub readonly nodes: List<u32>,
  pub readonly ranks: List<u32>,
  pub readonly near_count: Size,  // How many nodes are within the radius.
  radius: u16,
  distances: List<Int>,
  links: Adjacency,
  detours: List<u16>,  // How much each arc adds to a label.
  central: ProofOnly<Int>,
}

// Whether it has the piece's links, in order of their true distances from the central node.
pub spec fn Fan.is_true(self, links: Adjacency) -> Bool {
  links.is_piece()
    and @is_numbering(links.node_count)
    and @has_distances(links)
    and @links.is_copy_of(links, @nodes, @ranks)
    and @has_detours()
}

pub spec fn Fan.is_numbering(self, size: Int) -> Bool {
  @nodes.size == size
    and @ranks.size == size
    and (every rank in 0..size { @nodes[rank] < size and @ranks[@nodes[rank]] == rank })
    and every node in 0..size { @ranks[node] < size and @nodes[@ranks[node]] == node }
}

// The same as `distance`, for any numbers.
pub spec fn Fan.found(self, node: Int, label: Int) -> Int {
  (@distances.get(node) else 0) + label - @radius
}

pub spec fn Fan.found_in(self, labels: [Label], lane: Int, node: Int) -> Int {
  @found(node, label_in(labels, lane, node))
}

pub spec fn label_in(labels: [Label], lane: Int, node: Int) -> Int {
  if 0 <= node < labels.size and 0 <= lane < lane_count { labels[node][lane] } else { 0 }
}

// No node is farther from a group than by way of another node. If the group is one node, these are
// its true distances.
pub spec fn Fan.is_true_lane(
  self,
  links: Adjacency,
  labels: [Label],
  lane: Int,
  group: [Int],
) -> Bool {
  labels.size == @nodes.size
    and (every a in 0..@nodes.size {
      every b in 0..@nodes.size {
        @found_in(labels, lane, b)
          <= @found_in(labels, lane, a) + links.distance(@nodes[a], @nodes[b])
      }
    })
    and if group.size == 1 {
      0 <= group[0] < @nodes.size and every node in 0..@nodes.size {
        @found_in(labels, lane, node) == links.distance(@nodes[group[0]], @nodes[node])
      }
    }
}

// The radius takes in about `near_count` nodes, if the labels have room.
pub fn Fan.new(piece_links: Adjacency, central: Search, near_count: Int) -> Fan {
  spec is_true = piece_links.is_piece() and central.is_true(piece_links)
  claim if is_true { result.is_true(piece_links) }

  (nodes, ranks) = nearest_first(central)
  distances = nodes.map(node => central.distance(node))
  radius = u16(min(max_radius, distances[near_count - 1]))
  links = piece_links.renumbered(nodes, ranks)
  Fan {
    near_count: distances.partition_point(distance => distance <= radius),
    detours: detours_of(links, distances, radius),
    radius,
    nodes,
    ranks,
    distances,
    links,
    central: proof_only(central.source),
  }
}

// Returns the nodes in order of their distances, and where each is in that order.
fn nearest_first(central: Search) -> (List<u32>, List<u32>) {
  spec size = central.size()
  claim result.0.size == size and result.1.size == size
  claim every rank in 0..size { result.0[rank] < size and result.1[result.0[rank]] == rank }
  claim every node in 0..size { result.1[node] < size and result.0[result.1[node]] == node }
  claim every b in 0..size {
    every a in 0..b { central.found(result.0[a]) <= central.found(result.0[b]) }
  }

  var nodes = List.filled_by(central.size(), node => u32(node))
  nodes.sort_by_int(node => central.distance(node))

  var ranks = List.filled(nodes.size, u32(0))
  for rank, node in nodes { ranks[node] = u32(rank) }

  (nodes, ranks)
}

fn detours_of(links: Adjacency, distances: [Int], radius: u16) -> List<u16> {
  spec is_ordered = links.starts.size == distances.size + 1
    and every node in 0..distances.size { links.starts[node] <= links.starts[node + 1] }
  claim result.size == links.arcs.size
  claim if is_ordered {
    every node in 0..distances.size {
      are_detours(links, distances, radius, result, node, links.arcs.size)
    }
  }

  var detours = List.filled(links.arcs.size, u16(0))
  for node, distance in distances {
    invariant if is_ordered {
      every done in 0..node {
        links.starts[done + 1] <= links.starts[node]
          and are_detours(links, distances, radius, detours, done, links.arcs.size)
      }
    }

    for at in links.starts[node]..links.starts[node + 1] {
      invariant detours.size == links.arcs.size
        and are_detours(links, distances, radius, detours, node, at)

      // An arc that adds twice the radius can't improve a label, and nor can any that adds more.
      detour = distance + links.length_at(at) - distances[links.target(links.arcs[at])]
      detours[at] = u16(min(detour, 2 * Int(radius)))
    }
  }

  detours
}

// Searches from each group of nodes, which are given by the fan's numbers, and returns the labels.
pub fn Fan.search(self, groups: [List<Int>], effort: Int = lane_count) -> List<Label> {
  require groups.size <= lane_count
  claim result.size == @nodes.size and Fan.start_lane.calls.size == groups.size
  claim if every distance in @distances { distance >= 0 } { @are_capped(result) }
  claim every links: Adjacency {
    if @is_true(links) {
      every lane in 0..groups.size { @is_true_lane(links, result, lane, groups[lane]) }
    }
  }

  var labels = List.filled(@nodes.size, [2 * @radius; lane_count])
  var waiting = List.filled(@nodes.size.ceil_div(64), u64(0))
  for lane, group in groups {
    invariant @is_started(labels, waiting, groups[..lane]) and Fan.start_lane.calls.size == lane

    @start_lane(edit labels, edit waiting, lane, group)
  }

  spec first = labels
  if not @settle(edit labels, edit waiting, effort * @detours.size) {
    for lane in 0..groups.size {
      invariant @follows(first, labels)
        and if @has_own_rows() {
          every done in 0..lane { @is_settled(labels, done) }
        }

      spec before = labels
      @settle_lane(edit labels, lane)
      proof following_twice(self, first, before, labels)
    }
  }

  prove every links: Adjacency {
    every lane in 0..groups.size {
      if @is_true(links) { @is_true_lane(links, labels, lane, groups[lane]) }
    }
  } by {
    settled_lane_is_true(self, links, first, labels, lane, groups[lane])
  }

  labels
}

// Starts one search.
inline fn Fan.start_lane(self, edit labels: [Label], edit waiting: [u64], lane: Int, group: [Int]) {
  claim @starts_lane(old labels, old waiting, labels, waiting, lane, group)

  for node in group {
    labels[node][lane] = u16(@radius - @distances[node])
    set_bit(edit waiting, node)
  }
}

// The distance to a node from the nearest of a lane's sources, given the node's label.
pub inline fn Fan.distance(self, node: Int, label: u16) -> Int {
  claim result == @found(node, label)

  @distances[node] + label - @radius
}

// Returns each lane's greatest distance.
pub fn Fan.eccentricities(self, labels: [Label]) -> List<Int> {
  claim result.size == lane_count
  claim if @is_sorted() and labels.size == @nodes.size and @are_capped(labels) {
    every lane in 0..lane_count { @is_greatest(labels, lane, result[lane]) }
  }

  // No node that's nearer than this to the central one can be the farthest.
  start = @distances[@nodes.size - 1] - 2 * Int(@radius)
  far = @distances.partition_point(distance => distance < start)
  greatest = greatest_sums(labels[far..], @distances[far..], start)

  greatest.map(sum => start + sum - @radius)
}

// Returns each lane's sum of distances to the nodes of each sector. If `sector_of` is empty, all
// the nodes are in the first.
pub simd fn Fan.sums(self, labels: [Label], sector_of: [u8]) -> List<[Int; sector_count]> {
  require sector_of.is_empty() or sector_of.size == @nodes.size
  require (sector_of.max() else 0) < sector_count
  claim result.size == lane_count and every lane in 0..lane_count {
    every sector in 0..sector_count {
      result[lane][sector] == @sum_in(labels, sector_of, lane, sector, labels.size)
    }
  }

  var sums = List.filled(lane_count, [0; sector_count])
  for block in 0..labels.size.ceil_div(block_size) {
    invariant sums.size == lane_count and every lane in 0..lane_count {
      every sector in 0..sector_count {
        sums[lane][sector]
          == @sum_in(labels, sector_of, lane, sector, min(labels.size, block * block_size))
      }
    }

    start = block * block_size
    var label_sums = [[u32(0); lane_count]; sector_count], shared = [0; sector_count]
    for node in start..min(labels.size, start + block_size) {
      invariant every lane in 0..lane_count {
        every sector in 0..sector_count {
          label_sums[sector][lane] <= 65_535 * (node - start)
            and sums[lane][sector] + shared[sector] + label_sums[sector][lane]
              == @sum_in(labels, sector_of, lane, sector, node)
        }
      }

      sector = if sector_of.is_empty() { 0 } else { sector_of[@nodes[node]] }
      shared[sector] += @distances[node] - @radius
      label_sums[sector] = plus_label(label_sums[sector], labels[node])
    }

    add_sums(edit sums, shared, label_sums)
  }

  sums
}

// The labels of this many nodes add up to less than 2^32.
const block_size = 1 << 16

inline fn plus_label(sums: [u32; lane_count], label: Label) -> [u32; lane_count] {
  claim every lane in 0..lane_count { result[lane] == sums[lane] +% u32(label[lane]) }

  var after = sums
  for lane in 0..lane_count { after[lane] = after[lane] +% u32(label[lane]) }
  after
}

inline fn add_sums(
  edit sums: [[Int; sector_count]],
  shared: [Int; sector_count],
  label_sums: [[u32; lane_count]; sector_count],
) {
  claim every lane in 0..min(lane_count, sums.size) {
    every sector in 0..sector_count {
      sums[lane][sector] == (old sums)[lane][sector] + shared[sector] + label_sums[sector][lane]
    }
  }

  for lane, edit by_sector in sums {
    for sector in 0..sector_count {
      by_sector[sector] += shared[sector] + label_sums[sector][lane]
    }
  }
}

// Returns a low bound on a node's total, from each lane's. A node's distance to any other is at
// least the lane's distance to that one, less the lane's distance to itself.
pub inline fn Fan.least_total(self, node: Int, label: Label, totals: [Int]) -> Int {
  claim result == 0 or any lane in 0..min(lane_count, totals.size) {
    result == totals[lane] - @nodes.size * @found(node, label[lane])
  }

  var least = 0
  for lane, total in totals {
    least = max(least, total - @nodes.size * @distance(node, label[lane]))
  }

  least
}

// The passes reach this many more nodes each time that those before them have settled.
const window = 2048

// Passes back and forth until no label can improve. Returns false if it gives up after following
// `limit` arcs, which takes paths that double back again and again.
fn Fan.settle(self, edit labels: [Label], edit waiting: [u64], limit: Int) -> Bool {
  spec is_ready = @is_under_way(old labels, old waiting, -1)
  claim @follows(old labels, labels)
  claim if is_ready and result {
    every lane in 0..lane_count { @is_settled(labels, lane) }
  }

  var followed = @pass(edit labels, edit waiting, 0, waiting.size, false), end = 0
  while end < waiting.size {
    invariant @follows(old labels, labels) and if is_ready { @is_under_way(labels, waiting, -1) }
    invariant 0 <= end <= waiting.size and every word in waiting[..end] { word == 0 }

    end = min(waiting.size, end + window / 64)
    var is_outward = true
    while waiting[..end].find_where(word => word != 0) is some(start) {
      if followed >= limit { return false }
      followed += end / 8
        + @pass(edit labels, edit waiting, if is_outward { start } else { 0 }, end, is_outward)
      is_outward = not is_outward
    }
  }

  true
}

// Follows the arcs of the waiting nodes in some words of `waiting`, and returns how many those
// were.
simd fn Fan.pass(
  self,
  edit labels: [Label],
  edit waiting: [u64],
  start: Int,
  end: Int,
  is_outward: Bool,
) -> Int {
  spec is_ready = @is_under_way(old labels, old waiting, -1)
  claim @follows(old labels, labels) and if is_ready { @is_under_way(labels, waiting, -1) }

  var followed = 0
  (starts, arcs, detours, length_bits) =
    (@links.starts[..], @links.arcs[..], @detours[..], @links.length_bits)
  for step in start..end {
    invariant @follows(old labels, labels) and if is_ready { @is_under_way(labels, waiting, -1) }

    word = if is_outward { step } else { start + end - 1 - step }
    var ahead = ~u64(0)
    while waiting[word] & ahead != 0 {
      bits = waiting[word] & ahead
      bit = if is_outward { bits.trailing_zeros() } else { bits.bit_width() - 1 }
      ahead = if is_outward { ~u64(1) <<% bit } else { (u64(1) << bit) - 1 }
      node = 64 * word + bit
      clear_bit(edit waiting, node)
      label = labels[node]
      for at in starts[node]..starts[node + 1] {
        invariant @follows(old labels, labels) and @is_following(labels, node, label, at)
        invariant if is_ready { @is_under_way(labels, waiting, node) }

        next = Int(arcs[at] >> length_bits)
        spec (before, was_waiting) = (labels, waiting)
        add_if(edit waiting, next, improve(edit labels[next], label, detours[at]))
        proof arc_is_followed(
          self,
          old labels,
          before,
          was_waiting,
          labels,
          waiting,
          node,
          label,
          at,
        )
      }

      followed += starts[node + 1] - starts[node]
    }
  }

  followed
}

// Returns whether any lane improved.
inline fn improve(edit label: Label, from: Label, detour: u16) -> Bool {
  claim every lane in 0..lane_count { label[lane] == min((old label)[lane], from[lane] + detour) }
  claim result or every lane in 0..lane_count { label[lane] == (old label)[lane] }

  before = label
  var after = before
  for lane in 0..lane_count {
    after[lane] = min(before[lane], from[lane].saturating_add(detour))
  }

  label = after
  masks.bitmask_x32(lane => after[lane] == before[lane]) != u32.max_value()
}

// Finishes one lane by Dijkstra's algorithm, from whatever labels it has.
fn Fan.settle_lane(self, edit labels: [Label], lane: Int) {
  claim @follows(old labels, labels) and has_only_changed(old labels, labels, lane)
  claim if @has_own_rows() and labels.size == @nodes.size { @is_settled(labels, lane) }

  var arrivals = Heap<(u16, Int)>()
  for node, label in labels {
    invariant every done in 0..node { is_queued(labels, lane, arrivals.items(), done) }
    invariant are_no_lower(labels, lane, arrivals.items())

    arrivals.push((label[lane], node), (a, b) => a < b)
  }

  while arrivals.pop((a, b) => a < b) is some((label, node)) {
    invariant @follows(old labels, labels)
      and has_only_changed(old labels, labels, lane)
      and @is_draining(labels, lane, arrivals.items(), -1)

    if label > labels[node][lane] { continue }
    for at in @links.starts[node]..@links.starts[node + 1] {
      invariant @follows(old labels, labels)
        and has_only_changed(old labels, labels, lane)
        and @is_draining(labels, lane, arrivals.items(), node)
      invariant label_in(labels, lane, node) == label
        and every done in @links.starts[node]..at { @is_relaxed_from(labels, lane, label, done) }

      (next, found) = (Int(@links.target(@links.arcs[at])), label.saturating_add(@detours[at]))
      if found < labels[next][lane] {
        spec before = labels
        labels[next][lane] = found
        arrivals.push((found, next), (a, b) => a < b)
        proof one_step_follows(self, old labels, before, labels, node, at)
      }
    }
  }
}

// Returns each lane's greatest sum of a label and how far its node is beyond `start`.
simd fn greatest_sums(labels: [Label], distances: [Int], start: Int) -> [u32; lane_count] {
  claim every lane in 0..lane_count {
    is_greatest_sum(labels, distances, start, lane, labels.size, result[lane])
  }

  var greatest = [u32(0); lane_count]
  for node, label in labels {
    beyond = u32(u16(distances[node] - start))
    for lane in 0..lane_count {
      greatest[lane] = max(greatest[lane], u32(label[lane]) + beyond)
    }
  }

  greatest
}
