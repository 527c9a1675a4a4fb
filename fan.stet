// Makes 32 searches in the same passes, with one lane of a vector for each, over links of any
// length.
//
// The nodes are put in order of distance from a central one. Shortest paths from anywhere near it
// mostly run the same way, so a pass in that order settles most nodes in all the lanes at once. A
// lane may start from a group of nodes, and then finds the distance from the nearest of them.
import masks
import ./adjacency { Adjacency }
import ./search { Search }
import ./sectors { sector_count }

pub const lane_count = 32

// A lane keeps how much farther a node is from its sources than from the central node, plus
// `radius`. That's at most twice the radius, however far away the node is.
pub type Label = [u16; lane_count]

const max_radius = 32_767

// A fan has its own numbers for the nodes. `nodes` gives their positions in the piece, and `ranks`
// goes the other way. Sources have to be within `radius` of the central node.
pub type Fan {
  pub readonly nodes: List<u32>,
  pub readonly ranks: List<u32>,
  pub readonly near_count: Size,  // How many nodes are within the radius.
  radius: u16,
  distances: List<Int>,
  links: Adjacency,
  detours: List<u16>,  // How much each arc adds to a label.
}

// The radius takes in about `near_count` nodes, if the labels have room.
pub fn Fan.new(piece_links: Adjacency, central: Search, near_count: Int) -> Fan {
  var nodes = List.filled_by(central.size(), node => u32(node))
  nodes.sort_by_int(node => central.distance(node))
  var ranks = List.filled(nodes.size, u32(0))
  for rank, node in nodes { ranks[node] = u32(rank) }
  distances = nodes.map(node => central.distance(node))
  radius = min(max_radius, distances[near_count - 1])

  links = piece_links.renumbered(nodes, ranks)
  var detours = List.filled(links.arcs.size, u16(0))
  for node, distance in distances {
    for at in links.starts[node]..links.starts[node + 1] {
      // An arc that adds twice the radius can't improve a label, and nor can any that adds more.
      detour = distance + links.length_at(at) - distances[links.target(links.arcs[at])]
      detours[at] = u16(min(detour, 2 * radius))
    }
  }

  Fan {
    near_count: distances.partition_point(distance => distance <= radius),
    radius: u16(radius),
    nodes,
    ranks,
    distances,
    links,
    detours,
  }
}

// Searches from each group of nodes, which are given by the fan's numbers, and returns the labels.
pub fn Fan.search(self, groups: [List<Int>], effort: Int = lane_count) -> List<Label> {
  require groups.size <= lane_count

  var labels = List.filled(@nodes.size, [2 * @radius; lane_count])
  var waiting = List.filled(@nodes.size.ceil_div(64), u64(0))
  for lane, group in groups {
    for node in group {
      labels[node][lane] = u16(@radius - @distances[node])
      waiting[node >> 6] |= u64(1) << (node & 63)
    }
  }

  if not @settle(edit labels, edit waiting, effort * @detours.size) {
    for lane in 0..groups.size { @settle_lane(edit labels, lane) }
  }

  labels
}

// The distance to a node from the nearest of a lane's sources, given the node's label.
pub inline fn Fan.distance(self, node: Int, label: u16) -> Int {
  @distances[node] + label - @radius
}

// Returns each lane's greatest distance.
pub fn Fan.eccentricities(self, labels: [Label]) -> List<Int> {
  // No node that's nearer than this to the central one can be the farthest.
  start = @distances[@nodes.size - 1] - 2 * Int(@radius)
  far = @distances.partition_point(distance => distance < start)
  greatest_sums(labels[far..], @distances[far..], start).map(sum => start + sum - @radius)
}

// Returns each lane's sum of distances to the nodes of each sector.
pub simd fn Fan.sums(self, labels: [Label], sector_of: fn(u32) -> u8) -> List<[Int; sector_count]> {
  var sums = List.filled(lane_count, [0; sector_count])
  for start in 0..labels.size by 1 << 16 {
    // The labels of this many nodes add up to less than 2^32.
    var label_sums = [[u32(0); lane_count]; sector_count], shared = [0; sector_count]
    for node in start..min(labels.size, start + (1 << 16)) {
      sector = sector_of(@nodes[node])
      shared[sector] += @distances[node] - @radius
      label = labels[node]
      var row = label_sums[sector]
      for lane in 0..lane_count { row[lane] = row[lane] +% u32(label[lane]) }
      label_sums[sector] = row
    }

    for lane, edit by_sector in sums {
      for sector in 0..sector_count {
        by_sector[sector] += shared[sector] + label_sums[sector][lane]
      }
    }
  }

  sums
}

// Returns a low bound on a node's total, from each lane's. A node's distance to any other is at
// least the lane's distance to that one, less the lane's distance to itself.
pub inline fn Fan.least_total(self, node: Int, label: Label, totals: [Int]) -> Int {
  var least = 0
  for lane, total in totals {
    least = max(least, total - @nodes.size * @distance(node, label[lane]))
  }

  least
}

// The passes reach this many more nodes each time that those before them have settled.
const window = 2048

// Passes back and forth until no label can improve. Returns false if it gives up after following
// `limit` arcs, which takes paths that double back again and again.
fn Fan.settle(self, edit labels: [Label], edit waiting: [u64], limit: Int) -> Bool {
  var followed = @pass(edit labels, edit waiting, 0, waiting.size, false), end = 0
  while end < waiting.size {
    end = min(waiting.size, end + window / 64)
    var is_outward = true
    while waiting[..end].find_where(word => word != 0) is some(start) {
      if followed >= limit { return false }
      followed += end / 8
        + @pass(edit labels, edit waiting, if is_outward { start } else { 0 }, end, is_outward)
      is_outward = not is_outward
    }
  }

  true
}

// Follows the arcs of the waiting nodes in some words of `waiting`, and returns how many those
// were.
simd fn Fan.pass(
  self,
  edit labels: [Label],
  edit waiting: [u64],
  start: Int,
  end: Int,
  is_outward: Bool,
) -> Int {
  var followed = 0
  (starts, arcs, detours, length_bits) =
    (@links.starts[..], @links.arcs[..], @detours[..], @links.length_bits)
  for step in start..end {
    word = if is_outward { step } else { start + end - 1 - step }
    var ahead = ~u64(0)
    while waiting[word] & ahead != 0 {
      bits = waiting[word] & ahead
      bit = if is_outward { bits.trailing_zeros() } else { bits.bit_width() - 1 }
      ahead = if is_outward { ~u64(1) <<% bit } else { (u64(1) << bit) - 1 }
      waiting[word] &= ~(u64(1) << bit)

      node = 64 * word + bit
      label = labels[node]
      for at in starts[node]..starts[node + 1] {
        next = Int(arcs[at] >> length_bits)
        waiting[next >> 6] |= u64(improve(edit labels[next], label, detours[at])) << (next & 63)
      }

      followed += starts[node + 1] - starts[node]
    }
  }

  followed
}

// Returns whether any lane improved.
inline fn improve(edit label: Label, from: Label, detour: u16) -> Bool {
  before = label
  var after = before
  for lane in 0..lane_count {
    after[lane] = min(before[lane], from[lane].saturating_add(detour))
  }

  label = after
  masks.bitmask_x32(lane => after[lane] == before[lane]) != u32.max_value()
}

// Finishes one lane by Dijkstra's algorithm, from whatever labels it has.
fn Fan.settle_lane(self, edit labels: [Label], lane: Int) {
  var arrivals = Heap<(u16, Int)>()
  for node, label in labels { arrivals.push((label[lane], node), (a, b) => a < b) }
  while arrivals.pop((a, b) => a < b) is some((label, node)) {
    if label > labels[node][lane] { continue }
    for at in @links.starts[node]..@links.starts[node + 1] {
      (next, found) = (Int(@links.target(@links.arcs[at])), label.saturating_add(@detours[at]))
      if found < labels[next][lane] {
        labels[next][lane] = found
        arrivals.push((found, next), (a, b) => a < b)
      }
    }
  }
}

// Returns each lane's greatest sum of a label and how far its node is beyond `start`.
simd fn greatest_sums(labels: [Label], distances: [Int], start: Int) -> [u32; lane_count] {
  var greatest = [u32(0); lane_count]
  for node, label in labels {
    beyond = u32(u16(distances[node] - start))
    for lane in 0..lane_count {
      greatest[lane] = max(greatest[lane], u32(label[lane]) + beyond)
    }
  }

  greatest
}
