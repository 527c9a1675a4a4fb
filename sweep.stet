// A round of searches for the median, made in the lanes of a fan on each core.
part proofs/sweep

import parallel
import ./adjacency { Adjacency, eccentricity_is_greatest }
import ./fan { Fan, Label, label_in, lane_count }
import ./known { Known }
import ./network { Piece }
import ./sectors { Sectors, sector_count, sector_total }
import ./shortlist { nodes_where }
import ./widths { Long, Word, Words }

pub const sweep_size = 4 * lane_count

// The groups to search from, and the open nodes to bound, both in the fan's numbers. What's found
// is the same however many groups are searched at a time.
pub type Sweep {
  pub readonly groups: List<List<Int>>,
  open: List<Int>,
  least_totals: List<Int>,  // One for each open node.
  lanes: List<Lane> = [],
}

// What one search found. `labels` is for the nodes that the sectors keep a record of.
type Lane { eccentricity: Int, sums: [Int; sector_count], labels: Words }

// Whether what its searches have found so far is true. Sectors can only use those from single
// nodes.
pub spec fn Sweep.is_true(self, links: Adjacency, fan: Fan, sectors: Sectors?) -> Bool {
  @lanes.size <= @groups.size
    and are_low(links, fan, @open, @least_totals)
    and (sectors is none or @is_of_nodes())
    and every at in 0..@lanes.size { @lanes[at].is_true(links, fan, sectors, @groups[at]) }
}

pub spec fn Sweep.is_of_nodes(self) -> Bool {
  every group in @groups { group.size == 1 }
}

// Whether it has yet to search.
pub spec fn Sweep.is_new(self) -> Bool {
  @lanes.size == 0
    and @least_totals.size == @open.size
    and every least in @least_totals { least == 0 }
}

pub fn Sweep.new(take groups: List<List<Int>>, take open: List<Int>) -> Sweep {
  claim result.is_new() and result.groups == groups

  Sweep { groups, least_totals: List.filled(open.size, 0), open }
}

// Searches from single nodes, spread evenly through the open ones.
pub fn Sweep.of_nodes(take open: List<Int>) -> Sweep {
  claim result.is_new() and result.is_of_nodes()

  count = min(open.size, sweep_size)
  groups = List.filled_by(count, at => [open[at * open.size / count]].list())
  Sweep.new(groups, open)
}

// Divides the first `span` of the open nodes into groups. If a whole group is farther from the rest
// than the median is, so is each member. That takes smaller groups the more central they are.
pub fn Sweep.of_groups(take open: List<Int>, span: Int) -> Sweep {
  require sweep_size <= span <= open.size
  claim result.is_new()

  ends =
    List.filled_by(sweep_size + 1, at => at + (span - sweep_size) * at * at / sweep_size.pow(2))
  groups = List.filled_by(sweep_size, at => copy open[ends[at]..ends[at + 1]])
  Sweep.new(groups, open)
}

// The groups that it has searched from so far.
pub fn Sweep.searched(self) -> [List<Int>] { @groups[..@lanes.size] }

// Searches from the next `count` groups.
pub fn Sweep.search(edit self, piece: Piece, fan: Fan, sectors: read Sectors?, count: Int) {
  spec links = piece.links
  spec is_true =
    fan.is_true(links) and are_true(links, sectors) and (old self).is_true(links, fan, sectors)
  claim if is_true { @is_true(links, fan, sectors) }
  claim @lanes.size == old @lanes.size + count

  start = @lanes.size
  groups = @groups[start..start + count]
  results = parallel.filled_by(count.ceil_div(lane_count), part => {
    own = groups.chunk_up_to(part, lane_count)
    match fan.width {
      :bits16 => search_fan<u16>(piece, fan, sectors, own, @open)
      :bits32 => search_fan<u32>(piece, fan, sectors, own, @open)
      :bits64 => search_fan<Long>(piece, fan, sectors, own, @open)
    }
  })

  for part, (lanes, least_totals) in results {
    invariant @lanes.size == start + min(count, part * lane_count)
      and if is_true { @is_true(links, fan, sectors) }

    @lanes.extend(lanes)
    for at, least in least_totals {
      invariant if is_true { are_low(links, fan, @open, @least_totals) }

      @least_totals[at] = max(@least_totals[at], least)
    }
  }
}

// Returns what each group's search found, and a low bound on the total of each open node.
fn search_fan<W: Word>(
  piece: Piece,
  fan: Fan,
  sectors: read Sectors?,
  groups: [List<Int>],
  open: [Int],
) -> (List<Lane>, List<Int>) {
  spec links = piece.links
  spec is_true = fan.is_true(links) and are_true(links, sectors)
  claim result.0.size == groups.size and Fan.start_lane.calls.size == groups.size
  claim if is_true {
    are_low(links, fan, open, result.1)
      and every at in 0..groups.size { result.0[at].is_true(links, fan, sectors, groups[at]) }
  }

  labels = fan.search<W>(groups)
  eccentricities = fan.eccentricities(labels)
  sums = fan.sums(labels, sector_of(sectors))
  watched = watched_nodes(sectors).map(node => labels[fan.numbers[node]])
  lanes = List.filled_by(groups.size, lane => Lane {
    eccentricity: eccentricities[lane],
    sums: sums[lane],
    labels: W.packed(watched.map(label => label[lane])),
  })

  totals = lanes.map(lane => lane.sums.sum())
  prove every lane in 0..groups.size {
    if is_true {
      lanes[lane].is_true(links, fan, sectors, groups[lane])
        and is_total_of(links, fan, labels, lane, totals[lane])
    }
  } by {
    lane_is_true(links, fan, sectors, labels, lane, groups[lane], lanes[lane])
  }

  (lanes, open.map(node => fan.least_total(node, labels[node], totals)))
}

inline fn sector_of(sectors: read Sectors?) -> [u8] {
  if sectors is some(found) { found.sector_of } else { [] }
}

inline fn watched_nodes(sectors: read Sectors?) -> List<Int> {
  if sectors is some(found) { found.nodes() } else { [] }
}

// Whether no search from a single node has found a distance over `longest`.
pub spec fn Sweep.is_traced(self, longest: Int) -> Bool {
  every at in 0..min(@lanes.size, @groups.size) {
    if @groups[at].size == 1 { @lanes[at].eccentricity <= longest }
  }
}

// Returns the source of the greatest such distance, if there is one.
pub fn Sweep.untraced(self, fan: Fan, longest: Int) -> Int? {
  claim (result is none) == @is_traced(longest)

  best = try @singles().min_by(at => -@lanes[at].eccentricity)
  if @lanes[best].eccentricity > longest { Int(fan.nodes[@groups[best][0]]) } else { none }
}

// The lanes that started from one node. A group doesn't give any one node's eccentricity or total.
fn Sweep.singles(self) -> List<Int> { nodes_where(@lanes.size, at => @groups[at].size == 1) }

pub fn Sweep.teach(self, piece: Piece, fan: Fan, edit sectors: Sectors?, edit known: Known) {
  spec links = piece.links
  spec is_true = (old known).is_true(piece)
    and (old known).has_totals()
    and fan.is_true(links)
    and are_true(links, old sectors)
    and @is_true(links, fan, old sectors)
    and @is_traced(old known.longest_distance)
  claim known.is_within(old known) and (sectors is none) == (old sectors is none)
  claim if is_true { known.is_true(piece) and are_true(links, sectors) }

  for at, node in @open {
    invariant known.is_within(old known) and if is_true { known.is_true(piece) }

    known.raise_total(fan.nodes[node], @least_totals[at])
  }

  singles = @singles()
  for at in singles {
    // The sweep has been traced, so no low bound that's settled here passes the path's length.
    invariant if is_true {
      known.is_true(piece)
        and every other in singles { @lanes[other].eccentricity <= known.longest_distance }
    }

    // A cover relies on a searched node's distances being in the low bounds, and a fan's aren't.
    (source, total) = (fan.nodes[@groups[at][0]], @lanes[at].sums.sum())
    if piece.suits_batches() {
      known.settle_total(source, total)
    } else {
      known.settle(source, @lanes[at].eccentricity, total)
    }
  }

  if edit sectors is some(found) { @teach_sectors(piece, fan, edit found, edit known) }
}

fn Sweep.teach_sectors(self, piece: Piece, fan: Fan, edit sectors: Sectors, edit known: Known) {
  spec links = piece.links
  spec is_true = (old known).is_true(piece)
    and (old known).has_totals()
    and fan.is_true(links)
    and (old sectors).is_true(links)
    and @is_true(links, fan, old sectors)
  claim known.is_within(old known)
  claim if is_true { known.is_true(piece) and sectors.is_true(links) }

  means = @lanes.map(lane => sectors.means(lane.sums))
  spec sources = range_list(0, @lanes.size).map(at => source_of(fan, @groups.get(at) else []))
  prove every at in 0..means.size {
    if is_true {
      sectors.are_means(links, sources[at], means[at]) and every place, node in sectors.watched() {
        fan.found(fan.numbers.get(node) else 0, @lanes[at].labels.found(place))
          == links.distance(sources[at], node)
      }
    }
  }

  sectors.apply(
    piece,
    proof_only(sources),
    means,
    edit known,
    (at, place, node) => fan.distance(fan.numbers[node], @lanes[at].labels.item(place)),
  )
}
