// A round of searches for the median, made in the lanes of a fan on each core.
import parallel
import ./fan { Fan, lane_count }
import ./known { Known }
import ./network { Piece }
import ./sectors { Sectors, sector_count }
import ./shortlist { nodes_where }

pub const sweep_size = 4 * lane_count

// The groups to search from, and the open nodes to bound, both in the fan's numbers. What's found
// is the same however many groups are searched at a time.
pub type Sweep {
  pub readonly groups: List<List<Int>>,
  open: List<Int>,
  least_totals: List<Int>,  // One for each open node.
  lanes: List<Lane> = [],
}

// What one search found. `labels` is for the nodes that the sectors keep a record of.
type Lane { eccentricity: Int, sums: [Int; sector_count], labels: List<u16> }

// Searches from single nodes, spread evenly through the open ones.
pub fn Sweep.of_nodes(take open: List<Int>) -> Sweep {
  count = min(open.size, sweep_size)
  groups = List.filled_by(count, at => [open[at * open.size / count]].list())
  Sweep { groups, least_totals: List.filled(open.size, 0), open }
}

// Divides the first `span` of the open nodes into groups. If a whole group is farther from the rest
// than the median is, so is each member. That takes smaller groups the more central they are.
pub fn Sweep.of_groups(take open: List<Int>, span: Int) -> Sweep {
  require sweep_size <= span <= open.size

  ends =
    List.filled_by(sweep_size + 1, at => at + (span - sweep_size) * at * at / sweep_size.pow(2))
  groups = List.filled_by(sweep_size, at => copy open[ends[at]..ends[at + 1]])
  Sweep { groups, least_totals: List.filled(open.size, 0), open }
}

// Searches from the next `count` groups.
pub fn Sweep.search(edit self, fan: Fan, sectors: read Sectors?, count: Int) {
  groups = @groups[@lanes.size..@lanes.size + count].chunks(lane_count).list()
  watched = if sectors is some(found) { found.nodes().map(node => fan.ranks[node]) } else { [] }
  results = parallel.map(groups, some_groups => {
    labels = fan.search(some_groups)
    eccentricities = fan.eccentricities(labels)
    sums = fan.sums(labels, if sectors is some(found) { found.sector_of } else { [] })
    watched_labels = watched.map(node => labels[node])
    lanes = List.filled_by(some_groups.size, lane => Lane {
      eccentricity: eccentricities[lane],
      sums: sums[lane],
      labels: watched_labels.map(label => label[lane]),
    })

    totals = lanes.map(lane => lane.sums.sum())
    (lanes, @open.map(node => fan.least_total(node, labels[node], totals)))
  })

  for (lanes, least_totals) in take results {
    @lanes.append(lanes)
    for at, least in least_totals { @least_totals[at] = max(@least_totals[at], least) }
  }
}

pub fn Sweep.teach(self, piece: Piece, fan: Fan, edit sectors: Sectors?, edit known: Known) {
  claim known.is_within(old known)

  for at, node in @open { known.raise_total(fan.nodes[node], @least_totals[at]) }

  // A search from a group doesn't give any one node's eccentricity or total.
  singles = nodes_where(@lanes.size, at => @groups[at].size == 1)
  if singles.min_by(at => -@lanes[at].eccentricity) is some(at) {
    known.retrace(piece, fan.nodes[@groups[at][0]], @lanes[at].eccentricity)
  }

  for at in singles {
    known.settle(fan.nodes[@groups[at][0]], @lanes[at].eccentricity, @lanes[at].sums.sum())
  }

  if edit sectors is some(found) {
    means = @lanes.map(lane => found.means(lane.sums))
    found.apply(
      piece,
      proof_only([]),
      means,
      edit known,
      (at, place, node) => fan.distance(fan.ranks[node], @lanes[at].labels[place]),
    )
  }
}
