// Combines many searches into one low bound on a node's total, in a deep piece such as a street
// map.
//
// A source that's `a` from one node and `b` from another shows that they're at least |a - b| apart.
// That's nearly exact if the three are in line, so each source only says much about one direction.
// Here the nodes are split into sectors, and each sector is bounded by whichever source does it
// best.
import parallel
import ./branches { Branches }
import ./goals { Goal }
import ./known { Finding, Known }
import ./network { Piece }
import ./search { Search }

const sector_count = 64

// A mean distance for each sector. It's scaled, so that it keeps a fraction and fits in 32 bits.
type Means = [u32; sector_count]

pub type Sectors {
  sector_of: List<u8>,
  sizes: [Int; sector_count],
  scale: Int,  // A mean is stored times 2 to this power, which can be negative.
  candidates: List<Candidate>,
}

// `least` is a low bound on the node's mean distance to each sector.
type Candidate { node: Int, least: Means = [0; sector_count], total: Int = 0 }

// The sectors are runs of the branches from a central node, since a branch lies in one direction.
pub fn Sectors.new(piece: Piece, central: Search, nodes: [Int]) -> Sectors {
  order = Branches.new(piece.links, central).order
  var sector_of = List.filled(order.size, u8(0)), sizes = [0; sector_count]
  for sector in 0..sector_count {
    run = order[sector * order.size / sector_count..(sector + 1) * order.size / sector_count]
    for node in run { sector_of[node] = u8(sector) }
    sizes[sector] = run.size
  }

  scale = 30 - u64(piece.distance_limit).bit_width()
  Sectors { sector_of, sizes, scale, candidates: nodes.map(node => Candidate { node }) }
}

// Raises the low bounds of the candidates that are still open.
pub fn Sectors.apply(edit self, findings: [Finding], edit known: Known) {
  least_total = known.least_total()
  @candidates.retain(
    candidate => Goal.median.is_held_up_by(known.totals[candidate.node], least_total)
  )
  means = parallel.map(findings, finding => @means(finding.search))
  (sizes, scale) = (@sizes, @scale)
  @candidates.parallel_chunks(256, (_, edit part) => {
    for edit candidate in part {
      for at, finding in findings {
        raise(
          edit candidate.least,
          means[at],
          u32(scaled(finding.search.distance(candidate.node), scale)),
        )
      }

      candidate.total = Int(scaled(weighted_sum(candidate.least, sizes), -scale))
    }
  })

  for candidate in @candidates { known.raise_total(candidate.node, candidate.total) }
}

// Rounds down.
fn scaled(value: i128, scale: Int) -> i128 {
  if scale >= 0 { value << scale } else { value >> -scale }
}

fn Sectors.means(self, search: Search) -> Means {
  var sums = [0; sector_count], means: Means = [0; sector_count]
  for node, sector in @sector_of { sums[sector] += search.distance(node) }
  for sector, size in @sizes {
    means[sector] = u32(scaled(sums[sector], @scale) / max(1, size))
  }

  means
}

// Both numbers were rounded down, so their gap may be too large by less than one.
simd fn raise(edit least: Means, means: Means, distance: u32) {
  for sector in 0..sector_count {
    gap = max(means[sector], distance) - min(means[sector], distance)
    least[sector] = max(least[sector], gap.saturating_sub(1))
  }
}

fn weighted_sum(means: Means, sizes: [Int; sector_count]) -> Int {
  var sum = 0
  for sector in 0..sector_count { sum += means[sector] * sizes[sector] }
  sum
}
