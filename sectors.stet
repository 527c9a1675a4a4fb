// Combines many searches into one low bound on a node's total, in a deep piece such as a street
// map.
//
// A source that's `a` from one node and `b` from another shows that they're at least |a - b| apart.
// That's nearly exact if the three are in line, so each source only says much about one direction.
// Here the nodes are split into sectors, and each sector is bounded by whichever source does it
// best.
import parallel
import ./branches { Branches }
import ./goals { Goal }
import ./known { Known }
import ./network { Piece }
import ./search { Search }

pub const sector_count = 64

// A mean distance for each sector. It's scaled, so that it keeps a fraction and fits in 32 bits.
pub type Means = [u32; sector_count]

pub type Sectors {
  pub readonly sector_of: List<u8>,
  sizes: [u32; sector_count],
  scale: Scale,
  candidates: List<Candidate> = [],
}

// A distance is stored shifted up by the one number, or down by the other.
type Scale { up: Int where 0 <= it < 32, down: Int where 0 <= it < 64 }

inline fn Scale.of(self, distance: Int) -> u32 { u32((distance >> @down) << @up) }

// `least` is a low bound on the node's mean distance to each sector.
type Candidate { node: Int, least: Means = [0; sector_count] }

// Raises the low bounds of all the open nodes. If that leaves few enough to keep a record for each,
// it returns the records, so that later searches can add to them.
pub fn Sectors.start(
  piece: Piece,
  central: Search,
  searches: [Search],
  edit known: Known,
) -> Sectors? {
  claim known.is_within(old known)

  var sectors = Sectors.new(piece, central)
  means = parallel.map(searches, search => sectors.means_from(search))
  nodes = known.open_totals()
  lows = parallel.map(nodes, node => {
    var least: Means = [0; sector_count]
    raise(edit least, means, at => sectors.scale.of(searches[at].distance(node)))
    total_of(least, sectors.sizes, sectors.scale)
  })

  for at, node in nodes { known.raise_total(node, lows[at]) }
  open = known.open_totals()
  if open.size > piece.nodes.size / 4 { return none }
  sectors.candidates = open.map(node => Candidate { node })
  sectors.apply(means, edit known, (at, _, node) => searches[at].distance(node))
  sectors
}

// The sectors are runs of the branches from a central node, since a branch lies in one direction.
fn Sectors.new(piece: Piece, central: Search) -> Sectors {
  order = Branches.new(piece.links, central).order
  var sector_of = List.filled(order.size, u8(0)), sizes = [u32(0); sector_count]
  for sector in 0..sector_count {
    run = order[sector * order.size / sector_count..(sector + 1) * order.size / sector_count]
    for node in run { sector_of[node] = u8(sector) }
    sizes[sector] = u32(run.size)
  }

  spare_bits = 30 - u64(piece.distance_limit).bit_width()
  Sectors { sector_of, sizes, scale: Scale { up: max(0, spare_bits), down: max(0, -spare_bits) } }
}

// The nodes that `apply` will ask about, in order.
pub fn Sectors.nodes(self) -> List<Int> { @candidates.map(candidate => candidate.node) }

pub fn Sectors.add_searches(edit self, searches: [Search], edit known: Known) {
  claim known.is_within(old known)

  means = parallel.map(searches, search => @means_from(search))
  @apply(means, edit known, (at, _, node) => searches[at].distance(node))
}

// Takes in some sources' means. `distance` is given a source's position in that list, a node's
// position in `nodes()` and the node itself.
pub fn Sectors.apply(
  edit self,
  means: [Means],
  edit known: Known,
  distance: pure fn(Int, Int, Int) -> Int,
) {
  claim known.is_within(old known)

  (sizes, scale) = (@sizes, @scale)
  @candidates.parallel_each((place, edit candidate) => {
    node = candidate.node
    raise(edit candidate.least, means, at => scale.of(distance(at, place, node)))
  })

  lows = parallel.map(@candidates, candidate => total_of(candidate.least, sizes, scale))
  for at, candidate in @candidates { known.raise_total(candidate.node, lows[at]) }
  least = known.least_total()
  @candidates.retain(candidate => Goal.median.is_held_up_by(known.totals[candidate.node], least))
}

fn Sectors.means_from(self, search: Search) -> Means {
  var sums = [0; sector_count]
  for node, sector in @sector_of { sums[sector] += search.distance(node) }
  @means(sums)
}

// Takes the sum of a source's distances to each sector.
pub fn Sectors.means(self, sums: [Int; sector_count]) -> Means {
  var means: Means = [0; sector_count]
  for sector, size in @sizes {
    means[sector] = u32(((i128(sums[sector]) << @scale.up) >> @scale.down) / max(1, size))
  }

  means
}

simd fn raise(edit least: Means, all_means: [Means], distance_from: fn(Int) -> u32) {
  var best = least
  for source, means in all_means {
    distance = distance_from(source)
    for sector in 0..sector_count {
      best[sector] = max(best[sector], max(means[sector], distance) - min(means[sector], distance))
    }
  }

  least = best
}

// A mean and a distance were both rounded down, so their gap may be too large by less than one.
simd fn total_of(least: Means, sizes: [u32; sector_count], scale: Scale) -> Int {
  // The sizes add up to at most 2^31, so this fits.
  var sum = u64(0)
  for sector in 0..sector_count {
    sum = sum +% u64(least[sector].saturating_sub(1)) * u64(sizes[sector])
  }

  Int(sum >> scale.up) << scale.down
}
