// Combines many searches into one low bound on a node's total, in a deep piece such as a street
// map.
//
// A source that's `a` from one node and `b` from another shows that they're at least |a - b| apart.
// That's nearly exact if the three are in line, so each source only says much about one direction.
// Here the nodes are split into sectors, and each sector is bounded by whichever source does it
// best.
part proofs/sectors

import parallel
import ./adjacency { Adjacency, by_way_of }
import ./branches { Branches }
import ./goals { Goal }
import ./known { Known }
import ./network { Piece }
import ./ranking { Top }
import ./search { Search }

pub const sector_count = 64

// A mean distance for each sector. It's scaled, so that it keeps a fraction and fits in 32 bits.
pub type Means = [u32; sector_count]

pub type Sectors {
  pub readonly sector_of: List<u8>,
  sizes: [u32; sector_count],
  scale: Scale,
  pub readonly top: Top,  // The candidates are the nodes that are open for this k.
  candidates: List<Candidate> = [],
}

// A distance is stored shifted up by the one number, or down by the other.
type Scale { up: Int where 0 <= it < 32, down: Int where 0 <= it < 64 }

inline fn Scale.of(self, distance: Int) -> u32 {
  claim result == @scaled(distance)

  u32((distance >> @down) << @up)
}

// `least` is a low bound on the node's mean distance to each sector.
type Candidate { node: Int, least: Means = [0; sector_count] }

// Whether the sectors divide up the piece, and the candidates' bounds are true.
pub spec fn Sectors.is_true(self, links: Adjacency) -> Bool {
  divides(links, @sector_of, @sizes, @scale) and every candidate in @candidates {
    links.has_node(candidate.node)
      and are_low(links, @sector_of, @scale, candidate.node, candidate.least)
  }
}

// The sum of a node's distances to those of one sector.
pub spec fn sector_total(links: Adjacency, sector_of: [u8], sector: Int, node: Int) -> Int {
  range_list(0, sector_of.size)
    .sum(other => if sector_of[other] == sector { links.distance(node, other) } else { 0 })
}

pub spec fn Sectors.are_means(self, links: Adjacency, source: Int, means: Means) -> Bool {
  links.has_node(source) and every sector in 0..sector_count {
    @scale.is_mean(means[sector], sector_total(links, @sector_of, sector, source), @sizes[sector])
  }
}

// Raises the low bounds of all the open nodes. If that leaves few enough to keep a record for each,
// it returns the records, so that later searches can add to them.
pub fn Sectors.start(
  piece: Piece,
  central: Search,
  searches: [Search],
  edit known: Known,
  top: Top,
) -> Sectors? {
  spec links = piece.links
  spec is_true = (old known).is_true(piece)
    and (old known).has_totals()
    and every search in searches { search.is_true(links) }
  claim known.is_within(old known)
  claim if is_true {
    known.is_true(piece) and if result is some(sectors) { sectors.is_true(links) }
  }

  var sectors = Sectors.new(piece, central, top)
  nodes = known.open_totals(top)
  means = parallel.map(searches, search => sectors.means_from(piece, search))
  lows = parallel.map(nodes, node => sectors.least_total(piece, searches, means, node))
  for at, node in nodes {
    invariant known.is_within(old known) and if is_true { known.is_true(piece) }

    known.raise_total(node, lows[at])
  }

  open = known.open_totals(top)
  if open.size > piece.nodes.size / 4 { return none }
  sectors.candidates = open.map(node => Candidate { node })
  prove every node in open {
    are_low(links, sectors.sector_of, sectors.scale, node, [0; sector_count])
  }

  sectors.apply(
    piece,
    proof_only(searches.map(search => search.source)),
    means,
    edit known,
    (at, _, node) => searches[at].distance(node),
  )
  sectors
}

inline fn Sectors.least_total(
  self,
  piece: Piece,
  searches: [Search],
  means: [Means],
  node: Int,
) -> Int {
  spec links = piece.links
  spec is_true = links.is_piece()
    and @is_true(links)
    and links.has_node(node)
    and means.size == searches.size
    and every at in 0..means.size {
      searches[at].is_true(links) and @are_means(links, searches[at].source, means[at])
    }

  claim if is_true { result <= links.total(node) }

  var least: Means = [0; sector_count]
  spec before = least
  raise(edit least, means, @scale, at => searches[at].distance(node))
  proof if is_true {
    gaps_are_low(links, self, searches.map(search => search.source), means, node, before, least)
  }

  proof if is_true {
    sectors_add_up(links, @sector_of, @sizes, @scale, node, least)
  }

  total_of(least, @sizes, @scale)
}

// The sectors are runs of the branches from a central node, since a branch lies in one direction.
fn Sectors.new(piece: Piece, central: Search, top: Top) -> Sectors {
  claim result.candidates.size == 0 and result.is_true(piece.links)

  order = Branches.new(piece.links, central).order
  var sector_of = List.filled(piece.links.node_count, u8(0)), sizes = [u32(0); sector_count]
  for sector in 0..sector_count {
    run = order[sector * order.size / sector_count..(sector + 1) * order.size / sector_count]
    for node in run { sector_of[node] = u8(sector) }
  }

  for done, sector in sector_of {
    invariant every other in 0..sector_count { sizes[other] == size_of(sector_of[..done], other) }
    invariant every node in 0..done { sector_of[node] < sector_count }

    sizes[sector] += 1
  }

  spare_bits = 30 - u64(piece.distance_limit).bit_width()
  scale = Scale { up: max(0, spare_bits), down: max(0, -spare_bits) }
  Sectors { sector_of, sizes, scale, top }
}

// The nodes that `apply` will ask about, in order.
pub fn Sectors.nodes(self) -> List<Int> {
  claim result == @watched()

  @candidates.map(candidate => candidate.node)
}

pub spec fn Sectors.watched(self) -> [Int] { @candidates.map(candidate => candidate.node) }

pub fn Sectors.add_searches(edit self, piece: Piece, searches: [Search], edit known: Known) {
  claim known.is_within(old known)
  claim if (old known).is_true(piece)
      and (old known).has_totals()
      and (old self).is_true(piece.links)
      and (every search in searches { search.is_true(piece.links) }) {
    known.is_true(piece) and @is_true(piece.links)
  }

  means = parallel.map(searches, search => @means_from(piece, search))
  @apply(
    piece,
    proof_only(searches.map(search => search.source)),
    means,
    edit known,
    (at, _, node) => searches[at].distance(node),
  )
}

// Takes in some sources' means. `distance` is given a source's position in that list, a node's
// position in `nodes()` and the node itself.
pub fn Sectors.apply(
  edit self,
  piece: Piece,
  sources: ProofOnly<List<Int>>,
  means: [Means],
  edit known: Known,
  distance: pure fn(Int, Int, Int) -> Int,
) {
  spec links = piece.links
  spec is_true = (old known).is_true(piece)
    and (old known).has_totals()
    and (old self).is_true(links)
    and sources.size == means.size
    and (every at in 0..means.size { (old self).are_means(links, sources[at], means[at]) })
    and every place, node in (old self).watched() {
      every at in 0..means.size {
        distance(at, place, node) == links.distance(sources[at], node)
      }
    }

  claim known.is_within(old known)
  claim if is_true { known.is_true(piece) and @is_true(links) }

  (sizes, scale) = (@sizes, @scale)
  @candidates.parallel_each((place, edit candidate) => {
    node = candidate.node
    raise(edit candidate.least, means, scale, at => distance(at, place, node))
  })

  prove every place in 0..@candidates.size {
    if is_true {
      @candidates[place].node == (old @candidates)[place].node
        and are_low(links, @sector_of, scale, @candidates[place].node, @candidates[place].least)
    }
  } by {
    prove (old self).watched()[place] == (old @candidates)[place].node
    gaps_are_low(
      links,
      old self,
      sources,
      means,
      (old @candidates)[place].node,
      (old @candidates)[place].least,
      @candidates[place].least,
    )
  }

  lows = parallel.map(@candidates, candidate => total_of(candidate.least, sizes, scale))
  for at, candidate in @candidates {
    invariant known.is_within(old known) and if is_true { known.is_true(piece) }

    proof if is_true {
      sectors_add_up(links, @sector_of, sizes, scale, candidate.node, candidate.least)
    }

    known.raise_total(candidate.node, lows[at])
  }

  least = known.top_totals(@top)
  @candidates.retain(candidate => Goal.median.is_held_up_by(known.totals[candidate.node], least))
}

fn Sectors.means_from(self, piece: Piece, search: Search) -> Means {
  spec is_true = search.is_true(piece.links) and @sector_of.size == piece.links.node_count
  claim if is_true { @are_means(piece.links, search.source, result) }

  var sums = [0; sector_count]
  for node, sector in @sector_of {
    invariant if is_true {
      every other in 0..sector_count {
        sums[other] == sector_total(piece.links, @sector_of[..node], other, search.source)
      }
    }

    sums[sector] += search.distance(node)
  }

  @means(sums)
}

// Takes the sum of a source's distances to each sector.
pub fn Sectors.means(self, sums: [Int; sector_count]) -> Means {
  claim every sector in 0..sector_count {
    @scale.is_mean(result[sector], sums[sector], @sizes[sector])
  }

  var means: Means = [0; sector_count]
  for sector, size in @sizes { means[sector] = @scale.mean(sums[sector], size) }
  means
}

inline fn Scale.mean(self, sum: Int, size: u32) -> u32 {
  claim @is_mean(result, sum, size)

  u32(((i128(sum) << @up) >> @down) / max(1, size))
}

simd fn raise(edit least: Means, all_means: [Means], scale: Scale, distance_from: fn(Int) -> Int) {
  claim every sector in 0..sector_count {
    least[sector] == (old least)[sector] or any source in 0..all_means.size {
      least[sector] == gap(all_means[source][sector], scale.scaled(distance_from(source)))
    }
  }

  var best = least
  for source, means in all_means {
    invariant every sector in 0..sector_count {
      best[sector] == least[sector] or any done in 0..source {
        best[sector] == gap(all_means[done][sector], scale.scaled(distance_from(done)))
      }
    }

    distance = scale.of(distance_from(source))
    spec before = best
    for sector in 0..sector_count {
      invariant every other in 0..sector_count {
        best[other] == before[other] or best[other] == gap(means[other], distance)
      }

      best[sector] = max(best[sector], max(means[sector], distance) - min(means[sector], distance))
    }
  }

  least = best
}

// A mean and a distance were both rounded down, so their gap may be too large by less than one.
simd fn total_of(least: Means, sizes: [u32; sector_count], scale: Scale) -> Int {
  claim scale.is_at_most(result, weighted(least, sizes, sector_count))

  // The sizes add up to at most 2^31, so this fits.
  var sum = u64(0)
  for sector in 0..sector_count {
    invariant sum <= weighted(least, sizes, sector)

    sum = sum +% u64(least[sector].saturating_sub(1)) * u64(sizes[sector])
  }

  Int(sum >> scale.up) << scale.down
}
