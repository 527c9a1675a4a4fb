// What's been learned about one piece.
import ./batch { Batch }
import ./bounds { Bounds, is_no_wider, raise_lows }
import ./goals { Goal, Measure }
import ./network { Piece }
import ./ranking { Extreme }
import ./search { Search }
import ./shortlist { nodes_where, scan_size }
import ./triangle { Bands, narrow_eccentricities, narrow_totals }

pub type Known {
  pub readonly eccentricities: List<Bounds>,

  // Bounding the totals takes a third of a search's time, so in a large piece all the nodes share
  // one entry until the median is wanted. Till then, the sources' totals wait in `early_totals`.
  pub readonly totals: List<Bounds>,
  early_totals: List<(Int, Int)> = [],
  pub readonly longest_path: List<Int>,
  pub readonly longest_distance: Int = 0,
  pub readonly is_searched: List<Bool>,
} where totals.size > 0

// A search, with what's best worked out on the core that made it.
pub data Finding { search: Search, bands: Bands?, total: Int }

pub fn Finding.new(take search: Search, has_totals: Bool) -> Finding {
  if not has_totals {
    return Finding { total: search.total(), bands: none, search }
  }

  bands = Bands.new(search)
  Finding { total: bands.total, bands, search }
}

pub fn Known.new(piece: Piece) -> Known {
  size = piece.nodes.size
  total = Bounds { low: 0, high: (size - 1) * piece.distance_limit }
  Known {
    eccentricities: List.filled(size, Bounds { low: 0, high: piece.distance_limit }),
    totals: List.filled(if piece.kind is :small { size } else { 1 }, total),
    longest_path: [piece.lowest],
    is_searched: List.filled(size, false),
  }
}

pub fn Known.has_totals(self) -> Bool { @totals.size == @eccentricities.size }

pub fn Known.total(self, node: Int) -> Bounds {
  @totals[if @has_totals() { node } else { 0 }]
}

// A guess at how far out a node is, to break ties.
pub inline fn Known.remoteness(self, node: Int) -> Int {
  if @has_totals() {
    @totals[node].high
  } else {
    @eccentricities[node].low + @eccentricities[node].high
  }
}

pub fn Known.bounds(self, measure: Measure) -> [Bounds] {
  match measure {
    :eccentricity => @eccentricities
    :total => @totals
  }
}

pub spec fn Known.has_met(self, goals: [Goal]) -> Bool {
  every goal in goals { goal.is_met(@bounds(goal.measure)) }
}

pub fn Known.meets(self, goals: [Goal]) -> Bool {
  claim result == @has_met(goals)

  goals.all(goal => goal.is_settled(@bounds(goal.measure)))
}

pub data Extremes { radius: Bounds, diameter: Bounds }

pub fn Known.extremes(self) -> Extremes {
  Extremes {
    radius: Extreme.least.value(@eccentricities),
    diameter: Extreme.greatest.value(@eccentricities),
  }
}

// Whether a node with this eccentricity has yet to be placed in or out of the center or the rim.
pub inline fn Extremes.leave_open(self, eccentricity: Bounds) -> Bool {
  Goal.center.is_held_up_by(eccentricity, @radius)
    or Goal.rim.is_held_up_by(eccentricity, @diameter)
}

pub fn Known.open_eccentricities(self) -> List<Int> {
  extremes = @extremes()
  nodes_where(@eccentricities.size, node => extremes.leave_open(@eccentricities[node]))
}

pub fn Known.least_total(self) -> Bounds { Extreme.least.value(@totals) }

// Returns the nodes that have yet to be placed in or out of the median.
pub fn Known.open_totals(self) -> List<Int> {
  least = @least_total()
  nodes_where(@totals.size, node => Goal.median.is_held_up_by(@totals[node], least))
}

// How many nodes might yet need a search of their own, for any goal.
pub fn Known.open_count(self) -> Int {
  (extremes, least) = (@extremes(), @least_total())
  nodes_where(
    @eccentricities.size,
    node => extremes.leave_open(@eccentricities[node])
      or Goal.median.is_held_up_by(@total(node), least),
  ).size
}

pub spec fn Known.is_within(self, before: Known) -> Bool {
  is_no_wider(@eccentricities, before.eccentricities) and every node in 0..@eccentricities.size {
    before.total(node).low <= @total(node).low and @total(node).high <= before.total(node).high
  }
}

// Gives each node its own bounds on its total.
pub fn Known.keep_totals(edit self) {
  claim @is_within(old self)

  if @has_totals() { return }
  @totals = List.filled(@eccentricities.size, @totals[0])
  for (node, total) in @early_totals.take() { @totals[node] = @totals[node].narrowed(total, total) }
}

pub fn Known.lower_eccentricity(edit self, node: Int, high: Int) {
  claim @is_within(old self)

  @eccentricities[node] = @eccentricities[node].narrowed(0, high)
}

pub fn Known.raise_total(edit self, node: Int, low: Int) {
  claim @is_within(old self)

  @totals[node] = @totals[node].narrowed(low, @totals[node].high)
}

pub fn Known.raise_totals(edit self, lows: [Int]) {
  claim @is_within(old self)

  raise_lows(edit @totals, lows)
}

// Narrows every node's bounds by each search. Learning the same thing twice does no harm.
pub fn Known.learn(edit self, piece: Piece, findings: [Finding]) {
  claim @is_within(old self)

  @eccentricities.parallel_chunks(scan_size / 4, (first, edit part) => {
    for finding in findings { narrow_eccentricities(edit part, first, finding.search) }
  })

  if @has_totals() {
    @totals.parallel_chunks(scan_size / 4, (first, edit part) => {
      for finding in findings {
        if finding.bands is some(bands) { narrow_totals(edit part, first, finding.search, bands) }
      }
    })
  }

  for finding in findings {
    @is_searched[finding.search.source] = true
    @settle_total(finding.search.source, finding.total)
    @offer_path(piece, finding.search)
  }
}

// Narrows every node's eccentricity by its nearest and farthest sources, and settles theirs.
pub fn Known.learn_batch(edit self, piece: Piece, batch: Batch) {
  claim @is_within(old self)

  length = piece.links.shortest_link
  least = batch.lanes.map(lane => lane.eccentricity).min() else return
  var central = u64(0)
  for at, lane in batch.lanes { central |= u64(lane.eccentricity == least) << at }

  @eccentricities.parallel_chunks(scan_size / 4, (first, edit part) => {
    for at, edit known in part {
      nearest = batch.nearest[first + at]
      reach = if nearest & central != 0 {
        least
      } else {
        batch.lanes[nearest.trailing_zeros()].eccentricity
      }

      fewest = batch.fewest[first + at]
      known = known.narrowed(
        max(batch.most[first + at], reach - fewest) * length,
        (reach + fewest) * length,
      )
    }
  })

  // The longest goes first, so that no other path is traced.
  for lane in batch.lanes.sorted_by(lane => -lane.eccentricity) {
    @settle(piece, lane.source, lane.eccentricity * length, lane.total * length)
  }
}

// Takes in a search that kept no distances. If it found a longer path than any yet, tracing that
// means going over it again.
pub fn Known.settle(edit self, piece: Piece, source: Int, eccentricity: Int, total: Int) {
  claim @is_within(old self)

  @eccentricities[source] = @eccentricities[source].narrowed(eccentricity, eccentricity)
  @is_searched[source] = true
  @settle_total(source, total)
  if eccentricity > @longest_distance { @offer_path(piece, piece.search(source)) }
}

pub fn Known.settle_total(edit self, node: Int, total: Int) {
  claim @is_within(old self)

  if @has_totals() {
    @totals[node] = @totals[node].narrowed(total, total)
  } else {
    @early_totals.push((node, total))
  }
}

fn Known.offer_path(edit self, piece: Piece, search: Search) {
  claim @is_within(old self)

  if search.eccentricity() <= @longest_distance { return }
  @longest_distance = search.eccentricity()
  @longest_path = search.longest_path(piece.links)
}
