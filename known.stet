// What's been learned about one piece.
part proofs/known

import ./adjacency {
  Adjacency, distance_counts_hops, distance_goes_both_ways, eccentricity_by_way_of,
  leaf_follows_its_neighbor, total_is_limited,
}
import ./batch { Batch, lane_is_true, marks_are_true }
import ./bits { lowest_bit_is_dropped }
import ./bounds { Bounds, is_no_wider, raise_lows }
import ./extreme { Extreme }
import ./goals { Goal, Measure, Request }
import ./network { Piece }
import ./ranking { Top, is_ranked }
import ./search { Search, true_search_has_the_total }
import ./shortlist { nodes_where, scan_size }
import ./triangle {
  Bands, narrow_eccentricities, narrow_totals, search_bounds_the_total, total_by_source,
  total_of_gaps,
}

pub type Known {
  pub readonly eccentricities: List<Bounds>,

  // Bounding the totals takes a third of a search's time, so in a large piece all the nodes share
  // one entry until a total is wanted. Till then, the sources' totals wait in `early_totals`.
  pub readonly totals: List<Bounds>,
  early_totals: List<(Int, Int)> = [],
  pub readonly longest_path: List<Int>,
  pub readonly longest_distance: Int = 0,
  pub readonly is_searched: List<Bool>,
}
  where 0 < totals.size <= eccentricities.size
    and (totals.size == 1 or totals.size == eccentricities.size)

// A search, with what's best worked out on the core that made it.
pub data Finding { search: Search, bands: Bands?, total: Int }

pub spec fn Finding.is_true(self, links: Adjacency) -> Bool {
  @search.is_true(links)
    and @total == @search.all_distances().sum()
    and if @bands is some(bands) { bands.are_of(@search.all_distances()) }
}

// Makes one search.
pub fn Finding.of(piece: Piece, source: Int, has_totals: Bool) -> Finding {
  claim Piece.search.calls.size == 1
  claim if piece.is_laid_out() {
    result.is_true(piece.links) and result.search.source == source
  }

  Finding.new(piece.search(source), has_totals)
}

pub fn Finding.new(take search: Search, has_totals: Bool) -> Finding {
  claim result.search == search
  claim every links: Adjacency {
    if search.is_true(links) { result.is_true(links) }
  }

  if not has_totals {
    return Finding { total: search.total(), bands: none, search }
  }

  bands = Bands.new(search)
  Finding { total: bands.total, bands, search }
}

// Whether all that it says of the piece is so.
pub spec fn Known.is_true(self, piece: Piece) -> Bool {
  piece.is_laid_out()
    and @has_true_eccentricities(piece.links)
    and @has_true_totals(piece.links)
    and @has_true_path(piece.links)
    and @has_longest_path()
    and if piece.suits_batches() { @has_searched_distances(piece.links) }
}

spec fn Known.has_true_eccentricities(self, links: Adjacency) -> Bool {
  @eccentricities.size == links.node_count
    and @is_searched.size == links.node_count
    and every node in 0..links.node_count {
      @eccentricities[node].low <= links.eccentricity(node) <= @eccentricities[node].high
    }
}

spec fn Known.has_true_totals(self, links: Adjacency) -> Bool {
  @eccentricities.size == links.node_count
    and (@totals.size == 1 or @has_totals())
    and (every node in 0..links.node_count {
      @total(node).low <= links.total(node) <= @total(node).high
    })
    and every early in @early_totals { early.1 == links.total(early.0) }
}

// The path is a shortest one between its ends, and one of them has its length as a low bound.
spec fn Known.has_true_path(self, links: Adjacency) -> Bool {
  @longest_path.size > 0
    and 0 <= @longest_path[0] < @eccentricities.size
    and links.is_shortest_path(
      @longest_path,
      @longest_path[0],
      @longest_path[@longest_path.size - 1],
    )
    and links.path_length(@longest_path) == @longest_distance
    and @eccentricities[@longest_path[0]].low >= @longest_distance
}

spec fn Known.has_longest_path(self) -> Bool {
  every bounds in @eccentricities { bounds.low <= @longest_distance }
}

// A node's low bound is at least its distance from each node that has been searched from.
pub spec fn Known.has_searched_distances(self, links: Adjacency) -> Bool {
  every source in 0..@is_searched.size {
    if @is_searched[source] { @has_distances_from(links, source) }
  }
}

spec fn Known.has_distances_from(self, links: Adjacency, source: Int) -> Bool {
  every node in 0..@eccentricities.size {
    links.distance(source, node) <= @eccentricities[node].low
  }
}

pub fn Known.new(piece: Piece) -> Known {
  claim if piece.is_laid_out() { result.is_true(piece) }
  claim if piece.kind() is :small { result.has_totals() }

  proof if piece.is_laid_out() { limit_bounds_all(piece) }
  size = piece.nodes.size
  total = Bounds { low: 0, high: (size - 1) * piece.distance_limit }
  Known {
    eccentricities: List.filled(size, Bounds { low: 0, high: piece.distance_limit }),
    totals: List.filled(if piece.kind() is :small { size } else { 1 }, total),
    longest_path: [piece.lowest],
    is_searched: List.filled(size, false),
  }
}

pub fn Known.has_totals(self) -> Bool { @totals.size == @eccentricities.size }

pub fn Known.total(self, node: Int) -> Bounds {
  @totals[if @has_totals() { node } else { 0 }]
}

// Whether a node's eccentricity and total are both exact.
pub spec fn Known.has_settled(self, node: Int) -> Bool {
  0 <= node < @eccentricities.size and @eccentricities[node].is_exact() and @total(node).is_exact()
}

pub fn Known.is_settled(self, node: Int) -> Bool {
  claim result == @has_settled(node)

  @eccentricities[node].is_exact() and @total(node).is_exact()
}

pub spec fn Known.each_total(self) -> [Bounds] {
  range_list(0, @eccentricities.size)
    .map(node => @totals[if node < @totals.size { node } else { 0 }])
}

// A guess at how far out a node is, to break ties.
pub inline fn Known.remoteness(self, node: Int) -> Int {
  if @has_totals() {
    @totals[node].high
  } else {
    @eccentricities[node].low + @eccentricities[node].high
  }
}

pub fn Known.bounds(self, measure: Measure) -> [Bounds] {
  match measure {
    :eccentricity => @eccentricities
    :total => @totals
  }
}

pub spec fn Known.has_met(self, request: Request) -> Bool {
  every goal in request.goals { goal.is_met_for(@bounds(goal.measure), request.top) }
}

pub fn Known.meets(self, request: Request) -> Bool {
  claim result == @has_met(request)

  request.goals.all(goal => goal.is_settled(@bounds(goal.measure), request.top))
}

pub data Extremes { radius: Bounds, diameter: Bounds }

pub fn Known.extremes(self) -> Extremes {
  Extremes {
    radius: Extreme.least.value(@eccentricities),
    diameter: Extreme.greatest.value(@eccentricities),
  }
}

// Whether a node with this eccentricity has yet to be placed in or out of the center or the rim.
pub inline fn Extremes.leave_open(self, eccentricity: Bounds) -> Bool {
  Goal.center.is_held_up_by(eccentricity, @radius)
    or Goal.rim.is_held_up_by(eccentricity, @diameter)
}

pub fn Known.open_eccentricities(self) -> List<Int> {
  claim every node in result { 0 <= node < @eccentricities.size }

  extremes = @extremes()
  nodes_where(@eccentricities.size, node => extremes.leave_open(@eccentricities[node]))
}

// Returns a range that has the total of each node in the top k.
pub fn Known.top_totals(self, top: Top) -> Bounds { Goal.median.target(@totals, top) }

// Returns the nodes that have yet to be placed in or out of the top k.
pub fn Known.open_totals(self, top: Top) -> List<Int> {
  claim every node in result { 0 <= node < @totals.size }

  least = @top_totals(top)
  nodes_where(@totals.size, node => Goal.median.is_held_up_by(@totals[node], least))
}

// How many nodes might yet need a search of their own, for any goal or the top k.
pub fn Known.open_count(self, top: Top) -> Int {
  (extremes, least) = (@extremes(), @top_totals(top))
  nodes_where(
    @eccentricities.size,
    node => extremes.leave_open(@eccentricities[node])
      or Goal.median.is_held_up_by(@total(node), least),
  ).size
}

pub spec fn Known.is_within(self, before: Known) -> Bool {
  is_no_wider(@eccentricities, before.eccentricities)
    and (every node in 0..@eccentricities.size {
      before.total(node).low <= @total(node).low and @total(node).high <= before.total(node).high
    })
    and before.longest_distance <= @longest_distance
    and @is_searched.size == before.is_searched.size
    and (every node in 0..@is_searched.size {
      if before.is_searched[node] { @is_searched[node] }
    })
    and if before.has_totals() { @has_totals() }
}

// Gives each node its own bounds on its total.
pub fn Known.keep_totals(edit self) {
  claim @is_within(old self) and @has_totals()
  claim every piece: Piece {
    if (old self).is_true(piece) { @is_true(piece) }
  }

  if @has_totals() { return }
  @totals = List.filled(@eccentricities.size, @totals[0])
  for (node, total) in @early_totals.take() { @totals[node] = @totals[node].narrowed(total, total) }
}

pub fn Known.lower_eccentricity(edit self, node: Int, high: Int) {
  claim @is_within(old self)
  claim every piece: Piece {
    if (old self).is_true(piece) and piece.links.eccentricity(node) <= high { @is_true(piece) }
  }

  @eccentricities[node] = @eccentricities[node].narrowed(0, high)
}

pub fn Known.raise_total(edit self, node: Int, low: Int) {
  claim @is_within(old self)
  claim every piece: Piece {
    if (old self).is_true(piece) and @has_totals() and low <= max(0, piece.links.total(node)) {
      @is_true(piece)
    }
  }

  @totals[node] = @totals[node].narrowed(low, @totals[node].high)
}

pub fn Known.raise_totals(edit self, lows: [Int]) {
  claim @is_within(old self)
  claim every piece: Piece {
    if (old self).is_true(piece)
        and @has_totals()
        and (every node in 0..lows.size { lows[node] <= piece.links.total(node) }) {
      @is_true(piece)
    }
  }

  raise_lows(edit @totals, lows)
}

// A leaf is a node with one link. Its way to every other node is through its neighbor, so its total
// follows from that one's. A search from either says far less of a hub's other leaves.
pub fn Known.bound_leaves(edit self, piece: Piece) {
  spec is_true = (old self).is_true(piece) and (old self).has_totals()
  claim @is_within(old self)
  claim if is_true { @is_true(piece) }

  links = piece.links
  for node in 0..links.node_count {
    invariant @is_within(old self) and if is_true { @is_true(piece) }

    if links.degree(node) != 1 { continue }
    at = links.starts[node]
    proof if is_true { leaf_follows_its_neighbor(links, node) }
    neighbor = @totals[links.target(links.arcs[at])]
    extra = (links.node_count - 2) * links.length_at(at)
    @totals[node] = @totals[node].narrowed(neighbor.low + extra, neighbor.high + extra)
  }
}

// Narrows every node's bounds by each search. Learning the same thing twice does no harm.
pub fn Known.learn(edit self, piece: Piece, findings: [Finding]) {
  spec is_true = (old self).is_true(piece)
    and every finding in findings { finding.is_true(piece.links) }
  claim @is_within(old self)
  claim if is_true { @is_true(piece) }
  claim if is_true and @has_totals() {
    every finding in findings { @has_settled(finding.search.source) }
  }

  @eccentricities.parallel_chunks(
    scan_size / 4,
    (first, edit part) => learn_eccentricities(edit part, first, findings),
  )
  prove every node in 0..@eccentricities.size {
    is_eccentricity_from(findings, node, (old @eccentricities)[node], @eccentricities[node])
  }

  if @has_totals() {
    @totals.parallel_chunks(
      scan_size / 4,
      (first, edit part) => learn_totals(edit part, first, findings),
    )
  }

  proof if is_true { findings_keep_the_truth(piece, findings, old self, self) }
  for at, finding in findings {
    invariant if is_true {
      @has_true_totals(piece.links)
        and @has_true_path(piece.links)
        and (every done in findings[..at] { done.search.reach() <= @longest_distance })
        and if piece.suits_batches() { @has_searched_distances(piece.links) }
    }

    invariant if @has_totals() {
      every done in 0..at {
        @totals.get(findings[done].search.source) is some(total) and total.is_exact()
      }
    }

    proof if is_true { true_search_has_the_total(finding.search, piece.links) }
    @is_searched[finding.search.source] = true
    @settle_total(finding.search.source, finding.total)
    @offer_path(piece, finding.search)
  }
}

fn learn_eccentricities(edit part: [Bounds], first: Int, findings: [Finding]) {
  claim every at in 0..part.size {
    is_eccentricity_from(findings, first + at, (old part)[at], part[at])
  }

  for finding in findings { narrow_eccentricities(edit part, first, finding.search) }
}

fn learn_totals(edit part: [Bounds], first: Int, findings: [Finding]) {
  claim every at in 0..part.size {
    is_total_from(findings, first + at, (old part)[at], part[at])
  }

  for finding in findings {
    if finding.bands is some(bands) { narrow_totals(edit part, first, finding.search, bands) }
  }
}

// Narrows every node's eccentricity by its nearest and farthest sources, and settles theirs.
pub fn Known.learn_batch(edit self, piece: Piece, batch: Batch) {
  spec links = piece.links
  spec is_true = (old self).is_true(piece)
    and links.has_hops()
    and batch.is_true(links)
    and batch.is_traced(links, old @longest_distance)
  claim @is_within(old self)
  claim if is_true { @is_true(piece) }

  length = piece.links.shortest_link
  least = batch.lanes.map(lane => lane.eccentricity).min() else return
  proof if is_true { lanes_are_true(links, batch) }

  var central = u64(0)
  for at, lane in batch.lanes {
    invariant is_central(batch, central, least)

    central |= u64(lane.eccentricity == least) << at
  }

  spec before = self
  @eccentricities.parallel_chunks(scan_size / 4, (first, edit part) => {
    for at, edit known in part {
      known = narrowed_by_batch(known, batch, first + at, central, least, length)
    }
  })

  proof if is_true { batch_keeps_the_truth(piece, batch, before, self) }
  spec narrowed = self
  for lane in batch.lanes {
    invariant @is_within(old self) and @is_within(narrowed) and if is_true { @is_true(piece) }

    @settle(lane.source, lane.eccentricity * length, lane.total * length)
  }
}

// `central` has a bit for each lane whose eccentricity is the `least`.
inline fn narrowed_by_batch(
  known: Bounds,
  batch: Batch,
  node: Int,
  central: u64,
  least: Int,
  length: Int,
) -> Bounds {
  claim if is_central(batch, central, least) { is_from_batch(batch, node, length, known, result) }

  nearest = batch.nearest[node]
  reach = if nearest & central != 0 {
    least
  } else {
    batch.lanes[nearest.trailing_zeros()].eccentricity
  }

  fewest = batch.fewest[node]
  known.narrowed(max(batch.most[node], reach - fewest) * length, (reach + fewest) * length)
}

// Makes a search again, to trace a longest path that was found by one that kept no distances.
pub fn Known.retrace(edit self, piece: Piece, source: Int) {
  claim Piece.search.calls.size == 1
  claim @is_within(old self)
  claim if (old self).is_true(piece) {
    @is_true(piece) and piece.links.eccentricity(source) <= @longest_distance
  }

  search = piece.search(source)
  eccentricity = search.eccentricity()
  @eccentricities[source] = @eccentricities[source].narrowed(eccentricity, eccentricity)
  @offer_path(piece, search)
}

// Takes in a search that kept no distances, after the longest of its round has been retraced.
pub fn Known.settle(edit self, source: Int, eccentricity: Int, total: Int) {
  claim @is_within(old self)
  claim every piece: Piece {
    links = piece.links
    if (old self).is_true(piece)
        and eccentricity == links.eccentricity(source)
        and eccentricity <= @longest_distance
        and total == links.total(source)
        and (not piece.suits_batches() or (old self).has_distances_from(links, source)) {
      @is_true(piece)
    }
  }

  @eccentricities[source] = @eccentricities[source].narrowed(eccentricity, eccentricity)
  @is_searched[source] = true
  @settle_total(source, total)
}

pub fn Known.settle_total(edit self, node: Int, total: Int) {
  claim @is_within(old self)
  claim every links: Adjacency {
    if (old self).has_true_totals(links) and total == links.total(node) { @has_true_totals(links) }
  }

  claim if @has_totals() { @total(node).is_exact() }

  if @has_totals() {
    @totals[node] = @totals[node].narrowed(total, total)
  } else {
    @early_totals.push((node, total))
  }
}

fn Known.offer_path(edit self, piece: Piece, search: Search) {
  claim @is_within(old self)
  claim @longest_distance == max(old @longest_distance, search.reach())
  claim if piece.is_laid_out()
      and search.is_true(piece.links)
      and (old self).has_true_path(piece.links)
      and @eccentricities.get(search.source) is some(bounds)
      and bounds.low >= search.reach() {
    @has_true_path(piece.links)
  }

  if search.eccentricity() <= @longest_distance { return }
  @longest_distance = search.eccentricity()
  @longest_path = search.longest_path(piece.links)
}
