// Raises the low bounds on totals further than single searches can, in the ways that strategy.stet
// chooses for the piece.
import ./adjacency { Adjacency }
import ./batch { are_group_lows, batch_size }
import ./branches { tree_totals }
import ./clusters { Clusters }
import ./fan { Fan }
import ./goals { Goal }
import ./known { Finding, Known }
import ./neighborhoods { least_totals }
import ./network { Piece }
import ./quota { Quota }
import ./ranking { Top }
import ./search { Search }
import ./sectors { Sectors }
import ./strategy { Strategy }
import ./sweep { Sweep, are_true, sweep_size }

// `central` is the search with the least total so far.
pub type Medians {
  central: Search,
  central_total: Int,
  waiting: List<Search> = [],
  sectors: Sectors? = none,
  fan: Fan? = none,
  span: Int = Int.max_value(),          // How many nodes the median's next groups may have.
  clusters: Clusters = Clusters.new(),  // A top k's groups come from these instead.
}

// Whether all that it keeps is true of the piece.
pub spec fn Medians.is_true(self, piece: Piece) -> Bool {
  @central.is_true(piece.links)
    and (every search in @waiting { search.is_true(piece.links) })
    and are_true(piece.links, @sectors)
    and (@sectors is none or piece.kind() is :deep)
    and if @fan is some(fan) { fan.is_true(piece.links) }
}

// Whether a sweep is true of the fan and the sectors as they are now.
pub spec fn Medians.has_true_sweep(self, links: Adjacency, sweep: Sweep) -> Bool {
  @fan is some(fan) and sweep.is_true(links, fan, @sectors)
}

// Gets what it can from the piece's shape. That takes passes over the links, so it waits until the
// median is wanted.
pub fn prepare_median(piece: Piece, search: Search, edit known: Known) {
  spec is_true =
    (old known).is_true(piece) and (old known).has_totals() and search.is_true(piece.links)
  claim known.is_within(old known)
  claim if is_true { known.is_true(piece) }

  match Strategy.of(piece).start {
    :tree_totals => for node, total in tree_totals(piece.links, search) {
      known.settle_total(node, total)
    }
    :neighborhoods => known.raise_totals(least_totals(piece.links))
    :nothing => {}
  }
}

// Narrows the totals that follow from others, after those have moved.
pub fn infer_totals(piece: Piece, edit known: Known) {
  claim known.is_within(old known)
  claim if (old known).is_true(piece) and (old known).has_totals() { known.is_true(piece) }

  if Strategy.of(piece).bounds_leaves { known.bound_leaves(piece) }
}

pub fn Medians.new(finding: Finding) -> Medians {
  Medians { central: finding.search, central_total: finding.total }
}

// Takes in a round of a large piece's single searches, after `known` has.
pub fn Medians.review(edit self, piece: Piece, findings: [Finding], edit known: Known, top: Top) {
  claim known.is_within(old known)
  claim if (old known).is_true(piece)
      and (old known).has_totals()
      and (old self).is_true(piece)
      and (every finding in findings { finding.is_true(piece.links) }) {
    known.is_true(piece) and @is_true(piece)
  }

  strategy = Strategy.of(piece)
  if strategy is :tree { return }
  if findings.min_by(finding => finding.total) is some(best) and best.total < @central_total {
    (@central, @central_total) = (best.search, best.total)
  }

  if strategy is not :deep { return }
  @waiting.append(findings.map(finding => finding.search))
  if edit @sectors is some(sectors) {
    sectors.add_searches(piece, @waiting.take(), edit known)
  } else if @waiting.size >= max_waiting {
    @sectors = Sectors.start(piece, @central, @waiting.take(), edit known, top)
  }
}

// Sectors start once there are enough searches to rule out most nodes, from all directions.
const max_waiting = 16

// Searches that share their passes, in a fan's lanes or in a batch's.
pub type Shared = sweep(Sweep) | groups(List<List<Int>>)

// A fan waits for this many searches, so that the planner has had time to find a central node.
const searches_before_fan = 5

// With fewer open nodes than this near the central one, single searches are quicker than a fan.
const min_sweep = 12

// Returns the searches to make instead of the planner's, or none if those would do better.
pub fn Medians.next_shared(
  edit self,
  piece: Piece,
  known: Known,
  quota: Quota,
  top: Top,
) -> Shared? {
  claim if piece.is_laid_out() and (old self).is_true(piece) {
    @is_true(piece) and if result is some(:sweep(sweep)) { @has_true_sweep(piece.links, sweep) }
  }

  claim if result is some(:groups(_)) { piece.suits_batches() }

  match Strategy.of(piece).sharing(top) {
    :unshared => none
    :cluster_batches => :groups(try @cluster_batch(piece, known, quota, top))
    _ if quota.used < searches_before_fan => none
    :node_sweeps => :sweep(try @node_sweep(piece, known, top))
    :span_sweeps => :sweep(try @span_sweep(piece, known, quota))
    :wide_span_sweeps => :sweep(try @wide_span_sweep(piece, known, quota))
    :cluster_sweeps => :sweep(try @cluster_sweep(piece, known, quota, top))
  }
}

// A sweep of single nodes, for the sectors to learn from. It waits until those have started.
fn Medians.node_sweep(edit self, piece: Piece, known: Known, top: Top) -> Sweep? {
  // Sectors keep no record of the nodes that a smaller k ruled out, so a larger one starts afresh.
  if @sectors is some(sectors) and sectors.top < top { @sectors = none }
  if @sectors is none { return none }
  Sweep.of_nodes(try @numbers_in_fan(piece, known.open_totals(top)))
}

// A sweep for the median, of groups from the `span` nearest nodes. Once those would be too small,
// or the quota has no room for them, it's of single nodes.
fn Medians.span_sweep(edit self, piece: Piece, known: Known, quota: Quota) -> Sweep? {
  open = try @numbers_in_fan(piece, known.open_totals(1))
  @span = min(@span, open.size)
  if @span > sweep_size and quota.has_room(sweep_size, piece, known, 1) {
    Sweep.of_groups(open, @span)
  } else {
    Sweep.of_nodes(open)
  }
}

// The same, but single nodes are left to the planner's batches, which are far quicker than a fan.
// So the first fan is only worth building if the neighborhoods have left much of the piece open.
fn Medians.wide_span_sweep(edit self, piece: Piece, known: Known, quota: Quota) -> Sweep? {
  if @span <= sweep_size or not quota.has_room(sweep_size, piece, known, 1) { return none }
  nodes = known.open_totals(1)
  if @fan is none and nodes.size <= piece.nodes.size / 8 { return none }
  open = try @numbers_in_fan(piece, nodes)
  @span = min(@span, open.size)
  if @span > sweep_size { Sweep.of_groups(open, @span) } else { none }
}

// A sweep for a top k, of groups from the clusters, or of single nodes if the quota has no room.
fn Medians.cluster_sweep(edit self, piece: Piece, known: Known, quota: Quota, top: Top) -> Sweep? {
  open = try @numbers_in_fan(piece, known.open_totals(top))
  if not quota.has_room(sweep_size, piece, known, top) { return Sweep.of_nodes(open) }
  fan = @fan else panic("the open nodes are in a fan")
  near = open.map(number => Int(fan.nodes[number]))
  groups = @clusters.best_groups(piece.links, @central, known.totals, near, sweep_size)
  Sweep.new(groups.map(group => group.map(node => Int(fan.numbers[node]))), open)
}

// Returns the groups for a batch that would rule nodes out of a top k, if there are enough. Nodes
// that are best searched alone are left to the planner's batches, which settle their totals.
fn Medians.cluster_batch(
  self,
  piece: Piece,
  known: Known,
  quota: Quota,
  top: Top,
) -> List<List<Int>>? {
  // Until k of the best nodes have been found, the cutoff is too high to rule out a group.
  cutoff = known.top_totals(top).high
  if known.totals.count(total => total.is_exact() and total.high <= cutoff) < top { return none }
  if not quota.has_room(batch_size, piece, known, top) { return none }
  var groups = @clusters.best_groups(
    piece.links,
    @central,
    known.totals,
    known.open_totals(top),
    2 * batch_size,
  )
  groups.retain(group => group.size > 1)
  groups.truncate(batch_size)
  if groups.size < batch_size / 2 { none } else { groups }
}

// Takes in the totals of the first few groups.
pub fn Medians.review_groups(
  edit self,
  piece: Piece,
  groups: [List<Int>],
  totals: [Int],
  edit known: Known,
) {
  spec is_true = (old known).is_true(piece)
    and (old known).has_totals()
    and are_group_lows(piece.links, groups, totals)
  claim known.is_within(old known)
  claim if is_true { known.is_true(piece) }
  claim if (old self).is_true(piece) { @is_true(piece) }

  for at, total in totals {
    invariant known.is_within(old known) and if is_true { known.is_true(piece) }

    for node in groups[at] { known.raise_total(node, total) }
    @clusters.split(piece.links, groups[at])
  }
}

// Returns the fan's numbers for those of the open nodes that it can search from, nearest first, if
// there are enough for a sweep. There's a new fan if the central node has left the last one.
fn Medians.numbers_in_fan(edit self, piece: Piece, open: [Int]) -> List<Int>? {
  if open.size < min_sweep { return none }
  if not (@fan is some(fan) and fan.numbers[@central.source] < fan.near_count) {
    @fan = @new_fan(piece, open)
  }

  fan = try @fan
  var near = open.map(node => Int(fan.numbers[node])).filter(number => number < fan.near_count)
  if near.size < min_sweep { return none }
  near.sort_by_int(number => number)
  near
}

fn Medians.new_fan(self, piece: Piece, open: [Int]) -> Fan {
  claim if piece.is_laid_out() and @central.is_true(piece.links) { result.is_true(piece.links) }

  links = piece.links
  size = piece.nodes.size
  reach = open.map(node => @central.distance(node)).max() else panic("some nodes are open")
  if piece.kind() is not :deep { return Fan.new(links, @central, size, reach) }

  // In a deep piece, paths from distant sources cross, and a fan would pass over them many times.
  // The sectors rule out distant nodes anyway, so only long links are worth wider labels.
  Fan.new(links, @central, size.ceil_div(16), min(reach, links.longest_link))
}

pub fn Medians.search(self, piece: Piece, edit sweep: Sweep, count: Int) {
  claim if @is_true(piece) and @has_true_sweep(piece.links, old sweep) {
    @has_true_sweep(piece.links, sweep)
  }

  sweep.search(piece, @fan else panic("a sweep has a fan"), @sectors, count)
}

pub fn Medians.untraced(self, sweep: Sweep, known: Known) -> Int? {
  claim (result is none) == sweep.is_traced(known.longest_distance)

  sweep.untraced(@fan else panic("a sweep has a fan"), known.longest_distance)
}

pub fn Medians.review_sweep(edit self, piece: Piece, sweep: Sweep, edit known: Known, top: Top) {
  claim known.is_within(old known)
  claim if (old known).is_true(piece)
      and (old known).has_totals()
      and (old self).is_true(piece)
      and (old self).has_true_sweep(piece.links, sweep)
      and sweep.is_traced(old known.longest_distance) {
    known.is_true(piece) and @is_true(piece)
  }

  fan = @fan else panic("a sweep has a fan")
  sweep.teach(piece, fan, edit @sectors, edit known)
  match Strategy.of(piece).sharing(top) {
    :span_sweeps | :wide_span_sweeps => @span = next_span(@span, sweep, fan, known)
    :cluster_sweeps => for group in sweep.searched() {
      @clusters.split(piece.links, group.map(number => Int(fan.nodes[number])))
    }
    :unshared | :node_sweeps | :cluster_batches => {}
  }
}

// Groups that mostly fail are made smaller, and any others larger.
fn next_span(span: Int, sweep: Sweep, fan: Fan, known: Known) -> Int {
  least = known.top_totals(1)
  members = sweep.searched().flatten()
  settled =
    members.count(number => not Goal.median.is_held_up_by(known.totals[fan.nodes[number]], least))
  if settled < members.size / 4 { span / 4 } else { 2 * max(span, sweep_size) }
}
