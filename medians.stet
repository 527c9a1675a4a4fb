// Raises the low bounds on totals further than single searches can, in whatever way suits the
// piece.
import ./adjacency { Adjacency }
import ./batch { are_group_lows, batch_size }
import ./branches { tree_totals }
import ./clusters { Clusters }
import ./fan { Fan }
import ./goals { Goal }
import ./known { Finding, Known }
import ./neighborhoods { least_totals }
import ./network { Piece }
import ./quota { Quota }
import ./ranking { Top }
import ./search { Search }
import ./sectors { Sectors }
import ./sweep { Sweep, are_true, sweep_size }

// `central` is the search with the least total so far.
pub type Medians {
  central: Search,
  central_total: Int,
  waiting: List<Search> = [],
  sectors: Sectors? = none,
  fan: Fan? = none,
  span: Int = Int.max_value(),          // How many nodes the median's next groups may have.
  clusters: Clusters = Clusters.new(),  // A top k's groups come from these instead.
}

// Whether all that it keeps is true of the piece.
pub spec fn Medians.is_true(self, piece: Piece) -> Bool {
  @central.is_true(piece.links)
    and (every search in @waiting { search.is_true(piece.links) })
    and are_true(piece.links, @sectors)
    and (@sectors is none or piece.kind() is :deep)
    and if @fan is some(fan) { fan.is_true(piece.links) }
}

// Whether a sweep is true of the fan and the sectors as they are now.
pub spec fn Medians.has_true_sweep(self, links: Adjacency, sweep: Sweep) -> Bool {
  @fan is some(fan) and sweep.is_true(links, fan, @sectors)
}

// Gets what it can from the piece's shape. That takes passes over the links, so it waits until the
// median is wanted.
pub fn prepare_median(piece: Piece, search: Search, edit known: Known) {
  spec is_true =
    (old known).is_true(piece) and (old known).has_totals() and search.is_true(piece.links)
  claim known.is_within(old known)
  claim if is_true { known.is_true(piece) }

  if piece.links.is_tree() {
    for node, total in tree_totals(piece.links, search) { known.settle_total(node, total) }
  } else if suits_neighborhoods(piece) {
    known.raise_totals(least_totals(piece.links))
  }
}

// Those bounds count each link as the shortest, and only look a few links out.
fn suits_neighborhoods(piece: Piece) -> Bool {
  match piece.kind() {
    :small => true
    :shallow => piece.links.longest_link / 4 < piece.links.shortest_link
    :deep => false
  }
}

pub fn Medians.new(finding: Finding) -> Medians {
  Medians { central: finding.search, central_total: finding.total }
}

// Takes in a round of a large piece's single searches, after `known` has.
pub fn Medians.review(edit self, piece: Piece, findings: [Finding], edit known: Known, top: Top) {
  claim known.is_within(old known)
  claim if (old known).is_true(piece)
      and (old known).has_totals()
      and (old self).is_true(piece)
      and (every finding in findings { finding.is_true(piece.links) }) {
    known.is_true(piece) and @is_true(piece)
  }

  if findings.min_by(finding => finding.total) is some(best) and best.total < @central_total {
    (@central, @central_total) = (best.search, best.total)
  }

  if piece.kind() is not :deep { return }
  @waiting.append(findings.map(finding => finding.search))
  if edit @sectors is some(sectors) {
    sectors.add_searches(piece, @waiting.take(), edit known)
  } else if @waiting.size >= max_waiting {
    @sectors = Sectors.start(piece, @central, @waiting.take(), edit known, top)
  }
}

// Sectors start once there are enough searches to rule out most nodes, from all directions.
const max_waiting = 16

// With fewer open nodes than this near the central one, single searches are quicker than a fan.
const min_sweep = 12

// Returns a sweep of the open nodes near the central one, if there are enough. A search from a
// group may settle nothing, so there are only groups if the quota has room.
pub fn Medians.next_sweep(edit self, piece: Piece, known: Known, quota: Quota, top: Top) -> Sweep? {
  claim if piece.is_laid_out() and (old self).is_true(piece) {
    @is_true(piece) and if result is some(sweep) { @has_true_sweep(piece.links, sweep) }
  }

  // Sectors keep no record of the nodes that a smaller k ruled out, so a larger one starts afresh.
  if @sectors is some(sectors) and sectors.top < top { @sectors = none }
  if piece.kind() is :deep and @sectors is none { return none }

  // A batch is far quicker than a fan. So where they suit, there are only sweeps of groups for the
  // median, and those only start if the neighborhoods have left much of the piece open.
  if piece.suits_batches()
      and (top > 1 or @span <= sweep_size or not quota.has_room(sweep_size, piece, known, top)) {
    return none
  }

  nodes = known.open_totals(top)
  if nodes.size < min_sweep { return none }
  if piece.suits_batches() and @fan is none and nodes.size <= piece.nodes.size / 8 { return none }
  if not (@fan is some(fan) and fan.numbers[@central.source] < fan.near_count) {
    @fan = @new_fan(piece, nodes)
  }

  fan = try @fan
  var open = nodes.map(node => Int(fan.numbers[node])).filter(number => number < fan.near_count)
  if open.size < min_sweep { return none }
  open.sort_by_int(number => number)
  if top > 1 {
    if piece.kind() is :deep or not quota.has_room(sweep_size, piece, known, top) {
      return Sweep.of_nodes(open)
    }

    near = open.map(number => Int(fan.nodes[number]))
    groups = @clusters.best_groups(piece.links, @central, known.totals, near, sweep_size)
    return Sweep.new(groups.map(group => group.map(node => Int(fan.numbers[node]))), open)
  }

  @span = min(@span, open.size)
  if piece.kind() is :shallow
      and @span > sweep_size
      and quota.has_room(sweep_size, piece, known, top) {
    Sweep.of_groups(open, @span)
  } else if piece.suits_batches() {
    none
  } else {
    Sweep.of_nodes(open)
  }
}

// Returns the groups for a batch that would rule nodes out of a top k, if there are enough. Nodes
// that are best searched alone are left to the planner's batches, which settle their totals.
pub fn Medians.next_groups(
  self,
  piece: Piece,
  known: Known,
  quota: Quota,
  top: Top,
) -> List<List<Int>>? {
  claim if result is not none { piece.suits_batches() }

  if top == 1 or not piece.suits_batches() { return none }

  // Until k of the best nodes have been found, the cutoff is too high to rule out a group.
  cutoff = known.top_totals(top).high
  if known.totals.count(total => total.is_exact() and total.high <= cutoff) < top { return none }
  if not quota.has_room(batch_size, piece, known, top) { return none }
  var groups = @clusters.best_groups(
    piece.links,
    @central,
    known.totals,
    known.open_totals(top),
    2 * batch_size,
  )
  groups.retain(group => group.size > 1)
  groups.truncate(batch_size)
  if groups.size < batch_size / 2 { none } else { groups }
}

// Takes in the totals of the first few groups.
pub fn Medians.review_groups(
  edit self,
  piece: Piece,
  groups: [List<Int>],
  totals: [Int],
  edit known: Known,
) {
  spec is_true = (old known).is_true(piece)
    and (old known).has_totals()
    and are_group_lows(piece.links, groups, totals)
  claim known.is_within(old known)
  claim if is_true { known.is_true(piece) }
  claim if (old self).is_true(piece) { @is_true(piece) }

  for at, total in totals {
    invariant known.is_within(old known) and if is_true { known.is_true(piece) }

    for node in groups[at] { known.raise_total(node, total) }
    @clusters.split(piece.links, groups[at])
  }
}

fn Medians.new_fan(self, piece: Piece, open: [Int]) -> Fan {
  claim if piece.is_laid_out() and @central.is_true(piece.links) { result.is_true(piece.links) }

  links = piece.links
  size = piece.nodes.size
  reach = open.map(node => @central.distance(node)).max() else panic("some nodes are open")
  if piece.kind() is not :deep { return Fan.new(links, @central, size, reach) }

  // In a deep piece, paths from distant sources cross, and a fan would pass over them many times.
  // The sectors rule out distant nodes anyway, so only long links are worth wider labels.
  Fan.new(links, @central, size.ceil_div(16), min(reach, links.longest_link))
}

pub fn Medians.search(self, piece: Piece, edit sweep: Sweep, count: Int) {
  claim if @is_true(piece) and @has_true_sweep(piece.links, old sweep) {
    @has_true_sweep(piece.links, sweep)
  }

  sweep.search(piece, @fan else panic("a sweep has a fan"), @sectors, count)
}

pub fn Medians.untraced(self, sweep: Sweep, known: Known) -> Int? {
  claim (result is none) == sweep.is_traced(known.longest_distance)

  sweep.untraced(@fan else panic("a sweep has a fan"), known.longest_distance)
}

pub fn Medians.review_sweep(edit self, piece: Piece, sweep: Sweep, edit known: Known, top: Top) {
  claim known.is_within(old known)
  claim if (old known).is_true(piece)
      and (old known).has_totals()
      and (old self).is_true(piece)
      and (old self).has_true_sweep(piece.links, sweep)
      and sweep.is_traced(old known.longest_distance) {
    known.is_true(piece) and @is_true(piece)
  }

  fan = @fan else panic("a sweep has a fan")
  sweep.teach(piece, fan, edit @sectors, edit known)

  if top > 1 {
    for group in sweep.searched() {
      @clusters.split(piece.links, group.map(number => Int(fan.nodes[number])))
    }

    return
  }

  // Groups that mostly fail are made smaller, and any others larger.
  least = known.top_totals(top)
  members = sweep.searched().flatten()
  settled =
    members.count(number => not Goal.median.is_held_up_by(known.totals[fan.nodes[number]], least))
  @span = if settled < members.size / 4 { @span / 4 } else { 2 * max(@span, sweep_size) }
}
