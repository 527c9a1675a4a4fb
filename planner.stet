// Chooses where to search next.
//
// The choice of source decides how many searches are needed, but can't make an answer wrong.
import ./batch { Lane, batch_size }
import ./bounds { Bounds }
import ./cover { Cover }
import ./goals { Goal }
import ./known { Finding, Known }
import ./network { Piece }
import ./ranking { Extreme }
import ./search { Search }
import ./shortlist { Rank, Shortlist, shortlist }

// A search to make, and the goal that it's for. `expected` is the source's eccentricity beforehand.
pub data Step { source: Int, goal: Goal, expected: Bounds, is_follow_up: Bool = false }

pub type Plan = finished | singles(List<Step>) | hubs(List<Step>) | batch(List<Step>)

pub type Planner {
  turn: Size = 0,  // The goals take turns, and this is the position in Goal.all of the next one.
  rounds: Size = 0,
  follow_ups: List<Step> = [],
  pub has_grouped: Bool = false,  // Whether any search has been from a group of nodes.

  // How many eccentricities were open before the last batch of remote nodes.
  open_before_remote: Int = Int.max_value(),
}

// How many searches a large piece makes at once. Taking it from the number of cores would make the
// reports differ between machines.
const round_size = 4

pub fn Planner.new() -> Planner { Planner {} }

// Returns the next round's searches, unless all the goals are met.
pub fn Planner.next_plan(
  edit self,
  piece: Piece,
  known: Known,
  cover: Box<Cover>?,
  goals: [Goal],
  searches: Int,
) -> Plan {
  size = if piece.kind is :small or @rounds == 0 { 1 } else { round_size }
  can_batch = piece.suits_batches()
  var open = List<(Goal, Shortlist)>()
  for offset in 0..Goal.all.size {
    goal = Goal.all[(@turn + offset) % Goal.all.size]
    if not goals.has(goal) or goals.any(other => other.includes(goal)) { continue }
    best = candidates(piece, known, goal, if can_batch { batch_size } else { size })
    if best.count > 0 { open.push((goal, best)) }
  }

  (first_goal, _) = open.first() else return :finished
  if @rounds == 0 {
    return :singles([step_from(piece.lowest, first_goal, known)])
  }

  // The candidates for the median are the nodes that least is known of, and few are ruled out until
  // a good one is found. So at first the center is sought too, since it's usually near one.
  if piece.kind is :deep
      and @rounds < 5
      and goals.has(:median)
      and not open.any(((goal, _)) => goal is :center | :radius) {
    best = candidates(piece, known, :center, 1)
    if best.count > 0 and open.any(((goal, _)) => goal is :median) {
      open.insert(0, (:center, best))
    }
  }

  follow_ups = @follow_ups.filter(
    step => open.any(((goal, _)) => goal == step.goal or step.goal.includes(goal))
  )

  // A follow-up may be from a node that needed no search. Once searches have been spent on groups,
  // that could take a run past one for each node.
  var steps = follow_ups
  if @has_grouped
      and not steps.is_empty()
      and searches + known.open_count() + size > piece.nodes.size {
    steps.clear()
  }

  if can_batch and @is_batch_due(piece, known, open.sum(((_, best)) => best.count)) {
    if @indirect_batch(piece, known, cover, open) is some(plan) { return plan }

    // A batch is quickest if its sources are alike, so this doesn't mix the goals until it has to.
    for (goal, best) in open { add_steps(edit steps, best.nodes, goal, known) }
    steps.truncate(batch_size)
    return :batch(steps)
  }

  // In a shallow piece, the hubs are the best guess at both, and the rim is far from them.
  if piece.kind is :shallow and @rounds == 1 {
    steps = []
    add_steps(edit steps, [0, 1].filter(node => not known.is_searched[node]), :center, known)
    add_steps(edit steps, candidates(piece, known, :rim, 2).nodes, :rim, known)
  }

  for place in 0..size {
    for (goal, best) in open {
      if place < best.nodes.size {
        add_steps(edit steps, best.nodes[place..place + 1], goal, known)
      }
    }
  }

  steps.truncate(size)
  :singles(steps)
}

// While too many eccentricities are open for one batch, the hubs and then the most remote nodes
// settle far more of them than the candidates would. The remote ones go on for as long as they do.
fn Planner.indirect_batch(
  edit self,
  piece: Piece,
  known: Known,
  cover: Box<Cover>?,
  open: [(Goal, Shortlist)],
) -> Plan? {
  (goal, _) = try open.first_where(((other, _)) => other.measure is :eccentricity)
  count = open.sum(((other, best)) => if other.measure is :eccentricity { best.count } else { 0 })
  if count <= batch_size { return none }
  var steps = List<Step>()
  some(hubs) = cover else {
    for node in 0..piece.nodes.size {
      if steps.size == batch_size { break }
      if not known.is_searched[node] { steps.push(step_from(node, goal, known)) }
    }

    return :hubs(steps)
  }

  if count > @open_before_remote - batch_size {
    @open_before_remote = 0
    return none
  }

  @open_before_remote = count
  add_steps(edit steps, hubs.most_remote(known, batch_size), :rim, known)
  if steps.is_empty() { none } else { :batch(steps) }
}

// A batch takes a pass for each level, so the more levels there are, the longer single searches are
// given to finish the job.
fn Planner.is_batch_due(self, piece: Piece, known: Known, open_count: Int) -> Bool {
  if @rounds < 2 or open_count <= round_size { return false }
  levels = Extreme.least.value(known.eccentricities).high / max(1, piece.links.shortest_link)
  @rounds >= levels / 3
}

fn add_steps(edit steps: List<Step>, sources: [Int], goal: Goal, known: Known) {
  for source in sources {
    if not steps.any(step => step.source == source) { steps.push(step_from(source, goal, known)) }
  }
}

fn step_from(source: Int, goal: Goal, known: Known) -> Step {
  Step { source, goal, expected: known.eccentricities[source] }
}

// Returns the most promising of the nodes whose bounds are too wide for the goal.
fn candidates(piece: Piece, known: Known, goal: Goal, limit: Int) -> Shortlist {
  bounds = known.bounds(goal.measure)
  best = goal.extreme.value(bounds)
  shortlist(
    bounds.size,
    limit,
    node => goal.is_held_up_by(bounds[node], best),
    node => {
      match goal.extreme {
        :least => (bounds[node].low, remoteness(known, node), -piece.links.degree(node))
        :greatest => (-bounds[node].high, -remoteness(known, node), piece.links.degree(node))
      }
    },
  )
}

// A guess at how far out a node is, to break ties.
inline fn remoteness(known: Known, node: Int) -> Int {
  if known.has_totals() { return known.totals[node].high }
  known.eccentricities[node].low + known.eccentricities[node].high
}

// Takes in a round's searches, after `known` has.
pub fn Planner.review(edit self, piece: Piece, known: Known, steps: [Step], findings: [Finding]) {
  @end_round(steps[..findings.size])
  for at, finding in findings {
    source = follow_up(piece, known, steps[at], finding.search) else continue
    @add_follow_up(source, steps[at].goal, known)
  }
}

pub fn Planner.review_batch(edit self, piece: Piece, known: Known, steps: [Step], lanes: [Lane]) {
  @end_round(steps[..lanes.size])

  // A node that several central candidates turned out to be too far from may rule out many more.
  var misses = Map<Int, Int>()
  for at, lane in lanes {
    is_miss = lane.eccentricity * piece.links.shortest_link > steps[at].expected.low
    if is_miss and steps[at].goal is :center | :radius { misses.increment(lane.farthest) }
  }

  for source, count in misses {
    if count >= 4 { @add_follow_up(source, steps[0].goal, known) }
  }
}

pub fn Planner.end_round(edit self, steps: [Step]) {
  @rounds += 1
  @turn = (Int(steps[steps.size - 1].goal) + 1) % Goal.all.size
  @follow_ups.clear()
}

fn Planner.add_follow_up(edit self, source: Int, goal: Goal, known: Known) {
  if known.is_searched[source] or @follow_ups.any(step => step.source == source) { return }
  @follow_ups.push(Step { ..step_from(source, goal, known), is_follow_up: true })
}

// A candidate that falls short of its bounds usually has many others like it. This returns a node
// whose search would have shown that, and so may settle them all. The idea is from Dragan, Habib
// and Viennot's work on certificates for the radius and the diameter.
fn follow_up(piece: Piece, known: Known, step: Step, search: Search) -> Int? {
  if step.goal.measure is :total { return none }
  reach = search.eccentricity()
  if step.is_follow_up {
    // With several searches to a round, there's room to follow these up too.
    if piece.kind is not :deep or known.eccentricities[search.farthest].is_exact() { return none }
  } else if step.goal.extreme is :greatest and reach < step.expected.high {
    return inward_from(piece, known, search)
  }

  if reach > step.expected.low { search.farthest } else { none }
}

// Returns the most central-looking node that could give the source its exact upper bound.
fn inward_from(piece: Piece, known: Known, search: Search) -> Int? {
  reach = search.eccentricity()
  bounds = known.eccentricities
  best = shortlist(
    bounds.size,
    1,
    node => search.distance(node) + bounds[node].low <= reach and not known.is_searched[node],
    node => (bounds[node].low, -piece.links.degree(node), remoteness(known, node)),
  )

  best.nodes.first()
}
