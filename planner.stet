// Chooses the sources for a large piece's next round of searches.
//
// The choice of source decides how many searches are needed, but can't make an answer wrong.
import ./batch { Lane, batch_size }
import ./extreme { Extreme }
import ./follow_ups { Step, follow_up }
import ./goals { Goal, Request }
import ./hubs { Hubs }
import ./known { Finding, Known }
import ./network { Piece }
import ./quota { Quota }
import ./ranking { Top }
import ./shortlist { Shortlist, shortlist }

pub type Plan = finished | singles(List<Step>) | batch(steps: List<Step>, sources: Sources)

// What a batch searches from.
pub type Sources = hubs | remote | candidates

pub fn Plan.is_all_for(self, goal: Goal) -> Bool {
  match self {
    :finished => false
    :singles(steps) | :batch(steps, _) => steps.all(step => step.goal == goal)
  }
}

pub type Planner {
  turn: Size = 0,  // The goals take turns, and this is the position in Goal.all of the next one.
  rounds: Size = 0,
  follow_ups: List<Step> = [],
  remote_count: Size = 0,  // How many remote nodes batches have searched from.

  // Remote nodes may settle much for some goals and little for others.
  trials: Map<List<Goal>, Trial> = Map(),
}

// How searching from remote nodes is going. A trial starts with `open` eccentricities in the way,
// and with `remote_count` at `start`.
type Trial = running(open: Int, start: Int) | failed

// How many searches a large piece makes at once. Taking it from the number of cores would make the
// reports differ between machines.
const round_size = 4

pub fn Planner.new() -> Planner { Planner {} }

// A goal that isn't met, and its best candidates.
type Need { goal: Goal, best: Shortlist }

// Returns the next round's searches, unless all the goals are met. They're only a batch if
// `may_batch`.
pub fn Planner.next_plan(
  edit self,
  piece: Piece,
  known: Known,
  hubs: Hubs,
  edit quota: Quota,
  request: Request,
  may_batch: Bool,
) -> Plan {
  claim if result is :finished { known.has_met(request) }
  claim if result is :batch(_, _) { piece.suits_batches() }

  if @rounds == 0 or @rounds == 1 and piece.kind() is :shallow {
    if @opening(piece, known, request) is some(plan) { return plan }
  }

  most = if piece.suits_batches() { batch_size } else { round_size }
  needs = @needs(piece, known, request, most)
  if needs.is_empty() { return :finished }

  // A sweep may have searched from a follow-up's source since it was chosen.
  var steps = @follow_ups.filter(
    step => not known.is_searched[step.source]
      and needs.any(need => need.goal == step.goal or step.goal.includes(need.goal))
  )
  if not steps.is_empty() and not quota.allows_indirect(most, piece, known, request.top) {
    steps.clear()
  }

  if may_batch and piece.suits_batches() and @is_batch_due(piece, known, needs) {
    if @indirect_batch(piece, known, hubs, edit quota, needs, request) is some(plan) { return plan }

    // A batch is quickest if its sources are alike, so this doesn't mix the goals until it has to.
    for need in needs { add_steps(edit steps, need.best.nodes, need.goal, known) }
    steps.truncate(batch_size)
    return :batch(steps, :candidates)
  }

  for place in 0..round_size {
    for need in needs {
      add_steps(edit steps, need.best.nodes.slice(place, place + 1) else [], need.goal, known)
    }
  }

  steps.truncate(round_size)
  :singles(steps)
}

// At first the bounds say too little to be worth choosing the sources by. Returns none if the usual
// first sources have all been searched from already.
fn Planner.opening(self, piece: Piece, known: Known, request: Request) -> Plan? {
  claim if result is some(:finished) { known.has_met(request) }
  claim result is not some(:batch(_, _))

  goal = Goal.all.first_where(
    goal => is_distinct(goal, request.goals)
      and not goal.is_settled(known.bounds(goal.measure), request.top)
  ) else return :finished
  if @rounds == 0 {
    if known.is_searched[piece.lowest] { return none }
    return :singles([Step.new(piece.lowest, goal, known)])
  }

  // In a shallow piece the hubs are central, and the rim has few links and is far from any source.
  var steps = List<Step>()
  reach = known.eccentricities[piece.lowest].low
  add_steps(edit steps, [0, 1].filter(node => not known.is_searched[node]), :center, known)
  for node in reverse 0..piece.nodes.size {
    if steps.size == round_size { break }
    if known.eccentricities[node].high > 2 * reach - max(1, reach / 16) {
      add_steps(edit steps, [node].filter(_ => not known.is_searched[node]), :rim, known)
    }
  }

  if steps.is_empty() { none } else { :singles(steps) }
}

// Whether a goal is wanted, and isn't part of another that is.
fn is_distinct(goal: Goal, wanted: [Goal]) -> Bool {
  wanted.has(goal) and not wanted.any(other => other.includes(goal))
}

// Returns the goals that aren't met, starting with the one whose turn it is.
fn Planner.needs(self, piece: Piece, known: Known, request: Request, limit: Int) -> List<Need> {
  claim if result.is_empty() { known.has_met(request) }

  var needs = List<Need>()
  for offset in 0..Goal.all.size {
    goal = Goal.all[(@turn + offset) % Goal.all.size]
    if not is_distinct(goal, request.goals) { continue }
    best = candidates(piece, known, goal, request.top, limit)
    if best.count > 0 { needs.push(Need { goal, best }) }
  }

  // The candidates for the median are the nodes that least is known of, and few are ruled out until
  // a good one is found. So at first the center is sought too, since it's usually near one.
  if piece.kind() is :deep
      and @rounds < 5
      and needs.any(need => need.goal is :median)
      and not request.goals.any(goal => goal is :center | :radius) {
    best = candidates(piece, known, :center, request.top, 1)
    if best.count > 0 { needs.insert(0, Need { goal: :center, best }) }
  }

  needs
}

// While too many eccentricities are open for one batch, the hubs and then the most remote nodes
// settle far more of them than the candidates would. The remote ones go on for as long as they do.
fn Planner.indirect_batch(
  edit self,
  piece: Piece,
  known: Known,
  hubs: Hubs,
  edit quota: Quota,
  needs: [Need],
  request: Request,
) -> Plan? {
  count = needs.sum(need => if need.goal.measure is :eccentricity { need.best.count } else { 0 })
  if count <= batch_size or not quota.allows_indirect(batch_size, piece, known, request.top) {
    return none
  }

  :covered(cover) = hubs else return :batch(
    hub_steps(piece, known, hubs.begun_sources(), edit quota, request.top),
    :hubs,
  )

  if not @is_remote_worthwhile(request, count) { return none }
  var steps = List<Step>()
  add_steps(edit steps, cover.most_remote(known, batch_size), :rim, known)
  if steps.is_empty() { none } else { :batch(steps, :remote) }
}

// The hubs' batch starts with those that it has `begun` with. If other rounds have taken many more,
// it searches from those again, given plenty to spare.
fn hub_steps(piece: Piece, known: Known, begun: [Int], edit quota: Quota, top: Top) -> List<Step> {
  taken = known.is_searched.first_items(batch_size).count(is_searched => is_searched) - begun.size
  may_repeat = taken > 2 * round_size and quota.grant_repeats(4 * batch_size, piece, known, top)
  var steps = List<Step>()
  add_steps(edit steps, begun, :center, known)
  for node in 0..piece.nodes.size {
    if steps.size == batch_size { break }
    if may_repeat or not known.is_searched[node] { add_steps(edit steps, [node], :center, known) }
  }

  steps
}

// Whether remote nodes still settle at least one of the `open` eccentricities for each search. They
// do so in bursts, so a trial takes a whole batch, and more if there's much at stake.
fn Planner.is_remote_worthwhile(edit self, request: Request, open: Int) -> Bool {
  goals =
    Goal.all.filter(goal => goal.measure is :eccentricity and is_distinct(goal, request.goals))
  next = Trial.running(open, @remote_count)
  edit trial = @trials.get_or_insert(goals, next)
  if trial is :running(open_before, start) and @remote_count - start >= max(batch_size, open / 32) {
    trial = if open_before - open >= @remote_count - start { next } else { :failed }
  }

  trial is not :failed
}

// A batch takes a pass for each level, so the more levels there are, the longer single searches are
// given to finish the job.
fn Planner.is_batch_due(self, piece: Piece, known: Known, needs: [Need]) -> Bool {
  if needs.sum(need => need.best.count) <= round_size { return false }
  levels = Extreme.least.value(known.eccentricities).high / max(1, piece.links.shortest_link)
  @rounds >= levels / 3
}

fn add_steps(edit steps: List<Step>, sources: [Int], goal: Goal, known: Known) {
  for source in sources {
    if not steps.any(step => step.source == source) { steps.push(Step.new(source, goal, known)) }
  }
}

// Returns the most promising of the nodes whose bounds are too wide for the goal.
fn candidates(piece: Piece, known: Known, goal: Goal, top: Top, limit: Int) -> Shortlist {
  claim result.count > 0 or goal.is_met_for(known.bounds(goal.measure), top)

  bounds = known.bounds(goal.measure)
  best = goal.target(bounds, top)
  links = piece.links
  match goal.extreme {
    :least => shortlist(
      bounds.size,
      limit,
      node => bounds[node].low <= best.high and goal.is_held_up_by(bounds[node], best),
      node => bounds[node].low,
      node => (known.remoteness(node), -links.degree(node)),
    )
    :greatest => shortlist(
      bounds.size,
      limit,
      node => bounds[node].high >= best.low and goal.is_held_up_by(bounds[node], best),
      node => -bounds[node].high,
      node => (-known.remoteness(node), links.degree(node)),
    )
  }
}

// Takes in a round's searches, after `known` has.
pub fn Planner.review(edit self, piece: Piece, known: Known, steps: [Step], findings: [Finding]) {
  @end_round(steps[..findings.size])
  for at, finding in findings {
    source = follow_up(piece, known, steps[at], finding.search) else continue
    @add_follow_up(source, steps[at].goal, known)
  }
}

pub fn Planner.review_batch(
  edit self,
  piece: Piece,
  known: Known,
  steps: [Step],
  sources: Sources,
  lanes: [Lane],
) {
  @end_round(steps[..lanes.size])
  if sources is :hubs { return }
  if sources is :remote { @remote_count += lanes.size }

  // A node that several central candidates turned out to be too far from may rule out many more.
  var misses = Map<Int, Int>()
  for at, lane in lanes {
    is_miss = lane.eccentricity * piece.links.shortest_link > steps[at].expected.low
    if is_miss and steps[at].goal is :center | :radius { misses.increment(lane.farthest) }
  }

  for source, count in misses {
    if count >= 4 { @add_follow_up(source, steps[0].goal, known) }
  }
}

fn Planner.end_round(edit self, steps: [Step]) {
  @rounds += 1
  @turn = (Int(steps[steps.size - 1].goal) + 1) % Goal.all.size
  @follow_ups.clear()
}

fn Planner.add_follow_up(edit self, source: Int, goal: Goal, known: Known) {
  if known.is_searched[source] or @follow_ups.any(step => step.source == source) { return }
  @follow_ups.push(Step { ..Step.new(source, goal, known), is_follow_up: true })
}
