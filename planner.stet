// Chooses where to search next.
//
// The choice of source decides how many searches are needed, but can't make an answer wrong.
import ./bounds { Bounds }
import ./goals { Goal }
import ./known { Finding, Known }
import ./network { Piece }
import ./search { Search }
import ./shortlist { Rank, Shortlist, shortlist }

// A search to make, and the goal that it's for. `expected` is the source's eccentricity beforehand.
pub data Step { source: Int, goal: Goal, expected: Bounds, is_follow_up: Bool = false }

pub type Planner {
  is_searched: List<Bool>,
  turn: Size = 0,  // The goals take turns, and this is the position in Goal.all of the next one.
  rounds: Size = 0,
  follow_ups: List<Step> = [],
}

// How many searches a large piece makes at once. Taking it from the number of cores would make the
// reports differ between machines.
const round_size = 4

pub fn Planner.new(piece: Piece) -> Planner {
  Planner { is_searched: List.filled(piece.nodes.size, false) }
}

// Returns the next round's searches, or no searches if all the goals are met.
pub fn Planner.next_steps(self, piece: Piece, known: Known, goals: [Goal]) -> List<Step> {
  size = if piece.kind is :small or @rounds == 0 { 1 } else { round_size }
  var open = List<(Goal, Shortlist)>()
  for offset in 0..Goal.all.size {
    goal = Goal.all[(@turn + offset) % Goal.all.size]
    if not goals.has(goal) or goals.any(other => other.includes(goal)) { continue }
    best = candidates(piece, known, goal, size)
    if best.count > 0 { open.push((goal, best)) }
  }

  var steps = @follow_ups.filter(step => open.any(((goal, _)) => goal == step.goal))
  if @rounds == 0 and open.first() is some((goal, _)) {
    steps.push(step_from(piece.lowest, goal, known))
  }

  for place in 0..size {
    for (goal, best) in open {
      source = best.nodes.get(place) else continue
      if not steps.any(step => step.source == source) { steps.push(step_from(source, goal, known)) }
    }
  }

  steps.truncate(size)
  steps
}

fn step_from(source: Int, goal: Goal, known: Known) -> Step {
  Step { source, goal, expected: known.eccentricities[source] }
}

// Returns the most promising of the nodes whose bounds are too wide for the goal.
fn candidates(piece: Piece, known: Known, goal: Goal, limit: Int) -> Shortlist {
  bounds = known.bounds(goal.measure)
  best = goal.extreme.value(bounds)
  shortlist(
    bounds.size,
    limit,
    node => goal.is_held_up_by(bounds[node], best),
    node => {
      match goal.extreme {
        :least => (bounds[node].low, remoteness(known, node), -piece.links.degree(node))
        :greatest => (-bounds[node].high, -remoteness(known, node), piece.links.degree(node))
      }
    },
  )
}

// A guess at how far out a node is, to break ties.
inline fn remoteness(known: Known, node: Int) -> Int {
  if known.has_totals() { return known.totals[node].high }
  known.eccentricities[node].low + known.eccentricities[node].high
}

// Takes in a round's searches, after `known` has.
pub fn Planner.review(edit self, piece: Piece, known: Known, steps: [Step], findings: [Finding]) {
  for finding in findings { @is_searched[finding.search.source] = true }
  @rounds += 1
  @turn = (Int(steps[findings.size - 1].goal) + 1) % Goal.all.size
  @follow_ups.clear()
  for at, finding in findings {
    source = @follow_up(piece, known, steps[at], finding.search) else continue
    if @is_searched[source] or @follow_ups.any(step => step.source == source) { continue }
    @follow_ups.push(Step { ..step_from(source, steps[at].goal, known), is_follow_up: true })
  }
}

// A candidate that falls short of its bounds usually has many others like it. This returns a node
// whose search would have shown that, and so may settle them all. The idea is from Dragan, Habib
// and Viennot's work on certificates for the radius and the diameter.
fn Planner.follow_up(self, piece: Piece, known: Known, step: Step, search: Search) -> Int? {
  if step.is_follow_up or step.goal.measure is :total { return none }
  reach = search.eccentricity()
  if step.goal.extreme is :greatest and reach < step.expected.high {
    return @inward_from(piece, known, search)
  }

  if reach > step.expected.low { search.farthest } else { none }
}

// Returns the most central-looking node that could give the source its exact upper bound.
fn Planner.inward_from(self, piece: Piece, known: Known, search: Search) -> Int? {
  reach = search.eccentricity()
  bounds = known.eccentricities
  best = shortlist(
    bounds.size,
    1,
    node => search.distance(node) + bounds[node].low <= reach and not @is_searched[node],
    node => (bounds[node].low, -piece.links.degree(node), remoteness(known, node)),
  )

  best.nodes.first()
}
