// What's been learned about one piece, and where to search next.
//
// The choice of source decides how many searches are needed, but can't make an answer wrong.
import ./search { Search }
import ./bounds { Bounds, is_no_wider, raise_lows }
import ./goals { Goal, Measure }
import ./neighborhoods { least_totals }
import ./network { Piece }
import ./triangle { Bands, narrow_eccentricities, narrow_totals }

pub type Progress {
  pub readonly eccentricities: List<Bounds>,
  pub readonly totals: List<Bounds>,
  pub readonly longest_path: List<Int> = [0],
  pub readonly searches: Size = 0,
  longest_distance: Int = 0,
  is_searched: List<Bool>,
  has_counted_neighborhoods: Bool = false,
  turn: Size = 0,  // The goals take turns, and this is the position in Goal.all of the next one.
  follow_up: Step? = none,
}

// A search to make, and the goal that it's for.
pub data Step { source: Int, goal: Goal, is_follow_up: Bool = false }

pub fn Progress.new(piece: Piece) -> Progress {
  size = piece.nodes.size
  Progress {
    eccentricities: List.filled(size, Bounds { low: 0, high: piece.distance_limit }),
    totals: List.filled(size, Bounds { low: 0, high: (size - 1) * piece.distance_limit }),
    is_searched: List.filled(size, false),
  }
}

pub fn Progress.bounds(self, measure: Measure) -> [Bounds] {
  match measure {
    :eccentricity => @eccentricities
    :total => @totals
  }
}

pub spec fn Progress.meets(self, goals: [Goal]) -> Bool {
  every goal in goals { goal.is_met(@bounds(goal.measure)) }
}

pub spec fn Progress.is_within(self, before: Progress) -> Bool {
  is_no_wider(@eccentricities, before.eccentricities) and is_no_wider(@totals, before.totals)
}

// Returns the search to make next, or none if all the goals are met.
pub fn Progress.next_step(self, goals: [Goal]) -> Step? {
  claim (result is none) == @meets(goals)

  if @follow_up is some(step) and @candidate(step.goal, goals) is not none { return step }
  for goal in Goal.all[@turn..] + Goal.all[..@turn] {
    if @candidate(goal, goals) is some(source) { return Step { source, goal } }
  }

  none
}

fn Progress.candidate(self, goal: Goal, wanted: [Goal]) -> Int? {
  if wanted.has(goal) { goal.best_candidate(@bounds(goal.measure), @totals) } else { none }
}

// Makes one search, which narrows the bounds for every goal and not just its own.
pub fn Progress.advance(edit self, piece: Piece, step: Step) {
  claim @is_within(old self)
  claim @searches == old @searches + 1

  // This costs several passes over the links, so it waits until the median is wanted.
  if step.goal is :median and not @has_counted_neighborhoods {
    raise_lows(edit @totals, least_totals(piece.links))
    @has_counted_neighborhoods = true
  }

  search = Search.new(piece.links, step.source)
  expected = @eccentricities[step.source]
  narrow_eccentricities(edit @eccentricities, 0, search)
  narrow_totals(edit @totals, 0, search, Bands.new(search))
  if search.eccentricity() > @longest_distance {
    @longest_distance = search.eccentricity()
    @longest_path = search.longest_path(piece.links)
  }

  @is_searched[step.source] = true
  @searches += 1
  @turn = (Int(step.goal) + 1) % Goal.all.size
  @follow_up = @follow_up_source(piece, step, search, expected)
    .map(source => Step { source, goal: step.goal, is_follow_up: true })
}

// A candidate that falls short of its bounds usually has many others like it. This returns a node
// whose search would have shown that, and so may settle them all. The idea is from Dragan, Habib
// and Viennot's work on certificates for the radius and the diameter.
fn Progress.follow_up_source(
  self,
  piece: Piece,
  step: Step,
  search: Search,
  expected: Bounds,
) -> Int? {
  if step.is_follow_up or step.goal.measure is :total { return none }
  reach = search.eccentricity()
  if step.goal.extreme is :greatest and reach < expected.high { return @inward_from(piece, search) }
  if reach > expected.low { search.farthest } else { none }
}

// Returns the most central-looking node that could give the source its exact upper bound.
fn Progress.inward_from(self, piece: Piece, search: Search) -> Int? {
  reach = search.eccentricity()
  var chosen: Int? = none, chosen_rank = (0, 0, 0)
  for node, known in @eccentricities {
    if @is_searched[node] or search.distance(node) + known.low > reach { continue }
    rank = (known.low, -piece.links.degree(node), @totals[node].high)
    if chosen is none or rank < chosen_rank { (chosen, chosen_rank) = (some(node), rank) }
  }

  chosen
}
