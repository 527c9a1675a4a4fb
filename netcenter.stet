// Finds a network's exact diameter, radius, center, rim and most central nodes, usually with far
// fewer searches than there are nodes.
//
//     network = Network.unweighted(4, [(0, 1), (1, 2), (2, 3)])
//     for piece in measure(network) { Console.print("{piece.diameter} {piece.center}") }
//
// A node's eccentricity is its greatest distance to any node of its piece, and its total is the sum
// of its distances to them all. Each search from one node narrows the bounds on both for every
// node.
//
// ARCHITECTURE.md says where each module fits. The claims here hold them to the true distances that
// truth.stet defines. Their terms are in reports.stet and proofs/netcenter.stet.

pub module

part reports, proofs/netcenter

import parallel
import ./adjacency
import ./batch { Batch, group_totals }
import ./bounds { encloses }
import ./extreme as extremes
import ./fan { Fan }
import ./goals as questions { Request }
import ./known as knowns { less_is_met, narrowing_keeps_it_met }
import ./network as networks { Piece, Place }
import ./progress as progresses { Progress }
import ./ranking as rankings {
  is_ranked, ranked_totals_give_an_exact_ranking, true_bounds_give_a_true_ranking,
}
import ./rounds { Rounds }
import ./search { Search }
import ./sorting { ascending, ascending_nodes }
import ./steps { Steps }

// Once a network is built, the only searches are those that these three count. A report makes none.
claim never uses Search.new except [Steps.pursue, Rounds.pursue, Progress.settle, Network.build]
claim never uses Search.new except [Piece.search, Network.build]
claim never uses Batch.search except [Rounds.pursue]
claim never uses group_totals except [Rounds.pursue]
claim never uses Fan.search except [Rounds.pursue]

pub type Bounds = bounds.Bounds
pub type Budget = progresses.Budget
pub type Contender = rankings.Contender
pub type Goal = questions.Goal
pub type InvalidNetwork = networks.InvalidNetwork
pub type Link = adjacency.Link
pub type Network = networks.Network
pub type NodeSet = extremes.NodeSet
pub type Ranking = rankings.Ranking
pub type Standing = rankings.Standing
pub type Top = rankings.Top

// The types of Goal's columns.
pub type Extreme = extremes.Extreme
pub type Measure = questions.Measure

// What's known about one connected piece. Every list but `path` is in ascending order.
pub data Report {
  nodes: List<Int>,
  diameter: Bounds,  // The greatest eccentricity.
  radius: Bounds,    // The least eccentricity.
  least_total: Bounds,
  path: List<Int>,  // A shortest path between its two ends, whose length is `diameter.low`.
  rim: NodeSet,     // The nodes whose eccentricity is the diameter.
  center: NodeSet,  // The nodes whose eccentricity is the radius.
  median: NodeSet,  // The nodes with the least total.
  searches: Int,
}

// A report on a piece, and what's known of its top k.
pub data RankedReport { report: Report, ranking: Ranking }

pub type Outcome = finished | out_of_budget

// Returns a report on each connected piece, largest first. The answers to `goals` are exact, unless
// that would take more than `budget` searches. To be able to carry on after that, use a Survey.
pub fn measure(
  take network: Network,
  goals: [Goal] = Goal.all,
  budget: Budget? = none,
) -> List<Report> {
  claim if budget is some(limit) { result.sum(found => found.searches) <= limit }
  claim result.size == network.pieces.size
  claim every index, piece in network.pieces {
    if piece.is_laid_out() { result[index].is_true(piece) }
  }

  // Only a budget that's all spent can leave a goal unanswered.
  claim every index, piece in network.pieces {
    if piece.is_laid_out()
        and not (budget is some(limit) and result.sum(found => found.searches) == limit) {
      every goal in goals { result[index].answers(goal) }
    }
  }

  if budget is none {
    // With no budget to share, the pieces can be measured at once, and each forgotten when it's
    // done. `blank_report` says why this fills in a list, where `measure_top` maps.
    request = Request.of_goals(goals)
    var reports = List.filled(network.pieces.size, blank_report)
    reports.parallel_each((index, edit found) => {
      found = measure_piece(network.pieces[index], request)
    })

    return reports
  }

  var survey = Survey.new(network)
  _ = survey.run(goals, budget)
  survey.reports()
}

// The same as `measure`, but it also finds each piece's top k, and has no other goals by default.
pub fn measure_top(
  take network: Network,
  top: Top,
  goals: [Goal] = [],
  budget: Budget? = none,
) -> List<RankedReport> {
  claim if budget is some(limit) { result.sum(found => found.report.searches) <= limit }
  claim result.size == network.pieces.size
  claim every index, piece in network.pieces {
    if piece.is_laid_out() { result[index].is_true(piece, top) }
  }

  claim every index, piece in network.pieces {
    if piece.is_laid_out()
        and not (budget is some(limit) and result.sum(found => found.report.searches) == limit) {
      result[index].answers(goals)
    }
  }

  request = Request.of_top(top, goals)
  if budget is none {
    return parallel.map(network.pieces, piece => rank_piece(piece, request))
  }

  var survey = Survey.new(network)
  _ = survey.pursue(request, budget)
  survey.ranked_reports(request)
}

// A measurement that can be read at any point, and then continued.
pub type Survey {
  network: Network,
  progress: List<Progress>,  // One for each of the network's pieces.
  pub readonly searches: Size = 0,

  // The last request for goals or a top k, and how many of the pieces its runs got past.
  request: Request = Request { goals: [] },
  finished: Size = 0,
}
  claim @progress.size == @network.pieces.size
  claim @finished <= @progress.size
    and every index in 0..@finished { @progress[index].known.has_met(@request) }
  claim @searches == @progress.sum(piece => piece.searches())
  // However early the work stops, all that's known of each piece is true.
  claim every index, piece in @network.pieces {
    if piece.is_laid_out() { @progress[index].is_true(piece) }
  }

pub fn Survey.new(take network: Network) -> Survey {
  claim identical(result.network, network) and result.searches == 0

  Survey { progress: network.pieces.map(piece => Progress.new(piece)), network }
}

// Searches until the goals are met in every piece, or this call has made `budget` searches. Larger
// pieces are finished first.
pub fn Survey.run(edit self, goals: [Goal] = Goal.all, budget: Budget? = none) -> Outcome {
  claim if budget is some(limit) { @searches <= old @searches + limit }
  claim if result is :out_of_budget { budget is some(limit) and @searches == old @searches + limit }

  claim (result is :finished) == have_met(@progress, Request.of_goals(goals))
  claim has_only_narrowed(@progress, old @progress)
  claim identical(@network, old @network)

  // A run that would finish with no budget at all does the same with any other.
  claim if have_met(old @progress, Request.of_goals(goals)) {
    @searches == old @searches and identical(@progress, old @progress)
  }

  // Once a top k has finished, the median takes no search.
  claim every top: Top {
    if goals == [Goal.median] and have_met(old @progress, Request.of_top(top, [])) {
      @searches == old @searches
    }
  }

  prove every top: Top {
    every piece in @progress {
      if is_ranked(piece.known.totals, top) { Goal.median.is_met(piece.known.totals) }
    }
  }

  @pursue(Request.of_goals(goals), budget)
}

// The same as `run`, but it also finds each piece's top k, and has no other goals by default.
pub fn Survey.run_top(edit self, top: Top, goals: [Goal] = [], budget: Budget? = none) -> Outcome {
  claim if budget is some(limit) { @searches <= old @searches + limit }
  claim if result is :out_of_budget { budget is some(limit) and @searches == old @searches + limit }

  claim (result is :finished) == have_met(@progress, Request.of_top(top, goals))
  claim has_only_narrowed(@progress, old @progress)
  claim identical(@network, old @network)

  // Earlier work is kept, so a request that's answered already takes no search.
  claim if have_met(old @progress, Request.of_top(top, goals)) {
    @searches == old @searches and identical(@progress, old @progress)
  }

  @pursue(Request.of_top(top, goals), budget)
}

// Gives each of `nodes` an exact eccentricity and an exact total, in that order, until this call
// has made `budget` searches. Each takes one search, unless both are exact already.
pub fn Survey.run_nodes(edit self, nodes: [Int], budget: Budget? = none) -> Outcome {
  require nodes.all(node => 0 <= node < @network.node_count())
  spec is_laid_out = every piece in old @network.pieces { piece.is_laid_out() }
  claim if budget is some(limit) { @searches <= old @searches + limit }
  claim if result is :out_of_budget { budget is some(limit) and @searches == old @searches + limit }

  claim if is_laid_out {
    (result is :finished) == every node in nodes { @has_settled(node) }
  }

  claim has_only_narrowed(@progress, old @progress)
  claim identical(@network, old @network)

  // Each search is for a different node that needed one, and is ahead of all that still do.
  claim every end in 0..=nodes.size {
    if is_laid_out and (end == nodes.size or not @has_settled(nodes[end])) {
      @searches <= old @searches + (old self).count_unsettled(nodes[..end])
    }
  }

  searches_before = @searches
  for done, node in nodes {
    invariant has_only_narrowed(@progress, old @progress) and identical(@network, old @network)
    invariant if is_laid_out {
      (every earlier in nodes[..done] { @has_settled(earlier) })
        and @searches <= old @searches + (old self).count_unsettled(nodes[..done])
    }

    spec before = self
    Place { piece, position } = @network.place(node)
    left = budget.map(limit => Budget(limit - (@searches - searches_before)))
    (spent, is_settled) = @progress[piece].settle(@network.pieces[piece], position, left)
    @searches += spent
    proof narrowing_keeps_it_met(before.progress[piece].known, @progress[piece].known, @request)
    proof settled_nodes_stay_settled(old self, before)
    proof settled_nodes_stay_settled(before, self)
    if not is_settled { return :out_of_budget }
  }

  :finished
}

// Returns a report on each connected piece. The largest is first, and ties go by lowest node.
pub fn Survey.reports(self) -> List<Report> {
  claim result.size == @network.pieces.size
  claim result.sum(found => found.searches) == @searches
  claim every index, piece in @network.pieces {
    if piece.is_laid_out() { result[index].is_true(piece) }
  }

  // So a run that has finished leaves exact answers to its goals.
  claim every index, piece in @network.pieces {
    every goal: Goal {
      if piece.is_laid_out() and goal.is_met(@progress[index].known.bounds(goal.measure)) {
        result[index].answers(goal)
      }
    }
  }

  List.filled_by(@progress.size, index => report(@network.pieces[index], @progress[index]))
}

// Returns what's known of each piece's top k, in the order of `reports()`. It makes no search, and
// needn't be for a k that a run asked for.
pub fn Survey.rankings(self, top: Top) -> List<Ranking> {
  claim result.size == @network.pieces.size
  claim every index, piece in @network.pieces {
    if piece.is_laid_out() {
      result[index].follows(piece.nodes, @progress[index].known.each_total(), top)
        and result[index].is_true(piece.nodes, true_values(piece, :total), top)
    }
  }

  // So a run for the top k has finished just when these have, and then all their numbers are exact.
  claim every index, piece in @network.pieces {
    if piece.is_laid_out() {
      result[index].is_finished() == is_ranked(@progress[index].known.totals, top)
        and result[index].is_exact() == result[index].is_finished()
    }
  }

  List.filled_by(@progress.size, index => ranking_of(@network.pieces[index], @progress[index], top))
}

// The position in `reports()` of the piece that a node is in.
pub fn Survey.piece_of(self, node: Int) -> Int {
  require 0 <= node < @network.node_count()

  @network.place(node).piece
}

// Bounds on a node's greatest distance to any node of its piece.
pub fn Survey.eccentricity(self, node: Int) -> Bounds {
  require 0 <= node < @network.node_count()
  claim if @network.pieces.get(@network.place(node).piece) is some(piece) and piece.is_laid_out() {
    result.low <= piece.links.eccentricity(@network.place(node).position) <= result.high
  }

  place = @network.place(node)
  @progress[place.piece].known.eccentricities[place.position]
}

// Bounds on the sum of a node's distances to all the nodes of its piece.
pub fn Survey.total(self, node: Int) -> Bounds {
  require 0 <= node < @network.node_count()
  claim if @network.pieces.get(@network.place(node).piece) is some(piece)
      and piece.is_laid_out()
      and piece.links.has_node(@network.place(node).position) {
    result.low <= piece.links.total(@network.place(node).position) <= result.high
  }

  // So what `run_nodes` calls settled is just what a caller sees.
  claim if @eccentricity(node) returns other {
    @has_settled(node) == (result.is_exact() and other.is_exact())
  }

  place = @network.place(node)
  @progress[place.piece].known.total(place.position)
}

// How many of a piece's searches only traced a path, and how many were for named nodes. Tests hold
// the rest to one for each node.
internal fn Survey.retraces(self, piece: Int) -> Int { @progress[piece].retraces() }

internal fn Survey.named_searches(self, piece: Int) -> Size { @progress[piece].named_searches }

fn measure_piece(piece: Piece, request: Request) -> Report {
  claim if piece.is_laid_out() {
    result.is_true(piece) and every goal in request.goals { result.answers(goal) }
  }

  var progress = Progress.new(piece)
  _ = progress.pursue(piece, request, none)
  report(piece, progress)
}

fn rank_piece(piece: Piece, request: Request) -> RankedReport {
  claim if piece.is_laid_out() and request.goals.has(:median) {
    result.is_true(piece, request.top) and result.answers(request.goals)
  }

  var progress = Progress.new(piece)
  _ = progress.pursue(piece, request, none)
  ranked_report(piece, progress, request.top)
}

fn Survey.ranked_reports(self, request: Request) -> List<RankedReport> {
  claim result.size == @network.pieces.size
  claim result.sum(found => found.report.searches) == @searches
  claim every index, piece in @network.pieces {
    if piece.is_laid_out() { result[index].is_true(piece, request.top) }
  }

  claim every index, piece in @network.pieces {
    if piece.is_laid_out() and request.goals.has(:median) and have_met(@progress, request) {
      result[index].answers(request.goals)
    }
  }

  List.filled_by(
    @progress.size,
    index => ranked_report(@network.pieces[index], @progress[index], request.top),
  )
}

fn Survey.pursue(edit self, request: Request, budget: Budget?) -> Outcome {
  claim if budget is some(limit) { @searches <= old @searches + limit }
  claim if result is :out_of_budget { budget is some(limit) and @searches == old @searches + limit }

  claim (result is :finished) == have_met(@progress, request)
  claim has_only_narrowed(@progress, old @progress)
  claim identical(@network, old @network)
  claim if have_met(old @progress, request) {
    @searches == old @searches and identical(@progress, old @progress)
  }

  // Looking over a finished piece takes a pass over its nodes, so this starts where it left off.
  if request != @request { (@request, @finished) = (request, 0) }
  searches_before = @searches
  while @finished < @progress.size {
    index = @finished

    // With a budget of 0 this piece would be finished as it stands, so it is with any other. A
    // round that an earlier run left waits until the piece needs more.
    if @progress[index].known.meets(request) {
      @finished += 1
      continue
    }

    left = budget.map(limit => Budget(limit - (@searches - searches_before)))
    (spent, is_met) = @progress[index].pursue(@network.pieces[index], request, left)
    @searches += spent
    if not is_met { return :out_of_budget }
    @finished += 1
  }

  :finished
}
