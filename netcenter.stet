// Finds a network's exact diameter, radius, center, rim and most central nodes, usually with far
// fewer searches than there are nodes.
//
//     network = Network.unweighted(4, [(0, 1), (1, 2), (2, 3)])
//     for piece in measure(network) { Console.print("{piece.diameter} {piece.center}") }
//
// A node's eccentricity is its greatest distance to any node of its piece, and its total is the sum
// of its distances to them all. Each search from one node narrows the bounds on both for every
// node.
//
// network.stet builds the pieces. steps.stet measures a small one and rounds.stet a large one, and
// both keep what they learn in known.stet.

pub module

import ./adjacency
import ./bounds
import ./goals as questions
import ./network as networks { Piece }
import ./progress { Progress }
import ./ranking
import ./sorting { ascending, ascending_nodes }

pub type Bounds = bounds.Bounds
pub type Goal = questions.Goal
pub type InvalidNetwork = networks.InvalidNetwork
pub type Link = adjacency.Link
pub type Network = networks.Network
pub type NodeSet = ranking.NodeSet

// The types of Goal's columns.
pub type Extreme = ranking.Extreme
pub type Measure = questions.Measure

// What's known about one connected piece. Every list but `path` is in ascending order.
pub data Report {
  nodes: List<Int>,
  diameter: Bounds,  // The greatest eccentricity.
  radius: Bounds,    // The least eccentricity.
  least_total: Bounds,
  path: List<Int>,  // A shortest path between its two ends, whose length is `diameter.low`.
  rim: NodeSet,     // The nodes whose eccentricity is the diameter.
  center: NodeSet,  // The nodes whose eccentricity is the radius.
  median: NodeSet,  // The nodes with the least total.
  searches: Int,
}

pub type Outcome = finished | out_of_budget

// Returns a report on each connected piece, largest first. The answers to `goals` are exact, unless
// that would take more than `budget` searches. To be able to carry on after that, use a Survey.
pub fn measure(
  take network: Network,
  goals: [Goal] = Goal.all,
  budget: Size? = none,
) -> List<Report> {
  if budget is none {
    // With no budget to share, the pieces can be measured at once, and each forgotten when it's
    // done.
    var reports = List.filled(network.pieces.size, blank_report)
    reports.parallel_each((index, edit found) => {
      piece = network.pieces[index]
      var progress = Progress.new(piece)
      _ = progress.pursue(piece, goals, none)
      found = report(piece, progress)
    })

    return reports
  }

  var survey = Survey.new(network)
  _ = survey.run(goals, budget)
  survey.reports()
}

// A measurement that can be read at any point, and then continued.
pub type Survey {
  network: Network,
  progress: List<Progress>,  // One for each of the network's pieces.
  pub readonly searches: Size = 0,
}

pub fn Survey.new(take network: Network) -> Survey {
  Survey { progress: network.pieces.map(piece => Progress.new(piece)), network }
}

// Searches until the goals are met in every piece, or this call has made `budget` searches. Larger
// pieces are finished first.
pub fn Survey.run(edit self, goals: [Goal] = Goal.all, budget: Size? = none) -> Outcome {
  claim if budget is some(limit) { @searches <= old @searches + limit }
  claim if result is :out_of_budget { budget is some(limit) and @searches == old @searches + limit }

  claim (result is :finished) == every piece in @progress { piece.known.has_met(goals) }
  claim has_only_narrowed(@progress, old @progress)

  searches_before = @searches
  for index in 0..@progress.size {
    left = budget.map(limit => Size(limit - (@searches - searches_before)))
    (spent, is_met) = @progress[index].pursue(@network.pieces[index], goals, left)
    @searches += spent
    if not is_met { return :out_of_budget }
  }

  :finished
}

spec fn has_only_narrowed(after: [Progress], before: [Progress]) -> Bool {
  after.size == before.size
    and every index in 0..after.size { after[index].known.is_within(before[index].known) }
}

// Returns a report on each connected piece. The largest is first, and ties go by lowest node.
pub fn Survey.reports(self) -> List<Report> {
  List.filled_by(@progress.size, index => report(@network.pieces[index], @progress[index]))
}

// The position in `reports()` of the piece that a node is in.
pub fn Survey.piece_of(self, node: Int) -> Int {
  require 0 <= node < @network.node_count()

  @network.place(node).piece
}

// Bounds on a node's greatest distance to any node of its piece.
pub fn Survey.eccentricity(self, node: Int) -> Bounds {
  require 0 <= node < @network.node_count()

  place = @network.place(node)
  @progress[place.piece].known.eccentricities[place.position]
}

// Bounds on the sum of a node's distances to all the nodes of its piece.
pub fn Survey.total(self, node: Int) -> Bounds {
  require 0 <= node < @network.node_count()

  place = @network.place(node)
  @progress[place.piece].known.total(place.position)
}

const blank_report = Report {
  nodes: [],
  diameter: Bounds { low: 0, high: 0 },
  radius: Bounds { low: 0, high: 0 },
  least_total: Bounds { low: 0, high: 0 },
  path: [],
  rim: NodeSet { certain: [], undecided: [] },
  center: NodeSet { certain: [], undecided: [] },
  median: NodeSet { certain: [], undecided: [] },
  searches: 0,
}

fn report(piece: Piece, progress: Progress) -> Report {
  known = progress.known
  nodes = ascending(piece, piece.nodes)
  least_total = Extreme.least.value(known.totals)

  // While the nodes share their bounds, they're all certain or all undecided.
  median = if known.has_totals() {
    set_at(piece, Extreme.least.nodes(known.totals))
  } else if least_total.is_exact() {
    NodeSet { certain: nodes, undecided: [] }
  } else {
    NodeSet { certain: [], undecided: nodes }
  }

  Report {
    nodes,
    diameter: Extreme.greatest.value(known.eccentricities),
    radius: Extreme.least.value(known.eccentricities),
    least_total,
    path: known.longest_path.map(at => Int(piece.nodes[at])),
    rim: set_at(piece, Extreme.greatest.nodes(known.eccentricities)),
    center: set_at(piece, Extreme.least.nodes(known.eccentricities)),
    median,
    searches: progress.searches(),
  }
}

fn set_at(piece: Piece, positions: NodeSet) -> NodeSet {
  NodeSet {
    certain: ascending_nodes(piece, positions.certain),
    undecided: ascending_nodes(piece, positions.undecided),
  }
}
