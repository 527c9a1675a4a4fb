// Runs for named nodes, in networks whose answers were worked out elsewhere.
import netcenter { Goal, Network, Survey }
import sim
import tasks
import ../bench/shapes { Shape }
import ../helpers { build }
import ./networks { fork, grid, social, three_pieces }

fn after(take network: Network, goals: [Goal]) -> Survey {
  var survey = Survey.new(network)
  expect survey.run(goals) == :finished
  survey
}

// Each node is written as (eccentricity, total).
fn values(survey: Survey, nodes: [Int]) -> Text {
  nodes.map(node => "({survey.eccentricity(node)}, {survey.total(node)})").join(" ")
}

// Returns how many searches it took to finish.
fn settle(edit survey: Survey, nodes: [Int]) -> Int {
  before = survey.searches
  expect survey.run_nodes(nodes) == :finished
  survey.searches - before
}

test "a repeat costs nothing, in the same list or a later one" {
  var survey = after(fork(), [:diameter])
  expect settle(edit survey, [4, 1, 4]) <= 2
  expect values(survey, [4, 1]) == "(4, 12) (3, 10)"
  expect survey.run_nodes([4, 1, 4], budget: 0) == :finished
}

test "an empty list is finished, and a budget of 0 makes no search" {
  var survey = Survey.new(fork())
  expect survey.run_nodes([]) == :finished
  expect survey.run_nodes([2], budget: 0) == :out_of_budget
  expect survey.searches == 0
}

test "a node that doesn't exist is the caller's bug, even if the budget ends before its turn" {
  sim.allow_panics(2)
  node = each(6, -1)
  expect tasks.isolated(() => {
    var survey = Survey.new(fork())
    survey.run_nodes([node])
  }) fails tasks.StopReport { .. }

  expect tasks.isolated(() => {
    var survey = Survey.new(fork())
    survey.run_nodes([2, node], budget: 0)
  }) fails tasks.StopReport { .. }
}

test "nodes whose values are exact already take no search" {
  var survey = after(three_pieces(), [:diameter])
  expect settle(edit survey, [6, 5, 3]) == 0
  expect values(survey, [6, 5, 3]) == "(0, 0) (7, 7) (6, 13)"
}

test "the list's order counts, and not the pieces' sizes" {
  var survey = Survey.new(three_pieces())
  expect survey.run_nodes([5, 3], budget: 1) == :out_of_budget
  expect values(survey, [5]) == "(7, 7)"
  expect survey.reports().map(piece => piece.searches) == [0, 1, 0]
}

test "a large piece's values show at once with no median, and a later top 100 is exact" {
  set_time_limit(120s)
  var survey = after(grid(150, 100), [:diameter])
  expect settle(edit survey, [5000]) == 1
  expect values(survey, [5000]) == "(5145, 54320296)"
  expect settle(edit survey, [12_225]) == 1
  expect values(survey, [12_225]) == "(3859, 44182404)"

  ranking = survey.rankings(1)[0]
  expect ranking.entries[0].node == 12_225 and ranking.entries[0].total.exact() == 44_182_404
  expect ranking.cutoff.high == 44_182_404 and survey.reports()[0].least_total.high == 44_182_404

  expect survey.run_top(100) == :finished
  hundred = survey.rankings(100)[0].exact() else panic("it has finished")
  expect hundred.size == 100 and hundred.sum(entry => entry.node) == 1_217_512
  expect hundred.sum(entry => entry.total) == 4_467_398_914
  expect values(survey, [5000]) == "(5145, 54320296)"
}

test "the same list carries on where a budget stopped it" {
  set_time_limit(120s)
  var survey = after(social(10_000), Goal.all)
  before = survey.searches
  expect survey.run_nodes([7000, 5000, 6000], budget: 2) == :out_of_budget
  expect survey.searches == before + 2
  expect values(survey, [7000, 5000]) == "(20766, 212871227) (18475, 148946066)"
  expect settle(edit survey, [7000, 5000, 6000]) == 1
  expect values(survey, [6000]) == "(20467, 189196098)"
}

test "with equal lengths, a later median is exact" {
  set_time_limit(120s)
  var survey = after(social(1), [:diameter])
  expect settle(edit survey, [19_999, 10_000]) <= 2
  expect values(survey, [19_999, 10_000]) == "(6, 94127) (6, 91236)"
  expect survey.run([:median]) == :finished
  piece = survey.reports()[0]
  expect piece.median.exact() == [0] and piece.least_total.exact() == 54_396
}

test "a source whose total hasn't been shown yet takes no second search" {
  set_time_limit(120s)
  var survey = after(social(1), [:diameter])
  expect not survey.total(0).is_exact()
  expect survey.run_nodes([0], budget: 0) == :finished
  expect survey.total(0).exact() == 54_396
}

// If a run went on with the round, a budget of 0 would finish with fewer searches than a larger
// one.
test "once named nodes have answered a request, its cut round takes no more searches" {
  set_time_limit(120s)
  (max_length, goal) = each((1, Goal.diameter), (100, :median))
  var survey = Survey.new(build(90, Shape.scattered.links(90, max_length), 2))
  while survey.run([goal], budget: 1) is :out_of_budget {
    var other = copy survey
    _ = settle(edit other, List.filled_by(90, node => node))
    searches = other.searches
    expect other.run([goal]) == :finished and other.searches == searches
  }
}
