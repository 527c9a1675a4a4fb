// The top k of some networks whose answers were worked out elsewhere.
import netcenter { Goal, Link, Network, RankedReport, Ranking, Standing, Survey, measure_top }
import sim
import tasks
import ../bench/portable { portable_grid }
import ../bench/shapes { Shape }
import ../helpers { build, check_ranking_narrowed }
import ./networks { fork, grid, social, three_pieces }

fn standings(ranking: Ranking) -> List<Standing> { ranking.exact() else panic("it has finished") }

// Each entry is written as node (rank, total).
fn listed(entries: [Standing]) -> Text {
  entries.map(entry => "{entry.node} ({entry.rank}, {entry.total})").join(", ")
}

fn described(network: Network, top: Int) -> List<Text> {
  measure_top(network, top)
    .map(piece => "{listed(standings(piece.ranking))} up to {piece.ranking.cutoff}")
}

test "a tie is never cut, and a k beyond the piece's size gives all its nodes" {
  first = "2 (1, 8), 3 (1, 8)"
  expect described(fork(), each(1, 2)) == ["{first} up to 8"]
  expect described(fork(), 3) == ["{first}, 1 (3, 10) up to 10"]
  expect described(fork(), each(4, 5)) == ["{first}, 1 (3, 10), 4 (4, 12), 5 (4, 12) up to 12"]
  expect described(fork(), each(6, Int.max_value()))
    == ["{first}, 1 (3, 10), 4 (4, 12), 5 (4, 12), 0 (6, 14) up to 14"]
}

test "a k under 1 is the caller's bug" {
  sim.allow_panics(3)
  top = each(0, -1, Int.min_value())
  expect tasks.isolated(() => measure_top(fork(), top)) fails tasks.StopReport { .. }
  expect tasks.isolated(() => Survey.new(fork()).rankings(top)) fails tasks.StopReport { .. }
  expect tasks.isolated(() => {
    var survey = Survey.new(fork())
    survey.run_top(top)
  }) fails tasks.StopReport { .. }
}

test "each piece has its own top k" {
  expect described(three_pieces(), 2) == [
    "0 (1, 11), 1 (1, 11), 2 (1, 11) up to 11",
    "4 (1, 7), 5 (1, 7) up to 7",
    "6 (1, 0) up to 0",
  ]
}

test "before any search, all six of six nodes are certain, but there's no exact answer" {
  var survey = Survey.new(fork())
  [ranking] = survey.rankings(6) else panic("one piece")
  expect ranking.entries.map(entry => entry.node) == [0, 1, 2, 3, 4, 5]
  expect ranking.entries.all(entry => entry.is_certain)
  expect ranking.exact() is none and survey.searches == 0
  expect survey.run_top(6, budget: 0) == :out_of_budget
}

expect Survey.new(Network.unweighted(0, [])).rankings(1).is_empty()

test "the grid is the one that the answers are for" {
  links = portable_grid(150, 100)
  expect links.first() == Link { from: 1, to: 0, length: 72 }
  expect links.last() == Link { from: 22_499, to: 22_349, length: 26 }
}

test "the top 5 of an even grid has twelve nodes" {
  inner = [2414, 2415, 2484, 2485].map(node => "{node} (1, 171500)")
  outer = [2344, 2345, 2413, 2416, 2483, 2486, 2554, 2555].map(node => "{node} (5, 171640)")
  expect described(grid(70, 1), 5) == ["{(inner + outer).join(", ")} up to 171640"]
}

// Checks the sums of a top 100's nodes and totals, and its first three entries and its last.
fn check_hundred(piece: RankedReport, nodes: Int, totals: Int, ends: Str) {
  found = standings(piece.ranking)
  expect found.size == 100 and piece.report.searches < 4000
  expect found.sum(entry => entry.node) == nodes and found.sum(entry => entry.total) == totals
  expect "{listed(found[..3])} to {listed(found[99..])}" == ends
}

test "the top 100 of a street grid" {
  set_time_limit(120s)
  check_hundred(
    measure_top(grid(150, 100), 100)[0],
    1_217_512,
    4_467_398_914,
    "12225 (1, 44182404), 12825 (2, 44200784), 12824 (3, 44213345) to 11020 (100, 45141218)",
  )
}

test "the top 100 of a social network with equal lengths" {
  set_time_limit(120s)
  check_hundred(
    measure_top(social(1), 100)[0],
    28_949,
    6_787_269,
    "0 (1, 54396), 2 (2, 55000), 1 (3, 58369) to 466 (100, 70865)",
  )
}

test "the top 100 of a social network with long lengths, and all five goals in the same call" {
  set_time_limit(120s)
  [piece] = measure_top(social(1_000_000), 100, Goal.all) else panic("one piece")
  check_hundred(
    piece,
    608_389,
    1_305_345_756_949,
    "1 (1, 12471082082), 0 (2, 12521718428), 12075 (3, 12533106452) to 4500 (100, 13417571414)",
  )

  report = piece.report
  expect report.diameter.exact() == 3_217_006 and report.rim.exact() == [11_066, 19_601]
  expect report.radius.exact() == 1_653_820 and report.center.exact() == [109]
  expect report.median.exact() == [1]
}

test "a top 10 in runs of 50 searches, then the top 100, and then less for nothing" {
  set_time_limit(120s)
  network = social(10_000)
  var survey = Survey.new(network), is_finished = false
  while not is_finished {
    (searches, before) = (survey.searches, survey.rankings(10)[0])
    is_finished = survey.run_top(10, budget: 50) is :finished
    expect survey.searches <= searches + 50

    // Each has the next within it, so they're all true if the last is.
    check_ranking_narrowed(survey.rankings(10)[0], before)
  }

  [ten] = survey.rankings(10) else panic("one piece")
  expect standings(ten).map(entry => entry.node)
    == [0, 3214, 7985, 14_951, 4, 10, 699, 970, 6706, 19_159]
  expect standings(ten).map(entry => entry.rank) == List.filled_by(10, at => at + 1)
  expect ten.cutoff.exact() == 118_376_230
  expect measure_top(network, 10) == [RankedReport { report: survey.reports()[0], ranking: ten }]

  expect survey.run_top(100) == :finished
  hundred = standings(survey.rankings(100)[0])
  expect hundred.size == 100 and hundred.sum(entry => entry.node) == 585_963
  expect listed(hundred[99..]) == "116 (100, 126132963)"

  searches = survey.searches
  expect survey.run_top(10) == :finished and survey.run([:median]) == :finished
  expect survey.searches == searches
}

// A round for the diameter can be left with a path to trace, which a run would otherwise do first.
test "after a top k has finished, less takes no search, wherever a budget cut an earlier round" {
  set_time_limit(120s)
  size = each(90, 150, 216, 300)
  var survey = Survey.new(build(size, each(Shape.scattered, :social).links(size, 1), 2))
  expect survey.run_top(3) == :finished
  while survey.run([:diameter], budget: 1) is :out_of_budget {
    var other = copy survey
    expect other.run_top(3, budget: 0) == :finished
    expect other.run([:median]) == :finished and other.run_top(2) == :finished
    expect other.searches == survey.searches
  }
}
