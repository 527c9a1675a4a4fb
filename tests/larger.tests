// Checks networks that are too large for all_pairs.tests, against a search from every node.
import graph
import netcenter { Goal, Link, Network, Survey, measure, measure_top }
import random
import ../bench/shapes { Shape }
import ../helpers { Job, build, check_ranking_narrowed, name_nodes, scaled }
import ./networks { damaged_links }
import ./truth { Truth }

const size = 500

test "each kind of network gets the answers that a search from every node gives" {
  links = each(Shape.all).links(size, each(1, 100))
  truth = Truth.new(size, links)
  reports = measure(Network.weighted(size, links))
  truth.check_answers(reports)
  expect reports.all(piece => piece.searches <= piece.nodes.size)

  // So it does as a large piece, under budgets that cut its rounds.
  network = build(size, links, 2)
  var survey = Survey.new(network), budget = 1
  while survey.run(Goal.all, budget) is :out_of_budget {
    truth.check_bounds(survey)
    budget += 2
  }

  truth.check_bounds(survey)
  truth.check_answers(survey.reports())
  expect survey.reports() == measure(network)
}

test "any damaged network gets the true answers, if the goals change mid-round" (seed: u64) {
  set_time_limit(120s)
  var rng = random.new(seed)
  count = 100 + rng.below(200)
  links = damaged_links(count, edit rng)
  truth = Truth.new(count, links)

  var survey = Survey.new(build(count, links, 2))
  for _ in 0..8 {
    _ = survey.run(Goal.all.filter(_ => rng.below(2) == 0), 1 << rng.below(7))
    truth.check_bounds(survey)
  }

  // Each search might need another to trace its path.
  expect survey.run(Goal.all, 2 * count) == :finished
  truth.check_bounds(survey)
  truth.check_answers(survey.reports())
}

test "any network gets the true answers, with lengths up to the longest it accepts" (seed: u64) {
  set_time_limit(120s)
  var rng = random.new(seed)
  count = 60 + rng.below(200)
  var links = Shape.all[rng.below(Shape.all.size)].links(count, [1, 100, 100_000][rng.below(3)])
  links[rng.below(links.size)].length *= 1 << rng.below(14)
  widest = Truth.new(count, links).eccentricities.max() else panic("there are nodes")
  most = 1_000_000_000_000_000_000 / max(links.sum(link => link.length), count * widest)
  links = scaled(links, if rng.below(2) == 0 { most } else { max(1, most >> rng.below(40)) })
  truth = Truth.new(count, links)

  var survey = Survey.new(build(count, links, 2))
  while survey.run([:median], 1 + rng.below(60)) is :out_of_budget { truth.check_bounds(survey) }
  expect survey.run() == :finished
  truth.check_bounds(survey)
  truth.check_answers(survey.reports())
}

test "each kind gets the top k that a search from every node gives, however its rounds are cut" {
  set_time_limit(120s)
  links = each(Shape.all).links(size, each(1, 100))
  truth = Truth.new(size, links)
  network = build(size, links, 2)
  for (top, goals) in [(7, List<Goal>()), (40, Goal.all.list()), (size, List<Goal>())] {
    var survey = Survey.new(network), budget = 1
    while survey.run_top(top, goals, budget) is :out_of_budget {
      truth.check_rankings(survey, top)
      budget += 6
    }

    truth.check_bounds(survey)
    truth.check_rankings(survey, top)
    expect survey.rankings(top).all(ranking => ranking.exact() is not none)
    pieces = measure_top(network, top, goals)
    expect pieces.map(piece => piece.report) == survey.reports()
    expect pieces.map(piece => piece.ranking) == survey.rankings(top)
  }
}

test "any damaged network gets the true top k, if k and the goals change mid-round" (seed: u64) {
  set_time_limit(120s)
  var rng = random.new(seed)
  count = 100 + rng.below(400)
  links = damaged_links(count, edit rng)
  truth = Truth.new(count, links)

  var survey = Survey.new(build(count, links, 2))
  for _ in 0..8 {
    (top, budget) = (1 + rng.below(1 << rng.below(7)), 1 << rng.below(8))
    goals = Goal.all.filter(_ => rng.below(4) == 0)
    before = survey.rankings(top)
    job: Job = if rng.below(4) == 0 { :goals(goals) } else { :top(top, goals) }
    _ = job.run(edit survey, budget)
    truth.check_values(survey)
    truth.check_rankings(survey, top)
    for at, ranking in survey.rankings(top) { check_ranking_narrowed(ranking, before[at]) }
  }

  // Each search might need another to trace its path.
  expect survey.run_top(30, Goal.all, 2 * count) == :finished
  truth.check_rankings(survey, 30)
  truth.check_answers(survey.reports())
}

test "any damaged network gets the true answers, if nodes are named mid-round" (seed: u64) {
  set_time_limit(120s)
  var rng = random.new(seed)
  count = 100 + rng.below(300)
  links = damaged_links(count, edit rng)
  truth = Truth.new(count, links)

  // The request stays the same, so each run carries on with the round that the last one left.
  var survey = Survey.new(build(count, links, 2))
  (top, goals) = ([0, 0, 1, 30][rng.below(4)], Goal.all.filter(_ => rng.below(2) == 0))
  job: Job = if top == 0 { :goals(goals) } else { :top(top, goals) }
  for _ in 0..8 {
    // A social network's hubs have low numbers, and are the sources that the rounds would choose.
    nodes = List.filled_by(rng.below(6), _ => rng.below(1 + ((count - 1) >> rng.below(8))))
    _ = name_nodes(edit survey, nodes, rng.below(6))
    truth.check_values(survey)
    truth.check_rankings(survey, 30)

    _ = job.run(edit survey, rng.below(1 << rng.below(8)))
    truth.check_bounds(survey)
  }

  // Each search might need another to trace its path.
  expect survey.run_top(30, Goal.all, 2 * count) == :finished
  truth.check_rankings(survey, 30)
  truth.check_answers(survey.reports())
}

test "the tests' plain search agrees with the graph library's" {
  links = each(Shape.all).links(100, 100)
  reference = graph.Network.undirected(100, links.map(link => (link.from, link.to)))
    else panic("the links are valid")
  truth = Truth.new(100, links)
  for source in 0..100 {
    paths = reference.shortest_paths([source], links.map(link => u32(link.length)))
    distances = List.filled_by(100, node => paths.cost(node)).filter_map(cost => cost)
    expect truth.eccentricities[source] == distances.max()
      and truth.totals[source] == distances.sum()
  }
}

test "before any search, a large piece's path is its lowest node" {
  star = build(9, List.filled_by(8, leaf => Link { from: leaf, to: 8 }), 2)
  expect measure(star, budget: 0)[0].path == [0]
}

test "a line of a million nodes" {
  line = Network.unweighted(1_000_001, List.filled_by(1_000_000, node => (node, node + 1)))
  piece = measure(line, budget: 5)[0]
  expect piece.diameter.exact() == 1_000_000 and piece.path == piece.nodes
  expect piece.center.exact() == [500_000] and piece.median.exact() == [500_000]
  expect piece.least_total.exact() == 500_000 * 500_001
}
