// A poor choice of sources gives the right answers slowly, so only these tests would notice one.
import netcenter { Goal, Link, Network, Survey, measure, measure_top }
import random
import ../bench/shapes { Shape }
import ../helpers { allowance, build, check_search_counts, scaled }

const size = 2500

fn searches(shape: Shape, max_length: Int, goals: [Goal]) -> Int {
  measure(Network.weighted(size, shape.links(size, max_length)), goals)[0].searches
}

test "the diameter and radius take searches from under 2% of the nodes" {
  shape = each(Shape.line, :grid, :streets, :tree, :social)
  expect searches(shape, each(1, 100), [:diameter, :radius]) < size / 50
}

test "the center and rim of a wide network take searches from under 2% of the nodes" {
  shape = each(Shape.line, :grid, :streets, :tree)
  expect searches(shape, each(1, 100), [:center, :rim]) < size / 50
}

test "the median of a social network or a tree takes searches from under 2% of the nodes" {
  expect searches(each(Shape.social, :tree), 1, [:median]) < size / 50
}

test "the median of a tree takes one search, whatever its lengths" {
  expect searches(each(Shape.line, :tree), each(1, 100), [:median]) == 1
}

test "the median of a street map takes under 10%" {
  expect searches(:streets, each(1, 100), [:median]) < size / 10
}

test "the median of a large weighted social network takes searches from under 10% of the nodes" {
  links = Shape.social.links(2 * size, 100)
  expect measure(Network.weighted(2 * size, links), [:median])[0].searches < 2 * size / 10
}

test "the median of a social network takes as few searches after its diameter as before" {
  var survey = Survey.new(Network.weighted(2 * size, Shape.social.links(2 * size, 1)))
  _ = survey.run([:diameter])
  expect survey.run([:median], budget: 2 * size / 25) == :finished
}

test "no goal costs much more for coming after another, or after a part of its work" {
  set_time_limit(120s)
  (shape, max_length) = each((Shape.social, 1), (:social, 100), (:tree, 1), (:streets, 1))
  network = Network.weighted(2 * size, shape.links(2 * size, max_length))
  limits = Goal.all.map(goal => allowance(network, goal))
  for earlier in Goal.all {
    for budget in [7, 2 * size] {
      var begun = Survey.new(network)
      _ = begun.run([earlier], budget)
      for at, goal in Goal.all {
        var survey = copy begun
        _ = survey.run([goal])
        expect survey.reports()[0].searches - begun.reports()[0].searches <= limits[at]
      }
    }
  }
}

// The planner never searches from a settled node, so naming the best ones takes away its choices.
test "no goal costs much more for coming after some named nodes, even the most central" {
  set_time_limit(120s)
  (shape, max_length) = each((Shape.social, 1), (:social, 100), (:tree, 1), (:streets, 100))
  network = Network.weighted(2 * size, shape.links(2 * size, max_length))
  limits = Goal.all.map(goal => allowance(network, goal))
  central = measure_top(network, 20)[0].ranking.entries.map(entry => entry.node)
  for nodes in [central, [size].list()] {
    var begun = Survey.new(network)
    _ = begun.run_nodes(nodes)
    for at, goal in Goal.all {
      var survey = copy begun
      _ = survey.run([goal])
      expect survey.reports()[0].searches - begun.reports()[0].searches <= limits[at]
    }
  }
}

// Hangs a chain of `count` more nodes from the last one.
fn with_tail(take links: List<Link>, node_count: Int, count: Int) -> Network {
  for node in node_count..node_count + count { links.push(Link { from: node - 1, to: node }) }
  Network.weighted(node_count + count, links)
}

test "a chain of 30 nodes doesn't stop a social network's median from being cheap" {
  network = with_tail(Shape.social.links(2 * size, 1), 2 * size, 30)
  expect measure(network, [:median], budget: 2 * size / 25)[0].median.exact() is not none
}

// Neighborhoods don't see to the end of the longest chain, so it takes a few sweeps of 128.
test "no goal costs much more for a few outlying nodes, however far out they are" {
  set_time_limit(120s)
  (shape, max_length) = each((Shape.social, 1), (:social, 100), (:tree, 1), (:streets, 100))
  links = shape.links(2 * size, max_length)
  for goal in Goal.all {
    without = measure(with_tail(links, 2 * size, 0), [goal])[0].searches
    for count in [10, 30, 300] {
      limit = Size(2 * without + 3 * 128)
      expect measure(with_tail(links, 2 * size, count), [goal], limit)[0].searches < limit
    }
  }
}

// Replaces each node by a team who all know each other, and whose leader has the node's links.
fn in_teams(shape: Shape, count: Int, team_size: Int) -> List<Link> {
  var links =
    shape.links(count, 1).map(link => Link { from: team_size * link.from, to: team_size * link.to })
  for from in 0..team_size * count {
    for to in from / team_size * team_size..from { links.push(Link { from, to }) }
  }

  links
}

test "the median of a network of small teams takes under 20%" {
  network = Network.weighted(2 * size, in_teams(:tree, 2 * size / 5, 5))
  expect measure(network, [:median])[0].searches < 2 * size / 5
}

// Equal lengths get searches and bounds of their own, which mustn't shut out better ones.
test "no goal costs much more for all the lengths being equal, than if one is longer" {
  set_time_limit(120s)
  (shape, team_size) = (each(Shape.tree, :social), each(1, 4, 10))
  var links = in_teams(shape, 2 * size / team_size, team_size)
  equal = Network.weighted(2 * size, links)
  links[links.size - 1].length = 2
  unequal = Network.weighted(2 * size, links)
  for goal in Goal.all {
    expect measure(equal, [goal])[0].searches <= 2 * measure(unequal, [goal])[0].searches + 3 * 128
  }
}

// The largest factor is near the most that these networks' sums allow.
test "no goal costs much more for the lengths being in a smaller unit" {
  set_time_limit(120s)
  links = each(Shape.social, :scattered, :streets, :tree).links(size, each(1, 100))
  costs = Goal.all.map(goal => measure(build(size, links, 2), [goal])[0].searches)
  for factor in [300, 100_000, 10_000_000, 1_000_000_000, 30_000_000_000] {
    network = build(size, scaled(links, factor), 2)
    for at, goal in Goal.all {
      expect measure(network, [goal])[0].searches <= costs[at] + costs[at] / 4 + 16
    }
  }
}

test "other goals after a dear median still take at most one search for each node" {
  var links = Shape.scattered.links(83, 1)
  links[7].length = 512
  var survey = Survey.new(build(83, links, 2))
  expect survey.run([:median]) == :finished and survey.run() == :finished
  check_search_counts(survey)
}

// Nearly equal lengths make the median dear, and one long link keeps batches out of it.
test "any goals in any order, each run to its end, take at most one search for each node" (
  seed: u64,
  goals: List<Goal>,
) {
  set_time_limit(120s)
  var rng = random.new(seed)
  count = 60 + rng.below(100)
  var links = Shape.all[rng.below(Shape.all.size)].links(count, 1 + rng.below(2))
  links[rng.below(links.size)].length <<= rng.below(14)
  var survey = Survey.new(build(count, links, 2))
  for goal in goals { _ = survey.run([goal]) }
  expect survey.run() == :finished
  check_search_counts(survey)
}

test "the top 100 costs no more for coming after the median" {
  set_time_limit(120s)
  shape = each(Shape.streets, :grid)
  network = Network.weighted(8 * size, shape.links(8 * size, each(1, 100, 30_000)))
  var survey = Survey.new(network)
  _ = survey.run([:median])
  before = survey.reports()[0].searches
  _ = survey.run_top(100)
  expect survey.reports()[0].searches - before <= measure_top(network, 100)[0].report.searches
}

test "the top 100 of a weighted social network takes under 15%, however long its lengths" {
  set_time_limit(120s)
  links = Shape.social.links(8 * size, each(3, 100, 1_000_000, 1_000_000_000_000))
  expect measure_top(Network.weighted(8 * size, links), 100)[0].report.searches
    < 8 * size * 15 / 100
}

test "the top 100 of a social network with equal lengths takes under 4%" {
  set_time_limit(120s)
  network = Network.weighted(16 * size, Shape.social.links(16 * size, 1))
  expect measure_top(network, 100)[0].report.searches < 16 * size / 25
}
