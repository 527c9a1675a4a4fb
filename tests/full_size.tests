// Checks every node's bounds in networks that are large as a caller builds them.
import netcenter { Goal, Network, Survey, measure, measure_top }
import random
import ../bench/shapes { Shape }
import ../helpers { is_laid_out }
import ./truth { Truth, product }

// One of its links is exactly `longest` long.
fn factor(shape: Shape, size: Size, longest: Int) -> Truth {
  var links = shape.links(size, longest)
  links[links.size - 1].length = longest
  Truth.new(size, links)
}

// The budgets cut the rounds at odd places.
fn check_product(a: Truth, b: Truth) {
  var names = List.filled_by(a.totals.size * b.totals.size, node => node), rng = random.new(3)
  rng.shuffle(edit names)
  (links, truth) = product(a, b, names)
  network = Network.weighted(names.size, links)
  expect is_laid_out(network)
  var survey = Survey.new(network), budget = 3
  while survey.run(Goal.all, budget) is :out_of_budget {
    truth.check_bounds(survey)
    budget = 5 * budget + 2
  }

  truth.check_bounds(survey)
  truth.check_answers(survey.reports())
  expect survey.reports() == measure(network)
}

test "a piece that's a node short of large, just large, or a node too large for one scan" {
  set_time_limit(120s)
  ((a, b), longest) = (each((63, 65), (64, 64), (17, 241)), each(1, 100))
  check_product(factor(:tree, a, longest), factor(each(Shape.line, :social), b, longest))
}

test "lengths on each side of what the buckets, the labels and the packed arcs hold" {
  set_time_limit(120s)

  // With 13 bits for a node, an arc has 19 for its length.
  longest = each(4095, 4096, 20_000, 65_536, (1 << 19) - 1, 1 << 19, 1 << 40)
  shape = each(Shape.line, :social)
  check_product(factor(shape, 65, longest), factor(shape, 66, longest))
}

test "several large pieces at once, among small ones" {
  set_time_limit(120s)
  longest = each(1, 100)
  lines = Shape.line.links(160, longest).filter(link => link.to is not 70 | 150 | 151)
  check_product(Truth.new(160, lines), factor(each(Shape.line, :social), 64, longest))
}

test "a deep and a shallow piece of more nodes than 16 bits can count" {
  set_time_limit(120s)
  (shape, longest) = each((Shape.line, 100), (:social, 1))
  check_product(factor(shape, 257, longest), factor(shape, 257, longest))
}

test "the top 100 of a deep or a shallow piece, after its top 10" {
  set_time_limit(120s)
  (shape, longest) = (each(Shape.line, :social), each(1, 3, 1 << 30))
  names = List.filled_by(80 * 81, node => node * 1009 % (80 * 81))
  (links, truth) = product(factor(shape, 80, longest), factor(shape, 81, longest), names)
  network = Network.weighted(names.size, links)
  var survey = Survey.new(network)
  for top in [10, 100] {
    while survey.run_top(top, budget: 101) is :out_of_budget {
      truth.check_values(survey)
      truth.check_rankings(survey, top)
    }

    truth.check_rankings(survey, top)
    expect survey.rankings(top)[0].exact() == measure_top(network, top)[0].ranking.exact()
  }
}
