// How the work is split into runs mustn't change anything that a caller can read.
import netcenter { Goal, Network, Survey }
import ../bench/portable { portable_grid }

fn check_same(a: Survey, b: Survey) {
  expect a.reports() == b.reports() and a.searches == b.searches
  expect a.rankings(10) == b.rankings(10)
  for node in a.reports().flat_map(piece => piece.nodes) {
    expect a.eccentricity(node) == b.eccentricity(node) and a.total(node) == b.total(node)
  }
}

test "a run with a budget of 0 doesn't change what the next run for the radius leaves" {
  var whole = Survey.new(Network.weighted(150 * 150, portable_grid(150, 100)))
  _ = whole.run(Goal.all, budget: 50)
  var split = copy whole
  expect whole.run([:radius]) == :finished
  _ = split.run([:radius], budget: 0)
  expect split.run([:radius]) == :finished
  expect whole.reports()[0].radius.exact() == 3799
  check_same(split, whole)
}
