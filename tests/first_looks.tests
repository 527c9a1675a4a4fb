// What earlier runs did, and where their budgets cut them, mustn't make a later answer much dearer.
import netcenter { Goal, Network, Survey }
import random
import ../bench/portable { portable_social }
import ../bench/shapes { Shape }
import ../helpers { allowance }

// The budgets end in the opening, among the hubs, among the remote nodes and after them.
test "the rim costs little more for any first look, wherever its budget ends" {
  set_time_limit(120s)

  // Without the bounds from the hubs, this one's rim takes several times the searches.
  network = Network.weighted(40_000, portable_social(40_000, 1, links_each: 2))
  limit = allowance(network, :rim)
  for budget in [2, 6, 20, 70, 150] {
    var looks = List.filled(Goal.all.size + 2, Survey.new(network))
    for at, goal in Goal.all { _ = looks[at].run([goal], budget) }
    _ = looks[Goal.all.size].run(Goal.all, budget)
    _ = looks[Goal.all.size + 1].run_top(100, [], budget)
    for edit survey in looks { expect survey.run([:rim], limit) == :finished }
  }
}

test "no goal costs much more for coming after any series of looks" (seed: u64) {
  set_time_limit(120s)
  var rng = random.new(seed)
  size = 5000 + 1000 * rng.below(8)
  links = if rng.below(2) == 0 { Shape.social.links(size, 1) } else { portable_social(size, 1, 2) }
  network = Network.weighted(size, links)
  var survey = Survey.new(network)
  for _ in 0..=rng.below(4) {
    _ = survey.run(Goal.all.filter(_ => rng.below(3) == 0), rng.below(1 << rng.below(8)))
  }

  goal = Goal.all[rng.below(Goal.all.size)]
  expect survey.run([goal], allowance(network, goal)) == :finished
}

test "two requests that keep cutting each other's rounds short still take under 15%" {
  set_time_limit(120s)
  (max_length, first, second) =
    each((100, [Goal.median].list(), Goal.all.list()), (1, [:rim], [:center]))
  var survey = Survey.new(Network.weighted(20_000, portable_social(20_000, max_length, 2)))
  while [first, second].count(goals => survey.run(goals, 20) is :out_of_budget) > 0 {}
  expect survey.searches < 3000
}
