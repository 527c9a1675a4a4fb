// How the work is split into runs mustn't change anything that a caller can read.
import netcenter { Goal, Link, Survey }
import random
import ../bench/shapes { Shape }
import ../helpers { Job, build }
import ./networks { grid }

fn check_same(a: Survey, b: Survey) {
  expect a.reports() == b.reports() and a.searches == b.searches
  expect a.rankings(10) == b.rankings(10)
  for node in a.reports().flat_map(piece => piece.nodes) {
    expect a.eccentricity(node) == b.eccentricity(node) and a.total(node) == b.total(node)
  }
}

test "a run with a budget of 0 doesn't change what the next run for the radius leaves" {
  var whole = Survey.new(grid(150, 100))
  _ = whole.run(Goal.all, budget: 50)
  var split = copy whole
  expect whole.run([:radius]) == :finished
  _ = split.run([:radius], budget: 0)
  expect split.run([:radius]) == :finished
  expect whole.reports()[0].radius.exact() == 3799
  check_same(split, whole)
}

test "no way to split a series of runs changes what they leave, in any pieces" (seed: u64) {
  set_time_limit(120s)
  var rng = random.new(seed), size = 0, links = List<Link>()
  max_length = [1, 1, 100][rng.below(3)]
  for _ in 0..=rng.below(3) {
    count = 20 + rng.below(200)
    for link in Shape.all[rng.below(Shape.all.size)].links(count, max_length) {
      links.push(Link { ..link, from: size + link.from, to: size + link.to })
    }

    size += count
  }

  var whole = Survey.new(build(size, links, 2))
  var split = copy whole
  for _ in 0..10 {
    goals = Goal.all.filter(_ => rng.below(3) == 0)
    job: Job = match rng.below(12) {
      0 => :top(1 + rng.below(20), goals)
      1 => :nodes([rng.below(size), rng.below(size)])
      else => :goals(goals)
    }

    var left = rng.below(1 << rng.below(9))
    outcome = job.run(edit whole, left)

    // A caller may stop at the first run that finishes, or carry on regardless.
    (stops, most) = (rng.below(2) == 0, 1 << rng.below(7))
    loop {
      budget = min(left, rng.below(most + 1))
      left -= budget
      part = job.run(edit split, budget)
      if left == 0 or stops and part is :finished {
        expect part == outcome
        break
      }
    }

    check_same(split, whole)
  }
}
