// A hub is so much nearer to all its spokes than they are to each other that the usual bounds from
// a search rule none of them out.
import netcenter { Goal, Link, Network, Survey, measure, measure_top }
import random
import ../bench/portable { portable_hub, portable_ring_of_hubs }
import ../helpers { build }

fn with_link(size: Int, length: Int) -> Network {
  Network.weighted(size, portable_hub(size, 100) + [Link { from: 1, to: 2, length }])
}

test "the median of a hub and spokes with one more link takes under 1,000 searches" {
  set_time_limit(120s)
  (size, length, total) = each((100_000, 1, 5_047_162), (20_000, 1000, 1_009_682))
  piece = measure(with_link(size, length), [:median], budget: 1000)[0]
  expect piece.median.exact() == [0] and piece.least_total.exact() == total
}

test "a hub with one more link has all its shortest spokes in its top 10, within 1,000 searches" {
  set_time_limit(120s)
  ranking = measure_top(with_link(20_000, 1000), 10, budget: 1000)[0].ranking
  found = ranking.exact() else panic("it ran out of budget")
  (hub, ties) = (found[0], found[1..])
  expect hub.node == 0 and hub.rank == 1 and hub.total == 1_009_682
  expect ties.size == 178 and ties.sum(tie => tie.node) == 1_683_293
  expect ties.all(tie => tie.rank == 2 and tie.total == 1_029_680)
}

test "the spokes of no length tie with their hub, and the next shortest with one another" {
  set_time_limit(120s)
  spokes = portable_hub(5000, 100).map(link => Link { ..link, length: link.length - 1 })
  piece = measure_top(Network.weighted(5000, spokes + [Link { from: 1, to: 2 }]), 60, Goal.all)[0]
  report = piece.report
  expect report.diameter.exact() == 198 and report.radius.exact() == 99
  expect report.least_total.exact() == 247_129
  for set in [report.center, report.median] {
    expect set.exact() is some(nodes) and nodes.size == 44 and nodes.sum() == 111_121
  }

  found = piece.ranking.exact() else panic("there's no budget")
  expect found.size == 89 and found.sum(entry => entry.node) == 228_186
  expect found.last_items(45).all(tie => tie.rank == 45 and tie.total == 252_127)
}

test "the top 3, the diameter and the center of a ring of hubs" {
  set_time_limit(120s)
  network = Network.weighted(10_000, portable_ring_of_hubs(10_000, 100, 100))
  piece = measure_top(network, 3, [:diameter, :center])[0]
  found = piece.ranking.exact() else panic("there's no budget")
  expect found.map(entry => (entry.node, entry.total))
    == [(77, 13_613_893), (78, 13_614_207), (76, 13_616_517)]
  expect piece.report.diameter.exact() == 2890
  expect piece.report.center.exact() == [31] and piece.report.radius.exact() == 2744
}

test "any few hubs with a few more links take under 20%, whatever came first" (seed: u64) {
  set_time_limit(120s)
  var rng = random.new(seed)
  (size, hubs) = (1500 + rng.below(1000), 1 + rng.below(4))
  (least, spread) = [(1, 1), (1, 3), (1, 100), (100, 100), (1, 1 << 30)][rng.below(5)]
  var names = List.filled_by(size, node => node), pairs = List<(Int, Int)>()
  rng.shuffle(edit names)
  for node in 1..size { pairs.push((node, rng.below(min(node, hubs)))) }
  for _ in 0..=rng.below(20) { pairs.push((rng.below(size), rng.below(size))) }
  var links = pairs.map(((from, to)) => Link {
    from: names[from],
    to: names[to],
    length: least + rng.below(spread),
  })

  links[links.size - 1].length = 1

  var survey = Survey.new(build(size, links, [2, size + 1][rng.below(2)]))
  _ = survey.run([:diameter], rng.below(8))
  expect survey.run_top([1, 10][rng.below(2)], budget: size / 5) == :finished
}
