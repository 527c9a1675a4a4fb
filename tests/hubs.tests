// A hub is so much nearer to all its spokes than they are to each other that the usual bounds from
// a search rule none of them out.
import netcenter { Link, Network, measure, measure_top }
import ../bench/portable { portable_hub }

fn with_link(size: Int, length: Int) -> Network {
  Network.weighted(size, portable_hub(size, 100) + [Link { from: 1, to: 2, length }])
}

test "the median of a hub and spokes with one more link takes under 1,000 searches" {
  set_time_limit(120s)
  (size, length, total) = each((100_000, 1, 5_047_162), (20_000, 1000, 1_009_682))
  piece = measure(with_link(size, length), [:median], budget: 1000)[0]
  expect piece.median.exact() == [0] and piece.least_total.exact() == total
}

test "so does its top 10, which has all the shortest spokes" {
  set_time_limit(120s)
  ranking = measure_top(with_link(20_000, 1000), 10, budget: 1000)[0].ranking
  found = ranking.exact() else panic("it ran out of budget")
  (hub, ties) = (found[0], found[1..])
  expect hub.node == 0 and hub.rank == 1 and hub.total == 1_009_682
  expect ties.size == 178 and ties.sum(tie => tie.node) == 1_683_293
  expect ties.all(tie => tie.rank == 2 and tie.total == 1_029_680)
}
