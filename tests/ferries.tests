// A link is closed by giving it a huge length, so that no shortest path uses it.
import netcenter { Link, Network, measure, measure_top }
import ../bench/portable { portable_ferries, portable_grid }

fn with_closed_ferries() -> Network {
  ferries = portable_ferries(300 * 300, 1000, 1_000_000)
  expect ferries[0] == Link { from: 48_271, to: 85_794, length: 1_000_000 }
  Network.weighted(300 * 300, portable_grid(300, 100) + ferries)
}

test "the median of a street map with 1,000 closed ferries takes under 1,000 searches" {
  set_time_limit(300s)
  piece = measure(with_closed_ferries(), [:median], budget: 1000)[0]
  expect piece.median.exact() == [43_956] and piece.least_total.exact() == 348_046_551
}

test "its top 10 takes under 1,500" {
  set_time_limit(300s)
  ranking = measure_top(with_closed_ferries(), 10, budget: 1500)[0].ranking
  found = ranking.exact() else panic("it ran out of budget")
  expect found.size == 10 and found.sum(entry => entry.node) == 446_458
  expect ranking.cutoff.exact() == 348_695_840
}

test "a ferry that's the only way to a node counts, however long it is" {
  set_time_limit(120s)
  ferry = Link { from: 22_500, to: 0, length: 1_000_000 }
  closed = portable_ferries(22_500, each(0, 300), each(1_000_000, 10_000_000))
  piece = measure(Network.weighted(22_501, portable_grid(150, 100) + [ferry] + closed))[0]
  expect piece.diameter.exact() == 1_007_265 and piece.radius.exact() == 1_000_000
  expect piece.median.exact() == [12_225] and piece.least_total.exact() == 45_186_237
}

test "closed ferries still count toward the most that a piece's links may add up to" {
  ferries = portable_ferries(70 * 70, 3, 400_000_000_000_000_000)
  expect Network.weighted(70 * 70, portable_grid(70, 100) + ferries) fails :too_long(0)
}
