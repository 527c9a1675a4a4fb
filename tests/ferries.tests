// A link is closed by giving it a huge length, so that no shortest path uses it.
import netcenter { Goal, Link, Network, measure, measure_top }
import ../bench/portable { portable_ferries, portable_grid }
import ../bench/shapes { Shape }

fn with_closed_ferries() -> Network {
  ferries = portable_ferries(300 * 300, 1000, 1_000_000)
  expect ferries[0] == Link { from: 48_271, to: 85_794, length: 1_000_000 }
  Network.weighted(300 * 300, portable_grid(300, 100) + ferries)
}

test "the median of a street map with 1,000 closed ferries takes under 1,000 searches" {
  set_time_limit(120s)
  piece = measure(with_closed_ferries(), [:median], budget: 1000)[0]
  expect piece.median.exact() == [43_956] and piece.least_total.exact() == 348_046_551
}

test "the top 10 of a street map with 1,000 closed ferries takes under 1,500 searches" {
  set_time_limit(120s)
  ranking = measure_top(with_closed_ferries(), 10, budget: 1500)[0].ranking
  found = ranking.exact() else panic("it ran out of budget")
  expect found.size == 10 and found.sum(entry => entry.node) == 446_458
  expect ranking.cutoff.exact() == 348_695_840
}

test "a ferry that's the only way to a node counts, however long it is" {
  set_time_limit(120s)
  ferry = Link { from: 22_500, to: 0, length: 1_000_000 }
  closed = portable_ferries(22_500, each(0, 300), each(1_000_000, 10_000_000))
  piece = measure(Network.weighted(22_501, portable_grid(150, 100) + [ferry] + closed))[0]
  expect piece.diameter.exact() == 1_007_265 and piece.radius.exact() == 1_000_000
  expect piece.median.exact() == [12_225] and piece.least_total.exact() == 45_186_237
}

test "closed ferries still count toward the most that a piece's links may add up to" {
  ferries = portable_ferries(70 * 70, 3, 400_000_000_000_000_000)
  expect Network.weighted(70 * 70, portable_grid(70, 100) + ferries) fails :too_long(0)
}

// The link is in use at the first length, ties with the line at the second, and is closed at the
// last.
test "a link between a long line's ends only counts while it's shorter than the line" {
  length = each(4094, 4095, 8190, 8191)
  line = List.filled_by(4095, from => Link { from, to: from + 1 })
  piece = measure(Network.weighted(4096, line + [Link { from: 0, to: 4095, length }]))[0]
  if length == 4094 {
    expect piece.diameter.exact() == 4094 and piece.rim.exact() == [0, 1, 4094, 4095]
  } else {
    expect piece.diameter.exact() == 4095 and piece.rim.exact() == [0, 4095]
  }

  expect piece.radius.exact() == 2048 and piece.center.exact() == [2047, 2048]
  expect piece.median.exact() == [2047, 2048] and piece.least_total.exact() == 4_194_304
}

test "a closed ferry in a street map changes no answer there, or in a small piece beside it" {
  var more = [(4900, 4901, 2), (4901, 4902, 3), (4902, 4903, 4), (4900, 4903, 1000)].list()
  if each(false, true) { more.push((10, 4000, 1_000_000)) }
  links = portable_grid(70, 100) + more.map(((from, to, length)) => Link { from, to, length })
  [streets, small] = measure(Network.weighted(4904, links)) else panic("two pieces")
  expect streets.diameter.exact() == 3422
  expect streets.median.exact() == [2132] and streets.least_total.exact() == 4_707_705
  expect small.diameter.exact() == 9
  expect small.center.exact() == [4902] and small.radius.exact() == 5
  expect small.median.exact() == [4901, 4902] and small.least_total.exact() == 12
}

test "all five goals and the top 10 of a street map whose ferries are in use" {
  set_time_limit(120s)
  links = portable_grid(100, 100) + portable_ferries(10_000, 200, 2000)
  piece = measure_top(Network.weighted(10_000, links), 10, Goal.all)[0]
  report = piece.report
  expect report.diameter.exact() == 3743 and report.rim.exact() == [2, 9990]
  expect report.radius.exact() == 2558 and report.center.exact() == [5151]
  expect report.median.exact() == [4248] and report.least_total.exact() == 13_453_696

  found = piece.ranking.exact() else panic("there's no budget")
  expect found.size == 10 and found.sum(entry => entry.node) == 42_784
  expect piece.ranking.cutoff.exact() == 13_543_069
}

// The last node is an island, whose one link is in use. It may swap numbers with the first.
fn with_island(links: [Link], size: Int, length: Int, is_lowest: Bool) -> Network {
  all = links + [Link { from: size, to: size / 3, length }]
  if not is_lowest { return Network.weighted(size + 1, all) }
  Network.weighted(size + 1, all.map(link => Link {
    ..link,
    from: size - link.from,
    to: size - link.to,
  }))
}

test "links that no shortest path uses change no answer, and make no goal much dearer" {
  set_time_limit(120s)
  (shape, size, max_length) =
    each((Shape.grid, 14_400, 100), (:grid, 14_400, 1), (:social, 8000, 1))
  (island, is_lowest) = if shape is :grid { each((1, false), (1 << 40, true)) } else { (1, false) }
  links = shape.links(size, max_length)
  plain = measure(with_island(links, size, island, is_lowest))[0]
  diameter = measure(Network.weighted(size, links), [:diameter])[0].diameter.low
  for length in [2 * diameter + 3, 1 << 40] {
    network = with_island(links + portable_ferries(size, 500, length), size, island, is_lowest)
    piece = measure(network, Goal.all, plain.searches * 3 / 2)[0]
    expect piece.diameter == plain.diameter and piece.rim == plain.rim
    expect piece.radius == plain.radius and piece.center == plain.center
    expect piece.least_total == plain.least_total and piece.median == plain.median
  }
}
