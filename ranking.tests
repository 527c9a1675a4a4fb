import ./helpers { plain_ranking, ranges }

fn described(ranking: Ranking) -> List<Text> {
  ranking.entries.map(
    entry => "{entry.node} ({entry.rank}, {entry.total}){if entry.is_certain { "" } else { "?" }}"
  )
}

test "a node can be certain before its total is known, and isn't ruled out while it could tie" {
  ranking = Ranking.new([0, 1, 2, 3], ranges([(6, 9), (1, 4), (7, 8), (5, 6)]), 2)
  expect described(ranking) == ["1 (1, 1 to 4)", "3 (2, 5 to 6)", "0 (2 to 4, 6 to 9)?"]
  expect ranking.cutoff == Bounds { low: 5, high: 6 } and ranking.exact() is none
}

test "a tie is never cut, and goes by the caller's numbers" {
  ranking = Ranking.new([9, 8, 7, 6], ranges([(5, 5), (6, 9), (5, 5), (3, 3)]), 2)
  expect ranking.exact() == [
    Standing { node: 6, rank: 1, total: 3 },
    Standing { node: 7, rank: 2, total: 5 },
    Standing { node: 9, rank: 2, total: 5 },
  ]
}

type Small = Int where 0 <= it < 8

test "any bounds give the ranking that its definition does" (
  first: (Small, Small),
  rest: List<(Small, Small)>,
  less: Small,
) {
  totals = ranges(([first].list() + rest).map(((low, width)) => (low, low + width / 2)))
  nodes = List.filled_by(totals.size, at => totals.size - at)
  for top in [1 + less, totals.size, Int.max_value() - less] {
    expect Ranking.new(nodes.map(node => u32(node)), totals, top)
      == plain_ranking(nodes, totals, top)
    expect highest_cutoff(totals, top) == plain_ranking(nodes, totals, top).cutoff.high
  }
}
