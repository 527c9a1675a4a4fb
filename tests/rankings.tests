// The top k of some networks whose answers were worked out elsewhere.
import netcenter { Network, Survey }

fn fork() -> Network {
  Network.unweighted(6, [(0, 1), (1, 2), (2, 3), (3, 4), (3, 5)])
}

test "before any search, all six of six nodes are certain, but there's no exact answer" {
  survey = Survey.new(fork())
  [ranking] = survey.rankings(6) else panic("one piece")
  expect ranking.entries.map(entry => entry.node) == [0, 1, 2, 3, 4, 5]
  expect ranking.entries.all(entry => entry.is_certain)
  expect ranking.exact() is none and survey.searches == 0
}

expect Survey.new(Network.unweighted(0, [])).rankings(1).is_empty()
