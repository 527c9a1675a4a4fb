// The top k of some networks whose answers were worked out elsewhere.
import netcenter { Link, Network, Ranking, Standing, Survey, measure_top }
import sim
import tasks

fn fork() -> Network {
  Network.unweighted(6, [(0, 1), (1, 2), (2, 3), (3, 4), (3, 5)])
}

fn standings(ranking: Ranking) -> List<Standing> { ranking.exact() else panic("it has finished") }

// Each entry is written as node (rank, total).
fn listed(entries: [Standing]) -> Text {
  entries.map(entry => "{entry.node} ({entry.rank}, {entry.total})").join(", ")
}

fn described(network: Network, top: Int) -> List<Text> {
  measure_top(network, top)
    .map(piece => "{listed(standings(piece.ranking))} up to {piece.ranking.cutoff}")
}

test "a tie is never cut, and a k beyond the piece's size gives all its nodes" {
  first = "2 (1, 8), 3 (1, 8)"
  expect described(fork(), each(1, 2)) == ["{first} up to 8"]
  expect described(fork(), 3) == ["{first}, 1 (3, 10) up to 10"]
  expect described(fork(), each(4, 5)) == ["{first}, 1 (3, 10), 4 (4, 12), 5 (4, 12) up to 12"]
  expect described(fork(), each(6, Int.max_value()))
    == ["{first}, 1 (3, 10), 4 (4, 12), 5 (4, 12), 0 (6, 14) up to 14"]
}

test "a k under 1 is the caller's bug" {
  sim.allow_panics(3)
  top = each(0, -1, Int.min_value())
  expect tasks.isolated(() => measure_top(fork(), top)) fails tasks.StopReport { .. }
  expect tasks.isolated(() => Survey.new(fork()).rankings(top)) fails tasks.StopReport { .. }
  expect tasks.isolated(() => {
    var survey = Survey.new(fork())
    survey.run_top(top)
  }) fails tasks.StopReport { .. }
}

test "each piece has its own top k" {
  links = [(0, 1, 0), (1, 2, 5), (2, 3, 1), (0, 3, 10), (4, 5, 7)].map(
    ((from, to, length)) => Link { from, to, length }
  )
  expect described(Network.weighted(7, links), 2) == [
    "0 (1, 11), 1 (1, 11), 2 (1, 11) up to 11",
    "4 (1, 7), 5 (1, 7) up to 7",
    "6 (1, 0) up to 0",
  ]
}

test "before any search, all six of six nodes are certain, but there's no exact answer" {
  var survey = Survey.new(fork())
  [ranking] = survey.rankings(6) else panic("one piece")
  expect ranking.entries.map(entry => entry.node) == [0, 1, 2, 3, 4, 5]
  expect ranking.entries.all(entry => entry.is_certain)
  expect ranking.exact() is none and survey.searches == 0
  expect survey.run_top(6, budget: 0) == :out_of_budget
}

expect Survey.new(Network.unweighted(0, [])).rankings(1).is_empty()
