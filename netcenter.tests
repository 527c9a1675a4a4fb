// A broom: the handle is 0-1-2-3-4, and the bristles 5, 6, 7 and 8 hang from 4.
fn broom() -> Network {
  Network.unweighted(9, [(0, 1), (1, 2), (2, 3), (3, 4), (4, 5), (4, 6), (4, 7), (4, 8)])
}

test "the center and the median can differ" {
  [piece] = measure(broom()) else panic("one piece")
  expect piece.diameter.exact() == 5 and piece.radius.exact() == 3
  expect piece.path == [0, 1, 2, 3, 4, 8]
  expect piece.center.exact() == [2, 3]
  expect piece.rim.exact() == [0, 5, 6, 7, 8]
  expect piece.median.exact() == [4] and piece.least_total.exact() == 14
}

test "pieces are measured separately, under the caller's node numbers" {
  links = [
    Link { from: 5, to: 1, length: 7 },
    Link { from: 3, to: 5, length: 2 },
    Link { from: 4, to: 0, length: 20 },
  ]
  var survey = Survey.new(Network.weighted(6, links))
  expect survey.run() == :finished
  pieces = survey.reports()
  expect pieces.map(piece => "{piece.nodes} {piece.diameter} {piece.path} {piece.center}")
    == ["[1, 3, 5] 9 [1, 5, 3] [5]", "[0, 4] 20 [0, 4] [0, 4]", "[2] 0 [2] [2]"]
  expect survey.piece_of(4) == 1
  expect survey.eccentricity(5).exact() == 7 and survey.total(5).exact() == 9
}

expect measure(Network.unweighted(0, [])).is_empty()

test "a budget stops the work, and a later run carries on" {
  var survey = Survey.new(broom())
  expect survey.run(budget: 0) == :out_of_budget and survey.searches == 0
  expect survey.run(budget: 1) == :out_of_budget and survey.searches == 1
  expect survey.reports()[0].diameter == Bounds { low: 5, high: 10 }
  expect survey.reports()[0].center.exact() is none
  expect survey.run() == :finished
  expect survey.reports() == measure(broom())
  expect survey.run(budget: 0) == :finished
}

test "a budget of just enough searches finishes" {
  var survey = Survey.new(broom())
  expect survey.run(budget: measure(broom())[0].searches) == :finished
}

test "the longest lengths that are accepted don't overflow" {
  length = 1_000_000_000_000_000_000 / 50
  star = Network.weighted(50, List.filled_by(49, leaf => Link {
    from: 0,
    to: leaf + 1,
    length: length - leaf,
  }))

  piece = measure(star)[0]
  expect piece.diameter.exact() == 2 * length - 1
  expect piece.least_total.exact() == 49 * (length - 24)
}
