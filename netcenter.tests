import random
import sim
import tasks
import ./batch { Batch, start_group }
import ./bench/portable { portable_social }
import ./bench/shapes { Shape }
import ./fan { Fan }
import ./helpers { Job, build }

// A broom: the handle is 0-1-2-3-4, and the bristles 5, 6, 7 and 8 hang from 4.
fn broom() -> Network {
  Network.unweighted(9, [(0, 1), (1, 2), (2, 3), (3, 4), (4, 5), (4, 6), (4, 7), (4, 8)])
}

test "the center and the median can differ" {
  [piece] = measure(broom()) else panic("one piece")
  expect piece.diameter.exact() == 5 and piece.radius.exact() == 3
  expect piece.path == [0, 1, 2, 3, 4, 8]
  expect piece.center.exact() == [2, 3]
  expect piece.rim.exact() == [0, 5, 6, 7, 8]
  expect piece.median.exact() == [4] and piece.least_total.exact() == 14
}

test "pieces are measured separately, under the caller's node numbers" {
  links = [
    Link { from: 5, to: 1, length: 7 },
    Link { from: 3, to: 5, length: 2 },
    Link { from: 4, to: 0, length: 20 },
  ]
  var survey = Survey.new(Network.weighted(6, links))
  expect survey.run() == :finished
  pieces = survey.reports()
  expect pieces.map(piece => "{piece.nodes} {piece.diameter} {piece.path} {piece.center}")
    == ["[1, 3, 5] 9 [1, 5, 3] [5]", "[0, 4] 20 [0, 4] [0, 4]", "[2] 0 [2] [2]"]
  expect survey.piece_of(4) == 1
  expect survey.eccentricity(5).exact() == 7 and survey.total(5).exact() == 9
}

expect measure(Network.unweighted(0, [])).is_empty()

test "a budget stops the work, and a later run carries on" {
  var survey = Survey.new(broom())
  expect survey.run(budget: 0) == :out_of_budget and survey.searches == 0
  expect survey.run(budget: 1) == :out_of_budget and survey.searches == 1
  expect survey.reports()[0].diameter == Bounds { low: 5, high: 10 }
  expect survey.reports()[0].center.exact() is none
  expect survey.run() == :finished
  expect survey.reports() == measure(broom())
  expect survey.run(budget: 0) == :finished
}

test "a budget of just enough searches finishes" {
  var survey = Survey.new(broom())
  expect survey.run(budget: measure(broom())[0].searches) == :finished
}

fn pair_line_and_lone_node() -> Network {
  links = [(0, 1, 7), (2, 3, 1), (3, 4, 2), (4, 5, 3)]
  Network.weighted(7, links.map(((from, to, length)) => Link { from, to, length }))
}

test "a budget goes to the largest piece first, and the others keep their starting bounds" {
  var survey = Survey.new(pair_line_and_lone_node())
  expect survey.run(Goal.all, budget: 1) == :out_of_budget
  pieces = survey.reports()
  expect pieces.map(piece => piece.nodes) == [[2, 3, 4, 5], [0, 1], [6]]
  expect pieces.map(piece => piece.searches) == [1, 0, 0]
  expect pieces.map(piece => "{piece.diameter}") == ["6 to 12", "0 to 14", "0"]
  expect pieces[1].path == [0]
}

test "asking about a node that doesn't exist is the caller's bug" {
  sim.allow_panics(3)
  (survey, node) = (Survey.new(pair_line_and_lone_node()), each(7, -1))
  expect tasks.isolated(() => survey.eccentricity(node)) fails tasks.StopReport { .. }
  expect tasks.isolated(() => survey.total(node)) fails tasks.StopReport { .. }
  expect tasks.isolated(() => survey.piece_of(node)) fails tasks.StopReport { .. }
}

fn line_of_three() -> Network { Network.unweighted(3, [(0, 1), (1, 2)]) }

fn measure_within(budget: Int) -> List<Report> { measure(line_of_three(), Goal.all, budget) }

fn run_within(edit survey: Survey, budget: Int) -> Outcome { survey.run(Goal.all, budget) }

test "the largest Int is a budget of as many searches as it takes" {
  [piece] = measure_within(Int.max_value()) else panic("one piece")
  expect piece.diameter.exact() == 2 and piece.rim.exact() == [0, 2]
  expect piece.radius.exact() == 1 and piece.center.exact() == [1] and piece.median.exact() == [1]
}

test "the largest Int is budget enough for a survey that has already made searches" {
  var survey = Survey.new(line_of_three())
  expect run_within(edit survey, 1) == :out_of_budget
  expect run_within(edit survey, Int.max_value()) == :finished
  expect survey.reports() == measure(line_of_three())
}

test "a negative budget is the caller's bug" {
  sim.allow_panics(2)
  budget = each(-1, Int.min_value())
  expect tasks.isolated(() => measure_within(budget)) fails tasks.StopReport { .. }
  expect tasks.isolated(() => {
    var survey = Survey.new(line_of_three())
    run_within(edit survey, budget)
  }) fails tasks.StopReport { .. }
}

test "the longest lengths that are accepted don't overflow" {
  length = 1_000_000_000_000_000_000 / 50
  star = Network.weighted(50, List.filled_by(49, leaf => Link {
    from: 0,
    to: leaf + 1,
    length: length - leaf,
  }))

  piece = measure(star)[0]
  expect piece.diameter.exact() == 2 * length - 1
  expect piece.least_total.exact() == 49 * (length - 24)
}

// Counts the searches that a run really makes, which a proof can't do through a parallel loop.
fn counted_run(edit survey: Survey, job: Job, budget: Size) -> Bool {
  // A search is made by itself, in a batch's bits or in a fan's lanes.
  tested claim Piece.search.calls.size
      + Batch.add_lane.calls.size
      + start_group.calls.size
      + Fan.start_lane.calls.size
    == survey.searches - old survey.searches

  // Named nodes are always searched from by themselves.
  tested claim if job is :nodes(_) {
    Piece.search.calls.size == survey.searches - old survey.searches
  }

  job.run(edit survey, budget) is :finished
}

test "a run makes just the searches that it counts, however its rounds are cut" {
  (shape, max_length) = each((Shape.social, 1), (:social, 100), (:streets, 100), (:scattered, 1))
  var survey = Survey.new(build(400, shape.links(400, max_length), each(2, 401)))
  var rng = random.new(1)
  for _ in 0..8 {
    _ = counted_run(edit survey, :goals(Goal.all.filter(_ => rng.below(2) == 0)), rng.below(9))
  }

  while not counted_run(edit survey, :goals(Goal.all), 1 << rng.below(8)) {}
  expect survey.searches > 0
}

test "a run for a top k makes just the searches that it counts, those from groups included" {
  set_time_limit(120s)
  (shape, max_length) = each((Shape.social, 1), (:social, 100), (:streets, 100))
  network = build(3000, shape.links(3000, max_length), 2)
  var survey = Survey.new(network), rng = random.new(1)
  while not counted_run(edit survey, :top(100, []), 1 + rng.below(50)) {}
  expect survey.reports() == measure_top(network, 100).map(piece => piece.report)
}

test "naming nodes makes just the searches that it counts, even in a cut or untraced round" {
  set_time_limit(120s)
  (size, max_length, goal) = each((216, 1, Goal.diameter), (90, 100, :median))
  var survey = Survey.new(build(size, Shape.scattered.links(size, max_length), 2))
  while not counted_run(edit survey, :goals([goal]), 1) {
    var other = copy survey
    expect counted_run(edit other, :nodes([7, 50]), 2)
    expect counted_run(edit other, :goals([goal]), 2 * size)
  }
}

// Each of these networks has a batch or a sweep that finds a longer path than any before it.
test "a run for any goal makes just the searches that it counts, wherever the last one ended" {
  set_time_limit(120s)
  (size, max_length, goal) = each((216, 1, Goal.diameter), (90, 100, :median))
  var survey = Survey.new(build(size, Shape.scattered.links(size, max_length), 2))
  while not counted_run(edit survey, :goals([goal]), 1) {
    for next in Goal.all {
      var other = copy survey
      _ = counted_run(edit other, :goals([next]), 1)
    }
  }
}

test "a budget with no room to trace the longest path leaves that for the next run" {
  var survey = Survey.new(Network.weighted(6000, portable_social(6000, 1)))
  _ = counted_run(edit survey, :goals([:diameter]), 133)
  early = survey.reports()[0]
  expect survey.searches == 133 and early.searches == 133
  expect early.diameter.has(7) and early.path.size - 1 == early.diameter.low

  expect survey.run([:diameter]) == :finished
  last = survey.reports()[0]
  expect survey.searches == 134 and last.searches == 134
  expect last.diameter.exact() == 7 and last.path.size - 1 == 7
}

test "runs of one search each trace the same path as a single run, at the same count" {
  network = Network.weighted(6000, portable_social(6000, 1))
  var survey = Survey.new(network), is_finished = false
  while not is_finished {
    before = survey.searches
    is_finished = counted_run(edit survey, :goals([:diameter]), 1)
    piece = survey.reports()[0]
    expect survey.searches == before + 1 and piece.path.size - 1 == piece.diameter.low
  }

  expect survey.reports() == measure(network, [:diameter])
}

// Runs a survey to its end, `budget` searches at a time, and returns how many runs that took.
fn run_in_slices(edit survey: Survey, goals: [Goal], budget: Size) -> Int {
  // Visiting a piece takes a pass over its nodes, even if there's nothing left to do there.
  tested claim Progress.pursue.calls.size < survey.progress.size + result

  var runs = 1
  while survey.run(goals, budget) is :out_of_budget { runs += 1 }
  runs
}

test "small budgets don't go over the finished pieces again and again" {
  var survey = Survey.new(Network.unweighted(200, List.filled_by(100, at => (2 * at, 2 * at + 1))))
  expect run_in_slices(edit survey, Goal.all, 1) == 200
}

type Node = Int where 0 <= it < 30
type SmallBudget = Int where 1 <= it <= 5

test "each run takes up where the last left off, whatever the pieces, goals and budgets" (
  links: List<(Node, Node)>,
  large: Node,
  jobs: List<(List<Goal>, SmallBudget)>,
) {
  var survey = Survey.new(build(30, links.map(((from, to)) => Link { from, to }), large))
  for (goals, budget) in jobs {
    _ = run_in_slices(edit survey, goals, budget)
    expect survey.progress.all(piece => piece.known.meets(Request { goals }))
  }
}

type Shift = Int where 0 <= it <= 54

// These budgets run from about 500, which is plenty for 30 nodes, up to the largest Int.
test "a budget that's more than enough is the same as none, whatever was spent before" (
  links: List<(Node, Node)>,
  large: Node,
  spent: Node,
  goals: List<Goal>,
  shift: Shift,
  less: Node,
) {
  network = build(30, links.map(((from, to)) => Link { from, to }), large)
  var begun = Survey.new(network)
  _ = begun.run(Goal.all, spent)
  var unlimited = copy begun
  _ = unlimited.run(goals)
  for budget in [(Int.max_value() >> shift) - less, Int.max_value() - less] {
    var survey = copy begun
    expect survey.run(goals, budget) == :finished and survey.reports() == unlimited.reports()
    expect measure(network, goals, budget) == measure(network, goals)
  }
}
