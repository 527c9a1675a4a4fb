// Checks the package against Floyd and Warshall's all-pairs algorithm, after every search.
import netcenter { Bounds, Goal, Link, Network, NodeSet, Report, Survey, measure, measure_top }
import random
import ../bench/shapes { Shape }
import ../helpers {
  Job, build, check_ranking, check_ranking_narrowed, check_search_counts, is_laid_out, is_settled,
  is_within, name_nodes, plain_ranking,
}

// The plain version. `direct` has the shortest link between two nodes, and `apart` their distance.
type Model { direct: List<List<Int?>>, apart: List<List<Int?>> }

fn Model.new(size: Int, links: [Link]) -> Model {
  var direct = List.filled(size, List<Int?>.filled(size, none))
  for link in links {
    length = min(link.length, direct[link.from][link.to] else link.length)
    direct[link.from][link.to] = length
    direct[link.to][link.from] = length
  }

  var apart = direct
  for node in 0..size { apart[node][node] = 0 }
  for via in 0..size {
    for a in 0..size {
      for b in 0..size {
        if apart[a][via] is some(first) and apart[via][b] is some(second) {
          apart[a][b] = min(first + second, apart[a][b] else (first + second))
        }
      }
    }
  }

  Model { direct, apart }
}

fn Model.piece(self, node: Int) -> List<Int> {
  List.filled_by(@apart.size, other => other).filter(other => @apart[node][other] is not none)
}

fn Model.eccentricity(self, node: Int) -> Int { greatest(@apart[node].filter_map(d => d)) }

fn Model.total(self, node: Int) -> Int { @apart[node].filter_map(d => d).sum() }

fn greatest(values: [Int]) -> Int { values.max() else panic("a piece has a node") }

fn least(values: [Int]) -> Int { values.min() else panic("a piece has a node") }

fn Model.check(self, survey: Survey) {
  reports = survey.reports()
  expect reports.sum(report => report.nodes.size) == @apart.size
  expect reports.sum(report => report.searches) == survey.searches
  check_search_counts(survey)
  for node in 0..@apart.size {
    expect reports[survey.piece_of(node)].nodes == @piece(node)
    expect survey.eccentricity(node).has(@eccentricity(node))
    expect survey.total(node).has(@total(node))
  }

  for report in reports {
    eccentricities = report.nodes.map(node => @eccentricity(node))
    totals = report.nodes.map(node => @total(node))
    check_answer(
      report.diameter,
      report.rim,
      report.nodes,
      eccentricities,
      greatest(eccentricities),
    )
    check_answer(report.radius, report.center, report.nodes, eccentricities, least(eccentricities))
    check_answer(report.least_total, report.median, report.nodes, totals, least(totals))
    @check_path(report)
  }

  @check_rankings(survey, 2)
}

fn Model.check_rankings(self, survey: Survey, top: Int) {
  rankings = survey.rankings(top)
  for at, report in survey.reports() {
    nodes = report.nodes
    expect rankings[at] == plain_ranking(nodes, nodes.map(node => survey.total(node)), top)
    check_ranking(rankings[at], nodes, nodes.map(node => @total(node)), top)
  }
}

fn check_answer(bounds: Bounds, set: NodeSet, nodes: [Int], values: [Int], best: Int) {
  expect bounds.low <= best <= bounds.high
  var members = List<Int>()
  for at, node in nodes {
    if values[at] == best { members.push(node) }
  }

  expect set.certain == members.filter(node => not set.undecided.has(node))
  expect set.undecided == nodes.filter(node => set.undecided.has(node))
}

fn Model.check_path(self, report: Report) {
  path = report.path
  var length = 0
  for at in 1..path.size {
    length += @direct[path[at - 1]][path[at]] else panic("no such link")
  }

  expect report.nodes.has(path[0]) and Set.of(path).size == path.size
  expect length == report.diameter.low
  expect @apart[path[0]][path[path.size - 1]] == length
}

fn is_as_decided(after: NodeSet, before: NodeSet) -> Bool {
  before.certain.all(node => after.certain.has(node))
    and after.undecided.all(node => before.undecided.has(node))
}

fn check_nothing_widened(after: Survey, before: Survey) {
  earlier = before.reports()
  for at, now in after.reports() {
    was = earlier[at]
    expect is_within(now.diameter, was.diameter) and is_as_decided(now.rim, was.rim)
    expect is_within(now.radius, was.radius) and is_as_decided(now.center, was.center)
    expect is_within(now.least_total, was.least_total) and is_as_decided(now.median, was.median)
    for node in now.nodes {
      expect is_within(after.eccentricity(node), before.eccentricity(node))
      expect is_within(after.total(node), before.total(node))
    }
  }

  check_rankings_narrowed(after, before, 2)
}

fn check_rankings_narrowed(after: Survey, before: Survey, top: Int) {
  earlier = before.rankings(top)
  for at, now in after.rankings(top) { check_ranking_narrowed(now, earlier[at]) }
}

fn is_answered(report: Report, goal: Goal) -> Bool {
  match goal {
    :diameter => report.diameter.is_exact()
    :radius => report.radius.is_exact()
    :rim => report.diameter.is_exact() and report.rim.undecided.is_empty()
    :center => report.radius.is_exact() and report.center.undecided.is_empty()
    :median => report.least_total.is_exact() and report.median.undecided.is_empty()
  }
}

fn is_done(survey: Survey, job: Job) -> Bool {
  match job {
    :goals(goals) => survey.reports().all(report => goals.all(goal => is_answered(report, goal)))
    :top(top, goals) => survey.rankings(top).all(ranking => ranking.exact() is not none)
      and is_done(survey, :goals(goals))
    :nodes(nodes) => nodes.all(node => is_settled(survey, node))
  }
}

// Makes one run, and checks the rules that must always hold. Returns whether it finished.
fn checked_run(edit survey: Survey, model: Model, job: Job, budget: Size) -> Bool {
  before = survey
  is_finished = if job is :nodes(nodes) {
    name_nodes(edit survey, nodes, budget)
  } else {
    job.run(edit survey, budget) == :finished
  }

  spent = survey.searches - before.searches
  expect if is_finished { spent <= budget } else { spent == budget }
  expect is_finished == is_done(survey, job)
  model.check(survey)
  check_nothing_widened(survey, before)
  if job is :top(top, _) {
    model.check_rankings(survey, top)
    check_rankings_narrowed(survey, before, top)
  }

  is_finished
}

// Names the nodes one search at a time, and goes on to all the goals from each point on the way.
fn check_nodes_search_by_search(size: Int, links: [Link], nodes: [Int]) {
  model = Model.new(size, links)
  for large in [size + 1, 2] {
    network = build(size, links, large)
    var survey = Survey.new(network), is_finished = false
    while not is_finished {
      is_finished = checked_run(edit survey, model, :nodes(nodes), 1)
      var other = copy survey
      expect checked_run(edit other, model, :goals(Goal.all), 2 * size)
      expect large <= size or other.searches <= size
    }

    var whole = Survey.new(network)
    expect whole.run_nodes(nodes) == :finished and whole.reports() == survey.reports()
  }
}

fn check_top_search_by_search(size: Int, links: [Link], top: Int, goals: [Goal]) {
  model = Model.new(size, links)
  for large in [size + 1, 2] {
    network = build(size, links, large)
    var survey = Survey.new(network)
    while not checked_run(edit survey, model, :top(top, goals), 1) {}
    for budget in [none, some(survey.searches)] {
      pieces = measure_top(network, top, goals, budget)
      expect pieces.map(piece => piece.report) == survey.reports()
      expect pieces.map(piece => piece.ranking) == survey.rankings(top)
    }
  }
}

fn check_search_by_search(size: Int, links: [Link], goals: [Goal]) {
  model = Model.new(size, links)
  for large in [size + 1, 2] {
    network = build(size, links, large)
    expect is_laid_out(network)
    var survey = Survey.new(network)
    model.check(survey)
    while not checked_run(edit survey, model, :goals(goals), 1) {}
    expect survey.reports() == measure(network, goals)
  }
}

// Each pair of nodes is either not linked, or linked at one of the lengths.
fn check_every_network(size: Int, lengths: [Int]) {
  for code in 0..(lengths.size + 1).pow(size * (size - 1) / 2) {
    var links = List<Link>(), rest = code
    for from in 0..size {
      for to in 0..from {
        if lengths.get(rest % (lengths.size + 1)) is some(length) {
          links.push(Link { from, to, length })
        }

        rest /= lengths.size + 1
      }
    }

    check_search_by_search(size, links, Goal.all)
    for top in 1..=size { check_top_search_by_search(size, links, top, []) }
    check_nodes_search_by_search(size, links, List.filled_by(size, at => size - 1 - at))
  }
}

test "every unweighted network of up to five nodes agrees with all pairs" {
  check_every_network(each(0..6), [1])
}

test "every network of four nodes with lengths of 0, 1 and 2 agrees with all pairs" {
  check_every_network(4, [0, 1, 2])
}

test "larger random networks agree with all pairs, for each goal alone" {
  (shortest, spread) = each((1, 1), (7, 1), (0, 3), (20, 3), (1, 1_000_000_000_000))
  for seed in 0..20 {
    var rng = random.new(u64(seed))
    size = 10 + rng.below(40)
    links = List.filled_by(size / 2 + rng.below(3 * size), _ => Link {
      from: rng.below(size),
      to: rng.below(size),
      length: shortest + rng.below(spread),
    })

    check_search_by_search(size, links, [Goal.all[seed % Goal.all.size]])
    check_top_search_by_search(size, links, 1 + seed, Goal.all.filter(_ => rng.below(4) == 0))
    check_nodes_search_by_search(size, links, List.filled_by(5, _ => rng.below(size)))
  }
}

test "the reports are true while a path waits to be traced, and after any other run" {
  set_time_limit(120s)
  (max_length, goal) = each((1, Goal.diameter), (100, :median))
  links = Shape.scattered.links(90, max_length)
  model = Model.new(90, links)
  var survey = Survey.new(build(90, links, 2))
  while not checked_run(edit survey, model, :goals([goal]), 1) {
    for next in Goal.all {
      var other = copy survey
      _ = checked_run(edit other, model, :goals([next]), 1)
    }
  }

  expect survey.reports() == measure(build(90, links, 2), [goal])
}

type Node = Int where 0 <= it < 10
type Budget = Int where 0 <= it <= 3

test "any links agree with all pairs, under any series of goals and budgets" (
  drawn: List<(Node, Node, u32)>,
  runs: List<(List<Goal>, Budget)>,
  large: Node,
) {
  links = drawn.map(((from, to, length)) => Link { from, to, length })
  model = Model.new(10, links)
  var survey = Survey.new(build(10, links, large))
  for (goals, budget) in runs { _ = checked_run(edit survey, model, :goals(goals), budget) }

  // Each search might need another to trace its path.
  expect checked_run(edit survey, model, :goals(Goal.all), 20)
}

test "any links agree with all pairs, when some runs of a series ask for a top k" (
  drawn: List<(Node, Node, u32)>,
  runs: List<(Node, List<Goal>, Budget)>,
  large: Node,
) {
  links = drawn.map(((from, to, length)) => Link { from, to, length })
  model = Model.new(10, links)
  var survey = Survey.new(build(10, links, large))
  for (top, goals, budget) in runs {
    job: Job = if top == 0 { :goals(goals) } else { :top(top, goals) }
    _ = checked_run(edit survey, model, job, budget)
  }

  expect checked_run(edit survey, model, :top(Int.max_value(), Goal.all), 20)
}

test "any links agree with all pairs, when nodes are named between the other runs" (
  drawn: List<(Node, Node, u32)>,
  runs: List<(List<Node>, Budget, Node, List<Goal>, Budget)>,
  large: Node,
) {
  links = drawn.map(((from, to, length)) => Link { from, to, length })
  model = Model.new(10, links)
  var survey = Survey.new(build(10, links, large))
  for (nodes, nodes_budget, top, goals, budget) in runs {
    job: Job = if top < 5 { :goals(goals) } else { :top(top - 4, goals) }
    _ = checked_run(edit survey, model, job, budget)
    _ = checked_run(edit survey, model, :nodes(nodes.map(node => Int(node))), nodes_budget)
  }

  expect checked_run(edit survey, model, :top(3, Goal.all), 20)
}

test "each piece is measured as if it were the whole network" (
  drawn: List<(Node, Node, u32)>,
  goals: List<Goal>,
  large: Node,
) {
  links = drawn.map(((from, to, length)) => Link { from, to, length })
  for report in measure(build(10, links, large), goals) {
    nodes = report.nodes
    own = links.filter_map(link => Link {
      ..link,
      from: try nodes.find(link.from),
      to: try nodes.find(link.to),
    })

    [alone] = measure(build(nodes.size, own, large), goals) else panic("a piece is connected")
    Model.new(nodes.size, own).check_path(alone)
    for goal in goals {
      expect answer(report, goal, node => node) == answer(alone, goal, at => nodes[at])
    }
  }
}

fn answer(report: Report, goal: Goal, name: fn(Int) -> Int) -> (Bounds, List<Int>) {
  match goal {
    :diameter => (report.diameter, [])
    :radius => (report.radius, [])
    :rim => (report.diameter, report.rim.certain.map(name))
    :center => (report.radius, report.center.certain.map(name))
    :median => (report.least_total, report.median.certain.map(name))
  }
}
