import ./adjacency { Adjacency, Link }
import ./netcenter { Bounds, Contender, Goal, Outcome, Ranking, Standing, Survey, measure }
import ./network { Network }
import ./search { Search }

// Builds a network in which a piece counts as large from `large` nodes up.
pub fn build(size: Int, links: [Link], large: Size) -> Network {
  Network.build(size, links, large, link => link)
}

// Lays out links that connect all the nodes, and keeps the nodes' numbers.
pub fn connected(size: Size, links: [Link]) -> Adjacency {
  build(size, links, size + 1).pieces[0].links
}

pub fn distances(search: Search) -> List<Int> {
  List.filled_by(search.size(), node => search.distance(node))
}

// The plain version of the rows: the shortest length for each ordered pair of different nodes.
pub fn plain_arcs(links: [Link]) -> Map<(Int, Int), Int> {
  var arcs = Map<(Int, Int), Int>()
  for link in links.filter(link => link.from != link.to) {
    for pair in [(link.from, link.to), (link.to, link.from)] {
      arcs[pair] = min(link.length, arcs.get(pair) else link.length)
    }
  }

  arcs
}

// The plain version of a search, which follows every link until no distance shrinks.
pub fn plain_distances(size: Size, links: [Link], source: Int) -> List<Int> {
  var found = List.filled(size, Int.max_value()), has_shrunk = true
  found[source] = 0
  while has_shrunk {
    has_shrunk = false
    for link in links {
      for (from, to) in [(link.from, link.to), (link.to, link.from)] {
        if found[from] < found[to] - link.length {
          found[to] = found[from] + link.length
          has_shrunk = true
        }
      }
    }
  }

  found
}

// The plain version of a ranking, which compares each node's bounds with every other's.
pub fn plain_ranking(nodes: [Int], totals: [Bounds], top: Int) -> Ranking {
  var entries = List<Contender>()
  for at, total in totals {
    var best = 1, worst = 1
    for other_at, other in totals {
      if other.high < total.low { best += 1 }
      if other_at != at and other.low < total.high { worst += 1 }
    }

    if best > top { continue }
    rank = Bounds { low: best, high: worst }
    entries.push(Contender { node: nodes[at], total, rank, is_certain: worst <= top })
  }

  last = min(top, totals.size) - 1
  Ranking {
    cutoff: Bounds {
      low: totals.map(total => total.low).sorted()[last],
      high: totals.map(total => total.high).sorted()[last],
    },
    entries: entries.sorted_by(entry => (entry.total.high, entry.total.low, entry.node)),
  }
}

// Checks a ranking against the true totals of a piece's nodes.
pub fn check_ranking(ranking: Ranking, nodes: [Int], totals: [Int], top: Int) {
  ordered = totals.sorted()
  expect ranking.cutoff.has(ordered[min(top, ordered.size) - 1])
  entries = Map.of(ranking.entries, entry => (entry.node, entry))
  expect nodes.count(node => entries.has(node)) == ranking.entries.size

  var members = List<Standing>()
  for at, node in nodes {
    (total, rank) = (totals[at], 1 + ordered.partition_point(other => other < totals[at]))
    if rank <= top { members.push(Standing { node, rank, total }) }
    if entries.get(node) is some(entry) {
      expect entry.total.has(total) and entry.rank.has(rank)
      expect rank <= top or not entry.is_certain
    } else {
      expect rank > top
    }
  }

  if ranking.exact() is some(found) {
    expect found == members.sorted_by(member => (member.total, member.node))
    expect ranking.cutoff.is_exact() and ranking.entries.all(entry => entry.rank.is_exact())
  }
}

pub fn ranges(pairs: [(Int, Int)]) -> List<Bounds> {
  pairs.map(((low, high)) => Bounds { low, high })
}

pub fn is_within(after: Bounds, before: Bounds) -> Bool {
  before.low <= after.low and after.high <= before.high
}

pub fn check_ranking_narrowed(after: Ranking, before: Ranking) {
  expect is_within(after.cutoff, before.cutoff)
  earlier = Map.of(before.entries, entry => (entry.node, entry))
  for entry in after.entries {
    was = earlier.get(entry.node) else panic("a node that was ruled out is back")
    expect is_within(entry.total, was.total) and is_within(entry.rank, was.rank)
  }

  certain = Set.of(after.entries.filter(entry => entry.is_certain).map(entry => entry.node))
  expect before.entries.all(entry => certain.has(entry.node) or not entry.is_certain)
}

// Whether the proofs apply to each of a network's pieces.
pub fn is_laid_out(network: Network) -> Bool {
  network.pieces.all(
    piece => piece.links.check()
      and piece.nodes.size == piece.links.node_count
      and 0 <= piece.lowest < piece.nodes.size
  )
}

// Apart from those that trace a path or are for named nodes, no piece has more searches than nodes.
pub fn check_search_counts(survey: Survey) {
  for at, piece in survey.reports() {
    expect piece.searches - survey.retraces(at) - survey.named_searches(at) <= piece.nodes.size
  }
}

// The most searches that a goal may take after other runs. Those lead to other sources, so its cost
// may differ by a few rounds from that in a new survey. It mustn't grow with the network.
pub fn allowance(network: Network, goal: Goal) -> Size {
  2 * measure(network, [goal])[0].searches + 128
}

pub fn is_settled(survey: Survey, node: Int) -> Bool {
  survey.eccentricity(node).is_exact() and survey.total(node).is_exact()
}

// What a run asks for.
pub type Job = goals(List<Goal>) | top(Int, List<Goal>) | nodes(List<Int>)

pub fn Job.run(self, edit survey: Survey, budget: Int) -> Outcome {
  match self {
    :goals(goals) => survey.run(goals, budget)
    :top(top, goals) => survey.run_top(top, goals, budget)
    :nodes(nodes) => survey.run_nodes(nodes, budget)
  }
}

// Makes a run for some nodes, and checks its outcome, its order and its cost. Returns whether it
// finished.
pub fn name_nodes(edit survey: Survey, nodes: [Int], budget: Size) -> Bool {
  before = survey
  is_finished = survey.run_nodes(nodes, budget) == :finished
  spent = survey.searches - before.searches
  expect if is_finished { spent <= budget } else { spent == budget }

  // Each search was for a different node, which needed one and had none ahead of it that still
  // does.
  done = nodes.find_where(node => not is_settled(survey, node)) else nodes.size
  expect is_finished == (done == nodes.size)
  expect spent <= Set.of(nodes[..done].filter(node => not is_settled(before, node))).size
  is_finished
}

// The same links, in a unit that's `factor` times as small.
pub fn scaled(links: [Link], factor: Int) -> List<Link> {
  links.map(link => Link { ..link, length: factor * link.length })
}
