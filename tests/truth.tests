// The true answers for a network, from a plain search that shares no code with the package.
import netcenter { Link, Report, Survey }
import ../helpers { check_ranking, check_search_counts }

pub type Truth {
  rows: List<Map<Int, Int>>,  // Each node's neighbors, and the shortest link to each.
  pub readonly eccentricities: List<Int> = [],
  pub readonly totals: List<Int> = [],
}

fn Truth.unsearched(count: Size, links: [Link]) -> Truth {
  var rows = List.filled(count, Map<Int, Int>())
  for link in links {
    length = min(link.length, rows[link.from].get(link.to) else link.length)
    rows[link.from][link.to] = length
    rows[link.to][link.from] = length
  }

  Truth { rows }
}

pub fn Truth.new(count: Size, links: [Link]) -> Truth {
  var truth = Truth.unsearched(count, links)
  for source in 0..count {
    distances = truth.distances(source).filter_map(distance => distance)
    truth.eccentricities.push(distances.max() else panic("a node reaches itself"))
    truth.totals.push(distances.sum())
  }

  truth
}

fn Truth.distances(self, source: Int) -> List<Int?> {
  var found = List<Int?>.filled(@rows.size, none), waiting = Heap<(Int, Int)>()
  waiting.push((0, source), (a, b) => a.0 < b.0)
  while waiting.pop((a, b) => a.0 < b.0) is some((distance, node)) {
    if found[node] is not none { continue }
    found[node] = distance
    for next, length in @rows[node] {
      if found[next] is none { waiting.push((distance + length, next), (a, b) => a.0 < b.0) }
    }
  }

  found
}

// The product of two networks has a node for each pair of their nodes, and a link moves along just
// one of the two. Its distances are the sums of theirs, so a large network's answers follow from
// two small ones'. `names` numbers the pairs.
pub fn product(a: Truth, b: Truth, names: [Int]) -> (List<Link>, Truth) {
  width = b.rows.size
  var links = List<Link>()
  for at, from in names {
    (x, y) = (at / width, at % width)
    for to, length in a.rows[x] {
      if to < x { links.push(Link { from, to: names[to * width + y], length }) }
    }

    for to, length in b.rows[y] {
      if to < y { links.push(Link { from, to: names[x * width + to], length }) }
    }
  }

  (a_sizes, b_sizes) = (a.piece_sizes(), b.piece_sizes())
  var truth = Truth.unsearched(names.size, links)
  truth.eccentricities.grow_to(names.size, 0)
  truth.totals.grow_to(names.size, 0)
  for at, node in names {
    (x, y) = (at / width, at % width)
    truth.eccentricities[node] = a.eccentricities[x] + b.eccentricities[y]
    truth.totals[node] = a.totals[x] * b_sizes[y] + b.totals[y] * a_sizes[x]
  }

  (links, truth)
}

fn Truth.piece_sizes(self) -> List<Int> {
  List.filled_by(@rows.size, node => @distances(node).count(distance => distance is not none))
}

pub fn Truth.check_answers(self, reports: [Report]) {
  expect reports.flat_map(piece => piece.nodes).sorted() == List.filled_by(@rows.size, node => node)
  for piece in reports {
    diameter = piece.nodes.map(node => @eccentricities[node]).max()
    radius = piece.nodes.map(node => @eccentricities[node]).min()
    least_total = piece.nodes.map(node => @totals[node]).min()
    expect piece.diameter.exact() == diameter and piece.radius.exact() == radius
    expect piece.least_total.exact() == least_total
    expect piece.rim.exact() == piece.nodes.filter(node => @eccentricities[node] == diameter)
    expect piece.center.exact() == piece.nodes.filter(node => @eccentricities[node] == radius)
    expect piece.median.exact() == piece.nodes.filter(node => @totals[node] == least_total)
    @check_path(piece)
  }
}

pub fn Truth.check_bounds(self, survey: Survey) {
  @check_values(survey)
  check_search_counts(survey)
}

// The same, for a survey that may have had more searches than nodes, because its k has risen.
pub fn Truth.check_values(self, survey: Survey) {
  for node, total in @totals {
    expect survey.eccentricity(node).has(@eccentricities[node]) and survey.total(node).has(total)
  }

  for piece in survey.reports() { @check_path(piece) }
}

pub fn Truth.check_rankings(self, survey: Survey, top: Int) {
  rankings = survey.rankings(top)
  for at, piece in survey.reports() {
    check_ranking(rankings[at], piece.nodes, piece.nodes.map(node => @totals[node]), top)
  }
}

fn Truth.check_path(self, piece: Report) {
  path = piece.path
  var length = 0
  for at in 1..path.size {
    length += @rows[path[at - 1]].get(path[at]) else panic("no such link")
  }

  expect piece.nodes.has(path[0]) and Set.of(path).size == path.size
  expect length == piece.diameter.low
  expect path.size == 1 or @distances(path[0])[path[path.size - 1]] == length
}
