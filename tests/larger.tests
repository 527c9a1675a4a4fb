// Checks networks that are too large for all_pairs.tests, against the graph library's searches.
import graph
import netcenter { Goal, Link, Network, Report, Survey, measure }
import ../bench/shapes { Shape }
import ../helpers { build }

const size = 500

test "each kind of network gets the answers that a search from every node gives" {
  links = each(Shape.all).links(size, each(1, 100))
  pairs = links.map(link => (link.from, link.to))
  reference = graph.Network.undirected(size, pairs) else panic("the links are valid")
  costs = links.map(link => u32(link.length))

  var eccentricities = List<Int>(), totals = List<Int>()
  for source in 0..size {
    paths = reference.shortest_paths([source], costs)
    distances = List.filled_by(size, node => paths.cost(node)).filter_map(cost => cost)
    eccentricities.push(distances.max() else panic("a node reaches itself"))
    totals.push(distances.sum())
  }

  for piece in measure(Network.weighted(size, links))
      + measure_as_large(links, eccentricities, totals) {
    diameter = piece.nodes.map(node => eccentricities[node]).max()
    radius = piece.nodes.map(node => eccentricities[node]).min()
    least_total = piece.nodes.map(node => totals[node]).min()
    expect piece.diameter.exact() == diameter and piece.radius.exact() == radius
    expect piece.least_total.exact() == least_total
    expect piece.rim.exact() == piece.nodes.filter(node => eccentricities[node] == diameter)
    expect piece.center.exact() == piece.nodes.filter(node => eccentricities[node] == radius)
    expect piece.median.exact() == piece.nodes.filter(node => totals[node] == least_total)
  }
}

// Treats every piece as a large one, and checks each node's bounds under budgets that cut its
// rounds.
fn measure_as_large(links: [Link], eccentricities: [Int], totals: [Int]) -> List<Report> {
  network = build(size, links, 2)
  var survey = Survey.new(network), budget = 1
  loop {
    outcome = survey.run(Goal.all, budget)
    for node in 0..size {
      expect survey.eccentricity(node).has(eccentricities[node])
        and survey.total(node).has(totals[node])
    }

    if outcome is :finished { break }
    budget += 2
  }

  expect survey.reports() == measure(network)
  survey.reports()
}

test "a line of a million nodes" {
  line = Network.unweighted(1_000_001, List.filled_by(1_000_000, node => (node, node + 1)))
  piece = measure(line, budget: 5)[0]
  expect piece.diameter.exact() == 1_000_000 and piece.path == piece.nodes
  expect piece.center.exact() == [500_000] and piece.median.exact() == [500_000]
  expect piece.least_total.exact() == 500_000 * 500_001
}
