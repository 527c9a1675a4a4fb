// A program that uses the package. It measures the roads on two islands, and then shows how the
// bounds close in with each search.
import netcenter { Link, Network, NodeSet, Survey, measure }

const roads: List<(Text, Text, Int)> = [
  ("Ash", "Birch", 12),
  ("Birch", "Cedar", 7),
  ("Cedar", "Dale", 9),
  ("Dale", "Elm", 30),
  ("Birch", "Fern", 4),
  ("Fern", "Cedar", 6),
  ("Birch", "Glen", 5),
  ("Holm", "Ivy", 8),
]

// Nodes are numbers, so each town gets the next one when it's first seen.
fn node_for(edit nodes: Map<Text, Int>, town: Str) -> Int {
  next = nodes.size
  nodes.get_or_insert(town, next)
}

fn names(towns: [Text], nodes: [Int]) -> Text { nodes.map(node => towns[node]).join(", ") }

fn members(towns: [Text], set: NodeSet) -> Text {
  if set.exact() is some(nodes) { names(towns, nodes) } else { "not known yet" }
}

fn main() {
  var nodes = Map<Text, Int>(), links = List<Link>()
  for (from, to, length) in roads {
    links.push(Link { from: node_for(edit nodes, from), to: node_for(edit nodes, to), length })
  }

  towns = nodes.keys()
  network = Network.weighted(towns.size, links)
  for island in measure(network) {
    Console.print("An island of {island.nodes.size} towns")
    Console.print("  diameter {island.diameter} km, along {names(towns, island.path)}")
    Console.print("  rim: {members(towns, island.rim)}")
    Console.print("  center: {members(towns, island.center)} (radius {island.radius} km)")
    Console.print("  median: {members(towns, island.median)} ({island.least_total} km in all)")
  }

  var survey = Survey.new(network)
  for _ in 0..3 {
    _ = survey.run([:radius], budget: 1)
    Console.print("Search {survey.searches}: the first radius is {survey.reports()[0].radius} km")
  }
}
