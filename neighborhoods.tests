import random
import ./adjacency { Link }
import ./helpers { connected, distances }
import ./search { Search }

fn true_totals(links: Adjacency) -> List<Int> {
  List.filled_by(links.node_count, node => distances(Search.new(links, node)).sum())
}

test "the neighborhoods' bounds are exact for a shallow tree" {
  var rng = random.new(u64(each(0..20)))
  tree = connected(100, List.filled_by(99, node => Link {
    from: node + 1,
    to: rng.below(node + 1),
    length: 3,
  }))

  expect least_totals(tree) == true_totals(tree)
}

type Node = Int where 0 <= it < 80

test "neighborhoods bound a long line with any shortcuts" (shortcuts: List<(Node, Node)>) {
  pairs = List.filled_by(79, node => (node, node + 1)) + shortcuts.map(((a, b)) => (Int(a), Int(b)))
  links = connected(80, pairs.map(((from, to)) => Link { from, to }))
  totals = true_totals(links)
  for node, low in least_totals(links) { expect 79 <= low <= totals[node] }
}
