import ./bench/shapes { Shape }
import ./helpers { build }

test "each open node is in one group, and groups that are searched from get down to single nodes" {
  piece = build(3000, Shape.social.links(3000, each(1, 100)), 2).pieces[0]
  (central, totals) = (piece.search(0), List.filled(3000, Bounds { low: 0, high: 9 }))
  open = List.filled_by(2000, at => at + 1000)
  var clusters = Clusters.new(), counts = List<Int>()
  for _ in 0..4 {
    groups = clusters.best_groups(piece.links, central, totals, open, 3000)
    expect groups.flatten().sorted() == open
    for group in groups { clusters.split(piece.links, group) }
    counts.push(groups.size)
  }

  expect counts[0] < 2 * min_groups and counts[3] == open.size
}
