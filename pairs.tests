import ./bench/shapes { Shape }
import ./helpers { build }
import ./known { Finding }

test "pairs rule more nodes off the rim than the searches do alone, and keep every true value" {
  piece = build(900, Shape.streets.links(900, 100), 2).pieces[0]
  size = piece.nodes.size
  all = List.filled_by(size, node => Finding.new(piece.search(node), false))
  central = all.min_by(finding => finding.search.eccentricity()) else panic("a piece has a node")
  findings = List.filled_by(4, at => all[all[at * (size - 1) / 3].search.farthest]) + [central]
  var known = Known.new(piece), pairs = Pairs.new()
  known.learn(piece, findings)
  open_before = known.open_eccentricities().size

  pairs.apply(piece, findings.map(finding => finding.search), edit known)
  expect known.open_eccentricities().size < open_before
  for node, finding in all {
    expect known.eccentricities[node].has(finding.search.eccentricity())
  }
}
