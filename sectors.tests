import ./bench/shapes { Shape }
import ./helpers { build }
import ./known { Finding }

test "a few searches together rule out more than they do apart, and keep every true total" {
  // The longest lengths make the scale shift distances down, and the others up.
  piece = build(900, Shape.streets.links(900, each(1, 100, 1 << 40)), 2).pieces[0]
  size = piece.nodes.size
  all = List.filled_by(size, node => Finding.new(piece.search(node), true))
  central = all.min_by(finding => finding.total) else panic("a piece has a node")
  findings = List.filled_by(12, at => all[at * size / 12]) + [central]

  var known = Known.new(piece)
  known.keep_totals()
  known.learn(piece, findings)
  open_before = known.open_totals(1)
  searches = findings.map(finding => finding.search)
  expect Sectors.start(piece, central.search, searches, edit known, 1) is not none
  expect known.open_totals(1).size < open_before.size / 2
  for node, finding in all { expect known.totals[node].has(finding.total) }
}
