import ./adjacency { Link }
import ./bench/shapes { Shape }
import ./helpers { build, scaled }

// The width of the labels that sweeps would use, after a search from the lowest node.
fn width_for(size: Int, links: [Link]) -> Text {
  piece = build(size, links, 2).pieces[0]
  finding = Finding.of(piece, piece.lowest, true)
  var known = Known.new(piece)
  known.keep_totals()
  known.learn(piece, [finding])
  Medians.new(finding).new_fan(piece, known.open_totals(1)).width.name
}

test "labels are only as wide as the lengths need" {
  links = Shape.social.links(500, 100)
  expect [1, 10_000, 1_000_000_000].map(factor => width_for(500, scaled(links, factor)))
    == ["bits16", "bits32", "bits64"]
}

test "neither an outlier nor a long way over short links makes the labels wider" {
  outlier = Link { from: 499, to: 500, length: 1_000_000_000 }
  expect width_for(501, Shape.social.links(500, 100) + [outlier]) == "bits16"
  expect width_for(5000, Shape.line.links(5000, 10_000)) == "bits16"
}
