import ./bench/shapes { Shape }
import ./helpers { build }
import ./search { Search }

test "the hubs and the most remote nodes leave few eccentricities open, and none wrong" {
  size = each(1000, 1500)
  piece = build(size, Shape.social.links(size, 1), 2).pieces[0]
  var known = Known.new(piece), hubs = Batch.new(size), remote = Batch.new(size)
  hubs.search(piece.links, List.filled_by(64, node => node))
  known.learn_batch(piece, hubs)
  var cover = Cover.new(piece, hubs, known)
  remote.search(piece.links, cover.most_remote(known, 64))
  known.learn_batch(piece, remote)
  open_before = known.open_eccentricities()

  cover.apply(piece, edit known)
  expect known.open_eccentricities().size < open_before.size / 2
  for node in open_before {
    expect known.eccentricities[node].has(Search.new(piece.links, node).eccentricity())
  }
}
