import random
import ./bench/shapes { Shape }
import ./helpers { build, distances }

test "a fan finds what its searches would singly, whether or not it gives up on its passes" {
  // With the longest lengths, the labels only have room for a few nodes around the central one.
  (shape, max_length) = each((Shape.streets, 1), (:streets, 100), (:social, 100), (:social, 40_000))
  piece = build(400, shape.links(400, max_length), 2).pieces[0]
  size = piece.nodes.size
  fan = Fan.new(piece.links, piece.search(5), size / 2)
  var rng = random.new(1)
  groups = List.filled_by(
    each(3, lane_count),
    lane => List.filled_by(1 + lane % 3, _ => rng.below(fan.near_count)),
  )
  labels = fan.search(groups, effort: each(0, lane_count))

  eccentricities = fan.eccentricities(labels)
  sums = fan.sums(labels, node => u8(node % 2))
  for lane, group in groups {
    apart = group.map(rank => distances(piece.search(fan.nodes[rank])))
    nearest = List.filled_by(size, node => apart.map(row => row[node]).min() else 0)
    expect fan.ranks.map(rank => fan.distance(rank, labels[rank][lane])) == nearest
    expect eccentricities[lane] == nearest.max()
    expect sums[lane][0] == nearest.chunks(2).list().sum(pair => pair[0])
      and sums[lane].sum() == nearest.sum()
  }
}
