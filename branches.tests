import random
import ./adjacency { Link }
import ./helpers { connected, plain_distances }

test "one search gives every total in a tree" (seed: u64) {
  var rng = random.new(seed)
  (size, spread) = (1 + rng.below(30), each(2, 100, 1 << 50))
  links = List.filled_by(size - 1, at => Link {
    from: at + 1,
    to: rng.below(at + 1),
    length: rng.below(spread),
  })

  tree = connected(size, links)
  expect tree_totals(tree, Search.new(tree, rng.below(size)))
    == List.filled_by(size, node => plain_distances(size, links, node).sum())
}

test "branches follow the shortest paths" {
  square =
    connected(4, List.filled_by(4, at => Link { from: at, to: (at + 1) % 4, length: at + 1 }))
  branches = Branches.new(square, Search.new(square, 0))
  expect branches.parents == [0, 0, 1, 0]
  expect branches.order == [0, 3, 1, 2]
}
