import random
import ./adjacency { Link }
import ./helpers { connected, distances, plain_distances }

fn link(from: Int, to: Int, length: Int) -> Link { Link { from, to, length } }

test "a search over equal links counts each at its length" {
  links = connected(4, [link(0, 1, 5), link(2, 1, 5), link(2, 3, 5)])
  search = Search.new(links, 1)
  expect distances(search) == [5, 0, 5, 10]
  expect search.source == 1 and search.eccentricity() == 10
  expect search.longest_path(links) == [1, 2, 3]
}

test "a search takes two short links over one long one" {
  links = connected(3, [link(0, 2, 9), link(0, 1, 3), link(1, 2, 4)])
  search = Search.new(links, 0)
  expect distances(search) == [0, 3, 7]
  expect search.farthest == 2
  expect search.longest_path(links) == [0, 1, 2]
}

test "a path doesn't circle among links of no length" {
  links = connected(4, [link(0, 1, 0), link(1, 2, 0), link(2, 0, 0), link(2, 3, 1)])
  expect Search.new(links, 0).longest_path(links) == [0, 2, 3]
}

test "a path doesn't stay in a dead end of links of no length" {
  links = connected(4, [link(0, 1, 0), link(1, 2, 1), link(1, 3, 1)])
  expect Search.new(links, 3).longest_path(links) == [3, 1, 2]
}

expect Search.new(connected(1, []), 0).longest_path(connected(1, [])) == [0]

test "each way of searching agrees with the plain one" (seed: u64) {
  // The lengths choose the way: equal, few enough for buckets, too many, or too long to pack.
  (shortest, spread) =
    each((3, 1), (1 << 40, 1), (0, 2), (0, 64), (1, 299), (1, 5000), (0, 1 << 40))
  var rng = random.new(seed)
  size = 300
  links = List.filled_by(size - 1 + rng.below(3 * size), at => Link {
    from: if at < size - 1 { at + 1 } else { rng.below(size) },
    to: rng.below(min(at + 1, size)),
    length: shortest + rng.below(spread),
  })

  source = rng.below(size)
  search = Search.new(connected(size, links), source)
  expect distances(search) == plain_distances(size, links, source)
  expect search.eccentricity() == distances(search).max()
}

test "a search agrees with the plain one on each side of the limits of the buckets" {
  // They take 256 nodes or more, and lengths under 4,096 and under four times the nodes.
  (size, longest, has_buckets) = each(
    (255, 63, false),
    (256, 63, true),
    (256, 64, true),
    (256, 1023, true),
    (256, 1024, false),
    (1100, 4095, true),
    (1100, 4096, false),
  )

  // The shortest and the longest links land at the two ends of the ring of buckets.
  var rng = random.new(1)
  links = List.filled_by(
    2 * size,
    at => link(
      at / 2,
      max(0, at / 2 - 1 - rng.below(3)),
      [0, 1, longest - 1, longest, longest][rng.below(5)],
    ),
  )

  laid_out = connected(size, links)
  expect suits_buckets(laid_out) == has_buckets
  source = each(0, size / 2)
  search = Search.new(laid_out, source)
  expect distances(search) == plain_distances(size, links, source)
  expect search.eccentricity() == distances(search).max()
}

test "the longest line that's packed has distances just under 2^32" {
  // 256 nodes leave 24 bits for a length, and one more node leaves 23.
  (size, length) = (each(256, 257), each((1 << 24) - 1, 1 << 24))
  less = each(0, 1)
  links = List.filled_by(size - 1, at => link(at, at + 1, length - less * (at % 2)))
  line = connected(size, links)
  expect line.is_packed() == (size == 256 and length < 1 << 24)
  search = Search.new(line, 0)
  expect distances(search) == plain_distances(size, links, 0)
  expect search.longest_path(line) == List.filled_by(size, node => node)
}
