import random
import ./adjacency { Link }
import ./bench/shapes { Shape }
import ./helpers { connected, distances, plain_distances, scaled }
import ./search { Search }

fn social(size: Int) -> Adjacency {
  var rng = random.new(u64(size))
  connected(
    size,
    List.filled_by(2 * size, at => Link { from: at / 2, to: rng.below(at / 2 + 1) })
      + List.filled_by(size - 1, at => Link { from: at + 1, to: at / 3 }),
  )
}

fn check_batch(links: Adjacency, sources: [Int], cut: Int) {
  size = links.node_count
  var batch = Batch.new(size), in_two = Batch.new(size)
  batch.search(links, sources)
  in_two.search(links, sources[..cut])
  in_two.search(links, sources[cut..])
  expect batch == in_two

  apart = sources.map(source => distances(Search.new(links, source)))
  for at, lane in batch.lanes {
    expect lane.source == sources[at] and lane.total == apart[at].sum()
    expect lane.eccentricity == apart[at].max() and apart[at][lane.farthest] == lane.eccentricity
  }

  for level, listed in batch.stragglers {
    behind = List.filled_by(size, node => node).filter(node => apart.any(row => row[node] > level))
    expect listed.map(found => found.map(straggler => Int(straggler.node)))
      == if behind.size > size / 8 { none } else { some(behind) }
    for straggler in listed else [] {
      for lane, row in apart {
        expect ((straggler.lacks >> lane) & 1 == 1) == (row[straggler.node] > level)
      }
    }
  }

  expect batch.stragglers.size == batch.lanes.map(lane => lane.eccentricity).max()
  for node in 0..size {
    from_each = apart.map(row => row[node])
    expect Int(batch.fewest[node]) == from_each.min() and Int(batch.most[node]) == from_each.max()
    for lane, distance in from_each {
      expect ((batch.nearest[node] >> lane) & 1 == 1) == (distance == batch.fewest[node])
    }
  }
}

test "a batch finds what its searches would singly, however it's cut" {
  count = each(1, 9, batch_size)
  check_batch(social(600), List.filled_by(count, lane => 599 - 9 * lane), each(0, 1, count / 2))
}

test "a batch finds what its searches would singly, over several parts of a piece" {
  check_batch(social(pull_size + 300), [0, 7, pull_size + 299], 1)
}

test "a batch is right when every lane reaches more nodes at once than a byte can count" {
  size = each(255, 256, 257, 258, 600)
  star = connected(size, List.filled_by(size - 1, leaf => Link { from: leaf, to: size - 1 }))
  check_batch(star, List.filled_by(batch_size, lane => size - 1 - lane), 7)
}

test "a batch finds what its searches would singly, on any network and from any sources" (
  seed: u64,
) {
  var rng = random.new(seed)
  (size, spread) = (2 + rng.below(200), 1 << rng.below(8))
  links = List.filled_by(size - 1 + rng.below(size), at => Link {
    from: 1 + at % (size - 1),
    to: max(0, at % (size - 1) - rng.below(spread)),
  })

  sources = List.filled_by(1 + rng.below(batch_size), _ => rng.below(size))
  check_batch(connected(size, links), sources, rng.below(sources.size + 1))
}

test "a group's total is the sum of each node's distance from its nearest member" {
  (size, length) = (each(70, pull_size + 300), each(1, 7))
  given = scaled(Shape.social.links(size, 1), length)
  groups = List.filled_by(
    each(1, 5, batch_size),
    lane => List.filled_by(1 + lane % 3, at => (lane + 31 * at) % 70),
  )
  apart = List.filled_by(70, source => plain_distances(size, given, source))
  expect group_totals(connected(size, given), groups) == groups.map(group => {
    List
      .filled_by(
        size,
        node => group.map(source => apart[source][node]).min() else panic("it has a node"),
      )
      .sum()
  })
}
