import random
import ./adjacency { Link }
import ./helpers { connected, distances }
import ./search { Search }

fn check_batch(size: Int, sources: [Int], cut: Int) {
  var rng = random.new(u64(size))
  links = connected(
    size,
    List.filled_by(2 * size, at => Link { from: at / 2, to: rng.below(at / 2 + 1) })
      + List.filled_by(size - 1, at => Link { from: at + 1, to: at / 3 }),
  )
  var batch = Batch.new(size), in_two = Batch.new(size)
  batch.search(links, sources)
  in_two.search(links, sources[..cut])
  in_two.search(links, sources[cut..])
  expect batch == in_two

  apart = sources.map(source => distances(Search.new(links, source)))
  for at, lane in batch.lanes {
    expect lane.source == sources[at] and lane.total == apart[at].sum()
    expect lane.eccentricity == apart[at].max() and apart[at][lane.farthest] == lane.eccentricity
  }

  for level, listed in batch.stragglers {
    behind = List.filled_by(size, node => node).filter(node => apart.any(row => row[node] > level))
    expect listed.map(found => found.map(straggler => Int(straggler.node)))
      == if behind.size > size / 8 { none } else { some(behind) }
  }

  expect batch.stragglers.size == batch.lanes.map(lane => lane.eccentricity).max()
  for node in 0..size {
    from_each = apart.map(row => row[node])
    expect Int(batch.fewest[node]) == from_each.min() and Int(batch.most[node]) == from_each.max()
    for lane, distance in from_each {
      expect ((batch.nearest[node] >> lane) & 1 == 1) == (distance == batch.fewest[node])
    }
  }
}

test "a batch finds what its searches would singly, however it's cut" {
  count = each(1, 9, batch_size)
  check_batch(600, List.filled_by(count, lane => 599 - 9 * lane), each(0, 1, count / 2))
}

test "and so it does over several parts" {
  check_batch(pull_size + 300, [0, 7, pull_size + 299], 1)
}
