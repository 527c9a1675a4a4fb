import ./adjacency { Link }
import ./rows { rows_of }

fn levels_from(edit walk: Walk, links: Adjacency, source: Int) -> List<List<u32>> {
  var levels = List<List<u32>>(), start: Int = walk.size, covered = copy walk
  walk.begin(source)
  while start < walk.size {
    levels.push(walk.order[start..walk.size].sorted())
    start = walk.spread(links, start)
  }

  expect covered.cover(links, source) == levels.map(level => level.size) and covered == walk
  levels
}

test "a walk goes level by level, and stays in its piece" {
  pairs = [(0, 2), (2, 4), (4, 0), (4, 5), (1, 3)]
  links = rows_of(6, pairs, 1, ((from, to)) => Link { from, to })
  var walk = Walk.new(6)
  expect levels_from(edit walk, links, 0) == [[0], [2, 4], [5]]
  expect walk.has_met(5) and not walk.has_met(1)
  expect levels_from(edit walk, links, 3) == [[3], [1]]
  expect walk.size == 6
}

test "so it does when a level is crowded" {
  // Node 0 has 500 legs of three links each, and the last two nodes are a piece of their own.
  var pairs = List.filled_by(1500, at => (at + 1, max(0, at + 1 - 500)))
  pairs.push((1501, 1502))
  links = rows_of(1503, pairs, 1, ((from, to)) => Link { from, to })
  var walk = Walk.new(1503)
  legs = List.filled_by(3, level => List.filled_by(500, leg => u32(1 + 500 * level + leg)))
  expect is_crowded(links, legs[0], 1002)
  expect levels_from(edit walk, links, 0)[1..] == legs
  expect levels_from(edit walk, links, 1501) == [[1501], [1502]]
}
