import ./adjacency { Link }
import ./rows { rows_of }

fn levels_from(edit walk: Walk, links: Adjacency, source: Int) -> List<List<u32>> {
  var levels = List<List<u32>>(), start: Int = walk.size, whole = copy walk
  walk.begin(source)
  while start < walk.size {
    levels.push(walk.order[start..walk.size].sorted())
    start = walk.spread(links, start)
  }

  expect whole.meet_piece(links, source) == levels.map(level => level.size) and whole == walk
  levels
}

test "a walk goes level by level, and stays in its piece" {
  pairs = [(0, 2), (2, 4), (4, 0), (4, 5), (1, 3)]
  links = rows_of(6, pairs, 1, ((from, to)) => Link { from, to })
  var walk = Walk.new(6)
  expect levels_from(edit walk, links, 0) == [[0], [2, 4], [5]]
  expect walk.has_met(5) and not walk.has_met(1)
  expect levels_from(edit walk, links, 3) == [[3], [1]]
  expect walk.size == 6
}

test "a walk goes level by level when a level is crowded" {
  // Node 0 has 500 legs of three links each, and the last two nodes are a piece of their own.
  var pairs = List.filled_by(1500, at => (at + 1, max(0, at + 1 - 500)))
  pairs.push((1501, 1502))
  links = rows_of(1503, pairs, 1, ((from, to)) => Link { from, to })
  var walk = Walk.new(1503)
  legs = List.filled_by(3, level => List.filled_by(500, leg => u32(1 + 500 * level + leg)))
  expect is_crowded(links, legs[0], 1002)
  expect levels_from(edit walk, links, 0)[1..] == legs
  expect levels_from(edit walk, links, 1501) == [[1501], [1502]]
}

// A ring in which each node is linked to the `reach` nodes after it.
fn band(size: Size, reach: Int) -> Adjacency {
  pairs = List.filled_by(size * reach, at => (at / reach, (at / reach + 1 + at % reach) % size))
  rows_of(size, pairs, 1, ((from, to)) => Link { from, to })
}

// How many passes over the arcs a walk can take. A crowded level may read all that are left.
fn passes(links: Adjacency) -> Int {
  var walk = Walk.new(links.node_count), start = 0, arcs = 0, arcs_left = links.arcs.size
  walk.begin(0)
  while start < walk.size {
    level = walk.order[start..walk.size]
    own = level.sum(node => links.degree(node))
    arcs_left -= own
    arcs += if is_crowded(links, level, links.node_count - walk.size) { arcs_left } else { own }
    start = walk.spread(links, start)
  }

  arcs.ceil_div(links.arcs.size)
}

test "a walk of a wide network with many links goes over them only a few times" {
  expect passes(band(6000, 40)) <= 8
}

test "a walk goes over the links only a few times, however many links and levels there are" {
  (reach, levels) = (each(1, 3, 10, 30, 100), each(2, 8, 30, 100))
  expect passes(band(2 * reach * levels, reach)) <= 8
}
