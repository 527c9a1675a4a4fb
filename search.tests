import ./adjacency { Link }
import ./helpers { connected }

fn link(from: Int, to: Int, length: Int) -> Link { Link { from, to, length } }

test "a search over equal links counts each at its length" {
  search = Search.new(connected(4, [link(0, 1, 5), link(2, 1, 5), link(2, 3, 5)]), 1)
  expect search.distances == [5, 0, 5, 10]
  expect search.source() == 1 and search.eccentricity() == 10
  expect search.longest_path() == [1, 2, 3]
}

test "a search takes two short links over one long one" {
  search = Search.new(connected(3, [link(0, 2, 9), link(0, 1, 3), link(1, 2, 4)]), 0)
  expect search.distances == [0, 3, 7]
  expect search.order == [0, 1, 2]
  expect search.longest_path() == [0, 1, 2]
}

test "a path doesn't circle among links of no length" {
  links = [link(0, 1, 0), link(1, 2, 0), link(2, 0, 0), link(2, 3, 1)]
  expect Search.new(connected(4, links), 0).longest_path() == [0, 2, 3]
}

expect Search.new(connected(1, []), 0).longest_path() == [0]
