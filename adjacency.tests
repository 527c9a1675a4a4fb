fn link(from: Int, to: Int, length: Int) -> Link { Link { from, to, length } }

test "a search over equal links counts each at its length" {
  search = Adjacency.new(4, [link(0, 1, 5), link(2, 1, 5), link(2, 3, 5)]).search(1)
  expect search.distances == [5, 0, 5, 10]
  expect search.source() == 1 and search.eccentricity() == 10
  expect search.longest_path() == [1, 2, 3]
}

test "a search takes two short links over one long one" {
  search = Adjacency.new(3, [link(0, 2, 9), link(0, 1, 3), link(1, 2, 4)]).search(0)
  expect search.distances == [0, 3, 7]
  expect search.order == [0, 1, 2]
  expect search.longest_path() == [0, 1, 2]
}

test "a path doesn't circle among links of no length" {
  links = [link(0, 1, 0), link(1, 2, 0), link(2, 0, 0), link(2, 3, 1)]
  expect Adjacency.new(4, links).search(0).longest_path() == [0, 2, 3]
}

expect Adjacency.new(1, []).search(0).longest_path() == [0]
