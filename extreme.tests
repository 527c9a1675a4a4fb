import ./helpers { ranges }

test "a node that could still tie isn't ruled out" {
  bounds = ranges([(3, 3), (3, 6), (4, 5), (6, 8)])
  expect Extreme.least.value(bounds) == Bounds { low: 3, high: 3 }
  expect Extreme.least.nodes(bounds) == NodeSet { certain: [0], undecided: [1] }
  expect Extreme.greatest.value(bounds) == Bounds { low: 6, high: 8 }
  expect Extreme.greatest.nodes(bounds) == NodeSet { certain: [], undecided: [1, 3] }
}

test "a node with a known value isn't certain while another could beat it" {
  nodes = Extreme.least.nodes(ranges([(3, 3), (2, 6)]))
  expect nodes.exact() is none
  expect "{nodes}" == "[] and 2 undecided"
}

test "all the nodes that tie are returned" {
  nodes = Extreme.greatest.nodes(ranges([(7, 7), (2, 6), (7, 7)]))
  expect nodes.exact() == [0, 2]
  expect "{nodes}" == "[0, 2]"
}
