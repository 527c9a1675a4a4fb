test "pieces come largest first, and then by their lowest nodes" {
  network = Network.unweighted(8, [(7, 5), (6, 1), (3, 5), (4, 0)])
  expect network.pieces.map(piece => piece.nodes) == [[3, 5, 7], [0, 4], [1, 6], [2]]
  expect network.place(6) == Place { piece: 2, position: 1 }
  expect network.node_count() == 8
}

expect Network.unweighted(0, []).pieces.is_empty()

test "loops are dropped, and only the shortest of repeated links is kept" {
  links = [
    Link { from: 0, to: 1, length: 7 },
    Link { from: 1, to: 0, length: 4 },
    Link { from: 0, to: 1, length: Int.max_value() },
    Link { from: 0, to: 0, length: 1 },
  ]

  network = Network.weighted(2, links)
  links_kept = network.pieces[0].links
  expect links_kept.row(0).map(arc => links_kept.target(arc)) == [1]
  expect Search.new(links_kept, 0).distance(1) == 4
}

test "bad counts, nodes and lengths are refused" {
  expect Network.unweighted(-1, []) fails :bad_node_count(-1)
  expect Network.unweighted(max_nodes + 1, []) fails :bad_node_count(_)
  expect Network.unweighted(2, [each((0, 2), (2, 0), (-1, 0), (0, -1))]) fails :unknown_node(_)
  expect Network.weighted(2, [Link { from: 1, to: 1, length: -1 }]) fails :negative_length(_)
}

test "a piece whose sums could overflow is refused" {
  length = each(max_sum / 2 + 1, Int.max_value())
  expect Network.weighted(3, [Link { from: 1, to: 2, length }]) fails :too_long(1)
  expect Network.weighted(3, [Link { from: 1, to: 2, length: max_sum / 2 }]).pieces.size == 2
}

test "a refusal names the link" {
  expect "{InvalidNetwork.unknown_node(Link { from: 0, to: 9 })}"
    == "the link from 0 to 9 names an unknown node"
}
