import random
import ./helpers { plain_arcs, plain_distances }

test "pieces come largest first, and then by their lowest nodes" {
  network = Network.unweighted(8, [(7, 5), (6, 1), (3, 5), (4, 0)])
  expect network.pieces.map(piece => piece.nodes) == [[3, 5, 7], [0, 4], [1, 6], [2]]
  expect network.place(6) == Place { piece: 2, position: 1 }
  expect network.node_count() == 8
}

expect Network.unweighted(0, []).pieces.is_empty()

test "loops are dropped, and only the shortest of repeated links is kept" {
  links = [
    Link { from: 0, to: 1, length: 7 },
    Link { from: 1, to: 0, length: 4 },
    Link { from: 0, to: 1, length: Int.max_value() },
    Link { from: 0, to: 0, length: 1 },
  ]

  network = Network.weighted(2, links)
  links_kept = network.pieces[0].links
  expect links_kept.row(0).map(arc => links_kept.target(arc)) == [1]
  expect Search.new(links_kept, 0).distance(1) == 4
}

test "bad counts, nodes and lengths are refused" {
  expect Network.unweighted(-1, []) fails :bad_node_count(-1)
  expect Network.unweighted(max_nodes + 1, []) fails :bad_node_count(_)
  expect Network.unweighted(2, [each((0, 2), (2, 0), (-1, 0), (0, -1))]) fails :unknown_node(_)
  expect Network.weighted(2, [Link { from: 1, to: 1, length: -1 }]) fails :negative_length(_)
}

test "a piece whose sums could overflow is refused" {
  length = each(max_sum / 2 + 1, Int.max_value())
  expect Network.weighted(3, [Link { from: 1, to: 2, length }]) fails :too_long(1)
  expect Network.weighted(3, [Link { from: 1, to: 2, length: max_sum / 2 }]).pieces.size == 2
}

test "a refusal names the link" {
  expect "{InvalidNetwork.unknown_node(Link { from: 0, to: 9 })}"
    == "the link from 0 to 9 names an unknown node"
}

fn refusal(node_count: Int, links: [Link]) -> Text {
  _ = Network.weighted(node_count, links) catch e { return "{e}" }
  panic("it was accepted")
}

test "a refusal says what's wrong with the count, the length or the piece" {
  expect refusal(-1, []) == "a network can have 0 to 2147483648 nodes, not -1"
  expect refusal(2, [Link { from: 0, to: 1, length: -1 }])
    == "the link from 0 to 1 has a negative length"
  expect refusal(3, [Link { from: 1, to: 2, length: 1_000_000_000_000_000_000 }])
    == "the distances around node 1 are too long to add up in 64 bits"
}

// Checks all that the proofs take for granted of a piece, and that it's the caller's network.
fn check_layout(size: Size, links: [Link], large: Size) {
  network = Network.build(size, links, large, link => link)
  expected = plain_arcs(links)
  var found = Map<(Int, Int), Int>()
  for index, piece in network.pieces {
    rows = piece.links
    var lengths = List<Int>(), is_met = List.filled(piece.nodes.size, false)
    expect rows.check() and rows.node_count == piece.nodes.size
    expect piece.nodes[piece.lowest] == piece.nodes.min()
    expect (piece.kind() is :small) == (piece.nodes.size < large)
    expect piece.kind() is not :small or piece.nodes.is_sorted()

    // Following the rows from one node meets all the piece's nodes, and so all its arcs.
    var waiting: List<Int> = [0]
    while waiting.pop() is some(at) {
      if replace(edit is_met[at], true) { continue }
      expect network.place(piece.nodes[at]) == Place { piece: u32(index), position: u32(at) }
      for arc in rows.starts[at]..rows.starts[at + 1] {
        (next, length) = (rows.target(rows.arcs[arc]), rows.length_at(arc))
        expect found.put((piece.nodes[at], piece.nodes[next]), length) is none
        lengths.push(length)
        waiting.push(next)
      }
    }

    expect not is_met.has(false)
    expect rows.shortest_link == (lengths.min() else 0)
      and rows.longest_link == (lengths.max() else 0)
    expect rows.total_length() == lengths.sum() / 2
  }

  // A link may only be left out if there's a shorter way round.
  expect found.all((pair, length) => expected.get(pair) == length)
  for (from, to), length in expected {
    expect found.has((from, to)) or plain_distances(size, links, from)[to] < length
  }

  expect network.pieces.sum(piece => piece.nodes.size) == size
  expect network.pieces.map(piece => (-piece.nodes.size, piece.nodes[piece.lowest])).is_sorted()
}

type Node = Int where 0 <= it < 12

test "the pieces have the caller's links that a shortest path could use, and no others" (
  drawn: List<(Node, Node, u32)>,
  large: Node,
) {
  check_layout(12, drawn.map(((from, to, length)) => Link { from, to, length }), large)
}

test "pieces of several parts have the caller's links, whether or not the lengths are packed" {
  // 16 bits are left for a length. The links either go anywhere, or only to nearby nodes.
  (size, longest) = (2 * part_size + 5, each(0xffff, 0x1_0000))
  spread = each(size, 20)
  var rng = random.new(1)
  var links = List.filled_by(2 * size, at => Link {
    from: at / 2,
    to: (at / 2 + rng.below(spread)) % size,
    length: 1 + rng.below(longest),
  })

  links.retain(link => link.from % 100 != 7 and link.to % 100 != 7)
  links.push(Link { from: 7, to: 0, length: longest })
  check_layout(size, links, large_size)
}

test "a piece has the caller's links when they're as long as it may have, packed or not" {
  (size, length) = each((256, (1 << 24) - 1), (257, (1 << 24) - 1), (2, max_sum / 2))
  check_layout(size, List.filled_by(size - 1, at => Link { from: at, to: at + 1, length }), 2)
}

test "the check of a piece's links refuses ones that go one way, repeat or don't connect" {
  line = Network.unweighted(4, [(0, 1), (1, 2), (2, 3)]).pieces[0].links
  (starts, targets): (List<Size>, List<u32>) = each(
    ([0, 1, 3, 5, 6], [1, 0, 2, 1, 3, 1]),
    ([0, 2, 5, 7, 8], [1, 1, 0, 0, 2, 1, 3, 2]),
    ([0, 1, 2, 3, 4], [1, 0, 3, 2]),
  )

  expect line.check()
  expect not Adjacency { ..line, starts, arcs: targets.map(target => (target << 1) | 1) }.check()
}

test "a large piece is laid out as if it had no closed links" {
  ring = List.filled_by(40, at => Link { from: at, to: (at + 1) % 40, length: 3 })
  closed = [Link { from: 0, to: 20, length: 121 }, Link { from: 5, to: 30, length: 1 << 50 }]
  piece = Network.build(40, ring + closed, 2, link => link).pieces[0]
  expect piece.links == Network.build(40, ring, 2, link => link).pieces[0].links
}

test "a small piece loses its closed links just when a large piece has one" {
  triangle = [Link { from: 5, to: 6 }, Link { from: 6, to: 7 }, Link { from: 5, to: 7, length: 9 }]
  (length, links_left) = each((8, 3), (9, 2))
  ring = List.filled_by(4, at => Link { from: at, to: at + 1 }) + [Link { from: 4, to: 0, length }]
  network = Network.build(8, ring + triangle, 5, link => link)
  expect network.pieces[1].links.link_count() == links_left
}
