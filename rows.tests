import random
import ./helpers { plain_arcs }

fn check_rows(node_count: Size, links: [Link]) {
  rows = rows_of(node_count, links, links.map(link => link.length).max() else 0, link => link)
  var arcs = Map<(Int, Int), Int>()
  for node in 0..node_count {
    for at in rows.starts[node]..rows.starts[node + 1] {
      arcs[(node, Int(rows.target(rows.arcs[at])))] = rows.length_at(at)
    }
  }

  expect arcs == plain_arcs(links) and arcs.size == 2 * rows.link_count()
}

type Node = Int where 0 <= it < 8

test "each pair of nodes keeps its shortest link" (drawn: List<(Node, Node, u32)>) {
  check_rows(8, drawn.map(((from, to, length)) => Link { from, to, length }))
}

test "each pair keeps its shortest link across several blocks of nodes and batches of links" {
  // 16 bits are left for a length, so the second limit is the least that doesn't fit.
  longest = each(0xffff, 0x1_0000)
  node_count = 2 * part_size + 5
  var rng = random.new(1)
  var links: List<Link> = [Link { from: 0, to: node_count - 1, length: longest }]
  for _ in 0..part_size {
    (from, to) = (rng.below(node_count), rng.below(4) * (node_count - 1) / 3)
    links.push(Link { from, to, length: rng.below(longest) })
    if rng.below(2) == 0 {
      links.push(Link { from: to, to: from, length: rng.below(longest) })
    }
  }

  check_rows(node_count, links)
}
