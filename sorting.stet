// Turns positions in a piece back into the caller's node numbers, in ascending order.
import ./network { Piece }

pub fn ascending_nodes(piece: Piece, positions: [Int]) -> List<Int> {
  if piece.kind is :small { return positions.map(at => Int(piece.nodes[at])) }
  ascending(piece, positions.map(at => piece.nodes[at]))
}

pub fn ascending(piece: Piece, nodes: [u32]) -> List<Int> {
  // A small piece's nodes are in order already.
  if piece.kind is :small { return nodes.map(node => Int(node)) }
  words = Int(nodes.max() else 0) / 64 + 1
  if words > 4 * nodes.size { return nodes.map(node => Int(node)).sorted() }

  // These are dense enough to be sorted by marking them.
  var marks = List.filled(words, u64(0)), sorted = List<Int>()
  for node in nodes { marks[node >> 6] |= u64(1) << (node & 63) }
  sorted.reserve_exact(nodes.size)
  for at, word in marks {
    var rest = word
    while rest != 0 {
      sorted.push(64 * at + rest.trailing_zeros())
      rest &= rest - 1
    }
  }

  sorted
}
