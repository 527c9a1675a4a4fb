// Turns positions in a piece back into the caller's node numbers, in ascending order.
import ./bits { is_set, lowest_bit_is_dropped, set_bit }
import ./network { Piece }

pub fn ascending_nodes(piece: Piece, positions: [Int]) -> List<Int> {
  claim if positions.size == 0 { result.size == 0 }
  claim every at in positions { 0 <= at < piece.nodes.size and result.has(piece.nodes[at]) }
  claim every node in result {
    any at in positions { piece.nodes.get(at) is some(found) and found == node }
  }

  if piece.kind() is :small { return positions.map(at => Int(piece.nodes[at])) }
  ascending(piece, positions.map(at => piece.nodes[at]))
}

pub fn ascending(piece: Piece, nodes: [u32]) -> List<Int> {
  claim every node in nodes { result.has(node) }
  claim every node in result {
    any given in nodes { given == node }
  }

  // A small piece's nodes are in order already.
  if piece.kind() is :small { return nodes.map(node => Int(node)) }
  words = Int(nodes.max() else 0) / 64 + 1
  if words > 4 * nodes.size { return nodes.map(node => Int(node)).sorted() }

  // These are dense enough to be sorted by marking them.
  var marks = List.filled(words, u64(0))
  for done, node in nodes {
    invariant marks.size == words and every at in 0..64 * words {
      is_set(marks, at) == any given in nodes[..done] { given == at }
    }

    set_bit(edit marks, node)
  }

  members(marks, nodes.size)
}

fn members(marks: [u64], count: Size) -> List<Int> {
  claim every node in result { is_set(marks, node) }
  claim every node in 0..64 * marks.size {
    if is_set(marks, node) { result.has(node) }
  }

  var sorted = List<Int>()
  sorted.reserve_exact(count)
  for at, word in marks {
    var rest = word
    while rest != 0 {
      invariant (every node in sorted { is_set(marks, node) }) and every bit in 0..64 {
        if has_bit(rest, bit) { has_bit(word, bit) }
      }

      invariant every node in 0..64 * (at + 1) {
        if is_set(marks, node) {
          sorted.has(node) or node >= 64 * at and has_bit(rest, node - 64 * at)
        }
      }

      sorted.push(64 * at + rest.trailing_zeros())
      rest &= rest - 1
    }
  }

  sorted
}
