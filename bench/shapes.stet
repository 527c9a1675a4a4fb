// Made-up networks of the kinds that analysts meet, for the benchmark and the tests.
import netcenter { Link }
import random { Rng }

pub type Shape = line | grid | streets | tree | social | scattered

// Returns the same links on each call. Their lengths run from 1 to `max_length`.
pub fn Shape.links(self, size: Int, max_length: Int) -> List<Link> {
  var rng = random.new(1)
  pairs = match self {
    :line => List.filled_by(size - 1, node => (node, node + 1))
    :grid => grid_pairs(size)
    :streets => grid_pairs(size).filter(_ => rng.below(10) < 7)
    :tree => List.filled_by(size - 1, node => (node + 1, rng.below(node + 1)))
    :social => social_pairs(size, edit rng)
    :scattered => List.filled_by(3 * size, _ => (rng.below(size), rng.below(size)))
  }

  pairs.map(((from, to)) => Link { from, to, length: 1 + rng.below(max_length) })
}

fn grid_pairs(size: Int) -> List<(Int, Int)> {
  width = size.isqrt()
  var pairs = List<(Int, Int)>()
  for node in 0..size {
    if node % width > 0 { pairs.push((node, node - 1)) }
    if node >= width { pairs.push((node, node - width)) }
  }

  pairs
}

// Each newcomer links to one to five others, and prefers those that have many links already.
fn social_pairs(size: Int, edit rng: Rng) -> List<(Int, Int)> {
  var pairs: List<(Int, Int)> = [(0, 0)]
  for node in 1..size {
    earlier = pairs.size
    for _ in 0..=rng.below(5) {
      (a, b) = pairs[rng.below(earlier)]
      pairs.push((node, if rng.below(2) == 0 { a } else { b }))
    }
  }

  pairs
}
