// Networks that several files of tests use.
import netcenter { Link, Network }
import random { Rng }
import ../bench/portable { portable_grid, portable_social }
import ../bench/shapes { Shape }

pub fn fork() -> Network {
  Network.unweighted(6, [(0, 1), (1, 2), (2, 3), (3, 4), (3, 5)])
}

pub fn three_pieces() -> Network {
  links = [(0, 1, 0), (1, 2, 5), (2, 3, 1), (0, 3, 10), (4, 5, 7)]
  Network.weighted(7, links.map(((from, to, length)) => Link { from, to, length }))
}

pub fn grid(width: Int, max_length: Int) -> Network {
  Network.weighted(width * width, portable_grid(width, max_length))
}

pub fn social(max_length: Int) -> Network {
  Network.weighted(20_000, portable_social(20_000, max_length))
}

// A network of any shape that has lost one link in 30. Its lengths may be equal, short, long or 0.
pub fn damaged_links(size: Int, edit rng: Rng) -> List<Link> {
  shape = Shape.all[rng.below(Shape.all.size)]
  (max_length, less) = [(1, 0), (1, 0), (3, 1), (100, 0), (50_000, 0), (1 << 31, 0)][rng.below(6)]
  kept = shape.links(size, max_length).filter(_ => rng.below(30) > 0)
  kept.map(link => Link { ..link, length: link.length - less })
}
