import ./adjacency { Adjacency, Link }
import ./netcenter { Survey }
import ./network { Network }
import ./search { Search }

// Builds a network in which a piece counts as large from `large` nodes up.
pub fn build(size: Int, links: [Link], large: Size) -> Network {
  Network.build(size, links, large, link => link)
}

// Lays out links that connect all the nodes, and keeps the nodes' numbers.
pub fn connected(size: Size, links: [Link]) -> Adjacency {
  build(size, links, size + 1).pieces[0].links
}

pub fn distances(search: Search) -> List<Int> {
  List.filled_by(search.size(), node => search.distance(node))
}

// The plain version of a search, which follows every link until no distance shrinks.
pub fn plain_distances(size: Size, links: [Link], source: Int) -> List<Int> {
  var found = List.filled(size, Int.max_value()), has_shrunk = true
  found[source] = 0
  while has_shrunk {
    has_shrunk = false
    for link in links {
      for (from, to) in [(link.from, link.to), (link.to, link.from)] {
        if found[from] < found[to] - link.length {
          found[to] = found[from] + link.length
          has_shrunk = true
        }
      }
    }
  }

  found
}

// Whether the proofs apply to each of a network's pieces.
pub fn is_laid_out(network: Network) -> Bool {
  network.pieces.all(
    piece => piece.links.check()
      and piece.nodes.size == piece.links.node_count
      and 0 <= piece.lowest < piece.nodes.size
  )
}

// Apart from those that trace a path, no piece has more searches than nodes.
pub fn check_search_counts(survey: Survey) {
  for at, piece in survey.reports() {
    expect piece.searches - survey.retraces(at) <= piece.nodes.size
  }
}

// A social network that's easy to build in any language, so that other programs can supply its
// answers. Each newcomer has three links, and prefers the nodes that have many already.
pub fn portable_social(size: Int, max_length: Int) -> List<Link> {
  var state = 1, ends: List<Int> = [0], links = List<Link>()
  for from in 1..size {
    for _ in 0..3 {
      to = ends[draw(edit state) % ends.size]
      links.push(Link { from, to, length: draw(edit state) % max_length + 1 })
    }

    for link in links.last_items(3) { ends.extend([from, link.to]) }
  }

  links
}

fn draw(edit state: Int) -> Int {
  state = state * 48_271 % 2_147_483_647
  state
}

// The same links, in a unit that's `factor` times as small.
pub fn scaled(links: [Link], factor: Int) -> List<Link> {
  links.map(link => Link { ..link, length: factor * link.length })
}
