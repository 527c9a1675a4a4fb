import ./adjacency { Adjacency, Link }
import ./network { Network }

// Builds a network in which a piece counts as large from `large` nodes up.
pub fn build(size: Int, links: [Link], large: Size) -> Network {
  Network.build(size, links, large, link => link)
}

// Lays out links that connect all the nodes, and keeps the nodes' numbers.
pub fn connected(size: Size, links: [Link]) -> Adjacency {
  build(size, links, size + 1).pieces[0].links
}
