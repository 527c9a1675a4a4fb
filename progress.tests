import ./adjacency { Link }
import ./helpers { build }
import ./network { Network }

// Returns the sources of each round on the way to the goals.
fn rounds(network: Network, goals: [Goal]) -> List<List<Int>> {
  piece = network.pieces[0]
  var progress = Progress.new(piece), found = List<List<Int>>()
  while progress.next_round(piece, goals) is some(planned) {
    var round = copy planned
    sources = round.steps.map(step => step.source)
    expect Set.of(found.flatten() + sources).size == progress.searches + sources.size
    found.push(sources)
    progress.advance(piece, edit round, sources.size)
    progress.finish(piece, round)
  }

  found
}

fn sources(network: Network, goals: [Goal]) -> List<Int> { rounds(network, goals).flatten() }

fn ring(size: Int, large: Size) -> Network {
  build(size, List.filled_by(size, node => Link { from: node, to: (node + 1) % size }), large)
}

test "a lone node needs no search" {
  expect sources(Network.unweighted(1, []), Goal.all).is_empty()
}

test "a line needs only one end and its middle" {
  line = Network.unweighted(1001, List.filled_by(1000, node => (node, node + 1)))
  expect sources(line, Goal.all) == [0, 500]
  expect sources(line, []).is_empty()
}

test "a ring, where all nodes are alike, needs one search from each" {
  expect sources(ring(9, each(2, 10)), Goal.all).size == 9
}

test "a large piece makes four searches at once, after its first" {
  expect rounds(ring(41, 2), [:rim]).map(round => round.size)[..3] == [1, 4, 4]
}

test "a search that a budget cuts off from its round is shown at once" {
  piece = ring(41, 2).pieces[0]
  var progress = Progress.new(piece)
  for searches in 1..10 {
    expect not progress.pursue(piece, [:rim], 1)
    expect progress.known.eccentricities.count(known => known.is_exact()) >= searches
  }
}

test "totals that weren't wanted at first don't need a second search" {
  piece = ring(41, 2).pieces[0]
  var progress = Progress.new(piece)
  expect progress.pursue(piece, [:rim], none) and not progress.known.has_totals()
  expect progress.pursue(piece, [:median], none) and progress.searches == 41
}
