import ./network { Network }

// Returns the sources that are searched from on the way to the goals.
fn sources(network: Network, goals: [Goal]) -> List<Int> {
  piece = network.pieces[0]
  var steps = Steps.new(), known = Known.new(piece), found = List<Int>()
  while steps.next_step(known, Request.of_goals(goals)) is some(step) {
    expect not found.has(step.source)
    found.push(step.source)
    steps.advance(piece, edit known, step)
  }

  found
}

test "a lone node needs no search" {
  expect sources(Network.unweighted(1, []), Goal.all).is_empty()
}

test "a line needs only one end and its middle" {
  line = Network.unweighted(1001, List.filled_by(1000, node => (node, node + 1)))
  expect sources(line, Goal.all) == [0, 500]
  expect sources(line, []).is_empty()
}

test "a ring, where all nodes are alike, needs one search from each" {
  ring = Network.unweighted(9, List.filled_by(9, node => (node, (node + 1) % 9)))
  expect sources(ring, Goal.all).size == 9
}

test "a follow-up is dropped if its source has been searched from since it was chosen" {
  piece = Network.unweighted(9, List.filled_by(9, node => (node, (node + 1) % 9))).pieces[0]
  request = Request { goals: [:radius] }
  var steps = Steps.new(), known = Known.new(piece)
  expect not steps.pursue(piece, edit known, request, 1)
  (source, _) = steps.follow_up else panic("the farthest node is next")
  known.learn(piece, [Finding.of(piece, source, true)])
  next = steps.next_step(known, request) else panic("the radius is open")
  expect next.source != source
}
