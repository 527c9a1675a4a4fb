import ./adjacency { Link }
import ./bench/portable { portable_social }
import ./bench/shapes { Shape }
import ./goals { Goal }
import ./helpers { build }

fn ring() -> Piece {
  build(41, List.filled_by(41, node => Link { from: node, to: (node + 1) % 41 }), 2).pieces[0]
}

test "a ring takes one search from each node, four at once after the first" {
  piece = ring()
  var rounds = Rounds.new(), known = Known.new(piece), sizes = List<Int>()
  while rounds.next_round(piece, edit known, Request.of_goals(Goal.all)) is some(planned) {
    var round = copy planned
    sizes.push(round.size)
    rounds.advance(piece, edit known, edit round, round.size)
    rounds.finish(piece, edit known, round)
  }

  expect sizes[..3] == [1, 4, 4] and sizes.sum() == 41
  expect known.is_searched.all(is_searched => is_searched)
}

test "a search that a budget cuts off from its round is shown at once" {
  piece = ring()
  var rounds = Rounds.new(), known = Known.new(piece)
  for searches in 1..10 {
    expect not rounds.pursue(piece, edit known, Request.of_goals([:rim]), searches)
    expect known.eccentricities.count(bounds => bounds.is_exact()) >= searches
  }
}

test "totals that weren't wanted at first don't need a second search" {
  piece = ring()
  var rounds = Rounds.new(), known = Known.new(piece)
  expect rounds.pursue(piece, edit known, Request.of_goals([:rim]), 99) and not known.has_totals()
  expect rounds.pursue(piece, edit known, Request.of_goals([:median]), 99) and rounds.searches == 41
}

test "a batch's or a sweep's new longest path waits for a run with room, whatever its goals" {
  (size, max_length, goal) = each((90, 1, Goal.diameter), (216, 1, :diameter), (90, 100, :median))
  piece = build(size, Shape.scattered.links(size, max_length), 2).pieces[0]
  var rounds = Rounds.new(), known = Known.new(piece)
  while not (rounds.cut is some(round) and round.done == round.size) {
    expect not rounds.pursue(piece, edit known, Request.of_goals([goal]), rounds.searches + 1)
  }

  (searches, longest) = (rounds.searches, known.longest_distance)
  next = each(Goal.all)
  _ = rounds.pursue(piece, edit known, Request.of_goals([next]), searches)
  expect rounds.searches == searches and known.longest_distance == longest
  _ = rounds.pursue(piece, edit known, Request.of_goals([next]), searches + 1)
  expect rounds.searches == searches + 1 and known.longest_distance > longest
  expect rounds.cut is none
}

test "the first rounds do without the sources that have been searched from already" {
  piece = build(200, Shape.social.links(200, each(1, 100)), 2).pieces[0]
  var rounds = Rounds.new(), known = Known.new(piece)
  known.keep_totals()
  sources = each([0, 1].list(), [0, 1, piece.lowest].list())
  known.learn(piece, sources.map(source => Finding.of(piece, source, true)))
  for _ in 0..2 {
    var round =
      rounds.next_round(piece, edit known, Request.of_goals(Goal.all)) else panic("goals are open")
    :singles(steps, _, _) | :batch(steps, _, _) = round.work else panic("it's too soon for groups")
    expect not steps.is_empty() and not steps.any(step => known.is_searched[step.source])
    rounds.advance(piece, edit known, edit round, round.size)
    rounds.finish(piece, edit known, round)
  }
}

// Searches for the rim until one more hub has been searched from. Returns how many of their batch
// are done, and all its sources.
fn reach_hubs(piece: Piece, edit rounds: Rounds, edit known: Known) -> (Int, List<Int>) {
  loop {
    expect not rounds.pursue(piece, edit known, Request.of_goals([:rim]), rounds.searches + 1)
    if rounds.cut is some(round) and round.work is :batch(steps, _, :hubs) {
      return (round.done, steps.map(step => step.source))
    }
  }
}

test "a batch of hubs that another request ended goes on from where it was" {
  piece = build(3000, portable_social(3000, 1), 2).pieces[0]
  var rounds = Rounds.new(), known = Known.new(piece)
  (_, first) = reach_hubs(piece, edit rounds, edit known)
  _ = rounds.pursue(piece, edit known, Request.of_goals([:rim]), rounds.searches + 9)
  _ = rounds.pursue(piece, edit known, Request.of_goals([:median]), rounds.searches + 2)
  expect rounds.hubs is :begun(_)
  (done, sources) = reach_hubs(piece, edit rounds, edit known)
  expect done == 11 and sources.size == 64 and sources[..10] == first[..10]
}

test "hubs that a top k has used are searched again, within one search for each node" {
  piece = build(3000, portable_social(3000, 1), 2).pieces[0]
  var rounds = Rounds.new(), known = Known.new(piece)
  expect rounds.pursue(piece, edit known, Request.of_top(20, []), 3000) and known.is_searched[9]
  expect reach_hubs(piece, edit rounds, edit known).1 == List.filled_by(64, node => node)
  expect rounds.pursue(piece, edit known, Request.of_goals(Goal.all), 3000)
}
