// How far one piece's measurement has got.
import ./goals { Request }
import ./known { Finding, Known }
import ./network { Piece }
import ./rounds { Rounds }
import ./steps { Steps }

// The most searches that a run may make.
pub type Budget = Int where it >= 0

pub type Progress {
  pub readonly known: Known,
  method: Method,
  pub readonly named_searches: Size = 0,  // The method neither makes these nor counts them.
}

// A network can have millions of small pieces, so what only a large one needs is kept apart.
type Method = steps(Steps) | rounds(Box<Rounds>)

pub spec fn Progress.is_true(self, piece: Piece) -> Bool {
  match @method {
    :steps(_) => @known.is_true(piece) and @known.has_totals()
    :rounds(rounds) => rounds.value.is_true(piece, @known)
  }
}

pub fn Progress.new(piece: Piece) -> Progress {
  claim if piece.is_laid_out() { result.is_true(piece) }

  method: Method = if piece.kind() is :small {
    :steps(Steps.new())
  } else {
    :rounds(Box.of(Rounds.new()))
  }

  Progress { known: Known.new(piece), method }
}

pub fn Progress.searches(self) -> Int { @method_searches() + @named_searches }

fn Progress.method_searches(self) -> Size {
  match @method {
    :steps(steps) => steps.searches
    :rounds(rounds) => rounds.searches
  }
}

// How many of its searches only traced a path.
pub fn Progress.retraces(self) -> Int {
  if @method is :rounds(rounds) { rounds.retraces() } else { 0 }
}

// Searches until the request is met, or it has made `budget` searches. Returns how many it made,
// and whether it's met.
pub fn Progress.pursue(edit self, piece: Piece, request: Request, budget: Budget?) -> (Size, Bool) {
  claim if budget is some(limit) { result.0 <= limit }
  claim result.1 or budget is some(limit) and result.0 == limit
  claim @searches() == (old self).searches() + result.0
  claim result.1 == @known.has_met(request)
  claim @known.is_within(old @known)
  claim if (old self).is_true(piece) { @is_true(piece) }

  before = @method_searches()

  // No count of searches can reach the largest Int, so a limit beyond that is the same as none.
  limit = budget?.checked_add(before) else Int.max_value()
  is_met = match edit @method {
    :steps(steps) => steps.pursue(piece, edit @known, request, limit)
    :rounds(rounds) => rounds.pursue(piece, edit @known, request, limit)
  }

  (@method_searches() - before, is_met)
}

// Makes a node's eccentricity and total exact, unless that takes a search and the budget is 0.
// Returns how many searches it made, and whether they're exact. A round that's under way is left as
// it is.
pub fn Progress.settle(edit self, piece: Piece, node: Int, budget: Budget?) -> (Size, Bool) {
  claim Piece.search.calls.size == result.0 and result.0 <= 1
  claim if (old @known).has_settled(node) { result.0 == 0 }
  claim if budget is some(limit) { result.0 <= limit }
  claim result.1 or budget == 0 and not @known.has_settled(node)
  claim @searches() == (old self).searches() + result.0
  claim @known.is_within(old @known)
  claim if (old self).is_true(piece) { @is_true(piece) and result.1 == @known.has_settled(node) }

  // An earlier search from the node has found its total, even if that doesn't show yet.
  if @known.is_searched[node] { @known.keep_totals() }
  if @known.is_settled(node) { return (0, true) }
  if budget == 0 { return (0, false) }

  @known.keep_totals()
  @known.learn(piece, [Finding.of(piece, node, true)])
  @named_searches += 1
  (1, true)
}
