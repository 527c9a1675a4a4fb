// Makes a small piece's searches, one at a time.
import ./follow_ups { Step, follow_up }
import ./goals { Goal, Request }
import ./known { Finding, Known }
import ./medians { infer_totals, prepare_median }
import ./network { Piece }
import ./search { Search }

pub type Steps {
  pub readonly searches: Size = 0,
  turn: u8 = 0,  // The goals take turns, and this is the position in Goal.all of the next one.
  has_prepared_median: Bool = false,
  follow_up: (u32, Goal)? = none,
}

pub fn Steps.new() -> Steps { Steps {} }

// Searches until the request is met, or it has made `limit` searches in all. Returns whether it's
// met.
pub fn Steps.pursue(
  edit self,
  piece: Piece,
  edit known: Known,
  request: Request,
  limit: Int,
) -> Bool {
  claim old @searches <= @searches <= max(old @searches, limit)
  claim result or @searches >= limit
  claim Piece.search.calls.size == @searches - old @searches
  claim never uses Search.new except [Piece.search]
  claim result == known.has_met(request)
  claim known.is_within(old known)
  claim if (old known).is_true(piece) and (old known).has_totals() { known.is_true(piece) }

  while @next_step(known, request) is some(step) {
    if @searches >= limit { return false }
    @advance(piece, edit known, step)
  }

  true
}

// Returns the search to make next, or none if all the goals are met.
fn Steps.next_step(self, known: Known, request: Request) -> Step? {
  claim (result is none) == known.has_met(request)

  if @follow_up is some((source, goal))
      and not known.is_searched[source]
      and candidate(known, goal, request) is not none {
    return Step { ..Step.new(source, goal, known), is_follow_up: true }
  }

  for offset in 0..Goal.all.size {
    goal = Goal.all[(@turn + offset) % Goal.all.size]
    if candidate(known, goal, request) is some(source) { return Step.new(source, goal, known) }
  }

  none
}

fn candidate(known: Known, goal: Goal, request: Request) -> Int? {
  if request.goals.has(goal) {
    goal.best_candidate(known.bounds(goal.measure), known.totals, request.top)
  } else {
    none
  }
}

// Makes one search, which narrows the bounds for every goal and not just its own.
fn Steps.advance(edit self, piece: Piece, edit known: Known, step: Step) {
  claim @searches == old @searches + 1 and Piece.search.calls.size == 1
  claim known.is_within(old known)
  claim if (old known).is_true(piece) and (old known).has_totals() { known.is_true(piece) }

  findings = [Finding.of(piece, step.source, true)]
  known.learn(piece, findings)
  if step.goal is :median and not @has_prepared_median {
    prepare_median(piece, findings[0].search, edit known)
    @has_prepared_median = true
  }

  if step.goal is :median { infer_totals(piece, edit known) }

  @searches += 1
  @turn = u8((Int(step.goal) + 1) % Goal.all.size)
  @follow_up =
    follow_up(piece, known, step, findings[0].search).map(source => (u32(source), step.goal))
}
