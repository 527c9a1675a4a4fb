// Makes a piece's searches, a round at a time.
//
// A small piece has one search in each round, and a large one has several that run at once. What's
// searched next depends only on whole rounds, so it doesn't matter where a budget cuts one.
import parallel
import ./branches { tree_totals }
import ./goals { Goal }
import ./known { Finding, Known }
import ./neighborhoods { least_totals }
import ./network { Piece }
import ./planner { Planner, Step }
import ./search { Search }

pub type Progress {
  pub readonly known: Known,
  pub readonly searches: Size = 0,
  planner: Planner,
  has_prepared_median: Bool = false,
  round: Box<Round>? = none,  // One that a budget cut short.
}

type Round { goals: List<Goal>, steps: List<Step>, findings: List<Finding> = [], shown: Size = 0 }

pub fn Progress.new(piece: Piece) -> Progress {
  Progress { known: Known.new(piece), planner: Planner.new(piece) }
}

// Searches until the goals are met, or it has made `budget` searches. Returns whether they're met.
pub fn Progress.pursue(edit self, piece: Piece, goals: [Goal], budget: Size?) -> Bool {
  last_search = budget.map(limit => @searches + limit) else Int.max_value()
  while @searches < last_search {
    var round = @next_round(piece, goals) else return true
    @advance(piece, edit round, last_search - @searches)
    if round.findings.size == round.steps.size {
      @finish(piece, round)
    } else {
      @round = Box.of(round)
    }
  }

  @known.meets(goals)
}

// Returns none if the goals are met.
fn Progress.next_round(edit self, piece: Piece, goals: [Goal]) -> Round? {
  if @round.take() is some(cut) {
    if cut.goals == goals { return cut.value }
    @finish(piece, cut.value)
  }

  if goals.has(:median) { @known.keep_totals() }
  steps = @planner.next_steps(piece, @known, goals)
  if steps.is_empty() { none } else { Round { goals: copy goals, steps } }
}

// Makes as many of a round's searches as the budget allows.
fn Progress.advance(edit self, piece: Piece, edit round: Round, budget: Int) {
  steps = round.steps[round.findings.size..].first_items(budget)
  has_totals = @known.has_totals()
  findings = parallel.map(steps, step => Finding.new(piece.search(step.source), has_totals))
  @searches += steps.size
  round.findings.append(findings)
  if round.findings.size < round.steps.size { @show_early(piece, edit round) }
}

// Shows a caller what a round has found so far. It stops before a search that would meet the goals,
// or the run would end at a point that a larger budget would have passed.
fn Progress.show_early(edit self, piece: Piece, edit round: Round) {
  while round.shown < round.findings.size {
    var known = @known
    known.learn(piece, round.findings[round.shown..round.shown + 1])
    if known.meets(round.goals) { return }
    @known = known
    round.shown += 1
  }
}

fn Progress.finish(edit self, piece: Piece, round: Round) {
  @known.learn(piece, round.findings)
  if round.goals.has(:median) and not @has_prepared_median {
    @prepare_median(piece, round.findings[0].search)
  }

  @planner.review(piece, @known, round.steps, round.findings)
}

// Gets what it can from the piece's shape. That takes passes over the links, so it waits until the
// median is wanted.
fn Progress.prepare_median(edit self, piece: Piece, search: Search) {
  @has_prepared_median = true
  if piece.links.is_tree() {
    for node, total in tree_totals(piece.links, search) { @known.settle_total(node, total) }
  } else if suits_neighborhoods(piece) {
    @known.raise_totals(least_totals(piece.links))
  }
}

// Those bounds count each link as the shortest, and only look a few links out.
fn suits_neighborhoods(piece: Piece) -> Bool {
  match piece.kind {
    :small => true
    :shallow => piece.links.longest_link / 4 < piece.links.shortest_link
    :deep => false
  }
}
