// Makes a piece's searches, a round at a time.
//
// A small piece has one search in each round, and a large one has several that run at once. What's
// searched next depends only on whole rounds, so it doesn't matter where a budget cuts one.
import parallel
import ./batch { Batch }
import ./cover { Cover }
import ./goals { Goal }
import ./known { Finding, Known }
import ./medians { Medians, prepare_median }
import ./network { Piece }
import ./pairs { Pairs }
import ./planner { Plan, Planner, Step }
import ./search { Search }
import ./sweep { Sweep }

pub type Progress {
  pub readonly known: Known,
  pub readonly searches: Size = 0,
  planner: Planner,
  has_prepared_median: Bool = false,
  cover: Box<Cover>? = none,
  medians: Box<Medians>? = none,
  pairs: Box<Pairs>? = none,
  round: Box<Round>? = none,  // One that a budget cut short.
}

type Round { goals: List<Goal>, size: Size, done: Size = 0, steps: List<Step> = [], work: Work }

// What a round has found so far. The first `shown` of some single searches have been learned from.
type Work =
  | singles(findings: List<Finding>, shown: Size)
  | hubs(Batch)
  | batch(Batch)
  | sweep(Sweep)

pub fn Progress.new(piece: Piece) -> Progress {
  Progress { known: Known.new(piece), planner: Planner.new() }
}

// Searches until the goals are met, or it has made `budget` searches. Returns whether they're met.
pub fn Progress.pursue(edit self, piece: Piece, goals: [Goal], budget: Size?) -> Bool {
  last_search = budget.map(limit => @searches + limit) else Int.max_value()
  while @searches < last_search {
    var round = @next_round(piece, goals) else return true
    @advance(piece, edit round, last_search - @searches)
    if round.done == round.size { @finish(piece, round) } else { @round = Box.of(round) }
  }

  @known.meets(goals)
}

// Returns none if the goals are met.
fn Progress.next_round(edit self, piece: Piece, goals: [Goal]) -> Round? {
  if @round.take() is some(cut) {
    if cut.goals == goals { return cut.value }
    @finish(piece, cut.value)
  }

  if goals.has(:median) { @known.keep_totals() }
  plan = @planner.next_plan(piece, @known, @cover, goals, @searches)
  if @is_sweep_due(piece, plan) and edit @medians is some(medians) {
    if medians.next_sweep(piece, @known, () => piece.nodes.size - @searches - @known.open_count())
        is some(sweep) {
      @planner.has_grouped |= sweep.groups.any(group => group.size > 1)
      return Round { goals: copy goals, size: sweep.groups.size, work: :sweep(sweep) }
    }
  }

  match take plan {
    :finished => none
    :singles(steps) => Round { goals: copy goals, size: steps.size, steps, work: :singles([], 0) }
    :hubs(steps) => Round {
      goals: copy goals,
      size: steps.size,
      steps,
      work: :hubs(Batch.new(piece.nodes.size)),
    }
    :batch(steps) => Round {
      goals: copy goals,
      size: steps.size,
      steps,
      work: :batch(Batch.new(piece.nodes.size)),
    }
  }
}

// A sweep says little of eccentricities, so it waits until only the median is left, and the planner
// has had time to find a central node.
fn Progress.is_sweep_due(self, piece: Piece, plan: Plan) -> Bool {
  :singles(steps) = plan else return false
  if piece.suits_batches() { return false }
  steps.all(step => step.goal is :median) and @searches >= 5
}

// Makes as many of a round's searches as the budget allows.
fn Progress.advance(edit self, piece: Piece, edit round: Round, budget: Int) {
  count = min(budget, round.size - round.done)
  sources = round.steps.slice(round.done, round.done + count) else []
  @searches += count
  round.done += count
  match edit round.work {
    :singles(findings, shown) => {
      has_totals = @known.has_totals()
      findings.append(
        parallel.map(sources, step => Finding.new(piece.search(step.source), has_totals))
      )
      if round.done < round.size { shown += @show_early(piece, round.goals, findings[shown..]) }
    }
    :hubs(batch) | :batch(batch) => batch.search(piece.links, sources.map(step => step.source))
    :sweep(sweep) => (@medians else panic("a sweep is for the median")).search(edit sweep, count)
  }
}

// Shows a caller what a round has found so far, and returns how many findings that was. It stops
// before one that would meet the goals, or the run would end where a larger budget would have gone
// on.
fn Progress.show_early(edit self, piece: Piece, goals: [Goal], findings: [Finding]) -> Size {
  for at in 0..findings.size {
    var known = @known
    known.learn(piece, findings[at..at + 1])
    if known.meets(goals) { return at }
    @known = known
  }

  findings.size
}

fn Progress.finish(edit self, piece: Piece, take round: Round) {
  match take round.work {
    :singles(findings, shown) => {
      @known.learn(piece, findings[shown..])
      if round.goals.has(:median) { @bound_totals(piece, findings) }
      @planner.review(piece, @known, round.steps, findings)
      if piece.kind is not :small
          and not piece.suits_batches()
          and round.goals.any(goal => goal.extreme is :greatest) {
        var searches = List<Search>()
        for finding in take findings { searches.push(take finding.search) }
        var pairs = @pairs.take() else Box.of(Pairs.new())
        pairs.apply(searches, edit @known)
        @pairs = pairs
      }
    }
    :hubs(batch) => {
      @known.learn_batch(piece, batch)
      @planner.end_round(round.steps[..round.done])
      @cover = Box.of(Cover.new(batch, @known))
    }
    :batch(batch) => {
      @known.learn_batch(piece, batch)
      @planner.review_batch(piece, @known, round.steps, batch.lanes)
    }
    :sweep(sweep) => {
      edit medians = @medians else panic("a sweep is for the median")
      medians.review_sweep(piece, sweep, edit @known)
    }
  }

  if edit @cover is some(cover) { cover.apply(piece, edit @known) }
}

fn Progress.bound_totals(edit self, piece: Piece, findings: [Finding]) {
  if not @has_prepared_median {
    @has_prepared_median = true
    prepare_median(piece, findings[0].search, edit @known)
    if piece.kind is not :small and not piece.links.is_tree() {
      @medians = Box.of(Medians.new(findings[0]))
    }
  }

  if edit @medians is some(medians) { medians.review(piece, findings, edit @known) }
}
