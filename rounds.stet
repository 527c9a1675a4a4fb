// Makes a large piece's searches, in rounds of several that run at once.
//
// What's searched next depends only on whole rounds, so it doesn't matter where a budget cuts one.
//
// Searches that share their passes keep no paths. If one finds a longer distance than any yet, its
// round needs one more search to trace that path, and nothing is learned from the round till then.
import parallel
import ./batch { Batch, are_group_lows, group_totals }
import ./fan { Fan }
import ./follow_ups { Step }
import ./goals { Request }
import ./hubs { Hubs }
import ./known { Finding, Known }
import ./medians { Medians, infer_totals, prepare_median }
import ./network { Piece }
import ./pairs { Pairs }
import ./planner { Planner, Sources }
import ./quota { Quota }
import ./ranking { Top }
import ./search { Search }
import ./sweep { Sweep }

pub type Rounds {
  pub readonly searches: Size = 0,
  quota: Quota,
  planner: Planner,
  pairs: Pairs,
  hubs: Hubs = :unsearched,
  medians: Medians? = none,
  cut: Round? = none,  // One that a budget cut short, or that has a path to trace.
}

type Round { request: Request, size: Size, done: Size = 0, work: Work }

// A round's searches, and what they've found so far. The first `shown` of some single searches have
// been learned from.
type Work =
  | singles(steps: List<Step>, findings: List<Finding>, shown: Size)
  | batch(steps: List<Step>, batch: Batch, sources: Sources)
  | sweep(Sweep)
  | groups(groups: List<List<Int>>, totals: List<Int>)

// Whether what's known of the piece is true, and so is all that's kept for later rounds.
pub spec fn Rounds.is_true(self, piece: Piece, known: Known) -> Bool {
  @has_true_parts(piece, known) and if @cut is some(cut) { cut.is_true(piece, known, @medians) }
}

spec fn Rounds.has_true_parts(self, piece: Piece, known: Known) -> Bool {
  known.is_true(piece)
    and @pairs.is_true(piece.links, known.longest_distance)
    and @hubs.is_true(piece, known)
    and if @medians is some(medians) { known.has_totals() and medians.is_true(piece) }
}

spec fn Round.is_true(self, piece: Piece, known: Known, medians: Medians?) -> Bool {
  (not @request.goals.has(:median) or known.has_totals()) and match @work {
    :singles(_, findings, _) => every finding in findings { finding.is_true(piece.links) }
    :batch(_, batch, _) =>
      piece.suits_batches() and batch.is_true(piece.links) and batch.lanes.size == @done
    :sweep(sweep) => medians is some(found) and found.has_true_sweep(piece.links, sweep)
    :groups(groups, totals) => piece.suits_batches()
      and medians is not none
      and totals.size == @done
      and are_group_lows(piece.links, groups, totals)
  }
}

// Whether `known` has a path as long as any that the round found and didn't keep.
spec fn Round.is_traced(self, piece: Piece, known: Known) -> Bool {
  match @work {
    :singles(_, _, _) | :groups(_, _) => true
    :batch(_, batch, _) => batch.is_traced(piece.links, known.longest_distance)
    :sweep(sweep) => sweep.is_traced(known.longest_distance)
  }
}

pub fn Rounds.new() -> Rounds {
  Rounds { quota: Quota.new(), planner: Planner.new(), pairs: Pairs.new() }
}

// How many of its searches only traced a path.
pub fn Rounds.retraces(self) -> Int { @searches - @quota.used }

// Searches until the request is met, or it has made `limit` searches in all. Returns whether it's
// met.
pub fn Rounds.pursue(
  edit self,
  piece: Piece,
  edit known: Known,
  request: Request,
  limit: Int,
) -> Bool {
  claim old @searches <= @searches <= max(old @searches, limit)
  claim result or @searches >= limit

  // Each search is made by `advance` or `retrace`, which count it.
  claim never uses Search.new except [Rounds.advance, Rounds.retrace]
  claim never uses Batch.search except [Rounds.advance]
  claim never uses group_totals except [Rounds.advance]
  claim never uses Fan.search except [Rounds.advance]
  claim Rounds.advance.calls.size + Known.retrace.calls.size <= @searches - old @searches
  claim result == known.has_met(request)
  claim known.is_within(old known)
  claim if (old self).is_true(piece, old known) { @is_true(piece, known) }

  spec var advanced = 0
  while @searches < limit {
    // The count rises by just what's been advanced or retraced.
    invariant @searches == old @searches + advanced + Known.retrace.calls.size
      and Rounds.advance.calls.size <= advanced

    // A round that's cut short is kept true too, so it doesn't matter where a budget ends.
    invariant known.is_within(old known)
      and if (old self).is_true(piece, old known) { @is_true(piece, known) }

    var round = @next_round(piece, edit known, request) else return true
    if round.done < round.size {
      count = min(limit - @searches, round.size - round.done)
      @advance(piece, edit known, edit round, count)
      spec advanced += count
    } else if @untraced(piece, known, round) is some(source) {
      @retrace(piece, edit known, source)
    }

    if round.done == round.size and @untraced(piece, known, round) is none {
      @finish(piece, edit known, round)
    } else {
      @cut = round
    }
  }

  known.meets(request)
}

// Returns none if no round is under way, and the request is met.
fn Rounds.next_round(edit self, piece: Piece, edit known: Known, request: Request) -> Round? {
  claim if result is none { known.has_met(request) }
  claim known.is_within(old known)
  claim @searches == old @searches and @cut is none
  claim if (old self).is_true(piece, old known) {
    @has_true_parts(piece, known)
      and if result is some(round) { round.is_true(piece, known, @medians) }
  }

  if take @cut.take() is some(cut) {
    if cut.request == request { return cut }

    // A round for another request ends with the searches that it has made.
    return Round { ..cut, size: cut.done }
  }

  if request.goals.has(:median) { known.keep_totals() }

  // The bounds on totals start from a round of single searches, however late the median is wanted.
  may_batch = @medians is not none or not request.goals.has(:median)
  plan = @planner.next_plan(piece, known, @hubs, edit @quota, request, may_batch)

  // The medians' searches say little of eccentricities, so they only replace those for the median.
  if plan.is_all_for(:median) and take @shared_round(piece, known, request) is some(round) {
    return round
  }

  match take plan {
    :finished => none
    :singles(steps) => Round { request, size: steps.size, work: :singles(steps, [], 0) }
    :batch(steps, sources) => {
      batch = if sources is :hubs { @hubs.take_batch(piece) } else { Batch.new(piece.nodes.size) }
      Round {
        request,
        size: steps.size,
        done: batch.lanes.size,
        work: :batch(steps, batch, sources),
      }
    }
  }
}

fn Rounds.shared_round(edit self, piece: Piece, known: Known, request: Request) -> Round? {
  claim if (old self).has_true_parts(piece, known) {
    @has_true_parts(piece, known)
      and if result is some(round) { round.is_true(piece, known, @medians) }
  }

  edit medians = @medians else return none
  match take try medians.next_shared(piece, known, @quota, request.top) {
    :sweep(sweep) => {
      @quota.note_groups(sweep.groups)
      Round { request, size: sweep.groups.size, work: :sweep(sweep) }
    }
    :groups(groups) => {
      @quota.note_groups(groups)
      Round { request, size: groups.size, work: :groups(groups, []) }
    }
  }
}

// Makes the next `count` of a round's searches.
fn Rounds.advance(edit self, piece: Piece, edit known: Known, edit round: Round, count: Size) {
  require count > 0

  // It makes just the searches that it counts, in one call of one of these four.
  claim search_each.calls.size
      + Batch.search.calls.size
      + group_totals.calls.size
      + Sweep.search.calls.size
    == 1
  claim before search_each(_, steps, _) { steps.size == count }
  claim before Batch.search(_, _, sources) { sources.size == count }
  claim before group_totals(_, groups) { groups.size == count }
  claim before Sweep.search(_, _, _, _, lanes) { lanes == count }
  claim never uses Search.new except [search_each]
  claim never uses Fan.search except [Sweep.search]

  claim known.is_within(old known)
  claim @searches == old @searches + count
  claim if (old self).has_true_parts(piece, old known)
      and (old round).is_true(piece, old known, @medians) {
    @has_true_parts(piece, known) and round.is_true(piece, known, @medians)
  }

  (start, end) = (round.done, round.done + count)
  @searches += count
  @quota.spend(count)
  round.done = end
  match edit round.work {
    :singles(steps, findings, shown) => {
      findings.append(search_each(piece, steps[start..end], known.has_totals()))
      if end < round.size {
        shown += show_early(piece, edit known, round.request, findings[shown..])
      }
    }
    :batch(steps, batch, _) => batch.search(piece.links, steps[start..end].map(step => step.source))
    :groups(groups, totals) => totals.append(group_totals(piece.links, groups[start..end]))
    :sweep(sweep) =>
      (@medians else panic("a sweep is for the median")).search(piece, edit sweep, count)
  }
}

fn search_each(piece: Piece, steps: [Step], has_totals: Bool) -> List<Finding> {
  claim result.size == steps.size
  claim if piece.is_laid_out() {
    every finding in result { finding.is_true(piece.links) }
  }

  parallel.map(steps, step => {
    claim Search.new.calls.size <= 1

    Finding.of(piece, step.source, has_totals)
  })
}

// Shows a caller what a round has found so far, and returns how many findings that was. It stops
// before one that would meet the goals, or the run would end where a larger budget would have gone
// on.
fn show_early(piece: Piece, edit known: Known, request: Request, findings: [Finding]) -> Size {
  claim known.is_within(old known)
  claim if (old known).is_true(piece)
      and (every finding in findings { finding.is_true(piece.links) }) {
    known.is_true(piece)
  }

  for at in 0..findings.size {
    var tried = known
    tried.learn(piece, findings[at..at + 1])
    if tried.meets(request) { return at }
    known = tried
  }

  findings.size
}

// Returns the source of a round's longest path, if that's longer than any that has been traced.
fn Rounds.untraced(self, piece: Piece, known: Known, round: Round) -> Int? {
  claim (result is none) == round.is_traced(piece, known)

  match round.work {
    :singles(_, _, _) | :groups(_, _) => none
    :batch(_, batch, _) => batch.untraced(piece.links, known.longest_distance)
    :sweep(sweep) => (@medians else panic("a sweep is for the median")).untraced(sweep, known)
  }
}

fn Rounds.retrace(edit self, piece: Piece, edit known: Known, source: Int) {
  claim @searches == old @searches + 1 and @retraces() == (old self).retraces() + 1
  claim Known.retrace.calls.size == 1 and Piece.search.calls.size == 1
  claim known.is_within(old known)
  claim if (old self).has_true_parts(piece, old known) { @has_true_parts(piece, known) }

  @searches += 1
  known.retrace(piece, source)
}

// Learns from the searches that a round has made, which are all of them unless the request changed.
fn Rounds.finish(edit self, piece: Piece, edit known: Known, take round: Round) {
  claim known.is_within(old known)
  claim @searches == old @searches
  claim if (old self).has_true_parts(piece, old known)
      and round.is_true(piece, old known, old @medians)
      and round.is_traced(piece, old known) {
    @has_true_parts(piece, known)
  }

  request = round.request
  match take round.work {
    :singles(steps, findings, shown) => {
      known.learn(piece, findings[shown..])
      @review_singles(piece, edit known, request, steps, findings)
    }
    :batch(steps, batch, sources) => {
      known.learn_batch(piece, batch)
      @planner.review_batch(piece, known, steps, sources, batch.lanes)
      if sources is :hubs { @hubs = Hubs.of_batch(piece, batch, steps.size, known) }
    }
    :sweep(sweep) => {
      edit medians = @medians else panic("a sweep is for the median")
      medians.review_sweep(piece, sweep, edit known, request.top)
    }
    :groups(groups, totals) => {
      edit medians = @medians else panic("groups are for a top k")
      medians.review_groups(piece, groups, totals, edit known)
    }
  }

  @infer(piece, edit known, request)
}

// Narrows the bounds that follow from others, whichever kind of round has moved those.
fn Rounds.infer(edit self, piece: Piece, edit known: Known, request: Request) {
  if request.goals.has(:median) { infer_totals(piece, edit known) }
  @hubs.narrow(piece, edit known)
}

// Single searches keep their distances, so the medians, the planner and the pairs can all use them.
fn Rounds.review_singles(
  edit self,
  piece: Piece,
  edit known: Known,
  request: Request,
  steps: [Step],
  take findings: List<Finding>,
) {
  if request.goals.has(:median) { @bound_totals(piece, edit known, findings, request.top) }
  @planner.review(piece, known, steps, findings)
  if not piece.suits_batches() and request.goals.any(goal => goal.extreme is :greatest) {
    @pairs.apply(piece, searches_of(findings), edit known)
  }
}

fn Rounds.bound_totals(edit self, piece: Piece, edit known: Known, findings: [Finding], top: Top) {
  claim known.is_within(old known)
  claim @searches == old @searches
  claim if (old self).has_true_parts(piece, old known)
      and (old known).has_totals()
      and (every finding in findings { finding.is_true(piece.links) }) {
    @has_true_parts(piece, known)
  }

  if @medians is none {
    prepare_median(piece, findings[0].search, edit known)
    @medians = Medians.new(findings[0])
  }

  if edit @medians is some(medians) { medians.review(piece, findings, edit known, top) }
}

fn searches_of(take findings: List<Finding>) -> List<Search> {
  claim result == findings.map(finding => finding.search)

  var searches = List<Search>()
  for finding in take findings { searches.push(take finding.search) }
  searches
}
