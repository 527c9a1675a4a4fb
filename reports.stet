// Fills in a piece's report, and says what it means for one to be true.
part of netcenter

// Whether all that a report says of a piece is so.
spec fn Report.is_true(self, piece: Piece) -> Bool {
  is_true_answer(piece, :greatest, :eccentricity, @diameter, @rim)
    and is_true_answer(piece, :least, :eccentricity, @radius, @center)
    and is_true_answer(piece, :least, :total, @least_total, @median)
    and (any path: List<Int> { is_true_path(piece, path, @path, @diameter.low) })
    and (every node in piece.nodes { @nodes.has(node) })
    and every node in @nodes {
      any own in piece.nodes { own == node }
    }
}

// The true extreme is within the bounds, no node that has it is ruled out, and each certain one has
// it.
spec fn is_true_answer(
  piece: Piece,
  extreme: Extreme,
  kind: Measure,
  known: Bounds,
  set: NodeSet,
) -> Bool {
  values = true_values(piece, kind)
  (every at in 0..values.size {
    if extreme.is_at(values, at) {
      known.low <= values[at] <= known.high and set.may_have(piece.nodes[at])
    }
  })
    and every node in set.certain {
      any at in 0..values.size { piece.nodes[at] == node and extreme.is_at(values, at) }
    }
}

spec fn true_values(piece: Piece, kind: Measure) -> [Int] {
  range_list(0, piece.nodes.size)
    .map(at => if kind is :total { piece.links.total(at) } else { piece.links.eccentricity(at) })
}

// `positions` is a shortest path of this length, and `path` is the caller's numbers for it.
spec fn is_true_path(piece: Piece, positions: [Int], path: [Int], length: Int) -> Bool {
  positions.size > 0
    and piece.links.is_shortest_path(positions, positions[0], positions[positions.size - 1])
    and piece.links.path_length(positions) == length
    and path.size == positions.size
    and every step in 0..path.size {
      piece.nodes.get(positions[step]) is some(node) and node == path[step]
    }
}

// Whether a report has the exact answer to a goal.
spec fn Report.answers(self, goal: Goal) -> Bool {
  match goal {
    :diameter => @diameter.is_exact()
    :radius => @radius.is_exact()
    :rim => @diameter.is_exact() and @rim.undecided.size == 0
    :center => @radius.is_exact() and @center.undecided.size == 0
    :median => @least_total.is_exact() and @median.undecided.size == 0
  }
}

// `measure` writes its reports over a list of these. For millions of lone nodes, `parallel.map`
// takes half as much memory again, and more time. `measure_top` does map, since its larger blanks
// would save memory but not time.
const blank_report = Report {
  nodes: [],
  diameter: Bounds { low: 0, high: 0 },
  radius: Bounds { low: 0, high: 0 },
  least_total: Bounds { low: 0, high: 0 },
  path: [],
  rim: NodeSet { certain: [], undecided: [] },
  center: NodeSet { certain: [], undecided: [] },
  median: NodeSet { certain: [], undecided: [] },
  searches: 0,
}

fn report(piece: Piece, progress: Progress) -> Report {
  claim if progress.known.is_true(piece) { result.is_true(piece) }
  claim every goal: Goal {
    if progress.known.is_true(piece) and goal.is_met(progress.known.bounds(goal.measure)) {
      result.answers(goal)
    }
  }

  claim result.searches == progress.searches()

  known = progress.known
  nodes = ascending(piece, piece.nodes)
  (diameter, rim) = answer(piece, :greatest, known.eccentricities)
  (radius, center) = answer(piece, :least, known.eccentricities)

  // While the nodes share their bounds, they're all certain or all undecided.
  (least_total, median) = if known.has_totals() {
    answer(piece, :least, known.totals)
  } else if known.totals[0].is_exact() {
    (known.totals[0], NodeSet { certain: nodes, undecided: [] })
  } else {
    (known.totals[0], NodeSet { certain: [], undecided: nodes })
  }

  path = known.longest_path.map(at => Int(piece.nodes[at]))
  prove if known.is_true(piece) { is_true_answer(piece, :least, :total, least_total, median) }
  prove if known.is_true(piece) { is_true_path(piece, known.longest_path, path, diameter.low) }
  Report {
    nodes,
    diameter,
    radius,
    least_total,
    path,
    rim,
    center,
    median,
    searches: progress.searches(),
  }
}

spec fn RankedReport.is_true(self, piece: Piece, top: Int) -> Bool {
  @report.is_true(piece) and @ranking.is_true(piece.nodes, true_values(piece, :total), top)
}

spec fn RankedReport.answers(self, goals: [Goal]) -> Bool {
  @ranking.is_exact() and every goal in goals { @report.answers(goal) }
}

fn ranked_report(piece: Piece, progress: Progress, top: Top) -> RankedReport {
  claim if progress.known.is_true(piece) { result.is_true(piece, top) }
  claim every request: Request {
    if progress.known.is_true(piece)
        and request.top == top
        and request.goals.has(:median)
        and progress.known.has_met(request) {
      result.answers(request.goals)
    }
  }

  claim result.report.searches == progress.searches()

  proof less_is_met(progress.known, top)
  RankedReport { report: report(piece, progress), ranking: ranking_of(piece, progress, top) }
}

fn ranking_of(piece: Piece, progress: Progress, top: Top) -> Ranking {
  spec known = progress.known
  claim if known.is_true(piece) {
    result.follows(piece.nodes, known.each_total(), top)
      and result.is_true(piece.nodes, true_values(piece, :total), top)
      and result.is_finished() == is_ranked(known.totals, top)
      and result.is_exact() == is_ranked(known.totals, top)
  }

  totals = List.filled_by(piece.nodes.size, at => progress.known.total(at))
  found = Ranking.new(piece.nodes, totals, top)
  proof if known.is_true(piece) {
    prove totals == known.each_total()
    true_bounds_give_a_true_ranking(found, piece.nodes, totals, true_values(piece, :total), top)
    ranked_totals_give_an_exact_ranking(found, piece.nodes, totals, top)
    prove is_ranked(totals, top) == is_ranked(known.totals, top)
  }

  found
}

// Returns the bounds on an extreme, and the nodes that have it.
fn answer(piece: Piece, extreme: Extreme, known: [Bounds]) -> (Bounds, NodeSet) {
  require known.size > 0
  claim result.0 == extreme.value(known)
  claim every goal: Goal {
    if goal.extreme == extreme and goal.needs_nodes and goal.is_met(known) {
      result.1.undecided.size == 0
    }
  }

  claim every kind: Measure {
    if encloses(known, true_values(piece, kind)) {
      is_true_answer(piece, extreme, kind, result.0, result.1)
    }
  }

  positions = extreme.nodes(known)
  set = NodeSet {
    certain: ascending_nodes(piece, positions.certain),
    undecided: ascending_nodes(piece, positions.undecided),
  }

  (extreme.value(known), set)
}
