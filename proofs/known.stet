// Why what's learned from searches is true.
part of known

proof fn limit_bounds_all(piece: Piece) {
  require piece.is_laid_out()
  claim every node in 0..piece.nodes.size {
    0 <= piece.links.eccentricity(node)
      and 0 <= piece.links.total(node) <= (piece.nodes.size - 1) * piece.distance_limit
  } by {
    total_is_limited(piece.links, node)
  }
}

// The bounds have all that each search says of a node's eccentricity, and no more.
spec fn is_eccentricity_from(
  findings: [Finding],
  node: Int,
  before: Bounds,
  after: Bounds,
) -> Bool {
  before.low <= after.low
    and after.high <= before.high
    and (every finding in findings {
      after.low >= finding.search.found(node)
        and after.low >= finding.search.reach() - finding.search.found(node)
        and after.high <= finding.search.reach() + finding.search.found(node)
    })
    and (after.low == before.low or any finding in findings {
      after.low
        == max(finding.search.found(node), finding.search.reach() - finding.search.found(node))
    })
    and (after.high == before.high or any finding in findings {
      after.high == finding.search.reach() + finding.search.found(node)
    })
}

spec fn is_total_from(findings: [Finding], node: Int, before: Bounds, after: Bounds) -> Bool {
  before.low <= after.low
    and after.high <= before.high
    and (after.low == before.low or any finding in findings {
      distances = finding.search.all_distances()
      finding.bands is some(bands)
        and if bands.are_of(distances) {
          0 <= node < distances.size and after.low <= total_of_gaps(distances, distances[node])
        }
    })
    and (after.high == before.high or any finding in findings {
      distances = finding.search.all_distances()
      finding.bands is some(bands)
        and if bands.are_of(distances) {
          0 <= node < distances.size and after.high >= total_by_source(distances, distances[node])
        }
    })
}

proof fn findings_keep_the_truth(piece: Piece, findings: [Finding], before: Known, after: Known) {
  spec links = piece.links

  require before.is_true(piece), every finding in findings { finding.is_true(links) }
  require after.eccentricities.size == before.eccentricities.size,
    after.totals.size == before.totals.size
  require after.is_searched == before.is_searched, after.early_totals == before.early_totals
  require every node in 0..links.node_count {
    is_eccentricity_from(findings, node, before.eccentricities[node], after.eccentricities[node])
  }

  require if before.has_totals() {
    every node in 0..links.node_count {
      is_total_from(findings, node, before.totals[node], after.totals[node])
    }
  } else {
    after.totals == before.totals
  }

  claim after.has_true_eccentricities(links), after.has_true_totals(links)
  claim every finding in findings { after.eccentricities[finding.search.source].is_exact() }
  claim every bounds in after.eccentricities {
    bounds.low <= before.longest_distance
      or any finding in findings { bounds.low <= finding.search.reach() }
  }

  prove every finding in findings {
    every node in 0..links.node_count {
      (distance, reach) = (finding.search.found(node), finding.search.reach())
      0 <= distance <= reach
        and max(distance, reach - distance) <= links.eccentricity(node) <= reach + distance
    }
  } by {
    eccentricity_by_way_of(links, finding.search.source, node)
  }

  prove every finding in findings {
    every node in 0..links.node_count {
      distances = finding.search.all_distances()
      total_of_gaps(distances, distances[node])
        <= links.total(node)
        <= total_by_source(distances, distances[node])
    }
  } by {
    search_bounds_the_total(links, finding.search, node)
  }
}

spec fn is_central(batch: Batch, central: u64, least: Int) -> Bool {
  every at in 0..64 {
    if has_bit(central, at) {
      at < batch.lanes.size and batch.lanes[at].eccentricity == least
    }
  }
}

// The bounds have what the node's farthest source and one of its nearest say of it.
spec fn is_from_batch(batch: Batch, node: Int, length: Int, before: Bounds, after: Bounds) -> Bool {
  (fewest, most, nearest) =
    (batch.fewest.get(node) else 0, batch.most.get(node) else 0, batch.nearest.get(node) else 0)
  before.low <= after.low
    and after.high <= before.high
    and if nearest != 0 {
      any at in 0..min(64, batch.lanes.size) {
        reach = batch.lanes[at].eccentricity
        has_bit(nearest, at)
          and after.low == max(before.low, max(most, reach - fewest) * length)
          and after.high == min(before.high, (reach + fewest) * length)
      }
    }
}

proof fn lanes_are_true(links: Adjacency, batch: Batch) {
  require links.has_hops(), batch.is_true(links)
  claim every at, lane in batch.lanes {
    links.has_node(lane.source)
      and lane.eccentricity * links.shortest_link == links.eccentricity(lane.source)
      and lane.total * links.shortest_link == links.total(lane.source)
  } by {
    lane_is_true(links, batch, at)
  }
}

proof fn batch_bounds_a_node(
  links: Adjacency,
  batch: Batch,
  node: Int,
  longest: Int,
  before: Bounds,
  after: Bounds,
) {
  require links.has_hops(), batch.is_true(links), batch.lanes.size > 0, links.has_node(node)
  require every lane in batch.lanes { links.eccentricity(lane.source) <= longest }
  require before.low <= links.eccentricity(node) <= before.high, before.low <= longest
  require is_from_batch(batch, node, links.shortest_link, before, after)
  claim after.low <= links.eccentricity(node) <= after.high, after.low <= longest
  claim every lane in batch.lanes { links.distance(lane.source, node) <= after.low }

  marks_are_true(links, batch, node)
  lanes_are_true(links, batch)
  prove every lane in batch.lanes {
    (apart, reach) = (links.distance(lane.source, node), links.eccentricity(lane.source))
    apart == links.hops(lane.source, node) * links.shortest_link
      and apart <= reach
      and max(apart, reach - apart) <= links.eccentricity(node) <= reach + apart
  } by {
    distance_counts_hops(links, lane.source, node)
    eccentricity_by_way_of(links, lane.source, node)
  }
}

proof fn batch_keeps_the_truth(piece: Piece, batch: Batch, before: Known, after: Known) {
  spec links = piece.links

  require before.is_true(piece), links.has_hops(), batch.is_true(links), batch.lanes.size > 0
  require every lane in batch.lanes { links.eccentricity(lane.source) <= before.longest_distance }
  require after.eccentricities.size == links.node_count,
    identical(after, Known { ..before, eccentricities: after.eccentricities })
  require every node in 0..links.node_count {
    is_from_batch(
      batch,
      node,
      links.shortest_link,
      before.eccentricities[node],
      after.eccentricities[node],
    )
  }

  claim after.is_true(piece),
    every lane in batch.lanes { after.has_distances_from(links, lane.source) }

  prove every node in 0..links.node_count {
    bounds = after.eccentricities[node]
    bounds.low <= links.eccentricity(node) <= bounds.high
      and bounds.low <= before.longest_distance
      and every lane in batch.lanes { links.distance(lane.source, node) <= bounds.low }
  } by {
    batch_bounds_a_node(
      links,
      batch,
      node,
      before.longest_distance,
      before.eccentricities[node],
      after.eccentricities[node],
    )
  }
}

// The median is the top 1, so any top k that's ranked has settled it.
pub proof fn less_is_met(known: Known, top: Top) {
  claim Goal.median.is_met_for(known.totals, top) == is_ranked(known.totals, top)
  claim every goal: Goal {
    if goal.is_met_for(known.bounds(goal.measure), top) { goal.is_met(known.bounds(goal.measure)) }
  }
}

// So a search for a named node leaves a finished piece finished.
pub proof fn narrowing_keeps_it_met(before: Known, after: Known, request: Request) {
  require after.is_within(before)
  claim if before.has_met(request) { after.has_met(request) }

  prove every goal in request.goals {
    if goal.is_met_for(before.bounds(goal.measure), request.top) {
      goal.is_met_for(after.bounds(goal.measure), request.top)
    }
  }
}
