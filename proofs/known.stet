// Why what's learned from searches is true.
part of known

proof fn limit_bounds_all(piece: Piece) {
  require piece.is_laid_out()
  claim every node in 0..piece.nodes.size {
    0 <= piece.links.eccentricity(node)
      and 0 <= piece.links.total(node) <= (piece.nodes.size - 1) * piece.distance_limit
  } by {
    total_is_limited(piece.links, node)
    eccentricity_by_way_of(piece.links, node, node)
  }
}

// The bounds have all that each search says of a node's eccentricity, and no more.
spec fn is_eccentricity_from(
  findings: [Finding],
  node: Int,
  before: Bounds,
  after: Bounds,
) -> Bool {
  before.low <= after.low
    and after.high <= before.high
    and (every finding in findings {
      after.low >= finding.search.found(node)
        and after.low >= finding.search.reach() - finding.search.found(node)
    })
    and (after.low == before.low or any finding in findings {
      after.low
        == max(finding.search.found(node), finding.search.reach() - finding.search.found(node))
    })
    and (after.high == before.high or any finding in findings {
      after.high == finding.search.reach() + finding.search.found(node)
    })
}

spec fn is_total_from(findings: [Finding], node: Int, before: Bounds, after: Bounds) -> Bool {
  before.low <= after.low
    and after.high <= before.high
    and (after.low == before.low or any finding in findings {
      distances = finding.search.all_distances()
      finding.bands is some(bands)
        and if bands.are_of(distances) {
          0 <= node < distances.size and after.low <= total_of_gaps(distances, distances[node])
        }
    })
    and (after.high == before.high or any finding in findings {
      distances = finding.search.all_distances()
      finding.bands is some(bands)
        and if bands.are_of(distances) {
          0 <= node < distances.size and after.high >= total_by_source(distances, distances[node])
        }
    })
}

proof fn findings_keep_the_truth(piece: Piece, findings: [Finding], before: Known, after: Known) {
  spec links = piece.links

  require before.is_true(piece), every finding in findings { finding.is_true(links) }
  require after.eccentricities.size == before.eccentricities.size,
    after.totals.size == before.totals.size
  require after.is_searched == before.is_searched, after.early_totals == before.early_totals
  require every node in 0..links.node_count {
    is_eccentricity_from(findings, node, before.eccentricities[node], after.eccentricities[node])
  }

  require if before.has_totals() {
    every node in 0..links.node_count {
      is_total_from(findings, node, before.totals[node], after.totals[node])
    }
  } else {
    after.totals == before.totals
  }

  claim after.has_true_eccentricities(links), after.has_true_totals(links)
  claim every bounds in after.eccentricities {
    bounds.low <= before.longest_distance
      or any finding in findings { bounds.low <= finding.search.reach() }
  }

  prove every finding in findings {
    every node in 0..links.node_count {
      (distance, reach) = (finding.search.found(node), finding.search.reach())
      0 <= distance <= reach
        and max(distance, reach - distance) <= links.eccentricity(node) <= reach + distance
    }
  } by {
    eccentricity_by_way_of(links, finding.search.source, node)
  }

  prove every finding in findings {
    every node in 0..links.node_count {
      distances = finding.search.all_distances()
      total_of_gaps(distances, distances[node])
        <= links.total(node)
        <= total_by_source(distances, distances[node])
    }
  } by {
    search_bounds_the_total(links, finding.search, node)
  }
}
