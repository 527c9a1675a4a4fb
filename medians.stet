// Raises the low bounds on totals further than single searches can, in whatever way suits the
// piece.
import ./branches { tree_totals }
import ./known { Finding, Known }
import ./neighborhoods { least_totals }
import ./network { Piece }
import ./search { Search }
import ./sectors { Sectors }

// `central` is the search with the least total so far.
pub type Medians { central: Search, central_total: Int, sectors: Sectors? = none }

// Gets what it can from the piece's shape. That takes passes over the links, so it waits until the
// median is wanted.
pub fn prepare_median(piece: Piece, search: Search, edit known: Known) {
  if piece.links.is_tree() {
    for node, total in tree_totals(piece.links, search) { known.settle_total(node, total) }
  } else if suits_neighborhoods(piece) {
    known.raise_totals(least_totals(piece.links))
  }
}

// Those bounds count each link as the shortest, and only look a few links out.
fn suits_neighborhoods(piece: Piece) -> Bool {
  match piece.kind {
    :small => true
    :shallow => piece.links.longest_link / 4 < piece.links.shortest_link
    :deep => false
  }
}

pub fn Medians.new(finding: Finding) -> Medians {
  Medians { central: finding.search, central_total: finding.total }
}

// Takes in a round of a large piece's single searches, after `known` has.
pub fn Medians.review(edit self, piece: Piece, findings: [Finding], edit known: Known) {
  if findings.min_by(finding => finding.total) is some(best) and best.total < @central_total {
    (@central, @central_total) = (best.search, best.total)
  }

  // By the time that most nodes are ruled out, the sources are central and the sectors are cheap.
  if piece.kind is :deep and @sectors is none {
    nodes = known.open_totals()
    if 0 < nodes.size <= piece.nodes.size / 2 { @sectors = Sectors.new(piece, @central, nodes) }
  }

  if edit @sectors is some(sectors) { sectors.apply(findings, edit known) }
}
