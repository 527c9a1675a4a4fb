// Says which piece gets which ways of bounding its totals, for the median or a top k. The choice
// decides how many searches are needed, but can't make an answer wrong.
import ./network { Piece }
import ./ranking { Top }

// The last four are for shallow pieces. A tree's totals are exact from the start. Where batches
// suit, the neighborhoods bound the leaves well enough unless those are most of the piece.
pub table Strategy | start: Start   | for_median: Sharing | for_top: Sharing | bounds_leaves: Bool {
  tree             | :tree_totals   | :unshared           | :unshared        | false
  small            | :neighborhoods | :unshared           | :unshared        | true
  deep             | :nothing       | :node_sweeps        | :node_sweeps     | true
  uneven           | :nothing       | :span_sweeps        | :cluster_sweeps  | true
  even             | :neighborhoods | :span_sweeps        | :cluster_sweeps  | true
  batched          | :neighborhoods | :wide_span_sweeps   | :cluster_batches | false
  star_like        | :neighborhoods | :wide_span_sweeps   | :cluster_batches | true
}

// What's worked out from the links, when a total is first wanted.
pub type Start = tree_totals | neighborhoods | nothing

// The searches that may replace the planner's. medians.stet has a function for each.
pub type Sharing =
  | unshared
  | node_sweeps
  | span_sweeps
  | wide_span_sweeps
  | cluster_sweeps
  | cluster_batches

pub fn Strategy.of(piece: Piece) -> Strategy {
  links = piece.links
  if links.is_tree() { return :tree }
  match piece.kind() {
    :small => :small
    :deep => :deep
    :shallow if piece.suits_batches() => if piece.shape.is_star_like {
      :star_like
    } else {
      :batched
    }

    // The neighborhoods count each link as the shortest, and only look a few links out.
    :shallow => if links.longest_link / 4 < links.shortest_link { :even } else { :uneven }
  }
}

pub fn Strategy.sharing(self, top: Top) -> Sharing {
  if top == 1 { @for_median } else { @for_top }
}
