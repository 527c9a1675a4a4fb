// How far a piece has got with its one batch of searches from the hubs.
//
// A cover is only as good as its hubs. So if another request ends their batch early, it's kept and
// filled up later, and only a whole one becomes a cover.
import ./batch { Batch }
import ./cover { Cover }
import ./known { Known }
import ./network { Piece }

// While the batch is under way its round has it, and this is `:unsearched`.
pub type Hubs = unsearched | begun(Batch) | covered(Cover)

pub spec fn Hubs.is_true(self, piece: Piece, known: Known) -> Bool {
  match self {
    :unsearched => true
    :begun(batch) => batch.is_true(piece.links)
    :covered(cover) => piece.suits_batches() and cover.is_true(piece.links, known.is_searched)
  }
}

// The sources of a batch that has yet to be filled up.
pub fn Hubs.begun_sources(self) -> List<Int> {
  if self is :begun(batch) { batch.lanes.map(lane => lane.source) } else { [] }
}

// Hands over the batch for a round to fill up.
pub fn Hubs.take_batch(edit self, piece: Piece) -> Batch {
  match replace(edit self, :unsearched) {
    :unsearched => Batch.new(piece.nodes.size)
    :begun(batch) => batch
    :covered(_) => panic("the hubs only have one batch")
  }
}

// Takes the batch back, after `known` has learned from it. It was meant to have `size` lanes.
pub fn Hubs.of_batch(piece: Piece, take batch: Batch, size: Size, known: Known) -> Hubs {
  if batch.lanes.size < size { :begun(batch) } else { :covered(Cover.new(piece, batch, known)) }
}

// Lowers what eccentricities it can. Any search may let a cover lower more of them.
pub fn Hubs.narrow(edit self, piece: Piece, edit known: Known) {
  if edit self is :covered(cover) { cover.apply(piece, edit known) }
}
