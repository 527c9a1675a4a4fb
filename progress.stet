// How far one piece's measurement has got.
import ./goals { Goal }
import ./known { Known }
import ./network { Piece }
import ./rounds { Rounds }
import ./steps { Steps }

pub type Progress { pub readonly known: Known, method: Method }

// A network can have millions of small pieces, so what only a large one needs is kept apart.
type Method = steps(Steps) | rounds(Box<Rounds>)

pub fn Progress.new(piece: Piece) -> Progress {
  method: Method = if piece.kind is :small {
    :steps(Steps.new())
  } else {
    :rounds(Box.of(Rounds.new()))
  }

  Progress { known: Known.new(piece), method }
}

pub fn Progress.searches(self) -> Size {
  match @method {
    :steps(steps) => steps.searches
    :rounds(rounds) => rounds.searches
  }
}

// Searches until the goals are met, or it has made `budget` searches. Returns whether they're met.
pub fn Progress.pursue(edit self, piece: Piece, goals: [Goal], budget: Size?) -> Bool {
  limit = budget.map(more => @searches() + more) else Int.max_value()
  match edit @method {
    :steps(steps) => steps.pursue(piece, edit @known, goals, limit)
    :rounds(rounds) => rounds.pursue(piece, edit @known, goals, limit)
  }
}
