// The pieces that a tab has put back. An order's last tells the player what to change, and its best
// can be gone back to.
import ./board { Piece }
import ./judging { Stars }
import ./puzzle { Puzzle }
import ./saves { Round }
import ./shapes { Shape }

pub type Tries {
  pub readonly round: Round = 0,
  pub readonly last: Map<Shape, Piece> = Map(),
  pub readonly best: Map<Shape, Piece> = Map(),

  // A first try that a Put back ends still counts that piece, so its running score needs these.
  pub readonly stars_put_back: Map<Shape, Stars> = Map(),
}
  claim every shape, piece in @best { piece.cutter.shape == shape }

pub fn Tries.new() -> Tries { Tries {} }

pub fn Tries.clear(edit self) { self = Tries { round: @round } }

// Forgets every try if the slab has been started over since they were put back.
pub fn Tries.keep_only(edit self, round: Round) {
  claim @round == round
  claim if round == old @round {
    identical(self, old self)
  } else {
    @last.is_empty() and @best.is_empty() and @stars_put_back.is_empty()
  }

  if round != @round { self = Tries { round } }
}

// Of two that tie, the later one is the best.
pub fn Tries.add(edit self, piece: Piece, puzzle: Puzzle) {
  spec own = piece.cutter.shape
  spec was = (old @best).get(own)
  claim identical(@last.get(own), some(piece)) and @round == old @round
  claim if was is some(best) and puzzle.match_of(piece) < puzzle.match_of(best) {
    identical(@best.get(own), was)
  } else {
    identical(@best.get(own), some(piece))
  }

  claim every other: Shape {
    other == own
      or (identical(@best.get(other), (old @best).get(other))
        and identical(@last.get(other), (old @last).get(other)))
  }

  shape = piece.cutter.shape
  @last[shape] = piece
  @stars_put_back[shape] = puzzle.grade_of(piece).stars
  if @best.get(shape) is some(best) and puzzle.match_of(best) > puzzle.match_of(piece) { return }
  @best[shape] = piece
}

// An order's best try, unless its card has as good a piece.
pub fn Tries.best_on_offer(self, shape: Shape, puzzle: Puzzle) -> Piece? {
  claim result is none or identical(result, @best.get(shape))
  claim (result is not none)
    == (@best.get(shape) is some(best)
      and (puzzle.match_percent(shape) else -1) < puzzle.match_of(best))

  best = try @best.get(shape)
  if puzzle.would_gain_by(best) { best } else { none }
}
