// A set of orders, and the moves that fill them.
import ./board { Board, Piece, are_apart, room_after_a_press }
import ./cutter { Cutter, share_a_cell }
import ./judging { Grade, Percent, Stars }
import ./shapes { Shape }

part puzzle/scoring, puzzle/lemmas

// The orders are the pieces of `model`, a twin of the player's slab that has really been cut up. So
// they come from cutters that fit on the slab together, as the pieces of any Board do.
pub type Puzzle { pub readonly model: Board, pub readonly board: Board }
  claim identical(@model.slab, @board.slab)
  claim every shape, _ in @board.pieces { @model.pieces.has(shape) }

pub fn Puzzle.new(take model: Board) -> Puzzle {
  claim identical(result.model, model) and result.board.pieces.is_empty()

  Puzzle { board: Board(model.slab), model }
}

// The shapes that have been ordered, as their cards are laid out.
pub fn Puzzle.shapes(self) -> List<Shape> {
  claim every shape: Shape { result.has(shape) == @model.pieces.has(shape) }
  claim result.all_distinct(shape => shape)

  Shape.all.filter(shape => @model.pieces.has(shape))
}

// The piece that an order's swatch was taken from.
pub fn Puzzle.order(self, shape: Shape) -> read Piece {
  @model.pieces.get(shape) else panic("nobody ordered that shape")
}

pub fn Puzzle.is_all_cut(self) -> Bool {
  claim result == every shape, _ in @model.pieces { @board.pieces.has(shape) }

  @shapes().all(shape => @board.pieces.has(shape))
}

// The other orders whose pieces have some of the clay of `wanted`, which is a try or an order.
pub fn Puzzle.pieces_in_the_way_of(self, wanted: Piece) -> List<Shape> {
  claim every shape: Shape {
    result.has(shape)
      == (shape != wanted.cutter.shape
        and @board.pieces.get(shape) is some(piece)
        and share_a_cell(piece.cutter, wanted.cutter))
  }

  @board.pieces.values()
    .filter(piece => piece.cutter.shape != wanted.cutter.shape and piece.overlaps(wanted))
    .map(piece => piece.cutter.shape)
}

// Returns false, and cuts nothing, if the shape wasn't ordered or there's no room for it.
pub fn Puzzle.press(edit self, cutter: Cutter) -> Bool {
  claim result == (@model.pieces.has(cutter.shape) and (old @board).has_room_for(cutter))
  claim if result { @board.pieces.get(cutter.shape)?.cutter == cutter }
  claim if not result { identical(self, old self) }
  claim identical(@model, old @model) and @board.is_same_except(old @board, cutter.shape)

  @model.pieces.has(cutter.shape) and @board.press(cutter)
}

// Whether each cutter could be pressed by itself, and none is in another's way.
pub spec fn Puzzle.has_room_for_all(self, cutters: [Cutter]) -> Bool {
  every i, cutter in cutters {
    @model.pieces.has(cutter.shape)
      and @board.has_room_for(cutter)
      and (every earlier in cutters[..i] {
        earlier.shape != cutter.shape and not share_a_cell(earlier, cutter)
      })
  }
}

// Presses every one of the cutters, or else returns false and presses none.
pub fn Puzzle.press_all(edit self, cutters: [Cutter]) -> Bool {
  claim result == (old self).has_room_for_all(cutters)
  claim if result {
    every cut: Cutter {
      @board.has_cut(cut) == (cutters.has(cut) or (old @board).has_cut(cut))
    }
  }

  claim if result {
    @board.pieces.size == (old @board).pieces.size + cutters.size
  }

  claim if not result { identical(self, old self) }
  claim identical(@model, old @model)

  var trial = copy self
  for at, cutter in cutters {
    // The cutters so far have all had room, and the trial has just their cuts besides its own.
    invariant identical(trial.model, @model) and @has_room_for_all(cutters[..at])
    invariant every cut: Cutter {
      trial.board.has_cut(cut) == (cutters[..at].has(cut) or @board.has_cut(cut))
    }

    invariant every other: Cutter {
      trial.board.has_room_for(other)
        == (@board.has_room_for(other)
          and (every earlier in cutters[..at] {
            earlier.shape != other.shape and not share_a_cell(earlier, other)
          }))
    }

    spec before = trial.board
    if not trial.press(cutter) { return false }
    prove every other: Cutter {
      trial.board.has_room_for(other)
        == (before.has_room_for(other)
          and cutter.shape != other.shape
          and not share_a_cell(cutter, other))
    } by {
      room_after_a_press(before, trial.board, cutter, other)
    }
  }

  self = trial
  true
}

pub fn Puzzle.put_back(edit self, shape: Shape) {
  claim not @board.pieces.has(shape)
  claim identical(@model, old @model) and @board.is_same_except(old @board, shape)

  @board.put_back(shape)
}

// Whether a cutter would give its order a better piece, from clay that no other order has.
pub spec fn Puzzle.can_go_back_to(self, cutter: Cutter) -> Bool {
  piece = Piece.of(cutter, @board.slab) else return false
  @model.pieces.has(cutter.shape)
    and @would_gain_by(piece)
    and (every shape, other in @board.pieces {
      shape == cutter.shape or are_apart(other.cells, piece.cells)
    })
}

// Cuts a piece again, in place of any that its order has. Returns false, and changes nothing, if
// that one matches as well, or if another order's piece has some of the clay.
pub fn Puzzle.go_back(edit self, cutter: Cutter) -> Bool {
  claim result == (old self).can_go_back_to(cutter)
  claim if result { @board.has_cut(cutter) } else { identical(self, old self) }
  claim @board.pieces.size
    <= (old @board).pieces.size + (if (old @board).pieces.has(cutter.shape) { 0 } else { 1 })
  claim identical(@model, old @model) and @board.is_same_except(old @board, cutter.shape)
  claim @matches_as_well_as(old self)

  var trial = copy self
  trial.put_back(cutter.shape)
  if not trial.press(cutter) { return false }
  prove identical(Piece.of(cutter, @board.slab), trial.board.pieces.get(cutter.shape))
  if not @would_gain_by(trial.board.pieces[cutter.shape]) { return false }
  self = trial
  true
}

// The same orders, on a slab that has had just these cuts. One that would be refused is left out.
pub fn Puzzle.with_cuts(self, cuts: [Cutter]) -> Puzzle {
  claim identical(result.model, @model)
  claim every _, piece in result.board.pieces { cuts.has(piece.cutter) }
  claim every cut in cuts {
    not (@model.pieces.has(cut.shape) and result.board.has_room_for(cut))
  }

  var puzzle = Puzzle(@model)
  for at, cut in cuts {
    invariant identical(puzzle.model, @model)
    invariant every _, piece in puzzle.board.pieces { cuts.has(piece.cutter) }
    invariant every done in cuts[..at] {
      not (@model.pieces.has(done.shape) and puzzle.board.has_room_for(done))
    }

    _ = puzzle.press(cut)
  }

  puzzle
}
