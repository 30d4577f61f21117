// A set of orders, and the player's attempt to fill them.
import ./board { Board, Piece, are_apart, room_after_a_press }
import ./cutter { Cutter, share_a_cell }
import ./judging { Grade, Percent, Stars }
import ./shapes { Shape }

// The orders are the pieces of `model`, a twin of the player's slab that has really been cut up. So
// they come from cutters that fit on the slab together, as the pieces of any Board do.
pub type Puzzle { pub readonly model: Board, pub readonly board: Board }
  claim identical(@model.slab, @board.slab)
  claim every shape, _ in @board.pieces { @model.pieces.has(shape) }

pub fn Puzzle.new(take model: Board) -> Puzzle {
  claim identical(result.model, model) and result.board.pieces.is_empty()

  Puzzle { board: Board(model.slab), model }
}

// The shapes that have been ordered, as their cards are laid out.
pub fn Puzzle.shapes(self) -> List<Shape> {
  claim every shape: Shape { result.has(shape) == @model.pieces.has(shape) }
  claim result.all_distinct(shape => shape)

  Shape.all.filter(shape => @model.pieces.has(shape))
}

// The piece that an order's swatch was taken from.
pub fn Puzzle.order(self, shape: Shape) -> read Piece {
  @model.pieces.get(shape) else panic("nobody ordered that shape")
}

// Returns false, and cuts nothing, if the shape wasn't ordered or there's no room for it.
pub fn Puzzle.press(edit self, cutter: Cutter) -> Bool {
  claim result == (@model.pieces.has(cutter.shape) and (old @board).has_room_for(cutter))
  claim if result { @board.pieces.get(cutter.shape)?.cutter == cutter }
  claim if not result { identical(self, old self) }
  claim identical(@model, old @model) and @board.is_same_except(old @board, cutter.shape)

  @model.pieces.has(cutter.shape) and @board.press(cutter)
}

// Whether each cutter could be pressed by itself, and none is in another's way.
pub spec fn Puzzle.has_room_for_all(self, cutters: [Cutter]) -> Bool {
  every i, cutter in cutters {
    @model.pieces.has(cutter.shape)
      and @board.has_room_for(cutter)
      and (every earlier in cutters[..i] {
        earlier.shape != cutter.shape and not share_a_cell(earlier, cutter)
      })
  }
}

// Presses every one of the cutters, or else returns false and presses none.
pub fn Puzzle.press_all(edit self, cutters: [Cutter]) -> Bool {
  claim result == (old self).has_room_for_all(cutters)
  claim if result {
    every cut: Cutter {
      @board.has_cut(cut) == (cutters.has(cut) or (old @board).has_cut(cut))
    }
  }

  claim if result {
    @board.pieces.size == (old @board).pieces.size + cutters.size
  }

  claim if not result { identical(self, old self) }
  claim identical(@model, old @model)

  var trial = copy self
  for at, cutter in cutters {
    // The cutters so far have all had room, and the trial has just their cuts besides its own.
    invariant identical(trial.model, @model) and @has_room_for_all(cutters[..at])
    invariant every cut: Cutter {
      trial.board.has_cut(cut) == (cutters[..at].has(cut) or @board.has_cut(cut))
    }

    invariant every other: Cutter {
      trial.board.has_room_for(other)
        == (@board.has_room_for(other)
          and (every earlier in cutters[..at] {
            earlier.shape != other.shape and not share_a_cell(earlier, other)
          }))
    }

    spec before = trial.board
    if not trial.press(cutter) { return false }
    prove every other: Cutter {
      trial.board.has_room_for(other)
        == (before.has_room_for(other)
          and cutter.shape != other.shape
          and not share_a_cell(cutter, other))
    } by {
      room_after_a_press(before, trial.board, cutter, other)
    }
  }

  self = trial
  true
}

pub fn Puzzle.put_back(edit self, shape: Shape) {
  claim not @board.pieces.has(shape)
  claim identical(@model, old @model) and @board.is_same_except(old @board, shape)

  @board.put_back(shape)
}

// Whether a cutter would give its order a better piece, from clay that no other order has.
pub spec fn Puzzle.can_go_back_to(self, cutter: Cutter) -> Bool {
  piece = Piece.of(cutter, @board.slab) else return false
  @model.pieces.has(cutter.shape)
    and @would_gain_by(piece)
    and (every shape, other in @board.pieces {
      shape == cutter.shape or are_apart(other.cells, piece.cells)
    })
}

// Whether every order that had a piece still has one, which matches at least as well.
pub spec fn Puzzle.matches_as_well_as(self, earlier: Puzzle) -> Bool {
  every shape: Shape {
    if earlier.match_percent(shape) is some(percent) { @reaches(shape, percent) }
  }
}

// Cuts a piece again, in place of any that its order has. Returns false, and changes nothing, if
// that one matches as well, or if another order's piece has some of the clay.
pub fn Puzzle.go_back(edit self, cutter: Cutter) -> Bool {
  claim result == (old self).can_go_back_to(cutter)
  claim if result { @board.has_cut(cutter) } else { identical(self, old self) }
  claim @board.pieces.size
    <= (old @board).pieces.size + (if (old @board).pieces.has(cutter.shape) { 0 } else { 1 })
  claim identical(@model, old @model) and @board.is_same_except(old @board, cutter.shape)
  claim @matches_as_well_as(old self)

  var trial = copy self
  trial.put_back(cutter.shape)
  if not trial.press(cutter) { return false }
  prove identical(Piece.of(cutter, @board.slab), trial.board.pieces.get(cutter.shape))
  if not @would_gain_by(trial.board.pieces[cutter.shape]) { return false }
  self = trial
  true
}

// A piece that's cut again is the very one that it was, whatever has been cut in between.
pub proof fn the_same_cut_gives_the_same_piece(earlier: Puzzle, later: Puzzle, cut: Cutter) {
  require identical(later.model, earlier.model)
  require earlier.board.has_cut(cut), later.board.has_cut(cut)
  claim identical(later.board.pieces[cut.shape], earlier.board.pieces[cut.shape])
  claim later.board.pieces[cut.shape].color() == earlier.board.pieces[cut.shape].color()
  claim later.match_percent(cut.shape) == earlier.match_percent(cut.shape)
}

// The same orders, on a slab that has had just these cuts. One that would be refused is left out.
pub fn Puzzle.with_cuts(self, cuts: [Cutter]) -> Puzzle {
  claim identical(result.model, @model)
  claim every _, piece in result.board.pieces { cuts.has(piece.cutter) }
  claim every cut in cuts {
    not (@model.pieces.has(cut.shape) and result.board.has_room_for(cut))
  }

  var puzzle = Puzzle(@model)
  for at, cut in cuts {
    invariant identical(puzzle.model, @model)
    invariant every _, piece in puzzle.board.pieces { cuts.has(piece.cutter) }
    invariant every done in cuts[..at] {
      not (@model.pieces.has(done.shape) and puzzle.board.has_room_for(done))
    }

    _ = puzzle.press(cut)
  }

  puzzle
}

// A save holds only the cuts, and they bring back every piece, and no others.
pub proof fn its_cuts_restore_a_puzzle(puzzle: Puzzle, fresh: Puzzle) {
  require identical(fresh.model, puzzle.model)
  claim if fresh.with_cuts(puzzle.board.cuts()) returns restored {
    every shape: Shape {
      identical(restored.board.pieces.get(shape), puzzle.board.pieces.get(shape))
    }
  }

  if fresh.with_cuts(puzzle.board.cuts()) returns restored {
    prove every shape, piece in restored.board.pieces {
      identical(puzzle.board.pieces.get(shape), some(piece))
    }

    prove every shape, piece in puzzle.board.pieces { restored.board.pieces.has(shape) } by {
      prove not restored.board.has_room_for(piece.cutter)
    }
  }
}

// Pressing all gives just the pieces that pressing singly would, in any sequence. `after` is as
// `press_all` leaves it, and `with_cuts` presses one cutter at a time.
pub proof fn pressing_all_is_pressing_singly(
  before: Puzzle,
  after: Puzzle,
  cutters: [Cutter],
  sequence: [Cutter],
) {
  require identical(after.model, before.model)
  require every cut: Cutter {
    after.board.has_cut(cut) == (cutters.has(cut) or before.board.has_cut(cut))
  }

  require every cut: Cutter {
    sequence.has(cut) == (cutters.has(cut) or before.board.has_cut(cut))
  }

  claim if before.with_cuts(sequence) returns singly {
    every shape: Shape {
      identical(singly.board.pieces.get(shape), after.board.pieces.get(shape))
    }
  }

  if before.with_cuts(sequence) returns singly {
    prove every shape, piece in singly.board.pieces {
      identical(after.board.pieces.get(shape), some(piece))
    } by {
      prove after.board.has_cut(piece.cutter)
    }

    prove every shape, piece in after.board.pieces { singly.board.pieces.has(shape) } by {
      prove not singly.board.has_room_for(piece.cutter)
    }
  }
}

// A puzzle's cuts bring back its stars too.
pub proof fn its_cuts_restore_its_stars(puzzle: Puzzle, fresh: Puzzle) {
  require identical(fresh.model, puzzle.model)
  claim if fresh.with_cuts(puzzle.board.cuts()) returns restored {
    restored.is_finished() == puzzle.is_finished()
      and restored.stars() == puzzle.stars()
      and restored.is_all_cut() == puzzle.is_all_cut()
  }

  its_cuts_restore_a_puzzle(puzzle, fresh)
  if fresh.with_cuts(puzzle.board.cuts()) returns restored {
    prove every shape: Shape { restored.stars_for(shape) == puzzle.stars_for(shape) }
  }
}

// How near a piece is to its order's swatch, whether or not it's on the card.
pub fn Puzzle.match_of(self, piece: Piece) -> Percent {
  claim @model.pieces.get(piece.cutter.shape) is some(order)
    and result == judging.match_percent(piece.color(), order.color())

  judging.match_percent(piece.color(), @order(piece.cutter.shape).color())
}

pub fn Puzzle.grade_of(self, piece: Piece) -> Grade { judging.grade(@match_of(piece)) }

// Whether a piece's order has no piece, or one that matches less well.
pub fn Puzzle.would_gain_by(self, piece: Piece) -> Bool {
  claim result == not @reaches(piece.cutter.shape, @match_of(piece))

  percent = @match_percent(piece.cutter.shape) else return true
  percent < @match_of(piece)
}

// How near an order's piece is to its swatch, or none if it hasn't been cut.
pub fn Puzzle.match_percent(self, shape: Shape) -> Percent? {
  claim (result is not none) == @board.pieces.has(shape)
  claim if result is some(percent) {
    percent == judging.match_percent(@board.pieces[shape].color(), @model.pieces[shape].color())
  }

  @match_of(try @board.pieces.get(shape))
}

// Whether an order has been cut, and matches its swatch at least this well.
spec fn Puzzle.reaches(self, shape: Shape, least: Int) -> Bool {
  @match_percent(shape) is some(percent) and percent >= least
}

pub fn Puzzle.grade(self, shape: Shape) -> Grade? { @grade_of(try @board.pieces.get(shape)) }

pub fn Puzzle.stars_for(self, shape: Shape) -> Stars {
  claim (result >= 1) == @reaches(shape, 85)
  claim (result >= 2) == @reaches(shape, 91)
  claim (result == 3) == @reaches(shape, 96)

  @grade(shape)?.stars else 0
}

pub fn Puzzle.stars(self) -> Int {
  claim result == @shapes().sum(shape => Int(@stars_for(shape)))
  claim 0 <= result <= @most_stars()
  claim (result == @most_stars()) == every shape in @shapes() { @stars_for(shape) == 3 }
  claim if @is_finished() { result >= @shapes().size }

  proof sum_of_stars(@shapes(), shape => Int(@stars_for(shape)))
  @shapes().sum(shape => Int(@stars_for(shape)))
}

proof fn sum_of_stars(shapes: [Shape], stars: fn(Shape) -> Int) {
  require every shape in shapes { 0 <= stars(shape) <= 3 }
  claim 0 <= shapes.sum(stars) <= 3 * shapes.size
  claim (shapes.sum(stars) == 3 * shapes.size) == every shape in shapes { stars(shape) == 3 }
  claim if every shape in shapes { stars(shape) > 0 } { shapes.sum(stars) >= shapes.size }
}

pub fn Puzzle.most_stars(self) -> Int {
  claim result == 3 * @shapes().size

  @shapes().size * Grade.spot_on.stars
}

pub fn Puzzle.is_filled(self, shape: Shape) -> Bool {
  claim result == @reaches(shape, 85)

  @stars_for(shape) > 0
}

pub fn Puzzle.is_all_cut(self) -> Bool {
  claim result == every shape, _ in @model.pieces { @board.pieces.has(shape) }

  @shapes().all(shape => @board.pieces.has(shape))
}

pub fn Puzzle.is_finished(self) -> Bool {
  claim result == every shape, _ in @model.pieces { @reaches(shape, 85) }

  @shapes().all(shape => @is_filled(shape))
}

// The first order after this one that still needs work, going round to the top if need be.
pub fn Puzzle.next_unfilled(self, after: Shape) -> Shape? {
  claim (result is none) == @is_finished()
  claim if result is some(next) { @model.pieces.has(next) and not @is_filled(next) }

  unfilled = @shapes().filter(shape => not @is_filled(shape))
  unfilled.first_where(shape => Int(shape) > Int(after)) else try unfilled.first()
}

// The other orders whose pieces have some of the clay of `wanted`, which is a try or an order.
pub fn Puzzle.pieces_in_the_way_of(self, wanted: Piece) -> List<Shape> {
  claim every shape: Shape {
    result.has(shape)
      == (shape != wanted.cutter.shape
        and @board.pieces.get(shape) is some(piece)
        and share_a_cell(piece.cutter, wanted.cutter))
  }

  @board.pieces.values()
    .filter(piece => piece.cutter.shape != wanted.cutter.shape and piece.overlaps(wanted))
    .map(piece => piece.cutter.shape)
}

// Pressing or putting back one piece never costs another order its stars.
pub proof fn other_orders_keep_their_stars(before: Puzzle, after: Puzzle, changed: Shape) {
  require identical(after.model, before.model), after.board.is_same_except(before.board, changed)
  claim every shape: Shape {
    shape == changed or after.stars_for(shape) == before.stars_for(shape)
  }
}

// These lemmas say that nobody is handed an impossible puzzle. A player who presses each cutter
// where its order came from, in any sequence, is never refused, matches every swatch exactly, and
// finishes with every star.
pub proof fn the_next_order_still_fits(puzzle: Puzzle, next: Shape) {
  require puzzle.model.pieces.has(next), not puzzle.board.pieces.has(next)
  require every shape, piece in puzzle.board.pieces { piece.cutter == puzzle.order(shape).cutter }
  claim puzzle.board.has_room_for(puzzle.order(next).cutter)
}

pub proof fn the_same_cut_matches_exactly(puzzle: Puzzle, shape: Shape) {
  require puzzle.board.pieces.has(shape)
  require puzzle.board.pieces[shape].cutter == puzzle.order(shape).cutter
  claim puzzle.match_percent(shape) == 100
}

pub proof fn the_same_cuts_earn_every_star(puzzle: Puzzle) {
  require every shape, order in puzzle.model.pieces {
    puzzle.board.pieces.get(shape)?.cutter == order.cutter
  }

  claim puzzle.is_finished() and puzzle.stars() == puzzle.most_stars()

  prove every shape, _ in puzzle.model.pieces { puzzle.match_percent(shape) == 100 } by {
    the_same_cut_matches_exactly(puzzle, shape)
  }
}
