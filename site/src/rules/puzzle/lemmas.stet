// What's proved about several calls together. None of this runs.
part of puzzle

// These three say that nobody is handed an impossible puzzle. A player who presses each cutter
// where its order came from, in any sequence, is never refused, matches every swatch exactly, and
// finishes with every star.
pub proof fn the_next_order_still_fits(puzzle: Puzzle, next: Shape) {
  require puzzle.model.pieces.has(next), not puzzle.board.pieces.has(next)
  require every shape, piece in puzzle.board.pieces { piece.cutter == puzzle.order(shape).cutter }
  claim puzzle.board.has_room_for(puzzle.order(next).cutter)
}

pub proof fn the_same_cut_matches_exactly(puzzle: Puzzle, shape: Shape) {
  require puzzle.board.pieces.has(shape)
  require puzzle.board.pieces[shape].cutter == puzzle.order(shape).cutter
  claim puzzle.match_percent(shape) == 100
}

pub proof fn the_same_cuts_earn_every_star(puzzle: Puzzle) {
  require every shape, order in puzzle.model.pieces {
    puzzle.board.pieces.get(shape)?.cutter == order.cutter
  }

  claim puzzle.is_finished() and puzzle.stars() == puzzle.most_stars()

  prove every shape, _ in puzzle.model.pieces { puzzle.match_percent(shape) == 100 } by {
    the_same_cut_matches_exactly(puzzle, shape)
  }
}

// Pressing or putting back one piece never costs another order its stars.
pub proof fn other_orders_keep_their_stars(before: Puzzle, after: Puzzle, changed: Shape) {
  require identical(after.model, before.model), after.board.is_same_except(before.board, changed)
  claim every shape: Shape {
    shape == changed or after.stars_for(shape) == before.stars_for(shape)
  }
}

// A piece that's cut again is the very one that it was, whatever has been cut in between.
pub proof fn the_same_cut_gives_the_same_piece(earlier: Puzzle, later: Puzzle, cut: Cutter) {
  require identical(later.model, earlier.model)
  require earlier.board.has_cut(cut), later.board.has_cut(cut)
  claim identical(later.board.pieces[cut.shape], earlier.board.pieces[cut.shape])
  claim later.board.pieces[cut.shape].color() == earlier.board.pieces[cut.shape].color()
  claim later.match_percent(cut.shape) == earlier.match_percent(cut.shape)
}

// Pressing all gives just the pieces that pressing singly would, in any sequence. `after` is as
// `press_all` leaves it, and `with_cuts` presses one cutter at a time.
pub proof fn pressing_all_is_pressing_singly(
  before: Puzzle,
  after: Puzzle,
  cutters: [Cutter],
  sequence: [Cutter],
) {
  require identical(after.model, before.model)
  require every cut: Cutter {
    after.board.has_cut(cut) == (cutters.has(cut) or before.board.has_cut(cut))
  }

  require every cut: Cutter {
    sequence.has(cut) == (cutters.has(cut) or before.board.has_cut(cut))
  }

  claim if before.with_cuts(sequence) returns singly {
    every shape: Shape {
      identical(singly.board.pieces.get(shape), after.board.pieces.get(shape))
    }
  }

  if before.with_cuts(sequence) returns singly {
    prove every shape, piece in singly.board.pieces {
      identical(after.board.pieces.get(shape), some(piece))
    } by {
      prove after.board.has_cut(piece.cutter)
    }

    prove every shape, piece in after.board.pieces { singly.board.pieces.has(shape) } by {
      prove not singly.board.has_room_for(piece.cutter)
    }
  }
}

// A save holds only the cuts, and they bring back every piece, and no others.
pub proof fn its_cuts_restore_a_puzzle(puzzle: Puzzle, fresh: Puzzle) {
  require identical(fresh.model, puzzle.model)
  claim if fresh.with_cuts(puzzle.board.cuts()) returns restored {
    every shape: Shape {
      identical(restored.board.pieces.get(shape), puzzle.board.pieces.get(shape))
    }
  }

  if fresh.with_cuts(puzzle.board.cuts()) returns restored {
    prove every shape, piece in restored.board.pieces {
      identical(puzzle.board.pieces.get(shape), some(piece))
    }

    prove every shape, piece in puzzle.board.pieces { restored.board.pieces.has(shape) } by {
      prove not restored.board.has_room_for(piece.cutter)
    }
  }
}

// A puzzle's cuts bring back its stars too.
pub proof fn its_cuts_restore_its_stars(puzzle: Puzzle, fresh: Puzzle) {
  require identical(fresh.model, puzzle.model)
  claim if fresh.with_cuts(puzzle.board.cuts()) returns restored {
    restored.is_finished() == puzzle.is_finished()
      and restored.stars() == puzzle.stars()
      and restored.is_all_cut() == puzzle.is_all_cut()
  }

  its_cuts_restore_a_puzzle(puzzle, fresh)
  if fresh.with_cuts(puzzle.board.cuts()) returns restored {
    prove every shape: Shape { restored.stars_for(shape) == puzzle.stars_for(shape) }
  }
}

// A step in the proof of `Puzzle.stars`.
proof fn sum_of_stars(shapes: [Shape], stars: fn(Shape) -> Int) {
  require every shape in shapes { 0 <= stars(shape) <= 3 }
  claim 0 <= shapes.sum(stars) <= 3 * shapes.size
  claim (shapes.sum(stars) == 3 * shapes.size) == every shape in shapes { stars(shape) == 3 }
  claim if every shape in shapes { stars(shape) > 0 } { shapes.sum(stars) >= shapes.size }
}
