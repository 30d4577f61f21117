// What the claims of `Progress.play` say in full, and the lemmas that its proof needs. None of this
// runs. It's kept apart from the code that it checks, so that one slip can't change both.
//
// `was` is the attempt as it was saved, and `before` and `after` have the pieces on each side of
// the move.
part of saves

// Whether the pieces on the slab let the move be made.
spec fn Move.fits(self, before: Puzzle) -> Bool {
  match self {
    :press(cut) => before.model.pieces.has(cut.shape) and before.board.has_room_for(cut)
    :press_all(cuts) => before.has_room_for_all(cuts)
    :put_back(cut) => before.board.has_cut(cut)
    :go_back(best, replaced, _) =>
      before.board.pieces.get(best.shape)?.cutter == replaced and before.can_go_back_to(best)
    :hint(_, _) | :start_over => true
  }
}

// Going back also needs a try from this round, and a press for each piece that it leaves.
spec fn Move.is_backed_by(self, was: Attempt, before: Puzzle) -> Bool {
  :go_back(_, replaced, round) = self else return true
  round == was.round
    and before.board.pieces.size + (if replaced is none { 1 } else { 0 }) <= was.presses
}

// Whether a cut is on the slab after the move. A piece is lost only to a move that names it or to
// starting over, and only pressing or going back adds one.
spec fn Move.leaves(self, cut: Cutter, before: Puzzle) -> Bool {
  self == :press(cut)
    or (self is :press_all(cuts) and cuts.has(cut))
    or (self is :go_back(best, _, _) and best == cut)
    or (before.board.has_cut(cut)
      and self != :put_back(cut)
      and not (self is :go_back(_, replaced, _) and replaced == cut)
      and self != :start_over)
}

// Each piece that's pressed counts as one press, and one that's brought back doesn't.
spec fn Move.presses_after(self, was: Attempt, before: Puzzle) -> Int {
  counted = max(Int(was.presses), before.board.pieces.size)
  match self {
    :press(_) => min(counted + 1, 65_535)
    :press_all(cuts) => min(counted + cuts.size, 65_535)
    :put_back(_) | :hint(_, _) => counted
    :go_back(_, _, _) => was.presses
    :start_over => 0
  }
}

// A first try ends with the stars of the pieces that are on the slab together: those that a press
// leaves there, or those that any other move finds there. Going back is like a Put back if it
// replaces a piece, and otherwise like a press.
spec fn Progress.first_try_follows(
  self,
  number: SlabNumber,
  move: Move,
  before: Puzzle,
  after: Puzzle,
) -> Bool {
  match move {
    :press(_) | :press_all(_) | :go_back(_, none, _) =>
      @first_try_is(number, after.is_all_cut(), after.stars())
    :put_back(_) | :go_back(_, some(_), _) | :hint(_, _) =>
      @first_try_is(number, true, before.stars())
    :start_over => @first_try_is(number, not before.board.pieces.is_empty(), before.stars())
  }
}

spec fn Progress.first_try_is(self, number: SlabNumber, is_over: Bool, stars: Int) -> Bool {
  match @first_try(number) {
    some(:over(score)) => is_over and score == stars
    some(:under_way) => not is_over
    none => false
  }
}

proof fn more_hints_count_for_more(before: Progress, after: Progress, number: SlabNumber) {
  require every shape: Shape {
    every hint: Hint {
      if before.has_taken(number, shape, hint) { after.has_taken(number, shape, hint) }
    }
  }

  claim after.hint_count(number) >= before.hint_count(number)

  count_grows(
    Shape.all,
    it => before.has_taken(number, it, :recipe),
    it => after.has_taken(number, it, :recipe),
  )
  count_grows(
    Shape.all,
    it => before.has_taken(number, it, :place),
    it => after.has_taken(number, it, :place),
  )
}

proof fn count_grows(shapes: [Shape], before: fn(Shape) -> Bool, after: fn(Shape) -> Bool) {
  require every shape in shapes {
    if before(shape) { after(shape) }
  }

  claim shapes.count(after) >= shapes.count(before)
}
