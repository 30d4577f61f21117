// The moves, which are the only way to change a save.
part of saves

// A piece to put back is named by its whole cut, since another tab may have cut that shape anew.
// Going back names the round in which its piece was put back.
pub type Move =
  | press(Cutter)
  | press_all(List<Cutter>)
  | put_back(Cutter)
  | go_back(best: Cutter, replaced: Cutter?, round: Round)
  | hint(Shape, Hint)
  | start_over

// Makes a move on a slab as it was last saved, by whichever tab. `dealt` has that slab's orders.
// Returns false, and changes nothing, if there's no room for a cut, no piece to put back, or
// no piece of this round to gain by going back.
pub fn Progress.play(edit self, number: SlabNumber, dealt: Puzzle, move: Move) -> Bool {
  require dealt.most_stars() <= catalog.most_stars(number)
  spec was = (old self).attempt_at(number)
  spec before = dealt.with_cuts(was.cuts)
  claim result == match move {
    :press(cut) => dealt.model.pieces.has(cut.shape) and before.board.has_room_for(cut)
    :press_all(cuts) => before.has_room_for_all(cuts)
    :put_back(cut) => before.board.has_cut(cut)
    :go_back(best, replaced, round) => round == was.round
      and before.board.pieces.size + (if replaced is none { 1 } else { 0 }) <= was.presses
      and before.board.pieces.get(best.shape)?.cutter == replaced
      and before.can_go_back_to(best)
    :hint(_, _) | :start_over => true
  }

  claim if not result { identical(self, old self) }

  // A piece is lost only to a move that names it or to starting over, and only pressing or going
  // back adds one.
  claim if result {
    every cut: Cutter {
      @attempt_at(number).cuts.has(cut)
        == (move == :press(cut)
          or (move is :press_all(cuts) and cuts.has(cut))
          or (move is :go_back(best, _, _) and best == cut)
          or (before.board.has_cut(cut)
            and move != :put_back(cut)
            and not (move is :go_back(_, replaced, _) and replaced == cut)
            and move != :start_over))
    }
  }

  // Going back never lowers a match, even one that another tab has only just made.
  claim if result
      and move is :go_back(_, _, _)
      and dealt.with_cuts(@attempt_at(number).cuts) returns after {
    after.matches_as_well_as(before)
  }

  // The best stars rise only when the pieces that are now saved finish the slab, and to their
  // stars.
  claim if result and dealt.with_cuts(@attempt_at(number).cuts) returns after {
    @best_stars(number)
      == max((old self).best_stars(number), if after.is_finished() { after.stars() } else { 0 })
  }

  // A first try ends with the stars of the pieces that are on the slab together: those that a press
  // leaves there, or those that any other move finds there. Going back is like a Put back if it
  // replaces a piece, and otherwise like a press.
  claim if result
      and (old self).first_try(number) == FirstTry.under_way
      and dealt.with_cuts(@attempt_at(number).cuts) returns after {
    match move {
      :press(_) | :press_all(_) | :go_back(_, none, _) =>
        @first_try_is(number, after.is_all_cut(), after.stars())
      :put_back(_) | :go_back(_, some(_), _) | :hint(_, _) =>
        @first_try_is(number, true, before.stars())
      :start_over => @first_try_is(number, not before.board.pieces.is_empty(), before.stars())
    }
  }

  // Start over begins a new round, and nothing else does.
  claim @attempt_at(number).round == if move == :start_over { was.round +% 1 } else { was.round }

  // Each piece that's pressed counts as one press, and one that's brought back doesn't.
  spec counted = max(Int(was.presses), before.board.pieces.size)
  claim if result {
    @attempt_at(number).presses == match move {
      :press(_) => min(counted + 1, 65_535)
      :press_all(cuts) => min(counted + cuts.size, 65_535)
      :put_back(_) | :hint(_, _) => counted
      :go_back(_, _, _) => was.presses
      :start_over => 0
    }
  }

  // Whatever was saved before, no move leaves a slab with more pieces than presses.
  claim if result { @attempt_at(number).cuts.size <= @attempt_at(number).presses }

  // A hint is counted from when it's taken, for good, and it shows until the slab is started over.
  claim every shape: Shape {
    every hint: Hint {
      @has_taken(number, shape, hint)
        == (move == :hint(shape, hint) or (old self).has_taken(number, shape, hint))
    }
  }

  claim move == :start_over or every hint in was.hints { @attempt_at(number).hints.has(hint) }
  claim every other: Int {
    other == number or identical(@slabs.get(other), (old @slabs).get(other))
  }

  var attempt = @attempt_at(number)
  var puzzle = dealt.with_cuts(attempt.cuts)
  (stars_before, had_pieces) = (puzzle.stars(), not puzzle.board.pieces.is_empty())

  // An older or a damaged save may have too few presses, though each of its pieces took one.
  attempt.presses = max(attempt.presses, u16(puzzle.board.pieces.size))

  match move {
    :press(cut) => {
      if not puzzle.press(cut) { return false }
      attempt.presses = attempt.presses.saturating_add(1)
    }
    :press_all(cuts) => {
      if not puzzle.press_all(cuts) { return false }
      attempt.presses = attempt.presses.saturating_add(u16(cuts.size))
    }
    :put_back(cut) => {
      if not puzzle.board.has_cut(cut) { return false }
      puzzle.put_back(cut.shape)
    }
    :go_back(best, replaced, round) => {
      if round != attempt.round { return false }
      if not @attempt_at(number).has_a_press_for(best.shape, puzzle) { return false }
      if puzzle.board.pieces.get(best.shape)?.cutter != replaced { return false }
      if not puzzle.go_back(best) { return false }
    }
    :hint(shape, hint) => if not attempt.hints.has((shape, hint)) {
      attempt.hints.push((shape, hint))
    }
    :start_over => (attempt, puzzle) = (Attempt { round: attempt.round +% 1 }, Puzzle(dealt.model))
  }

  (is_the_end, stars) = match move {
    :press(_) | :press_all(_) | :go_back(_, none, _) => (puzzle.is_all_cut(), puzzle.stars())
    :put_back(_) | :go_back(_, some(_), _) | :hint(_, _) => (true, stars_before)
    :start_over => (had_pieces, stars_before)
  }

  var first_try = @first_try(number)
  if is_the_end and first_try == FirstTry.under_way { first_try = :over(u8(stars)) }

  proof counting_cuts(puzzle.board)
  prove puzzle.board.pieces.size <= attempt.presses
  proof its_cuts_restore_a_puzzle(puzzle, dealt)
  proof its_cuts_restore_its_stars(puzzle, dealt)
  @save(number, puzzle, attempt.presses, attempt.hints, attempt.round, first_try)
  true
}

spec fn Progress.first_try_is(self, number: SlabNumber, is_over: Bool, stars: Int) -> Bool {
  match @first_try(number) {
    some(:over(score)) => is_over and score == stars
    some(:under_way) => not is_over
    none => false
  }
}

fn Progress.save(
  edit self,
  number: SlabNumber,
  puzzle: Puzzle,
  presses: u16,
  hints: [(Shape, Hint)],
  round: Round,
  first_try: FirstTry?,
) {
  proved require puzzle.most_stars() <= catalog.most_stars(number)
  proved require match first_try {
    some(:under_way) => @first_try(number) == first_try and hints.is_empty()
    some(:over(stars)) => stars <= catalog.most_stars(number)
    none => true
  }

  proved require @first_try(number) == FirstTry.under_way or @first_try(number) == first_try
  claim @first_try(number) == first_try
  claim @best_stars(number)
    == max((old self).best_stars(number), if puzzle.is_finished() { puzzle.stars() } else { 0 })
  claim identical(@attempt_at(number), Attempt { cuts: puzzle.board.cuts(), presses, hints, round })
  claim every shape: Shape {
    every hint: Hint {
      @has_taken(number, shape, hint)
        == (hints.has((shape, hint)) or (old self).has_taken(number, shape, hint))
    }
  }

  claim every other: Int {
    other == number or identical(@slabs.get(other), (old @slabs).get(other))
  }

  stars = if puzzle.is_finished() { u8(puzzle.stars()) } else { 0 }
  edit entry = @slabs.get_or_insert(number, Entry {})
  hidden =
    entry.attempt.hints.filter(hint => not (hints.has(hint) or entry.earlier_hints.has(hint)))
  prove if first_try == FirstTry.under_way {
    entry.attempt.hints.is_empty() and entry.earlier_hints.is_empty()
  }

  entry.earlier_hints += hidden
  entry.attempt = Attempt { cuts: puzzle.board.cuts(), presses, hints, round }
  entry.best_stars = max(entry.best_stars, stars)
  entry.first_try = first_try
  prove every other: SlabNumber { @hint_count(other) >= (old self).hint_count(other) } by {
    more_hints_count_for_more(old self, self, other)
  }
}

proof fn more_hints_count_for_more(before: Progress, after: Progress, number: SlabNumber) {
  require every shape: Shape {
    every hint: Hint {
      if before.has_taken(number, shape, hint) { after.has_taken(number, shape, hint) }
    }
  }

  claim after.hint_count(number) >= before.hint_count(number)

  count_grows(
    Shape.all,
    it => before.has_taken(number, it, :recipe),
    it => after.has_taken(number, it, :recipe),
  )
  count_grows(
    Shape.all,
    it => before.has_taken(number, it, :place),
    it => after.has_taken(number, it, :place),
  )
}

proof fn count_grows(shapes: [Shape], before: fn(Shape) -> Bool, after: fn(Shape) -> Bool) {
  require every shape in shapes {
    if before(shape) { after(shape) }
  }

  claim shapes.count(after) >= shapes.count(before)
}
