// The moves, which are the only way to change a save.
part of saves

// A piece to put back is named by its whole cut, since another tab may have cut that shape anew.
// Going back names the round in which its piece was put back.
pub type Move =
  | press(Cutter)
  | press_all(List<Cutter>)
  | put_back(Cutter)
  | go_back(best: Cutter, replaced: Cutter?, round: Round)
  | hint(Shape, Hint)
  | start_over

// Makes a move on a slab as it was last saved, by whichever tab. `dealt` has that slab's orders.
// Returns false, and changes nothing, if there's no room for a cut, no piece to put back, or
// no piece of this round to gain by going back.
pub fn Progress.play(edit self, number: SlabNumber, dealt: Puzzle, move: Move) -> Bool {
  require dealt.most_stars() <= catalog.most_stars(number)
  spec was = (old self).attempt_at(number)
  spec before = dealt.with_cuts(was.cuts)
  claim result == (move.fits(before) and move.is_backed_by(was, before))
  claim if not result { identical(self, old self) }
  claim if result {
    every cut: Cutter {
      @attempt_at(number).cuts.has(cut) == move.leaves(cut, before)
    }
  }

  // Going back never lowers a match, even one that another tab has only just made.
  claim if result
      and move is :go_back(_, _, _)
      and dealt.with_cuts(@attempt_at(number).cuts) returns after {
    after.matches_as_well_as(before)
  }

  // The best stars rise only when the pieces that are now saved finish the slab, and to their
  // stars.
  claim if result and dealt.with_cuts(@attempt_at(number).cuts) returns after {
    @best_stars(number)
      == max((old self).best_stars(number), if after.is_finished() { after.stars() } else { 0 })
  }

  claim if result
      and (old self).first_try(number) == FirstTry.under_way
      and dealt.with_cuts(@attempt_at(number).cuts) returns after {
    @first_try_follows(number, move, before, after)
  }

  // Start over begins a new round, and nothing else does.
  claim @attempt_at(number).round == if move == :start_over { was.round +% 1 } else { was.round }
  claim if result {
    @attempt_at(number).presses == move.presses_after(was, before)
  }

  // Whatever was saved before, no move leaves a slab with more pieces than presses.
  claim if result { @attempt_at(number).cuts.size <= @attempt_at(number).presses }

  // A hint is counted from when it's taken, for good, and it shows until the slab is started over.
  claim every shape: Shape {
    every hint: Hint {
      @has_taken(number, shape, hint)
        == (move == :hint(shape, hint) or (old self).has_taken(number, shape, hint))
    }
  }

  claim move == :start_over or every hint in was.hints { @attempt_at(number).hints.has(hint) }
  claim every other: Int {
    other == number or identical(@slabs.get(other), (old @slabs).get(other))
  }

  var attempt = @attempt_at(number)
  var puzzle = dealt.with_cuts(attempt.cuts)
  found = Found { pieces: puzzle.board.pieces.size, stars: puzzle.stars() }
  if not attempt.allows(move, puzzle) { return false }
  if not move.make_on(edit puzzle) { return false }
  attempt.count_a_press_for_each(found.pieces)
  attempt.record(move, puzzle)

  proof counting_cuts(puzzle.board)
  prove puzzle.board.pieces.size <= attempt.presses
  prove attempt.presses == move.presses_after(was, before)
  proof its_cuts_restore_a_puzzle(puzzle, dealt)
  proof its_cuts_restore_its_stars(puzzle, dealt)
  @save(number, attempt, puzzle, move.first_try_after(@first_try(number), found, puzzle))
  true
}

// What a move found on the slab.
data Found { pieces: Int, stars: Int }

// Only going back depends on more than the pieces. It counts no press, so it's judged by the count
// as it was saved, before any that are missing have been made up.
fn Attempt.allows(self, move: Move, puzzle: Puzzle) -> Bool {
  :go_back(best, _, round) = move else return true
  round == @round and @has_a_press_for(best.shape, puzzle)
}

// Cuts or puts back the move's pieces, or else returns false.
fn Move.make_on(self, edit puzzle: Puzzle) -> Bool {
  claim result == @fits(old puzzle)
  claim identical(puzzle.model, old puzzle.model)
  claim if result and self is :go_back(_, _, _) { puzzle.matches_as_well_as(old puzzle) }
  claim if result {
    every cut: Cutter { puzzle.board.has_cut(cut) == @leaves(cut, old puzzle) }
  }

  match self {
    :press(cut) => return puzzle.press(cut)
    :press_all(cuts) => return puzzle.press_all(cuts)
    :put_back(cut) => {
      if not puzzle.board.has_cut(cut) { return false }
      puzzle.put_back(cut.shape)
    }
    :go_back(best, replaced, _) => {
      if puzzle.board.pieces.get(best.shape)?.cutter != replaced { return false }
      return puzzle.go_back(best)
    }
    :hint(_, _) => {}
    :start_over => puzzle = Puzzle(puzzle.model)
  }

  true
}

// An older or a damaged save may have too few presses, though each of its pieces took one.
fn Attempt.count_a_press_for_each(edit self, pieces: Int) { @presses = max(@presses, u16(pieces)) }

// `puzzle` is as the move has left it.
fn Attempt.record(edit self, move: Move, puzzle: Puzzle) {
  claim every shape: Shape {
    every hint: Hint {
      @hints.has((shape, hint))
        == (move == :hint(shape, hint) or (move != :start_over and (old @hints).has((shape, hint))))
    }
  }

  match move {
    :press(_) => @presses = @presses.saturating_add(1)
    :press_all(cuts) => @presses = @presses.saturating_add(u16(cuts.size))
    :put_back(_) | :go_back(_, _, _) => {}
    :hint(shape, hint) => if not @hints.has((shape, hint)) { @hints.push((shape, hint)) }
    :start_over => self = Attempt { round: @round +% 1 }
  }

  @cuts = puzzle.board.cuts()
}

// Ends a first try that's under way, if this is a move that does.
fn Move.first_try_after(self, first_try: FirstTry?, found: Found, after: Puzzle) -> FirstTry? {
  if first_try != FirstTry.under_way { return first_try }
  (is_the_end, stars) = match self {
    :press(_) | :press_all(_) | :go_back(_, none, _) => (after.is_all_cut(), after.stars())
    :put_back(_) | :go_back(_, some(_), _) | :hint(_, _) => (true, found.stars)
    :start_over => (found.pieces > 0, found.stars)
  }

  if is_the_end { FirstTry.over(u8(stars)) } else { first_try }
}

// `puzzle` has the attempt's pieces.
fn Progress.save(
  edit self,
  number: SlabNumber,
  attempt: Attempt,
  puzzle: Puzzle,
  first_try: FirstTry?,
) {
  proved require identical(attempt.cuts, puzzle.board.cuts())
  proved require puzzle.most_stars() <= catalog.most_stars(number)
  proved require match first_try {
    some(:under_way) => @first_try(number) == first_try and attempt.hints.is_empty()
    some(:over(stars)) => stars <= catalog.most_stars(number)
    none => true
  }

  proved require @first_try(number) == FirstTry.under_way or @first_try(number) == first_try
  claim @first_try(number) == first_try
  claim @best_stars(number)
    == max((old self).best_stars(number), if puzzle.is_finished() { puzzle.stars() } else { 0 })
  claim identical(@attempt_at(number), attempt)
  claim every shape: Shape {
    every hint: Hint {
      @has_taken(number, shape, hint)
        == (attempt.hints.has((shape, hint)) or (old self).has_taken(number, shape, hint))
    }
  }

  claim every other: Int {
    other == number or identical(@slabs.get(other), (old @slabs).get(other))
  }

  stars = if puzzle.is_finished() { u8(puzzle.stars()) } else { 0 }
  edit entry = @slabs.get_or_insert(number, Entry {})
  hidden = entry.attempt.hints.filter(
    hint => not (attempt.hints.has(hint) or entry.earlier_hints.has(hint))
  )
  prove if first_try == FirstTry.under_way {
    entry.attempt.hints.is_empty() and entry.earlier_hints.is_empty()
  }

  entry.earlier_hints += hidden
  entry.attempt = attempt
  entry.best_stars = max(entry.best_stars, stars)
  entry.first_try = first_try
  prove every other: SlabNumber { @hint_count(other) >= (old self).hint_count(other) } by {
    more_hints_count_for_more(old self, self, other)
  }
}
