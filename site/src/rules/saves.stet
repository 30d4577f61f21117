// What's remembered of each slab. Only this file can change that, so its claims hold whatever the
// page does.
import json { Json }

import ./board { counting_cuts }
import ./catalog { SlabNumber }
import ./cutter { Cutter }
import ./puzzle { Puzzle, its_cuts_restore_a_puzzle, its_cuts_restore_its_stars }
import ./shapes { Shape }

// An order's first hint is its recipe, and its second is the place that it came from.
pub type Hint = recipe | place
Hint is Json

// Each Start over begins a new round, by which a tab can tell that its tries are out of date.
// Rounds are only compared for equality, so the largest is followed by 0.
pub type Round = u32

// Only the cutters' places are saved. They're pressed again when the slab is opened, so nothing in
// storage can get around the rules.
pub data Attempt {
  cuts: List<Cutter> = [],
  presses: u16 = 0,
  hints: List<(Shape, Hint)> = [],
  round: Round = 0,
}

Attempt is Json

// Going back counts no press, so it needs one to have been counted. That may not be so if the save
// has been lost, or started over by an older release. `puzzle` has this attempt's pieces.
pub fn Attempt.has_a_press_for(self, shape: Shape, puzzle: Puzzle) -> Bool {
  puzzle.board.pieces.size + (if puzzle.board.pieces.has(shape) { 0 } else { 1 }) <= @presses
}

pub type FirstTry = under_way | over(stars: u8)
FirstTry is Json

// `best_stars` is 0 until the slab has been finished. `earlier_hints` were taken before it was last
// started over, so they count but don't show. An older save's entries have no `first_try`.
data Entry {
  attempt: Attempt = Attempt {},
  best_stars: u8 = 0,
  earlier_hints: List<(Shape, Hint)> = [],
  first_try: FirstTry? = none,
}

Entry is Json

fn Entry.has_a_sound_first_try(self, number: Int) -> Bool {
  match @first_try {
    some(:under_way) => @attempt.hints.is_empty() and @earlier_hints.is_empty()
    some(:over(stars)) => stars <= catalog.most_stars(number)
    none => true
  }
}

pub type Progress { slabs: Map<Int, Entry> = Map() }
  // No slab has more best stars than it can give. A save that says otherwise doesn't decode.
  claim every number, entry in @slabs { entry.best_stars <= catalog.most_stars(number) }
  // Nor has a first try more than that, and none is still under way after a hint.
  claim every number, entry in @slabs { entry.has_a_sound_first_try(number) }
  // A first try that's over never changes, and a slab that has none never gets one.
  claim every method {
    every number: SlabNumber {
      (old self).first_try(number) == FirstTry.under_way
        or @first_try(number) == (old self).first_try(number)
    }
  }
  // No slab's best stars ever go down.
  claim every method {
    every number: SlabNumber { @best_stars(number) >= (old self).best_stars(number) }
  }
  // Nor does its count of hints.
  claim every method {
    every number: SlabNumber { @hint_count(number) >= (old self).hint_count(number) }
  }

pub Progress is Json

pub fn Progress.new() -> Progress { Progress {} }

// Reads a save. If part of it is damaged, such as one cut, only that part is left out. If no slab
// survives the damage, it's none.
pub fn read(text: Str) -> Progress? {
  claim if json.try_decode<Progress>(text) is some(whole) and not whole.slabs.is_empty() {
    identical(result, some(whole))
  }

  // A save whose list of slabs has lost its name decodes too, as if it had none.
  if json.try_decode<Progress>(text) is some(whole) and not whole.slabs.is_empty() { return whole }
  salvage(text)
}

fn salvage(text: Str) -> Progress? {
  document = json.parse_with(text, json.Options { allow_duplicates: true }) catch _ { return none }
  pairs = (try document.at("slabs").as_list()).list()
  var slabs = Map<Int, Entry>()
  for pair in pairs {
    number = pair.item(0).as_int() else continue
    (entry, attempt) = (pair.item(1), pair.item(1).at("attempt"))

    stars = readable<u8>(entry.at("best_stars")) else 0
    hints = readable_items<(Shape, Hint)>(attempt.at("hints"))
    first_try = readable<FirstTry>(entry.at("first_try"))
    edit kept = slabs.get_or_insert(number, Entry {
      attempt: Attempt {
        cuts: readable_items<Cutter>(attempt.at("cuts")),
        presses: readable<u16>(attempt.at("presses")) else 0,
        hints,
        round: readable<Round>(attempt.at("round")) else 0,
      },
      first_try,
    })

    // A damaged number may be another slab's, which mustn't cost that slab its stars or its hints.
    if stars <= catalog.most_stars(number) { kept.best_stars = max(kept.best_stars, stars) }
    kept.earlier_hints += readable_items<(Shape, Hint)>(entry.at("earlier_hints"))
    kept.earlier_hints += hints.filter(hint => not kept.attempt.hints.has(hint))

    // But there's no telling which of two first tries is its own.
    if kept.first_try != first_try or not kept.has_a_sound_first_try(number) {
      kept.first_try = none
    }
  }

  if slabs.is_empty() and not pairs.is_empty() { none } else { Progress { slabs } }
}

fn readable<T: Json + Owned>(node: json.Node) -> T? { json.try_decode<T>(node.json()) }

fn readable_items<T: Json + Owned>(list: json.Node) -> List<T> {
  var items = List<T>()
  for node in list.as_list() else json.no_items {
    if readable<T>(node) is some(item) { items.push(item) }
  }

  items
}

pub fn Progress.attempt_at(self, number: SlabNumber) -> Attempt {
  @slabs.get(number)?.attempt else Attempt {}
}

pub fn Progress.best_stars(self, number: SlabNumber) -> Int {
  claim result <= catalog.most_stars(number)

  @slabs.get(number)?.best_stars else 0
}

// A slab that has never been played has all of its first try to come.
pub fn Progress.first_try(self, number: SlabNumber) -> FirstTry? {
  claim if result is some(:over(stars)) { stars <= catalog.most_stars(number) }
  claim if result == FirstTry.under_way { @hint_count(number) == 0 }

  entry = @slabs.get(number) else return FirstTry.under_way
  entry.first_try
}

// Whether a hint has ever been taken on a slab.
fn Progress.has_taken(self, number: SlabNumber, shape: Shape, hint: Hint) -> Bool {
  entry = @slabs.get(number) else return false
  entry.attempt.hints.has((shape, hint)) or entry.earlier_hints.has((shape, hint))
}

// How many hints a result owns up to. One that was taken again counts once.
pub fn Progress.hint_count(self, number: SlabNumber) -> Int {
  claim (result == 0) == every shape: Shape {
    every hint: Hint { not @has_taken(number, shape, hint) }
  }

  Shape.all.count(shape => @has_taken(number, shape, :recipe))
    + Shape.all.count(shape => @has_taken(number, shape, :place))
}

// The first slab of the course that has never been finished, or else the last.
pub fn Progress.first_unfinished(self) -> SlabNumber {
  claim result == catalog.course.size or (result < catalog.course.size and @best_stars(result) == 0)
  claim every earlier in 1..result { @best_stars(earlier) > 0 }

  for number in 1..catalog.course.size {
    if @best_stars(number) == 0 { return number }
  }

  catalog.course.size
}

// A piece to put back is named by its whole cut, since another tab may have cut that shape anew.
// Going back names the round in which its piece was put back.
pub type Move =
  | press(Cutter)
  | press_all(List<Cutter>)
  | put_back(Cutter)
  | go_back(best: Cutter, replaced: Cutter?, round: Round)
  | hint(Shape, Hint)
  | start_over

// Makes a move on a slab as it was last saved, by whichever tab. `dealt` has that slab's orders.
// Returns false, and changes nothing, if there's no room for a cut, no piece to put back, or
// no piece of this round to gain by going back.
pub fn Progress.play(edit self, number: SlabNumber, dealt: Puzzle, move: Move) -> Bool {
  require dealt.most_stars() <= catalog.most_stars(number)
  spec was = (old self).attempt_at(number)
  spec before = dealt.with_cuts(was.cuts)
  claim result == match move {
    :press(cut) => dealt.model.pieces.has(cut.shape) and before.board.has_room_for(cut)
    :press_all(cuts) => before.has_room_for_all(cuts)
    :put_back(cut) => before.board.has_cut(cut)
    :go_back(best, replaced, round) => round == was.round
      and before.board.pieces.size + (if replaced is none { 1 } else { 0 }) <= was.presses
      and before.board.pieces.get(best.shape)?.cutter == replaced
      and before.can_go_back_to(best)
    :hint(_, _) | :start_over => true
  }

  claim if not result { identical(self, old self) }

  // A piece is lost only to a move that names it or to starting over, and only pressing or going
  // back adds one.
  claim if result {
    every cut: Cutter {
      @attempt_at(number).cuts.has(cut)
        == (move == :press(cut)
          or (move is :press_all(cuts) and cuts.has(cut))
          or (move is :go_back(best, _, _) and best == cut)
          or (before.board.has_cut(cut)
            and move != :put_back(cut)
            and not (move is :go_back(_, replaced, _) and replaced == cut)
            and move != :start_over))
    }
  }

  // Going back never lowers a match, even one that another tab has only just made.
  claim if result
      and move is :go_back(_, _, _)
      and dealt.with_cuts(@attempt_at(number).cuts) returns after {
    after.matches_as_well_as(before)
  }

  // The best stars rise only when the pieces that are now saved finish the slab, and to their
  // stars.
  claim if result and dealt.with_cuts(@attempt_at(number).cuts) returns after {
    @best_stars(number)
      == max((old self).best_stars(number), if after.is_finished() { after.stars() } else { 0 })
  }

  // A first try ends with the stars of the pieces that are on the slab together: those that a press
  // leaves there, or those that any other move finds there. Going back is like a Put back if it
  // replaces a piece, and otherwise like a press.
  claim if result
      and (old self).first_try(number) == FirstTry.under_way
      and dealt.with_cuts(@attempt_at(number).cuts) returns after {
    match move {
      :press(_) | :press_all(_) | :go_back(_, none, _) =>
        @first_try_is(number, after.is_all_cut(), after.stars())
      :put_back(_) | :go_back(_, some(_), _) | :hint(_, _) =>
        @first_try_is(number, true, before.stars())
      :start_over => @first_try_is(number, not before.board.pieces.is_empty(), before.stars())
    }
  }

  // Start over begins a new round, and nothing else does.
  claim @attempt_at(number).round == if move == :start_over { was.round +% 1 } else { was.round }

  // Each piece that's pressed counts as one press, and one that's brought back doesn't.
  spec counted = max(Int(was.presses), before.board.pieces.size)
  claim if result {
    @attempt_at(number).presses == match move {
      :press(_) => min(counted + 1, 65_535)
      :press_all(cuts) => min(counted + cuts.size, 65_535)
      :put_back(_) | :hint(_, _) => counted
      :go_back(_, _, _) => was.presses
      :start_over => 0
    }
  }

  // Whatever was saved before, no move leaves a slab with more pieces than presses.
  claim if result { @attempt_at(number).cuts.size <= @attempt_at(number).presses }

  // A hint is counted from when it's taken, for good, and it shows until the slab is started over.
  claim every shape: Shape {
    every hint: Hint {
      @has_taken(number, shape, hint)
        == (move == :hint(shape, hint) or (old self).has_taken(number, shape, hint))
    }
  }

  claim move == :start_over or every hint in was.hints { @attempt_at(number).hints.has(hint) }
  claim every other: Int {
    other == number or identical(@slabs.get(other), (old @slabs).get(other))
  }

  var attempt = @attempt_at(number)
  var puzzle = dealt.with_cuts(attempt.cuts)
  (stars_before, had_pieces) = (puzzle.stars(), not puzzle.board.pieces.is_empty())

  // An older or a damaged save may have too few presses, though each of its pieces took one.
  attempt.presses = max(attempt.presses, u16(puzzle.board.pieces.size))

  match move {
    :press(cut) => {
      if not puzzle.press(cut) { return false }
      attempt.presses = attempt.presses.saturating_add(1)
    }
    :press_all(cuts) => {
      if not puzzle.press_all(cuts) { return false }
      attempt.presses = attempt.presses.saturating_add(u16(cuts.size))
    }
    :put_back(cut) => {
      if not puzzle.board.has_cut(cut) { return false }
      puzzle.put_back(cut.shape)
    }
    :go_back(best, replaced, round) => {
      if round != attempt.round { return false }
      if not @attempt_at(number).has_a_press_for(best.shape, puzzle) { return false }
      if puzzle.board.pieces.get(best.shape)?.cutter != replaced { return false }
      if not puzzle.go_back(best) { return false }
    }
    :hint(shape, hint) => if not attempt.hints.has((shape, hint)) {
      attempt.hints.push((shape, hint))
    }
    :start_over => (attempt, puzzle) = (Attempt { round: attempt.round +% 1 }, Puzzle(dealt.model))
  }

  (is_the_end, stars) = match move {
    :press(_) | :press_all(_) | :go_back(_, none, _) => (puzzle.is_all_cut(), puzzle.stars())
    :put_back(_) | :go_back(_, some(_), _) | :hint(_, _) => (true, stars_before)
    :start_over => (had_pieces, stars_before)
  }

  var first_try = @first_try(number)
  if is_the_end and first_try == FirstTry.under_way { first_try = :over(u8(stars)) }

  proof counting_cuts(puzzle.board)
  prove puzzle.board.pieces.size <= attempt.presses
  proof its_cuts_restore_a_puzzle(puzzle, dealt)
  proof its_cuts_restore_its_stars(puzzle, dealt)
  @save(number, puzzle, attempt.presses, attempt.hints, attempt.round, first_try)
  true
}

spec fn Progress.first_try_is(self, number: SlabNumber, is_over: Bool, stars: Int) -> Bool {
  match @first_try(number) {
    some(:over(score)) => is_over and score == stars
    some(:under_way) => not is_over
    none => false
  }
}

fn Progress.save(
  edit self,
  number: SlabNumber,
  puzzle: Puzzle,
  presses: u16,
  hints: [(Shape, Hint)],
  round: Round,
  first_try: FirstTry?,
) {
  proved require puzzle.most_stars() <= catalog.most_stars(number)
  proved require match first_try {
    some(:under_way) => @first_try(number) == first_try and hints.is_empty()
    some(:over(stars)) => stars <= catalog.most_stars(number)
    none => true
  }

  proved require @first_try(number) == FirstTry.under_way or @first_try(number) == first_try
  claim @first_try(number) == first_try
  claim @best_stars(number)
    == max((old self).best_stars(number), if puzzle.is_finished() { puzzle.stars() } else { 0 })
  claim identical(@attempt_at(number), Attempt { cuts: puzzle.board.cuts(), presses, hints, round })
  claim every shape: Shape {
    every hint: Hint {
      @has_taken(number, shape, hint)
        == (hints.has((shape, hint)) or (old self).has_taken(number, shape, hint))
    }
  }

  claim every other: Int {
    other == number or identical(@slabs.get(other), (old @slabs).get(other))
  }

  stars = if puzzle.is_finished() { u8(puzzle.stars()) } else { 0 }
  edit entry = @slabs.get_or_insert(number, Entry {})
  hidden =
    entry.attempt.hints.filter(hint => not (hints.has(hint) or entry.earlier_hints.has(hint)))
  prove if first_try == FirstTry.under_way {
    entry.attempt.hints.is_empty() and entry.earlier_hints.is_empty()
  }

  entry.earlier_hints += hidden
  entry.attempt = Attempt { cuts: puzzle.board.cuts(), presses, hints, round }
  entry.best_stars = max(entry.best_stars, stars)
  entry.first_try = first_try
  prove every other: SlabNumber { @hint_count(other) >= (old self).hint_count(other) } by {
    more_hints_count_for_more(old self, self, other)
  }
}

proof fn more_hints_count_for_more(before: Progress, after: Progress, number: SlabNumber) {
  require every shape: Shape {
    every hint: Hint {
      if before.has_taken(number, shape, hint) { after.has_taken(number, shape, hint) }
    }
  }

  claim after.hint_count(number) >= before.hint_count(number)

  count_grows(
    Shape.all,
    it => before.has_taken(number, it, :recipe),
    it => after.has_taken(number, it, :recipe),
  )
  count_grows(
    Shape.all,
    it => before.has_taken(number, it, :place),
    it => after.has_taken(number, it, :place),
  )
}

proof fn count_grows(shapes: [Shape], before: fn(Shape) -> Bool, after: fn(Shape) -> Bool) {
  require every shape in shapes {
    if before(shape) { after(shape) }
  }

  claim shapes.count(after) >= shapes.count(before)
}
