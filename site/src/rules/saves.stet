// What's remembered of each slab. Only this module can change that, so its claims hold whatever
// the page does.
import json { Json }

import ./board { counting_cuts }
import ./catalog { SlabNumber }
import ./cutter { Cutter }
import ./puzzle { Puzzle, its_cuts_restore_a_puzzle, its_cuts_restore_its_stars }
import ./shapes { Shape }

part saves/reading, saves/moves, saves/move_specs

// An order's first hint is its recipe, and its second is the place that it came from.
pub type Hint = recipe | place
Hint is Json

// Each Start over begins a new round, by which a tab can tell that its tries are out of date.
// Rounds are only compared for equality, so the largest is followed by 0.
pub type Round = u32

// Only the cutters' places are saved. They're pressed again when the slab is opened, so nothing in
// storage can get around the rules.
pub data Attempt {
  cuts: List<Cutter> = [],
  presses: u16 = 0,
  hints: List<(Shape, Hint)> = [],
  round: Round = 0,
}

Attempt is Json

// Going back counts no press, so it needs one to have been counted. That may not be so if the save
// has been lost, or started over by an older release. `puzzle` has this attempt's pieces.
pub fn Attempt.has_a_press_for(self, shape: Shape, puzzle: Puzzle) -> Bool {
  puzzle.board.pieces.size + (if puzzle.board.pieces.has(shape) { 0 } else { 1 }) <= @presses
}

pub type FirstTry = under_way | over(stars: u8)
FirstTry is Json

// `best_stars` is 0 until the slab has been finished. `earlier_hints` were taken before it was last
// started over, so they count but don't show. An older save's entries have no `first_try`.
data Entry {
  attempt: Attempt = Attempt {},
  best_stars: u8 = 0,
  earlier_hints: List<(Shape, Hint)> = [],
  first_try: FirstTry? = none,
}

Entry is Json

fn Entry.has_a_sound_first_try(self, number: Int) -> Bool {
  match @first_try {
    some(:under_way) => @attempt.hints.is_empty() and @earlier_hints.is_empty()
    some(:over(stars)) => stars <= catalog.most_stars(number)
    none => true
  }
}

pub type Progress { slabs: Map<Int, Entry> = Map() }
  // No slab has more best stars than it can give. A save that says otherwise doesn't decode.
  claim every number, entry in @slabs { entry.best_stars <= catalog.most_stars(number) }
  // Nor has a first try more than that, and none is still under way after a hint.
  claim every number, entry in @slabs { entry.has_a_sound_first_try(number) }
  // A first try that's over never changes, and a slab that has none never gets one.
  claim every method {
    every number: SlabNumber {
      (old self).first_try(number) == FirstTry.under_way
        or @first_try(number) == (old self).first_try(number)
    }
  }
  // No slab's best stars ever go down.
  claim every method {
    every number: SlabNumber { @best_stars(number) >= (old self).best_stars(number) }
  }
  // Nor does its count of hints.
  claim every method {
    every number: SlabNumber { @hint_count(number) >= (old self).hint_count(number) }
  }

pub Progress is Json

pub fn Progress.new() -> Progress { Progress {} }

pub fn Progress.attempt_at(self, number: SlabNumber) -> Attempt {
  @slabs.get(number)?.attempt else Attempt {}
}

pub fn Progress.best_stars(self, number: SlabNumber) -> Int {
  claim result <= catalog.most_stars(number)

  @slabs.get(number)?.best_stars else 0
}

// A slab that has never been played has all of its first try to come.
pub fn Progress.first_try(self, number: SlabNumber) -> FirstTry? {
  claim if result is some(:over(stars)) { stars <= catalog.most_stars(number) }
  claim if result == FirstTry.under_way { @hint_count(number) == 0 }

  entry = @slabs.get(number) else return FirstTry.under_way
  entry.first_try
}

// Whether a hint has ever been taken on a slab.
fn Progress.has_taken(self, number: SlabNumber, shape: Shape, hint: Hint) -> Bool {
  entry = @slabs.get(number) else return false
  entry.attempt.hints.has((shape, hint)) or entry.earlier_hints.has((shape, hint))
}

// How many hints a result owns up to. One that was taken again counts once.
pub fn Progress.hint_count(self, number: SlabNumber) -> Int {
  claim (result == 0) == every shape: Shape {
    every hint: Hint { not @has_taken(number, shape, hint) }
  }

  Shape.all.count(shape => @has_taken(number, shape, :recipe))
    + Shape.all.count(shape => @has_taken(number, shape, :place))
}

// The first slab of the course that has never been finished, or else the last.
pub fn Progress.first_unfinished(self) -> SlabNumber {
  claim result == catalog.course.size or (result < catalog.course.size and @best_stars(result) == 0)
  claim every earlier in 1..result { @best_stars(earlier) > 0 }

  for number in 1..catalog.course.size {
    if @best_stars(number) == 0 { return number }
  }

  catalog.course.size
}
