// What's remembered of each slab. Only this file can change that, so its claims hold whatever the
// page does.
import json { Json }

import ./catalog { SlabNumber }
import ./cutter { Cutter }
import ./puzzle { Puzzle }
import ./shapes { Shape }

// An order's first hint is its recipe, and its second is the place that it came from.
pub type Hint = recipe | place
Hint is Json

// Only the cutters' places are saved. They're pressed again when the slab is opened, so nothing in
// storage can get around the rules.
pub data Attempt { cuts: List<Cutter> = [], presses: u16 = 0, hints: List<(Shape, Hint)> = [] }
Attempt is Json

// `best_stars` is 0 until the slab has been finished.
data Entry { attempt: Attempt = Attempt {}, best_stars: u8 = 0 }
Entry is Json

pub type Progress { slabs: Map<Int, Entry> = Map() }
  // No slab's best stars ever go down.
  claim every method {
    every number: SlabNumber { @best_stars(number) >= (old self).best_stars(number) }
  }

pub Progress is Json

pub fn Progress.new() -> Progress { Progress {} }

pub fn Progress.attempt_at(self, number: SlabNumber) -> Attempt {
  @slabs.get(number)?.attempt else Attempt {}
}

pub fn Progress.best_stars(self, number: SlabNumber) -> Int {
  @slabs.get(number)?.best_stars else 0
}

// The first slab of the course that has never been finished, or else the last.
pub fn Progress.first_unfinished(self) -> SlabNumber {
  claim result == catalog.course.size or (result < catalog.course.size and @best_stars(result) == 0)
  claim every earlier in 1..result { @best_stars(earlier) > 0 }

  for number in 1..catalog.course.size {
    if @best_stars(number) == 0 { return number }
  }

  catalog.course.size
}

pub fn Progress.save(
  edit self,
  number: SlabNumber,
  puzzle: Puzzle,
  presses: u16,
  hints: [(Shape, Hint)],
) {
  claim @best_stars(number)
    == max((old self).best_stars(number), if puzzle.is_finished() { puzzle.stars() } else { 0 })
  claim every other: Int {
    other == number or identical(@slabs.get(other), (old @slabs).get(other))
  }

  stars = if puzzle.is_finished() { u8(puzzle.stars()) } else { 0 }
  edit entry = @slabs.get_or_insert(number, Entry {})
  entry.attempt = Attempt { cuts: puzzle.board.cuts(), presses, hints }
  entry.best_stars = max(entry.best_stars, stars)
}
