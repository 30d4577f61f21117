// What the browser remembers between visits.
import storage

import ./rules/catalog { SlabNumber }
import ./rules/puzzle { Puzzle }
import ./rules/saves { Attempt, Hint, Progress }
import ./rules/shapes { Shape }

live saved = storage.slot("cut-and-knead", Progress())

pub fn attempt_at(number: SlabNumber) -> Attempt { @saved.value.attempt_at(number) }
pub fn best_stars(number: SlabNumber) -> Int { @saved.value.best_stars(number) }
pub fn first_unfinished() -> SlabNumber { @saved.value.first_unfinished() }

pub fn save(number: SlabNumber, puzzle: Puzzle, presses: u16, hints: [(Shape, Hint)]) {
  @saved.change(it => it.save(number, puzzle, presses, hints))
}
