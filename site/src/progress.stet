// What the browser remembers between visits.
import storage
import widgets/toasts

import ./rules/catalog { SlabNumber }
import ./rules/puzzle { Puzzle }
import ./rules/saves { Attempt, FirstTry, Move, Progress }

live saved = storage.slot("cut-and-knead", Progress(), from_text: saves.read)

task warn_of_a_lost_save {
  run while @saved.is_unreadable

  notice = "Your saved game couldn't be read, so you're starting afresh."
  toasts.show(notice, kind: :warning, duration: 0s)
}

pub fn attempt_at(number: SlabNumber) -> Attempt { @saved.value.attempt_at(number) }
pub fn best_stars(number: SlabNumber) -> Int { @saved.value.best_stars(number) }
pub fn hint_count(number: SlabNumber) -> Int { @saved.value.hint_count(number) }
pub fn first_try(number: SlabNumber) -> FirstTry? { @saved.value.first_try(number) }
pub fn first_unfinished() -> SlabNumber { @saved.value.first_unfinished() }

// A first try's score, once it's over.
pub fn first_try_stars(number: SlabNumber) -> Int? {
  if first_try(number) is some(:over(stars)) { Int(stars) } else { none }
}

// The move is made on the newest save, and not on what this tab last saw, so that it can't undo
// another tab's work.
pub fn play(number: SlabNumber, dealt: Puzzle, move: Move) -> Bool {
  @saved.change(it => it.play(number, dealt, move))
}
