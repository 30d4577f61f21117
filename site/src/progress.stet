// What the browser remembers between visits.
import json { Json }
import storage

import ./rules/catalog { SlabNumber }
import ./rules/cutter { Cutter }
import ./rules/shapes { Shape }

// An order's first hint is its recipe, and its second is the place that it came from.
pub type Hint = recipe | place
Hint is Json

// Only the cutters' places are saved. They're pressed again when the slab is opened, so nothing in
// storage can get around the rules.
pub data Attempt { cuts: List<Cutter> = [], presses: u16 = 0, hints: List<(Shape, Hint)> = [] }
Attempt is Json

// `best_stars` is 0 until the slab has been finished.
data Entry { attempt: Attempt = Attempt {}, best_stars: u8 = 0 }
Entry is Json

data Progress { slabs: Map<Int, Entry> = Map() }
Progress is Json

live saved = storage.slot("cut-and-knead", Progress {})

pub fn attempt_at(number: SlabNumber) -> Attempt {
  @saved.value.slabs.get(number)?.attempt else Attempt {}
}

pub fn best_stars(number: SlabNumber) -> Int { @saved.value.slabs.get(number)?.best_stars else 0 }

pub fn first_unfinished() -> SlabNumber {
  for number in 1..catalog.course.size {
    if best_stars(number) == 0 { return number }
  }

  catalog.course.size
}

pub fn save(number: SlabNumber, attempt: Attempt, stars: u8) {
  @saved.change(it => {
    edit entry = it.slabs.get_or_insert(number, Entry {})
    entry.attempt = copy attempt
    entry.best_stars = max(entry.best_stars, stars)
  })
}
