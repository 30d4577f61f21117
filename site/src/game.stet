// The slab that's being played.
import ./rules/catalog { SlabNumber }

pub var number: SlabNumber = 1
pub live level = catalog.level(@number)
pub var puzzle = catalog.level(1).design.deal()
