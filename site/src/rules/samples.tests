// Cutters and slabs that the tests of the rules and of the page share.
import ./catalog { SlabNumber }
import ./cutter { Cutter }
import ./grid
import ./puzzle { Puzzle }
import ./shapes { Shape }
import ./slab { Slab }

pub fn at(shape: Shape, x: Int, y: Int, turn: Int) -> Cutter { Cutter { shape, x, y, turn } }

// A fresh copy of a slab and its orders, to work out answers from.
pub fn dealt(number: SlabNumber) -> Puzzle { catalog.level(number).design.deal() }

// The left half is yellow, and the right half is blue.
pub fn half_yellow_slab() -> Slab {
  Slab.of(cell => if cell % grid.width < 120 { :yellow } else { :blue })
}
