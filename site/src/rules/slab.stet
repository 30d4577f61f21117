// A slab of clay as it was before anything was cut from it.
import ./clay { Pigment, Tally }
import ./grid { Cell }

pub data Slab { pigments: List<Pigment> } where pigments.size == grid.cell_count

pub fn Slab.of(pigment_of: fn(Cell) -> Pigment) -> Slab {
  var pigments = List<Pigment>()
  for cell in 0..grid.cell_count { pigments.push(pigment_of(cell)) }
  Slab { pigments }
}

pub fn Slab.count(self, pigment: Pigment, cells: Set<Cell>) -> Size {
  cells.keys().count(cell => @pigments[cell] == pigment)
}

pub fn Slab.tally(self, cells: Set<Cell>) -> Tally {
  claim every pigment: Pigment { result.count(pigment) == @count(pigment, cells) }
  claim result.total() == cells.size

  Tally {
    red: @count(:red, cells),
    yellow: @count(:yellow, cells),
    blue: @count(:blue, cells),
    white: @count(:white, cells),
    black: @count(:black, cells),
  }
}
