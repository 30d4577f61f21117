// The slab is a grid of cells, which are numbered row by row from the top left.
import vectors { vec2 }

import ./shapes { Point }

pub const width = 240
pub const height = 160
pub const cell_count = width * height

// The slab's edge is uneven, so cutters keep this many cells away from it.
pub const rim = 3

pub type Cell = Int where 0 <= it < cell_count

pub fn center_of(cell: Cell) -> Point { vec2(F64(cell % width) + 0.5, F64(cell / width) + 0.5) }

pub spec fn is_inside_rim(cell: Cell) -> Bool { is_usable(cell % width, cell / width) }

pub fn is_usable(column: Int, row: Int) -> Bool {
  rim <= column < width - rim and rim <= row < height - rim
}
