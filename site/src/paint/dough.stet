// The colors inside a piece as it's kneaded. This is only for show. It starts from the piece's own
// cells, and ends at the color that the rules gave it.
import colors { Color }
import vectors { vec2 }

import ../rules/board { Piece }
import ../rules/clay { Pigment }
import ../rules/grid
import ../rules/marbling { Swirl }
import ../rules/shapes { Point, Shape }
import ../rules/slab { Slab }
import ./ink { Ink }

// The dough is a square of cells, which reaches this far each way from the cutter's center. That
// holds any shape at any turn.
pub const reach = Shape.all.map(shape => shape.radius().ceil().to_int_clamped()).max() else 0
const side = 2 * reach
const pixels_per_cell = 2
pub const pixels_across = side * pixels_per_cell

// The thumbs take turns, from one side and then another.
const folds: List<Swirl> = List.filled_by(7, i => {
  angle = F64(i) * 2.4
  Swirl {
    center: vec2(angle.cos(), angle.sin()) * 9.0,
    radius: 30.0,
    angle: if i % 2 == 0 { 3.4 } else { -2.8 },
  }
})

pub type Dough { pigments: List<Pigment>, kneaded: Color }

// The piece's own clay is spread out to fill the square, so no other clay can be swirled into view.
pub fn Dough.new(piece: Piece, slab: Slab) -> Dough {
  pigments = List.filled_by(side * side, i => {
    var dx = i % side - reach, dy = i / side - reach
    while not is_in_piece(piece, dx, dy) and (dx, dy) != (0, 0) {
      (dx, dy) = (dx * 3 / 4, dy * 3 / 4)
    }

    slab.pigments[(piece.cutter.y + dy) * grid.width + piece.cutter.x + dx]
  })

  Dough { pigments, kneaded: piece.color() }
}

fn is_in_piece(piece: Piece, dx: Int, dy: Int) -> Bool {
  (column, row) = (piece.cutter.x + dx, piece.cutter.y + dy)
  grid.is_usable(column, row) and piece.cells.has(row * grid.width + column)
}

// `progress` goes from 0, for the streaks as they were cut, to 1, for a single shade.
pub fn Dough.pixels(self, progress: F64) -> List<u8> {
  swirls = folds_so_far(progress)
  palette =
    Pigment.all.map(pigment => ink.of(pigment.color).mix(ink.of(@kneaded), progress * progress))
  var pixels = List.filled(pixels_across * pixels_across * 4, u8(255))
  for i in 0..pixels_across * pixels_across {
    pixel = vec2(F64(i % pixels_across) + 0.5, F64(i / pixels_across) + 0.5)
    var point = pixel / F64(pixels_per_cell) - vec2(F64(reach), F64(reach))
    for swirl in reverse swirls { point = swirl.apply(point) }
    color = @ink_at(point, palette)
    pixels[i * 4] = ink.to_byte(color.x)
    pixels[i * 4 + 1] = ink.to_byte(color.y)
    pixels[i * 4 + 2] = ink.to_byte(color.z)
  }

  pixels
}

// Blends the four cells around a point, which would otherwise show as squares.
fn Dough.ink_at(self, point: Point, palette: [Ink]) -> Ink {
  (x, y) = (point.x + F64(reach) - 0.5, point.y + F64(reach) - 0.5)
  (column, row) = (x.to_int_clamped(0, side - 2), y.to_int_clamped(0, side - 2))
  (across, down) = ((x - F64(column)).clamp(0.0, 1.0), (y - F64(row)).clamp(0.0, 1.0))
  (above, below) = (row * side + column, (row + 1) * side + column)
  top = palette[Int(@pigments[above])].mix(palette[Int(@pigments[above + 1])], across)
  bottom = palette[Int(@pigments[below])].mix(palette[Int(@pigments[below + 1])], across)
  top.mix(bottom, down)
}

fn folds_so_far(progress: F64) -> List<Swirl> {
  var swirls = List<Swirl>()
  for i, fold in folds {
    part = min(progress * F64(folds.size) - F64(i), 1.0)
    if part > 0.0 { swirls.push(Swirl { ..fold, angle: fold.angle * part }) }
  }

  swirls
}
