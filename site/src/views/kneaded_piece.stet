// A piece on its way from the slab to its card. It has a small canvas of its own, over the page.
import browser
import page
import vectors { vec2 }

import ../game
import ../paint/dough { Dough }
import ../paint/drawing
import ../paint/kneading_picture { Stage, cells_across }
import ../play/current
import ../play/kneading
import ../rules/cutter { Cutter }
import ../rules/grid
import ../rules/shapes { Point, Shape }
import ../sounds
import ./figures

// The middle of the piece in the window, and the size of a cell there, both in CSS pixels.
data Place { center: Point = vec2(0.0, 0.0), cell_size: F64 = 0.0 }

pub view KneadedPiece(shape: Shape, clay: ImageData) {
  var place = Place {}

  // Six pieces from Press all have to be served within ten seconds.
  var pace = if kneading.is_serving_all { 2 } else { 1 }

  task squelch {
    await sleep(450ms / @pace)
    for count in 0..6 {
      sounds.squish(count)
      await sleep(210ms / @pace)
    }
  }

  fn play(canvas: HTMLCanvasElement) {
    piece = copy (current.puzzle.board.pieces.get(shape) else return)
    dough = Dough(piece, current.puzzle.board.slab)
    swatch = current.puzzle.order(shape).color()
    (pen, slab) = (drawing.pen_of(canvas), drawing.canvas_of(clay))
    var seconds = 0.0, last_frame: F64? = none
    while seconds < Stage.serving.end {
      @place = place_at(piece.cutter, seconds) else break
      kneading_picture.paint(pen, piece.cutter, swatch, dough, slab, seconds)
      now = await Window.next_frame()
      seconds += (now - (last_frame else now)) * F64(@pace) / 1000.0
      last_frame = now
    }

    game.serve()
  }

  <canvas
    id="kneaded-piece"
    aria-hidden="true"
    width={cells_across * drawing.pixels_per_cell}
    height={cells_across * drawing.pixels_per_cell}
    style.width="{@place.cell_size * F64(cells_across)}px"
    style.left="{@place.center.x}px"
    style.top="{@place.center.y}px"
    on.mount={await play(element)}
  ></canvas>
}

// The page is measured at each frame, since it may scroll or change size on the way.
fn place_at(cutter: Cutter, seconds: F64) -> Place? {
  mat = try page.rect("#slab")
  slot = try page.rect("#slot-{cutter.shape.name}")
  cell_size = mat.width / F64(grid.width + 2 * drawing.margin)
  margin = vec2(F64(drawing.margin), F64(drawing.margin))
  hole = vec2(mat.x, mat.y) + (cutter.center() + margin) * cell_size
  middle = vec2(mat.x + mat.width / 2.0, mat.y + mat.height / 2.0)
  card = vec2(slot.x + slot.width / 2.0, slot.y + slot.height / 2.0)

  (lift, flight) = (Stage.lifting.eased(seconds), Stage.serving.eased(seconds))
  raised_size = cell_size * (1.0 + 0.45 * lift)
  Place {
    center: hole.mix(middle, 0.3 * lift).mix(card, flight),
    cell_size: raised_size + (slot.width / figures.cells_across - raised_size) * flight,
  }
}
