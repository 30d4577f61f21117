// The cutting mat, with the slab on it.
import browser

import ../game
import ../paint/drawing
import ../paint/slab_picture

pub view Mat() {
  <div class="mat">
    <canvas
      id="slab"
      width={drawing.canvas_width}
      height={drawing.canvas_height}
      role="img"
      aria-label="The slab"
      on.mount={paint_slab(element)}
    ></canvas>
  </div>
}

fn paint_slab(canvas: HTMLCanvasElement) {
  clay = slab_picture.clay_image(game.puzzle.board.slab)
  slab_picture.paint(drawing.pen_of(canvas), clay, game.puzzle.board)
}
