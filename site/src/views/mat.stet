// The cutting mat. The slab and the cutters have a canvas each, so a drag repaints only the
// cutters.
import browser

import ../dialogs
import ../dragging
import ../game
import ../paint/cutter_picture { Lying, Pose, Scene }
import ../paint/drawing
import ../paint/slab_picture
import ../play/current
import ../play/cutters
import ../play/kneading
import ../rules/plan { Spot }
import ./kneaded_piece { KneadedPiece }

var clay: ImageData? = none

// A piece that's waiting to be kneaded is still drawn in the slab, with its cutter around it.
live waiting = current.puzzle.board.cuts()
  .filter(cut => kneading.is_unserved(cut.shape) and kneading.shape != cut.shape)

live openings = current.puzzle.board.cuts().filter(cut => not @waiting.has(cut))

live resting = cutters.lying
  .filter(cutter => cutter.shape != cutters.chosen)
  .filter_map(cutter => cutters.spot(cutter.shape))

live scene = Scene {
  held: cutters.spot(cutters.chosen).map(spot => lying_at(spot)),
  resting: @waiting.map(cutter => Lying {
    cutter,
    swatch: current.puzzle.order(cutter.shape).color(),
  }) + @resting.map(spot => lying_at(spot)),
  hint: if game.shows_place { current.puzzle.order(cutters.chosen).cutter } else { none },
}

live description = match cutters.held {
  some(held) => "The {held.shape.name} cutter is at {held.x}, {held.y}, turned {held.turn}°"
  none => "No cutter is in hand"
}

pub view Mat() {
  <div
    class="mat"
    class.dimmed={
      kneading.is_unserved(cutters.chosen) or (kneading.is_serving_all and cutters.held is none)
    }
  >
    <canvas
      id="slab"
      width={drawing.canvas_width}
      height={drawing.canvas_height}
      role="img"
      aria-label="A slab of marbled clay"
      on.mount={await paint_slab(element)}
    ></canvas>
    <canvas
      id="cutters"
      width={drawing.canvas_width}
      height={drawing.canvas_height}
      tabindex="0"
      role="application"
      aria-label={@description}
      class.over-ring={dragging.hovered == :ring}
      class.over-cutter={dragging.hovered is :cutter(_)}
      class.dragging={dragging.is_dragging}
      class.covered={dialogs.covers_mat}
      on.mount={
        dragging.let_go()
        await paint_cutters(element)
      }
      on.pointerdown={dragging.pointer_down(event)}
      on.pointermove={dragging.pointer_move(event)}
      on.pointerup={dragging.pointer_up(event)}
      on.pointercancel={dragging.pointer_up(event)}
      on.keydown.enter={if not event.repeat { game.press() }}
      on.dblclick={dragging.double_click()}
      on.wheel={dragging.wheel(event)}
    ></canvas>
    if kneading.shape is some(shape) and @clay is some(image) {
      <KneadedPiece key={shape.name} shape={shape} clay={image}/>
    }
  </div>
}

fn lying_at(spot: Spot) -> Lying {
  holes = if spot.mix is none { current.puzzle.board.cuts() } else { [] }
  Lying {
    cutter: spot.cutter,
    swatch: current.puzzle.order(spot.cutter.shape).color(),
    obstacles: holes + cutters.lying.filter(other => spot.clashes.has(other.shape)),
  }
}

fn paint_slab(canvas: HTMLCanvasElement) {
  image = slab_picture.clay_image(current.puzzle.board.slab)
  @clay = image
  loop {
    cuts = @openings
    slab_picture.paint(drawing.pen_of(canvas), image, cuts)
    await drawing.wait_to_repaint(canvas, () => @openings != cuts)
  }
}

// This asks for frames only while something is moving.
fn paint_cutters(canvas: HTMLCanvasElement) {
  pen = drawing.pen_of(canvas)
  var pose: Pose? = none, last_frame: F64? = none
  loop {
    now = await Window.next_frame()
    painted = @scene
    goal = painted.held.map(it => Pose.of(it.cutter))
    pose = goal.map(it => (pose else it).toward(it, now - (last_frame else now - 16.0)))
    cutter_picture.paint(pen, painted, pose)
    last_frame = now
    if pose == goal {
      await drawing.wait_to_repaint(canvas, () => @scene != painted)
      last_frame = none
    }
  }
}
