// Slides and turns cutters with a mouse, a wheel or fingers.
import vectors { vec2 }

import ./game
import ./paint/drawing
import ./play/current
import ./play/cutters
import ./rules/grid
import ./rules/shapes { Point, Shape }

// A wheel's notch is about 100 pixels, and turns the cutter by 6 degrees.
const pixels_per_degree = 100.0 / 6.0

// Each case holds the gap between the cutter and the pointer, which the drag keeps up.
type Grip = sliding(Point) | turning(F64) | twisting(F64)

// A mouse counts as a finger. `reach` is how many cells from the ring it can still catch that.
data Finger { id: Int, at: Point, reach: F64 }
data Drag { shape: Shape, grip: Grip, fingers: List<Finger> }

pub type Target = ring | cutter(Shape) | clay

var drag: Drag? = none
var unused_scroll = 0.0
pub var hovered = Target.clay
pub live is_dragging = @drag is not none

// A click is still if no cutter slides or turns while it's held. This counts the latest in a row.
var still_clicks = 0
var motions_at_grab = 0

pub fn pointer_down(event: PointerEvent) {
  if event.button != 0 { return }
  finger = finger_of(event)
  match @drag {
    some(drag) if drag.fingers[0].id != finger.id => add_finger(drag.fingers[0], finger)
    else => grab(finger)
  }
}

fn grab(finger: Finger) {
  target = target_of(finger)
  match target {
    :cutter(shape) => cutters.choose(shape)
    :clay => slide_to(finger.at)
    :ring => {}
  }

  // Bringing the cutter to the spot isn't a slide.
  @motions_at_grab = cutters.motions

  held = cutters.held else return
  grip: Grip = match target {
    :ring => :turning(F64(held.turn) - bearing(held.center(), finger.at))
    else => :sliding(held.center() - finger.at)
  }

  @drag = Drag { shape: held.shape, grip, fingers: [finger] }
}

fn add_finger(first: Finger, second: Finger) {
  held = cutters.held else return
  grip = Grip.twisting(F64(held.turn) - bearing(first.at, second.at))
  @drag = Drag { shape: held.shape, grip, fingers: [first, second] }
}

pub fn pointer_move(event: PointerEvent) {
  moved = finger_of(event)
  if edit @drag is some(drag) {
    index = drag.fingers.find_where(finger => finger.id == event.id) else return
    drag.fingers[index] = moved
  }

  if @drag is some(drag) { follow(drag) } else { @hovered = target_of(moved) }
}

fn follow(drag: Drag) {
  // A key may have pressed this cutter, or chosen another, since the drag began.
  held = cutters.held else return
  if held.shape != drag.shape { return }

  at = drag.fingers[0].at
  match drag.grip {
    :sliding(gap) => slide_to(at + gap)
    :turning(gap) => cutters.turn_to(rounded(bearing(held.center(), at) + gap))
    :twisting(gap) => cutters.turn_to(rounded(bearing(at, drag.fingers[1].at) + gap))
  }
}

pub fn pointer_up(event: PointerEvent) {
  if @drag is some(drag) and drag.fingers.any(finger => finger.id == event.id) { @drag = none }
  @still_clicks = if cutters.motions == @motions_at_grab { @still_clicks + 1 } else { 0 }
}

// A browser reports a double click even if its clicks were drags.
pub fn double_click() {
  if @still_clicks >= 2 { game.press() }
}

// A canvas that has been replaced never hears the end of its drag.
pub fn let_go() { @drag = none }

pub fn wheel(event: PointerEvent) {
  // With Ctrl, the wheel zooms the page.
  if event.ctrl or cutters.held is none { return }
  event.prevent_default()

  // A trackpad sends many small amounts, which would each round to nothing.
  @unused_scroll += event.dy
  degrees = rounded(@unused_scroll / pixels_per_degree)
  @unused_scroll -= F64(degrees) * pixels_per_degree
  cutters.turn_by(degrees)
}

fn target_of(finger: Finger) -> Target {
  point = finger.at
  if cutters.held is some(held) {
    if held.contains(point) { return :cutter(held.shape) }
    past_ring = (point - held.center()).length() - held.shape.ring_radius()
    if past_ring.abs() <= finger.reach { return :ring }
    if past_ring < 0.0 { return :cutter(cutter_at(point) else held.shape) }
  }

  if cutter_at(point) is some(shape) { :cutter(shape) } else { :clay }
}

fn cutter_at(point: Point) -> Shape? {
  // With a cutter in hand, a hole is just another place to put that.
  holes = if cutters.held is none { current.puzzle.board.cuts() } else { [] }
  (holes + cutters.lying).last_where(cutter => cutter.contains(point))?.shape
}

fn finger_of(event: PointerEvent) -> Finger {
  margin = F64(drawing.margin)
  scale = (F64(grid.width) + 2.0 * margin) / event.width
  at = vec2(event.x * scale - margin, event.y * scale - margin)
  Finger { id: event.id, at, reach: if event.touch { 11.0 } else { 6.0 } }
}

fn slide_to(point: Point) { cutters.move_to(rounded(point.x), rounded(point.y)) }
fn bearing(from: Point, to: Point) -> F64 { (to.y - from.y).atan2(to.x - from.x).to_degrees() }
fn rounded(amount: F64) -> Int { amount.round().to_int_clamped() }
