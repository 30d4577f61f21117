// Paints a piece as it's pressed out, rolled into a ball, kneaded, and patted back into shape.
import browser
import colors { Color }
import math { tau }
import vectors { vec2 }

import ../rules/cutter { Cutter }
import ../rules/grid
import ../rules/shapes { Point }
import ./cutter_picture
import ./dough { Dough, pixels_across, reach }
import ./drawing { Pen, path_of }

// The picture is a square of this many cells, with the piece in the middle.
pub const cells_across = 104
const ball_radius = 25.0

// The stages overlap a little, so that each flows into the next. Their times are in seconds.
pub table Stage | start: F64 | end: F64 {
  pressing      | 0.0        | 0.14
  lifting       | 0.14       | 0.42
  rolling       | 0.34       | 0.62
  kneading      | 0.45       | 1.7
  shaping       | 1.65       | 1.95
  serving       | 2.05       | 2.5
}

pub fn Stage.progress(self, seconds: F64) -> F64 {
  ((seconds - @start) / (@end - @start)).clamp(0.0, 1.0)
}

// The same, but starting and stopping gently.
pub fn Stage.eased(self, seconds: F64) -> F64 {
  part = @progress(seconds)
  part * part * (3.0 - 2.0 * part)
}

pub fn paint(
  pen: Pen,
  cutter: Cutter,
  swatch: Color,
  dough: Dough,
  clay: OffscreenCanvas,
  seconds: F64,
) {
  drawing.wipe(pen, origin: cells_across / 2)
  outline = path_of(outline_at(cutter, seconds))
  lift = Stage.lifting.eased(seconds)
  height = lift * (1.0 - Stage.serving.eased(seconds))
  if lift > 0.0 { paint_shadow(pen, outline, 0.5 + 2.5 * height) }

  pen.save()
  pen.clip(outline)
  image = drawing.image_of(dough.pixels(Stage.kneading.progress(seconds)), pixels_across)
  pen.draw_image(drawing.canvas_of(image), -reach, -reach, 2 * reach, 2 * reach)

  // At first the piece is part of the slab's own picture, so that nothing seems to jump.
  pen.global_alpha = 1.0 - lift
  pen.draw_image(clay, -cutter.x, -cutter.y, grid.width, grid.height)
  pen.global_alpha = Stage.rolling.eased(seconds) - Stage.shaping.eased(seconds)
  paint_roundness(pen)
  pen.global_alpha = lift
  drawing.bevel(pen, outline, 2.0)
  pen.global_alpha = Stage.shaping.eased(seconds).powi(3)
  paint_dimples(pen, cutter.shape.dimples())
  pen.restore()

  if lift < 1.0 { paint_cutter(pen, cutter, swatch, seconds) }
}

fn paint_shadow(pen: Pen, outline: Path2D, height: F64) {
  pen.save()
  drawing.cast_shadow(pen, height)
  pen.fill_style = "#555"
  pen.fill(outline)
  pen.restore()
}

fn paint_roundness(pen: Pen) {
  light = pen.create_radial_gradient(-8, -10, 1, -3, -4, 36)
  light.add_color_stop(0, "rgb(255 255 255 / 0.3)")
  light.add_color_stop(0.5, "rgb(255 255 255 / 0)")
  light.add_color_stop(0.51, "rgb(0 0 0 / 0)")
  light.add_color_stop(1, "rgb(0 0 0 / 0.42)")
  pen.fill_style = light
  pen.fill_rect(-reach, -reach, 2 * reach, 2 * reach)
}

fn paint_dimples(pen: Pen, dimples: [Point]) {
  pen.fill_style = "rgb(0 0 0 / 0.5)"
  for dimple in dimples {
    pen.begin_path()
    pen.arc(dimple.x, dimple.y, 2, 0, tau)
    pen.fill()
  }
}

// The cutter sinks into the clay, and then rises and fades away.
fn paint_cutter(pen: Pen, cutter: Cutter, swatch: Color, seconds: F64) {
  lift = Stage.lifting.eased(seconds)
  pen.global_alpha = (1.0 - lift).powi(3)
  pen.translate(0, -9.0 * lift)
  height = 2.6 - 2.2 * Stage.pressing.eased(seconds) + 2.2 * lift
  outline = path_of(Cutter { ..cutter, x: 0, y: 0 }.outline())
  cutter_picture.paint_steel(pen, outline, height, swatch)
}

// The piece goes into the ball as it was cut, and comes out upright.
fn outline_at(cutter: Cutter, seconds: F64) -> List<Point> {
  if seconds < Stage.shaping.start {
    as_cut = Cutter { ..cutter, x: 0, y: 0 }.outline()
    return rolled_up(as_cut, Stage.rolling.eased(seconds), seconds)
  }

  rolled_up(cutter.shape.outline(), 1.0 - Stage.shaping.eased(seconds), seconds)
}

// Moves each point part of the way to its own place around the ball.
fn rolled_up(outline: [Point], part: F64, seconds: F64) -> List<Point> {
  step = tau / F64(outline.size)

  // The places are turned to suit the outline, so that it doesn't twist on the way.
  var pull = vec2(0.0, 0.0)
  for i, point in outline { pull += point.rotate(direction(-F64(i) * step)) }
  first = pull.y.atan2(pull.x)
  List.filled_by(outline.size, i => outline[i].mix(on_ball(first + F64(i) * step, seconds), part))
}

// The ball is squeezed one way and then the other.
fn on_ball(angle: F64, seconds: F64) -> Point {
  squeeze = 0.15 * (seconds * 15.0).sin() * (2.0 * angle + seconds * 2.0).cos()
  bumps = 0.04 * (3.0 * angle - seconds * 9.0).sin()
  direction(angle) * ball_radius * (1.0 + squeeze + bumps)
}

fn direction(angle: F64) -> Point { vec2(angle.cos(), angle.sin()) }
