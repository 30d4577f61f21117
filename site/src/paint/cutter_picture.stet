// Paints the cutters that are lying on the slab.
import browser
import colors { Color }
import math { pi, tau }
import vectors { vec2 }

import ../rules/cutter { Cutter }
import ../rules/shapes { Point, Shape }
import ./drawing { Pen, path_of }

const warning_color = "#ff8d80"

// `holes` is empty unless the cutter that's held is over one of them.
pub data Scene {
  held: Cutter?,
  swatch: Color,
  resting: List<Cutter>,
  holes: List<Cutter>,
  hint: Cutter?,
}

// Where a cutter is drawn. That trails a little behind where it is, so it glides from cell to cell.
pub data Pose { shape: Shape, center: Point, degrees: F64 }

pub fn Pose.of(cutter: Cutter) -> Pose {
  Pose { shape: cutter.shape, center: cutter.center(), degrees: F64(cutter.turn) }
}

pub fn Pose.toward(self, goal: Pose, milliseconds: F64) -> Pose {
  left = (-milliseconds / 28.0).exp()
  gap = (@center - goal.center) * left
  turn = ((@degrees - goal.degrees + 180.0).floor_mod(360.0) - 180.0) * left
  if @shape != goal.shape or gap.length() + turn.abs() < 0.1 { return goal }
  Pose { shape: @shape, center: goal.center + gap, degrees: goal.degrees + turn }
}

fn Pose.direction(self) -> Point {
  vec2(@degrees.to_radians().cos(), @degrees.to_radians().sin())
}

fn Pose.path(self) -> Path2D {
  direction = @direction()
  path_of(@shape.outline().map(point => point.rotate(direction) + @center))
}

pub fn paint(pen: Pen, scene: Scene, held: Pose?) {
  drawing.start_over(pen)
  for cutter in scene.resting { paint_steel(pen, Pose.of(cutter).path(), 1.2, "#aeb6bd") }
  pose = held else return
  if scene.hint is some(place) { paint_hint(pen, Pose.of(place).path()) }
  paint_ring(pen, pose, scene.swatch)
  paint_overlaps(pen, pose, scene.holes)
  paint_steel(pen, pose.path(), 2.6, if scene.holes.is_empty() { "white" } else { warning_color })
}

fn paint_hint(pen: Pen, outline: Path2D) {
  pen.save()
  stroke(pen, outline, 2.0, "rgb(20 20 24 / 0.7)")
  pen.set_line_dash([0.01, 2.2])
  stroke(pen, outline, 1.2, "white")
  pen.restore()
}

fn paint_overlaps(pen: Pen, pose: Pose, holes: [Cutter]) {
  pen.save()
  pen.clip(pose.path())
  openings = Path2D()
  for hole in holes { openings.add_path(Pose.of(hole).path()) }
  pen.clip(openings)

  // Plain red would look like more clay, so the overlap is hatched.
  hatching = Path2D()
  for offset in -80..=80 by 3 {
    hatching.move_to(pose.center.x + F64(offset) - 45.0, pose.center.y + 45.0)
    hatching.line_to(pose.center.x + F64(offset) + 45.0, pose.center.y - 45.0)
  }

  stroke(pen, hatching, 1.0, warning_color)
  pen.restore()
}

// A cutter is a wall of steel, which is drawn as its outline at one height after another.
pub fn paint_steel(pen: Pen, outline: Path2D, height: F64, rim_color: Str) {
  pen.save()
  drawing.cast_shadow(pen, height * 0.5)
  stroke(pen, outline, 1.1, "#3d444b")
  pen.shadow_color = "transparent"
  for step in 1..=6 {
    pen.translate(0, -height / 6.0)
    stroke(pen, outline, 0.9, "hsl(210 9% {42 + step * 6}%)")
  }

  stroke(pen, outline, 1.9, "#4a525a")
  stroke(pen, outline, 1.3, rim_color)
  pen.restore()
}

fn paint_ring(pen: Pen, pose: Pose, swatch: Color) {
  radius = pose.shape.ring_radius()
  ring = circle(pose.center, radius)
  stroke(pen, ring, 1.2, "rgb(0 0 0 / 0.4)")
  stroke(pen, ring, 0.5, "rgb(255 255 255 / 0.9)")

  // There are two knobs, so that one is in reach even at the slab's edge.
  for side in [1.0, -1.0] {
    paint_knob(pen, pose.center + pose.direction() * radius * side, swatch)
  }
}

// A knob has the order's color, around a curved arrow.
fn paint_knob(pen: Pen, center: Point, swatch: Color) {
  pen.save()
  pen.translate(center.x, center.y)
  knob = circle(vec2(0.0, 0.0), 4.4)
  drawing.cast_shadow(pen, 0.7)
  pen.fill_style = "{swatch}"
  pen.fill(knob)
  pen.shadow_color = "transparent"
  stroke(pen, knob, 0.9, "white")

  arrow = Path2D("M 0.5 -0.9 H 2 V -2.4")
  arrow.move_to(1.9, -0.95)
  arrow.arc(0, 0, 2.1, -0.15 * pi, 0.2 * pi, true)
  (lightness, _, _) = swatch.to_oklab()
  stroke(pen, arrow, 0.65, if lightness > 0.72 { "#332e2a" } else { "white" })
  pen.restore()
}

fn circle(center: Point, radius: F64) -> Path2D {
  path = Path2D()
  path.arc(center.x, center.y, radius, 0, tau)
  path
}

fn stroke(pen: Pen, path: Path2D, width: F64, color: Str) {
  pen.line_width = width
  pen.stroke_style = color
  pen.stroke(path)
}
