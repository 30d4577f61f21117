// Paints the cutters that are lying on the slab.
import browser
import colors { Color }
import math { pi, tau }
import vectors { vec2 }

import ../rules/cutter { Cutter }
import ../rules/shapes { Point, Shape }
import ./drawing { Pen, path_of }

const warning_color = "#ff8d80"
const dark_color = "#332e2a"

// `obstacles` has the cutters that this one clashes with, and the holes if it's over any.
pub data Lying { cutter: Cutter, swatch: Color, obstacles: List<Cutter> = [] }

pub data Scene { held: Lying?, resting: List<Lying>, hint: Cutter? }

// Where a cutter is drawn. That trails a little behind where it is, so it glides from cell to cell.
pub data Pose { shape: Shape, center: Point, degrees: F64 }

pub fn Pose.of(cutter: Cutter) -> Pose {
  Pose { shape: cutter.shape, center: cutter.center(), degrees: F64(cutter.turn) }
}

pub fn Pose.toward(self, goal: Pose, milliseconds: F64) -> Pose {
  left = (-milliseconds / 28.0).exp()
  gap = (@center - goal.center) * left
  turn = ((@degrees - goal.degrees + 180.0).floor_mod(360.0) - 180.0) * left
  if @shape != goal.shape or gap.length() + turn.abs() < 0.1 { return goal }
  Pose { shape: @shape, center: goal.center + gap, degrees: goal.degrees + turn }
}

fn Pose.direction(self) -> Point {
  vec2(@degrees.to_radians().cos(), @degrees.to_radians().sin())
}

fn Pose.path(self) -> Path2D {
  direction = @direction()
  path_of(@shape.outline().map(point => point.rotate(direction) + @center))
}

pub fn paint(pen: Pen, scene: Scene, held: Pose?) {
  drawing.wipe(pen)
  for lying in scene.resting { paint_cutter(pen, lying, Pose.of(lying.cutter), 1.2) }
  if scene.held is some(lying) and held is some(pose) {
    if scene.hint is some(place) { paint_hint(pen, Pose.of(place).path()) }
    paint_ring(pen, pose, lying.swatch)
    paint_cutter(pen, lying, pose, 2.6)
    if not lying.obstacles.is_empty() { paint_warning(pen, pose.center) }
  }

  // The signs go on last, so that no other cutter can hide one.
  for lying in scene.resting {
    if not lying.obstacles.is_empty() { paint_warning(pen, lying.cutter.center()) }
  }
}

fn paint_cutter(pen: Pen, lying: Lying, pose: Pose, height: F64) {
  if not lying.obstacles.is_empty() { paint_overlaps(pen, pose, lying.obstacles) }
  paint_steel(pen, pose.path(), height, lying.swatch)
}

// An exclamation mark in a triangle.
fn paint_warning(pen: Pen, center: Point) {
  pen.save()
  pen.translate(center.x, center.y)
  sign = Path2D("M 0 -6 L 6 4 H -6 Z")
  stroke(pen, sign, 2.6, "white")
  stroke(pen, sign, 1.2, dark_color)
  pen.fill_style = dark_color
  pen.fill(sign)
  stroke(pen, Path2D("M 0 -2.4 V 0.2 M 0 2.6 v 0.01"), 1.5, warning_color)
  pen.restore()
}

fn paint_hint(pen: Pen, outline: Path2D) {
  pen.save()
  stroke(pen, outline, 2.0, "rgb(20 20 24 / 0.7)")
  pen.set_line_dash([0.01, 2.2])
  stroke(pen, outline, 1.2, "white")
  pen.restore()
}

fn paint_overlaps(pen: Pen, pose: Pose, obstacles: [Cutter]) {
  pen.save()
  pen.clip(pose.path())
  taken = Path2D()
  for obstacle in obstacles { taken.add_path(Pose.of(obstacle).path()) }
  pen.clip(taken)

  // Plain red would look like more clay, so the overlap is hatched.
  hatching = Path2D()
  for offset in -80..=80 by 3 {
    hatching.move_to(pose.center.x + F64(offset) - 45.0, pose.center.y + 45.0)
    hatching.line_to(pose.center.x + F64(offset) + 45.0, pose.center.y - 45.0)
  }

  stroke(pen, hatching, 1.5, dark_color)
  stroke(pen, hatching, 0.8, warning_color)
  pen.restore()
}

// A cutter is a wall of steel, which is drawn as its outline at one height after another. Its rim
// has its order's color, edged in light and dark so that it shows even on clay of that color.
pub fn paint_steel(pen: Pen, outline: Path2D, height: F64, swatch: Color) {
  pen.save()
  drawing.cast_shadow(pen, height * 0.5)
  stroke(pen, outline, 1.1, "#3d444b")
  pen.shadow_color = "transparent"
  for step in 1..=6 {
    pen.translate(0, -height / 6.0)
    stroke(pen, outline, 0.9, "hsl(210 9% {42 + step * 6}%)")
  }

  stroke(pen, outline, 3.8, dark_color)
  stroke(pen, outline, 2.7, "white")
  stroke(pen, outline, 1.8, "{swatch}")
  pen.restore()
}

fn paint_ring(pen: Pen, pose: Pose, swatch: Color) {
  radius = pose.shape.ring_radius()
  ring = circle(pose.center, radius)
  stroke(pen, ring, 1.2, "rgb(0 0 0 / 0.4)")
  stroke(pen, ring, 0.5, "rgb(255 255 255 / 0.9)")

  // There are two knobs, so that one is in reach even at the slab's edge.
  for side in [1.0, -1.0] {
    paint_knob(pen, pose.center + pose.direction() * radius * side, swatch)
  }
}

// A knob has the order's color, around a curved arrow.
fn paint_knob(pen: Pen, center: Point, swatch: Color) {
  pen.save()
  pen.translate(center.x, center.y)
  knob = circle(vec2(0.0, 0.0), 4.4)
  drawing.cast_shadow(pen, 0.7)
  pen.fill_style = "{swatch}"
  pen.fill(knob)
  pen.shadow_color = "transparent"
  stroke(pen, knob, 0.9, "white")

  arrow = Path2D("M 0.5 -0.9 H 2 V -2.4")
  arrow.move_to(1.9, -0.95)
  arrow.arc(0, 0, 2.1, -0.15 * pi, 0.2 * pi, true)
  (lightness, _, _) = swatch.to_oklab()
  stroke(pen, arrow, 0.65, if lightness > 0.72 { dark_color } else { "white" })
  pen.restore()
}

fn circle(center: Point, radius: F64) -> Path2D {
  path = Path2D()
  path.arc(center.x, center.y, radius, 0, tau)
  path
}

fn stroke(pen: Pen, path: Path2D, width: F64, color: Str) {
  pen.line_width = width
  pen.stroke_style = color
  pen.stroke(path)
}
