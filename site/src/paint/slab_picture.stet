// Paints the slab, with a hole wherever a piece has been cut.
import browser
import math { tau }
import random
import vectors { vec2 }

import ../rules/cutter { Cutter }
import ../rules/grid
import ../rules/shapes { Point }
import ../rules/slab { Slab }
import ./drawing { Pen, path_of }
import ./texture

// How thick the slab looks, in cells.
const thickness = 2.2

// This takes a while, so it's done once for each slab.
pub fn clay_image(slab: Slab) -> ImageData {
  scale = drawing.pixels_per_cell
  drawing.image_of(texture.clay_pixels(slab, scale), grid.width * scale)
}

pub fn paint(pen: Pen, image: ImageData, cuts: [Cutter]) {
  drawing.wipe(pen)
  clay = drawing.canvas_of(image)
  surface = path_of(slab_edge())
  for cut in cuts { surface.add_path(path_of(cut.outline())) }

  paint_sides(pen, clay, surface)
  pen.clip(surface, :evenodd)
  pen.draw_image(clay, 0, 0, grid.width, grid.height)
  paint_thumbprints(pen)
  drawing.bevel(pen, surface, 1.0)
}

// The sides are the top again, a little lower and in shadow. They also show inside each hole.
fn paint_sides(pen: Pen, clay: OffscreenCanvas, surface: Path2D) {
  pen.save()
  pen.translate(0, thickness)
  drawing.cast_shadow(pen, 1.2)
  pen.fill(surface, :evenodd)
  pen.shadow_color = "transparent"
  pen.clip(surface, :evenodd)
  pen.global_alpha = 0.58
  pen.draw_image(clay, 0, 0, grid.width, grid.height)
  pen.restore()
}

fn paint_thumbprints(pen: Pen) {
  var rng = random.new(4)
  pen.line_width = 0.24
  for _ in 0..9 {
    (x, y, tilt) = (rng.below(grid.width), rng.below(grid.height), rng.float() * tau)
    for ridge in 1..=9 {
      (radius, start) = (F64(ridge) * 0.85, rng.float() * tau)
      for (drop, color) in [(0.0, "rgb(0 0 0 / 0.055)"), (0.3, "rgb(255 255 255 / 0.08)")] {
        pen.stroke_style = color
        pen.begin_path()
        pen.ellipse(F64(x), F64(y) + drop, radius * 1.35, radius, tilt, start, start + 4.8)
        pen.stroke()
      }
    }
  }
}

// A rounded rectangle that wavers, as if it had been rolled by hand. It only cuts into the rim,
// where no cutter can go.
pub fn slab_edge() -> List<Point> {
  half = vec2(F64(grid.width), F64(grid.height)) / 2.0
  List.filled_by(400, step => {
    angle = F64(step) * tau / 400.0
    waver = 0.8 + 0.45 * (angle * 7.0).sin() + 0.3 * (angle * 17.0 + 1.0).sin()
    (x, y) = (angle.cos(), angle.sin())

    // This is a superellipse, which gets squarer as its power rises.
    reach = (x.abs().pow(44.0) + y.abs().pow(44.0)).pow(-1.0 / 44.0)
    half + vec2(x * (half.x - waver), y * (half.y - waver)) * reach
  })
}
