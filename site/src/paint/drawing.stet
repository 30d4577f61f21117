// What all of the painting shares. Everything is drawn in cells, from the slab's top left corner.
import browser

import ../rules/grid
import ../rules/shapes { Point }

pub type Pen = CanvasRenderingContext2D

pub const pixels_per_cell = 6

// The canvases show this many cells of the mat on each side of the slab.
pub const margin = 8
pub const canvas_width = (grid.width + 2 * margin) * pixels_per_cell
pub const canvas_height = (grid.height + 2 * margin) * pixels_per_cell

pub fn pen_of(canvas: HTMLCanvasElement) -> Pen {
  canvas.get_context("2d") else panic("a canvas has a 2D context")
}

// `origin` is how many cells in from the canvas's top left corner the next drawing starts.
pub fn wipe(pen: Pen, origin: Int = margin) {
  pen.reset()
  pen.scale(pixels_per_cell, pixels_per_cell)
  pen.translate(origin, origin)
  pen.line_join = :round
  pen.line_cap = :round
}

// Waits until a canvas needs painting again. That's when what it shows has changed, or when it has
// come back blank from a reset of the browser's graphics.
pub fn wait_to_repaint(canvas: HTMLCanvasElement, has_changed: later live fn() -> Bool) {
  await race(() => { await until has_changed() }, () => { _ = await canvas.next_contextrestored() })
}

pub fn path_of(outline: [Point]) -> Path2D {
  path = Path2D()
  for point in outline { path.line_to(point.x, point.y) }
  path.close_path()
  path
}

// `pixels` has four bytes for each pixel, which are red, green, blue and alpha.
pub fn image_of(pixels: [u8], width: Int) -> ImageData {
  ImageData(Uint8ClampedArray(pixels), width, pixels.size / 4 / width)
}

// A pen can scale and clip only an image that's on a canvas. Keep the image and not this, since a
// browser wipes every canvas when it resets its graphics.
pub fn canvas_of(image: ImageData) -> OffscreenCanvas {
  canvas = OffscreenCanvas(image.width, image.height)
  pen = canvas.get_context("2d") else panic("a new canvas has a 2D context")
  pen.put_image_data(image, 0, 0)
  canvas
}

// What's drawn next throws a shadow, as if it were this many cells above the table.
pub fn cast_shadow(pen: Pen, height: F64) {
  // A shadow is measured in the canvas's own pixels, however the pen is scaled.
  pixels = height * F64(pixels_per_cell)
  pen.shadow_color = "rgb(10 14 16 / 0.55)"
  pen.shadow_blur = pixels * 2.0
  pen.shadow_offset_x = pixels * 0.4
  pen.shadow_offset_y = pixels
}

// Rounds off an edge of clay, with light on its top left and shade on its bottom right. The pen has
// to be clipped to the clay.
pub fn bevel(pen: Pen, edge: Path2D, width: F64) {
  for (shift, color) in [(0.4, "rgb(255 255 255 / 0.13)"), (-0.4, "rgb(0 0 0 / 0.08)")] {
    for part in [1.0, 0.6, 0.3] {
      pen.save()
      pen.translate(shift * width * part, shift * width * part * 1.3)
      pen.line_width = width * part
      pen.stroke_style = color
      pen.stroke(edge)
      pen.restore()
    }
  }
}
