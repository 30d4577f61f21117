// Turns a slab's square cells into pixels that look like clay.
import vectors { vec3 }
import extra/perlin

import ../rules/clay { Pigment }
import ../rules/grid
import ../rules/slab { Slab }
import ./ink { Ink }

// A number for each cell, which can be read smoothly between their centers.
data Field { values: List<F64> }

// Where one pigment is, and its color. Blending the color's logarithms mixes paint, so a seam
// between yellow and blue has a hair of green in it.
data Layer { cover: Field, plain: Ink, logarithms: Ink }

// How far a pixel is past the center of a cell, along one axis.
data Offset { cell: Int, part: F64 }

// Returns red, green, blue and alpha for each pixel, at `scale` pixels to a cell.
pub fn clay_pixels(slab: Slab, scale: Int) -> List<u8> {
  layers = Pigment.all.filter(it => slab.pigments.has(it)).map(it => layer_of(slab, it))
  light = lighting(layers)
  columns = offsets(grid.width, scale)
  var pixels = List.filled(grid.cell_count * scale * scale * 4, u8(255)), at = 0
  for down in offsets(grid.height, scale) {
    for across in columns {
      color = blend(layers, across, down)
      brightness = light.at(across, down)
      pixels[at] = lit(color.x, brightness)
      pixels[at + 1] = lit(color.y, brightness)
      pixels[at + 2] = lit(color.z, brightness)
      at += 4
    }
  }

  pixels
}

// A pixel takes the pigment that's strongest in the cells around it, which rounds off their
// corners. Where two are nearly tied they're blended, as clay smears a little at a seam.
fn blend(layers: [Layer], across: Offset, down: Offset) -> Ink {
  var sum = vec3(0.0, 0.0, 0.0), total = 0.0
  for layer in layers {
    cover = layer.cover.at(across, down)
    if cover > 0.8 { return layer.plain }
    weight = cover * cover * cover * cover
    sum += layer.logarithms * weight
    total += weight
  }

  (sum / total).map(F64.exp)
}

// `brightness` is 0 where the clay is flat, and positive where it leans toward the lamp.
fn lit(level: F64, brightness: F64) -> u8 { ink.to_byte(level + (level + 90.0) * brightness) }

fn layer_of(slab: Slab, pigment: Pigment) -> Layer {
  cover = Field { values: slab.pigments.map(it => if it == pigment { 1.0 } else { 0.0 }) }
  plain = ink.of(pigment.color)
  Layer { cover: cover.softened().softened(), plain, logarithms: plain.map(F64.ln) }
}

// The slab has shallow dents, and its pigments stand at slightly different heights. The lamp is at
// the top left.
fn lighting(layers: [Layer]) -> Field {
  dents = perlin.Noise { grid_spacing: 30.0, octaves: 4, gain: 0.42 }
  var heights = List.filled_by(grid.cell_count, cell => {
    center = grid.center_of(cell)
    0.15 * dents.sample(center.x, center.y)
  })

  for rank, layer in layers {
    for cell, cover in layer.cover.values { heights[cell] += 0.035 * F64(rank) * cover }
  }

  surface = Field { values: heights }
  Field.of((column, row) => surface.near(column + 1, row + 1) - surface.near(column - 1, row - 1))
}

fn Field.of(value_at: fn(Int, Int) -> F64) -> Field {
  Field { values: List.filled_by(grid.cell_count, i => value_at(i % grid.width, i / grid.width)) }
}

// The value at a cell, or at the nearest one if that's off the slab.
fn Field.near(self, column: Int, row: Int) -> F64 {
  @values[row.clamp(0, grid.height - 1) * grid.width + column.clamp(0, grid.width - 1)]
}

fn Field.softened(self) -> Field {
  rows = Field.of((x, y) => (@near(x - 1, y) + 2.0 * @near(x, y) + @near(x + 1, y)) / 4.0)
  Field.of((x, y) => (rows.near(x, y - 1) + 2.0 * rows.near(x, y) + rows.near(x, y + 1)) / 4.0)
}

fn Field.at(self, across: Offset, down: Offset) -> F64 {
  above = down.cell * grid.width + across.cell
  below = above + grid.width
  top = @values[above] + (@values[above + 1] - @values[above]) * across.part
  bottom = @values[below] + (@values[below + 1] - @values[below]) * across.part
  top + (bottom - top) * down.part
}

fn offsets(cells: Size, scale: Size) -> List<Offset> {
  List.filled_by(cells * scale, pixel => {
    position = ((F64(pixel) + 0.5) / F64(scale) - 0.5).clamp(0.0, F64(cells - 1))
    cell = position.to_int_clamped(0, cells - 2)
    Offset { cell, part: position - F64(cell) }
  })
}
