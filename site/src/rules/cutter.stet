// A cutter lying on the slab, and the cells that are inside it.
import json { Json }
import vectors { vec2 }

import ./grid { Cell }
import ./shapes { Point, Shape }

pub type Column = Int where 0 <= it <= grid.width
pub type Row = Int where 0 <= it <= grid.height
pub type Degrees = Int where 0 <= it < 360

// `turn` is clockwise.
pub data Cutter { shape: Shape, x: Column, y: Row, turn: Degrees = 0 }
Cutter is Json

pub fn Cutter.center(self) -> Point { vec2(F64(@x), F64(@y)) }

pub fn Cutter.outline(self) -> List<Point> {
  radians = F64(@turn).to_radians()
  direction = vec2(radians.cos(), radians.sin())
  @shape.outline().map(point => point.rotate(direction) + @center())
}

pub fn Cutter.contains(self, point: Point) -> Bool {
  is_inside(point.x, crossings(@outline(), point.y))
}

// The cells whose centers are inside the cutter, or none if it hangs over the slab's edge.
pub fn Cutter.cells(self) -> Set<Cell>? {
  claim if result is some(found) {
    every cell in found { grid.is_inside_rim(cell) }
  }

  outline = @outline()
  box = bounds(outline)
  var cells = Set<Cell>()
  for row in box.top..box.bottom {
    edges = crossings(outline, F64(row) + 0.5)
    for column in box.left..box.right {
      if not is_inside(F64(column) + 0.5, edges) { continue }
      if not grid.is_usable(column, row) { return none }
      cells.add(row * grid.width + column)
    }
  }

  cells
}

// The cutter slides as near to this point as the slab's edges allow.
pub fn Cutter.moved_to(self, x: Int, y: Int) -> Cutter {
  reach = bounds(Cutter { ..self, x: 0, y: 0 }.outline())
  Cutter {
    ..self,
    x: x.clamp(grid.rim - reach.left, grid.width - grid.rim - reach.right),
    y: y.clamp(grid.rim - reach.top, grid.height - grid.rim - reach.bottom),
  }
}

// If turning would swing the cutter over an edge, it's nudged back on.
pub fn Cutter.turned_to(self, degrees: Int) -> Cutter {
  Cutter { ..self, turn: degrees.floor_mod(360) }.moved_to(@x, @y)
}

// Finds somewhere to set down a new cutter, near the middle but clear of the others.
pub fn set_down(shape: Shape, others: [Cutter]) -> Cutter {
  middle = Cutter { shape, x: grid.width / 2, y: grid.height / 2 }
  places = List.filled_by(9 * 7, i => middle.moved_to(40 + i % 9 * 20, 20 + i / 9 * 20))
  best = places.max_by(place => {
    room = others.map(other => place.distance_to(other)).min() else 0.0
    min(room, 76.0) - 0.1 * place.distance_to(middle)
  })

  best else middle
}

fn Cutter.distance_to(self, other: Cutter) -> F64 { (@center() - other.center()).length() }

// Where a horizontal line meets an outline.
fn crossings(outline: [Point], y: F64) -> List<F64> {
  var xs = List<F64>()
  for i, from in outline {
    to = outline[(i + 1) % outline.size]
    if (from.y <= y) != (to.y <= y) {
      xs.push(from.x + (to.x - from.x) * (y - from.y) / (to.y - from.y))
    }
  }

  xs
}

fn is_inside(x: F64, edges: [F64]) -> Bool { edges.count(edge => edge < x) % 2 == 1 }

data Bounds { left: Int, top: Int, right: Int, bottom: Int }

// The smallest box of whole cells that holds an outline.
fn bounds(outline: [Point]) -> Bounds {
  var least = outline[0], most = outline[0]
  for point in outline {
    least = least.min(point)
    most = most.max(point)
  }

  Bounds {
    left: least.x.floor().to_int_clamped(),
    top: least.y.floor().to_int_clamped(),
    right: most.x.ceil().to_int_clamped(),
    bottom: most.y.ceil().to_int_clamped(),
  }
}
