// A cutter lying on the slab, and the cells that are inside it.
import json { Json }
import vectors { vec2 }

import ./grid { Cell }
import ./shapes { Point, Shape }

pub type Column = Int where 0 <= it <= grid.width
pub type Row = Int where 0 <= it <= grid.height
pub type Degrees = Int where 0 <= it < 360

// `turn` is clockwise.
pub data Cutter { shape: Shape, x: Column, y: Row, turn: Degrees = 0 }
Cutter is Json

pub fn Cutter.center(self) -> Point { vec2(F64(@x), F64(@y)) }

pub fn Cutter.outline(self) -> List<Point> {
  radians = F64(@turn).to_radians()
  direction = vec2(radians.cos(), radians.sin())
  @shape.outline().map(point => point.rotate(direction) + @center())
}

pub fn Cutter.contains(self, point: Point) -> Bool {
  is_inside(point.x, crossings(@outline(), point.y))
}

// A column or a row of a grid that goes on past the slab's edges, further than any cutter reaches.
type Line = Int where -1000 <= it <= 1000

spec fn surrounds(outline: [Point], column: Line, row: Line) -> Bool {
  is_inside(F64(column) + 0.5, crossings(outline, F64(row) + 0.5))
}

spec fn Cutter.hangs_over_the_edge(self) -> Bool {
  any column: Line {
    any row: Line {
      surrounds(@outline(), column, row) and not grid.is_usable(column, row)
    }
  }
}

// The cells whose centers are inside the cutter, or none if it hangs over the slab's edge.
pub fn Cutter.cells(self) -> Set<Cell>? {
  claim (result is none) == @hangs_over_the_edge()
  claim if result is some(found) {
    every cell: Cell { found.has(cell) == @contains(grid.center_of(cell)) }
  }

  claim if result is some(found) {
    every cell in found { grid.is_inside_rim(cell) }
  }

  outline = @outline()
  box = bounds(outline)
  prove every x: Line {
    every y: Line {
      if surrounds(outline, x, y) { box.has(x, y) }
    }
  } by {
    nothing_outside_is_surrounded(outline, box, x, y)
  }

  var cells = Set<Cell>()
  for row in box.top..box.bottom {
    invariant every cell: Cell {
      cells.has(cell)
        == (cell / grid.width < row and surrounds(outline, cell % grid.width, cell / grid.width))
    }

    invariant every x: Line {
      every y: Line {
        if y < row and surrounds(outline, x, y) { grid.is_usable(x, y) }
      }
    }

    edges = crossings(outline, F64(row) + 0.5)
    for column in box.left..box.right {
      invariant every cell: Cell {
        cells.has(cell)
          == ((cell / grid.width < row or (cell / grid.width == row and cell % grid.width < column))
            and surrounds(outline, cell % grid.width, cell / grid.width))
      }

      invariant every x: Line {
        if x < column and surrounds(outline, x, row) { grid.is_usable(x, row) }
      }

      if not is_inside(F64(column) + 0.5, edges) { continue }
      if not grid.is_usable(column, row) { return none }
      cells.add(row * grid.width + column)
    }
  }

  cells
}

pub spec fn share_a_cell(first: Cutter, second: Cutter) -> Bool {
  opaque
  any cell: Cell {
    first.contains(grid.center_of(cell)) and second.contains(grid.center_of(cell))
  }
}

// The cutter slides as near to this point as the slab's edges allow.
pub fn Cutter.moved_to(self, x: Int, y: Int) -> Cutter {
  reach = bounds(Cutter { ..self, x: 0, y: 0 }.outline())
  Cutter {
    ..self,
    x: x.clamp(grid.rim - reach.left, grid.width - grid.rim - reach.right),
    y: y.clamp(grid.rim - reach.top, grid.height - grid.rim - reach.bottom),
  }
}

// If turning would swing the cutter over an edge, it's nudged back on.
pub fn Cutter.turned_to(self, degrees: Int) -> Cutter {
  Cutter { ..self, turn: degrees.floor_mod(360) }.moved_to(@x, @y)
}

// Finds somewhere to set down a new cutter, near the middle but clear of the others.
pub fn set_down(shape: Shape, others: [Cutter]) -> Cutter {
  middle = Cutter { shape, x: grid.width / 2, y: grid.height / 2 }
  places = List.filled_by(9 * 7, i => middle.moved_to(40 + i % 9 * 20, 20 + i / 9 * 20))
  best = places.max_by(place => {
    room = others.map(other => place.distance_to(other)).min() else 0.0
    min(room, 76.0) - 0.1 * place.distance_to(middle)
  })

  best else middle
}

fn Cutter.distance_to(self, other: Cutter) -> F64 { (@center() - other.center()).length() }

// Where a horizontal line meets an outline.
fn crossings(outline: [Point], y: F64) -> List<F64> {
  claim result.size % 2 == 0
  claim if every point in outline { point.y <= y } { result.is_empty() }
  claim if every point in outline { point.y > y } { result.is_empty() }
  claim every limit: F64 {
    if every point in outline { point.x < limit } {
      every x in result { x < limit }
    }
  }

  claim every limit: F64 {
    if every point in outline { point.x > limit } {
      every x in result { x > limit }
    }
  }

  var xs = List<F64>()
  for i, from in outline {
    invariant outline.is_empty()
      or (xs.size % 2 == 0) == ((outline[0].y <= y) == (outline[i % outline.size].y <= y))

    to = outline[(i + 1) % outline.size]
    if (from.y <= y) != (to.y <= y) {
      x = from.x + (to.x - from.x) * (y - from.y) / (to.y - from.y)

      // Rounding mustn't carry a crossing past the ends of its edge.
      xs.push(x.max_ignoring_nan(min(from.x, to.x)).min_ignoring_nan(max(from.x, to.x)))
    }
  }

  xs
}

fn is_inside(x: F64, edges: [F64]) -> Bool { edges.count(edge => edge < x) % 2 == 1 }

data Bounds { left: Line, top: Line, right: Line, bottom: Line }

spec fn Bounds.has(self, column: Int, row: Int) -> Bool {
  @left <= column < @right and @top <= row < @bottom
}

spec fn Bounds.holds(self, point: Point) -> Bool {
  F64(@left) <= point.x <= F64(@right) and F64(@top) <= point.y <= F64(@bottom)
}

// The smallest box of whole cells that holds an outline.
fn bounds(outline: [Point]) -> Bounds {
  require outline.all(point => point.x.abs() <= 999.0 and point.y.abs() <= 999.0)
  claim every point in outline { result.holds(point) }

  var least = outline[0], most = outline[0]
  for i, point in outline {
    invariant least.x.abs() <= 999.0 and least.y.abs() <= 999.0
    invariant most.x.abs() <= 999.0 and most.y.abs() <= 999.0
    invariant every seen in outline[..i] {
      least.x <= seen.x <= most.x and least.y <= seen.y <= most.y
    }

    least = least.min(point)
    most = most.max(point)
  }

  Bounds {
    left: least.x.floor().to_int_clamped(),
    top: least.y.floor().to_int_clamped(),
    right: most.x.ceil().to_int_clamped(),
    bottom: most.y.ceil().to_int_clamped(),
  }
}

// Above and below its box, a line misses an outline. To the left it hasn't met it yet, and to the
// right it has come out as often as it went in.
proof fn nothing_outside_is_surrounded(outline: [Point], box: Bounds, column: Line, row: Line) {
  require every point in outline { box.holds(point) }
  claim if surrounds(outline, column, row) { box.has(column, row) }

  (x, y) = (F64(column) + 0.5, F64(row) + 0.5)
  edges = crossings(outline, y)
  if row < box.top {
    prove y < F64(box.top)
  } else if row >= box.bottom {
    prove y > F64(box.bottom)
  } else if column < box.left {
    prove x < F64(box.left)
    prove every edge in edges { edge > x }
  } else if column >= box.right {
    prove x > F64(box.right)
    prove every edge in edges { edge < x }  // There's an even number of them.
  }
}
