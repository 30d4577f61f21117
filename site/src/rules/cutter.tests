import ./shapes

// A slow second opinion, which adds up the angle that the outline sweeps around a point.
fn is_surrounded(point: Point, outline: [Point]) -> Bool {
  var swept = 0.0
  for i, corner in outline {
    (from, to) = (corner - point, outline[(i + 1) % outline.size] - point)
    swept += from.cross(to).atan2(from.dot(to))
  }

  swept.abs() > 3.0
}

fn cells_of(cutter: Cutter) -> Set<Cell> { cutter.cells() else panic("it's off the slab") }

test "a cutter takes just the cells that its outline surrounds" {
  cutter = Cutter { shape: each(Shape.all), x: 71, y: 90, turn: each(10, 217) }
  (cells, outline) = (cells_of(cutter), cutter.outline())
  for cell in 0..grid.cell_count {
    center = grid.center_of(cell)
    is_near = (center - cutter.center()).length() < 45.0
    expect cells.has(cell) == (is_near and is_surrounded(center, outline))
  }
}

test "wherever it's pushed, a cutter stays on the slab and holds a whole piece" (
  cutter: Cutter,
  x: i16,
  y: i16,
  degrees: i16,
) {
  moved = cutter.moved_to(x, y)
  for settled in [moved, moved.turned_to(degrees)] {
    expect F64(cells_of(settled).size).is_near(shapes.cutter_area, 60.0)
    expect settled.contains(settled.center())
  }
}

test "a cutter that hangs over an edge has no cells" {
  (x, y) = each((20, 80), (220, 80), (120, 20), (120, 140))
  expect Cutter { shape: :star, x, y }.cells() is none
}

test "a cutter goes where it's put if there's room, and turns clockwise" {
  star = Cutter { shape: :star, x: 0, y: 0 }.moved_to(100, 70)
  expect star == Cutter { shape: :star, x: 100, y: 70 }
  expect star.contains(vec2(100.0, 42.0)) and not star.contains(vec2(100.0, 98.0))
  expect star.turned_to(90).contains(vec2(128.0, 70.0))
  expect not star.turned_to(90).contains(vec2(72.0, 70.0))
  expect star.turned_to(-15).turn == 345
}

test "a new cutter is set down in the middle, or else clear of the others" {
  star = set_down(:star, [])
  expect star == Cutter { shape: :star, x: 120, y: 80 }
  expect not cells_of(set_down(each(Shape.all), [star])).has_any(cells_of(star))
}

test "every dimple is on its piece" {
  cutter = Cutter { shape: each(Shape.all), x: 0, y: 0 }
  expect cutter.shape.dimples().all(dimple => cutter.contains(dimple))
}
