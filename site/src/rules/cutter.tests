import ./shapes

// A slow second opinion, which adds up the angle that the outline sweeps around a point.
fn is_surrounded(point: Point, outline: [Point]) -> Bool {
  var swept = 0.0
  for i, corner in outline {
    (from, to) = (corner - point, outline[(i + 1) % outline.size] - point)
    swept += from.cross(to).atan2(from.dot(to))
  }

  swept.abs() > 3.0
}

fn cells_of(cutter: Cutter) -> Set<Cell> { cutter.cells() else panic("it's off the slab") }

test "a cutter takes just the cells that its outline surrounds" {
  cutter = Cutter { shape: each(Shape.all), x: 71, y: 90, turn: each(10, 217) }
  (cells, outline) = (cells_of(cutter), cutter.outline())
  for cell in 0..grid.cell_count {
    center = grid.center_of(cell)
    is_near = (center - cutter.center()).length() < 45.0
    expect cells.has(cell) == (is_near and is_surrounded(center, outline))
  }
}

// What `cells` should give, with the slab's size and its rim written out. Every shape fits in a
// circle of radius 45, which the test above would notice if it didn't.
fn second_opinion(cutter: Cutter) -> Set<Cell>? {
  outline = cutter.outline()
  var cells = Set<Cell>()
  for row in cutter.y - 45..cutter.y + 45 {
    for column in cutter.x - 45..cutter.x + 45 {
      if not is_surrounded(vec2(F64(column) + 0.5, F64(row) + 0.5), outline) { continue }
      if not (3 <= column <= 236 and 3 <= row <= 156) { return none }
      cells.add(row * 240 + column)
    }
  }

  cells
}

test "the second opinion agrees at any place and turn, on the slab or off it" (cutter: Cutter) {
  for placed in [cutter, cutter.moved_to(cutter.x, cutter.y)] {
    expect placed.cells() == second_opinion(placed)
  }
}

test "a cutter that creeps over the rim keeps every cell, until the step that takes it off" {
  shape = each(Shape.all)
  (across, down, turn) = each((-1, 0, 0), (1, 0, 133), (0, -1, 270), (0, 1, 41))
  var cutter = Cutter { shape, x: 0, y: 0, turn }.moved_to(120 + across * 200, 80 + down * 200)
  var steps = 0
  while cutter.cells() is some(cells) {
    expect second_opinion(cutter) == cells
    cutter = Cutter { ..cutter, x: cutter.x + across, y: cutter.y + down }
    steps += 1
  }

  expect second_opinion(cutter) is none

  // A cutter can be slid right up to the rim. Only a thin tip can cross it between two centers.
  expect 1 <= steps <= 3
}

fn pattern_of(cutter: Cutter) -> List<Int> {
  cells_of(cutter).keys().map(cell => cell - cutter.y * grid.width - cutter.x)
}

test "at every turn, a cutter takes the same whole piece in each corner as in the middle" {
  shape = each(Shape.all)
  for turn in 0..360 {
    middle = Cutter { shape, x: 120, y: 80, turn }
    pattern = pattern_of(middle)
    expect F64(pattern.size).is_near(shapes.cutter_area, 60.0)
    for (x, y) in [(0, 0), (240, 0), (0, 160), (240, 160)] {
      expect pattern_of(middle.moved_to(x, y)) == pattern
    }
  }
}

test "wherever it's pushed, a cutter stays on the slab and holds a whole piece" (
  cutter: Cutter,
  x: i16,
  y: i16,
  degrees: i16,
) {
  moved = cutter.moved_to(x, y)
  for settled in [moved, moved.turned_to(degrees)] {
    expect F64(cells_of(settled).size).is_near(shapes.cutter_area, 60.0)
    expect settled.contains(settled.center())
  }
}

test "a cutter that hangs over an edge has no cells" {
  (x, y) = each((20, 80), (220, 80), (120, 20), (120, 140))
  expect Cutter { shape: :star, x, y }.cells() is none
}

test "a cutter goes where it's put if there's room, and turns clockwise" {
  star = Cutter { shape: :star, x: 0, y: 0 }.moved_to(100, 70)
  expect star == Cutter { shape: :star, x: 100, y: 70 }
  expect star.contains(vec2(100.0, 42.0)) and not star.contains(vec2(100.0, 98.0))
  expect star.turned_to(90).contains(vec2(128.0, 70.0))
  expect not star.turned_to(90).contains(vec2(72.0, 70.0))
  expect star.turned_to(-15).turn == 345
}

test "a new cutter is set down in the middle, or else clear of the others" {
  star = set_down(:star, [])
  expect star == Cutter { shape: :star, x: 120, y: 80 }
  expect not cells_of(set_down(each(Shape.all), [star])).has_any(cells_of(star))
}

test "every dimple is on its piece" {
  cutter = Cutter { shape: each(Shape.all), x: 0, y: 0 }
  expect cutter.shape.dimples().all(dimple => cutter.contains(dimple))
}
