import test_tabs

import ../helpers { color_on, dealt, open_game, to_color }
import ../rules/clay { Pigment }
import ../rules/grid
import ../rules/judging
import ../rules/slab { Slab }

with test_tabs

// The pigment at a place, unless that's near a seam, where two are smeared together.
fn plain_pigment(slab: Slab, x: Int, y: Int) -> Pigment? {
  pigment = slab.pigments[y * grid.width + x]
  for row in y - 1..=y + 1 {
    for column in x - 1..=x + 1 {
      if slab.pigments[row * grid.width + column] != pigment { return none }
    }
  }

  pigment
}

test "the picture shows each cell's own pigment" {
  tab = open_game()
  slab = dealt(1).board.slab
  var compared = 0
  for y in 10..grid.height by 28 {
    for x in 10..grid.width by 22 {
      pigment = plain_pigment(slab, x, y) else continue
      seen = to_color(color_on(tab, "#slab", x, y))
      expect Pigment.all.min_by(it => judging.difference(it.color, seen)) == pigment
      compared += 1
    }
  }

  expect compared > 30
}
