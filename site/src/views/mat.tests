import test_tabs { wait }

import ../helpers { choose, color_on, dealt, nearest_pigment, open_game, plain_pigment }
import ../rules/grid

with test_tabs

test "the picture shows each cell's own pigment" {
  number = each(1, 11)
  tab = open_game("/?slab={number}")
  slab = dealt(number).board.slab
  var compared = 0
  for y in 10..grid.height by 20 {
    for x in 10..grid.width by 22 {
      pigment = plain_pigment(slab, x, y) else continue
      expect nearest_pigment(color_on(tab, "#slab", x, y)) == pigment
      compared += 1
    }
  }

  expect compared > 30
}

test "a cutter that's put down is still drawn, but without its ring" {
  tab = open_game()
  star_tip = (120, 45)
  knob = (162, 80)
  expect color_on(tab, "#cutters", knob.0, knob.1).a == 255
  choose(tab, :moon)
  wait(500ms)
  expect color_on(tab, "#cutters", star_tip.0, star_tip.1).a > 200
  expect color_on(tab, "#cutters", knob.0, knob.1).a == 0
}
