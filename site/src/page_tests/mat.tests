// The pictures of the slab and of the cutters on it.
import test_tabs { css, wait }

import ../rules/grid
import ../rules/samples { dealt }
import ./helpers {
  choose, color_on, lay, nearest_pigment, open_game, plain_pigment, to_color, to_pixels,
}

with test_tabs

test "the picture shows each cell's own pigment" {
  number = each(1, 11)
  tab = open_game("/?slab={number}")
  slab = dealt(number).board.slab
  var compared = 0
  for y in 10..grid.height by 20 {
    for x in 10..grid.width by 22 {
      pigment = plain_pigment(slab, x, y) else continue
      expect nearest_pigment(color_on(tab, "#slab", x, y)) == pigment
      compared += 1
    }
  }

  expect compared > 30
}

test "a cutter that's put down is still drawn, but without its ring" {
  tab = open_game()
  star_tip = (120, 45)
  knob = (162, 80)
  expect color_on(tab, "#cutters", knob.0, knob.1).a == 255
  choose(tab, :moon)
  wait(500ms)
  expect color_on(tab, "#cutters", star_tip.0, star_tip.1).a > 200
  expect color_on(tab, "#cutters", knob.0, knob.1).a == 0
}

test "each cutter's rim has its own card's color, between a light edge and a dark one" {
  set_time_limit(120s)
  tab = open_game("/?slab=8")
  laid = dealt(8).model.cuts()
  for cutter in laid { lay(tab, cutter) }
  wait(500ms)
  for i, cutter in laid {
    // The one in hand stands higher. This goes up from the middle of the rim's topmost point.
    top = cutter.outline().min_by(point => point.y) else panic("it has an outline")
    rim = top.y - if i == laid.size - 1 { 2.6 } else { 1.2 }
    upward = List.filled_by(12, step => {
      (across, down) = to_pixels(tab, top.x, rim - F64(step) / 6.0)
      tab.color_at(css("#cutters"), across, down)
    })

    expect to_color(upward[0]) == dealt(8).order(cutter.shape).color()
    expect upward.any(it => it.r > 240 and it.g > 240 and it.b > 240)
    expect upward.any(it => it.a > 240 and it.r < 70 and it.g < 70 and it.b < 70)
  }
}
