// Sliding and turning cutters with a mouse, a wheel, fingers and the buttons.
import test_tabs { BrowserTab, css, wait }

import ../rules/samples { at }
import ../rules/shapes { Shape }
import ./helpers { choose, color_on, cut, drag, held, open_game, point_to, to_pixels }

with test_tabs

fn touch(tab: BrowserTab, finger: Int, x: F64, y: F64) {
  (across, down) = to_pixels(tab, x, y)
  tab.finger_down(css("#cutters"), across, down, finger: finger)
}

fn slide(tab: BrowserTab, finger: Int, x: F64, y: F64) {
  (across, down) = to_pixels(tab, x, y)
  tab.finger_move(css("#cutters"), across, down, finger: finger)
}

test "a cutter follows a drag without jumping, and comes to a press on open clay" {
  tab = open_game()
  expect held(tab) == at(:star, 120, 80, 0)
  drag(tab, (125.0, 85.0), (65.0, 55.0))
  expect held(tab) == at(:star, 60, 50, 0)
  point_to(tab, 100.0, 100.0)
  expect held(tab) == at(:star, 60, 50, 0)
  drag(tab, (180.0, 100.0), (182.0, 100.0))
  expect held(tab) == at(:star, 182, 100, 0)
}

test "a cutter that's dragged off the slab stops at the edge" {
  tab = open_game()
  drag(tab, (120.0, 80.0), (280.0, 80.0))
  expect held(tab) == at(:star, 120, 80, 0).moved_to(999, 80)
}

test "the ring and the wheel turn a cutter, and it's drawn as it lies" {
  tab = open_game()
  radius = Shape.star.ring_radius()
  drag(tab, (120.0 + radius, 80.0), (120.0, 150.0))
  expect held(tab) == at(:star, 120, 80, 90)
  tab.scroll_by(css("#cutters"), 0.0, -100.0)
  expect held(tab) == at(:star, 120, 80, 84)

  wait(500ms)
  for i, point in at(:star, 120, 80, 84).outline() {
    if i % 5 != 2 { continue }
    (x, y) = ((point.x - 0.5).round().to_int_clamped(), (point.y - 1.5).round().to_int_clamped())
    expect color_on(tab, "#cutters", x, y).a > 200
  }

  expect color_on(tab, "#cutters", 120, 80).a == 0
}

test "the buttons turn the cutter both ways" {
  tab = open_game()
  tab.click("Turn left")
  expect held(tab)?.turn == 345
  tab.click("Turn right")
  tab.click("Turn right")
  expect held(tab)?.turn == 15
}

test "one finger slides a cutter, two twist it, and an interruption lets go" {
  tab = open_game()
  touch(tab, 1, 120.0, 80.0)
  slide(tab, 1, 100.0, 70.0)
  touch(tab, 2, 160.0, 70.0)
  slide(tab, 2, 160.0, 130.0)
  expect held(tab) == at(:star, 100, 70, 45)
  tab.cancel_touch()

  touch(tab, 3, 100.0, 70.0)
  slide(tab, 3, 90.0, 70.0)
  expect held(tab) == at(:star, 90, 70, 45)
}

test "cutters stay where they were left, and a press on one picks it up" {
  tab = open_game()
  drag(tab, (120.0, 80.0), (50.0, 50.0))
  choose(tab, :moon)
  expect held(tab)?.shape == Shape.moon
  drag(tab, (50.0, 50.0), (52.0, 50.0))
  expect held(tab) == at(:star, 52, 50, 0)
  expect tab.has_text(css(".order.chosen"), "star")
}

test "with no cutter in hand, a press on a hole chooses its order" {
  tab = open_game()
  cut(tab, at(:star, 60, 60, 0))
  cut(tab, at(:moon, 180, 100, 0))
  point_to(tab, 60.0, 60.0)
  tab.pointer_down()
  tab.pointer_up()
  tab.click("Put back")
  expect held(tab) == at(:star, 60, 60, 0)
}
