import test_tabs { BrowserTab, css, wait }

import ./page_tests/helpers {
  choose, color_on, cut, drag, held, lay, open_game, picked, point_to, scores, to_pixels,
}
import ./rules/samples { at }

with test_tabs

fn touch(tab: BrowserTab, finger: Int, x: F64, y: F64) {
  (across, down) = to_pixels(tab, x, y)
  tab.finger_down(css("#cutters"), across, down, finger: finger)
}

fn slide(tab: BrowserTab, finger: Int, x: F64, y: F64) {
  (across, down) = to_pixels(tab, x, y)
  tab.finger_move(css("#cutters"), across, down, finger: finger)
}

test "a cutter follows a drag without jumping, and comes to a press on open clay" {
  tab = open_game()
  expect held(tab) == at(:star, 120, 80, 0)
  drag(tab, (125.0, 85.0), (65.0, 55.0))
  expect held(tab) == at(:star, 60, 50, 0)
  point_to(tab, 100.0, 100.0)
  expect held(tab) == at(:star, 60, 50, 0)
  drag(tab, (180.0, 100.0), (182.0, 100.0))
  expect held(tab) == at(:star, 182, 100, 0)
}

test "a cutter that's dragged off the slab stops at the edge" {
  tab = open_game()
  drag(tab, (120.0, 80.0), (280.0, 80.0))
  expect held(tab) == at(:star, 120, 80, 0).moved_to(999, 80)
}

test "the ring and the wheel turn a cutter, and it's drawn as it lies" {
  tab = open_game()
  radius = Shape.star.ring_radius()
  drag(tab, (120.0 + radius, 80.0), (120.0, 150.0))
  expect held(tab) == at(:star, 120, 80, 90)
  tab.scroll_by(css("#cutters"), 0.0, -100.0)
  expect held(tab) == at(:star, 120, 80, 84)

  wait(500ms)
  for i, point in at(:star, 120, 80, 84).outline() {
    if i % 5 == 2 {
      expect color_on(tab, "#cutters", rounded(point.x - 0.5), rounded(point.y - 1.5)).a > 200
    }
  }

  expect color_on(tab, "#cutters", 120, 80).a == 0
}

test "one finger slides a cutter, two twist it, and an interruption lets go" {
  tab = open_game()
  touch(tab, 1, 120.0, 80.0)
  slide(tab, 1, 100.0, 70.0)
  touch(tab, 2, 160.0, 70.0)
  slide(tab, 2, 160.0, 130.0)
  expect held(tab) == at(:star, 100, 70, 45)
  tab.cancel_touch()

  touch(tab, 3, 100.0, 70.0)
  slide(tab, 3, 90.0, 70.0)
  expect held(tab) == at(:star, 90, 70, 45)
}

test "cutters stay where they were left, and a press on one picks it up" {
  tab = open_game()
  drag(tab, (120.0, 80.0), (50.0, 50.0))
  choose(tab, :moon)
  expect held(tab)?.shape == Shape.moon
  drag(tab, (50.0, 50.0), (52.0, 50.0))
  expect held(tab) == at(:star, 52, 50, 0)
  expect tab.has_text(css(".order.chosen"), "star")
}

test "with no cutter in hand, a press on a hole chooses its order" {
  tab = open_game()
  cut(tab, at(:star, 60, 60, 0))
  cut(tab, at(:moon, 180, 100, 0))
  point_to(tab, 60.0, 60.0)
  tab.pointer_down()
  tab.pointer_up()
  tab.click("Put back")
  expect held(tab) == at(:star, 60, 60, 0)
}

test "a double click on the mat presses, even soon after a dialog" {
  set_time_limit(120s)
  tab = open_game()
  tab.click("How to play")
  tab.click("Close")
  wait(700ms)
  point_to(tab, 60.0, 60.0)
  tab.double_click(css("#cutters"))
  wait(3s)
  tab.click("Put back")
  expect held(tab) == at(:star, 60, 60, 0)
}

// What may happen while the button is held, and whether that slides or turns the cutter.
table Hold      | moves_the_cutter: Bool {
  nothing       | false
  tremble       | false
  nudge         | true
  drag_and_undo | true
  wheel         | true
  arrow_key     | true
  turning_key   | true
}

fn Hold.click_at(self, tab: BrowserTab, x: F64, y: F64) {
  point_to(tab, x, y)
  tab.pointer_down()
  match self {
    :nothing => {}
    :tremble => point_to(tab, x + 0.3, y)
    :nudge => point_to(tab, x, y + 1.0)
    :drag_and_undo => for down in [20.0, 0.0] { point_to(tab, x, y + down) }
    :wheel => tab.scroll_by(css("#cutters"), 0.0, 100.0)
    :arrow_key => tab.press("left")
    :turning_key => tab.press("e")
  }

  tab.pointer_up()
}

test "a double click presses exactly when the cutter lies still while each click is held" {
  set_time_limit(120s)
  hold = each(Hold.all)
  tab = open_game("/?slab=8")
  tab.set_reduced_motion(true)

  // The clicks are on the cutter, on its ring and on bare clay.
  for x in [60.0, 60.0 + Shape.star.ring_radius(), 180.0] {
    for clicks in [[hold, :nothing], [Hold.nothing, hold]] {
      lay(tab, at(:star, 60, 80, 0))
      for click in clicks { click.click_at(tab, x, 80.0) }
      tab.fire_event(css("#cutters"), "dblclick")
      expect scores(tab).size == if hold.moves_the_cutter { 0 } else { 1 }
      choose(tab, :star)
      tab.press("u")
    }
  }
}

test "a drag goes on past the last of Press all's pieces, and P presses that cutter" {
  set_time_limit(120s)
  tab = open_game("/?slab=8")
  lay(tab, at(:star, 36, 67, 180))
  lay(tab, at(:fish, 162, 49, 60))
  tab.click("Press all")
  choose(tab, :elephant)
  expect held(tab) == at(:elephant, 120, 120, 0)
  point_to(tab, 120.0, 120.0)
  tab.pointer_down()
  point_to(tab, 140.0, 120.0)
  expect scores(tab) == []
  wait(4s)
  expect scores(tab) == ["100%", "100%"]
  point_to(tab, 170.0, 120.0)
  tab.pointer_up()
  expect held(tab) == at(:elephant, 170, 120, 0)
  expect picked(tab).ends_with("elephant")
  expect tab.count(css(".order:nth-child(3) .contents, .order:nth-child(3) .marks")) == 0

  tab.press("p")
  wait(3s)
  expect scores(tab) == ["100%", "100%", "59%"]
}
