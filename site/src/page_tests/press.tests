// Press, Put back and Next order.
import test_tabs { css, wait }

import ../rules/samples { at, dealt }
import ../rules/shapes { Shape }
import ./helpers {
  choose, color_on, cut, held, lay, open_game, point_to, scores, star_worth, status,
}

with test_tabs

test "a perfect cut leaves a hole, earns three stars, and moves on to the next order" {
  tab = open_game()
  wanted = dealt(1).order(:star)
  expect color_on(tab, "#slab", wanted.cutter.x, wanted.cutter.y).a == 255
  cut(tab, wanted.cutter)
  expect color_on(tab, "#slab", wanted.cutter.x, wanted.cutter.y).a == 0
  expect scores(tab) == ["100%"]
  expect tab.name_of(css(".order .stars")) == "3 of 3 stars"
  expect tab.attribute(css(".order .top"), "fill") == "{wanted.color()}ff"
  expect held(tab)?.shape == Shape.moon
}

test "a cutter can't be pressed over a hole, until that piece is put back" {
  tab = open_game()
  cut(tab, at(:star, 120, 80, 0))
  lay(tab, at(:moon, 140, 80, 0))
  expect tab.is_disabled("Press")
  expect status(tab) == "The moon is over a hole. Move it onto uncut clay."
  point_to(tab, 140.0, 80.0)
  tab.double_click(css("#cutters"))
  expect tab.count(css(".order .score")) == 1

  choose(tab, :star)
  tab.click("Put back")
  expect held(tab) == at(:star, 120, 80, 0)
  expect color_on(tab, "#slab", 120, 80).a == 255 and tab.count(css(".order .score")) == 0
  choose(tab, :moon)
  expect tab.is_enabled("Press")
}

test "a piece that's near enough waits to be kept or put back" {
  tab = open_game()
  cut(tab, star_worth(2))
  expect held(tab) is none and tab.is_visible("Put back")
  tab.click("Next order")
  expect held(tab)?.shape == Shape.moon
}

test "a filled card has no Next order while the finishing piece is kneaded" {
  tab = open_game()
  cut(tab, at(:star, 152, 107, 60))
  lay(tab, at(:moon, 160, 33, 30))
  tab.click("Press")
  choose(tab, :star)
  expect tab.is_visible("Kneading…") and tab.texts(css(".tools button")) == ["Put back"]
}

test "Next order shows on a filled card exactly when there's an order to go to, and goes there" {
  set_time_limit(120s)
  (is_hit, delay) = (each(false, true), each(0s, 2700ms))
  tab = open_game()
  cut(tab, dealt(1).order(:star).cutter)
  lay(tab, if is_hit { dealt(1).order(:moon).cutter } else { at(:moon, 45, 40, 0) })
  tab.click("Press")
  choose(tab, :star)
  wait(delay)
  expect tab.is_visible("Kneading…") == (delay == 0s)
  expect tab.is_visible("Next order") == not is_hit
  if not is_hit {
    tab.click("Next order")
    expect tab.has_text(css(".order.chosen"), "moon")
  }
}
