import test_tabs { css, wait }

import ../page_tests/helpers { choose, color_on, open_game, solve, start_over }
import ../rules/samples { dealt }

with test_tabs

test "a result counts each hint that was ever taken on its slab, once" {
  set_time_limit(120s)
  tab = open_game("/?slab=4")
  tab.click("Hint: show the recipe")
  tab.click("Hint: show the place")
  wait(200ms)
  dot = dealt(4).order(:star).cutter.outline()[0]
  (x, y) = (dot.x.to_int_clamped(), dot.y.to_int_clamped())
  expect tab.count(css("#guide")) == 1 and color_on(tab, "#cutters", x, y).a > 100
  tab.click("Start over")
  expect tab.has_text(css("dialog[open]"), "Hints are hidden again, but they stay counted.")
  tab.click("Put them all back")
  wait(1s)
  expect tab.count(css("#guide")) == 0 and color_on(tab, "#cutters", x, y).a == 0
  expect tab.is_disabled("Start over")

  tab.reload()
  solve(tab, 4)
  expect tab.texts(css(".summary")) == ["9 of 9 stars, in 3 presses, with 2 hints"]

  tab.click("Close")
  start_over(tab)
  for shape in [Shape.star, :turtle] {
    choose(tab, shape)
    tab.click("Hint: show the recipe")
  }

  solve(tab, 4)
  expect tab.texts(css(".summary")) == ["9 of 9 stars, in 3 presses, with 3 hints"]
  tab.click("Copy result")
  expect (tab.copied() else "").lines()[1] == "9 of 9 stars, in 3 presses, with 3 hints"
}
