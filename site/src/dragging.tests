import test_tabs { css, wait }

import ./page_tests/helpers { choose, held, lay, open_game, picked, point_to, scores }
import ./rules/samples { at }

with test_tabs

test "a drag goes on past the last of Press all's pieces, and P presses that cutter" {
  set_time_limit(120s)
  tab = open_game("/?slab=8")
  lay(tab, at(:star, 36, 67, 180))
  lay(tab, at(:fish, 162, 49, 60))
  tab.click("Press all")
  choose(tab, :elephant)
  expect held(tab) == at(:elephant, 120, 120, 0)
  point_to(tab, 120.0, 120.0)
  tab.pointer_down()
  point_to(tab, 140.0, 120.0)
  expect scores(tab) == []
  wait(4s)
  expect scores(tab) == ["100%", "100%"]
  point_to(tab, 170.0, 120.0)
  tab.pointer_up()
  expect held(tab) == at(:elephant, 170, 120, 0)
  expect picked(tab).ends_with("elephant")
  expect tab.count(css(".order:nth-child(3) .contents, .order:nth-child(3) .marks")) == 0

  tab.press("p")
  wait(3s)
  expect scores(tab) == ["100%", "100%", "59%"]
}
