import test_tabs { css, wait }

import ../page_tests/helpers { held, open_game, scores }

with test_tabs

test "leaving a slab while a piece is being kneaded keeps that piece on its own slab" {
  tab = open_game()
  tab.click("Press")
  tab.click("Slabs")
  tab.click(css(".tile", showing: "Sunset"))
  wait(3s)
  expect scores(tab) == [] and tab.count(css("#lump")) == 0 and held(tab) is not none
  tab.back()
  expect scores(tab).size == 1
}
