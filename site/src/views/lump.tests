import test_tabs { css, wait }

import ../helpers { choose, dealt, held, lay, open_game, scores, status, to_color }

with test_tabs

test "a piece is kneaded to one shade before its card shows the result" {
  tab = open_game()
  wanted = dealt(1).order(:star)
  lay(tab, wanted.cutter)
  tab.click("Press")
  wait(2100ms)
  expect status(tab) == "Kneading the star…" and tab.count(css(".order .score")) == 0
  middle = tab.bounding_box(css("#lump")).width / 2.0
  expect to_color(tab.color_at(css("#lump"), middle, middle)) == wanted.color()

  wait(1s)
  expect tab.count(css("#lump")) == 0 and scores(tab) == ["100%"]
}

test "a double click on Press cuts one piece" {
  tab = open_game()
  tab.set_reduced_motion(each(false, true))
  lay(tab, dealt(1).order(:star).cutter)
  tab.double_click("Press")
  wait(6s)
  expect scores(tab) == ["100%"] and held(tab)?.shape == Shape.moon
}

test "a second piece can be pressed while the first is still being kneaded" {
  tab = open_game()
  puzzle = dealt(1)
  lay(tab, puzzle.order(:moon).cutter)
  lay(tab, puzzle.order(:star).cutter)
  tab.click("Press")
  choose(tab, :moon)
  tab.click("Press")
  expect scores(tab) == ["100%"]
  wait(3s)
  expect scores(tab) == ["100%", "100%"]
}

test "someone who asks for less motion gets the result at once" {
  tab = open_game()
  tab.set_reduced_motion(true)
  tab.click("Press")
  expect tab.count(css(".order .score")) == 1 and tab.count(css("#lump")) == 0
}
