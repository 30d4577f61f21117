import test_tabs { BrowserTab, css, wait }

import ../helpers { cut, dealt, lay, open_game, solve }

with test_tabs

fn best(tab: BrowserTab) -> List<Text> { tab.texts(css("hgroup .best")) }

test "a daily slab shows its best stars once it has been finished, even after starting over" {
  set_time_limit(120s)
  tab = open_game("/?slab=20270109")
  expect best(tab) == []
  solve(tab, 20270109)
  tab.click("Close")
  helpers.start_over(tab)
  tab.reload()
  expect best(tab) == ["Best ★ 15 of 15"]
}

test "each kind of slab shows its own best stars, and none that are too many" {
  set_time_limit(120s)
  tab = open_game("/?slab=2")
  save = `{"slabs":[[1,{"best_stars":7}],[2,{"best_stars":7}],[4242,{"best_stars":11}]]}`
  tab.store(:local, "cut-and-knead", save)
  expect best(tab) == ["Best ★ 7 of 9"]
  tab.visit("/?slab=4242")
  expect best(tab) == ["Best ★ 11 of 15"]
  tab.visit("/?slab=1")
  expect best(tab) == []
}

test "the best stars don't give away a piece that's still being kneaded" {
  set_time_limit(120s)
  tab = open_game()
  tab.store(:local, "cut-and-knead", `{"slabs":[[1,{"best_stars":4}]]}`)
  cut(tab, dealt(1).order(:star).cutter)
  lay(tab, dealt(1).order(:moon).cutter)
  tab.click("Press")
  expect best(tab) == ["Best ★ 4 of 6"]
  wait(3s)
  expect best(tab) == ["Best ★ 6 of 6"]
}
