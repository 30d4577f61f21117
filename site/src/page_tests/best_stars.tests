// A slab's best stars.
import test_tabs { BrowserTab, css, wait }

import ../rules/handwritten { save_of, saved_slab }
import ../rules/samples { dealt }
import ./helpers { cut, lay, open_game, scores, solve, start_over, store_save, title }

with test_tabs

fn best(tab: BrowserTab) -> List<Text> { tab.texts(css("hgroup .best")) }

test "a finished slab keeps its stars through starting over, and the next visit moves on" {
  set_time_limit(120s)
  tab = open_game()
  solve(tab, 1)
  tab.click("Close")
  tab.click("Start over")
  tab.click("Cancel")
  expect scores(tab) == ["100%", "100%"]
  tab.click("Start over")
  tab.click("Put them all back")
  expect scores(tab) == [] and tab.is_disabled("Start over")

  tab.visit("/")
  expect title(tab) == "2. Sunset"
  tab.click("Slabs")
  expect tab.texts(css(".tile small"))[..2] == ["★ 6 of 6", "3 orders"]
}

test "a daily slab shows its best stars once it has been finished, even after starting over" {
  set_time_limit(120s)
  tab = open_game("/?slab=20270109")
  expect best(tab) == []
  solve(tab, 20270109)
  tab.click("Close")
  start_over(tab)
  tab.reload()
  expect best(tab) == ["Best ★ 15 of 15"]
}

test "each kind of slab shows its own best stars, and none that are too many" {
  set_time_limit(120s)
  tab = open_game("/?slab=2")
  save = save_of([
    saved_slab(1, best_stars: 7),
    saved_slab(2, best_stars: 7),
    saved_slab(4242, best_stars: 11),
  ])
  store_save(tab, save)
  expect best(tab) == ["Best ★ 7 of 9"]
  tab.visit("/?slab=4242")
  expect best(tab) == ["Best ★ 11 of 15"]
  tab.visit("/?slab=1")
  expect best(tab) == []
}

test "the best stars don't give away a piece that's still being kneaded" {
  set_time_limit(120s)
  tab = open_game()
  store_save(tab, save_of([saved_slab(1, best_stars: 4)]))
  cut(tab, dealt(1).order(:star).cutter)
  lay(tab, dealt(1).order(:moon).cutter)
  tab.click("Press")
  expect best(tab) == ["Best ★ 4 of 6"]
  wait(3s)
  expect best(tab) == ["Best ★ 6 of 6"]
}
