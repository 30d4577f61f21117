// What the browser remembers, across reloads and between tabs.
import test_tabs { css, wait }

import ../rules/handwritten { save_of, saved_attempt, saved_slab }
import ../rules/samples { at, dealt }
import ../rules/shapes { Shape }
import ./helpers {
  choose, color_on, cut, held, open_game, scores, solve, status, store_save, stored_save,
}

with test_tabs

test "a reload keeps the pieces that were cut, and not those that were put back" {
  set_time_limit(120s)
  tab = open_game()
  cut(tab, dealt(1).order(:star).cutter)
  tab.reload()
  expect scores(tab) == ["100%"] and held(tab)?.shape == Shape.moon
  tab.click(css(".name", showing: "star"))
  tab.click("Put back")
  tab.reload()
  expect scores(tab) == []
}

test "a slab can be finished when nothing can be saved" {
  set_time_limit(120s)
  tab = open_game()
  tab.set_storage_full(true)
  solve(tab, 1)
  expect tab.texts(css(".summary")) == ["6 of 6 stars, in 2 presses, with no hints"]
  expect stored_save(tab) is none
}

test "two tabs on different slabs keep each other's work" {
  set_time_limit(120s)
  (first, second) = (open_game("/?slab=1"), open_game("/?slab=2"))
  first.click("Press")
  second.click("Press")
  first.reload()
  second.reload()
  expect scores(first).size == 1 and scores(second).size == 1
}

test "a hint in one tab keeps the pieces that another tab cut on the same slab" {
  set_time_limit(120s)
  (first, second) = (open_game("/?slab=2"), open_game("/?slab=2"))
  cut(first, dealt(2).order(:star).cutter)
  cut(first, dealt(2).order(:cat).cutter)
  expect scores(second) == ["100%", "100%"]
  choose(second, :fish)
  second.click("Hint: show the place")
  first.reload()
  expect scores(first) == ["100%", "100%"] and first.is_disabled("Hint: show the place")
}

test "two tabs finish a slab between them, and each follows the other's put-backs" {
  set_time_limit(120s)
  (first, second) = (open_game("/?slab=1"), open_game("/?slab=1"))
  (star, moon) = (dealt(1).order(:star).cutter, dealt(1).order(:moon).cutter)
  cut(first, star)
  expect held(second) is none and color_on(second, "#slab", star.x, star.y).a == 0
  cut(second, moon)
  wait(1s)
  expect second.texts(css(".summary")) == ["6 of 6 stars, in 2 presses, with no hints"]

  first.click("Put back")
  wait(200ms)
  expect second.count(css(".results")) == 0 and held(second)?.shape == Shape.moon
  expect scores(second) == ["100%"]
  second.click("Slabs")
  expect second.texts(css(".tile small"))[0] == "★ 6 of 6"
}

test "a tab that missed another's save adds to it, and can't cut the same clay again" {
  set_time_limit(120s)
  tab = open_game("/?slab=2")
  cat = at(:cat, each(120, 40), 80, 0)
  save = save_of([saved_slab(2, attempt: saved_attempt(cuts: [cat], presses: 1))])
  store_save(tab, save, is_heard: false)
  expect scores(tab) == [] and held(tab) == at(:star, 120, 80, 0)
  tab.click("Press")
  wait(3s)

  is_in_the_way = cat.x == 120
  expect status(tab).starts_with("The star is over a hole.") == is_in_the_way
  tab.reload()
  expect tab.count(css(".order:nth-child(2) .score")) == 1
  expect scores(tab).size == if is_in_the_way { 1 } else { 2 }
}
