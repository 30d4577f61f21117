// When a slab's first try ends, and what it scores.
import test_tabs { BrowserTab, becomes_true, css, wait }

import ../rules/handwritten { save_of, saved_slab }
import ../rules/samples { at, dealt }
import ../rules/shapes { Shape }
import ./helpers { by_title, choose, cut, cut_all, lay, open_game, scores, status, store_save }

with test_tabs

fn shows_stakes(tab: BrowserTab) -> Bool { tab.has_text(css(".bench"), "Your first try ends") }

test "Start over ends a first try only if it puts back a piece, and a reload doesn't" {
  set_time_limit(120s)
  tab = open_game("/?slab=5")
  tab.press("left")
  tab.click("Start over")
  expect not tab.has_text(css("dialog[open]"), "first try")
  tab.click("Put them all back")
  wait(1s)
  expect by_title(tab) == [] and shows_stakes(tab)

  cut(tab, at(:fish, 94, 110, 350))
  expect scores(tab) == ["96%"] and by_title(tab) == ["First try ★ 3 so far"]
  tab.reload()
  expect by_title(tab) == ["First try ★ 3 so far"] and shows_stakes(tab)
  tab.click("Start over")
  expect tab.has_text(css("dialog[open]"), "This ends your first try.")
  tab.click("Put them all back")
  wait(1s)
  expect by_title(tab) == ["First try ★ 3 of 9"] and not shows_stakes(tab)

  cut_all(tab, dealt(5).model.cuts())
  tab.reload()
  expect by_title(tab) == ["Best ★ 9 of 9", "First try ★ 3 of 9"]
}

test "a hint ends a first try, with or without a piece" {
  set_time_limit(120s)
  tab = open_game("/?slab=4")
  cut(tab, at(:star, 157, 129, 0))
  choose(tab, :turtle)
  tab.click("Hint: show the recipe")
  expect by_title(tab) == ["First try ★ 3 of 9"]
  lay(tab, at(:turtle, 36, 126, 135))
  lay(tab, at(:whale, 147, 27, 225))
  tab.click("Press all")
  expect by_title(tab) == ["First try ★ 3 of 9"]
  wait(4s)
  expect tab.texts(css(".summary")) == ["9 of 9 stars, in 3 presses, with 1 hint"]
  expect tab.texts(css(".results .first-try")) == ["First try ★ 3 of 9"]

  tab.visit("/?slab=20270109")
  tab.press("h")
  expect by_title(tab) == ["First try ★ 0 of 15"]
}

test "a first try that ends while its pieces are kneaded counts them, but doesn't tell of them" {
  set_time_limit(120s)
  tab = open_game("/?slab=5")
  for shape in [Shape.fish, :moon] { lay(tab, dealt(5).order(shape).cutter) }
  tab.press("a")
  wait(1600ms)
  for key in each("u", "n n h").words() { tab.press(key) }
  expect by_title(tab) == ["First try ★ 3 so far"] and not shows_stakes(tab)
  wait(2s)
  expect by_title(tab) == ["First try ★ 6 of 9"]
}

test "a tab that missed the end of a first try can't add to it" {
  set_time_limit(120s)
  tab = open_game()
  for cutter in dealt(1).model.cuts() { lay(tab, cutter) }
  save = save_of([saved_slab(1, first_try: 2)])
  store_save(tab, save, is_heard: false)
  tab.click("Press all")
  wait(4s)
  expect by_title(tab) == ["Best ★ 6 of 6", "First try ★ 2 of 6"]
}

test "a first try is told once its own pieces are served, but the best stars wait for them all" {
  set_time_limit(120s)
  tab = open_game("/?slab=5")
  lay(tab, at(:moon, 41, 112, 240))
  lay(tab, at(:fish, 77, 74, 255))
  tab.click("Press all")
  choose(tab, :turtle)
  tab.click("Hint: show the recipe")
  lay(tab, at(:turtle, 118, 98, 30))
  tab.click("Press")
  expect scores(tab) == [] and by_title(tab) == []

  expect becomes_true(3s, () => scores(tab).size == 1) and by_title(tab) == ["First try ★ 3 so far"]
  expect becomes_true(3s, () => scores(tab).size == 2) and by_title(tab) == ["First try ★ 6 of 9"]
  expect status(tab) == "Kneading the turtle…"
  expect becomes_true(3s, () => scores(tab).size == 3)
  expect by_title(tab) == ["Best ★ 9 of 9", "First try ★ 6 of 9"]
  wait(1s)
  expect tab.texts(css(".summary")) == ["9 of 9 stars, in 3 presses, with 1 hint"]
}
