// When Start over is offered, and what it clears.
import test_tabs { BrowserTab, css, wait }

import ../rules/samples { at, dealt }
import ../rules/shapes { Shape }
import ./helpers { choose, cut, drag, held, lay, open_game, scores, start_over, title }

with test_tabs

test "Start over clears a cutter that was only moved" {
  set_time_limit(120s)
  tab = open_game("/?slab=8")
  expect tab.is_disabled("Start over")
  drag(tab, (120.0, 80.0), (60.0, 50.0))
  expect tab.is_enabled("Start over")
  tab.reload()
  expect held(tab) == at(:star, 60, 50, 0) and tab.is_enabled("Start over")

  start_over(tab)
  expect held(tab) == at(:star, 120, 80, 0) and tab.is_disabled("Start over")
  tab.reload()
  expect held(tab) == at(:star, 120, 80, 0) and tab.is_disabled("Start over")
}

// What a player can do on a fresh slab, and whether that leaves anything to clear.
table Deed       | leaves_a_mark: Bool {
  pick_a_card    | false
  touch_a_cutter | false
  slide_and_undo | false
  slide          | true
  turn           | true
  slide_another  | true
  hint           | true
  put_back       | true
}

fn Deed.do_in(self, tab: BrowserTab) {
  match self {
    :pick_a_card => choose(tab, :moon)
    :touch_a_cutter => {
      choose(tab, :moon)
      center = held(tab)?.center() else panic("no cutter is in hand")
      drag(tab, (center.x, center.y), (center.x + 0.3, center.y))
    }
    :slide_and_undo => for key in ["left", "right"] { tab.press(key) }
    :slide => tab.press("left")
    :turn => tab.click("Turn left")
    :slide_another => for key in ["n", "up", "n"] { tab.press(key) }
    :hint => tab.press("h")
    :put_back => {
      tab.press("p")
      wait(3s)
      tab.click("Put back")
    }
  }
}

test "Start over is offered exactly when there's something to clear, and clears it" {
  set_time_limit(120s)
  deed = each(Deed.all)
  tab = open_game()
  deed.do_in(tab)
  expect tab.is_enabled("Start over") == deed.leaves_a_mark
  tab.reload()
  expect tab.is_enabled("Start over") == deed.leaves_a_mark
  if deed.leaves_a_mark { start_over(tab) }
  expect tab.is_disabled("Start over") and held(tab) == at(:star, 120, 80, 0)
}

test "a moved cutter can be cleared when its place couldn't be saved, and only on its own slab" {
  set_time_limit(120s)
  tab = open_game()
  tab.set_storage_full(true)
  lay(tab, at(:star, 50, 50, 30))
  expect tab.is_enabled("Start over")
  tab.click("Slabs")
  tab.click(css(".tile", showing: "Sunset"))
  expect tab.is_disabled("Start over")
}

test "a cutter that another tab pressed and started over no longer counts as moved" {
  set_time_limit(120s)
  (first, second) = (open_game(), open_game())
  moon = at(:moon, 180, 100, 90)
  lay(first, moon)
  cut(second, moon)
  expect first.is_enabled("Start over")
  start_over(second)
  expect held(first)?.shape == Shape.moon and first.is_disabled("Start over")
}

test "going Back while Start over is asking doesn't wipe the other slab" {
  set_time_limit(120s)
  tab = open_game()
  tab.click("Press")
  tab.click("Slabs")
  tab.click(css(".tile", showing: "Sunset"))
  tab.click("Press")
  tab.click("Start over")
  expect tab.is_visible("Put them all back")
  tab.back()
  expect not tab.is_visible("Put them all back")
  expect title(tab) == "1. Two Colors" and scores(tab).size == 1
}

test "Start over, asked while the last piece is kneaded, can't wipe the next slab" {
  set_time_limit(120s)
  tab = open_game("/?slab=2")
  cut(tab, dealt(2).order(:star).cutter)
  tab.visit("/?slab=1")
  cut(tab, dealt(1).order(:star).cutter)
  lay(tab, dealt(1).order(:moon).cutter)
  tab.click("Press")
  tab.click("Start over")
  wait(4s)
  if tab.is_visible("Next slab") { tab.click("Next slab") }
  wait(1s)
  tab.click("Put them all back")

  tab.visit("/?slab=2")
  expect scores(tab) == ["100%"]
  tab.visit("/?slab=1")
  expect scores(tab) == []
}

test "a cutter that was moved on one slab offers Start over there, and on no other" {
  set_time_limit(120s)
  tab = open_game("/?slab=8")
  tab.press("left")
  tab.click("Slabs")
  tab.click(css(".tile", showing: "Two Colors"))
  for shape in [Shape.moon, :star] { choose(tab, shape) }
  expect tab.is_disabled("Start over")
  tab.back()
  expect held(tab) == at(:star, 119, 80, 0) and tab.is_enabled("Start over")
}
