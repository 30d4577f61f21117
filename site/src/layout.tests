import json
import test_tabs { BrowserTab, css, wait }

import ./page_tests/helpers { choose, cut, drag, held, lay, open_game, start_over }
import ./rules/samples { at }

with test_tabs

const star = at(:star, 50, 50, 30)
const moon = at(:moon, 180, 100, 90)

test "two tabs keep each other's cutters" {
  set_time_limit(120s)
  (first, second) = (open_game(), open_game())
  lay(first, star)
  lay(second, moon)
  first.reload()
  expect held(first) == star
  choose(first, :moon)
  expect held(first) == moon
}

test "pressing a cutter or starting over leaves no place behind" {
  set_time_limit(120s)
  tab = open_game()
  lay(tab, moon)
  cut(tab, star)
  expect tab.stored_keys(:local) == ["cut-and-knead", "cut-and-knead-cutter-1-moon"]
  tab.click("Start over")
  tab.click("Put them all back")
  expect tab.stored_keys(:local) == ["cut-and-knead"]
}

test "a place that's left from another tab doesn't bring out a cutter that has been used" {
  set_time_limit(120s)
  tab = open_game()
  cut(tab, star)
  tab.store(:local, "cut-and-knead-cutter-1-star", json.encode(star))
  tab.reload()
  choose(tab, :star)
  expect held(tab) is none
}

test "a damaged place still gives a cutter of the right shape, on the slab" {
  set_time_limit(120s)
  (text, x, y) = each((`{"shape":"star","x":`, 120, 80), (`{"shape":"cat","x":0,"y":70}`, 36, 70))
  tab = open_game()
  tab.store(:local, "cut-and-knead-cutter-1-star", text)
  tab.reload()
  expect held(tab) == Cutter { shape: :star, x, y } and tab.is_enabled("Press")
}

test "Start over clears a cutter that was only moved" {
  set_time_limit(120s)
  tab = open_game("/?slab=8")
  expect tab.is_disabled("Start over")
  drag(tab, (120.0, 80.0), (60.0, 50.0))
  expect tab.is_enabled("Start over")
  tab.reload()
  expect held(tab) == at(:star, 60, 50, 0) and tab.is_enabled("Start over")

  start_over(tab)
  expect held(tab) == at(:star, 120, 80, 0) and tab.is_disabled("Start over")
  tab.reload()
  expect held(tab) == at(:star, 120, 80, 0) and tab.is_disabled("Start over")
}

// What a player can do on a fresh slab, and whether that leaves anything to clear.
table Deed       | leaves_a_mark: Bool {
  pick_a_card    | false
  touch_a_cutter | false
  slide_and_undo | false
  slide          | true
  turn           | true
  slide_another  | true
  hint           | true
  put_back       | true
}

fn Deed.do_in(self, tab: BrowserTab) {
  match self {
    :pick_a_card => choose(tab, :moon)
    :touch_a_cutter => {
      choose(tab, :moon)
      center = held(tab)?.center() else panic("no cutter is in hand")
      drag(tab, (center.x, center.y), (center.x + 0.3, center.y))
    }
    :slide_and_undo => for key in ["left", "right"] { tab.press(key) }
    :slide => tab.press("left")
    :turn => tab.click("Turn left")
    :slide_another => for key in ["n", "up", "n"] { tab.press(key) }
    :hint => tab.press("h")
    :put_back => {
      tab.press("p")
      wait(3s)
      tab.click("Put back")
    }
  }
}

test "Start over is offered exactly when there's something to clear, and clears it" {
  set_time_limit(120s)
  deed = each(Deed.all)
  tab = open_game()
  deed.do_in(tab)
  expect tab.is_enabled("Start over") == deed.leaves_a_mark
  tab.reload()
  expect tab.is_enabled("Start over") == deed.leaves_a_mark
  if deed.leaves_a_mark { start_over(tab) }
  expect tab.is_disabled("Start over") and held(tab) == at(:star, 120, 80, 0)
}

test "a moved cutter can be cleared when its place couldn't be saved, and only on its own slab" {
  set_time_limit(120s)
  tab = open_game()
  tab.set_storage_full(true)
  lay(tab, star)
  expect tab.is_enabled("Start over")
  tab.click("Slabs")
  tab.click(css(".tile", showing: "Sunset"))
  expect tab.is_disabled("Start over")
}

test "a cutter that another tab pressed and started over no longer counts as moved" {
  set_time_limit(120s)
  (first, second) = (open_game(), open_game())
  lay(first, moon)
  cut(second, moon)
  expect first.is_enabled("Start over")
  start_over(second)
  expect held(first)?.shape == Shape.moon and first.is_disabled("Start over")
}
