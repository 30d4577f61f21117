import test_tabs { css, wait }

import ./helpers { choose, cut, drag, held, lay, open_game, start_over }

with test_tabs

const star = Cutter { shape: :star, x: 50, y: 50, turn: 30 }
const moon = Cutter { shape: :moon, x: 180, y: 100, turn: 90 }

test "two tabs keep each other's cutters" {
  set_time_limit(120s)
  (first, second) = (open_game(), open_game())
  lay(first, star)
  lay(second, moon)
  first.reload()
  expect held(first) == star
  choose(first, :moon)
  expect held(first) == moon
}

test "pressing a cutter or starting over leaves no place behind" {
  set_time_limit(120s)
  tab = open_game()
  lay(tab, moon)
  cut(tab, star)
  expect tab.stored_keys(:local) == ["cut-and-knead", "cut-and-knead-cutter-1-moon"]
  tab.click("Start over")
  tab.click("Put them all back")
  expect tab.stored_keys(:local) == ["cut-and-knead"]
}

test "a place that's left from another tab doesn't bring out a cutter that has been used" {
  set_time_limit(120s)
  tab = open_game()
  cut(tab, star)
  tab.store(:local, "cut-and-knead-cutter-1-star", json.encode(star))
  tab.reload()
  choose(tab, :star)
  expect held(tab) is none
}

test "a damaged place still gives a cutter of the right shape, on the slab" {
  set_time_limit(120s)
  (text, x, y) = each((`{"shape":"star","x":`, 120, 80), (`{"shape":"cat","x":0,"y":70}`, 36, 70))
  tab = open_game()
  tab.store(:local, "cut-and-knead-cutter-1-star", text)
  tab.reload()
  expect held(tab) == Cutter { shape: :star, x, y } and tab.is_enabled("Press")
}

test "Start over clears a cutter that was only moved" {
  set_time_limit(120s)
  tab = open_game("/?slab=8")
  expect tab.is_disabled("Start over")
  drag(tab, (120.0, 80.0), (60.0, 50.0))
  expect tab.is_enabled("Start over")
  tab.reload()
  expect held(tab) == Cutter { shape: :star, x: 60, y: 50 } and tab.is_enabled("Start over")

  start_over(tab)
  expect held(tab) == Cutter { shape: :star, x: 120, y: 80 } and tab.is_disabled("Start over")
  tab.reload()
  expect held(tab) == Cutter { shape: :star, x: 120, y: 80 } and tab.is_disabled("Start over")
}
