// A cutter stays where the player left it.
import json
import test_tabs { css }

import ../rules/cutter { Cutter }
import ../rules/samples { at, dealt }
import ./helpers { choose, cut, drag, held, lay, open_game }

with test_tabs

const star = at(:star, 50, 50, 30)
const moon = at(:moon, 180, 100, 90)

test "cutters that were laid out are still there after a reload" {
  set_time_limit(120s)
  tab = open_game("/?slab=8")
  laid = dealt(8).model.cuts()
  for cutter in laid { lay(tab, cutter) }
  tab.reload()
  for cutter in laid {
    choose(tab, cutter.shape)
    expect held(tab) == cutter
  }
}

test "however a cutter got to its place, it's there when the player comes back" {
  set_time_limit(120s)
  tab = open_game("/?slab=1")
  match each("drag", "key", "wheel", "button", "put back") {
    "drag" => drag(tab, (120.0, 80.0), (60.0, 50.0))
    "key" => tab.press("left")
    "wheel" => tab.scroll_by(css("#cutters"), 0.0, 100.0)
    "button" => tab.click("Turn left")
    else => {
      cut(tab, at(:star, 60, 50, 0))
      tab.reload()
      choose(tab, :star)
      tab.click("Put back")
    }
  }

  (untouched, left) = (at(:star, 120, 80, 0), held(tab))
  expect left != untouched
  tab.click("Slabs")
  tab.click(css(".tile", showing: "Sunset"))
  expect held(tab) == untouched
  tab.back()
  expect held(tab) == left
  tab.reload()
  expect held(tab) == left
}

test "two tabs keep each other's cutters" {
  set_time_limit(120s)
  (first, second) = (open_game(), open_game())
  lay(first, star)
  lay(second, moon)
  first.reload()
  expect held(first) == star
  choose(first, :moon)
  expect held(first) == moon
}

test "pressing a cutter or starting over leaves no place behind" {
  set_time_limit(120s)
  tab = open_game()
  lay(tab, moon)
  cut(tab, star)
  expect tab.stored_keys(:local) == ["cut-and-knead", "cut-and-knead-cutter-1-moon"]
  tab.click("Start over")
  tab.click("Put them all back")
  expect tab.stored_keys(:local) == ["cut-and-knead"]
}

test "a place that's left from another tab doesn't bring out a cutter that has been used" {
  set_time_limit(120s)
  tab = open_game()
  cut(tab, star)
  tab.store(:local, "cut-and-knead-cutter-1-star", json.encode(star))
  tab.reload()
  choose(tab, :star)
  expect held(tab) is none
}

test "a damaged place still gives a cutter of the right shape, on the slab" {
  set_time_limit(120s)
  (text, x, y) = each((`{"shape":"star","x":`, 120, 80), (`{"shape":"cat","x":0,"y":70}`, 36, 70))
  tab = open_game()
  tab.store(:local, "cut-and-knead-cutter-1-star", text)
  tab.reload()
  expect held(tab) == Cutter { shape: :star, x, y } and tab.is_enabled("Press")
}
