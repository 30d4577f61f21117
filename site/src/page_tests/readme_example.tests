// The worked example in README.md, step by step. Change the two together.
import test_tabs { BrowserTab, css, wait }

import ../rules/samples { at }
import ./helpers { by_title, guide, held, open_game, picked, scores, status, title }

with test_tabs

fn tap(tab: BrowserTab, key: Str, times: Int) {
  for _ in 0..times { tab.press(key) }
}

fn mix(tab: BrowserTab) -> List<Text> { tab.texts(css("#mix .portion")) }

test "the README's steps finish the first slab, and the page shows what it says" {
  set_time_limit(120s)
  tab = open_game("/?slab=1")
  expect title(tab) == "1. Two Colors" and picked(tab) == "Clover star"
  expect tab.texts(css(".order .name")) == ["Clover star", "Apple moon"]
  expect mix(tab) == ["72% yellow", "28% blue"] and guide(tab) == ["45% yellow", "55% blue"]

  for _ in 0..4 { tab.click("Turn right") }
  tap(tab, "shift+right", 4)
  tap(tab, "shift+down", 3)
  tap(tab, "down", 3)
  expect mix(tab) == ["45% yellow", "55% blue"]

  tab.click("Press")
  expect status(tab) == "Kneading the star…"
  wait(3s)
  expect scores(tab) == ["100%"] and tab.has_text(css(".order:first-child"), "Spot on")
  expect by_title(tab) == ["First try ★ 3 so far"] and picked(tab) == "Apple moon"
  expect mix(tab) == ["36% yellow", "64% blue"] and guide(tab) == ["74% yellow", "26% blue"]

  for _ in 0..2 { tab.click("Turn right") }
  tap(tab, "shift+right", 10)
  tap(tab, "shift+up", 6)
  expect held(tab) == at(:moon, 160, 33, 30)
  expect mix(tab) == ["74% yellow", "26% blue"]

  tab.click("Press")
  wait(4s)
  expect tab.texts(css(".results h2")) == ["Every one is spot on!"]
  expect tab.texts(css(".summary")) == ["6 of 6 stars, in 2 presses, with no hints"]
  expect tab.texts(css(".results .first-try")) == ["First try ★ 6 of 6"]
  tab.click("Next slab")
  expect title(tab) == "2. Sunset"
}
