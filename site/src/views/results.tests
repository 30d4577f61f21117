import test_tabs { css, wait }

import ../page_tests/helpers {
  choose, color_on, cut, has_background, held, lay, open_game, solve, start_over, title,
}
import ../rules/cutter { Cutter }
import ../rules/samples { dealt }

with test_tabs

// A place for the first slab's star that gets this many stars, and is out of the moon's way.
fn star_worth(stars: Int) -> Cutter {
  fresh = dealt(1)
  for x in 40..200 by 4 {
    for y in 40..120 by 20 {
      var trial = copy fresh
      star = Cutter { shape: :star, x, y }
      is_cut = trial.press(copy trial.order(:moon).cutter) and trial.press(star)
      if is_cut and trial.stars_for(:star) == stars { return star }
    }
  }

  panic("no place is worth that")
}

test "a perfect slab is celebrated, can be shared, and leads to the next" {
  set_time_limit(120s)
  tab = open_game()
  solve(tab, 1)
  expect tab.texts(css(".results h2")) == ["Every one is spot on!"]
  for i, shape in dealt(1).shapes() {
    color = dealt(1).order(shape).color()
    exhibit = ".results li:nth-child({i + 1})"
    expect tab.attribute(css("{exhibit} .top"), "fill") == "{color}ff"
    expect has_background(tab, "{exhibit} .swatch", color)
  }

  tab.click("Copy result")
  lines = (tab.copied() else "").lines().map(line => "{line}")
  expect lines[..3] == [
    "Cut and Knead: Two Colors",
    "6 of 6 stars, in 2 presses, with no hints",
    "First try ★ 6 of 6",
  ]
  expect lines[3].starts_with("http") and lines[3].ends_with("/?slab=1")

  tab.click("Next slab")
  expect title(tab) == "2. Sunset" and tab.count(css(".results")) == 0
  tab.back()
  expect title(tab) == "1. Two Colors" and tab.is_visible("See results")
}

test "a miss holds up the results, which then count every press and hint" {
  set_time_limit(120s)
  tab = open_game()
  tab.click("Hint: show the place")
  cut(tab, star_worth(0))
  cut(tab, dealt(1).order(:moon).cutter)
  wait(2s)
  expect tab.count(css(".results")) == 0 and tab.has_text(css(".order.chosen"), "Not yet")

  tab.click("Put back")
  cut(tab, star_worth(1))
  wait(1s)
  expect tab.texts(css(".results h2")) == ["The orders are filled!"]
  expect tab.texts(css(".summary")) == ["4 of 6 stars, in 3 presses, with 1 hint"]
  expect tab.name_of(css(".results li:first-child .stars")) == "1 of 3 stars"
  expect tab.texts(css(".results strong"))[1] == "100%"
}

test "a piece that's near enough waits to be kept or put back" {
  tab = open_game()
  cut(tab, star_worth(2))
  expect held(tab) is none and tab.is_visible("Put back")
  tab.click("Next order")
  expect held(tab)?.shape == Shape.moon
}

test "putting the last piece straight back calls off the results" {
  tab = open_game()
  cut(tab, dealt(1).order(:star).cutter)
  cut(tab, dealt(1).order(:moon).cutter)
  tab.click("Put back")
  wait(2s)
  expect tab.count(css(".results")) == 0
}

test "the results don't open over any other dialog, and can be seen afterward" {
  set_time_limit(120s)
  tab = open_game()
  cut(tab, dealt(1).order(:star).cutter)
  lay(tab, dealt(1).order(:moon).cutter)
  tab.click("Press")
  tab.click(each("Slabs", "Start over", "How to play"))
  wait(4s)
  expect tab.count(css("dialog[open]")) == 1 and tab.count(css(".results")) == 0
  tab.press("escape")
  tab.click("See results")
  expect tab.count(css("dialog[open]")) == 1 and tab.count(css(".results")) == 1
}

test "a result counts each hint that was ever taken on its slab, once" {
  set_time_limit(120s)
  tab = open_game("/?slab=4")
  tab.click("Hint: show the recipe")
  tab.click("Hint: show the place")
  wait(200ms)
  dot = dealt(4).order(:star).cutter.outline()[0]
  (x, y) = (dot.x.to_int_clamped(), dot.y.to_int_clamped())
  expect tab.count(css("#guide")) == 1 and color_on(tab, "#cutters", x, y).a > 100
  tab.click("Start over")
  expect tab.has_text(css("dialog[open]"), "Hints are hidden again, but they stay counted.")
  tab.click("Put them all back")
  wait(1s)
  expect tab.count(css("#guide")) == 0 and color_on(tab, "#cutters", x, y).a == 0
  expect tab.is_disabled("Start over")

  tab.reload()
  solve(tab, 4)
  expect tab.texts(css(".summary")) == ["9 of 9 stars, in 3 presses, with 2 hints"]

  tab.click("Close")
  start_over(tab)
  for shape in [Shape.star, :turtle] {
    choose(tab, shape)
    tab.click("Hint: show the recipe")
  }

  solve(tab, 4)
  expect tab.texts(css(".summary")) == ["9 of 9 stars, in 3 presses, with 3 hints"]
  tab.click("Copy result")
  expect (tab.copied() else "").lines()[1] == "9 of 9 stars, in 3 presses, with 3 hints"
}
