// What the hints show, and how they're counted.
import test_tabs { css, wait }

import ../rules/handwritten { save_of, saved_attempt, saved_slab }
import ../rules/samples { at, dealt }
import ../rules/shapes { Shape }
import ./helpers {
  as_words, by_title, choose, color_on, cut, guide, open_game, scores, solve, start_over, status,
  store_save,
}

with test_tabs

test "an order's hints give its recipe and then its place, and outlast a reload" {
  tab = open_game("/?slab=4")
  wanted = dealt(4).order(:star)
  expect guide(tab) == []
  tab.click("Hint: show the recipe")
  expect guide(tab) == as_words(wanted)

  tab.click("Hint: show the place")
  tab.reload()
  expect tab.is_disabled("Hint: show the place") and guide(tab) == as_words(wanted)
  expect status(tab) == "The dotted outline shows where this color came from."
  wait(200ms)
  for i, point in wanted.cutter.outline() {
    if i % 5 != 0 { continue }
    expect color_on(tab, "#cutters", point.x.to_int_clamped(), point.y.to_int_clamped()).a > 100
  }

  choose(tab, :turtle)
  expect guide(tab) == [] and tab.is_enabled("Hint: show the recipe")
}

test "a hint says which piece took the clay that an order came from" {
  tab = open_game()
  place = dealt(1).order(:moon).cutter
  cut(tab, at(:star, 0, 0, 0).moved_to(place.x, place.y))
  choose(tab, :moon)
  tab.click("Hint: show the place")
  expect status(tab)
    == "Part of the moon's place went into the star. Put that back, or look elsewhere."
}

test "a result counts each hint that was ever taken on its slab, once" {
  set_time_limit(120s)
  tab = open_game("/?slab=4")
  tab.click("Hint: show the recipe")
  tab.click("Hint: show the place")
  wait(200ms)
  dot = dealt(4).order(:star).cutter.outline()[0]
  (x, y) = (dot.x.to_int_clamped(), dot.y.to_int_clamped())
  expect tab.count(css("#guide")) == 1 and color_on(tab, "#cutters", x, y).a > 100
  tab.click("Start over")
  expect tab.has_text(css("dialog[open]"), "Hints are hidden again, but they stay counted.")
  tab.click("Put them all back")
  wait(1s)
  expect tab.count(css("#guide")) == 0 and color_on(tab, "#cutters", x, y).a == 0
  expect tab.is_disabled("Start over")

  tab.reload()
  solve(tab, 4)
  expect tab.texts(css(".summary")) == ["9 of 9 stars, in 3 presses, with 2 hints"]

  tab.click("Close")
  start_over(tab)
  for shape in [Shape.star, :turtle] {
    choose(tab, shape)
    tab.click("Hint: show the recipe")
  }

  solve(tab, 4)
  expect tab.texts(css(".summary")) == ["9 of 9 stars, in 3 presses, with 3 hints"]
  tab.click("Copy result")
  expect (tab.copied() else "").lines()[1] == "9 of 9 stars, in 3 presses, with 3 hints"
}

test "starting over in a tab that missed another's hint keeps that hint counted" {
  set_time_limit(120s)
  tab = open_game()
  tab.click("Hint: show the place")
  attempt = saved_attempt(hints: [(:star, "place"), (:moon, "place")])
  save = save_of([saved_slab(1, attempt: attempt)])
  store_save(tab, save, is_heard: false)
  start_over(tab)

  other = open_game()
  solve(other, 1)
  expect other.texts(css(".summary")) == ["6 of 6 stars, in 2 presses, with 2 hints"]
}

test "a hint names both pieces that took the clay that an order came from" {
  set_time_limit(120s)
  tab = open_game("/?slab=8")
  cut(tab, at(:star, 70, 70, 0))
  cut(tab, at(:fish, 160, 80, 0))
  expect scores(tab) == ["92%", "60%"]
  choose(tab, :rabbit)
  tab.click("Hint: show the recipe")
  tab.click("Hint: show the place")
  expect by_title(tab) == ["First try ★ 2 of 12"]
  expect status(tab)
    == "Part of the rabbit's place went into the star and the fish. Put those back, or look elsewhere."
}
