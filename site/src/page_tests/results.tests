// The results of a finished slab.
import test_tabs { css, wait }

import ../rules/handwritten { save_of, saved_slab }
import ../rules/samples { dealt }
import ./helpers {
  cut, cut_all, has_background, lay, open_game, open_with_save, solve, star_worth, title,
}

with test_tabs

test "a perfect slab is celebrated, can be shared, and leads to the next" {
  set_time_limit(120s)
  tab = open_game()
  solve(tab, 1)
  expect tab.texts(css(".results h2")) == ["Every one is spot on!"]
  for i, shape in dealt(1).shapes() {
    color = dealt(1).order(shape).color()
    exhibit = ".results li:nth-child({i + 1})"
    expect tab.attribute(css("{exhibit} .top"), "fill") == "{color}ff"
    expect has_background(tab, "{exhibit} .swatch", color)
  }

  tab.click("Copy result")
  lines = (tab.copied() else "").lines().map(line => "{line}")
  expect lines[..3] == [
    "Cut and Knead: Two Colors",
    "6 of 6 stars, in 2 presses, with no hints",
    "First try ★ 6 of 6",
  ]
  expect lines[3].starts_with("http") and lines[3].ends_with("/?slab=1")

  tab.click("Next slab")
  expect title(tab) == "2. Sunset" and tab.count(css(".results")) == 0
  tab.back()
  expect title(tab) == "1. Two Colors" and tab.is_visible("See results")
}

test "a miss holds up the results, which then count every press and hint" {
  set_time_limit(120s)
  tab = open_game()
  tab.click("Hint: show the place")
  cut(tab, star_worth(0))
  cut(tab, dealt(1).order(:moon).cutter)
  wait(2s)
  expect tab.count(css(".results")) == 0 and tab.has_text(css(".order.chosen"), "Not yet")

  tab.click("Put back")
  cut(tab, star_worth(1))
  wait(1s)
  expect tab.texts(css(".results h2")) == ["The orders are filled!"]
  expect tab.texts(css(".summary")) == ["4 of 6 stars, in 3 presses, with 1 hint"]
  expect tab.name_of(css(".results li:first-child .stars")) == "1 of 3 stars"
  expect tab.texts(css(".results strong"))[1] == "100%"
}

test "putting the last piece straight back calls off the results" {
  tab = open_game()
  cut(tab, dealt(1).order(:star).cutter)
  cut(tab, dealt(1).order(:moon).cutter)
  tab.click("Put back")
  wait(2s)
  expect tab.count(css(".results")) == 0
}

test "the results don't open over any other dialog, and can be seen afterward" {
  set_time_limit(120s)
  tab = open_game()
  cut(tab, dealt(1).order(:star).cutter)
  lay(tab, dealt(1).order(:moon).cutter)
  tab.click("Press")
  tab.click(each("Slabs", "Start over", "How to play"))
  wait(4s)
  expect tab.count(css("dialog[open]")) == 1 and tab.count(css(".results")) == 0
  tab.press("escape")
  tab.click("See results")
  expect tab.count(css("dialog[open]")) == 1 and tab.count(css(".results")) == 1
}

test "the course's last slab opens once all are finished, and its results lead to a surprise" {
  set_time_limit(120s)
  tab = open_with_save("/", save_of(List.filled_by(12, i => saved_slab(i + 1, best_stars: 6))))
  expect tab.address() == "/?slab=12"
  cut_all(tab, dealt(12).model.cuts())
  expect tab.texts(css(".summary")) == ["18 of 18 stars, in 6 presses, with no hints"]
  expect tab.is_visible(
    "That's the last slab of the course. There's a new one on the shelf each day."
  )
  expect not tab.has_text(css(".results"), "First try")
  expect tab.texts(css(".results button")) == ["Close", "Copy result", "Surprise me"]

  tab.click("Surprise me")
  number = tab.address().strip_prefix("/?slab=")?.to_int() else panic("no slab is named")
  expect 100 <= number <= 9999 and title(tab) == "Surprise slab {number}"
}
