// Pieces are kneaded and served in turn, and nothing shows how one came out until then.
import test_tabs { BrowserTab, becomes_true, css, wait }

import ../rules/samples { at, dealt }
import ../rules/shapes { Shape }
import ./helpers {
  by_title, choose, color_on, cut_all, held, lay, open_game, picked, point_to, press_all_note,
  scores, status, to_color,
}

with test_tabs

test "a piece is kneaded to one shade before its card shows the result" {
  tab = open_game()
  wanted = dealt(1).order(:star)
  lay(tab, wanted.cutter)
  tab.click("Press")
  wait(2100ms)
  expect status(tab) == "Kneading the star…" and tab.count(css(".order .score")) == 0
  middle = tab.bounding_box(css("#kneaded-piece")).width / 2.0
  expect to_color(tab.color_at(css("#kneaded-piece"), middle, middle)) == wanted.color()

  wait(1s)
  expect tab.count(css("#kneaded-piece")) == 0 and scores(tab) == ["100%"]
}

test "a second piece can be pressed while the first is still being kneaded" {
  tab = open_game()
  puzzle = dealt(1)
  lay(tab, puzzle.order(:moon).cutter)
  lay(tab, puzzle.order(:star).cutter)
  tab.click("Press")
  choose(tab, :moon)
  tab.click("Press")
  expect scores(tab) == ["100%"]
  wait(3s)
  expect scores(tab) == ["100%", "100%"]
}

test "someone who asks for less motion gets the result at once" {
  tab = open_game()
  tab.set_reduced_motion(true)
  tab.click("Press")
  expect tab.count(css(".order .score")) == 1 and tab.count(css("#kneaded-piece")) == 0
}

test "leaving a slab while a piece is being kneaded keeps that piece on its own slab" {
  tab = open_game()
  tab.click("Press")
  tab.click("Slabs")
  tab.click(css(".tile", showing: "Sunset"))
  wait(3s)
  expect scores(tab) == [] and tab.count(css("#kneaded-piece")) == 0 and held(tab) is not none
  tab.back()
  expect scores(tab).size == 1
}

test "a piece that's put back in another tab stops being kneaded" {
  set_time_limit(120s)
  (first, second) = (open_game("/?slab=1"), open_game("/?slab=1"))
  first.click("Press")
  expect status(first) == "Kneading the star…"
  second.click("Put back")
  wait(200ms)
  expect first.count(css("#kneaded-piece")) == 0 and held(first)?.shape == Shape.star
}

test "six pieces are served in the cards' order within ten seconds, and none shows sooner" {
  set_time_limit(120s)
  tab = open_game("/?slab=12")
  puzzle = dealt(12)
  for cutter in puzzle.model.cuts() { lay(tab, cutter) }
  choose(tab, :whale)
  tab.click("Press all")
  var waited = 0s
  for served, shape in puzzle.shapes() {
    expect status(tab) == "Kneading the {shape.name}…"
    expect tab.has_text(css(".order:nth-child({served + 1})"), "Kneading…")
    expect scores(tab).size == served and tab.count(css(".order .top")) == served
    expect by_title(tab) == if served == 0 { [] } else { ["First try ★ {3 * served} so far"] }
    expect tab.count(css(".results")) == 0
    while scores(tab).size == served {
      wait(300ms)
      waited += 300ms
      expect waited <= 10s
    }
  }

  expect becomes_true(1s, () => tab.count(css(".results")) == 1)
}

test "until Press all's pieces are served, neither the shelf nor Next order gives them away" {
  set_time_limit(120s)
  is_hit = each(false, true)
  tab = open_game()
  moon = if is_hit { dealt(1).order(:moon).cutter } else { at(:moon, 45, 40, 0) }
  lay(tab, moon)
  lay(tab, dealt(1).order(:star).cutter)
  tab.click("Press all")
  expect color_on(tab, "#slab", moon.x, moon.y).a == 255
  wait(1600ms)
  expect color_on(tab, "#slab", moon.x, moon.y).a == 0
  expect scores(tab) == ["100%"] and tab.texts(css(".tools button")) == ["Put back"]
  tab.click("Slabs")
  expect tab.texts(css(".shelf li:first-child .tile")) == ["1. Two Colors 2 orders"]
  wait(2s)
  expect tab.texts(css(".tile small"))[0] == if is_hit { "★ 6 of 6" } else { "2 orders" }
  expect tab.texts(css(".tile .first-try")) == ["First try ★ {if is_hit { 6 } else { 3 }} of 6"]
}

test "a piece that's pressed during Press all waits its turn" {
  set_time_limit(120s)
  tab = open_game("/?slab=5")
  for shape in [Shape.turtle, :moon] { lay(tab, dealt(5).order(shape).cutter) }
  tab.press("a")
  lay(tab, dealt(5).order(:fish).cutter)
  tab.press("p")
  expect scores(tab) == []
  expect becomes_true(4s, () => scores(tab).size == 2) and status(tab) == "Kneading the fish…"
  wait(3s)
  expect tab.texts(css(".summary")) == ["9 of 9 stars, in 3 presses, with no hints"]
}

test "with less motion, Press all serves every piece at once" {
  set_time_limit(120s)
  tab = open_game("/?slab=5")
  tab.set_reduced_motion(true)
  for shape in [Shape.moon, :turtle] { lay(tab, dealt(5).order(shape).cutter) }
  tab.double_click("Press all")
  expect scores(tab) == ["100%", "100%"] and tab.count(css("#kneaded-piece")) == 0
  expect picked(tab).ends_with("fish") and held(tab)?.shape == Shape.fish
}

test "Press all goes on past a waiting piece that another tab puts back" {
  set_time_limit(120s)
  (first, second) = (open_game("/?slab=5"), open_game("/?slab=5"))
  for cutter in dealt(5).model.cuts() { lay(first, cutter) }
  first.click("Press all")
  choose(second, :fish)
  second.click("Put back")
  wait(4s)
  expect scores(first) == ["100%", "100%"] and held(first)?.shape == Shape.fish
  expect first.count(css("#kneaded-piece, .results")) == 0
}

// The ways that a kneading can be under way on the eighth slab. The star's card is the first, and
// it's left unfilled.
type Batch = spot_on | miss | press_all | press_all_and_one_more | press_all_with_one_put_back

fn Batch.start_in(self, tab: BrowserTab) {
  fish = if self == :miss { at(:fish, 162, 63, 60) } else { at(:fish, 162, 49, 60) }
  lay(tab, at(:star, 36, 75, 180))
  lay(tab, fish)
  match self {
    :spot_on | :miss => tab.press("p")
    :press_all => tab.press("a")
    :press_all_and_one_more => {
      tab.press("a")
      lay(tab, at(:rabbit, 112, 79, 135))
      tab.press("p")
    }
    :press_all_with_one_put_back => {
      tab.press("a")
      wait(1600ms)
      choose(tab, :star)
      tab.click("Put back")
    }
  }
}

test "however a kneading ends, the cutter in hand stays there, and follows its drag" {
  set_time_limit(120s)
  batch = each(Batch.all)
  tab = open_game("/?slab=8")
  batch.start_in(tab)
  lay(tab, at(:elephant, 120, 120, 0))
  point_to(tab, 120.0, 120.0)
  tab.pointer_down()
  expect tab.count(css("#kneaded-piece")) == 1
  for x in 121..=132 {
    wait(500ms)
    point_to(tab, F64(x), 120.0)
    expect held(tab) == at(:elephant, x, 120, 0)
  }

  expect tab.count(css("#kneaded-piece")) == 0
}

test "a drag goes on past the last of Press all's pieces, and P presses that cutter" {
  set_time_limit(120s)
  tab = open_game("/?slab=8")
  lay(tab, at(:star, 36, 67, 180))
  lay(tab, at(:fish, 162, 49, 60))
  tab.click("Press all")
  choose(tab, :elephant)
  expect held(tab) == at(:elephant, 120, 120, 0)
  point_to(tab, 120.0, 120.0)
  tab.pointer_down()
  point_to(tab, 140.0, 120.0)
  expect scores(tab) == []
  wait(4s)
  expect scores(tab) == ["100%", "100%"]
  point_to(tab, 170.0, 120.0)
  tab.pointer_up()
  expect held(tab) == at(:elephant, 170, 120, 0)
  expect picked(tab).ends_with("elephant")
  expect tab.count(css(".order:nth-child(3) .contents, .order:nth-child(3) .marks")) == 0

  tab.press("p")
  wait(3s)
  expect scores(tab) == ["100%", "100%", "59%"]
}

test "with no cutter in hand, the end of Press all picks the first unfilled card" {
  set_time_limit(120s)
  tab = open_game("/?slab=8")
  tab.set_reduced_motion(each(false, true))
  cut_all(tab, [at(:star, 36, 67, 180), at(:fish, 162, 49, 60)])
  expect held(tab)?.shape == Shape.rabbit and picked(tab).ends_with("rabbit")
}

test "Press all serves a lone piece at once, and kneads its own pieces in turn" {
  set_time_limit(120s)
  tab = open_game("/?slab=8")
  for cutter in [at(:fish, 162, 53, 60), at(:elephant, 204, 128, 240), at(:star, 36, 70, 180)] {
    lay(tab, cutter)
  }

  expect press_all_note(tab) == "All 3 cutters fit."
  for key in ["p", "a"] { tab.press(key) }
  expect scores(tab) == ["94%"] and by_title(tab) == ["First try ★ 2 so far"]
  expect tab.texts(css(".order small")) == ["Very close", "Kneading…", "To cut", "Waiting…"]
  wait(4s)
  expect scores(tab) == ["94%", "95%", "89%"] and by_title(tab) == ["First try ★ 5 so far"]
  expect picked(tab).ends_with("rabbit")
}
