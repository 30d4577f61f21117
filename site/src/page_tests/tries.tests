// Which pieces a tab keeps as its last and best tries, and when it forgets them.
import test_tabs { css, open_blank_tab, wait }

import ../rules/handwritten { save_of, saved_attempt, saved_slab }
import ../rules/samples { at, dealt }
import ../rules/shapes { Shape }
import ./helpers {
  as_words, choose, cut, guide, lay, open_game, picked, scores, start_over, status, store_save,
  stored_save, try_out, way_back,
}

with test_tabs

test "a piece that's put back stays on the gauge as the last try" {
  tab = open_game("/?slab=4")
  last_try = at(:star, 120, 80, 0)
  cut(tab, last_try)
  tab.click("Put back")
  lay(tab, at(:star, 60, 60, 0))
  expect guide(tab) == as_words(dealt(4).board.piece_under(last_try) else panic("there's room"))
  expect tab.name_of(css("#guide")) == "Last try"
    and status(tab).starts_with("Your last star scored")
}

test "a tie offers no way back, and the later piece is the best try" {
  set_time_limit(120s)
  tab = open_game("/?slab=8")
  try_out(tab, at(:star, 36, 70, 180))
  cut(tab, at(:star, 36, 64, 180))
  expect scores(tab) == ["94%"] and way_back(tab) == ""
  tab.click("Put back")
  tab.click("Back to 94%")
  expect tab.texts(css("#mix .portion")) == ["37% blue", "63% white"]
}

test "a miss is a best try too, until a reload, Start over or a visit to another slab" {
  set_time_limit(120s)
  tab = open_game("/?slab=8")
  try_out(tab, at(:star, 36, 75, 180))
  expect way_back(tab) == "Back to 84%"
  match each("reload", "start over", "visit") {
    "reload" => tab.reload()
    "start over" => start_over(tab)
    else => {
      tab.click("Slabs")
      tab.click(css(".tile", showing: "Two Colors"))
      expect way_back(tab) == ""
      tab.back()
    }
  }

  tab.press("b")
  expect picked(tab).ends_with("star") and way_back(tab) == "" and scores(tab) == []
}

test "a best try is its own tab's, and the piece that it brings back is in every tab" {
  set_time_limit(120s)
  (first, second) = (open_game("/?slab=8"), open_game("/?slab=8"))
  try_out(first, at(:star, 36, 70, 180))
  expect way_back(first) == "Back to 94%" and way_back(second) == ""
  cut(second, at(:star, 36, 75, 180))
  first.click("Back to 94%")
  wait(200ms)
  expect scores(second) == ["94%"] and way_back(second) == ""
  expect first.texts(css("#guide .portion")) == ["1% yellow", "20% blue", "79% white"]
}

test "Start over in another tab forgets the best tries and the last ones" {
  set_time_limit(120s)
  first = open_game("/?slab=1")
  for cutter in [at(:star, 152, 107, 60), at(:moon, 160, 33, 30)] { try_out(first, cutter) }
  expect way_back(first) == "Back to 100%" and status(first) == "Your last moon scored 100%."
  start_over(open_game("/?slab=1"))
  for shape in [Shape.star, :moon] {
    choose(first, shape)
    expect way_back(first) == "" and status(first).starts_with("Drag the {shape.name}")
    first.press("b")
    expect scores(first) == []
  }
}

test "a try from before a Start over is gone, however late its tab hears and whatever was pressed" {
  set_time_limit(120s)
  is_heard = each(true, false)
  first = open_game("/?slab=8")
  try_out(first, at(:star, 36, 70, 180))

  // The moves are made in another browser, so that the first tab gets them together.
  elsewhere = open_blank_tab(browser: "elsewhere")
  store_save(elsewhere, stored_save(first))
  elsewhere.visit("/?slab=8")
  elsewhere.set_frame_rate(10)
  start_over(elsewhere)
  cut(elsewhere, at(:fish, 162, 49, 60))
  save = stored_save(elsewhere)
  store_save(first, save, is_heard: is_heard)
  expect way_back(first) == if is_heard { "" } else { "Back to 94%" }
  first.press("b")
  expect way_back(first) == "" and first.count(css("#guide")) == 0
  expect scores(first) == ["100%"] and stored_save(first) == save

  try_out(first, at(:star, 36, 75, 180))
  first.click("Back to 84%")
  expect scores(first) == ["84%", "100%"]
}

test "Start over on another slab forgets no try" {
  set_time_limit(120s)
  (first, second) = (open_game("/?slab=8"), open_game("/?slab=1"))
  try_out(first, at(:star, 36, 70, 180))
  second.click("Press")
  start_over(second)
  first.click("Back to 94%")
  expect scores(first) == ["94%"]
}

test "a piece that's put back just after a Start over that its tab missed is the only try" {
  set_time_limit(120s)
  tab = open_game("/?slab=8")
  try_out(tab, at(:star, 36, 70, 180))
  cut(tab, at(:star, 36, 75, 180))
  attempt = saved_attempt(cuts: [at(:star, 36, 75, 180)], presses: 1, round: 1)
  store_save(tab, save_of([saved_slab(8, attempt: attempt)]), is_heard: false)
  tab.click("Put back")
  tab.click("Back to 84%")
  expect scores(tab) == ["84%"]
}
