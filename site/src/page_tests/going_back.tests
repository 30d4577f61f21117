// Going back to a best try.
import test_tabs { BrowserTab, css, wait }

import ../rules/catalog { SlabNumber }
import ../rules/handwritten { save_of, saved_attempt, saved_slab }
import ../rules/samples { at, dealt }
import ../rules/saves
import ../rules/shapes { Shape }
import ./helpers {
  by_title, choose, color_on, cut, guide, held, lay, marks, open_game, picked, press_all_note,
  scores, start_over, store_save, stored_save, try_out, way_back,
}

with test_tabs

fn saved_presses(tab: BrowserTab, number: SlabNumber) -> u16? {
  saves.read(try stored_save(tab))?.attempt_at(number).presses
}

test "going back brings the best try to its card at once, and it's saved like any other piece" {
  set_time_limit(120s)
  tab = open_game("/?slab=8")
  cut(tab, at(:star, 36, 70, 180))
  save = stored_save(tab)
  tab.press("b")
  expect scores(tab) == ["94%"] and way_back(tab) == ""
  expect stored_save(tab) == save
  tab.click("Put back")
  cut(tab, at(:star, 36, 75, 180))
  expect scores(tab) == ["84%"]

  tab.click("Back to 94%")
  expect scores(tab) == ["94%"] and tab.name_of(css(".order .stars")) == "2 of 3 stars"
  expect tab.texts(css("#mix .portion")) == ["27% blue", "73% white"]
  expect tab.name_of(css("#guide")) == "Last try"
  expect guide(tab) == ["1% yellow", "20% blue", "79% white"]
  expect way_back(tab) == "" and tab.count(css("#kneaded-piece")) == 0

  tab.reload()
  expect scores(tab) == ["94%"]
  choose(tab, :star)
  tab.click("Put back")
  expect held(tab) == at(:star, 36, 70, 180)
}

test "B goes back to the best of an order's own tries, and takes its cutter off the slab" {
  set_time_limit(120s)
  tab = open_game("/?slab=8")
  for y in [58, 53, 63] { try_out(tab, at(:fish, 162, y, 60)) }
  expect way_back(tab) == "Back to 95%" and color_on(tab, "#slab", 162, 53).a == 255
  choose(tab, :rabbit)
  tab.press("b")
  expect way_back(tab) == "" and scores(tab) == []

  choose(tab, :fish)
  tab.press("b")
  expect scores(tab) == ["95%"] and held(tab) is none and picked(tab).ends_with("fish")
  expect saved_presses(tab, 8) == 3 and tab.stored_keys(:local) == ["cut-and-knead"]
  wait(1s)
  expect color_on(tab, "#slab", 162, 53).a == 0
}

test "going back can finish a slab, and counts toward its best stars" {
  set_time_limit(120s)
  tab = open_game()
  try_out(tab, at(:star, 140, 107, 60))
  cut(tab, at(:star, 120, 107, 60))
  cut(tab, at(:moon, 160, 33, 30))
  wait(1s)
  expect scores(tab) == ["77%", "100%"] and tab.count(css(".results")) == 0
  expect press_all_note(tab) == "Every order is cut."
  choose(tab, :star)
  tab.click("Back to 93%")
  wait(1s)
  expect tab.texts(css(".summary")) == ["5 of 6 stars, in 3 presses, with no hints"]
  expect by_title(tab) == ["Best ★ 5 of 6", "First try ★ 2 of 6"]
}

test "a card stays picked when its best try is spot on" {
  set_time_limit(120s)
  tab = open_game()
  try_out(tab, dealt(1).order(:star).cutter)
  tab.double_click("Back to 100%")
  wait(3s)
  expect scores(tab) == ["100%"] and picked(tab).ends_with("star")
}

test "there's no going back until the last of Press all's pieces is served" {
  set_time_limit(120s)
  tab = open_game("/?slab=8")
  try_out(tab, at(:star, 36, 70, 180))
  lay(tab, at(:star, 36, 75, 180))
  lay(tab, at(:fish, 162, 49, 60))
  tab.click("Press all")
  for served in 0..2 {
    for shape in [Shape.star, :fish] {
      choose(tab, shape)
      tab.press("b")
      expect way_back(tab) == "" and scores(tab).size == served
    }

    wait(1600ms)
  }

  expect scores(tab) == ["84%", "100%"] and picked(tab).ends_with("star")
  expect way_back(tab) == "Back to 94%"
}

test "there's no going back while another order's single piece is kneaded" {
  set_time_limit(120s)
  tab = open_game("/?slab=8")
  try_out(tab, at(:star, 36, 70, 180))
  lay(tab, at(:fish, 162, 49, 60))
  tab.click("Press")
  choose(tab, :star)
  tab.press("b")
  expect way_back(tab) == ""
  wait(3s)
  expect scores(tab) == ["100%"] and way_back(tab) == "Back to 94%"
}

test "a best try waits for any piece that has taken its clay, and the card keeps what it has" {
  set_time_limit(120s)
  tab = open_game("/?slab=8")
  try_out(tab, at(:star, 36, 70, 180))
  if each(false, true) { cut(tab, at(:star, 160, 80, 0)) }
  cut(tab, at(:fish, 50, 70, 0))
  choose(tab, :star)
  (save, cutter) = (stored_save(tab), held(tab))
  expect tab.is_disabled("Back to 94%")
  expect tab.texts(css("#go-back-note")) == ["The fish is in the way."]
  tab.press("b")
  expect stored_save(tab) == save and held(tab) == cutter
  expect guide(tab) == ["27% blue", "73% white"]

  // The fish's cutter is left lying there, which is in nobody's way.
  choose(tab, :fish)
  tab.click("Put back")
  choose(tab, :star)
  expect not tab.has_text(css(".bench"), "in the way")
  tab.click("Back to 94%")
  expect scores(tab) == ["94%"] and marks(tab) == ["", "Over a hole", "", ""]
}

test "going back changes nothing if another tab has just cut that order or taken the clay" {
  set_time_limit(120s)
  (taken, button) = each(
    (at(:star, 36, 67, 180), ""),
    (at(:star, 36, 75, 180), "Back to 94%"),
    (at(:fish, 50, 70, 0), "Back to 94%"),
  )
  tab = open_game("/?slab=8")
  try_out(tab, at(:star, 36, 70, 180))
  save = save_of([saved_slab(8, attempt: saved_attempt(cuts: [taken], presses: 2))])
  store_save(tab, save, is_heard: false)
  tab.click("Back to 94%")
  wait(200ms)
  expect saves.read(stored_save(tab) else "") == saves.read(save)
  expect scores(tab).size == 1 and way_back(tab) == button
  expect tab.is_visible("The fish is in the way.") == (taken.shape == :fish)
}

test "there's no going back once the save has lost the press, as to an older release's Start over" {
  set_time_limit(120s)
  save: Text? = each(none, save_of([saved_slab(8)]))
  tab = open_game("/?slab=8")
  try_out(tab, at(:star, 36, 70, 180))
  store_save(tab, save, is_heard: each(true, false))
  tab.press("b")
  expect scores(tab) == [] and way_back(tab) == ""
}

test "going back works on a slab that was started over before a reload, and saves just this" {
  set_time_limit(120s)
  tab = open_game("/?slab=8")
  tab.click("Hint: show the recipe")
  start_over(tab)
  tab.reload()
  try_out(tab, at(:star, 36, 70, 180))
  cut(tab, at(:star, 36, 75, 180))
  tab.click("Back to 94%")
  expect scores(tab) == ["94%"]
  expect stored_save(tab)
    == `{"slabs":[[8,{"attempt":{"cuts":[{"shape":"star","x":36,"y":70,"turn":180}],"presses":2,"hints":[],"round":1},"best_stars":0,"earlier_hints":[["star","recipe"]],"first_try":{"over":0}}]]}`
}
