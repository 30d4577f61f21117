import test_tabs { BrowserTab, css, wait }

import ./page_tests/helpers {
  by_title, color_on, cut, cut_all, held, lay, marks, open_game, picked, scores, status,
  stored_save, try_out, way_back,
}
import ./rules/samples { at, dealt }

with test_tabs

fn guide(tab: BrowserTab) -> List<Text> { tab.texts(css("#guide .portion")) }

fn as_words(piece: Piece) -> List<Text> {
  piece.tally.portions().map(portion => "{portion.percent}% {portion.pigment.name}")
}

test "an order's hints give its recipe and then its place, and outlast a reload" {
  tab = open_game("/?slab=4")
  wanted = dealt(4).order(:star)
  expect guide(tab) == []
  tab.click("Hint: show the recipe")
  expect guide(tab) == as_words(wanted)

  tab.click("Hint: show the place")
  tab.reload()
  expect tab.is_disabled("Hint: show the place") and guide(tab) == as_words(wanted)
  expect status(tab) == "The dotted outline shows where this color came from."
  wait(200ms)
  for i, point in wanted.cutter.outline() {
    if i % 5 != 0 { continue }
    expect color_on(tab, "#cutters", point.x.to_int_clamped(), point.y.to_int_clamped()).a > 100
  }

  helpers.choose(tab, :turtle)
  expect guide(tab) == [] and tab.is_enabled("Hint: show the recipe")
}

test "a hint says which piece took the clay that an order came from" {
  tab = open_game()
  place = dealt(1).order(:moon).cutter
  cut(tab, at(:star, 0, 0, 0).moved_to(place.x, place.y))
  helpers.choose(tab, :moon)
  tab.click("Hint: show the place")
  expect status(tab)
    == "Part of the moon's place went into the star. Put that back, or look elsewhere."
}

test "a piece that's put back stays on the gauge as the last try" {
  tab = open_game("/?slab=4")
  last_try = at(:star, 120, 80, 0)
  cut(tab, last_try)
  tab.click("Put back")
  lay(tab, at(:star, 60, 60, 0))
  expect guide(tab) == as_words(dealt(4).board.piece_under(last_try) else panic("there's room"))
  expect tab.name_of(css("#guide")) == "Last try"
    and status(tab).starts_with("Your last star scored")
}

fn press_all_note(tab: BrowserTab) -> Text { tab.texts(css("#press-all-note")).join("") }

test "Press all waits for a clash to be cleared, and then finishes the slab" {
  set_time_limit(120s)
  tab = open_game("/?slab=5")
  for cutter in [at(:fish, 77, 74, 255), at(:turtle, 118, 98, 30), at(:moon, 41, 112, 240)] {
    lay(tab, cutter)
  }

  expect marks(tab) == ["", "", ""] and tab.is_enabled("Press all")
  tab.press("right")
  expect marks(tab) == ["Clashes", "Clashes", ""] and tab.is_disabled("Press all")
  expect press_all_note(tab) == "Not while cutters clash."
  tab.press("a")
  expect stored_save(tab) is none and status(tab).contains("clashes")

  tab.press("left")
  tab.press("a")
  wait(6s)
  expect tab.texts(css(".summary")) == ["9 of 9 stars, in 3 presses, with no hints"]
  expect tab.stored_keys(:local) == ["cut-and-knead"]
  expect tab.texts(css(".results .first-try")) == ["First try ★ 9 of 9"]
  tab.click("Copy result")
  expect (tab.copied() else "").contains(
    "\n9 of 9 stars, in 3 presses, with no hints\nFirst try ★ 9 of 9\n"
  )
}

test "Press all cuts only the cutters that are out, and then picks the first unfilled card" {
  set_time_limit(120s)
  tab = open_game("/?slab=8")
  expect tab.is_disabled("Press all")
  expect press_all_note(tab) == "Needs two or more cutters out."
  lay(tab, at(:fish, 80, 60, 0))
  lay(tab, at(:elephant, 204, 108, 240))
  cut(tab, at(:star, 60, 50, 0))
  expect scores(tab) == ["75%"] and tab.is_disabled("Press all")
  expect press_all_note(tab) == "Not while a cutter is over a hole."

  cut_all(tab, [at(:fish, 162, 49, 60)])
  wait(1s)
  expect scores(tab) == ["75%", "100%", "100%"] and picked(tab).ends_with("star")
  expect tab.has_text(css(".order:nth-child(3)"), "To cut") and tab.count(css(".contents")) == 0
  expect by_title(tab) == ["First try ★ 6 so far"]
}

test "each piece from Press all counts as a press, and can be put back by itself" {
  set_time_limit(120s)
  tab = open_game("/?slab=8")
  cut_all(tab, [
    at(:star, 36, 75, 180), at(:fish, 162, 53, 60), at(:rabbit, 112, 79, 135),
    at(:elephant, 204, 128, 240),
  ])
  expect scores(tab) == ["84%", "95%", "100%", "89%"] and tab.count(css(".results")) == 0
  expect by_title(tab) == ["First try ★ 6 of 12"]
  tab.click("Put back")
  expect scores(tab) == ["95%", "100%", "89%"]
  cut(tab, at(:star, 36, 67, 180))
  wait(1s)
  expect tab.texts(css(".summary")) == ["9 of 12 stars, in 5 presses, with no hints"]
  expect by_title(tab) == ["Best ★ 9 of 12", "First try ★ 6 of 12"]
  tab.click("Keep working")
  tab.click("Slabs")
  expect tab.texts(css(".tile", showing: "First try"))
    == ["8. Raspberry Ripple ★ 9 of 12 First try ★ 6 of 12"]
  tab.click(css(".tile", showing: "Sunset"))
  tab.click("Slabs")
  expect by_title(tab) == [] and tab.texts(css(".tile .first-try")) == ["First try ★ 6 of 12"]
}

test "Press all says that every order is cut for as long as each has a piece, even a miss" {
  set_time_limit(120s)
  tab = open_game()
  cut(tab, at(:star, 120, 107, 60))
  expect press_all_note(tab) == "Needs two or more cutters out."
  cut(tab, at(:moon, 160, 33, 30))
  expect scores(tab) == ["77%", "100%"] and press_all_note(tab) == "Every order is cut."
  tab.click("Put back")
  expect press_all_note(tab) == "Needs two or more cutters out."
}

fn saved_presses(tab: BrowserTab, number: SlabNumber) -> u16? {
  saves.read(try stored_save(tab))?.attempt_at(number).presses
}

test "going back brings the best try to its card at once, and it's saved like any other piece" {
  set_time_limit(120s)
  tab = open_game("/?slab=8")
  cut(tab, at(:star, 36, 70, 180))
  save = stored_save(tab)
  tab.press("b")
  expect scores(tab) == ["94%"] and way_back(tab) == ""
  expect stored_save(tab) == save
  tab.click("Put back")
  cut(tab, at(:star, 36, 75, 180))
  expect scores(tab) == ["84%"]

  tab.click("Back to 94%")
  expect scores(tab) == ["94%"] and tab.name_of(css(".order .stars")) == "2 of 3 stars"
  expect tab.texts(css("#mix .portion")) == ["27% blue", "73% white"]
  expect tab.name_of(css("#guide")) == "Last try"
  expect guide(tab) == ["1% yellow", "20% blue", "79% white"]
  expect way_back(tab) == "" and tab.count(css("#lump")) == 0

  tab.reload()
  expect scores(tab) == ["94%"]
  helpers.choose(tab, :star)
  tab.click("Put back")
  expect held(tab) == at(:star, 36, 70, 180)
}

test "B goes back to the best of an order's own tries, and takes its cutter off the slab" {
  set_time_limit(120s)
  tab = open_game("/?slab=8")
  for y in [58, 53, 63] { try_out(tab, at(:fish, 162, y, 60)) }
  expect way_back(tab) == "Back to 95%" and color_on(tab, "#slab", 162, 53).a == 255
  helpers.choose(tab, :rabbit)
  tab.press("b")
  expect way_back(tab) == "" and scores(tab) == []

  helpers.choose(tab, :fish)
  tab.press("b")
  expect scores(tab) == ["95%"] and held(tab) is none and picked(tab).ends_with("fish")
  expect saved_presses(tab, 8) == 3 and tab.stored_keys(:local) == ["cut-and-knead"]
  wait(1s)
  expect color_on(tab, "#slab", 162, 53).a == 0
}

test "a tie offers no way back, and the later piece is the best try" {
  set_time_limit(120s)
  tab = open_game("/?slab=8")
  try_out(tab, at(:star, 36, 70, 180))
  cut(tab, at(:star, 36, 64, 180))
  expect scores(tab) == ["94%"] and way_back(tab) == ""
  tab.click("Put back")
  tab.click("Back to 94%")
  expect tab.texts(css("#mix .portion")) == ["37% blue", "63% white"]
}

test "going back can finish a slab, and counts toward its best stars" {
  set_time_limit(120s)
  tab = open_game()
  try_out(tab, at(:star, 140, 107, 60))
  cut(tab, at(:star, 120, 107, 60))
  cut(tab, at(:moon, 160, 33, 30))
  wait(1s)
  expect scores(tab) == ["77%", "100%"] and tab.count(css(".results")) == 0
  expect press_all_note(tab) == "Every order is cut."
  helpers.choose(tab, :star)
  tab.click("Back to 93%")
  wait(1s)
  expect tab.texts(css(".summary")) == ["5 of 6 stars, in 3 presses, with no hints"]
  expect by_title(tab) == ["Best ★ 5 of 6", "First try ★ 2 of 6"]
}

test "a card stays picked when its best try is spot on" {
  set_time_limit(120s)
  tab = open_game()
  try_out(tab, dealt(1).order(:star).cutter)
  tab.double_click("Back to 100%")
  wait(3s)
  expect scores(tab) == ["100%"] and picked(tab).ends_with("star")
}

test "there's no going back until the last of Press all's pieces is served" {
  set_time_limit(120s)
  tab = open_game("/?slab=8")
  try_out(tab, at(:star, 36, 70, 180))
  lay(tab, at(:star, 36, 75, 180))
  lay(tab, at(:fish, 162, 49, 60))
  tab.click("Press all")
  for served in 0..2 {
    for shape in [Shape.star, :fish] {
      helpers.choose(tab, shape)
      tab.press("b")
      expect way_back(tab) == "" and scores(tab).size == served
    }

    wait(1600ms)
  }

  expect scores(tab) == ["84%", "100%"] and picked(tab).ends_with("star")
  expect way_back(tab) == "Back to 94%"
}

test "there's no going back while another order's single piece is kneaded" {
  set_time_limit(120s)
  tab = open_game("/?slab=8")
  try_out(tab, at(:star, 36, 70, 180))
  lay(tab, at(:fish, 162, 49, 60))
  tab.click("Press")
  helpers.choose(tab, :star)
  tab.press("b")
  expect way_back(tab) == ""
  wait(3s)
  expect scores(tab) == ["100%"] and way_back(tab) == "Back to 94%"
}

test "a miss is a best try too, until a reload, Start over or a visit to another slab" {
  set_time_limit(120s)
  tab = open_game("/?slab=8")
  try_out(tab, at(:star, 36, 75, 180))
  expect way_back(tab) == "Back to 84%"
  match each("reload", "start over", "visit") {
    "reload" => tab.reload()
    "start over" => helpers.start_over(tab)
    else => {
      tab.click("Slabs")
      tab.click(css(".tile", showing: "Two Colors"))
      expect way_back(tab) == ""
      tab.back()
    }
  }

  tab.press("b")
  expect picked(tab).ends_with("star") and way_back(tab) == "" and scores(tab) == []
}

test "a best try waits for any piece that has taken its clay, and the card keeps what it has" {
  set_time_limit(120s)
  tab = open_game("/?slab=8")
  try_out(tab, at(:star, 36, 70, 180))
  if each(false, true) { cut(tab, at(:star, 160, 80, 0)) }
  cut(tab, at(:fish, 50, 70, 0))
  helpers.choose(tab, :star)
  (save, cutter) = (stored_save(tab), held(tab))
  expect tab.is_disabled("Back to 94%")
  expect tab.texts(css("#go-back-note")) == ["The fish is in the way."]
  tab.press("b")
  expect stored_save(tab) == save and held(tab) == cutter
  expect guide(tab) == ["27% blue", "73% white"]

  // The fish's cutter is left lying there, which is in nobody's way.
  helpers.choose(tab, :fish)
  tab.click("Put back")
  helpers.choose(tab, :star)
  expect not tab.has_text(css(".bench"), "in the way")
  tab.click("Back to 94%")
  expect scores(tab) == ["94%"] and marks(tab) == ["", "Over a hole", "", ""]
}
