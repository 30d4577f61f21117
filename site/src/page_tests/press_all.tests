// When Press all is ready, and what it cuts. kneading.tests has how its pieces are served.
import test_tabs { css, open_tab, wait }

import ../rules/handwritten { save_of, saved_attempt, saved_slab }
import ../rules/samples { at }
import ../rules/saves
import ../rules/shapes { Shape }
import ./helpers {
  by_title, choose, cut, cut_all, held, lay, marks, open_game, picked, press_all_note, scores,
  status, store_save, stored_save,
}

with test_tabs

test "Press all waits for a clash to be cleared, and then finishes the slab" {
  set_time_limit(120s)
  tab = open_game("/?slab=5")
  for cutter in [at(:fish, 77, 74, 255), at(:turtle, 118, 98, 30), at(:moon, 41, 112, 240)] {
    lay(tab, cutter)
  }

  expect marks(tab) == ["", "", ""] and tab.is_enabled("Press all")
  tab.press("right")
  expect marks(tab) == ["Clashes", "Clashes", ""] and tab.is_disabled("Press all")
  expect press_all_note(tab) == "Not while cutters clash."
  tab.press("a")
  expect stored_save(tab) is none and status(tab).contains("clashes")

  tab.press("left")
  tab.press("a")
  wait(6s)
  expect tab.texts(css(".summary")) == ["9 of 9 stars, in 3 presses, with no hints"]
  expect tab.stored_keys(:local) == ["cut-and-knead"]
  expect tab.texts(css(".results .first-try")) == ["First try ★ 9 of 9"]
  tab.click("Copy result")
  expect (tab.copied() else "").contains(
    "\n9 of 9 stars, in 3 presses, with no hints\nFirst try ★ 9 of 9\n"
  )
}

test "Press all cuts only the cutters that are out, and then picks the first unfilled card" {
  set_time_limit(120s)
  tab = open_game("/?slab=8")
  expect tab.is_disabled("Press all")
  expect press_all_note(tab) == "Needs two or more cutters out."
  lay(tab, at(:fish, 80, 60, 0))
  lay(tab, at(:elephant, 204, 108, 240))
  cut(tab, at(:star, 60, 50, 0))
  expect scores(tab) == ["75%"] and tab.is_disabled("Press all")
  expect press_all_note(tab) == "Not while a cutter is over a hole."

  cut_all(tab, [at(:fish, 162, 49, 60)])
  wait(1s)
  expect scores(tab) == ["75%", "100%", "100%"] and picked(tab).ends_with("star")
  expect tab.has_text(css(".order:nth-child(3)"), "To cut") and tab.count(css(".contents")) == 0
  expect by_title(tab) == ["First try ★ 6 so far"]
}

test "each piece from Press all counts as a press, and can be put back by itself" {
  set_time_limit(120s)
  tab = open_game("/?slab=8")
  cut_all(tab, [
    at(:star, 36, 75, 180), at(:fish, 162, 53, 60), at(:rabbit, 112, 79, 135),
    at(:elephant, 204, 128, 240),
  ])
  expect scores(tab) == ["84%", "95%", "100%", "89%"] and tab.count(css(".results")) == 0
  expect by_title(tab) == ["First try ★ 6 of 12"]
  tab.click("Put back")
  expect scores(tab) == ["95%", "100%", "89%"]
  cut(tab, at(:star, 36, 67, 180))
  wait(1s)
  expect tab.texts(css(".summary")) == ["9 of 12 stars, in 5 presses, with no hints"]
  expect by_title(tab) == ["Best ★ 9 of 12", "First try ★ 6 of 12"]
  tab.click("Keep working")
  tab.click("Slabs")
  expect tab.texts(css(".tile", showing: "First try"))
    == ["8. Raspberry Ripple ★ 9 of 12 First try ★ 6 of 12"]
  tab.click(css(".tile", showing: "Sunset"))
  tab.click("Slabs")
  expect by_title(tab) == [] and tab.texts(css(".tile .first-try")) == ["First try ★ 6 of 12"]
}

test "Press all says that every order is cut for as long as each has a piece, even a miss" {
  set_time_limit(120s)
  tab = open_game()
  cut(tab, at(:star, 120, 107, 60))
  expect press_all_note(tab) == "Needs two or more cutters out."
  cut(tab, at(:moon, 160, 33, 30))
  expect scores(tab) == ["77%", "100%"] and press_all_note(tab) == "Every order is cut."
  tab.click("Put back")
  expect press_all_note(tab) == "Needs two or more cutters out."
}

test "Press all cuts nothing if another tab has just taken the clay or the order of any cutter" {
  set_time_limit(120s)
  (taken, score) = each((at(:rabbit, 162, 49, 0), "64%"), (at(:fish, 162, 49, 60), "100%"))
  first = open_game("/?slab=8")
  lay(first, at(:star, 36, 67, 180))
  lay(first, at(:fish, 162, 49, 60))

  // The cut is made in another browser, so that the first tab can be kept from hearing of it.
  elsewhere = open_tab("/?slab=8", browser: "elsewhere")
  elsewhere.set_frame_rate(10)
  cut(elsewhere, taken)
  save = stored_save(elsewhere) else ""
  store_save(first, save, is_heard: false)
  first.click("Press all")
  wait(3s)
  expect status(first) == "Nothing was cut. Another tab had taken some of the clay, or an order."
  expect scores(first) == [score] and stored_save(first) == save
  expect saves.read(save)?.attempt_at(8).presses == 1
  choose(first, :star)
  expect held(first) == at(:star, 36, 67, 180) and status(first).starts_with("Drag the star")

  second = open_game("/?slab=8")
  choose(second, taken.shape)
  second.click("Put back")
  for tab in [first, second] {
    expect by_title(tab) == ["First try ★ {if score == "100%" { 3 } else { 0 }} of 12"]
  }
}

test "the bench says that Press all was forestalled until the player does something else" {
  set_time_limit(120s)
  tab = open_game("/?slab=8")
  lay(tab, at(:fish, 162, 49, 60))
  lay(tab, at(:star, 36, 67, 180))
  attempt = saved_attempt(cuts: [at(:rabbit, 162, 49, 0)], presses: 1)
  store_save(tab, save_of([saved_slab(8, attempt: attempt)]), is_heard: false)
  tab.click("Press all")
  refusal = "Nothing was cut. Another tab had taken some of the clay, or an order."
  expect status(tab) == refusal
  choose(tab, :star)
  expect status(tab) == refusal

  advice = "Drag the star to slide it, or its ring to turn it. Then press."
  match each("slide", "pick another card", "hint", "go to another slab") {
    "slide" => tab.press("right")
    "pick another card" => for shape in [Shape.fish, :star] { choose(tab, shape) }
    "hint" => tab.press("h")
    else => {
      tab.click("Slabs")
      tab.click(css(".tile", showing: "Sunset"))
    }
  }

  expect status(tab) == advice
}
