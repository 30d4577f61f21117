import test_tabs { css, wait }

import ./helpers { held, lay, open_game, point_to, scores }
import ./rules/samples { at, dealt }
import ./rules/shapes { Shape }

with test_tabs

test "the keys slide and turn a cutter, and go further with Shift" {
  tab = open_game()
  for key in ["left", "left", "right", "shift+up", "down", "shift+e", "q"] { tab.press(key) }
  expect held(tab) == at(:star, 119, 73, 14)
}

test "the keys press, put back, give a hint and go round the cards" {
  tab = open_game()
  tab.press("p")
  tab.press("u")  // This is too soon, since the piece is still being kneaded.
  wait(3s)
  expect scores(tab).size == 1
  tab.press("n")
  expect held(tab)?.shape == Shape.moon
  tab.press("n")
  tab.press("u")
  expect scores(tab) == [] and held(tab)?.shape == Shape.star
  tab.press("h")
  expect tab.is_disabled("Hint: show the place")
}

test "a key that's held down presses only one cutter" {
  tab = open_game()
  key = each("p", "enter")
  lay(tab, dealt(1).order(:star).cutter)
  tab.key_down(key)
  wait(3s)
  tab.key_repeat(key)
  wait(3s)
  expect scores(tab) == ["100%"] and held(tab)?.shape == Shape.moon
}

test "a drag doesn't carry over to a cutter that a key picks up" {
  tab = open_game()
  point_to(tab, 120.0, 80.0)
  tab.pointer_down()
  tab.press("n")
  moon = held(tab)
  point_to(tab, 180.0, 60.0)
  tab.pointer_up()
  expect moon?.shape == Shape.moon and held(tab) == moon
}

test "the help gives real mixes, and the keys rest while it's open" {
  tab = open_game()
  tab.click("How to play")
  expect tab.has_text(css(".examples p:first-child"), "Clover")
  tab.press("left")
  tab.press("escape")
  expect held(tab) == at(:star, 120, 80, 0)
}

test "the help explains clashes, Press all with its key, and the first try" {
  tab = open_game()
  tab.click("How to play")
  expect tab.texts(css(".help ul strong"))
    == ["Lay out your cutters.", "Press all", "Each slab has one first try."]
  expect tab.has_text(css(".help ul"), "clash")
    and tab.texts(css(".keys dl"))[0].contains("Press all A")
}

test "the help explains going back to a best try, with its key" {
  tab = open_game()
  tab.click("How to play")
  expect tab.has_text(css(".help ol"), "“Back to 94%” brings it back")
  expect tab.texts(css(".keys dl"))[0].contains("Back to best try B")
}
