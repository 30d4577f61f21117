// Playing with the keys.
import test_tabs { wait }

import ../rules/samples { at, dealt }
import ../rules/shapes { Shape }
import ./helpers { held, lay, open_game, point_to, scores }

with test_tabs

test "the keys slide and turn a cutter, and go further with Shift" {
  tab = open_game()
  for key in ["left", "left", "right", "shift+up", "down", "shift+e", "q"] { tab.press(key) }
  expect held(tab) == at(:star, 119, 73, 14)
}

test "the keys press, put back, give a hint and go round the cards" {
  tab = open_game()
  tab.press("p")
  tab.press("u")  // This is too soon, since the piece is still being kneaded.
  wait(3s)
  expect scores(tab).size == 1
  tab.press("n")
  expect held(tab)?.shape == Shape.moon
  tab.press("n")
  tab.press("u")
  expect scores(tab) == [] and held(tab)?.shape == Shape.star
  tab.press("h")
  expect tab.is_disabled("Hint: show the place")
}

test "a key that's held down presses only one cutter" {
  tab = open_game()
  key = each("p", "enter")
  lay(tab, dealt(1).order(:star).cutter)
  tab.key_down(key)
  wait(3s)
  tab.key_repeat(key)
  wait(3s)
  expect scores(tab) == ["100%"] and held(tab)?.shape == Shape.moon
}

test "a drag doesn't carry over to a cutter that a key picks up" {
  tab = open_game()
  point_to(tab, 120.0, 80.0)
  tab.pointer_down()
  tab.press("n")
  moon = held(tab)
  point_to(tab, 180.0, 60.0)
  tab.pointer_up()
  expect moon?.shape == Shape.moon and held(tab) == moon
}
