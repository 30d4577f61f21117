// How to play.
import test_tabs { css }

import ../rules/samples { at }
import ./helpers { held, open_game }

with test_tabs

test "the help gives real mixes, and the keys rest while it's open" {
  tab = open_game()
  tab.click("How to play")
  expect tab.has_text(css(".examples p:first-child"), "Clover")
  tab.press("left")
  tab.press("escape")
  expect held(tab) == at(:star, 120, 80, 0)
}

test "the help explains clashes, Press all with its key, and the first try" {
  tab = open_game()
  tab.click("How to play")
  expect tab.texts(css(".help ul strong"))
    == ["Lay out your cutters.", "Press all", "Each slab has one first try."]
  expect tab.has_text(css(".help ul"), "clash")
    and tab.texts(css(".keys dl"))[0].contains("Press all A")
}

test "the help explains going back to a best try, with its key" {
  tab = open_game()
  tab.click("How to play")
  expect tab.has_text(css(".help ol"), "“Back to 94%” brings it back")
  expect tab.texts(css(".keys dl"))[0].contains("Back to best try B")
}
