// The button that turns the sound off.
import test_tabs { wait }

import ./helpers { open_game, scores }

with test_tabs

test "sound stays off after a reload, and the game goes on without it" {
  tab = open_game()
  tab.click("Turn sound off")
  tab.reload()
  tab.click("Press")
  wait(3s)
  expect scores(tab).size == 1
  tab.click("Turn sound on")
  expect tab.is_visible("Turn sound off")
}
