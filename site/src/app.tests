import test_tabs { css, open_blank_tab, wait }

import ./page_tests/helpers { has_background, held, lay, open_game, stored_save }
import ./rules/cutter { Cutter }
import ./rules/samples { dealt }

with test_tabs

test "each card has its own order's swatch and name" {
  tab = open_game("/?slab=5")
  expect tab.texts(css(".order .name")) == ["Mint moon", "Seafoam fish", "Jade turtle"]
  puzzle = dealt(5)
  for i, shape in puzzle.shapes() {
    color = puzzle.order(shape).color()
    expect has_background(tab, ".order:nth-child({i + 1}) .swatch", color)
  }
}

test "nothing that's clicked at random breaks the page" {
  set_time_limit(120s)
  open_game().run_random_steps(40)
}

// The save and the cutter in hand after some clicks, of which the last may be a double one. The
// first slab's star begins where it belongs, and with less motion nothing holds up a second click.
fn outcome(clicks: [Str], is_double: Bool) -> (Text?, Cutter?) {
  tab = open_blank_tab(browser: "{is_double}")
  tab.set_reduced_motion(true)
  tab.set_frame_rate(10)
  tab.visit("/")
  lay(tab, dealt(1).order(:star).cutter)
  for target in clicks[..clicks.size - 1] {
    tab.click(target)
    wait(1s)
  }

  last = clicks[clicks.size - 1]
  if is_double { tab.double_click(last) } else { tab.click(last) }
  wait(1s)
  (stored_save(tab), held(tab))
}

test "a double click on a button does what one click does, whatever lies under it" {
  set_time_limit(120s)
  clicks: List<Text> = each(
    ["Press"],
    ["Hint: show the place"],
    ["Press", "Start over", "Cancel"],
    ["Press", "Start over", "Put them all back"],
    ["Slabs", css(".tile", showing: "Primaries")],
    ["Slabs", "Today's slab"],
    ["How to play", "Close"],
  )
  expect outcome(clicks, true) == outcome(clicks, false)
}
