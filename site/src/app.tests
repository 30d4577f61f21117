import test_tabs { css }

import ./page_tests/helpers { has_background, open_game }
import ./rules/samples { dealt }

with test_tabs

test "each card has its own order's swatch and name" {
  tab = open_game("/?slab=5")
  expect tab.texts(css(".order .name")) == ["Mint moon", "Seafoam fish", "Jade turtle"]
  puzzle = dealt(5)
  for i, shape in puzzle.shapes() {
    color = puzzle.order(shape).color()
    expect has_background(tab, ".order:nth-child({i + 1}) .swatch", color)
  }
}

test "nothing that's clicked at random breaks the page" {
  set_time_limit(120s)
  open_game().run_random_steps(40)
}
