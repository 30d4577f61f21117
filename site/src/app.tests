import test_tabs { css, wait }

import ./helpers { dealt, open_game, status, title }

with test_tabs

test "the page opens on the first slab, with a cutter ready to slide" {
  tab = open_game()
  expect title(tab) == "1. Two Colors"
  expect tab.count(css(".order")) == 2
  expect status(tab) == "Drag the star to slide it, or its ring to turn it. Then press."
}

test "each card has its own order's swatch and name" {
  tab = open_game("/?slab=5")
  expect tab.texts(css(".order .name")) == ["Mint moon", "Seafoam fish", "Jade turtle"]
  puzzle = dealt(5)
  for i, shape in puzzle.shapes() {
    color = puzzle.order(shape).color()
    expect helpers.has_background(tab, ".order:nth-child({i + 1}) .swatch", color)
  }
}

test "the most crowded slab fits each screen, with the whole bench in view" {
  tab = open_game("/?slab=12")
  for (width, height) in [
    (1280, 800), (1366, 650), (768, 1024), (844, 390), (390, 700), (320, 640),
  ] {
    tab.resize(width, height)
    bench = tab.bounding_box(css(".bench"))
    expect not tab.overflows_horizontally(css("html")) and bench.y + bench.height <= F64(height)
    expect not tab.overflows_horizontally(css(".tools"))
  }
}

test "nothing that's clicked at random breaks the page" {
  set_time_limit(120s)
  open_game().run_random_steps(40)
}
