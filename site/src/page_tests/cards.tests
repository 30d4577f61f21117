// What an order's card shows.
import test_tabs { css }

import ../rules/clay { Pigment }
import ../rules/samples { at, dealt }
import ./helpers { cut, has_background, lay, marks, open_game, scores }

with test_tabs

test "each card has its own order's swatch and name" {
  tab = open_game("/?slab=5")
  expect tab.texts(css(".order .name")) == ["Mint moon", "Seafoam fish", "Jade turtle"]
  puzzle = dealt(5)
  for i, shape in puzzle.shapes() {
    color = puzzle.order(shape).color()
    expect has_background(tab, ".order:nth-child({i + 1}) .swatch", color)
  }
}

test "a card shows the color that was made, and not the one that was wanted" {
  tab = open_game()
  star = at(:star, 120, 80, 0)
  made = dealt(1).board.piece_under(star) else panic("there's room")
  cut(tab, star)
  expect made.color() != dealt(1).order(:star).color()
  expect tab.attribute(css(".order .top"), "fill") == "{made.color()}ff"
}

test "a card has a bar of what's in its cutter, unless that's put away or over a hole" {
  set_time_limit(120s)
  tab = open_game("/?slab=8")
  star = at(:star, 60, 50, 0)
  for cutter in [star, at(:fish, 80, 60, 0), at(:elephant, 204, 108, 240)] { lay(tab, cutter) }

  bar = ".order:first-child .contents"
  expect marks(tab) == ["Clashes", "Clashes", "", ""] and tab.count(css(".contents")) == 3
  expect tab.name_of(css(bar)) == "In the cutter: 1% yellow, 55% blue, 44% white"
  whole = tab.bounding_box(css(bar)).width
  for i, (pigment, part) in [(Pigment.yellow, 0.01), (:blue, 0.55), (:white, 0.44)] {
    streak = "{bar} span:nth-child({i + 1})"
    expect has_background(tab, streak, pigment.color)
    expect (tab.bounding_box(css(streak)).width - part * whole).abs() < 0.5
  }

  expect scores(tab) == [] and tab.count(css(".order .top")) == 0

  // A clash doesn't stop a single press.
  cut(tab, star)
  expect scores(tab) == ["75%"] and marks(tab) == ["", "Over a hole", "", ""]
  expect tab.count(css(".contents")) == 1 and tab.count(css(".order:last-child .contents")) == 1
  tab.click("Put back")
  expect marks(tab) == ["Clashes", "Clashes", "", ""] and tab.count(css(".contents")) == 3
}

test "a card's bar gives a trace of pigment as the gauge does" {
  tab = open_game("/?slab=11")
  lay(tab, dealt(11).order(:star).cutter)
  expect tab.name_of(css(".contents"))
    == "In the cutter: 16% red, 35% yellow, <1% blue, 44% white, 5% black"
}
