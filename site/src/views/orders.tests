import test_tabs { css }

import ../page_tests/helpers {
  choose, cut, has_background, lay, marks, open_game, point_to, scores, status,
}
import ../rules/clay { Pigment }
import ../rules/samples { at, dealt }

with test_tabs

test "a card has a bar of what's in its cutter, unless that's put away or over a hole" {
  set_time_limit(120s)
  tab = open_game("/?slab=8")
  star = at(:star, 60, 50, 0)
  for cutter in [star, at(:fish, 80, 60, 0), at(:elephant, 204, 108, 240)] { lay(tab, cutter) }

  bar = ".order:first-child .contents"
  expect marks(tab) == ["Clashes", "Clashes", "", ""] and tab.count(css(".contents")) == 3
  expect tab.name_of(css(bar)) == "In the cutter: 1% yellow, 55% blue, 44% white"
  whole = tab.bounding_box(css(bar)).width
  for i, (pigment, part) in [(Pigment.yellow, 0.01), (:blue, 0.55), (:white, 0.44)] {
    streak = "{bar} span:nth-child({i + 1})"
    expect has_background(tab, streak, pigment.color)
    expect (tab.bounding_box(css(streak)).width - part * whole).abs() < 0.5
  }

  expect scores(tab) == [] and tab.count(css(".order .top")) == 0

  // A clash doesn't stop a single press.
  cut(tab, star)
  expect scores(tab) == ["75%"] and marks(tab) == ["", "Over a hole", "", ""]
  expect tab.count(css(".contents")) == 1 and tab.count(css(".order:last-child .contents")) == 1
  tab.click("Put back")
  expect marks(tab) == ["Clashes", "Clashes", "", ""] and tab.count(css(".contents")) == 3
}

test "a card's bar gives a trace of pigment as the gauge does" {
  tab = open_game("/?slab=11")
  lay(tab, dealt(11).order(:star).cutter)
  expect tab.name_of(css(".contents"))
    == "In the cutter: 16% red, 35% yellow, <1% blue, 44% white, 5% black"
}

test "cards are marked during a drag, from the first cell that two cutters share" {
  set_time_limit(120s)
  tab = open_game("/?slab=5")
  lay(tab, at(:fish, 77, 74, 255))
  lay(tab, at(:turtle, 118, 98, 30))
  lay(tab, at(:moon, 41, 112, 240))
  expect marks(tab) == ["", "", ""]
  point_to(tab, 41.0, 112.0)
  tab.pointer_down()
  point_to(tab, 42.0, 112.0)
  expect marks(tab) == ["Clashes", "Clashes", ""]
  expect status(tab) == "The moon clashes with the fish."
  point_to(tab, 100.0, 90.0)
  expect status(tab) == "The moon clashes with the fish and turtle."
  point_to(tab, 42.0, 112.0)
  tab.pointer_up()

  choose(tab, :turtle)
  expect status(tab).starts_with("Drag the turtle")
  choose(tab, :fish)
  expect status(tab) == "The fish clashes with the moon." and tab.is_enabled("Press")
  tab.resize(390, 844)
  expect marks(tab) == ["Clashes", "Clashes", ""]
}

test "a cutter that's over a hole and clashes too has both marks" {
  set_time_limit(120s)
  tab = open_game("/?slab=8")
  cut(tab, at(:star, 60, 80, 0))
  lay(tab, at(:rabbit, 135, 80, 0))
  lay(tab, at(:fish, 100, 80, 0))
  expect marks(tab) == ["", "Over a hole, Clashes", "Clashes", ""]
  expect status(tab) == "The fish is over a hole, and clashes with the rabbit."
}
