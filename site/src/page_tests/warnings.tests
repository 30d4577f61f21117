// The warnings on a cutter that clashes or is over a hole.
import test_tabs { BrowserTab, wait }

import ../rules/samples { at }
import ./helpers { choose, color_on, cut, lay, marks, open_game, point_to, status }

with test_tabs

test "cards are marked during a drag, from the first cell that two cutters share" {
  set_time_limit(120s)
  tab = open_game("/?slab=5")
  lay(tab, at(:fish, 77, 74, 255))
  lay(tab, at(:turtle, 118, 98, 30))
  lay(tab, at(:moon, 41, 112, 240))
  expect marks(tab) == ["", "", ""]
  point_to(tab, 41.0, 112.0)
  tab.pointer_down()
  point_to(tab, 42.0, 112.0)
  expect marks(tab) == ["Clashes", "Clashes", ""]
  expect status(tab) == "The moon clashes with the fish."
  point_to(tab, 100.0, 90.0)
  expect status(tab) == "The moon clashes with the fish and turtle."
  point_to(tab, 42.0, 112.0)
  tab.pointer_up()

  choose(tab, :turtle)
  expect status(tab).starts_with("Drag the turtle")
  choose(tab, :fish)
  expect status(tab) == "The fish clashes with the moon." and tab.is_enabled("Press")
  tab.resize(390, 844)
  expect marks(tab) == ["Clashes", "Clashes", ""]
}

test "a cutter that's over a hole and clashes too has both marks" {
  set_time_limit(120s)
  tab = open_game("/?slab=8")
  cut(tab, at(:star, 60, 80, 0))
  lay(tab, at(:rabbit, 135, 80, 0))
  lay(tab, at(:fish, 100, 80, 0))
  expect marks(tab) == ["", "Over a hole, Clashes", "Clashes", ""]
  expect status(tab) == "The fish is over a hole, and clashes with the rabbit."
}

// The sign is dark, with a red exclamation mark. Nothing else is drawn in the middle of a cutter.
fn has_sign(tab: BrowserTab, x: Int, y: Int) -> Bool {
  (mark, beside) = (color_on(tab, "#cutters", x, y - 2), color_on(tab, "#cutters", x + 3, y + 2))
  mark.r > mark.b + 50 and beside.a == 255 and beside.r < 70
}

test "a cutter has a warning sign only while it's over a hole or clashes, in hand or not" {
  set_time_limit(120s)
  is_hole = each(false, true)
  tab = open_game()
  moon = at(:moon, 60, 80, 0)
  if is_hole { cut(tab, moon) } else { lay(tab, moon) }
  lay(tab, at(:star, 180, 80, 0))
  point_to(tab, 180.0, 80.0)
  tab.pointer_down()
  for (x, is_marked) in [(100, true), (180, false), (100, true)] {
    point_to(tab, F64(x), 80.0)
    wait(500ms)
    expect has_sign(tab, x, 80) == is_marked
    expect has_sign(tab, 60, 80) == (is_marked and not is_hole)
  }

  tab.pointer_up()
  choose(tab, :moon)
  wait(500ms)
  expect has_sign(tab, 100, 80)
}
