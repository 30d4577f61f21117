// A double click presses on the mat, and is a single click anywhere else.
import test_tabs { BrowserTab, css, open_blank_tab, wait }

import ../rules/cutter { Cutter }
import ../rules/samples { at, dealt }
import ../rules/shapes { Shape }
import ./helpers { choose, held, lay, open_game, point_to, scores, solve, stored_save, title }

with test_tabs

test "a double click on the mat presses, even soon after a dialog" {
  set_time_limit(120s)
  tab = open_game()
  tab.click("How to play")
  tab.click("Close")
  wait(700ms)
  point_to(tab, 60.0, 60.0)
  tab.double_click(css("#cutters"))
  wait(3s)
  tab.click("Put back")
  expect held(tab) == at(:star, 60, 60, 0)
}

// What may happen while the button is held, and whether that slides or turns the cutter.
table Hold      | moves_the_cutter: Bool {
  nothing       | false
  tremble       | false
  nudge         | true
  drag_and_undo | true
  wheel         | true
  arrow_key     | true
  turning_key   | true
}

fn Hold.click_at(self, tab: BrowserTab, x: F64, y: F64) {
  point_to(tab, x, y)
  tab.pointer_down()
  match self {
    :nothing => {}
    :tremble => point_to(tab, x + 0.3, y)
    :nudge => point_to(tab, x, y + 1.0)
    :drag_and_undo => for down in [20.0, 0.0] { point_to(tab, x, y + down) }
    :wheel => tab.scroll_by(css("#cutters"), 0.0, 100.0)
    :arrow_key => tab.press("left")
    :turning_key => tab.press("e")
  }

  tab.pointer_up()
}

test "a double click presses exactly when the cutter lies still while each click is held" {
  set_time_limit(120s)
  hold = each(Hold.all)
  tab = open_game("/?slab=8")
  tab.set_reduced_motion(true)

  // The clicks are on the cutter, on its ring and on bare clay.
  for x in [60.0, 60.0 + Shape.star.ring_radius(), 180.0] {
    for clicks in [[hold, :nothing], [Hold.nothing, hold]] {
      lay(tab, at(:star, 60, 80, 0))
      for click in clicks { click.click_at(tab, x, 80.0) }
      tab.fire_event(css("#cutters"), "dblclick")
      expect scores(tab).size == if hold.moves_the_cutter { 0 } else { 1 }
      choose(tab, :star)
      tab.press("u")
    }
  }
}

test "a double click on Press cuts one piece" {
  tab = open_game()
  tab.set_reduced_motion(each(false, true))
  lay(tab, dealt(1).order(:star).cutter)
  tab.double_click("Press")
  wait(6s)
  expect scores(tab) == ["100%"] and held(tab)?.shape == Shape.moon
}

test "a double click takes only one hint, and doesn't press a piece that it puts back" {
  tab = open_game("/?slab=4")
  tab.double_click("Hint: show the recipe")
  expect tab.is_enabled("Hint: show the place")

  tab.resize(390, 800)
  tab.click("Press")
  wait(3s)
  tab.point_at("Put back", 300.0, 20.0)
  tab.double_click("Put back")
  expect held(tab)?.shape == Shape.star
}

test "a double click on Next slab cuts nothing from the next slab" {
  set_time_limit(120s)
  tab = open_game()
  solve(tab, 1)
  tab.double_click("Next slab")
  wait(3s)
  expect title(tab) == "2. Sunset" and scores(tab) == []
}

// The save and the cutter in hand after some clicks, of which the last may be a double one. The
// first slab's star begins where it belongs, and with less motion nothing holds up a second click.
fn outcome(clicks: [Str], is_double: Bool) -> (Text?, Cutter?) {
  tab = open_blank_tab(browser: "{is_double}")
  tab.set_reduced_motion(true)
  tab.set_frame_rate(10)
  tab.visit("/")
  lay(tab, dealt(1).order(:star).cutter)
  for target in clicks[..clicks.size - 1] {
    tab.click(target)
    wait(1s)
  }

  last = clicks[clicks.size - 1]
  if is_double { tab.double_click(last) } else { tab.click(last) }
  wait(1s)
  (stored_save(tab), held(tab))
}

test "a double click on a button does what one click does, whatever lies under it" {
  set_time_limit(120s)
  clicks: List<Text> = each(
    ["Press"],
    ["Hint: show the place"],
    ["Press", "Start over", "Cancel"],
    ["Press", "Start over", "Put them all back"],
    ["Slabs", css(".tile", showing: "Primaries")],
    ["Slabs", "Today's slab"],
    ["How to play", "Close"],
  )
  expect outcome(clicks, true) == outcome(clicks, false)
}
