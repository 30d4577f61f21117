import test_tabs { BoundingBox, BrowserTab, css, wait }

import ../page_tests/helpers {
  choose, color_on, cut, held, is_within, lay, open_game, point_to, scores, screens, status,
}
import ../rules/cutter { Cutter }
import ../rules/grid
import ../rules/samples { at, dealt }
import ../rules/shapes { Shape }

with test_tabs

// What the gauge should say of a cutter on the first slab, which has only yellow and blue.
fn counted_by_hand(cutter: Cutter) -> List<Text> {
  var yellow = 0.0, all = 0.0
  for cell, pigment in dealt(1).board.slab.pigments {
    if not cutter.contains(grid.center_of(cell)) { continue }
    all += 1.0
    if pigment == Pigment.yellow { yellow += 1.0 }
  }

  percent = (100.0 * yellow / all).round().to_int_clamped()
  ["{percent}% yellow", "{100 - percent}% blue"]
}

test "the gauge shows what's in the cutter, above the order's recipe" {
  tab = open_game()
  star = at(:star, 150, 100, 30)
  lay(tab, star)
  expect tab.texts(css("#mix .portion")) == counted_by_hand(star)
  expect tab.texts(css("#guide .portion")) == counted_by_hand(dealt(1).order(:star).cutter)
  choose(tab, :moon)
  expect tab.texts(css("#guide .portion")) == counted_by_hand(dealt(1).order(:moon).cutter)
}

test "a perfect cut leaves a hole, earns three stars, and moves on to the next order" {
  tab = open_game()
  wanted = dealt(1).order(:star)
  expect color_on(tab, "#slab", wanted.cutter.x, wanted.cutter.y).a == 255
  cut(tab, wanted.cutter)
  expect color_on(tab, "#slab", wanted.cutter.x, wanted.cutter.y).a == 0
  expect scores(tab) == ["100%"]
  expect tab.name_of(css(".order .stars")) == "3 of 3 stars"
  expect tab.attribute(css(".order .top"), "fill") == "{wanted.color()}ff"
  expect held(tab)?.shape == Shape.moon
}

test "a cutter can't be pressed over a hole, until that piece is put back" {
  tab = open_game()
  cut(tab, at(:star, 120, 80, 0))
  lay(tab, at(:moon, 140, 80, 0))
  expect tab.is_disabled("Press")
  expect status(tab) == "The moon is over a hole. Move it onto uncut clay."
  point_to(tab, 140.0, 80.0)
  tab.double_click(css("#cutters"))
  expect tab.count(css(".order .score")) == 1

  choose(tab, :star)
  tab.click("Put back")
  expect held(tab) == at(:star, 120, 80, 0)
  expect color_on(tab, "#slab", 120, 80).a == 255 and tab.count(css(".order .score")) == 0
  choose(tab, :moon)
  expect tab.is_enabled("Press")
}

test "a card shows the color that was made, and not the one that was wanted" {
  tab = open_game()
  star = at(:star, 120, 80, 0)
  made = dealt(1).board.piece_under(star) else panic("there's room")
  cut(tab, star)
  expect made.color() != dealt(1).order(:star).color()
  expect tab.attribute(css(".order .top"), "fill") == "{made.color()}ff"
}

// Each number has to be of a size to read, and to have room of its own in the gauge.
fn expect_readable_numbers(tab: BrowserTab) {
  gauge = tab.bounding_box(css(".mixes"))
  portions = tab.bounding_boxes(css(".portion"))
  numbers = tab.bounding_boxes(css(".portion .percent"))
  expect numbers.size == portions.size and not tab.overflows_horizontally(css(".percent"))
  for i, number in numbers {
    expect number.height >= 14.0 and is_within(number, portions[i]) and is_within(number, gauge)
    expect not numbers[..i].any(other => other.overlaps(number))
  }
}

test "a small share has its number on a desktop, and on a phone either way up" {
  set_time_limit(120s)
  tab = open_game("/?slab=9")
  for (width, height) in screens {
    tab.resize(width, height)
    expect tab.texts(css("#mix .portion")) == ["22% yellow", "4% blue", "61% white", "13% black"]
    expect_readable_numbers(tab)
  }
}

// Checks the gauge's numbers on each size of screen, and gives the places of the slab and buttons.
fn survey(tab: BrowserTab) -> List<BoundingBox> {
  var places = List<BoundingBox>()
  for (width, height) in screens {
    tab.resize(width, height)
    expect_readable_numbers(tab)
    places += tab.bounding_boxes(css("#slab, .tools button"))
  }

  places
}

test "every share in every gauge has a number, on any screen, and no mix moves the slab or buttons" {
  set_time_limit(120s)
  tab = open_game("/?slab=11")
  places = survey(tab)

  // Five of this star's 1,904 cells are blue.
  star: List<Text> = ["16% red", "35% yellow", "<1% blue", "44% white", "5% black"]
  cut(tab, dealt(11).order(:star).cutter)
  choose(tab, :star)
  expect tab.name_of(css("#mix")) == "Your piece" and tab.texts(css("#mix .portion")) == star
  _ = survey(tab)
  tab.click("Put back")
  expect tab.name_of(css("#guide")) == "Last try" and tab.texts(css("#guide .portion")) == star
  expect survey(tab) == places

  lay(tab, dealt(11).order(:butterfly).cutter)
  tab.click("Hint: show the recipe")
  butterfly: List<Text> = ["44% red", "5% yellow", "1% blue", "49% white", "1% black"]
  expect tab.texts(css("#mix .portion")) == butterfly
  expect tab.texts(css("#guide .portion")) == butterfly
  expect survey(tab) == places
}

test "a filled card has no Next order while the finishing piece is kneaded" {
  tab = open_game()
  cut(tab, at(:star, 152, 107, 60))
  lay(tab, at(:moon, 160, 33, 30))
  tab.click("Press")
  choose(tab, :star)
  expect tab.is_visible("Kneading…") and tab.texts(css(".tools button")) == ["Put back"]
}

test "Next order shows on a filled card exactly when there's an order to go to, and goes there" {
  set_time_limit(120s)
  (is_hit, delay) = (each(false, true), each(0s, 2700ms))
  tab = open_game()
  cut(tab, dealt(1).order(:star).cutter)
  lay(tab, if is_hit { dealt(1).order(:moon).cutter } else { at(:moon, 45, 40, 0) })
  tab.click("Press")
  choose(tab, :star)
  wait(delay)
  expect tab.is_visible("Kneading…") == (delay == 0s)
  expect tab.is_visible("Next order") == not is_hit
  if not is_hit {
    tab.click("Next order")
    expect tab.has_text(css(".order.chosen"), "moon")
  }
}
