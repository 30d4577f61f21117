// The gauge on the bench, which gives a mix in numbers.
import test_tabs { BoundingBox, BrowserTab, css }

import ../rules/clay { Pigment }
import ../rules/cutter { Cutter }
import ../rules/grid
import ../rules/samples { at, dealt }
import ./helpers { choose, cut, is_within, lay, open_game, screens }

with test_tabs

// What the gauge should say of a cutter on the first slab, which has only yellow and blue.
fn counted_by_hand(cutter: Cutter) -> List<Text> {
  var yellow = 0.0, all = 0.0
  for cell, pigment in dealt(1).board.slab.pigments {
    if not cutter.contains(grid.center_of(cell)) { continue }
    all += 1.0
    if pigment == Pigment.yellow { yellow += 1.0 }
  }

  percent = (100.0 * yellow / all).round().to_int_clamped()
  ["{percent}% yellow", "{100 - percent}% blue"]
}

test "the gauge shows what's in the cutter, above the order's recipe" {
  tab = open_game()
  star = at(:star, 150, 100, 30)
  lay(tab, star)
  expect tab.texts(css("#mix .portion")) == counted_by_hand(star)
  expect tab.texts(css("#guide .portion")) == counted_by_hand(dealt(1).order(:star).cutter)
  choose(tab, :moon)
  expect tab.texts(css("#guide .portion")) == counted_by_hand(dealt(1).order(:moon).cutter)
}

// Each number has to be of a size to read, and to have room of its own in the gauge.
fn expect_readable_numbers(tab: BrowserTab) {
  gauge = tab.bounding_box(css(".mixes"))
  portions = tab.bounding_boxes(css(".portion"))
  numbers = tab.bounding_boxes(css(".portion .percent"))
  expect numbers.size == portions.size and not tab.overflows_horizontally(css(".percent"))
  for i, number in numbers {
    expect number.height >= 14.0 and is_within(number, portions[i]) and is_within(number, gauge)
    expect not numbers[..i].any(other => other.overlaps(number))
  }
}

test "a small share has its number on a desktop, and on a phone either way up" {
  set_time_limit(120s)
  tab = open_game("/?slab=9")
  for (width, height) in screens {
    tab.resize(width, height)
    expect tab.texts(css("#mix .portion")) == ["22% yellow", "4% blue", "61% white", "13% black"]
    expect_readable_numbers(tab)
  }
}

// Checks the gauge's numbers on each size of screen, and gives the places of the slab and buttons.
fn survey(tab: BrowserTab) -> List<BoundingBox> {
  var places = List<BoundingBox>()
  for (width, height) in screens {
    tab.resize(width, height)
    expect_readable_numbers(tab)
    places += tab.bounding_boxes(css("#slab, .tools button"))
  }

  places
}

test "every share in every gauge has a number, on any screen, and no mix moves the slab or buttons" {
  set_time_limit(120s)
  tab = open_game("/?slab=11")
  places = survey(tab)

  // Five of this star's 1,904 cells are blue.
  star: List<Text> = ["16% red", "35% yellow", "<1% blue", "44% white", "5% black"]
  cut(tab, dealt(11).order(:star).cutter)
  choose(tab, :star)
  expect tab.name_of(css("#mix")) == "Your piece" and tab.texts(css("#mix .portion")) == star
  _ = survey(tab)
  tab.click("Put back")
  expect tab.name_of(css("#guide")) == "Last try" and tab.texts(css("#guide .portion")) == star
  expect survey(tab) == places

  lay(tab, dealt(11).order(:butterfly).cutter)
  tab.click("Hint: show the recipe")
  butterfly: List<Text> = ["44% red", "5% yellow", "1% blue", "49% white", "1% black"]
  expect tab.texts(css("#mix .portion")) == butterfly
  expect tab.texts(css("#guide .portion")) == butterfly
  expect survey(tab) == places
}
