// What has to be in view, and stay still, on every size of screen.
import test_tabs { BoundingBox, BrowserTab, css, wait }

import ../rules/cutter { Cutter }
import ../rules/handwritten { save_of, saved_slab }
import ../rules/samples { at, dealt }
import ./helpers {
  by_title, choose, cut, cut_all, is_within, lay, open_game, scores, screens, status, store_save,
  try_out, way_back,
}

with test_tabs

// The slab, the gauge and the buttons have to be on the screen, and clear of the bench's edges.
fn expect_all_in_view(tab: BrowserTab, width: Int, height: Int) {
  tab.resize(width, height)
  screen = BoundingBox { x: 0.0, y: 0.0, width: F64(width), height: F64(height) }
  expect not tab.overflows_horizontally(css("html"))
  for box in tab.bounding_boxes(
    css("hgroup, nav, #slab, .mixes, .bench button, .bench small, .stakes")
  ) {
    expect is_within(box, screen)
  }

  bench = tab.bounding_box(css(".bench"))
  for box in tab.bounding_boxes(css(".mixes, .bench button")) {
    expect box.x >= bench.x + 8.0 and box.x + box.width <= bench.x + bench.width - 8.0
  }
}

// Checks that everything fits each screen, and gives the places of what mustn't move.
fn fixed_places(tab: BrowserTab) -> List<BoundingBox> {
  var places = List<BoundingBox>()
  for (width, height) in screens {
    expect_all_in_view(tab, width, height)
    expect not tab.overflows_horizontally(css("hgroup, .scores"))
    places += tab.bounding_boxes(css("nav, #slab, .mixes, .tools, .press-all button"))
  }

  places
}

test "the most crowded slab fits each screen, with the whole bench in view" {
  set_time_limit(120s)
  tab = open_game("/?slab=12")
  for (width, height) in screens {
    tab.resize(width, height)
    bench = tab.bounding_box(css(".bench"))
    expect not tab.overflows_horizontally(css("html")) and bench.y + bench.height <= F64(height)
    expect not tab.overflows_horizontally(css(".tools"))
    expect_all_in_view(tab, width, height)
  }
}

test "the whole slab and the four buttons fit a desktop, and a phone either way up" {
  set_time_limit(120s)
  tab = open_game("/?slab=9")
  for (width, height) in screens { expect_all_in_view(tab, width, height) }
  tab.press("h")
  expect tab.name_of(css("#guide")) == "Recipe" and tab.count(css(".tools button")) == 4
  for (width, height) in screens { expect_all_in_view(tab, width, height) }
}

// These slabs have the longest blurb, the most cards and the longest title.
test "any screen shows all that's needed to play, whatever the slab" {
  set_time_limit(120s)
  number = each(1, 12, 99_999_999)
  tab = open_game("/?slab={number}")
  store_save(tab, save_of([saved_slab(number, best_stars: 6)]))
  for key in ["h", "p"] {
    tab.press(key)
    wait(3s)
    for (width, height) in screens { expect_all_in_view(tab, width, height) }
  }

  expect tab.is_visible("Put back")
}

test "six cutters can be pressed at once on any screen, and a reload keeps every piece" {
  set_time_limit(120s)
  tab = open_game("/?slab=12")
  for cutter in dealt(12).model.cuts() { lay(tab, cutter) }
  for (width, height) in screens { expect_all_in_view(tab, width, height) }
  tab.resize(844, 390)
  tab.click("Press all")
  wait(500ms)
  expect status(tab) == "Kneading the star…" and scores(tab) == [] and by_title(tab) == []

  tab.reload()
  expect scores(tab) == List.filled(6, "100%")
  expect by_title(tab) == ["Best ★ 18 of 18", "First try ★ 18 of 18"]
  for (width, height) in screens { expect_all_in_view(tab, width, height) }
}

// These slabs have the longest blurb and the longest title.
test "no clash, score or end of a first try moves the slab, the gauge or the buttons" {
  set_time_limit(120s)
  (number, most) = each((1, 6), (99_999_999, 15))
  tab = open_game("/?slab={number}")
  places = fixed_places(tab)
  for shape in dealt(number).shapes() { lay(tab, Cutter { shape, x: 120, y: 80 }) }
  expect status(tab).contains("clashes") and fixed_places(tab) == places

  store_save(tab, save_of([saved_slab(number, first_try: most, best_stars: most)]))
  expect by_title(tab).size == 2 and fixed_places(tab) == places
}

test "the way back to a best try fits any screen of a finished slab, and finishes it better" {
  set_time_limit(120s)
  tab = open_game("/?slab=12")
  cut_all(tab, dealt(12).model.cuts())
  tab.click("Close")
  wait(1s)
  choose(tab, :whale)
  tab.click("Put back")
  cut(tab, at(:whale, 165, 108, 195))
  wait(1s)
  tab.click("Keep working")
  expect scores(tab).last() == "90%"
  for (width, height) in screens {
    expect_all_in_view(tab, width, height)
    expect tab.texts(css(".bench button"))
      == ["Put back", "See results", "Press all", "Back to 100%"]
  }

  tab.resize(844, 390)
  tab.click("Back to 100%")
  wait(1s)
  expect tab.texts(css(".summary")) == ["18 of 18 stars, in 7 presses, with no hints"]
}

test "the way back moves nothing as it comes and goes, even with a piece in its way" {
  set_time_limit(120s)
  tab = open_game("/?slab=12")
  places = fixed_places(tab)
  star = dealt(12).order(:star).cutter
  try_out(tab, star)
  expect way_back(tab) == "Back to 100%" and fixed_places(tab) == places

  cut(tab, Cutter { ..star, shape: :elephant }.moved_to(star.x, star.y))
  choose(tab, :star)
  expect tab.is_visible("The elephant is in the way.") and fixed_places(tab) == places
}
