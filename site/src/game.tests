import test_tabs { BrowserTab, css, wait }

import ./helpers { color_on, cut, dealt, drag, held, lay, open_game, scores, status, title }

with test_tabs

fn guide(tab: BrowserTab) -> List<Text> { tab.texts(css("#guide .portion")) }

fn as_words(piece: Piece) -> List<Text> {
  piece.tally.portions().map(portion => "{portion.percent}% {portion.pigment.name}")
}

test "an order's hints give its recipe and then its place, and outlast a reload" {
  tab = open_game("/?slab=4")
  wanted = dealt(4).order(:star)
  expect guide(tab) == []
  tab.click("Hint: show the recipe")
  expect guide(tab) == as_words(wanted)

  tab.click("Hint: show the place")
  tab.reload()
  expect tab.is_disabled("Hint: show the place") and guide(tab) == as_words(wanted)
  expect status(tab) == "The dotted outline shows where this color came from."
  wait(200ms)
  for i, point in wanted.cutter.outline() {
    if i % 5 != 0 { continue }
    expect color_on(tab, "#cutters", point.x.to_int_clamped(), point.y.to_int_clamped()).a > 100
  }

  helpers.choose(tab, :turtle)
  expect guide(tab) == [] and tab.is_enabled("Hint: show the recipe")
}

test "a hint says which piece took the clay that an order came from" {
  tab = open_game()
  place = dealt(1).order(:moon).cutter
  cut(tab, Cutter { shape: :star, x: 0, y: 0 }.moved_to(place.x, place.y))
  helpers.choose(tab, :moon)
  tab.click("Hint: show the place")
  expect status(tab)
    == "Part of the moon's place went into the star. Put that back, or look elsewhere."
}

test "a piece that's put back stays on the gauge as the last try" {
  tab = open_game("/?slab=4")
  first_try = Cutter { shape: :star, x: 120, y: 80 }
  cut(tab, first_try)
  tab.click("Put back")
  lay(tab, Cutter { shape: :star, x: 60, y: 60 })
  expect guide(tab) == as_words(dealt(4).board.piece_under(first_try) else panic("there's room"))
  expect tab.name_of(css("#guide")) == "Last try"
    and status(tab).starts_with("Your last star scored")
}

test "cutters that were laid out are still there after a reload" {
  set_time_limit(120s)
  tab = open_game("/?slab=8")
  laid = dealt(8).model.cuts()
  for cutter in laid { lay(tab, cutter) }
  tab.reload()
  for cutter in laid {
    helpers.choose(tab, cutter.shape)
    expect held(tab) == cutter
  }
}

test "however a cutter got to its place, it's there when the player comes back" {
  set_time_limit(120s)
  tab = open_game("/?slab=1")
  match each("drag", "key", "wheel", "button", "put back") {
    "drag" => drag(tab, (120.0, 80.0), (60.0, 50.0))
    "key" => tab.press("left")
    "wheel" => tab.scroll_by(css("#cutters"), 0.0, 100.0)
    "button" => tab.click("Turn left")
    else => {
      cut(tab, Cutter { shape: :star, x: 60, y: 50 })
      tab.reload()
      helpers.choose(tab, :star)
      tab.click("Put back")
    }
  }

  (untouched, left) = (Cutter { shape: :star, x: 120, y: 80 }, held(tab))
  expect left != untouched
  tab.click("Slabs")
  tab.click(css(".tile", showing: "Sunset"))
  expect held(tab) == untouched
  tab.back()
  expect held(tab) == left
  tab.reload()
  expect held(tab) == left
}

test "a reload stays on a slab that was finished at the bare address, and a new visit moves on" {
  set_time_limit(120s)
  tab = open_game("/")
  helpers.solve(tab, 1)
  tab.click("Close")
  tab.reload()
  expect title(tab) == "1. Two Colors" and scores(tab) == ["100%", "100%"]
  tab.visit("/")
  expect title(tab) == "2. Sunset"
}

test "at any address, a reload stays on the slab that's showing, and Back takes one step" {
  set_time_limit(120s)
  tab = open_game("/?slab=5")
  tab.visit(each("/", "/?slab=0", "/?slab=clay", "/?from=a-friend", "/#top", "/?slab=1"))
  expect title(tab) == "1. Two Colors"

  // Another tab finishes it, so it's no longer the first unfinished slab.
  tab.store(:local, "cut-and-knead", `{"slabs":[[1,{"best_stars":6}]]}`)
  tab.reload()
  expect title(tab) == "1. Two Colors"
  tab.back()
  expect title(tab) == "5. The Only Yellow"
  tab.forward()
  expect title(tab) == "1. Two Colors"
}
