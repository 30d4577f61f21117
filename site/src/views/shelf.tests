import test_tabs { css, wait }

import ../helpers { color_on, cut, held, nearest_pigment, open_game, plain_pigment, scores, title }
import ../rules/samples { dealt }

with test_tabs

test "a slab from the shelf has its own address, and Back returns to the earlier one" {
  set_time_limit(120s)
  tab = open_game()
  star = dealt(1).order(:star).cutter
  cut(tab, star)
  tab.click("Slabs")
  expect tab.count(css(".tile")) == 12
  tab.click(css(".tile", showing: "Primaries"))
  expect title(tab) == "6. Primaries" and tab.address() == "/?slab=6"
  expect tab.count(css(".order")) == 4 and scores(tab) == []
  expect color_on(tab, "#slab", star.x, star.y).a == 255

  tab.back()
  expect title(tab) == "1. Two Colors" and scores(tab) == ["100%"]
  expect color_on(tab, "#slab", star.x, star.y).a == 0
}

test "the shelf has today's slab, and a surprise" {
  tab = open_game()
  tab.click("Slabs")
  tab.click("Today's slab")
  expect title(tab) == "Daily slab, 2027-03-01"
  tab.click("Slabs")
  tab.click("Surprise me")
  expect title(tab).starts_with("Surprise slab ") and tab.count(css(".order")) == 5
}

test "leaving a slab while a piece is being kneaded keeps that piece on its own slab" {
  tab = open_game()
  tab.click("Press")
  tab.click("Slabs")
  tab.click(css(".tile", showing: "Sunset"))
  wait(3s)
  expect scores(tab) == [] and tab.count(css("#lump")) == 0 and held(tab) is not none
  tab.back()
  expect scores(tab).size == 1
}

test "an address that names no slab opens the first" {
  expect title(open_game(each("/?slab=0", "/?slab=clay", "/?slab=100000000"))) == "1. Two Colors"
}

test "a tile shows its own slab" {
  tab = open_game()
  tab.click("Slabs")
  wait(2s)
  thumbnail = css(".shelf li:nth-child(9) canvas")
  scale = tab.bounding_box(thumbnail).width / F64(grid.width)
  slab = dealt(9).board.slab
  for x in 20..grid.width by 20 {
    pigment = plain_pigment(slab, x, 80) else continue
    pixel = tab.color_at(thumbnail, (F64(x) + 0.5) * scale, 80.5 * scale)
    expect nearest_pigment(pixel) == pigment
  }
}
