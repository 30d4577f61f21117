// The shelf of slabs.
import test_tabs { css, wait }

import ../rules/grid
import ../rules/samples { dealt }
import ./helpers { nearest_pigment, open_game, plain_pigment, title }

with test_tabs

test "the shelf has today's slab, and a surprise" {
  tab = open_game()
  tab.click("Slabs")
  tab.click("Today's slab")
  expect title(tab) == "Daily slab, 2027-03-01"
  tab.click("Slabs")
  tab.click("Surprise me")
  expect title(tab).starts_with("Surprise slab ") and tab.count(css(".order")) == 5
}

test "a tile shows its own slab" {
  tab = open_game()
  tab.click("Slabs")
  wait(2s)
  thumbnail = css(".shelf li:nth-child(9) canvas")
  scale = tab.bounding_box(thumbnail).width / F64(grid.width)
  slab = dealt(9).board.slab
  for x in 20..grid.width by 20 {
    pigment = plain_pigment(slab, x, 80) else continue
    pixel = tab.color_at(thumbnail, (F64(x) + 0.5) * scale, 80.5 * scale)
    expect nearest_pigment(pixel) == pigment
  }
}
