// Each slab's address, the bare address, and the browser's Back button.
import test_tabs { css }

import ../rules/handwritten { save_of, saved_slab }
import ../rules/samples { dealt }
import ./helpers { color_on, cut, open_game, scores, solve, status, store_save, title }

with test_tabs

test "the page opens on the first slab, with a cutter ready to slide" {
  tab = open_game()
  expect title(tab) == "1. Two Colors"
  expect tab.count(css(".order")) == 2
  expect status(tab) == "Drag the star to slide it, or its ring to turn it. Then press."
}

test "an address that names no slab opens the first" {
  expect title(open_game(each("/?slab=0", "/?slab=clay", "/?slab=100000000"))) == "1. Two Colors"
}

test "a slab from the shelf has its own address, and Back returns to the earlier one" {
  set_time_limit(120s)
  tab = open_game()
  star = dealt(1).order(:star).cutter
  cut(tab, star)
  tab.click("Slabs")
  expect tab.count(css(".tile")) == 12
  tab.click(css(".tile", showing: "Primaries"))
  expect title(tab) == "6. Primaries" and tab.address() == "/?slab=6"
  expect tab.count(css(".order")) == 4 and scores(tab) == []
  expect color_on(tab, "#slab", star.x, star.y).a == 255

  tab.back()
  expect title(tab) == "1. Two Colors" and scores(tab) == ["100%"]
  expect color_on(tab, "#slab", star.x, star.y).a == 0
}

test "a reload stays on a slab that was finished at the bare address, and a new visit moves on" {
  set_time_limit(120s)
  tab = open_game("/")
  solve(tab, 1)
  tab.click("Close")
  tab.reload()
  expect title(tab) == "1. Two Colors" and scores(tab) == ["100%", "100%"]
  tab.visit("/")
  expect title(tab) == "2. Sunset"
}

test "at any address, a reload stays on the slab that's showing, and Back takes one step" {
  set_time_limit(120s)
  tab = open_game("/?slab=5")
  tab.visit(each("/", "/?slab=0", "/?slab=clay", "/?from=a-friend", "/#top", "/?slab=1"))
  expect title(tab) == "1. Two Colors"

  // Another tab finishes it, so it's no longer the first unfinished slab.
  store_save(tab, save_of([saved_slab(1, best_stars: 6)]))
  tab.reload()
  expect title(tab) == "1. Two Colors"
  tab.back()
  expect title(tab) == "5. The Only Yellow"
  tab.forward()
  expect title(tab) == "1. Two Colors"
}
