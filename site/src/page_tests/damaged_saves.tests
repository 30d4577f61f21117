// Saves that are partly damaged, and the notice about one that can't be read at all.
import test_tabs { BrowserTab, css, wait }

import ../rules/handwritten { damaged, save_of, saved_attempt, saved_slab }
import ../rules/samples { at }
import ./helpers { open_game, open_with_save, scores, screens, solve, store_save, title }

with test_tabs

test "saved cuts that overlap, hang off the slab or weren't ordered are dropped" {
  tab = open_game()
  cuts = [at(:moon, 0, 0, 0), at(:cat, 50, 50, 0), at(:star, 120, 80, 0), at(:moon, 125, 80, 0)]
  store_save(tab, save_of([saved_slab(1, attempt: saved_attempt(cuts: cuts))]))
  tab.reload()
  expect scores(tab).size == 1
}

test "a saved cut that can't be read costs only that cut" {
  set_time_limit(120s)
  attempt = saved_attempt(cuts: [at(:star, 120, 80, 0), at(:cat, 37, 87, 0)])
  save = save_of([saved_slab(1, best_stars: 5), saved_slab(2, attempt: attempt)])
  tab = open_with_save("/", damaged(save, `"x":120`, `"x":999`))
  expect title(tab) == "2. Sunset" and scores(tab) == ["100%"] and tab.is_enabled("Start over")

  // The next save mustn't lose them either.
  tab.click("Hint: show the place")
  tab.reload()
  expect scores(tab) == ["100%"]
  tab.click("Slabs")
  expect tab.texts(css(".tile small"))[0] == "★ 5 of 6"
}

fn first_tiles(tab: BrowserTab) -> List<Text> {
  tab.click("Slabs")
  tab.texts(css(".tile small"))[..2]
}

test "best stars that are too many for their slab are dropped, and can be earned again" {
  set_time_limit(120s)
  tab = open_with_save("/", save_of([saved_slab(1, best_stars: 60), saved_slab(2, best_stars: 7)]))
  expect title(tab) == "1. Two Colors" and first_tiles(tab) == ["2 orders", "★ 7 of 9"]
  tab.click("Close")
  wait(1s)
  solve(tab, 1)
  tab.reload()
  expect first_tiles(tab) == ["★ 6 of 6", "★ 7 of 9"]
}

const notice = "Your saved game couldn't be read, so you're starting afresh."

test "a save that isn't JSON is set aside, and the game starts afresh" {
  tab = open_with_save("/", `{"slabs":[[1,{"best_stars":5}],[2,`)
  expect title(tab) == "1. Two Colors"
  tab.click("Hint: show the place")
  expect tab.stored(:local, "cut-and-knead.unread") == `{"slabs":[[1,{"best_stars":5}],[2,`
}

test "a save that can't be read gets a notice, which stays until it's dismissed" {
  set_time_limit(120s)
  unread = `{"slabs":[[1,{"best_stars":5}],[2,`
  tab = open_with_save("/", unread)
  wait(1m)
  expect title(tab) == "1. Two Colors" and tab.is_visible(notice)
  tab.click("Dismiss")
  wait(1s)
  expect not tab.is_visible(notice)

  tab.click("Press")
  tab.reload()
  wait(1s)
  expect scores(tab).size == 1 and not tab.is_visible(notice)
  expect tab.stored(:local, "cut-and-knead.unread") == unread
}

test "the notice comes exactly when a whole save is lost" {
  set_time_limit(120s)
  (save, is_lost): (Str?, Bool) = each(
    (none, false),
    (`{"slabs":[]}`, false),
    (`{"slabs":[[1,{"best_stars":5}],[2,"yeti"]]}`, false),
    ("", true),
    ("[1,2]", true),
    (`{"slabz":[[1,{"best_stars":5}]]}`, true),
  )
  tab = if save is some(text) { open_with_save("/", text) } else { open_game() }
  expect tab.is_visible(notice) == is_lost
}

test "the notice outlasts a move, and covers nothing that's needed to play" {
  set_time_limit(120s)
  tab = open_with_save("/?slab=12", "yeti")
  tab.click("Press")
  wait(3s)
  expect scores(tab).size == 1 and tab.is_visible(notice)
  for (width, height) in screens {
    tab.resize(width, height)
    box = tab.bounding_box(css(".toast"))
    expect box.x >= 0.0 and box.y >= 0.0 and box.x + box.width <= F64(width)
    expect not tab.bounding_boxes(css("#slab, .bench, .order, nav")).any(it => it.overlaps(box))
  }
}
