import test_tabs { BrowserTab, css, wait }

import ./page_tests/helpers {
  by_title, choose, color_on, cut, cut_all, held, open_game, open_with_save, scores, screens, solve,
  status, store_save, stored_save, title,
}
import ./rules/cutter { Cutter }
import ./rules/handwritten { damaged, save_of, saved_attempt, saved_slab }
import ./rules/samples { at, dealt }
import ./rules/shapes { Shape }

with test_tabs

const notice = "Your saved game couldn't be read, so you're starting afresh."

test "a reload keeps the pieces that were cut, and not those that were put back" {
  set_time_limit(120s)
  tab = open_game()
  cut(tab, dealt(1).order(:star).cutter)
  tab.reload()
  expect scores(tab) == ["100%"] and held(tab)?.shape == Shape.moon
  tab.click(css(".name", showing: "star"))
  tab.click("Put back")
  tab.reload()
  expect scores(tab) == []
}

test "two tabs on different slabs keep each other's work" {
  set_time_limit(120s)
  (first, second) = (open_game("/?slab=1"), open_game("/?slab=2"))
  first.click("Press")
  second.click("Press")
  first.reload()
  second.reload()
  expect scores(first).size == 1 and scores(second).size == 1
}

test "a hint in one tab keeps the pieces that another tab cut on the same slab" {
  set_time_limit(120s)
  (first, second) = (open_game("/?slab=2"), open_game("/?slab=2"))
  cut(first, dealt(2).order(:star).cutter)
  cut(first, dealt(2).order(:cat).cutter)
  expect scores(second) == ["100%", "100%"]
  choose(second, :fish)
  second.click("Hint: show the place")
  first.reload()
  expect scores(first) == ["100%", "100%"] and first.is_disabled("Hint: show the place")
}

test "two tabs finish a slab between them, and each follows the other's put-backs" {
  set_time_limit(120s)
  (first, second) = (open_game("/?slab=1"), open_game("/?slab=1"))
  (star, moon) = (dealt(1).order(:star).cutter, dealt(1).order(:moon).cutter)
  cut(first, star)
  expect held(second) is none and color_on(second, "#slab", star.x, star.y).a == 0
  cut(second, moon)
  wait(1s)
  expect second.texts(css(".summary")) == ["6 of 6 stars, in 2 presses, with no hints"]

  first.click("Put back")
  wait(200ms)
  expect second.count(css(".results")) == 0 and held(second)?.shape == Shape.moon
  expect scores(second) == ["100%"]
  second.click("Slabs")
  expect second.texts(css(".tile small"))[0] == "★ 6 of 6"
}

test "a tab that missed another's save adds to it, and can't cut the same clay again" {
  set_time_limit(120s)
  tab = open_game("/?slab=2")
  cat = at(:cat, each(120, 40), 80, 0)
  save = save_of([saved_slab(2, attempt: saved_attempt(cuts: [cat], presses: 1))])
  store_save(tab, save, is_heard: false)
  expect scores(tab) == [] and held(tab) == at(:star, 120, 80, 0)
  tab.click("Press")
  wait(3s)

  is_in_the_way = cat.x == 120
  expect status(tab).starts_with("The star is over a hole.") == is_in_the_way
  tab.reload()
  expect tab.count(css(".order:nth-child(2) .score")) == 1
  expect scores(tab).size == if is_in_the_way { 1 } else { 2 }
}

test "a save with too few presses opens as it is, and the next move counts one for each piece" {
  set_time_limit(120s)
  attempt = saved_attempt(cuts: dealt(1).model.cuts(), presses: 0)
  tab = open_with_save("/?slab=1", save_of([saved_slab(1, attempt: attempt)]))
  tab.click("See results")
  expect tab.texts(css(".summary")) == ["6 of 6 stars, in 0 presses, with no hints"]
  tab.click("Close")
  tab.click("Put back")
  tab.click("Back to 100%")
  wait(1s)
  expect tab.texts(css(".summary")) == ["6 of 6 stars, in 2 presses, with no hints"]
}

test "a slab can be finished when nothing can be saved" {
  set_time_limit(120s)
  tab = open_game()
  tab.set_storage_full(true)
  solve(tab, 1)
  expect tab.texts(css(".summary")) == ["6 of 6 stars, in 2 presses, with no hints"]
  expect stored_save(tab) is none
}

test "saved cuts that overlap, hang off the slab or weren't ordered are dropped" {
  tab = open_game()
  cuts = [at(:moon, 0, 0, 0), at(:cat, 50, 50, 0), at(:star, 120, 80, 0), at(:moon, 125, 80, 0)]
  store_save(tab, save_of([saved_slab(1, attempt: saved_attempt(cuts: cuts))]))
  tab.reload()
  expect scores(tab).size == 1
}

test "a saved cut that can't be read costs only that cut" {
  set_time_limit(120s)
  attempt = saved_attempt(cuts: [at(:star, 120, 80, 0), at(:cat, 37, 87, 0)])
  save = save_of([saved_slab(1, best_stars: 5), saved_slab(2, attempt: attempt)])
  tab = open_with_save("/", damaged(save, `"x":120`, `"x":999`))
  expect title(tab) == "2. Sunset" and scores(tab) == ["100%"] and tab.is_enabled("Start over")

  // The next save mustn't lose them either.
  tab.click("Hint: show the place")
  tab.reload()
  expect scores(tab) == ["100%"]
  tab.click("Slabs")
  expect tab.texts(css(".tile small"))[0] == "★ 5 of 6"
}

fn first_tiles(tab: BrowserTab) -> List<Text> {
  tab.click("Slabs")
  tab.texts(css(".tile small"))[..2]
}

test "best stars that are too many for their slab are dropped, and can be earned again" {
  set_time_limit(120s)
  tab = open_with_save("/", save_of([saved_slab(1, best_stars: 60), saved_slab(2, best_stars: 7)]))
  expect title(tab) == "1. Two Colors" and first_tiles(tab) == ["2 orders", "★ 7 of 9"]
  tab.click("Close")
  wait(1s)
  solve(tab, 1)
  tab.reload()
  expect first_tiles(tab) == ["★ 6 of 6", "★ 7 of 9"]
}

test "a slab in an older save has no first try, and the others have one" {
  set_time_limit(120s)
  tab = open_with_save("/?slab=4", save_of([saved_slab(4, best_stars: 7)]))
  expect by_title(tab) == ["Best ★ 7 of 9"] and not tab.has_text(css(".bench"), "first try")
  cut_all(tab, dealt(4).model.cuts())
  expect by_title(tab) == ["Best ★ 9 of 9"] and not tab.has_text(css(".results"), "First try")
  tab.click("Copy result")
  expect (tab.copied() else "").lines().size == 3

  tab.click("Next slab")
  wait(1s)
  cut_all(tab, dealt(5).model.cuts())
  expect by_title(tab) == ["Best ★ 9 of 9", "First try ★ 9 of 9"]
  tab.click("Close")
  tab.click("Slabs")
  expect tab.texts(css(".tile", showing: "★"))
    == ["4. By Eye ★ 9 of 9", "5. The Only Yellow ★ 9 of 9 First try ★ 9 of 9"]
}

test "a save that isn't JSON is set aside, and the game starts afresh" {
  tab = open_with_save("/", `{"slabs":[[1,{"best_stars":5}],[2,`)
  expect title(tab) == "1. Two Colors"
  tab.click("Hint: show the place")
  expect tab.stored(:local, "cut-and-knead.unread") == `{"slabs":[[1,{"best_stars":5}],[2,`
}

test "a save that can't be read gets a notice, which stays until it's dismissed" {
  set_time_limit(120s)
  unread = `{"slabs":[[1,{"best_stars":5}],[2,`
  tab = open_with_save("/", unread)
  wait(1m)
  expect title(tab) == "1. Two Colors" and tab.is_visible(notice)
  tab.click("Dismiss")
  wait(1s)
  expect not tab.is_visible(notice)

  tab.click("Press")
  tab.reload()
  wait(1s)
  expect scores(tab).size == 1 and not tab.is_visible(notice)
  expect tab.stored(:local, "cut-and-knead.unread") == unread
}

test "the notice comes exactly when a whole save is lost" {
  set_time_limit(120s)
  (save, is_lost): (Str?, Bool) = each(
    (none, false),
    (`{"slabs":[]}`, false),
    (`{"slabs":[[1,{"best_stars":5}],[2,"yeti"]]}`, false),
    ("", true),
    ("[1,2]", true),
    (`{"slabz":[[1,{"best_stars":5}]]}`, true),
  )
  tab = if save is some(text) { open_with_save("/", text) } else { open_game() }
  expect tab.is_visible(notice) == is_lost
}

test "the notice outlasts a move, and covers nothing that's needed to play" {
  set_time_limit(120s)
  tab = open_with_save("/?slab=12", "yeti")
  tab.click("Press")
  wait(3s)
  expect scores(tab).size == 1 and tab.is_visible(notice)
  for (width, height) in screens {
    tab.resize(width, height)
    box = tab.bounding_box(css(".toast"))
    expect box.x >= 0.0 and box.y >= 0.0 and box.x + box.width <= F64(width)
    expect not tab.bounding_boxes(css("#slab, .bench, .order, nav")).any(it => it.overlaps(box))
  }
}

// The page runs as JavaScript, which the tests in rules/pinned.tests don't.
test "a save from the first release still matches every order of a course, daily or surprise slab" {
  set_time_limit(120s)
  (number, cuts): (Int, List<Cutter>) = each(
    (5, [at(:moon, 41, 112, 240), at(:fish, 77, 74, 255), at(:turtle, 118, 98, 30)]),
    (
      20270109,
      [
        at(:moon, 36, 35, 285), at(:cat, 100, 134, 0), at(:duck, 197, 77, 30),
        at(:whale, 84, 70, 60), at(:butterfly, 146, 67, 120),
      ],
    ),
    (
      4242,
      [
        at(:moon, 39, 38, 270), at(:rabbit, 212, 52, 195), at(:turtle, 114, 83, 315),
        at(:whale, 54, 78, 0), at(:butterfly, 148, 35, 75),
      ],
    ),
  )
  attempt = saved_attempt(cuts: cuts, presses: 7, hints: [(:moon, "recipe")])
  tab = open_with_save("/?slab={number}", save_of([saved_slab(number, attempt: attempt)]))
  expect scores(tab) == List.filled(cuts.size, "100%")
  tab.click("See results")
  expect tab.texts(css(".summary"))
    == ["{3 * cuts.size} of {3 * cuts.size} stars, in 7 presses, with 1 hint"]
}
