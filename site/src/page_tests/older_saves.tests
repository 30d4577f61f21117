// Saves that an older release wrote.
import test_tabs { css, wait }

import ../rules/cutter { Cutter }
import ../rules/handwritten { save_of, saved_attempt, saved_slab }
import ../rules/samples { at, dealt }
import ./helpers { by_title, cut_all, open_with_save, scores }

with test_tabs

// The page runs as JavaScript, which the tests in rules/pinned.tests don't.
test "a save from the first release still matches every order of a course, daily or surprise slab" {
  set_time_limit(120s)
  (number, cuts): (Int, List<Cutter>) = each(
    (5, [at(:moon, 41, 112, 240), at(:fish, 77, 74, 255), at(:turtle, 118, 98, 30)]),
    (
      20270109,
      [
        at(:moon, 36, 35, 285), at(:cat, 100, 134, 0), at(:duck, 197, 77, 30),
        at(:whale, 84, 70, 60), at(:butterfly, 146, 67, 120),
      ],
    ),
    (
      4242,
      [
        at(:moon, 39, 38, 270), at(:rabbit, 212, 52, 195), at(:turtle, 114, 83, 315),
        at(:whale, 54, 78, 0), at(:butterfly, 148, 35, 75),
      ],
    ),
  )
  attempt = saved_attempt(cuts: cuts, presses: 7, hints: [(:moon, "recipe")])
  tab = open_with_save("/?slab={number}", save_of([saved_slab(number, attempt: attempt)]))
  expect scores(tab) == List.filled(cuts.size, "100%")
  tab.click("See results")
  expect tab.texts(css(".summary"))
    == ["{3 * cuts.size} of {3 * cuts.size} stars, in 7 presses, with 1 hint"]
}

test "a slab in an older save has no first try, and the others have one" {
  set_time_limit(120s)
  tab = open_with_save("/?slab=4", save_of([saved_slab(4, best_stars: 7)]))
  expect by_title(tab) == ["Best ★ 7 of 9"] and not tab.has_text(css(".bench"), "first try")
  cut_all(tab, dealt(4).model.cuts())
  expect by_title(tab) == ["Best ★ 9 of 9"] and not tab.has_text(css(".results"), "First try")
  tab.click("Copy result")
  expect (tab.copied() else "").lines().size == 3

  tab.click("Next slab")
  wait(1s)
  cut_all(tab, dealt(5).model.cuts())
  expect by_title(tab) == ["Best ★ 9 of 9", "First try ★ 9 of 9"]
  tab.click("Close")
  tab.click("Slabs")
  expect tab.texts(css(".tile", showing: "★"))
    == ["4. By Eye ★ 9 of 9", "5. The Only Yellow ★ 9 of 9 First try ★ 9 of 9"]
}

test "a save with too few presses opens as it is, and the next move counts one for each piece" {
  set_time_limit(120s)
  attempt = saved_attempt(cuts: dealt(1).model.cuts(), presses: 0)
  tab = open_with_save("/?slab=1", save_of([saved_slab(1, attempt: attempt)]))
  tab.click("See results")
  expect tab.texts(css(".summary")) == ["6 of 6 stars, in 0 presses, with no hints"]
  tab.click("Close")
  tab.click("Put back")
  tab.click("Back to 100%")
  wait(1s)
  expect tab.texts(css(".summary")) == ["6 of 6 stars, in 2 presses, with no hints"]
}
