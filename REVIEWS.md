# Reviews

## 2027-01-09, of 5bd1012

I read the rules, the state and the views, and played a release build in headless Chromium, served
from a subfolder. I tried double clicks and taps on buttons, cards and dialogs, keys with modifiers,
odd addresses, seventeen sizes of screen, two tabs, Back from another page, full and blocked storage,
and ten saves, of which nine were damaged. About 5,000 random steps, with and without reduced motion,
agreed with a model of the best tries and the count of presses. Each of 480 daily and surprise slabs
was dealt, was short of its pigment, and gave 15 stars at its orders' own places.

A place is x, y and the turn. Each case begins with nothing saved.

### Bugs

1. **A drag that begins just after a click presses the cutter.**
   - Input: on slab 8, with a mouse, click the clay at 60, 60, which brings the star there. After
     200 ms, hold the button down on the same spot, drag for two seconds to 180, 100, and let go.
   - Right: the star lies at 180, 100, and nothing is cut. README.md says that dragging slides a
     cutter and that cutters stay where they're left. How to play says that a double click presses,
     but this is a click and then a drag across half the slab.
   - Seen: letting go cut a 55% star, and counted a press. Putting it back ended the slab's one first
     try, at "First try ★ 0 of 12". A nudge of one cell in place of the click does the same.
   - The events were sent through Chromium's debugging protocol, with a click count of 2 on the
     second press and its release, as a desktop gives a press so soon and so near. No real mouse was
     tried.
2. **After a Start over in another tab, a slab can be finished in 0 presses.**
   - Input: on slab 1, press the star at 152, 107, 60 and the moon at 160, 33, 30, putting each back.
     Open slab 1 in a second tab, and Start over there. In the first tab, press B on each card.
   - Right: no result has fewer presses than pieces. The ticket says that Start over forgets the best
     tries, and README.md's "in this tab" doesn't make the count true.
   - Seen: both cards offered to go back, and the results said "6 of 6 stars, in 0 presses, with no
     hints". The save has two cuts and 0 presses.

### For the owner to decide

README.md names the first two gaps.

- **One move in a tab that runs an older release erases other slabs' first tries.** I finished slab 1
  with "First try ★ 6 of 6", and pressed once on slab 2 in a build of b83afa1. Slab 1's first try was
  gone, with no notice, and it can't be earned again. A tab left open over an upgrade could do this.
- **Two tabs that save at the same moment lose a move,** even on different slabs. That happened six
  times out of six, with both presses timed for the same millisecond. One player is unlikely to.
- **A damaged cut that can still be read may cost a sound one,** though README.md says that only the
  damaged part is lost. In a perfect save of slab 8, change the star's x from 36 to 96. The star is
  then 81%, and the rabbit is gone, with no notice. The page can't tell which cut was damaged.
- **The gauge can give a smaller share the larger number.** On slab 8, the star at 66, 88, 0 has one
  yellow cell and nine red ones, of 1,904. Yellow rounds to "1%" and red to "<1%", so that the numbers
  add up to 100.
- **Next order gives away a single piece that's being kneaded.** On slab 1, fill the star, press the
  moon, and pick the star at once. Next order shows if the moon will miss, and not otherwise.
  README.md promises to hide that only for Press all.
- **The button for going back can need a scroll** on sizes that aren't tested, such as 900 by 640 and
  320 by 568, on slab 11.

### What's called proved

In a scratch copy, I made two slips, and `stet prove` still passed all 133 claims. One capped the
match of a piece that's been put back at 90%, and the other counted each hint of a place twice.
README.md now says that those two numbers are only tested.
