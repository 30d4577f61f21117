# Reviews

## 2027-01-09, of 5bd1012

I read the rules, the state and the views, and played a release build in headless Chromium, served
from a subfolder. I tried double clicks and taps on buttons, cards and dialogs, keys with modifiers,
odd addresses, seventeen sizes of screen, two tabs, Back from another page, full and blocked storage,
and ten saves, of which nine were damaged. About 5,000 random steps, with and without reduced motion,
agreed with a model of the best tries and the count of presses. Each of 480 daily and surprise slabs
was dealt, was short of its pigment, and gave 15 stars at its orders' own places.

A place is x, y and the turn. Each case begins with nothing saved.

### Bugs

1. **A drag that begins just after a click presses the cutter.**
   - Input: on slab 8, with a mouse, click the clay at 60, 60, which brings the star there. After
     200 ms, hold the button down on the same spot, drag for two seconds to 180, 100, and let go.
   - Right: the star lies at 180, 100, and nothing is cut. README.md says that dragging slides a
     cutter and that cutters stay where they're left. How to play says that a double click presses,
     but this is a click and then a drag across half the slab.
   - Seen: letting go cut a 55% star, and counted a press. Putting it back ended the slab's one first
     try, at "First try ★ 0 of 12". A nudge of one cell in place of the click does the same.
   - The events were sent through Chromium's debugging protocol, with a click count of 2 on the
     second press and its release, as a desktop gives a press so soon and so near. No real mouse was
     tried.
2. **After a Start over in another tab, a slab can be finished in 0 presses.**
   - Input: on slab 1, press the star at 152, 107, 60 and the moon at 160, 33, 30, putting each back.
     Open slab 1 in a second tab, and Start over there. In the first tab, press B on each card.
   - Right: no result has fewer presses than pieces. The ticket says that Start over forgets the best
     tries, and README.md's "in this tab" doesn't make the count true.
   - Seen: both cards offered to go back, and the results said "6 of 6 stars, in 0 presses, with no
     hints". The save has two cuts and 0 presses.

### For the owner to decide

README.md names the first two gaps.

- **One move in a tab that runs an older release erases other slabs' first tries.** I finished slab 1
  with "First try ★ 6 of 6", and pressed once on slab 2 in a build of b83afa1. Slab 1's first try was
  gone, with no notice, and it can't be earned again. A tab left open over an upgrade could do this.
- **Two tabs that save at the same moment lose a move,** even on different slabs. That happened six
  times out of six, with both presses timed for the same millisecond. One player is unlikely to.
- **A damaged cut that can still be read may cost a sound one,** though README.md says that only the
  damaged part is lost. In a perfect save of slab 8, change the star's x from 36 to 96. The star is
  then 81%, and the rabbit is gone, with no notice. The page can't tell which cut was damaged.
- **The gauge can give a smaller share the larger number.** On slab 8, the star at 66, 88, 0 has one
  yellow cell and nine red ones, of 1,904. Yellow rounds to "1%" and red to "<1%", so that the numbers
  add up to 100.
- **Next order gives away a single piece that's being kneaded.** On slab 1, fill the star, press the
  moon, and pick the star at once. Next order shows if the moon will miss, and not otherwise.
  README.md promises to hide that only for Press all.
- **The button for going back can need a scroll** on sizes that aren't tested, such as 900 by 640 and
  320 by 568, on slab 11.

### What's called proved

In a scratch copy, I made two slips, and `stet prove` still passed all 133 claims. One capped the
match of a piece that's been put back at 90%, and the other counted each hint of a place twice.
README.md now says that those two numbers are only tested.

## 2027-01-09, a second review, of f5f5c0b

The code is the same as above, so that review's findings still stand, and I looked elsewhere. I played
a release build in headless Chromium, and tried the browser's own mishaps and settings: a graphics
reset, a crash, a frozen tab, storage that fills and is freed, high contrast, large text, other
keyboard layouts and far time zones.

These showed nothing wrong: a held Enter, keys under a question, a drag that ends off the mat, a double
tap on a card that scrolls the page, a save of 13,000 slabs, and 120 slabs in one tab. Nor did about
7,000 random steps in pairs of tabs, with Back, resizing and three fingers, which I checked only for
errors and stuck kneading. In a native build, all 9,900 of the shelf's surprises and every daily slab
of 2027 to 2029 were dealt, were short of their pigment, and had an order that uses it.

Each case begins with nothing saved, at 1280 by 800 unless it says otherwise.

### Bugs

1. **After the browser resets its graphics, the slab vanishes, and then comes back black.**
   - Input: open slab 8, look at the shelf, and close it. Restart the browser's GPU process, as a
     driver's fault or a phone that's short of memory can. Wait ten seconds, and then press the star.
   - Right: the slab is drawn as it was. The browser restored both canvases and told the page so, and
     the game is played by looking at the clay.
   - Seen: the mat was empty, with no slab, no cutter and no notice, while the gauge and Press still
     worked. After the press, the slab was solid black, with a star's hole in it. All twelve pictures
     on the shelf were blank. A reload brought the slab back, and nothing saved was lost.
   - I sent `Browser.crashGpuProcess` through the debugging protocol, with the canvases accelerated
     by `--use-angle=swiftshader --enable-unsafe-swiftshader --ignore-gpu-blocklist --enable-gpu`.
     No real GPU was tried.
2. **In high contrast, the order cards have no swatches.**
   - Input: open slab 11 at 800 by 600 with `forced-colors: active`, which Windows' contrast themes
     turn on. I emulated it, with a light theme there, and with a dark one on slab 8.
   - Right: each card shows its color, which SPEC.md makes the goal of the game. README.md says that
     the gauge has each number "on that pigment's own color".
   - Seen: every swatch was the page's own white or black, and the gauge's and the cards' bars were
     gone. The gauge read "58% 9% 14% 3% 16%", with no color or name by any number. The picked card's
     name was blank too. An order's color showed only on its cutter's rim and knobs.

### For the owner to decide

- **The end of Press all takes the cutter out of the player's hand.** On slab 8, Press all with the
  star at 36, 67, 180 and the fish at 162, 49, 60. While they're kneaded, pick the elephant and drag
  it. When the fish is served, the drag stops dead and the rabbit comes out, so P cuts a 76% rabbit
  into the first try. README.md does say that the first unfilled card is picked.
- **A browser's crash can lose a finished slab.** I finished slab 1, and crashed Chromium about ten
  seconds after its results opened. The pieces, the best stars and the first try were gone, with no
  notice. An ordinary quit kept them, even during the kneading. `stet doc storage.slot` says that up
  to a minute of saves can go this way, and README.md doesn't.
- **A tab whose save once failed may not save again, though there's room.** Fill the storage, and
  press the star on slab 1. Free the storage, and press once on slab 3 in a second tab. The first tab
  then finished slab 1 and went on to slab 2, and saved none of it. It did keep saying that it
  couldn't. With no second tab, it catches up at its next move.
- **With larger text, the Hint button lies over the gauge.** With the browser's font size at 20, it
  covers the bar's last 21 pixels, and at 24 the last 65. A click there is on Hint, which ends the
  first try.
- **The letter keys do nothing on a Russian or Greek layout,** where the P key gives "з" or "π".
- **On a phone, a card's two warnings hide nearly all of its swatch.** At 390 by 844 on slab 12, press
  the star at 100, 80, 0, and lay the moon at 110, 80, 0 and the cat at 120, 90, 0.
