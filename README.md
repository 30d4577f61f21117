# Cut and Knead

Cut and Knead is a color puzzle in a web page. Someone has pressed all the modeling clay into one
streaky slab, and each order card asks for a shape in a certain color. You slide and turn that
shape's cutter until it holds the right mix, and then you press. The piece kneads itself into one
shade, and is set beside the swatch on its card. Every cut leaves a hole, so an easy early match can
take the only yellow that a later order needs.

## Running it

The game is written in Stet. Run these commands from the top of the project.

    stet run --watch     # serves the game at http://127.0.0.1:8080
    stet test            # runs the tests, and needs Chromium
    stet test --scripts  # also runs the scripts in test/, which need Python 3
    stet prove           # proves the claims
    stet release         # writes the site to site/dist

## Your first slab

These steps finish slab 1 with every star, in a browser that hasn't played it before.

1. Open http://127.0.0.1:8080/?slab=1. The title is "1. Two Colors", and the cards are "Clover star"
   and "Apple moon". The star's cutter lies on the slab. On the bench, the gauge says that it holds
   72% yellow and 28% blue, and that the recipe is 45% yellow and 55% blue.
2. Click **Turn right**, the button with a clockwise arrow, four times. Hold Shift, and tap the
   right arrow key four times and the down arrow three times. Let go of Shift, and tap the down
   arrow three more times. The cutter now holds 45% yellow and 55% blue.
3. Click **Press**. The bench says "Kneading the star…". A few seconds later the card has "100%" and
   "Spot on", and "First try ★ 3 so far" is by the title. The moon's cutter comes out. It holds 36%
   yellow and 64% blue, and its recipe is 74% yellow and 26% blue.
4. Click **Turn right** twice. Hold Shift, and tap the right arrow ten times and the up arrow six
   times. The cutter stops at the slab's top edge, and holds 74% yellow and 26% blue.
5. Click **Press**. Once the moon is kneaded, the results say "Every one is spot on!", "6 of 6
   stars, in 2 presses, with no hints" and "First try ★ 6 of 6". **Next slab** opens "2. Sunset".

## The rules

### Slabs

- **A slab** is a grid of 240 by 160 cells, each of one pigment, with a rim that's three cells wide.
  It has one order for each of its shapes.
- **Every slab can be solved.** Its orders come from cutters that fit on it together without sharing
  a cell. Pressing each cutter where its order came from, in any sequence, matches every swatch
  exactly. Outlines may graze, as two orders' do on about one slab in ten, including 5 and 10.
- **The shelf,** which the Slabs button opens, has a course of twelve, a daily slab and surprise
  slabs. No two days share a slab. A slab always stays as it was dealt, since saves and links rely
  on that.
- **Each slab has an address,** such as `?slab=5`. The bare address opens the first unfinished slab
  and becomes that slab's address, so a reload stays there, and Back takes no extra step.

### Laying out cutters

- **Picking a card** brings out its cutter. Drag the cutter to slide it, and turn it by its ring,
  the wheel, a second finger or the buttons. Cutters stay where they're left, so you can lay them
  all out first. One that you've moved is still there after a reload or a visit to another slab.
- **The gauge** gives every pigment in a mix its number, on that pigment's own color, with "<1%" for
  a trace. Go by it and not the picture, in which a thin streak looks fainter than it counts.
- **Each cutter** has its swatch's color on its rim. Its card has a bar of the pigments inside it,
  unless it's over a hole.
- **Two cutters clash** when they share a cell. One that clashes or is over a hole gets a warning,
  on the slab and on its card, and the bench names what the cutter in hand clashes with.
- **The keys** play the whole game. The arrows slide, and Q and E turn, further with Shift. P
  presses, A presses all, U puts back, B goes back to the best try, N picks the next card, and H
  gives a hint.

### Pressing

- **Press** cuts a piece of every cell whose center is inside the cutter, unless one is in a hole,
  on the rim or past it. No cell is ever in two pieces, and no order has two. A clash doesn't stop a
  single press, and a press that's refused changes nothing.
- **A double click** on the mat presses too, unless the cutter slides or turns while the button is
  held, in either click. A click that only brings the cutter to the spot isn't a slide. On a button,
  a double click cuts no extra piece, so the mat ignores the pointer for half a second after a
  dialog closes.
- **A piece's color** depends only on how many cells it has of each pigment.
- **A match** of 85% fills an order and earns one star, 91% earns two, and 96% earns three. Only the
  very same color gets 100%. A slab is finished when every order is filled, and its stars are the
  sum of theirs. **Next order** shows on a filled card while another is unfilled.
- **Press all** presses every cutter that's out, moved or not, and cuts the pieces that pressing
  them singly would. It needs two or more cutters with no warning, and otherwise says why not, which
  is "Every order is cut." once each has a piece. If another tab has just taken the clay or the
  order of any of them, nothing is cut or counted, and the bench says so.
- **Press all's pieces are served** in the cards' order, six within ten seconds, or at once with
  reduced motion. A piece that's pressed meanwhile joins the end of the line. Until a piece is
  served, its tab shows nothing of how it came out, even on the shelf, and Next order waits for the
  last. A reload or another tab shows every piece at once.
- **When the last piece is served,** a cutter that's in hand stays there, and its drag goes on. With
  none in hand, Press all ends by opening the results, or else picking the first unfilled card.

### Changing your mind

- **Put back** takes a cut back, and its clay rejoins the slab as it was. The piece becomes its
  order's Last try. **Hint** shows an order's recipe, and then the place that it came from. Neither
  costs stars.
- **An order's best try** is the best match among its pieces that this tab has put back, even a
  miss, and the later one of a tie. Both kinds of try are forgotten at a reload, a visit to another
  slab, or a Start over of that slab in any tab, however many presses have been made since.
- **Back to 94%,** or whatever the best try's match is, shows while the picked card has no piece or
  a lower match, and nothing is being kneaded. It brings that very piece back at once, and puts back
  any that was on the card. The card stays picked, and the results open if the slab is then
  finished.
- **Going back waits** for any other order's piece that has taken some of the best try's clay. Until
  that's put back, the button is disabled and says what's in the way. If another tab has just taken
  the clay, changed that order's piece or started over, going back changes nothing, and the tab
  shows the slab as it is.
- **Start over** puts every piece back, resets the presses, hides the hints and clears the cutters
  that you've moved. It's offered only when the tab shows one of those to clear.

### Scores

- **A result counts presses and hints.** Each piece that's pressed is one press, up to 65,535. Every
  hint that was ever taken on the slab counts once, even after a Start over. Going back is neither.
- **A slab's best stars** are the most that it has been finished with, and they never go down.
  They're by its title once it has been finished, and the shelf has the course's.
- **A slab's first try** ends when every order has a piece, or at the first Put back, the first
  hint, or a Start over that puts back a piece. The bench says so while it lasts. Its score is the
  stars of the pieces that were on the slab as it ended, counting one that's being put back, and
  never changes. It's by the title once a piece is served. Once it's over and its pieces are served,
  it's also in the results, the copied result and the course's tiles.

### Saves

- **The browser remembers** the cuts on each slab, and tabs on the same slab show the same pieces.
- **No move leaves a slab with more pieces than presses.** An older or a damaged save that has too
  few presses opens as it is, and the next move on that slab first counts a press for each piece.
  Going back isn't offered if a save has lost the press that it needs.
- **A damaged save** loses only the part that's damaged. Best stars above a slab's most count as
  damage, and can be earned again.
- **A slab has no first try,** and never gets one, if an older save left that out. Nor has it one if
  that's damaged, is above the slab's most, is still under way after a hint, or is saved twice in
  two different ways.
- **If none of a save can be read,** as when it isn't JSON, the game starts afresh and says so, in a
  notice that stays until it's dismissed. The next move sets the text aside, under
  `cut-and-knead.unread`.

### The screen

- **The slab, the gauge and the buttons** are in view without scrolling, though the cards may not
  be. No clash, score or button for going back moves them. In a low window, such as 800 by 600, the
  bench is beside the slab. Only one dialog is open at a time.
- **In high contrast,** with the system's forced colors, whatever shows a color of clay keeps its
  true color. So does the mat, or a hole would pass for white or black clay. The picked card has a
  thick outline, and other text and buttons follow the theme.
- **If the browser resets its graphics,** every picture is painted again as soon as they're back.

## Limits

These affect play.

- Daily and surprise slabs aren't picked as the course's are. On about one in twenty, two swatches
  match each other by 85% or more, and none is checked for an early piece that spoils a later order.
- The gauge can give a smaller trace "1%" and a larger one "<1%".
- Next order can give away a single piece that's being kneaded.
- Going back can need a scroll on some small screens.
- On a phone, two warnings hide most of a swatch.
- The letter keys need a Latin keyboard layout, and the page is laid out for the usual font size.
- Stet's pages are experimental, and the game has only been tried in Chromium.

These affect saves.

- A browser's crash may lose the latest moves, and a tab that says it can't save may need a reload
  to save again.
- A browser has no lock on its storage, so if two tabs save within a few milliseconds of each other,
  one move may be lost.
- A damaged cut that can still be read may cost a sound one, if it now lies over that.
- Saved best stars and first tries are believed, so long as the slab can give that many stars.
- Hints and first tries are forgotten if they couldn't be saved or are damaged.
- A move in a tab that still runs an older release can erase the first try of every saved slab, and
  the hints from before a Start over. It also erases the count of each slab's Start overs, so other
  tabs may forget their tries early, or keep them past a Start over.
- A slab that's lost from the save has a new first try. In that one, going back ends it as a Put
  back would if it replaces a piece, and otherwise as a press would. While its last pieces are
  kneaded, its stars so far may count tries from before the loss.

## What is proved

The proofs cover site/src/rules, for every slab and any sequence of moves, unless the code panics or
never ends. They start from the save as it was read.

- **Slabs** have the orders that they were meant to have, and can be solved with every star. No two
  days share a number, up to the year 9999.
- **Cutters** clash, and Press all is ready, exactly as described. The slab that the tab shows then
  has room for them all. A mix has a share for just the pigments that are in it, and a cutter has no
  mix exactly when there's no room to press it.
- **Press and Press all** cut just the cells that are described, and no cell is in two pieces.
  They're refused exactly when the rules say or a shape wasn't ordered, and then change nothing.
- **Colors** depend only on the counts of cells, and only the swatch's own gets 100%. A piece has
  the same match on its card or off it, the stars follow from that as described, and no move on one
  order changes another's stars.
- **The last and best tries** are picked as described. The best is a candidate for going back
  exactly when it beats the card, and the pieces in its way are exactly the others that share a cell
  with it.
- **Going back** gives the very piece that was cut before, and lowers no match, whatever another tab
  has saved. It's refused exactly when it gains nothing, lacks its clay or its press, finds another
  piece on the card than it expected, names a cut that could never be pressed, or comes from another
  *round*. Each Start over begins a new round of its slab, and nothing else does.
- **The presses, the best stars and the first try** change just as described. Even in a damaged
  save, neither score is more than its slab can give, and no first try is under way after a hint. No
  move lowers a count of hints, which is zero exactly when none has been taken.
- **A move** changes only its own slab's save, and leaves no more pieces than presses. It loses a
  piece only by that piece's Put back, by going back or by Start over, and only Start over hides a
  hint. The saved cuts bring back exactly the pieces that they were saved from.

The compiler also checks that only a move, a cutter's place and the mute button write to storage.

Three things are checked on every call instead. An outline is within 999 cells of the slab's corner,
a cutter that's laid out is within the slab's edges, and a slab's orders can't earn more stars than
its number allows.

## What is only tested

- **What's inside an outline** is found by counting its crossings on a line from the left. That's
  compared with a second method at each edge, and at generated places. At all 360 turns, a cutter
  takes the same whole piece in each corner as in the middle, and its kneading begins with all of
  it.
- **The formulas** are only tested: a mix's color, which goes by its proportions, a match, the
  gauge's percentages, the advice and the exact count of hints. So is reading a damaged save.
- **Dealing** is tested to end, to allow all of a slab's stars, and to give the course orders that
  look unlike each other. Its answers are written out for the course and for samples of other slabs.
- **An early piece can spoil a later order** on the course's six slabs that are short of a pigment,
  as daily and surprise slabs are. After one chosen cut, the later cutter reaches 85% at no place or
  turn. That cut is spot on for slabs 5, 7, 8 and 9, and earns one star on 10 and 12.
- **All that the page does and shows** is only tested, including the example above. That takes in
  which move it sends to which slab and key, how it serves pieces and holds back scores, and when it
  keeps, offers and forgets tries. The layout is tried on eighteen sizes of screen.
- **High contrast and graphics resets** are tried only in Chromium's emulation, with no real Windows
  theme or GPU. Nothing checks how the sounds sound.

## The code

The views show the state in play/. The player's moves go to game.stet, which saves them through
progress.stet and the rules.

| In site/src | What it holds |
|-|-|
| app.stet | The page's frame, whose layout is in site/style.css. Its test clicks at random |
| game.stet | The player's moves, and what follows from each |
| play/ | The open slab, its cutters, the kneading line, the scores that may be told, and this tab's tries |
| dragging.stet, keyboard.stet | The pointer and the keys |
| progress.stet, layout.stet | The browser's storage, for the save and for the cutters' places |
| dialogs.stet, sounds.stet, wording.stet | The open dialog, the sounds, and the sentences about pieces |
| views/ | The markup, with a style sheet for each file |
| paint/ | What's drawn on the canvases |
| rules/ | Clay, cutters, the board, the plan, the tries and dealing, with no vars or views |
| rules/puzzle.stet, rules/puzzle/ | The orders and the moves on them, their scoring, and lemmas |
| rules/saves.stet, rules/saves/ | The save's types, reading a save, the moves, and their specs |
| page_tests/ | The tests that play the page, in a file for each subject, such as press_all.tests |

The rules' tests lie beside them, with shared samples in samples.tests. handwritten.tests writes
saves without the program's own encoding. The scripts in test/ play the built site in Chromium, for
what a page test can't bring about: a drag that counts as a second click, forced colors and a
graphics reset. Keep spec functions, claims and the tests' slow models apart from the code that they
check, so that one slip can't change both.

A save holds no clay, only its cutters' places. So a change to the marbling, the dealing or the
shapes would change what old saves and links show, and rules/pinned.tests is there to stop it.

Of Stet's parts, the page uses the look, icons, dialogs, shortcuts and toasts. It leaves
extra/gestures, which has no turning with two fingers, and extra/undo, since pieces are put back in
any order. A verdict or a refusal isn't a toast, because it belongs beside the gauge for as long as
it's useful. The notes on Press all, going back and the first try aren't tooltips, since a phone has
to show them too.
