# Cut and Knead

A color puzzle in a web page. All the modeling clay has been pressed into one streaky slab. Slide
and turn a cutter until it holds the right mix, and press. The piece kneads itself into one shade,
and is set beside the swatch on its order card. Every cut leaves a hole, so an easy early match can
take the only yellow that a later order needs.

    stet run --watch     # serves it at http://127.0.0.1:8080
    stet test            # the page tests need Chromium
    stet test --scripts  # the scripts in test/ need Python 3 too
    stet prove
    stet release         # writes the site to site/dist

It's written in Stet, whose pages are experimental. It has only been tried in Chromium.

## Playing

- **Pick a card,** and its cutter comes out. Drag the cutter to slide it. Turn it by its ring, the
  wheel, a second finger or the buttons. Cutters stay where they're left, so you can lay them all
  out first. One that you've moved is still there after a reload or a visit to another slab.
- **The gauge** gives every pigment in a mix its number, on that pigment's own color, with "<1%" for
  a trace. Go by it and not the picture, which rounds off the cells' corners, so that a thin streak
  looks fainter than it counts.
- **The plan.** Each cutter on the slab has its card's swatch color on its rim, and its card has a
  bar of the pigments inside it, unless it's over a hole. Two cutters **clash** when they share a
  cell. One that clashes or is over a hole gets a warning sign, on the slab and on its card, and the
  bench names what the cutter in hand clashes with. A clash doesn't stop a single Press.
- **Press.** A match of 85% fills an order, 91% gets two stars, and 96% gets three. A cutter has to
  come down wholly on uncut clay. **Next order** shows on a filled card while another is unfilled.
- **A double click** on the mat presses too, unless the cutter slides or turns while the button is
  held, in either click. A click that only brings the cutter to the spot isn't a slide.
- **Press all** presses every cutter that's out, moved or not. It needs two or more, with none
  marked, and otherwise says why not, which is "Every order is cut." once each has a piece. If
  another tab has just taken the clay or the order of any, nothing is cut or counted, and the bench
  says so. Each piece counts as a press.
- **Its pieces are served** in the cards' order, six within ten seconds, or at once with reduced
  motion. Until a piece is served, its tab shows nothing of how it came out, on the shelf either,
  and Next order waits for the last. One that's pressed meanwhile joins the end of the line. A
  cutter that's in hand as the last is served stays in hand, and its drag goes on. With none in
  hand, the results open, or else the first unfilled card is picked. A reload, or another tab, shows
  every piece at once.
- **Put back** takes a cut back, and its clay rejoins the slab as it was. **Hint** shows an order's
  recipe, and then the place that it came from. Neither costs stars, but the result counts presses
  and hints.
- **An order's best try** is the best match among its pieces that this tab has put back, even a
  miss, and the later one of a tie. A reload or a visit to another slab forgets it, along with the
  Last try. So does starting that slab over in any tab, however many presses have been made since.
- **Back to 94%,** or whatever that match is, shows while the picked card has no piece or a lower
  match, and nothing is being kneaded. It brings the best try back at once, and the card stays
  picked. A piece that was on the card is put back, and becomes the Last try. It's neither a press
  nor a hint. If the slab is then finished, the results open.
- **If another order's piece has taken some of the best try's clay,** the button is disabled, and
  says what's in the way, until that's put back. Nor does going back change anything if another tab
  has just taken the clay, changed that order's piece or started over. The tab then shows the slab
  as it is.
- **No move leaves a slab with more pieces than presses.** An older or a damaged save that has too
  few opens as it is, and the next move on that slab first counts a press for each piece. Going back
  never changes the count, so it isn't offered if a save has lost the press that it needs.
- **Start over** puts every piece back, resets the presses, hides the hints and clears the cutters
  that you've moved. It's offered only when the tab shows one of those to clear. Hints stay counted:
  a result counts every hint that was ever taken on its slab, each once.
- **The first try** at a slab ends when every order has a piece, or at the first Put back, the first
  hint, or a Start over that puts back a piece. The bench says so while it lasts. Its score is the
  stars of the pieces that were on the slab as it ended, counting one that's being put back. It's by
  the title once a piece is served. Once it's over and its pieces are served, it's also in the
  results, the copied result and the course's tiles. A slab in an older save has no first try.
- **Keys:** the arrows slide, and Q and E turn, further with Shift. P presses, A presses all, U puts
  back, B goes back to the best try, N goes to the next card, and H gives a hint.
- **In high contrast,** with the system's forced colors, whatever shows a color of clay keeps its
  true color. So does the mat, or a hole would pass for white or black clay. The picked card has a
  thick outline, and other text and buttons follow the theme.
- **If the browser resets its graphics,** every picture is painted again as soon as they're back.
- **Slabs** has a course of twelve, a daily slab and surprise slabs. Each has its own address, such
  as `?slab=5`. The bare address opens the first unfinished slab and becomes that slab's address, so
  a reload stays there, and Back takes no extra step.
- **The browser remembers** the cuts on each slab, and tabs on the same slab show the same pieces.
  Once any slab has been finished, its best stars are by its title. The shelf has the course's.
- **A damaged save** loses only the part that's damaged, but see Limits. Best stars above a slab's
  most count as damage, and can be earned again. A slab has no first try if that's damaged, is above
  its most, is still under way after a hint, or is saved twice in two different ways. If none of a
  save can be read, as when it isn't JSON, the game starts afresh and says so, in a notice that
  stays until it's dismissed. The next move sets the text aside, under `cut-and-knead.unread`.

## Limits

- A browser's crash may lose the latest moves.
- A tab that says it can't save may need a reload to save again.
- A damaged cut that can still be read may cost a sound one, if it now lies over that.
- The letter keys need a Latin keyboard layout.
- The layout is made for the browser's usual font size.
- The gauge can give a smaller trace "1%" and a larger one "<1%".
- Next order can give away a single piece that's being kneaded.
- Going back can need a scroll on some small screens.
- On a phone, two warnings hide most of a swatch.

## The rules, and how they're checked

The slab is a grid of 240 by 160 cells, each of one pigment. The rules are in site/src/rules, which
has no vars or views.

- **"Without overlapping" means sharing no cell,** for orders and players alike. So two outlines may
  graze, as two orders' do on about one slab in ten, including 5 and 10.
- **Daily and surprise slabs stay as they're dealt,** since saves and links rely on them. They
  aren't picked as the course's are. On about one in twenty, two swatches match each other by 85% or
  more, and none is checked for an early piece that spoils a later order.

**Proved,** for every slab and any sequence of moves, unless the code panics or never ends:

- A piece has every cell whose center is inside its cutter, and no others. A cutter hangs over the
  edge exactly when such a center is on the slab's rim, which is three cells wide, or past it.
- No cell is in two pieces at once. A press is refused exactly when its cutter hangs over the edge,
  covers part of a hole, has already been used or wasn't ordered. A refusal changes nothing.
- A kneaded color depends only on the counts of the cells inside the cutter. Two pieces with the
  same counts have the same color, whatever their shapes, places or slabs.
- A slab has an order for each shape that it was meant to have. The orders come from cutters that
  fit on the slab together without sharing a cell.
- So every puzzle can be solved. Pressing each cutter where its order came from, in any sequence,
  is never refused, matches every swatch exactly, and earns every star. Only the very same color
  scores 100%.
- An order is filled, with one star, exactly when its own piece matches its own swatch by 85% or
  more. The second star comes at 91% and the third at 96%. A slab is finished exactly when every
  order is filled, and its stars are the sum of theirs. No move on one order changes another's stars.
- No move lowers a slab's best stars. They rise only when it's finished, to the stars that it has.
  They're never more than the slab can give, even in a damaged save.
- A hint is remembered from the move that takes it. No move lowers a slab's count of hints, and a
  slab has "no hints" exactly when none has been taken. The exact count is only tested.
- A move changes only its own slab's save. A piece leaves it only by its own Put back, by going back
  to a better one, or by Start over. Only Start over hides a hint. The saved cuts bring back exactly
  the pieces that they were saved from.
- A piece that's put back becomes its order's last try, and its best unless that matched better. The
  best try is on offer exactly when the card has no piece or a lower match.
- Going back gives the very piece that was cut there before, with the same color and match. It lowers
  no order's match, whatever another tab has saved, and counts no press or hint.
- Going back is refused exactly when it wouldn't raise the match, another order's piece has some of
  the clay, another tab has changed that order's piece, it would leave more pieces than presses, the
  cut could never be pressed, or the try is from another round. Each Start over begins a new round
  of its slab, and nothing else does. The pieces in the way are exactly the other orders' that share
  a cell with the try.
- After any move that isn't refused, from any tab and on any save, its slab has no more pieces than
  presses. If that was so before, the move counts just the pieces that it pressed.
- Two cutters that are out clash exactly when they share a cell, however they got there. A cutter
  has no mix to show exactly when there's no room to press it.
- Press all cuts with every cutter that it's given, or changes nothing. It's refused exactly when one
  of them would be refused by itself, or two have the same shape or share a cell. It gives the very
  pieces that pressing them singly would, in any sequence. Each counts as a press, up to 65,535.
- Press all is ready exactly when two or more cutters are out and none has a warning. The slab that
  the tab shows then has room for them all.
- A first try ends at just the moves that are named under Playing, and scores the stars of the pieces
  that were on the slab, counting any that were just pressed or are being put back. Once it's over no
  move changes it, and a slab that has none never gets one.
- Even in a damaged save, no first try is still under way after a hint, or has more stars than its
  slab can give.
- A mix has a share for each pigment that's in it, however little, and for no other.
- No two days share a slab's number, up to the year 9999.

**Where the proofs stop:**

- A point is "inside" a cutter if a line from the left crosses the outline an odd number of times to
  reach it. The outlines, and counting the crossings, are only tested. That an outline is within 999
  cells of the slab's corner is checked on every call.
- The stars follow from a match's percentage, whose formula is only tested.
- A piece that's off its card has its match worked out separately, and it's only tested that this is
  the match that it had on the card. That number is on the "Back to" button, picks the best try, and
  decides whether going back is offered and allowed. That going back lowers no match is proved
  without it.
- The rules about saves start from what was read. Saved best stars and first tries are believed, so
  long as the slab can give that many stars. That limit is looked up by the slab's number. That its
  orders can't earn more is checked on every move, and that they can earn as many is only tested.
- The compiler checks that only a move, a cutter's place and the mute button write to storage. That
  each writes its own key, and that the page sends the right move to the right slab, is only tested.
- A browser has no lock on its storage, so if two tabs save within a few milliseconds of each
  other, one move may be lost.
- Hints and first tries last only as long as the save holds them, so they're forgotten if they
  couldn't be saved or are damaged. A move in a tab that still runs an older release can erase the
  first try of every saved slab, and the hints from before a Start over. It also resets the rounds,
  so other tabs may forget their tries early, or keep them past a Start over.
- A slab that's lost from the save has a new first try. In that one, going back ends it as a Put
  back would if it replaces a piece, and otherwise as a press would.
- That a cutter which is laid out stays within the slab's edges is checked on every call.

**Only tested:**

- What's inside an outline. A second method is asked about every shape as it creeps over each edge,
  and at generated places and turns. At all 360 turns, a cutter takes the same whole piece in each
  corner as in the middle.
- That the kneading picture begins with every cell of its piece, for each shape at all 360 turns.
- The color that a mix makes, that only its proportions matter, the percentages and the advice.
- That dealing ends, and that the course's orders look unlike each other.
- That a slab's number gives the clay and the orders that it always has. That's written out for the
  whole course and for samples of the daily and surprise slabs, as are the cells that cutters take.
- That an early piece can spoil a later order, on each of the course's six slabs that are short of a
  pigment. After one chosen cut, the later cutter is tried at every place and turn, and never
  reaches 85%. That cut is spot on for slabs 5, 7, 8 and 9, and earns one star on 10 and 12. Daily
  and surprise slabs are short of a pigment too.
- Reading a damaged save, and the notice about one that can't be read.
- All that the page does and shows: the mouse, touch and keys, the pictures' pixels, the gauge, the
  cards with their bars and marks, the results, the scores by the title and on the shelf, when Start
  over and Next order are offered, saving from several tabs, remembering where cutters were left,
  and addresses.
- That the Press all button sends the cutters that are out, that its pieces are served in order and
  in time, and that nothing gives one away sooner.
- That the page adds each piece that it puts back to the tries, forgets them when it should, offers
  no going back during a kneading, and sends the best try's cut and round when the button or B is
  pressed.
- That the whole slab, the gauge and the buttons are in view without scrolling, on eighteen sizes of
  screen, of which eight are phones on their sides, and that no clash, score or button for going
  back moves them. In a window that's low, such as 800 by 600, the bench is beside the slab. The
  cards may need a scroll.
- That only one dialog is open at a time, and that a double click on a button cuts no extra piece.
  For that, the mat takes no pointer for half a second after a dialog closes.
- That sliding or turning a cutter never cuts a piece, and that the end of a kneading leaves the
  cutter in hand.
- That clay keeps its colors and words can be read with forced colors, in Chromium's emulation of a
  light and a dark theme. No real Windows theme has been tried.
- That every canvas comes back pixel for pixel after Chromium's graphics process is crashed. No real
  GPU has been tried.

Nothing checks how the sounds sound.

## The code

| In site/src | |
|-|-|
| rules/ | Clay, cutters, the board, the plan, the tries, marbling, dealing, the list of slabs and what's saved |
| paint/ | What's drawn on the canvases |
| views/ | The markup, with a style sheet for each file |
| game.stet | The state of play, which dragging.stet and keyboard.stet drive |
| progress.stet | Keeps the save in the browser's storage |
| layout.stet | Keeps the places of the cutters that are still to press |

The scripts in test/ play the built site in Chromium, for what a page test can't bring about: a drag
that counts as a second click, forced colors and a graphics reset.

A saved game is only its cutters' places. So a change to the marbling, the dealing or the shapes
would change what old saves and shared links show, and rules/pinned.tests is there to stop it.

Of Stet's parts, the page uses the look, icons, dialogs, shortcuts and toasts. It leaves
extra/gestures, which has no turning with two fingers, and extra/undo, since pieces are put back in
any order. A verdict or a refusal isn't a toast, because it belongs beside the gauge for as long as
it's useful. Why Press all or going back is disabled and what ends a first try aren't tooltips,
since a phone has to show them too.
