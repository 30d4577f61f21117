# Cut and Knead

A color puzzle in a web page. All the modeling clay has been pressed into one streaky slab. Slide
and turn a cutter until it holds the right mix, and press. The piece kneads itself into one shade,
and is set beside the swatch on its order card. Every cut leaves a hole, so an easy early match can
take the only yellow that a later order needs.

    stet run --watch    # serves it at http://127.0.0.1:8080
    stet test           # the page tests need Chromium
    stet prove
    stet release        # writes the site to site/dist

It's written in Stet, whose pages are experimental. It has only been tried in Chromium.

## Playing

- **Pick a card,** and its cutter comes out. Drag the cutter to slide it. Turn it by its ring, the
  wheel, a second finger or the buttons. Cutters stay where they're left, so you can lay them all
  out first.
- **Press.** A match of 85% fills an order, 91% gets two stars, and 96% gets three. A cutter has to
  come down wholly on uncut clay.
- **Put back** takes a cut back, and its clay rejoins the slab as it was. **Hint** shows an order's
  recipe, and then the place that it came from. Neither costs stars, but the result counts presses
  and hints.
- **Keys:** the arrows slide, and Q and E turn, further with Shift. P presses, U puts back, N goes
  to the next card, and H gives a hint.
- **Slabs** has a course of twelve, a daily slab and surprise slabs. Each has its own address, such
  as `?slab=5`. The browser remembers the cuts on each, and the course shows your best stars.

## The rules, and how they're checked

The slab is a grid of 240 by 160 cells, each of one pigment. The rules are in site/src/rules, which
has no vars or views.

**Proved,** for every slab and any sequence of presses and put-backs, whenever the code returns:

- No cell is in two pieces at once. A press is refused exactly when its cutter hangs over the edge,
  covers part of a hole, has already been used or wasn't ordered. A refusal changes nothing.
- A kneaded color depends only on the counts of the cells inside the cutter. Two pieces with the
  same counts have the same color, whatever their shapes, places or slabs.
- Each set of orders comes from cutters that fit on the slab together without overlapping. The
  orders are the pieces of a twin slab, which was cut by the same code as the player's.
- So every puzzle can be solved. Pressing each cutter where its order came from, in any sequence,
  is never refused, and matches every swatch exactly. Only the very same color scores 100%.

**Only tested:**

- Which cells are inside a cutter. The proofs take those as given, apart from showing that they're
  on the slab. A test compares them with a second method, for every shape.
- The color that a mix makes, that only its proportions matter, the percentages, the stars and the
  advice.
- That dealing ends, with all of its orders, and that the course's orders look unlike each other.
- That a spot-on early piece can spoil a later order, which is tried on slab 5. The course's seeds
  were picked for that. Daily and surprise slabs are short of a pigment too, but aren't picked.
- All that the page does and shows: the mouse, touch and keys, the pictures' pixels, the gauge, the
  cards, the results, saving, addresses, and fitting six sizes of screen.

Nothing checks how the sounds sound. The picture rounds off the cells' corners, so a streak that's
one cell wide looks fainter than it counts.

## The code

| In site/src | |
|-|-|
| rules/ | Clay, cutters, the board, marbling, dealing and the list of slabs |
| paint/ | What's drawn on the canvases |
| views/ | The markup, with a style sheet for each file |
| game.stet | The state of play, which dragging.stet and keyboard.stet drive |
| progress.stet | What's saved |

A saved game is only its cutters' places. So a change to the marbling, the dealing or the shapes
changes what old saves and shared links show, though it can't make them break a rule.

Of Stet's parts, the page uses the look, icons, dialogs and shortcuts. It leaves extra/gestures,
which has no turning with two fingers, and extra/undo, since pieces are put back in any order. It
leaves toasts, because a verdict belongs beside the gauge for as long as it's useful.
