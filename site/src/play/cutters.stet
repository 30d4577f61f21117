// The cutters that are lying on the open slab, and which card is picked.
import ../layout
import ../rules/clay { Tally }
import ../rules/cutter { Cutter }
import ../rules/plan { Plan, Spot }
import ../rules/shapes { Shape }
import ./current

// The order that's being worked on.
pub var chosen = current.puzzle.shapes()[0]

// Each cutter stays where it was left, so a player can lay them all out before pressing any.
var plan = Plan()
pub live lying = @plan.cutters()
pub live held: Cutter? = @plan.cutter(@chosen)
pub live spots = @plan.spots(current.puzzle.board)
pub live hitch = plan.hitch(@spots)

// What a press would cut now. It's none if the cutter is over a hole.
pub live preview: Tally? = spot(@chosen)?.mix
pub live is_blocked = @held is not none and @preview is none

// The cutters in the plan that the player has placed. The rest are lying where they came out.
var placed = Set<Shape>()

// How many times a cutter has been slid or turned, by any means.
pub var motions = 0

// Starting over brings out this cutter alone, so one that's back here leaves nothing to clear.
live opening_cutter = cutter.set_down(current.puzzle.shapes()[0], [])
pub live is_any_moved = @lying.any(it => @placed.has(it.shape) and it != @opening_cutter)

pub fn spot(shape: Shape) -> Spot? { @spots.first_where(it => it.cutter.shape == shape) }

// Clears the slab, and brings back the cutters whose places are remembered.
pub fn lay_out_afresh() {
  (@plan, @placed) = (Plan(), Set())
  for shape in current.puzzle.shapes() {
    if current.puzzle.board.pieces.has(shape) { continue }
    lay(layout.recall(current.number, shape) else continue)
    @placed.add(shape)
  }

  choose_first_unfilled()
}

// A cutter goes when its order has a piece, and the picked card's comes out when it has none.
pub fn follow_pieces() {
  pressed = current.puzzle.board.pieces.keys()
  @plan.put_away(pressed)
  @placed.retain(shape => not pressed.has(shape))
  choose(@chosen)
}

pub fn forget_place(shape: Shape) { layout.forget(current.number, shape) }

fn lay(laid: Cutter) { @plan.lay(laid, current.dealt.board.slab) }

// Picks a card, and brings out its cutter if that's still to press.
pub fn choose(shape: Shape) {
  @chosen = shape
  if @held is not none or current.puzzle.board.pieces.has(shape) { return }
  lay(cutter.set_down(shape, @lying + current.puzzle.board.cuts()))
}

// Looks from the top of the cards, and picks the top one if they're all filled.
pub fn choose_first_unfilled() {
  shapes = current.puzzle.shapes()
  choose(shapes.first_where(shape => not current.puzzle.is_filled(shape)) else shapes[0])
}

// Looks on from the picked card, and stays there if they're all filled.
pub fn choose_next_unfilled() {
  if current.puzzle.next_unfilled(@chosen) is some(shape) { choose(shape) }
}

// Steps through the cards, whether or not they're filled.
pub fn choose_next_card() {
  shapes = current.puzzle.shapes()
  choose(shapes.first_where(shape => Int(shape) > Int(@chosen)) else shapes[0])
}

// Lays a cutter where the player has put it, and remembers that for the next visit.
pub fn place(moved: Cutter) {
  if @plan.cutter(moved.shape) == moved { return }
  lay(moved)
  @motions += 1
  @placed.add(moved.shape)
  layout.remember(current.number, moved)
}

pub fn move_to(x: Int, y: Int) {
  if @held is some(held) { place(held.moved_to(x, y)) }
}

pub fn move_by(x: Int, y: Int) {
  if @held is some(held) { move_to(held.x + x, held.y + y) }
}

pub fn turn_to(degrees: Int) {
  if @held is some(held) { place(held.turned_to(degrees)) }
}

pub fn turn_by(degrees: Int) {
  if @held is some(held) { turn_to(held.turn + degrees) }
}
