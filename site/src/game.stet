// The slab that's being played, and the cutters on it.
import ./dialogs
import ./layout
import ./play/current
import ./progress
import ./rules/board { Piece }
import ./rules/clay { Tally }
import ./rules/cutter { Cutter }
import ./rules/judging { Grade }
import ./rules/plan { Plan, Spot }
import ./rules/saves { FirstTry, Move }
import ./rules/shapes { Shape }
import ./rules/tries { Tries }
import ./sounds

// The order that's being worked on.
pub var chosen = current.puzzle.shapes()[0]

// The cutters that are lying on the slab. Each stays where it was left, so a player can lay them
// all out before pressing any.
var plan = Plan()
pub live cutters = @plan.cutters()
pub live held: Cutter? = @plan.cutter(@chosen)
pub live spots = @plan.spots(current.puzzle.board)
pub live hitch = plan.hitch(@spots)

// The cutters that the player has placed. The rest are lying where they came out.
var placed = Set<Shape>()

// How many times a cutter has been slid or turned, by any means.
pub var motions = 0

// Starting over brings out this cutter alone, so one that's back here leaves nothing to clear.
live opening_cutter = cutter.set_down(current.puzzle.shapes()[0], [])

pub live can_start_over = current.presses > 0
  or not current.puzzle.board.pieces.is_empty()
  or not current.hints.is_empty()
  or @cutters.any(lying => @placed.has(lying.shape) and lying != @opening_cutter)

// What a press would cut now. It's none if the cutter is over a hole.
pub live preview: Tally? = spot(@chosen)?.mix
pub live is_blocked = @held is not none and @preview is none

// Press all was refused, because of a cut that this tab hadn't heard of. The next step clears this.
pub var was_forestalled = false

data Pressed { shape: Shape, is_in_first_try: Bool }

// A piece is cut as soon as it's pressed, but its color isn't given away until it has been kneaded.
// The first of these is being kneaded, and the rest are waiting their turn.
var unserved = List<Pressed>()
pub live kneading: Shape? = @unserved.first()?.shape

var began_with_press_all = false
pub live is_serving_all = @began_with_press_all and @kneading is not none

pub live is_finished = @kneading is none and current.puzzle.is_finished()

// The best stars wait for the kneading too, or they'd tell how the last piece has come out.
var best_before_kneading = 0

pub live best_stars = if @kneading is none {
  progress.best_stars(current.number)
} else {
  @best_before_kneading
}

pub var tries = Tries()

// Going back isn't offered during a kneading, since that could tell how the piece has come out.
pub live better_piece: Piece? = if @kneading is none
    and current.attempt.has_a_press_for(@chosen, current.puzzle) {
  @tries.better_piece(@chosen, current.puzzle)
} else {
  none
}

pub live is_on_first_try = progress.first_try(current.number) == FirstTry.under_way

// A first try's score is settled as its pieces are cut, but it's told only as they're served.
live is_serving_first_try = @unserved.any(it => it.is_in_first_try)

pub live first_try_stars = if @is_serving_first_try {
  none
} else {
  progress.first_try_stars(current.number)
}

pub live first_try_so_far: Int? = {
  var pieces = current.puzzle.shapes().filter_map(shape => served(shape))

  // One of them may have been put back while the rest are still being served.
  if not @is_on_first_try { pieces += @tries.last.values() }
  if (@is_on_first_try or @is_serving_first_try) and not pieces.is_empty() {
    pieces.sum(piece => Int(current.puzzle.grade_of(piece).stars))
  } else {
    none
  }
}

pub live shows_recipe = current.level.shows_recipes or current.hints.has((@chosen, :recipe))
pub live shows_place = current.hints.has((@chosen, :place))

task follow_visits {
  restart on current.visits

  set_up_the_bench()
}

// A piece may be pressed or put back in this tab or in another.
task follow_cuts {
  restart on current.cuts

  pieces = current.puzzle.board.pieces.keys()
  @plan.put_away(pieces)
  @unserved.retain(it => pieces.has(it.shape))
  if not current.puzzle.is_finished() { dialogs.withdraw_results() }
  choose(@chosen)
}

// A Start over in any tab forgets the tries.
task follow_round {
  restart on current.round

  @tries.keep_only(current.round)
}

fn set_up_the_bench() {
  @plan = Plan()
  @tries = Tries()
  @unserved.clear()
  @was_forestalled = false
  dialogs.withdraw_results()
  for shape in current.puzzle.shapes() {
    if current.puzzle.board.pieces.has(shape) { continue }
    set_on_slab(layout.recall(current.number, shape) else continue)
    @placed.add(shape)
  }

  choose_first_unfilled()
}

fn play(move: Move) -> Bool {
  @was_forestalled = false
  progress.play(current.number, current.dealt, move)
}

fn set_on_slab(lying: Cutter) { @plan.lay(lying, current.dealt.board.slab) }

pub fn spot(shape: Shape) -> Spot? { @spots.first_where(it => it.cutter.shape == shape) }

pub fn start_over() {
  _ = play(:start_over)
  for shape in current.puzzle.shapes() { layout.forget(current.number, shape) }
  set_up_the_bench()
}

pub fn choose(shape: Shape) {
  if shape != @chosen { @was_forestalled = false }
  @chosen = shape
  if @held is not none or current.puzzle.board.pieces.has(shape) { return }
  set_on_slab(cutter.set_down(shape, @cutters + current.puzzle.board.cuts()))
  _ = @placed.swap_remove(shape)
}

fn choose_first_unfilled() {
  shapes = current.puzzle.shapes()
  choose(shapes.first_where(shape => not current.puzzle.is_filled(shape)) else shapes[0])
}

fn choose_unfilled() {
  if current.puzzle.next_unfilled(@chosen) is some(shape) { choose(shape) }
}

// Steps through the cards, whether or not they're filled.
pub fn choose_following() {
  shapes = current.puzzle.shapes()
  choose(shapes.first_where(shape => Int(shape) > Int(@chosen)) else shapes[0])
}

fn leave(moved: Cutter) {
  if @plan.cutter(moved.shape) == moved { return }
  set_on_slab(moved)
  @motions += 1
  @was_forestalled = false
  @placed.add(moved.shape)
  layout.remember(current.number, moved)
}

pub fn move_to(x: Int, y: Int) {
  if @held is some(held) { leave(held.moved_to(x, y)) }
}

pub fn move_by(x: Int, y: Int) {
  if @held is some(held) { move_to(held.x + x, held.y + y) }
}

pub fn turn_to(degrees: Int) {
  if @held is some(held) { leave(held.turned_to(degrees)) }
}

pub fn turn_by(degrees: Int) {
  if @held is some(held) { turn_to(held.turn + degrees) }
}

pub fn press() {
  pressed = @held else return
  _ = cut_out([pressed], :press(pressed))
}

pub fn press_all() {
  if @hitch is not none { return }
  pressed = @spots.map(spot => spot.cutter)
  @was_forestalled = not cut_out(pressed, :press_all(pressed))
}

// Makes the move that presses these cutters, and lines up their pieces to be kneaded.
fn cut_out(pressed: [Cutter], move: Move) -> Bool {
  (best, is_in_first_try) = (progress.best_stars(current.number), @is_on_first_try)
  if not play(move) { return false }
  sounds.thud()

  // A lone piece is served at once to make way, but those from Press all keep their turns.
  if not @is_serving_all {
    @unserved.clear()
    @began_with_press_all = move is :press_all(_)
    @best_before_kneading = best
  }

  for cut in pressed {
    layout.forget(current.number, cut.shape)
    @unserved.push(Pressed { shape: cut.shape, is_in_first_try })
  }

  // They're all served together then, with one chime.
  if Window.matches_media("(prefers-reduced-motion: reduce)") {
    @unserved.remove_range(0, @unserved.size - 1)
    serve()
  }

  true
}

// Sets the piece that was being kneaded beside its swatch.
pub fn serve() {
  if @unserved.is_empty() { return }
  shape = @unserved.remove(0).shape
  sounds.chime(current.puzzle.stars_for(shape))
  if not @unserved.is_empty() { return }

  // A picked card with no piece has its cutter in hand, which has to stay there.
  if not current.puzzle.board.pieces.has(@chosen) { return }
  if current.puzzle.is_finished() {
    dialogs.open_results_soon()
  } else if @began_with_press_all {
    choose_first_unfilled()
  } else if shape == @chosen and current.puzzle.grade(shape) == Grade.spot_on {
    choose_unfilled()
  }
}

pub fn is_unserved(shape: Shape) -> Bool { @unserved.any(it => it.shape == shape) }

// The piece that's on an order's card.
pub fn served(shape: Shape) -> Piece? {
  if is_unserved(shape) { none } else { current.puzzle.board.pieces.get(shape) }
}

// The cutter comes back to where it was pressed, ready to be nudged.
pub fn put_back() {
  piece = served(@chosen) else return
  if not play(:put_back(piece.cutter)) { return }
  leave(piece.cutter)

  // The move may have been this tab's first news of a Start over.
  @tries.keep_only(current.round)
  @tries.add(piece, current.puzzle)
  sounds.plop()
}

// The best try has been kneaded already, so it goes straight to its card.
pub fn go_back() {
  best = @better_piece?.cutter else return
  replaced = served(@chosen)
  if not play(:go_back(best, replaced?.cutter, @tries.round)) { return }
  if replaced is some(piece) { @tries.add(piece, current.puzzle) }
  layout.forget(current.number, @chosen)
  sounds.chime(current.puzzle.stars_for(@chosen))
  if current.puzzle.is_finished() { dialogs.open_results_soon() }
}

pub fn take_hint() {
  if @held is none or @shows_place { return }
  _ = play(:hint(@chosen, if @shows_recipe { :place } else { :recipe }))
}
