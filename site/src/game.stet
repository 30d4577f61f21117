// The slab that's being played, and the cutters on it.
import ./dialogs
import ./play/current
import ./play/cutters
import ./play/kneading { Standing }
import ./progress
import ./rules/board { Piece }
import ./rules/cutter { Cutter }
import ./rules/judging { Grade }
import ./rules/saves { FirstTry, Move }
import ./rules/tries { Tries }
import ./sounds

pub live can_start_over = current.presses > 0
  or not current.puzzle.board.pieces.is_empty()
  or not current.hints.is_empty()
  or cutters.is_any_moved

// The latest move was a Press all that was refused, because of a cut that this tab hadn't heard of.
pub var was_forestalled = false

// That's old news once the player does anything else.
task forget_refusal {
  restart on cutters.chosen, cutters.motions, current.visits

  @was_forestalled = false
}

pub live is_finished = not kneading.is_under_way and current.puzzle.is_finished()

// The best stars wait for the kneading too, or they'd tell how the last piece has come out.
pub live best_stars = kneading.best_stars_before else progress.best_stars(current.number)

pub var tries = Tries()

// Going back isn't offered during a kneading, since that could tell how the piece has come out.
pub live better_piece: Piece? = if not kneading.is_under_way
    and current.attempt.has_a_press_for(cutters.chosen, current.puzzle) {
  @tries.better_piece(cutters.chosen, current.puzzle)
} else {
  none
}

pub live is_on_first_try = progress.first_try(current.number) == FirstTry.under_way

// A first try's score is settled as its pieces are cut, but it's told only as they're served.
pub live first_try_stars = if kneading.has_first_try_pieces {
  none
} else {
  progress.first_try_stars(current.number)
}

pub live first_try_so_far: Int? = {
  var pieces = current.puzzle.shapes().filter_map(shape => kneading.served(shape))

  // One of them may have been put back while the rest are still being served.
  if not @is_on_first_try { pieces += @tries.last.values() }
  if (@is_on_first_try or kneading.has_first_try_pieces) and not pieces.is_empty() {
    pieces.sum(piece => Int(current.puzzle.grade_of(piece).stars))
  } else {
    none
  }
}

pub live shows_recipe = current.level.shows_recipes or current.hints.has((cutters.chosen, :recipe))
pub live shows_place = current.hints.has((cutters.chosen, :place))

task follow_visits {
  restart on current.visits

  set_up_the_bench()
}

// A piece may be pressed or put back in this tab or in another.
task follow_cuts {
  restart on current.cuts

  kneading.keep_only(current.puzzle.board.pieces.keys())
  if not current.puzzle.is_finished() { dialogs.withdraw_results() }
  cutters.follow_pieces()
}

// A Start over in any tab forgets the tries.
task follow_round {
  restart on current.round

  @tries.keep_only(current.round)
}

fn set_up_the_bench() {
  @tries = Tries()
  kneading.keep_only([])
  dialogs.withdraw_results()
  cutters.lay_out_afresh()
}

fn play(move: Move) -> Bool {
  is_made = progress.play(current.number, current.dealt, move)
  @was_forestalled = move is :press_all(_) and not is_made
  is_made
}

pub fn start_over() {
  _ = play(:start_over)
  for shape in current.puzzle.shapes() { cutters.forget_place(shape) }
  set_up_the_bench()
}

pub fn press() {
  pressed = cutters.held else return
  cut_out([pressed], :press(pressed))
}

pub fn press_all() {
  if cutters.hitch is not none { return }
  pressed = cutters.spots.map(spot => spot.cutter)
  cut_out(pressed, :press_all(pressed))
}

// Makes the move that presses these cutters, and lines up their pieces to be kneaded.
fn cut_out(pressed: [Cutter], move: Move) {
  before = Standing { best_stars: progress.best_stars(current.number), is_on_first_try: @is_on_first_try }
  if not play(move) { return }
  sounds.thud()
  shapes = pressed.map(cut => cut.shape)
  for shape in shapes { cutters.forget_place(shape) }
  kneading.line_up(shapes, move is :press_all(_), before)

  // They're all served together then, with one chime.
  if Window.matches_media("(prefers-reduced-motion: reduce)") {
    kneading.skip_to_last()
    serve()
  }
}

// Sets the piece that was being kneaded beside its swatch.
pub fn serve() {
  shape = kneading.finish() else return
  sounds.chime(current.puzzle.stars_for(shape))
  if kneading.is_under_way { return }

  // A picked card with no piece has its cutter in hand, which has to stay there.
  if not current.puzzle.board.pieces.has(cutters.chosen) { return }
  if current.puzzle.is_finished() {
    dialogs.open_results_soon()
  } else if kneading.began_with_press_all {
    cutters.choose_first_unfilled()
  } else if shape == cutters.chosen and current.puzzle.grade(shape) == Grade.spot_on {
    cutters.choose_next_unfilled()
  }
}

// The cutter comes back to where it was pressed, ready to be nudged.
pub fn put_back() {
  piece = kneading.served(cutters.chosen) else return
  if not play(:put_back(piece.cutter)) { return }
  cutters.place(piece.cutter)

  // The move may have been this tab's first news of a Start over.
  @tries.keep_only(current.round)
  @tries.add(piece, current.puzzle)
  sounds.plop()
}

// The best try has been kneaded already, so it goes straight to its card.
pub fn go_back() {
  best = @better_piece?.cutter else return
  replaced = kneading.served(cutters.chosen)
  if not play(:go_back(best, replaced?.cutter, @tries.round)) { return }
  if replaced is some(piece) { @tries.add(piece, current.puzzle) }
  cutters.forget_place(cutters.chosen)
  sounds.chime(current.puzzle.stars_for(cutters.chosen))
  if current.puzzle.is_finished() { dialogs.open_results_soon() }
}

pub fn take_hint() {
  if cutters.held is none or @shows_place { return }
  _ = play(:hint(cutters.chosen, if @shows_recipe { :place } else { :recipe }))
}
