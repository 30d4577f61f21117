// The player's moves, and what follows from each. The state that they change is in play/.
import ./dialogs
import ./play/current
import ./play/cutters
import ./play/kneading
import ./play/scores
import ./play/tab_tries
import ./progress
import ./rules/cutter { Cutter }
import ./rules/judging { Grade }
import ./rules/saves { Move }
import ./sounds

pub live can_start_over = current.presses > 0
  or not current.puzzle.board.pieces.is_empty()
  or not current.hints.is_empty()
  or cutters.is_any_moved

pub live shows_recipe = current.level.shows_recipes or current.hints.has((cutters.chosen, :recipe))
pub live shows_place = current.hints.has((cutters.chosen, :place))

// The latest move was a Press all that was refused, because of a cut that this tab hadn't heard of.
pub var was_forestalled = false

// That's old news once the player does anything else.
task forget_refusal {
  restart on cutters.chosen, cutters.motions, current.visits

  @was_forestalled = false
}

task follow_visits {
  restart on current.visits

  set_up_the_bench()
}

// A piece may be pressed or put back in this tab or in another.
task follow_cuts {
  restart on current.cuts

  kneading.keep_only(current.puzzle.board.pieces.keys())
  if not current.puzzle.is_finished() { dialogs.withdraw_results() }
  cutters.follow_pieces()
}

fn set_up_the_bench() {
  tab_tries.forget()
  kneading.keep_only([])
  dialogs.withdraw_results()
  cutters.lay_out_afresh()
}

fn play(move: Move) -> Bool {
  is_made = progress.play(current.number, current.dealt, move)
  @was_forestalled = move is :press_all(_) and not is_made
  is_made
}

pub fn start_over() {
  _ = play(:start_over)
  for shape in current.puzzle.shapes() { cutters.forget_place(shape) }
  set_up_the_bench()
}

pub fn press() {
  pressed = cutters.held else return
  cut_out([pressed], :press(pressed))
}

pub fn press_all() {
  if cutters.hitch is not none { return }
  pressed = cutters.spots.map(spot => spot.cutter)
  cut_out(pressed, :press_all(pressed))
}

// Makes the move that presses these cutters, and lines up their pieces to be kneaded.
fn cut_out(pressed: [Cutter], move: Move) {
  before = scores.standing()
  if not play(move) { return }
  sounds.thud()
  shapes = pressed.map(cut => cut.shape)
  for shape in shapes { cutters.forget_place(shape) }
  kneading.line_up(shapes, move is :press_all(_), before)

  // They're all served together then, with one chime.
  if Window.matches_media("(prefers-reduced-motion: reduce)") {
    kneading.skip_to_last()
    serve()
  }
}

// Sets the piece that was being kneaded beside its swatch.
pub fn serve() {
  shape = kneading.finish() else return
  sounds.chime(current.puzzle.stars_for(shape))
  if kneading.is_under_way { return }

  // A picked card with no piece has its cutter in hand, which has to stay there.
  if not current.puzzle.board.pieces.has(cutters.chosen) { return }
  if current.puzzle.is_finished() {
    dialogs.open_results_soon()
  } else if kneading.began_with_press_all {
    cutters.choose_first_unfilled()
  } else if shape == cutters.chosen and current.puzzle.grade(shape) == Grade.spot_on {
    cutters.choose_next_unfilled()
  }
}

// The cutter comes back to where it was pressed, ready to be nudged.
pub fn put_back() {
  piece = kneading.served(cutters.chosen) else return
  if not play(:put_back(piece.cutter)) { return }
  cutters.place(piece.cutter)
  tab_tries.add(piece)
  sounds.plop()
}

// The best try has been kneaded already, so it goes straight to its card.
pub fn go_back() {
  best = tab_tries.best_try_on_offer?.cutter else return
  replaced = kneading.served(cutters.chosen)
  if not play(:go_back(best, replaced?.cutter, tab_tries.round)) { return }
  if replaced is some(piece) { tab_tries.add(piece) }
  cutters.forget_place(cutters.chosen)
  sounds.chime(current.puzzle.stars_for(cutters.chosen))
  if current.puzzle.is_finished() { dialogs.open_results_soon() }
}

pub fn take_hint() {
  if cutters.held is none or @shows_place { return }
  _ = play(:hint(cutters.chosen, if @shows_recipe { :place } else { :recipe }))
}
