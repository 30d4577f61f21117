// The pieces that this tab has put back, on this visit and in this round of the slab.
import ../rules/board { Piece }
import ../rules/tries { Tries }
import ./current
import ./cutters
import ./kneading

var tries = Tries()

pub live round = @tries.round
pub live stars_put_back = @tries.stars_put_back.values()
pub live last_try: Piece? = @tries.last.get(cutters.chosen)

// Going back isn't offered during a kneading, since that could tell how the piece has come out.
pub live best_try_on_offer: Piece? = if not kneading.is_under_way
    and current.attempt.has_a_press_for(cutters.chosen, current.puzzle) {
  @tries.best_on_offer(cutters.chosen, current.puzzle)
} else {
  none
}

task follow_round {
  restart on current.round

  catch_up()
}

// A Start over in any tab forgets the tries. Nothing else sets their round.
fn catch_up() { @tries.keep_only(current.round) }

pub fn add(piece: Piece) {
  // The move that put it back may have been this tab's first news of a Start over.
  catch_up()
  @tries.add(piece, current.puzzle)
}

pub fn forget() { @tries.clear() }
