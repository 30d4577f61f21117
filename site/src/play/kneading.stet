// The line of pieces that are still to be served. A piece is cut as soon as it's pressed, but its
// color isn't given away until it has been kneaded.
import ../rules/board { Piece }
import ../rules/shapes { Shape }
import ./current

// How the scores stood just before a press. The page tells no more until its pieces are served.
pub data Standing { best_stars: Int, is_on_first_try: Bool }

data Pressed { shape: Shape, is_in_first_try: Bool }

// The first piece is being kneaded, and the rest are waiting their turn.
data Line {
  unserved: List<Pressed> = [],
  began_with_press_all: Bool = false,
  best_stars_before: Int = 0,
}

var line = Line {}

// The piece that's being kneaded.
pub live shape: Shape? = @line.unserved.first()?.shape
pub live is_under_way = @shape is not none
pub live began_with_press_all = @line.began_with_press_all
pub live is_serving_all = @is_under_way and @began_with_press_all
pub live has_first_try_pieces = @line.unserved.any(it => it.is_in_first_try)
pub live best_stars_before: Int? = if @is_under_way { @line.best_stars_before } else { none }

pub fn is_unserved(shape: Shape) -> Bool { @line.unserved.any(it => it.shape == shape) }

// The piece that's on an order's card.
pub fn served(shape: Shape) -> Piece? {
  if is_unserved(shape) { none } else { current.puzzle.board.pieces.get(shape) }
}

// A lone piece is served at once to make way, but those from Press all keep their turns.
pub fn line_up(shapes: [Shape], is_press_all: Bool, before: Standing) {
  if not @is_serving_all {
    @line = Line { began_with_press_all: is_press_all, best_stars_before: before.best_stars }
  }

  @line.unserved += shapes.map(it => Pressed { shape: it, is_in_first_try: before.is_on_first_try })
}

// The other pieces leave the line, with no kneading and no chime.
pub fn keep_only(shapes: [Shape]) { @line.unserved.retain(it => shapes.has(it.shape)) }

// With reduced motion, only the last piece is left to serve.
pub fn skip_to_last() { @line.unserved.remove_range(0, @line.unserved.size - 1) }

// Takes the piece that was being kneaded out of the line.
pub fn finish() -> Shape? {
  if @is_under_way { @line.unserved.remove(0).shape } else { none }
}
