// Makes a puzzle, by marbling a slab and cutting its orders out of it.
import random { Rng }

import ./board { Board, Piece }
import ./clay { Pigment }
import ./cutter { Cutter }
import ./grid
import ./judging
import ./marbling
import ./puzzle { Puzzle }
import ./shapes { Shape }
import ./slab { Slab }

// The same design always makes the same puzzle.
pub data Design {
  seed: Int,
  shapes: List<Shape>,
  plenty: List<Pigment>,
  scarce: Pigment? = none,
  swirls: Int,
}

const places_to_compare = 30
const most_tries = 300

pub fn Design.slab(self) -> Slab {
  var rng = random.stream(@seed, 0)
  marbling.marble(edit rng, @plenty, @scarce, @swirls)
}

pub fn Design.deal(self) -> Puzzle {
  claim every shape: Shape { result.model.pieces.has(shape) == @shapes.has(shape) }
  claim identical(result.board.slab, @slab()) and result.board.pieces.is_empty()

  slab = @slab()
  var rng = random.stream(@seed, 1)

  // The first cuts can leave no room for the last, and then it all starts again.
  loop {
    if @cut_orders(slab, edit rng) is some(model) { return Puzzle(model) }
  }
}

fn Design.cut_orders(self, slab: Slab, edit rng: Rng) -> Board? {
  claim if result is some(board) {
    identical(board.slab, slab)
      and (every shape: Shape { board.pieces.has(shape) == @shapes.has(shape) })
  }

  var model = Board(slab)

  // The last order gets first pick of the scarce clay, so the earlier ones have to leave it some.
  for at, shape in reverse @shapes {
    invariant every other: Shape { model.pieces.has(other) == @shapes[at..].has(other) }

    pieces = possible_pieces(model, shape, edit rng)
    best = try pieces.max_by(piece => @appeal(piece, model))
    if not model.press(best.cutter) { return none }
  }

  model
}

fn possible_pieces(model: Board, shape: Shape, edit rng: Rng) -> List<Piece> {
  claim every piece in result { piece.cutter.shape == shape }

  var pieces = List<Piece>()
  for _ in 0..most_tries {
    turned = Cutter { shape, x: 0, y: 0, turn: rng.below(24) * 15 }
    cutter = turned.moved_to(rng.below(grid.width), rng.below(grid.height))
    if model.piece_under(cutter) is some(piece) { pieces.push(piece) }
    if pieces.size == places_to_compare { break }
  }

  pieces
}

// A good order is a real mix, isn't muddy, is unlike the others, and needs some scarce clay.
fn Design.appeal(self, piece: Piece, model: Board) -> F64 {
  color = piece.color()
  (_, a, b) = color.to_oklab()
  largest_share = Pigment.all.map(pigment => piece.tally.share(pigment)).max() else 1.0
  likeness = model.pieces.values().map(other => judging.difference(color, other.color())).min()
  scarce_share = @scarce.map(pigment => piece.tally.share(pigment)) else 0.0

  up_to(1.0 - largest_share, 0.25)
    + 0.7 * up_to(a.hypot(b), 0.13)
    + 1.5 * up_to(likeness else 1.0, 0.13)
    + 1.5 * up_to(scarce_share, 0.3)
}

// From 0 to 1, where more than enough is no better than enough.
fn up_to(amount: F64, enough: F64) -> F64 { min(amount / enough, 1.0) }
