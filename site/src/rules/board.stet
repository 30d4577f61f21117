// A slab and the pieces that have been cut from it. Only this file can make or change either one,
// so its claims hold whatever the page does.
import colors { Color }

import ./clay { Pigment, Tally }
import ./cutter { Cutter, share_a_cell }
import ./grid { Cell }
import ./shapes { Shape }
import ./slab { Slab }

pub type Piece {
  pub readonly cutter: Cutter,
  pub readonly cells: Set<Cell>,
  pub readonly tally: Tally,
}
  // A piece is all of the cells inside a cutter that fits on the slab.
  claim identical(@cutter.cells(), some(@cells))

// The piece that a cutter would take from an uncut slab, unless it hangs over the edge.
pub fn Piece.of(cutter: Cutter, slab: Slab) -> Piece? {
  Piece.of_cells(cutter, try cutter.cells(), slab)
}

fn Piece.of_cells(cutter: Cutter, take cells: Set<Cell>, slab: Slab) -> Piece {
  proved require identical(cutter.cells(), some(cells))

  tally = slab.tally(cells)
  Piece { cutter, cells, tally }
}

pub fn Piece.color(self) -> Color { @tally.kneaded() }

pub spec fn are_apart(first: Set<Cell>, second: Set<Cell>) -> Bool {
  every cell: Cell { not (first.has(cell) and second.has(cell)) }
}

pub fn Piece.overlaps(self, other: Piece) -> Bool {
  claim result == share_a_cell(@cutter, other.cutter)
  claim result == share_a_cell(other.cutter, @cutter)

  @cells.has_any(other.cells)
}

proof fn sharing_is_not_being_apart(first: Cutter, second: Cutter) {
  claim if first.cells() is some(a) and second.cells() is some(b) {
    share_a_cell(first, second) == not are_apart(a, b)
  }
}

// There's one cutter of each shape, so the shape names its piece.
pub type Board { pub readonly slab: Slab, pub readonly pieces: Map<Shape, Piece> }
  // No cell goes into two pieces.
  claim every shape, piece in @pieces {
    every other_shape, other in @pieces {
      shape == other_shape or are_apart(piece.cells, other.cells)
    }
  }
  // Each piece is made of the clay that was under its cutter.
  claim every shape, piece in @pieces {
    piece.cutter.shape == shape and piece.tally == @slab.tally(piece.cells)
  }

pub fn Board.new(take slab: Slab) -> Board { Board { slab, pieces: Map() } }

pub fn Board.has_cut(self, cutter: Cutter) -> Bool { @pieces.get(cutter.shape)?.cutter == cutter }

// Where the holes are.
pub fn Board.cuts(self) -> List<Cutter> {
  claim every _, piece in @pieces { result.has(piece.cutter) }
  claim every cut in result { @has_cut(cut) }

  @pieces.map((_, piece) => piece.cutter)
}

// A board has a cut for each piece, and at most one for each shape.
pub proof fn counting_cuts(board: Board) {
  claim board.cuts().size == board.pieces.size and board.pieces.size <= Shape.all.size

  pigeonhole(board.pieces.keys(), shape => shape, Shape.all)
}

// Whether a cutter is still unused, and would come down on nothing but uncut clay.
pub spec fn Board.has_room_for(self, cutter: Cutter) -> Bool {
  cells = cutter.cells() else return false
  not @pieces.has(cutter.shape) and (every _, piece in @pieces { are_apart(piece.cells, cells) })
}

// A press takes away the room of just the cutters that have its shape or share a cell with it.
pub proof fn room_after_a_press(before: Board, after: Board, pressed: Cutter, other: Cutter) {
  require before.has_room_for(pressed), after.has_cut(pressed)
  require after.is_same_except(before, pressed.shape)
  claim after.has_room_for(other)
    == (before.has_room_for(other)
      and pressed.shape != other.shape
      and not share_a_cell(pressed, other))

  sharing_is_not_being_apart(pressed, other)
}

// The piece that a cutter would give, if it may be pressed there.
pub fn Board.piece_under(self, cutter: Cutter) -> Piece? {
  claim (result is not none) == @has_room_for(cutter)
  claim if result is some(piece) {
    piece.cutter == cutter and piece.tally == @slab.tally(piece.cells)
  }

  // Dealing tries many places that have no room, so the clay is counted only if there is some.
  cells = try cutter.cells()
  if @is_free(cutter.shape, cells) { Piece.of_cells(cutter, cells, @slab) } else { none }
}

// Whether there's room for a piece's cutter. This is quick, since its cells are known.
pub fn Board.could_give(self, wanted: Piece) -> Bool {
  claim result == @has_room_for(wanted.cutter)

  @is_free(wanted.cutter.shape, wanted.cells)
}

// Whether no piece has this shape, or any of these cells.
fn Board.is_free(self, shape: Shape, cells: Set<Cell>) -> Bool {
  not @pieces.has(shape) and not @pieces.any((_, piece) => piece.cells.has_any(cells))
}

// Returns false, and cuts nothing, if there's no room for the cutter.
pub fn Board.press(edit self, cutter: Cutter) -> Bool {
  claim result == (old self).has_room_for(cutter)
  claim if result { @pieces.get(cutter.shape)?.cutter == cutter } else { identical(self, old self) }
  claim @is_same_except(old self, cutter.shape)
  claim @pieces.size == (old @pieces).size + (if result { 1 } else { 0 })

  @pieces[cutter.shape] = @piece_under(cutter) else return false
  true
}

// Takes a cut back, so that the piece's cells are part of the slab again.
pub fn Board.put_back(edit self, shape: Shape) {
  claim not @pieces.has(shape)
  claim @is_same_except(old self, shape)
  claim @pieces.size == (old @pieces).size - (if (old @pieces).has(shape) { 1 } else { 0 })

  _ = @pieces.swap_remove(shape)
}

pub spec fn Board.is_same_except(self, earlier: Board, changed: Shape) -> Bool {
  identical(@slab, earlier.slab)
    and (every shape: Shape {
      shape == changed or identical(@pieces.get(shape), earlier.pieces.get(shape))
    })
}

// Two pieces that hold as many cells of each pigment knead into the same color, whatever their
// slabs, their shapes, their places and the pattern of their streaks.
pub proof fn color_depends_only_on_counts(first: Board, a: Shape, second: Board, b: Shape) {
  require first.pieces.has(a), second.pieces.has(b)
  require every pigment: Pigment {
    first.slab.count(pigment, first.pieces[a].cells)
      == second.slab.count(pigment, second.pieces[b].cells)
  }

  claim first.pieces[a].color() == second.pieces[b].color()
}
