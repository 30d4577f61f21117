// The cutters that are lying on the slab, and what's in the way of pressing them.
import ./board { Board, Piece, are_apart }
import ./clay { Tally }
import ./cutter { Cutter, share_a_cell }
import ./shapes { Shape }
import ./slab { Slab }

// Each cutter is kept as the piece that it would cut, so a drag has to look at only the one that
// moved.
pub type Plan { pieces: Map<Shape, Piece> = Map(), clashes: Set<(Shape, Shape)> = Set() }
  claim every shape, piece in @pieces { piece.cutter.shape == shape }
  claim every a: Shape {
    every b: Shape {
      @clashes.has((a, b))
        == (a != b
          and @pieces.has(a)
          and @pieces.has(b)
          and not are_apart(@pieces[a].cells, @pieces[b].cells))
    }
  }

pub fn Plan.new() -> Plan { Plan {} }

pub fn Plan.cutter(self, shape: Shape) -> Cutter? { @pieces.get(shape)?.cutter }

pub fn Plan.cutters(self) -> List<Cutter> { @pieces.map((_, piece) => piece.cutter) }

// Brings a cutter out, or moves it.
pub fn Plan.lay(edit self, cutter: Cutter, slab: Slab) {
  claim every shape: Shape {
    @cutter(shape) == if shape == cutter.shape { some(cutter) } else { (old self).cutter(shape) }
  }

  laid = Piece.of(cutter, slab) else panic("a cutter stops at the slab's edge")
  @clashes.retain(((a, b)) => a != cutter.shape and b != cutter.shape)
  for shape, piece in @pieces {
    if shape != cutter.shape and piece.cells.has_any(laid.cells) {
      @clashes.add((shape, cutter.shape))
      @clashes.add((cutter.shape, shape))
    }
  }

  @pieces[cutter.shape] = laid
}

// Takes away the cutters that have been pressed.
pub fn Plan.put_away(edit self, used: [Shape]) {
  claim every shape: Shape {
    @cutter(shape) == if used.has(shape) { none } else { (old self).cutter(shape) }
  }

  @pieces.retain((shape, _) => not used.has(shape))
  @clashes.retain(((a, b)) => not used.has(a) and not used.has(b))
}

// What the page shows of a cutter. It has no mix while it's over a hole.
pub data Spot { cutter: Cutter, mix: Tally?, clashes: List<Shape> }

pub fn Spot.is_marked(self) -> Bool { @mix is none or not @clashes.is_empty() }

// What keeps the cutters from being pressed together.
pub type Hitch = too_few | hole | clash

pub fn hitch(spots: [Spot]) -> Hitch? {
  claim (result is none) == (spots.size >= 2 and every spot in spots { not spot.is_marked() })

  if spots.size < 2 { return :too_few }
  if spots.any(spot => spot.mix is none) { return :hole }
  if spots.any(spot => not spot.clashes.is_empty()) { return :clash }
  none
}

// It's none if the cutter isn't out.
pub fn Plan.spot(self, shape: Shape, board: Board) -> Spot? {
  claim result?.cutter == @cutter(shape)
  claim if result is some(spot) { (spot.mix is not none) == board.has_room_for(spot.cutter) }
  claim if result is some(spot) {
    every other: Shape {
      spot.clashes.has(other)
        == (other != shape and @cutter(other) is some(lying) and share_a_cell(spot.cutter, lying))
    }
  }

  piece = try @pieces.get(shape)
  Spot {
    cutter: piece.cutter,
    mix: if board.could_give(piece) { piece.tally } else { none },
    clashes: Shape.all.filter(other => @clashes.has((shape, other))),
  }
}

// The cutters that are out, in the cards' order.
pub fn Plan.spots(self, board: Board) -> List<Spot> {
  Shape.all.filter_map(shape => @spot(shape, board))
}
