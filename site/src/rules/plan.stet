// The cutters that are lying on the slab, and what's in the way of pressing them.
import ./board { Board, Piece }
import ./clay { Tally }
import ./cutter { Cutter, share_a_cell }
import ./puzzle { Puzzle }
import ./shapes { Shape }
import ./slab { Slab }

// Each cutter is kept as the piece that it would cut, so a drag has to look at only the one that
// moved.
pub type Plan { pieces: Map<Shape, Piece> = Map(), clashes: Set<(Shape, Shape)> = Set() }
  claim every shape, piece in @pieces { piece.cutter.shape == shape }
  claim every a: Shape {
    every b: Shape {
      @clashes.has((a, b))
        == (a != b
          and @pieces.has(a)
          and @pieces.has(b)
          and share_a_cell(@pieces[a].cutter, @pieces[b].cutter))
    }
  }

pub fn Plan.new() -> Plan { Plan {} }

pub fn Plan.cutter(self, shape: Shape) -> Cutter? { @pieces.get(shape)?.cutter }

pub fn Plan.cutters(self) -> List<Cutter> { @pieces.map((_, piece) => piece.cutter) }

// Brings a cutter out, or moves it.
pub fn Plan.lay(edit self, cutter: Cutter, slab: Slab) {
  claim every shape: Shape {
    @cutter(shape) == if shape == cutter.shape { some(cutter) } else { (old self).cutter(shape) }
  }

  laid = Piece.of(cutter, slab) else panic("a cutter stops at the slab's edge")
  var clashes = @clashes.filter(((a, b)) => a != cutter.shape and b != cutter.shape)
  for shape, piece in @pieces {
    invariant every a: Shape {
      every b: Shape {
        clashes.has((a, b))
          == if a == cutter.shape {
            b != a
              and not _rest.has(b)
              and @pieces.has(b)
              and share_a_cell(cutter, @pieces[b].cutter)
          } else if b == cutter.shape {
            not _rest.has(a) and @pieces.has(a) and share_a_cell(@pieces[a].cutter, cutter)
          } else {
            @clashes.has((a, b))
          }
      }
    }

    if shape != cutter.shape and piece.overlaps(laid) {
      clashes.add((shape, cutter.shape))
      clashes.add((cutter.shape, shape))
    }
  }

  @clashes = clashes
  @pieces[cutter.shape] = laid
}

// Takes away the cutters that have been pressed.
pub fn Plan.put_away(edit self, used: [Shape]) {
  claim every shape: Shape {
    @cutter(shape) == if used.has(shape) { none } else { (old self).cutter(shape) }
  }

  @pieces.retain((shape, _) => not used.has(shape))
  @clashes.retain(((a, b)) => not used.has(a) and not used.has(b))
  prove every shape: Shape {
    @pieces.has(shape) == ((old @pieces).has(shape) and not used.has(shape))
  }

  prove every shape: Shape {
    if @pieces.has(shape) { @pieces[shape].cutter == (old @pieces)[shape].cutter }
  }

  prove every a: Shape {
    every b: Shape {
      @clashes.has((a, b)) == ((old @clashes).has((a, b)) and not used.has(a) and not used.has(b))
    }
  }
}

// What the page shows of a cutter. It has no mix while it's over a hole.
pub data Spot { cutter: Cutter, mix: Tally?, clashes: List<Shape> }

pub fn Spot.is_marked(self) -> Bool { @mix is none or not @clashes.is_empty() }

// What keeps the cutters from being pressed together.
pub type Hitch = too_few | hole | clash

pub fn hitch(spots: [Spot]) -> Hitch? {
  claim (result is none) == (spots.size >= 2 and every spot in spots { not spot.is_marked() })

  if spots.size < 2 { return :too_few }
  if spots.any(spot => spot.mix is none) { return :hole }
  if spots.any(spot => not spot.clashes.is_empty()) { return :clash }
  none
}

// It's none if the cutter isn't out.
pub fn Plan.spot(self, shape: Shape, board: Board) -> Spot? {
  claim result?.cutter == @cutter(shape)
  claim if result is some(spot) { (spot.mix is not none) == board.has_room_for(spot.cutter) }
  claim if result is some(spot) {
    every other: Shape {
      spot.clashes.has(other)
        == (other != shape and @cutter(other) is some(lying) and share_a_cell(spot.cutter, lying))
    }
  }

  piece = try @pieces.get(shape)
  Spot {
    cutter: piece.cutter,
    mix: if board.could_give(piece) { piece.tally } else { none },
    clashes: Shape.all.filter(other => @clashes.has((shape, other))),
  }
}

// The cutters that are out, in the cards' order.
pub fn Plan.spots(self, board: Board) -> List<Spot> {
  claim result.all_distinct(spot => spot.cutter.shape)
  claim every spot in result { @spot(spot.cutter.shape, board) == spot }
  claim every shape: Shape {
    if @spot(shape, board) is some(spot) { result.has(spot) }
  }

  Shape.all.filter_map(shape => @spot(shape, board))
}

// If Press all is refused while no cutter is marked, another tab must have been at the slab.
pub proof fn unmarked_cutters_can_all_be_pressed(
  plan: Plan,
  puzzle: Puzzle,
  spots: [Spot],
  cutters: [Cutter],
) {
  require every spot in spots {
    plan.spot(spot.cutter.shape, puzzle.board) == spot
      and puzzle.model.pieces.has(spot.cutter.shape)
  }

  require cutters == spots.map(spot => spot.cutter), cutters.all_distinct(it => it.shape)
  require every spot in spots { not spot.is_marked() }
  claim puzzle.has_room_for_all(cutters)

  prove every i, cutter in cutters {
    every j in 0..i {
      not spots[j].clashes.has(cutter.shape)
        and plan.cutter(cutter.shape) == cutter
        and not share_a_cell(cutters[j], cutter)
    }
  }
}
