import ./samples { half_yellow_slab }

fn piece_of(board: Board, shape: Shape) -> Piece {
  board.pieces.get(shape) else panic("that piece hasn't been cut")
}

test "a piece is made of the clay under its cutter" {
  var board = Board(half_yellow_slab())
  expect board.press(Cutter { shape: :cat, x: 40, y: 40 })
  expect board.press(Cutter { shape: :star, x: 120, y: 100 })
  expect piece_of(board, :cat).color() == Pigment.yellow.color

  // A star is the same on both sides, and this one sits on the middle line.
  star = piece_of(board, :star)
  expect star.tally == Tally { yellow: star.cells.size / 2, blue: star.cells.size / 2 }
  expect star.color() == colors.rgb(95, 157, 90)
}

test "a cutter isn't pressed over a hole, over the edge, or twice" {
  var board = Board(half_yellow_slab())
  expect board.press(Cutter { shape: :star, x: 120, y: 80 })
  before = board
  expect not board.press(Cutter { shape: :cat, x: 160, y: 80 })
  expect not board.press(Cutter { shape: :cat, x: 10, y: 80 })
  expect not board.press(Cutter { shape: :star, x: 40, y: 40 })
  expect board == before
}

test "putting a piece back frees its clay" {
  var board = Board(half_yellow_slab())
  expect board.press(Cutter { shape: :star, x: 120, y: 80 })
  board.put_back(:star)
  expect board == Board(half_yellow_slab())
  expect board.press(Cutter { shape: :cat, x: 120, y: 80 })
}

type Step = press(Cutter) | put_back(Shape)

test "whatever is pressed and put back, no cell is in two pieces" (steps: List<Step>) {
  var board = Board(half_yellow_slab())
  for step in steps {
    match step {
      :press(cutter) => _ = board.press(cutter.moved_to(cutter.x, cutter.y))
      :put_back(shape) => board.put_back(shape)
    }
  }

  cells = board.pieces.values().flat_map(piece => piece.cells.keys())
  expect Set.of(cells).size == cells.size
}
