import ../rules/board { Board }
import ../rules/catalog
import ../rules/cutter { Cutter }
import ./kneading_picture

fn colors_in(pixels: [u8]) -> Set<Color> {
  Set.of(
    List.filled_by(
      pixels.size / 4,
      i => colors.rgb(pixels[i * 4], pixels[i * 4 + 1], pixels[i * 4 + 2]),
    )
  )
}

test "dough starts with just the piece's pigments, and ends as its one color" {
  // The star is cut from yellow and blue stripes, and everything around it is red.
  star = Cutter { shape: :star, x: 40, y: 40 }
  inside = star.cells() else panic("it's off the slab")
  slab = Slab.of(cell => if not inside.has(cell) {
    :red
  } else if cell % 8 < 4 {
    :yellow
  } else {
    :blue
  })

  piece = Board(slab).piece_under(star) else panic("there's room")

  dough = Dough(piece, slab)
  streaks = colors_in(dough.pixels(0.0))
  expect streaks.has(Pigment.yellow.color) and streaks.has(Pigment.blue.color)

  // Any red would bring a pixel's green down below blue's.
  expect streaks.all(color => color.green() >= Pigment.blue.color.green())
  expect colors_in(dough.pixels(1.0)) == Set.of([piece.color()])
}

// The cells of a piece that its dough doesn't begin with, each in its own place.
fn left_out(board: Board, cutter: Cutter) -> List<Int> {
  piece = board.piece_under(cutter) else panic("there's room")
  dough = Dough(piece, board.slab)
  var missing = List<Int>()
  for cell in piece.cells {
    column = cell % grid.width - cutter.x + reach
    row = cell / grid.width - cutter.y + reach
    is_in_picture = 0 <= column < side and 0 <= row < side
    if not is_in_picture or dough.pigments[row * side + column] != board.slab.pigments[cell] {
      missing.push(cell)
    }
  }

  missing
}

test "the whale's kneading begins with the tip of its tail" {
  board = catalog.level(4).design.deal().board
  expect left_out(board, Cutter { shape: :whale, x: 120, y: 80, turn: 35 }) == []
}

test "the kneading begins with the whole piece, for every shape and turn" {
  set_time_limit(120s)
  shape = each(Shape.all)

  // No cell here has the pigment of one that's beside it.
  board = Board(Slab.of(cell => Pigment.all[(cell + 2 * (cell / grid.width)) % 5]))
  for turn in 0..360 {
    expect left_out(board, Cutter { shape, x: 120, y: 80, turn }) == []
  }
}

expect side <= kneading_picture.cells_across
