import ./grid
import ./slab { Slab }

// The slab is blue, apart from a yellow stripe that's 20 cells wide and ends halfway down. The star
// is ordered in the green at the stripe, and the cat in plain blue.
fn one_stripe() -> Puzzle {
  var model = Board(Slab.of(cell => {
    (column, row) = (cell % grid.width, cell / grid.width)
    if 110 <= column < 130 and row < 80 { :yellow } else { :blue }
  }))

  expect model.press(Cutter { shape: :star, x: 120, y: 40 })
  expect model.press(Cutter { shape: :cat, x: 40, y: 120 })
  Puzzle(model)
}

test "a puzzle starts uncut, and is finished once every order has a star" {
  var puzzle = one_stripe()
  expect puzzle.shapes() == [:star, :cat] and puzzle.most_stars() == 6
  expect puzzle.match_percent(:star) is none and puzzle.stars() == 0

  // Any blue will do for the cat.
  expect puzzle.press(Cutter { shape: :cat, x: 200, y: 40, turn: 90 })
  expect puzzle.match_percent(:cat) == 100 and puzzle.stars() == 3 and not puzzle.is_finished()

  expect puzzle.press(Cutter { shape: :star, x: 40, y: 40 })
  expect puzzle.grade(:star) == Grade.miss and puzzle.stars() == 3 and not puzzle.is_finished()

  puzzle.put_back(:star)
  expect puzzle.press(Cutter { shape: :star, x: 120, y: 40 })
  expect puzzle.stars() == 6 and puzzle.is_finished()
}

test "a shape that nobody ordered isn't cut" {
  var puzzle = one_stripe()
  expect not puzzle.press(Cutter { shape: :moon, x: 60, y: 60 })
}

test "an early cut can take the clay that a later order needs" {
  var puzzle = one_stripe()
  expect puzzle.press(Cutter { shape: :cat, x: 120, y: 40 })
  expect puzzle.pieces_in_the_way(:star) == [:cat] and puzzle.pieces_in_the_way(:cat) == []
  expect not puzzle.press(puzzle.order(:star).cutter)
}
