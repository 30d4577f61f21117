import random

import ./grid
import ./slab { Slab }

// The slab is blue, apart from a yellow stripe that's 20 cells wide and ends halfway down. The star
// is ordered in the green at the stripe, and the cat in plain blue.
fn one_stripe() -> Puzzle {
  var model = Board(Slab.of(cell => {
    (column, row) = (cell % grid.width, cell / grid.width)
    if 110 <= column < 130 and row < 80 { :yellow } else { :blue }
  }))

  expect model.press(Cutter { shape: :star, x: 120, y: 40 })
  expect model.press(Cutter { shape: :cat, x: 40, y: 120 })
  Puzzle(model)
}

test "a puzzle starts uncut, and is finished once every order has a star" {
  var puzzle = one_stripe()
  expect puzzle.shapes() == [:star, :cat] and puzzle.most_stars() == 6
  expect puzzle.match_percent(:star) is none and puzzle.stars() == 0

  // Any blue will do for the cat.
  expect puzzle.press(Cutter { shape: :cat, x: 200, y: 40, turn: 90 })
  expect puzzle.match_percent(:cat) == 100 and puzzle.stars() == 3 and not puzzle.is_finished()

  expect puzzle.press(Cutter { shape: :star, x: 40, y: 40 })
  expect puzzle.grade(:star) == Grade.miss and puzzle.stars() == 3 and not puzzle.is_finished()

  puzzle.put_back(:star)
  expect puzzle.press(Cutter { shape: :star, x: 120, y: 40 })
  expect puzzle.stars() == 6 and puzzle.is_finished()
}

test "a shape that nobody ordered isn't cut" {
  var puzzle = one_stripe()
  expect not puzzle.press(Cutter { shape: :moon, x: 60, y: 60 })
}

test "an early cut can take the clay that a later order needs" {
  var puzzle = one_stripe()
  expect puzzle.press(Cutter { shape: :cat, x: 120, y: 40 })
  expect puzzle.pieces_in_the_way_of(puzzle.order(:star)) == [:cat]
  expect puzzle.pieces_in_the_way_of(puzzle.order(:cat)) == []
  expect not puzzle.press(puzzle.order(:star).cutter)
}

test "going back may take its own order's clay, but keeps the piece if another's is in the way" {
  var puzzle = one_stripe()
  best = puzzle.order(:star).cutter
  expect puzzle.press(Cutter { ..best, x: 100 })
  expect puzzle.press(Cutter { shape: :cat, x: 160, y: 40 })
  before = copy puzzle
  expect not puzzle.go_back(best) and puzzle == before

  puzzle.put_back(:cat)
  expect puzzle.go_back(best) and puzzle.board.pieces.values() == [puzzle.order(:star)]
}

test "pressing all cuts nothing if any one cutter can't be pressed, wherever it comes" {
  var puzzle = one_stripe()
  star = Cutter { shape: :star, x: 120, y: 40 }
  spoiler = each(
    Cutter { shape: :cat, x: 130, y: 50 },
    Cutter { shape: :cat, x: 10, y: 120 },
    Cutter { shape: :moon, x: 40, y: 120 },
    Cutter { shape: :star, x: 40, y: 120 },
    star,
  )
  expect not puzzle.press_all([star, spoiler]) and not puzzle.press_all([spoiler, star])
  expect puzzle == one_stripe()
}

// These fit together, and a few cells' slip can make them clash.
const trio = [
  Cutter { shape: :moon, x: 41, y: 112, turn: 240 },
  Cutter { shape: :fish, x: 77, y: 74, turn: 255 },
  Cutter { shape: :turtle, x: 118, y: 98, turn: 30 },
]

test "pressing all gives the pieces that pressing singly does, in any sequence" (seed: Int) {
  set_time_limit(120s)
  var rng = random.new(seed)
  var cutters = trio.map(it => it.moved_to(it.x + rng.between(-6, 6), it.y + rng.between(-6, 6)))
  var model = Board(one_stripe().board.slab)
  for cutter in trio { expect model.press(cutter) }
  var together = Puzzle(model)
  var singly = copy together
  is_cut = together.press_all(cutters)
  rng.shuffle(edit cutters)
  for cutter in cutters { _ = singly.press(cutter) }
  expect is_cut == (singly.board.pieces.size == cutters.size)
  expect together.board.pieces == if is_cut { singly.board.pieces } else { Map() }
}
