import ./rules/board { Board }
import ./rules/samples { at, half_yellow_slab }

fn star_piece(x: Int) -> Piece {
  Piece.of(at(:star, x, 80, 0), half_yellow_slab()) else panic("it's off the slab")
}

test "a piece that falls short is told what it lacked" {
  order = star_piece(120)
  var model = Board(half_yellow_slab())
  expect model.press(order.cutter)
  puzzle = Puzzle(model)
  expect verdict(order, puzzle) == "Spot on, at 100%!"
  expect verdict(star_piece(123), puzzle)
    == "Very close, at 91%. It needed more yellow and less blue."
  expect verdict(star_piece(60), puzzle) == "Not yet, at 31%. It needed more blue and less yellow."
  expect reminder(order, puzzle) == "Your last star scored 100%."
  expect reminder(star_piece(60), puzzle)
    == "Your last star scored 31%. It needed more blue and less yellow."
}

test "a clash names each of the other cutters, and a hole if there's one" {
  spot = Spot { cutter: star_piece(120).cutter, mix: star_piece(120).tally, clashes: [:cat] }
  expect clash(spot) == "The star clashes with the cat."
  expect clash(Spot { ..spot, mix: none, clashes: [:moon, :cat, :whale] })
    == "The star is over a hole, and clashes with the moon, cat and whale."
}

test why_not_go_back {
  [:cat]                => "The cat is in the way."
  [:moon, :cat]         => "The moon and cat are in the way."
  [:moon, :cat, :whale] => "3 pieces are in the way."
}
