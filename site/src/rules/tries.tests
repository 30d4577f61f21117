import ./cutter { Cutter }
import ./samples { dealt }

// Cuts for the eighth slab, with the matches that they get.
table Try      | cut: Cutter                                      | percent: Int {
  missed_star  | Cutter { shape: :star, x: 36, y: 75, turn: 180 } | 84
  close_star   | Cutter { shape: :star, x: 36, y: 70, turn: 180 } | 94
  tying_star   | Cutter { shape: :star, x: 36, y: 64, turn: 180 } | 94
  perfect_star | Cutter { shape: :star, x: 36, y: 67, turn: 180 } | 100
  near_fish    | Cutter { shape: :fish, x: 162, y: 58, turn: 60 } | 88
  close_fish   | Cutter { shape: :fish, x: 162, y: 53, turn: 60 } | 95
}

test "the last and best tries agree with a list of every piece that was put back" (
  pressed: List<Try>,
) {
  set_time_limit(120s)
  var puzzle = dealt(8), tries = Tries()
  for at, next in pressed {
    shape = next.cut.shape
    earlier = pressed[..at].filter(it => it.cut.shape == shape)
    best = earlier.sorted_by(it => it.percent).last()
    expect tries.last.get(shape)?.cutter == earlier.last()?.cut
    expect tries.best_on_offer(shape, puzzle)?.cutter == best?.cut

    expect puzzle.press(next.cut) and puzzle.match_percent(shape) == next.percent
    expect tries.best_on_offer(shape, puzzle)?.cutter
      == if best is some(it) and it.percent > next.percent { some(it.cut) } else { none }
    tries.add(puzzle.board.pieces[shape], puzzle)
    puzzle.put_back(shape)
  }
}
