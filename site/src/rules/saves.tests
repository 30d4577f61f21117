import ./catalog

// The first slab, with its moon cut exactly, and its star cut here.
fn with_star(x: Int, y: Int) -> Puzzle {
  cuts = [Cutter { shape: :moon, x: 160, y: 33, turn: 30 }, Cutter { shape: :star, x, y, turn: 60 }]
  catalog.level(1).design.deal().with_cuts(cuts)
}

test "the best stars count only a finished slab, and outlast a worse finish" {
  (miss, near, perfect) = (with_star(40, 40), with_star(152, 115), with_star(152, 107))
  expect [miss.stars(), near.stars(), perfect.stars()] == [3, 5, 6]

  var progress = Progress()
  for (puzzle, best) in [(miss, 0), (near, 5), (perfect, 6), (near, 6), (miss, 6)] {
    progress.save(1, puzzle, 2, [])
    expect progress.best_stars(1) == best and progress.best_stars(2) == 0
    expect progress.first_unfinished() == if best == 0 { 1 } else { 2 }
  }
}
