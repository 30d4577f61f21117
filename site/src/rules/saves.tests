import ./catalog

fn dealt() -> Puzzle { catalog.level(1).design.deal() }

// Cuts for the first slab, whose orders are a star and a moon. The last two overlap.
table Try    | cut: Cutter                                       | stars: Int {
  exact_star | Cutter { shape: :star, x: 152, y: 107, turn: 60 } | 3
  close_star | Cutter { shape: :star, x: 152, y: 115, turn: 60 } | 2
  exact_moon | Cutter { shape: :moon, x: 160, y: 33, turn: 30 }  | 3
  bad_star   | Cutter { shape: :star, x: 40, y: 40, turn: 60 }   | 0
  bad_moon   | Cutter { shape: :moon, x: 45, y: 40, turn: 0 }    | 0
}

test "the best stars count only a finished slab, and outlast a worse finish" {
  puzzle = dealt()
  var progress = Progress()
  expect progress.play(1, puzzle, :press(Try.exact_moon.cut))
  for (star, best) in [(Try.bad_star, 0), (:close_star, 5), (:exact_star, 6), (:close_star, 6)] {
    expect progress.play(1, puzzle, :press(star.cut))
    expect progress.best_stars(1) == best and progress.best_stars(2) == 0
    expect progress.first_unfinished() == if best == 0 { 1 } else { 2 }
    expect progress.play(1, puzzle, :put_back(star.cut))
  }
}

type Step = press(Try) | put_back(Try) | hint(Hint) | start_over
type OneOrTwo = Int where 1 <= it <= 2

data ModelSlab { tries: List<Try> = [], presses: Int = 0, hints: List<Hint> = [], best: Int = 0 }

fn ModelSlab.take_step(edit self, step: Step) -> Bool {
  match step {
    :press(new) => {
      if @tries.any(it => it.cut.shape == new.cut.shape or it.stars + new.stars == 0) {
        return false
      }

      @tries.push(new)
      @presses += 1
    }
    :put_back(gone) => @tries.remove(@tries.find(gone) else return false)
    :hint(hint) => if not @hints.has(hint) { @hints.push(hint) }
    :start_over => self = ModelSlab { best: @best }
  }

  if @tries.count(it => it.stars > 0) == 2 { @best = max(@best, @tries.sum(it => it.stars)) }
  true
}

// Any move may come at any time, since a tab that's out of date can send one that no longer fits.
test "moves from any number of tabs agree with a plain model" (steps: List<(OneOrTwo, Step)>) {
  set_time_limit(120s)
  puzzle = dealt()
  var progress = Progress(), models = [ModelSlab {}, ModelSlab {}]
  for (number, step) in steps {
    move: Move = match step {
      :press(it) => :press(it.cut)
      :put_back(it) => :put_back(it.cut)
      :hint(hint) => :hint(:moon, hint)
      :start_over => :start_over
    }

    expect progress.play(number, puzzle, move) == models[number - 1].take_step(step)
    progress = json.decode<Progress>(json.encode(progress))
    for i, model in models {
      attempt = progress.attempt_at(i + 1)
      expect Set.of(attempt.cuts) == Set.of(model.tries.map(it => it.cut))
      expect attempt.hints == model.hints.map(hint => (Shape.moon, hint))
      expect attempt.presses == model.presses and progress.best_stars(i + 1) == model.best
    }
  }
}
