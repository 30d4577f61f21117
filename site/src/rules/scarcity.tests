// The heart of the game is that an easy early match can use up the clay that a later order needs.
// To show that an order can't be filled, these tests try its cutter at every place and every turn.
import ./catalog { SlabNumber }
import ./clay { Pigment, Tally }
import ./cutter { Cutter }
import ./grid
import ./judging
import ./puzzle { Puzzle }
import ./samples { at, dealt }
import ./shapes { Shape }

// There are about six million places to try, so a whole tally is packed into an Int, with this many
// bits for each pigment.
const bits = 11

fn unpacked(packed: Int) -> Tally {
  counts = Pigment.all.map(pigment => (packed >> (bits * Int(pigment))) % (1 << bits))
  Tally { red: counts[0], yellow: counts[1], blue: counts[2], white: counts[3], black: counts[4] }
}

// For each cell, the packed tally of the uncut clay before it. The rim counts as no clay.
fn running_tallies(puzzle: Puzzle) -> List<Int> {
  var tallies: List<Int> = [0]
  for cell, pigment in puzzle.board.slab.pigments {
    is_free = grid.is_usable(cell % grid.width, cell / grid.width)
      and not puzzle.board.pieces.any((_, piece) => piece.cells.has(cell))
    tallies.push(tallies[cell] + if is_free { 1 << (bits * Int(pigment)) } else { 0 })
  }

  tallies
}

// A turned cutter's cells, as stretches of rows that are counted from its center. cutter.tests
// checks that it takes the same pattern of cells wherever it lies.
data Stencil { size: Int, stretches: List<(Int, Int)> }

fn stencil_of(shape: Shape, turn: Int) -> Stencil {
  cells = Cutter { shape, x: 120, y: 80, turn }.cells() else panic("it's in the middle")
  var stretches = List<(Int, Int)>()
  for start in cells.keys().sorted().filter(cell => not cells.has(cell - 1)) {
    var end = start
    while cells.has(end) { end += 1 }
    stretches.push((start - 80 * grid.width - 120, end - 80 * grid.width - 120))
  }

  Stencil { size: cells.size, stretches }
}

// It's none if some of the stencil is over a hole or the rim.
fn Stencil.tally_at(self, x: Int, y: Int, tallies: [Int]) -> Tally? {
  center = y * grid.width + x
  var packed = 0
  for (start, end) in @stretches {
    packed += (try tallies.get(center + end)) - (try tallies.get(center + start))
  }

  tally = unpacked(packed)
  if tally.total() == @size { tally } else { none }
}

// The cut that comes nearest to an order, of all those that are still possible.
fn best_cut_left(puzzle: Puzzle, shape: Shape) -> Cutter {
  (tallies, swatch) = (running_tallies(puzzle), puzzle.order(shape).color())
  var best = Cutter { shape, x: 0, y: 0 }, best_percent = -1
  for turn in 0..360 {
    stencil = stencil_of(shape, turn)
    for y in 0..=grid.height {
      for x in 0..=grid.width {
        tally = stencil.tally_at(x, y, tallies) else continue
        percent = judging.match_percent(tally.kneaded(), swatch)
        if percent > best_percent {
          (best, best_percent) = (Cutter { shape, x, y, turn }, percent)
        }
      }
    }
  }

  best
}

fn after_cutting(number: SlabNumber, cutter: Cutter) -> Puzzle {
  var puzzle = dealt(number)
  expect puzzle.press(cutter)
  puzzle
}

test "the search sees just what the board does, all over a slab that has a hole" {
  puzzle = after_cutting(11, Cutter { shape: :star, x: 100, y: 70 })
  tallies = running_tallies(puzzle)
  (shape, turn) = each((Shape.turtle, 344), (Shape.butterfly, 17))
  stencil = stencil_of(shape, turn)
  for y in 0..=grid.height {
    for x in y % 5..=grid.width by 5 {
      cutter = Cutter { shape, x, y, turn }
      expect stencil.tally_at(x, y, tallies) == puzzle.board.piece_under(cutter)?.tally
    }
  }
}

// A search in steps of 10 cells and 45° misses this turtle.
test "the search finds a narrow way out" {
  set_time_limit(120s)
  var puzzle = after_cutting(5, Cutter { shape: :fish, x: 88, y: 112, turn: 180 })
  expect puzzle.stars_for(:fish) == 3
  expect puzzle.press(Cutter { shape: :turtle, x: 136, y: 99, turn: 344 })
  expect puzzle.match_percent(:turtle) == 89

  puzzle.put_back(:turtle)
  expect puzzle.press(best_cut_left(puzzle, :turtle))
  expect puzzle.match_percent(:turtle) == 89
}

// The early cut earns `stars`, and then nothing on the slab matches `later` by more than `best`.
table Trap    | slab: SlabNumber | early: Cutter              | stars: Int | later: Shape | best: Int {
  only_yellow | 5                | at(:fish, 94, 110, 350)    | 3          | :turtle      | 75
  black       | 7                | at(:rabbit, 143, 102, 339) | 3          | :butterfly   | 73
  raspberry   | 8                | at(:rabbit, 168, 113, 133) | 3          | :elephant    | 68
  deep_water  | 9                | at(:turtle, 96, 94, 61)    | 3          | :whale       | 79
  blue        | 10               | at(:duck, 117, 90, 245)    | 1          | :butterfly   | 72
  tight_fit   | 12               | at(:moon, 149, 78, 138)    | 1          | :whale       | 80
}

test "every slab of the course that's short of a pigment has a trap here" {
  numbers = List.filled_by(catalog.course.size, i => i + 1)
  expect Trap.all.map(trap => Int(trap.slab))
    == numbers.filter(number => catalog.level(number).design.scarce is not none)
}

test "filling an early order can leave a later one too little of the scarce clay to be filled" {
  set_time_limit(120s)
  trap = each(Trap.all)
  (early, later) = (trap.early.shape, trap.later)
  var puzzle = after_cutting(trap.slab, trap.early)
  expect puzzle.stars_for(early) == trap.stars
  expect puzzle.shapes().filter(shape => shape == early or shape == later) == [early, later]

  expect puzzle.press(best_cut_left(puzzle, later))
  expect puzzle.match_percent(later) == trap.best and not puzzle.is_filled(later)

  scarce = catalog.level(trap.slab).design.scarce else panic("a trap needs scarce clay")
  needed = puzzle.order(later).tally.share(scarce)
  expect puzzle.board.pieces[early].tally.share(scarce) > 0.1
  expect puzzle.board.pieces[later].tally.share(scarce) < 0.75 * needed
}
