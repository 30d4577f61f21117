import ./catalog
import ./grid
import ./samples { half_yellow_slab }

fn plan_of(cutters: [Cutter], slab: Slab) -> Plan {
  var plan = Plan()
  for cutter in cutters { plan.lay(cutter, slab) }
  plan
}

fn shared_cells(first: Cutter, second: Cutter) -> Int {
  (first.cells() else Set()).count(cell => second.contains(grid.center_of(cell)))
}

test "outlines that graze don't clash, and those that share four cells do" {
  board = Board(catalog.level(5).design.slab())
  moon = Cutter { shape: :moon, x: 41, y: 112, turn: 240 }
  fish = Cutter { shape: :fish, x: 77, y: 74, turn: 255 }
  var plan = plan_of([Cutter { shape: :turtle, x: 118, y: 98, turn: 30 }, fish, moon], board.slab)
  expect moon.outline().any(point => fish.contains(point))
    or fish.outline().any(point => moon.contains(point))
  expect plan.spots(board).map(spot => spot.is_marked()) == [false, false, false]

  nudged = Cutter { ..moon, x: 42 }
  plan.lay(nudged, board.slab)
  expect shared_cells(nudged, fish) == 4
  expect plan.spots(board).map(spot => spot.clashes) == [[:fish], [:moon], []]
  plan.lay(moon, board.slab)
  expect not plan.spots(board).any(spot => spot.is_marked())
}

type Step = lay(Cutter) | press(Shape)

test "however cutters are moved and pressed, their spots are as if worked out afresh" (
  steps: List<Step>,
) {
  set_time_limit(120s)
  var board = Board(half_yellow_slab())
  var plan = Plan(), lying = Map<Shape, Cutter>()
  for step in steps {
    match step {
      :lay(cutter) => {
        lying[cutter.shape] = cutter.moved_to(cutter.x, cutter.y)
        plan.lay(lying[cutter.shape], board.slab)
      }
      :press(shape) => {
        _ = board.press(lying.swap_remove(shape) else continue)
        plan.put_away([shape])
      }
    }
  }

  cutters = lying.values().sorted_by(cutter => Int(cutter.shape))
  expect plan.spots(board) == cutters.map(cutter => Spot {
    cutter,
    mix: board.piece_under(cutter)?.tally,
    clashes: cutters
      .filter(it => it != cutter and shared_cells(it, cutter) > 0)
      .map(it => it.shape),
  })
}
