// The slab that's being played, and the cutters on it.
import ./rules/catalog { SlabNumber }
import ./rules/cutter { Cutter }
import ./rules/shapes { Shape }

pub var number: SlabNumber = 1
pub live level = catalog.level(@number)
pub var puzzle = catalog.level(1).design.deal()

// The order that's being worked on.
pub var chosen = Shape.star

// The cutters that are lying on the slab. Each stays where it was left, so a player can lay them
// all out before pressing any.
pub var cutters = Map<Shape, Cutter>()
pub live held: Cutter? = @cutters.get(@chosen)

task begin { choose(@puzzle.shapes()[0]) }

pub fn choose(shape: Shape) {
  @chosen = shape
  if not @cutters.has(shape) { @cutters[shape] = cutter.set_down(shape, @cutters.values()) }
}

pub fn move_to(x: Int, y: Int) {
  if @held is some(held) { @cutters[held.shape] = held.moved_to(x, y) }
}

pub fn turn_to(degrees: Int) {
  if @held is some(held) { @cutters[held.shape] = held.turned_to(degrees) }
}

pub fn turn_by(degrees: Int) {
  if @held is some(held) { turn_to(held.turn + degrees) }
}
