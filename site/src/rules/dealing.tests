fn crowded(seed: Int) -> Design {
  shapes: List<Shape> = [:star, :moon, :rabbit, :elephant, :whale, :butterfly]
  Design { seed, shapes, plenty: [:red, :blue, :white], scarce: :yellow, swirls: 6 }
}

test "the same design deals the same puzzle, and another seed deals another" {
  expect crowded(1).deal() == crowded(1).deal()
  expect crowded(1).slab() != crowded(2).slab()
}

test "every shape is ordered, and pressing each where it came from earns every star" {
  design = crowded(each(0..12))
  var puzzle = design.deal()
  expect puzzle.shapes() == design.shapes
  for shape in design.shapes { expect puzzle.press(copy puzzle.order(shape).cutter) }
  expect puzzle.stars() == 18
}

test "a slab has plenty of its main colors, a little of the scarce one, and no others" {
  pigments = crowded(each(0..12)).slab().pigments
  percents = Pigment.all.map(pigment => pigments.count(it => it == pigment) * 100 / pigments.size)
  [red, yellow, blue, white, _] = percents else panic("there are five pigments")
  expect red > 15 and blue > 15 and white > 15
  expect 1 <= yellow <= 7
  expect not pigments.has(:black)
}
