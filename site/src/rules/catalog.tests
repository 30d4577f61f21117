import ./judging

test "each slab of the course can be finished with every star" {
  number: SlabNumber = each(1..=12)
  design = level(number).design
  var puzzle = design.deal()
  expect puzzle.shapes() == design.shapes
  for shape in design.shapes { expect puzzle.press(copy puzzle.order(shape).cutter) }
  expect puzzle.stars() == 3 * design.shapes.size and puzzle.stars() == most_stars(number)
}

test "no two orders on a slab of the course look alike" {
  swatches = level(each(1..=12)).design.deal().model.pieces.values().map(piece => piece.color())
  for i, swatch in swatches {
    for other in swatches[..i] {
      expect judging.grade(judging.match_percent(swatch, other)) == :miss
    }
  }
}

test "a number past the course is a daily slab only if it's a date" {
  day = time.Date.parse("2027-01-08") else panic("that's a date")
  expect number_of_day(day) == 20270108
  expect level(20270108).title == "Daily slab, 2027-01-08"
  expect level(20271308).title == "Surprise slab 20271308"
  expect level(13).title == "Surprise slab 13"
}

test "a slab past the course has five orders" {
  expect level(each(13, 500, 777_777, 20270108, 99_999_999)).design.deal().shapes().size == 5
}

type PastTheCourse = SlabNumber where it > 12

test "any number past the course deals five orders, and is short of one pigment" (
  number: PastTheCourse,
) {
  set_time_limit(120s)
  design = level(number).design
  puzzle = design.deal()
  expect puzzle.shapes().size == 5 and most_stars(number) == 15

  scarce = design.scarce else panic("it's short of something")
  counts = Pigment.all.map(pigment => puzzle.board.slab.pigments.count(it => it == pigment))
  expect counts[Int(scarce)] > 0
  expect design.plenty.all(pigment => counts[Int(pigment)] > counts[Int(scarce)])
}
