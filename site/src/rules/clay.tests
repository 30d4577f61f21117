import colors

type Count = Int where 0 <= it <= 3000
type Counts = (Count, Count, Count, Count, Count)

fn tally_of(counts: Counts, times: Int = 1) -> Tally {
  (red, yellow, blue, white, black) = counts
  Tally {
    red: red * times,
    yellow: yellow * times,
    blue: blue * times,
    white: white * times,
    black: black * times,
  }
}

test "one pigment kneads into its own color" {
  expect Tally { red: 7 }.kneaded() == Pigment.red.color
  expect Tally { yellow: 1 }.kneaded() == Pigment.yellow.color
  expect Tally { blue: 2000 }.kneaded() == Pigment.blue.color
  expect Tally { white: 30 }.kneaded() == Pigment.white.color
  expect Tally { black: 4 }.kneaded() == Pigment.black.color
}

// Each channel here is the square root of the product of the two pigments' channels.
test "equal parts make green, orange and purple" {
  expect Tally { yellow: 50, blue: 50 }.kneaded() == colors.rgb(95, 157, 90)
  expect Tally { red: 50, yellow: 50 }.kneaded() == colors.rgb(239, 105, 52)
  expect Tally { red: 50, blue: 50 }.kneaded() == colors.rgb(90, 78, 124)
}

test "a larger piece in the same proportions has the same color" (counts: Counts) {
  expect tally_of(counts, times: 3).kneaded() == tally_of(counts).kneaded()
}

test "the percentages add up to 100, and each is within 1 of the truth" (counts: Counts) {
  tally = tally_of(counts)
  portions = tally.portions()
  expect portions.sum(portion => portion.percent) == (if tally.total() == 0 { 0 } else { 100 })
  for pigment in Pigment.all {
    percent = portions.first_where(portion => portion.pigment == pigment)?.percent else 0
    expect (F64(percent) - 100.0 * tally.share(pigment)).abs() < 1.0
  }
}

expect Tally { red: 1, blue: 1, black: 1 }.portions().map(it => it.percent) == [33, 34, 33]
expect Tally { red: 1, blue: 200 }.portions().map(it => it.percent) == [0, 100]
