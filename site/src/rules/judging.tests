import colors

// In Oklab, the grays #808080 and #909090 have lightnesses of 0.600 and 0.653.
expect match_percent(colors.rgb(128, 128, 128), colors.rgb(144, 144, 144)) == 87
expect match_percent(colors.rgb(128, 128, 128), colors.rgb(128, 128, 129)) == 99
expect match_percent(colors.rgb(0, 0, 0), colors.rgb(255, 255, 255)) == 0

test "stars begin at 85, 91 and 96 percent" {
  percents: List<Percent> = [0, 84, 85, 90, 91, 95, 96, 100]
  expect percents.map(percent => grade(percent).stars) == [0, 0, 1, 1, 2, 2, 3, 3]
}

test "a match gets worse as a mix strays from its recipe" {
  wanted = Tally { yellow: 50, blue: 50 }.kneaded()
  percents = [50, 53, 58, 64, 80].map(
    yellow => match_percent(Tally { yellow, blue: 100 - yellow }.kneaded(), wanted)
  )
  expect percents.map(percent => grade(percent).stars) == [3, 3, 2, 1, 0]
}

test "advice goes by proportions, and not by the size of the piece" {
  made = Tally { red: 100, yellow: 300, blue: 600 }
  wanted = Tally { red: 1, yellow: 6, blue: 3 }
  expect advise(made, wanted) == Advice { more: :yellow, less: :blue }
  expect advise(wanted, made) == Advice { more: :blue, less: :yellow }
}
