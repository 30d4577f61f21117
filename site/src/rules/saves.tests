import ./handwritten { damaged, save_of, saved_attempt, saved_cut, saved_slab }
import ./samples { at, dealt }

// Cuts for the first slab, whose orders are a star and a moon. The last two overlap.
table Try    | cut: Cutter                                       | stars: Int {
  exact_star | Cutter { shape: :star, x: 152, y: 107, turn: 60 } | 3
  close_star | Cutter { shape: :star, x: 152, y: 115, turn: 60 } | 2
  exact_moon | Cutter { shape: :moon, x: 160, y: 33, turn: 30 }  | 3
  bad_star   | Cutter { shape: :star, x: 40, y: 40, turn: 60 }   | 0
  bad_moon   | Cutter { shape: :moon, x: 45, y: 40, turn: 0 }    | 0
}

test "the best stars count only a finished slab, and outlast a worse finish" {
  puzzle = dealt(1)
  var progress = Progress()
  expect progress.play(1, puzzle, :press(Try.exact_moon.cut))
  for (star, best) in [(Try.bad_star, 0), (:close_star, 5), (:exact_star, 6), (:close_star, 6)] {
    expect progress.play(1, puzzle, :press(star.cut))
    expect progress.best_stars(1) == best and progress.best_stars(2) == 0
    expect progress.first_unfinished() == if best == 0 { 1 } else { 2 }
    expect progress.play(1, puzzle, :put_back(star.cut))
  }
}

type Step =
  | press(Try)
  | press_both(Try, Try)
  | put_back(Try)
  | go_back(Try, Try?, rounds_ago: RoundsAgo)
  | hint(Hint)
  | start_over

type RoundsAgo = u32 where it <= 1
type OneOrTwo = Int where 1 <= it <= 2

data ModelSlab {
  tries: List<Try> = [],
  presses: Int = 0,
  hints: List<Hint> = [],
  ever_taken: Set<Hint> = Set(),
  best: Int = 0,
  first_score: Int? = none,
  starts_over: u32 = 0,
}

fn ModelSlab.end_first_try(edit self) {
  if @first_score is none { @first_score = @tries.sum(it => it.stars) }
}

fn ModelSlab.take_step(edit self, step: Step) -> Bool {
  match step {
    :press(new) => {
      if @tries.any(it => it.cut.shape == new.cut.shape or it.stars + new.stars == 0) {
        return false
      }

      @tries.push(new)
      @presses += 1
      if @tries.size == 2 { @end_first_try() }
    }
    :press_both(first, second) => {
      var trial = copy self
      if not (trial.take_step(:press(second)) and trial.take_step(:press(first))) { return false }
      self = trial
    }
    :put_back(gone) => {
      at = @tries.find(gone) else return false
      @end_first_try()
      @tries.remove(at)
    }
    :go_back(best, replaced, rounds_ago) => {
      if rounds_ago > 0 { return false }
      if @tries.first_where(it => it.cut.shape == best.cut.shape) != replaced { return false }
      var trial = copy self
      if replaced is some(worse) {
        if worse.stars >= best.stars { return false }
        _ = trial.take_step(:put_back(worse))
      }

      if not trial.take_step(:press(best)) or trial.tries.size > @presses { return false }
      self = ModelSlab { ..trial, presses: @presses }
    }
    :hint(hint) => {
      @end_first_try()
      if not @hints.has(hint) { @hints.push(hint) }
      @ever_taken.add(hint)
    }
    :start_over => {
      if not @tries.is_empty() { @end_first_try() }
      self = ModelSlab { ..self, tries: [], presses: 0, hints: [], starts_over: @starts_over + 1 }
    }
  }

  if @tries.count(it => it.stars > 0) == 2 { @best = max(@best, @tries.sum(it => it.stars)) }
  true
}

// Any move may come at any time, since a tab that's out of date can send one that no longer fits.
test "moves from any number of tabs agree with a plain model" (steps: List<(OneOrTwo, Step)>) {
  set_time_limit(120s)
  puzzle = dealt(1)
  var progress = Progress(), models = [ModelSlab {}, ModelSlab {}]
  for (number, step) in steps {
    move: Move = match step {
      :press(it) => :press(it.cut)
      :press_both(first, second) => :press_all([first.cut, second.cut])
      :put_back(it) => :put_back(it.cut)
      :go_back(best, replaced, rounds_ago) =>
        :go_back(best.cut, replaced?.cut, models[number - 1].starts_over -% rounds_ago)
      :hint(hint) => :hint(:moon, hint)
      :start_over => :start_over
    }

    expect progress.play(number, puzzle, move) == models[number - 1].take_step(step)
    progress = json.decode<Progress>(json.encode(progress))
    for i, model in models {
      attempt = progress.attempt_at(i + 1)
      expect Set.of(attempt.cuts) == Set.of(model.tries.map(it => it.cut))
      expect attempt.hints == model.hints.map(hint => (Shape.moon, hint))
      expect progress.hint_count(i + 1) == model.ever_taken.size
      expect attempt.presses == model.presses and progress.best_stars(i + 1) == model.best
      expect progress.first_try(i + 1)
        == if model.first_score is some(stars) { FirstTry.over(u8(stars)) } else { :under_way }
    }
  }
}

test "going back replaces only the worse piece that it names, and raises the best stars" {
  (puzzle, exact, close) = (dealt(1), Try.exact_star.cut, Try.close_star.cut)
  var progress = Progress()
  expect progress.play(1, puzzle, :press_all([close, Try.exact_moon.cut]))
  for refused in [
    Move.go_back(exact, none, 0), :go_back(exact, Try.bad_star.cut, 0), :go_back(close, close, 0),
    :go_back(Try.bad_star.cut, close, 0), :go_back(exact, Try.exact_moon.cut, 0),
    :go_back(exact, close, 1),
  ] {
    expect not progress.play(1, puzzle, refused) and progress.best_stars(1) == 5
  }

  expect progress.play(1, puzzle, :go_back(exact, close, 0))
  expect Set.of(progress.attempt_at(1).cuts) == Set.of([exact, Try.exact_moon.cut])
  expect progress.attempt_at(1).presses == 2 and progress.hint_count(1) == 0
  expect progress.best_stars(1) == 6 and progress.first_try(1) == FirstTry.over(5)
}

test "a round outlasts damage elsewhere in the save, and even the largest has a next" {
  save = save_of([saved_slab(1, attempt: saved_attempt(presses: -1, round: 4_294_967_295))])
  var progress = read(save) else panic("it's lost")
  expect progress.attempt_at(1).round == 4_294_967_295
  expect progress.play(1, dealt(1), :start_over) and progress.attempt_at(1).round == 0
}

const sound_attempt = saved_attempt(
  cuts: [at(:cat, 37, 87, 0), at(:fish, 142, 35, 90)],
  presses: 9,
  hints: [(:cat, "place"), (:star, "recipe")],
)

const earlier_hints: List<(Shape, Str)> = [(:fish, "recipe"), (:star, "recipe")]

const second_slab =
  saved_slab(2, attempt: sound_attempt, earlier_hints: earlier_hints, first_try: 4, best_stars: 7)

const sound_save =
  save_of([saved_slab(1, best_stars: 5), second_slab, saved_slab(3, best_stars: 8)])

// Parts of that save, for the tests to damage.
const cat = saved_cut(at(:cat, 37, 87, 0))
const fish = saved_cut(at(:fish, 142, 35, 90))
const first_try = `"first_try":{"over":4}`

// What reads back, with `part` replaced.
fn read_with(part: Str, replacement: Str) -> Progress {
  read(damaged(sound_save, part, replacement)) else panic("nothing could be read")
}

test "whichever part of a save is damaged, all the rest is kept" {
  junk = each("-1", "99999", "1.5", "1e999", `"yeti"`, "null", "true", "[[]]", `{"cuts":7}`)
  expect read_with("37", junk) == read_with(cat + ",", "")
  expect read_with("35", junk) == read_with("," + fish, "")
  expect read_with("90", junk) == read_with("," + fish, "")
  expect read_with(`:"fish"`, ":{junk}") == read_with("," + fish, "")
  expect read_with(cat, junk) == read_with(cat + ",", "")
  expect read_with("[{cat},{fish}]", junk) == read_with("{cat},{fish}", "")
  expect read_with(`"place"`, junk) == read_with(`["cat","place"],`, "")
  expect read_with(`["fish","recipe"]`, junk) == read_with(`["fish","recipe"],`, "")
  expect read_with(":9,", ":{junk},") == read_with(":9,", ":0,")
  expect read_with(":7}", ":{junk}}") == read_with(":7}", ":0}")
  expect read_with(`{"over":4}`, junk) == read_with(first_try + ",", "")
  expect read_with(":4}", ":{junk}}") == read_with(first_try + ",", "")
  expect read_with(sound_attempt, junk) == read_with(sound_attempt, "\{}")
  expect read_with(second_slab, junk) == read_with(second_slab + ",", "")
}

fn save_with_stars(number: Int, stars: Int) -> Text {
  save_of([
    saved_slab(number, attempt: sound_attempt, earlier_hints: earlier_hints, best_stars: stars),
    saved_slab(3, best_stars: 8),
  ])
}

test "best stars are kept up to their slab's most, and above that only they are dropped" {
  (number, most) = each((1, 6), (2, 9), (12, 18), (13, 15), (20270109, 15))
  for stars in 0..=255 {
    sound = save_with_stars(number, if stars <= most { stars } else { 0 })
    expect read(save_with_stars(number, stars)) == json.decode<Progress>(sound)
  }
}

test "a first try is kept up to its slab's most, and only it is dropped if it can't be right" {
  without = read_with(first_try + ",", "")
  expect without.first_try(2) is none and without.best_stars(2) == 7
  for stars in 0..=9 {
    expect read_with(":4}", ":{stars}}").first_try(2) == FirstTry.over(u8(stars))
  }

  for stars in 10..=256 { expect read_with(":4}", ":{stars}}") == without }

  // That slab has had hints.
  expect read_with(`{"over":4}`, `"under_way"`) == without
  expect read_with("[1,", "[2,").first_try(2) is none
}

test "a first try that's under way outlasts damage elsewhere in the save" {
  var progress = Progress()
  expect progress.play(1, dealt(1), :press(Try.close_star.cut))
  save = damaged(json.encode(progress), `"presses":1`, `"presses":-1`)
  var salvaged = read(save) else panic("it's lost")
  expect salvaged.play(1, dealt(1), :put_back(Try.close_star.cut))
  expect salvaged.first_try(1) == FirstTry.over(2)
}

test "a slab in an older save never gets a first try, and the others do" {
  var progress = read(save_of([saved_slab(1)])) else panic("it's lost")
  for number in [1, 2] {
    expect progress.play(number, dealt(1), :start_over)
    expect progress.play(number, dealt(1), :press_all([Try.exact_moon.cut, Try.close_star.cut]))
  }

  expect progress.first_try(1) is none and progress.first_try(2) == FirstTry.over(5)
}

test "a slab or a field that's named twice costs no other slab its stars" {
  progress =
    each(read_with("[2,", "[1,"), read_with("[2,", "[3,"), read_with(`"presses"`, `"cuts"`))
  expect progress.best_stars(1) >= 5 and progress.best_stars(3) == 8
}

test "a slab keeps its count of hints when another's number is damaged into its own" {
  expect read_with(each("[1,", "[3,"), "[2,").hint_count(2) == 3
}

const stray_bytes = ["", "9", "-", "x", ",", `"`, "[", "]", "\{", "}"]

fn with_byte(save: Str, place: Int, byte: Str) -> Text {
  save.first_bytes(place) + byte + (save.bytes[place + 1..].utf8() else "")
}

test "no one byte of a slab's attempt can cost a star, unless the save stops being JSON" {
  start = sound_save.find_bytes(sound_attempt) else panic("it's in there")
  for place in start..start + sound_attempt.size {
    for byte in stray_bytes {
      changed = with_byte(sound_save, place, byte)
      if read(changed) is some(progress) {
        expect [1, 2, 3].map(number => progress.best_stars(number)) == [5, 7, 8]
      } else {
        expect json.parse(changed) fails json.Error { .. }
      }
    }
  }
}

test "a damaged save never passes for one with nothing in it" {
  save = save_of([saved_slab(1, best_stars: 5)])
  for place in 0..save.size {
    expect read(save.first_bytes(place)) is none
    for byte in stray_bytes { expect read(with_byte(save, place, byte)) != Progress() }
  }
}
