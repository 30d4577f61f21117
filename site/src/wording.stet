// What the page says about the player's pieces.
import ./rules/board { Piece }
import ./rules/catalog { SlabNumber }
import ./rules/clay { Portion, Tally }
import ./rules/judging
import ./rules/plan { Hitch, Spot }
import ./rules/puzzle { Puzzle }
import ./rules/shapes { Shape }

pub fn verdict(piece: Piece, puzzle: Puzzle) -> Text {
  (percent, grade) = (puzzle.match_of(piece), puzzle.grade_of(piece))
  if grade == :spot_on { return "{grade.label}, at {percent}%!" }
  "{grade.label}, at {percent}%. {advice(piece, puzzle)}"
}

pub fn reminder(piece: Piece, puzzle: Puzzle) -> Text {
  percent = puzzle.match_of(piece)
  score = "Your last {piece.cutter.shape.name} scored {percent}%."
  if percent == 100 { score } else { "{score} {advice(piece, puzzle)}" }
}

pub fn clay_was_taken(shape: Shape, in_the_way: [Shape]) -> Text {
  names = in_the_way.map(other => "the {other.name}").join(" and ")
  them = if in_the_way.size == 1 { "that" } else { "those" }
  "Part of the {shape.name}'s place went into {names}. Put {them} back, or look elsewhere."
}

pub fn share(portion: Portion) -> Text {
  if portion.percent == 0 { "<1%" } else { "{portion.percent}%" }
}

pub fn mix(tally: Tally) -> Text {
  tally.portions().map(portion => "{share(portion)} {portion.pigment.name}").join(", ")
}

// This is for a cutter that clashes with at least one other.
pub fn clash(spot: Spot) -> Text {
  var names = spot.clashes.map(other => "{other.name}")
  last = names.pop() else panic("the cutter clashes with nothing")
  others = if names.is_empty() { last } else { "{names.join(", ")} and {last}" }
  hole = if spot.mix is none { " is over a hole, and" } else { "" }
  "The {spot.cutter.shape.name}{hole} clashes with the {others}."
}

pub table why_not_press_all(hitch: Hitch, is_all_cut: Bool) -> Str {
  _        | true  => "Every order is cut."
  :too_few | false => "Needs two or more cutters out."
  :hole    | false => "Not while a cutter is over a hole."
  :clash   | false => "Not while cutters clash."
}

// This is for one or more pieces. There's room for only two names.
pub fn why_not_go_back(in_the_way: [Shape]) -> Text {
  match in_the_way {
    [only] => "The {only.name} is in the way."
    [first, second] => "The {first.name} and {second.name} are in the way."
    else => "{in_the_way.size} pieces are in the way."
  }
}

pub fn summary(puzzle: Puzzle, presses: Int, hints: Int) -> Text {
  help = if hints == 0 { "no hints" } else { hints.with_noun("hint", "hints") }
  work = presses.with_noun("press", "presses")
  "{puzzle.stars()} of {puzzle.most_stars()} stars, in {work}, with {help}"
}

pub fn first_try(stars: Int, number: SlabNumber) -> Text {
  "First try ★ {stars} of {catalog.most_stars(number)}"
}

fn advice(piece: Piece, puzzle: Puzzle) -> Text {
  change = judging.advise(piece.tally, puzzle.order(piece.cutter.shape).tally)
  "It needed more {change.more.name} and less {change.less.name}."
}
