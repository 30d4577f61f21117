// What the page says about a piece.
import ./rules/board { Piece }
import ./rules/judging
import ./rules/shapes { Shape }

pub fn verdict(piece: Piece, order: Piece) -> Text {
  percent = judging.match_percent(piece.color(), order.color())
  grade = judging.grade(percent)
  if grade == :spot_on { return "{grade.label}, at {percent}%!" }
  "{grade.label}, at {percent}%. {advice(piece, order)}"
}

pub fn reminder(piece: Piece, order: Piece) -> Text {
  percent = judging.match_percent(piece.color(), order.color())
  score = "Your last {piece.cutter.shape.name} scored {percent}%."
  if percent == 100 { score } else { "{score} {advice(piece, order)}" }
}

pub fn clay_was_taken(shape: Shape, takers: [Shape]) -> Text {
  names = takers.map(taker => "the {taker.name}").join(" and ")
  "Part of the {shape.name}'s place went into {names}. Put that back, or look elsewhere."
}

fn advice(piece: Piece, order: Piece) -> Text {
  change = judging.advise(piece.tally, order.tally)
  "It needed more {change.more.name} and less {change.less.name}."
}
