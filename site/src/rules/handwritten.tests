// Writes saves for the tests. The format is spelled out here and doesn't come from the program's
// encoding, so these still stand for an older release's saves if that changes. A part that isn't
// given is left out, as it was before a release had it.
import ./cutter { Cutter }
import ./shapes { Shape }

pub fn save_of(slabs: [Text]) -> Text { object([("slabs", array(slabs))]) }

// `first_try` is the score of one that's over.
pub fn saved_slab(
  number: Int,
  attempt: Str? = none,
  earlier_hints: [(Shape, Str)] = [],
  first_try: Int? = none,
  best_stars: Int? = none,
) -> Text {
  entry = object([
    ("attempt", attempt.map(it => "{it}")),
    ("earlier_hints", saved_hints(earlier_hints)),
    ("first_try", first_try.map(stars => object([("over", "{stars}")]))),
    ("best_stars", best_stars.map(it => "{it}")),
  ])
  array(["{number}", entry])
}

pub fn saved_attempt(
  cuts: [Cutter] = [],
  presses: Int? = none,
  hints: [(Shape, Str)] = [],
  round: Int? = none,
) -> Text {
  object([
    ("cuts", if cuts.is_empty() { none } else { array(cuts.map(cut => saved_cut(cut))) }),
    ("presses", presses.map(it => "{it}")),
    ("hints", saved_hints(hints)),
    ("round", round.map(it => "{it}")),
  ])
}

pub fn saved_cut(cut: Cutter) -> Text {
  object([
    ("shape", quoted(cut.shape.name)),
    ("x", "{cut.x}"),
    ("y", "{cut.y}"),
    ("turn", "{cut.turn}"),
  ])
}

// A save with `part` replaced. That has to be in it, or a test would pass on a sound save.
pub fn damaged(save: Str, part: Str, replacement: Str) -> Text {
  expect save.contains(part)
  save.replace(part, replacement)
}

fn saved_hints(hints: [(Shape, Str)]) -> Text? {
  if hints.is_empty() { return none }
  array(hints.map(((shape, hint)) => array([quoted(shape.name), quoted(hint)])))
}

fn object(fields: [(Str, Text?)]) -> Text {
  given = fields.filter_map(((name, value)) => value.map(it => "{quoted(name)}:{it}"))
  "\{{given.join(",")}}"
}

fn array(items: [Text]) -> Text { "[{items.join(",")}]" }
fn quoted(word: Str) -> Text { "\"{word}\"" }

test "a save is written with just the parts that are given" {
  expect save_of([saved_slab(1, best_stars: 5), saved_slab(8)])
    == `{"slabs":[[1,{"best_stars":5}],[8,{}]]}`
  expect saved_slab(2, earlier_hints: [(:fish, "recipe")], first_try: 4)
    == `[2,{"earlier_hints":[["fish","recipe"]],"first_try":{"over":4}}]`
  cat = Cutter { shape: :cat, x: 37, y: 87 }
  expect saved_slab(2, attempt: saved_attempt(cuts: [cat], presses: 9, round: 1))
    == `[2,{"attempt":{"cuts":[{"shape":"cat","x":37,"y":87,"turn":0}],"presses":9,"round":1}}]`
}
