// Reads a save, and salvages what it can of a damaged one.
part of saves

// Reads a save. If part of it is damaged, such as one cut, only that part is left out. If no slab
// survives the damage, it's none.
pub fn read(text: Str) -> Progress? {
  claim if json.try_decode<Progress>(text) is some(whole) and not whole.slabs.is_empty() {
    identical(result, some(whole))
  }

  // A save whose list of slabs has lost its name decodes too, as if it had none.
  if json.try_decode<Progress>(text) is some(whole) and not whole.slabs.is_empty() { return whole }
  salvage(text)
}

fn salvage(text: Str) -> Progress? {
  document = json.parse_with(text, json.Options { allow_duplicates: true }) catch _ { return none }
  pairs = (try document.at("slabs").as_list()).list()
  var slabs = Map<Int, Entry>()
  for pair in pairs {
    number = pair.item(0).as_int() else continue
    (entry, attempt) = (pair.item(1), pair.item(1).at("attempt"))

    stars = readable<u8>(entry.at("best_stars")) else 0
    hints = readable_items<(Shape, Hint)>(attempt.at("hints"))
    first_try = readable<FirstTry>(entry.at("first_try"))
    edit kept = slabs.get_or_insert(number, Entry {
      attempt: Attempt {
        cuts: readable_items<Cutter>(attempt.at("cuts")),
        presses: readable<u16>(attempt.at("presses")) else 0,
        hints,
        round: readable<Round>(attempt.at("round")) else 0,
      },
      first_try,
    })

    // A damaged number may be another slab's, which mustn't cost that slab its stars or its hints.
    if stars <= catalog.most_stars(number) { kept.best_stars = max(kept.best_stars, stars) }
    kept.earlier_hints += readable_items<(Shape, Hint)>(entry.at("earlier_hints"))
    kept.earlier_hints += hints.filter(hint => not kept.attempt.hints.has(hint))

    // But there's no telling which of two first tries is its own.
    if kept.first_try != first_try or not kept.has_a_sound_first_try(number) {
      kept.first_try = none
    }
  }

  if slabs.is_empty() and not pairs.is_empty() { none } else { Progress { slabs } }
}

fn readable<T: Json + Owned>(node: json.Node) -> T? { json.try_decode<T>(node.json()) }

fn readable_items<T: Json + Owned>(list: json.Node) -> List<T> {
  var items = List<T>()
  for node in list.as_list() else json.no_items {
    if readable<T>(node) is some(item) { items.push(item) }
  }

  items
}
