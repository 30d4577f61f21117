// The open slab's scores, as far as they may be told. They're settled as the pieces are cut, but
// they wait for the kneading, or they'd give away how a piece has come out.
import ../progress
import ../rules/judging { Stars }
import ../rules/saves { FirstTry }
import ./current
import ./kneading { Standing }
import ./tab_tries

pub live is_finished = not kneading.is_under_way and current.puzzle.is_finished()
pub live best_stars = kneading.best_stars_before else progress.best_stars(current.number)
pub live is_on_first_try = progress.first_try(current.number) == FirstTry.under_way

// The first try's score, once it's over and its pieces are served.
pub live first_try_stars = if kneading.has_first_try_pieces {
  none
} else {
  progress.first_try_stars(current.number)
}

// Until then, the stars of the pieces that have been served, if any have.
pub live first_try_so_far: Int? = {
  counted = if @is_on_first_try {
    stars_on_cards()
  } else if kneading.has_first_try_pieces {
    stars_on_cards() + tab_tries.stars_put_back
  } else {
    []
  }

  if counted.is_empty() { none } else { counted.sum(stars => Int(stars)) }
}

fn stars_on_cards() -> List<Stars> {
  pieces = current.puzzle.shapes().filter_map(shape => kneading.served(shape))
  pieces.map(piece => current.puzzle.grade_of(piece).stars)
}

// What's saved now, whether or not it has been told.
pub fn standing() -> Standing {
  Standing { best_stars: progress.best_stars(current.number), is_on_first_try: @is_on_first_try }
}
