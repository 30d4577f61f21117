// The finished pieces, lined up on their swatches.
import browser
import icons { Icon }
import widgets/dialog

import ../dialogs
import ../play/current
import ../play/kneading
import ../play/scores
import ../progress
import ../rules/catalog
import ../rules/shapes { Shape }
import ../wording
import ./figures { Figure, Stars }
import ./shelf

live summary = wording.summary(current.puzzle, current.presses, progress.hint_count(current.number))
live first_try = scores.first_try_stars.map(stars => wording.first_try(stars, current.number))
live is_perfect = current.puzzle.stars() == current.puzzle.most_stars()

pub view Results() {
  var notice = ""

  action copy_result() {
    skip if running

    link = "{window.location.origin}{window.location.pathname}?slab={current.number}"
    scores = if @first_try is some(line) { "{@summary}\n{line}" } else { @summary }
    is_copied = await Clipboard.write("Cut and Knead: {current.level.title}\n{scores}\n{link}")
    @notice = if is_copied {
      "Copied, with a link to this slab."
    } else {
      "This browser wouldn't copy it."
    }
  }

  <dialog.Dialog class="results" aria-label="Results" on.close={dialogs.close()}>
    <h2>
      if @is_perfect { "Every one is spot on!" } else { "The orders are filled!" }
    </h2>
    <p class="summary">{@summary}</p>
    if @first_try is some(line) { <p class="first-try">{line}</p> }
    <ol>
      for place, shape in current.puzzle.shapes() key shape {
        <Exhibit shape={shape} place={place}/>
      }
    </ol>
    if current.number == catalog.course.size {
      <p>"That's the last slab of the course. There's a new one on the shelf each day."</p>
    }
    <footer>
      <button on.click={dialogs.close()}>
        if @is_perfect { "Close" } else { "Keep working" }
      </button>
      <button on.click={copy_result()}><Icon name={icons.share_2}/>"Copy result"</button>
      <button class="primary" autofocus on.click={go_on()}>
        if current.number < catalog.course.size { "Next slab" } else { "Surprise me" }
        <Icon name={icons.arrow_right}/>
      </button>
    </footer>
    <p role="status" class="muted">{@notice}</p>
  </dialog.Dialog>
}

view Exhibit(shape: Shape, place: Int) {
  <li style.animation-delay="{place * 110}ms">
    <div class="plate">
      <div class="clay swatch" style.background-color="{current.puzzle.order(shape).color()}"></div>
      <Figure shape={shape} color={kneading.served(shape)?.color()}/>
    </div>
    <Stars count={current.puzzle.stars_for(shape)}/>
    if current.puzzle.match_percent(shape) is some(percent) { <strong>"{percent}%"</strong> }
  </li>
}

fn go_on() {
  dialogs.close()
  current.go_to(
    if current.number < catalog.course.size { current.number + 1 } else { shelf.surprise() }
  )
}
