// The page's name, the slab's name, and the buttons that aren't about cutting.
import icons { Icon }

import ../dialogs
import ../game
import ../play/current
import ../play/scores
import ../rules/catalog
import ../sounds
import ../wording

live sound_label = if sounds.is_muted { "Turn sound on" } else { "Turn sound off" }

pub view TopBar() {
  <header>
    <h1><img src="logo.svg" alt=""/><span>"Cut and Knead"</span></h1>
    <hgroup>
      <h2>
        if current.number <= catalog.course.size { "{current.number}. " }
        {current.level.title}
      </h2>
      <p class="scores">
        if scores.best_stars > 0 {
          <span class="best">
            "Best ★ {scores.best_stars} of {catalog.most_stars(current.number)}"
          </span>
        }
        if scores.first_try_stars is some(stars) {
          <span class="first-try">{wording.first_try(stars, current.number)}</span>
        } else if scores.first_try_so_far is some(stars) {
          <span class="first-try">"First try ★ {stars} so far"</span>
        }
      </p>
      <p class="blurb">{current.level.blurb}</p>
    </hgroup>
    <nav aria-label="Game">
      <button on.click={dialogs.open(:shelf)}><Icon name={icons.layout_grid}/>"Slabs"</button>
      <button
        class="ghost icon"
        aria-label="Start over"
        title="Start over"
        disabled={not game.can_start_over}
        on.click={await start_over()}
      >
        <Icon name={icons.refresh_ccw}/>
      </button>
      <button
        class="ghost icon"
        aria-label={@sound_label}
        title={@sound_label}
        on.click={sounds.toggle()}
      >
        <Icon name={if sounds.is_muted { icons.volume_x } else { icons.volume_2 }}/>
      </button>
      <button
        class="ghost icon"
        aria-label="How to play"
        title="How to play"
        on.click={dialogs.open(:help)}
      >
        <Icon name={icons.circle_question_mark}/>
      </button>
    </nav>
  </header>
}

fn start_over() {
  detail = "Every piece goes back into the slab, and the cutters are cleared. Hints are hidden again, but they stay counted. Your best score is kept."
  ends_first_try = scores.is_on_first_try and not current.puzzle.board.pieces.is_empty()
  warning = if ends_first_try { " This ends your first try." } else { "" }
  if await dialogs.confirm("Start this slab over?", detail + warning, "Put them all back") {
    game.start_over()
  }
}
