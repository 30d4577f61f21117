// The bench shows the mix in the cutter, and has the buttons to work it. It's below the mat, or
// beside it in a low window.
import icons { Icon }

import ../dialogs
import ../game
import ../play/current
import ../play/cutters
import ../play/kneading
import ../play/scores
import ../play/tab_tries
import ../rules/board { Piece }
import ../rules/clay { Pigment, Tally }
import ../wording
import ./figures { Streaks }

const degrees_per_click = 15

live order = current.puzzle.order(cutters.chosen)
live piece = current.puzzle.board.pieces.get(cutters.chosen)
live spot = cutters.spot(cutters.chosen)
live in_the_way = current.puzzle.pieces_in_the_way_of(@order)
live is_unserved = kneading.is_unserved(cutters.chosen)
live pigments = Pigment.all.filter(pigment => current.puzzle.board.slab.pigments.has(pigment))

live message: Text = {
  name = cutters.chosen.name
  if game.was_forestalled {
    "Nothing was cut. Another tab had taken some of the clay, or an order."
  } else if @is_unserved and kneading.shape is some(shape) {
    "Kneading the {shape.name}…"
  } else if @piece is some(piece) {
    wording.verdict(piece, current.puzzle)
  } else if @spot is some(spot) and not spot.clashes.is_empty() {
    wording.clash(spot)
  } else if game.shows_place and not @in_the_way.is_empty() {
    wording.clay_was_taken(cutters.chosen, @in_the_way)
  } else if cutters.is_blocked {
    "The {name} is over a hole. Move it onto uncut clay."
  } else if game.shows_place {
    "The dotted outline shows where this color came from."
  } else if tab_tries.last_try is some(earlier) {
    wording.reminder(earlier, current.puzzle)
  } else {
    "Drag the {name} to slide it, or its ring to turn it. Then press."
  }
}

pub view Bench() {
  <section class="bench" aria-label="Workbench">
    <div class="mixes">
      if @piece is some(piece) {
        <Mix id="mix" label="Your piece" tally={piece.tally}/>
      } else {
        <Mix id="mix" label="In the cutter" tally={cutters.preview}/>
      }
      if game.shows_recipe {
        <Mix id="guide" label="Recipe" tally={@order.tally}/>
      } else if tab_tries.last_try is some(earlier) {
        <Mix id="guide" label="Last try" tally={earlier.tally}/>
      }
    </div>
    <p role="status" class.danger={game.was_forestalled or (@spot?.is_marked() else false)}>
      {@message}
    </p>
    <div class="tools">
      if @piece is none or @is_unserved { <CutterTools/> } else { <PieceTools/> }
    </div>
    <PressAll/>
    <p class="stakes">
      if scores.is_on_first_try and tab_tries.best_try_on_offer is none {
        "Your first try ends once all orders are cut, or at a hint, Put back, or Start over after a cut."
      }
    </p>
    if tab_tries.best_try_on_offer is some(best) { <GoBack best={best}/> }
  </section>
}

// The bar is to scale, so a small share has no room there for its number. Each of the slab's
// pigments has a column for that, which is the same in both gauges.
view Mix(id: Literal, label: Str, tally: Tally?) {
  live portions = tally?.portions() else []

  <div id={id} class="mix" role="group" aria-label={label}>
    <span class="label">{label}</span>
    <div class="bar"><Streaks portions={@portions}/></div>
    <div class="numbers">
      for pigment in @pigments {
        <div>
          if @portions.first_where(it => it.pigment == pigment) is some(portion) {
            <span class="portion {pigment.name}">
              <span class="clay percent" style.background-color="{pigment.color}">
                {wording.share(portion)}
              </span>
              <span class="pigment">" {pigment.name}"</span>
            </span>
          }
        </div>
      }
    </div>
  </div>
}

view CutterTools() {
  live hint = if game.shows_recipe { "Hint: show the place" } else { "Hint: show the recipe" }

  <button
    aria-label={@hint}
    title={@hint}
    disabled={cutters.held is none or game.shows_place}
    on.click={if event.click_count <= 1 { game.take_hint() }}
  >
    <Icon name={icons.lightbulb}/>"Hint"
  </button>
  <button class="icon" aria-label="Turn left" on.click={cutters.turn_by(-degrees_per_click)}>
    <Icon name={icons.rotate_ccw}/>
  </button>
  <button class="icon" aria-label="Turn right" on.click={cutters.turn_by(degrees_per_click)}>
    <Icon name={icons.rotate_cw}/>
  </button>
  <button
    class="primary"
    disabled={cutters.preview is none}
    on.click={if event.click_count <= 1 { game.press() }}
  >
    <Icon name={icons.arrow_down_to_line}/>"Press"
  </button>
}

view PieceTools() {
  live is_filled = current.puzzle.is_filled(cutters.chosen)

  <button class.primary={not @is_filled} on.click={game.put_back()}>
    <Icon name={icons.undo_2}/>"Put back"
  </button>

  // Next order waits for Press all's last piece, or it would tell which of them are misses.
  if scores.is_finished {
    <button class="primary" on.click={dialogs.open(:results)}>"See results"</button>
  } else if @is_filled
      and not kneading.is_serving_all
      and current.puzzle.next_unfilled(cutters.chosen) is some(next) {
    <button class="primary" on.click={cutters.choose(next)}>"Next order"</button>
  }
}

view GoBack(best: Piece) {
  live in_its_way = current.puzzle.pieces_in_the_way_of(best)

  <div class="go-back">
    <button
      aria-describedby="go-back-note"
      disabled={not @in_its_way.is_empty()}
      on.click={game.go_back()}
    >
      "Back to {current.puzzle.match_of(best)}%"
    </button>
    <small id="go-back-note">
      if not @in_its_way.is_empty() { {wording.why_not_go_back(@in_its_way)} }
    </small>
  </div>
}

view PressAll() {
  <div class="press-all">
    <small id="press-all-note">
      match cutters.hitch {
        some(hitch) => "{wording.why_not_press_all(hitch, current.puzzle.is_all_cut())}"
        none => "All {cutters.spots.size} cutters fit."
      }
    </small>
    <button
      aria-describedby="press-all-note"
      disabled={cutters.hitch is not none}
      on.click={game.press_all()}
    >
      <Icon name={icons.layers}/>"Press all"
    </button>
  </div>
}
