// The order cards.
import icons { Icon }

import ../play/current
import ../play/cutters
import ../play/kneading
import ../rules/judging
import ../rules/shades
import ../rules/shapes { Shape }
import ../wording
import ./figures { Figure, Stars, Streaks }

pub view Orders() {
  <ol class="orders" aria-label="Orders">
    for shape in current.puzzle.shapes() { <Card shape={shape}/> }
    if current.number == 1 {
      <li class="note">
        "All the clay got pressed into one slab! Cut each shape from just the right streaks, and it kneads itself into the color on its card."
      </li>
    }
  </ol>
}

view Card(shape: Shape) {
  live swatch = current.puzzle.order(shape).color()
  live piece = kneading.served(shape)
  live spot = cutters.spot(shape)

  <li class="order" class.chosen={shape == cutters.chosen}>
    <div class="clay swatch" style.background-color="{@swatch}"></div>
    <div class="slot" id="slot-{shape.name}"><Figure shape={shape} color={@piece?.color()}/></div>
    <div class="words">
      <button
        class="plain name"
        aria-pressed={shape == cutters.chosen}
        on.click={
          cutters.choose(shape)
          Window.focus("cutters")
        }
      >
        "{shades.name_of(@swatch)} {shape.name}"
      </button>
      if kneading.shape == shape {
        <small>"Kneading…"</small>
      } else if kneading.is_unserved(shape) {
        <small>"Waiting…"</small>
      } else if current.puzzle.match_percent(shape) is some(percent) {
        grade = judging.grade(percent)
        <span class="score"><Stars count={grade.stars}/>"{percent}%"</span>
        <small class.danger={grade == :miss}>{grade.label}</small>
      } else {
        <small>
          if shape == cutters.chosen { "In hand" } else { "To cut" }
        </small>
        if @spot?.mix is some(mix) {
          <div class="contents" role="img" aria-label="In the cutter: {wording.mix(mix)}">
            <Streaks portions={mix.portions()}/>
          </div>
        }
      }
    </div>
    if @spot is some(spot) {
      <div class="marks">
        if spot.mix is none { <Mark text="Over a hole"/> }
        if not spot.clashes.is_empty() { <Mark text="Clashes"/> }
      </div>
    }
  </li>
}

view Mark(text: Str) {
  <span class="mark"><Icon name={icons.triangle_alert}/>{text}</span>
}
